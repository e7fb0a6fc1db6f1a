// Writes out a timetable for the office to read.
import printf
import unicode
import ./evening { Evening, Request, Slot }
import ./groups { Groups }
import ./masks { Slots }
import ./times { Period }

data Entry { time: Period, slot: Slot, family: Size, teacher: Size }

// What a family does on the way to a meeting from the one before, in minutes.
data Gap { walk: Int, wait: Int }

// Passes the report to `add` a piece at a time, so that it's never all in memory.
pub fn write<E>(evening: Evening, timetable: [Slot?], add: fn(Str) fails E) {
  by_family = booked_by(evening, timetable, evening.families.size, request => request.family)
  by_teacher = booked_by(evening, timetable, evening.teachers.size, request => request.teacher)

  add("FAMILIES\n\n")
  for at, family in evening.families {
    entries = diary(evening, timetable, by_family.members(at))
    add(section(family.name, family_rows(evening, entries)))
  }

  add("TEACHERS\n\n")
  for at, teacher in evening.teachers {
    heading = "{teacher.name} ({evening.buildings[teacher.building]})"
    entries = diary(evening, timetable, by_teacher.members(at))
    add(section(heading, teacher_rows(evening, entries)))
  }

  booked = timetable.count(entry => entry is not none)
  if booked < timetable.size {
    add(section("UNPLACED", unplaced_rows(evening, timetable, by_teacher)))
  }

  add("Booked {booked.with_commas()} of {timetable.size.with_noun("request")}.\n")
  add(waiting_summary(evening, timetable, by_family))
}

// Groups the booked requests by one of their two people.
fn booked_by(
  evening: Evening,
  timetable: [Slot?],
  people: Size,
  person: fn(Request) -> Size,
) -> Groups {
  Groups.of(timetable.size, people, at => {
    if timetable[at] is none { none } else { person(evening.requests[at]) }
  })
}

// Lists one person's booked requests by time.
fn diary(evening: Evening, timetable: [Slot?], booked: [u32]) -> List<Entry> {
  var entries = booked.map(at => {
    slot = timetable[at] else panic("the request is booked")
    request = evening.requests[at]
    Entry {
      time: evening.grid.meeting(slot),
      slot,
      family: request.family,
      teacher: request.teacher,
    }
  })

  entries.sort_by(entry => entry.slot)
  entries
}

fn section(heading: Str, rows: [List<Text>]) -> Text {
  var out = "{printf.replace_control_chars(heading)}\n"
  if rows.is_empty() { out.add("  no meetings\n") }
  for line in unicode.format_table(rows, []).lines() { out.add("  {line}\n") }
  out.add("\n")
  out
}

fn family_rows(evening: Evening, entries: [Entry]) -> List<List<Text>> {
  var rows = List<List<Text>>()
  for at, entry in entries {
    teacher = evening.teachers[entry.teacher]
    var row: List<Text> = [entry.time.text(), teacher.name, evening.buildings[teacher.building]]
    walk = if at == 0 { 0 } else { gap(evening, entries[at - 1], entry).walk }
    if walk > 0 { row.push("after a {walk}-minute walk") }
    rows.push(row)
  }

  rows
}

fn teacher_rows(evening: Evening, entries: [Entry]) -> List<List<Text>> {
  entries.map(entry => [entry.time.text(), evening.families[entry.family].name])
}

fn gap(evening: Evening, first: Entry, second: Entry) -> Gap {
  origin = evening.teachers[first.teacher].building
  walk = evening.walks[origin][evening.teachers[second.teacher].building]
  Gap { walk, wait: second.time.start - first.time.end - walk }
}

fn unplaced_rows(evening: Evening, timetable: [Slot?], by_teacher: Groups) -> List<List<Text>> {
  var rows = List<List<Text>>()
  for at, request in evening.requests {
    if timetable[at] is not none { continue }
    family = evening.families[request.family]
    teacher = evening.teachers[request.teacher]
    shared = masks.available(evening.grid, family.available)
      & masks.available(evening.grid, teacher.available)
    var taken: Slots = 0
    for other in by_teacher.members(request.teacher) {
      taken |= masks.only(timetable[other] else panic("the request is booked"))
    }

    rows.push([family.name, teacher.name, reason(shared, taken)])
  }

  rows
}

// Says why a request is unplaced, given the slots when both people can come, and those that the
// teacher has taken.
fn reason(shared: Slots, taken: Slots) -> Str {
  if shared == 0 {
    "they have no slot in common"
  } else if shared & ~taken == 0 {
    "the teacher is booked whenever the family can come"
  } else {
    "the teacher's free slots clash with the family's meetings or walks"
  }
}

fn waiting_summary(evening: Evening, timetable: [Slot?], by_family: Groups) -> Text {
  var total = 0, longest = 0
  for family in 0..evening.families.size {
    entries = diary(evening, timetable, by_family.members(family))
    var own = 0
    for at in 1..entries.size { own += gap(evening, entries[at - 1], entries[at]).wait }
    total += own
    longest = max(longest, own)
  }

  if total == 0 { return "No family waits between meetings.\n" }
  "Families wait {total.with_noun("minute")} in all, and none more than {longest}.\n"
}
