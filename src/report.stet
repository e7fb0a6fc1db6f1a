// Writes out a timetable for the office to read.
import printf
import unicode
import ./evening { Evening, Request, Slot, Teacher, max_slots }
import ./masks { Slots }
import ./times { Period }

// A booked request.
data Entry { request: u32, slot: u8 where it < max_slots }

// Everyone's entries by time, in one list. Each person's end where the next one's start.
type Diaries { entries: List<Entry>, starts: List<u32> }

// What a family does on the way to a meeting from the one before, in minutes.
data Gap { walk: Int, wait: Int }

// Passes the report to `add` a piece at a time, so that it's never all in memory.
pub fn write<E>(evening: Evening, timetable: [Slot?], add: fn(Str) fails E) {
  by_family = Diaries.of(evening, timetable, evening.families.size, request => request.family)
  by_teacher = Diaries.of(evening, timetable, evening.teachers.size, request => request.teacher)

  add("FAMILIES\n\n")
  for at, family in evening.families {
    add(section(family.name, family_rows(evening, by_family.of_person(at))))
  }

  add("TEACHERS\n\n")
  for at, teacher in evening.teachers {
    heading = "{teacher.name} ({evening.buildings[teacher.building]})"
    add(section(heading, teacher_rows(evening, by_teacher.of_person(at))))
  }

  booked = by_family.entries.size
  if booked < timetable.size {
    add(section("UNPLACED", unplaced_rows(evening, timetable, by_teacher)))
  }

  add("Booked {booked.with_commas()} of {timetable.size.with_noun("request")}.\n")
  add(waiting_summary(evening, by_family))
}

fn Diaries.of(
  evening: Evening,
  timetable: [Slot?],
  people: Size,
  person: fn(Request) -> Size,
) -> Diaries {
  var starts = List.filled(people + 1, u32(0))
  for at, request in evening.requests {
    if timetable[at] is not none { starts[person(request)] += 1 }
  }

  // Each start begins at its person's end, and moves back as their entries are put in.
  for at in 0..people { starts[at + 1] += starts[at] }
  var entries = List.filled(starts[people], Entry { request: 0, slot: 0 })
  for at, request in reverse evening.requests {
    slot = timetable[at] else continue
    edit start = starts[person(request)]
    start -= 1
    entries[start] = Entry { request: u32(at), slot: u8(slot) }
  }

  for at in 0..people {
    entries[starts[at]..starts[at + 1]].sort_by(entry => entry.slot)
  }

  Diaries { entries, starts }
}

fn Diaries.of_person(self, at: Size) -> [Entry] { @entries[@starts[at]..@starts[at + 1]] }

fn Entry.time(self, evening: Evening) -> Period { evening.grid.meeting(@slot) }

fn Entry.teacher(self, evening: Evening) -> read Teacher {
  evening.teachers[evening.requests[@request].teacher]
}

fn section(heading: Str, rows: [List<Text>]) -> Text {
  var out = "{printf.replace_control_chars(heading)}\n"
  if rows.is_empty() { out.add("  no meetings\n") }
  for line in unicode.format_table(rows, []).lines() { out.add("  {line}\n") }
  out.add("\n")
  out
}

fn family_rows(evening: Evening, entries: [Entry]) -> List<List<Text>> {
  var rows = List<List<Text>>()
  for at, entry in entries {
    teacher = entry.teacher(evening)
    var row: List<Text> = [
      entry.time(evening).text(),
      teacher.name,
      evening.buildings[teacher.building],
    ]
    walk = if at == 0 { 0 } else { gap(evening, entries[at - 1], entry).walk }
    if walk > 0 { row.push("after a {walk}-minute walk") }
    rows.push(row)
  }

  rows
}

fn teacher_rows(evening: Evening, entries: [Entry]) -> List<List<Text>> {
  entries.map(entry => [
    entry.time(evening).text(),
    evening.families[evening.requests[entry.request].family].name,
  ])
}

fn gap(evening: Evening, first: Entry, second: Entry) -> Gap {
  walk = evening.walks[first.teacher(evening).building][second.teacher(evening).building]
  Gap { walk, wait: second.time(evening).start - first.time(evening).end - walk }
}

fn unplaced_rows(evening: Evening, timetable: [Slot?], by_teacher: Diaries) -> List<List<Text>> {
  var rows = List<List<Text>>()
  for at, request in evening.requests {
    if timetable[at] is not none { continue }
    family = evening.families[request.family]
    teacher = evening.teachers[request.teacher]
    shared = masks.available(evening.grid, family.available)
      & masks.available(evening.grid, teacher.available)
    rows.push([family.name, teacher.name, reason(shared, by_teacher.of_person(request.teacher))])
  }

  rows
}

// Says why a request is unplaced, given the slots when both people can come.
fn reason(shared: Slots, teacher_entries: [Entry]) -> Str {
  var free = shared
  for entry in teacher_entries { free &= ~masks.only(entry.slot) }
  if shared == 0 {
    "they have no slot in common"
  } else if free == 0 {
    "the teacher is booked whenever the family can come"
  } else {
    "the teacher's free slots clash with the family's meetings or walks"
  }
}

fn waiting_summary(evening: Evening, by_family: Diaries) -> Text {
  var total = 0, longest = 0
  for family in 0..evening.families.size {
    entries = by_family.of_person(family)
    var own = 0
    for at in 1..entries.size { own += gap(evening, entries[at - 1], entries[at]).wait }
    total += own
    longest = max(longest, own)
  }

  if total == 0 { return "No family waits between meetings.\n" }
  "Families wait {total.with_noun("minute")} in all, and none more than {longest}.\n"
}
