// Writes out a timetable for the office to read.
import printf
import unicode
import ./evening { Evening, Slot }
import ./masks { Slots }
import ./times { Period }

data Entry { time: Period, slot: Slot, family: Size, teacher: Size }

// What a family does on the way to a meeting from the one before, in minutes.
data Gap { walk: Int, wait: Int }

pub fn text(evening: Evening, timetable: [Slot?]) -> Text {
  var entries = List<Entry>()
  for at, request in evening.requests {
    slot = timetable[at] else continue
    entries.push(Entry {
      time: evening.grid.meeting(slot),
      slot,
      family: request.family,
      teacher: request.teacher,
    })
  }

  var by_family = List.filled(evening.families.size, List<Entry>())
  var by_teacher = List.filled(evening.teachers.size, List<Entry>())
  for entry in entries.sorted_by(each => each.slot) {
    by_family[entry.family].push(entry)
    by_teacher[entry.teacher].push(entry)
  }

  var out = "FAMILIES\n\n"
  for at, family in evening.families {
    add_section(edit out, family.name, family_rows(evening, by_family[at]))
  }

  out.add("TEACHERS\n\n")
  for at, teacher in evening.teachers {
    rows: List<List<Text>> =
      by_teacher[at].map(entry => [entry.time.text(), evening.families[entry.family].name])
    add_section(edit out, "{teacher.name} ({evening.buildings[teacher.building]})", rows)
  }

  if entries.size < timetable.size {
    add_section(edit out, "UNPLACED", unplaced_rows(evening, timetable, by_teacher))
  }

  out.add("Booked {entries.size.with_commas()} of {timetable.size.with_noun("request")}.\n")
  out.add(waiting_summary(evening, by_family))
  out
}

fn add_section(edit out: Text, heading: Str, rows: [List<Text>]) {
  out.add("{printf.replace_control_chars(heading)}\n")
  if rows.is_empty() { out.add("  no meetings\n") }
  for line in unicode.format_table(rows, []).lines() { out.add("  {line}\n") }
  out.add("\n")
}

fn family_rows(evening: Evening, entries: [Entry]) -> List<List<Text>> {
  var rows = List<List<Text>>()
  for at, entry in entries {
    teacher = evening.teachers[entry.teacher]
    var row: List<Text> = [entry.time.text(), teacher.name, evening.buildings[teacher.building]]
    walk = if at == 0 { 0 } else { gap(evening, entries[at - 1], entry).walk }
    if walk > 0 { row.push("after a {walk}-minute walk") }
    rows.push(row)
  }

  rows
}

fn gap(evening: Evening, first: Entry, second: Entry) -> Gap {
  origin = evening.teachers[first.teacher].building
  walk = evening.walks[origin][evening.teachers[second.teacher].building]
  Gap { walk, wait: second.time.start - first.time.end - walk }
}

fn unplaced_rows(
  evening: Evening,
  timetable: [Slot?],
  by_teacher: [List<Entry>],
) -> List<List<Text>> {
  var rows = List<List<Text>>()
  for at, request in evening.requests {
    if timetable[at] is not none { continue }
    family = evening.families[request.family]
    teacher = evening.teachers[request.teacher]
    shared = masks.available(evening.grid, family.available)
      & masks.available(evening.grid, teacher.available)
    rows.push([family.name, teacher.name, reason(shared, by_teacher[request.teacher])])
  }

  rows
}

// Says why a request is unplaced, given the slots when both people can come.
fn reason(shared: Slots, teacher_entries: [Entry]) -> Str {
  var free = shared
  for entry in teacher_entries { free &= ~masks.only(entry.slot) }
  if shared == 0 {
    "they have no slot in common"
  } else if free == 0 {
    "the teacher is booked whenever the family can come"
  } else {
    "the teacher's free slots clash with the family's meetings or walks"
  }
}

fn waiting_summary(evening: Evening, by_family: [List<Entry>]) -> Text {
  var total = 0, longest = 0
  for entries in by_family {
    var own = 0
    for at in 1..entries.size { own += gap(evening, entries[at - 1], entries[at]).wait }
    total += own
    longest = max(longest, own)
  }

  if total == 0 { return "No family waits between meetings.\n" }
  "Families wait {total.with_noun("minute")} in all, and none more than {longest}.\n"
}
