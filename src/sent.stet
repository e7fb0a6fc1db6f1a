// The table of times that the office saves and sends out, with a row for each request.
import csv
import ./evening { Evening, Slot }
import ./rules

const header: List<Text> = ["family", "teacher", "building", "time"]
const unplaced = "unplaced"

// Passes the table to `add` a row at a time.
pub fn write<E>(evening: Evening, timetable: [Slot?], add: fn(Str) fails E) {
  proved require rules.is_timetable(evening, timetable)

  add_row(header, add)
  for at, request in evening.requests {
    teacher = evening.teachers[request.teacher]
    time: Text = if timetable[at] is some(slot) {
      evening.grid.meeting(slot).text()
    } else {
      unplaced
    }

    family = evening.families[request.family]
    add_row([family.name, teacher.name, evening.buildings[teacher.building], time], add)
  }
}

fn add_row<E>(cells: [Text], add: fn(Str) fails E) {
  var line = ""
  csv.add_exact_row(edit line, cells, ',', line_ending: :lf)
  add(line)
}
