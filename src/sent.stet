// The table of times that the office saves and sends out, with a row for each request.
import csv
import ./evening { Evening, Request, Slot }
import ./input { Mistake }
import ./matching { name_key }
import ./rules
import ./times { ClockFace, Period }

const header: List<Text> = ["family", "teacher", "building", "time"]
const unplaced = "unplaced"

// A time that was sent. Its names are as the evening declares them, or as written if they're gone.
pub data Row {
  position: Size,  // This counts the rows after the header, even those that say `unplaced`.
  family: Text,
  teacher: Text,
  building: Text,
  time: Period,
  people: Request?,  // This is none if the family or the teacher is gone.
}

// True if the cells give the request's people, their building, and when they meet if they do.
spec fn is_row_for(
  evening: Evening,
  timetable: [Slot?],
  clock: ClockFace,
  request: Int,
  cells: [Text],
) -> Bool {
  evening.requests.get(request) is some(asked)
    and cells.size == 4
    and cells[0] == evening.families[asked.family].name
    and cells[1] == evening.teachers[asked.teacher].name
    and cells[2] == evening.buildings[evening.teachers[asked.teacher].building]
    and if timetable.get(request) is some(some(slot)) {
      cells[3]
        == times.spelled(clock, rules.begins(evening.grid, slot), rules.ends(evening.grid, slot))
    } else {
      cells[3] == "unplaced"
    }
}

// Passes the table to `add` a row at a time.
pub fn write<E>(evening: Evening, timetable: [Slot?], clock: ClockFace, add: fn(Str) fails E) {
  proved require rules.is_timetable(evening, timetable)

  // After the header, each request has its own row, in order. Quoting its cells is only tested.
  claim before add_row(cells, _) {
    add_row.calls.size == 0 or is_row_for(evening, timetable, clock, add_row.calls.size - 1, cells)
  }

  claim if succeeds { add_row.calls.size == 1 + evening.requests.size }

  add_row(header, add)
  for at, request in evening.requests {
    invariant add_row.calls.size == 1 + at

    teacher = evening.teachers[request.teacher]
    time: Text = if timetable[at] is some(slot) {
      evening.grid.meeting(slot).text(clock)
    } else {
      unplaced
    }

    family = evening.families[request.family]
    add_row([family.name, teacher.name, evening.buildings[teacher.building], time], add)
  }
}

fn add_row<E>(cells: [Text], add: fn(Str) fails E) {
  var line = ""
  csv.add_exact_row(edit line, cells, ',', line_ending: :lf)
  add(line)
}

// Returns the rows that have a time, in the table's order.
pub fn parse(text: Str, evening: Evening) -> List<Row> {
  families = Declared.of(evening.families.map(family => family.name))
  teachers = Declared.of(evening.teachers.map(teacher => teacher.name))
  buildings = Declared.of(evening.buildings)
  expected = "expected the header \"{header.join(",")}\""
  var rows = List<Row>(), has_header = false, position: Size = 0
  for index, source in text.trim_prefix("\u{feff}").lines() {
    line = index + 1
    cells = input.read_cells(line, source)
    if cells.is_empty() { continue }
    if not has_header {
      has_header = cells.map(cell => cell.lower_ascii()) == header
      if not has_header { fail Mistake { line, message: expected } }
      continue
    }

    [family, teacher, building, cell] = cells
      else fail Mistake { line, message: "expected a family, a teacher, a building and a time" }

    if parse_time(line, cell, evening.hours) is some(time) {
      (family_number, family_name) = families.look_up(family)
      (teacher_number, teacher_name) = teachers.look_up(teacher)
      rows.push(Row {
        position,
        family: family_name,
        teacher: teacher_name,
        building: buildings.look_up(building).1,
        time,
        people: people(family_number, teacher_number),
      })
    }

    position += 1
  }

  if not has_header { fail Mistake { line: none, message: expected } }
  rows
}

// Returns none for `unplaced`. The table may have been saved on either clock.
fn parse_time(line: Int, cell: Str, hours: Period) -> Period? {
  if cell.lower_ascii() == unplaced { return none }
  if Period.parse(cell) is some(period) { return input.unless_in_doubt(line, cell, period, hours) }
  period = Period.parse_twelve_hour(cell) else fail Mistake {
    line,
    message: "\"{cell}\" isn't a time such as 17:10-17:18, or \"{unplaced}\"",
  }

  period
}

fn people(family: Size?, teacher: Size?) -> Request? {
  Request { family: try family, teacher: try teacher }
}

// The numbers and spellings of the evening's families, teachers or buildings, whatever their case.
type Declared { by_key: Map<Text, (Size, Text)> }

fn Declared.of(names: [Text]) -> Declared {
  var by_key = Map<Text, (Size, Text)>()
  for number, name in names { by_key[name_key(name)] = (number, name) }
  Declared { by_key }
}

// A name that's gone has no number, and keeps its spelling.
fn Declared.look_up(self, name: Str) -> (Size?, Text) {
  (number, spelling) = @by_key.get(name_key(name)) else return (none, name)
  (number, spelling)
}
