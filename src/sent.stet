// The table of times that the office saves and sends out, with a row for each request.
import csv
import ./evening { Evening, Request, Slot }
import ./matching { Names }
import ./rules
import ./sheet { Mistake }
import ./times { ClockFace, Period }

const header: List<Text> = ["family", "teacher", "building", "time"]
const unplaced = "unplaced"

// A time that was sent. Its names are as the evening declares them, or as written if they're gone.
pub data Row {
  position: Size,  // In an evening's own table, this is the position of the row's request.
  family: Text,
  teacher: Text,
  building: Text,
  time: Period,
  people: Request?,  // This is none if the family or the teacher is gone.
}

// True if the cells give the request's people, their building, and when they meet if they do.
spec fn is_row_for(
  evening: Evening,
  timetable: [Slot?],
  clock: ClockFace,
  request: Int,
  cells: [Text],
) -> Bool {
  evening.requests.get(request) is some(asked)
    and cells.size == 4
    and cells[0] == evening.families[asked.family].name
    and cells[1] == evening.teachers[asked.teacher].name
    and cells[2] == evening.buildings[evening.teachers[asked.teacher].building]
    and if timetable.get(request) is some(some(slot)) {
      cells[3]
        == times.spelled(clock, rules.begins(evening.grid, slot), rules.ends(evening.grid, slot))
    } else {
      cells[3] == "unplaced"
    }
}

// Passes the table to `add` a row at a time.
pub fn write<E>(evening: Evening, timetable: [Slot?], clock: ClockFace, add: fn(Str) fails E) {
  proved require rules.is_timetable(evening, timetable)

  // After the header, each request has its own row, in order. Quoting its cells is only tested.
  claim before add_row(cells, _) {
    add_row.calls.size == 0 or is_row_for(evening, timetable, clock, add_row.calls.size - 1, cells)
  }

  claim if succeeds { add_row.calls.size == 1 + evening.requests.size }

  add_row(header, add)
  for at, request in evening.requests {
    invariant add_row.calls.size == 1 + at

    teacher = evening.teachers[request.teacher]
    time: Text = if timetable[at] is some(slot) {
      evening.grid.meeting(slot).text(clock)
    } else {
      unplaced
    }

    family = evening.families[request.family]
    add_row([family.name, teacher.name, evening.buildings[teacher.building], time], add)
  }
}

fn add_row<E>(cells: [Text], add: fn(Str) fails E) {
  var line = ""
  csv.add_exact_row(edit line, cells, ',', line_ending: :lf)
  add(line)
}

// Returns the rows that have a time, in the table's order. Rows that say the same count once.
pub fn parse(text: Str, evening: Evening) -> List<Row> {
  family_names = evening.families.map(family => family.name)
  teacher_names = evening.teachers.map(teacher => teacher.name)
  var families = numbered(family_names), teachers = numbered(teacher_names)
  var buildings = numbered(evening.buildings)
  expected = "expected the header \"{header.join(",")}\""
  var rows = List<Row>(), lines = List<Line>(), has_header = false
  var seen = Set<(Size, Size, Size, Period?)>()
  for index, source in text.trim_prefix("\u{feff}").lines() {
    invariant rows.size == lines.count(each => each.kind is :timed)

    line = index + 1
    cells = sheet.read_cells(line, source)
    if cells.is_empty() { continue }
    if not has_header {
      has_header = cells.map(cell => cell.lower_ascii()) == header
      if not has_header { fail Mistake { line, message: expected } }
      continue
    }

    [family_cell, teacher_cell, building_cell, cell] = cells
      else fail Mistake { line, message: "expected a family, a teacher, a building and a time" }

    time = parse_time(line, cell, evening.hours)
    family = look_up(edit families, family_names, family_cell)
    teacher = look_up(edit teachers, teacher_names, teacher_cell)
    building = look_up(edit buildings, evening.buildings, building_cell)
    is_new = seen.add((family.number, teacher.number, building.number, time))
    people: Request? = if family.is_declared and teacher.is_declared {
      Request { family: family.number, teacher: teacher.number }
    } else {
      none
    }

    if time is none {
      lines.push(Line { people, kind: if is_new { :unplaced } else { :unplaced_again } })
    } else if is_new and time is some(period) {
      lines.push(Line { people, kind: :timed })
      rows.push(Row {
        position: 0,
        family: family.spelling,
        teacher: teacher.spelling,
        building: building.spelling,
        time: period,
        people,
      })
    }
  }

  if not has_header { fail Mistake { line: none, message: expected } }
  for at, position in positions(lines, evening.requests) { rows[at].position = position }
  rows
}

// One of the table's rows, unless it repeats one that has a time.
data Line { people: Request?, kind: LineKind }

type LineKind = timed | unplaced | unplaced_again

// Lines the timed rows up with the requests, so that twins get their own times back. A repeat
// mustn't shift the rows below it, but twins that are both unplaced have the same row. So repeats
// only count in a table that has just one row for each request, in order. In any other, the
// requests that they could stand for are passed over, whether the repeats are there or not.
fn positions(lines: [Line], requests: [Request]) -> List<Size> {
  claim result.size == lines.count(each => each.kind is :timed)

  var found = List<Size>(), unplaced_so_far = Set<Request>(), position: Size = 0
  is_own = lines.map(line => line.people) == requests.map(request => some(request))
  for at, line in lines {
    if line.kind is :unplaced_again { continue }
    while requests.get(position) is some(next)
        and next != line.people
        and unplaced_so_far.has(next) {
      position += 1
    }

    if line.kind is :timed {
      found.push(if is_own { at } else { position })
    } else if line.people is some(people) {
      unplaced_so_far.add(people)
    }

    position += 1
  }

  found
}

// Returns none for `unplaced`. The table may have been saved on either clock.
fn parse_time(line: Int, cell: Str, hours: Period) -> Period? {
  if cell.lower_ascii() == unplaced { return none }
  if Period.parse(cell) is some(period) { return sheet.unless_in_doubt(line, cell, period, hours) }
  period = Period.parse_twelve_hour(cell) else fail Mistake {
    line,
    message: "\"{cell}\" isn't a time such as 17:10-17:18, or \"{unplaced}\"",
  }

  period
}

// The evening's own names have the first numbers, so a higher one is for someone who's gone.
fn numbered(declared: [Text]) -> Names {
  var names = Names.new()
  for name in declared { _ = names.add(name) }
  names
}

data Name { number: Size, is_declared: Bool, spelling: Text }

// A name that's gone keeps its spelling.
fn look_up(edit names: Names, declared: [Text], written: Str) -> Name {
  number = names.number(written)
  spelling = declared.get(number) else return Name { number, is_declared: false, spelling: written }
  Name { number, is_declared: true, spelling }
}
