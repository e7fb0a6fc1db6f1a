// The table of times that the office saves and sends out, with a row for each request.
import csv
import ./evening { Evening, Request, Slot }
import ./matching { Names }
import ./rules
import ./sheet { Mistake }
import ./times { ClockFace, Period }
import ./twins

const header: List<Text> = ["family", "teacher", "building", "time"]
const unplaced = "unplaced"

// A time that was sent. Its names are as the evening declares them, or as written if they're gone.
pub data Row {
  position: Size,  // This is the request that it lines up with, as twins.stet explains.
  family: Text,
  teacher: Text,
  building: Text,
  time: Period,
  people: Request?,  // This is none if the family or the teacher is gone.
}

// True if the cells give the request's people, their building, and when they meet if they do.
spec fn is_row_for(
  evening: Evening,
  timetable: [Slot?],
  clock: ClockFace,
  request: Int,
  cells: [Text],
) -> Bool {
  evening.requests.get(request) is some(asked)
    and cells.size == 4
    and cells[0] == evening.families[asked.family].name
    and cells[1] == evening.teachers[asked.teacher].name
    and cells[2] == evening.buildings[evening.teachers[asked.teacher].building]
    and if timetable.get(request) is some(some(slot)) {
      cells[3]
        == times.spelled(clock, rules.begins(evening.grid, slot), rules.ends(evening.grid, slot))
    } else {
      cells[3] == "unplaced"
    }
}

// Passes the table to `add` a row at a time.
pub fn write<E>(evening: Evening, timetable: [Slot?], clock: ClockFace, add: fn(Str) fails E) {
  proved require rules.is_timetable(evening, timetable)

  // After the header, each request has its own row, in order. Quoting its cells is only tested.
  claim before add_row(cells, _) {
    add_row.calls.size == 0 or is_row_for(evening, timetable, clock, add_row.calls.size - 1, cells)
  }

  claim if succeeds { add_row.calls.size == 1 + evening.requests.size }

  add_row(header, add)
  for at, request in evening.requests {
    invariant add_row.calls.size == 1 + at

    teacher = evening.teachers[request.teacher]
    time: Text = if timetable[at] is some(slot) {
      evening.grid.meeting(slot).text(clock)
    } else {
      unplaced
    }

    family = evening.families[request.family]
    add_row([family.name, teacher.name, evening.buildings[teacher.building], time], add)
  }
}

fn add_row<E>(cells: [Text], add: fn(Str) fails E) {
  var line = ""
  csv.add_exact_row(edit line, cells, ',', line_ending: :lf)
  add(line)
}

// What a row says, whatever its case or clock. The evening's own names have the first numbers, so a
// higher one is for a name that's gone. There's no time for `unplaced`.
data Facts { family: Size, teacher: Size, building: Size, time: Period? }

// Any row below the header, with its names spelled as in a Row.
data Line { facts: Facts, family: Text, teacher: Text, building: Text }

// Returns the rows that have a time, in the table's order. Rows that say the same count once.
pub fn parse(text: Str, evening: Evening) -> List<Row> {
  lines = read_lines(text, evening)
  positions = twins.positions(entries_for(lines, evening), evening.requests)
  var rows = List<Row>()
  for at, line in take lines {
    Line { facts, family, teacher, building } = take line
    time = facts.time else continue
    position = positions[at] else continue  // It's a repeat.
    rows.push(Row { position, family, teacher, building, time, people: facts.people(evening) })
  }

  rows
}

fn read_lines(text: Str, evening: Evening) -> List<Line> {
  sources = text.trim_prefix("\u{feff}").lines()
  var known = Known.of(evening), lines = List<Line>()
  for index in find_header(sources) + 1..sources.size {
    line = index + 1
    cells = sheet.read_cells(line, sources[index])
    if cells.is_empty() { continue }
    [family, teacher, building, time] = cells
      else fail Mistake { line, message: "expected a family, a teacher, a building and a time" }

    period = parse_time(line, time, evening.hours)
    lines.push(known.match_names(evening, family, teacher, building, period))
  }

  lines
}

// The header has to be the first row that isn't empty.
fn find_header(sources: [Str]) -> Size {
  message = "expected the header \"{header.join(",")}\""
  for index, source in sources {
    cells = sheet.read_cells(index + 1, source)
    if cells.map(cell => cell.lower_ascii()) == header { return index }
    if not cells.is_empty() { fail Mistake { line: index + 1, message } }
  }

  fail Mistake { line: none, message }
}

// Returns none for `unplaced`. The table may have been saved on either clock.
fn parse_time(line: Int, cell: Str, hours: Period) -> Period? {
  if cell.lower_ascii() == unplaced { return none }
  if Period.parse(cell) is some(period) { return sheet.unless_in_doubt(line, cell, period, hours) }
  period = Period.parse_twelve_hour(cell) else fail Mistake {
    line,
    message: "\"{cell}\" isn't a time such as 17:10-17:18, or \"{unplaced}\"",
  }

  period
}

// The evening's names, and then any others that the table has had so far.
type Known { families: Names, teachers: Names, buildings: Names }

fn Known.of(evening: Evening) -> Known {
  Known {
    families: Names.of(evening.families.map(family => family.name)),
    teachers: Names.of(evening.teachers.map(teacher => teacher.name)),
    buildings: Names.of(evening.buildings),
  }
}

fn Known.match_names(
  edit self,
  evening: Evening,
  family: Str,
  teacher: Str,
  building: Str,
  time: Period?,
) -> Line {
  facts = Facts {
    family: @families.number(family),
    teacher: @teachers.number(teacher),
    building: @buildings.number(building),
    time,
  }

  Line {
    facts,
    family: evening.families.get(facts.family)?.name else family,
    teacher: evening.teachers.get(facts.teacher)?.name else teacher,
    building: evening.buildings.get(facts.building) else building,
  }
}

// Returns none if the family or the teacher is gone.
fn Facts.people(self, evening: Evening) -> Request? {
  if @family >= evening.families.size or @teacher >= evening.teachers.size { return none }
  Request { family: @family, teacher: @teacher }
}

// Notes which lines repeat an earlier one.
fn entries_for(lines: [Line], evening: Evening) -> List<twins.Entry> {
  claim result.size == lines.size

  var seen = Set<Facts>(), entries = List<twins.Entry>()
  for line in lines {
    entries.push(twins.Entry {
      people: line.facts.people(evening),
      is_unplaced: line.facts.time is none,
      is_repeat: not seen.add(line.facts),
    })
  }

  entries
}
