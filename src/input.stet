// Reads the office's file, which is CSV whose rows each begin with their kind. The rows can come in
// any order. README.md describes them.
import csv
import unicode
import ./evening { Evening, Family, Grid, Request, Teacher, max_slots }
import ./times { Minutes, Period }

// A mistake in the file. Something that's missing has no line.
pub data Mistake { line: Int?, message: Text }

table Kind | form: Str {
  evening  | "evening, HH:MM-HH:MM"
  slot     | "slot, MINUTES"
  meeting  | "meeting, MINUTES"
  walk     | "walk, BUILDING, BUILDING, MINUTES"
  teacher  | "teacher, NAME, BUILDING[, HH:MM-HH:MM...]"
  family   | "family, NAME[, HH:MM-HH:MM...]"
  request  | "request, FAMILY, TEACHER[, TEACHER...]"
}

// A row's cells take many times the room of its text, so they're only made when it's used.
type Row { line: Int, kind: Kind, source: Str }

// Numbers the names of one kind of thing, whatever their case.
type Names { noun: Text, numbers: Map<Text, Size> = Map() }

pub fn parse(text: Str) -> Evening {
  rows = read_rows(text)
  grid = read_grid(rows)

  var building_names = Names { noun: "building" }, buildings = List<Text>()
  var teacher_names = Names { noun: "teacher" }, teachers = List<Teacher>()
  var family_names = Names { noun: "family" }, families = List<Family>()
  for row in rows {
    if row.kind is :teacher {
      cells = row.cells()
      [name, place, ..] = cells else fail row.wrong_form()
      teacher_names.declare(row, name)
      if building_names.add(place) { buildings.push(place) }
      building = building_names.find(row, place)
      teachers.push(Teacher { name, building, available: row.availability(cells[2..]) })
    } else if row.kind is :family {
      cells = row.cells()
      [name, ..] = cells else fail row.wrong_form()
      family_names.declare(row, name)
      families.push(Family { name, available: row.availability(cells[1..]) })
    }
  }

  walks = read_walks(rows, building_names, buildings)
  requests = read_requests(rows, family_names, teacher_names)
  Evening { grid, buildings, walks, teachers, families, requests }
}

fn read_rows(text: Str) -> List<Row> {
  var rows = List<Row>()
  for index, source in text.trim_prefix("\u{feff}").lines() {
    line = index + 1
    if source.trim().starts_with("#") {
      // An editor may show what follows a CR as a row of its own, which mustn't be lost.
      if source.trim().has('\r') {
        fail Mistake { line, message: "a CR isn't followed by an LF" }
      }

      continue
    }

    cells = read_cells(line, source)
    word = cells.first() else continue
    if word.starts_with("#") { continue }  // A spreadsheet may have put a comment in quotes.
    kind = Kind.from_name(word.lower_ascii()) else {
      kinds = Kind.all.map(each => each.name).join(", ")
      fail Mistake { line, message: "\"{word}\" isn't a kind of row. The kinds are {kinds}" }
    }

    rows.push(Row { line, kind, source })
  }

  rows
}

// A spreadsheet pads its shorter rows with empty cells, so those are dropped.
fn read_cells(line: Int, source: Str) -> List<Text> {
  var cells = List<Text>()
  each_cell(source, cell => {
    trimmed = unicode.trim(cell)
    if not trimmed.is_empty() { cells.push(trimmed) }
  }) catch e {
    fail Mistake { line, message: "{e.kind.message()}" }
  }

  cells
}

inline fn each_cell(source: Str, visit: fn(Str)) {
  if source.has('"') or source.has('\r') or source.starts_with("\u{feff}") {
    strict = csv.repair(source, ',', csv.Leniency { trim_around_quotes: true })
    for row in csv.rows(strict, ',') {
      for cell in row { visit(cell) }
    }
  } else {
    for cell in source.split(',') { visit(cell) }  // Nothing else means anything to CSV.
  }
}

fn read_grid(rows: [Row]) -> Grid {
  evening_row = only_row(rows, :evening) else fail missing_row(:evening)
  [hours] = evening_row.cells() else fail evening_row.wrong_form()
  period = evening_row.period(hours)

  slot_row = only_row(rows, :slot) else fail missing_row(:slot)
  slot_minutes = slot_row.length()
  slot_count = (period.end - period.start) / slot_minutes
  if slot_count == 0 { fail slot_row.mistake("a slot is longer than the evening") }
  if slot_count > max_slots {
    fail slot_row.mistake("that makes {slot_count} slots, and an evening can have {max_slots}")
  }

  meeting_row = only_row(rows, :meeting) else slot_row
  meeting_minutes = meeting_row.length()
  if meeting_minutes > slot_minutes { fail meeting_row.mistake("a meeting is longer than a slot") }
  Grid { start: period.start, slot_count, slot_minutes, meeting_minutes }
}

fn only_row(rows: [Row], kind: Kind) -> Row? {
  found = rows.filter(row => row.kind == kind)
  if found.size > 1 {
    fail found[1].mistake("line {found[0].line} already gives the {kind.name}")
  }

  found.first()
}

fn missing_row(kind: Kind) -> Mistake {
  Mistake { line: none, message: "there's no row of the form \"{kind.form}\"" }
}

// A walk takes as long in both directions, unless each has a row.
fn read_walks(rows: [Row], names: Names, buildings: [Text]) -> List<List<Minutes>> {
  var given = Map<(Int, Int), Minutes>()
  for row in rows {
    if row.kind is not :walk { continue }
    [origin, destination, minutes] = row.cells() else fail row.wrong_form()
    route: (Int, Int) = (names.find(row, origin), names.find(row, destination))
    if given.has(route) {
      fail row.mistake("there's already a walk from {origin} to {destination}")
    }

    given[route] = row.minutes(minutes)
  }

  var walks = List<List<Minutes>>()
  for a, origin in buildings {
    var onward = List<Minutes>()
    for b, destination in buildings {
      minutes = given.get((a, b)) else given.get((b, a))
      if minutes is none and a != b {
        fail Mistake { line: none, message: "there's no walk between {origin} and {destination}" }
      }

      onward.push(minutes else 0)
    }

    walks.push(onward)
  }

  walks
}

fn read_requests(rows: [Row], families: Names, teachers: Names) -> List<Request> {
  var requests = List<Request>()
  for row in rows {
    if row.kind is not :request { continue }
    cells = row.cells()
    if cells.size < 2 { fail row.wrong_form() }
    family = families.find(row, cells[0])
    for name in cells[1..] {
      requests.push(Request { family, teacher: teachers.find(row, name) })
    }
  }

  requests
}

// Returns the cells after the kind.
fn Row.cells(self) -> List<Text> {
  var cells = read_cells(@line, @source)
  _ = cells.remove(0)
  cells
}

fn Row.mistake(self, message: Str) -> Mistake { Mistake { line: @line, message } }

fn Row.wrong_form(self) -> Mistake { @mistake("expected \"{@kind.form}\"") }

fn Row.minutes(self, cell: Str) -> Minutes {
  if cell.to_int() is some(number) and Minutes.of(number) is some(minutes) { return minutes }
  fail @mistake("\"{cell}\" isn't a whole number of minutes from 0 to {times.minutes_in_a_day}")
}

// Reads the length of a slot or of a meeting.
fn Row.length(self) -> Minutes {
  [cell] = @cells() else fail @wrong_form()
  minutes = @minutes(cell)
  if minutes == 0 {
    fail @mistake("a {@kind.name} has to last at least a minute")
  }

  minutes
}

fn Row.period(self, cell: Str) -> Period {
  Period.parse(cell) else fail @mistake("\"{cell}\" isn't a period such as 17:00-18:30")
}

// Someone who gives no times can come all evening.
fn Row.availability(self, cells: [Text]) -> List<Period> {
  if cells.is_empty() { return [times.all_day] }
  times.joined(cells.map(cell => @period(cell)))
}

// Returns false if the name was already there.
fn Names.add(edit self, name: Str) -> Bool {
  next = @numbers.size
  @numbers.get_or_insert(unicode.name_key(name), next) == next
}

fn Names.declare(edit self, row: Row, name: Str) {
  if not @add(name) { fail row.mistake("there's already a {@noun} called {name}") }
}

fn Names.find(self, row: Row, name: Str) -> Size {
  @numbers.get(unicode.name_key(name)) else fail row.mistake("there's no {@noun} called {name}")
}
