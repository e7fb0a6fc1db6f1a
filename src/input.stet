// Reads the office's file, which is CSV whose rows each begin with their kind. The rows can come in
// any order. README.md describes them.
import ./evening { Evening, Family, Grid, Request, Teacher, max_count, max_slots }
import ./matching { Names, key }
import ./sheet { Mistake, cells_on, read_cells }
import ./times { Minutes, Period }

table Kind | form: Str {
  evening  | "evening, HH:MM-HH:MM"
  slot     | "slot, MINUTES"
  meeting  | "meeting, MINUTES"
  walk     | "walk, BUILDING, BUILDING, MINUTES"
  teacher  | "teacher, NAME, BUILDING[, HH:MM-HH:MM...]"
  family   | "family, NAME[, HH:MM-HH:MM...]"
  request  | "request, FAMILY, TEACHER[, TEACHER...]"
}

// A row's cells take many times the room of its text, so they're only made when it's used.
type Row { line: Int, kind: Kind, source: Str }

// A request as the keys of its family's name and its teacher's, which ignore their case.
spec data Ask { family: [u8], teacher: [u8] }

// What one line of the file asks for.
spec fn asks_on(source: Str) -> [Ask] {
  opaque

  if source.trim().starts_with("#") or not is_request(source) { return [] }
  cells = cells_on(source)
  range_list(2, cells.size).map(at => Ask { family: key(cells[1]), teacher: key(cells[at]) })
}

spec fn is_request(source: Str) -> Bool {
  cells_on(source).first() is some(kind) and kind.lower_ascii() == "request"
}

spec fn are_distinct(names: [Text]) -> Bool {
  every later in 0..names.size {
    every at in 0..later { key(names[at]) != key(names[later]) }
  }
}

spec fn ask_for(request: Request, families: [Family], teachers: [Teacher]) -> Ask {
  Ask {
    family: if families.get(request.family) is some(family) { key(family.name) } else { [] },
    teacher: if teachers.get(request.teacher) is some(teacher) { key(teacher.name) } else { [] },
  }
}

pub fn parse(text: Str) -> Evening {
  // The evening has the file's requests and no others, in order, each for the people that it names.
  claim if succeeds {
    result.requests.map(request => ask_for(request, result.families, result.teachers))
      == text.trim_prefix("\u{feff}").lines().flat_map(source => asks_on(source))
  }

  // A name can only mean one family, and one teacher.
  claim if succeeds {
    are_distinct(result.families.map(family => family.name))
      and are_distinct(result.teachers.map(teacher => teacher.name))
  }

  rows = read_rows(text)
  hours = read_hours(rows)
  grid = read_grid(rows, hours)

  var building_names = Names.new(), buildings = List<Text>()
  var teacher_names = Names.new(), teachers = List<Teacher>()
  var family_names = Names.new(), families = List<Family>()
  for row in rows {
    // Each name's number is its position in its list.
    invariant building_names.are_for(buildings) and buildings.size <= teachers.size
    invariant every teacher in teachers { teacher.building < buildings.size }
    invariant family_names.are_for(families.map(family => family.name))
    invariant teacher_names.are_for(teachers.map(teacher => teacher.name))

    if row.kind is :teacher {
      cells = row.cells()
      [name, place, ..] = cells else fail row.wrong_form()
      row.declare(edit teacher_names, "teacher", name)
      row.refuse_period("building", place)
      if building_names.add(place) { buildings.push(place) }
      building = row.find(building_names, "building", place)
      teachers.push(Teacher { name, building, available: row.availability(cells[2..], hours) })
    } else if row.kind is :family {
      cells = row.cells()
      [name, ..] = cells else fail row.wrong_form()
      row.declare(edit family_names, "family", name)
      families.push(Family { name, available: row.availability(cells[1..], hours) })
    }
  }

  walks = read_walks(rows, building_names, buildings)
  requests =
    read_requests(rows, family_names, teacher_names, proof_only(families), proof_only(teachers))
  refuse_over(max_count, teachers.size, "teachers")
  refuse_over(max_count, families.size, "families")
  refuse_over(max_count, requests.size, "requests")
  Evening { hours, grid, buildings, walks, teachers, families, requests }
}

fn refuse_over(limit: Int, count: Int, things: Str) {
  if count > limit {
    fail Mistake { line: none, message: "there are over {limit.with_commas()} {things}" }
  }
}

fn read_rows(text: Str) -> List<Row> {
  claim if succeeds { are_read(result) }

  claim if succeeds {
    result.flat_map(row => asks_on(row.source))
      == text.trim_prefix("\u{feff}").lines().flat_map(source => asks_on(source))
  }

  var rows = List<Row>()
  for index, source in text.trim_prefix("\u{feff}").lines() {
    invariant are_read(rows)
    invariant rows.flat_map(row => asks_on(row.source))
      == text.trim_prefix("\u{feff}").lines()[..index].flat_map(each => asks_on(each))

    line = index + 1
    if source.trim().starts_with("#") {
      // An editor may show what follows a CR as a row of its own, which mustn't be lost.
      if source.trim().has('\r') {
        fail Mistake { line, message: "a CR isn't followed by an LF" }
      }

      continue
    }

    cells = read_cells(line, source)
    word = cells.first() else continue
    if word.starts_with("#") { continue }  // A spreadsheet may have put a comment in quotes.
    kind = Kind.from_name(word.lower_ascii()) else {
      kinds = Kind.all.map(each => each.name).join(", ")
      fail Mistake { line, message: "\"{word}\" isn't a kind of row. The kinds are {kinds}" }
    }

    rows.push(Row { line, kind, source })
  }

  rows
}

fn read_hours(rows: [Row]) -> Period {
  proved require are_read(rows)

  row = only_row(rows, :evening) else fail missing_row(:evening)
  [cell] = row.cells() else fail row.wrong_form()
  row.period(cell)
}

fn read_grid(rows: [Row], hours: Period) -> Grid {
  proved require are_read(rows)

  slot_row = only_row(rows, :slot) else fail missing_row(:slot)
  slot_minutes = slot_row.length()
  slot_count = (hours.end - hours.start) / slot_minutes
  if slot_count == 0 { fail slot_row.mistake("a slot is longer than the evening") }
  if slot_count > max_slots {
    fail slot_row.mistake("that makes {slot_count} slots, and an evening can have {max_slots}")
  }

  meeting_row = only_row(rows, :meeting) else slot_row
  meeting_minutes = meeting_row.length()
  if meeting_minutes > slot_minutes { fail meeting_row.mistake("a meeting is longer than a slot") }
  Grid { start: hours.start, slot_count, slot_minutes, meeting_minutes }
}

fn only_row(rows: [Row], kind: Kind) -> Row? {
  claim if succeeds and result is some(row) { rows.has(row) }

  found = rows.filter(row => row.kind == kind)
  if found.size > 1 {
    fail found[1].mistake("line {found[0].line} already gives the {kind.name}")
  }

  found.first()
}

fn missing_row(kind: Kind) -> Mistake {
  Mistake { line: none, message: "there's no row of the form \"{kind.form}\"" }
}

// A walk takes as long in both directions, unless each has a row.
fn read_walks(rows: [Row], names: Names, buildings: [Text]) -> List<List<Minutes>> {
  proved require are_read(rows)
  claim if succeeds {
    result.size == buildings.size and every onward in result { onward.size == buildings.size }
  }

  var given = Map<(Int, Int), Minutes>()
  for row in rows {
    if row.kind is not :walk { continue }
    [origin, destination, minutes] = row.cells() else fail row.wrong_form()
    route: (Int, Int) =
      (row.find(names, "building", origin), row.find(names, "building", destination))
    if given.has(route) {
      fail row.mistake("there's already a walk from {origin} to {destination}")
    }

    given[route] = row.minutes(minutes)
  }

  var walks = List<List<Minutes>>()
  for a, origin in buildings {
    var onward = List<Minutes>()
    for b, destination in buildings {
      minutes = given.get((a, b)) else given.get((b, a))
      if minutes is none and a != b {
        fail Mistake { line: none, message: "there's no walk between {origin} and {destination}" }
      }

      onward.push(minutes else 0)
    }

    walks.push(onward)
  }

  walks
}

fn read_requests(
  rows: [Row],
  families: Names,
  teachers: Names,
  family_list: ProofOnly<List<Family>>,
  teacher_list: ProofOnly<List<Teacher>>,
) -> List<Request> {
  proved require are_read(rows)
  proved require families.are_for(family_list.map(family => family.name)),
    teachers.are_for(teacher_list.map(teacher => teacher.name))
  claim if succeeds {
    result.map(request => ask_for(request, family_list, teacher_list))
      == rows.flat_map(row => asks_on(row.source))
  }

  claim if succeeds {
    every request in result {
      request.family < family_list.size and request.teacher < teacher_list.size
    }
  }

  var requests = List<Request>()
  for row in rows {
    proof unfold asks_on(row.source)
    if row.kind is not :request { continue }
    cells = row.cells()
    if cells.size < 2 { fail row.wrong_form() }
    family = row.find(families, "family", cells[0])
    if teachers.find(cells[0]) is not none and row.has_blank_after_kind() {
      fail row.mistake("the family's cell is empty, and {cells[0]} could be a teacher or a family")
    }

    spec before = requests.map(request => ask_for(request, family_list, teacher_list))
    for at, name in cells[1..] {
      invariant requests.map(request => ask_for(request, family_list, teacher_list))
        == before + asks_on(row.source)[..at]

      requests.push(Request { family, teacher: row.find(teachers, "teacher", name) })
    }
  }

  requests
}

// True if the row isn't a comment, and its kind is the one that its first cell names.
spec fn Row.is_read(self) -> Bool {
  not @source.trim().starts_with("#")
    and cells_on(@source).size > 0
    and (@kind is :request) == is_request(@source)
}

spec fn are_read(rows: [Row]) -> Bool {
  every row in rows { row.is_read() }
}

// Returns the cells after the kind.
fn Row.cells(self) -> List<Text> {
  proved require @is_read()
  claim if succeeds { result == cells_on(@source)[1..] }

  var cells = read_cells(@line, @source)
  _ = cells.remove(0)
  cells
}

fn Row.has_blank_after_kind(self) -> Bool {
  is_blank = sheet.blank_cells(@line, @source)
  is_blank.find(false) is some(kind_at) and is_blank.get(kind_at + 1) == true
}

fn Row.mistake(self, message: Str) -> Mistake { Mistake { line: @line, message } }

fn Row.wrong_form(self) -> Mistake { @mistake("expected \"{@kind.form}\"") }

fn Row.minutes(self, cell: Str) -> Minutes {
  if cell.to_int() is some(number) and Minutes.of(number) is some(minutes) { return minutes }
  fail @mistake("\"{cell}\" isn't a whole number of minutes from 0 to {times.minutes_in_a_day}")
}

// Reads the length of a slot or of a meeting.
fn Row.length(self) -> Minutes {
  proved require @is_read()

  [cell] = @cells() else fail @wrong_form()
  minutes = @minutes(cell)
  if minutes == 0 {
    fail @mistake("a {@kind.name} has to last at least a minute")
  }

  minutes
}

fn Row.period(self, cell: Str) -> Period {
  Period.parse(cell) else fail @mistake("\"{cell}\" isn't a period such as 17:00-18:30")
}

// Someone who gives no times can come all evening.
fn Row.availability(self, cells: [Text], hours: Period) -> List<Period> {
  if cells.is_empty() { return [times.all_day] }
  times.joined(cells.map(cell => sheet.unless_in_doubt(@line, cell, @period(cell), hours)))
}

// Someone's times follow their names, so they take the place of one that's been left out.
fn Row.refuse_period(self, noun: Str, name: Str) {
  if Period.parse(name) is not none {
    fail @mistake("\"{name}\" is a period, where a {noun}'s name should be")
  }
}

fn Row.declare(self, edit names: Names, noun: Str, name: Str) {
  @refuse_period(noun, name)
  if not names.add(name) { fail @mistake("there's already a {noun} called {name}") }
}

fn Row.find(self, names: Names, noun: Str, name: Str) -> Size {
  names.find(name) else fail @mistake("there's no {noun} called {name}")
}
