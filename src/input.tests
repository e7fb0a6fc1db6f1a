import random
import tasks
import ./samples { FewPeople, FewRequests, SlotCount }

const school = """
  evening, 17:00-18:05
  slot, 10
  teacher, Ms Oak, Main
  teacher, Mr Elm, Annex, 17:30-18:00, 17:00-17:30
  walk, Main, Annex, 4
  family, Adams, 17:10-17:40
  request, Adams, Mr Elm, Ms Oak

  """

fn message_for(text: Str) -> Text {
  _ = parse(text) catch mistake { return "{mistake.line else 0}: {mistake.message}" }
  "no mistake"
}

test "it reads every kind of row" {
  expect parse(school + "meeting, 8") == Evening {
    hours: Period { start: 1020, end: 1085 },
    grid: Grid { start: 1020, slot_count: 6, slot_minutes: 10, meeting_minutes: 8 },
    buildings: ["Main", "Annex"],
    walks: [[0, 4], [4, 0]],
    teachers: [
      Teacher { name: "Ms Oak", building: 0, available: [times.all_day] },
      Teacher { name: "Mr Elm", building: 1, available: [Period { start: 1020, end: 1080 }] },
    ],
    families: [Family { name: "Adams", available: [Period { start: 1030, end: 1060 }] }],
    requests: [Request { family: 0, teacher: 1 }, Request { family: 0, teacher: 0 }],
  }
}

test "a meeting fills its slot by default" { expect parse(school).grid.meeting_minutes == 10 }

test "the way back, and the way between two rooms of one building, can have their own times" {
  expect parse(school + "walk, Annex, Main, 7\nwalk, Main, Main, 1").walks == [[1, 4], [7, 0]]
}

test "it reads what a spreadsheet saves, in any order" {
  saved = "\u{feff}Request,\"ÖZ, A\",ms oak,Ms Oak\r\n\"# Staff, by room\",,,\r\n,,,\r\n"
    + "# a \"comment\r\nteacher,Ms Oak,Main,\r\nfamily, \"Öz, A\" ,,\r\nslot,5\r\nevening,9:00-9:30"
  read = parse(saved)
  expect read.families[0].name == "Öz, A"
  expect read.requests == [Request { family: 0, teacher: 0 }, Request { family: 0, teacher: 0 }]
}

test "a mistake in a row is reported with its line" {
  (row, message) = each(
    ("slot, 5", "line 2 already gives the slot"),
    ("meeting, 11", "a meeting is longer than a slot"),
    ("meeting, 0", "a meeting has to last at least a minute"),
    ("meeting, 5, 6", "expected \"meeting, MINUTES\""),
    ("walk, Main, Annex, 5", "there's already a walk from Main to Annex"),
    ("walk, Main, Gym, 5", "there's no building called Gym"),
    ("walk, Annex, Main, -1", "\"-1\" isn't a whole number of minutes from 0 to 1440"),
    ("walk, Annex, Main", "expected \"walk, BUILDING, BUILDING, MINUTES\""),
    ("teacher, MS OAK, Main", "there's already a teacher called MS OAK"),
    ("teacher, Dr Ash", "expected \"teacher, NAME, BUILDING[, HH:MM-HH:MM...]\""),
    ("family, Adams", "there's already a family called Adams"),
    ("family, Baker, 6pm", "\"6pm\" isn't a period such as 17:00-18:30"),
    ("request, Baker, Ms Oak", "there's no family called Baker"),
    ("request, Adams, Dr Ash", "there's no teacher called Dr Ash"),
    ("request, Adams", "expected \"request, FAMILY, TEACHER[, TEACHER...]\""),
  )
  expect message_for(school + row) == "8: {message}"
}

test "a row that can't be read at all is reported too" {
  expect message_for(school + "pupil, Ann").starts_with("8: \"pupil\" isn't a kind of row")
  expect message_for(school + "family, \"Baker").starts_with("8: ")
}

test "a CR can't hide a row in a comment" {
  comment = each("# late", "\"# late\"", ",# late")
  expect message_for("{school}{comment}\rrequest, Adams, Ms Oak")
    == "8: a CR isn't followed by an LF"
  expect parse("{school}{comment}\r\nrequest, Adams, Ms Oak").requests.size == 3
}

test "nothing that's missing is guessed" {
  expect message_for("") == "0: there's no row of the form \"evening, HH:MM-HH:MM\""
  expect message_for("evening, 17:00-18:00") == "0: there's no row of the form \"slot, MINUTES\""
  expect message_for(school + "teacher, Dr Ash, Gym") == "0: there's no walk between Main and Gym"
}

test "a teacher's times aren't taken for a building that was left out" {
  row = each("teacher, Oak, , 17:30-18:00", "teacher, Oak, 17:30-18:00")
  expect message_for("evening, 17:00-18:00\nslot, 10\n{row}")
    == "3: \"17:30-18:00\" is a period, where a building's name should be"
}

test "a teacher isn't taken for a family that was left blank" {
  expect message_for(school + "family, Mr Elm\nrequest, , Mr Elm, Ms Oak")
    == "9: the family's cell is empty, and Mr Elm could be a teacher or a family"
}

test "an empty cell that leaves no doubt is still skipped" {
  row = each(", request, Mr Elm, , Ms Oak", "request, , Adams, Ms Oak")
  expect parse("{school}family, Mr Elm\n{row}").requests.size == 3
}

test "an evening has from 1 to 64 slots" {
  expect parse("evening, 23:55-24:00\nslot, 5").grid.slot_count == 1
  expect parse("evening, 16:00-21:24\nslot, 5").grid.slot_count == 64
  expect message_for("evening, 16:00-16:04\nslot, 5") == "2: a slot is longer than the evening"
  expect message_for("evening, 16:00-21:25\nslot, 5")
    == "2: that makes 65 slots, and an evening can have 64"
}

test "a school that's too large to number is refused" {
  expect refuse_over(1000, 1000, "requests") succeeds
  expect refuse_over(1000, 1001, "requests") fails Mistake {
    line: none,
    message: "there are over 1,000 requests",
  }
}

test "a damaged file causes no panic or hang" (position: u16, new_byte: u8?) {
  var damaged = copy school.bytes
  index = Int(position) % damaged.size
  if new_byte is some(byte) { damaged[index] = byte } else { damaged.truncate(index) }
  _ = tasks.isolated(
    limits: tasks.Limits { cpu: :total(1s), memory: 1 << 28 },
    () => message_for(damaged.utf8_lossy()).size,
  )
}

// Writes an evening as an office might, with any of the freedoms that README.md allows.
type Office { rng: random.Rng, rows: List<Text> = [] }

fn Office.add(edit self, cells: [Text]) {
  var row = ""
  for cell in cells {
    row.add(match @rng.below(4) {
      0 => "\"{cell}\","
      1 => " {cell} ,,"
      else => "{cell},"
    })
  }

  @rows.insert(@rng.below(@rows.size + 1), row)
}

fn Office.in_any_case(edit self, name: Str) -> Text {
  if @rng.below(2) == 0 { name.lower_ascii() } else { name }
}

fn clock(minutes: Int) -> Text { "{minutes / 60}:{(minutes % 60).zero_pad(2)}" }

// A period may be written as two that touch or overlap, and they can come in any order.
fn Office.times(edit self, available: [Period]) -> List<Text> {
  var cells = List<Text>()
  if available == [times.all_day] { return cells }
  for period in available {
    middle = @rng.between(period.start + 1, period.end)
    cells.push("{clock(period.start)}-{clock(@rng.between(middle, period.end))}")
    cells.push("{clock(min(middle, period.end - 1))}-{clock(period.end)}")
  }

  @rng.shuffle(edit cells)
  cells
}

fn file_for(sample: Evening, seed: u32) -> Text {
  var office = Office { rng: random.new(seed) }
  grid = sample.grid
  end = grid.start + grid.slot_count * grid.slot_minutes + office.rng.below(grid.slot_minutes)
  office.add(["evening", "{clock(grid.start)}-{clock(end)}"])
  office.add(["Slot", "{grid.slot_minutes}"])
  office.add(["meeting", "{grid.meeting_minutes}"])
  office.add(["# request", "F0", "T0"])
  used = Set.of(sample.teachers.map(teacher => teacher.building))
  for a in used {
    for b in used {
      minutes = sample.walks[a][b]
      is_implied = if a == b { minutes == 0 } else { a > b and minutes == sample.walks[b][a] }
      if is_implied and office.rng.below(2) == 0 { continue }
      origin = office.in_any_case(sample.buildings[a])
      office.add(["walk", origin, sample.buildings[b], "{minutes}"])
    }
  }

  for teacher in sample.teachers {
    cells: List<Text> = ["teacher", teacher.name, sample.buildings[teacher.building]]
    hours = office.times(teacher.available)
    office.add(cells + hours)
  }

  for at, family in sample.families {
    cells: List<Text> = ["family", family.name]
    hours = office.times(family.available)
    office.add(cells + hours)
    asked = sample.requests.filter(request => request.family == at)
    for some_of_them in asked.chunks(office.rng.between(1, 4)) {
      var row: List<Text> = ["REQUEST", office.in_any_case(family.name)]
      for request in some_of_them {
        row.push(office.in_any_case(sample.teachers[request.teacher].name))
      }

      office.add(row)
    }
  }

  office.rows.join(if seed % 2 == 0 { "\n" } else { "\r\n" })
}

// Lists what an evening says of its people, by name, so that their order doesn't matter.
fn facts(sample: Evening) -> List<Text> {
  var found = sample.families.map(family => "{family.name} can come at {family.available}")
  for teacher in sample.teachers {
    found.push("{teacher.name} is in {sample.buildings[teacher.building]} at {teacher.available}")
    for next in sample.teachers {
      found.push(
        "{teacher.name} to {next.name} takes {sample.walks[teacher.building][next.building]}"
      )
    }
  }

  for request in sample.requests {
    found.push(
      "{sample.families[request.family].name} asks for {sample.teachers[request.teacher].name}"
    )
  }

  found.sorted()
}

test "an evening reads back with all of its times, walks and requests, however it's written" (
  seed: u32,
  slots: SlotCount,
  people: FewPeople,
  requests: FewRequests,
) {
  written = samples.evening(seed, slots, people, requests)
  read = parse(file_for(written, seed))
  expect read.grid == written.grid and facts(read) == facts(written)
}

// How many cells after its kind a row can't do without. The rest are lists, which can be shorter.
table needed_cells(kind: Kind) -> Int {
  :walk    => 3
  :teacher => 2
  else     => 1
}

test "a file is refused if any one cell that it needs is blank" (
  seed: u32,
  people: FewPeople,
  requests: FewRequests,
) {
  // Families have the teachers' names, so that a name in the wrong place can still be found.
  var written = samples.evening(seed, 12, people, requests)
  for at in 0..people { written.families[at].name = written.teachers[at].name }
  lines = file_for(written, seed).lines().map(line => read_cells(1, line).join(","))
  expect parse(lines.join("\n")) succeeds
  for at, line in lines {
    cells = read_cells(1, line)
    kind = Kind.from_name(cells[0].lower_ascii()) else continue
    for blank in 0..=needed_cells(kind) {
      var damaged = copy lines, row = copy cells
      row[blank] = ""
      damaged[at] = row.join(",")
      expect parse(damaged.join("\n")) fails Mistake { .. }
    }
  }
}
