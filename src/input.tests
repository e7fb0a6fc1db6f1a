import tasks

const school = """
  evening, 17:00-18:05
  slot, 10
  teacher, Ms Oak, Main
  teacher, Mr Elm, Annex, 17:30-18:00, 17:00-17:30
  walk, Main, Annex, 4
  family, Adams, 17:10-17:40
  request, Adams, Mr Elm, Ms Oak

  """

fn message_for(text: Str) -> Text {
  _ = parse(text) catch mistake { return "{mistake.line else 0}: {mistake.message}" }
  "no mistake"
}

test "it reads every kind of row" {
  expect parse(school + "meeting, 8") == Evening {
    grid: Grid { start: 1020, slot_count: 6, slot_minutes: 10, meeting_minutes: 8 },
    buildings: ["Main", "Annex"],
    walks: [[0, 4], [4, 0]],
    teachers: [
      Teacher { name: "Ms Oak", building: 0, available: [times.all_day] },
      Teacher { name: "Mr Elm", building: 1, available: [Period { start: 1020, end: 1080 }] },
    ],
    families: [Family { name: "Adams", available: [Period { start: 1030, end: 1060 }] }],
    requests: [Request { family: 0, teacher: 1 }, Request { family: 0, teacher: 0 }],
  }
}

test "a meeting fills its slot by default" { expect parse(school).grid.meeting_minutes == 10 }

test "the way back, and the way between two rooms of one building, can have their own times" {
  expect parse(school + "walk, Annex, Main, 7\nwalk, Main, Main, 1").walks == [[1, 4], [7, 0]]
}

test "it reads what a spreadsheet saves, in any order" {
  saved = "\u{feff}Request,\"ÖZ, A\",ms oak,Ms Oak\r\n\"# Staff, by room\",,,\r\n,,,\r\n"
    + "# a \"comment\r\nteacher,Ms Oak,Main,\r\nfamily, \"Öz, A\" ,,\r\nslot,5\r\nevening,9:00-9:30"
  read = parse(saved)
  expect read.families[0].name == "Öz, A"
  expect read.requests == [Request { family: 0, teacher: 0 }, Request { family: 0, teacher: 0 }]
}

test "a mistake in a row is reported with its line" {
  (row, message) = each(
    ("slot, 5", "line 2 already gives the slot"),
    ("meeting, 11", "a meeting is longer than a slot"),
    ("meeting, 0", "a meeting has to last at least a minute"),
    ("meeting, 5, 6", "expected \"meeting, MINUTES\""),
    ("walk, Main, Annex, 5", "there's already a walk from Main to Annex"),
    ("walk, Main, Gym, 5", "there's no building called Gym"),
    ("walk, Annex, Main, -1", "\"-1\" isn't a whole number of minutes from 0 to 1440"),
    ("walk, Annex, Main", "expected \"walk, BUILDING, BUILDING, MINUTES\""),
    ("teacher, MS OAK, Main", "there's already a teacher called MS OAK"),
    ("teacher, Dr Ash", "expected \"teacher, NAME, BUILDING[, HH:MM-HH:MM...]\""),
    ("family, Adams", "there's already a family called Adams"),
    ("family, Baker, 6pm", "\"6pm\" isn't a period such as 17:00-18:30"),
    ("request, Baker, Ms Oak", "there's no family called Baker"),
    ("request, Adams, Dr Ash", "there's no teacher called Dr Ash"),
    ("request, Adams", "expected \"request, FAMILY, TEACHER[, TEACHER...]\""),
  )
  expect message_for(school + row) == "8: {message}"
}

test "a row that can't be read at all is reported too" {
  expect message_for(school + "pupil, Ann").starts_with("8: \"pupil\" isn't a kind of row")
  expect message_for(school + "family, \"Baker").starts_with("8: ")
}

test "a CR can't hide a row in a comment" {
  comment = each("# late", "\"# late\"", ",# late")
  expect message_for("{school}{comment}\rrequest, Adams, Ms Oak")
    == "8: a CR isn't followed by an LF"
  expect parse("{school}{comment}\r\nrequest, Adams, Ms Oak").requests.size == 3
}

test "nothing that's missing is guessed" {
  expect message_for("") == "0: there's no row of the form \"evening, HH:MM-HH:MM\""
  expect message_for("evening, 17:00-18:00") == "0: there's no row of the form \"slot, MINUTES\""
  expect message_for(school + "teacher, Dr Ash, Gym") == "0: there's no walk between Main and Gym"
}

test "an evening has from 1 to 64 slots" {
  expect parse("evening, 23:55-24:00\nslot, 5").grid.slot_count == 1
  expect parse("evening, 16:00-21:24\nslot, 5").grid.slot_count == 64
  expect message_for("evening, 16:00-16:04\nslot, 5") == "2: a slot is longer than the evening"
  expect message_for("evening, 16:00-21:25\nslot, 5")
    == "2: that makes 65 slots, and an evening can have 64"
}

test "a school that's too large to number is refused" {
  expect refuse_over(1000, 1000, "requests") succeeds
  expect refuse_over(1000, 1001, "requests") fails Mistake {
    line: none,
    message: "there are over 1,000 requests",
  }
}

test "a damaged file causes no panic or hang" (position: u16, new_byte: u8?) {
  var damaged = copy school.bytes
  index = Int(position) % damaged.size
  if new_byte is some(byte) { damaged[index] = byte } else { damaged.truncate(index) }
  _ = tasks.isolated(
    limits: tasks.Limits { cpu: :total(1s), memory: 1 << 28 },
    () => message_for(damaged.utf8_lossy()).size,
  )
}

// This gives every line to the CSV reader. It returns none if that refuses the line.
fn plain_cells(source: Str) -> List<Text>? {
  strict = csv.repair(source, ',', csv.Leniency { trim_around_quotes: true })
  rows = csv.rows(strict, ',') catch _ { return none }
  var cells = List<Text>()
  for row in rows {
    for cell in row {
      if not unicode.trim(cell).is_empty() { cells.push(unicode.trim(cell)) }
    }
  }

  cells
}

fn expect_plain_cells(source: Str) {
  if plain_cells(source) is some(cells) {
    expect read_cells(1, source) == cells
  } else {
    expect read_cells(1, source) fails Mistake { .. }
  }
}

test "a line has the cells that the CSV reader finds" (text: Text) {
  for line in text.lines() { expect_plain_cells(line) }
}

test "that holds for every three of the characters that could mean something to it" {
  odd = ["", "a", ",", " ", "\t", "\"", "\r", "\\", "#", ";", "\u{0}", "\u{a0}", "\u{feff}"]
  for first in odd {
    for second in odd {
      for third in odd { expect_plain_cells("{first}{second}{third}") }
    }
  }
}
