import random
import ./input
import ./promises { no_promises }
import ./samples { FewPeople, FewRequests }
import ./schedule

const school = """
  evening, 17:00-17:30
  slot, 10
  meeting, 8
  teacher, "Mr ""Oak\"\"", Main Hall
  family, "Chen, Mei"
  family, #2 Baker
  request, "chen, mei", "MR ""OAK\"\""
  request, #2 Baker, "Mr ""Oak\"\"", "Mr ""Oak\"\""
  """

fn text(evening: Evening, timetable: [Slot?]) -> Text {
  var out = ""
  write(evening, timetable, :twenty_four_hour, piece => out.add(piece))
  out
}

test "names are written as declared, and quoted only where CSV needs it" {
  expect text(input.parse(school), [1, 2, 0]).lines() == [
    "family,teacher,building,time",
    `"Chen, Mei","Mr ""Oak""",Main Hall,17:10-17:18`,
    `#2 Baker,"Mr ""Oak""",Main Hall,17:20-17:28`,
    `#2 Baker,"Mr ""Oak""",Main Hall,17:00-17:08`,
  ]
}

const top = "family,teacher,building,time\n"

fn rows_of(written: Str) -> List<Row> { parse(written, input.parse(school)) }

test "a table reads back, whatever its names have in them" (name: Text) {
  awkward = each(name, "a\rb", "\u{feff}a", "\"", "#", "a,", "unplaced", "Time")
  quoted = "\"{awkward.replace("\"", "\"\"")}\""

  // The evening's file can't have every name.
  evening = input.parse("""
    evening, 17:00-17:10
    slot, 10
    teacher, {quoted}, {quoted}
    family, {quoted}
    request, {quoted}, {quoted}
    """) catch _ {
    return
  }

  declared = evening.families[0].name
  expect parse(text(evening, [0]), evening) == [
    Row {
      position: 0,
      family: declared,
      teacher: declared,
      building: declared,
      time: evening.grid.meeting(0),
      people: Request { family: 0, teacher: 0 },
    },
  ]
}

test "case, quotes, empty cells and line ends don't matter, and nothing is a comment" {
  tidy = top + "A,B,C,unplaced\n#2 Baker,Elm,Main Hall,17:00-17:08\n"
  untidy = "\u{feff},,\r\n\"FAMILY\", Teacher,,Building,Time,\r\n\r\nA,B,C, Unplaced\r\n"
    + "#2 BAKER,, \"Elm\" ,main hall,17:00–17:08,,"
  expect rows_of(untidy) == rows_of(tidy)
  expect rows_of(tidy) == [
    Row {
      position: 1,
      family: "#2 Baker",
      teacher: "Elm",
      building: "Main Hall",
      time: Period { start: 17 * 60, end: 17 * 60 + 8 },
      people: none,
    },
  ]
}

test "each row may be on either clock, and one with no am or pm is on the 24-hour clock" {
  rows = rows_of(top + "A,B,C,5:10-5:18 pm\nD,B,C,17:10-17:18\nA,B,C,05:10-5:18\n")
  expect rows.map(row => row.time.text(:twenty_four_hour))
    == ["17:10-17:18", "17:10-17:18", "05:10-05:18"]
}

test "a table has to begin with its header" {
  expect rows_of(top) == []
  expect rows_of(each("", "\n,,,\n")) fails Mistake { line: none, .. }
  first = each("A,B,C,17:00-17:08", "# Sent", "teacher,family,building,time", "family,teacher,time")
  expect rows_of("\n{first}\n{top}") fails Mistake { line: some(2), .. }
}

test "a row needs four cells and a time, even if its people are gone" {
  row = each(
    "A,B,17:00-17:08",
    "A,,C,unplaced",
    "A,B,C,17:00-17:08,D",
    "# Sent",
    "A,B,C,17:00",
    "A,B,C,17:08-17:00",
    "A,B,C,17:00-17:08 pm",
    "A,B,\"C,17:00-17:08",
    "A,B,C,17:00-17:08\rA,B,C,17:10-17:18",
  )
  expect rows_of("{top}\n{row}\n") fails Mistake { line: some(3), .. }
}

// Each list has the ways to type one letter.
const letters: List<List<Text>> = [
  ["i", "I", "ı", "İ", "I\u{307}"],
  ["í", "Í", "ı\u{301}", "İ\u{301}"],
  ["ị", "Ị", "ı\u{323}", "İ\u{323}"],
  ["ş", "Ş", "s\u{327}"],
  ["s", "S"],
  ["ż", "Ż", "z\u{307}"],
  ["z", "Z"],
]

fn typed(word: [Int], edit rng: random.Rng) -> Text {
  word.map(letter => letters[letter][rng.below(letters[letter].size)]).join("")
}

test "wherever a name is matched, just its letters count, and not how they're typed" (seed: u32) {
  var rng = random.new(seed)
  word = List.filled_by(rng.between(1, 3), _ => rng.below(letters.size))
  other = List.filled_by(word.size, _ => rng.below(letters.size))
  names = List.filled_by(11, _ => typed(word, edit rng))
  file = """
    evening, 17:00-17:10
    slot, 10
    teacher, {names[0]}, {names[1]}
    teacher, Oak, {names[2]}
    walk, {names[3]}, {names[4]}, 1
    family, {names[5]}
    request, {names[6]}, {names[7]}

    """
  evening = input.parse(file)
  [row] = parse("{top}{names[8..].join(",")},17:00-17:10", evening) else panic("it has one row")
  expect row.people == evening.requests[0] and evening.buildings == [row.building]

  second = "{each("family", "teacher")}, {typed(other, edit rng)}"
  building = if second.starts_with("teacher") { names[1][..] } else { "" }
  if other == word {
    expect input.parse("{file}{second}, {building}") fails Mistake { line: some(8), .. }
  } else {
    expect input.parse("{file}{second}, {building}") succeeds
  }
}

// Returns the period as it's read for a teacher, for a family or from the table, on line 3.
fn period_read(hours: Str, whose: Str, cell: Str) -> Period {
  file = "evening, {hours}\nslot, 25\n"
  if whose == "teacher" {
    return input.parse("{file}teacher, A, B, {cell}").teachers[0].available[0]
  }

  if whose == "family" {
    return input.parse("{file}family, A, {cell}").families[0].available[0]
  }

  parse("{top}\nA,B,C,{cell}", input.parse(file))[0].time
}

test "a period is refused just when its start could be meant for twelve hours later" {
  // Minutes are left over after the last slot of each evening, and still count.
  hours = each("17:00-18:00", "09:00-15:01", "09:01-21:30", "12:00-12:31", "00:00-24:00")
  evening = Period.parse(hours) else panic("these are periods")
  whose = each("teacher", "family", "sent")
  (digits, dash) = each((1, "-"), (1, " – "), (2, "-"))
  for hour in 0..23 {
    for minute in [0, 1, 30, 59] {
      start = 60 * hour + minute
      after_hour = ":{minute.zero_pad(2)}"
      cell = "{hour.zero_pad(digits)}{after_hour}{dash}23:00"
      if digits == 1 and hour < 10 and start < evening.start and start + 720 < evening.end {
        expect period_read(hours, whose, cell) fails Mistake {
          line: 3,
          message: "\"{cell}\" could start in the afternoon or the morning. "
            + "Write its start as {hour + 12}{after_hour} or 0{hour}{after_hour}",
        }
      } else {
        expect period_read(hours, whose, cell) == Period { start, end: 23 * 60 }
      }
    }
  }
}

test "am or pm leaves no doubt" {
  expect period_read("17:00-18:00", "sent", "5:20-5:30 am") == Period { start: 320, end: 330 }
}

// Copies some rows to later places in the table, perhaps in capitals or on the other clock.
fn with_repeats(written: Str, seed: u32) -> Text {
  var rng = random.new(seed), lines = written.lines().map(line => "{line}")
  for _ in 1..lines.size {
    at = rng.between(1, lines.size - 1)
    (names, some(time)) = lines[at].cut_last(',') else panic("a row has four cells")
    retyped = Period.parse(time)?.text(:twelve_hour) else "{time}"
    repeat = if rng.below(2) == 0 { "{lines[at]}" } else { "{names},{retyped}".upper_ascii() }
    lines.insert(rng.between(at + 1, lines.size), repeat)
  }

  lines.join("\n")
}

// All that's printed is worked out from these rows and the evening.
test "repeating rows further down a table changes nothing that's read" (
  seed: u32,
  people: FewPeople,
  requests: FewRequests,
) {
  evening = samples.evening(seed, each(3, 12), people, requests)
  own = text(evening, schedule.timetable_for(evening, no_promises(evening), 50))
  written = each(own, samples.sent_table(seed, evening))
  repeated = with_repeats(written, seed)
  (rows, expected) = (parse(repeated, evening), parse(written, evening))
  expect rows.map(row => Row { ..row, position: 0 })
    == expected.map(row => Row { ..row, position: 0 })

  // An edited table with a row for each request may be one that was saved, with three twins whose
  // first two were unplaced. Rule 8 then decides the positions.
  could_be_saved = [written, repeated].any(each => {
    rows.size + each.lower_ascii().count("unplaced") == requests
  })

  has_triplets =
    evening.requests.any(request => evening.requests.count(each => each == request) >= 3)
  expect rows == expected or (written != own and could_be_saved and has_triplets)
}

test "rows that differ in any one cell both count, even if their names are gone" {
  other = each("Z,B,C,17:00-17:08", "A,Z,C,17:00-17:08", "A,B,Z,17:00-17:08", "A,B,C,17:00-17:09")
  expect rows_of("{top}A,B,C,17:00-17:08\n{other}").size == 2
}
