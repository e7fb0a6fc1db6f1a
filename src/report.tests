import ./input
import ./plain
import ./promises { no_promises }
import ./samples { FewPeople, RequestCount, SlotCount }
import ./schedule

const school = """
  evening, 17:00-17:40
  slot, 10
  teacher, Ms Oak, Main
  teacher, Mr Müller, Annex, 17:20-17:40
  teacher, Dr Ash, Main
  walk, Main, Annex, 4
  family, Adams
  family, Baker, 17:00-17:10
  family, Clark, 17:10-17:30
  request, Adams, Mr Müller, Ms Oak
  request, Baker, Ms Oak, Mr Müller
  request, Clark, Mr Müller, Ms Oak
  """

fn text(evening: Evening, timetable: [Slot?], clock: ClockFace = :twenty_four_hour) -> Text {
  var out = ""
  write(evening, timetable, none, clock, piece => out.add(piece))
  out
}

test "it lists each request as booked, or as unplaced with the reason" {
  expect text(input.parse(school), [3, 0, none, none, none, 1]) == """
    FAMILIES

    Adams
      17:00-17:10  Ms Oak     Main
      17:30-17:40  Mr Müller  Annex  after a 4-minute walk

    Baker
      no meetings

    Clark
      17:10-17:20  Ms Oak  Main

    TEACHERS

    Ms Oak (Main)
      17:00-17:10  Adams
      17:10-17:20  Clark

    Mr Müller (Annex)
      17:30-17:40  Adams

    Dr Ash (Main)
      no meetings

    UNPLACED
      Baker  Ms Oak     the teacher is booked whenever the family can come
      Baker  Mr Müller  they have no slot in common
      Clark  Mr Müller  the teacher's free slots clash with the family's meetings or walks

    Booked 3 of 6 requests.
    Families wait 16 minutes in all, and none more than 16.

    """
}

test "a family that stays with one teacher isn't told to walk" {
  evening = input.parse("""
    evening, 17:00-17:30
    slot, 10
    teacher, Oak, Main
    walk, Main, Main, 2
    family, Adams
    request, Adams, Oak, Oak
    """)
  printed = text(evening, [0, 2])
  expect not printed.contains("walk") and printed.contains("Families wait 10 minutes in all")
}

test "a name can't send escapes to the terminal" {
  evening = input.parse(school.replace("Adams", "A\u{1b}[2J").replace("Oak", "O\u{1b}[2J"))
  expect not text(evening, [3, 0, none, none, none, 1]).contains("\u{1b}")
}

test "a name is printed the same way in a heading as in a row" {
  mark = each("\u{200e}", "\u{200f}", "\u{61c}")
  marked = input.parse(school.replace("Adams", "Adams{mark}").replace("Oak", "Oak{mark}"))
  timetable: List<Slot?> = [3, 0, none, none, none, 1]
  expect text(marked, timetable) == text(input.parse(school), timetable)
}

const plain_hours = [12, 1, 2, 3, 4, 5, 6, 7, 8, 9, 10, 11]
const plain_halves: List<Text> = [" am", " pm", " am"]

fn plain_time(evening: Evening, clock: ClockFace, slot: Int) -> Text {
  start = evening.grid.start + slot * evening.grid.slot_minutes
  ends = [start, start + evening.grid.meeting_minutes]
  if clock is :twenty_four_hour {
    return ends.map(time => "{(time / 60).zero_pad(2)}:{(time % 60).zero_pad(2)}").join("-")
  }

  digits = ends.map(time => "{plain_hours[time / 60 % 12]}:{(time % 60).zero_pad(2)}")
  halves = ends.map(time => plain_halves[time / 720])
  "{digits[0]}{halves[0]}".trim_suffix(halves[1]) + "-{digits[1]}{halves[1]}"
}

// Goes by the first word of the number as it's spoken. "Eighty" and "eighteen" begin with "eight".
fn plain_article(number: Int) -> Str {
  first = if number >= 1000 {
    number / 1000
  } else if number >= 100 {
    number / 100
  } else if number >= 20 {
    number / 10
  } else {
    number
  }

  if first is 8 | 11 | 18 { "an" } else { "a" }
}

test "a walk of up to 23 hours has the article that's spoken before it" {
  for walk in 1..63 * 22 {
    evening = input.parse("""
      evening, 00:00-23:40
      slot, 22
      meeting, 1
      walk, Main, Gym, {walk}
      teacher, Oak, Main
      teacher, Elm, Gym
      family, Adams
      request, Adams, Oak, Elm
      """)
    expect text(evening, [0, 63]).contains(" after {plain_article(walk)} {walk}-minute walk\n")
  }
}

// Goes through the evening a slot at a time, and lists the slots and requests that pass the test.
fn plain_diary(
  evening: Evening,
  timetable: [Slot?],
  is_own: fn(Request) -> Bool,
) -> List<(Int, Request)> {
  var found = List<(Int, Request)>()
  for slot in 0..evening.grid.slot_count {
    for at, request in evening.requests {
      if timetable[at] == slot and is_own(request) { found.push((slot, request)) }
    }
  }

  found
}

fn plain_reason(evening: Evening, timetable: [Slot?], at: Int) -> Str {
  shared = List
    .filled_by(evening.grid.slot_count, slot => slot)
    .filter(slot => plain.can_come(evening, at, slot))
  teachers = plain_diary(evening, timetable, other => other.teacher == evening.requests[at].teacher)
  if shared.is_empty() {
    "they have no slot in common"
  } else if shared.all(slot => teachers.any(each => each.0 == slot)) {
    "the teacher is booked whenever the family can come"
  } else {
    "the teacher's free slots clash with the family's meetings or walks"
  }
}

// The report's lines, without the blank ones and with one space between words.
fn plain_report(evening: Evening, timetable: [Slot?], clock: ClockFace) -> List<Text> {
  var lines: List<Text> = ["FAMILIES"], waits = List<Int>()
  for number, family in evening.families {
    lines.push(family.name)
    meetings = plain_diary(evening, timetable, request => request.family == number)
    if meetings.is_empty() { lines.push("no meetings") }
    var wait = 0
    for at, (slot, request) in meetings {
      teacher = evening.teachers[request.teacher]
      var line =
        "{plain_time(evening, clock, slot)} {teacher.name} {evening.buildings[teacher.building]}"
      if meetings.get(at - 1) is some((last_slot, last)) {
        walk = plain.walk(evening, last.teacher, request.teacher)
        if walk > 0 { line.add(" after {plain_article(walk)} {walk}-minute walk") }
        wait += (slot - last_slot) * evening.grid.slot_minutes - evening.grid.meeting_minutes - walk
      }

      lines.push(line)
    }

    waits.push(wait)
  }

  lines.push("TEACHERS")
  for number, teacher in evening.teachers {
    lines.push("{teacher.name} ({evening.buildings[teacher.building]})")
    meetings = plain_diary(evening, timetable, request => request.teacher == number)
    if meetings.is_empty() { lines.push("no meetings") }
    for (slot, request) in meetings {
      lines.push("{plain_time(evening, clock, slot)} {evening.families[request.family].name}")
    }
  }

  unplaced = timetable.count(entry => entry is none)
  if unplaced > 0 { lines.push("UNPLACED") }
  for at, request in evening.requests {
    if timetable[at] is not none { continue }
    names = "{evening.families[request.family].name} {evening.teachers[request.teacher].name}"
    lines.push("{names} {plain_reason(evening, timetable, at)}")
  }

  lines.push("Booked {timetable.size - unplaced} of {timetable.size.with_noun("request")}.")
  lines.push(
    if waits.max() is some(longest) and longest > 0 {
      "Families wait {waits.sum().with_noun("minute")} in all, and none more than {longest}."
    } else {
      "No family waits between meetings."
    }
  )
  lines
}

test "the printed text has just the plain version's words" (
  seed: u32,
  slots: SlotCount,
  people: FewPeople,
  requests: RequestCount,
) {
  evening = samples.evening(seed, slots, people, requests)
  timetable = schedule.timetable_for(evening, no_promises(evening), 50)
  clock = each(ClockFace.all)
  printed = text(evening, timetable, clock)
  lines = printed.lines().filter(line => not line.is_blank())
  expect lines.map(line => line.words().list().join(" ")) == plain_report(evening, timetable, clock)
}
