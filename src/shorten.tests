import ./evening { Evening, Request }
import ./first_pass
import ./input
import ./plain
import ./plain_shorten
import ./samples { LittleWork, ManyPeople, SlotCount }

fn booked_board(evening: Evening) -> Board {
  var board = Board.new(evening)
  first_pass.book_all(edit board)
  board
}

// Counts the slots between the first and the last of these meetings that have none of them.
fn plain_idle(evening: Evening, timetable: [Slot?], is_own: fn(Request) -> Bool) -> Int {
  var slots = List<Int>()
  for at, request in evening.requests {
    if is_own(request) and timetable[at] is some(slot) { slots.push(slot) }
  }

  if slots.min() is some(first) and slots.max() is some(last) {
    last - first + 1 - slots.size
  } else {
    0
  }
}

fn plain_cost(evening: Evening, timetable: [Slot?]) -> Int {
  var cost = 0
  for person in 0..evening.families.size {
    idle = plain_idle(evening, timetable, request => request.family == person)
    cost += idle * (16 + idle)
  }

  for person in 0..evening.teachers.size {
    cost += 2 * plain_idle(evening, timetable, request => request.teacher == person)
  }

  cost
}

test "two families swap slots so that neither waits" {
  var board = Board.new(input.parse("""
    evening, 17:00-18:00
    slot, 10
    teacher, Oak, Main, 17:00-17:10, 17:50-18:00
    teacher, Elm, Main, 17:10-17:20
    teacher, Ash, Main, 17:40-17:50
    family, Adams
    family, Baker
    request, Adams, Oak, Elm
    request, Baker, Oak, Ash
    """))
  for request, slot in [5, 1, 0, 4] { board.book(request, slot) }
  shorten_waits(edit board, 1000)
  expect board.timetable == [0, 1, 5, 4]
}

test "however little work is allowed, nobody loses a meeting and it's no worse" (
  seed: u32,
  work: u8,
) {
  evening = samples.evening(seed, 16, 5, 20)
  before = booked_board(evening)
  var board = copy before
  shorten_waits(edit board, work)
  expect board.timetable.map(entry => entry is none) == before.timetable.map(entry => entry is none)
  expect plain_cost(evening, board.timetable) <= plain_cost(evening, before.timetable)
}

// Annealing isn't sure to find the best timetable, so the seeds are fixed, and this adds up how
// much of what could be saved is saved.
test "on small evenings, it saves nearly as much as trying every timetable does" {
  var saved = 0, possible = 0
  for seed in 0..160 {
    evening = samples.evening(u32(seed), 6, 3, 5)
    var board = booked_board(evening)
    at_first = plain_cost(evening, board.timetable)
    unplaced = board.timetable.map(entry => entry is none)
    rivals =
      plain.all_timetables(evening).filter(each => each.map(entry => entry is none) == unplaced)
    best = rivals.map(each => plain_cost(evening, each)).min() else panic("the board's own is one")
    shorten_waits(edit board, 2000)
    saved += at_first - plain_cost(evening, board.timetable)
    possible += at_first - best
  }

  expect possible > 200 and saved * 10 >= possible * 9
}

fn expect_plain_timetable(evening: Evening, work: Int) {
  var board = booked_board(evening), expected = booked_board(evening)
  tolerance = each(16, usual_tolerance)
  shorten_waits(edit board, work, tolerance)
  plain_shorten.shorten_waits(edit expected, work, tolerance)
  expect plain.is_consistent(board) and board.timetable == expected.timetable
}

test "it gives the plain version's timetable" (
  seed: u32,
  slots: SlotCount,
  people: ManyPeople,
  requests: u8,
  work: LittleWork,
) {
  expect_plain_timetable(samples.evening(seed, slots, people, requests), work)
}

test "it gives the plain version's timetable for small, large and repeated requests" {
  (people, requests) = each((30, 150), (20, 170), (4, 120), (2, 6))
  expect_plain_timetable(samples.evening(each(1, 2, 3), each(20, 64), people, requests), 3000)
}
