import ./evening { Evening }
import ./first_pass
import ./input
import ./plain
import ./plain_backtrack
import ./promises { no_promises }
import ./samples { LittleWork, ManyPeople, SlotCount }
import ./schedule

// The search isn't sure to find the best timetable, so the seeds are fixed.
test "on small evenings, it nearly always books as many as trying every timetable does" {
  var improved = 0, stuck = List<Int>(), missed = List<Int>()
  for seed in 0..400 {
    evening = samples.evening(u32(seed), 4, 3, 8)
    var board = Board.new(evening)
    first_pass.book_all(edit board)
    at_first = board.booked_count()
    book_more(edit board, 2000)
    counts = plain.all_timetables(evening).map(each => each.count(entry => entry is not none))
    best = counts.max() else panic("booking nothing is a timetable")
    expect board.booked_count() <= best
    stuck.grow_by(best - board.booked_count(), seed)
    finished = schedule.timetable_for(evening, no_promises(evening), 2000)
    in_the_end = finished.count(entry => entry is not none)
    if in_the_end < best { missed.grow_by(best - in_the_end, seed) }
    if board.booked_count() > at_first { improved += 1 }
  }

  // A seed is listed once for each meeting that's missed. Backtracking alone gets stuck where it
  // would have to give up two meetings for one, or each trade is undone by the next. Regrouping
  // wins some of those back, so that the finished timetable for 169 has five meetings of a possible
  // six.
  expect stuck == [43, 67, 98, 111, 169, 169, 170, 285, 332, 351, 359]
  expect missed == [98, 169, 351, 359]
  expect improved >= 20
}

test "a family with many meetings gives way to one with none" {
  var board = Board.new(input.parse("""
    evening, 17:00-17:20
    slot, 10
    teacher, Oak, Main, 17:00-17:10
    teacher, Elm, Main, 17:10-17:20
    family, Adams
    family, Baker
    request, Adams, Oak, Elm
    request, Baker, Oak, Elm
    """))
  board.book(0, 0)
  board.book(1, 1)

  // Both teachers are full, so this has to stop by itself.
  book_more(edit board, Int.max_value())
  expect board.families.map(family => family.taken.count_ones()) == [1, 1]
}

test "with no work allowed, nothing changes" (seed: u32) {
  var board = Board.new(samples.evening(seed, 8, 3, 12))
  book_more(edit board, 0)
  expect board.booked_count() == 0
}

fn expect_plain_timetable(evening: Evening, work: Int) {
  var board = Board.new(evening)
  first_pass.book_all(edit board)
  var expected = copy board
  book_more(edit board, work)
  plain_backtrack.book_more(edit expected, work)
  expect plain.is_consistent(board) and board.timetable == expected.timetable
}

test "it gives the plain version's timetable" (
  seed: u32,
  slots: SlotCount,
  people: ManyPeople,
  requests: u8,
  work: LittleWork,
) {
  expect_plain_timetable(samples.evening(seed, slots, people, requests), work)
}

test "it gives the plain version's timetable on overbooked evenings" {
  (slots, people, requests) = each((6, 12, 100), (12, 8, 90), (64, 3, 120))
  expect_plain_timetable(samples.evening(each(1, 2, 3), slots, people, requests), 10_000)
}
