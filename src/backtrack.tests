import ./first_pass
import ./input
import ./plain
import ./samples

// The search isn't sure to find the best timetable, so the seeds are fixed.
test "on small evenings, it books as many as trying every timetable does" {
  var improved = 0
  for seed in 0..400 {
    evening = samples.evening(u32(seed), 4, 3, 8)
    var board = Board.new(evening)
    first_pass.book_all(edit board)
    at_first = board.booked_count()
    book_more(edit board, 2000)
    counts = plain.all_timetables(evening).map(each => each.count(entry => entry is not none))
    expect board.booked_count() == counts.max()
    if board.booked_count() > at_first { improved += 1 }
  }

  expect improved >= 20
}

test "a family with many meetings gives way to one with none" {
  var board = Board.new(input.parse("""
    evening, 17:00-17:20
    slot, 10
    teacher, Oak, Main, 17:00-17:10
    teacher, Elm, Main, 17:10-17:20
    family, Adams
    family, Baker
    request, Adams, Oak, Elm
    request, Baker, Oak, Elm
    """))
  board.book(0, 0)
  board.book(1, 1)

  // Both teachers are full, so this has to stop by itself.
  book_more(edit board, Int.max_value())
  expect board.families.map(family => family.taken.count_ones()) == [1, 1]
}

test "with no work allowed, nothing changes" (seed: u32) {
  var board = Board.new(samples.evening(seed, 8, 3, 12))
  book_more(edit board, 0)
  expect board.booked_count() == 0
}
