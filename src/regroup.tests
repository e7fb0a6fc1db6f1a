import ./first_pass
import ./input
import ./plain
import ./samples

test "a family gives up two meetings in one building for three in another" {
  var board = Board.new(input.parse("""
    evening, 17:00-17:30
    slot, 10
    walk, Main, Gym, 20
    teacher, Oak, Main
    teacher, Elm, Gym
    family, Adams
    request, Adams, Oak, Oak, Elm, Elm, Elm
    """))
  board.book(0, 0)
  board.book(1, 1)
  book_more(edit board, [false], 0)
  book_more(edit board, [true], 100)
  expect board.timetable == [0, 1, none, none, none]
  book_more(edit board, [false], 100)
  expect board.timetable == [none, none, 0, 1, 2]
}

test "a family's meetings only change if it gets more of them" (seed: u32) {
  evening = samples.evening(seed, each(4, 12), 4, 24)
  var board = Board.new(evening)
  first_pass.book_all(edit board)
  before = board
  book_more(edit board, [false; 4], 1000)
  expect plain.is_consistent(board)
  for request in 0..evening.requests.size {
    expect board.timetable[request] == before.timetable[request]
      or board.family_of(request).taken.count_ones() > before.family_of(request).taken.count_ones()
  }
}
