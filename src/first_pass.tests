import ./input
import ./plain_first_pass
import ./samples { ManyPeople, SlotCount }

test "the request with the fewest slots chooses first" {
  var board = Board.new(input.parse("""
    evening, 17:00-17:30
    slot, 10
    teacher, Oak, Main
    family, Adams
    family, Baker, 17:00-17:20
    family, Clark, 17:00-17:10
    request, Adams, Oak
    request, Baker, Oak
    request, Clark, Oak
    """))
  book_all(edit board)
  expect board.timetable == [2, 1, 0]
}

test "a request is given up only when no slot is open to it" (seed: u32) {
  var board = Board.new(samples.evening(seed, 12, 4, 30))
  book_all(edit board)
  for request, entry in board.timetable {
    expect entry is not none or board.choices(request).open == 0
  }
}

test "it gives the plain version's timetable" (
  seed: u32,
  slots: SlotCount,
  people: ManyPeople,
  requests: u8,
) {
  var board = Board.new(samples.evening(seed, slots, people, requests))
  var expected = copy board
  book_all(edit board)
  plain_first_pass.book_all(edit expected)
  expect board.timetable == expected.timetable
}
