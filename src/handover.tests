import ./draft { Start }
import ./first_pass
import ./input
import ./plain
import ./promises { no_promises }
import ./samples

test "a family that's handed a slot has its wait shortened" {
  var board = Board.new(input.parse("""
    evening, 17:00-18:00
    slot, 10
    teacher, Oak, Main, 17:50-18:00
    teacher, Elm, Main
    family, Adams
    family, Baker
    request, Adams, Oak, Elm
    request, Baker, Oak, Elm
    """))
  for (request, slot) in [(1, 0), (2, 5), (3, 4)] { board.book(request, slot) }
  shorten_in_rounds(edit board, 1000)
  expect board.timetable[..3] == [5, 4, none]
}

test "if no slot has to change hands, it's the plain shortening" (seed: u32) {
  evening = samples.evening(seed, 30, 12, 20)
  var board = Board.new(evening)
  first_pass.book_all(edit board)
  var expected = copy board
  shorten.shorten_waits(edit expected, 2000)

  // A move that shortens a wait can put a slot within reach, so this looks afterward too.
  is_slot_owed = [board.timetable, expected.timetable].any(timetable => {
    plain.loses_a_slot_unfairly(evening, no_promises(evening), timetable)
  })

  shorten_in_rounds(edit board, 2000)
  if is_slot_owed {
    expect board.timetable == expected.timetable or unplaced(board) != unplaced(expected)
  } else {
    expect board.timetable == expected.timetable
  }
}

fn unplaced(board: Board) -> List<Bool> { board.timetable.map(entry => entry is none) }

test "no pinned meeting moves, and no fewer are booked, in all or for lost times" (seed: u32) {
  evening = samples.evening(seed, 8, 5, 40)
  pinned = samples.bookings(seed, evening)
  has_lost = List.filled_by(40, request => pinned[request] is none and request % 3 == 0)
  var board = draft.board_for(evening, Start.at(pinned), has_lost, :everyone)
  first_pass.book_all(edit board)
  before = board
  shorten_in_rounds(edit board, each(0, 3000))
  expect plain.is_consistent(board) and plain.is_sound(evening, board.timetable)
  expect board.booked_count() >= before.booked_count()
  lost = List.filled_by(40, request => request).filter(request => has_lost[request])
  expect lost.count(request => board.timetable[request] is not none)
    >= lost.count(request => before.timetable[request] is not none)
  for request, entry in pinned { expect entry is none or board.timetable[request] == entry }
}
