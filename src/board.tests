import ./plain
import ./samples

const request_count = 12

type RequestNumber = Int where 0 <= it < request_count

// Unbooks each request that's booked, and books each other one in an open slot near the given one.
fn Board.toggle(edit self, steps: [(RequestNumber, Slot)]) {
  for (request, slot) in steps {
    if @timetable[request] is not none {
      _ = @unbook(request)
      continue
    }

    open = @choices(request).open
    if open != 0 { @book(request, masks.closest(open, only(slot))) }
  }
}

test "the choices and the blockers match the plain version" (
  seed: u32,
  steps: [(RequestNumber, Slot)],
) {
  evening = samples.evening(seed, 64, 2, request_count)
  var board = Board.new(evening)
  board.toggle(steps)
  request = board.timetable.find_where(entry => entry is none) else return
  var by_count: [Slots; 3] = [0; 3]
  var left = board.meetings[request].available
  while left != 0 {
    slot = masks.take_earliest(edit left)
    blockers = plain.blockers(evening, board.timetable, request, slot)
    if blockers.size < 3 { by_count[blockers.size] |= only(slot) }
    expect if board.blocker(request, slot) is some(found) {
      blockers.has(found)
    } else {
      blockers.is_empty()
    }

    if board.blocker(request, slot) is some(first) {
      var without = copy board
      _ = without.unbook(first)
      expect board.second_blocker(request, slot, first) == without.blocker(request, slot)
    }
  }

  expect board.choices(request)
    == Choices { open: by_count[0], one_blocker: by_count[1], two_blockers: by_count[2] }
}

test "undoing goes back to the mark" (
  seed: u32,
  kept: [(RequestNumber, Slot)],
  undone: [(RequestNumber, Slot)],
) {
  var board = Board.new(samples.evening(seed, 10, 3, request_count))
  board.toggle(kept)
  before = board
  mark = board.mark()
  board.toggle(undone)
  expect plain.is_consistent(board)
  board.undo_to(mark)
  expect plain.is_consistent(board)
  expect board.timetable == before.timetable
  for request, entry in board.timetable {
    if entry is none { expect board.choices(request) == before.choices(request) }
  }
}
