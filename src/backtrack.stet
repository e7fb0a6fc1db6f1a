// Finds room for unplaced requests. A request takes a slot from the meetings in its way, which then
// need room of their own, and so on. At a dead end that choice is undone, and another slot is
// tried.
import random
import ./board { Board }
import ./evening { Slot }
import ./masks { Slots }
import ./precedence

// Many short attempts, with trades between them, book more than a few exhaustive ones.
const longest_chain = 48
const steps_per_attempt = 5000

type Search {
  rng: random.Rng = random.new(1),  // The seed is fixed, so a file always gives the same timetable.
  steps: Size = 0,
  step_limit: Int = 0,
  attempt: Int = 0,
  // The latest attempt that disturbed each request. Doing so only once in each rules out cycles.
  disturbed_in: List<Int>,
}

// Stops after about `work` steps, or sooner if there's nothing left to gain.
pub fn book_more(edit board: Board, work: Int) {
  proved require board.is_spaced()
  claim board.is_spaced()
  claim board.booked_count() >= (old board).booked_count()
  claim keeps_standing(board, old board)

  var wanted = List.filled(board.teachers.size, Slots(0)), unplaced = List<Size>()
  for request, meeting in board.meetings {
    invariant are_unplaced(board, unplaced) and every each in unplaced { each < request }

    wanted[meeting.teacher] |= meeting.available
    if board.timetable[request] is none and meeting.available != 0 { unplaced.push(request) }
  }

  var search = Search { disturbed_in: List.filled(board.meetings.size, 0) }, has_hope = true
  while has_hope {
    decreases max(work - search.steps, 0) + Int(has_hope)
    invariant are_unplaced(board, unplaced) and search.disturbed_in.size == board.meetings.size

    spec steps_before = search.steps
    has_hope = false
    var still_unplaced = List<Size>()
    for at, request in unplaced {
      invariant search.steps >= steps_before
        and if has_hope { steps_before < min(search.steps, work) }
      invariant every later in at..unplaced.size {
        board.is_unplaced(unplaced[later])
          and every each in still_unplaced { each != unplaced[later] }
      }

      invariant board.is_spaced() and board.booked_count() >= (old board).booked_count()

      if search.steps >= work { return }
      board.commit()
      has_room = wanted[board.meetings[request].teacher] & ~board.teacher_of(request).taken != 0
      has_hope = has_hope or has_room
      if has_room and search.attempt_to_place(edit board, request, work) { continue }
      left_out = search.trade(edit board, request, has_room)
      has_hope = has_hope or left_out != request
      still_unplaced.push(left_out)
    }

    unplaced = still_unplaced
  }
}

// True if each request that's pinned or lost a time, and was booked before, still is.
pub spec fn keeps_standing(board: Board, before: Board) -> Bool {
  every request, meeting in before.meetings {
    if meeting.standing is not :ordinary and before.is_booked(request) { board.is_booked(request) }
  }
}

// True if each of these requests is unplaced, and is only listed once.
spec fn are_unplaced(board: Board, requests: [Size]) -> Bool {
  every later, request in requests {
    board.is_unplaced(request) and every at in 0..later { requests[at] != request }
  }
}

spec fn Search.can_place(self, board: Board, request: Int) -> Bool {
  board.is_spaced() and board.is_unplaced(request) and @disturbed_in.size == board.meetings.size
}

fn Search.attempt_to_place(edit self, edit board: Board, request: Size, work: Int) -> Bool {
  proved require @can_place(board, request), @steps < work
  claim @steps > old @steps
  claim board.is_spaced() and is_placed(board, old board, request, result)

  @attempt += 1
  @disturbed_in[request] = @attempt
  @step_limit = @steps + min(steps_per_attempt, work - @steps)
  @place(edit board, request, @rng.between(2, longest_chain))  // No one length suits every school.
}

// If it succeeded, the same requests are booked as before and this one too. If not, nothing moved.
spec fn is_placed(board: Board, before: Board, request: Int, has_succeeded: Bool) -> Bool {
  if not has_succeeded { return board.timetable == before.timetable }
  board.timetable.size == before.timetable.size
    and board.booked_count() == before.booked_count() + 1
    and every other in 0..board.timetable.size {
      (board.timetable[other] is not none)
        == (other == request or before.timetable[other] is not none)
    }
}

// Books the request and all that it displaces, or else leaves the board as it was.
fn Search.place(edit self, edit board: Board, request: Size, chain_left: Int) -> Bool {
  proved require @can_place(board, request)
  claim board.is_spaced() and is_placed(board, old board, request, result)
  claim board.follows(old board) and @steps > old @steps
  decreases (max(chain_left, 0), 1)

  @steps += 1
  choices = board.choices(request)
  if choices.open != 0 {
    board.book(request, masks.any_of(choices.open, edit @rng))
    return true
  }

  if chain_left <= 0 { return false }
  var untried = choices.one_blocker | choices.two_blockers
  while untried != 0 and @steps < @step_limit {
    decreases untried
    invariant @steps > old @steps
    invariant board.timetable == (old board).timetable and board.follows(old board)
    invariant masks.is_within(untried, choices.one_blocker | choices.two_blockers)

    // A slot with one blocker is likelier to work. But if those always came first, they could
    // disturb the very meetings that another slot needs, in every attempt.
    easier = untried & choices.one_blocker
    candidates = if easier != 0 and @rng.below(32) > 0 { easier } else { untried }
    slot = masks.any_of(candidates, edit @rng)
    untried &= ~masks.only(slot)
    mark = board.mark()
    has_two_blockers = choices.two_blockers & masks.only(slot) != 0
    if @take_slot(edit board, request, slot, has_two_blockers, chain_left) { return true }
    board.undo_to(mark)
  }

  false
}

// The slot has one or two blockers. If this returns false, the caller has to undo what it did.
inline fn Search.take_slot(
  edit self,
  edit board: Board,
  request: Size,
  slot: Slot,
  has_two_blockers: Bool,
  chain_left: Int,
) -> Bool {
  proved require @can_place(board, request), chain_left > 0
  proved require if has_two_blockers {
    board.has_up_to_two_blockers(request, slot)
  } else {
    board.has_one_blocker(request, slot)
  }

  decreases (chain_left, 0)
  claim board.is_spaced() and board.follows(old board) and @steps > old @steps
  claim if result { is_placed(board, old board, request, true) }

  @steps += 1
  first = board.blocker(request, slot) else never
  if @disturbed_in[first] == @attempt { return false }
  second = if has_two_blockers { board.second_blocker(request, slot, first) } else { none }
  if second is some(other) and @disturbed_in[other] == @attempt { return false }

  @displace(edit board, first)
  if second is some(other) { @displace(edit board, other) }
  board.book(request, slot)
  last = second else return @place(edit board, first, chain_left - 1)
  @place(edit board, first, chain_left - 2) and @place(edit board, last, chain_left - 2)
}

inline fn Search.displace(edit self, edit board: Board, request: Size) {
  _ = board.unbook(request)
  @disturbed_in[request] = @attempt
}

// Books the request in place of a meeting that gives way to it, so that a shortage is shared out.
// Returns whichever of the two is left out.
fn Search.trade(edit self, edit board: Board, request: Size, has_room: Bool) -> Size {
  proved require board.is_spaced(), board.is_unplaced(request)
  claim board.is_spaced() and board.booked_count() == (old board).booked_count()
  claim @steps > old @steps
  claim keeps_standing(board, old board)
  claim board.is_unplaced(result) and (result == request or (old board).is_booked(result))
  claim every other in 0..board.meetings.size {
    if other != request and (old board).is_unplaced(other) { board.is_unplaced(other) }
  }

  var untried = board.choices(request).one_blocker
  @steps += 1
  if @skip_if_no_trade(board, request, untried, has_room) { return request }
  loop {
    decreases untried
    invariant @steps > old @steps
    invariant any slot in 0..64 {
      has_bit(untried, slot) and has_trade(board, request, slot, has_room)
    }

    invariant every slot in 0..64 {
      if has_bit(untried, slot) { board.has_one_blocker(request, slot) }
    }

    @steps += 1
    slot = masks.any_of(untried, edit @rng)
    untried &= ~masks.only(slot)
    other = board.blocker(request, slot) else never
    if precedence.may_trade(board, request, other, has_room) {
      _ = board.unbook(other)
      board.book(request, slot)
      return other
    }
  }
}

// Usually no slot has a trade, and then the order of trying them doesn't matter. This tries them
// from the earliest, which is much quicker, and makes the draws that a random order would have.
inline fn Search.skip_if_no_trade(
  edit self,
  board: Board,
  request: Size,
  slots: Slots,
  has_room: Bool,
) -> Bool {
  proved require request < board.meetings.size
  proved require every slot in 0..64 {
    if has_bit(slots, slot) { board.has_one_blocker(request, slot) }
  }

  claim @steps >= old @steps
  claim result or any slot in 0..64 {
    has_bit(slots, slot) and has_trade(board, request, slot, has_room)
  }

  var rng = @rng, steps: Size = @steps, untried = slots
  while untried != 0 {
    invariant masks.is_within(untried, slots)

    other = board.blocker(request, masks.earliest(untried)) else never
    if precedence.may_trade(board, request, other, has_room) { return false }
    _ = rng.below(untried.count_ones())
    steps += 1
    untried &= untried - 1
  }

  (@rng, @steps) = (rng, steps)
  true
}

spec fn has_trade(board: Board, request: Size, slot: Int, has_room: Bool) -> Bool {
  request < board.meetings.size and any other in 0..board.meetings.size {
    board.blocks(other, request, slot) and precedence.may_trade(board, request, other, has_room)
  }
}
