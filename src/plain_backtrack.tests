// The backtracking as it's plainly written. backtrack.stet has to make the same draws and the same
// choices.
import random
import ./board { Board }
import ./evening { Slot }
import ./masks { Slots }
import ./plain

// Many short attempts, with trades between them, book more than a few exhaustive ones.
const longest_chain = 48
const steps_per_attempt = 5000

type Search {
  rng: random.Rng = random.new(1),  // The seed is fixed, so a file always gives the same timetable.
  steps: Int = 0,
  step_limit: Int = 0,
  attempt: Int = 0,
  // The latest attempt that disturbed each request. Doing so only once in each rules out cycles.
  disturbed_in: List<Int>,
}

// Stops after about `work` steps, or sooner if there's nothing left to gain.
pub fn book_more(edit board: Board, work: Int) {
  var wanted = List.filled(board.teachers.size, Slots(0)), unplaced = List<Size>()
  for request, meeting in board.meetings {
    wanted[meeting.teacher] |= meeting.available
    if board.timetable[request] is none and meeting.available != 0 { unplaced.push(request) }
  }

  var search = Search { disturbed_in: List.filled(board.meetings.size, 0) }, has_hope = true
  while has_hope {
    has_hope = false
    var still_unplaced = List<Size>()
    for request in unplaced {
      if search.steps >= work { return }
      board.commit()
      has_room = wanted[board.meetings[request].teacher] & ~board.teacher_of(request).taken != 0
      has_hope = has_hope or has_room
      if has_room and search.attempt_to_place(edit board, request, work) { continue }
      left_out = search.trade(edit board, request, has_room)
      has_hope = has_hope or left_out != request
      still_unplaced.push(left_out)
    }

    unplaced = still_unplaced
  }
}

fn Search.attempt_to_place(edit self, edit board: Board, request: Size, work: Int) -> Bool {
  @attempt += 1
  @disturbed_in[request] = @attempt
  @step_limit = @steps + min(steps_per_attempt, work - @steps)
  @place(edit board, request, @rng.between(2, longest_chain))  // No one length suits every school.
}

// Books the request and all that it displaces, or else leaves the board as it was.
fn Search.place(edit self, edit board: Board, request: Size, chain_left: Int) -> Bool {
  @steps += 1
  choices = board.choices(request)
  if choices.open != 0 {
    board.book(request, plain.any_of(choices.open, edit @rng))
    return true
  }

  if chain_left <= 0 { return false }
  var untried = choices.one_blocker | choices.two_blockers
  while untried != 0 and @steps < @step_limit {
    // A slot with one blocker is likelier to work. But if those always came first, they could
    // disturb the very meetings that another slot needs, in every attempt.
    easier = untried & choices.one_blocker
    candidates = if easier != 0 and @rng.below(32) > 0 { easier } else { untried }
    slot = plain.any_of(candidates, edit @rng)
    untried &= ~masks.only(slot)
    mark = board.mark()
    if @take_slot(edit board, request, slot, chain_left) { return true }
    board.undo_to(mark)
  }

  false
}

// The slot has one or two blockers. If this returns false, the caller has to undo what it did.
fn Search.take_slot(
  edit self,
  edit board: Board,
  request: Size,
  slot: Slot,
  chain_left: Int,
) -> Bool {
  @steps += 1
  var displaced: [Size; 2] = [0; 2], count = 0
  while board.blocker(request, slot) is some(other) {
    if @disturbed_in[other] == @attempt { return false }
    _ = board.unbook(other)
    displaced[count] = other
    count += 1
  }

  board.book(request, slot)
  for other in displaced[..count] { @disturbed_in[other] = @attempt }
  for other in displaced[..count] {
    if not @place(edit board, other, chain_left - count) { return false }
  }

  true
}

// Books the request in place of another, and returns whichever is left out. The other is the same
// family's, or from one that has more meetings, so a shortage is shared out. A trade that's no
// fairer gives the next attempt a new start, which is no use if the teacher has no room.
fn Search.trade(edit self, edit board: Board, request: Size, has_room: Bool) -> Size {
  own_count = board.family_of(request).taken.count_ones()
  var untried = board.choices(request).one_blocker
  @steps += 1
  while untried != 0 {
    @steps += 1
    slot = plain.any_of(untried, edit @rng)
    untried &= ~masks.only(slot)
    other = board.blocker(request, slot) else panic("the slot has a blocker")
    if board.meetings[other].standing is not :ordinary { continue }
    lead = board.family_of(other).taken.count_ones() - own_count
    is_neutral = lead == 1 or board.meetings[other].family == board.meetings[request].family
    if board.meetings[request].standing is not :ordinary or lead >= 2 or (has_room and is_neutral) {
      _ = board.unbook(other)
      board.book(request, slot)
      return other
    }
  }

  request
}
