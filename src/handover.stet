// Hands slots to the requests that have more right to them, while the waits can still be shortened.
//
// settle.stet would do that in the end, but each slot that changes hands there can leave two
// families with a long wait. And shortening the waits moves meetings within reach of other
// requests, so the two take turns.
import ./board { Board }
import ./groups { Groups }
import ./masks { Slots, only }
import ./precedence
import ./shorten

// A short round of shortening has one of this many shares of the work.
const shares = 16

// Each short round before the main one costs that two shares, one for itself and one for a round
// afterward. So this limit leaves the main round at least three quarters of the work.
const max_rounds_before = 2

// The rounds afterward stop once no slot changes hands, which in a large school took about two.
// This limit keeps a school where they go on from using over three eighths more than its work.
const max_rounds_after = 6

// With fewer steps than this for each request, a round takes longer to set up than it's worth.
const least_steps = 4

// A round that only has a few waits to mend mustn't shake up the others.
const mending_tolerance = 16

// If no slot has to change hands, this is just the main round, with all of the work.
pub fn shorten_in_rounds(edit board: Board, work: Int) {
  proved require board.is_spaced(), work >= 0
  claim board.is_spaced() and keeps_pinned(board, old board)

  of_teacher = board.requests_by(:teacher)
  share = work / shares
  has_short_rounds = share >= least_steps * board.meetings.size
  rounds_before = if has_short_rounds { max_rounds_before } else { 0 }
  rounds_after = if has_short_rounds { max_rounds_after } else { 0 }

  // The short rounds before the main one bring most of the handovers to light.
  var rounds = 0
  while hand_over(edit board, of_teacher) and rounds < rounds_before {
    invariant board.is_spaced() and keeps_pinned(board, old board)
    invariant board.is_grouped(of_teacher, :teacher)

    shorten.shorten_waits(edit board, share)
    rounds += 1
  }

  // About as many are usually needed after it.
  shorten.shorten_waits(edit board, work - 2 * rounds * share)
  for _ in 0..rounds_after {
    invariant board.is_spaced() and keeps_pinned(board, old board)
    invariant board.is_grouped(of_teacher, :teacher)

    if not hand_over(edit board, of_teacher) { break }
    shorten.shorten_waits(edit board, share, mending_tolerance)
  }
}

// One handover can lead to another. This leaves the longest such chains to settle.stet.
const max_sweeps = 16

// Returns false if no slot changed hands. In a large school, it's much quicker to take a teacher at
// a time, while that teacher's families are in the cache.
fn hand_over(edit board: Board, of_teacher: Groups) -> Bool {
  proved require board.is_grouped(of_teacher, :teacher)
  proved require board.is_spaced()
  claim board.is_spaced() and keeps_pinned(board, old board)

  var has_changed = false
  for _ in 0..max_sweeps {
    var is_done = true
    for teacher in 0..board.teachers.size {
      for request in of_teacher.members(teacher) {
        if board.timetable[request] is not none { continue }

        // A family that gave up a slot may now have time for another teacher.
        if has_changed and book_if_open(edit board, request) { continue }
        if take_slot(edit board, request) { (has_changed, is_done) = (true, false) }
      }
    }

    board.commit()
    if is_done { break }
  }

  has_changed
}

fn book_if_open(edit board: Board, request: Size) -> Bool {
  proved require board.is_spaced(), board.is_unplaced(request)
  claim board.is_spaced() and keeps_pinned(board, old board)
  claim result or board == old board

  if board.meetings[request].available & ~board.teacher_of(request).taken == 0 { return false }
  open = board.choices(request).open
  if open != 0 { board.book(request, board.handiest(request, open)) }
  open != 0
}

fn take_slot(edit board: Board, request: Size) -> Bool {
  proved require board.is_spaced(), board.is_unplaced(request)
  claim board.is_spaced() and keeps_pinned(board, old board)

  teacher = board.teacher_of(request)
  var left = board.meetings[request].available & teacher.taken, owed: Slots = 0
  while left != 0 {
    invariant masks.is_within(left, teacher.taken)
    invariant every slot in 0..64 {
      if has_bit(owed, slot) {
        has_bit(teacher.taken, slot)
          and board.meetings[teacher.requests[slot]].standing is not :pinned
      }
    }

    slot = masks.take_earliest(edit left)
    if precedence.may_take_over(board, request, teacher.requests[slot]) { owed |= only(slot) }
  }

  if owed != 0 { owed &= board.choices(request).one_blocker }
  if owed == 0 { return false }
  slot = board.handiest(request, owed)
  holder: Size = teacher.requests[slot]
  _ = board.unbook(holder)
  board.book(request, slot)
  true
}

// True if each pinned meeting that was booked before still is.
pub spec fn keeps_pinned(board: Board, before: Board) -> Bool {
  every request, meeting in before.meetings {
    if meeting.standing is :pinned and before.is_booked(request) { board.is_booked(request) }
  }
}
