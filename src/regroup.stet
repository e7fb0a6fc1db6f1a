// Gives a family a fresh start. The backtracking never gives up two meetings to book three, so it
// can leave a family in the wrong building for most of what it asked for.
import ./board { Board }
import ./legal { is_walkable }
import ./masks

// Stops after about `work` steps. It comes after the other searches, so that it only changes a
// timetable by booking more. It leaves alone the families that are `promised` something.
pub fn book_more(edit board: Board, promised: [Bool], work: Int) {
  proved require is_walkable(board), promised.size == board.families.size
  claim is_walkable(board)
  claim board.timetable == (old board).timetable
    or board.booked_count() > (old board).booked_count()
  claim every request, meeting in board.meetings {
    if promised[meeting.family] { board.timetable[request] == (old board).timetable[request] }
  }

  claim if are_all_promised(old board, promised) { board.timetable == (old board).timetable }

  of_family = board.requests_by(:family)
  var steps_left = work
  for request in 0..board.meetings.size {
    // Any change so far has booked more, and has left the promised families alone.
    invariant is_walkable(board)
    invariant board.timetable == (old board).timetable
      or (board.booked_count() > (old board).booked_count()
        and not are_all_promised(old board, promised))
    invariant every each, meeting in board.meetings {
      if promised[meeting.family] { board.timetable[each] == (old board).timetable[each] }
    }

    if steps_left <= 0 { return }
    meeting = board.meetings[request]
    has_room = meeting.available & ~board.teacher_of(request).taken != 0
    if board.timetable[request] is not none or not has_room { continue }
    if promised[meeting.family] or board.family_of(request).taken == 0 { continue }
    prove board.is_booked(
      board.family_of(request).requests[masks.earliest(board.family_of(request).taken)]
    )
    own = of_family.members(meeting.family)
    steps_left -= own.size
    start_again(edit board, request, own)
  }
}

pub spec fn are_all_promised(board: Board, promised: [Bool]) -> Bool {
  every request, meeting in board.meetings {
    if board.is_booked(request) { promised.get(meeting.family) == true }
  }
}

// True if the board has only changed for this family, and by this many bookings.
spec fn has_gained(board: Board, before: Board, family: Int, gain: Int) -> Bool {
  board.timetable.size == before.timetable.size
    and board.booked_count() == before.booked_count() + gain
    and every request, meeting in before.meetings {
      meeting.family == family or board.timetable[request] == before.timetable[request]
    }
}

// Books all of a family's requests again, beginning with this one and those in its building. It
// takes that back unless the family gains by it.
fn start_again(edit board: Board, first: Size, own: [u32]) {
  proved require is_walkable(board), first < board.meetings.size
  spec family = (old board).meetings[first].family
  proved require every request in own {
    request < board.meetings.size and board.meetings[request].family == family
  }

  proved require every request, meeting in board.meetings {
    if meeting.family == family { own.has(request) }
  }

  claim is_walkable(board)
  claim board.timetable == (old board).timetable
    or board.booked_count() > (old board).booked_count()
  claim has_gained(board, old board, family, board.booked_count() - (old board).booked_count())

  board.commit()
  var gain = 0
  for at, request in own {
    invariant has_gained(board, old board, family, gain) and board.as_of(0) == (old board).timetable
    invariant every done in 0..at { board.timetable[own[done]] is none }

    if board.timetable[request] is none { continue }
    _ = board.unbook(request)
    gain -= 1
  }

  proof legal.others_stay_walkable(old board, board, family)
  building = board.meetings[first].building
  gain += Int(legal.book_if_legal(edit board, first))
  for request in own {
    invariant has_gained(board, old board, family, gain) and board.as_of(0) == (old board).timetable

    if board.meetings[request].building != building { continue }
    gain += Int(legal.book_if_legal(edit board, request))
  }

  for request in own {
    invariant has_gained(board, old board, family, gain) and board.as_of(0) == (old board).timetable

    gain += Int(legal.book_if_legal(edit board, request))
  }

  if gain > 0 { return }
  board.undo_to(0)
  proof legal.others_stay_walkable(old board, board, -1)
}
