// Gives a family a fresh start. The backtracking never gives up two meetings to book three, so it
// can leave a family in the wrong building for most of what it asked for.
import ./board { Board }
import ./groups { Groups }
import ./schedule { is_walkable }

// Stops after about `work` steps. It comes after the other searches, so that it only changes a
// timetable by booking more. It leaves alone the families that are `promised` something.
pub fn book_more(edit board: Board, promised: [Bool], work: Int) {
  proved require is_walkable(board), promised.size == board.families.size
  claim is_walkable(board)
  claim board.timetable == (old board).timetable
    or board.booked_count() > (old board).booked_count()

  count = board.meetings.size
  of_family = Groups.of(count, board.families.size, request => board.meetings[request].family)
  var steps_left = work
  for request in 0..count {
    if steps_left <= 0 { return }
    meeting = board.meetings[request]
    has_room = meeting.available & ~board.teacher_of(request).taken != 0
    if board.timetable[request] is not none or not has_room { continue }
    if promised[meeting.family] { continue }
    own = of_family.members(meeting.family)
    steps_left -= own.size
    start_again(edit board, request, own)
  }
}

// Books all of a family's requests again, beginning with this one and those in its building. It
// takes that back unless the family gains by it.
fn start_again(edit board: Board, first: Size, own: [u32]) {
  board.commit()
  had = board.family_of(first).taken.count_ones()
  for request in own {
    if board.timetable[request] is not none { _ = board.unbook(request) }
  }

  building = board.meetings[first].building
  _ = schedule.book_if_legal(edit board, first)
  for request in own {
    if board.meetings[request].building == building {
      _ = schedule.book_if_legal(edit board, request)
    }
  }

  for request in own { _ = schedule.book_if_legal(edit board, request) }
  if board.family_of(first).taken.count_ones() <= had { board.undo_to(0) }
}
