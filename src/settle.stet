// Has the last word on who gets a slot, however much work the searches were allowed. They move
// meetings about, and any move can open a slot to a request that should have come first.
import ./board { Board }
import ./evening { Evening, Slot }
import ./fairness
import ./groups { Groups }
import ./legal
import ./masks { Slots, only }
import ./precedence
import ./promises { Promises }
import ./rules
import ./spacing
import ./way

part proofs/settle

// A slot for a request, with the meetings that would have to go.
data Move { slot: Slot, displaced: List<Size> }

// Each change can allow others, so this goes on until a sweep of every teacher changes nothing. The
// sweeps in between just follow the changes, since a chain of them can be as long as the file.
pub fn settle(evening: Evening, promises: Promises, edit board: Board) {
  proved require is_ready(evening, promises, board)
  claim is_ready(evening, promises, board) and rules.is_timetable(evening, board.timetable)
  claim fairness.lost_times_come_first(evening, promises, board.timetable)
  claim fairness.slots_go_by_rank(evening, promises, board.timetable)
  claim if is_all_kept(evening, promises, (old board).timetable) {
    board.timetable == promises.kept
  }

  spec count = board.meetings.size
  of_teacher = board.requests_by(:teacher)
  of_family = board.requests_by(:family)
  var changed = List<Size>()
  spec was_all_kept = is_all_kept(evening, promises, board.timetable)
  loop {
    decreases (
      unrest(evening, promises, board.timetable).lost,
      unrest(evening, promises, board.timetable).unplaced,
      unrest(evening, promises, board.timetable).pairs,
      unrest(evening, promises, board.timetable).lateness,
      Int(not changed.is_empty()),
    )

    // The rules hold between sweeps, and no kept meeting has moved.
    invariant is_ready(evening, promises, board) and every request in changed { request < count }
    invariant if was_all_kept { board.timetable == promises.kept }

    is_whole = changed.is_empty()
    teachers = if is_whole {
      List.filled_by(board.teachers.size, teacher => Size(teacher))
    } else {
      teachers_affected(board, of_family, changed)
    }

    changed = sweep(evening, promises, edit board, of_teacher, teachers)
    prove if is_whole and changed.is_empty() {
      every request, meeting in board.meetings {
        teachers.get(meeting.teacher) == meeting.teacher
          and is_settled(evening, promises, board.timetable, request)
      }
    }

    if is_whole and changed.is_empty() { break }
  }

  prove every request in 0..count { is_settled(evening, promises, board.timetable, request) }
}

// Lists the teachers that these requests' families have asked for.
fn teachers_affected(board: Board, of_family: Groups, changed: [Size]) -> List<Size> {
  proved require board.is_grouped(of_family, :family)
  proved require every request in changed { request < board.meetings.size }
  claim every teacher in result { teacher < board.teachers.size }

  var families = Set<Size>(), teachers = Set<Size>()
  for request in changed {
    family = board.meetings[request].family
    if not families.add(family) { continue }
    for other in of_family.members(family) { teachers.add(board.meetings[other].teacher) }
  }

  teachers.keys()
}

// Tries each of these teachers' unplaced requests, and lists those that it booked or unbooked.
fn sweep(
  evening: Evening,
  promises: Promises,
  edit board: Board,
  of_teacher: Groups,
  teachers: [Size],
) -> List<Size> {
  proved require is_ready(evening, promises, board), board.is_grouped(of_teacher, :teacher)
  proved require every teacher in teachers { teacher < board.teachers.size }
  claim is_progress(evening, promises, old board.timetable, board, result)
  claim if result.is_empty() {
    every teacher in teachers {
      every request in of_teacher.list(teacher) {
        is_settled(evening, promises, board.timetable, request)
      }
    }
  }

  var changed = List<Size>()
  for turn, teacher in teachers {
    invariant is_progress(evening, promises, old board.timetable, board, changed)
    invariant if changed.is_empty() {
      every done in 0..turn {
        every request in of_teacher.list(teachers[done]) {
          is_settled(evening, promises, old board.timetable, request)
        }
      }
    }

    spec was_empty = changed.is_empty()
    for at, request in of_teacher.members(teacher) {
      invariant if changed.is_empty() {
        was_empty and every done in 0..at {
          is_settled(evening, promises, old board.timetable, of_teacher.list(teacher)[done])
        }
      }

      displaced = place(evening, promises, edit board, request) else continue
      changed.push(request)
      changed.extend(displaced)
    }
  }

  changed
}

// Returns the requests that it unbooked to book this one, or none if it has no right to a slot.
fn place(evening: Evening, promises: Promises, edit board: Board, request: Size) -> List<Size>? {
  proved require is_ready(evening, promises, board), request < board.meetings.size
  claim is_ready(evening, promises, board)
  claim if result is some(displaced) {
    (every other in displaced { other < board.meetings.size })
      and unrest(evening, promises, board.timetable)
        .is_below(unrest(evening, promises, old board.timetable))
      and not is_all_kept(evening, promises, old board.timetable)
  } else {
    board.timetable == old board.timetable
      and is_settled(evening, promises, board.timetable, request)
  }

  if board.timetable[request] is not none { return none }
  spec before = board.timetable
  proof legal.walkable_in_minutes(evening, board)
  proof legal.legal_slots_in_minutes(evening, board)
  if legal.book_if_legal(edit board, request) {
    proof legal.walkable_in_minutes(evening, board)
    proof booking_changes(evening, promises, before, board.timetable, request, before.size)
    return []
  }

  move = try (by_first_choice(evening, promises, board, request)
    else by_rank(evening, promises, board, request))
  proof kept_allow_no_move(evening, promises, before, request, move)
  make(evening, edit board, request, move)
  move.displaced
}

fn make(evening: Evening, edit board: Board, request: Size, move: Move) {
  proved require legal.is_sound_board(evening, board), board.is_unplaced(request)
  proved require way.is_move(evening, board.timetable, request, move.slot, move.displaced)
  claim board.timetable == way.moved(old board.timetable, request, move.slot, move.displaced)

  for at, other in move.displaced {
    invariant every each, entry in old board.timetable {
      board.timetable[each]
        == if move.displaced[..at].any(gone => gone == each) { none } else { entry }
    }

    _ = board.unbook(other)
  }

  board.book(request, move.slot)
  board.commit()
}

// If the request lost its time, finds the slot that costs the fewest meetings that had none.
fn by_first_choice(evening: Evening, promises: Promises, board: Board, request: Size) -> Move? {
  proved require is_ready(evening, promises, board), board.is_unplaced(request)
  claim if result is some(move) {
    is_fair(evening, promises, board.timetable, request, move)
  } else {
    not fairness.is_owed_first_choice(evening, promises, board.timetable, request)
  }

  if not promises.has_lost[request] { return none }
  var best: Move? = none, left = board.meetings[request].available
  while left != 0 {
    invariant masks.is_within(left, board.meetings[request].available)
    invariant if best is some(move) {
      is_fair(evening, promises, board.timetable, request, move)
    } else {
      every slot in 0..64 {
        if board.is_available(request, slot) and not has_bit(left, slot) {
          way.has_no_way_in(evening, promises, :unsent, board.timetable, request, slot)
        }
      }
    }

    slot = masks.take_earliest(edit left)
    displaced = way.in_the_way(evening, promises, :unsent, board, request, slot) else continue

    proof first_choice_is_fair(evening, promises, board.timetable, request, Move {
      slot,
      displaced,
    })

    if best is not some(move) or displaced.size < move.displaced.size {
      best = Move { slot, displaced }
    }
  }

  proof if best is none { no_first_choice(evening, promises, board, request) }
  best
}

// Finds the handiest slot whose holder has less right to it, and is all that's in the way.
fn by_rank(evening: Evening, promises: Promises, board: Board, request: Size) -> Move? {
  proved require is_ready(evening, promises, board), board.is_unplaced(request)
  claim if result is some(move) {
    is_fair(evening, promises, board.timetable, request, move)
  } else {
    not fairness.is_owed_by_rank(evening, promises, board.timetable, request)
  }

  teacher = board.teacher_of(request)
  var left = board.meetings[request].available & teacher.taken, owed: Slots = 0
  while left != 0 {
    invariant masks.is_within(left, board.meetings[request].available)
      and masks.is_within(left, teacher.taken)
    invariant every slot in 0..64 {
      has_bit(owed, slot)
        == (board.is_available(request, slot)
          and has_bit(teacher.taken, slot)
          and not has_bit(left, slot)
          and fairness.could_replace(
            evening,
            promises,
            board.timetable,
            request,
            teacher.requests[slot],
          ))
    }

    slot = masks.take_earliest(edit left)
    if can_replace(evening, promises, board, request, teacher.requests[slot], slot) {
      owed |= only(slot)
    }
  }

  if owed == 0 { return none }
  slot = board.handiest(request, owed)
  move = Move { slot, displaced: [Size(teacher.requests[slot])] }
  proof replacing_is_fair(evening, promises, board.timetable, request, move)
  move
}

inline fn can_replace(
  evening: Evening,
  promises: Promises,
  board: Board,
  request: Size,
  holder: Size,
  slot: Slot,
) -> Bool {
  proved require is_ready(evening, promises, board),
    board.is_unplaced(request),
    board.is_available(request, slot)
  proved require board.timetable.get(holder) == some(some(slot)),
    rules.same_teacher(evening, request, holder)
  claim result == fairness.could_replace(evening, promises, board.timetable, request, holder)

  // The code counts the bits of each family's diary, where the claim counts its bookings.
  proof diary_counts(evening, board, request)
  proof diary_counts(evening, board, holder)
  if not precedence.may_replace(board, promises, request, holder) { return false }
  displaced = way.in_the_way(evening, promises, :just(holder), board, request, slot)
  spec swapped = board.timetable.with_item_at(holder, none).with_item_at(request, slot)
  prove if displaced is some(gone) {
    way.moved(board.timetable, request, slot, gone) == swapped
  } else {
    not way.is_way_in(evening, promises, :just(holder), board.timetable, request, slot, swapped)
  }

  displaced is not none
}
