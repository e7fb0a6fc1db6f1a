// Books requests in legal slots, without moving any meeting. A legal slot only leaves time for the
// walks that the family would make, so these can use slots that the searches pass over.
import ./board { Board }
import ./evening { Evening, Grid, Slot }
import ./masks
import ./promises { Round }
import ./rules
import ./spacing
import ./times { Minutes }

part proofs/legal

// True if the board is this evening's, with nothing pinned, and its bookings keep the rules.
pub spec fn is_sound_board(evening: Evening, board: Board) -> Bool {
  spacing.describes(evening, board.meetings, board.clashes)
    and rules.is_sound(evening, board.timetable)
}

// This is less than being spaced, as it only leaves time for the walks that are made.
pub spec fn is_walkable(board: Board) -> Bool {
  every a in 0..board.meetings.size {
    if board.timetable[a] is some(first) {
      board.is_available(a, first) and every b in 0..board.meetings.size {
        if board.timetable[b] is some(second) { not is_rushed(board, a, first, b, second) }
      }
    }
  }
}

// True if none of the round's unplaced requests has a legal slot.
pub spec fn is_full(evening: Evening, timetable: [Slot?], has_lost: [Bool], round: Round) -> Bool {
  timetable.size == has_lost.size and every request in 0..timetable.size {
    if timetable[request] is none and round.includes(has_lost[request]) {
      every slot in 0..64 { not rules.is_legal(evening, timetable, request, slot) }
    }
  }
}

// A new meeting changes which walks a family makes, and that can open a slot for a request that has
// already been tried. So this goes on until a whole sweep books nothing.
pub fn fill_slots(evening: Evening, edit board: Board, has_lost: [Bool], round: Round) {
  proved require is_sound_board(evening, board), has_lost.size == board.meetings.size
  claim is_sound_board(evening, board) and is_full(evening, board.timetable, has_lost, round)
  claim every request, entry in old board.timetable {
    board.timetable[request] == entry or (entry is none and round.includes(has_lost[request]))
  }

  claim if rules.is_timetable(evening, (old board).timetable) {
    board.timetable == (old board).timetable
  }

  proof walkable_in_minutes(evening, board)
  proof legal_slots_in_minutes(evening, board)
  spec was_full = rules.is_timetable(evening, board.timetable)
  loop {
    decreases board.meetings.size - board.booked_count()
    invariant is_walkable(board) and if was_full { board == old board }

    var has_booked = false
    for request in 0..board.meetings.size {
      invariant is_walkable(board) and if was_full { board == old board }
      invariant has_booked or is_full_below(board, has_lost, round, request)

      if not round.includes(has_lost[request]) { continue }
      if book_if_legal(edit board, request) { has_booked = true }
    }

    if not has_booked { break }
  }

  proof walkable_in_minutes(evening, board)
  proof full_in_minutes(evening, board, has_lost, round)
}

// Returns false if the request was already booked, or has no legal slot.
pub fn book_if_legal(edit board: Board, request: Size) -> Bool {
  proved require is_walkable(board), request < board.meetings.size
  claim is_walkable(board) and board.follows(old board)
  claim board.booked_count() == (old board).booked_count() + Int(result)
  claim result
    == ((old board).is_unplaced(request)
      and any slot in 0..64 { (old board).is_legal(request, slot) })
  claim result or board == old board
  claim board.timetable == (old board).timetable.with_item_at(request, board.timetable[request])

  if board.timetable[request] is not none { return false }
  slots = board.legal_slots(request)
  if slots == 0 { return false }
  spec before = board
  slot = board.handiest(request, slots)
  board.book(request, slot)
  proof legal_booking_keeps_walkable(before, board, request, slot)
  true
}
