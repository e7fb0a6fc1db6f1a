// Makes a timetable in stages, and checks it against the rules before anyone sees it.
import ./backtrack
import ./board { Board }
import ./draft
import ./evening { Evening, Grid, Slot }
import ./first_pass
import ./masks
import ./regroup
import ./rules
import ./shorten
import ./spacing
import ./times { Minutes }

part proofs/schedule

// The search's limit is counted in steps, and not in seconds, so that a file gives the same
// timetable on any machine.
pub type Work = Int where it >= 0

// The cap keeps the searches to seconds, however large the school is.
pub fn usual_work(evening: Evening) -> Work { 10_000 * min(evening.requests.size, 2_000) }

// What the times that have gone out ask of a timetable. `kept` has an entry for each request.
pub data Promises { kept: List<Slot?> }

pub fn no_promises(evening: Evening) -> Promises {
  Promises { kept: List<Slot?>.filled(evening.requests.size, none) }
}

pub spec fn Promises.are_for(self, evening: Evening) -> Bool { rules.is_sound(evening, @kept) }

pub fn timetable_for(evening: Evening, promises: Promises, work: Work) -> List<Slot?> {
  proved require promises.are_for(evening)
  claim terminates
  claim result.size == evening.requests.size
  claim rules.everyone_can_come(evening, result)
  claim rules.nobody_is_booked_twice(evening, result)
  claim rules.every_walk_has_time(evening, result)
  claim rules.nothing_more_fits(evening, result)
  claim rules.staying_put_costs_no_meeting(evening, result)

  // A kept meeting never moves, and a finished timetable that's all kept comes back as it was.
  claim rules.is_part_of(promises.kept, result)
  claim if rules.is_timetable(evening, promises.kept) { result == promises.kept }

  timetable = search(evening, promises, work)
  are_kept = rules.are_kept(evening, timetable)

  // The check is proved to pass. It stays as a second line of defense, since it costs little.
  prove are_kept
  if not are_kept { never }
  timetable
}

fn search(evening: Evening, promises: Promises, work: Work) -> List<Slot?> {
  proved require promises.are_for(evening)
  claim rules.is_timetable(evening, result)

  var board = Board.of(evening, search_draft(evening, promises, work))
  fill_legal_slots(edit board)
  regroup.book_more(edit board, promised_families(evening, promises), work)
  fill_legal_slots(edit board)
  proof rules_are_kept(evening, board)
  board.timetable
}

fn search_draft(evening: Evening, promises: Promises, work: Work) -> List<Slot?> {
  var board = draft.around(evening, promises.kept)
  first_pass.book_all(edit board)
  backtrack.book_more(edit board, work)
  shorten.shorten_waits(edit board, work)
  board.timetable
}

fn promised_families(evening: Evening, promises: Promises) -> List<Bool> {
  var promised = List.filled(evening.families.size, false)
  for at, request in evening.requests {
    if promises.kept[at] is not none { promised[request.family] = true }
  }

  promised
}

// A new meeting changes which walks a family makes, and that can open a slot for a request that has
// already been tried. So this goes on until a whole round books nothing.
fn fill_legal_slots(edit board: Board) {
  proved require is_walkable(board)
  claim is_walkable(board) and is_full_below(board, board.meetings.size)
  claim every request, entry in old board.timetable {
    entry is none or board.timetable[request] == entry
  }

  loop {
    decreases board.meetings.size - board.booked_count()
    invariant is_walkable(board)

    var has_booked = false
    for request in 0..board.meetings.size {
      invariant is_walkable(board) and (has_booked or is_full_below(board, request))

      if book_if_legal(edit board, request) { has_booked = true }
    }

    if not has_booked { return }
  }
}

// Returns false if the request was already booked, or has no legal slot.
pub fn book_if_legal(edit board: Board, request: Size) -> Bool {
  proved require is_walkable(board), request < board.meetings.size
  claim is_walkable(board)

  if board.timetable[request] is not none { return false }
  legal = board.legal_slots(request)
  if legal == 0 { return false }
  spec before = board
  slot = board.handiest(request, legal)
  board.book(request, slot)
  proof legal_booking_keeps_walkable(before, board, request, slot)
  true
}
