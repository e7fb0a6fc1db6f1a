// Makes a timetable in stages, and checks it against the rules before anyone sees it.
import ./backtrack
import ./board { Board }
import ./evening { Evening, Slot }
import ./first_pass
import ./rules
import ./shorten

// The search's limit is counted in steps, and not in seconds, so that a file gives the same
// timetable on any machine.
pub type Work = Int where it >= 0

// The cap keeps the searches to seconds, however large the school is.
pub fn usual_work(evening: Evening) -> Work { 10_000 * min(evening.requests.size, 2_000) }

pub fn timetable_for(evening: Evening, work: Work) -> List<Slot?> {
  claim result.size == evening.requests.size
  claim rules.everyone_can_come(evening, result)
  claim rules.nobody_is_booked_twice(evening, result)
  claim rules.every_walk_has_time(evening, result)
  claim rules.nothing_more_fits(evening, result)

  timetable = search(evening, work)
  if not rules.are_kept(evening, timetable) { panic("the timetable breaks a rule") }
  timetable
}

fn search(evening: Evening, work: Work) -> List<Slot?> {
  var board = Board.new(evening)
  first_pass.book_all(edit board)
  backtrack.book_more(edit board, work)
  shorten.shorten_waits(edit board, work)
  fill_legal_slots(edit board)
  board.timetable
}

// A new meeting changes which walks a family makes, and that can open a slot for a request that has
// already been tried. So this goes on until a whole round books nothing.
fn fill_legal_slots(edit board: Board) {
  loop {
    var has_booked = false
    for request in 0..board.meetings.size {
      if board.timetable[request] is not none { continue }
      legal = board.legal_slots(request)
      if legal == 0 { continue }
      board.book(request, board.handiest(request, legal))
      has_booked = true
    }

    if not has_booked { return }
  }
}
