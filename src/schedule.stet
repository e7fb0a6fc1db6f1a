// Makes a timetable in stages, and checks it against the rules before anyone sees it.
import ./backtrack
import ./board { Board }
import ./draft { Round, Start }
import ./evening { Evening, Grid, Slot }
import ./first_pass
import ./masks
import ./regroup
import ./rules
import ./shorten
import ./spacing
import ./times { Minutes }

part proofs/schedule

// The search's limit is counted in steps, and not in seconds, so that a file gives the same
// timetable on any machine.
pub type Work = Int where it >= 0

// The cap keeps the searches to seconds, however large the school is.
pub fn usual_work(evening: Evening) -> Work { 10_000 * min(evening.requests.size, 2_000) }

// What the times that have gone out ask of a timetable. Each list has an entry for each request.
pub data Promises {
  kept: List<Slot?>,
  has_lost: List<Bool>,  // It was sent a time that couldn't be kept.
}

pub fn no_promises(evening: Evening) -> Promises {
  count = evening.requests.size
  Promises { kept: List<Slot?>.filled(count, none), has_lost: List.filled(count, false) }
}

pub spec fn Promises.are_for(self, evening: Evening) -> Bool {
  rules.is_sound(evening, @kept) and @has_lost.size == @kept.size
}

pub fn timetable_for(evening: Evening, promises: Promises, work: Work) -> List<Slot?> {
  proved require promises.are_for(evening)
  claim terminates
  claim result.size == evening.requests.size
  claim rules.everyone_can_come(evening, result)
  claim rules.nobody_is_booked_twice(evening, result)
  claim rules.every_walk_has_time(evening, result)
  claim rules.nothing_more_fits(evening, result)
  claim rules.staying_put_costs_no_meeting(evening, result)

  // A kept meeting never moves, and a finished timetable that's all kept comes back as it was.
  claim rules.is_part_of(promises.kept, result)
  claim if rules.is_timetable(evening, promises.kept) { result == promises.kept }

  timetable = search(evening, promises, work)
  are_kept = rules.are_kept(evening, timetable)

  // The check is proved to pass. It stays as a second line of defense, since it costs little.
  prove are_kept
  if not are_kept { never }
  timetable
}

fn search(evening: Evening, promises: Promises, work: Work) -> List<Slot?> {
  proved require promises.are_for(evening)
  claim rules.is_timetable(evening, result)

  if not promises.has_lost.has(true) {
    return finish(evening, promises, Start.at(promises.kept), work, work)
  }

  // The two rounds share the backtracking's steps, since either could use them all.
  finish(evening, promises, choose_first(evening, promises, work / 2), work - work / 2, work)
}

// Books the requests that lost a sent time, as if there were no others to place.
fn choose_first(evening: Evening, promises: Promises, work: Work) -> Start {
  var searched = draft.board_for(evening, Start.at(promises.kept), promises.has_lost, :first_choice)
  first_pass.book_all(edit searched)
  backtrack.book_more(edit searched, work)
  var board = Board.of(evening, searched.timetable)
  fill_legal_slots(edit board, promises.has_lost, :first_choice)

  // A meeting that only the last pass could book relies on its family's others staying put.
  var stays_put = List.filled(evening.families.size, false)
  for at, request in evening.requests {
    if board.timetable[at] != searched.timetable[at] { stays_put[request.family] = true }
  }

  pinned = List.filled_by(evening.requests.size, at => {
    if stays_put[evening.requests[at].family] { board.timetable[at] } else { promises.kept[at] }
  })

  Start { pinned, booked: board.timetable }
}

// `to_book` is the backtracking's share of the work.
fn finish(
  evening: Evening,
  promises: Promises,
  start: Start,
  to_book: Work,
  work: Work,
) -> List<Slot?> {
  var board = Board.of(evening, search_draft(evening, promises, start, to_book, work))
  last_pass(edit board, promises.has_lost)
  regroup.book_more(edit board, promised_families(evening, promises), work)
  last_pass(edit board, promises.has_lost)
  proof rules_are_kept(evening, board, promises.has_lost)
  board.timetable
}

// The draft's board is let go on return, before another needs its memory.
fn search_draft(
  evening: Evening,
  promises: Promises,
  start: Start,
  to_book: Work,
  work: Work,
) -> List<Slot?> {
  var board = draft.board_for(evening, start, promises.has_lost, :everyone)
  first_pass.book_all(edit board)
  backtrack.book_more(edit board, to_book)
  shorten.shorten_waits(edit board, work)
  board.timetable
}

fn promised_families(evening: Evening, promises: Promises) -> List<Bool> {
  var promised = List.filled(evening.families.size, false)
  for at, request in evening.requests {
    if promises.kept[at] is not none or promises.has_lost[at] { promised[request.family] = true }
  }

  promised
}

fn last_pass(edit board: Board, has_lost: [Bool]) {
  fill_legal_slots(edit board, has_lost, :first_choice)
  fill_legal_slots(edit board, has_lost, :everyone)
}

// A new meeting changes which walks a family makes, and that can open a slot for a request that has
// already been tried. So this goes on until a whole sweep books nothing.
fn fill_legal_slots(edit board: Board, has_lost: [Bool], round: Round) {
  proved require is_walkable(board), has_lost.size == board.meetings.size
  claim is_walkable(board) and is_full_below(board, has_lost, round, board.meetings.size)
  claim every request, entry in old board.timetable {
    entry is none or board.timetable[request] == entry
  }

  loop {
    decreases board.meetings.size - board.booked_count()
    invariant is_walkable(board)

    var has_booked = false
    for request in 0..board.meetings.size {
      invariant is_walkable(board)
        and (has_booked or is_full_below(board, has_lost, round, request))

      if not round.includes(has_lost[request]) { continue }
      if book_if_legal(edit board, request) { has_booked = true }
    }

    if not has_booked { return }
  }
}

// Returns false if the request was already booked, or has no legal slot.
pub fn book_if_legal(edit board: Board, request: Size) -> Bool {
  proved require is_walkable(board), request < board.meetings.size
  claim is_walkable(board)

  if board.timetable[request] is not none { return false }
  legal = board.legal_slots(request)
  if legal == 0 { return false }
  spec before = board
  slot = board.handiest(request, legal)
  board.book(request, slot)
  proof legal_booking_keeps_walkable(before, board, request, slot)
  true
}
