// Makes a timetable in stages, and checks it against the rules before anyone sees it.
import ./backtrack
import ./board { Board }
import ./draft { Start }
import ./evening { Evening, Slot }
import ./fairness
import ./first_pass
import ./handover
import ./legal
import ./promises { Promises }
import ./regroup
import ./rules
import ./settle

// The search's limit is counted in steps, and not in seconds, so that a file gives the same
// timetable on any machine.
pub type Work = Int where it >= 0

// The cap keeps the searches to seconds, however large the school is.
pub fn usual_work(evening: Evening) -> Work { 10_000 * min(evening.requests.size, 2_000) }

pub fn timetable_for(evening: Evening, promises: Promises, work: Work) -> List<Slot?> {
  proved require promises.are_for(evening)
  claim terminates
  claim result.size == evening.requests.size
  claim rules.everyone_can_come(evening, result)
  claim rules.nobody_is_booked_twice(evening, result)
  claim rules.every_walk_has_time(evening, result)
  claim rules.nothing_more_fits(evening, result)
  claim rules.staying_put_costs_no_meeting(evening, result)

  // A kept meeting never moves, and a finished timetable that's all kept comes back as it was.
  claim rules.is_part_of(promises.kept, result)
  claim if rules.is_timetable(evening, promises.kept) { result == promises.kept }
  claim fairness.lost_times_come_first(evening, promises, result)
  claim fairness.slots_go_by_rank(evening, promises, result)

  timetable = run_stages(evening, promises, work)
  are_kept = rules.are_kept(evening, timetable)

  // The check is proved to pass. It stays as a second line of defense, since it costs little.
  prove are_kept
  if not are_kept { never }
  timetable
}

// Each stage's board is let go before another needs its memory.
fn run_stages(evening: Evening, promises: Promises, work: Work) -> List<Slot?> {
  proved require promises.are_for(evening)
  claim rules.is_timetable(evening, result) and rules.is_part_of(promises.kept, result)
  claim if rules.is_timetable(evening, promises.kept) { result == promises.kept }
  claim fairness.lost_times_come_first(evening, promises, result)
    and fairness.slots_go_by_rank(evening, promises, result)

  // The first two stages share the backtracking's steps, since either could use them all.
  work_for_lost_times = if promises.has_lost.has(true) { work / 2 } else { 0 }
  start = book_lost_times(evening, promises, work_for_lost_times)
  booked = book_everyone(evening, promises, start, work - work_for_lost_times)
  shortened = shorten_and_share(evening, start, booked, work)
  proof draft.around_is_sound(evening, start.pinned, shortened)
  fill_and_settle(evening, promises, shortened, work)
}

// Stage 1 books the requests that lost a sent time, as if there were no others to place.
fn book_lost_times(evening: Evening, promises: Promises, work: Work) -> Start {
  proved require promises.are_for(evening)
  claim result.is_for(evening) and rules.is_part_of(promises.kept, result.pinned)
  claim legal.is_full(evening, result.booked, promises.has_lost, :first_choice)
  claim if rules.is_timetable(evening, promises.kept) {
    result.booked == promises.kept and result.pinned == promises.kept
  }

  if not promises.has_lost.has(true) { return Start.at(promises.kept) }
  searched = search_for_lost_times(evening, promises, work)
  proof draft.around_is_sound(evening, promises.kept, searched)
  var board = Board.of(evening, searched)
  legal.fill_slots(evening, edit board, promises.has_lost, :first_choice)

  // A meeting that the search couldn't book relies on its family's others staying put.
  stays_put = families_with(evening, at => board.timetable[at] != searched[at])
  pinned = List.filled_by(evening.requests.size, at => {
    if stays_put[evening.requests[at].family] { board.timetable[at] } else { promises.kept[at] }
  })

  start = Start { pinned, booked: board.timetable }
  proof draft.pinning_families(evening, promises.kept, searched, stays_put, start)
  start
}

fn search_for_lost_times(evening: Evening, promises: Promises, work: Work) -> List<Slot?> {
  proved require promises.are_for(evening)
  claim draft.is_around(evening, promises.kept, result)

  var board = draft.board_for(evening, Start.at(promises.kept), promises.has_lost, :first_choice)
  first_pass.book_all(edit board)
  backtrack.book_more(edit board, work)
  proof draft.spaced_is_around(evening, promises.kept, board)
  board.timetable
}

// Stage 2 books as many requests as it can around the pinned meetings.
fn book_everyone(evening: Evening, promises: Promises, start: Start, work: Work) -> Board {
  proved require promises.are_for(evening), start.is_for(evening)
  claim draft.holds_pinned(evening, start.pinned, result)

  var board = draft.board_for(evening, start, promises.has_lost, :everyone)
  first_pass.book_all(edit board)
  backtrack.book_more(edit board, work)
  board
}

// Stage 3 shortens the waits, and hands slots to requests that have more right to them.
fn shorten_and_share(evening: Evening, start: Start, take board: Board, work: Work) -> List<Slot?> {
  proved require draft.holds_pinned(evening, start.pinned, board)
  claim draft.is_around(evening, start.pinned, result)

  handover.shorten_in_rounds(edit board, work)
  proof draft.spaced_is_around(evening, start.pinned, board)
  board.timetable
}

// Stage 4 books what the searches passed over, and has the last word on who gets a slot.
fn fill_and_settle(
  evening: Evening,
  promises: Promises,
  take timetable: List<Slot?>,
  work: Work,
) -> List<Slot?> {
  proved require promises.are_for(evening), rules.is_sound(evening, timetable)
  proved require rules.is_part_of(promises.kept, timetable)
  claim rules.is_timetable(evening, result) and rules.is_part_of(promises.kept, result)
  claim if settle.is_all_kept(evening, promises, old timetable) { result == promises.kept }
  claim fairness.lost_times_come_first(evening, promises, result)
    and fairness.slots_go_by_rank(evening, promises, result)

  var board = Board.of(evening, timetable)
  fill_legal_slots(evening, edit board, promises.has_lost)
  promised = promised_families(evening, promises)
  proof legal.walkable_in_minutes(evening, board)

  regroup.book_more(edit board, promised, work)
  proof legal.walkable_in_minutes(evening, board)
  settle.settle(evening, promises, edit board)
  board.timetable
}

// The requests that lost a time go first here too.
fn fill_legal_slots(evening: Evening, edit board: Board, has_lost: [Bool]) {
  proved require legal.is_sound_board(evening, board), has_lost.size == board.meetings.size
  claim rules.is_timetable(evening, board.timetable)
  claim rules.is_part_of((old board).timetable, board.timetable)
  claim if rules.is_timetable(evening, (old board).timetable) {
    board.timetable == (old board).timetable
  }

  legal.fill_slots(evening, edit board, has_lost, :first_choice)
  legal.fill_slots(evening, edit board, has_lost, :everyone)
}

// Says of each family whether it has a kept meeting or a lost time.
fn promised_families(evening: Evening, promises: Promises) -> List<Bool> {
  proved require promises.kept.size == promises.has_lost.size == evening.requests.size
  claim result.size == evening.families.size
  claim every at, request in evening.requests {
    if promises.was_sent(at) { result[request.family] }
  }

  families_with(evening, at => promises.kept[at] is not none or promises.has_lost[at])
}

// Says of each family whether any of its requests passes the test.
inline fn families_with(evening: Evening, passes: fn(Size) -> Bool) -> List<Bool> {
  claim result.size == evening.families.size
  claim every at, request in evening.requests {
    if passes(at) { result[request.family] }
  }

  var found = List.filled(evening.families.size, false)
  for at, request in evening.requests {
    if passes(at) { found[request.family] = true }
  }

  found
}
