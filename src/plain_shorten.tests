// The annealing as it's plainly written, on the board itself. shorten.stet has to make the same
// draws and the same moves.
import random
import ./board { Board }
import ./evening { Slot }
import ./masks { Slots }
import ./plain

const longest_chain = 6

// How many slots before or after a family's stay are worth trying.
const margin = 3

type Search { rng: random.Rng = random.new(2), steps: Int = 0, cost: Int }

// A family's empty slot costs more than a teacher's, and more again the more that it has, so that
// one family doesn't wait all evening to save others a few minutes.
inline fn family_cost(taken: Slots) -> Int {
  idle = masks.idle_count(taken)
  idle * (16 + idle)
}

inline fn teacher_cost(taken: Slots) -> Int { 2 * masks.idle_count(taken) }

fn total_cost(board: Board) -> Int {
  board.families.sum(diary => family_cost(diary.taken))
    + board.teachers.sum(diary => teacher_cost(diary.taken))
}

// Stops after about `work` steps, or sooner if nobody has a gap.
pub fn shorten_waits(edit board: Board, work: Int, first_tolerance: Int = 64) {
  var booked = List<Size>()
  for request, entry in board.timetable {
    is_pinned = board.meetings[request].building == board.clashes.nowhere()
    if entry is not none and not is_pinned { booked.push(request) }
  }

  if booked.is_empty() { return }
  board.commit()
  start = board
  var search = Search { cost: total_cost(board) }, turn = 0
  while search.steps < work and search.cost > 0 {
    tolerance = (work - search.steps) / (work / first_tolerance + 1)
    search.try_moving(edit board, booked[turn], tolerance)
    turn = if turn + 1 < booked.size { turn + 1 } else { 0 }
  }

  if search.cost > total_cost(start) { board = start }
}

fn Search.try_moving(edit self, edit board: Board, request: Size, tolerance: Int) {
  cost_before = @cost
  if not @move(edit board, request, @cost + @rng.below(tolerance + 1)) {
    board.undo_to(0)
    @cost = cost_before
  }

  board.commit()
}

// Moves a meeting, then the one that it displaces, and so on. Returns true once all of them are
// booked again within the cost, and otherwise the caller has to undo what it did.
fn Search.move(edit self, edit board: Board, first: Size, cost_limit: Int) -> Bool {
  var request = first, was = @unbook(edit board, first)
  for link in 0..longest_chain {
    @steps += 1
    choices = board.choices(request)
    if link > 0 and choices.open != 0 {
      @book(edit board, request, board.handiest(request, choices.open))
      if @cost <= cost_limit { return true }
      _ = @unbook(edit board, request)
    }

    // A displaced meeting has just had its best open slot tried.
    open = if link == 0 { choices.open } else { 0 }
    slots = (open | choices.one_blocker) & ~masks.only(was)
    if slots == 0 { return false }
    slot = plain.any_of(nearby(slots, board.family_of(request).taken), edit @rng)
    displaced = board.blocker(request, slot) else {
      @book(edit board, request, slot)
      return @cost <= cost_limit
    }

    was = @unbook(edit board, displaced)
    @book(edit board, request, slot)
    request = displaced
  }

  false
}

// Narrows the slots to those in or near the stay, if there are any.
inline fn nearby(slots: Slots, taken: Slots) -> Slots {
  var zone = masks.stay(taken)
  for _ in 0..margin { zone |= (zone <<% 1) | (zone >> 1) }
  if slots & zone != 0 { slots & zone } else { slots }
}

inline fn cost_around(board: Board, request: Size) -> Int {
  family_cost(board.family_of(request).taken) + teacher_cost(board.teacher_of(request).taken)
}

fn Search.book(edit self, edit board: Board, request: Size, slot: Slot) {
  @cost -= cost_around(board, request)
  board.book(request, slot)
  @cost += cost_around(board, request)
}

fn Search.unbook(edit self, edit board: Board, request: Size) -> Slot {
  @cost -= cost_around(board, request)
  was = board.unbook(request)
  @cost += cost_around(board, request)
  was
}
