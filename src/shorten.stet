// Shortens the waits by moving meetings, without unbooking any. This is annealing: at first a move
// may make things a little worse, to get out of a rut, and by the end none may.
import random
import ./board { Board }
import ./evening { Slot }
import ./lanes
import ./masks { Slots, idle_count, idle_count_with, only }
import ./packed { Packed }

const longest_chain = 6

// At first a move may cost about as much as three empty slots of a family's.
const first_tolerance = 64

// How many slots before or after a family's stay are worth trying.
const margin = 3

type Search { packed: Packed, rng: random.Rng = random.new(2), steps: Int = 0, cost: Int }

// What one link of a chain overwrote.
data Undo {
  word_at: u32 = 0,
  word: u64 = 0,
  teacher: u32 = 0,
  taken: Slots = 0,
  slot: Slot = 0,
  booking: u32 = 0,
}

// A family's empty slot costs more than a teacher's, and more again the more that it has, so that
// one family doesn't wait all evening to save others a few minutes.
inline fn family_cost(idle: Int) -> Int { idle * (16 + idle) }

inline fn teacher_cost(idle: Int) -> Int { 2 * idle }

fn total_cost(board: Board) -> Int {
  board.families.sum(diary => family_cost(idle_count(diary.taken)))
    + board.teachers.sum(diary => teacher_cost(idle_count(diary.taken)))
}

spec fn packed_cost(packed: Packed) -> Int {
  packed.family_slots().sum(taken => family_cost(idle_count(taken)))
    + packed.teachers.sum(diary => teacher_cost(idle_count(diary.taken)))
}

// Stops after about `work` steps, or sooner if nobody has a gap.
pub fn shorten_waits(edit board: Board, work: Int) {
  require board.is_consistent()
  tested claim every request in 0..board.timetable.size {
    (board.timetable[request] is none) == ((old board).timetable[request] is none)
  }

  tested claim total_cost(board) <= total_cost(old board)

  cost_at_first = total_cost(board)
  var search = Search { packed: Packed.of(board), cost: cost_at_first }
  search.run(board, search.packed.in_request_order(), work)
  if search.cost <= cost_at_first { search.packed.copy_to(edit board) }
}

simd fn Search.run(edit self, board: Board, order: [u32], work: Int) {
  var turn = 0, trail = [Undo {}; longest_chain]
  while @steps < work and @cost > 0 {
    tolerance = (work - @steps) / (work / first_tolerance + 1)
    @try_moving(board, order[turn], @cost + @rng.below(tolerance + 1), edit trail)
    turn = if turn + 1 < order.size { turn + 1 } else { 0 }
  }
}

// Moves a meeting, then the one that it displaces, and so on. It takes all of that back unless they
// are all booked again within the cost.
inline fn Search.try_moving(
  edit self,
  board: Board,
  first: u32,
  cost_limit: Int,
  edit trail: [Undo; longest_chain],
) {
  tested claim @cost - old @cost == packed_cost(@packed) - packed_cost(old @packed)

  // The booking at `at` is in hand. `busy` has its teacher's other slots, and `rest` is the cost of
  // everyone but its teacher and its family.
  var at = first, was: Slot = @packed.slot_of(@packed.bookings[at])
  var teacher = @packed.bookings[at].teacher
  var busy = @packed.teachers[teacher].taken & ~only(was)
  var view = @packed.view(board, at)
  var rest = @cost
    - family_cost(idle_count_with(view.others, was))
    - teacher_cost(idle_count_with(busy, was))
  var link = 0, least_teacher_cost = teacher_cost(idle_count(busy) - 1)
  loop {
    @steps += 1
    open = view.clear & ~busy

    // Most open slots cost too much, and this shows that without finding the best of them.
    least = rest + least_teacher_cost + family_cost(masks.least_idle_count(open, view.others))
    if link > 0 and least <= cost_limit and open != 0 {
      best = masks.closest(open, if view.others != 0 { view.others } else { busy })
      cost = rest
        + family_cost(idle_count_with(view.others, best))
        + teacher_cost(idle_count_with(busy, best))
      if cost <= cost_limit { return @finish(at, best, busy, cost) }
    }

    // A displaced meeting has just had its best open slot tried.
    one_blocker = (view.clear & busy) | (view.one_blocker & ~busy)
    slots = (if link == 0 { one_blocker | open } else { one_blocker }) & ~only(was)
    if slots == 0 { break }
    slot = masks.any_of(nearby(slots, view.others), edit @rng)
    if link == longest_chain - 1 { break }
    if open & only(slot) != 0 {
      cost = rest
        + family_cost(idle_count_with(view.others, slot))
        + teacher_cost(idle_count_with(busy, slot))
      if cost <= cost_limit { @finish(at, slot, busy, cost) }
      return
    }

    diary = @packed.teachers[teacher]
    word_at = @packed.bookings[at].word
    occupant = diary.bookings[slot]
    trail[link] = Undo {
      word_at,
      word: @packed.words[word_at],
      teacher,
      taken: diary.taken,
      slot,
      booking: occupant,
    }

    link += 1
    @place(at, slot, busy)
    if busy & only(slot) != 0 {
      rest += family_cost(idle_count_with(view.others, slot))
      (at, was) = (occupant, slot)
      view = @packed.view(board, at)
      rest -= family_cost(idle_count_with(view.others, was))
    } else {
      rest += teacher_cost(idle_count_with(busy, slot))
      at = @packed.family_blocker(board, at, slot)
      was = @packed.slot_of(@packed.bookings[at])
      teacher = @packed.bookings[at].teacher
      busy = @packed.teachers[teacher].taken & ~only(was)
      view = @packed.view(board, at)
      rest -= teacher_cost(idle_count_with(busy, was))
      least_teacher_cost = teacher_cost(idle_count(busy) - 1)
    }
  }

  for undo in reverse trail[..link] {
    @packed.words[undo.word_at] = undo.word
    @packed.teachers[undo.teacher].taken = undo.taken
    @packed.teachers[undo.teacher].bookings[undo.slot] = undo.booking
  }
}

inline fn Search.place(edit self, at: u32, slot: Slot, busy: Slots) {
  booking = @packed.bookings[at]
  edit word = @packed.words[booking.word]
  word = lanes.filled(lanes.vacated(word, booking.lane), booking.lane, slot)
  edit diary = @packed.teachers[booking.teacher]
  diary.taken = busy | only(slot)
  diary.bookings[slot] = at
}

inline fn Search.finish(edit self, at: u32, slot: Slot, busy: Slots, cost: Int) {
  @place(at, slot, busy)
  @cost = cost
}

// Narrows the slots to those in or near the stay, if there are any.
inline fn nearby(slots: Slots, taken: Slots) -> Slots {
  zone = masks.widened_stay(taken, margin)
  if slots & zone != 0 { slots & zone } else { slots }
}
