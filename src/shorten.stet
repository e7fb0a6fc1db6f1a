// Shortens the waits by moving meetings, without unbooking any. This is annealing: at first a move
// may make things a little worse, to get out of a rut, and by the end none may.
//
// Nearly all of a run is spent here. Each draw depends on how the move before it went, so the moves
// can't be shared among cores without changing the timetable.
import random
import ./board { Board, Meeting, owner }
import ./clashes { Clashes }
import ./evening { Side, Slot, max_count }
import ./masks { Slots, idle_count, idle_count_with, only, same_slots }
import ./packed { Id, Packed, Undo, View }
import ./spacing

part proofs/costs, proofs/shorten

const longest_chain = 6

// At first a move may usually cost about as much as three empty slots of a family's.
const usual_tolerance = 64

pub type Tolerance = Int where 2 <= it <= usual_tolerance

// How many slots before or after a family's stay are worth trying.
const margin = 3

type Search { packed: Packed, cost: Int }

// No school's timetable can cost more than this.
type Cost = Int where 0 <= it <= 1 << 50

// The meeting that a chain is finding a slot for.
data Hand {
  id: Id,
  was: Slot,
  view: View,
  teacher: u32,
  busy: Slots,  // These are the teacher's other slots.
  rest: Int,    // This is the cost of everyone but the teacher and the family.
}

// A family's empty slot costs more than a teacher's, and more again the more that it has, so that
// one family doesn't wait all evening to save others a few minutes.
inline fn family_cost(idle: Int) -> Int { idle * (16 + idle) }

inline fn teacher_cost(idle: Int) -> Int { 2 * idle }

fn total_cost(board: Board) -> Int {
  board.families.sum(diary => family_cost(idle_count(diary.taken)))
    + board.teachers.sum(diary => teacher_cost(idle_count(diary.taken)))
}

spec fn packed_cost(all: Packed) -> Int { cost_of(all.meetings, all.slots()) }

// Stops after about `work` steps, or sooner if nobody has a gap or no meeting can move.
pub fn shorten_waits(edit board: Board, work: Int, first_tolerance: Tolerance = usual_tolerance) {
  proved require board.is_spaced()
  claim board.is_spaced()
  claim every request in 0..board.timetable.size {
    (board.timetable[request] is none) == ((old board).timetable[request] is none)
  }

  claim total_cost(board) <= total_cost(old board)

  proof board_cost(board)
  cost_at_first: Cost = total_cost(board)
  board.rearrange(
    (meetings, clashes, edit timetable) => anneal(
      meetings,
      clashes,
      edit timetable,
      cost_at_first,
      work,
      first_tolerance,
    )
  )
  proof board_cost(board)
}

fn anneal(
  meetings: [Meeting],
  clashes: Clashes,
  edit timetable: [Slot?],
  cost: Cost,
  work: Int,
  first_tolerance: Tolerance,
) {
  proved require spacing.is_spaced(meetings, clashes, timetable), meetings.size <= max_count
  proved require every meeting in meetings { meeting.building < clashes.building_count }
  claim spacing.is_spaced(meetings, clashes, timetable)
  claim cost_of(meetings, timetable) <= cost_of(meetings, old timetable)
  claim every request in 0..timetable.size {
    (timetable[request] is none) == ((old timetable)[request] is none)
  }

  var search = Search { packed: Packed.of(meetings, clashes, timetable), cost }
  spec at_first = search.packed
  proof renumbering_keeps_cost(
    meetings,
    timetable,
    at_first.ids,
    at_first.meetings,
    at_first.slots(),
    at_first.requests,
  )
  movable = search.packed.movable(meetings, timetable)
  search.run(movable, work, first_tolerance)
  if search.cost > cost { return }
  search.packed.copy_to(edit timetable)

  // The timetable is the bookings under other numbers, so it's as spaced and as costly as they are.
  spec done = search.packed
  proof renumbering_keeps_cost(
    done.meetings,
    done.slots(),
    done.requests,
    meetings,
    timetable,
    done.ids,
  )
}

// `simd` is for the bit instructions that come with it.
simd fn Search.run(edit self, movable: [Id], work: Int, first_tolerance: Tolerance) {
  proved require @packed.is_sound(), is_small(@cost - packed_cost(@packed))
  proved require every id in movable { @packed.has(id) }
  claim @packed.is_sound()
  claim @cost - old @cost == packed_cost(@packed) - packed_cost(old @packed)

  if movable.is_empty() { return }
  var rng = random.new(2), trail = [Undo {}; longest_chain], steps_left = work, turn = 0
  while steps_left > 0 and @cost > 0 {
    // Between moves the bookings are sound, and the running cost has kept up with them.
    invariant @packed.is_sound() and 0 <= turn < movable.size and steps_left <= work
    invariant @cost - old @cost == packed_cost(@packed) - packed_cost(old @packed)
    invariant every id in movable { @packed.has(id) }

    first = movable[turn]
    turn = if turn + 1 < movable.size { turn + 1 } else { 0 }
    @packed.teachers.prefetch(@packed.teacher_of(movable[turn]))
    tolerance = steps_left / (work / first_tolerance + 1)
    prove 0 <= tolerance <= first_tolerance and @cost <= 1 << 52
    cost_limit = @cost + rng.below(tolerance + 1)
    steps_left -= @try_moving(first, cost_limit, edit rng, edit trail)
  }
}

// Moves a meeting, then the one that it displaces, and so on. It takes all of that back unless they
// are all booked again within the cost. Returns the number of meetings that it tried.
inline fn Search.try_moving(
  edit self,
  first: Id,
  cost_limit: Int,
  edit rng: random.Rng,
  edit trail: [Undo; longest_chain],
) -> Int {
  proved require @packed.is_sound(), @packed.has(first), is_small(@cost - packed_cost(@packed))
  claim 1 <= result <= longest_chain
  claim @packed.is_sound()
  claim @cost - old @cost == packed_cost(@packed) - packed_cost(old @packed)

  var hand = @pick_up(first), link = 0
  var slots = hand.open() | hand.one_blocker()
  var least_teacher_cost = teacher_cost(idle_count(hand.busy) - 1)
  spec var states: List<packed.State> = [@packed.state()]
  while slots != 0 {
    invariant 0 <= link < longest_chain and is_in_hand(@packed, hand)
    invariant @cost == old @cost and -2 <= least_teacher_cost <= 128
    invariant hand.rest - cost_of_others(@packed, hand) == @cost - packed_cost(old @packed)
    invariant masks.is_within(slots, hand.open() | hand.one_blocker())
    invariant states.size == link + 1
      and states[0] == (old @packed).state()
      and states[link] == @packed.state()
    invariant every at in 0..link { states[at + 1].leads_back(trail[at], states[at]) }

    slot = masks.any_of(nearby(slots, hand.view.others), edit rng)

    // The last link can't displace anything. It still draws a slot, or the later draws would
    // change.
    if link == longest_chain - 1 { break }
    if hand.busy & only(slot) != 0 {
      trail[link] = @displace_at_teacher(edit hand, slot)
    } else if hand.view.clear & only(slot) == 0 {
      trail[link] = @displace_in_family(edit hand, slot)
      least_teacher_cost = teacher_cost(idle_count(hand.busy) - 1)
    } else {
      if @end_chain(hand, slot, cost_limit) { return link + 1 }
      break
    }

    // A displaced meeting tries its best open slot. That usually costs too much, which a bound
    // shows without finding the slot.
    link += 1
    spec states = states + [@packed.state()]
    open = hand.open()
    least_family_cost = family_cost(masks.least_idle_count(open, hand.view.others))

    // These bounds show that the sum fits.
    prove -(1 << 51) <= hand.rest <= 1 << 51, -64 <= least_family_cost <= 5120
    if hand.rest + least_teacher_cost + least_family_cost <= cost_limit and open != 0 {
      best = masks.closest(open, if hand.view.others != 0 { hand.view.others } else { hand.busy })
      if @end_chain(hand, best, cost_limit) { return link + 1 }
    }

    slots = hand.one_blocker()
  }

  for at, undo in reverse trail[..link] {
    invariant @packed.state() == states[at]

    @packed.take_back(undo)
  }

  link + 1
}

inline fn Search.pick_up(edit self, id: Id) -> Hand {
  proved require @packed.is_sound(), @packed.has(id), is_small(@cost - packed_cost(@packed))
  claim is_in_hand(@packed, result)
  claim result.rest - cost_of_others(@packed, result) == @cost - packed_cost(@packed)

  was = @packed.slot_of(id)
  teacher = @packed.teacher_of(id)
  busy = @packed.teachers[teacher].taken & ~only(was)
  var hand = Hand { id, was, view: @packed.view(id), teacher, busy, rest: @cost }
  proof cost_in_slot(@packed, hand, was)
  hand.rest -= hand.family_cost_in(was) + hand.teacher_cost_in(was)
  hand
}

// Books the meeting, and picks up the one that its teacher had in the slot.
inline fn Search.displace_at_teacher(edit self, edit hand: Hand, slot: Slot) -> Undo {
  proved require is_small(hand.rest - cost_of_others(@packed, hand))
  proved require is_in_hand(@packed, hand), has_bit(hand.view.clear, slot), has_bit(hand.busy, slot)
  claim is_in_hand(@packed, hand)
  claim @packed.state().leads_back(result, (old @packed).state())
  claim hand.rest - cost_of_others(@packed, hand)
    == old hand.rest - cost_of_others(old @packed, old hand)

  proof cost_in_slot(@packed, hand, slot)
  spec occupant = @packed.teachers[hand.teacher].ids[slot]
  proof only_blocker_is_teachers(@packed, hand, slot)
  proof spacing.swap_keeps_spaced(
    @packed.meetings,
    @packed.clashes,
    @packed.slots(),
    hand.id,
    slot,
    occupant,
  )
  undo = @packed.move(hand.id, hand.teacher, slot, hand.busy)
  hand.rest += hand.family_cost_in(slot)
  (hand.id, hand.was, hand.view) = (undo.occupant, slot, @packed.view(undo.occupant))
  proof cost_in_slot(@packed, hand, slot)
  hand.rest -= hand.family_cost_in(slot)
  undo
}

// Books the meeting, and picks up the one of its family's that was in the way.
inline fn Search.displace_in_family(edit self, edit hand: Hand, slot: Slot) -> Undo {
  proved require is_small(hand.rest - cost_of_others(@packed, hand))
  proved require is_in_hand(@packed, hand),
    has_bit(hand.view.one_blocker, slot),
    not has_bit(hand.busy, slot)
  claim is_in_hand(@packed, hand)
  claim @packed.state().leads_back(result, (old @packed).state())
  claim hand.rest - cost_of_others(@packed, hand)
    == old hand.rest - cost_of_others(old @packed, old hand)

  proof cost_in_slot(@packed, hand, slot)
  proof only_blocker_is_familys(@packed, hand, slot)
  id = @packed.family_blocker(hand.id, slot)
  was = @packed.slot_of(id)
  proof spacing.swap_keeps_spaced(
    @packed.meetings,
    @packed.clashes,
    @packed.slots(),
    hand.id,
    slot,
    id,
  )
  proof others_after_swap(@packed, hand, slot, id, was)
  undo = @packed.move(hand.id, hand.teacher, slot, hand.busy)
  view = @packed.new_view(id, (hand.view.others & ~only(was)) | only(slot))
  teacher = @packed.teacher_of(id)
  busy = @packed.teachers[teacher].taken & ~only(was)
  hand = Hand { id, was, view, teacher, busy, rest: hand.rest + hand.teacher_cost_in(slot) }
  proof cost_in_slot(@packed, hand, was)
  hand.rest -= hand.teacher_cost_in(was)
  undo
}

// Ends the chain in an open slot, if that's within the cost.
inline fn Search.end_chain(edit self, hand: Hand, slot: Slot, cost_limit: Int) -> Bool {
  proved require is_small(hand.rest - cost_of_others(@packed, hand))
  proved require is_in_hand(@packed, hand),
    has_bit(hand.view.clear, slot),
    not has_bit(hand.busy, slot)
  claim if result { @packed.is_sound() } else { self == old self }
  claim if result {
    @cost - packed_cost(@packed) == hand.rest - cost_of_others(old @packed, hand)
  }

  proof cost_in_slot(@packed, hand, slot)
  proof nothing_blocks(@packed, hand, slot)
  cost = hand.rest + hand.family_cost_in(slot) + hand.teacher_cost_in(slot)
  if cost > cost_limit { return false }
  _ = @packed.move(hand.id, hand.teacher, slot, hand.busy)
  @cost = cost
  true
}

inline fn Hand.open(self) -> Slots { @view.clear & ~@busy & ~only(@was) }

inline fn Hand.one_blocker(self) -> Slots {
  ((@view.clear & @busy) | (@view.one_blocker & ~@busy)) & ~only(@was)
}

inline fn Hand.family_cost_in(self, slot: Slot) -> Int {
  family_cost(idle_count_with(@view.others, slot))
}

inline fn Hand.teacher_cost_in(self, slot: Slot) -> Int {
  teacher_cost(idle_count_with(@busy, slot))
}

// Narrows the slots to those in or near the stay, if there are any.
inline fn nearby(slots: Slots, taken: Slots) -> Slots {
  claim masks.is_within(result, slots)

  zone = masks.widened_stay(taken, margin)
  if slots & zone != 0 { slots & zone } else { slots }
}
