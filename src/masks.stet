// Sets of slots as words, in which bit n stands for slot n.
import random
import ./evening { Grid, Slot }
import ./rules
import ./times { Minutes, Period }

part proofs/masks

pub type Slots = u64

pub const every_slot: Slots = u64.max_value()

pub inline fn only(slot: Slot) -> Slots {
  claim every other in 0..64 { has_bit(result, other) == (other == slot) }

  u64(1) << slot
}

pub inline fn earliest(slots: Slots) -> Slot {
  proved require slots != 0
  claim has_bit(slots, result)
  claim every other in 0..64 {
    if has_bit(slots, other) { other >= result }
  }

  slots.trailing_zeros()
}

pub inline fn latest(slots: Slots) -> Slot {
  claim has_bit(slots, result)
  claim every other in 0..64 {
    if has_bit(slots, other) { other <= result }
  }

  63 - slots.leading_zeros()
}

pub inline fn earlier_than(slot: Slot) -> Slots {
  claim every other in 0..64 { has_bit(result, other) == (other < slot) }

  only(slot) - 1
}

pub inline fn later_than(slot: Slot) -> Slots {
  claim every other in 0..64 { has_bit(result, other) == (other > slot) }

  ~u64(1) <<% slot
}

pub spec fn is_within(slots: Slots, whole: Slots) -> Bool {
  every slot in 0..64 {
    if has_bit(slots, slot) { has_bit(whole, slot) }
  }
}

pub inline fn take_earliest(edit slots: Slots) -> Slot {
  proved require slots != 0
  claim has_bit(old slots, result)
  claim every slot in 0..64 {
    has_bit(slots, slot) == (has_bit(old slots, slot) and slot != result)
  }

  slot = earliest(slots)
  slots &= slots - 1
  slot
}

// Returns the slots whose meeting would lie within one of the periods.
pub fn available(grid: Grid, periods: [Period]) -> Slots {
  claim every slot in 0..64 {
    has_bit(result, slot) == (slot < grid.slot_count and rules.covers(periods, grid, slot))
  }

  var slots: Slots = 0
  for slot in 0..grid.slot_count {
    meeting = grid.meeting(slot)
    if periods.any(period => period.start <= meeting.start and meeting.end <= period.end) {
      slots |= only(slot)
    }
  }

  slots
}

// How many slots apart two meetings have to begin. At 64, they can't share an evening.
pub type Distance = Int where 1 <= it <= 64

pub fn distance(grid: Grid, walk: Minutes) -> Distance {
  claim every apart in 1..64 {
    (apart >= result) == (apart * grid.slot_minutes >= grid.meeting_minutes + walk)
  }

  min((grid.meeting_minutes + walk).ceil_div(grid.slot_minutes), 64)
}

// The slots that a family's meeting in one building rules out in another. `after` is drawn for a
// meeting in slot 0 and `before` for one in slot 63, so each takes one shift to put in place.
pub data Clash { before: Slots, after: Slots }

// `inward` is the walk to the meeting's building, and `outward` is the walk away from it.
pub fn Clash.of(grid: Grid, inward: Minutes, outward: Minutes) -> Clash {
  reaching(distance(grid, inward), distance(grid, outward))
}

pub fn reaching(before: Distance, after: Distance) -> Clash {
  Clash { before: every_slot <<% (64 - before), after: every_slot >> (64 - after) }
}

pub inline fn Clash.around(self, slot: Slot) -> Slots {
  (@before >> (63 - slot)) | (@after <<% slot)
}

// The shifted masks rule out a slot exactly when it's the meeting's own, or leaves too few minutes
// for the walk.
pub proof fn clashes_are_exact(
  grid: Grid,
  inward: Minutes,
  outward: Minutes,
  booked: Slot,
  other: Slot,
) {
  claim has_bit(Clash.of(grid, inward, outward).around(booked), other)
    == (other == booked
      or (other < booked and (booked - other) * grid.slot_minutes < grid.meeting_minutes + inward)
      or (other > booked and (other - booked) * grid.slot_minutes < grid.meeting_minutes + outward))

  shifts_are_exact(distance(grid, inward), distance(grid, outward), booked, other)
}

pub proof fn shifts_are_exact(before: Distance, after: Distance, booked: Slot, other: Slot) {
  claim has_bit(reaching(before, after).around(booked), other)
    == (booked - before < other < booked + after) by bits
}

// Returns the slots from the earliest of these to the latest.
pub inline fn stay(taken: Slots) -> Slots {
  if taken == 0 { 0 } else { ~(earlier_than(earliest(taken)) | later_than(latest(taken))) }
}

// The same, with `margin` more slots on each side.
pub inline fn widened_stay(taken: Slots, margin: Slot) -> Slots {
  from_first = u64.wrap(Int.wrap(taken | (0 -% taken)) >> margin)  // The sign fills the top.
  after_last = ~(every_slot >> (taken | 1).leading_zeros()) <<% margin
  from_first & ~after_last
}

// Counts the empty slots between someone's first meeting and their last.
pub inline fn idle_count(taken: Slots) -> Int { (stay(taken) & ~taken).count_ones() }

// The same, once they also have this slot.
pub inline fn idle_count_with(taken: Slots, slot: Slot) -> Int {
  claim result == idle_count(taken | only(slot))

  all = taken | only(slot)
  proof idle_count_from_ends(all)
  64 - all.leading_zeros() - all.trailing_zeros() - all.count_ones()
}

// The least that the idle count can be, once they also have one of the open slots.
pub inline fn least_idle_count(open: Slots, taken: Slots) -> Int {
  claim -64 <= result <= 64

  if taken == 0 { return 0 }
  (below, above) = (taken.trailing_zeros(), taken.leading_zeros())
  to_next = min((open >> below).trailing_zeros(), (open <<% above).leading_zeros())
  max(63 - below - above, to_next) - taken.count_ones()
}

// Returns the open slot that lengthens the stay least, and the earliest if there's a tie.
pub fn closest(open: Slots, taken: Slots) -> Slot {
  require open != 0
  claim has_bit(open, result)

  if taken == 0 { return earliest(open) }
  inside = open & stay(taken)
  if inside != 0 { return earliest(inside) }
  before = open & earlier_than(earliest(taken))
  after = open & later_than(latest(taken))
  if before == 0 { return earliest(after) }
  if after == 0 { return latest(before) }
  if earliest(taken) - latest(before) <= earliest(after) - latest(taken) {
    latest(before)
  } else {
    earliest(after)
  }
}

// Picks one of the slots, each as likely as the others.
pub inline fn any_of(slots: Slots, edit rng: random.Rng) -> Slot {
  require slots != 0
  claim has_bit(slots, result)

  nth(slots, rng.below(slots.count_ones()))
}

// Returns the slot that has n others before it. For the first eight it takes no branch, since one
// that follows a random number would be mispredicted.
inline fn nth(slots: Slots, n: Int) -> Slot {
  proved require 0 <= n < slots.count_ones()
  claim has_bit(slots, result)

  var left = slots
  for eights in 0..n >> 3 {
    invariant left & ~slots == 0 and left.count_ones() == max(slots.count_ones() - 8 * eights, 0)

    left = without_earliest(left, 8)
  }

  without_four = without_earliest(left, 4)
  left = if n & 4 != 0 { without_four } else { left }
  without_two = without_earliest(left, 2)
  left = if n & 2 != 0 { without_two } else { left }
  without_one = without_earliest(left, 1)
  earliest(if n & 1 != 0 { without_one } else { left })
}

inline fn without_earliest(slots: Slots, count: Int) -> Slots {
  claim result & ~slots == 0
  claim if count >= 0 { result.count_ones() == max(slots.count_ones() - count, 0) }

  var left = slots
  for done in 0..count {
    invariant left & ~slots == 0 and left.count_ones() == max(slots.count_ones() - done, 0)

    proof one_fewer(left)
    left &= left -% 1  // It wraps once there are none left, and stays 0.
  }

  left
}
