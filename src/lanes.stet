// Up to eight of a family's slots in one word, a byte each, so that they can be tested together.
import ./evening { Slot }
import ./masks { Clash, Slots }

part proofs/lanes

pub const count = 8

pub type Lane = Int where 0 <= it < count

// Each byte is a slot, or else `vacant`.
pub type Word = u64

const vacant = 127
const ones: u64 = 0x0101_0101_0101_0101

pub const empty: Word = vacant * ones

inline fn byte(word: u64, lane: Lane) -> u8 { u8.wrap(word >> (8 * lane)) }

// A lane's byte, as claims see it.
pub spec fn at(word: u64, lane: Int) -> Int {
  opaque

  claim 0 <= result < 256

  if 0 <= lane < count { Int((word >> (8 * lane)) & 255) } else { 0 }
}

pub spec fn is_vacant(word: Word, lane: Int) -> Bool { at(word, lane) == vacant }

pub inline fn slot_in(word: Word, lane: Lane) -> Slot {
  proved require at(word, lane) < 64
  claim result == at(word, lane)

  Int(byte(word, lane))
}

pub inline fn vacated(word: Word, lane: Lane) -> Word {
  claim if at(word, lane) <= vacant { is_vacant(result, lane) }
  claim every other in 0..count { other == lane or at(result, other) == at(word, other) }
  claim result != 0

  word | (u64(vacant) << (8 * lane))
}

// The lane has to be vacant.
pub inline fn filled(word: Word, lane: Lane, slot: Slot) -> Word {
  claim if is_vacant(word, lane) { at(result, lane) == slot }
  claim every other in 0..count { other == lane or at(result, other) == at(word, other) }

  word ^ (u64(vacant ^ slot) << (8 * lane))
}

// How many slots before and after each lane's meeting another one has to begin. A vacant lane
// has 0.
pub data Reach { before: u64 = 0, after: u64 = 0 }

// True if the reach is 0 in the word's vacant lanes, and at most an evening in the others.
pub spec fn Reach.suits(self, word: Word) -> Bool {
  every lane in 0..count {
    lane_suits(at(word, lane), at(@before, lane), at(@after, lane))
  }
}

spec fn lane_suits(slot: Int, before: Int, after: Int) -> Bool {
  (slot == vacant and before == 0 and after == 0)
    or (slot < 64 and 1 <= before <= 64 and 1 <= after <= 64)
}

// True if the slot is too close to this lane's meeting.
pub spec fn Reach.covers(self, word: Word, lane: Int, slot: Int) -> Bool {
  at(word, lane) - at(@before, lane) < slot < at(word, lane) + at(@after, lane)
}

pub fn Reach.add(edit self, lane: Lane, clash: Clash) {
  claim if at(old @before, lane) == 0 { at(@before, lane) == clash.before.count_ones() }
  claim if at(old @after, lane) == 0 { at(@after, lane) == clash.after.count_ones() }
  claim every other in 0..count {
    other == lane
      or (at(@before, other) == at(old @before, other)
        and at(@after, other) == at(old @after, other))
  }

  proof set_in_lane(@before, lane, clash.before.count_ones())
  proof set_in_lane(@after, lane, clash.after.count_ones())
  @before |= u64(clash.before.count_ones()) << (8 * lane)
  @after |= u64(clash.after.count_ones()) << (8 * lane)
}

// Entry n has the slots that are earlier than n - 64, which may be outside the evening.
const earlier = by_byte(n => {
  if n <= 64 { 0 } else if n >= 128 { masks.every_slot } else { masks.earlier_than(n - 64) }
})

// Entry n has slot n, if there is one.
const single = by_byte(n => if n < 64 { masks.only(n) } else { 0 })

fn by_byte(entry: fn(Int) -> Slots) -> [Slots; 256] {
  var entries = [Slots(0); 256]
  for n in 0..256 { entries[n] = entry(n) }
  entries
}

pub inline fn taken(word: Word) -> Slots {
  claim every slot in 0..64 {
    has_bit(result, slot) == any lane in 0..count { at(word, lane) == slot }
  }

  var slots: Slots = 0
  for lane in 0..count {
    proof byte_is_at(word, lane)
    proof single_has(byte(word, lane))
    slots |= single[byte(word, lane)]
  }

  slots
}

// True if one of the first n lanes covers the slot.
pub spec fn Reach.one_covers(self, word: Word, n: Int, slot: Int) -> Bool {
  any lane in 0..n { @covers(word, lane, slot) }
}

// True if two of them do.
pub spec fn Reach.two_cover(self, word: Word, n: Int, slot: Int) -> Bool {
  any lane in 0..n { @covers(word, lane, slot) and @one_covers(word, lane, slot) }
}

// Returns the slots that at least one lane rules out, and those that at least two do. No byte of
// these sums leaves its range, so the lanes stay apart.
pub inline fn Reach.rule_out(self, word: Word) -> (Slots, Slots) {
  claim if @suits(word) {
    every slot in 0..64 {
      has_bit(result.0, slot) == @one_covers(word, count, slot)
        and has_bit(result.1, slot) == @two_cover(word, count, slot)
    }
  }

  starts = word +% 65 * ones -% @before
  ends = word +% 64 * ones +% @after
  var once: Slots = 0, twice: Slots = 0
  for lane in 0..count {
    invariant if @suits(word) {
      every slot in 0..64 {
        has_bit(once, slot) == @one_covers(word, lane, slot)
          and has_bit(twice, slot) == @two_cover(word, lane, slot)
      }
    }

    ruled_out = earlier[byte(ends, lane)] & ~earlier[byte(starts, lane)]
    prove if @suits(word) {
      every slot in 0..64 { has_bit(ruled_out, slot) == @covers(word, lane, slot) }
    } by {
      sums_stay_apart(self, word, lane)
      earlier_has(byte(ends, lane))
      earlier_has(byte(starts, lane))
    }

    twice |= once & ruled_out
    once |= ruled_out
  }

  (once, twice)
}

// Returns the first lane that rules the slot out. There has to be one.
pub inline fn Reach.blocker(self, word: Word, slot: Slot) -> Lane {
  proved require @suits(word), @one_covers(word, count, slot)
  claim @covers(word, result, slot) and not @one_covers(word, result, slot)

  // A byte's top bit is set if its reach is more than the distance.
  spread = u64(slot) * ones
  is_before_end = @after +% 127 * ones +% word -% spread
  is_after_start = @before +% 127 * ones -% word +% spread
  prove every lane in 0..count {
    has_top_bit(is_before_end, lane) == (slot < at(word, lane) + at(@after, lane))
      and has_top_bit(is_after_start, lane) == (at(word, lane) - at(@before, lane) < slot)
  } by {
    differences_stay_apart(self, word, slot)
  }

  proof first_top_bit(is_before_end, is_after_start)
  (is_before_end & is_after_start & (128 * ones)).trailing_zeros() >> 3
}
