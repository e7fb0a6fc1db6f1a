// Up to eight of a family's slots in one word, a byte each, so that they can be tested together.
import ./evening { Slot }
import ./masks { Clash, Slots }

pub const count = 8

pub type Lane = Int where 0 <= it < count

// Each byte is a slot, or else `vacant`.
pub type Word = u64

const vacant = 127
const ones: u64 = 0x0101_0101_0101_0101

pub const empty: Word = vacant * ones

inline fn byte(word: u64, lane: Lane) -> u8 { u8.wrap(word >> (8 * lane)) }

pub inline fn slot_in(word: Word, lane: Lane) -> Slot { Int(byte(word, lane)) }

pub inline fn vacated(word: Word, lane: Lane) -> Word { word | (u64(vacant) << (8 * lane)) }

// The lane has to be vacant.
pub inline fn filled(word: Word, lane: Lane, slot: Slot) -> Word {
  word ^ (u64(vacant ^ slot) << (8 * lane))
}

// How many slots before and after each lane's meeting another one has to begin. A vacant lane
// has 0.
pub data Reach { before: u64 = 0, after: u64 = 0 }

pub fn Reach.add(edit self, lane: Lane, clash: Clash) {
  @before |= u64(clash.before.count_ones()) << (8 * lane)
  @after |= u64(clash.after.count_ones()) << (8 * lane)
}

// Entry n has the slots that are earlier than n - 64, which may be outside the evening.
const earlier = by_byte(n => {
  if n <= 64 { 0 } else if n >= 128 { masks.every_slot } else { masks.earlier_than(n - 64) }
})

// Entry n has slot n, if there is one.
const single = by_byte(n => if n < 64 { masks.only(n) } else { 0 })

fn by_byte(entry: fn(Int) -> Slots) -> [Slots; 256] {
  var entries = [Slots(0); 256]
  for n in 0..256 { entries[n] = entry(n) }
  entries
}

pub inline fn taken(word: Word) -> Slots {
  var slots: Slots = 0
  for lane in 0..count { slots |= single[byte(word, lane)] }
  slots
}

// Returns the slots that at least one lane rules out, and those that at least two do. No byte of
// these sums leaves its range, so the lanes stay apart.
pub inline fn Reach.rule_out(self, word: Word) -> (Slots, Slots) {
  starts = word +% 65 * ones -% @before
  ends = word +% 64 * ones +% @after
  var once: Slots = 0, twice: Slots = 0
  for lane in 0..count {
    ruled_out = earlier[byte(ends, lane)] & ~earlier[byte(starts, lane)]
    twice |= once & ruled_out
    once |= ruled_out
  }

  (once, twice)
}

// Returns the first lane that rules the slot out. There has to be one.
pub inline fn Reach.blocker(self, word: Word, slot: Slot) -> Lane {
  // A byte's top bit is set if its reach is more than the distance.
  spread = u64(slot) * ones
  is_before_end = @after +% 127 * ones +% word -% spread
  is_after_start = @before +% 127 * ones -% word +% spread
  (is_before_end & is_after_start & (128 * ones)).trailing_zeros() >> 3
}
