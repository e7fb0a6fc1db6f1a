// Why arithmetic on a whole word does the same to each of its bytes.
part of lanes

proof fn byte_is_at(word: u64, lane: Lane) { claim byte(word, lane) == at(word, lane) by bits }

proof fn set_in_lane(word: u64, lane: Lane, value: Int) {
  require 0 <= value <= 64
  claim every other in 0..8 {
    at(word | (u64(value) << (8 * lane)), other)
      == if other == lane { at(word, lane) | value } else { at(word, other) }
  } by bits
}

proof fn single_has(n: u8) {
  claim every slot in 0..64 { has_bit(single[n], slot) == (n == slot) }
}

proof fn earlier_has(n: u8) {
  claim every slot in 0..64 { has_bit(earlier[n], slot) == (slot < n - 64) }
}

proof fn sums_stay_apart(reach: Reach, word: Word, lane: Lane) {
  require reach.suits(word)
  claim byte(word +% 65 * ones -% reach.before, lane)
    == at(word, lane) + 65 - at(reach.before, lane) by bits
  claim byte(word +% 64 * ones +% reach.after, lane)
    == at(word, lane) + 64 + at(reach.after, lane) by bits
}

spec fn has_top_bit(word: u64, lane: Int) -> Bool { at(word, lane) >= 128 }

proof fn differences_stay_apart(reach: Reach, word: Word, slot: Slot) {
  require reach.suits(word)
  claim every lane in 0..8 {
    at(reach.after +% 127 * ones +% word -% u64(slot) * ones, lane)
      == at(reach.after, lane) + 127 + at(word, lane) - slot
  } by bits

  claim every lane in 0..8 {
    at(reach.before +% 127 * ones -% word +% u64(slot) * ones, lane)
      == at(reach.before, lane) + 127 - at(word, lane) + slot
  } by bits
}

proof fn first_top_bit(a: u64, b: u64) {
  spec first = (a & b & (128 * ones)).trailing_zeros() >> 3
  claim first == 8 or (has_top_bit(a, first) and has_top_bit(b, first)) by bits
  claim every lane in 0..8 {
    if has_top_bit(a, lane) and has_top_bit(b, lane) { first <= lane }
  } by bits
}

pub proof fn all_vacant() {
  claim every lane in 0..8 { is_vacant(empty, lane) and at(0, lane) == 0 } by bits
}
