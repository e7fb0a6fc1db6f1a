// Facts about bits that the claims in masks.stet rest on.
part of masks

proof fn one_fewer(slots: Slots) {
  claim (slots & (slots -% 1)).count_ones() == max(slots.count_ones() - 1, 0) by bits
}

proof fn idle_count_from_ends(taken: Slots) {
  require taken != 0
  claim idle_count(taken) == latest(taken) - earliest(taken) + 1 - taken.count_ones()

  count_without(stay(taken), taken)
  count_between(earliest(taken), latest(taken))
}

proof fn count_without(whole: Slots, some_of_it: Slots) {
  require some_of_it & whole == some_of_it
  claim (whole & ~some_of_it).count_ones() == whole.count_ones() - some_of_it.count_ones() by bits
}

proof fn count_between(first: Slot, last: Slot) {
  require first <= last
  claim (~(earlier_than(first) | later_than(last))).count_ones() == last - first + 1 by bits
}

pub proof fn reaches_count(before: Distance, after: Distance) {
  claim reaching(before, after).before.count_ones() == before by bits
  claim reaching(before, after).after.count_ones() == after by bits
}

pub proof fn one_more(slots: Slots, slot: Slot) {
  claim if not has_bit(slots, slot) {
    (slots | only(slot)).count_ones() == slots.count_ones() + 1
  } by bits
}

pub proof fn same_slots(a: Slots, b: Slots) {
  require every slot in 0..64 { has_bit(a, slot) == has_bit(b, slot) }
  claim a == b
}
