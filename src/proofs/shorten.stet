// What's true partway through a chain, and why each link keeps it so.
part of shorten

// True if all would be sound without the hand's meeting, and the hand says what's left for it.
spec fn is_in_hand(all: Packed, hand: Hand) -> Bool {
  all.is_filled()
    and all.has(hand.id)
    and hand.teacher == all.meetings[hand.id].teacher
    and all.has_view(hand.id, hand.view)
    and spacing.is_spaced(all.meetings, all.clashes, the_rest(all, hand))
    and packed.are_diaries(
      all.teachers.with_item_at(hand.teacher, packed.Diary {
        ..all.teachers[hand.teacher],
        taken: hand.busy,
      }),
      all.meetings,
      the_rest(all, hand),
    )
}

// The slots of all the bookings but the one in hand.
spec fn the_rest(all: Packed, hand: Hand) -> [Slot?] {
  if hand.id < all.slots().size { all.slots().with_item_at(hand.id, none) } else { all.slots() }
}

spec fn blocks(all: Packed, other: Int, hand: Hand, slot: Int) -> Bool {
  other != hand.id and spacing.blocks(all.meetings, all.clashes, all.slots(), other, hand.id, slot)
}

proof fn nothing_blocks(all: Packed, hand: Hand, slot: Slot) {
  require is_in_hand(all, hand), has_bit(hand.view.clear, slot), not has_bit(hand.busy, slot)
  claim spacing.is_spaced(all.meetings, all.clashes, all.slots().with_item_at(hand.id, slot))

  unfold packed.is_view(hand.view, all.meetings, all.clashes, all.slots(), hand.id)
}

proof fn only_blocker_is_teachers(all: Packed, hand: Hand, slot: Slot) {
  require is_in_hand(all, hand), has_bit(hand.view.clear, slot), has_bit(hand.busy, slot)

  spec occupant = all.teachers[hand.teacher].ids[slot]
  claim has_bit(all.meetings[hand.id].available, slot)
  claim all.has(occupant)
    and occupant != hand.id
    and all.slots()[occupant] == slot
    and all.meetings[occupant].teacher == hand.teacher
  claim every other in 0..all.meetings.size {
    other == occupant or not blocks(all, other, hand, slot)
  }

  unfold packed.is_view(hand.view, all.meetings, all.clashes, all.slots(), hand.id)
}

proof fn only_blocker_is_familys(all: Packed, hand: Hand, slot: Slot) {
  require is_in_hand(all, hand), has_bit(hand.view.one_blocker, slot), not has_bit(hand.busy, slot)
  claim has_bit(all.meetings[hand.id].available, slot)
  claim packed.is_ruled_out(all.meetings, all.clashes, all.slots(), hand.id, slot)
  claim every a in 0..all.meetings.size {
    every b in 0..all.meetings.size {
      if blocks(all, a, hand, slot) and blocks(all, b, hand, slot) { a == b }
    }
  }

  unfold packed.is_view(hand.view, all.meetings, all.clashes, all.slots(), hand.id)
}

proof fn others_after_swap(all: Packed, hand: Hand, slot: Slot, id: Int, was: Slot) {
  require is_in_hand(all, hand),
    packed.is_sibling(all.meetings, id, hand.id),
    all.slots()[id] == was
  claim packed.are_others(
    (hand.view.others & ~only(was)) | only(slot),
    all.meetings,
    all.slots().with_item_at(hand.id, slot),
    id,
  )

  prove every other in 0..all.meetings.size {
    if packed.is_sibling(all.meetings, other, id) and other != hand.id {
      not spacing.blocks(all.meetings, all.clashes, the_rest(all, hand), other, id, was)
        and all.slots()[other] != was
    }
  }
}
