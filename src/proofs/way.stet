// Why a way in keeps the rules, and why none is missed.
part of way

spec fn is_in(evening: Evening, request: Int, family: Int) -> Bool {
  0 <= request < evening.requests.size and evening.requests[request].family == family
}

spec fn is_known(evening: Evening, stop: Stop?) -> Bool {
  if stop is some(known) { known.request < evening.requests.size }
}

spec fn is_in_time(evening: Evening, origin: Stop?, destination: Stop?) -> Bool {
  if origin is some(first) and destination is some(second) {
    rules.ends(evening.grid, first.slot) + rules.walk(evening, first.request, second.request)
      <= rules.begins(evening.grid, second.slot)
  }
}

// True if the family could give up all that it has between the two ends, and go by way of the
// guest.
spec fn is_passage(
  evening: Evening,
  family: Diary,
  loose: Slots,
  guest: Stop?,
  last: Int,
  next: Int,
) -> Bool {
  (origin, destination) = (stop_in(family, last), stop_in(family, next))
  (last == -1 or origin is not none)
    and (next == 64 or destination is not none)
    and (every slot in 0..64 {
      if last < slot < next and has_bit(family.taken, slot) { has_bit(loose, slot) }
    })
    and if guest is none {
      is_in_time(evening, origin, destination)
    } else {
      is_in_time(evening, origin, guest) and is_in_time(evening, guest, destination)
    }
}

spec fn stop_in(family: Diary, slot: Int) -> Stop? {
  if 0 <= slot < 64 and has_bit(family.taken, slot) {
    Stop { request: family.requests[slot], slot }
  } else {
    none
  }
}

spec fn has_no_passage(
  evening: Evening,
  family: Diary,
  loose: Slots,
  slot: Int,
  guest: Stop?,
) -> Bool {
  every last in -1..slot {
    every next in slot + 1..=64 { not is_passage(evening, family, loose, guest, last, next) }
  }
}

// True if one family has time for its walks.
spec fn can_walk(evening: Evening, timetable: [Slot?], family: Int) -> Bool {
  every a in 0..timetable.size {
    every b in 0..timetable.size {
      if is_in(evening, a, family)
          and is_in(evening, b, family)
          and timetable[a] is some(first)
          and timetable[b] is some(second) {
        not rules.is_rushed(evening, timetable, a, first, b, second)
      }
    }
  }
}

spec fn is_guest_of(evening: Evening, board: Board, family: Int, slot: Slot, guest: Stop?) -> Bool {
  0 <= family < board.families.size
    and if guest is some(stop) {
      is_in(evening, stop.request, family) and stop.slot == slot and board.is_unplaced(stop.request)
    }
}

proof fn passage_can_be_walked(
  evening: Evening,
  board: Board,
  after: [Slot?],
  family: Int,
  loose: Slots,
  slot: Slot,
  guest: Stop?,
  last: Int,
  next: Int,
) {
  require legal.is_sound_board(evening, board), is_guest_of(evening, board, family, slot, guest)
  require -1 <= last < slot < next <= 64, after.size == board.timetable.size
  require is_passage(evening, board.families[family], loose, guest, last, next)
  require every at, entry in board.timetable {
    if is_in(evening, at, family) {
      after[at]
        == if guest is some(stop) and stop.request == at {
          slot
        } else if entry is some(taken) and last < taken < next {
          none
        } else {
          entry
        }
    }
  }

  claim can_walk(evening, after, family)

  // The two ends stay, so only the walks between them are new.
  spec diary = board.families[family]
  prove last == -1
    or (is_in(evening, diary.requests[last], family) and after[diary.requests[last]] == last)
  prove next == 64
    or (is_in(evening, diary.requests[next], family) and after[diary.requests[next]] == next)
  prove every a in 0..after.size {
    every b in 0..after.size {
      if is_in(evening, a, family)
          and is_in(evening, b, family)
          and after[a] is some(first)
          and after[b] is some(second) {
        not rules.is_rushed(evening, after, a, first, b, second)
      }
    }
  } by {
    if is_in(evening, a, family)
        and is_in(evening, b, family)
        and after[a] is some(first)
        and after[b] is some(second)
        and first < second {
      if second <= last or first >= next {
        prove not rules.is_rushed(evening, board.timetable, a, first, b, second)
      }
    }
  }
}

// The nearest slot in which the family is booked, going by `step` from this one, or the evening's
// end.
spec fn nearest(evening: Evening, timetable: [Slot?], family: Int, slot: Int, step: Int) -> Int {
  opaque

  require step == 1 or step == -1, -1 <= slot <= 64
  decreases if step == 1 { 64 - slot } else { slot + 1 }
  claim -1 <= result <= 64 and if step == 1 { result >= slot } else { result <= slot }
  claim (if step == 1 { result == 64 } else { result == -1 })
    or any at, entry in timetable { is_in(evening, at, family) and entry == result }
  claim every at, entry in timetable {
    if is_in(evening, at, family) and entry is some(taken) {
      not (slot <= taken < result or result < taken <= slot)
    }
  }

  if slot == (if step == 1 { 64 } else { -1 }) { return slot }
  if any at, entry in timetable { is_in(evening, at, family) and entry == slot } { return slot }
  nearest(evening, timetable, family, slot + step, step)
}

// Any timetable that just gives up loose meetings, and adds the guest, has a passage between the
// meetings that it leaves on each side.
proof fn passage_exists(
  evening: Evening,
  board: Board,
  other: [Slot?],
  family: Int,
  loose: Slots,
  slot: Slot,
  guest: Stop?,
) {
  require legal.is_sound_board(evening, board), is_guest_of(evening, board, family, slot, guest)
  require rules.is_sound(evening, other)
  require every at, entry in board.timetable {
    if is_in(evening, at, family) {
      if guest is some(stop) and stop.request == at {
        other[at] == slot
      } else if entry is some(taken) and other[at] is none {
        has_bit(loose, taken)
      } else {
        other[at] == entry and entry != slot
      }
    }
  }

  claim not has_no_passage(evening, board.families[family], loose, slot, guest)

  spec last = nearest(evening, other, family, slot - 1, -1)
  spec next = nearest(evening, other, family, slot + 1, 1)
  spec diary = board.families[family]
  prove last == -1 or (has_bit(diary.taken, last) and other[diary.requests[last]] == last)
  prove next == 64 or (has_bit(diary.taken, next) and other[diary.requests[next]] == next)
  prove is_passage(evening, diary, loose, guest, last, next)
}

// The slots of the family's meetings that may go.
spec fn are_loose(promises: Promises, spare: Spare, family: Diary, loose: Slots) -> Bool {
  every slot in 0..64 {
    if has_bit(family.taken, slot) {
      has_bit(loose, slot) == spare.covers(promises, family.requests[slot])
    }
  }
}

// True if the list has just the family's meetings between the two ends.
spec fn is_between(board: Board, family: Int, last: Int, next: Int, listed: [Size]) -> Bool {
  are_booked(board.timetable, listed) and every at, entry in board.timetable {
    listed.any(each => each == at)
      == (board.meetings[at].family == family and entry is some(slot) and last < slot < next)
  }
}

// A family that has no passage rules out every way in that needs it to give way.
proof fn no_way_past(
  evening: Evening,
  promises: Promises,
  spare: Spare,
  board: Board,
  request: Size,
  slot: Slot,
  family: Int,
  loose: Slots,
  guest: Stop?,
) {
  require can_ask(evening, promises, board, request, slot),
    is_guest_of(evening, board, family, slot, guest)
  require if guest is some(stop) {
    stop.request == request
  } else {
    not is_in(evening, request, family)
      and has_bit(board.families[family].taken, slot)
      and rules.same_teacher(evening, request, board.families[family].requests[slot])
  }

  require are_loose(promises, spare, board.families[family], loose)
  require has_no_passage(evening, board.families[family], loose, slot, guest)
  claim every other: List<Slot?> {
    not is_way_in(evening, promises, spare, board.timetable, request, slot, other)
  } by {
    if is_way_in(evening, promises, spare, board.timetable, request, slot, other) {
      passage_exists(evening, board, other, family, loose, slot, guest)
    }
  }
}

proof fn same_walks(evening: Evening, before: [Slot?], after: [Slot?], family: Int) {
  require can_walk(evening, before, family), after.size == before.size
  require every at, entry in before {
    if is_in(evening, at, family) { after[at] == entry }
  }

  claim can_walk(evening, after, family)
}

// The walks of a family whose meetings haven't changed still have time.
proof fn others_can_walk(
  evening: Evening,
  before: [Slot?],
  after: [Slot?],
  changed: Int,
  also: Int,
) {
  require rules.is_sound(evening, before), after.size == before.size
  require can_walk(evening, after, changed), can_walk(evening, after, also)
  require every at, entry in before {
    is_in(evening, at, changed) or is_in(evening, at, also) or after[at] == entry
  }

  claim rules.every_walk_has_time(evening, after)
}

// Meetings in different slots don't overlap.
proof fn nobody_is_doubled(
  evening: Evening,
  before: [Slot?],
  after: [Slot?],
  request: Int,
  slot: Slot,
) {
  require rules.is_sound(evening, before), after.size == before.size, 0 <= request < after.size
  require after[request] == slot, rules.suits_both(evening, request, slot)
  require every at, entry in after {
    at == request
      or entry is none
      or (entry == before[at]
        and not (entry == slot and rules.shares_someone(evening, request, at)))
  }

  claim rules.everyone_can_come(evening, after) and rules.nobody_is_booked_twice(evening, after)
}
