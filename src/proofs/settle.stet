// Why settling comes to an end, and leaves nobody with a right to a slot.
part of settle

pub spec fn is_ready(evening: Evening, promises: Promises, board: Board) -> Bool {
  legal.is_sound_board(evening, board)
    and promises.are_for(evening)
    and rules.is_part_of(promises.kept, board.timetable)
}

// True if there's nothing to do, since every meeting is kept and no other fits.
pub spec fn is_all_kept(evening: Evening, promises: Promises, timetable: [Slot?]) -> Bool {
  timetable == promises.kept and rules.is_timetable(evening, timetable)
}

// True unless the request is unplaced, and has a right to some slot.
spec fn is_settled(evening: Evening, promises: Promises, timetable: [Slot?], request: Int) -> Bool {
  opaque

  if timetable.get(request) is some(none) {
    (every slot in 0..64 { not rules.is_legal(evening, timetable, request, slot) })
      and not fairness.is_owed_first_choice(evening, promises, timetable, request)
      and not fairness.is_owed_by_rank(evening, promises, timetable, request)
  }
}

// How far a timetable is from being settled. Each change lowers one of these, and leaves those
// before it no higher.
spec data Unrest {
  lost: Int,      // the unplaced requests that lost a time
  unplaced: Int,  // all the unplaced requests
  pairs: Int,     // the pairs of meetings of one family, which are fewest when they're shared out
  lateness: Int,  // the sum of the booked requests' positions
}

spec fn unrest(evening: Evening, promises: Promises, timetable: [Slot?]) -> Unrest {
  unrest_below(evening, promises, timetable, timetable.size)
}

spec fn unrest_below(evening: Evening, promises: Promises, timetable: [Slot?], n: Int) -> Unrest {
  claim result.lost >= 0 and result.unplaced >= 0 and result.pairs >= 0 and result.lateness >= 0

  if n <= 0 {
    return Unrest { lost: 0, unplaced: 0, pairs: 0, lateness: 0 }
  }

  rest = unrest_below(evening, promises, timetable, n - 1)
  if timetable.get(n - 1) is some(some(_)) {
    Unrest {
      ..rest,
      pairs: rest.pairs + count_below(evening, timetable, n - 1, n - 1),
      lateness: rest.lateness + n - 1,
    }
  } else {
    Unrest {
      ..rest,
      lost: rest.lost + Int(promises.has_lost.get(n - 1) == true),
      unplaced: rest.unplaced + 1,
    }
  }
}

spec fn Unrest.is_below(self, other: Unrest) -> Bool {
  (@lost, @unplaced, @pairs, @lateness) < (other.lost, other.unplaced, other.pairs, other.lateness)
}

// Counts the booked requests below n that are of this request's family.
spec fn count_below(evening: Evening, timetable: [Slot?], request: Int, n: Int) -> Int {
  claim result >= 0

  if n <= 0 { return 0 }
  count_below(evening, timetable, request, n - 1)
    + Int(rules.same_family(evening, request, n - 1) and timetable.get(n - 1) is some(some(_)))
}

proof fn count_is_meeting_count(evening: Evening, timetable: [Slot?], request: Int, n: Int) {
  require 0 <= n <= timetable.size
  claim count_below(evening, timetable, request, n) == range_list(0, n)
    .count(other => rules.same_family(evening, request, other) and timetable[other] is not none)
}

// The slots of those same requests.
spec fn slots_below(evening: Evening, timetable: [Slot?], request: Int, n: Int) -> Slots {
  claim every slot in 0..64 {
    has_bit(result, slot) == any other in 0..n {
      rules.same_family(evening, request, other) and timetable.get(other) == some(some(slot))
    }
  }

  if n <= 0 { return 0 }
  rest = slots_below(evening, timetable, request, n - 1)
  if rules.same_family(evening, request, n - 1) and timetable.get(n - 1) is some(some(slot)) {
    rest | only(slot)
  } else {
    rest
  }
}

proof fn one_more_slot(slots: Slots, slot: Slot) {
  require not has_bit(slots, slot)
  claim (slots | only(slot)).count_ones() == slots.count_ones() + 1
}

proof fn slots_are_counted(evening: Evening, board: Board, request: Int, n: Int) {
  require spacing.describes(evening, board.meetings, board.clashes), 0 <= n <= board.meetings.size
  claim slots_below(evening, board.timetable, request, n).count_ones()
    == count_below(evening, board.timetable, request, n)

  if n > 0 {
    slots_are_counted(evening, board, request, n - 1)
    if rules.same_family(evening, request, n - 1) and board.timetable[n - 1] is some(slot) {
      one_more_slot(slots_below(evening, board.timetable, request, n - 1), slot)
    }
  }
}

// A family's diary has a bit for each of its meetings.
proof fn diary_counts(evening: Evening, board: Board, request: Size) {
  require spacing.describes(evening, board.meetings, board.clashes), request < board.meetings.size
  claim board.meeting_count(request) == rules.meeting_count(evening, board.timetable, request)

  spec count = board.meetings.size
  slots_are_counted(evening, board, request, count)
  masks.same_slots(
    slots_below(evening, board.timetable, request, count),
    board.family_of(request).taken,
  )
}

spec fn is_booking(before: [Slot?], after: [Slot?], request: Int) -> Bool {
  0 <= request < before.size == after.size
    and before[request] is none
    and every at, entry in after {
      (entry is not none) == (at == request or before[at] is not none)
    }
}

proof fn booking_counts(
  evening: Evening,
  before: [Slot?],
  after: [Slot?],
  request: Int,
  other: Int,
  n: Int,
) {
  require is_booking(before, after, request)
  claim count_below(evening, after, other, n)
    == count_below(evening, before, other, n)
      + Int(request < n and rules.same_family(evening, other, request))
}

proof fn family_counts(evening: Evening, timetable: [Slot?], request: Int, other: Int, n: Int) {
  require rules.same_family(evening, request, other)
  claim count_below(evening, timetable, request, n) == count_below(evening, timetable, other, n)
}

proof fn booking_changes(
  evening: Evening,
  promises: Promises,
  before: [Slot?],
  after: [Slot?],
  request: Int,
  n: Int,
) {
  require is_booking(before, after, request)

  spec was = unrest_below(evening, promises, before, n)
  claim unrest_below(evening, promises, after, n)
    == if request >= n {
      was
    } else {
      Unrest {
        lost: was.lost - Int(promises.has_lost.get(request) == true),
        unplaced: was.unplaced - 1,
        pairs: was.pairs + count_below(evening, before, request, n),
        lateness: was.lateness + request,
      }
    }

  if n > 0 {
    booking_changes(evening, promises, before, after, request, n - 1)
    booking_counts(evening, before, after, request, n - 1, n - 1)
  }
}

proof fn first_choice_helps(
  evening: Evening,
  promises: Promises,
  before: [Slot?],
  after: [Slot?],
  request: Int,
  n: Int,
) {
  require 0 <= request < before.size == after.size,
    promises.has_lost.size == before.size,
    n <= before.size
  require promises.has_lost[request], before[request] is none, after[request] is not none
  require every at, entry in before {
    entry is none or not promises.has_lost[at] or after[at] is not none
  }

  claim unrest_below(evening, promises, after, n).lost + Int(request < n)
    <= unrest_below(evening, promises, before, n).lost
}

// Both timetables are one booking more than the one that has neither request.
proof fn rank_helps(
  evening: Evening,
  promises: Promises,
  before: [Slot?],
  after: [Slot?],
  request: Int,
  holder: Int,
) {
  require 0 <= request < before.size == evening.requests.size, 0 <= holder < before.size
  require before[request] is none, before[holder] is not none
  require is_booking(before.with_item_at(holder, none), after, request)
  require fairness.outranks(evening, promises, before, request, holder)
  claim unrest(evening, promises, after).is_below(unrest(evening, promises, before))

  spec neither = before.with_item_at(holder, none)
  spec count = before.size
  booking_changes(evening, promises, neither, before, holder, count)
  booking_changes(evening, promises, neither, after, request, count)
  booking_counts(evening, neither, before, holder, holder, count)
  booking_counts(evening, neither, before, holder, request, count)
  count_is_meeting_count(evening, before, request, count)
  count_is_meeting_count(evening, before, holder, count)
  if rules.same_family(evening, request, holder) {
    family_counts(evening, neither, request, holder, count)
  }
}

// True if the move keeps the rules and the kept meetings, and is a step toward the end.
spec fn is_fair(
  evening: Evening,
  promises: Promises,
  timetable: [Slot?],
  request: Int,
  move: Move,
) -> Bool {
  after = way.moved(timetable, request, move.slot, move.displaced)
  way.is_move(evening, timetable, request, move.slot, move.displaced)
    and (every other in move.displaced { promises.kept.get(other) is some(none) })
    and unrest(evening, promises, after).is_below(unrest(evening, promises, timetable))
}

// True if the board is as it was with no requests listed, or else is nearer the end.
spec fn is_progress(
  evening: Evening,
  promises: Promises,
  before: [Slot?],
  board: Board,
  changed: [Size],
) -> Bool {
  is_ready(evening, promises, board)
    and (every request in changed { request < board.meetings.size })
    and if changed.size == 0 {
      board.timetable == before
    } else {
      unrest(evening, promises, board.timetable).is_below(unrest(evening, promises, before))
        and not is_all_kept(evening, promises, before)
    }
}

proof fn first_choice_is_fair(
  evening: Evening,
  promises: Promises,
  timetable: [Slot?],
  request: Size,
  move: Move,
) {
  require promises.are_for(evening), request < timetable.size == promises.kept.size
  require promises.has_lost[request], timetable[request] is none
  require way.is_move(evening, timetable, request, move.slot, move.displaced)
  require every other in move.displaced { not promises.was_sent(other) }
  claim is_fair(evening, promises, timetable, request, move)

  spec after = way.moved(timetable, request, move.slot, move.displaced)
  first_choice_helps(evening, promises, timetable, after, request, timetable.size)
}

proof fn replacing_is_fair(
  evening: Evening,
  promises: Promises,
  timetable: [Slot?],
  request: Size,
  move: Move,
) {
  require request < timetable.size == evening.requests.size, timetable[request] is none
  require move.displaced.size == 1, timetable.get(move.displaced[0]) == some(some(move.slot))
  require fairness.could_replace(evening, promises, timetable, request, move.displaced[0])
  claim is_fair(evening, promises, timetable, request, move)

  spec holder = move.displaced[0]
  spec after = way.moved(timetable, request, move.slot, move.displaced)
  prove after == timetable.with_item_at(holder, none).with_item_at(request, move.slot)
  rank_helps(evening, promises, timetable, after, request, holder)
}

proof fn no_first_choice(evening: Evening, promises: Promises, board: Board, request: Size) {
  require legal.is_sound_board(evening, board), board.is_unplaced(request)
  require every slot in 0..64 {
    if board.is_available(request, slot) {
      way.has_no_way_in(evening, promises, :unsent, board.timetable, request, slot)
    }
  }

  claim not fairness.is_owed_first_choice(evening, promises, board.timetable, request)

  prove every other: List<Slot?> {
    not fairness.is_way_in(evening, promises, board.timetable, request, other)
  } by {
    if fairness.is_way_in(evening, promises, board.timetable, request, other)
        and other[request] is some(slot) {
      prove way.is_way_in(evening, promises, :unsent, board.timetable, request, slot, other)
    }
  }
}

// A move that displaces nothing would be a legal slot.
proof fn kept_allow_no_move(
  evening: Evening,
  promises: Promises,
  timetable: [Slot?],
  request: Size,
  move: Move,
) {
  require is_fair(evening, promises, timetable, request, move), timetable.get(request) is some(none)
  claim not is_all_kept(evening, promises, timetable)

  if is_all_kept(evening, promises, timetable) {
    sound_is_legal(evening, timetable, request, move.slot)
  }
}

proof fn sound_is_legal(evening: Evening, timetable: [Slot?], request: Size, slot: Slot) {
  require timetable.get(request) is some(none)
  require rules.is_sound(evening, timetable.with_item_at(request, slot))
  claim rules.is_legal(evening, timetable, request, slot)
}
