// What a timetable costs, and why the running cost keeps up with it.
part of shorten

// Adds up the cost of every family's gaps and every teacher's. People are numbered in 32 bits.
spec fn cost_of(meetings: [Meeting], timetable: [Slot?]) -> Int {
  cost_below(meetings, timetable, :family, 1 << 32)
    + cost_below(meetings, timetable, :teacher, 1 << 32)
}

spec fn cost_below(meetings: [Meeting], timetable: [Slot?], side: Side, people: Int) -> Int {
  opaque

  claim 0 <= result <= 5120 * max(people, 0)

  if people <= 0 { return 0 }
  cost_below(meetings, timetable, side, people - 1)
    + cost_for(side, taken_by(meetings, timetable, side, people - 1))
}

spec fn cost_for(side: Side, taken: Slots) -> Int {
  claim 0 <= result <= 5120

  idle = idle_count(taken)
  match side {
    :family => idle * (16 + idle)
    :teacher => 2 * idle
  }
}

spec fn taken_by(meetings: [Meeting], timetable: [Slot?], side: Side, person: Int) -> Slots {
  opaque

  claim every slot in 0..64 {
    has_bit(result, slot) == any at in 0..meetings.size {
      owner(meetings[at], side) == person and timetable.get(at) == some(some(slot))
    }
  }

  var taken: Slots = 0
  for done, meeting in meetings {
    invariant every slot in 0..64 {
      has_bit(taken, slot) == any at in 0..done {
        owner(meetings[at], side) == person and timetable.get(at) == some(some(slot))
      }
    }

    if owner(meeting, side) == person and timetable.get(done) is some(some(slot)) {
      taken |= only(slot)
    }
  }

  taken
}

// If two timetables differ only for one person, then so do their costs.
proof fn cost_differs(
  meetings: [Meeting],
  timetable: [Slot?],
  others: [Meeting],
  slots: [Slot?],
  side: Side,
  person: Int,
  people: Int,
) {
  require every each in 0..people {
    each == person or every slot in 0..64 {
      has_bit(taken_by(meetings, timetable, side, each), slot)
        == has_bit(taken_by(others, slots, side, each), slot)
    }
  }

  claim cost_below(meetings, timetable, side, people) - cost_below(others, slots, side, people)
    == if 0 <= person < people {
      cost_for(side, taken_by(meetings, timetable, side, person))
        - cost_for(side, taken_by(others, slots, side, person))
    } else {
      0
    }

  if people > 0 {
    cost_differs(meetings, timetable, others, slots, side, person, people - 1)
    if people - 1 != person {
      same_slots(
        taken_by(meetings, timetable, side, people - 1),
        taken_by(others, slots, side, people - 1),
      )
    }
  }
}

proof fn renumbering_keeps_cost(
  meetings: [Meeting],
  timetable: [Slot?],
  there: [Int],
  others: [Meeting],
  slots: [Slot?],
  back: [Int],
) {
  require spacing.is_renumbered(meetings, timetable, there, others, slots, back)
  claim cost_of(meetings, timetable) == cost_of(others, slots)

  cost_differs(meetings, timetable, others, slots, :family, -1, 1 << 32)
  cost_differs(meetings, timetable, others, slots, :teacher, -1, 1 << 32)
}

proof fn board_cost(finished: Board) {
  claim cost_of(finished.meetings, finished.timetable)
    == finished.families.sum(diary => family_cost(idle_count(diary.taken)))
      + finished.teachers.sum(diary => teacher_cost(idle_count(diary.taken)))

  diaries_cost(
    finished.families, :family, finished.meetings, finished.timetable, finished.families.size,
  )
  diaries_cost(
    finished.teachers, :teacher, finished.meetings, finished.timetable, finished.teachers.size,
  )
  nobody_else_costs(finished.meetings, finished.timetable, :family, finished.families.size)
  nobody_else_costs(finished.meetings, finished.timetable, :teacher, finished.teachers.size)
  sum_same(
    finished.families,
    diary => cost_for(:family, diary.taken),
    diary => family_cost(idle_count(diary.taken)),
  )
  sum_same(
    finished.teachers,
    diary => cost_for(:teacher, diary.taken),
    diary => teacher_cost(idle_count(diary.taken)),
  )
}

proof fn diaries_cost(
  diaries: [board.Diary],
  side: Side,
  meetings: [Meeting],
  timetable: [Slot?],
  people: Int,
) {
  require board.are_diaries(diaries, side, meetings, timetable), 0 <= people <= diaries.size
  claim cost_below(meetings, timetable, side, people)
    == diaries[..people].sum(diary => cost_for(side, diary.taken))

  if people > 0 {
    diaries_cost(diaries, side, meetings, timetable, people - 1)
    same_slots(taken_by(meetings, timetable, side, people - 1), diaries[people - 1].taken)
  }
}

proof fn nobody_else_costs(meetings: [Meeting], timetable: [Slot?], side: Side, people: Int) {
  require people >= 0, every meeting in meetings { owner(meeting, side) < people }
  claim cost_below(meetings, timetable, side, people)
    == cost_below(meetings, timetable, side, 1 << 32)

  no_cost_between(meetings, timetable, side, min(people, 1 << 32), max(people, 1 << 32))
}

proof fn no_cost_between(meetings: [Meeting], timetable: [Slot?], side: Side, low: Int, high: Int) {
  require 0 <= low <= high, every meeting in meetings { owner(meeting, side) < low }
  claim cost_below(meetings, timetable, side, high) == cost_below(meetings, timetable, side, low)

  if low < high {
    no_cost_between(meetings, timetable, side, low, high - 1)
    same_slots(taken_by(meetings, timetable, side, high - 1), 0)
  }
}

// The running cost only has to go up and down with the real one. This says that the difference
// between them is far too small for any sum to overflow.
spec fn is_small(difference: Int) -> Bool { -(1 << 50) <= difference <= 1 << 50 }

// The cost of everyone but the hand's teacher and family.
spec fn cost_of_others(all: Packed, hand: Hand) -> Int {
  cost_of(all.meetings, the_rest(all, hand))
    - cost_for(:family, hand.view.others)
    - cost_for(:teacher, hand.busy)
}

// What the timetable would cost with the hand's meeting in this slot.
proof fn cost_in_slot(all: Packed, hand: Hand, slot: Slot) {
  require is_in_hand(all, hand)

  spec placed = all.slots().with_item_at(hand.id, slot)
  spec family = all.meetings[hand.id].family
  claim hand.view.others | only(slot) == taken_by(all.meetings, placed, :family, family)
  claim cost_of(all.meetings, placed)
    == cost_of_others(all, hand)
      + cost_for(:family, hand.view.others | only(slot))
      + cost_for(:teacher, hand.busy | only(slot))

  spec rest = the_rest(all, hand)
  unfold packed.is_view(hand.view, all.meetings, all.clashes, all.slots(), hand.id)
  same_slots(hand.view.others, taken_by(all.meetings, rest, :family, family))
  same_slots(hand.busy, taken_by(all.meetings, rest, :teacher, hand.teacher))
  booking_costs(all.meetings, rest, :family, hand.id, slot)
  booking_costs(all.meetings, rest, :teacher, hand.id, slot)
}

proof fn booking_costs(meetings: [Meeting], rest: [Slot?], side: Side, id: Int, slot: Slot) {
  require 0 <= id < rest.size == meetings.size, rest[id] is none

  spec person = owner(meetings[id], side)
  spec placed = rest.with_item_at(id, slot)
  spec taken = taken_by(meetings, rest, side, person)
  claim taken_by(meetings, placed, side, person) == taken | only(slot)
  claim cost_below(meetings, placed, side, 1 << 32) - cost_below(meetings, rest, side, 1 << 32)
    == cost_for(side, taken | only(slot)) - cost_for(side, taken)

  same_slots(taken_by(meetings, placed, side, person), taken | only(slot))
  cost_differs(meetings, placed, meetings, rest, side, person, 1 << 32)
}
