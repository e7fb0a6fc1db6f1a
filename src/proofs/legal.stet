// Why a board's legal slots and walks are those of the rules, which are in minutes.
part of legal

// True if the family has no meeting between these two slots.
spec fn is_free_between(board: Board, request: Int, first: Int, second: Int) -> Bool {
  0 <= request < board.meetings.size and every slot in 0..64 {
    if first < slot < second {
      not has_bit(board.families[board.meetings[request].family].taken, slot)
    }
  }
}

// True if the family would go straight from a, in slot first, to b, and get there late.
spec fn is_rushed(board: Board, a: Int, first: Int, b: Int, second: Int) -> Bool {
  0 <= a < board.meetings.size
    and 0 <= b < board.meetings.size
    and board.meetings[a].family == board.meetings[b].family
    and board.meetings[a].teacher != board.meetings[b].teacher
    and first
      < second
      < first + board.clashes.distance(board.meetings[a].building, board.meetings[b].building)
    and is_free_between(board, a, first, second)
}

// What `is_full` says, in slots, of the requests below `count`.
spec fn is_full_below(board: Board, has_lost: [Bool], round: Round, count: Int) -> Bool {
  count <= board.timetable.size == has_lost.size and every request in 0..count {
    if board.timetable[request] is none and round.includes(has_lost[request]) {
      every slot in 0..64 { not board.is_legal(request, slot) }
    }
  }
}

// A slot is legal if both people are free then, and neither of the new walks is rushed.
proof fn what_is_legal(board: Board, request: Int, slot: Slot) {
  require 0 <= request < board.meetings.size

  spec meeting = board.meetings[request]
  claim board.is_legal(request, slot)
    == (board.is_available(request, slot) and every other in 0..board.meetings.size {
      if board.timetable[other] is some(taken) {
        not (taken == slot
            and (board.meetings[other].teacher == meeting.teacher
              or board.meetings[other].family == meeting.family))
          and not is_rushed(board, request, slot, other, taken)
          and not is_rushed(board, other, taken, request, slot)
      }
    })

  spec family = board.families[meeting.family]
  prove if has_bit(family.taken, slot) {
    board.blocks(family.requests[slot], request, slot)
      and board.is_neighbor(family.requests[slot], request, slot)
  }
}

pub proof fn legal_booking_keeps_walkable(before: Board, after: Board, request: Int, slot: Slot) {
  require is_walkable(before), before.is_legal(request, slot), before.timetable[request] is none
  require after.meetings == before.meetings, after.clashes == before.clashes
  require after.timetable == before.timetable.with_item_at(request, slot),
    after.families.size == before.families.size
  claim is_walkable(after)

  what_is_legal(before, request, slot)
  prove every family in 0..before.families.size {
    masks.is_within(before.families[family].taken, after.families[family].taken)
  }
}

// One family's meetings can all be unbooked without rushing any other.
pub proof fn others_stay_walkable(before: Board, after: Board, family: Int) {
  require is_walkable(before), after.meetings == before.meetings, after.clashes == before.clashes
  require after.families.size == before.families.size
  require every request, meeting in before.meetings {
    after.timetable[request]
      == if meeting.family == family { none } else { before.timetable[request] }
  }

  claim is_walkable(after)

  prove every other in 0..before.families.size {
    other == family or masks.is_within(before.families[other].taken, after.families[other].taken)
  }
}

proof fn rushed_in_minutes(
  evening: Evening,
  board: Board,
  a: Int,
  first: Slot,
  b: Int,
  second: Slot,
) {
  require spacing.describes(evening, board.meetings, board.clashes)
  require 0 <= a < board.meetings.size,
    0 <= b < board.meetings.size,
    board.meetings[a].family == board.meetings[b].family
  claim is_rushed(board, a, first, b, second)
    == rules.is_rushed(evening, board.timetable, a, first, b, second)

  spec distance = board.clashes.distance(board.meetings[a].building, board.meetings[b].building)
  prove masks.distance(evening.grid, rules.walk(evening, a, b))
    == if board.meetings[a].teacher == board.meetings[b].teacher { 1 } else { distance }
  distance_in_minutes(evening.grid, rules.walk(evening, a, b), first, second)
}

pub proof fn distance_in_minutes(grid: Grid, walk: Minutes, first: Slot, second: Slot) {
  claim if first < second {
    (second < first + masks.distance(grid, walk))
      == (rules.ends(grid, first) + walk > rules.begins(grid, second))
  }
}

pub proof fn walkable_in_minutes(evening: Evening, board: Board) {
  require spacing.describes(evening, board.meetings, board.clashes)
  claim rules.nobody_is_booked_twice(evening, board.timetable)
  claim if is_walkable(board) { rules.is_sound(evening, board.timetable) }
  claim if rules.is_sound(evening, board.timetable) { is_walkable(board) }

  prove every a in 0..board.meetings.size {
    every b in 0..board.meetings.size {
      if board.meetings[a].family == board.meetings[b].family
          and board.timetable[a] is some(first)
          and board.timetable[b] is some(second) {
        is_rushed(board, a, first, b, second)
          == rules.is_rushed(evening, board.timetable, a, first, b, second)
      }
    }
  } by {
    if board.meetings[a].family == board.meetings[b].family
        and board.timetable[a] is some(first)
        and board.timetable[b] is some(second) {
      rushed_in_minutes(evening, board, a, first, b, second)
    }
  }
}

pub proof fn legal_slots_in_minutes(evening: Evening, board: Board) {
  require spacing.describes(evening, board.meetings, board.clashes)
  claim every request in 0..board.meetings.size {
    every slot in 0..64 {
      if board.timetable[request] is none {
        board.is_legal(request, slot) == rules.is_legal(evening, board.timetable, request, slot)
      }
    }
  } by {
    legal_in_minutes(evening, board, request, slot)
  }
}

proof fn full_in_minutes(evening: Evening, board: Board, has_lost: [Bool], round: Round) {
  require spacing.describes(evening, board.meetings, board.clashes),
    has_lost.size == board.meetings.size
  claim is_full_below(board, has_lost, round, has_lost.size)
    == is_full(evening, board.timetable, has_lost, round)

  legal_slots_in_minutes(evening, board)
}

proof fn legal_in_minutes(evening: Evening, board: Board, request: Int, slot: Slot) {
  require spacing.describes(evening, board.meetings, board.clashes),
    0 <= request < board.meetings.size
  claim if board.timetable[request] is none {
    board.is_legal(request, slot) == rules.is_legal(evening, board.timetable, request, slot)
  }

  what_is_legal(board, request, slot)
  prove every other in 0..board.meetings.size {
    if board.meetings[other].family == board.meetings[request].family
        and board.timetable[other] is some(taken) {
      is_rushed(board, request, slot, other, taken)
          == rules.is_rushed(evening, board.timetable, request, slot, other, taken)
        and is_rushed(board, other, taken, request, slot)
          == rules.is_rushed(evening, board.timetable, other, taken, request, slot)
    }
  } by {
    if board.meetings[other].family == board.meetings[request].family
        and board.timetable[other] is some(taken) {
      rushed_in_minutes(evening, board, request, slot, other, taken)
      rushed_in_minutes(evening, board, other, taken, request, slot)
    }
  }
}
