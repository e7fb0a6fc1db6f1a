// Why a draft that's spaced keeps the rules, though its pinned meetings are in no real building.
part of draft

// True if going from a to b leaves too little time, whatever meetings are between them.
spec fn is_too_soon(evening: Evening, a: Int, first: Int, b: Int, second: Int) -> Bool {
  (rules.shares_someone(evening, a, b) and first == second)
    or (rules.same_family(evening, a, b)
      and first < second
      and rules.ends(evening.grid, first) + rules.walk(evening, a, b)
        > rules.begins(evening.grid, second))
}

// True if the timetable has the pinned meetings, each of its others would be legal with just those,
// and there's time between any two of the others.
pub spec fn is_around(evening: Evening, pinned: [Slot?], timetable: [Slot?]) -> Bool {
  rules.is_part_of(pinned, timetable) and every a in 0..pinned.size {
    if pinned[a] is none and timetable[a] is some(first) {
      rules.is_legal(evening, pinned, a, first) and every b in 0..pinned.size {
        if b != a and pinned[b] is none and timetable[b] is some(second) {
          not is_too_soon(evening, a, first, b, second)
        }
      }
    }
  }
}

// True if the meetings are this evening's, with these ones pinned.
pub spec fn is_draft(
  evening: Evening,
  pinned: [Slot?],
  meetings: [Meeting],
  clashes: Clashes,
) -> Bool {
  clashes.are_for(evening)
    and meetings.size == pinned.size == evening.requests.size
    and every at, request in evening.requests {
      meeting = meetings[at]
      meeting.family == request.family
        and meeting.teacher == request.teacher
        and if pinned[at] is some(own) {
          meeting.building == evening.buildings.size
            and meeting.standing is :pinned
            and every slot in 0..64 { has_bit(meeting.available, slot) == (slot == own) }
        } else {
          meeting.building == evening.teachers[request.teacher].building and every slot in 0..64 {
            if has_bit(meeting.available, slot) { rules.is_legal(evening, pinned, at, slot) }
          }
        }
    }
}

// True if the board is a draft that's spaced, and still has each pinned meeting booked.
pub spec fn holds_pinned(evening: Evening, pinned: [Slot?], board: Board) -> Bool {
  is_draft(evening, pinned, board.meetings, board.clashes)
    and board.is_spaced()
    and every request, entry in pinned { entry is none or board.is_booked(request) }
}

proof fn in_the_way_in_minutes(
  evening: Evening,
  pinned: [Slot?],
  meetings: [Meeting],
  clashes: Clashes,
  a: Int,
  first: Slot,
  b: Int,
  second: Slot,
) {
  require is_draft(evening, pinned, meetings, clashes), 0 <= a < pinned.size, 0 <= b < pinned.size
  claim spacing.is_in_the_way(clashes, meetings[a], first, meetings[b], second)
    == if pinned[a] is none and pinned[b] is none {
      is_too_soon(evening, a, first, b, second) or is_too_soon(evening, b, second, a, first)
    } else {
      rules.shares_someone(evening, a, b) and first == second
    }

  // Either meeting may be the earlier.
  legal.distance_in_minutes(evening.grid, rules.walk(evening, a, b), first, second)
  legal.distance_in_minutes(evening.grid, rules.walk(evening, b, a), second, first)
}

pub proof fn around_is_sound(evening: Evening, pinned: [Slot?], timetable: [Slot?]) {
  require rules.is_sound(evening, pinned), is_around(evening, pinned, timetable)
  claim rules.everyone_can_come(evening, timetable)
  claim rules.nobody_is_booked_twice(evening, timetable)
  claim rules.every_walk_has_time(evening, timetable)
}

proof fn around_is_spaced(
  evening: Evening,
  pinned: [Slot?],
  meetings: [Meeting],
  clashes: Clashes,
  timetable: [Slot?],
) {
  require is_draft(evening, pinned, meetings, clashes), rules.is_sound(evening, pinned)
  require is_around(evening, pinned, timetable)
  require every request, entry in timetable {
    if entry is some(slot) { has_bit(meetings[request].available, slot) }
  }

  claim spacing.is_spaced(meetings, clashes, timetable)

  prove every a in 0..pinned.size {
    every b in 0..pinned.size {
      if a != b and timetable[b] is some(second) {
        not spacing.blocks(meetings, clashes, timetable, a, b, second)
      }
    }
  } by {
    if timetable[a] is some(first) and timetable[b] is some(second) {
      in_the_way_in_minutes(evening, pinned, meetings, clashes, a, first, b, second)
    }
  }
}

pub proof fn spaced_is_around(evening: Evening, pinned: [Slot?], board: Board) {
  require holds_pinned(evening, pinned, board)
  claim is_around(evening, pinned, board.timetable)

  prove every a in 0..pinned.size {
    every b in 0..pinned.size {
      if a != b
          and pinned[a] is none
          and pinned[b] is none
          and board.timetable[a] is some(first)
          and board.timetable[b] is some(second) {
        not is_too_soon(evening, a, first, b, second)
      }
    }
  } by {
    if board.timetable[a] is some(first) and board.timetable[b] is some(second) {
      in_the_way_in_minutes(evening, pinned, board.meetings, board.clashes, a, first, b, second)
    }
  }
}

// Filling the legal slots added meetings to `searched`. Pinning the whole of each family that it
// helped leaves the other families' meetings free to move, as they were.
pub proof fn pinning_families(
  evening: Evening,
  kept: [Slot?],
  searched: [Slot?],
  stays_put: [Bool],
  start: Start,
) {
  require rules.is_sound(evening, kept), is_around(evening, kept, searched)
  require rules.is_sound(evening, start.booked), rules.is_part_of(searched, start.booked)
  require stays_put.size == evening.families.size, start.pinned.size == kept.size
  require every at, request in evening.requests {
    if stays_put[request.family] {
      start.pinned[at] == start.booked[at]
    } else {
      start.pinned[at] == kept[at] and start.booked[at] == searched[at]
    }
  }

  claim rules.is_part_of(kept, start.pinned)
  claim rules.is_sound(evening, start.pinned)
  claim is_around(evening, start.pinned, start.booked)
}
