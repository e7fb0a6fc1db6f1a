// What the searches keep true of a timetable, in slots. These are words for claims to use.
// proofs/draft.stet shows that they imply the rules, which are in minutes.
import ./board { Meeting }
import ./clashes { Clashes }
import ./evening { Evening, Slot }
import ./rules

// True if the meetings and the clashes were worked out from this evening.
pub spec fn describes(evening: Evening, meetings: [Meeting], clashes: Clashes) -> Bool {
  clashes.are_for(evening)
    and meetings.size == evening.requests.size
    and every at, request in evening.requests {
      meetings[at].family == request.family
        and meetings[at].teacher == request.teacher
        and meetings[at].building == evening.teachers[request.teacher].building
        and every slot in 0..64 {
          has_bit(meetings[at].available, slot) == rules.suits_both(evening, at, slot)
        }
    }
}

// True if a meeting in the slot `taken` keeps another out of `slot`.
pub spec fn is_in_the_way(
  clashes: Clashes,
  booked: Meeting,
  taken: Int,
  other: Meeting,
  slot: Int,
) -> Bool {
  if booked.teacher == other.teacher { return taken == slot }
  booked.family == other.family
    and clashes.are_too_close(booked.building, taken, other.building, slot)
}

// True if `booked` has a slot, and so keeps the request out of this one.
pub spec fn blocks(
  meetings: [Meeting],
  clashes: Clashes,
  timetable: [Slot?],
  booked: Int,
  request: Int,
  slot: Int,
) -> Bool {
  0 <= booked < meetings.size
    and 0 <= request < meetings.size
    and timetable.get(booked) is some(some(taken))
    and is_in_the_way(clashes, meetings[booked], taken, meetings[request], slot)
}

// True if both people can come to every meeting, and none is in another's way. That leaves a family
// time to walk between any two of its meetings, so it stays true when one is unbooked.
pub spec fn is_spaced(meetings: [Meeting], clashes: Clashes, timetable: [Slot?]) -> Bool {
  timetable.size == meetings.size and every request in 0..meetings.size {
    if timetable[request] is some(slot) {
      has_bit(meetings[request].available, slot) and every other in 0..meetings.size {
        other == request or not blocks(meetings, clashes, timetable, other, request, slot)
      }
    }
  }
}

// True if two timetables have the same meetings in the same slots, under different numbers. `there`
// gives each booked meeting's number in the second, and `back` its number in the first.
pub spec fn is_renumbered(
  meetings: [Meeting],
  timetable: [Slot?],
  there: [Int],
  others: [Meeting],
  slots: [Slot?],
  back: [Int],
) -> Bool {
  is_among(meetings, timetable, there, others, slots, back)
    and is_among(others, slots, back, meetings, timetable, there)
}

spec fn is_among(
  meetings: [Meeting],
  timetable: [Slot?],
  there: [Int],
  others: [Meeting],
  slots: [Slot?],
  back: [Int],
) -> Bool {
  meetings.size == timetable.size == there.size
    and others.size == slots.size == back.size
    and every at in 0..timetable.size {
      if timetable[at] is not none {
        0 <= there[at] < slots.size
          and back[there[at]] == at
          and others[there[at]] == meetings[at]
          and slots[there[at]] == timetable[at]
      }
    }
}

pub proof fn renumbering_keeps_spaced(
  clashes: Clashes,
  meetings: [Meeting],
  timetable: [Slot?],
  there: [Int],
  others: [Meeting],
  slots: [Slot?],
  back: [Int],
) {
  require is_renumbered(meetings, timetable, there, others, slots, back),
    is_spaced(meetings, clashes, timetable)
  claim is_spaced(others, clashes, slots)
}

// A request can take a slot from the only one that's in its way.
pub proof fn swap_keeps_spaced(
  meetings: [Meeting],
  clashes: Clashes,
  timetable: [Slot?],
  request: Int,
  slot: Slot,
  blocker: Int,
) {
  require timetable.size == meetings.size,
    0 <= request < meetings.size,
    0 <= blocker < meetings.size,
    blocker != request
  require is_spaced(meetings, clashes, timetable.with_item_at(request, none)),
    has_bit(meetings[request].available, slot)
  require every other in 0..meetings.size {
    other == request
      or other == blocker
      or not blocks(meetings, clashes, timetable, other, request, slot)
  }

  claim is_spaced(
    meetings,
    clashes,
    timetable.with_item_at(request, slot).with_item_at(blocker, none),
  )
}
