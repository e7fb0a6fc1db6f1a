// States who is owed a slot, in words for claims to use. None of this runs, and like rules.stet it
// shares nothing with the code that it judges.
import ./evening { Evening, Slot }
import ./promises { Promises }
import ./rules

// True if `other` keeps the rules and books the request, and is otherwise the same timetable, less
// some meetings that had no sent time.
pub spec fn is_way_in(
  evening: Evening,
  promises: Promises,
  timetable: [Slot?],
  request: Int,
  other: [Slot?],
) -> Bool {
  rules.is_sound(evening, other) and other.size == timetable.size and every at, entry in other {
    if at == request {
      entry is not none
    } else {
      entry == timetable[at] or (entry is none and not promises.was_sent(at))
    }
  }
}

// True if the request lost its time, and is only kept out by meetings that had none.
pub spec fn is_owed_first_choice(
  evening: Evening,
  promises: Promises,
  timetable: [Slot?],
  request: Int,
) -> Bool {
  promises.has_lost.get(request) == true
    and any other: List<Slot?> { is_way_in(evening, promises, timetable, request, other) }
}

// True if the request has a better right than the other to a slot of their teacher's. Its family
// has at least two fewer meetings, or has one fewer and asked first. Kept meetings and first choice
// come before that.
pub spec fn outranks(
  evening: Evening,
  promises: Promises,
  timetable: [Slot?],
  request: Int,
  other: Int,
) -> Bool {
  lead = rules.meeting_count(evening, timetable, other)
    - rules.meeting_count(evening, timetable, request)
  rules.same_teacher(evening, request, other)
    and promises.kept.get(other) is some(none)
    and promises.has_lost.get(request) == promises.has_lost.get(other)
    and (lead >= 2
      or (request < other and (lead == 1 or rules.same_family(evening, request, other))))
}

// True if the request outranks the other, and could legally have its slot.
pub spec fn could_replace(
  evening: Evening,
  promises: Promises,
  timetable: [Slot?],
  request: Int,
  other: Int,
) -> Bool {
  0 <= request < timetable.size
    and timetable.get(other) is some(some(slot))
    and outranks(evening, promises, timetable, request, other)
    and rules.is_sound(evening, timetable.with_item_at(other, none).with_item_at(request, slot))
}

pub spec fn is_owed_by_rank(
  evening: Evening,
  promises: Promises,
  timetable: [Slot?],
  request: Int,
) -> Bool {
  any other in 0..timetable.size { could_replace(evening, promises, timetable, request, other) }
}

pub spec fn lost_times_come_first(
  evening: Evening,
  promises: Promises,
  timetable: [Slot?],
) -> Bool {
  opaque

  every request, entry in timetable {
    entry is not none or not is_owed_first_choice(evening, promises, timetable, request)
  }
}

pub spec fn slots_go_by_rank(evening: Evening, promises: Promises, timetable: [Slot?]) -> Bool {
  opaque

  every request, entry in timetable {
    entry is not none or not is_owed_by_rank(evening, promises, timetable, request)
  }
}
