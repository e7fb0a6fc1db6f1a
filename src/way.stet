// Finds which meetings would have to go for an unplaced request to have a slot.
import ./board { Board, Diary }
import ./evening { Evening, Slot, max_slots }
import ./legal
import ./masks { Slots, only }
import ./promises { Promises }
import ./rules

part proofs/way

// The meetings that may go: any that had no sent time, or just one.
pub type Spare = unsent | just(Size)

// One of a family's meetings, with its slot.
data Stop { request: Size, slot: Slot }

// The slots of two of a family's meetings. -1 is its arrival, and 64 is its leaving.
data Ends { last: Int, next: Int }

pub spec fn Spare.covers(self, promises: Promises, request: Int) -> Bool {
  if self is :just(one) { request == one } else { not promises.was_sent(request) }
}

// True if `other` keeps the rules and has the request in this slot, and is otherwise the same
// timetable, less some spare meetings.
pub spec fn is_way_in(
  evening: Evening,
  promises: Promises,
  spare: Spare,
  timetable: [Slot?],
  request: Int,
  slot: Int,
  other: [Slot?],
) -> Bool {
  rules.is_sound(evening, other) and other.size == timetable.size and every at, entry in other {
    if at == request {
      entry == slot
    } else {
      entry == timetable[at] or (entry is none and spare.covers(promises, at))
    }
  }
}

pub spec fn has_no_way_in(
  evening: Evening,
  promises: Promises,
  spare: Spare,
  timetable: [Slot?],
  request: Int,
  slot: Int,
) -> Bool {
  every other: List<Slot?> {
    not is_way_in(evening, promises, spare, timetable, request, slot, other)
  }
}

spec fn can_ask(
  evening: Evening,
  promises: Promises,
  board: Board,
  request: Int,
  slot: Int,
) -> Bool {
  legal.is_sound_board(evening, board)
    and promises.kept.size == promises.has_lost.size == board.meetings.size
    and board.is_unplaced(request)
    and board.is_available(request, slot)
}

// The timetable once the request has the slot, and the others are unbooked.
pub spec fn moved(timetable: [Slot?], request: Int, slot: Slot, displaced: [Size]) -> [Slot?] {
  opaque

  claim result.size == timetable.size
  claim every at, entry in result {
    entry
      == if at == request {
        slot
      } else if displaced.any(each => each == at) {
        none
      } else {
        timetable[at]
      }
  }

  range_list(0, timetable.size).map(at => {
    if at == request {
      some(slot)
    } else if displaced.any(each => each == at) {
      none
    } else {
      timetable[at]
    }
  })
}

// True if each of these requests is booked, and is only listed once.
pub spec fn are_booked(timetable: [Slot?], requests: [Size]) -> Bool {
  every later, request in requests {
    timetable.get(request) is some(some(_)) and every at in 0..later { requests[at] != request }
  }
}

pub spec fn is_move(
  evening: Evening,
  timetable: [Slot?],
  request: Int,
  slot: Slot,
  displaced: [Size],
) -> Bool {
  are_booked(timetable, displaced)
    and rules.is_sound(evening, moved(timetable, request, slot, displaced))
}

// Returns none if it would take a meeting that isn't spare.
pub fn in_the_way(
  evening: Evening,
  promises: Promises,
  spare: Spare,
  board: Board,
  request: Size,
  slot: Slot,
) -> List<Size>? {
  proved require can_ask(evening, promises, board, request, slot)
  claim if result is some(displaced) {
    is_move(evening, board.timetable, request, slot, displaced)
      and every other in displaced { spare.covers(promises, other) }
  }

  claim result is not none
    or has_no_way_in(evening, promises, spare, board.timetable, request, slot)

  holder = stop_at(board.teacher_of(request), slot)
  if holder is some(stop) and not spare.has(promises, stop.request) { return none }
  family = board.meetings[request].family
  guest = Stop { request, slot }
  own = try clearing(evening, promises, spare, board, request, slot, family, guest)
  neighbor = if holder is some(stop) { board.meetings[stop.request].family } else { family }
  theirs = if neighbor == family {
    List<Size>()
  } else {
    try clearing(evening, promises, spare, board, request, slot, neighbor, none)
  }

  spec first = own
  spec second = theirs
  displaced = own + theirs
  spec after = moved(board.timetable, request, slot, displaced)

  proof same_walks(evening, moved(board.timetable, request, slot, first), after, family)
  proof if neighbor != family {
    same_walks(evening, moved(board.timetable, request, slot, second), after, neighbor)
  }

  proof others_can_walk(evening, board.timetable, after, family, neighbor)
  proof nobody_is_doubled(evening, board.timetable, after, request, slot)
  displaced
}

// Returns the meetings that one family has to give up for the request to have the slot. `guest` is
// that request if the family is its own. If not, the family is just left with an empty slot. Even
// that can cost it others, since the meeting there may have broken up a long walk.
fn clearing(
  evening: Evening,
  promises: Promises,
  spare: Spare,
  board: Board,
  request: Size,
  slot: Slot,
  family: Size,
  guest: Stop?,
) -> List<Size>? {
  proved require can_ask(evening, promises, board, request, slot),
    is_guest_of(evening, board, family, slot, guest)
  proved require if guest is some(stop) {
    stop.request == request
  } else {
    not is_in(evening, request, family)
      and has_bit(board.families[family].taken, slot)
      and rules.same_teacher(evening, request, board.families[family].requests[slot])
  }

  claim if result is some(displaced) {
    are_booked(board.timetable, displaced)
      and (every other in displaced {
        is_in(evening, other, family) and spare.covers(promises, other)
      })
      and (every at, entry in board.timetable {
        if entry == slot and is_in(evening, at, family) { displaced.any(each => each == at) }
      })
      and can_walk(evening, moved(board.timetable, request, slot, displaced), family)
  }

  claim result is not none
    or has_no_way_in(evening, promises, spare, board.timetable, request, slot)

  diary = board.families[family]
  loose = loose_slots(promises, spare, diary)
  ends = passage(evening, diary, loose, slot, guest) else {
    proof no_way_past(evening, promises, spare, board, request, slot, family, loose, guest)
    return none
  }

  displaced = between(board, family, ends)
  spec after = moved(board.timetable, request, slot, displaced)
  proof passage_can_be_walked(
    evening, board, after, family, loose, slot, guest, ends.last, ends.next,
  )
  displaced
}

fn Spare.has(self, promises: Promises, request: Size) -> Bool {
  proved require request < promises.kept.size == promises.has_lost.size
  claim result == @covers(promises, request)

  match self {
    :unsent => promises.kept[request] is none and not promises.has_lost[request]
    :just(one) => request == one
  }
}

spec fn has_requests_below(diary: Diary, count: Int) -> Bool {
  every slot in 0..64 {
    if has_bit(diary.taken, slot) { diary.requests[slot] < count }
  }
}

fn loose_slots(promises: Promises, spare: Spare, family: Diary) -> Slots {
  proved require has_requests_below(family, promises.kept.size),
    promises.kept.size == promises.has_lost.size
  claim are_loose(promises, spare, family, result)

  var loose: Slots = 0, left = family.taken
  while left != 0 {
    invariant masks.is_within(left, family.taken)
    invariant every slot in 0..64 {
      has_bit(loose, slot)
        == (has_bit(family.taken, slot)
          and not has_bit(left, slot)
          and spare.covers(promises, family.requests[slot]))
    }

    slot = masks.take_earliest(edit left)
    if spare.has(promises, family.requests[slot]) { loose |= only(slot) }
  }

  loose
}

// Works outward from the slot, past loose meetings, to two that the family has time to go between.
fn passage(evening: Evening, family: Diary, loose: Slots, slot: Slot, guest: Stop?) -> Ends? {
  proved require has_requests_below(family, evening.requests.size)
  proved require is_known(evening, guest)
  claim if result is some(ends) {
    -1 <= ends.last < slot < ends.next <= 64
      and is_passage(evening, family, loose, guest, ends.last, ends.next)
  } else {
    has_no_passage(evening, family, loose, slot, guest)
  }

  if is_fixed(family, loose, slot) { return none }
  for last in reverse -1..slot {
    invariant every between in last + 1..=slot { not is_fixed(family, loose, between) }
    invariant last < 0 or not is_fixed(family, loose, last)
    invariant every done in last..slot {
      every next in slot + 1..=64 { not is_passage(evening, family, loose, guest, done, next) }
    }

    origin = stop_at(family, last)
    if origin is none and last >= 0 { continue }
    for next in slot + 1..max_slots + 1 {
      invariant every done in slot + 1..next {
        not is_passage(evening, family, loose, guest, last, done)
      }

      destination = stop_at(family, next)
      if destination is none and next < max_slots { continue }
      if can_pass(evening, origin, guest, destination) { return Ends { last, next } }
      if is_fixed(family, loose, next) { break }
    }

    if is_fixed(family, loose, last) { break }
  }

  none
}

fn is_fixed(family: Diary, loose: Slots, slot: Int) -> Bool {
  claim result == (0 <= slot < 64 and has_bit(family.taken, slot) and not has_bit(loose, slot))

  Slot.of(slot) is some(at) and family.taken & ~loose & only(at) != 0
}

fn stop_at(diary: Diary, slot: Int) -> Stop? {
  claim result == stop_in(diary, slot)

  at = try Slot.of(slot)
  if diary.taken & only(at) == 0 { none } else { Stop { request: diary.requests[at], slot: at } }
}

fn between(board: Board, family: Size, ends: Ends) -> List<Size> {
  proved require family < board.families.size, -1 <= ends.last < ends.next <= 64
  claim is_between(board, family, ends.last, ends.next, result)

  var found = List<Size>()
  for slot in ends.last + 1..ends.next {
    if stop_at(board.families[family], slot) is some(stop) { found.push(stop.request) }
  }

  found
}

// True if a family has time to go through these stops in turn.
fn can_pass(evening: Evening, origin: Stop?, guest: Stop?, destination: Stop?) -> Bool {
  proved require is_known(evening, origin), is_known(evening, guest), is_known(evening, destination)

  if guest is none { return has_time(evening, origin, destination) }
  has_time(evening, origin, guest) and has_time(evening, guest, destination)
}

// It takes no time to arrive for a first meeting, or to leave after a last.
fn has_time(evening: Evening, origin: Stop?, destination: Stop?) -> Bool {
  proved require is_known(evening, origin), is_known(evening, destination)
  claim result == is_in_time(evening, origin, destination)

  (some(first), some(second)) = (origin, destination) else return true
  spare = (second.slot - first.slot) * evening.grid.slot_minutes - evening.grid.meeting_minutes
  spare >= evening.walk(
    evening.requests[first.request].teacher,
    evening.requests[second.request].teacher,
  )
}
