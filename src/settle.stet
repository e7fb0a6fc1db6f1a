// Has the last word on who gets a slot, however much work the searches were allowed. They move
// meetings about, and any move can open a slot to a request that should have come first.
import ./board { Board, Diary }
import ./evening { Evening, Slot, max_slots }
import ./masks { Slots, only }
import ./schedule { Promises }

// One of a family's meetings, with its slot.
data Stop { request: Size, slot: Slot }

// Goes on until a whole sweep changes nothing, since each change can allow others.
pub fn settle(evening: Evening, promises: Promises, edit board: Board) {
  loop {
    var has_changed = false
    for request in 0..board.meetings.size {
      if board.timetable[request] is not none { continue }
      if schedule.book_if_legal(edit board, request)
          or take_by_rank(evening, promises, edit board, request)
          or (promises.has_lost[request]
            and take_first_choice(evening, promises, edit board, request)) {
        has_changed = true
      }
    }

    if not has_changed { break }
  }
}

// Books a request that lost its time in place of as few as it can of the meetings that had none.
fn take_first_choice(
  evening: Evening,
  promises: Promises,
  edit board: Board,
  request: Size,
) -> Bool {
  var best: (Slot, List<Size>)? = none, left = board.meetings[request].available
  while left != 0 {
    slot = masks.take_earliest(edit left)
    others = in_the_way(evening, board, request, slot, other => {
      promises.kept[other] is none and not promises.has_lost[other]
    }) else continue

    if best is not some((_, fewest)) or others.size < fewest.size { best = (slot, others) }
  }

  (slot, others) = best else return false
  for other in others { _ = board.unbook(other) }
  board.book(request, slot)
  board.commit()
  true
}

// Books the request in place of one of its teacher's meetings that has less right to a slot.
fn take_by_rank(evening: Evening, promises: Promises, edit board: Board, request: Size) -> Bool {
  teacher = board.teacher_of(request)
  var left = board.meetings[request].available & teacher.taken, owed: Slots = 0
  while left != 0 {
    slot = masks.take_earliest(edit left)
    holder: Size = teacher.requests[slot]
    if promises.kept[holder] is none
        and promises.has_lost[holder] == promises.has_lost[request]
        and board.outranks(request, holder)
        and in_the_way(evening, board, request, slot, other => other == holder) is not none {
      owed |= only(slot)
    }
  }

  if owed == 0 { return false }
  slot = board.handiest(request, owed)
  holder: Size = teacher.requests[slot]
  _ = board.unbook(holder)
  board.book(request, slot)
  board.commit()
  true
}

// Returns the meetings that would have to go for the request to have this slot, or none if that
// would take one that may not.
inline fn in_the_way(
  evening: Evening,
  board: Board,
  request: Size,
  slot: Slot,
  may_go: fn(Size) -> Bool,
) -> List<Size>? {
  teacher = board.teacher_of(request)
  holder: Size? = if teacher.taken & only(slot) != 0 { teacher.requests[slot] } else { none }
  if holder is some(other) and not may_go(other) { return none }
  own = try clearing(evening, board.family_of(request), slot, Stop { request, slot }, may_go)
  other = holder else return own
  if board.meetings[other].family == board.meetings[request].family { return own }
  own + try clearing(evening, board.family_of(other), slot, none, may_go)
}

// Returns the meetings that a family has to give up around a slot, for that slot to hold `guest`,
// or nothing. Even an empty slot can cost others, since its meeting may have broken up a long walk.
inline fn clearing(
  evening: Evening,
  family: Diary,
  slot: Slot,
  guest: Stop?,
  may_go: fn(Size) -> Bool,
) -> List<Size>? {
  if stop_at(family, slot) is some(stop) and not may_go(stop.request) { return none }
  for last in reverse -1..slot {
    origin = stop_at(family, last)
    if origin is none and last >= 0 { continue }
    for next in slot + 1..=max_slots {
      destination = stop_at(family, next)
      if destination is none and next < max_slots { continue }
      if can_pass(evening, origin, guest, destination) { return between(family, last, next) }
      if destination is some(stop) and not may_go(stop.request) { break }
    }

    if origin is some(stop) and not may_go(stop.request) { break }
  }

  none
}

fn stop_at(family: Diary, slot: Int) -> Stop? {
  at = try Slot.of(slot)
  if family.taken & only(at) == 0 { none } else { Stop { request: family.requests[at], slot: at } }
}

fn between(family: Diary, last: Int, next: Int) -> List<Size> {
  var found = List<Size>()
  for slot in last + 1..next {
    if stop_at(family, slot) is some(stop) { found.push(stop.request) }
  }

  found
}

// True if a family has time to go through these stops in turn.
fn can_pass(evening: Evening, origin: Stop?, guest: Stop?, destination: Stop?) -> Bool {
  if guest is none { return has_time(evening, origin, destination) }
  has_time(evening, origin, guest) and has_time(evening, guest, destination)
}

// It takes no time to arrive for a first meeting, or to leave after a last.
fn has_time(evening: Evening, origin: Stop?, destination: Stop?) -> Bool {
  (some(first), some(second)) = (origin, destination) else return true
  spare = (second.slot - first.slot) * evening.grid.slot_minutes - evening.grid.meeting_minutes
  spare >= evening.walk(
    evening.requests[first.request].teacher,
    evening.requests[second.request].teacher,
  )
}
