// Has the last word on who gets a slot, however much work the searches were allowed. They move
// meetings about, and any move can open a slot to a request that should have come first.
import ./board { Board, Diary }
import ./evening { Evening, Slot, max_slots }
import ./groups { Groups }
import ./masks { Slots, only }
import ./schedule { Promises }

// One of a family's meetings, with its slot.
data Stop { request: Size, slot: Slot }

// A slot for a request, with the meetings that would have to go.
data Move { slot: Slot, displaced: List<Size> }

// Each change can allow others, so this goes on until a sweep of every teacher changes nothing. The
// sweeps in between just follow the changes, since a chain of them can be as long as the file.
pub fn settle(evening: Evening, promises: Promises, edit board: Board) {
  count = board.meetings.size
  of_teacher = Groups.of(count, board.teachers.size, request => board.meetings[request].teacher)
  of_family = Groups.of(count, board.families.size, request => board.meetings[request].family)
  var changed = List<Size>()
  loop {
    is_whole = changed.is_empty()
    teachers = if is_whole {
      List.filled_by(board.teachers.size, teacher => Size(teacher))
    } else {
      teachers_affected(board, of_family, changed)
    }

    changed = sweep(evening, promises, edit board, of_teacher, teachers)
    if is_whole and changed.is_empty() { break }
  }
}

// Lists the teachers that these requests' families have asked for.
fn teachers_affected(board: Board, of_family: Groups, changed: [Size]) -> List<Size> {
  var families = Set<Size>(), teachers = Set<Size>()
  for request in changed {
    family = board.meetings[request].family
    if not families.add(family) { continue }
    for other in of_family.members(family) { teachers.add(board.meetings[other].teacher) }
  }

  teachers.keys()
}

// Tries each of these teachers' unplaced requests, and lists those that it booked or unbooked.
fn sweep(
  evening: Evening,
  promises: Promises,
  edit board: Board,
  of_teacher: Groups,
  teachers: [Size],
) -> List<Size> {
  var changed = List<Size>()
  for teacher in teachers {
    for request in of_teacher.members(teacher) {
      if board.timetable[request] is not none { continue }
      displaced = place(evening, promises, edit board, request) else continue
      changed.push(request)
      changed.extend(displaced)
      board.commit()
    }
  }

  changed
}

// Returns the requests that it unbooked to book this one, or none if it has no right to a slot.
fn place(evening: Evening, promises: Promises, edit board: Board, request: Size) -> List<Size>? {
  if schedule.book_if_legal(edit board, request) { return [] }
  move = try (by_first_choice(evening, promises, board, request)
    else by_rank(evening, promises, board, request))
  for other in move.displaced { _ = board.unbook(other) }
  board.book(request, move.slot)
  move.displaced
}

// If the request lost its time, finds the slot that costs the fewest meetings that had none.
fn by_first_choice(evening: Evening, promises: Promises, board: Board, request: Size) -> Move? {
  if not promises.has_lost[request] { return none }
  var best: Move? = none, left = board.meetings[request].available
  while left != 0 {
    slot = masks.take_earliest(edit left)
    displaced = in_the_way(evening, board, request, slot, other => {
      promises.kept[other] is none and not promises.has_lost[other]
    }) else continue

    if best is not some(move) or displaced.size < move.displaced.size {
      best = Move { slot, displaced }
    }
  }

  best
}

// Finds the handiest slot whose holder has less right to it, and is all that's in the way.
fn by_rank(evening: Evening, promises: Promises, board: Board, request: Size) -> Move? {
  teacher = board.teacher_of(request)
  var left = board.meetings[request].available & teacher.taken, owed: Slots = 0
  while left != 0 {
    slot = masks.take_earliest(edit left)
    holder: Size = teacher.requests[slot]
    if promises.kept[holder] is none
        and promises.has_lost[holder] == promises.has_lost[request]
        and board.outranks(request, holder)
        and in_the_way(evening, board, request, slot, other => other == holder) is not none {
      owed |= only(slot)
    }
  }

  if owed == 0 { return none }
  slot = board.handiest(request, owed)
  Move { slot, displaced: [Size(teacher.requests[slot])] }
}

// Returns the meetings that would have to go for the request to have this slot, or none if that
// would take one that may not.
inline fn in_the_way(
  evening: Evening,
  board: Board,
  request: Size,
  slot: Slot,
  may_go: fn(Size) -> Bool,
) -> List<Size>? {
  teacher = board.teacher_of(request)
  holder: Size? = if teacher.taken & only(slot) != 0 { teacher.requests[slot] } else { none }
  if holder is some(other) and not may_go(other) { return none }
  own = try clearing(evening, board.family_of(request), slot, Stop { request, slot }, may_go)
  other = holder else return own
  if board.meetings[other].family == board.meetings[request].family { return own }
  own + try clearing(evening, board.family_of(other), slot, none, may_go)
}

// Returns the meetings that a family has to give up around a slot, for that slot to hold `guest`,
// or nothing. Even an empty slot can cost others, since its meeting may have broken up a long walk.
inline fn clearing(
  evening: Evening,
  family: Diary,
  slot: Slot,
  guest: Stop?,
  may_go: fn(Size) -> Bool,
) -> List<Size>? {
  if stop_at(family, slot) is some(stop) and not may_go(stop.request) { return none }
  for last in reverse -1..slot {
    origin = stop_at(family, last)
    if origin is none and last >= 0 { continue }
    for next in slot + 1..=max_slots {
      destination = stop_at(family, next)
      if destination is none and next < max_slots { continue }
      if can_pass(evening, origin, guest, destination) { return between(family, last, next) }
      if destination is some(stop) and not may_go(stop.request) { break }
    }

    if origin is some(stop) and not may_go(stop.request) { break }
  }

  none
}

fn stop_at(family: Diary, slot: Int) -> Stop? {
  at = try Slot.of(slot)
  if family.taken & only(at) == 0 { none } else { Stop { request: family.requests[at], slot: at } }
}

fn between(family: Diary, last: Int, next: Int) -> List<Size> {
  var found = List<Size>()
  for slot in last + 1..next {
    if stop_at(family, slot) is some(stop) { found.push(stop.request) }
  }

  found
}

// True if a family has time to go through these stops in turn.
fn can_pass(evening: Evening, origin: Stop?, guest: Stop?, destination: Stop?) -> Bool {
  if guest is none { return has_time(evening, origin, destination) }
  has_time(evening, origin, guest) and has_time(evening, guest, destination)
}

// It takes no time to arrive for a first meeting, or to leave after a last.
fn has_time(evening: Evening, origin: Stop?, destination: Stop?) -> Bool {
  (some(first), some(second)) = (origin, destination) else return true
  spare = (second.slot - first.slot) * evening.grid.slot_minutes - evening.grid.meeting_minutes
  spare >= evening.walk(
    evening.requests[first.request].teacher,
    evening.requests[second.request].teacher,
  )
}
