// Slow and obvious versions of the search, for the tests to compare it with. They work in minutes.
import random
import ./board { Board, Diary }
import ./evening { Evening, Slot }
import ./masks { Slots }
import ./promises { Promises }

// The minutes that it takes to get from one teacher to another.
pub fn walk(evening: Evening, origin: Int, destination: Int) -> Int {
  if origin == destination { return 0 }
  evening.walks[evening.teachers[origin].building][evening.teachers[destination].building]
}

// Lists the booked requests that keep this one out of the slot.
pub fn blockers(evening: Evening, timetable: [Slot?], request: Int, slot: Int) -> List<Int> {
  grid = evening.grid
  own = evening.requests[request]
  var found = List<Int>()
  for at, other in evening.requests {
    taken = timetable[at] else continue
    (first, second) = if taken < slot { (other, own) } else { (own, other) }
    needed = grid.meeting_minutes + walk(evening, first.teacher, second.teacher)
    is_too_close = (slot - taken).abs() * grid.slot_minutes < needed
    if (other.teacher == own.teacher and taken == slot)
        or (other.family == own.family and is_too_close) {
      found.push(at)
    }
  }

  found
}

pub fn can_come(evening: Evening, request: Int, slot: Int) -> Bool {
  start = evening.grid.start + slot * evening.grid.slot_minutes
  end = start + evening.grid.meeting_minutes
  teacher = evening.teachers[evening.requests[request].teacher]
  family = evening.families[evening.requests[request].family]
  teacher.available.any(period => period.start <= start and end <= period.end)
    and family.available.any(period => period.start <= start and end <= period.end)
}

// True if the request can have a slot that's no earlier than any booking's.
pub fn can_follow(evening: Evening, timetable: [Slot?], request: Int, slot: Int) -> Bool {
  own = evening.requests[request]
  var last_slot = -1, last_teacher = 0
  for at, other in evening.requests {
    taken = timetable[at] else continue
    if taken == slot and (other.teacher == own.teacher or other.family == own.family) {
      return false
    }

    if other.family == own.family and taken > last_slot {
      (last_slot, last_teacher) = (taken, other.teacher)
    }
  }

  spare = (slot - last_slot) * evening.grid.slot_minutes - evening.grid.meeting_minutes
  can_come(evening, request, slot)
    and (last_slot < 0 or spare >= walk(evening, last_teacher, own.teacher))
}

// True if the bookings keep the rules, though there may be room for more.
pub fn is_sound(evening: Evening, timetable: [Slot?]) -> Bool {
  var so_far = List<Slot?>.filled(timetable.size, none)
  for slot in 0..evening.grid.slot_count {
    for request, entry in timetable {
      if entry != slot { continue }
      if not can_follow(evening, so_far, request, slot) { return false }
      so_far[request] = slot
    }
  }

  true
}

// True if a request that lost its time could be booked by giving up only meetings that had none.
pub fn keeps_out_a_lost_time(evening: Evening, promises: Promises, timetable: [Slot?]) -> Bool {
  spare = List
    .filled_by(timetable.size, at => at)
    .filter(at => timetable[at] != promises.kept[at] and not promises.has_lost[at])
  for request, entry in timetable {
    if entry is not none or not promises.has_lost[request] { continue }
    for slot in 0..evening.grid.slot_count {
      if can_come(evening, request, slot) and has_way_in(evening, timetable, request, slot, spare) {
        return true
      }
    }
  }

  false
}

// True if the request could have the slot, once some of the spare requests were unbooked.
fn has_way_in(
  evening: Evening,
  timetable: [Slot?],
  request: Int,
  slot: Slot,
  spare: [Int],
) -> Bool {
  var tried = copy timetable
  tried[request] = slot
  for choice in 0..1 << spare.size {
    for at, other in spare {
      tried[other] = if (choice >> at) & 1 == 1 { none } else { timetable[other] }
    }

    if is_sound(evening, tried) { return true }
  }

  false
}

// True if an unplaced request could replace one that has less right to the slot. Leaving that slot
// aside, the family with fewer meetings has more right, and then the earlier request.
pub fn loses_a_slot_unfairly(evening: Evening, promises: Promises, timetable: [Slot?]) -> Bool {
  for other, slot in timetable {
    if slot is none or promises.kept[other] is not none { continue }
    var rest = copy timetable, counts = List.filled(evening.families.size, 0)
    rest[other] = none
    for at, entry in rest {
      counts[evening.requests[at].family] += Int(entry is not none)
    }

    holder = evening.requests[other]
    for request, own in evening.requests {
      if timetable[request] is not none or own.teacher != holder.teacher { continue }
      if (not promises.has_lost[request], counts[own.family], request)
          < (not promises.has_lost[other], counts[holder.family], other) {
        var tried = copy rest
        tried[request] = slot
        if is_sound(evening, tried) { return true }
      }
    }
  }

  false
}

// Lists every timetable without a clash, including those that leave requests out.
pub fn all_timetables(evening: Evening) -> List<List<Slot?>> {
  var found: List<List<Slot?>> = [List<Slot?>.filled(evening.requests.size, none)]
  for request in 0..evening.requests.size {
    for at in 0..found.size {
      for slot in 0..evening.grid.slot_count {
        if can_come(evening, request, slot)
            and blockers(evening, found[at], request, slot).is_empty() {
          var next = found[at]
          next[request] = slot
          found.push(next)
        }
      }
    }
  }

  found
}

// Picks one of the slots, each as likely as the others.
pub fn any_of(slots: Slots, edit rng: random.Rng) -> Slot {
  var left = slots
  for _ in 0..rng.below(slots.count_ones()) { left &= left - 1 }
  masks.earliest(left)
}

// True if the diaries hold just what the timetable says.
pub fn is_consistent(board: Board) -> Bool {
  if board.timetable.size != board.meetings.size { return false }
  for request, meeting in board.meetings {
    if meeting.teacher >= board.teachers.size or meeting.family >= board.families.size {
      return false
    }

    slot = board.timetable[request] else continue
    if not has(board.teacher_of(request), request, slot) { return false }
    if not has(board.family_of(request), request, slot) { return false }
  }

  board.teachers.sum(diary => diary.taken.count_ones()) == board.booked_count()
    and board.families.sum(diary => diary.taken.count_ones()) == board.booked_count()
}

fn has(diary: Diary, request: Size, slot: Slot) -> Bool {
  diary.taken & masks.only(slot) != 0 and diary.requests[slot] == request
}
