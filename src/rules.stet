// The rules that a timetable has to keep, and a check that's proved to enforce them. It works in
// minutes and uses no masks, so that it doesn't share the search's mistakes.
//
// A timetable is a list with an entry for each request: its slot, or none if it's unplaced.
import ./evening { Evening, Grid, Request, Side, Slot }
import ./times { Period }

// True if the timetable keeps all of the rules.
pub spec fn is_timetable(evening: Evening, timetable: [Slot?]) -> Bool {
  timetable.size == evening.requests.size
    and everyone_can_come(evening, timetable)
    and nobody_is_booked_twice(evening, timetable)
    and every_walk_has_time(evening, timetable)
    and nothing_more_fits(evening, timetable)
}

// True if the bookings keep the rules, though there may be room for more.
pub spec fn is_sound(evening: Evening, timetable: [Slot?]) -> Bool {
  timetable.size == evening.requests.size
    and everyone_can_come(evening, timetable)
    and nobody_is_booked_twice(evening, timetable)
    and every_walk_has_time(evening, timetable)
}

// True if each of the first timetable's bookings is in the second, in the same slot.
pub spec fn is_part_of(bookings: [Slot?], timetable: [Slot?]) -> Bool {
  bookings.size == timetable.size and every request in 0..bookings.size {
    bookings[request] is none or timetable[request] == bookings[request]
  }
}

// Nobody is booked outside the evening, or when they can't come.
pub spec fn everyone_can_come(evening: Evening, timetable: [Slot?]) -> Bool {
  every request in 0..timetable.size {
    if timetable[request] is some(slot) { suits_both(evening, request, slot) }
  }
}

// No teacher or family is in two meetings at the same minute.
pub spec fn nobody_is_booked_twice(evening: Evening, timetable: [Slot?]) -> Bool {
  every a in 0..timetable.size {
    every b in 0..timetable.size {
      if a != b
          and shares_someone(evening, a, b)
          and timetable[a] is some(first)
          and timetable[b] is some(second) {
        ends(evening.grid, first) <= begins(evening.grid, second)
          or ends(evening.grid, second) <= begins(evening.grid, first)
      }
    }
  }
}

// A family has time to get from each meeting to its next one.
pub spec fn every_walk_has_time(evening: Evening, timetable: [Slot?]) -> Bool {
  every a in 0..timetable.size {
    every b in 0..timetable.size {
      if same_family(evening, a, b)
          and timetable[a] is some(first)
          and timetable[b] is some(second) {
        not is_rushed(evening, timetable, a, first, b, second)
      }
    }
  }
}

// No unplaced request has a legal slot.
pub spec fn nothing_more_fits(evening: Evening, timetable: [Slot?]) -> Bool {
  every request in 0..timetable.size {
    if timetable[request] is none {
      every slot in 0..evening.grid.slot_count { not is_legal(evening, timetable, request, slot) }
    }
  }
}

// A family that only asks for one teacher is only turned away if that teacher is busy whenever both
// can come. This doesn't use `walk`, so it doesn't share a mistake there.
pub spec fn staying_put_costs_no_meeting(evening: Evening, timetable: [Slot?]) -> Bool {
  every request in 0..timetable.size {
    if timetable[request] is none and sees_one_teacher(evening, request) {
      every slot in 0..evening.grid.slot_count {
        not suits_both(evening, request, slot) or any other in 0..timetable.size {
          same_teacher(evening, request, other) and timetable[other] == slot
        }
      }
    }
  }
}

spec fn sees_one_teacher(evening: Evening, request: Int) -> Bool {
  every other in 0..evening.requests.size {
    if same_family(evening, request, other) { same_teacher(evening, request, other) }
  }
}

// True if the request can have this slot while all the others stay where they are.
pub spec fn is_legal(evening: Evening, timetable: [Slot?], request: Int, slot: Int) -> Bool {
  suits_both(evening, request, slot) and every other in 0..timetable.size {
    if other != request and timetable[other] is some(taken) {
      not (shares_someone(evening, request, other) and taken == slot)
        and if same_family(evening, request, other) {
          not is_rushed(evening, timetable, request, slot, other, taken)
            and not is_rushed(evening, timetable, other, taken, request, slot)
        }
    }
  }
}

// True if the family would go straight from a, in slot first, to b, and get there late.
pub spec fn is_rushed(
  evening: Evening,
  timetable: [Slot?],
  a: Int,
  first: Int,
  b: Int,
  second: Int,
) -> Bool {
  first < second
    and ends(evening.grid, first) + walk(evening, a, b) > begins(evening.grid, second)
    and every other in 0..timetable.size {
      not (same_family(evening, a, other)
        and timetable[other] is some(slot)
        and first < slot < second)
    }
}

pub spec fn suits_both(evening: Evening, request: Int, slot: Int) -> Bool {
  is_request(evening, request)
    and slot < evening.grid.slot_count
    and covers(evening.teachers[evening.requests[request].teacher].available, evening.grid, slot)
    and covers(evening.families[evening.requests[request].family].available, evening.grid, slot)
}

pub spec fn covers(available: [Period], grid: Grid, slot: Int) -> Bool {
  any period in available {
    period.start <= begins(grid, slot) and ends(grid, slot) <= period.end
  }
}

pub spec fn begins(grid: Grid, slot: Int) -> Int { grid.start + slot * grid.slot_minutes }

pub spec fn ends(grid: Grid, slot: Int) -> Int { begins(grid, slot) + grid.meeting_minutes }

// A family that stays with one teacher doesn't walk.
pub spec fn walk(evening: Evening, a: Int, b: Int) -> Int {
  if not is_request(evening, a) or not is_request(evening, b) { return 0 }
  if same_teacher(evening, a, b) { return 0 }
  origin = evening.teachers[evening.requests[a].teacher].building
  evening.walks[origin][evening.teachers[evening.requests[b].teacher].building]
}

// How many meetings the request's family has.
pub spec fn meeting_count(evening: Evening, timetable: [Slot?], request: Int) -> Int {
  range_list(0, timetable.size)
    .count(other => same_family(evening, request, other) and timetable[other] is not none)
}

pub spec fn shares_someone(evening: Evening, a: Int, b: Int) -> Bool {
  same_family(evening, a, b) or same_teacher(evening, a, b)
}

pub spec fn same_family(evening: Evening, a: Int, b: Int) -> Bool {
  is_request(evening, a)
    and is_request(evening, b)
    and evening.requests[a].family == evening.requests[b].family
}

pub spec fn same_teacher(evening: Evening, a: Int, b: Int) -> Bool {
  is_request(evening, a)
    and is_request(evening, b)
    and evening.requests[a].teacher == evening.requests[b].teacher
}

spec fn is_request(evening: Evening, request: Int) -> Bool { 0 <= request < evening.requests.size }

pub fn are_kept(evening: Evening, timetable: [Slot?]) -> Bool {
  claim result == is_timetable(evening, timetable)

  if timetable.size != evening.requests.size { return false }
  by_teacher = diaries(evening.requests, :teacher, evening.teachers.size, timetable)
  by_family = diaries(evening.requests, :family, evening.families.size, timetable)
  for request, entry in timetable {
    invariant every done in 0..request { has_right_entry(evening, timetable, done) }

    teacher = by_teacher[evening.requests[request].teacher]
    family = by_family[evening.requests[request].family]
    if entry is some(slot) {
      if not fits(evening, timetable, teacher, family, Booking { request, slot }) { return false }
    } else {
      for slot in 0..evening.grid.slot_count {
        invariant every done in 0..slot { not is_legal(evening, timetable, request, done) }

        if fits(evening, timetable, teacher, family, Booking { request, slot }) { return false }
      }
    }
  }

  true
}

// True if the request has a legal slot, or is unplaced and couldn't have one.
spec fn has_right_entry(evening: Evening, timetable: [Slot?], request: Int) -> Bool {
  if timetable.get(request) is some(some(slot)) {
    return is_legal(evening, timetable, request, slot)
  }

  every slot in 0..evening.grid.slot_count { not is_legal(evening, timetable, request, slot) }
}

data Booking { request: Size, slot: Slot }

pub fn person(request: Request, side: Side) -> Size {
  match side {
    :teacher => request.teacher
    :family => request.family
  }
}

// True if the diary has all of this person's bookings, and nothing else.
spec fn is_diary(
  diary: [Booking],
  requests: [Request],
  side: Side,
  owner: Int,
  timetable: [Slot?],
) -> Bool {
  requests.size >= timetable.size
    and (every booking in diary {
      booking.request < timetable.size
        and person(requests[booking.request], side) == owner
        and timetable[booking.request] == some(booking.slot)
    })
    and every request in 0..timetable.size {
      if person(requests[request], side) == owner and timetable[request] is not none {
        any booking in diary { booking.request == request }
      }
    }
}

// Lists each person's bookings, so that a request needn't be compared with all of the others.
fn diaries(
  requests: [Request],
  side: Side,
  people: Size,
  timetable: [Slot?],
) -> List<List<Booking>> {
  require requests.size == timetable.size
  proved require every request in requests { person(request, side) < people }
  claim result.size == people
  claim every owner in 0..people { is_diary(result[owner], requests, side, owner, timetable) }

  var lists = List.filled(people, List<Booking>())
  for request, entry in timetable {
    if entry is some(slot) {
      lists[person(requests[request], side)].push(Booking { request, slot })
    }
  }

  lists
}

// Tests a booking against the diaries of its teacher and its family.
fn fits(
  evening: Evening,
  timetable: [Slot?],
  teacher: [Booking],
  family: [Booking],
  booking: Booking,
) -> Bool {
  require booking.request < timetable.size, timetable.size == evening.requests.size
  proved require is_diary(
    teacher,
    evening.requests,
    :teacher,
    evening.requests[booking.request].teacher,
    timetable,
  )
  proved require is_diary(
    family,
    evening.requests,
    :family,
    evening.requests[booking.request].family,
    timetable,
  )
  claim result == is_legal(evening, timetable, booking.request, booking.slot)

  can_both_come(evening, booking)
    and not is_taken(teacher, booking)
    and not is_taken(family, booking)
    and family.all(
      other => other.request == booking.request
        or not (is_late(evening, family, booking, other)
          or is_late(evening, family, other, booking))
    )
}

fn can_both_come(evening: Evening, booking: Booking) -> Bool {
  proved require booking.request < evening.requests.size
  claim result == suits_both(evening, booking.request, booking.slot)

  if booking.slot >= evening.grid.slot_count { return false }
  request = evening.requests[booking.request]
  meeting = evening.grid.meeting(booking.slot)
  lies_in_a_period(meeting, evening.teachers[request.teacher].available)
    and lies_in_a_period(meeting, evening.families[request.family].available)
}

fn lies_in_a_period(meeting: Period, available: [Period]) -> Bool {
  available.any(period => period.start <= meeting.start and meeting.end <= period.end)
}

fn is_taken(diary: [Booking], booking: Booking) -> Bool {
  diary.any(other => other.slot == booking.slot and other.request != booking.request)
}

fn is_late(evening: Evening, family: [Booking], first: Booking, second: Booking) -> Bool {
  proved require first.request < evening.requests.size, second.request < evening.requests.size

  origin = evening.requests[first.request].teacher
  destination = evening.requests[second.request].teacher
  spare = (second.slot - first.slot) * evening.grid.slot_minutes - evening.grid.meeting_minutes
  first.slot < second.slot
    and spare < evening.walk(origin, destination)
    and not family.any(other => first.slot < other.slot < second.slot)
}
