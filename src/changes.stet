// Works out whom the office has to tell, by comparing a timetable with the times that were sent.
import ./evening { Evening, Request, Slot }
import ./keep { Decision }
import ./rules
import ./sent { Row }
import ./times { Period }

// When and where a meeting is.
pub data Place { time: Period, building: Text }

pub data Change { family: Text, teacher: Text, was: Place?, now: Place? }

// True if the request is booked at this time, with a teacher who's in this building.
spec fn is_at(evening: Evening, timetable: [Slot?], request: Int, place: Place) -> Bool {
  timetable.get(request) is some(some(slot))
    and evening.requests.get(request) is some(people)
    and place.time.start == rules.begins(evening.grid, slot)
    and place.time.end == rules.ends(evening.grid, slot)
    and place.building == evening.buildings[evening.teachers[people.teacher].building]
}

// True if the row says just what the timetable does of this request.
spec fn is_as_sent(evening: Evening, timetable: [Slot?], request: Int, row: Row) -> Bool {
  row.people == evening.requests.get(request)
    and is_at(evening, timetable, request, Place { time: row.time, building: row.building })
}

spec fn is_for(change: Change, evening: Evening, people: Request?) -> Bool {
  people is some(both)
    and evening.families.get(both.family)?.name == change.family
    and evening.teachers.get(both.teacher)?.name == change.teacher
}

spec fn withdraws(change: Change, evening: Evening, row: Row) -> Bool {
  change.was == Place { time: row.time, building: row.building }
    and (is_for(change, evening, row.people)
      or (change.family == row.family and change.teacher == row.teacher))
}

spec fn announces(change: Change, evening: Evening, timetable: [Slot?], request: Int) -> Bool {
  is_for(change, evening, evening.requests.get(request))
    and change.now is some(place)
    and is_at(evening, timetable, request, place)
}

// True if the sent time either still holds, or is listed.
spec fn is_row_told(evening: Evening, timetable: [Slot?], row: Row, found: [Change]) -> Bool {
  (any request in 0..timetable.size { is_as_sent(evening, timetable, request, row) })
    or any change in found { withdraws(change, evening, row) }
}

// True if the booking either was sent just as it is, or is listed.
spec fn is_booking_told(
  evening: Evening,
  timetable: [Slot?],
  request: Int,
  rows: [Row],
  found: [Change],
) -> Bool {
  (any row in rows { is_as_sent(evening, timetable, request, row) })
    or any change in found { announces(change, evening, timetable, request) }
}

// Those with a sent time come first, in the table's order, and then the new ones in request order.
pub fn list(evening: Evening, decision: Decision, timetable: [Slot?]) -> List<Change> {
  proved require rules.is_timetable(evening, timetable)
  proved require keep.are_keepers(evening, decision.rows, decision.keepers, decision.promises.kept)

  // Nobody is left with a time that's wrong, or without one that's right, or told for nothing.
  claim every row in decision.rows { is_row_told(evening, timetable, row, result) }
  claim every request, entry in timetable {
    entry is none or is_booking_told(evening, timetable, request, decision.rows, result)
  }

  claim every change in result { change.was != change.now }

  var found = List<Change>(), was_sent = List.filled(timetable.size, false)
  for at, successor in successors(evening, decision, timetable) {
    // Each row so far has been dealt with, and so has the booking that it became.
    invariant every done in 0..at { is_row_told(evening, timetable, decision.rows[done], found) }
    invariant was_sent.size == timetable.size and every request, entry in timetable {
      if entry is not none and was_sent[request] {
        is_booking_told(evening, timetable, request, decision.rows, found)
      }
    }

    row = decision.rows[at]
    was = Place { time: row.time, building: row.building }
    if successor is some(request) {
      was_sent[request] = true
      now = place_of(evening, timetable, request)
      if now != was { found.push(change_for(evening, request, was, now)) }
    } else {
      found.push(Change { family: row.family, teacher: row.teacher, was, now: none })
    }
  }

  for request, entry in timetable {
    if entry is not none and not was_sent[request] {
      found.push(change_for(evening, request, none, place_of(evening, timetable, request)))
    }
  }

  found
}

// Returns the booked request that each row has become. Apart from those that are kept, two people's
// old and new times pair off earliest first.
fn successors(evening: Evening, decision: Decision, timetable: [Slot?]) -> List<Size?> {
  proved require timetable.size == evening.requests.size
  proved require keep.are_keepers(evening, decision.rows, decision.keepers, decision.promises.kept)
  claim are_successors(result, decision.rows, evening.requests)

  latest_first = List
    .filled_by(timetable.size, request => Size(request))
    .filter(request => timetable[request] is not none and decision.promises.kept[request] is none)
    .sorted_by(request => -(timetable[request] else never))
  var rebooked = keep.by_people(evening.requests, latest_first)
  var found = decision.keepers
  for at in keep.by_start(decision.rows) {
    invariant keep.are_by_people(rebooked, evening.requests)

    if found[at] is not none { continue }
    people = decision.rows[at].people else continue
    edit requests = rebooked.get(people) else continue
    found[at] = requests.pop()
  }

  found
}

spec fn are_successors(found: [Size?], rows: [Row], requests: [Request]) -> Bool {
  found.size == rows.size and every at, successor in found {
    if successor is some(request) {
      request < requests.size and rows[at].people == requests[request]
    }
  }
}

fn change_for(evening: Evening, request: Size, take was: Place?, take now: Place?) -> Change {
  proved require request < evening.requests.size

  people = evening.requests[request]
  family = evening.families[people.family].name
  Change { family, teacher: evening.teachers[people.teacher].name, was, now }
}

fn place_of(evening: Evening, timetable: [Slot?], request: Size) -> Place? {
  proved require rules.is_timetable(evening, timetable), request < timetable.size
  claim if result is some(place) {
    is_at(evening, timetable, request, place)
  } else {
    timetable[request] is none
  }

  slot = try timetable[request]
  building = evening.teachers[evening.requests[request].teacher].building
  Place { time: evening.grid.meeting(slot), building: evening.buildings[building] }
}
