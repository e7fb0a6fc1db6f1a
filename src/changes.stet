// Works out whom the office has to tell, by comparing a timetable with the times that were sent.
import ./evening { Evening, Request, Slot }
import ./keep { Decision }
import ./times { Period }

// When and where a meeting is.
pub data Place { time: Period, building: Text }

pub data Change { family: Text, teacher: Text, was: Place?, now: Place? }

// Those with a sent time come first, in the table's order, and then the new ones in request order.
pub fn list(evening: Evening, decision: Decision, timetable: [Slot?]) -> List<Change> {
  var found = List<Change>(), was_sent = List.filled(timetable.size, false)
  for at, successor in successors(evening, decision, timetable) {
    row = decision.rows[at]
    was = Place { time: row.time, building: row.building }
    var now: Place? = none
    if successor is some(request) {
      was_sent[request] = true
      now = place_of(evening, timetable, request)
    }

    if now != was {
      found.push(Change { family: row.family, teacher: row.teacher, was, now })
    }
  }

  for request, people in evening.requests {
    if was_sent[request] { continue }
    now = place_of(evening, timetable, request) else continue
    family = evening.families[people.family].name
    found.push(Change { family, teacher: evening.teachers[people.teacher].name, was: none, now })
  }

  found
}

// Returns the booked request that each row has become. Apart from those that are kept, two people's
// old and new times pair off earliest first.
fn successors(evening: Evening, decision: Decision, timetable: [Slot?]) -> List<Size?> {
  var rebooked = Map<Request, List<Size>>()
  for request, people in evening.requests {
    if timetable[request] is not none and decision.promises.kept[request] is none {
      rebooked.get_or_insert(people, []).push(request)
    }
  }

  var found = decision.keepers
  for at in keep.by_start(decision.rows) {
    if found[at] is not none { continue }
    people = decision.rows[at].people else continue
    edit requests = rebooked.get(people) else continue
    earliest = requests.find_min_by(request => timetable[request] else never) else continue
    found[at] = requests.remove(earliest)
  }

  found
}

fn place_of(evening: Evening, timetable: [Slot?], request: Size) -> Place? {
  slot = try timetable[request]
  building = evening.teachers[evening.requests[request].teacher].building
  Place { time: evening.grid.meeting(slot), building: evening.buildings[building] }
}
