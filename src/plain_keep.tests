// Keeping as it's plainly written. It goes through the evening a slot at a time, and matches names.
import ./changes { Change, Place }
import ./evening { Evening, Slot }
import ./plain
import ./sent { Row }
import ./times { Period }

pub fn is_for(evening: Evening, row: Row, request: Int) -> Bool {
  row.family == evening.families[evening.requests[request].family].name
    and row.teacher == evening.teachers[evening.requests[request].teacher].name
}

// Says whether each row keeps its start.
pub fn kept_rows(evening: Evening, rows: [Row]) -> List<Bool> {
  grid = evening.grid
  var is_kept = List.filled(rows.size, false)
  var timetable = List<Slot?>.filled(evening.requests.size, none)
  for slot in 0..grid.slot_count {
    for at, row in rows {
      if row.time.start != grid.start + slot * grid.slot_minutes { continue }
      for request in 0..timetable.size {
        if is_for(evening, row, request)
            and timetable[request] is none
            and plain.can_follow(evening, timetable, request, slot) {
          timetable[request] = slot
          is_kept[at] = true
          break
        }
      }
    }
  }

  is_kept
}

pub fn changes_from(evening: Evening, rows: [Row], timetable: [Slot?]) -> List<Change> {
  places = List.filled_by(timetable.size, request => place(evening, timetable, request))
  is_kept = kept_rows(evening, rows)
  var now = List<Place?>.filled(rows.size, none), unpaired = copy places

  // The kept rows go first, and the others by time. Each takes the earliest meeting that it can.
  order =
    List.filled_by(rows.size, at => at).sorted_by(at => (not is_kept[at], rows[at].time.start))
  for at in order {
    var best: (Int, Int)? = none
    for request, entry in unpaired {
      start = entry?.time.start else continue
      if is_for(evening, rows[at], request)
          and (start == rows[at].time.start or not is_kept[at])
          and (best is not some((earliest, _)) or start < earliest) {
        best = (start, request)
      }
    }

    if best is some((_, request)) { now[at] = unpaired[request].take() }
  }

  var found = List<Change>()
  for at, row in rows {
    was = Place { time: row.time, building: row.building }
    found.push(Change { family: row.family, teacher: row.teacher, was, now: now[at] })
  }

  for at, request in evening.requests {
    family = evening.families[request.family].name
    teacher = evening.teachers[request.teacher].name
    found.push(Change { family, teacher, was: none, now: unpaired[at] })
  }

  found.filter(change => change.was != change.now)
}

fn place(evening: Evening, timetable: [Slot?], request: Int) -> Place? {
  start = evening.grid.start + (try timetable[request]) * evening.grid.slot_minutes
  Place {
    time: Period { start, end: start + evening.grid.meeting_minutes },
    building: evening.buildings[evening.teachers[evening.requests[request].teacher].building],
  }
}
