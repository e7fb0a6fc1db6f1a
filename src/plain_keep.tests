// Keeping, as the ticket words it. It goes through the evening a slot at a time, and matches names.
import ./evening { Evening, Slot }
import ./plain
import ./sent { Row }

pub fn is_for(evening: Evening, row: Row, request: Int) -> Bool {
  row.family == evening.families[evening.requests[request].family].name
    and row.teacher == evening.teachers[evening.requests[request].teacher].name
}

// Says whether each row keeps its start.
pub fn kept_rows(evening: Evening, rows: [Row]) -> List<Bool> {
  grid = evening.grid
  var is_kept = List.filled(rows.size, false)
  var timetable = List<Slot?>.filled(evening.requests.size, none)
  for slot in 0..grid.slot_count {
    for at, row in rows {
      if row.time.start != grid.start + slot * grid.slot_minutes { continue }
      for request in 0..timetable.size {
        if is_for(evening, row, request)
            and timetable[request] is none
            and plain.can_follow(evening, timetable, request, slot) {
          timetable[request] = slot
          is_kept[at] = true
          break
        }
      }
    }
  }

  is_kept
}
