// Says which request a sent row is for, when a family has asked for one teacher more than once, as
// for twins. An unchanged table has to come back with every time in the same row. So each row is
// given a position among the requests as it's read, and prefers the request there when it's kept.
import ./board { Board }
import ./evening { Request }

// One of the table's rows. It has no people if either of them is gone.
pub data Entry { people: Request?, is_unplaced: Bool, is_repeat: Bool }

// Gives each row's position, or none for a repeat that doesn't count.
pub fn positions(entries: [Entry], requests: [Request]) -> List<Size?> {
  claim result.size == entries.size

  positions_as_saved(entries, requests) else positions_as_edited(entries, requests)
}

// Returns none unless the table has just one row for each request, in order. Twins that are both
// unplaced are saved as the same row, so here such a repeat counts.
fn positions_as_saved(entries: [Entry], requests: [Request]) -> List<Size?>? {
  claim if result is some(found) { found.size == entries.size }

  var found = List<Size?>(), position: Size = 0
  for entry in entries {
    if entry.is_repeat and not entry.is_unplaced {
      found.push(none)
    } else if requests.get(position) is some(request) and entry.people == request {
      found.push(position)
      position += 1
    } else {
      return none
    }
  }

  if position == requests.size { found } else { none }
}

// In any other table no repeat counts, so that none can shift the rows below it. That also drops
// the row of a second unplaced twin. So a row skips any requests of other people who have had an
// unplaced row, whether or not that was repeated.
fn positions_as_edited(entries: [Entry], requests: [Request]) -> List<Size?> {
  claim result.size == entries.size

  var found = List<Size?>(), were_unplaced = Set<Request>(), position: Size = 0
  for entry in entries {
    if entry.is_repeat {
      found.push(none)
      continue
    }

    while requests.get(position) is some(next)
        and next != entry.people
        and were_unplaced.has(next) {
      position += 1
    }

    found.push(position)
    position += 1
    if entry.is_unplaced and entry.people is some(people) { were_unplaced.add(people) }
  }

  found
}

// Of two people's requests, which are in order, picks the one at the row's position if that's still
// unplaced, or else the first that is.
pub fn free_request(board: Board, requests: [Size], position: Size) -> Size? {
  proved require every request in requests { request < board.timetable.size }
  claim if result is some(request) { requests.has(request) and board.is_unplaced(request) }
  claim result is not none or every request in requests { board.is_booked(request) }

  own = requests.partition_point(request => request < position)
  if requests.get(own) == position and board.timetable[position] is none { return position }
  requests.first_where(request => board.timetable[request] is none)
}
