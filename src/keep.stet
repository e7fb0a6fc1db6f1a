// Decides which of the sent times still stand.
import ./board { Board }
import ./evening { Evening, Grid, Request, Slot }
import ./masks
import ./schedule { Promises }
import ./sent { Row }
import ./times { Minutes }

// `keepers` has an entry for each row: the request that keeps its start, if any does.
pub data Decision { rows: List<Row>, keepers: List<Size?>, promises: Promises }

pub fn decide(evening: Evening, take rows: List<Row>) -> Decision {
  claim result.promises.are_for(evening)

  var asked = Map<Request, List<Size>>()
  for request, people in evening.requests { asked.get_or_insert(people, []).push(request) }

  var board = Board.new(evening), keepers = List<Size?>.filled(rows.size, none)
  var losses = Map<Request, Int>()
  for at in by_start(rows) {
    row = rows[at]
    people = row.people else continue
    requests = asked.get(people) else continue
    request = free_request(board, requests, row.position) else continue

    // No kept meeting starts later, so the only walk that this tests is the one from the last.
    if slot_at(evening.grid, row.time.start) is some(slot)
        and board.legal_slots(request) & masks.only(slot) != 0 {
      board.book(request, slot)
      keepers[at] = request
    } else {
      losses.increment(people)
    }
  }

  has_lost = share_out(evening.requests, board.timetable, losses)
  Decision { rows, keepers, promises: Promises { kept: board.timetable, has_lost } }
}

// Returns the rows' positions by start time, and then in the table's order.
pub fn by_start(rows: [Row]) -> List<Size> {
  List.filled_by(rows.size, at => Size(at)).sorted_by(at => rows[at].time.start)
}

// A repeated request prefers the row in its own position, so that an unchanged table comes back
// with every time in the same row.
fn free_request(board: Board, requests: [Size], position: Size) -> Size? {
  own = requests.partition_point(request => request < position)
  if requests.get(own) == position and board.timetable[position] is none { return position }
  requests.first_where(request => board.timetable[request] is none)
}

fn slot_at(grid: Grid, start: Minutes) -> Slot? {
  offset = start - grid.start
  slot = offset / grid.slot_minutes
  if offset >= 0 and offset % grid.slot_minutes == 0 and slot < grid.slot_count {
    slot
  } else {
    none
  }
}

// Gives each lost time to one of its people's requests that has no kept time, while there are any.
fn share_out(requests: [Request], kept: [Slot?], take losses: Map<Request, Int>) -> List<Bool> {
  proved require kept.size == requests.size
  claim result.size == requests.size

  var has_lost = List.filled(requests.size, false)
  for request, people in requests {
    edit left = losses.get(people) else continue
    if kept[request] is none and left > 0 {
      has_lost[request] = true
      left -= 1
    }
  }

  has_lost
}
