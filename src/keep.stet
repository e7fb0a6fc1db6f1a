// Decides which of the sent times still stand.
import ./board { Board }
import ./evening { Evening, Grid, Request, Slot }
import ./legal
import ./masks
import ./promises { Promises }
import ./rules
import ./sent { Row }
import ./spacing
import ./times { Minutes }
import ./twins

part proofs/keep

// `keepers` has an entry for each row: the request that keeps its start, if any does.
pub data Decision { rows: List<Row>, keepers: List<Size?>, promises: Promises }

// True if each row's keeper is a request of the row's own people, and begins when the row does.
pub spec fn are_keepers(evening: Evening, rows: [Row], keepers: [Size?], kept: [Slot?]) -> Bool {
  keepers.size == rows.size and kept.size == evening.requests.size and every at, keeper in keepers {
    if keeper is some(request) {
      request < kept.size
        and rows[at].people == evening.requests[request]
        and kept[request] is some(slot)
        and rules.begins(evening.grid, slot) == rows[at].time.start
    }
  }
}

// True if one of the request's people can't come then, or has a kept meeting then, or if the family
// would be late from the one before.
spec fn is_barred(evening: Evening, kept: [Slot?], request: Int, slot: Int) -> Bool {
  not rules.suits_both(evening, request, slot) or any other in 0..kept.size {
    kept[other] is some(taken)
      and ((rules.shares_someone(evening, request, other) and taken == slot)
        or (rules.same_family(evening, request, other)
          and rules.is_rushed(evening, kept, other, taken, request, slot)))
  }
}

// True if no request that's left could have a slot that starts when the row does.
spec fn cannot_be_kept(evening: Evening, kept: [Slot?], row: Row) -> Bool {
  kept.size == evening.requests.size and every request, people in evening.requests {
    every slot in 0..64 {
      if row.people == people
          and kept[request] is none
          and rules.begins(evening.grid, slot) == row.time.start {
        is_barred(evening, kept, request, slot)
      }
    }
  }
}

pub fn decide(evening: Evening, take rows: List<Row>) -> Decision {
  claim result.rows == old rows and result.promises.are_for(evening)
  claim are_keepers(evening, result.rows, result.keepers, result.promises.kept)
  claim every at, row in result.rows {
    result.keepers[at] is not none or cannot_be_kept(evening, result.promises.kept, row)
  }

  asked = by_people(evening.requests, List.filled_by(evening.requests.size, at => Size(at)))
  var board = Board.new(evening), keepers = List<Size?>.filled(rows.size, none)
  var losses = Map<Request, Int>()
  order = by_start(rows)
  for turn, at in order {
    invariant every later in turn..order.size {
      are_begun_by(evening, board.timetable, rows[order[later]].time.start)
    }

    invariant every done in 0..turn {
      keepers[order[done]] is not none
        or cannot_be_kept(evening, board.timetable, rows[order[done]])
    }

    invariant legal.is_walkable(board) and are_keepers(evening, rows, keepers, board.timetable)

    row = rows[at]
    people = row.people else continue
    requests = asked.get(people) else continue
    request = twins.free_request(board, requests, row.position) else continue

    // No kept meeting starts later, so the only walk that this tests is the one from the last.
    start = slot_at(evening.grid, row.time.start)
    if start is some(slot) and board.legal_slots(request) & masks.only(slot) != 0 {
      prove every done in 0..turn {
        keepers[order[done]] is not none
          or cannot_be_kept(evening, board.timetable.with_item_at(request, slot), rows[order[done]])
      } by {
        if keepers[order[done]] is none {
          stays_barred(evening, board.timetable, rows[order[done]], request, slot)
        }
      }

      spec before = board
      board.book(request, slot)
      proof legal.legal_booking_keeps_walkable(before, board, request, slot)
      keepers[at] = request
    } else {
      prove cannot_be_kept(evening, board.timetable, row) by {
        if start is some(slot) { illegal_is_barred(evening, board, row, request, slot) }
      }

      losses.increment(people)
    }
  }

  proof legal.walkable_in_minutes(evening, board)
  has_lost = share_out(evening.requests, board.timetable, losses)
  Decision { rows, keepers, promises: Promises { kept: board.timetable, has_lost } }
}

// True if each list only has requests of its own people.
pub spec fn are_by_people(lists: Map<Request, List<Size>>, requests: [Request]) -> Bool {
  every people, list in lists {
    every request in list { requests.get(request) == people }
  }
}

// Sorts the chosen requests into a list for each family and teacher, without changing their order.
pub fn by_people(requests: [Request], chosen: [Size]) -> Map<Request, List<Size>> {
  proved require every request in chosen { request < requests.size }
  claim are_by_people(result, requests)
  claim every request in chosen {
    result.get(requests[request]) is some(list) and list.has(request)
  }

  var lists = Map<Request, List<Size>>()
  for request in chosen {
    invariant are_by_people(lists, requests)

    lists.get_or_insert(requests[request], []).push(request)
  }

  lists
}

// Returns the rows' positions by start time, and then in the table's order.
pub fn by_start(rows: [Row]) -> List<Size> {
  claim every at in result { at < rows.size }
  claim every at in 0..rows.size { result.has(at) }
  claim every later in 0..result.size {
    every turn in 0..later {
      rows[result[turn]].time.start <= rows[result[later]].time.start
    }
  }

  List.filled_by(rows.size, at => Size(at)).sorted_by(at => rows[at].time.start)
}

fn slot_at(grid: Grid, start: Minutes) -> Slot? {
  claim if result is some(slot) { rules.begins(grid, slot) == start }
  claim result is not none or every slot in 0..grid.slot_count { rules.begins(grid, slot) != start }

  offset = start - grid.start
  slot = offset / grid.slot_minutes
  if offset >= 0 and offset % grid.slot_minutes == 0 and slot < grid.slot_count {
    slot
  } else {
    none
  }
}

// Gives each lost time to one of its people's requests that has no kept time, while there are any.
fn share_out(requests: [Request], kept: [Slot?], take losses: Map<Request, Int>) -> List<Bool> {
  proved require kept.size == requests.size
  claim result.size == requests.size
  claim every request, entry in kept { entry is none or not result[request] }

  var has_lost = List.filled(requests.size, false)
  for request, people in requests {
    edit left = losses.get(people) else continue
    if kept[request] is none and left > 0 {
      has_lost[request] = true
      left -= 1
    }
  }

  has_lost
}
