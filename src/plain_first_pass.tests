// The first pass as it's plainly written. first_pass.stet has to book in the same order.
import ./board { Board }
import ./evening { max_slots }
import ./masks { Slots }

// A request is filed under the number of its possible slots each time that drops. Its older entries
// come out later, when its word is empty, so they needn't be removed.
type Agenda { possible: List<Slots>, by_count: List<List<Size>> }

pub fn book_all(edit board: Board) {
  var of_teacher = List.filled(board.teachers.size, List<Size>())
  var of_family = List.filled(board.families.size, List<Size>())
  for request, meeting in board.meetings {
    of_teacher[meeting.teacher].push(request)
    of_family[meeting.family].push(request)
  }

  var open = List<Slots>()
  for request, entry in board.timetable {
    open.push(if entry is none { board.choices(request).open } else { 0 })
  }

  var agenda = Agenda.new(open)
  while agenda.take_tightest() is some((request, possible)) {
    slot = board.handiest(request, possible)
    board.book(request, slot)
    meeting = board.meetings[request]
    for other in of_teacher[meeting.teacher] { agenda.rule_out(other, masks.only(slot)) }
    for other in of_family[meeting.family] {
      agenda.rule_out(other, board.clash(request, other).around(slot))
    }
  }
}

fn Agenda.new(take possible: List<Slots>) -> Agenda {
  var by_count = List.filled(max_slots + 1, List<Size>())
  for request, slots in reverse possible { by_count[slots.count_ones()].push(request) }
  Agenda { possible, by_count }
}

fn Agenda.rule_out(edit self, request: Size, slots: Slots) {
  if @possible[request] & slots == 0 { return }
  @possible[request] &= ~slots
  @by_count[@possible[request].count_ones()].push(request)
}

// Returns the request that has the fewest slots but at least one, with those slots.
fn Agenda.take_tightest(edit self) -> (Size, Slots)? {
  for count in 1..=max_slots {
    while @by_count[count].pop() is some(request) {
      if @possible[request] != 0 { return (request, replace(edit @possible[request], 0)) }
    }
  }

  none
}
