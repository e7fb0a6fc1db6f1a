// Books an empty board without taking any choice back. Each request keeps its possible slots in a
// word, which shrinks as the others are booked, and the one with the fewest left goes next.
import ./board { Board }
import ./evening { max_slots }
import ./groups { Groups }
import ./masks { Slots }

// Each request that's waiting is in the ring for its number of possible slots, with the latest to
// join at the front. The rings' heads come after the requests in `links`.
type Agenda { possible: List<Slots>, links: List<Link> }

data Link { next: u32, previous: u32 }

pub fn book_all(edit board: Board) {
  count = board.meetings.size
  of_teacher = Groups.of(count, board.teachers.size, request => board.meetings[request].teacher)
  of_family = Groups.of(count, board.families.size, request => board.meetings[request].family)
  var agenda = Agenda.new(board.meetings.map(meeting => meeting.available))
  while agenda.take_tightest() is some((request, possible)) {
    slot = board.handiest(request, possible)
    board.book(request, slot)
    board.commit()
    meeting = board.meetings[request]
    for other in of_teacher.members(meeting.teacher) { agenda.rule_out(other, masks.only(slot)) }
    for other in of_family.members(meeting.family) {
      agenda.rule_out(other, board.clash(request, other).around(slot))
    }
  }
}

fn Agenda.new(take possible: List<Slots>) -> Agenda {
  size = possible.size + max_slots + 1
  links = List.filled_by(size, at => Link { next: u32(at), previous: u32(at) })
  var agenda = Agenda { possible, links }
  for request in reverse 0..agenda.possible.size { agenda.join(request) }
  agenda
}

inline fn Agenda.rule_out(edit self, request: Size, slots: Slots) {
  if @possible[request] & slots == 0 { return }
  @leave(request)
  @possible[request] &= ~slots
  @join(request)
}

// Returns the request that has the fewest slots but at least one, with those slots.
fn Agenda.take_tightest(edit self) -> (Size, Slots)? {
  for count in 1..=max_slots {
    request: Size = @links[@head(count)].next
    if request == @head(count) { continue }
    @leave(request)
    return (request, replace(edit @possible[request], 0))
  }

  none
}

inline fn Agenda.head(self, count: Int) -> Int { @possible.size + count }

inline fn Agenda.join(edit self, request: Size) {
  head = @head(@possible[request].count_ones())
  next = @links[head].next
  @links[request] = Link { next, previous: u32(head) }
  @links[next].previous = u32(request)
  @links[head].next = u32(request)
}

inline fn Agenda.leave(edit self, request: Size) {
  Link { next, previous } = @links[request]
  @links[previous].next = next
  @links[next].previous = previous
}
