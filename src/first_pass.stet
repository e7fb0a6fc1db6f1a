// Books a board without taking any choice back. Each request keeps its possible slots in a
// word, which shrinks as the others are booked, and the one with the fewest left goes next.
import ./board { Board }
import ./evening { Slot, max_count, max_slots }
import ./masks { Slots }
import ./rules

// Each request that's waiting is in the ring for its number of possible slots, with the latest to
// join at the front. The rings' heads come after the requests in `links`.
type Agenda { possible: List<Slots>, links: List<Link> }

data Link { next: u32, previous: u32 }

// The ring that a request or a head belongs in.
spec fn Agenda.ring(self, node: Int) -> Int {
  if 0 <= node < @possible.size { @possible[node].count_ones() } else { node - @possible.size }
}

// True if each node but the loose one is linked both ways to others of its ring. A request with no
// slots is never looked at again, so its links don't matter.
spec fn Agenda.is_linked(self, loose: Int) -> Bool {
  @possible.size <= max_count
    and @links.size == @possible.size + max_slots + 1
    and @is_in_ring(@links[@possible.size].next, 0, loose)
    and every node, link in @links {
      if node != loose and @ring(node) != 0 {
        @is_in_ring(link.next, @ring(node), loose)
          and @links[link.next].previous == node
          and @is_in_ring(link.previous, @ring(node), loose)
          and @links[link.previous].next == node
      }
    }
}

spec fn Agenda.is_in_ring(self, node: Int, ring: Int, loose: Int) -> Bool {
  0 <= node < @links.size and node != loose and @ring(node) == ring
}

spec fn Agenda.is_whole(self) -> Bool { @is_linked(-1) }

pub fn book_all(edit board: Board) {
  proved require board.is_spaced()
  claim terminates
  claim board.is_spaced()
  claim rules.is_part_of((old board).timetable, board.timetable)

  count = board.meetings.size
  of_teacher = board.requests_by(:teacher)
  of_family = board.requests_by(:family)
  var agenda = Agenda.new(List.filled_by(count, request => {
    if board.timetable[request] is none { board.choices(request).open } else { 0 }
  }))

  while agenda.take_tightest() is some((request, possible)) {
    decreases count - board.booked_count()

    // Each slot that's left in a request's word is still open to it.
    invariant agenda.is_whole() and board.is_spaced() and agenda.possible.size == count
    invariant every waiting in 0..count {
      every slot in 0..64 {
        if has_bit(agenda.possible[waiting], slot) {
          board.timetable[waiting] is none and board.is_open(waiting, slot)
        }
      }
    }

    slot = board.handiest(request, possible)
    board.book(request, slot)
    board.commit()
    meeting = board.meetings[request]
    spec before = agenda.possible
    for at, other in of_teacher.members(meeting.teacher) {
      invariant agenda.is_whole() and has_shrunk(agenda.possible, before)
      invariant every done in 0..at {
        not has_bit(agenda.possible[of_teacher.list(meeting.teacher)[done]], slot)
      }

      agenda.rule_out(other, masks.only(slot))
    }

    agenda.rule_out_clashes(board, request, slot, of_family.members(meeting.family))

    // These make the invariant quicker to prove.
    prove has_shrunk(agenda.possible, before)
    prove every waiting in 0..count {
      every each in 0..64 {
        if has_bit(agenda.possible[waiting], each) { not board.blocks(request, waiting, each) }
      }
    }
  }
}

spec fn has_shrunk(possible: [Slots], earlier: [Slots]) -> Bool {
  possible.size == earlier.size
    and every request in 0..possible.size { masks.is_within(possible[request], earlier[request]) }
}

fn Agenda.new(take possible: List<Slots>) -> Agenda {
  proved require possible.size <= max_count
  claim result.is_whole() and result.possible == possible

  size = possible.size + max_slots + 1
  links = List.filled_by(size, at => Link { next: u32(at), previous: u32(at) })
  var agenda = Agenda { possible, links }
  for request in reverse 0..agenda.possible.size {
    invariant agenda.is_whole() and agenda.links[agenda.possible.size].next >= request
    invariant every waiting in 0..request {
      agenda.links[waiting].next == waiting and agenda.links[waiting].previous == waiting
    }

    agenda.join(request)
  }

  agenda
}

inline fn Agenda.rule_out(edit self, request: Size, slots: Slots) {
  proved require @is_whole(), request < @possible.size
  claim @is_whole()
  claim @possible == (old @possible).with_item_at(request, (old @possible)[request] & ~slots)

  if @possible[request] & slots == 0 { return }
  @leave(request)
  @possible[request] &= ~slots
  @join(request)
}

// Rules out what a new booking leaves its family no time for.
inline fn Agenda.rule_out_clashes(edit self, board: Board, booked: Size, slot: Slot, own: [u32]) {
  proved require @is_whole(), booked < @possible.size == board.meetings.size
  proved require board.timetable[booked] == slot
  proved require every other in own {
    other < @possible.size and board.meetings[other].family == board.meetings[booked].family
  }

  claim @is_whole() and has_shrunk(@possible, old @possible)
  claim every other in own {
    every each in 0..64 {
      if has_bit(@possible[other], each) { not board.blocks(booked, other, each) }
    }
  }

  for other in own { @rule_out(other, board.clash(booked, other).around(slot)) }
}

// Returns the request that has the fewest slots but at least one, with those slots.
fn Agenda.take_tightest(edit self) -> (Size, Slots)? {
  proved require @is_whole()
  claim @is_whole()
  claim if result is some((request, possible)) {
    request < @possible.size
      and possible != 0
      and possible == (old @possible)[request]
      and @possible == (old @possible).with_item_at(request, 0)
  }

  for count in 1..=max_slots {
    request: Size = @links[@head(count)].next
    if request == @head(count) { continue }
    @leave(request)
    return (request, replace(edit @possible[request], 0))
  }

  none
}

inline fn Agenda.head(self, count: Int) -> Int { @possible.size + count }

inline fn Agenda.join(edit self, request: Size) {
  proved require @is_linked(request), request < @possible.size
  claim @is_whole()

  head = @head(@possible[request].count_ones())
  next = @links[head].next
  @links[request] = Link { next, previous: u32(head) }
  @links[next].previous = u32(request)
  @links[head].next = u32(request)
}

inline fn Agenda.leave(edit self, request: Size) {
  proved require @is_whole(), request < @possible.size, @possible[request] != 0
  claim @is_linked(request)

  Link { next, previous } = @links[request]
  prove @ring(request) > 0
  prove @is_in_ring(next, @ring(request), -1) and @links[next].previous == request
  prove @is_in_ring(previous, @ring(request), -1) and @links[previous].next == request
  @links[previous].next = next
  @links[next].previous = previous
}
