// The booked meetings, packed so that moving one and taking that back are a few stores. A family's
// meetings are numbered together, and their slots are the bytes of its words.
import ./board { Board }
import ./evening { Slot, max_slots }
import ./lanes { Lane, Reach, Word }
import ./masks { Slots, only }

// A booking's slot is in one lane of a word. It has a reach if that word holds its whole family,
// and no other booking there is with the same teacher.
pub data Booking {
  available: Slots,
  reach: Reach = Reach {},
  has_reach: Bool = false,
  request: u32,
  teacher: u32,
  building: u32,
  family: u32,
  word: u32,
  lane: u8 where it < lanes.count,
}

// `bookings` means something only in the slots that are taken.
pub data Diary { taken: Slots = 0, bookings: [u32; max_slots] = [0; max_slots] }

// What the rest of its family leaves for a booking: the available slots that none of them rules
// out, those that exactly one does, and the slots that they have.
pub data View { clear: Slots, one_blocker: Slots, others: Slots }

pub data Packed {
  bookings: List<Booking>,
  words: List<Word>,
  teachers: List<Diary>,
  family_starts: List<u32>,  // A family's bookings end where the next one's start.
}

pub fn Packed.of(board: Board) -> Packed {
  var packed = Packed {
    bookings: [],
    words: [],
    teachers: List.filled(board.teachers.size, Diary {}),
    family_starts: [0],
  }

  for diary in board.families {
    var count = 0
    masks.each_slot(diary.taken, slot => {
      if count % lanes.count == 0 { packed.words.push(lanes.empty) }
      packed.add(board, diary.requests[slot], slot, count % lanes.count)
      count += 1
    })

    if count <= lanes.count {
      set_reaches(board, edit packed.bookings[packed.bookings.size - count..])
    }

    packed.family_starts.push(u32(packed.bookings.size))
  }

  packed
}

fn Packed.add(edit self, board: Board, request: u32, slot: Slot, lane: Lane) {
  meeting = board.meetings[request]
  @words[@words.size - 1] = lanes.filled(@words[@words.size - 1], lane, slot)
  @teachers[meeting.teacher].taken |= only(slot)
  @teachers[meeting.teacher].bookings[slot] = u32(@bookings.size)
  @bookings.push(Booking {
    available: meeting.available,
    request,
    teacher: u32(meeting.teacher),
    building: u32(meeting.building),
    family: u32(meeting.family),
    word: u32(@words.size - 1),
    lane: u8(lane),
  })
}

fn set_reaches(board: Board, edit family: [Booking]) {
  for at in 0..family.size {
    var reach = Reach {}, has_twin = false
    for lane, other in family {
      if lane == at { continue }
      reach.add(lane, board.clash_between(other.building, family[at].building))
      has_twin = has_twin or other.teacher == family[at].teacher
    }

    family[at].reach = reach
    family[at].has_reach = not has_twin
  }
}

pub inline fn Packed.slot_of(self, booking: Booking) -> Slot {
  lanes.slot_in(@words[booking.word], booking.lane)
}

// Lists the slots that each family has.
pub fn Packed.family_slots(self) -> List<Slots> {
  var taken = List.filled(@family_starts.size - 1, Slots(0))
  for booking in @bookings { taken[booking.family] |= only(@slot_of(booking)) }
  taken
}

// Lists the bookings in the order of their requests.
pub fn Packed.in_request_order(self) -> List<u32> {
  var order = List.filled_by(@bookings.size, at => u32(at))
  order.sort_by_int(at => @bookings[at].request)
  order
}

// Moves the board's meetings to where they are here.
pub fn Packed.copy_to(self, edit board: Board) {
  for booking in @bookings { _ = board.unbook(booking.request) }
  for booking in @bookings { board.book(booking.request, @slot_of(booking)) }
  board.commit()
}

pub inline fn Packed.view(self, board: Board, at: u32) -> View {
  booking = @bookings[at]
  if not booking.has_reach { return @view_one_by_one(board, at) }
  word = lanes.vacated(@words[booking.word], booking.lane)
  (once, twice) = booking.reach.rule_out(word)
  View.of(booking.available, once, twice, lanes.taken(word))
}

inline fn View.of(available: Slots, once: Slots, twice: Slots, others: Slots) -> View {
  View { clear: available & ~once, one_blocker: available & once & ~twice, others }
}

simd fn Packed.view_one_by_one(self, board: Board, at: u32) -> View {
  booking = @bookings[at]
  var once: Slots = 0, twice: Slots = 0, others: Slots = 0
  for other_at in @family_starts[booking.family]..@family_starts[booking.family + 1] {
    if other_at == at { continue }
    other = @bookings[other_at]
    slot = @slot_of(other)
    var ruled_out = board.clash_between(other.building, booking.building).around(slot)
    if other.teacher == booking.teacher { ruled_out &= ~only(slot) }  // The teacher's diary has it.
    twice |= once & ruled_out
    once |= ruled_out
    others |= only(slot)
  }

  View.of(booking.available, once, twice, others)
}

// Returns the booking of the same family that keeps this one out of the slot.
pub inline fn Packed.family_blocker(self, board: Board, at: u32, slot: Slot) -> u32 {
  booking = @bookings[at]
  if not booking.has_reach { return @family_blocker_one_by_one(board, at, slot) }
  word = lanes.vacated(@words[booking.word], booking.lane)
  at - booking.lane + u32(booking.reach.blocker(word, slot))
}

simd fn Packed.family_blocker_one_by_one(self, board: Board, at: u32, slot: Slot) -> u32 {
  booking = @bookings[at]
  for other_at in @family_starts[booking.family]..@family_starts[booking.family + 1] {
    other = @bookings[other_at]
    ruled_out = board.clash_between(other.building, booking.building).around(@slot_of(other))
    if other_at != at and ruled_out & only(slot) != 0 { return u32(other_at) }
  }

  panic("the slot has a blocker")
}
