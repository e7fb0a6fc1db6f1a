// The booked meetings, packed so that moving one and taking that back are a few stores. A family's
// slots are the lanes of its words, and a booking is known by its lane.
import ./board { Meeting }
import ./clashes { Clashes }
import ./evening { Slot, max_slots }
import ./lanes { Lane, Reach, Word }
import ./masks { Slots, only }

// A booking's number is its word's position times eight, plus its lane.
pub type Id = u32

inline fn word_of(id: Id) -> Size { id / lanes.count }

inline fn lane_of(id: Id) -> Lane { id % lanes.count }

// What the rest of its family leaves for a booking: the available slots that none of them rules
// out, those that exactly one does, and the slots that they have.
pub data View { clear: Slots = 0, one_blocker: Slots = 0, others: Slots = 0 }

// This is 64 bytes, to fill one cache line.
data Booking {
  // The view is right whenever the family's other lanes are `viewed`, so no move has to clear it.
  // A word with a vacant lane is never 0.
  viewed: Word = 0,
  view: View = View {},
  available: Slots = 0,
  reach: Reach = Reach {},
  teacher: u32 = 0,
  building: u32 = 0,
}

// A family's bookings. They have a reach if they're in one word, each with a different teacher.
data Family { first: Id, count: u8, has_reach: Bool }

// `ids` means something only in the slots that are taken.
pub data Diary { taken: Slots = 0, ids: [Id; max_slots] = [0; max_slots] }

// What a move overwrote.
pub data Undo {
  id: Id = 0,
  word: Word = 0,
  teacher: u32 = 0,
  taken: Slots = 0,
  slot: Slot = 0,
  occupant: Id = 0,
}

pub type Packed {
  pub readonly in_order: List<Id>,  // These are the booked requests, in the file's order.
  pub readonly teachers: List<Diary>,
  bookings: List<Booking>,
  words: List<Word>,
  families: List<Family>,  // There's an entry for each word.
  clashes: Clashes,
}

pub fn Packed.of(meetings: [Meeting], take clashes: Clashes, timetable: [Slot?]) -> Packed {
  var counts = List<u8>(), teacher_count = 0
  for request, meeting in meetings {
    if timetable[request] is none { continue }
    counts.grow_to(meeting.family + 1, 0)
    counts[meeting.family] += 1
    teacher_count = max(teacher_count, meeting.teacher + 1)
  }

  var families = List<Family>(), next_ids = List<Id>()
  for count in counts {
    family = Family { first: Id(families.size * lanes.count), count, has_reach: false }
    next_ids.push(family.first)
    families.grow_by(count.ceil_div(lanes.count), family)
  }

  var packed = Packed {
    in_order: [],
    teachers: List.filled(teacher_count, Diary {}),
    bookings: List.filled(families.size * lanes.count, Booking {}),
    words: List.filled(families.size, lanes.empty),
    families,
    clashes,
  }

  for request, meeting in meetings {
    slot = timetable[request] else continue
    id = next_ids[meeting.family]
    next_ids[meeting.family] += 1
    teacher = meeting.teacher
    packed.in_order.push(id)
    packed.bookings[id] = Booking {
      available: meeting.available,
      teacher,
      building: meeting.building,
    }

    _ = packed.move(id, teacher, slot, packed.teachers[teacher].taken)
  }

  for edit family in packed.families {
    family.has_reach = family.count <= lanes.count
      and set_reaches(
        packed.clashes,
        edit packed.bookings[family.first..family.first + family.count],
      )
  }

  packed
}

// Returns false if two of the bookings have the same teacher.
fn set_reaches(clashes: Clashes, edit family: [Booking]) -> Bool {
  for at in 0..family.size {
    var reach = Reach {}
    for lane, other in family {
      if lane == at { continue }
      if other.teacher == family[at].teacher { return false }
      reach.add(lane, clashes.between(other.building, family[at].building))
    }

    family[at].reach = reach
  }

  true
}

// Gives the timetable's booked requests the slots that they have here.
pub fn Packed.copy_to(self, edit timetable: [Slot?]) {
  var count = 0
  for edit entry in timetable {
    if entry is none { continue }
    entry = @slot_of(@in_order[count])
    count += 1
  }
}

// Lists the slots that each family has.
pub fn Packed.family_slots(self) -> List<Slots> {
  var taken = List.filled(@words.size, Slots(0))
  for at, word in @words { taken[word_of(@families[at].first)] |= lanes.taken(word) }
  taken
}

pub inline fn Packed.slot_of(self, id: Id) -> Slot {
  lanes.slot_in(@words[word_of(id)], lane_of(id))
}

pub inline fn Packed.teacher_of(self, id: Id) -> u32 { @bookings[id].teacher }

// Returns the booking's word without it.
inline fn Packed.other_lanes(self, id: Id) -> Word {
  lanes.vacated(@words[word_of(id)], lane_of(id))
}

// Puts a booking in a slot, where `busy` has its teacher's other slots. Whatever it displaces has
// to be moved next.
pub inline fn Packed.move(edit self, id: Id, teacher: u32, slot: Slot, busy: Slots) -> Undo {
  edit word = @words[word_of(id)]
  edit diary = @teachers[teacher]
  undo = Undo { id, word, teacher, taken: diary.taken, slot, occupant: diary.ids[slot] }
  word = lanes.filled(lanes.vacated(word, lane_of(id)), lane_of(id), slot)
  diary.taken = busy | only(slot)
  diary.ids[slot] = id
  undo
}

pub inline fn Packed.take_back(edit self, undo: Undo) {
  @words[word_of(undo.id)] = undo.word
  edit diary = @teachers[undo.teacher]
  diary.taken = undo.taken
  diary.ids[undo.slot] = undo.occupant
}

// Most moves are taken back, so the booking's last view is usually still right.
pub inline fn Packed.view(edit self, id: Id) -> View {
  word = @other_lanes(id)
  if word == @bookings[id].viewed { return @bookings[id].view }
  view = @new_view(id, lanes.taken(word))
  if @families[word_of(id)].count <= lanes.count {
    (@bookings[id].viewed, @bookings[id].view) = (word, view)
  }

  view
}

// Works a view out without keeping it. `in_word` has the slots of the word's other lanes.
pub inline fn Packed.new_view(self, id: Id, in_word: Slots) -> View {
  if not @families[word_of(id)].has_reach { return @view_one_by_one(id) }
  (once, twice) = @bookings[id].reach.rule_out(@other_lanes(id))
  View.of(@bookings[id].available, once, twice, in_word)
}

inline fn View.of(available: Slots, once: Slots, twice: Slots, others: Slots) -> View {
  View { clear: available & ~once, one_blocker: available & once & ~twice, others }
}

simd fn Packed.view_one_by_one(self, id: Id) -> View {
  booking = @bookings[id]
  family = @families[word_of(id)]
  var once: Slots = 0, twice: Slots = 0, others: Slots = 0
  for other_id in family.first..family.first + family.count {
    if other_id == id { continue }
    other = @bookings[other_id]
    slot = @slot_of(Id(other_id))
    var ruled_out = @clashes.between(other.building, booking.building).around(slot)
    if other.teacher == booking.teacher { ruled_out &= ~only(slot) }  // The teacher's diary has it.
    twice |= once & ruled_out
    once |= ruled_out
    others |= only(slot)
  }

  View.of(booking.available, once, twice, others)
}

// Returns the booking of the same family that keeps this one out of the slot.
pub inline fn Packed.family_blocker(self, id: Id, slot: Slot) -> Id {
  if not @families[word_of(id)].has_reach { return @family_blocker_one_by_one(id, slot) }
  Id(word_of(id) * lanes.count + @bookings[id].reach.blocker(@other_lanes(id), slot))
}

simd fn Packed.family_blocker_one_by_one(self, id: Id, slot: Slot) -> Id {
  family = @families[word_of(id)]
  for other_id in family.first..family.first + family.count {
    clash = @clashes.between(@bookings[other_id].building, @bookings[id].building)
    if other_id != id and clash.around(@slot_of(Id(other_id))) & only(slot) != 0 {
      return Id(other_id)
    }
  }

  panic("the slot has a blocker")
}
