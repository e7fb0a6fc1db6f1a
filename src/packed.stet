// The booked meetings, packed so that moving one and taking that back are a few stores. A family's
// slots are the lanes of its words, and a booking is known by its lane.
import ./board { Meeting }
import ./clashes { Clashes }
import ./evening { Slot, max_count, max_slots }
import ./lanes { Lane, Reach, Word }
import ./masks { Slots, only }
import ./spacing

part proofs/packed

// A booking's number is its word's position times eight, plus its lane.
pub type Id = u32

inline fn word_of(id: Id) -> Size { id / lanes.count }

inline fn lane_of(id: Id) -> Lane { id % lanes.count }

// What the rest of its family leaves for a booking: the available slots that none of them rules
// out, those that exactly one does, and the slots that they have.
pub data View { clear: Slots = 0, one_blocker: Slots = 0, others: Slots = 0 }

// True if this is what the booking's view should be, when the bookings have these slots.
pub spec fn is_view(
  view: View,
  meetings: [Meeting],
  clashes: Clashes,
  slots: [Slot?],
  id: Int,
) -> Bool {
  opaque

  0 <= id < meetings.size and are_others(view.others, meetings, slots, id) and every slot in 0..64 {
    is_available = has_bit(meetings[id].available, slot)
    has_bit(view.clear, slot)
        == (is_available and not is_ruled_out(meetings, clashes, slots, id, slot))
      and has_bit(view.one_blocker, slot)
        == (is_available
          and is_ruled_out(meetings, clashes, slots, id, slot)
          and not is_ruled_out_twice(meetings, clashes, slots, id, slot))
  }
}

// True if these are the slots of the family's other bookings.
pub spec fn are_others(others: Slots, meetings: [Meeting], slots: [Slot?], id: Int) -> Bool {
  every slot in 0..64 {
    has_bit(others, slot)
      == any other in 0..slots.size { is_sibling(meetings, other, id) and slots[other] == slot }
  }
}

pub spec fn is_sibling(meetings: [Meeting], other: Int, id: Int) -> Bool {
  0 <= other < meetings.size
    and 0 <= id < meetings.size
    and other != id
    and meetings[other].family == meetings[id].family
}

// True if another of the family's bookings blocks the slot, and the teacher's diary doesn't say so.
pub spec fn rules_out(
  meetings: [Meeting],
  clashes: Clashes,
  slots: [Slot?],
  other: Int,
  id: Int,
  slot: Int,
) -> Bool {
  is_sibling(meetings, other, id)
    and slots.get(other) is some(some(taken))
    and meetings[other].teacher != meetings[id].teacher
    and clashes.are_too_close(meetings[other].building, taken, meetings[id].building, slot)
}

pub spec fn is_ruled_out(
  meetings: [Meeting],
  clashes: Clashes,
  slots: [Slot?],
  id: Int,
  slot: Int,
) -> Bool {
  any other in 0..slots.size { rules_out(meetings, clashes, slots, other, id, slot) }
}

spec fn is_ruled_out_twice(
  meetings: [Meeting],
  clashes: Clashes,
  slots: [Slot?],
  id: Int,
  slot: Int,
) -> Bool {
  any a in 0..slots.size {
    rules_out(meetings, clashes, slots, a, id, slot)
      and any b in 0..a { rules_out(meetings, clashes, slots, b, id, slot) }
  }
}

// This is 64 bytes, to fill one cache line.
data Booking {
  // The view is right whenever the family's other lanes are `viewed`, so no move has to clear it.
  // A word with a vacant lane is never 0.
  viewed: Word = 0,
  view: View = View {},
  viewed_words: ProofOnly<List<Word>> = proof_only([]),  // These were all the words at that time.
  available: Slots = 0,
  reach: Reach = Reach {},
  teacher: u32 = 0,
  building: u32 = 0,
}

// A family's bookings. They have a reach if they're in one word, each with a different teacher.
// `number` is the family's position in the evening.
data Family { first: Id, count: u8, has_reach: Bool, number: ProofOnly<Int> }

// `ids` means something only in the slots that are taken.
pub data Diary { taken: Slots = 0, ids: [Id; max_slots] = [0; max_slots] }

// What a move overwrote.
pub data Undo {
  id: Id = 0,
  word: Word = 0,
  teacher: u32 = 0,
  taken: Slots = 0,
  slot: Slot = 0,
  occupant: Id = 0,
}

pub type Packed {
  pub readonly in_order: List<Id>,  // These are the booked requests, in the file's order.
  pub readonly teachers: List<Diary>,
  bookings: List<Booking>,
  words: List<Word>,
  families: List<Family>,  // There's an entry for each word.
  pub readonly clashes: Clashes,
  // For claims: each booking's meeting and request, and each request's booking.
  pub readonly meetings: ProofOnly<List<Meeting>>,
  pub readonly requests: ProofOnly<List<Int>>,
  pub readonly ids: ProofOnly<List<Int>>,
}
  claim @families.size == @words.size <= max_count,
    @bookings.size == @meetings.size == 8 * @words.size
  claim are_families(@families)
  claim every id in @in_order { is_booking(@families, id) }
  claim every id in 0..@bookings.size {
    if is_booking(@families, id) {
      is_for(@bookings[id], @meetings[id])
        and @meetings[id].family == @families[id / 8].number
        and @meetings[id].teacher < @teachers.size
        and @meetings[id].building < @clashes.building_count
    }
  }
  claim every id in 0..@bookings.size {
    if is_booking(@families, id) and @families[id / 8].has_reach {
      is_reach(@bookings[id].reach, @meetings, @clashes, @families[id / 8], id)
    }
  }
  // A stored view was right for the words of its time, and those had `viewed` in the other lanes.
  claim every id, booking in @bookings {
    if booking.viewed != 0 {
      booking.viewed_words.size == @words.size
        and @families[id / 8].count <= 8
        and are_filled(booking.viewed_words, @families)
        and is_view(booking.view, @meetings, @clashes, slots_in(booking.viewed_words), id)
        and every lane in 0..8 {
          lane == id % 8
            or lanes.at(booking.viewed, lane) == lanes.at(booking.viewed_words[id / 8], lane)
        }
    }
  }

// The bookings' slots, as a timetable that has an entry for each lane.
pub spec fn Packed.slots(self) -> [Slot?] { slots_in(@words) }

pub spec fn Packed.has(self, id: Int) -> Bool { is_booking(@families, id) }

pub spec fn Packed.rules_out(self, other: Int, id: Int, slot: Int) -> Bool {
  rules_out(@meetings, @clashes, @slots(), other, id, slot)
}

pub spec fn Packed.has_view(self, id: Int, view: View) -> Bool {
  is_view(view, @meetings, @clashes, @slots(), id)
}

pub spec fn Packed.is_in_one_word(self, id: Int) -> Bool {
  @has(id) and @families[id / 8].count <= 8
}

// True if each booking's lane has a slot, and the other lanes are vacant.
pub spec fn Packed.is_filled(self) -> Bool { are_filled(@words, @families) }

// True if the diaries hold just what the lanes do, and no booking is in another's way.
pub spec fn Packed.is_sound(self) -> Bool {
  @is_filled()
    and are_diaries(@teachers, @meetings, @slots())
    and spacing.is_spaced(@meetings, @clashes, @slots())
}

// True if the bookings are this timetable's, each in the same slot.
pub spec fn Packed.holds(self, meetings: [Meeting], timetable: [Slot?]) -> Bool {
  spacing.is_renumbered(meetings, timetable, @ids, @meetings, @slots(), @requests)
    and is_in_order(@in_order, @ids, timetable)
}

pub fn Packed.of(meetings: [Meeting], take clashes: Clashes, timetable: [Slot?]) -> Packed {
  proved require spacing.is_spaced(meetings, clashes, timetable), meetings.size <= max_count
  proved require every meeting in meetings { meeting.building < clashes.building_count }
  claim result.is_sound() and result.holds(meetings, timetable) and result.clashes == clashes

  (counts, teacher_count) = count_people(meetings, timetable)
  var (families, next_ids) = lay_out(counts)
  spec firsts = next_ids
  spec size = 8 * families.size
  spec var by_id =
    range_list(0, size).map(_ => Meeting { family: 0, teacher: 0, building: 0, available: 0 })
  spec var requests = range_list(0, size)
  spec var ids = range_list(0, meetings.size)
  var in_order = List<Id>(), teachers = List.filled(teacher_count, Diary {})
  var bookings = List.filled(families.size * lanes.count, Booking {})
  var words = List.filled(families.size, lanes.empty)
  for request, meeting in meetings {
    invariant by_id.size == requests.size == bookings.size == size and words.size == families.size
    invariant ids.size == meetings.size
      and next_ids.size == counts.size
      and teachers.size == teacher_count
    invariant every family in 0..counts.size {
      next_ids[family] == firsts[family] + booked_below(meetings, timetable, family, request)
    }

    invariant every id in 0..size {
      if id < next_ids[families[id / 8].number] {
        byte_in(words, id) < 64
      } else {
        byte_in(words, id) == 127
      }
    }

    invariant every id in 0..size {
      if byte_in(words, id) < 64 {
        is_for(bookings[id], by_id[id])
          and by_id[id].family == families[id / 8].number
          and 0 <= requests[id] < request
          and ids[requests[id]] == id
          and by_id[id] == meetings[requests[id]]
          and timetable[requests[id]] == byte_in(words, id)
      }
    }

    invariant every done in 0..request {
      if timetable[done] is not none {
        byte_in(words, ids[done]) < 64 and requests[ids[done]] == done
      }
    }

    invariant in_order.size == rank(timetable, request)
    invariant every done in 0..request {
      if timetable[done] is not none {
        in_order.get(rank(timetable, done)) is some(id) and id == ids[done]
      }
    }

    invariant are_diaries(teachers, by_id, slots_in(words))

    slot = timetable[request] else continue
    id = next_ids[meeting.family]
    prove is_booking(families, id)
      and families[id / 8].number == meeting.family
      and byte_in(words, id) == 127
    next_ids[meeting.family] += 1
    in_order.push(id)
    bookings[id] = Booking {
      available: meeting.available,
      teacher: meeting.teacher,
      building: meeting.building,
    }

    spec earlier = words
    words[word_of(id)] = lanes.filled(words[word_of(id)], lane_of(id), slot)
    proof one_lane_changed(earlier, words, id, slot)
    teachers[meeting.teacher].taken |= only(slot)
    teachers[meeting.teacher].ids[slot] = id
    spec by_id = by_id.with_item_at(id, meeting)
    spec requests = requests.with_item_at(id, request)
    spec ids = ids.with_item_at(request, id)
  }

  prove are_filled(words, families)
  proof spacing.renumbering_keeps_spaced(
    clashes,
    meetings,
    timetable,
    ids,
    by_id,
    slots_in(words),
    requests,
  )
  set_all_reaches(clashes, edit families, edit bookings, proof_only(by_id))
  Packed {
    in_order,
    teachers,
    bookings,
    words,
    families,
    clashes,
    meetings: proof_only(by_id),
    requests: proof_only(requests),
    ids: proof_only(ids),
  }
}

// Returns each family's number of bookings, and the number of teachers up to the last that has one.
fn count_people(meetings: [Meeting], timetable: [Slot?]) -> (List<u8>, Int) {
  proved require are_single(meetings, timetable)
  claim result.0.sum() <= meetings.size and result.1 >= 0
  claim every family in 0..result.0.size {
    result.0[family] == booked_below(meetings, timetable, family, meetings.size)
  }

  claim every request, meeting in meetings {
    if timetable[request] is not none {
      meeting.family < result.0.size and meeting.teacher < result.1
    }
  }

  var counts = List<u8>(), teacher_count = 0
  for request, meeting in meetings {
    invariant every family: u32 {
      (counts.get(family) else 0) == booked_below(meetings, timetable, family, request)
    }

    invariant counts.size <= 1 << 32 and counts.sum() <= request and teacher_count >= 0
    invariant every done in 0..request {
      if timetable[done] is not none {
        meetings[done].family < counts.size and meetings[done].teacher < teacher_count
      }
    }

    if timetable[request] is none { continue }
    counts.grow_to(meeting.family + 1, 0)
    proof one_for_each_slot(meetings, timetable, meeting.family, request)
    counts[meeting.family] += 1
    teacher_count = max(teacher_count, meeting.teacher + 1)
  }

  (counts, teacher_count)
}

// Gives each family as many words as it needs. Returns the family of each word, and each family's
// first id.
fn lay_out(counts: [u8]) -> (List<Family>, List<Id>) {
  proved require counts.sum() <= max_count
  claim is_layout(result.0, result.1, counts) and result.0.size <= max_count

  var families = List<Family>(), firsts = List<Id>()
  for number, count in counts {
    invariant families.size + counts[number..].sum() <= max_count

    first = Id(families.size * lanes.count)
    firsts.push(first)
    family = Family { first, count, has_reach: false, number: proof_only(number) }
    families.grow_by(count.ceil_div(lanes.count), family)
  }

  (families, firsts)
}

fn set_all_reaches(
  clashes: Clashes,
  edit families: [Family],
  edit bookings: [Booking],
  meetings: ProofOnly<List<Meeting>>,
) {
  proved require are_families(families), bookings.size == meetings.size == 8 * families.size
  proved require every id in 0..bookings.size {
    if is_booking(families, id) {
      is_for(bookings[id], meetings[id]) and meetings[id].building < clashes.building_count
    }
  }

  claim only_reaches_differ(bookings, old bookings)
  claim every at in 0..families.size {
    families[at] == Family { ..(old families)[at], has_reach: families[at].has_reach }
  }

  claim every id in 0..bookings.size {
    if is_booking(families, id) and families[id / 8].has_reach {
      is_reach(bookings[id].reach, meetings, clashes, families[id / 8], id)
    }
  }

  for word in 0..families.size {
    invariant every id in 0..8 * word {
      if is_booking(families, id) and families[id / 8].has_reach {
        is_reach(bookings[id].reach, meetings, clashes, families[id / 8], id)
      }
    }

    family = families[word]
    families[word].has_reach =
      family.count <= lanes.count and set_reaches(clashes, family, edit bookings, meetings)
  }
}

// Returns false if two of the family's bookings have the same teacher.
fn set_reaches(
  clashes: Clashes,
  family: Family,
  edit bookings: [Booking],
  meetings: ProofOnly<List<Meeting>>,
) -> Bool {
  spec end = family.first + family.count
  proved require family.count <= 8, end <= bookings.size == meetings.size
  proved require every id in family.first..end {
    is_for(bookings[id], meetings[id]) and meetings[id].building < clashes.building_count
  }

  claim only_reaches_differ(bookings, old bookings)
  claim every id in 0..family.first { bookings[id] == (old bookings)[id] }
  claim if result {
    every id in family.first..end { is_reach(bookings[id].reach, meetings, clashes, family, id) }
  }

  first: Int = family.first
  for id in first..first + family.count {
    var reach = Reach {}
    for lane in 0..Int(family.count) {
      invariant is_reach_below(reach, meetings, clashes, first, lane, id)

      if first + lane == id { continue }
      other = bookings[first + lane]
      if other.teacher == bookings[id].teacher { return false }
      proof masks.reaches_count(
        clashes.distance(bookings[id].building, other.building),
        clashes.distance(other.building, bookings[id].building),
      )
      reach.add(lane, clashes.between(other.building, bookings[id].building))
    }

    bookings[id].reach = reach
  }

  true
}

// Gives the timetable's booked requests the slots that they have here.
pub fn Packed.copy_to(self, edit timetable: [Slot?]) {
  proved require @is_filled(), is_in_order(@in_order, @ids, timetable)
  claim every request in 0..timetable.size {
    (timetable[request] is none) == ((old timetable)[request] is none)
  }

  claim every request in 0..timetable.size {
    if timetable[request] is not none { @slots().get(@ids[request]) == some(timetable[request]) }
  }

  var count = 0
  for request, edit entry in timetable {
    invariant count == rank(old timetable, request)

    if entry is none { continue }
    entry = @slot_of(@in_order[count])
    count += 1
  }
}

pub inline fn Packed.slot_of(self, id: Id) -> Slot {
  proved require @is_filled(), @has(id)
  claim @slots().get(id) == some(some(result))

  lanes.slot_in(@words[word_of(id)], lane_of(id))
}

pub inline fn Packed.teacher_of(self, id: Id) -> u32 { @bookings[id].teacher }

// Returns the bookings that aren't pinned, in the file's order.
pub fn Packed.movable(self, meetings: [Meeting], timetable: [Slot?]) -> List<Id> {
  proved require meetings.size == timetable.size, is_in_order(@in_order, @ids, timetable)
  claim every id in result { @has(id) }

  var ids = List<Id>(), count = 0
  for request, entry in timetable {
    invariant count == rank(timetable, request)

    if entry is none { continue }
    if meetings[request].standing is not :pinned { ids.push(@in_order[count]) }
    count += 1
  }

  ids
}

// Returns the booking's word without it.
inline fn Packed.other_lanes(self, id: Id) -> Word {
  lanes.vacated(@words[word_of(id)], lane_of(id))
}

// All that a move changes.
pub spec data State { words: List<Word>, teachers: List<Diary> }

pub spec fn Packed.state(self) -> State { State { words: @words, teachers: @teachers } }

pub spec fn State.leads_back(self, undo: Undo, earlier: State) -> Bool {
  @can_undo(undo) and @undone(undo) == earlier
}

pub spec fn State.can_undo(self, undo: Undo) -> Bool {
  undo.id / 8 < @words.size and undo.teacher < @teachers.size
}

pub spec fn State.undone(self, undo: Undo) -> State {
  if not @can_undo(undo) { return self }
  State {
    words: @words.with_item_at(undo.id / 8, undo.word),
    teachers: @teachers.with_item_at(
      undo.teacher,
      @teachers[undo.teacher].changed(undo.taken, undo.slot, undo.occupant),
    ),
  }
}

pub spec fn Diary.changed(self, taken: Slots, slot: Slot, id: Id) -> Diary {
  var ids = @ids
  ids[slot] = id
  Diary { taken, ids }
}

// Puts a booking in a slot, where `busy` has its teacher's other slots. Whatever it displaces has
// to be moved next.
pub inline fn Packed.move(edit self, id: Id, teacher: u32, slot: Slot, busy: Slots) -> Undo {
  proved require @is_filled(), @has(id), teacher < @teachers.size
  claim @is_filled() and @slots() == (old self).slots().with_item_at(id, slot)
  claim @teachers == (old @teachers).with_item_at(
    teacher,
    (old @teachers)[teacher].changed(busy | only(slot), slot, id),
  )
  claim result.occupant == (old @teachers)[teacher].ids[slot]
  claim @state().leads_back(result, (old self).state())

  edit word = @words[word_of(id)]
  edit diary = @teachers[teacher]
  undo = Undo { id, word, teacher, taken: diary.taken, slot, occupant: diary.ids[slot] }
  word = lanes.filled(lanes.vacated(word, lane_of(id)), lane_of(id), slot)
  diary.taken = busy | only(slot)
  diary.ids[slot] = id
  proof one_lane_changed(old @words, @words, id, slot)
  undo
}

pub inline fn Packed.take_back(edit self, undo: Undo) {
  proved require @state().can_undo(undo)
  claim @state() == (old self).state().undone(undo)

  @words[word_of(undo.id)] = undo.word
  edit diary = @teachers[undo.teacher]
  diary.taken = undo.taken
  diary.ids[undo.slot] = undo.occupant
}

// Most moves are taken back, so the booking's last view is usually still right.
pub inline fn Packed.view(edit self, id: Id) -> View {
  proved require @is_filled(), @has(id)
  claim @has_view(id, result)

  word = @other_lanes(id)
  if word == @bookings[id].viewed {
    proof @stored_view_is_right(id)
    return @bookings[id].view
  }

  proof @others_are_in_word(id)
  view = @new_view(id, lanes.taken(word))
  if @families[word_of(id)].count <= lanes.count {
    (@bookings[id].viewed, @bookings[id].view) = (word, view)
    @bookings[id].viewed_words = proof_only(@words)
  }

  view
}

// Works a view out without keeping it. `in_word` has the slots of the word's other lanes.
pub inline fn Packed.new_view(self, id: Id, in_word: Slots) -> View {
  proved require @is_filled(), @has(id)
  proved require if @is_in_one_word(id) { are_others(in_word, @meetings, @slots(), id) }
  claim @has_view(id, result)

  if not @families[word_of(id)].has_reach { return @view_one_by_one(id) }
  proof @lanes_are_siblings(id)
  proof @lanes_count_siblings(id)
  (once, twice) = @bookings[id].reach.rule_out(@other_lanes(id))
  View.of(@bookings[id].available, once, twice, in_word)
}

inline fn View.of(available: Slots, once: Slots, twice: Slots, others: Slots) -> View {
  View { clear: available & ~once, one_blocker: available & once & ~twice, others }
}

simd fn Packed.view_one_by_one(self, id: Id) -> View {
  proved require @is_filled(), @has(id)
  claim @has_view(id, result)

  proof @siblings_are_together(id)
  booking = @bookings[id]
  family = @families[word_of(id)]
  var once: Slots = 0, twice: Slots = 0, others: Slots = 0
  for other_id in family.first..family.first + family.count {
    invariant every at in 0..64 {
      has_bit(once, at) == any a in 0..other_id { @rules_out(a, id, at) }
    }

    invariant every at in 0..64 {
      has_bit(twice, at) == any a in 0..other_id {
        @rules_out(a, id, at) and any b in 0..a { @rules_out(b, id, at) }
      }
    }

    invariant every at in 0..64 {
      has_bit(others, at)
        == any a in 0..other_id { is_sibling(@meetings, a, id) and @slots()[a] == at }
    }

    if other_id == id { continue }
    other = @bookings[other_id]
    slot = @slot_of(Id(other_id))
    others |= only(slot)

    // Staying with one teacher takes no walk, and the teacher's diary has the slot itself.
    if other.teacher == booking.teacher { continue }
    ruled_out = @clashes.between(other.building, booking.building).around(slot)
    twice |= once & ruled_out
    once |= ruled_out
  }

  View.of(booking.available, once, twice, others)
}

// Returns the booking of the same family that keeps this one out of the slot.
pub inline fn Packed.family_blocker(self, id: Id, slot: Slot) -> Id {
  proved require @is_filled(), @has(id), is_ruled_out(@meetings, @clashes, @slots(), id, slot)
  claim @has(result) and is_sibling(@meetings, result, id)
  claim spacing.blocks(@meetings, @clashes, @slots(), result, id, slot)

  if not @families[word_of(id)].has_reach { return @family_blocker_one_by_one(id, slot) }
  proof @lanes_are_siblings(id)
  Id(word_of(id) * lanes.count + @bookings[id].reach.blocker(@other_lanes(id), slot))
}

simd fn Packed.family_blocker_one_by_one(self, id: Id, slot: Slot) -> Id {
  proved require @is_filled(), @has(id), is_ruled_out(@meetings, @clashes, @slots(), id, slot)
  claim @has(result) and is_sibling(@meetings, result, id)
  claim spacing.blocks(@meetings, @clashes, @slots(), result, id, slot)

  proof @siblings_are_together(id)
  family = @families[word_of(id)]
  for other_id in family.first..family.first + family.count {
    if @bookings[other_id].teacher == @bookings[id].teacher { continue }
    clash = @clashes.between(@bookings[other_id].building, @bookings[id].building)
    if clash.around(@slot_of(Id(other_id))) & only(slot) != 0 { return Id(other_id) }
  }

  never
}
