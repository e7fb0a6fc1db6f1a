// What the claims in packed.stet say of its lists, and the lemmas that they need.
part of packed

// A booking's byte, which is 127 if its lane is vacant.
spec fn byte_in(words: [Word], id: Int) -> Int {
  if 0 <= id < 8 * words.size { lanes.at(words[id / 8], id % 8) } else { 127 }
}

spec fn slot_for(byte: Int) -> Slot? {
  if 0 <= byte < 64 { byte } else { none }
}

spec fn slots_in(words: [Word]) -> [Slot?] {
  opaque

  claim result.size == 8 * words.size
  claim every id in 0..result.size { result[id] == slot_for(byte_in(words, id)) }

  range_list(0, 8 * words.size).map(id => slot_for(byte_in(words, id)))
}

proof fn one_lane_changed(before: [Word], after: [Word], id: Int, slot: Slot) {
  require 0 <= id < 8 * before.size,
    after.size == before.size,
    after == before.with_item_at(id / 8, after[id / 8])
  require every lane in 0..8 {
    lanes.at(after[id / 8], lane)
      == if lane == id % 8 { slot } else { lanes.at(before[id / 8], lane) }
  }

  claim every other: Int {
    byte_in(after, other) == if other == id { slot } else { byte_in(before, other) }
  }

  claim slots_in(after) == slots_in(before).with_item_at(id, slot)
}

spec fn is_booking(families: [Family], id: Int) -> Bool {
  0 <= id < 8 * families.size and id < families[id / 8].first + families[id / 8].count
}

// True if each family has a run of words to itself, with its bookings in the first lanes.
spec fn are_families(families: [Family]) -> Bool {
  every word, family in families {
    family.first % 8 == 0
      and family.first <= 8 * word < family.first + family.count <= 8 * families.size
      and every other_word, other in families {
        (other.number == family.number)
            == (family.first <= 8 * other_word < family.first + family.count)
          and if other.number == family.number {
            other.first == family.first and other.count == family.count
          }
      }
  }
}

spec fn is_layout(families: [Family], firsts: [Id], counts: [u8]) -> Bool {
  firsts.size == counts.size
    and (every word, family in families {
      0 <= family.number < counts.size
        and family.first == firsts[family.number]
        and family.count == counts[family.number]
        and family.first <= 8 * word < family.first + family.count
    })
    and every number in 0..counts.size {
      firsts[number] % 8 == 0
        and firsts[number] + counts[number] <= 8 * families.size
        and every word in 0..families.size {
          if firsts[number] <= 8 * word < firsts[number] + counts[number] {
            families[word].number == number
          }
        }
    }
}

spec fn are_filled(words: [Word], families: [Family]) -> Bool {
  every id in 0..8 * words.size {
    if is_booking(families, id) { byte_in(words, id) < 64 } else { byte_in(words, id) == 127 }
  }
}

spec fn is_for(booking: Booking, meeting: Meeting) -> Bool {
  booking.available == meeting.available
    and booking.teacher == meeting.teacher
    and booking.building == meeting.building
}

spec fn only_reaches_differ(bookings: [Booking], earlier: [Booking]) -> Bool {
  bookings.size == earlier.size and every id in 0..bookings.size {
    bookings[id] == Booking { ..earlier[id], reach: bookings[id].reach }
  }
}

// True if the reach has the distances to each of the family's other bookings, whose teachers
// differ.
spec fn is_reach(
  reach: Reach,
  meetings: [Meeting],
  clashes: Clashes,
  family: Family,
  id: Int,
) -> Bool {
  family.count <= 8 and is_reach_below(reach, meetings, clashes, family.first, family.count, id)
}

spec fn is_reach_below(
  reach: Reach,
  meetings: [Meeting],
  clashes: Clashes,
  first: Int,
  count: Int,
  id: Int,
) -> Bool {
  0 <= id < meetings.size and 0 <= first and first + count <= meetings.size and every lane in 0..8 {
    if lane < count and first + lane != id {
      other = meetings[first + lane]
      other.teacher != meetings[id].teacher
        and lanes.at(reach.before, lane) == clashes.distance(meetings[id].building, other.building)
        and lanes.at(reach.after, lane) == clashes.distance(other.building, meetings[id].building)
    } else {
      lanes.at(reach.before, lane) == 0 and lanes.at(reach.after, lane) == 0
    }
  }
}

// True if the teachers' diaries hold just these slots.
pub spec fn are_diaries(teachers: [Diary], meetings: [Meeting], slots: [Slot?]) -> Bool {
  slots.size == meetings.size
    and (every id in 0..slots.size {
      if slots[id] is some(slot) {
        teachers.get(meetings[id].teacher) is some(diary)
          and has_bit(diary.taken, slot)
          and diary.ids[slot] == id
      }
    })
    and every teacher in 0..teachers.size {
      every slot in 0..64 {
        id = teachers[teacher].ids[slot]
        if has_bit(teachers[teacher].taken, slot) {
          id < slots.size and slots[id] == slot and meetings[id].teacher == teacher
        }
      }
    }
}

// Counts the booked requests below n.
spec fn rank(timetable: [Slot?], n: Int) -> Int {
  claim 0 <= result <= max(n, 0)

  if n <= 0 {
    0
  } else {
    rank(timetable, n - 1) + Int(timetable.get(n - 1) is some(some(_)))
  }
}

spec fn is_in_order(in_order: [Id], ids: [Int], timetable: [Slot?]) -> Bool {
  ids.size == timetable.size
    and in_order.size == rank(timetable, timetable.size)
    and every request in 0..timetable.size {
      if timetable[request] is not none {
        in_order.get(rank(timetable, request)) is some(id) and id == ids[request]
      }
    }
}

spec fn is_booked_for(meetings: [Meeting], timetable: [Slot?], family: Int, request: Int) -> Bool {
  timetable.get(request) is some(some(_))
    and meetings.get(request) is some(meeting)
    and meeting.family == family
}

// Counts one family's booked requests below n.
spec fn booked_below(meetings: [Meeting], timetable: [Slot?], family: Int, n: Int) -> Int {
  claim 0 <= result <= max(n, 0)

  if n <= 0 { return 0 }
  booked_below(meetings, timetable, family, n - 1)
    + Int(is_booked_for(meetings, timetable, family, n - 1))
}

proof fn booked_below_grows(meetings: [Meeting], timetable: [Slot?], family: Int, a: Int, b: Int) {
  about booked_below(meetings, timetable, family, a), booked_below(meetings, timetable, family, b)
  claim if a <= b {
    booked_below(meetings, timetable, family, a)
        + Int(a < b and is_booked_for(meetings, timetable, family, a))
      <= booked_below(meetings, timetable, family, b)
  }
}

// The family's other bookings are those in its run of lanes.
proof fn Packed.siblings_are_together(self, id: Id) {
  require @is_filled(), @has(id)

  spec family = @families[id / 8]
  claim family.first <= id < family.first + family.count <= @bookings.size
  claim every other in 0..@bookings.size {
    (family.first <= other < family.first + family.count)
      == (@has(other) and @meetings[other].family == @meetings[id].family)
  }

  claim every other in 0..@bookings.size { @has(other) == (@slots()[other] is not none) }
}

proof fn Packed.others_are_in_word(self, id: Id) {
  require @is_filled(), @has(id)
  claim if @is_in_one_word(id) {
    are_others(lanes.taken(@other_lanes(id)), @meetings, @slots(), id)
  }

  if @is_in_one_word(id) {
    @siblings_are_together(id)
    @other_lanes_are(id)
  }
}

proof fn Packed.other_lanes_are(self, id: Id) {
  require @is_filled(), @is_in_one_word(id)

  spec first = @families[id / 8].first
  claim first == id / 8 * 8
  claim every lane in 0..8 {
    lanes.at(@other_lanes(id), lane)
      == if first + lane == id { 127 } else { byte_in(@words, first + lane) }
  }

  claim every other in first..first + 8 {
    other == id or byte_in(@words, other) == lanes.at(@other_lanes(id), other - first)
  }
}

// A lane covers a slot just if its booking rules that slot out.
proof fn Packed.lanes_are_siblings(self, id: Id) {
  require @is_filled(), @has(id), @families[id / 8].has_reach

  spec first = id / 8 * 8
  spec reach = @bookings[id].reach
  claim reach.suits(@other_lanes(id))
  claim every slot in 0..64 {
    every lane in 0..8 {
      reach.covers(@other_lanes(id), lane, slot) == @rules_out(first + lane, id, slot)
    }
  }

  claim every slot in 0..64 {
    every other in 0..@bookings.size {
      if @rules_out(other, id, slot) {
        first <= other < first + 8 and reach.covers(@other_lanes(id), other - first, slot)
      }
    }
  }

  @other_lanes_are(id)
}

proof fn Packed.lanes_count_siblings(self, id: Id) {
  require @is_filled(), @has(id), @families[id / 8].has_reach

  spec reach = @bookings[id].reach
  claim every slot in 0..64 {
    reach.one_covers(@other_lanes(id), 8, slot)
      == is_ruled_out(@meetings, @clashes, @slots(), id, slot)
  }

  claim every slot in 0..64 {
    reach.two_cover(@other_lanes(id), 8, slot)
      == is_ruled_out_twice(@meetings, @clashes, @slots(), id, slot)
  }

  @lanes_are_siblings(id)
}

// A view only depends on the slots of the family's other bookings.
pub proof fn view_is_kept(
  view: View,
  meetings: [Meeting],
  clashes: Clashes,
  before: [Slot?],
  after: [Slot?],
  id: Int,
) {
  require is_view(view, meetings, clashes, before, id), before.size == after.size
  require every other in 0..before.size {
    if is_sibling(meetings, other, id) { before[other] == after[other] }
  }

  claim is_view(view, meetings, clashes, after, id)
}

proof fn Packed.stored_view_is_right(self, id: Id) {
  require @is_filled(), @has(id), @bookings[id].viewed == @other_lanes(id)
  claim @has_view(id, @bookings[id].view)

  spec then = @bookings[id].viewed_words

  view_is_kept(@bookings[id].view, @meetings, @clashes, slots_in(then), @slots(), id)
}

// True if no family has two meetings in one slot.
spec fn are_single(meetings: [Meeting], timetable: [Slot?]) -> Bool {
  timetable.size == meetings.size and every a in 0..meetings.size {
    every b in 0..a {
      timetable[a] is none
        or timetable[a] != timetable[b]
        or meetings[a].family != meetings[b].family
    }
  }
}

// So a family's count fits in a byte.
proof fn one_for_each_slot(meetings: [Meeting], timetable: [Slot?], family: Int, n: Int) {
  require are_single(meetings, timetable), 0 <= n <= meetings.size
  claim booked_below(meetings, timetable, family, n)
    == slots_below(meetings, timetable, family, n).count_ones()

  if n > 0 {
    one_for_each_slot(meetings, timetable, family, n - 1)
    if timetable[n - 1] is some(slot) {
      masks.one_more(slots_below(meetings, timetable, family, n - 1), slot)
    }
  }
}

spec fn slots_below(meetings: [Meeting], timetable: [Slot?], family: Int, n: Int) -> Slots {
  claim every slot in 0..64 {
    if has_bit(result, slot) {
      any at in 0..n {
        is_booked_for(meetings, timetable, family, at) and timetable[at] == slot
      }
    }
  }

  if n <= 0 { return 0 }
  earlier = slots_below(meetings, timetable, family, n - 1)
  if is_booked_for(meetings, timetable, family, n - 1) and timetable[n - 1] is some(slot) {
    earlier | only(slot)
  } else {
    earlier
  }
}
