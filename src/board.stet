// A timetable that's being worked on. Every question about it is answered with a few words.
import ./clashes { Clashes }
import ./evening { Evening, Side, Slot, max_count, max_slots }
import ./groups { Groups }
import ./masks { Clash, Slots, earlier_than, earliest, later_than, latest, only }
import ./rules
import ./spacing

// How firm a request's right to a slot is. precedence.stet says who gives way to whom.
pub type Standing =
  | ordinary
  | lost_time  // It was sent a time that couldn't be kept, so it comes before an ordinary one.
  | pinned     // It's booked, and the searches can neither move it nor unbook it.

// What the search needs to know of a request. Both people can come in the `available` slots.
pub data Meeting {
  family: u32,
  teacher: u32,
  building: u32,
  available: Slots,
  standing: Standing = :ordinary,
}

// One person's evening. `requests` means something only in the slots that are taken.
pub data Diary { taken: Slots = 0, requests: [u32; max_slots] = [0; max_slots] }

// A booking or an unbooking. It can be undone by putting the request back where it was.
data TrailEntry { request: Size, was: Slot? }

// A request's available slots, by how many booked meetings are in its way.
pub data Choices { open: Slots, one_blocker: Slots, two_blockers: Slots }

pub type Board {
  pub readonly meetings: List<Meeting>,
  pub readonly timetable: List<Slot?>,
  pub readonly teachers: List<Diary>,
  pub readonly families: List<Diary>,
  pub readonly clashes: Clashes,
  trail: List<TrailEntry> = [],
}
  claim @timetable.size == @meetings.size <= max_count
  claim every meeting in @meetings {
    meeting.teacher < @teachers.size
      and meeting.family < @families.size
      and meeting.building < @clashes.building_count
  }
  // The diaries hold just what the timetable says, so nobody has two meetings in one slot.
  claim are_diaries(@teachers, :teacher, @meetings, @timetable)
  claim are_diaries(@families, :family, @meetings, @timetable)

pub spec fn owner(meeting: Meeting, side: Side) -> Int {
  match side {
    :teacher => meeting.teacher
    :family => meeting.family
  }
}

pub spec fn are_diaries(
  diaries: [Diary],
  side: Side,
  meetings: [Meeting],
  timetable: [Slot?],
) -> Bool {
  timetable.size <= meetings.size
    and (every request in 0..timetable.size {
      if timetable[request] is some(slot) {
        diaries.get(owner(meetings[request], side)) is some(diary)
          and has_bit(diary.taken, slot)
          and diary.requests[slot] == request
      }
    })
    and every person in 0..diaries.size {
      every slot in 0..64 {
        request = diaries[person].requests[slot]
        if has_bit(diaries[person].taken, slot) {
          request < timetable.size
            and timetable[request] == slot
            and owner(meetings[request], side) == person
        }
      }
    }
}

pub spec fn Board.blocks(self, booked: Int, request: Int, slot: Int) -> Bool {
  spacing.blocks(@meetings, @clashes, @timetable, booked, request, slot)
}

pub spec fn Board.is_booked(self, request: Int) -> Bool { @timetable.get(request) is some(some(_)) }

pub spec fn Board.is_unplaced(self, request: Int) -> Bool { @timetable.get(request) is some(none) }

pub spec fn Board.can_book(self, request: Int, slot: Int) -> Bool {
  can_enter(@meetings, @timetable, request, slot)
}

pub spec fn Board.is_spaced(self) -> Bool { spacing.is_spaced(@meetings, @clashes, @timetable) }

pub spec fn Board.is_available(self, request: Int, slot: Int) -> Bool {
  0 <= request < @meetings.size and has_bit(@meetings[request].available, slot)
}

pub spec fn Board.is_open(self, request: Int, slot: Int) -> Bool {
  @is_available(request, slot)
    and every other in 0..@meetings.size { not @blocks(other, request, slot) }
}

pub spec fn Board.has_one_blocker(self, request: Int, slot: Int) -> Bool {
  @is_available(request, slot) and not @is_open(request, slot) and every a in 0..@meetings.size {
    every b in 0..@meetings.size {
      if @blocks(a, request, slot) and @blocks(b, request, slot) { a == b }
    }
  }
}

pub spec fn Board.has_up_to_two_blockers(self, request: Int, slot: Int) -> Bool {
  @is_available(request, slot) and not @is_open(request, slot) and every a in 0..@meetings.size {
    every b in 0..@meetings.size {
      every c in 0..@meetings.size {
        if @blocks(a, request, slot) and @blocks(b, request, slot) and @blocks(c, request, slot) {
          a == b or a == c or b == c
        }
      }
    }
  }
}

pub fn Board.new(evening: Evening) -> Board {
  claim spacing.describes(evening, result.meetings, result.clashes)
  claim every entry in result.timetable { entry is none }

  Board.of(evening, List<Slot?>.filled(evening.requests.size, none))
}

pub fn Board.of(evening: Evening, take timetable: List<Slot?>) -> Board {
  proved require timetable.size == evening.requests.size
  proved require rules.nobody_is_booked_twice(evening, timetable)
  claim spacing.describes(evening, result.meetings, result.clashes)
  claim result.timetable == old timetable

  grid = evening.grid
  teacher_slots = evening.teachers.map(teacher => masks.available(grid, teacher.available))
  family_slots = evening.families.map(family => masks.available(grid, family.available))
  meetings = evening.requests.map(request => Meeting {
    family: u32(request.family),
    teacher: u32(request.teacher),
    building: u32(evening.teachers[request.teacher].building),
    available: teacher_slots[request.teacher] & family_slots[request.family],
  })

  (teachers, families) = diaries(meetings, timetable, evening.teachers.size, evening.families.size)
  Board { meetings, timetable, teachers, families, clashes: Clashes.of(evening) }
}

// Starts again from this timetable, with other meetings between the same people.
pub fn Board.restart(edit self, take meetings: List<Meeting>, take timetable: List<Slot?>) {
  proved require meetings.size == @meetings.size
    and spacing.is_spaced(meetings, @clashes, timetable)
  proved require every request, meeting in meetings {
    meeting.teacher == @meetings[request].teacher
      and meeting.family == @meetings[request].family
      and meeting.building < @clashes.building_count
  }

  claim @meetings == old meetings and @timetable == old timetable

  (teacher_count, family_count) = (@teachers.size, @families.size)
  (@teachers, @families, @trail) = ([], [], [])
  (@meetings, @timetable) = (meetings, timetable)
  (@teachers, @families) = diaries(@meetings, @timetable, teacher_count, family_count)
}

pub inline fn Board.teacher_of(self, request: Size) -> read Diary {
  @teachers[@meetings[request].teacher]
}

pub inline fn Board.family_of(self, request: Size) -> read Diary {
  @families[@meetings[request].family]
}

pub fn Board.booked_count(self) -> Int { @timetable.count(entry => entry is not none) }

// Groups the requests by their teachers, or by their families.
pub inline fn Board.requests_by(self, side: Side) -> Groups {
  claim @is_grouped(result, side)

  match side {
    :teacher => Groups.of(@meetings.size, @teachers.size, request => @meetings[request].teacher)
    :family => Groups.of(@meetings.size, @families.size, request => @meetings[request].family)
  }
}

// True if each person's group has just that person's requests.
pub spec fn Board.is_grouped(self, grouped: Groups, side: Side) -> Bool {
  grouped.count() == (if side is :family { @families.size } else { @teachers.size })
    and (every person in 0..grouped.count() {
      every request in grouped.list(person) {
        request < @meetings.size and owner(@meetings[request], side) == person
      }
    })
    and every request, meeting in @meetings { grouped.list(owner(meeting, side)).has(request) }
}

// How many meetings the request's family has.
pub inline fn Board.meeting_count(self, request: Size) -> Int {
  @family_of(request).taken.count_ones()
}

// Says what one of a family's requests rules out for another, once it's booked.
pub inline fn Board.clash(self, booked: Size, other: Size) -> Clash {
  proved require booked < @meetings.size, other < @meetings.size
  claim if @meetings[booked].family == @meetings[other].family {
    every taken: Slot {
      every slot in 0..64 {
        has_bit(result.around(taken), slot)
          == spacing.is_in_the_way(@clashes, @meetings[booked], taken, @meetings[other], slot)
      }
    }
  }

  if @meetings[booked].teacher == @meetings[other].teacher { return masks.reaching(1, 1) }
  @clashes.between(@meetings[booked].building, @meetings[other].building)
}

pub fn Board.book(edit self, request: Size, slot: Slot) {
  proved require @can_book(request, slot)
  claim @timetable == (old @timetable).with_item_at(request, slot)
  claim @booked_count() == (old self).booked_count() + 1
  claim if (old self).is_spaced() and (old self).is_open(request, slot) { @is_spaced() }
  claim @follows(old self)

  @enter(request, slot)
  @trail.push(TrailEntry { request, was: none })
}

// Returns the slot that it had.
pub fn Board.unbook(edit self, request: Size) -> Slot {
  proved require @is_booked(request)
  claim @timetable == (old @timetable).with_item_at(request, none)
  claim (old @timetable)[request] == result
  claim @booked_count() == (old self).booked_count() - 1
  claim if (old self).is_spaced() { @is_spaced() }
  claim @follows(old self)

  was = @erase(request)
  @trail.push(TrailEntry { request, was })
  was
}

// Returns a point that `undo_to` can go back to.
pub fn Board.mark(self) -> Size { @trail.size }

// The timetable that `undo_to` would go back to, or none if it couldn't.
pub spec fn Board.as_of(self, mark: Int) -> [Slot?]? {
  rewound(@meetings, @timetable, @trail, mark)
}

// True if every mark of the earlier board still leads back to the same timetable.
pub spec fn Board.follows(self, earlier: Board) -> Bool {
  @mark() >= earlier.mark()
    and every mark in 0..=earlier.mark() { @as_of(mark) == earlier.as_of(mark) }
}

spec fn rewound(
  meetings: [Meeting],
  timetable: [Slot?],
  trail: [TrailEntry],
  mark: Int,
) -> [Slot?]? {
  decreases trail.size

  if trail.size <= max(mark, 0) { return timetable }
  last = trail[trail.size - 1]
  if not can_undo(meetings, timetable, last) { return none }
  rewound(meetings, timetable.with_item_at(last.request, last.was), trail[..trail.size - 1], mark)
}

spec fn can_undo(meetings: [Meeting], timetable: [Slot?], last: TrailEntry) -> Bool {
  if last.was is some(slot) {
    can_enter(meetings, timetable, last.request, slot)
  } else {
    timetable.get(last.request) is some(some(_))
  }
}

// True if the request is unplaced, and neither of its people has a meeting in the slot.
spec fn can_enter(meetings: [Meeting], timetable: [Slot?], request: Int, slot: Int) -> Bool {
  0 <= request < timetable.size == meetings.size
    and timetable[request] is none
    and every other in 0..timetable.size {
      if timetable[other] == slot {
        meetings[other].teacher != meetings[request].teacher
          and meetings[other].family != meetings[request].family
      }
    }
}

pub fn Board.undo_to(edit self, mark: Size) {
  proved require @as_of(mark) is not none
  claim (old self).as_of(mark) == @timetable and @mark() == min(mark, (old self).mark())
  claim every earlier in 0..=mark { @as_of(earlier) == (old self).as_of(earlier) }

  while @trail.size > mark and @trail.pop() is some(last) {
    invariant every earlier in 0..=mark { @as_of(earlier) == (old self).as_of(earlier) }

    if last.was is some(slot) { @enter(last.request, slot) } else { _ = @erase(last.request) }
  }
}

// Makes the changes so far final, so that no earlier mark can be used.
pub fn Board.commit(edit self) { @trail.clear() }

// Lets `move` change the timetable's slots directly, which can't be undone. The diaries are made
// again afterward, so that it has their memory meanwhile.
pub inline fn Board.rearrange(edit self, move: fn([Meeting], Clashes, edit [Slot?])) {
  proved require @is_spaced()

  (teacher_count, family_count) = (@teachers.size, @families.size)
  (@teachers, @families, @trail) = ([], [], [])
  move(@meetings, @clashes, edit @timetable)
  (@teachers, @families) = diaries(@meetings, @timetable, teacher_count, family_count)
}

// Returns the teachers' diaries, and the families'.
fn diaries(
  meetings: [Meeting],
  timetable: [Slot?],
  teacher_count: Size,
  family_count: Size,
) -> (List<Diary>, List<Diary>) {
  proved require timetable.size == meetings.size <= max_count
  proved require every meeting in meetings {
    meeting.teacher < teacher_count and meeting.family < family_count
  }

  proved require every request in 0..timetable.size {
    if timetable[request] is some(slot) {
      can_enter(meetings, timetable.with_item_at(request, none), request, slot)
    }
  }

  claim result.0.size == teacher_count and are_diaries(result.0, :teacher, meetings, timetable)
  claim result.1.size == family_count and are_diaries(result.1, :family, meetings, timetable)

  var teachers = List.filled(teacher_count, Diary {})
  var families = List.filled(family_count, Diary {})
  for request, entry in timetable {
    // Both kinds of diary hold the requests so far.
    invariant are_diaries(teachers, :teacher, meetings, timetable[..request])
    invariant are_diaries(families, :family, meetings, timetable[..request])

    slot = entry else continue
    teachers[meetings[request].teacher].add(request, slot)
    families[meetings[request].family].add(request, slot)
  }

  (teachers, families)
}

inline fn Board.enter(edit self, request: Size, slot: Slot) {
  require @timetable[request] is none
  proved require @can_book(request, slot)
  claim @timetable == (old @timetable).with_item_at(request, slot)

  meeting = @meetings[request]
  @teachers[meeting.teacher].add(request, slot)
  @families[meeting.family].add(request, slot)
  @timetable[request] = slot
}

inline fn Board.erase(edit self, request: Size) -> Slot {
  proved require @is_booked(request)
  claim @timetable == (old @timetable).with_item_at(request, none)
  claim (old @timetable)[request] == result

  slot = @timetable[request].take() else never
  meeting = @meetings[request]
  @teachers[meeting.teacher].taken &= ~only(slot)
  @families[meeting.family].taken &= ~only(slot)
  slot
}

inline fn Diary.add(edit self, request: Size, slot: Slot) {
  require @taken & only(slot) == 0

  @taken |= only(slot)
  @requests[slot] = u32(request)
}

// Sorts all of an unplaced request's slots at once, by counting clashes a bit at a time. An open
// slot leaves time to walk to and from every other meeting of the family, and not just the
// neighboring ones, so that any of them can be unbooked again.
pub fn Board.choices(self, request: Size) -> Choices {
  proved require request < @meetings.size
  claim every slot in 0..64 { has_bit(result.open, slot) == @is_open(request, slot) }
  claim every slot in 0..64 {
    if has_bit(result.one_blocker, slot) { @has_one_blocker(request, slot) }
  }

  claim every slot in 0..64 {
    if has_bit(result.two_blockers, slot) { @has_up_to_two_blockers(request, slot) }
  }

  meeting = @meetings[request]
  teacher = @teacher_of(request)
  family = @family_of(request)
  var once = teacher.taken, twice: Slots = 0, more: Slots = 0, left = family.taken
  while left != 0 {
    invariant masks.is_within(left, family.taken)
    invariant @are_counts(request, left, once, twice, more)

    spec before = left
    slot = masks.take_earliest(edit left)
    other = family.requests[slot]
    var ruled_out = @clash(other, request).around(slot)
    if @meetings[other].teacher == meeting.teacher { ruled_out &= ~only(slot) }  // It's counted.
    prove every at in 0..64 {
      every a in 0..@meetings.size {
        @is_counted(a, request, at, left)
          == (@is_counted(a, request, at, before) or (a == other and has_bit(ruled_out, at)))
      }
    }

    // The other meeting is counted once in each slot that it rules out.
    prove every at in 0..64 {
      has_bit(ruled_out, at)
        == (@is_counted(other, request, at, left) and not @is_counted(other, request, at, before))
    }

    more |= twice & ruled_out
    twice |= once & ruled_out
    once |= ruled_out
  }

  Choices {
    open: meeting.available & ~once,
    one_blocker: meeting.available & once & ~twice,
    two_blockers: meeting.available & twice & ~more,
  }
}

// True if `other` blocks the slot, and is either the teacher's meeting there, or isn't `left`.
spec fn Board.is_counted(self, other: Int, request: Int, slot: Int, left: Slots) -> Bool {
  @blocks(other, request, slot)
    and @timetable[other] is some(taken)
    and (not has_bit(left, taken)
      or (taken == slot and @meetings[other].teacher == @meetings[request].teacher))
}

spec fn Board.are_counts(
  self,
  request: Int,
  left: Slots,
  once: Slots,
  twice: Slots,
  more: Slots,
) -> Bool {
  every slot in 0..64 {
    has_bit(once, slot) == (any a in 0..@meetings.size { @is_counted(a, request, slot, left) })
      and (has_bit(once, slot) or not has_bit(twice, slot))
      and every a in 0..@meetings.size {
        every b in 0..@meetings.size {
          if a != b
              and @is_counted(a, request, slot, left)
              and @is_counted(b, request, slot, left) {
            has_bit(twice, slot) and every c in 0..@meetings.size {
              if c != a and c != b and @is_counted(c, request, slot, left) { has_bit(more, slot) }
            }
          }
        }
      }
  }
}

// Returns a booked request that keeps this one out of the slot, or none if the slot is open.
pub inline fn Board.blocker(self, request: Size, slot: Slot) -> Size? {
  proved require request < @meetings.size
  claim if result is some(other) {
    @blocks(other, request, slot)
  } else {
    every other in 0..@meetings.size { not @blocks(other, request, slot) }
  }

  claim if result is some(first) { @comes_first(first, request, slot) }

  teacher = @teacher_of(request)
  if teacher.taken & only(slot) != 0 { return Size(teacher.requests[slot]) }
  @family_blocker(request, slot, masks.every_slot)
}

// True unless the request's teacher has some other meeting than this one in the slot.
pub spec fn Board.comes_first(self, first: Int, request: Int, slot: Int) -> Bool {
  request >= 0 and request < @meetings.size and every other in 0..@meetings.size {
    if @timetable[other] == slot and @meetings[other].teacher == @meetings[request].teacher {
      other == first
    }
  }
}

// Returns the blocker that would be found next, if the first one were unbooked.
pub inline fn Board.second_blocker(self, request: Size, slot: Slot, first: Size) -> Size? {
  proved require request < @meetings.size, @is_booked(first)
  claim if result is some(other) { other != first and @blocks(other, request, slot) }
  claim if result is none and @comes_first(first, request, slot) {
    every other in 0..@meetings.size { other == first or not @blocks(other, request, slot) }
  }

  is_in_family = @meetings[first].family == @meetings[request].family
  if not is_in_family { return @family_blocker(request, slot, masks.every_slot) }
  @family_blocker(request, slot, ~only(@timetable[first] else never))
}

spec fn Board.blocks_in_family(self, other: Int, request: Int, slot: Int, among: Slots) -> Bool {
  @blocks(other, request, slot)
    and @meetings[other].family == @meetings[request].family
    and @timetable[other] is some(taken)
    and has_bit(among, taken)
}

inline fn Board.family_blocker(self, request: Size, slot: Slot, among: Slots) -> Size? {
  proved require request < @meetings.size
  claim if result is some(other) {
    @blocks_in_family(other, request, slot, among)
  } else {
    every other in 0..@meetings.size { not @blocks_in_family(other, request, slot, among) }
  }

  family = @family_of(request)

  // A blocker can't be further from the slot than the longest walk.
  prove every other in 0..@meetings.size {
    if @blocks_in_family(other, request, slot, among) {
      @blocks_in_family(other, request, slot, @clashes.widest.around(slot))
    }
  } by {
    if @timetable[other] is some(taken) {
      @clashes.widest_is_enough(@meetings[other].building, taken, @meetings[request].building, slot)
    }
  }

  var left = family.taken & among & @clashes.widest.around(slot)
  while left != 0 {
    invariant masks.is_within(left, family.taken) and masks.is_within(left, among)
    invariant every other in 0..@meetings.size {
      if @blocks_in_family(other, request, slot, among) {
        @blocks_in_family(other, request, slot, left)
      }
    }

    other = family.requests[earliest(left)]
    if @clash(other, request).around(earliest(left)) & only(slot) != 0 { return Size(other) }
    left &= left - 1
  }

  none
}

// True if the other request is the first of the family's that you come to, going from this slot.
pub spec fn Board.is_neighbor(self, other: Int, request: Int, slot: Int) -> Bool {
  0 <= request < @meetings.size
    and @timetable.get(other) is some(some(taken))
    and every between in 0..64 {
      if slot <= between < taken or taken < between <= slot {
        not has_bit(@families[@meetings[request].family].taken, between)
      }
    }
}

pub spec fn Board.is_legal(self, request: Int, slot: Int) -> Bool {
  @is_available(request, slot) and every other in 0..@meetings.size {
    not (@blocks(other, request, slot) and @is_neighbor(other, request, slot))
  }
}

// Like the open slots, but it only leaves time for the walks that the family would make. That
// allows more if the office's times make one walk longer than two others with a meeting between
// them.
pub fn Board.legal_slots(self, request: Size) -> Slots {
  proved require request < @meetings.size
  claim every slot in 0..64 { has_bit(result, slot) == @is_legal(request, slot) }

  family = @family_of(request)
  var closed = @teacher_of(request).taken, left = family.taken
  while left != 0 {
    invariant masks.is_within(left, family.taken)
    invariant every at in 0..64 {
      has_bit(closed, at) == any other in 0..@meetings.size {
        @is_counted(other, request, at, left) and @is_neighbor(other, request, at)
      }
    }

    spec was_left = left
    slot = masks.take_earliest(edit left)
    var ruled_out = @clash(family.requests[slot], request).around(slot)
    before = family.taken & earlier_than(slot)
    after = family.taken & later_than(slot)
    if before != 0 { ruled_out &= later_than(latest(before)) }
    if after != 0 { ruled_out &= earlier_than(earliest(after)) }
    spec other = family.requests[slot]
    prove before == 0 or (has_bit(family.taken, latest(before)) and latest(before) < slot)
    prove after == 0 or (has_bit(family.taken, earliest(after)) and earliest(after) > slot)
    prove every between in 0..64 {
      if has_bit(family.taken, between) {
        has_bit(before, between) == (between < slot) and has_bit(after, between) == (between > slot)
      }
    }

    prove every at in 0..64 {
      has_bit(ruled_out, at) == (@blocks(other, request, at) and @is_neighbor(other, request, at))
    }

    prove every at in 0..64 {
      every a in 0..@meetings.size {
        @is_counted(a, request, at, left)
          == (@is_counted(a, request, at, was_left) or (a == other and @blocks(a, request, at)))
      }
    }

    closed |= ruled_out
  }

  @meetings[request].available & ~closed
}

// Picks the slot that's closest to the family's other meetings, or if it has none, to the
// teacher's.
pub fn Board.handiest(self, request: Size, slots: Slots) -> Slot {
  proved require request < @meetings.size, slots != 0
  claim has_bit(slots, result)

  family = @family_of(request).taken
  masks.closest(slots, if family != 0 { family } else { @teacher_of(request).taken })
}
