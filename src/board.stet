// A timetable that's being worked on. Every question about it is answered with a few words.
import ./evening { Evening, Slot, max_slots }
import ./masks { Clash, Slots, each_slot, earlier_than, earliest, later_than, latest, only }

// What the search needs to know of a request. Both people can come in the `available` slots.
pub data Meeting { family: Size, teacher: Size, building: Size, available: Slots }

// One person's evening. `requests` means something only in the slots that are taken.
pub data Diary { taken: Slots = 0, requests: [u32; max_slots] = [0; max_slots] }

pub type Board {
  pub readonly meetings: List<Meeting>,
  pub readonly timetable: List<Slot?>,
  pub readonly teachers: List<Diary>,
  pub readonly families: List<Diary>,
  building_count: Size,
  clashes: List<Clash>,  // There's one for each pair of buildings.
}

pub fn Board.new(evening: Evening) -> Board {
  grid = evening.grid
  teacher_slots = evening.teachers.map(teacher => masks.available(grid, teacher.available))
  family_slots = evening.families.map(family => masks.available(grid, family.available))
  meetings = evening.requests.map(request => Meeting {
    family: request.family,
    teacher: request.teacher,
    building: evening.teachers[request.teacher].building,
    available: teacher_slots[request.teacher] & family_slots[request.family],
  })

  var clashes = List<Clash>()
  for booked, onward in evening.walks {
    for other, outward in onward {
      clashes.push(Clash.of(grid, evening.walks[other][booked], outward))
    }
  }

  Board {
    meetings,
    timetable: List<Slot?>.filled(meetings.size, none),
    teachers: List.filled(evening.teachers.size, Diary {}),
    families: List.filled(evening.families.size, Diary {}),
    building_count: evening.buildings.size,
    clashes,
  }
}

pub inline fn Board.teacher_of(self, request: Size) -> read Diary {
  @teachers[@meetings[request].teacher]
}

pub inline fn Board.family_of(self, request: Size) -> read Diary {
  @families[@meetings[request].family]
}

// Says what one of a family's requests rules out for another, once it's booked.
pub inline fn Board.clash(self, booked: Size, other: Size) -> Clash {
  @clashes[@meetings[booked].building * @building_count + @meetings[other].building]
}

pub fn Board.book(edit self, request: Size, slot: Slot) {
  require @timetable[request] is none

  meeting = @meetings[request]
  @teachers[meeting.teacher].add(request, slot)
  @families[meeting.family].add(request, slot)
  @timetable[request] = slot
}

inline fn Diary.add(edit self, request: Size, slot: Slot) {
  require @taken & only(slot) == 0

  @taken |= only(slot)
  @requests[slot] = u32(request)
}

// Returns the slots where an unplaced request can go. This leaves time to walk to and from every
// other meeting of the family, and not just the neighboring ones, so that any of them can be taken
// away again.
pub fn Board.open_slots(self, request: Size) -> Slots {
  family = @family_of(request)
  var closed = @teacher_of(request).taken
  each_slot(family.taken, slot => {
    closed |= @clash(family.requests[slot], request).around(slot)
  })

  @meetings[request].available & ~closed
}

// Like `open_slots`, but it only leaves time for the walks that the family would make. That allows
// more if the office's times make one walk longer than two others with a meeting between them.
pub fn Board.legal_slots(self, request: Size) -> Slots {
  family = @family_of(request)
  var closed = @teacher_of(request).taken
  each_slot(family.taken, slot => {
    var ruled_out = @clash(family.requests[slot], request).around(slot)
    before = family.taken & earlier_than(slot)
    after = family.taken & later_than(slot)
    if before != 0 { ruled_out &= later_than(latest(before)) }
    if after != 0 { ruled_out &= earlier_than(earliest(after)) }
    closed |= ruled_out
  })

  @meetings[request].available & ~closed
}

// Picks the slot that's closest to the family's other meetings, or if it has none, to the
// teacher's.
pub fn Board.handiest(self, request: Size, slots: Slots) -> Slot {
  family = @family_of(request).taken
  masks.closest(slots, if family != 0 { family } else { @teacher_of(request).taken })
}
