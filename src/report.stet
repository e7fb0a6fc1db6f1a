// Writes out a timetable for the office to read.
import unicode
import ./changes { Change, Place }
import ./evening { Evening, Request, Side, Slot }
import ./groups { Groups }
import ./masks { Slots }
import ./rules
import ./times { ClockFace, Period }

data Entry { request: Size, time: Period, slot: Slot, family: Size, teacher: Size }

// What a family does on the way to a meeting from the one before, in minutes.
data Gap { walk: Int, wait: Int }

// A heading with a table below it. `requests` says which request each row is for.
data Section { heading: Text, rows: List<List<Text>>, requests: ProofOnly<List<Int>> }

// True if this is the right section for its position. Each family has one, then each teacher, and
// then the unplaced requests do if there are any, and the changes if they were asked for.
spec fn is_section(
  evening: Evening,
  timetable: [Slot?],
  changed: List<Change>?,
  clock: ClockFace,
  position: Int,
  section: Section,
) -> Bool {
  teacher = position - evening.families.size
  unplaced_sections = Int(timetable.any(entry => entry is none))
  if 0 <= position < evening.families.size {
    is_for_family(evening, timetable, clock, position, section)
  } else if 0 <= teacher < evening.teachers.size {
    is_for_teacher(evening, timetable, clock, teacher, section)
  } else if teacher == evening.teachers.size + unplaced_sections {
    changed is some(listed) and is_for_changes(listed, clock, section)
  } else {
    teacher == evening.teachers.size and is_for_unplaced(evening, timetable, section)
  }
}

// Each of the family's booked requests has one row, with its time, its teacher and their building.
spec fn is_for_family(
  evening: Evening,
  timetable: [Slot?],
  clock: ClockFace,
  family: Int,
  section: Section,
) -> Bool {
  opaque

  0 <= family < evening.families.size
    and section.heading == evening.families[family].name
    and section.rows.size == section.requests.size
    and lists_once(section.requests, owners(evening, timetable, :family), family)
    and every at, request in section.requests {
      teacher = evening.teachers[evening.requests[request].teacher]
      row = section.rows[at]
      row.size >= 3
        and is_time(row[0], evening, timetable, clock, request)
        and row[1] == teacher.name
        and row[2] == evening.buildings[teacher.building]
    }
}

// Each of the teacher's booked requests has one row, with its time and its family.
spec fn is_for_teacher(
  evening: Evening,
  timetable: [Slot?],
  clock: ClockFace,
  teacher: Int,
  section: Section,
) -> Bool {
  opaque

  0 <= teacher < evening.teachers.size
    and section.heading
      == "{evening.teachers[teacher].name} ({evening.buildings[evening.teachers[teacher].building]})"
    and section.rows.size == section.requests.size
    and lists_once(section.requests, owners(evening, timetable, :teacher), teacher)
    and every at, request in section.requests {
      row = section.rows[at]
      row.size == 2
        and is_time(row[0], evening, timetable, clock, request)
        and row[1] == evening.families[evening.requests[request].family].name
    }
}

// Each unplaced request has one row, with its family and its teacher.
spec fn is_for_unplaced(evening: Evening, timetable: [Slot?], section: Section) -> Bool {
  opaque

  section.heading == "UNPLACED"
    and section.rows.size == section.requests.size
    and section.requests == range_list(0, evening.requests.size)
      .filter(request => timetable.get(request) is some(none))
    and every at, request in section.requests {
      row = section.rows[at]
      row.size == 3
        and row[0] == evening.families[evening.requests[request].family].name
        and row[1] == evening.teachers[evening.requests[request].teacher].name
    }
}

// Each change has one row, with its family, its teacher and its old and new time and building.
spec fn is_for_changes(changed: [Change], clock: ClockFace, section: Section) -> Bool {
  opaque

  section.heading == "CHANGES"
    and section.rows.size == max(changed.size, 1)
    and every at, change in changed {
      row = section.rows[at]
      row.size == 4
        and row[0] == change.family
        and row[1] == change.teacher
        and row[2] == "was ".bytes + spelled_booking(change.was, clock)
        and row[3] == "now ".bytes + spelled_booking(change.now, clock)
    }
}

spec fn spelled_booking(place: Place?, clock: ClockFace) -> [u8] {
  booked = place else return "not booked"
  times.spelled(clock, booked.time.start, booked.time.end) + " in ".bytes + booked.building.bytes
}

// True if the list has each request that this person owns, once, and no other.
spec fn lists_once(listed: [Int], owners: [Size?], person: Int) -> Bool {
  (every request in listed { 0 <= request < owners.size and owners[request] == person })
    and (every request in 0..owners.size {
      if owners[request] == person { listed.has(request) }
    })
    and every later in 0..listed.size {
      every at in 0..later { listed[at] != listed[later] }
    }
}

// Gives each booked request's family, or each one's teacher.
spec fn owners(evening: Evening, timetable: [Slot?], side: Side) -> [Size?] {
  opaque

  claim result.size == evening.requests.size
  claim every at, request in evening.requests {
    result[at] == owner(request, timetable.get(at) else none, side)
  }

  range_list(0, evening.requests.size)
    .map(at => owner(evening.requests[at], timetable.get(at) else none, side))
}

spec fn owner(request: Request, entry: Slot?, side: Side) -> Size? {
  if entry is none { none } else if side is :family { request.family } else { request.teacher }
}

// True if the cell says when the request's meeting begins and ends.
spec fn is_time(
  cell: [u8],
  evening: Evening,
  timetable: [Slot?],
  clock: ClockFace,
  request: Int,
) -> Bool {
  timetable.get(request) is some(some(slot))
    and cell
      == times.spelled(clock, rules.begins(evening.grid, slot), rules.ends(evening.grid, slot))
}

// Passes the report to `add` a piece at a time, so that it's never all in memory.
pub fn write<E>(
  evening: Evening,
  timetable: [Slot?],
  changed: List<Change>?,
  clock: ClockFace,
  add: fn(Str) fails E,
) {
  proved require rules.is_timetable(evening, timetable)

  // Each section is added once, in order. Laying its rows out as text is only tested.
  claim before add_section(section, _) {
    is_section(evening, timetable, changed, clock, add_section.calls.size, section)
  }

  claim if succeeds {
    add_section.calls.size
      == evening.families.size
        + evening.teachers.size
        + Int(timetable.any(entry => entry is none))
        + Int(changed is not none)
  }

  by_family = booked_by(evening, timetable, :family)
  by_teacher = booked_by(evening, timetable, :teacher)

  add("FAMILIES\n\n")
  for family in 0..evening.families.size {
    add_section(family_section(evening, timetable, clock, by_family, family), add)
  }

  add("TEACHERS\n\n")
  for teacher in 0..evening.teachers.size {
    invariant add_section.calls.size == evening.families.size + teacher

    add_section(teacher_section(evening, timetable, clock, by_teacher, teacher), add)
  }

  booked = timetable.count(entry => entry is not none)
  if booked < timetable.size {
    add_section(unplaced_section(evening, timetable, by_teacher), add)
  }

  if changed is some(listed) { add_section(changes_section(listed, clock), add) }
  add("Booked {booked.with_commas()} of {timetable.size.with_noun("request")}.\n")
  add(waiting_summary(evening, timetable, by_family))
}

fn add_section<E>(section: Section, add: fn(Str) fails E) {
  var out = unicode.format_table([[section.heading]], [])  // This shows a name as the rows do.
  if section.rows.is_empty() { out.add("  no meetings\n") }
  for line in unicode.format_table(section.rows, []).lines() { out.add("  {line}\n") }
  out.add("\n")
  add(out)
}

spec fn is_grouped(booked: Groups, evening: Evening, timetable: [Slot?], side: Side) -> Bool {
  booked.count() == (if side is :family { evening.families.size } else { evening.teachers.size })
    and every person in 0..booked.count() {
      groups.is_group(booked.list(person), owners(evening, timetable, side), person)
    }
}

// Groups the booked requests by one of their two people.
fn booked_by(evening: Evening, timetable: [Slot?], side: Side) -> Groups {
  proved require timetable.size == evening.requests.size
  claim is_grouped(result, evening, timetable, side)

  people = if side is :family { evening.families.size } else { evening.teachers.size }
  Groups.of(timetable.size, people, at => {
    if timetable[at] is none { none } else { rules.person(evening.requests[at], side) }
  })
}

spec fn is_entry(entry: Entry, evening: Evening, timetable: [Slot?]) -> Bool {
  entry.request < evening.requests.size
    and timetable.get(entry.request) == some(some(entry.slot))
    and entry.time.start == rules.begins(evening.grid, entry.slot)
    and entry.time.end == rules.ends(evening.grid, entry.slot)
    and entry.family == evening.requests[entry.request].family
    and entry.teacher == evening.requests[entry.request].teacher
}

// True if there's one entry for each of these requests, and they're in order of time.
spec fn is_diary(entries: [Entry], evening: Evening, timetable: [Slot?], booked: [u32]) -> Bool {
  (every entry in entries {
    is_entry(entry, evening, timetable) and any request in booked { request == entry.request }
  })
    and (every request in booked {
      any entry in entries { entry.request == request }
    })
    and every later in 0..entries.size {
      every at in 0..later {
        entries[at].slot <= entries[later].slot and entries[at].request != entries[later].request
      }
    }
}

// Lists one person's booked requests by time.
fn diary(evening: Evening, timetable: [Slot?], booked: [u32]) -> List<Entry> {
  proved require rules.is_timetable(evening, timetable)
  proved require every request in booked { timetable.get(request) is some(some(_)) }
  proved require every later in 0..booked.size {
    every at in 0..later { booked[at] < booked[later] }
  }

  claim is_diary(result, evening, timetable, booked)

  var entries = booked.map(at => {
    slot = timetable[at] else never
    request = evening.requests[at]
    Entry {
      request: at,
      time: evening.grid.meeting(slot),
      slot,
      family: request.family,
      teacher: request.teacher,
    }
  })

  entries.sort_by(entry => entry.slot)
  entries
}

fn family_section(
  evening: Evening,
  timetable: [Slot?],
  clock: ClockFace,
  by_family: Groups,
  family: Size,
) -> Section {
  proved require rules.is_timetable(evening, timetable)
  proved require is_grouped(by_family, evening, timetable, :family), family < evening.families.size
  claim is_for_family(evening, timetable, clock, family, result)

  entries = diary(evening, timetable, by_family.members(family))
  var rows = List<List<Text>>()
  for at, entry in entries {
    invariant rows.size == at
    invariant every done in 0..at {
      teacher = evening.teachers[entries[done].teacher]
      rows[done].size >= 3
        and is_time(rows[done][0], evening, timetable, clock, entries[done].request)
        and rows[done][1] == teacher.name
        and rows[done][2] == evening.buildings[teacher.building]
    }

    teacher = evening.teachers[entry.teacher]
    var row: List<Text> = [
      entry.time.text(clock),
      teacher.name,
      evening.buildings[teacher.building],
    ]
    walk = if at == 0 { 0 } else { gap(evening, entries[at - 1], entry).walk }
    if walk > 0 { row.push("after {article(walk)} {walk}-minute walk") }
    rows.push(row)
  }

  Section {
    heading: evening.families[family].name,
    rows,
    requests: proof_only(entries.map(entry => Int(entry.request))),
  }
}

table article(minutes: Int) -> Str {
  8 or 11 or 18 or 80..=89 or 800..=899 => "an"
  else                                  => "a"
}

fn teacher_section(
  evening: Evening,
  timetable: [Slot?],
  clock: ClockFace,
  by_teacher: Groups,
  teacher: Size,
) -> Section {
  proved require rules.is_timetable(evening, timetable)
  proved require is_grouped(by_teacher, evening, timetable, :teacher),
    teacher < evening.teachers.size
  claim is_for_teacher(evening, timetable, clock, teacher, result)

  entries = diary(evening, timetable, by_teacher.members(teacher))
  building = evening.buildings[evening.teachers[teacher].building]
  Section {
    heading: "{evening.teachers[teacher].name} ({building})",
    rows: entries.map(entry => [entry.time.text(clock), evening.families[entry.family].name]),
    requests: proof_only(entries.map(entry => Int(entry.request))),
  }
}

fn gap(evening: Evening, first: Entry, second: Entry) -> Gap {
  proved require first.teacher < evening.teachers.size, second.teacher < evening.teachers.size

  walk = evening.walk(first.teacher, second.teacher)
  Gap { walk, wait: second.time.start - first.time.end - walk }
}

fn unplaced_section(evening: Evening, timetable: [Slot?], by_teacher: Groups) -> Section {
  proved require rules.is_timetable(evening, timetable)
  proved require is_grouped(by_teacher, evening, timetable, :teacher)
  claim is_for_unplaced(evening, timetable, result)

  var rows = List<List<Text>>()
  spec var listed: List<Int> = []
  for at, request in evening.requests {
    // Each row so far names the two people of the request that's listed for it.
    invariant rows.size == listed.size and every done, each in listed {
      0 <= each < at
        and rows[done].size == 3
        and rows[done][0] == evening.families[evening.requests[each].family].name
        and rows[done][1] == evening.teachers[evening.requests[each].teacher].name
    }

    if timetable[at] is not none { continue }
    family = evening.families[request.family]
    teacher = evening.teachers[request.teacher]
    shared = masks.available(evening.grid, family.available)
      & masks.available(evening.grid, teacher.available)
    var taken: Slots = 0
    for other in by_teacher.members(request.teacher) {
      taken |= masks.only(timetable[other] else never)
    }

    rows.push([family.name, teacher.name, reason(shared, taken)])
    spec listed = listed + [at]
  }

  Section { heading: "UNPLACED", rows, requests: proof_only(listed) }
}

// Says why a request is unplaced, given the slots when both people can come, and those that the
// teacher has taken.
fn reason(shared: Slots, taken: Slots) -> Str {
  if shared == 0 {
    "they have no slot in common"
  } else if shared & ~taken == 0 {
    "the teacher is booked whenever the family can come"
  } else {
    "the teacher's free slots clash with the family's meetings or walks"
  }
}

fn changes_section(changed: [Change], clock: ClockFace) -> Section {
  claim is_for_changes(changed, clock, result)

  var rows: List<List<Text>> = changed.map(change => {
    [
      change.family,
      change.teacher,
      "was {booking(change.was, clock)}",
      "now {booking(change.now, clock)}",
    ]
  })

  if rows.is_empty() { rows.push(["none"]) }
  Section { heading: "CHANGES", rows, requests: proof_only([]) }
}

fn booking(place: Place?, clock: ClockFace) -> Text {
  claim result == spelled_booking(place, clock)

  if place is some(booked) {
    "{booked.time.text(clock)} in {booked.building}"
  } else {
    "not booked"
  }
}

fn waiting_summary(evening: Evening, timetable: [Slot?], by_family: Groups) -> Text {
  proved require rules.is_timetable(evening, timetable)
  proved require is_grouped(by_family, evening, timetable, :family)

  var total = 0, longest = 0
  for family in 0..evening.families.size {
    // Nobody waits for more than a day, so the total can't overflow.
    invariant 0 <= total <= family * times.minutes_in_a_day

    entries = diary(evening, timetable, by_family.members(family))
    var own = 0
    for at in 1..entries.size {
      invariant 0 <= own <= if at <= entries.size { entries[at - 1].time.start } else { 0 }

      proof no_wait_is_negative(evening, timetable, family, by_family.list(family), entries, at)
      own += gap(evening, entries[at - 1], entries[at]).wait
    }

    total += own
    longest = max(longest, own)
  }

  if total == 0 { return "No family waits between meetings.\n" }
  "Families wait {total.with_noun("minute")} in all, and none more than {longest}.\n"
}

// A family has time for the walk from each of its rows to the next.
proof fn no_wait_is_negative(
  evening: Evening,
  timetable: [Slot?],
  family: Int,
  booked: [u32],
  entries: [Entry],
  at: Int,
) {
  require rules.is_timetable(evening, timetable),
    groups.is_group(booked, owners(evening, timetable, :family), family)
  require is_diary(entries, evening, timetable, booked), 0 < at < entries.size

  spec first = entries[at - 1]
  spec second = entries[at]
  claim first.time.end + rules.walk(evening, first.request, second.request) <= second.time.start

  prove every other in 0..timetable.size {
    if evening.requests[other].family == family and timetable[other] is some(slot) {
      not (first.slot < slot < second.slot)
    }
  } by {
    if evening.requests[other].family == family and timetable[other] is some(slot) {
      prove any entry in entries { entry.request == other and entry.slot == slot }
    }
  }
}
