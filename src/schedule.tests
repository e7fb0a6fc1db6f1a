import ./input
import ./plain
import ./promises { no_promises }
import ./samples { People, SlotCount }

test "the search keeps every rule" (seed: u32, slots: SlotCount, people: People, requests: u8) {
  evening = samples.evening(seed, slots, people, requests)
  expect rules.are_kept(evening, run_stages(evening, no_promises(evening), each(0, 500)))
}

test "a meeting on the way can make a long walk unnecessary" {
  school = samples.long_walk(ash: "17:00-17:10", elm: "17:20-17:30")
  evening = input.parse(school + "request, Adams, Ash, Elm, Oak")
  expect timetable_for(evening, no_promises(evening), 0) == [0, 2, 1]
}

test "twins can see one teacher back to back, though other rooms of the building are a walk away" {
  evening = input.parse("""
    evening, 17:00-17:20
    slot, 10
    teacher, Oak, Main
    walk, Main, Main, 2
    family, Adams
    request, Adams, Oak, Oak
    """)
  expect timetable_for(evening, no_promises(evening), each(0, 1000)).all(entry => entry is not none)
}

test "the search keeps every rule around kept meetings, and moves none of them" (
  seed: u32,
  slots: SlotCount,
  people: People,
  requests: u8,
) {
  evening = samples.evening(seed, slots, people, requests)
  kept = samples.bookings(seed, evening)
  has_lost = List.filled_by(requests, request => kept[request] is none and request % 3 == 0)
  timetable = run_stages(evening, Promises { kept, has_lost }, each(0, 500))
  expect rules.are_kept(evening, timetable)
  for request, entry in kept { expect entry is none or timetable[request] == entry }
}

test "a finished timetable comes back at once, however much work is allowed" (seed: u32) {
  evening = samples.evening(seed, 12, 4, 30)
  kept = timetable_for(evening, no_promises(evening), each(0, 500))
  expect timetable_for(evening, Promises { ..no_promises(evening), kept }, Int.max_value()) == kept
}

fn scheduled(file: Str, lost: [Int], work: Work) -> List<Slot?> {
  (evening, promises) = samples.after_losing(file, lost)
  timetable_for(evening, promises, work)
}

test "a request that lost its time doesn't give way to a family with fewer meetings" {
  file = """
    evening, 17:00-17:20
    slot, 10
    teacher, Oak, Main
    family, Adams
    family, Baker, 17:00-17:10
    request, Baker, Oak
    request, Adams, Oak, Oak
    """
  expect scheduled(file, [1, 2], each(0, 1, 1000))[0] is none
}

test "a request that lost its time moves over, if that makes room for another" {
  file = """
    evening, 17:00-17:20
    slot, 10
    teacher, Oak, Main
    family, Adams
    family, Baker, 17:00-17:10
    request, Adams, Oak
    request, Baker, Oak
    """
  expect scheduled(file, [0], 1000) == [1, 0]
}

test "requests that lost their times backtrack before any other is booked" {
  file = """
    evening, 17:00-17:40
    slot, 10
    teacher, Oak, Main
    family, Adams, 17:00-17:10, 17:30-17:40
    family, Baker, 17:00-17:30
    family, Evans, 17:30-17:40
    request, Adams, Oak
    request, Baker, Oak, Oak, Oak
    request, Evans, Oak
    """
  timetable = scheduled(file, [0, 1, 2, 3], 1000)
  expect timetable.map(entry => entry is none) == [false, false, false, false, true]
}

test "first choice includes a slot that needs a meeting on the way" {
  file = samples.long_walk(ash: "17:00-17:10", oak: "17:10-17:20", elm: "17:20-17:30") + """
    family, Baker
    request, Adams, Ash, Elm, Oak
    request, Baker, Ash, Elm
    """
  expect scheduled(file, [0, 1, 2], each(0, 1000)) == [0, 2, 1, none, none]
}

// Some meetings are kept in half of these, and two in three of the other requests lost their times.
fn sample_promises(seed: u32, evening: Evening) -> Promises {
  kept = if seed % 2 == 0 { samples.bookings(seed, evening) } else { no_promises(evening).kept }
  Promises { kept, has_lost: List.filled_by(kept.size, at => kept[at] is none and at % 3 > 0) }
}

// The first 400 are small and draw kept meetings, and the rest are more crowded.
fn first_choice_sample(number: Int) -> (Evening, Promises) {
  seed = u32(number % 400)
  if number >= 400 {
    crowded = samples.evening(seed, 7, 4, 24)
    return (crowded, sample_promises(seed, crowded))
  }

  small = samples.evening(seed, 5, 3, 12)
  kept = samples.bookings(seed, small)
  (small, Promises { kept, has_lost: List.filled_by(12, at => kept[at] is none and at % 2 == 0) })
}

test "no choice of meetings that had no time could be given up for a request that lost its own" {
  (evening, promises) = first_choice_sample(each(0..600))
  timetable = timetable_for(evening, promises, each(0, 30, 1000))
  expect not plain.keeps_out_a_lost_time(evening, promises, timetable)
}

test "no request is left out for one with less right to the slot" (seed: u32, people: People) {
  evening = samples.evening(seed, each(3, 12), people, 40)
  promises = each(no_promises(evening), sample_promises(seed, evening))
  timetable = timetable_for(evening, promises, each(0, 30, 1000))
  expect not plain.loses_a_slot_unfairly(evening, promises, timetable)
}
