import ./input
import ./samples

type SlotCount = Int where 1 <= it <= 64
type People = Int where 1 <= it <= 8

test "the search keeps every rule" (seed: u32, slots: SlotCount, people: People, requests: u8) {
  evening = samples.evening(seed, slots, people, requests)
  expect rules.are_kept(evening, search(evening, no_promises(evening), each(0, 500)))
}

test "a meeting on the way can make a long walk unnecessary" {
  evening = input.parse("""
    evening, 17:00-17:30
    slot, 10
    teacher, Oak, Main, 17:00-17:10
    teacher, Ash, Gym, 17:20-17:30
    teacher, Elm, Annex
    walk, Main, Annex, 0
    walk, Annex, Gym, 0
    walk, Main, Gym, 30
    family, Adams
    request, Adams, Oak, Ash, Elm
    """)
  expect timetable_for(evening, no_promises(evening), 0) == [0, 2, 1]
}

test "twins can see one teacher back to back, though other rooms of the building are a walk away" {
  evening = input.parse("""
    evening, 17:00-17:20
    slot, 10
    teacher, Oak, Main
    walk, Main, Main, 2
    family, Adams
    request, Adams, Oak, Oak
    """)
  expect timetable_for(evening, no_promises(evening), each(0, 1000)).all(entry => entry is not none)
}

test "the search keeps every rule around kept meetings, and moves none of them" (
  seed: u32,
  slots: SlotCount,
  people: People,
  requests: u8,
) {
  evening = samples.evening(seed, slots, people, requests)
  kept = samples.bookings(seed, evening)
  timetable = search(evening, Promises { kept }, each(0, 500))
  expect rules.are_kept(evening, timetable)
  for request, entry in kept { expect entry is none or timetable[request] == entry }
}

test "a finished timetable comes back at once, however much work is allowed" (seed: u32) {
  evening = samples.evening(seed, 12, 4, 30)
  kept = timetable_for(evening, no_promises(evening), each(0, 500))
  expect timetable_for(evening, Promises { kept }, Int.max_value()) == kept
}
