import ./plain
import ./rules
import ./samples

fn settled(file: Str, lost: [Int], take timetable: List<Slot?>) -> List<Slot?> {
  (evening, promises) = samples.after_losing(file, lost)
  var board = Board.of(evening, timetable)
  settle(evening, promises, edit board)
  board.timetable
}

test "a request that lost its time takes the slot that costs the fewest meetings" {
  file = """
    evening, 17:00-17:20
    slot, 10
    teacher, Oak, Main
    teacher, Elm, Main, 17:00-17:10
    family, Adams
    family, Baker, 17:00-17:10
    family, Chen, 17:10-17:20
    request, Adams, Elm
    request, Baker, Oak
    request, Chen, Oak
    request, Adams, Oak
    """
  expect settled(file, [3], [0, 0, 1, none]) == [0, 0, none, 1]
}

// Adams only has time to get from Ash to Elm by way of Oak, whom Baker wants too.
const long_walk = samples.long_walk(oak: "17:10-17:20") + """
  family, Baker
  request, Baker, Oak
  request, Adams, Ash, Oak, Elm
  """

test "a meeting that breaks up a long walk goes with one that needs it, unless that was sent" {
  expect settled(long_walk, [0, 1], [none, 0, 1, 2]) == [1, 0, none, none]
  expect settled(long_walk, [0, 3], [none, 0, 1, 2]) == [1, none, none, 2]
  expect settled(long_walk, [0, 1, 3], [none, 0, 1, 2]) == [none, 0, 1, 2]
}

test "asking first doesn't take a meeting that breaks up a long walk" {
  expect settled(long_walk, [], [none, 0, 1, 2]) == [none, 0, 1, 2]
  expect settled(long_walk.replace("Gym, 30", "Gym, 10"), [], [none, 0, 1, 2]) == [1, 0, none, 2]
}

test "from any timetable, it keeps the rules, and leaves nobody out unfairly" (seed: u32) {
  evening = samples.evening(seed, 7, 4, 24)
  booked = samples.bookings(seed, evening)
  kept = List.filled_by(24, at => if evening.requests[at].family == 0 { booked[at] } else { none })
  has_lost = List.filled_by(24, at => kept[at] is none and at % 2 == 0)
  var board = Board.of(evening, booked)
  settle(evening, Promises { kept, has_lost }, edit board)
  expect rules.are_kept(evening, board.timetable)
  expect not plain.keeps_out_a_lost_time(evening, Promises { kept, has_lost }, board.timetable)
  expect not plain.loses_a_slot_unfairly(evening, Promises { kept, has_lost }, board.timetable)
  for request, entry in kept { expect entry is none or board.timetable[request] == entry }
}
