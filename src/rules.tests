import ./input

// The requests are Adams with Oak, Adams with Elm, and Baker with Oak.
const school = """
  evening, 17:00-17:40
  slot, 10
  meeting, 8
  teacher, Oak, Main
  teacher, Elm, Annex, 17:00-17:35
  walk, Main, Annex, 3
  walk, Annex, Main, 2
  family, Adams
  family, Baker, 17:00-17:18
  request, Adams, Oak, Elm
  request, Baker, Oak
  """

fn accepts(timetable: [Slot?]) -> Bool { are_kept(input.parse(school), timetable) }

test "a walk can take all of the time between two meetings, but no more" {
  expect accepts([1, 0, 0]) and accepts([0, 2, 1])
  expect not accepts([0, 1, 1])
}

test "nobody can be booked twice at once" {
  expect not accepts([0, 2, 0]) and not accepts([2, 2, 0])
}

test "a meeting has to be within the evening, and within both people's times" {
  expect not accepts([4, 0, 0]) and not accepts([0, 3, 1]) and not accepts([1, 0, 2])
}

test "a request can be unplaced only if it has no legal slot" {
  expect accepts([2, 1, 0]) and not accepts([2, 1, none]) and not accepts([none, none, none])
  expect are_kept(input.parse(school.replace("17:18", "17:17")), [0, 2, none])
}

test "there's exactly one entry for each request" {
  expect not accepts([1, 0]) and not accepts([1, 0, 0, none])
}
