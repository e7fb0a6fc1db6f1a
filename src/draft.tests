import ./backtrack
import ./first_pass
import ./input
import ./plain_backtrack
import ./plain_first_pass
import ./plain_shorten
import ./samples { ManyPeople, SlotCount }
import ./shorten

fn around(evening: Evening, pinned: [Slot?]) -> Board {
  board_for(evening, Start.at(pinned), List.filled(pinned.size, false), :everyone)
}

test "a request only needs time to walk to the pinned meetings on each side of it" {
  evening = input.parse(samples.long_walk("17:00-17:50") + "request, Adams, Ash, Oak, Elm")
  expect around(evening, [1, 2, none]).choices(2).open == 0b11000
}

test "the wait after a pinned meeting is shortened, and no steps are spent on that meeting" {
  evening = input.parse("""
    evening, 17:00-18:00
    slot, 10
    teacher, Oak, Main
    teacher, Elm, Main, 17:10-17:20, 17:50-18:00
    family, Adams
    request, Adams, Oak, Elm
    """)
  var board = around(evening, [0, none])
  board.book(1, 5)
  shorten.shorten_waits(edit board, each(1, 1000))
  expect board.timetable == [0, 1]
}

test "around pinned meetings, the searches give the plain versions' timetables" (
  seed: u32,
  slots: SlotCount,
  people: ManyPeople,
  requests: u8,
) {
  evening = samples.evening(seed, slots, people, requests)
  has_lost = List.filled_by(requests, request => request % 3 == 0)
  start = Start.at(samples.bookings(seed, evening))
  var board = board_for(evening, start, has_lost, each(Round.all))
  var expected = copy board
  first_pass.book_all(edit board)
  backtrack.book_more(edit board, 300)
  shorten.shorten_waits(edit board, 300)
  plain_first_pass.book_all(edit expected)
  plain_backtrack.book_more(edit expected, 300)
  plain_shorten.shorten_waits(edit expected, 300)
  expect board.timetable == expected.timetable
}
