const oak = Request { family: 0, teacher: 0 }
const elm = Request { family: 0, teacher: 1 }

fn timed(people: Request?) -> Entry { Entry { people, is_unplaced: false, is_repeat: false } }

fn unplaced(people: Request?) -> Entry { Entry { ..timed(people), is_unplaced: true } }

fn again(entry: Entry) -> Entry { Entry { ..entry, is_repeat: true } }

test "in a table that looks saved, a repeated unplaced row counts, and a repeated time doesn't" {
  entries = [unplaced(oak), again(unplaced(oak)), timed(oak), again(timed(oak))]
  expect positions(entries, [oak, oak, oak]) == [0, 1, 2, none]
}

test "in any other table, a row skips the twins of an unplaced one, repeated or not" {
  requests = [oak, oak, elm, elm]
  expect positions([unplaced(oak), timed(elm)], requests) == [0, 2]
  expect positions([unplaced(oak), again(unplaced(oak)), timed(elm)], requests) == [0, none, 2]
}

test "a row for someone who's gone takes a position too" {
  expect positions([timed(oak), timed(none), timed(oak)], [oak]) == [0, 1, 2]
}
