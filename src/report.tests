import ./input

const school = """
  evening, 17:00-17:40
  slot, 10
  teacher, Ms Oak, Main
  teacher, Mr Müller, Annex, 17:20-17:40
  teacher, Dr Ash, Main
  walk, Main, Annex, 4
  family, Adams
  family, Baker, 17:00-17:10
  family, Clark, 17:10-17:30
  request, Adams, Mr Müller, Ms Oak
  request, Baker, Ms Oak, Mr Müller
  request, Clark, Mr Müller, Ms Oak
  """

fn text(evening: Evening, timetable: [Slot?]) -> Text {
  var out = ""
  write(evening, timetable, piece => out.add(piece))
  out
}

test "it lists each request as booked, or as unplaced with the reason" {
  expect text(input.parse(school), [3, 0, none, none, none, 1]) == """
    FAMILIES

    Adams
      17:00-17:10  Ms Oak     Main
      17:30-17:40  Mr Müller  Annex  after a 4-minute walk

    Baker
      no meetings

    Clark
      17:10-17:20  Ms Oak  Main

    TEACHERS

    Ms Oak (Main)
      17:00-17:10  Adams
      17:10-17:20  Clark

    Mr Müller (Annex)
      17:30-17:40  Adams

    Dr Ash (Main)
      no meetings

    UNPLACED
      Baker  Ms Oak     the teacher is booked whenever the family can come
      Baker  Mr Müller  they have no slot in common
      Clark  Mr Müller  the teacher's free slots clash with the family's meetings or walks

    Booked 3 of 6 requests.
    Families wait 16 minutes in all, and none more than 16.

    """
}

test "a name can't send escapes to the terminal" {
  evening = input.parse(school.replace("Adams", "A\u{1b}[2J").replace("Oak", "O\u{1b}[2J"))
  expect not text(evening, [3, 0, none, none, none, 1]).contains("\u{1b}")
}
