import ./input

const school = """
  evening, 17:00-17:30
  slot, 10
  meeting, 8
  teacher, "Mr ""Oak\"\"", Main Hall
  family, "Chen, Mei"
  family, #2 Baker
  request, "chen, mei", "MR ""OAK\"\""
  request, #2 Baker, "Mr ""Oak\"\"", "Mr ""Oak\"\""
  """

fn text(evening: Evening, timetable: [Slot?]) -> Text {
  var out = ""
  write(evening, timetable, piece => out.add(piece))
  out
}

test "names are written as declared, and quoted only where CSV needs it" {
  expect text(input.parse(school), [1, 2, 0]).lines() == [
    "family,teacher,building,time",
    `"Chen, Mei","Mr ""Oak""",Main Hall,17:10-17:18`,
    `#2 Baker,"Mr ""Oak""",Main Hall,17:20-17:28`,
    `#2 Baker,"Mr ""Oak""",Main Hall,17:00-17:08`,
  ]
}
