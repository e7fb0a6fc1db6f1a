import ./input
import ./plain_keep
import ./samples { FewPeople, RequestCount, SlotCount }
import ./schedule
import ./sent

test "whatever was sent, the changes are the plain version's" (
  seed: u32,
  slots: SlotCount,
  people: FewPeople,
  requests: RequestCount,
) {
  evening = samples.evening(seed, slots, people, requests)
  rows = sent.parse(samples.sent_table(seed, evening), evening)
  decision = keep.decide(evening, rows)
  timetable = schedule.timetable_for(evening, decision.promises, 100)
  expect list(evening, decision, timetable) == plain_keep.changes_from(evening, rows, timetable)
}

// Returns the old and new times of each change.
fn times_changed(school: Str, sent_rows: [Text]) -> List<Text> {
  evening = input.parse(school)
  written = "family,teacher,building,time\n{sent_rows.join("\n")}"
  decision = keep.decide(evening, sent.parse(written, evening))
  timetable = schedule.timetable_for(evening, decision.promises, 100)
  list(evening, decision, timetable).map(change => {
    [change.was, change.now]
      .map(place => place?.time.text(:twenty_four_hour) else "none")
      .join(" to ")
  })
}

const twins = """
  evening, 17:00-17:30
  slot, 10
  teacher, Oak, Main
  family, Adams
  request, Adams, Oak, Oak, Oak
  """

test "a repeated request's times pair off earliest first, apart from one that's kept" {
  rows: List<Text> = ["18:30-18:40", "18:00-18:10", "17:00-17:10", "16:00-16:10"]
  expect times_changed(twins, rows.map(time => "Adams,Oak,Main,{time}"))
    == ["18:30-18:40 to none", "18:00-18:10 to 17:20-17:30", "16:00-16:10 to 17:10-17:20"]
}

test "a kept meeting is listed if it ends at another time" {
  rows: List<Text> = ["17:00-17:10", "17:10-17:18", "17:20-17:30"]
  expect times_changed(twins, rows.map(time => "Adams,Oak,MAIN,{time}"))
    == ["17:10-17:18 to 17:10-17:20"]
}

test "a meeting that isn't kept, but gets the same time again, isn't listed" {
  school = samples.long_walk() + "request, Adams, Ash, Oak, Elm"
  expect times_changed(school, ["Adams,Ash,Main,17:00-17:10", "Adams,Elm,Gym,17:20-17:30"])
    == ["none to 17:10-17:20"]
}
