import ./input
import ./plain_keep
import ./promises { no_promises }
import ./rules
import ./samples { FewPeople, RequestCount, SlotCount }
import ./schedule
import ./times { ClockFace }

test "whatever was sent, the plain version's rows keep their starts, and the rules hold" (
  seed: u32,
  slots: SlotCount,
  people: FewPeople,
  requests: RequestCount,
) {
  evening = samples.evening(seed, slots, people, requests)
  rows = sent.parse(samples.sent_table(seed, evening), evening)
  decision = decide(evening, rows)
  is_kept = plain_keep.kept_rows(evening, rows)
  expect decision.keepers.map(keeper => keeper is not none) == is_kept
  expect decision.promises.kept.count(entry => entry is not none) == is_kept.count(each => each)

  timetable = schedule.timetable_for(evening, decision.promises, 100)
  expect rules.are_kept(evening, timetable)
  for at, row in rows {
    request = decision.keepers[at] else continue
    expect plain_keep.is_for(evening, row, request)
    expect timetable[request] is some(slot) and evening.grid.meeting(slot).start == row.time.start
  }

  // As many of a repeated request have first choice as were sent a time that isn't kept.
  all = List.filled_by(requests, request => request)
  for request in all {
    twins = all.filter(other => evening.requests[other] == evening.requests[request])
    sent_count = rows.count(row => plain_keep.is_for(evening, row, request))
    promised = twins.count(other => {
      decision.promises.has_lost[other] != (decision.promises.kept[other] is not none)
    })

    expect promised == min(sent_count, twins.size)
  }
}

test "an evening's own table is all kept on either clock, each time by its own request" (
  seed: u32,
  slots: SlotCount,
  people: FewPeople,
  requests: RequestCount,
) {
  evening = samples.evening(seed, slots, people, requests)
  timetable = schedule.timetable_for(evening, no_promises(evening), each(0, 300))
  var written = ""
  sent.write(evening, timetable, each(ClockFace.all), piece => written.add(piece))
  expect decide(evening, sent.parse(written, evening)).promises
    == Promises { ..no_promises(evening), kept: timetable }
}

test "a start has to be a slot's, but the end and the building don't matter" {
  evening = input.parse("""
    evening, 17:00-17:25
    slot, 10
    teacher, Oak, Main
    family, Adams
    request, Adams, Oak
    """)
  time = each("16:50-17:00", "16:55-17:05", "17:05-17:15", "17:10-17:11", "17:20-17:25")
  rows = sent.parse("family,teacher,building,time\nAdams,Oak,Gym,{time}", evening)
  expect decide(evening, rows).promises
    == if time == "17:10-17:11" {
      Promises { kept: [1], has_lost: [false] }
    } else {
      Promises { kept: [none], has_lost: [true] }
    }
}

test "an evening's own table comes back, whichever of its twins are unplaced" {
  evening = input.parse("""
    evening, 17:00-17:20
    slot, 10
    teacher, Oak, Main, 17:00-17:10
    teacher, Elm, Main
    family, Adams
    family, Baker
    request, Adams, Oak, Oak, Oak
    request, Baker, Elm, Elm
    """)
  var timetable: List<Slot?> = [none, none, none, 1, 0]
  timetable[each(0..3)] = 0
  var written = ""
  sent.write(evening, timetable, :twenty_four_hour, piece => written.add(piece))
  expect decide(evening, sent.parse(written, evening)).promises.kept == timetable
}
