import ./evening { Grid }
import ./times { Minutes }

const grid = Grid { start: 600, slot_count: 64, slot_minutes: 5, meeting_minutes: 4 }

data Meeting { slot: Slot, inward: Minutes, outward: Minutes }

fn expect_plain_answers(meetings: [Meeting?]) {
  var word = empty, reach = Reach {}, slots: Slots = 0, ruled_out = [Slots(0); count]
  for lane, entry in meetings.first_items(count) {
    meeting = entry else continue
    clash = Clash.of(grid, meeting.inward, meeting.outward)
    expect vacated(filled(word, lane, meeting.slot), lane) == word
    word = filled(word, lane, meeting.slot)
    expect slot_in(word, lane) == meeting.slot
    reach.add(lane, clash)
    slots |= masks.only(meeting.slot)
    ruled_out[lane] = clash.around(meeting.slot)
  }

  expect taken(word) == slots
  (once, twice) = reach.rule_out(word)
  for slot in 0..64 {
    bit = masks.only(slot)
    blockers = ruled_out.count(each => each & bit != 0)
    expect (once & bit != 0) == (blockers >= 1) and (twice & bit != 0) == (blockers >= 2)
    if ruled_out.find_where(each => each & bit != 0) is some(lane) {
      expect reach.blocker(word, slot) == lane
    }
  }
}

test "the lanes rule out what each meeting's masks do" (meetings: [Meeting?]) {
  expect_plain_answers(meetings)
}

test "no lane carries into the next, at the ends of the evening or with the longest walks" {
  meeting = Meeting { slot: each(0, 1, 62, 63), inward: each(0, 1440), outward: each(0, 1440) }
  neighbor: Meeting? = each(none, Meeting { slot: 30, inward: 7, outward: 2 })
  expect_plain_answers([meeting, neighbor, meeting, none, none, none, neighbor, meeting])
}
