test "a period is two times on the 24-hour clock" {
  expect Period.parse("9:05 - 17:30") == Period { start: 545, end: 1050 }
  expect Period.parse("00:00-24:00") == all_day and Period.parse("0:00–24:00") == all_day
}

test "anything else is refused" {
  text = each(
    "",
    "17:00",
    "17-18",
    "17:00-17:00",
    "18:00-17:00",
    "17:60-19:00",
    "17:0-18:00",
    ":30-1:00",
    "23:00-24:01",
    "017:00-18:00",
    "+7:00-18:00",
    "17:00-18:00-19:00",
  )
  expect Period.parse(text) is none
}

test "a period reads back as it's printed" (period: Period) {
  expect Period.parse(period.text(:twenty_four_hour)) == period
}

test "on the 12-hour clock, the start only has am or pm if the end's is different" {
  (written, said) = each(
    ("17:10-17:18", "5:10-5:18 pm"),
    ("09:50-10:00", "9:50-10:00 am"),
    ("11:55-12:03", "11:55 am-12:03 pm"),
    ("11:50-12:00", "11:50 am-12:00 pm"),
    ("12:00-12:10", "12:00-12:10 pm"),
    ("12:55-13:03", "12:55-1:03 pm"),
    ("00:00-00:10", "12:00-12:10 am"),
    ("00:55-01:05", "12:55-1:05 am"),
    ("23:50-24:00", "11:50 pm-12:00 am"),
    ("11:00-24:00", "11:00-12:00 am"),
    ("00:00-24:00", "12:00-12:00 am"),
  )
  expect Period.parse(written)?.text(:twelve_hour) == said
  expect Period.parse_twelve_hour(said) == Period.parse(written) and Period.parse(said) is none
}

test "every period of the day reads back from the 12-hour clock" {
  set_time_limit(120s)
  for start in 0..minutes_in_a_day {
    for end in start + 1..=minutes_in_a_day {
      period = Period { start, end }
      expect Period.parse_twelve_hour(period.text(:twelve_hour)) == period
    }
  }
}

test "a period on the 12-hour clock may have been retyped" {
  text = each("5:10-5:18 PM", "5:10–5:18pm", "05:10 pm - 05:18 Pm")
  expect Period.parse_twelve_hour(text) == Period.parse("17:10-17:18")
}

test "a period on the 12-hour clock isn't guessed at" {
  text = each(
    "",
    "pm",
    "5:10 pm",
    "5:10-5:18",
    "5:10 pm-5:18",
    "5-6 pm",
    "5:10-5:10 pm",
    "11:55-12:03 pm",
    "11:50 pm-12:10 am",
    "0:10-0:18 am",
    "12:55-13:03 pm",
    "17:10-17:18 pm",
    "5:10-5:60 pm",
    "5:10-5:18 pm pm",
    "5:10 am pm-5:18 pm",
    "5:10-5:18 é",
  )
  expect Period.parse_twelve_hour(text) is none
}

// These are short and close together, so they often touch.
type Small = Int where 0 <= it < 12

test "joined periods cover the same minutes, and none touches the next" (pairs: [(Small, Small)]) {
  periods = pairs.map(((start, extra)) => Period { start: 2 * start, end: 2 * start + 1 + extra })
  whole = joined(periods)
  for minute in 0..40 {
    expect whole.any(period => period.start <= minute < period.end)
      == periods.any(period => period.start <= minute < period.end)
  }

  for at in 1..whole.size { expect whole[at - 1].end < whole[at].start }
}
