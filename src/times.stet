// Times of day, and the periods in which someone can come.

pub const minutes_in_a_day = 24 * 60

// A length of time, or a time of day counted from midnight.
pub type Minutes = Int where 0 <= it <= minutes_in_a_day

pub data Period { start: Minutes, end: Minutes } where start < end

pub const all_day = Period { start: 0, end: minutes_in_a_day }

// Reads a time on the 24-hour clock, such as 9:05 or 17:30. The day ends at 24:00.
fn parse_time(text: Str) -> Minutes? {
  (hour_digits, some(minute_digits)) = text.trim().cut(':') else return none
  if hour_digits.size > 2 or minute_digits.size != 2 { return none }
  hour = try hour_digits.parse_digits(10)
  minute = try minute_digits.parse_digits(10)
  if minute >= 60 { return none }
  Minutes.of(60 * hour + minute)
}

// Reads a period such as 17:00-18:30. An office's software may have made the hyphen an en dash.
pub fn Period.parse(text: Str) -> Period? {
  hyphenated = text.replace("–", "-")
  (first, some(second)) = hyphenated.cut('-') else return none
  start = try parse_time(first)
  end = try parse_time(second)
  if start < end { Period { start, end } } else { none }
}

// A period as HH:MM-HH:MM, for claims.
pub spec fn spelled(start: Int, end: Int) -> [u8] { clock(start) + ['-'] + clock(end) }

spec fn clock(time: Int) -> [u8] {
  zero_padded(time / 60, 2) + [':'] + zero_padded(time % 60, 2)
}

pub fn Period.text(self) -> Text {
  claim result == spelled(@start, @end)

  "{time_text(@start)}-{time_text(@end)}"
}

fn time_text(time: Minutes) -> Text { "{(time / 60).zero_pad(2)}:{(time % 60).zero_pad(2)}" }

// Joins the periods that touch or overlap, so that a meeting can run from one into the next.
pub fn joined(periods: [Period]) -> List<Period> {
  var whole = List<Period>()
  for period in periods.sorted_by(each => each.start) {
    if whole.last() is some(last) and period.start <= last.end {
      whole[whole.size - 1] = Period { start: last.start, end: max(last.end, period.end) }
    } else {
      whole.push(period)
    }
  }

  whole
}
