// Times of day, and the periods in which someone can come.

pub const minutes_in_a_day = 24 * 60

// A length of time, or a time of day counted from midnight.
pub type Minutes = Int where 0 <= it <= minutes_in_a_day

pub data Period { start: Minutes, end: Minutes } where start < end

pub const all_day = Period { start: 0, end: minutes_in_a_day }

// The clock that times are printed on.
pub table ClockFace | hours: Str {
  twelve_hour       | "12"
  twenty_four_hour  | "24"
}

pub ClockFace is Shown {
  fn text(self) -> Text { @hours }
}

pub ClockFace is FromText {
  misfit = "has to be 12 or 24"

  fn read(text: Str) -> ClockFace? { ClockFace.all.first_where(clock => clock.hours == text) }
}

// Reads a time on the 24-hour clock, such as 9:05 or 17:30. The day ends at 24:00.
fn parse_time(text: Str) -> Minutes? {
  (hour_digits, some(minute_digits)) = text.trim().cut(':') else return none
  if hour_digits.size > 2 or minute_digits.size != 2 { return none }
  hour = try hour_digits.parse_digits(10)
  minute = try minute_digits.parse_digits(10)
  if minute >= 60 { return none }
  Minutes.of(60 * hour + minute)
}

// An office's software may have made a period's hyphen an en dash.
fn hyphenate(text: Str) -> Text { text.replace("–", "-") }

// Reads a period such as 17:00-18:30.
pub fn Period.parse(text: Str) -> Period? {
  hyphenated = hyphenate(text)
  (first, some(second)) = hyphenated.cut('-') else return none
  start = try parse_time(first)
  end = try parse_time(second)
  if start < end { Period { start, end } } else { none }
}

// Returns the later time that a period's start may be meant for, as 5:30 may be for 17:30. `text`
// is how the period was written on the 24-hour clock.
pub fn Period.afternoon_start(self, text: Str, evening: Period) -> Minutes? {
  has_one_digit = text.trim().find(':') == 1
  later = @start + 12 * 60
  if has_one_digit and @start < evening.start and later < evening.end { later } else { none }
}

// Reads a period such as 5:10-5:18 pm or 11:55 am-12:03 pm.
pub fn Period.parse_twelve_hour(text: Str) -> Period? {
  hyphenated = hyphenate(text).lower_ascii()
  (first, some(second)) = hyphenated.cut('-') else return none
  last = try Reading.parse(second, none)
  start = (try Reading.parse(first, last.half)).time()
  end = if last.time() == 0 { minutes_in_a_day } else { last.time() }
  if start < end { Period { start, end } } else { none }
}

// A period as 17:10-17:18 or 5:10-5:18 pm, for claims.
pub spec fn spelled(clock: ClockFace, start: Int, end: Int) -> [u8] {
  if clock is :twenty_four_hour {
    spelled_24(start) + ['-'] + spelled_24(end)
  } else if spelled_half(start) == spelled_half(end) {
    spelled_12(start) + ['-'] + spelled_12(end) + spelled_half(end)
  } else {
    spelled_12(start) + spelled_half(start) + ['-'] + spelled_12(end) + spelled_half(end)
  }
}

spec fn spelled_24(time: Int) -> [u8] {
  zero_padded(time / 60, 2) + [':'] + zero_padded(time % 60, 2)
}

spec fn spelled_12(time: Int) -> [u8] {
  hour = time / 60
  decimal(if hour == 0 { 12 } else if hour > 12 { hour - 12 } else { hour })
    + [':']
    + zero_padded(time % 60, 2)
}

spec fn spelled_half(time: Int) -> [u8] {
  if 12 * 60 <= time < 24 * 60 { " pm" } else { " am" }
}

pub fn Period.text(self, clock: ClockFace) -> Text {
  claim result == spelled(clock, @start, @end)

  if clock is :twenty_four_hour { return "{time_text(@start)}-{time_text(@end)}" }
  start = Reading.at(@start)
  end = Reading.at(@end)
  if start.half == end.half {
    "{start.digits()}-{end.digits()} {end.half.name}"
  } else {
    "{start.digits()} {start.half.name}-{end.digits()} {end.half.name}"
  }
}

pub fn time_text(time: Minutes) -> Text { "{(time / 60).zero_pad(2)}:{(time % 60).zero_pad(2)}" }

table Half | start: Minutes {
  am       | 0
  pm       | 720
}

// What a 12-hour clock shows.
data Reading { hour: Int where 1 <= it <= 12, minute: Int where 0 <= it < 60, half: Half }

fn Reading.at(time: Minutes) -> Reading {
  // Whoever counts on from the noon or midnight before comes at the right minute.
  claim 60 * (result.hour % 12) + result.minute + (if result.half is :pm { 12 * 60 } else { 0 })
    == time % (24 * 60)

  hour = time / 60 % 24
  Reading { hour: (hour + 11) % 12 + 1, minute: time % 60, half: if hour < 12 { :am } else { :pm } }
}

// Midnight is 0.
fn Reading.time(self) -> Minutes { @half.start + 60 * (@hour % 12) + @minute }

fn Reading.digits(self) -> Text { "{@hour}:{@minute.zero_pad(2)}" }

// Reads a time such as 5:10 pm, which can leave out its half of the day if one is implied.
fn Reading.parse(text: Str, implied: Half?) -> Reading? {
  trimmed = text.trim()
  written = Half.from_name(trimmed.last_bytes(2))
  half = try (written else implied)
  shown = try parse_time(trimmed.trim_suffix(half.name))
  hour = shown / 60
  if 1 <= hour <= 12 { Reading { hour, minute: shown % 60, half } } else { none }
}

// Joins the periods that touch or overlap, so that a meeting can run from one into the next.
pub fn joined(periods: [Period]) -> List<Period> {
  var whole = List<Period>()
  for period in periods.sorted_by(each => each.start) {
    if whole.last() is some(last) and period.start <= last.end {
      whole[whole.size - 1] = Period { start: last.start, end: max(last.end, period.end) }
    } else {
      whole.push(period)
    }
  }

  whole
}
