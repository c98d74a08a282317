// When a meeting runs and how long a person may work, and how those are typed and shown.

// Counted from midnight.
pub type Minute = Int where 0 <= it <= 24 * 60

// A meeting is over at `end`, so another may start then.
pub data Span { start: Minute, end: Minute } where start < end

pub Span is Shown, FromText {
  misfit = "must be a time such as 09:30-12:30"

  fn text(self) -> Text { "{clock_text(@start)}-{clock_text(@end)}" }

  fn read(text: Str) -> Span? {
    (first, some(second)) = text.cut('-') else return none
    (start, end) = (try read_minutes(first), try read_minutes(second))
    if start < end { Span { start, end } } else { none }
  }
}

// The most that someone should work in a day.
pub data Limit { minutes: Minute } where minutes > 0

pub Limit is Shown, FromText {
  misfit = "must be from 0:01 to 24:00"

  fn text(self) -> Text { length_text(@minutes) }

  fn read(text: Str) -> Limit? {
    minutes = try read_minutes(text)
    if minutes > 0 { Limit { minutes } } else { none }
  }
}

fn clock_text(minute: Minute) -> Text { "{(minute / 60).zero_pad(2)}:{(minute % 60).zero_pad(2)}" }

// Returns a length of time such as 6:00.
pub fn length_text(minutes: Int) -> Text { "{minutes / 60}:{(minutes % 60).zero_pad(2)}" }

// Reads H:MM or HH:MM.
fn read_minutes(text: Str) -> Minute? {
  (hour_digits, some(minute_digits)) = text.cut(':') else return none
  if hour_digits.size > 2 or minute_digits.size != 2 { return none }
  (hours, minutes) = (try hour_digits.parse_digits(10), try minute_digits.parse_digits(10))
  if minutes < 60 { Minute.of(hours * 60 + minutes) } else { none }
}

// If a time starts with a one-digit hour from 1 to 6, it may be meant for the afternoon. Returns
// both ways to write that start, such as 02:00 and 14:00.
pub fn unclear_start(text: Str) -> (Text, Text)? {
  start = try read_minutes(text.first_bytes("H:MM".size))
  if 1 <= start / 60 <= 6 { (clock_text(start), clock_text(start + 12 * 60)) } else { none }
}

// A meeting with no time may be running at any moment.
pub spec fn is_running(time: Span?, minute: Int) -> Bool {
  span = time else return true
  span.start <= minute < span.end
}

pub fn clash(first: Span?, second: Span?) -> Bool {
  claim result == any minute: Int { is_running(first, minute) and is_running(second, minute) }

  // If they share any minute, they share this one.
  spec later_start = max(first?.start else 0, second?.start else 0)
  prove is_running(first, later_start) or is_running(second, later_start)
  (some(a), some(b)) = (first, second) else return true
  a.start < b.end and b.start < a.end
}
