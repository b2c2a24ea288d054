// Times, lengths and clock hours, all in whole seconds.

pub const seconds_per_hour = 3600

// A time has two digits for its hour, so the clock stops at 99:59:59.
pub const hour_count = 100

pub type Seconds = Int where 0 <= it < hour_count * seconds_per_hour

// Seconds since the midnight before the evening. As in a station's log, the count goes on past the
// next midnight, so 25:30 is half past one in the morning.
pub data Time { seconds: Seconds }

Time is Shown {
  fn text(self) -> Text {
    minutes = @seconds / 60
    "{(minutes / 60).zero_pad(2)}:{(minutes % 60).zero_pad(2)}:{(@seconds % 60).zero_pad(2)}"
  }
}

pub Time is FromText {
  misfit = "must be a time such as 18:30 or 18:30:15"

  fn read(text: Str) -> Time? {
    seconds = match text.split(':').list() {
      [hours, minutes] => read_seconds(hours, minutes, "00")
      [hours, minutes, rest] => read_seconds(hours, minutes, rest)
      else => none
    }

    Time { seconds: try seconds }
  }
}

// The hour is counted as a Time's is, so the one after 23:00 is 24:00.
pub fn hour_name(hour: Size) -> Text { "{hour.zero_pad(2)}:00" }

// How long something runs. It's written in minutes and seconds, with or without hours.
pub data Length { seconds: Seconds }

Length is Shown {
  fn text(self) -> Text { length_text(@seconds) }
}

// It can be more than a Length holds, since a join can cut several overruns from one segment.
pub fn length_text(seconds: Size) -> Text { "{seconds / 60}:{(seconds % 60).zero_pad(2)}" }

pub Length is FromText {
  misfit = "must be a length such as 0:30, 12:00 or 1:05:00"

  fn read(text: Str) -> Length? {
    seconds = match text.split(':').list() {
      [minutes, rest] => Seconds.of((try read_count(minutes)) * 60 + (try read_sixtieths(rest)))
      [hours, minutes, rest] => read_seconds(hours, minutes, rest)
      else => none
    }

    Length { seconds: try seconds }
  }
}

fn read_seconds(hours: Str, minutes: Str, seconds: Str) -> Seconds? {
  whole_minutes = (try read_count(hours)) * 60 + (try read_sixtieths(minutes))
  Seconds.of(whole_minutes * 60 + (try read_sixtieths(seconds)))
}

// Any number that's too large for Seconds is too large for one of its parts.
fn read_count(digits: Str) -> Seconds? { Seconds.of(try digits.parse_digits(10)) }

fn read_sixtieths(digits: Str) -> Seconds? {
  count = try read_count(digits)
  if digits.size == 2 and count < 60 { count } else { none }
}

// The seconds from start up to end, which isn't one of them.
pub data Span { start: Seconds, end: Seconds } where start <= end

pub fn Span.length(self) -> Seconds { @end - @start }

pub fn Span.overlaps(self, other: Span) -> Bool { @start < other.end and other.start < @end }

// The clock hours that the span touches are first_hour() up to, but not including, end_hour().
pub fn Span.first_hour(self) -> Int { @start / seconds_per_hour }
pub fn Span.end_hour(self) -> Int { @end.ceil_div(seconds_per_hour) }

pub fn Span.seconds_in_hour(self, hour: Int) -> Int {
  top = hour * seconds_per_hour
  max(min(@end, top + seconds_per_hour) - max(@start, top), 0)
}

// A span's share of an hour is exactly those of its seconds that the clock shows in that hour.
pub proof fn counts_actual_seconds(span: Span, hour: u8) {
  decreases span.length()
  claim span.seconds_in_hour(hour)
    == range_list(span.start, span.end).count(second => second / 3600 == hour)

  if span.start < span.end {
    counts_actual_seconds(Span { ..span, end: span.end - 1 }, hour)
  }
}
