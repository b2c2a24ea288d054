// What the station supplies: its running order, its commercials and its limits.
import json { Json }
import ./clock { Length, Seconds, Span, Time, hour_count }

pub data Evening {
  start: Time,
  running_order: List<Item>,
  commercials: List<Commercial>,  // Those in the same break air in this order, from its top.
  limits: Limits,
}

pub Evening is Json

pub type Item =
  | segment(Segment)  // Part of a program. Only a join can shorten it.
  | filler(Segment)   // Gives up as much of its time as the evening is late.
  | ad_break(Break)   // Promos fill the time that commercials don't.
  | join(Join)        // The moment that the station joins the network.

pub Item is Json {
  tag = :member("type")
  ad_break as "break"
}

pub data Segment { id: Text, length: Length }

// A break between two programs has none, and counts only toward its hours.
pub data Break { id: Text, length: Length, program: Text? = none }
pub data Join { id: Text, at: Time }

pub fn Item.id(self) -> Str {
  match self {
    :segment(segment) | :filler(segment) => segment.id
    :ad_break(ad_break) => ad_break.id
    :join(join) => join.id
  }
}

pub fn Item.length(self) -> Seconds {
  match self {
    :segment(segment) | :filler(segment) => segment.length.seconds
    :ad_break(ad_break) => ad_break.length.seconds
    :join(_) => 0
  }
}

// The program whose limit this item's commercials count toward.
pub fn Item.program(self) -> Str? {
  :ad_break(ad_break) = self else return none
  try ad_break.program
}

pub data Commercial { id: Text, advertiser: Text, length: Length, booked_in: Text, window: Window }
  where length.seconds > 0, "a commercial's length can't be 0:00"

// The time that an advertiser bought.
pub data Window { from: Time, to: Time }
  where from.seconds < to.seconds, "must end after it begins (write 1 a.m. as 25:00)"

pub fn Window.holds(self, span: Span) -> Bool {
  @from.seconds <= span.start and span.end <= @to.seconds
}

pub data Limits {
  per_hour: Length,
  hours: Map<ClockHour, Length> = Map(),  // The hours whose limit isn't per_hour.
  programs: Map<Text, Length> = Map(),    // Each program's total over all of its breaks.
}

// The hour is counted as a Time's is, so hour 24 has the limit for 24:00, or else that for 00:00.
pub fn Limits.for_hour(self, hour: Size) -> Seconds {
  if 24 <= hour < hour_count and @hours.get(ClockHour { hour }) is some(own) { return own.seconds }
  (@hours.get(ClockHour { hour: hour % 24 }) else @per_hour).seconds
}

// A station's log goes on past midnight, so this is counted as a Time's hour is, up to 99.
pub type LogHour = Int where 0 <= it < hour_count

// It has just one spelling, so that a file can't give the same hour two limits.
pub data ClockHour { hour: LogHour }

ClockHour is Shown {
  fn text(self) -> Text { "{@hour.zero_pad(2)}:00" }
}

pub ClockHour is FromText {
  misfit = "must be an hour from 00:00 to 99:00"

  fn read(text: Str) -> ClockHour? {
    digits = try text.strip_suffix(":00")
    if digits.size != 2 { return none }
    ClockHour { hour: try LogHour.of(try digits.parse_digits(10)) }
  }
}

// An unknown field is refused, since a misspelled limit would otherwise go unenforced.
pub fn Evening.from_json(source: [u8]) -> Evening fails json.Error {
  json.decode_strict<Evening>(source)
}
