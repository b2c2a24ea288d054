// Short ways for tests to write an evening.
import ./clock { Length, Span, Time }
import ./evening { Break, Commercial, Evening, Item, Join, Limits, Segment, Window }

pub fn time(text: Str) -> Time { Time.read(text) else panic("not a time: {text}") }
pub fn length(text: Str) -> Length { Length.read(text) else panic("not a length: {text}") }

pub fn span(start: Str, end: Str) -> Span {
  Span { start: time(start).seconds, end: time(end).seconds }
}

pub fn segment(id: Str, runs: Str) -> Item { :segment(Segment { id, length: length(runs) }) }
pub fn filler(id: Str, runs: Str) -> Item { :filler(Segment { id, length: length(runs) }) }
pub fn join(id: Str, at: Str) -> Item { :join(Join { id, at: time(at) }) }

pub fn ad_break(id: Str, runs: Str, program: Str? = none) -> Item {
  :ad_break(Break { id, length: length(runs), program })
}

pub fn spot(
  id: Str,
  runs: Str,
  booked_in: Str,
  from: Str = "18:00",
  to: Str = "26:00",
  sold_to: Str? = none,
) -> Commercial {
  window = Window { from: time(from), to: time(to) }
  own_maker = "Maker of {id}"
  Commercial { id, advertiser: sold_to else own_maker, length: length(runs), booked_in, window }
}

// An evening that starts at 18:00.
pub fn evening_of(
  take running_order: List<Item>,
  take commercials: List<Commercial> = [],
  per_hour: Str = "12:00",
) -> Evening {
  limits = Limits { per_hour: length(per_hour) }
  Evening { start: time("18:00"), running_order, commercials, limits }
}
