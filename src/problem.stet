// Why an evening can't be recounted. Each Text is an id or a name from the evening.
import ./clock { Length, Seconds, Time, hour_name }

pub type Problem =
  | repeated_item(Text)
  | repeated_commercial(Text)
  | unknown_program(Text)
  | unknown_break(commercial: Text, booked_in: Text)
  | overbooked(Text)
  | mistimed_join(join: Text, reached: Time)
  | window_before_evening(Text)
  | unknown_segment(Text)
  | repeated_overrun(Text)
  | aired_over_hour_limit(hour: Size, aired: Int, limit: Seconds)
  | aired_over_program_limit(program: Text, aired: Int, limit: Seconds)
  | too_long

Problem is Shown {
  fn text(self) -> Text {
    match self {
      :repeated_item(id) => "two items in the running order have the id {id}"
      :repeated_commercial(id) => "two commercials have the id {id}"
      :unknown_program(name) => "the program {name} has no limit"
      :unknown_break(id, booked_in) =>
        "commercial {id} is booked in {booked_in}, which isn't a break"
      :overbooked(id) => "the commercials in break {id} are longer than the break"
      :mistimed_join(id, reached) => "the running order reaches join {id} at {reached}, not on time"
      :window_before_evening(id) =>
        "the window of commercial {id} ends before the evening starts (write 1 a.m. as 25:00)"
      :unknown_segment(id) => "the running order has no segment with the id {id}"
      :repeated_overrun(id) => "two overruns name the segment {id}"
      :aired_over_hour_limit(hour, aired, limit) =>
        over_limit("the {hour_name(hour)} hour", aired, limit)
      :aired_over_program_limit(name, aired, limit) =>
        over_limit("the program {name}", aired, limit)
      :too_long => "the evening runs past 99:59:59"
    }
  }
}

fn over_limit(place: Str, aired: Seconds, limit: Seconds) -> Text {
  amount = Length { seconds: aired }
  allowed = Length { seconds: limit }
  "{amount} of advertising has already aired in {place}, over its limit of {allowed}"
}
