import ./evening { ClockHour }
import ./plan { Plan }
import ./samples { ad_break, evening_of, length, segment, spot, time }

// The break at position 1 is from 18:58 to 19:02. It has three commercials of 0:30, and the last
// one's window is from 18:59 to 19:00.
fn straddling(at_18: Str = "9:00", at_19: Str = "9:00", in_news: Str = "9:00") -> Evening {
  var evening = evening_of(
    [segment("news", "58:00"), ad_break("b", "4:00", "News")],
    [spot("a", "0:30", "b"), spot("b", "0:30", "b"), spot("c", "0:30", "b", "18:59", "19:00")],
  )
  evening.limits.hours[ClockHour { hour: 18 }] = length(at_18)
  evening.limits.hours[ClockHour { hour: 19 }] = length(at_19)
  evening.limits.programs["News"] = length(in_news)
  evening
}

fn at(text: Str) -> Int { time(text).seconds }

// Adds the commercial where nothing should be in its way.
fn Schedule.add_at(edit self, commercial: Size, item: Size, start: Int) {
  expect @obstacle(commercial, item, start) is none
  end = start + @evening.commercials[commercial].length.seconds
  @add(commercial, Airing { item, span: Span { start, end } })
}

test "a commercial has to be wholly inside a break and its window" {
  evening = straddling()
  slots = Plan(evening).slots
  schedule = Schedule(evening, slots, late_item: 0)
  expect schedule.obstacle(0, 0, at("18:10")) == :outside_break
  expect schedule.obstacle(0, 1, at("18:57:59")) == :outside_break
  expect schedule.obstacle(0, 1, at("19:01:31")) == :outside_break
  expect schedule.obstacle(0, 1, at("19:01:30")) is none
  expect schedule.obstacle(2, 1, at("18:58:59")) == :outside_window
  expect schedule.obstacle(2, 1, at("18:59:31")) == :outside_window
  expect schedule.obstacle(2, 1, at("18:59:30")) is none
}

test "a commercial that straddles the hour needs room for its seconds in each" {
  evening = straddling(at_18: "0:10", at_19: "0:20")
  slots = Plan(evening).slots
  var schedule = Schedule(evening, slots, late_item: 0)
  expect schedule.obstacle(0, 1, at("18:59:49")) == :hour_full(18)
  expect schedule.obstacle(0, 1, at("18:59:51")) == :hour_full(19)
  schedule.add_at(0, 1, at("18:59:50"))
  expect schedule.hour_seconds[18..20] == [10, 20]
}

test "two commercials can't overlap or overfill their program, until one is removed" {
  evening = straddling(in_news: "1:00")
  slots = Plan(evening).slots
  var schedule = Schedule(evening, slots, late_item: 0)
  schedule.add_at(0, 1, at("18:59"))
  expect schedule.obstacle(1, 1, at("18:58:31")) == :taken(at("18:59:30"))
  schedule.add_at(1, 1, at("18:58:30"))
  expect schedule.obstacle(2, 1, at("18:59:30")) == :program_full

  schedule.remove(0)
  schedule.add_at(2, 1, at("18:59"))
  expect schedule.airings.map(airing => airing is not none) == [false, true, true]
}

test "a commercial can have a break's last unsold seconds, once they're in one gap" {
  evening = evening_of(
    [segment("news", "58:00"), ad_break("b", "1:00"), ad_break("next", "1:00")],
    [spot("a", "0:30", "b"), spot("b", "0:30", "b"), spot("long", "0:31", "next")],
  )
  slots = Plan(evening).slots
  var schedule = Schedule(evening, slots, late_item: 0)
  schedule.add_at(0, 1, at("18:58:01"))
  expect schedule.earliest_start(1, 1) is none

  schedule.remove(0)
  schedule.add_at(0, 1, at("18:58"))
  expect schedule.earliest_start(1, 1) == at("18:58:30")
  expect schedule.earliest_start(2, 1) is none
}
