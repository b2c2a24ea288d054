import ./clock { Time }
import ./plan { Plan }
import ./samples { ad_break, evening_of, filler, join, length, segment }

// Returns when each item starts and how long it runs, if `late` runs long by `extra`.
fn retimed(late: Str, extra: Str) -> List<Text> { retimed_in_turn([(late, extra)]) }

fn retimed_in_turn(overruns: [(Str, Str)]) -> List<Text> {
  evening = evening_of([
    filler("open", "1:00"),
    segment("news", "19:00"),
    filler("promo", "1:00"),
    ad_break("b1", "2:00"),
    filler("short", "2:00"),
    segment("sport", "5:00"),
    join("net", "18:30"),
    segment("film", "30:00"),
    filler("close", "1:00"),
  ])
  items = evening.running_order
  var slots = Plan(evening).slots
  for (late, extra) in overruns {
    late_item = items.find_where(item => item.id() == late) else panic("no such item")
    slots = retime(items, slots, late_item, length(extra).seconds)
  }

  slots.map(slot => "{Time { seconds: slot.start }}+{slot.length()}")
}

test "with no overrun, nothing changes" {
  expect retimed("news", "0:00").join(" ")
    == "18:00:00+60 18:01:00+1140 18:20:00+60 18:21:00+120 18:23:00+120 18:25:00+300 "
      + "18:30:00+0 18:30:00+1800 19:00:00+60"
}

test "the earliest filler after the overrun goes first, and no more of it than is needed" {
  expect retimed("news", "1:30")[..7].join(" ")
    == "18:00:00+60 18:01:00+1230 18:21:30+0 18:21:30+120 18:23:30+90 18:25:00+300 18:30:00+0"
}

test "when the filler isn't enough, the join cuts off what's on the air" {
  expect retimed("news", "3:01")[4..].join(" ")
    == "18:25:01+0 18:25:01+299 18:30:00+0 18:30:00+1800 19:00:00+60"
  expect retimed("news", "9:00")[3..7].join(" ") == "18:29:00+60 18:30:00+0 18:30:00+0 18:30:00+0"
}

test "the join cuts off the newscast itself, and what follows is on time" {
  expect retimed("news", "99:00:00")[1..].join(" ")
    == "18:01:00+1740 18:30:00+0 18:30:00+0 18:30:00+0 18:30:00+0 18:30:00+0 18:30:00+1800 "
      + "19:00:00+60"
}

test "after the last join, the evening ends late" {
  expect retimed("film", "5:00")[7..].join(" ") == "18:30:00+2100 19:05:00+0"
  expect retimed("film", "81:00:00") fails :too_long
}

test "a later overrun leaves an earlier one as it was, with the filler that it used up" {
  expect retimed_in_turn([("news", "1:30"), ("film", "0:20")]).join(" ")
    == "18:00:00+60 18:01:00+1230 18:21:30+0 18:21:30+120 18:23:30+90 18:25:00+300 "
      + "18:30:00+0 18:30:00+1820 19:00:20+40"
}

test "a segment that a join has already cut or lost gains nothing by running long" {
  first = each("3:01", "9:00")
  expect retimed_in_turn([("news", first), ("sport", "1:00")]) == retimed("news", first)
}
