import ./clock { Time }
import ./places { Airing }
import ./recount { recount }
import ./samples { ad_break, evening_of, filler, length, segment, span, spot }

// Its breaks are "b1" at 18:31, "b2" at 19:00 and "b3" at 20:00.
fn three_segments() -> Evening {
  evening_of(
    [
      segment("news", "30:00"),
      filler("promo", "1:00"),
      ad_break("b1", "1:00"),
      segment("quiz", "28:00"),
      ad_break("b2", "1:00"),
      segment("film", "59:00"),
      ad_break("b3", "1:00"),
    ],
    [spot("a", "0:30", "b1"), spot("b", "0:30", "b2", to: "19:05"), spot("c", "0:30", "b3")],
  )
}

fn overrun(id: Str, extra: Str) -> Overrun { Overrun { segment: id, extra: length(extra) } }

test "a night of one overrun is that overrun's recount" {
  only = overrun(each("news", "quiz", "film"), each("0:00", "9:00"))
  expect recount_night(three_segments(), [only]).recount.outcomes
    == recount(three_segments(), only).outcomes
}

test "overruns are recounted in running order however they're given, and lateness adds up" {
  in_order: List<Overrun> = [
    overrun("news", "1:30"),
    overrun("quiz", "2:00"),
    overrun("film", "4:00"),
  ]
  var given = copy in_order
  given.swap(0, each(0..3))
  given.swap(1, each(1..3))
  night = recount_night(three_segments(), given)
  expect night.overruns == in_order
  expect [2, 4, 6].map(item => "{Time { seconds: night.recount.slots[item].start }}")
    == ["18:31:30", "19:02:30", "20:06:30"]
}

test "a segment that's named twice is refused, even with the same length" {
  given = [overrun("news", "1:00"), overrun("film", "1:00"), overrun("news", each("1:00", "2:00"))]
  expect recount_night(three_segments(), given) fails :repeated_overrun("news")
}

test "the first overrun that's given with a wrong segment is the one that's named" {
  (news, promo) = (overrun("news", "1:00"), overrun("promo", "1:00"))
  expect recount_night(three_segments(), [news, news, promo]) fails :repeated_overrun("news")
  expect recount_night(three_segments(), [news, promo, news]) fails :unknown_segment("promo")
  expect recount_night(three_segments(), [promo, promo]) fails :unknown_segment("promo")
}

test "overruns are refused if together they run a second past the end of the clock" {
  news = overrun("news", "40:00:00")
  expect recount_night(three_segments(), [news, overrun("film", "39:59:59")]).recount.slots[6].end
    == 359_999
  expect recount_night(three_segments(), [news, overrun("film", "40:00:00")]) fails :too_long
}

test "a later overrun counts what the last recount aired, and not what was booked" {
  var evening = three_segments()
  evening.limits.per_hour = length("0:29")
  quiz = overrun("quiz", "0:00")
  expect recount_night(evening, [quiz, overrun("film", "0:00")]) fails :aired_over_hour_limit(
    18,
    30,
    29,
  )
  expect recount_night(evening, [quiz, overrun("news", "0:00")]).recount.outcomes[0]
    == :owed(:over_hour_limit(18))
}

test "a commercial that loses its place is a change once, and one that only slides never is" {
  lost = Change {
    commercial: 1,
    was: Airing { item: 4, span: span("19:01", "19:01:30") },
    now: none,
  }

  given = [overrun("news", "2:00"), overrun("quiz", "3:31"), overrun("film", "1:00")]
  expect recount_night(three_segments(), given[..1]).changes == []
  expect recount_night(three_segments(), given[..2]).changes == [lost]
  expect recount_night(three_segments(), given).changes == []
}

test "a commercial that gains a place, or another offset in its break, is a change" {
  var evening = three_segments()
  evening.commercials = [
    spot("owed", "0:30", "b1", "20:01"),
    spot("b", "0:30", "b2", "19:00:30", "19:01:10"),
  ]
  night = recount_night(evening, [overrun("news", "0:00"), overrun("quiz", "0:30")])
  expect night.changes == [
    Change { commercial: 0, was: none, now: Airing { item: 6, span: span("20:01", "20:01:30") } },
    Change {
      commercial: 1,
      was: Airing { item: 4, span: span("19:00:30", "19:01") },
      now: Airing { item: 4, span: span("19:00:30", "19:01") },
    },
  ]
}
