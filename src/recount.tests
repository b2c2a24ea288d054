import ./clock { Time }
import ./evening { Commercial }
import ./samples { ad_break, evening_of, join, length, segment, spot }

// Says what becomes of each commercial if the segment "news" runs long.
fn after(evening: Evening, extra: Str) -> List<Text> {
  describe_outcomes(recount(evening, Overrun { segment: "news", extra: length(extra) }))
}

// The same, if the segment "quiz" then runs long too.
fn after_both(evening: Evening, news: Str, quiz: Str) -> List<Text> {
  first = recount(evening, Overrun { segment: "news", extra: length(news) })
  overrun = Overrun { segment: "quiz", extra: length(quiz) }
  describe_outcomes(recount_from(evening, first.plan, lineup_after(first), overrun))
}

// Says why the evening is refused when the segment "news" runs long.
fn refusal(evening: Evening) -> Text {
  _ = after(evening, "1:00") catch problem { return "{problem}" }
  "none"
}

fn describe_outcomes(recounted: Recount) -> List<Text> {
  recounted.outcomes.map(outcome => match outcome {
    :kept(airing) => "kept at {Time { seconds: airing.span.start }}"
    :moved(airing, reason) => "moved to {Time { seconds: airing.span.start }}, {describe(reason)}"
    :owed(reason) => "owed, {describe(reason)}"
  })
}

fn describe(reason: Reason) -> Text {
  match reason {
    :cut_by_join => "cut"
    :misses_window => "window"
    :over_program_limit => "program"
    :over_hour_limit(hour) => "hour {hour}"
    :makes_room => "room"
    :aired_outside_window(airing) => "aired at {Time { seconds: airing.span.start }}"
  }
}

// Its breaks are "early" at 18:00, "late" at 18:58 and "next" at 19:30, and each is 1:00 long.
fn three_breaks(take commercials: List<Commercial>, per_hour: Str = "12:00") -> Evening {
  evening_of(
    [
      ad_break("early", "1:00"),
      segment("news", "57:00"),
      ad_break("late", "1:00"),
      segment("quiz", "31:00"),
      ad_break("next", "1:00"),
    ],
    commercials,
    per_hour,
  )
}

// A join at 18:30 cuts the break "lost" when the news runs 1:00 long. The `rest` follow the join.
fn with_lost_break(
  rest: [Item],
  take commercials: List<Commercial>,
  per_hour: Str = "12:00",
) -> Evening {
  opening: List<Item> = [segment("news", "29:00"), ad_break("lost", "1:00"), join("net", "18:30")]
  evening_of(opening + rest, commercials, per_hour)
}

// One of those, with a quiz until 19:00 and then breaks of these lengths: "first", "second" and
// perhaps "third".
fn breaks_after_quiz(lengths: [Str], take commercials: List<Commercial>) -> Evening {
  var rest: List<Item> = [segment("quiz", "30:00")]
  for at, runs in lengths { rest.push(ad_break(["first", "second", "third"][at], runs)) }
  with_lost_break(rest, commercials)
}

test "commercials after the overrun slide with their breaks" {
  evening =
    three_breaks([spot("a", "0:30", "early"), spot("b", "0:30", "late"), spot("c", "0:30", "late")])
  expect after(evening, "5:00") == ["kept at 18:00:00", "kept at 19:03:00", "kept at 19:03:30"]
}

test "a commercial that misses its window by a second is owed, and isn't moved into the past" {
  evening = three_breaks([spot("a", "0:30", "late", to: "19:00")])
  expect after(evening, "1:30") == ["kept at 18:59:30"]
  expect after(evening, "1:31") == ["owed, window"]
}

test "the seconds that slide into the next hour count against its limit" {
  evening = three_breaks([spot("b", "0:30", "next"), spot("a", "0:30", "late")], per_hour: "0:40")
  expect after(evening, "1:40") == ["kept at 19:31:40", "kept at 18:59:40"]
  expect after(evening, "1:41") == ["owed, hour 19", "kept at 18:59:41"]
}

test "a commercial that a join would cut short is owed" {
  evening = evening_of(
    [segment("news", "29:00"), ad_break("b", "1:00"), join("net", "18:30")],
    [spot("a", "0:30", "b"), spot("b", "0:30", "b")],
  )
  expect after(evening, "0:01") == ["kept at 18:29:01", "owed, cut"]
}

test "a program that was oversold loses its last commercials" {
  var evening = evening_of(
    [segment("news", "29:00"), ad_break("b", "1:00", "News")],
    [spot("a", "0:30", "b"), spot("b", "0:30", "b")],
  )
  evening.limits.programs["News"] = length("0:59")
  expect after(evening, "0:00") == ["kept at 18:29:00", "owed, program"]
}

test "only a segment can run long" {
  id = each("late", "nothing")
  expect recount(three_breaks([]), Overrun {
    segment: id,
    extra: length("1:00"),
  }) fails Problem.unknown_segment(id)
}

test "a commercial that aired outside its window is owed, and doesn't air again" {
  (from, to) = each(("18:00:01", "26:00"), ("18:30", "26:00"), ("17:00", "18:00:29"))
  evening = three_breaks([spot("a", "0:30", "early", from, to), spot("b", "0:30", "late")])
  expect after(evening, "1:00") == ["owed, aired at 18:00:00", "kept at 18:59:00"]
}

// "aired" could be in "next", and "b" would then have the hour's room.
test "a commercial that aired outside its window uses up its hour, and doesn't make room" {
  evening = three_breaks(
    [spot("aired", "0:30", "early", from: "19:00"), spot("b", "0:30", "late", to: "19:00")],
    per_hour: "0:30",
  )
  expect after(evening, "0:00") == ["owed, aired at 18:00:00", "owed, hour 18"]
}

test "a window that ends before the evening starts is refused, even if its commercial has aired" {
  evening = three_breaks([spot("a", "0:30", "early", "17:00", "18:00")])
  expect after(evening, "1:00") fails :window_before_evening("a")
}

test "an evening is refused if what has aired is a second over a limit" {
  spots: List<Commercial> = [spot("a", "0:30", "early"), spot("b", "0:30", "late")]
  expect after(three_breaks(spots, per_hour: "0:29"), "0:00") fails :aired_over_hour_limit(
    18,
    30,
    29,
  )
  expect after(three_breaks(spots, per_hour: "0:30"), "0:00")[0] == "kept at 18:00:00"
}

// "first" has 0:20 before 25:00 and 0:40 after it, and "second" is in the 25:00 hour too.
test "a refusal names the earliest hour that's over, as the report does, with all that aired in it" {
  (per_hour, message) = each(
    ("0:19", "0:20 of advertising has already aired in the 24:00 hour, over its limit of 0:19"),
    ("0:20", "1:10 of advertising has already aired in the 25:00 hour, over its limit of 0:20"),
  )
  evening = evening_of(
    [
      segment("film", "6:59:40"),
      ad_break("b1", "1:00"),
      ad_break("b2", "0:30"),
      segment("news", "10:00"),
    ],
    [spot("second", "0:30", "b2", to: "19:00"), spot("first", "1:00", "b1")],
    per_hour,
  )
  expect refusal(evening) == message
}

// The film is listed first in the limits, is booked first, and is the first to go over.
test "a refusal names the first program in the running order that's over" {
  var evening = evening_of(
    [
      ad_break("empty", "1:00", "Quiz"),
      ad_break("film", "1:00", "Film"),
      ad_break("quiz", "1:00", "Quiz"),
      segment("news", "10:00"),
      ad_break("later", "1:00", "Quiz"),
    ],
    [
      spot("a", "0:30", "film"),
      spot("b", "0:30", "quiz"),
      spot("c", "0:15", "quiz"),
      spot("d", "0:30", "later"),
    ],
  )
  for name in ["Film", "Quiz"] { evening.limits.programs[name] = length("0:20") }
  expect refusal(evening)
    == "0:45 of advertising has already aired in the program Quiz, over its limit of 0:20"
}

test "a commercial that a join cuts off moves to the first gap after it" {
  evening = with_lost_break(
    [ad_break("full", "0:45"), ad_break("open", "1:00")],
    [spot("a", "0:30", "lost"), spot("b", "0:30", "full"), spot("c", "0:30", "open")],
  )
  expect after(evening, "1:00")
    == ["moved to 18:31:15, cut", "kept at 18:30:00", "kept at 18:30:45"]
}

test "a commercial moves up in its own break to make its window" {
  evening =
    three_breaks([spot("a", "0:30", "late", to: "18:59"), spot("b", "0:15", "late", to: "19:00")])
  expect after(evening, "1:45") == ["owed, window", "moved to 18:59:45, window"]
}

test "a commercial moves to straddle an hour that has only part of the room it needs" {
  evening = evening_of(
    [segment("news", "57:00"), ad_break("b", "4:00")],
    [spot("a", "0:30", "b"), spot("b", "0:30", "b", to: "19:00:20")],
    per_hour: "0:40",
  )
  expect after(evening, "1:00") == ["kept at 18:58:00", "moved to 18:59:50, hour 18"]
}

test "the commercial whose window closes first chooses first" {
  evening = with_lost_break(
    [ad_break("b", "1:00")],
    [spot("a", "0:30", "lost"), spot("b", "0:30", "lost", to: "18:30:30")],
  )
  expect after(evening, "1:00") == ["moved to 18:30:30, cut", "moved to 18:30:00, cut"]
}

test "a commercial with a wide window gives up its share of the hour to one with a narrow window" {
  evening = evening_of(
    [
      segment("news", "59:00"),
      ad_break("b1", "1:00"),
      ad_break("b2", "0:30"),
      segment("film", "60:00"),
      ad_break("b3", "0:30"),
    ],
    [spot("wide", "0:30", "b1"), spot("narrow", "0:30", "b2", "19:01", "20:00")],
    per_hour: "0:30",
  )
  expect after(evening, "1:00") == ["moved to 20:01:30, room", "kept at 19:01:00"]
}

test "a commercial shifts in its break to join two gaps" {
  evening = with_lost_break(
    [ad_break("b", "1:30")],
    [
      spot("long", "1:00", "lost"),
      spot("gone", "0:30", "b", to: "18:30"),
      spot("middle", "0:30", "b"),
    ],
  )
  expect after(evening, "1:00")
    == ["moved to 18:30:00, cut", "owed, window", "moved to 18:31:00, room"]
}

test "a commercial shifts to the top of its break, when its window ends too soon for it to follow" {
  evening = with_lost_break(
    [ad_break("b", "1:30")],
    [
      spot("long", "1:00", "lost"),
      spot("gone", "0:30", "b", to: "18:30"),
      spot("middle", "0:30", "b", to: "18:31"),
    ],
  )
  expect after(evening, "1:00")
    == ["moved to 18:30:30, cut", "owed, window", "moved to 18:30:00, room"]
}

// Either commercial fills the quiz's limit, and the hour has room for only one of them.
test "a swap passes over the first break, if that would use up the other commercial's program" {
  wide_from = each("18:00", "18:30:30")  // The second keeps it out of the first break.
  var evening = with_lost_break(
    [
      ad_break("quiz-1", "0:30", "Quiz"),
      ad_break("between", "0:30"),
      segment("quiz", "30:00"),
      ad_break("quiz-2", "0:30", "Quiz"),
    ],
    [spot("cut", "0:30", "lost", to: "19:00"), spot("wide", "0:30", "between", wide_from)],
    per_hour: "0:30",
  )
  evening.limits.programs["Quiz"] = length("0:30")
  expect after(evening, "1:00") == ["moved to 18:30:30, cut", "moved to 19:01:00, room"]
}

// "short" makes room for "a", and then "long" makes room for "b", with enough left over for
// "short".
test "a commercial that made room goes back, if a later swap frees its booked place" {
  var evening = evening_of(
    [segment("news", "29:00"), ad_break("quiz", "2:00", "Quiz"), ad_break("open", "1:00")],
    [
      spot("short", "0:15", "quiz"),
      spot("long", "0:45", "quiz"),
      spot("a", "0:15", "quiz", "18:31", "18:31:15"),
      spot("b", "0:30", "quiz", "18:31", "18:32"),
    ],
  )
  evening.limits.programs["Quiz"] = length("1:00")
  expect after(evening, "1:00")
    == ["kept at 18:30:00", "moved to 18:32:15, room", "kept at 18:31:00", "kept at 18:31:15"]
}

// Once "wide" has left the hour, "narrow" could be in either break.
test "a displaced commercial stays in its booked place, if a swap lets it qualify there" {
  evening = evening_of(
    [
      segment("news", "59:00"),
      ad_break("b1", "0:30"),
      segment("quiz", "30:00"),
      ad_break("b2", "0:30"),
      segment("film", "60:00"),
      ad_break("b3", "0:30"),
    ],
    [spot("wide", "0:30", "b1"), spot("narrow", "0:30", "b2", "19:00", "20:00")],
    per_hour: "0:30",
  )
  expect after(evening, "1:00") == ["moved to 20:31:00, room", "kept at 19:30:30"]
}

// "short" chooses first, and splits the only gap that "long" could have.
test "a commercial keeps its booking, if one that's moved anyway can make the room" {
  evening = evening_of(
    [
      segment("news", "28:30"),
      ad_break("lost", "1:30"),
      join("net", "18:30"),
      ad_break("empty", "1:00"),
      ad_break("half", "1:00"),
    ],
    [
      spot("sound", "0:30", "half"),
      spot("short", "0:30", "lost", to: "19:00"),
      spot("long", "1:00", "lost"),
    ],
  )
  expect after(evening, "1:30")
    == ["kept at 18:31:00", "moved to 18:31:30, cut", "moved to 18:30:00, cut"]
}

test "a commercial that has aired doesn't make room" {
  evening = evening_of(
    [
      ad_break("early", "0:30"),
      segment("news", "10:00"),
      ad_break("b1", "0:30"),
      segment("film", "60:00"),
      ad_break("b2", "0:30"),
    ],
    [spot("aired", "0:30", "early"), spot("narrow", "0:30", "b1", to: "19:00")],
    per_hour: "0:30",
  )
  expect after(evening, "1:00") == ["kept at 18:00:00", "owed, hour 18"]
}

test "each hour is counted as booked, as it slid and as it's placed" {
  evening = three_breaks([spot("a", "0:30", "late"), spot("b", "0:30", "next")], per_hour: "0:40")
  hours = recount(evening, Overrun { segment: "news", extra: length("1:45") }).hours
  expect hours.keys() == [18, 19]
  expect hours.values() == [
    Total { booked: 30, slid: 15, placed: 15, limit: 40 },
    Total { booked: 30, slid: 45, placed: 15, limit: 40 },
  ]
}

test "an owed commercial tries again, and keeps its reason" {
  evening = three_breaks([spot("a", "0:30", "late", from: "19:32")])
  expect after_both(evening, "1:00", "0:29") == ["owed, window"]
  expect after_both(evening, "1:00", "0:30") == ["moved to 19:32:00, window"]
}

test "a moved commercial keeps its reason until it loses that place too" {
  evening = breaks_after_quiz(["0:30", "1:00"], [spot("a", "0:30", "lost", to: "19:01")])
  expect after_both(evening, "1:00", "0:30") == ["moved to 19:00:30, cut"]
  expect after_both(evening, "1:00", "0:31") == ["owed, window"]
}

// "narrow" could have the place of either of the others, so the one that's listed first gives way.
test "a commercial that an earlier recount moved isn't asked first to make room" {
  evening = breaks_after_quiz(
    ["0:30", "1:00"],
    [
      spot("sound", "0:30", "second"),
      spot("moved", "0:30", "lost"),
      spot("narrow", "0:30", "lost", "19:05", "19:06"),
    ],
  )
  expect after(evening, "1:00") == ["kept at 19:00:30", "moved to 19:00:00, cut", "owed, cut"]
  expect after_both(evening, "1:00", "5:00")
    == ["moved to 19:06:00, room", "moved to 19:05:00, cut", "moved to 19:05:30, cut"]
}

// "narrow" slides into an hour that "wide" has filled, and "wide" then gives way.
test "a commercial that a swap leaves in its last place keeps the reason that it had" {
  evening = with_lost_break(
    [
      segment("quiz", "29:30"),
      ad_break("b1", "0:30"),
      ad_break("b2", "0:30"),
      segment("film", "60:00"),
      ad_break("b3", "0:30"),
    ],
    [spot("wide", "0:30", "b1"), spot("narrow", "0:30", "lost", to: "20:00")],
    per_hour: "0:30",
  )
  expect after(evening, "1:00") == ["kept at 18:59:30", "moved to 19:00:00, cut"]
  expect after_both(evening, "1:00", "0:30")
    == ["moved to 20:01:00, room", "moved to 19:00:30, cut"]
}

test "a commercial takes the earliest place with its advertiser, if it qualifies in no other" {
  (other_runs, to, start) = each(
    ("0:30", "19:03:00", "19:02:30"),
    ("0:31", "19:03:00", "19:00:30"),
    ("0:30", "19:02:59", "19:00:30"),
  )
  evening = breaks_after_quiz(
    ["1:00", "1:00", "1:00"],
    [
      spot("cut", "0:30", "lost", to: to, sold_to: "Acme"),
      spot("a", "0:30", "first", sold_to: "Acme"),
      spot("b", "0:30", "second", sold_to: "Acme"),
      spot("other", other_runs, "third"),
    ],
  )
  expect after(evening, "1:00")
    == ["moved to {start}, cut", "kept at 19:00:00", "kept at 19:01:00", "kept at 19:02:00"]
}

test "a commercial that can't avoid its advertiser doesn't lose its turn" {
  evening = breaks_after_quiz(
    ["1:00", "1:00", "1:00"],
    [
      spot("sooner", "0:30", "lost", to: "19:01", sold_to: "Acme"),
      spot("later", "0:30", "lost", to: "19:01"),
      spot("sound", "0:30", "first", to: "19:01", sold_to: "Acme"),
    ],
  )
  expect after(evening, "1:00") == ["moved to 19:00:30, cut", "owed, cut", "kept at 19:00:00"]
}

// The quiz slides "second" into the window of "cut".
test "a move beside the same advertiser stands, even if another break would now do" {
  evening = breaks_after_quiz(
    ["1:00", "1:00", "1:00"],
    [
      spot("cut", "0:30", "lost", from: "19:02", sold_to: "Acme"),
      spot("sound", "0:30", "third", sold_to: "Acme"),
    ],
  )
  expect after_both(evening, "1:00", "1:00") == ["moved to 19:03:30, cut", "kept at 19:03:00"]
}

test "a commercial that makes room takes no notice of its advertiser" {
  evening = breaks_after_quiz(
    ["1:00", "1:00", "1:00"],
    [
      spot("cut", "1:00", "lost", to: "19:01"),
      spot("wide", "0:30", "first", sold_to: "Acme"),
      spot("sound", "0:30", "second", sold_to: "Acme"),
    ],
  )
  expect after(evening, "1:00")
    == ["moved to 19:00:00, cut", "moved to 19:01:30, room", "kept at 19:01:00"]
}

// The quiz is at its limit until "long" makes room for "a", which leaves enough over for "b". If
// that's booked in "quiz-1", it can then go back there.
test "a commercial avoids its advertiser in the room left by a swap, unless it can go back" {
  (booked_in, expected) = each(("lost", "moved to 18:32:00, cut"), ("quiz-1", "kept at 18:31:00"))
  var evening = with_lost_break(
    [
      ad_break("quiz-1", "2:00", "Quiz"),
      ad_break("quiz-2", "0:30", "Quiz"),
      ad_break("open", "1:00"),
    ],
    [
      spot("sound", "0:15", "quiz-1", to: "18:32:30", sold_to: "Acme"),
      spot("long", "0:45", "quiz-1"),
      spot("a", "0:15", "lost", to: "18:32:30", sold_to: "Acme"),
      spot("b", "0:15", booked_in, to: "18:32:30", sold_to: "Acme"),
    ],
  )
  evening.limits.programs["Quiz"] = length("1:00")
  expect after(evening, "1:00")
    == ["kept at 18:30:00", "moved to 18:32:30, room", "moved to 18:30:15, cut", expected]
}

test "a commercial that no swap can save doesn't stop one that's a second easier to place" {
  (runs, from, to) = each(
    ("0:31", "19:00", "19:00:30"),
    ("0:30", "19:00:01", "19:00:30"),
    ("0:30", "19:00", "19:00:29"),
  )
  evening = breaks_after_quiz(
    ["1:00", "1:00", "1:00"],
    [
      spot("stuck", runs, "third", from, to),
      spot("cut", "0:30", "lost", "19:00", "19:00:30"),
      spot("wide", "1:00", "first"),
    ],
  )
  expect after(evening, "1:00")
    == ["owed, window", "moved to 19:00:00, cut", "moved to 19:01:00, room"]
}

// "wide" uses part of both hours. If "cut" skipped the breaks where "stuck" had no luck, it would
// take "quiz-2", and send "wide" to "open-2".
test "a commercial that no swap can save doesn't change the places that the next swap gives" {
  var evening = with_lost_break(
    [
      ad_break("open-1", "0:30"),
      ad_break("quiz-1", "0:30", "Quiz"),
      ad_break("open-2", "0:30"),
      segment("quiz", "28:15"),
      ad_break("straddling", "0:30"),
      ad_break("quiz-2", "0:30", "Quiz"),
      ad_break("open-3", "0:30"),
    ],
    [spot("wide", "0:30", "straddling", "18:30:30", "19:00:15"), spot("cut", "0:30", "lost")],
    per_hour: "0:30",
  )
  evening.limits.programs["Quiz"] = length("0:30")
  swapped: List<Text> = ["moved to 18:30:30, room", "moved to 19:00:45, cut"]
  expect after(evening, "1:00") == swapped

  evening.commercials.push(spot("stuck", "0:30", "lost", to: "19:00:15"))
  expect after(evening, "1:00") == swapped + ["owed, cut"]
}
