import ./samples { ad_break, evening_of, filler, join, segment, span, spot, time }

test "items follow one another, and commercials run from the top of their break" {
  plan = Plan(
    evening_of(
      [
        segment("news", "26:00"),
        ad_break("b1", "2:00"),
        ad_break("b2", "2:00"),
        join("net", "18:30"),
      ],
      [spot("a", "0:30", "b1"), spot("b", "2:00", "b2"), spot("c", "0:15", "b1")],
    )
  )
  expect plan.slots == [
    span("18:00", "18:26"),
    span("18:26", "18:28"),
    span("18:28", "18:30"),
    span("18:30", "18:30"),
  ]
  expect plan.bookings == [
    Airing { item: 1, span: span("18:26", "18:26:30") },
    Airing { item: 2, span: span("18:28", "18:30") },
    Airing { item: 1, span: span("18:26:30", "18:26:45") },
  ]
}

test "a running order has to meet each join to the second" {
  (runs, reached) = each(("29:59", "18:29:59"), ("30:01", "18:30:01"))
  expect Plan(evening_of([
    segment("news", runs),
    join("net", "18:30"),
  ])) fails Problem.mistimed_join("net", time(reached))
}

test "a running order with a mistake is refused" {
  expect Plan(evening_of([segment("x", "1:00"), filler("x", "1:00")])) fails :repeated_item("x")
  expect Plan(evening_of([ad_break("b", "1:00", "Nwes")])) fails :unknown_program("Nwes")
  expect Plan(evening_of([segment("telethon", "82:00:00")])) fails :too_long
}

test "a commercial with a mistake is refused" {
  items: List<Item> = [segment("news", "9:00"), ad_break("b", "1:00")]
  a = spot("a", "0:30", "b")
  expect Plan(evening_of(items, [a, a])) fails :repeated_commercial("a")
  expect Plan(evening_of(items, [a, spot("c", "0:31", "b")])) fails :overbooked("b")
  expect Plan(evening_of(items, [spot("a", "0:30", "x")])) fails :unknown_break("a", "x")
  expect Plan(evening_of(items, [spot("a", "0:30", "news")])) fails :unknown_break("a", "news")
  expect Plan(evening_of(items, [
    spot("a", "0:30", "b", "00:00", "02:00"),
  ])) fails :window_before_evening("a")
}
