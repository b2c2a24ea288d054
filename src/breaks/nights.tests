// The command with several overruns: what each recount takes over from the last, and then which run
// SINCE THE LAST RECOUNT names.
import breaks { Airing, Change, Evening, Overrun, recount_night, report_night }
import json
import server/scenarios { run_command }
import ../samples { length, span }
import ./desk {
  Since, example, example_report, owed_diner, recounted, rows_of, section, since, with_first_window,
}
import ./main { with_tool }

// The example without C4, and with a window that would let C5 have its place.
fn with_room_in_second_break() -> Text {
  var evening = Evening.from_json(example)
  evening.commercials[4].window = evening.commercials[3].window
  _ = evening.commercials.remove(3)
  json.encode(evening)
}

test "a second overrun keeps what the first one moved and owed" with scenarios {
  overruns = each("news-2 3:45 drama 5:00", "drama 5:00 news-2 3:45")
  expected = example_report
    .replace("40:00  drama", "45:00 drama 5:00 long")
    .replace("1:30  break-4", "1:30 break-4 5:00 late")
    .replace("20:10:", "20:15:")
  with_tool(() => {
    expect recounted(example, overruns) == rows_of(
      "{expected}\nSINCE THE LAST RECOUNT\nCompared with the run for: news-2 3:45\nnone\n"
    )
  })
}

test "a moved commercial is displaced again, and another gives way to it" with scenarios {
  with_tool(() => {
    rows = recounted(example, "news-2 3:45 drama 1:49:30")
    expect section(rows, "MOVED") == [
      "C5 Mattress Barn break-3 break-4 21:59:30 outside its window",
      "C6 State Fair break-4 break-4 22:00:00 makes room for another",
    ]
    expect since(rows).changes
      == ["C5 Mattress Barn break-4 break-4 21:59:30", "C6 State Fair break-4 break-4 22:00:00"]
  })
}

test "a moved commercial that loses its place is owed, for the new reason" with scenarios {
  with_tool(() => {
    rows = recounted(example, "news-2 3:45 drama 1:49:31")
    expect rows.has("21:59:31 0:30 C6 State Fair")
    expect section(rows, "MOVED") == ["none"]
    expect section(rows, "OWED")
      == [owed_diner, "C5 Mattress Barn 0:30 19:00:00 to 22:00:00 outside its window"]
    expect since(rows).changes == ["C5 Mattress Barn break-4 owed"]
  })
}

test "a commercial has aired where an earlier recount moved it" with scenarios {
  input = with_room_in_second_break()
  with_tool(() => {
    rows = recounted(input, "news-1 3:00 quiz 2:00")
    expect section(rows, "MOVED")
      == ["C5 Mattress Barn break-3 break-2 19:00:00 cut by a network join"]
    expect section(rows, "OWED") == ["none"]
    expect since(rows).changes == ["none"]
  })
}

test "no recount knows of a later overrun, so a free place can go by" with scenarios {
  input = with_room_in_second_break()
  with_tool(() => {
    rows = recounted(input, "news-1 1:00 quiz 2:00")
    expect section(rows, "OWED")
      == ["C5 Mattress Barn 0:30 18:00:00 to 20:00:00 cut by a network join"]
    expect since(rows).changes == ["C5 Mattress Barn break-3 owed"]
  })
}

test "an owed commercial finds a place when a later overrun slides a break" with scenarios {
  input = example.replace(`"19:00": "0:45"`, `"19:00": "0:45", "20:00": "0:30"`)
  with_tool(() => {
    expect section(recounted(input, "news-2 3:45"), "OWED").map(row => "{row[..2]}") == ["C3", "C5"]
    rows = recounted(input, "news-2 3:45 drama 49:30")
    expect rows.has("20:59:30 0:30 C6 State Fair")
    expect section(rows, "MOVED")
      == ["C5 Mattress Barn break-3 break-4 21:00:00 cut by a network join"]
    expect section(rows, "OWED") == [owed_diner]
    expect since(rows).changes == ["C5 Mattress Barn owed break-4 21:00:00"]
    expect rows.has("21:00 0:00 0:00 0:30 2:30")
  })
}

test "a move stands, even if the original place would now do" with scenarios {
  input = example.replace(`"from": "19:00"`, `"from": "19:29"`)
  moved = "C5 Mattress Barn break-3 break-4 20:10:30 outside its window"
  with_tool(() => {
    expect section(recounted(input, "news-1 0:00"), "MOVED") == [moved]
    rows = recounted(input, "news-1 0:00 quiz 1:00")
    expect rows.join("\n").contains("19:29:00 1:00 break-3 1:00 late\n19:30:00 0:00 trailer")
    expect section(rows, "MOVED") == [moved]
    expect since(rows).changes == ["none"]
  })
}

test "an owed commercial that regains its original place is a change, and isn't moved"
    with scenarios {
  input = with_first_window("18:14:01", "19:00").replace(`"from": "20:00"`, `"from": "20:15"`)
  with_tool(() => {
    rows = recounted(input, "news-2 0:00 quiz 0:30 drama 5:00")
    expect rows.has("20:15:00 0:30 C6 State Fair")
    expect section(rows, "MOVED") == ["none"]
    expect section(rows, "OWED")
      == ["C1 Harbor Bank 1:00 18:14:01 to 19:00:00 aired outside its window"]
    expect since(rows).changes == ["C6 State Fair owed break-4 20:15:00"]
  })
}

test "the last section names the run that it compares with, even if nothing changed"
    with scenarios {
  with_tool(() => {
    rows = recounted(example, "news-1 0:10 news-2 3:45 drama 5:00")
    expect section(rows, "MOVED") == [
      "C2 Lakeside Ford break-2 break-4 20:16:00 makes room for another",
      "C5 Mattress Barn break-3 break-4 20:15:30 cut by a network join",
    ]
    expect section(rows, "OWED") == [owed_diner]
    expect since(rows) == Since { run: "news-1 0:10, news-2 3:45", changes: ["none"] }
  })
}

test "the run that's compared with is named above the columns" with scenarios {
  with_tool(() => {
    expect run_command("evening.json drama 1:49:30 news-2 3:45").stdout.lines().last_items(5) == [
      "SINCE THE LAST RECOUNT",
      "Compared with the run for: news-2 3:45",
      "Commercial  Advertiser     Was      Now      At",
      "C5          Mattress Barn  break-4  break-4  21:59:30",
      "C6          State Fair     break-4  break-4  22:00:00",
    ]
  })
}

test "that run's overruns are in running order, in minutes and seconds" with scenarios {
  with_tool(() => {
    expect since(recounted(example, "drama 0:00 news-2 1:05:00 news-1 0:00")).run
      == "news-1 0:00, news-2 65:00"
  })
}

// After the first run, C5 has aired in break-2. Only the line shows that the row isn't for this
// desk.
test "a corrected length shows in the run that's compared with" with scenarios {
  input = with_room_in_second_break()
  with_tool(() => {
    expect section(recounted(input, "news-1 2:31"), "MOVED")
      == ["C5 Mattress Barn break-3 break-2 18:59:31 cut by a network join"]
    rows = recounted(input, "news-1 2:30 quiz 2:00")
    expect since(rows).run == "news-1 2:30"
    expect since(rows).changes == ["C5 Mattress Barn break-3 owed"]
  })
}

test "an id with control characters is written there as in the running order" {
  evening = Evening.from_json(example.replace("news-1", `a\n\u001b\u200eb`))
  overruns = [0, 2].map(item => {
    Overrun { segment: evening.running_order[item].id(), extra: length("0:00") }
  })

  rows = rows_of(report_night(evening, recount_night(evening, overruns)))
  expect rows.has("18:00:00 14:00 a\u{fffd}\u{fffd}b")
  expect since(rows) == Since { run: "a\u{fffd}\u{fffd}b 0:00", changes: ["none"] }
}

// The command prints no changes for one overrun. C2 and C4 only slide.
test "after just one overrun, a caller gets the changes to the original log" {
  night = recount_night(Evening.from_json(example), [
    Overrun { segment: "news-2", extra: length("3:45") },
  ])
  (break_2, break_3, break_4) = (3, 6, 10)
  expect night.changes == [
    Change {
      commercial: 2,
      was: Airing { item: break_2, span: span("18:56:30", "18:57") },
      now: none,
    },
    Change {
      commercial: 4,
      was: Airing { item: break_3, span: span("19:28", "19:28:30") },
      now: Airing { item: break_4, span: span("20:10:30", "20:11") },
    },
  ]
}
