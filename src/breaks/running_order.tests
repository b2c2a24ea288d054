// What the command's running order says of lateness, filler and joins.
import json
import server/scenarios { run_command }
import ../samples { evening_of, segment }
import ./desk { example, owed_diner, recounted, section, since }
import ./main { with_tool }

test "with no overrun, nothing is moved or owed" with scenarios {
  with_tool(() => {
    expect run_command("evening.json news-2 0:00").stdout.ends_with("MOVED\nnone\n\nOWED\nnone\n")
  })
}

test "an evening with no commercials still has a row for each of its hours" with scenarios {
  evening = evening_of([segment("news", "30:00")], per_hour: "2:00")
  with_tool(() => {
    rows = recounted(json.encode(evening), "news 30:01")
    expect section(rows, "RUNNING ORDER") == ["18:00:00 60:01 news 30:01 long"]
    expect section(rows, "ADVERTISING BY HOUR")
      == ["18:00 0:00 0:00 0:00 2:00", "19:00 0:00 0:00 0:00 2:00"]
    for title in ["ADVERTISING BY PROGRAM", "MOVED", "OWED"] {
      expect section(rows, title) == ["none"]
    }
  })
}

test "the report says what a join cuts off, and what filler is shortened" with scenarios {
  with_tool(() => {
    expect run_command("evening.json news-2 5:00").stdout
      .contains("4:00 late, 2:00 cut by the join")
    expect run_command("evening.json news-2 0:20").stdout.contains("0:20 late, 0:20 dropped")
  })
}

test "the report says when a join cuts off the segment that runs long" with scenarios {
  with_tool(() => {
    expect run_command("evening.json news-2 40:00").stdout
      .contains("40:00 long, 6:00 cut by the join")
    expect run_command("evening.json news-2 99:59:59").stdout.contains("5965:59 cut by the join")
  })
}

test "a commercial that's on time after a join can be the one that a limit displaces"
    with scenarios {
  input = example
    .replace(`"40:00"`, `"10:00"`)
    .replace(`"19:00": "0:45"`, `"19:00": "1:00"`)
    .replace(`"from": "20:00"`, `"from": "19:30"`)
  with_tool(() => {
    on_time = recounted(input, "news-2 0:00")
    for title in ["MOVED", "OWED"] { expect section(on_time, title) == ["none"] }

    rows = recounted(input, "news-2 3:45")
    expect rows.has("19:40:00 1:30 break-4")
    expect section(rows, "MOVED") == ["none"]
    expect section(rows, "OWED") == [
      owed_diner,
      "C5 Mattress Barn 0:30 19:00:00 to 22:00:00 cut by a network join",
      "C6 State Fair 0:30 19:30:00 to 23:00:00 over the 19:00 hour's limit",
    ]
  })
}

test "lateness adds up, and filler is only given up once" with scenarios {
  with_tool(() => {
    rows = recounted(example, "news-1 0:40 news-2 0:50")
    expect rows.has("18:00:00 14:40 news-1 0:40 long")
    expect rows.has("18:15:40 41:50 news-2 0:40 late, 0:50 long")
    expect rows.has("18:59:00 0:00 promo dropped")
    expect rows.has("19:28:30 1:00 break-3 0:30 late")
    expect rows.has("19:29:30 0:30 trailer 0:30 late, 0:30 dropped")
    for title in ["MOVED", "OWED"] { expect section(rows, title) == ["none"] }
    expect since(rows).changes == ["none"]
  })
}

test "a join can cut more from a segment than the longest overrun" with scenarios {
  with_tool(() => {
    expect recounted(example, "news-2 3:45 quiz 99:59:59")
      .has("19:01:15 28:45 quiz 2:45 late, 5999:59 long, 6000:44 cut by the join")
  })
}

test "an overrun of a segment that's already lost changes nothing" with scenarios {
  with_tool(() => {
    rows = recounted(example, "news-2 40:00 quiz 1:00")
    expect rows.has("19:30:00 0:00 quiz lost to the join")
    expect rows
      == recounted(example, "news-2 40:00")
        + ["", "SINCE THE LAST RECOUNT", "Compared with the run for: news-2 40:00", "none"]
  })
}
