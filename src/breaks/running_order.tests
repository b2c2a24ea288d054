// What the command's running order says of lateness, filler and joins.
import server/scenarios { run_command }
import ./desk { example, recounted, section, since }
import ./main { with_tool }

test "with no overrun, nothing is moved or owed" with scenarios {
  with_tool(() => {
    expect run_command("evening.json news-2 0:00").stdout.ends_with("MOVED\nnone\n\nOWED\nnone\n")
  })
}

test "the report says what a join cuts off, and what filler is shortened" with scenarios {
  with_tool(() => {
    expect run_command("evening.json news-2 5:00").stdout
      .contains("4:00 late, 2:00 cut by the join")
    expect run_command("evening.json news-2 0:20").stdout.contains("0:20 late, 0:20 dropped")
  })
}

test "the report says when a join cuts off the segment that runs long" with scenarios {
  with_tool(() => {
    expect run_command("evening.json news-2 40:00").stdout
      .contains("40:00 long, 6:00 cut by the join")
    expect run_command("evening.json news-2 99:59:59").stdout.contains("5965:59 cut by the join")
  })
}

test "lateness adds up, and filler is only given up once" with scenarios {
  with_tool(() => {
    rows = recounted(example, "news-1 0:40 news-2 0:50")
    expect rows.has("18:00:00 14:40 news-1 0:40 long")
    expect rows.has("18:15:40 41:50 news-2 0:40 late, 0:50 long")
    expect rows.has("18:59:00 0:00 promo dropped")
    expect rows.has("19:28:30 1:00 break-3 0:30 late")
    expect rows.has("19:29:30 0:30 trailer 0:30 late, 0:30 dropped")
    for title in ["MOVED", "OWED"] { expect section(rows, title) == ["none"] }
    expect since(rows).changes == ["none"]
  })
}

test "a join can cut more from a segment than the longest overrun" with scenarios {
  with_tool(() => {
    expect recounted(example, "news-2 3:45 quiz 99:59:59")
      .has("19:01:15 28:45 quiz 2:45 late, 5999:59 long, 6000:44 cut by the join")
  })
}

test "an overrun of a segment that's already lost changes nothing" with scenarios {
  with_tool(() => {
    rows = recounted(example, "news-2 40:00 quiz 1:00")
    expect rows.has("19:30:00 0:00 quiz lost to the join")
    expect rows
      == recounted(example, "news-2 40:00")
        + ["", "SINCE THE LAST RECOUNT", "Compared with the run for: news-2 40:00", "none"]
  })
}
