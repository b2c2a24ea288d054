// These tests run the real main on a simulated machine.
import breaks { recount, report }
import json
import server/scenarios { CommandResult, run_command, start_command }
import ../drawn { Kind, draw, draw_night }
import ../samples { ad_break, evening_of, length, segment, spot, time }

const example: Str = embed "../../examples/evening.json"
const example_report: Str = embed "../../examples/report.txt"

fn with_tool(scene: fn()) {
  scenarios.run(main, autostart: false, files: [("evening.json", example)], scene)
}

test "the example is recounted from a file or from standard input" with scenarios {
  with_tool(() => {
    expect run_command("evening.json news-2 3:45") == CommandResult { stdout: example_report }
    expect run_command("- news-2 3:45", input: example) == CommandResult { stdout: example_report }
  })
}

test "the command prints the report of a random evening" (kind: Kind, seed: u64) with scenarios {
  drawn = draw(kind, seed)
  overrun = drawn.overrun()
  expected = CommandResult {
    stdout: report(drawn.evening, overrun, recount(drawn.evening, overrun)),
  } catch problem {
    CommandResult { exit_code: 1, stderr: "breaks: {problem}\n" }
  }

  with_tool(() => {
    expect run_command("- '{overrun.segment}' {overrun.extra}", input: json.encode(drawn.evening))
      == expected
  })
}

test "the command prints the report of a random night, given its overruns backward" (
  kind: Kind,
  seed: u64,
) with scenarios {
  turns = draw_night(kind, seed)
  evening = turns[0].evening
  overruns = turns.map(turn => turn.overrun())
  expected = CommandResult {
    stdout: report_night(evening, recount_night(evening, overruns)),
  } catch problem {
    CommandResult { exit_code: 1, stderr: "breaks: {problem}\n" }
  }

  pairs = overruns.reversed().map(overrun => "'{overrun.segment}' {overrun.extra}").join(" ")
  with_tool(() => {
    expect run_command("- {pairs}", input: json.encode(evening)) == expected
  })
}

test "with no overrun, nothing is moved or owed" with scenarios {
  with_tool(() => {
    expect run_command("evening.json news-2 0:00").stdout.ends_with("MOVED\nnone\n\nOWED\nnone\n")
  })
}

test "the report says what a join cuts off, and what filler is shortened" with scenarios {
  with_tool(() => {
    expect run_command("evening.json news-2 5:00").stdout
      .contains("4:00 late, 2:00 cut by the join")
    expect run_command("evening.json news-2 0:20").stdout.contains("0:20 late, 0:20 dropped")
  })
}

test "the report says when a join cuts off the segment that runs long" with scenarios {
  with_tool(() => {
    expect run_command("evening.json news-2 40:00").stdout
      .contains("40:00 long, 6:00 cut by the join")
    expect run_command("evening.json news-2 99:59:59").stdout.contains("5965:59 cut by the join")
  })
}

test "an evening with a mistake exits with 1, and says what it is" with scenarios {
  (right, wrong, message) = each(
    (`"14:00"`, `"14:01"`, "the running order reaches join network at 19:30:01, not on time"),
    (
      `"14:00"`,
      `"14"`,
      `"running_order[0].length": must be a length such as 0:30, 12:00 or 1:05:00`,
    ),
    (`"news-2"`, `"news-3"`, "the running order has no segment with the id news-2"),
  )
  with_tool(() => {
    expect run_command("- news-2 3:45", input: example.replace(right, wrong))
      == CommandResult { exit_code: 1, stderr: "breaks: {message}\n" }
  })
}

// The example, with another window for C1.
fn with_first_window(from: Str, to: Str) -> Text {
  example.replace(`"from": "18:00", "to": "19:00"`, `"from": "` + from + `", "to": "` + to + `"`)
}

// A report's lines, with one space between the words, since a longer cell widens its whole column.
fn rows_of(printed: Str) -> List<Text> {
  printed.lines().map(line => line.words().list().join(" "))
}

// The rows that the command prints for an evening that it recounts.
fn recounted(input: Str, overrun: Str) -> List<Text> {
  result = run_command("- {overrun}", input)
  expect result.exit_code == 0 and result.stderr == ""
  rows_of(result.stdout)
}

// The rows from the one with this title to the next blank line, without the column headings or the
// line that names the run that's compared with.
fn section(rows: [Text], title: Str) -> List<Text> {
  title_lines = if title == since { 2 } else { 1 }
  below = rows[(rows.find(title) else panic("no such section")) + title_lines..]
  end = below.find("") else below.size
  copy below[min(1, end - 1)..end]
}

test "a commercial that aired a second early or late is owed, and nothing else changes"
    with scenarios {
  (from, to) = each(("18:14:01", "19:00:00"), ("18:00:00", "18:14:59"))
  expected = example_report
    .replace("C1 Harbor Bank", "C1 Harbor Bank aired outside its window")
    .replace("\nC3 ", "\nC1 Harbor Bank 1:00 {from} to {to} aired outside its window\nC3 ")
  with_tool(() => {
    expect recounted(with_first_window(from, to), "news-2 3:45") == rows_of(expected)
  })
}

test "a commercial that aired up to the last second of its window isn't owed" with scenarios {
  with_tool(() => {
    expect run_command("- news-2 3:45", input: with_first_window("18:00", "18:15:00"))
      == CommandResult { stdout: example_report }
  })
}

test "a commercial that aired before its window doesn't air again in it" with scenarios {
  with_tool(() => {
    rows = recounted(with_first_window("20:00", "23:00"), "news-2 0:00")
    expect section(rows, "RUNNING ORDER").filter(row => row.contains("C1"))
      == ["18:14:00 1:00 C1 Harbor Bank aired outside its window"]
    expect section(rows, "MOVED") == ["none"]
    expect section(rows, "OWED")
      == ["C1 Harbor Bank 1:00 20:00:00 to 23:00:00 aired outside its window"]
    expect rows.has("20:00 0:30 0:30 0:30 2:30")
  })
}

test "a commercial that aired outside its window uses up its program's limit" with scenarios {
  input = with_first_window("18:14:01", "19:00").replace(`"News": "2:30"`, `"News": "1:00"`)
  with_tool(() => {
    rows = recounted(input, "news-2 0:00")
    expect section(rows, "RUNNING ORDER").filter(row => row.contains(" C")) == [
      "18:14:00 1:00 C1 Harbor Bank aired outside its window",
      "19:28:00 0:30 C4 City Dental moved from break-2",
      "20:10:00 0:30 C6 State Fair",
      "20:10:30 0:30 C2 Lakeside Ford moved from break-2",
      "20:11:00 0:30 C5 Mattress Barn moved from break-3",
    ]
    expect rows.has("News 2:30 2:30 1:00 1:00")
    expect section(rows, "OWED") == [
      "C1 Harbor Bank 1:00 18:14:01 to 19:00:00 aired outside its window",
      "C3 Joe's Diner 0:30 17:00:00 to 19:00:00 over its program's limit",
    ]
  })
}

test "each commercial that aired outside its window stays there, and is owed" with scenarios {
  input = with_first_window("18:14:01", "19:00").replace(`"from": "19:00"`, `"from": "19:30"`)
  with_tool(() => {
    rows = recounted(input, "drama 1:00")
    expect rows.has("18:14:00 1:00 C1 Harbor Bank aired outside its window")
    expect rows.has("19:28:00 0:30 C5 Mattress Barn aired outside its window")
    expect rows.has("19:00 0:30 0:30 0:30 0:45")
    expect section(rows, "MOVED") == ["none"]
    expect section(rows, "OWED") == [
      "C1 Harbor Bank 1:00 18:14:01 to 19:00:00 aired outside its window",
      "C5 Mattress Barn 0:30 19:30:00 to 22:00:00 aired outside its window",
    ]
  })
}

test "an evening is refused if a program is already over its limit" with scenarios {
  input = with_first_window("18:14:01", "19:00").replace(`"News": "2:30"`, `"News": "0:59"`)
  message = "1:00 of advertising has already aired in the program News, over its limit of 0:59"
  with_tool(() => {
    expect run_command("- news-2 0:00", input)
      == CommandResult { exit_code: 1, stderr: "breaks: {message}\n" }
  })
}

test "an hour that's already over its limit is named before a program" with scenarios {
  input = example
    .replace(`"19:00": "0:45"`, `"18:00": "1:45", "19:00": "0:45"`)
    .replace(`"News": "2:30"`, `"News": "0:59"`)
  message = "2:30 of advertising has already aired in the 18:00 hour, over its limit of 1:45"
  with_tool(() => {
    expect run_command("- quiz 1:00", input)
      == CommandResult { exit_code: 1, stderr: "breaks: {message}\n" }
  })
}

const since = "SINCE THE LAST RECOUNT"
const compared = "Compared with the run for:"
const owed_diner = "C3 Joe's Diner 0:30 17:00:00 to 19:00:00 outside its window"

test "a second overrun keeps what the first one moved and owed" with scenarios {
  overruns = each("news-2 3:45 drama 5:00", "drama 5:00 news-2 3:45")
  expected = example_report
    .replace("40:00  drama", "45:00 drama 5:00 long")
    .replace("1:30  break-4", "1:30 break-4 5:00 late")
    .replace("20:10:", "20:15:")
  with_tool(() => {
    expect recounted(example, overruns)
      == rows_of("{expected}\n{since}\n{compared} news-2 3:45\nnone\n")
  })
}

test "lateness adds up, and filler is only given up once" with scenarios {
  with_tool(() => {
    rows = recounted(example, "news-1 0:40 news-2 0:50")
    expect rows.has("18:00:00 14:40 news-1 0:40 long")
    expect rows.has("18:15:40 41:50 news-2 0:40 late, 0:50 long")
    expect rows.has("18:59:00 0:00 promo dropped")
    expect rows.has("19:28:30 1:00 break-3 0:30 late")
    expect rows.has("19:29:30 0:30 trailer 0:30 late, 0:30 dropped")
    for title in ["MOVED", "OWED", since] { expect section(rows, title) == ["none"] }
  })
}

test "a moved commercial is displaced again, and another gives way to it" with scenarios {
  with_tool(() => {
    rows = recounted(example, "news-2 3:45 drama 1:49:30")
    expect section(rows, "MOVED") == [
      "C5 Mattress Barn break-3 break-4 21:59:30 outside its window",
      "C6 State Fair break-4 break-4 22:00:00 makes room for another",
    ]
    expect section(rows, since)
      == ["C5 Mattress Barn break-4 break-4 21:59:30", "C6 State Fair break-4 break-4 22:00:00"]
  })
}

test "a moved commercial that loses its place is owed, for the new reason" with scenarios {
  with_tool(() => {
    rows = recounted(example, "news-2 3:45 drama 1:49:31")
    expect rows.has("21:59:31 0:30 C6 State Fair")
    expect section(rows, "MOVED") == ["none"]
    expect section(rows, "OWED")
      == [owed_diner, "C5 Mattress Barn 0:30 19:00:00 to 22:00:00 outside its window"]
    expect section(rows, since) == ["C5 Mattress Barn break-4 owed"]
  })
}

// The example without C4, and with a window that would let C5 have its place.
fn with_room_in_second_break() -> Text {
  var evening = Evening.from_json(example)
  evening.commercials[4].window = evening.commercials[3].window
  _ = evening.commercials.remove(3)
  json.encode(evening)
}

test "a commercial has aired where an earlier recount moved it" with scenarios {
  input = with_room_in_second_break()
  with_tool(() => {
    rows = recounted(input, "news-1 3:00 quiz 2:00")
    expect section(rows, "MOVED")
      == ["C5 Mattress Barn break-3 break-2 19:00:00 cut by a network join"]
    for title in ["OWED", since] { expect section(rows, title) == ["none"] }
  })
}

test "no recount knows of a later overrun, so a free place can go by" with scenarios {
  input = with_room_in_second_break()
  with_tool(() => {
    rows = recounted(input, "news-1 1:00 quiz 2:00")
    expect section(rows, "OWED")
      == ["C5 Mattress Barn 0:30 18:00:00 to 20:00:00 cut by a network join"]
    expect section(rows, since) == ["C5 Mattress Barn break-3 owed"]
  })
}

test "an owed commercial finds a place when a later overrun slides a break" with scenarios {
  input = example.replace(`"19:00": "0:45"`, `"19:00": "0:45", "20:00": "0:30"`)
  with_tool(() => {
    expect section(recounted(input, "news-2 3:45"), "OWED").map(row => "{row[..2]}") == ["C3", "C5"]
    rows = recounted(input, "news-2 3:45 drama 49:30")
    expect rows.has("20:59:30 0:30 C6 State Fair")
    expect section(rows, "MOVED")
      == ["C5 Mattress Barn break-3 break-4 21:00:00 cut by a network join"]
    expect section(rows, "OWED") == [owed_diner]
    expect section(rows, since) == ["C5 Mattress Barn owed break-4 21:00:00"]
    expect rows.has("21:00 0:00 0:00 0:30 2:30")
  })
}

test "a move stands, even if the original place would now do" with scenarios {
  input = example.replace(`"from": "19:00"`, `"from": "19:29"`)
  moved = "C5 Mattress Barn break-3 break-4 20:10:30 outside its window"
  with_tool(() => {
    expect section(recounted(input, "news-1 0:00"), "MOVED") == [moved]
    rows = recounted(input, "news-1 0:00 quiz 1:00")
    expect rows.join("\n").contains("19:29:00 1:00 break-3 1:00 late\n19:30:00 0:00 trailer")
    expect section(rows, "MOVED") == [moved]
    expect section(rows, since) == ["none"]
  })
}

test "an owed commercial that regains its original place is a change, and isn't moved"
    with scenarios {
  input = with_first_window("18:14:01", "19:00").replace(`"from": "20:00"`, `"from": "20:15"`)
  with_tool(() => {
    rows = recounted(input, "news-2 0:00 quiz 0:30 drama 5:00")
    expect rows.has("20:15:00 0:30 C6 State Fair")
    expect section(rows, "MOVED") == ["none"]
    expect section(rows, "OWED")
      == ["C1 Harbor Bank 1:00 18:14:01 to 19:00:00 aired outside its window"]
    expect section(rows, since) == ["C6 State Fair owed break-4 20:15:00"]
  })
}

test "a later overrun that's wrong is refused, with no report" with scenarios {
  (later, exit_code, message) = each(
    ("drama", 2, "each SEGMENT needs a LENGTH after it (see --help)"),
    ("drama 90", 2, "LENGTH must be a length such as 0:30, 12:00 or 1:05:00 (see --help)"),
    ("news-2 1:00", 1, "two overruns name the segment news-2"),
    ("promo 1:00", 1, "the running order has no segment with the id promo"),
    ("drama 80:00:00", 1, "the evening runs past 99:59:59"),
  )
  with_tool(() => {
    expect run_command("evening.json news-2 3:45 {later}")
      == CommandResult { exit_code, stderr: "breaks: {message}\n" }
  })
}

test "a join can cut more from a segment than the longest overrun" with scenarios {
  with_tool(() => {
    expect recounted(example, "news-2 3:45 quiz 99:59:59")
      .has("19:01:15 28:45 quiz 2:45 late, 5999:59 long, 6000:44 cut by the join")
  })
}

test "an overrun of a segment that's already lost changes nothing" with scenarios {
  with_tool(() => {
    rows = recounted(example, "news-2 40:00 quiz 1:00")
    expect rows.has("19:30:00 0:00 quiz lost to the join")
    expect rows
      == recounted(example, "news-2 40:00") + ["", since, "{compared} news-2 40:00", "none"]
  })
}

// The rows below the last section's title, with its column headings.
fn below_since(rows: [Text]) -> List<Text> {
  copy rows[(rows.find(since) else panic("no such section")) + 1..]
}

test "the last section names the run that it compares with, even if nothing changed"
    with scenarios {
  with_tool(() => {
    rows = recounted(example, "news-1 0:10 news-2 3:45 drama 5:00")
    expect section(rows, "MOVED") == [
      "C2 Lakeside Ford break-2 break-4 20:16:00 makes room for another",
      "C5 Mattress Barn break-3 break-4 20:15:30 cut by a network join",
    ]
    expect section(rows, "OWED") == [owed_diner]
    expect below_since(rows) == ["Compared with the run for: news-1 0:10, news-2 3:45", "none"]
  })
}

test "the run that's compared with is named above the columns" with scenarios {
  with_tool(() => {
    expect run_command("evening.json drama 1:49:30 news-2 3:45").stdout.lines().last_items(5) == [
      since,
      "Compared with the run for: news-2 3:45",
      "Commercial  Advertiser     Was      Now      At",
      "C5          Mattress Barn  break-4  break-4  21:59:30",
      "C6          State Fair     break-4  break-4  22:00:00",
    ]
  })
}

test "that run's overruns are in running order, in minutes and seconds" with scenarios {
  with_tool(() => {
    expect below_since(recounted(example, "drama 0:00 news-2 1:05:00 news-1 0:00"))[0]
      == "Compared with the run for: news-1 0:00, news-2 65:00"
  })
}

// After the first run, C5 has aired in break-2. Only the line shows that the row isn't for this
// desk.
test "a corrected length shows in the run that's compared with" with scenarios {
  input = with_room_in_second_break()
  with_tool(() => {
    expect section(recounted(input, "news-1 2:31"), "MOVED")
      == ["C5 Mattress Barn break-3 break-2 18:59:31 cut by a network join"]
    rows = recounted(input, "news-1 2:30 quiz 2:00")
    expect below_since(rows)[0] == "{compared} news-1 2:30"
    expect section(rows, since) == ["C5 Mattress Barn break-3 owed"]
  })
}

test "an id with control characters is written there as in the running order" {
  evening = Evening.from_json(example.replace("news-1", `a\n\u001b\u200eb`))
  overruns = [0, 2].map(item => {
    Overrun { segment: evening.running_order[item].id(), extra: length("0:00") }
  })

  rows = rows_of(report_night(evening, recount_night(evening, overruns)))
  expect rows.has("18:00:00 14:00 a\u{fffd}\u{fffd}b")
  expect below_since(rows) == ["{compared} a\u{fffd}\u{fffd}b 0:00", "none"]
}

// The example with a fifth break, planned for 20:21:30, and with C6 sold to this advertiser.
fn with_fifth_break(advertiser: Str = "State Fair") -> Evening {
  var evening = Evening.from_json(example)
  evening.running_order.push(segment("drama-2", "10:00"))
  evening.running_order.push(ad_break("break-5", "1:30", "Drama"))
  evening.commercials[5].advertiser = advertiser
  evening
}

const barn_in_fourth = "C5 Mattress Barn break-3 break-4 20:10:30 cut by a network join"
const barn_in_fifth = "C5 Mattress Barn break-3 break-5 20:21:30 cut by a network join"

test "a displaced commercial passes over a break that has its advertiser" with scenarios {
  with_tool(() => {
    rows = recounted(json.encode(with_fifth_break("Mattress Barn")), "news-2 3:45")
    expect rows.has("20:10:00 0:30 C6 Mattress Barn")
    expect section(rows, "MOVED") == [barn_in_fifth]
    expect section(rows, "OWED") == [owed_diner]
  })
}

test "names that differ by a capital or a space are different advertisers" with scenarios {
  evening = with_fifth_break(each("mattress barn", "Mattress  Barn", "Mattress Barn "))
  with_tool(() => {
    rows = recounted(json.encode(evening), "news-2 3:45")
    expect section(rows, "MOVED") == [barn_in_fourth]
    expect section(rows, "OWED") == [owed_diner]
  })
}

test "a commercial that has already chosen counts in its new break" with scenarios {
  var evening = with_fifth_break()
  evening.commercials.push(spot("C7", "0:30", "break-3", "19:00", "21:00", "Mattress Barn"))
  with_tool(() => {
    rows = recounted(json.encode(evening), "news-2 3:45")
    expect section(rows, "MOVED")
      == [barn_in_fifth, "C7 Mattress Barn break-3 break-4 20:10:30 cut by a network join"]
    expect section(rows, "OWED") == [owed_diner]
  })
}

test "a displaced commercial doesn't count in the break that it left" with scenarios {
  var evening = with_fifth_break("Mattress Barn")
  evening.commercials[5].window.from = time("20:15")
  with_tool(() => {
    rows = recounted(json.encode(evening), "news-2 3:45")
    expect section(rows, "MOVED") == [
      "C5 Mattress Barn break-3 break-4 20:10:00 cut by a network join",
      "C6 Mattress Barn break-4 break-5 20:21:30 outside its window",
    ]
    expect section(rows, "OWED") == [owed_diner]
  })
}

test "two commercials of one advertiser that are booked in one break stay there" with scenarios {
  var evening = with_fifth_break()
  evening.commercials[3].advertiser = "Lakeside Ford"
  with_tool(() => {
    rows = recounted(json.encode(evening), "news-2 3:45")
    expect rows.has("18:59:45 0:30 C2 Lakeside Ford") and rows.has("19:00:45 0:30 C4 Lakeside Ford")
    expect section(rows, "MOVED") == [barn_in_fourth]
    expect section(rows, "OWED") == [owed_diner]
  })
}

test "a displaced commercial's own break is judged like any other" with scenarios {
  (advertiser, place) =
    each(("State Fair", "break-5 20:21:30"), ("Harbor Bank", "break-4 20:11:00"))
  var evening = with_fifth_break()
  evening.commercials.push(spot("C7", "0:30", "break-4", "20:11", "23:00", advertiser))
  with_tool(() => {
    rows = recounted(json.encode(evening), "drama 0:00")
    expect section(rows, "MOVED") == ["C7 {advertiser} break-4 {place} outside its window"]
    expect section(rows, "OWED") == ["none"]
  })
}

test "an owed commercial that tries again passes over its advertiser's break" with scenarios {
  var evening = with_fifth_break("Mattress Barn")
  evening.limits.hours[breaks.ClockHour { hour: 20 }] = length("0:30")
  input = json.encode(evening)
  with_tool(() => {
    expect section(recounted(input, "news-2 3:45"), "OWED").map(row => "{row[..2]}") == ["C3", "C5"]
    rows = recounted(input, "news-2 3:45 drama 49:30")
    expect rows.has("20:59:30 0:30 C6 Mattress Barn")
    expect section(rows, "MOVED")
      == ["C5 Mattress Barn break-3 break-5 21:11:00 cut by a network join"]
    expect section(rows, "OWED") == [owed_diner]
    expect section(rows, since) == ["C5 Mattress Barn owed break-5 21:11:00"]
  })
}

test "a commercial shares a break with its advertiser sooner than be owed" with scenarios {
  with_tool(() => {
    expect recounted(example.replace("State Fair", "Mattress Barn"), "news-2 3:45")
      == rows_of(example_report.replace("State Fair", "Mattress Barn"))
  })
}

// A log from 05:30, with these `hours` in its limits, and two 1:00s at ten past `last_hour`.
fn long_day(hours: Str, last_hour: Int = 29) -> Text {
  var evening = evening_of(
    [segment("day", "{last_hour - 6}:40:00"), ad_break("last", "2:00")],
    ["C1", "C2"].map(
      id => spot(id, "1:00", "last", "{last_hour}:00", "{last_hour + 1}:00", "Acme")
    ),
    per_hour: "2:00",
  )
  evening.start = time("05:30")
  json.encode(evening).replace(`"hours":{}`, `"hours":{` + hours + `}`)
}

test "a day's first and last hours can have different limits" with scenarios {
  with_tool(() => {
    rows = recounted(long_day(`"05:00": "1:00", "29:00": "2:00"`), "day 0:00")
    expect rows.has("29:10:00 1:00 C1 Acme") and rows.has("29:11:00 1:00 C2 Acme")
    expect section(rows, "OWED") == ["none"]
    expect rows.has("05:00 0:00 0:00 0:00 1:00") and rows.has("29:00 2:00 2:00 2:00 2:00")
  })
}

test "an hour after midnight has its own limit, or else that of its hour of the clock"
    with scenarios {
  (hours, first_limit) = each(
    (`"05:00": "1:00"`, "1:00"),
    (`"29:00": "1:00"`, "2:00"),
    (`"29:00": "1:00", "05:00": "3:00"`, "3:00"),
  )
  with_tool(() => {
    rows = recounted(long_day(hours), "day 0:00")
    expect section(rows, "OWED")
      == ["C2 Acme 1:00 29:00:00 to 30:00:00 over the 29:00 hour's limit"]
    expect rows.has("05:00 0:00 0:00 0:00 {first_limit}")
  })
}

test "a limit for an hour after midnight doesn't apply on the day after" with scenarios {
  with_tool(() => {
    rows = recounted(long_day(`"29:00": "1:00"`, last_hour: 53), "day 0:00")
    expect section(rows, "OWED") == ["none"]
  })
}

test "a limit for any other hour is refused, with the range" with scenarios {
  hour = each("29:30", "100:00")
  with_tool(() => {
    result = run_command("- day 0:00", input: long_day("\"{hour}\": \"1:00\""))
    expect result.exit_code == 1 and result.stdout == ""
    expect result.stderr.ends_with("must be an hour from 00:00 to 99:00\n")
  })
}

// A log from `first_hour`, with a commercial at 25:10 that has this window.
fn past_midnight(first_hour: Int, from: Str, to: Str) -> Text {
  var evening = evening_of(
    [segment("day", "{25 - first_hour}:10:00"), ad_break("last", "1:00")],
    [spot("C1", "0:30", "last", from, to, "Acme")],
    per_hour: "2:00",
  )
  evening.start = time("{first_hour}:00")
  json.encode(evening)
}

test "a window is read as written, and never as the next day's" with scenarios {
  with_tool(() => {
    expect section(recounted(past_midnight(0, "01:00", "02:00"), "day 0:00"), "OWED")
      == ["C1 Acme 0:30 01:00:00 to 02:00:00 outside its window"]
    rows = recounted(past_midnight(0, "25:00", "26:00"), "day 0:00")
    expect rows.has("25:10:00 0:30 C1 Acme") and section(rows, "OWED") == ["none"]
  })
}

test "a window that's over when the log starts is refused, with a hint" with scenarios {
  input = past_midnight(each(2, 18), "01:00", "02:00")
  message = "the window of commercial C1 ends before the evening starts (write 1 a.m. as 25:00)"
  with_tool(() => {
    expect run_command("- day 0:00", input)
      == CommandResult { exit_code: 1, stderr: "breaks: {message}\n" }
  })
}

test "a wrong command line or a missing file exits with 2" with scenarios {
  with_tool(() => {
    expect run_command("x news-2 1:00")
      == CommandResult { exit_code: 2, stderr: "breaks: \"x\": no such file or folder\n" }
    expect run_command("evening.json news-2 90").exit_code == 2
    expect run_command("evening.json").exit_code == 2
    expect run_command("--help").stdout.contains("usage")
  })
}

// Changes one byte of the example, or truncates it there.
test "damaged input is recounted or refused, and never panics" (position: u16, new_byte: u8?) {
  var input = copy example.bytes
  index = Int(position) % input.size
  if new_byte is some(byte) { input[index] = byte } else { input.truncate(index) }
  evening = Evening.from_json(input) catch _ { return }
  overrun = Overrun { segment: "news-2", extra: Length { seconds: 225 } }
  result = recount(evening, overrun) catch _ { return }
  expect report(evening, overrun, result).contains("OWED")
}

test "a reader that goes away ends the tool with 141" with scenarios {
  with_tool(() => {
    process = start_command("evening.json news-2 3:45")
    process.close_output()
    expect process.wait_for_exit(1m) == 141
  })
}
