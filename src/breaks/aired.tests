// What the command says of commercials that aired before the overrun: outside their windows, or
// over a limit.
import server/scenarios { CommandResult, run_command }
import ./desk { example, example_report, recounted, rows_of, section, with_first_window }
import ./main { with_tool }

test "a commercial that aired a second early or late is owed, and nothing else changes"
    with scenarios {
  (from, to) = each(("18:14:01", "19:00:00"), ("18:00:00", "18:14:59"))
  expected = example_report
    .replace("C1 Harbor Bank", "C1 Harbor Bank aired outside its window")
    .replace("\nC3 ", "\nC1 Harbor Bank 1:00 {from} to {to} aired outside its window\nC3 ")
  with_tool(() => {
    expect recounted(with_first_window(from, to), "news-2 3:45") == rows_of(expected)
  })
}

test "a commercial that aired up to the last second of its window isn't owed" with scenarios {
  with_tool(() => {
    expect run_command("- news-2 3:45", input: with_first_window("18:00", "18:15:00"))
      == CommandResult { stdout: example_report }
  })
}

test "a commercial that aired before its window doesn't air again in it" with scenarios {
  with_tool(() => {
    rows = recounted(with_first_window("20:00", "23:00"), "news-2 0:00")
    expect section(rows, "RUNNING ORDER").filter(row => row.contains("C1"))
      == ["18:14:00 1:00 C1 Harbor Bank aired outside its window"]
    expect section(rows, "MOVED") == ["none"]
    expect section(rows, "OWED")
      == ["C1 Harbor Bank 1:00 20:00:00 to 23:00:00 aired outside its window"]
    expect rows.has("20:00 0:30 0:30 0:30 2:30")
  })
}

test "a commercial that aired outside its window uses up its program's limit" with scenarios {
  input = with_first_window("18:14:01", "19:00").replace(`"News": "2:30"`, `"News": "1:00"`)
  with_tool(() => {
    rows = recounted(input, "news-2 0:00")
    expect section(rows, "RUNNING ORDER").filter(row => row.contains(" C")) == [
      "18:14:00 1:00 C1 Harbor Bank aired outside its window",
      "19:28:00 0:30 C4 City Dental moved from break-2",
      "20:10:00 0:30 C6 State Fair",
      "20:10:30 0:30 C2 Lakeside Ford moved from break-2",
      "20:11:00 0:30 C5 Mattress Barn moved from break-3",
    ]
    expect rows.has("News 2:30 2:30 1:00 1:00")
    expect section(rows, "OWED") == [
      "C1 Harbor Bank 1:00 18:14:01 to 19:00:00 aired outside its window",
      "C3 Joe's Diner 0:30 17:00:00 to 19:00:00 over its program's limit",
    ]
  })
}

test "each commercial that aired outside its window stays there, and is owed" with scenarios {
  input = with_first_window("18:14:01", "19:00").replace(`"from": "19:00"`, `"from": "19:30"`)
  with_tool(() => {
    rows = recounted(input, "drama 1:00")
    expect rows.has("18:14:00 1:00 C1 Harbor Bank aired outside its window")
    expect rows.has("19:28:00 0:30 C5 Mattress Barn aired outside its window")
    expect rows.has("19:00 0:30 0:30 0:30 0:45")
    expect section(rows, "MOVED") == ["none"]
    expect section(rows, "OWED") == [
      "C1 Harbor Bank 1:00 18:14:01 to 19:00:00 aired outside its window",
      "C5 Mattress Barn 0:30 19:30:00 to 22:00:00 aired outside its window",
    ]
  })
}

test "an evening is refused if a program is already over its limit" with scenarios {
  input = with_first_window("18:14:01", "19:00").replace(`"News": "2:30"`, `"News": "0:59"`)
  message = "1:00 of advertising has already aired in the program News, over its limit of 0:59"
  with_tool(() => {
    expect run_command("- news-2 0:00", input)
      == CommandResult { exit_code: 1, stderr: "breaks: {message}\n" }
  })
}

test "an hour that's already over its limit is named before a program" with scenarios {
  input = example
    .replace(`"19:00": "0:45"`, `"18:00": "1:45", "19:00": "0:45"`)
    .replace(`"News": "2:30"`, `"News": "0:59"`)
  message = "2:30 of advertising has already aired in the 18:00 hour, over its limit of 1:45"
  with_tool(() => {
    expect run_command("- quiz 1:00", input)
      == CommandResult { exit_code: 1, stderr: "breaks: {message}\n" }
  })
}
