// These tests run the real main on a simulated machine.
import json
import server/scenarios { CommandResult, run_command, start_command }
import ../drawn { Kind, draw }

const example: Str = embed "../../examples/evening.json"
const example_report: Str = embed "../../examples/report.txt"

fn with_tool(scene: fn()) {
  scenarios.run(main, autostart: false, files: [("evening.json", example)], scene)
}

test "the example is recounted from a file or from standard input" with scenarios {
  with_tool(() => {
    expect run_command("evening.json news-2 3:45") == CommandResult { stdout: example_report }
    expect run_command("- news-2 3:45", input: example) == CommandResult { stdout: example_report }
  })
}

test "the command prints the report of a random evening" (kind: Kind, seed: u64) with scenarios {
  drawn = draw(kind, seed)
  overrun = drawn.overrun()
  expected = CommandResult {
    stdout: report(drawn.evening, overrun, recount(drawn.evening, overrun)),
  } catch problem {
    CommandResult { exit_code: 1, stderr: "breaks: {problem}\n" }
  }

  with_tool(() => {
    expect run_command("- '{overrun.segment}' {overrun.extra}", input: json.encode(drawn.evening))
      == expected
  })
}

test "with no overrun, nothing is moved or owed" with scenarios {
  with_tool(() => {
    expect run_command("evening.json news-2 0:00").stdout.ends_with("MOVED\nnone\n\nOWED\nnone\n")
  })
}

test "the report says what a join cuts off, and what filler is shortened" with scenarios {
  with_tool(() => {
    expect run_command("evening.json news-2 5:00").stdout
      .contains("4:00 late, 2:00 cut by the join")
    expect run_command("evening.json news-2 0:20").stdout.contains("0:20 late, 0:20 dropped")
  })
}

test "the report says when a join cuts off the segment that runs long" with scenarios {
  with_tool(() => {
    expect run_command("evening.json news-2 40:00").stdout
      .contains("40:00 long, 6:00 cut by the join")
    expect run_command("evening.json news-2 99:59:59").stdout.contains("5965:59 cut by the join")
  })
}

test "an evening with a mistake exits with 1, and says what it is" with scenarios {
  (right, wrong, message) = each(
    (`"14:00"`, `"14:01"`, "the running order reaches join network at 19:30:01, not on time"),
    (
      `"14:00"`,
      `"14"`,
      `"running_order[0].length": must be a length such as 0:30, 12:00 or 1:05:00`,
    ),
    (`"news-2"`, `"news-3"`, "the running order has no segment with the id news-2"),
  )
  with_tool(() => {
    expect run_command("- news-2 3:45", input: example.replace(right, wrong))
      == CommandResult { exit_code: 1, stderr: "breaks: {message}\n" }
  })
}

// The example, with another window for C1.
fn with_first_window(from: Str, to: Str) -> Text {
  example.replace(`"from": "18:00", "to": "19:00"`, `"from": "` + from + `", "to": "` + to + `"`)
}

// A report's lines, with one space between the words, since a longer cell widens its whole column.
fn rows_of(printed: Str) -> List<Text> {
  printed.lines().map(line => line.words().list().join(" "))
}

// The rows that the command prints for an evening that it recounts.
fn recounted(input: Str, overrun: Str) -> List<Text> {
  result = run_command("- {overrun}", input)
  expect result.exit_code == 0 and result.stderr == ""
  rows_of(result.stdout)
}

// The rows from the one with this title to the next blank line, without the column headings.
fn section(rows: [Text], title: Str) -> List<Text> {
  below = rows[(rows.find(title) else panic("no such section")) + 1..]
  end = below.find("") else below.size
  copy below[min(1, end - 1)..end]
}

test "a commercial that aired a second early or late is owed, and nothing else changes"
    with scenarios {
  (from, to) = each(("18:14:01", "19:00:00"), ("18:00:00", "18:14:59"))
  expected = example_report
    .replace("C1 Harbor Bank", "C1 Harbor Bank aired outside its window")
    .replace("\nC3 ", "\nC1 Harbor Bank 1:00 {from} to {to} aired outside its window\nC3 ")
  with_tool(() => {
    expect recounted(with_first_window(from, to), "news-2 3:45") == rows_of(expected)
  })
}

test "a commercial that aired up to the last second of its window isn't owed" with scenarios {
  with_tool(() => {
    expect run_command("- news-2 3:45", input: with_first_window("18:00", "18:15:00"))
      == CommandResult { stdout: example_report }
  })
}

test "a commercial that aired before its window doesn't air again in it" with scenarios {
  with_tool(() => {
    rows = recounted(with_first_window("20:00", "23:00"), "news-2 0:00")
    expect section(rows, "RUNNING ORDER").filter(row => row.contains("C1"))
      == ["18:14:00 1:00 C1 Harbor Bank aired outside its window"]
    expect section(rows, "MOVED") == ["none"]
    expect section(rows, "OWED")
      == ["C1 Harbor Bank 1:00 20:00:00 to 23:00:00 aired outside its window"]
    expect rows.has("20:00 0:30 0:30 0:30 2:30")
  })
}

test "a commercial that aired outside its window uses up its program's limit" with scenarios {
  input = with_first_window("18:14:01", "19:00").replace(`"News": "2:30"`, `"News": "1:00"`)
  with_tool(() => {
    rows = recounted(input, "news-2 0:00")
    expect section(rows, "RUNNING ORDER").filter(row => row.contains(" C")) == [
      "18:14:00 1:00 C1 Harbor Bank aired outside its window",
      "19:28:00 0:30 C4 City Dental moved from break-2",
      "20:10:00 0:30 C6 State Fair",
      "20:10:30 0:30 C2 Lakeside Ford moved from break-2",
      "20:11:00 0:30 C5 Mattress Barn moved from break-3",
    ]
    expect rows.has("News 2:30 2:30 1:00 1:00")
    expect section(rows, "OWED") == [
      "C1 Harbor Bank 1:00 18:14:01 to 19:00:00 aired outside its window",
      "C3 Joe's Diner 0:30 17:00:00 to 19:00:00 over its program's limit",
    ]
  })
}

test "each commercial that aired outside its window stays there, and is owed" with scenarios {
  input = with_first_window("18:14:01", "19:00").replace(`"from": "19:00"`, `"from": "19:30"`)
  with_tool(() => {
    rows = recounted(input, "drama 1:00")
    expect rows.has("18:14:00 1:00 C1 Harbor Bank aired outside its window")
    expect rows.has("19:28:00 0:30 C5 Mattress Barn aired outside its window")
    expect rows.has("19:00 0:30 0:30 0:30 0:45")
    expect section(rows, "MOVED") == ["none"]
    expect section(rows, "OWED") == [
      "C1 Harbor Bank 1:00 18:14:01 to 19:00:00 aired outside its window",
      "C5 Mattress Barn 0:30 19:30:00 to 22:00:00 aired outside its window",
    ]
  })
}

test "an evening is refused if a program is already over its limit" with scenarios {
  input = with_first_window("18:14:01", "19:00").replace(`"News": "2:30"`, `"News": "0:59"`)
  message = "1:00 of advertising has already aired in the program News, over its limit of 0:59"
  with_tool(() => {
    expect run_command("- news-2 0:00", input)
      == CommandResult { exit_code: 1, stderr: "breaks: {message}\n" }
  })
}

test "an hour that's already over its limit is named before a program" with scenarios {
  input = example
    .replace(`"19:00": "0:45"`, `"18:00": "1:45", "19:00": "0:45"`)
    .replace(`"News": "2:30"`, `"News": "0:59"`)
  message = "2:30 of advertising has already aired in the 18:00 hour, over its limit of 1:45"
  with_tool(() => {
    expect run_command("- quiz 1:00", input)
      == CommandResult { exit_code: 1, stderr: "breaks: {message}\n" }
  })
}

test "a wrong command line or a missing file exits with 2" with scenarios {
  with_tool(() => {
    expect run_command("x news-2 1:00")
      == CommandResult { exit_code: 2, stderr: "breaks: \"x\": no such file or folder\n" }
    expect run_command("evening.json news-2 90").exit_code == 2
    expect run_command("evening.json").exit_code == 2
    expect run_command("--help").stdout.contains("usage")
  })
}

// Changes one byte of the example, or truncates it there.
test "damaged input is recounted or refused, and never panics" (position: u16, new_byte: u8?) {
  var input = copy example.bytes
  index = Int(position) % input.size
  if new_byte is some(byte) { input[index] = byte } else { input.truncate(index) }
  evening = Evening.from_json(input) catch _ { return }
  overrun = Overrun { segment: "news-2", extra: Length { seconds: 225 } }
  result = recount(evening, overrun) catch _ { return }
  expect report(evening, overrun, result).contains("OWED")
}

test "a reader that goes away ends the tool with 141" with scenarios {
  with_tool(() => {
    process = start_command("evening.json news-2 3:45")
    process.close_output()
    expect process.wait_for_exit(1m) == 141
  })
}
