// The command line, the input and the exit codes. The files beside this one test what the report
// says, a subject to each.
import breaks { recount, report }
import json
import server/scenarios { CommandResult, run_command, start_command }
import ../drawn { Kind, draw, draw_night }
import ./desk { example, example_report }

// Runs the scene on a simulated machine that has the command, and the example as evening.json.
pub fn with_tool(scene: fn()) {
  scenarios.run(main, autostart: false, files: [("evening.json", example)], scene)
}

test "the example is recounted from a file or from standard input" with scenarios {
  with_tool(() => {
    expect run_command("evening.json news-2 3:45") == CommandResult { stdout: example_report }
    expect run_command("- news-2 3:45", input: example) == CommandResult { stdout: example_report }
  })
}

test "the command prints the report of a random evening" (kind: Kind, seed: u64) with scenarios {
  drawn = draw(kind, seed)
  overrun = drawn.overruns()[0]
  expected = CommandResult {
    stdout: report(drawn.evening, overrun, recount(drawn.evening, overrun)),
  } catch problem {
    CommandResult { exit_code: 1, stderr: "breaks: {problem}\n" }
  }

  with_tool(() => {
    expect run_command("- '{overrun.segment}' {overrun.extra}", input: json.encode(drawn.evening))
      == expected
  })
}

test "the command prints the report of a random night, given its overruns backward" (
  kind: Kind,
  seed: u64,
) with scenarios {
  drawn = draw_night(kind, seed)
  evening = drawn.evening
  overruns = drawn.overruns()
  expected = CommandResult {
    stdout: report_night(evening, recount_night(evening, overruns)),
  } catch problem {
    CommandResult { exit_code: 1, stderr: "breaks: {problem}\n" }
  }

  pairs = overruns.reversed().map(overrun => "'{overrun.segment}' {overrun.extra}").join(" ")
  with_tool(() => {
    expect run_command("- {pairs}", input: json.encode(evening)) == expected
  })
}

test "an evening with a mistake exits with 1, and says what it is" with scenarios {
  (right, wrong, message) = each(
    (`"14:00"`, `"14:01"`, "the running order reaches join network at 19:30:01, not on time"),
    (
      `"14:00"`,
      `"14"`,
      `"running_order[0].length": must be a length such as 0:30, 12:00 or 1:05:00`,
    ),
    (`"news-2"`, `"news-3"`, "the running order has no segment with the id news-2"),
    (`"trailer"`, `"promo"`, "two items in the running order have the id promo"),
    (`"C6"`, `"C5"`, "two commercials have the id C5"),
    (`"Quiz": "1:00", `, "", "the program Quiz has no limit"),
    (
      `"booked_in": "break-4"`,
      `"booked_in": "drama"`,
      "commercial C6 is booked in drama, which isn't a break",
    ),
    (
      `"Harbor Bank", "length": "1:00"`,
      `"Harbor Bank", "length": "1:01"`,
      "the commercials in break break-1 are longer than the break",
    ),
  )
  with_tool(() => {
    expect run_command("- news-2 3:45", input: example.replace(right, wrong))
      == CommandResult { exit_code: 1, stderr: "breaks: {message}\n" }
  })
}

test "a later overrun that's wrong is refused, with no report" with scenarios {
  (later, exit_code, message) = each(
    ("drama", 2, "each SEGMENT needs a LENGTH after it (see --help)"),
    ("drama 90", 2, "LENGTH must be a length such as 0:30, 12:00 or 1:05:00 (see --help)"),
    ("news-2 1:00", 1, "two overruns name the segment news-2"),
    ("promo 1:00", 1, "the running order has no segment with the id promo"),
    ("drama 80:00:00", 1, "the evening runs past 99:59:59"),
  )
  with_tool(() => {
    expect run_command("evening.json news-2 3:45 {later}")
      == CommandResult { exit_code, stderr: "breaks: {message}\n" }
  })
}

test "a wrong command line or a missing file exits with 2" with scenarios {
  with_tool(() => {
    expect run_command("x news-2 1:00")
      == CommandResult { exit_code: 2, stderr: "breaks: \"x\": no such file or folder\n" }
    expect run_command("evening.json news-2 90").exit_code == 2
    expect run_command("evening.json").exit_code == 2
    expect run_command("--help").stdout.contains("usage")
  })
}

test "a reader that goes away ends the tool with 141" with scenarios {
  with_tool(() => {
    process = start_command("evening.json news-2 3:45")
    process.close_output()
    expect process.wait_for_exit(1m) == 141
  })
}

// Changes one byte of the example, or truncates it there.
test "damaged input is recounted or refused, and never panics" (position: u16, new_byte: u8?) {
  var input = copy example.bytes
  index = Int(position) % input.size
  if new_byte is some(byte) { input[index] = byte } else { input.truncate(index) }
  evening = Evening.from_json(input) catch _ { return }
  overrun = Overrun { segment: "news-2", extra: Length { seconds: 225 } }
  result = recount(evening, overrun) catch _ { return }
  expect report(evening, overrun, result).contains("OWED")
}
