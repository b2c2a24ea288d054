// What the command's tests share: the example evening, and ways to read a report as the traffic
// desk would.
import server/scenarios { run_command }

pub const example: Str = embed "../../examples/evening.json"
pub const example_report: Str = embed "../../examples/report.txt"

// The example's row under OWED, once news-2 has run 3:45 long.
pub const owed_diner = "C3 Joe's Diner 0:30 17:00:00 to 19:00:00 outside its window"

// The example, with another window for C1.
pub fn with_first_window(from: Str, to: Str) -> Text {
  example.replace(`"from": "18:00", "to": "19:00"`, `"from": "` + from + `", "to": "` + to + `"`)
}

// The rows that the command prints for an evening that it recounts.
pub fn recounted(input: Str, overruns: Str) -> List<Text> {
  result = run_command("- {overruns}", input)
  expect result.exit_code == 0 and result.stderr == ""
  rows_of(result.stdout)
}

// A report's lines, with one space between the words, since a longer cell widens its whole column.
pub fn rows_of(printed: Str) -> List<Text> {
  printed.lines().map(line => line.words().list().join(" "))
}

// The rows of the table with this title, or just "none".
pub fn section(rows: [Text], title: Str) -> List<Text> { without_headings(below(rows, title)) }

// What SINCE THE LAST RECOUNT says: the run that it compares with, and the rows of its table.
pub data Since { run: Text, changes: List<Text> }

pub fn since(rows: [Text]) -> Since {
  lines = below(rows, "SINCE THE LAST RECOUNT")
  expect rows.last_items(lines.size) == lines
  run = lines[0].strip_prefix("Compared with the run for: ") else panic("no run is named")
  Since { run, changes: without_headings(lines[1..]) }
}

// The rows between the title and the next blank line.
fn below(rows: [Text], title: Str) -> List<Text> {
  rest = rows[(rows.find(title) else panic("no such section")) + 1..]
  copy rest[..(rest.find("") else rest.size)]
}

fn without_headings(lines: [Text]) -> List<Text> {
  if lines == ["none"] { return ["none"] }

  expect not lines.has("none")
  copy lines[1..]
}
