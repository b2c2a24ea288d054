// Reads the printed reports of random evenings back, as the traffic desk would. What the other
// sections should say is worked out from the printed running order and the supplied evening.
import ./clock { Length }
import ./drawn { Drawn, Kind, Turn, draw, draw_night, kinds_and_seeds }
import ./evening { ClockHour }
import ./night { recount_night }
import ./outcome { Outcome }

// A row of the running order. `item` is the position of the item, or of the commercial's break.
data Line { item: Int, start: Int, end: Int, change: Text }

data Printed {
  items: List<Line>,
  aired: Map<Size, Line>,  // By the commercial's position in the evening.
  hours: List<Row>,
  programs: List<Row>,
  moved: List<Row>,
  owed: List<Row>,
  since: Since?,
}

// The overruns of the run that the last section names, and what it says has changed.
data Since { overruns: List<Overrun>, rows: List<Row> }

fn read_report(evening: Evening, overrun_count: Int, text: Str) -> Printed {
  sections = text.split_text("\n\n").list()
  expect sections.size == if overrun_count == 1 { 5 } else { 6 }

  var items = List<Line>(), aired = Map<Size, Line>()
  for row in read_section(sections[0], "RUNNING ORDER", ["Start", "Length", "Item", "Change"]) {
    start = read_seconds(row[0])
    line = Line {
      item: items.size,
      start,
      end: start + read_seconds(row[1]),
      change: row.get(3) else "",
    }

    if evening.commercials.find_where(spot => row[2] == "{spot.id} {spot.advertiser}") is some(at) {
      expect not aired.has(at)
      aired[at] = Line { ..line, item: items.size - 1 }
    } else {
      expect row[2] == evening.running_order[items.size].id()
      items.push(line)
    }
  }

  amounts: Row = ["Booked", "After overrun", "After moves", "Limit"]
  Printed {
    items,
    aired,
    hours: read_section(sections[1], "ADVERTISING BY HOUR", ["Hour"] + amounts),
    programs: read_section(sections[2], "ADVERTISING BY PROGRAM", ["Program"] + amounts),
    moved: read_section(sections[3], "MOVED", [
      "Commercial", "Advertiser", "From", "To", "At", "Why",
    ]),
    owed: read_section(sections[4], "OWED", [
      "Commercial", "Advertiser", "Length", "Window", "Why",
    ]),
    since: sections.get(5).map(last => read_since(last)),
  }
}

fn read_since(text: Str) -> Since {
  lines = text.lines()
  expect lines[0] == "SINCE THE LAST RECOUNT"
  named = lines[1].strip_prefix("Compared with the run for: ") else panic("no run is named")
  overruns = named.split_text(", ").map(pair => {
    (segment, some(extra)) = pair.cut_last(' ') else panic("not an overrun")
    Overrun { segment, extra: Length.read(extra) else panic("not a length") }
  })

  Since { overruns, rows: read_rows(lines[2..], ["Commercial", "Advertiser", "Was", "Now", "At"]) }
}

fn read_section(text: Str, title: Str, headings: Row) -> List<Row> {
  lines = text.lines()
  expect lines[0] == title
  read_rows(lines[1..], headings)
}

fn read_rows(lines: [Str], headings: Row) -> List<Row> {
  if lines == ["none"] { return [] }

  expect read_cells(lines[0]) == headings and lines.size > 1
  lines[1..].map(line => read_cells(line))
}

// Columns are at least two spaces apart.
fn read_cells(line: Str) -> Row {
  line.split_text("  ").filter(cell => not cell.is_blank()).map(cell => "{cell.trim()}")
}

fn read_seconds(text: Str) -> Int {
  var seconds = 0
  for part in text.split(':') {
    seconds = seconds * 60 + (part.to_int() else panic("not a number"))
  }

  seconds
}

fn minutes(seconds: Int) -> Text { "{seconds / 60}:{(seconds % 60).zero_pad(2)}" }

fn clock(seconds: Int) -> Text {
  "{(seconds / 3600).zero_pad(2)}:{minutes(seconds % 3600).pad_start(5, '0')}"
}

fn planned_items(evening: Evening) -> List<Line> {
  items = evening.running_order
  List.filled_by(items.size, at => {
    start = evening.start.seconds + items[..at].sum(item => Int(item.length()))
    Line { item: at, start, end: start + items[at].length(), change: "" }
  })
}

// Where a commercial airs if it keeps its booking, when the items have these times.
fn booking(evening: Evening, items: [Line], at: Int) -> Line {
  spot = evening.commercials[at]
  item = evening.running_order.find_where(item => item.id() == spot.booked_in)
    else panic("no such break")
  ahead = evening.commercials[..at].filter(other => other.booked_in == spot.booked_in)
  start = items[item].start + ahead.sum(other => Int(other.length.seconds))
  Line { item, start, end: start + spot.length.seconds, change: "" }
}

// The items run end to end and meet each join, and the changes account for every second.
fn check_items(evening: Evening, turns: [Turn], printed: Printed) {
  planned = planned_items(evening)
  expect printed.items.size == planned.size

  var now: Int = evening.start.seconds
  for at, item in evening.running_order {
    line = printed.items[at]
    expect line.start == now
    now = line.end

    extra = turns.sum(turn => if at == turn.late_item { turn.extra } else { 0 })
    lost = item.length() + extra - (line.end - line.start)
    if item is :join(join) {
      expect (line.start, line.end) == (Int(join.at.seconds), Int(join.at.seconds))
      expect line.change == "network join"
    } else if line.start == line.end and lost > 0 {
      expect line.change == if item is :filler(_) { "dropped" } else { "lost to the join" }
    } else {
      amounts: List<(Int, Text)> = [
        (line.start - planned[at].start, "late"),
        (extra, "long"),
        (lost, if item is :filler(_) { "dropped" } else { "cut by the join" }),
      ]
      expect line.change
        == amounts
          .filter(((seconds, _)) => seconds != 0)
          .map(((seconds, what)) => "{minutes(seconds)} {what}")
          .join(", ")
    }
  }
}

fn is_in_window(spot: Commercial, line: Line) -> Bool {
  spot.window.from.seconds <= line.start and line.end <= spot.window.to.seconds
}

// Each commercial is listed in its turn below its break, whole, and within its window unless it
// aired before the overrun.
fn check_aired(evening: Evening, late_item: Int, printed: Printed) {
  var now = 0
  for at, line in printed.aired {
    spot = evening.commercials[at]
    expect evening.running_order[line.item] is :ad_break(_)
    expect line.end - line.start == spot.length.seconds
    expect max(now, printed.items[line.item].start) <= line.start
    expect line.end <= printed.items[line.item].end
    expect line.item < late_item or is_in_window(spot, line)
    now = line.end
  }
}

// MOVED has just those that the running order shows out of their booked places, and OWED just those
// that it leaves out or shows outside their windows.
fn check_moved_and_owed(evening: Evening, printed: Printed, outcomes: [Outcome]) {
  var moved = List<Row>(), owed = List<Row>()
  for at, spot in evening.commercials {
    window = "{clock(spot.window.from.seconds)} to {clock(spot.window.to.seconds)}"
    bought: Row = [spot.id, spot.advertiser, minutes(spot.length.seconds), window]
    line = printed.aired.get(at) else {
      owed.push(bought + [why(outcomes[at])])
      continue
    }

    booked = booking(evening, printed.items, at)
    if not is_in_window(spot, line) {
      expect line == Line { ..booked, change: "aired outside its window" }
      owed.push(bought + ["aired outside its window"])
    } else if (line.item, line.start) == (booked.item, booked.start) {
      expect line.change == ""
    } else {
      expect line.change == "moved from {spot.booked_in}"
      to = evening.running_order[line.item].id()
      moved.push([
        spot.id,
        spot.advertiser,
        spot.booked_in,
        to,
        clock(line.start),
        why(outcomes[at]),
      ])
    }
  }

  expect printed.moved == moved
  expect printed.owed == owed
}

fn why(outcome: Outcome) -> Text {
  (:moved(_, reason) | :owed(reason)) = outcome else return "kept"
  match reason {
    :cut_by_join => "cut by a network join"
    :misses_window => "outside its window"
    :over_program_limit => "over its program's limit"
    :over_hour_limit(hour) => "over the {clock(hour * 3600)[..5]} hour's limit"
    :makes_room => "makes room for another"
    :aired_outside_window(_) => panic("the running order should show it where it aired")
  }
}

fn check_totals(evening: Evening, printed: Printed) {
  planned = planned_items(evening)
  booked = List.filled_by(evening.commercials.size, at => booking(evening, planned, at))
  slid = List.filled_by(evening.commercials.size, at => booking(evening, printed.items, at))
  stages = [
    booked,
    slid.filter(line => line.end <= printed.items[line.item].end),
    printed.aired.values(),
  ]

  var hours = List<Row>()
  end = printed.items[printed.items.size - 1].end
  for hour in evening.start.seconds / 3600..(end + 3599) / 3600 {
    daily = evening.limits.hours.get(ClockHour { hour: hour % 24 }) else evening.limits.per_hour
    limit = evening.limits.hours.get(ClockHour { hour }) else daily
    hours.push(
      counted(clock(hour * 3600)[..5], stages, limit.seconds, (_, second) => second / 3600 == hour)
    )
  }

  expect printed.hours == hours
  expect printed.programs == evening.limits.programs.map((name, limit) => {
    counted(name, stages, limit.seconds, (item, _) => {
      evening.running_order[item] is :ad_break(ad_break) and ad_break.program == name
    })
  })
}

// A row of totals, counted one second at a time. The last stage, which airs, has to keep the limit.
fn counted(name: Str, stages: [List<Line>], limit: Int, counts: fn(Int, Int) -> Bool) -> Row {
  var row: Row = [name]
  for stage, lines in stages {
    var total = 0
    for line in lines {
      for second in line.start..line.end {
        if counts(line.item, second) { total += 1 }
      }
    }

    expect stage < stages.size - 1 or total <= limit
    row.push(minutes(total))
  }

  row + [minutes(limit)]
}

// Returns the report after these overruns, or none if the evening is refused.
fn checked_report(drawn: Drawn) -> Printed? {
  Drawn { evening, turns } = drawn
  night = recount_night(evening, drawn.overruns()) catch :aired_over_hour_limit(_, _, _)
      | :aired_over_program_limit(_, _, _) {
    return none
  }

  result = night.recount
  printed = read_report(evening, turns.size, report_night(evening, night))

  // The running order is the one that was recounted.
  expect printed.items.map(line => (line.start, line.end))
    == result.slots.map(slot => (Int(slot.start), Int(slot.end)))
  for at, outcome in result.outcomes {
    expect printed.aired.get(at).map(line => (line.item, line.start))
      == outcome.airing().map(airing => (Int(airing.item), Int(airing.span.start)))
  }

  check_items(evening, turns, printed)
  check_aired(evening, turns[0].late_item, printed)
  check_moved_and_owed(evening, printed, result.outcomes)
  check_totals(evening, printed)
  printed
}

// The id of the commercial's break and its offset there, as the running order shows them.
fn Printed.place(self, evening: Evening, at: Size) -> (Text, Int) {
  line = @aired.get(at) else return ("owed", 0)
  (evening.running_order[line.item].id(), line.start - @items[line.item].start)
}

// `last` is the report for the `earlier` overruns. The rows above the new overrun are the same, and
// the last section names that run and has just what differs from it.
fn check_since(earlier: Drawn, last: Printed, late_item: Int, printed: Printed) {
  evening = earlier.evening
  expect printed.items[..late_item] == last.items[..late_item]
  expect printed.aired.filter((_, line) => line.item < late_item)
    == last.aired.filter((_, line) => line.item < late_item)

  var rows = List<Row>()
  for at, spot in evening.commercials {
    (was, now) = (last.place(evening, at), printed.place(evening, at))
    if was == now { continue }
    var row: Row = [spot.id, spot.advertiser, was.0, now.0]
    if printed.aired.get(at) is some(line) { row.push(clock(line.start)) }
    rows.push(row)
  }

  expect printed.since == Since { overruns: earlier.overruns(), rows }
}

// Checks the report that the desk gets after each overrun.
fn check_reports(drawn: Drawn) {
  var last = checked_report(drawn.first_turns(1)) else return
  for done in 1..drawn.turns.size {
    printed =
      checked_report(drawn.first_turns(done + 1)) else panic("the last recount kept every limit")
    check_since(drawn.first_turns(done), last, drawn.turns[done].late_item, printed)
    last = printed
  }
}

test "a report agrees with its own running order" (kind: Kind, seed: u64) {
  check_reports(draw(kind, seed))
  check_reports(draw_night(kind, seed))
}

// The model's tests show that these reach every kind of outcome.
test "the reports of 10,000 evenings agree with their running orders" {
  set_time_limit(120s)
  for (kind, seed) in kinds_and_seeds(10_000) { check_reports(draw(kind, seed)) }
}

test "the reports of 5,000 nights each follow from the one before" {
  set_time_limit(120s)
  for (kind, seed) in kinds_and_seeds(5000) { check_reports(draw_night(kind, seed)) }
}
