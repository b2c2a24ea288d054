// Writes a recount out for the station's traffic desk.
import unicode
import ./clock { Seconds, Span, Time, hour_name, length_text }
import ./evening { Commercial, Evening, Item }
import ./night { Night }
import ./outcome { Reason }
import ./places { Airing }
import ./recount { Overrun, Recount }
import ./totals { Total }

type Row = List<Text>

pub fn report_night(evening: Evening, night: Night) -> Text {
  whole = report(evening, night.overruns, night.recount)
  if night.overruns.size == 1 { return whole }

  earlier = night.overruns[..night.overruns.size - 1]
  changes = columns(["Commercial", "Advertiser", "Was", "Now", "At"], changed_rows(evening, night))
  "{whole}\nSINCE THE LAST RECOUNT\n{compared_with(earlier)}{changes}"
}

// The line is a table of one cell, so that an id's control characters are shown as in the others.
fn compared_with(overruns: [Overrun]) -> Text {
  pairs = overruns.map(overrun => "{overrun.segment} {overrun.extra}")
  unicode.format_table([["Compared with the run for: {pairs.join(", ")}"]], [])
}

// The sections that compare with the original log.
pub fn report(evening: Evening, overruns: [Overrun], recount: Recount) -> Text {
  hours = recount.hours.map((hour, total) => total_row(hour_name(hour), total))
  programs = recount.programs.map((program, total) => total_row(program, total))
  amounts: Row = ["Booked", "After overrun", "After moves", "Limit"]
  right: List<unicode.Align> = [:left, :right, :right, :right, :right]
  [
    section(
      "RUNNING ORDER",
      ["Start", "Length", "Item", "Change"],
      running_order_rows(evening, overruns, recount),
      [:left, :right],
    ),
    section("ADVERTISING BY HOUR", ["Hour"] + amounts, hours, right),
    section("ADVERTISING BY PROGRAM", ["Program"] + amounts, programs, right),
    section(
      "MOVED",
      ["Commercial", "Advertiser", "From", "To", "At", "Why"],
      moved_rows(evening, recount),
    ),
    section(
      "OWED",
      ["Commercial", "Advertiser", "Length", "Window", "Why"],
      owed_rows(evening, recount),
    ),
  ].join("\n")
}

fn section(title: Str, headings: Row, rows: [Row], alignments: [unicode.Align] = []) -> Text {
  "{title}\n{columns(headings, rows, alignments)}"
}

fn columns(headings: Row, rows: [Row], alignments: [unicode.Align] = []) -> Text {
  if rows.is_empty() { return "none\n" }
  unicode.format_table([headings] + rows, alignments)
}

// Each item, and below each break the commercials that air in it.
fn running_order_rows(evening: Evening, overruns: [Overrun], recount: Recount) -> List<Row> {
  var aired = List<List<(Seconds, Row)>>.filled(recount.slots.size, [])
  for at, outcome in recount.outcomes {
    airing = outcome.airing() else continue
    Commercial { id, advertiser, booked_in, .. } = evening.commercials[at]
    change = match outcome {
      :kept(_) => ""
      :moved(_, _) => "moved from {booked_in}"
      :owed(reason) => describe_reason(reason)
    }

    aired[airing.item].push(
      (airing.span.start, timed_row(airing.span, "  {id} {advertiser}", change))
    )
  }

  extras = Map.of(overruns, overrun => (overrun.segment, overrun.extra.seconds))
  var rows = List<Row>()
  for at, item in evening.running_order {
    slot = recount.slots[at]
    change = describe_change(item, extras.get(item.id()) else 0, recount.plan.slots[at], slot)
    rows.push(timed_row(slot, item.id(), change))
    for (_, row) in aired[at].sorted_by(((start, _)) => start) { rows.push(row) }
  }

  rows
}

fn timed_row(span: Span, name: Str, change: Str) -> Row {
  [time(span.start), length(span.length()), name, change]
}

fn describe_change(item: Item, extra: Seconds, planned: Span, slot: Span) -> Text {
  if item is :join(_) { return "network join" }

  is_filler = item is :filler(_)
  lost = planned.length() + extra - slot.length()
  if lost > 0 and slot.length() == 0 {
    return if is_filler { "dropped" } else { "lost to the join" }
  }

  var changes = List<Text>()
  if slot.start > planned.start { changes.push("{length(slot.start - planned.start)} late") }
  if extra > 0 { changes.push("{length(extra)} long") }
  if lost > 0 {
    changes.push("{length(lost)} {if is_filler { "dropped" } else { "cut by the join" }}")
  }

  changes.join(", ")
}

fn total_row(name: Str, total: Total) -> Row {
  [name, length(total.booked), length(total.slid), length(total.placed), length(total.limit)]
}

fn moved_rows(evening: Evening, recount: Recount) -> List<Row> {
  var rows = List<Row>()
  for at, outcome in recount.outcomes {
    :moved(airing, reason) = outcome else continue
    Commercial { id, advertiser, booked_in, .. } = evening.commercials[at]
    to = evening.running_order[airing.item].id()
    rows.push([id, advertiser, booked_in, to, time(airing.span.start), describe_reason(reason)])
  }

  rows
}

fn owed_rows(evening: Evening, recount: Recount) -> List<Row> {
  var rows = List<Row>()
  for at, outcome in recount.outcomes {
    :owed(reason) = outcome else continue
    commercial = evening.commercials[at]
    window = "{commercial.window.from} to {commercial.window.to}"
    rows.push([
      commercial.id,
      commercial.advertiser,
      "{commercial.length}",
      window,
      describe_reason(reason),
    ])
  }

  rows
}

fn changed_rows(evening: Evening, night: Night) -> List<Row> {
  var rows = List<Row>()
  for change in night.changes {
    Commercial { id, advertiser, .. } = evening.commercials[change.commercial]
    at = if change.now is some(airing) { time(airing.span.start) } else { "" }
    rows.push([id, advertiser, place(evening, change.was), place(evening, change.now), at])
  }

  rows
}

fn place(evening: Evening, airing: Airing?) -> Str {
  if airing is some(placed) { evening.running_order[placed.item].id() } else { "owed" }
}

fn describe_reason(reason: Reason) -> Text {
  match reason {
    :cut_by_join => "cut by a network join"
    :misses_window => "outside its window"
    :over_program_limit => "over its program's limit"
    :over_hour_limit(hour) => "over the {hour_name(hour)} hour's limit"
    :makes_room => "makes room for another"
    :aired_outside_window(_) => "aired outside its window"
  }
}

fn time(seconds: Seconds) -> Text { "{Time { seconds }}" }
fn length(seconds: Size) -> Text { length_text(seconds) }
