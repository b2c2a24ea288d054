// Recounts an evening's advertising after a segment runs long. This is all that a caller imports.
pub module

import ./src/changes
import ./src/clock
import ./src/evening as supplied
import ./src/lineup
import ./src/night as following
import ./src/outcome
import ./src/places
import ./src/plan
import ./src/problem
import ./src/recount as recounting
import ./src/report as reporting
import ./src/totals

// Says what becomes of every item and every commercial. Its claims are in src/recount.stet.
pub fn recount(evening: Evening, overrun: Overrun) -> Recount fails Problem {
  recounting.recount(evening, overrun)
}

// Writes out what `recount` returned for this evening and overrun, as the command prints it.
pub fn report(evening: Evening, overrun: Overrun, recounted: Recount) -> Text {
  reporting.report(evening, [overrun], recounted)
}

// Recounts one or more overruns in turn, in running order. Its claims are in src/night.stet.
pub fn recount_night(evening: Evening, overruns: [Overrun]) -> Night fails Problem {
  require overruns.size > 0

  following.recount_night(evening, overruns)
}

// Writes out what `recount_night` returned for this evening, as the command prints it.
pub fn report_night(evening: Evening, night: Night) -> Text {
  reporting.report_night(evening, night)
}

// Times and lengths.
pub type Seconds = clock.Seconds
pub type Time = clock.Time
pub type Length = clock.Length
pub type Span = clock.Span

// What the station supplies.
pub type Evening = supplied.Evening
pub type Item = supplied.Item
pub type Segment = supplied.Segment
pub type Break = supplied.Break
pub type Join = supplied.Join
pub type Commercial = supplied.Commercial
pub type Window = supplied.Window
pub type Limits = supplied.Limits
pub type ClockHour = supplied.ClockHour
pub type LogHour = supplied.LogHour
pub type HourOfDay = LogHour  // Its old name, which callers may still import.
pub type Overrun = recounting.Overrun

// What it gets back.
pub type Recount = recounting.Recount
pub type Night = following.Night
pub type Change = changes.Change
pub type Outcome = outcome.Outcome
pub type Reason = outcome.Reason
pub type Plan = plan.Plan
pub type Airing = places.Airing
pub type Total = totals.Total
pub type Stages = totals.Stages
pub type Problem = problem.Problem

// This is exported only because `Night` exposes it, in a field that's there for the claims.
pub type Lineup = lineup.Lineup
