// Adds up advertising time by clock hour and by program.
import ./clock { Seconds, Span }
import ./evening { Evening }
import ./plan { Airing, most_commercials }

// The commercials that air at each stage of a recount.
pub data Stages {
  booked: List<Airing>,  // Before the overrun.
  slid: List<Airing>,    // After it, if none were moved. Those that a join cuts are left out.
  placed: List<Airing>,  // In the new schedule.
}

pub spec fn Stages.are_of(self, evening: Evening) -> Bool {
  every stage in [@booked, @slid, @placed] {
    stage.size <= most_commercials
      and every airing in stage { airing.item < evening.running_order.size }
  }
}

// The seconds of advertising at each of those stages.
pub data Total { booked: Int, slid: Int, placed: Int, limit: Seconds }

// Has an entry for each clock hour that `whole` touches, in order.
pub fn by_hour(evening: Evening, stages: Stages, whole: Span) -> Map<Size, Total> {
  proved require stages.are_of(evening)
  claim never panics

  var totals = Map<Size, Total>()
  for hour in whole.first_hour()..whole.end_hour() {
    limit = evening.limits.for_hour(hour)
    totals[hour] = stages.total(limit, airing => airing.span.seconds_in_hour(hour))
  }

  totals
}

// Has an entry for each program that has a limit.
pub fn by_program(evening: Evening, stages: Stages) -> Map<Text, Total> {
  proved require stages.are_of(evening)
  claim never panics

  var totals = Map<Text, Total>()
  for program, limit in evening.limits.programs {
    totals[program] = stages.total(limit.seconds, airing => {
      if evening.running_order[airing.item].program() == program { airing.span.length() } else { 0 }
    })
  }

  totals
}

fn Stages.total(self, limit: Seconds, seconds_of: pure fn(Airing) -> Int) -> Total {
  Total {
    booked: @booked.sum(seconds_of),
    slid: @slid.sum(seconds_of),
    placed: @placed.sum(seconds_of),
    limit,
  }
}
