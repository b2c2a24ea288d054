// Adds up advertising time by clock hour and by program.
import ./clock { Seconds, Span, hour_count }
import ./evening { Evening }
import ./places { Airing }
import ./plan { most_commercials }
import ./rules

// Where each commercial airs, if it does, at each stage of a recount.
pub data Stages {
  booked: List<Airing?>,  // Before the overrun.
  slid: List<Airing?>,    // After it, if none were moved. Those that a join cuts are left out.
  placed: List<Airing?>,  // In the new schedule.
}

pub spec fn Stages.are_of(self, evening: Evening) -> Bool {
  is_stage_of(evening, @booked) and is_stage_of(evening, @slid) and is_stage_of(evening, @placed)
}

pub spec fn is_stage_of(evening: Evening, airings: [Airing?]) -> Bool {
  airings.size <= most_commercials and every each in airings {
    if each is some(airing) { airing.item < evening.running_order.size }
  }
}

// The seconds of advertising at each of those stages.
pub data Total { booked: Int, slid: Int, placed: Int, limit: Seconds }

// Has an entry for each clock hour that `whole` touches, in order.
pub fn by_hour(evening: Evening, stages: Stages, whole: Span) -> Map<Size, Total> {
  proved require stages.are_of(evening)
  claim never panics
  claim are_by_hour(evening, stages, whole.start, whole.end, result)

  var totals = Map<Size, Total>()
  for hour in whole.first_hour()..whole.end_hour() {
    invariant every done, total in totals { is_of_hour(evening, stages, done, total) }

    totals[hour] = Total {
      booked: seconds_in_hour(stages.booked, hour),
      slid: seconds_in_hour(stages.slid, hour),
      placed: seconds_in_hour(stages.placed, hour),
      limit: evening.limits.for_hour(hour),
    }
  }

  totals
}

pub fn seconds_in_hour(airings: [Airing?], hour: Size) -> Int {
  proved require airings.size <= most_commercials and hour < hour_count
  claim never panics
  claim result == rules.hour_total(airings, hour)

  airings.sum(each => if each is some(airing) { airing.span.seconds_in_hour(hour) } else { 0 })
}

// Has an entry for each program that has a limit.
pub fn by_program(evening: Evening, stages: Stages) -> Map<Text, Total> {
  proved require stages.are_of(evening)
  claim never panics
  claim are_by_program(evening, stages, result)

  var totals = Map<Text, Total>()
  for program, limit in evening.limits.programs {
    invariant every done, total in totals { is_of_program(evening, stages, done, total) }

    totals[program] = Total {
      booked: seconds_in_program(evening, stages.booked, program),
      slid: seconds_in_program(evening, stages.slid, program),
      placed: seconds_in_program(evening, stages.placed, program),
      limit: limit.seconds,
    }
  }

  totals
}

pub fn seconds_in_program(evening: Evening, airings: [Airing?], program: Text) -> Int {
  proved require is_stage_of(evening, airings)
  claim never panics
  claim result == rules.program_total(evening.running_order, airings, program)

  airings.sum(each => {
    if each is some(airing) and evening.running_order[airing.item].program() == program {
      airing.span.length()
    } else {
      0
    }
  })
}

// Every hour that the clock shows from `start` up to `end` is listed, with its true totals.
pub spec fn are_by_hour(
  evening: Evening,
  stages: Stages,
  start: Int,
  end: Int,
  totals: Map<Size, Total>,
) -> Bool {
  (every hour in 0..hour_count {
    rules.share_of_hour(start, end, hour) == 0 or totals.has(hour)
  }) and every hour, total in totals { is_of_hour(evening, stages, hour, total) }
}

spec fn is_of_hour(evening: Evening, stages: Stages, hour: Size, total: Total) -> Bool {
  total.booked == rules.hour_total(stages.booked, hour)
    and total.slid == rules.hour_total(stages.slid, hour)
    and total.placed == rules.hour_total(stages.placed, hour)
    and total.limit == rules.hour_limit(evening.limits, hour)
}

// Every program that has a limit is listed, with its true totals.
pub spec fn are_by_program(evening: Evening, stages: Stages, totals: Map<Text, Total>) -> Bool {
  (every program, _ in evening.limits.programs { totals.has(program) })
    and every program, total in totals { is_of_program(evening, stages, program, total) }
}

spec fn is_of_program(evening: Evening, stages: Stages, program: Text, total: Total) -> Bool {
  total.booked == rules.program_total(evening.running_order, stages.booked, program)
    and total.slid == rules.program_total(evening.running_order, stages.slid, program)
    and total.placed == rules.program_total(evening.running_order, stages.placed, program)
    and evening.limits.programs.get(program) is some(limit)
    and total.limit == limit.seconds
}
