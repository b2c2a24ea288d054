// Refuses an evening that was over a limit before the overrun, since no recount could keep it.
import ./clock { hour_count }
import ./evening { Evening }
import ./lineup { Lineup }
import ./places { Airing }
import ./problem { Problem }
import ./rules
import ./soundness
import ./totals

// Fails with the earliest hour that's already over its limit, or else the first such program in the
// running order.
pub fn check_limits(evening: Evening, lineup: Lineup, late_item: Size) fails Problem {
  proved require totals.is_stage_of(evening, lineup.places())
    and rules.programs_have_limits(evening)
  claim never panics
  claim succeeds == soundness.aired_within_limits(evening, lineup, late_item)
  claim if fails Problem(problem) {
    soundness.names_first_broken_limit(evening, soundness.aired(lineup, late_item), problem)
  }

  aired = lineup.places().map(place => {
    if place is some(airing) and airing.item < late_item { place } else { none }
  })

  check_hours(evening, aired)
  check_programs(evening, aired)
}

fn check_hours(evening: Evening, aired: [Airing?]) {
  proved require totals.is_stage_of(evening, aired)
  claim never panics
  claim succeeds == rules.keeps_hour_limits(evening, aired)
  claim if fails Problem(problem) { soundness.names_first_broken_limit(evening, aired, problem) }

  for hour in 0..hour_count {
    seconds = totals.seconds_in_hour(aired, hour)
    limit = evening.limits.for_hour(hour)
    if seconds > limit { fail Problem.aired_over_hour_limit(hour, seconds, limit) }
  }
}

fn check_programs(evening: Evening, aired: [Airing?]) {
  proved require totals.is_stage_of(evening, aired) and rules.programs_have_limits(evening)
  proved require rules.keeps_hour_limits(evening, aired)
  claim never panics
  claim succeeds == rules.keeps_program_limits(evening, aired)
  claim if fails Problem(problem) { soundness.names_first_broken_limit(evening, aired, problem) }

  var checked = Set<Text>()  // A program can have many breaks, and is only added up once.
  for done, item in evening.running_order {
    invariant every name in checked { rules.keeps_program_limit(evening, aired, name) }
    invariant every at in 0..done {
      if evening.running_order[at].program() is some(name) { checked.has(name) }
    }

    program = item.program() else continue
    if checked.has(program) { continue }
    checked.add(program)

    seconds = totals.seconds_in_program(evening, aired, program)
    limit = evening.limits.programs.get(program) else panic("a Plan checks that it has a limit")
    if seconds > limit.seconds {
      fail Problem.aired_over_program_limit(program, seconds, limit.seconds)
    }
  }

  prove every name, _ in evening.limits.programs {
    checked.has(name) or rules.program_total(evening.running_order, aired, name) == 0
  }
}
