// Leaving commercials out never breaks a limit.
part of homes

spec fn is_part_of(part: [Airing?], whole: [Airing?]) -> Bool {
  part.size == whole.size and every at in 0..part.size { part[at] is none or part[at] == whole[at] }
}

proof fn less_keeps_limits(evening: Evening, part: [Airing?], whole: [Airing?]) {
  require is_part_of(part, whole)
  claim every hour in 0..hour_count {
    rules.hour_total(part, hour) <= rules.hour_total(whole, hour)
  }

  claim every program, _ in evening.limits.programs {
    rules.program_total(evening.running_order, part, program)
      <= rules.program_total(evening.running_order, whole, program)
  }
}

// So nothing that a recount has placed can make a later one refuse the evening.
pub proof fn past_keeps_limits(evening: Evening, lineup: Lineup, late_item: Int) {
  require rules.keeps_hour_limits(evening, lineup.places())
  require rules.keeps_program_limits(evening, lineup.places())
  claim soundness.aired_within_limits(evening, lineup, late_item)
}
