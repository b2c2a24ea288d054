// Follows a night through its overruns, with one recount for each.
part proofs/endings

import ./changes { Change, are_changes, changes_between }
import ./clock { Span }
import ./evening { Evening, Item }
import ./homes
import ./lineup { Lineup }
import ./plan { Plan }
import ./problem { Problem }
import ./recount { Overrun, Recount, find_segment, lineup_after, recount_from }
import ./rules
import ./soundness
import ./timeline

pub data Night {
  overruns: List<Overrun>,  // In running order.
  recount: Recount,         // After the last of them, and compared with the original log.
  changes: List<Change>,    // Since the recount before that, or else since the original log.

  // What each recount started from, for the claims.
  lineups: ProofOnly<List<Lineup>>,
}

pub fn recount_night(evening: Evening, overruns: [Overrun]) -> Night fails Problem {
  require overruns.size > 0
  spec items = evening.running_order
  spec last = overruns.size - 1

  claim never panics
  claim terminates

  // A sound night is always recounted, and no other is.
  claim if not soundness.is_well_formed(evening) or not have_own_segments(items, overruns) { fails }
  claim if soundness.is_well_formed(evening) and have_own_segments(items, overruns) {
    in_turn = in_running_order(items, overruns)
    succeeds
      == (end_in_time(items, Plan(evening).slots, in_turn, 0)
        and soundness.aired_within_limits(
          evening,
          Lineup(Plan(evening)),
          in_turn[0].late_item(items),
        ))
  }

  claim if succeeds {
    is_permutation(result.overruns, overruns) and are_in_running_order(items, result.overruns)
  }

  // Each recount is of one overrun, and starts from the one before, or else from the original log.
  // So all that `recount_from` claims holds of each.
  claim if succeeds {
    result.lineups.size == overruns.size
      and result.lineups[0] == Lineup(Plan(evening))
      and every lineup in result.lineups { lineup.is_of(evening) }
  }

  claim if succeeds {
    every turn in 0..last {
      result.lineups[turn + 1] == lineup_after(
        recount_from(evening, Plan(evening), result.lineups[turn], result.overruns[turn])
      )
    }
  }

  claim if succeeds {
    identical(
      result.recount,
      recount_from(evening, Plan(evening), result.lineups[last], result.overruns[last]),
    )
  }

  // Whatever had aired when any overrun began is still just the same at the end of the night.
  claim if succeeds {
    every turn, overrun in result.overruns {
      has_same_past(result.lineups[turn], lineup_after(result.recount), overrun.late_item(items))
    }
  }

  // No join moves, and no hour or program is over its limit.
  claim if succeeds {
    rules.runs_end_to_end(evening.start.seconds, items, result.recount.slots)
      and rules.joins_are_on_time(items, result.recount.slots)
      and rules.keeps_hour_limits(evening, result.recount.airings())
      and rules.keeps_program_limits(evening, result.recount.airings())
  }

  // Each commercial airs once within its window, or is owed. Only one that aired before the first
  // overrun can air outside it.
  claim if succeeds {
    rules.are_well_placed(
      evening,
      result.recount.slots,
      result.recount.airings(),
      result.overruns[0].late_item(items),
    )
      and rules.are_apart(result.recount.airings())
      and rules.are_rightly_owed(evening, result.recount.outcomes)
  }

  // The last recount's places, with just the listed changes made, are the new recount's.
  claim if succeeds {
    are_changes(result.lineups[last], lineup_after(result.recount), result.changes)
  }

  plan = Plan(evening)
  turns = in_running_order(evening.running_order, overruns)
  var lineup = Lineup(plan)
  var latest = recount_from(evening, plan, lineup, turns[0])
  proof one_turn_is_taken(items, lineup.slots, latest.slots, turns, 0)
  spec var lineups: List<Lineup> = [lineup]
  for turn in 1..turns.size {
    invariant lineups.size == turn and lineups[0] == Lineup(plan) and lineups[turn - 1] == lineup
    invariant lineup_after(latest).is_of(evening) and every each in lineups { each.is_of(evening) }
    invariant every done in 0..turn - 1 {
      recount_from(evening, plan, lineups[done], turns[done]) returns each
        and lineups[done + 1] == lineup_after(each)
    }

    invariant recount_from(evening, plan, lineup, turns[turn - 1]) returns each
      and identical(latest, each)
    invariant every done in 0..turn {
      has_same_past(lineups[done], lineup_after(latest), turns[done].late_item(items))
    }

    invariant rules.are_well_placed(
      evening,
      latest.slots,
      latest.airings(),
      turns[0].late_item(items),
    )

    invariant end_in_time(items, plan.slots, turns, 0)
      == end_in_time(items, latest.slots, turns, turn)

    lineup = lineup_after(latest)
    spec lineups += [lineup]

    // The last recount kept every limit, so this one can't be refused for what has aired.
    proof homes.past_keeps_limits(evening, lineup, turns[turn].late_item(items))

    // If it's refused for ending too late, so is the whole night.
    proof next_turn_has_time(items, lineup.slots, turns, turn)
    latest = recount_from(evening, plan, lineup, turns[turn])
    proof one_turn_is_taken(items, lineup.slots, latest.slots, turns, turn)
    prove has_same_past(lineup, lineup_after(latest), turns[turn].late_item(items))
    prove every done in 0..turn { turns[done].late_item(items) < turns[turn].late_item(items) }
  }

  changes = changes_between(lineup, lineup_after(latest))
  Night { overruns: turns, recount: latest, changes, lineups: proof_only(lineups) }
}

// Every item and commercial before `late_item` is the same in both, and nothing is added.
spec fn has_same_past(before: Lineup, after: Lineup, late_item: Int) -> Bool {
  (every item in 0..late_item { after.slots.get(item) == before.slots.get(item) })
    and every at in 0..before.places().size {
      if before.has_aired(at, late_item) or after.has_aired(at, late_item) {
        after.place(at) == before.place(at)
      }
    }
}

// There's time for each overrun from `first` on, with all the later ones added to it.
spec fn end_in_time(items: [Item], slots: [Span], turns: [Overrun], first: Size) -> Bool {
  every turn in first..turns.size {
    soundness.has_time_for(items, slots, turns[turn].late_item(items), extra_from(turns, turn))
  }
}

spec fn extra_from(turns: [Overrun], first: Int) -> Int {
  if not 0 <= first <= turns.size { return 0 }
  turns[first..].sum(overrun => overrun.extra.seconds)
}

spec fn are_in_running_order(items: [Item], overruns: [Overrun]) -> Bool {
  every at, overrun in overruns {
    overrun.late_item(items) >= 0 and every earlier in 0..at {
      overruns[earlier].late_item(items) < overrun.late_item(items)
    }
  }
}

// Each names a segment, and no two name the same one.
spec fn have_own_segments(items: [Item], overruns: [Overrun]) -> Bool {
  every at, overrun in overruns {
    overrun.late_item(items) >= 0
      and every earlier in 0..at { overruns[earlier].segment != overrun.segment }
  }
}

fn in_running_order(items: [Item], overruns: [Overrun]) -> List<Overrun> fails Problem {
  claim never panics
  claim succeeds == have_own_segments(items, overruns)
  claim if succeeds {
    is_permutation(result, overruns) and are_in_running_order(items, result)
  }

  for done, overrun in overruns {
    _ = find_segment(items, overrun)

    // A second length might be more, or a total.
    if overruns[..done].any(earlier => earlier.segment == overrun.segment) {
      fail Problem.repeated_overrun(overrun.segment)
    }
  }

  overruns.sorted_by(overrun => find_segment(items, overrun) catch _ { panic("it was just found") })
}
