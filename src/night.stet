// Follows a night through its overruns, with one recount for each.
import ./changes { Change, changes_between }
import ./evening { Evening, Item }
import ./lineup { Lineup }
import ./plan { Plan }
import ./problem { Problem }
import ./recount { Overrun, Recount, find_segment, lineup_after, recount_from }

pub data Night {
  overruns: List<Overrun>,  // In running order.
  recount: Recount,         // After the last of them, and compared with the original log.
  changes: List<Change>,    // Since the recount before that, or else since the original log.
}

pub fn recount_night(evening: Evening, overruns: [Overrun]) -> Night fails Problem {
  require overruns.size > 0

  plan = Plan(evening)
  turns = in_running_order(evening.running_order, overruns)
  var lineup = Lineup(plan)
  var latest = recount_from(evening, plan, lineup, turns[0])
  for turn in 1..turns.size {
    lineup = lineup_after(latest)
    latest = recount_from(evening, plan, lineup, turns[turn])
  }

  changes = changes_between(lineup, lineup_after(latest))
  Night { overruns: turns, recount: latest, changes }
}

fn in_running_order(items: [Item], overruns: [Overrun]) -> List<Overrun> fails Problem {
  for done, overrun in overruns {
    _ = find_segment(items, overrun)

    // A second length might be more, or a total.
    if overruns[..done].any(earlier => earlier.segment == overrun.segment) {
      fail Problem.repeated_overrun(overrun.segment)
    }
  }

  overruns.sorted_by(overrun => find_segment(items, overrun) catch _ { panic("it was just found") })
}
