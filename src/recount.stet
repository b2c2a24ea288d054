// One recount: it takes an evening and an overrun, and says what becomes of every item and every
// commercial.
import ./clock { Length, Span }
import ./evening { Evening, Item }
import ./homes { is_judged, is_reason_for, keep_homes }
import ./lineup { Lineup }
import ./moves
import ./outcome { Outcome, Reason }
import ./past
import ./places { Airing, are_slid, slid_start, slide }
import ./plan { Plan, is_booking_of }
import ./problem { Problem }
import ./rules
import ./schedule { Schedule }
import ./soundness
import ./timeline
import ./totals { Stages, Total }

// The segment with this id runs longer than planned.
pub data Overrun { segment: Text, extra: Length }

// The position of its segment in the running order, or -1 if there's no such segment.
pub spec fn Overrun.late_item(self, items: [Item]) -> Int {
  items.find_where(item => item is :segment(segment) and segment.id == @segment) else -1
}

pub fn find_segment(items: [Item], overrun: Overrun) -> Size fails Problem {
  claim never panics
  claim if overrun.late_item(items) < 0 {
    fails Problem(problem) and problem == :unknown_segment(overrun.segment)
  } else {
    succeeds and result == overrun.late_item(items)
  }

  items.find_where(item => item is :segment(segment) and segment.id == overrun.segment)
    else fail Problem.unknown_segment(overrun.segment)
}

pub data Recount {
  plan: Plan,               // The evening as it was booked.
  slots: List<Span>,        // When each item airs now. An item that's lost has an empty slot.
  outcomes: List<Outcome>,  // One for each commercial, in the same order.
  hours: Map<Size, Total>,
  programs: Map<Text, Total>,

  // The steps on the way, for the claims.
  homes: ProofOnly<List<Airing?>>,         // Each commercial's home, if it has one.
  standing: ProofOnly<List<Airing?>>,      // The homes of those that have aired, or still qualify.
  before_swaps: ProofOnly<List<Airing?>>,  // Those, and the free places that the others then took.
  stages: ProofOnly<Stages>,               // What the totals add up.
}

pub spec fn Recount.airings(self) -> [Airing?] { @outcomes.map(each => each.airing()) }

// What the next recount starts from.
pub fn lineup_after(last: Recount) -> Lineup {
  claim never panics
  claim result.slots == last.slots and result.places() == last.airings()
  claim result.reasons.size == last.outcomes.size
    and every at, each in last.outcomes { result.reasons[at] == each.why_displaced() }

  Lineup {
    slots: last.slots,
    bookings: last.outcomes.map(each => each.airing()),
    reasons: last.outcomes.map(each => each.why_displaced()),
  }
}

// Recounts the evening's first overrun.
pub fn recount(evening: Evening, overrun: Overrun) -> Recount fails Problem {
  spec items = evening.running_order
  spec late = overrun.late_item(items)

  claim never panics
  claim terminates

  // A sound evening is always recounted, and no other is.
  claim if not soundness.is_well_formed(evening) { fails }
  claim if soundness.is_well_formed(evening) {
    succeeds
      == (soundness.has_time_for(items, Plan(evening).slots, late, overrun.extra.seconds)
        and soundness.aired_within_limits(evening, Lineup(Plan(evening)), late))
  }

  // If its only fault is that it was already over a limit, the refusal says which, and by how much.
  claim if soundness.is_well_formed(evening)
      and soundness.has_time_for(items, Plan(evening).slots, late, overrun.extra.seconds)
      and fails Problem(problem) {
    soundness.names_first_broken_limit(
      evening,
      soundness.aired(Lineup(Plan(evening)), late),
      problem,
    )
  }

  // The plan, which later claims compare with, is the evening that the station supplied.
  claim if succeeds { result.plan.is_of(evening) }

  // So all that `recount_from` claims holds here, with the original log as the lineup.
  claim if succeeds {
    identical(result, recount_from(evening, Plan(evening), Lineup(Plan(evening)), overrun))
  }

  // Nothing has been moved before, so all that aired in its window is kept.
  claim if succeeds {
    result.plan.bookings.size == result.outcomes.size
      and every at, booking in result.plan.bookings {
        if booking.item < late
            and rules.is_in_window(evening, at, booking.span.start, booking.span.end) {
          result.outcomes[at] == :kept(booking)
        }
      }
  }

  // And any other that's moved or owed has lost its place in this recount.
  claim if succeeds {
    every at, each in result.outcomes {
      each is :kept(_) | :owed(:aired_outside_window(_))
        or Lineup(result.plan).loses_place(at, result.slots, each.airing())
    }
  }

  plan = Plan(evening)
  recount_from(evening, plan, Lineup(plan), overrun)
}

// Recounts one overrun. It starts from the lineup, but its outcomes and totals compare with the
// plan. src/places.stet says what a booking and a home are.
pub fn recount_from(evening: Evening, plan: Plan, lineup: Lineup, overrun: Overrun) -> Recount
    fails Problem {
  proved require soundness.items_have_own_ids(evening.running_order)
  proved require rules.programs_have_limits(evening)
  proved require plan.is_of(evening) and lineup.is_of(evening)
  spec items = evening.running_order
  spec late = overrun.late_item(items)

  claim never panics
  claim terminates

  // Each overrun can be refused as the first can.
  claim succeeds
    == (soundness.has_time_for(items, lineup.slots, late, overrun.extra.seconds)
      and soundness.aired_within_limits(evening, lineup, late))
  claim if soundness.has_time_for(items, lineup.slots, late, overrun.extra.seconds)
      and fails Problem(problem) {
    soundness.names_first_broken_limit(evening, soundness.aired(lineup, late), problem)
  }

  claim if succeeds { result.plan == plan and lineup_after(result).is_of(evening) }

  // Joins never move, and nothing runs over them.
  claim if succeeds {
    rules.runs_end_to_end(evening.start.seconds, items, result.slots)
      and rules.joins_are_on_time(items, result.slots)
  }

  claim if succeeds {
    every at, slot in result.slots {
      timeline.is_retimed(items, lineup.slots, late, overrun.extra.seconds, at, slot)
    }
  }

  claim if succeeds {
    timeline.adds_lateness(items, lineup.slots, result.slots, late, overrun.extra.seconds)
  }

  // Each commercial has one outcome. If it airs, it's alone and in a break, and unless that was
  // before the overrun, it's in its window.
  claim if succeeds {
    rules.are_well_placed(evening, result.slots, result.airings(), late)
  }

  claim if succeeds { rules.are_apart(result.airings()) }

  // An advertiser is owed just if it doesn't get an airing in the window that it bought.
  claim if succeeds { rules.are_rightly_owed(evening, result.outcomes) }

  // One that isn't owed is called kept just if it has its booking, wherever that has slid to.
  claim if succeeds {
    every at, each in result.outcomes {
      if each is :kept(airing) | :moved(airing, _) {
        (each is :kept(_)) == is_booking_of(evening, result.slots, at, airing)
      }
    }
  }

  // One that hasn't aired stands in its home just if it qualifies beside those that stand ahead of
  // it, so it's the later commercial that a limit displaces.
  claim if succeeds {
    result.standing.size == result.outcomes.size and every at in 0..result.standing.size {
      is_judged(evening, lineup, result.slots, result.standing, late, at)
    }
  }

  // One that's displaced is reported with its first fault.
  claim if succeeds {
    every at, each in result.outcomes {
      if result.standing[at] is none
          and lineup.loses_place(at, result.slots, each.airing())
          and each is :moved(_, reason) | :owed(reason) {
        is_reason_for(evening, lineup, result.slots, result.standing, at, reason)
      }
    }
  }

  // One that hasn't aired and stands in its home is never owed, and if it moves, that's reported
  // as making room.
  claim if succeeds {
    every at, each in result.outcomes {
      if result.standing[at] is some(home) and home.item >= late {
        each is :kept(_) | :moved(_, :makes_room)
          or (each is :moved(airing, _) and not lineup.loses_place(at, result.slots, airing))
      }
    }
  }

  // One that keeps its place, or that had none, keeps its reason.
  claim if succeeds {
    every at, each in result.outcomes {
      if lineup.reasons[at] is some(earlier)
          and not lineup.loses_place(at, result.slots, each.airing())
          and each is :moved(_, reason) | :owed(reason) {
        reason == earlier or each is :owed(:aired_outside_window(_))
      }
    }
  }

  // The displaced commercials choose in turn. Each takes the earliest free place in a break without
  // its advertiser, or else the earliest of all.
  claim if succeeds {
    rules.choose_in_turn(evening, result.slots, result.standing, result.before_swaps, late)
  }

  // None chooses a break that has its advertiser over a place in one that hasn't.
  claim if succeeds {
    every at, home in result.standing {
      placed = rules.at_turn_of(evening, result.standing, result.before_swaps, at)
      home is not none
        or rules.avoids_advertiser(evening, result.slots, placed, at, late, result.before_swaps[at])
    }
  }

  // If no advertiser has two commercials, each just takes the earliest place that's free.
  claim if succeeds and rules.have_own_advertisers(evening) {
    every at, home in result.standing {
      placed = rules.at_turn_of(evening, result.standing, result.before_swaps, at)
      home is not none
        or rules.is_earliest(evening, result.slots, placed, at, late, result.before_swaps[at])
    }
  }

  // After that, one is only moved to save one that would be owed, or back to its home.
  claim if succeeds {
    are_slid(lineup.slots, lineup.places(), result.slots, result.homes)
  }

  claim if succeeds {
    rules.moves_only_to_save(result.homes, result.before_swaps, result.airings())
  }

  // Whatever moved it, none stays away from a home that it could have.
  claim if succeeds {
    rules.cannot_go_back(evening, result.slots, result.homes, result.airings())
  }

  // No hour and no program is over its limit, counting every second that airs, owed or not.
  claim if succeeds { rules.keeps_hour_limits(evening, result.airings()) }
  claim if succeeds { rules.keeps_program_limits(evening, result.airings()) }

  // What has aired stays as it was, and is owed if it missed its window. Nothing else is put in the
  // past.
  claim if succeeds {
    lineup.places().size == result.outcomes.size and every at, each in result.outcomes {
      if lineup.places()[at] is some(aired) and aired.item < late {
        if rules.is_in_window(evening, at, aired.span.start, aired.span.end) {
          each is :kept(airing) | :moved(airing, _) and airing == aired
        } else {
          each == :owed(:aired_outside_window(aired))
        }
      } else {
        if each.airing() is some(airing) { airing.item > late }
      }
    }
  }

  // Nothing is owed while there's a place for it, unless it has aired.
  claim if succeeds {
    every at, each in result.outcomes {
      each is not :owed(_)
        or each is :owed(:aired_outside_window(_))
        or rules.qualifies_nowhere(evening, result.slots, result.airings(), at, late)
    }
  }

  // Nor while moving one other commercial would make a place for it.
  claim if succeeds {
    every at, each in result.outcomes {
      each is not :owed(_)
        or each is :owed(:aired_outside_window(_))
        or rules.no_swap_saves(evening, result.slots, result.airings(), at, late)
    }
  }

  // The totals are those of the bookings, of the bookings as they've slid, and of the outcomes.
  claim if succeeds {
    result.stages.booked == result.plan.bookings.map(booking => some(booking))
      and are_slid(plan.slots, result.stages.booked, result.slots, result.stages.slid)
      and result.stages.placed == result.airings()
      and totals.are_by_hour(
        evening,
        result.stages,
        evening.start.seconds,
        result.slots[items.size - 1].end,
        result.hours,
      )
      and totals.are_by_program(evening, result.stages, result.programs)
  }

  late_item = find_segment(evening.running_order, overrun)
  slots = timeline.retime(evening.running_order, lineup.slots, late_item, overrun.extra.seconds)
  past.check_limits(evening, lineup, late_item)

  var schedule = Schedule(evening, slots, late_item)
  faults = keep_homes(edit schedule, lineup)
  spec standing = schedule.airings
  homes = slide(lineup.slots, lineup.places(), slots)
  before_swaps = moves.place_displaced(edit schedule, homes)
  outcomes = List.filled_by(faults.size, at => {
    is_home = homes[at] is not none and schedule.airings[at] == homes[at]
    has_lost_place = lineup.places()[at] is not none and not is_home
    outcome(schedule, plan, at, if has_lost_place { faults[at] } else { lineup.reasons[at] })
  })

  prove outcomes.map(each => each.airing()) == schedule.airings
  prove every at in 0..outcomes.size {
    if lineup.has_aired(at, late) { schedule.airings[at] == lineup.places()[at] }
  }

  prove every at, place in schedule.airings {
    if place is some(airing) { airing.item > late or lineup.has_aired(at, late) }
  }

  prove every each in outcomes { each.why_displaced() is not some(:aired_outside_window(_)) }

  booked = plan.bookings.map(booking => some(booking))
  stages = Stages { booked, slid: slide(plan.slots, booked, slots), placed: schedule.airings }
  whole = Span { start: evening.start.seconds, end: slots[slots.size - 1].end }
  hours = totals.by_hour(evening, stages, whole)
  Recount {
    plan,
    slots,
    outcomes,
    hours,
    programs: totals.by_program(evening, stages),
    homes: proof_only(homes),
    standing: proof_only(standing),
    before_swaps,
    stages: proof_only(stages),
  }
}

// `reason` is why the commercial couldn't keep the last place that it lost, if it couldn't.
fn outcome(schedule: Schedule, plan: Plan, commercial: Size, reason: Reason?) -> Outcome {
  proved require plan.is_of(schedule.evening) and commercial < schedule.airings.size
  proved require schedule.airings[commercial] is not none or reason is not none
  proved require reason is not some(:aired_outside_window(_))
  proved require soundness.items_have_own_ids(schedule.evening.running_order)
  claim never panics
  claim if result is :kept(airing) | :moved(airing, _) {
    (result is :kept(_)) == is_booking_of(schedule.evening, schedule.slots, commercial, airing)
  }

  claim result.airing() == schedule.airings[commercial]
  claim if result.why_displaced() is some(given) { given == (reason else :makes_room) }

  airing = schedule.airings[commercial]
    else return :owed(reason else panic("a swap leaves both commercials placed"))

  // A schedule has nothing outside its window, apart from what aired before the overrun.
  if not schedule.evening.commercials[commercial].window.holds(airing.span) {
    return :owed(:aired_outside_window(airing))
  }

  // One that was displaced may be back in its booking.
  if airing.item == plan.bookings[commercial].item
      and airing.span.start == slid_start(plan.slots, plan.bookings[commercial], schedule.slots) {
    return :kept(airing)
  }

  :moved(airing, reason else :makes_room)
}
