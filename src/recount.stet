// The library's entry point: `recount` takes an evening and an overrun, and says what becomes of
// every item and every commercial.
part proofs/limits

import ./clock { Length, Span, hour_count }
import ./evening { Evening }
import ./moves
import ./plan { Airing, Plan, is_booking_of }
import ./problem { Problem }
import ./rules
import ./schedule { Schedule }
import ./soundness
import ./timeline
import ./totals { Stages, Total }

// The segment with this id runs longer than planned.
pub data Overrun { segment: Text, extra: Length }

// Why a commercial lost the place that it was booked in.
pub type Reason =
  | cut_by_join
  | misses_window
  | over_program_limit
  | over_hour_limit(hour: Size)
  | makes_room

pub type Outcome =
  | kept(Airing)  // It has its booked place in its break, which may have slid.
  | moved(Airing, Reason)
  | owed(Reason)

pub fn Outcome.airing(self) -> Airing? {
  claim (result is none) == (self is :owed(_))

  match self {
    :kept(airing) | :moved(airing, _) => airing
    :owed(_) => none
  }
}

pub data Recount {
  plan: Plan,               // The evening as it was booked.
  slots: List<Span>,        // When each item airs now. An item that's lost has an empty slot.
  outcomes: List<Outcome>,  // One for each commercial, in the same order.
  hours: Map<Size, Total>,
  programs: Map<Text, Total>,

  // The steps on the way, for the claims. Each has an entry for each commercial.
  standing: ProofOnly<List<Airing?>>,      // The bookings that still qualify where they've slid to.
  before_swaps: ProofOnly<List<Airing?>>,  // Those, and the free places that the others then took.
  stages: ProofOnly<Stages>,               // What the totals add up.
}

pub spec fn Recount.airings(self) -> [Airing?] { @outcomes.map(each => each.airing()) }

pub fn recount(evening: Evening, overrun: Overrun) -> Recount fails Problem {
  spec items = evening.running_order
  spec late =
    items.find_where(item => item is :segment(segment) and segment.id == overrun.segment) else -1

  claim never panics
  claim terminates

  // A sound evening is always recounted, and no other is.
  claim if not soundness.is_well_formed(evening) { fails }
  claim if soundness.is_well_formed(evening) {
    succeeds
      == (soundness.still_ends_in_time(evening.start.seconds, items, late, overrun.extra.seconds)
        and soundness.aired_within_rules(evening, Plan(evening), late))
  }

  // The plan, which later claims compare with, is the evening that the station supplied.
  claim if succeeds { result.plan.is_of(evening) }

  // Joins never move, and nothing runs over them.
  claim if succeeds {
    rules.runs_end_to_end(evening.start.seconds, items, result.slots)
      and rules.joins_are_on_time(items, result.slots)
  }

  claim if succeeds {
    result.plan.slots.size == items.size and every at, slot in result.slots {
      timeline.is_retimed(items, result.plan.slots, late, overrun.extra.seconds, at, slot)
    }
  }

  // Each commercial has one outcome. If it isn't owed, it airs alone, in a break and in its window.
  claim if succeeds {
    rules.are_well_placed(evening, result.slots, result.airings())
  }

  claim if succeeds { rules.are_apart(result.airings()) }

  // It's called kept just if it has its booked place in its break, wherever the break now is.
  claim if succeeds {
    every at, each in result.outcomes {
      if each.airing() is some(airing) {
        (each is :kept(_)) == is_booking_of(evening, result.slots, at, airing)
      }
    }
  }

  // A booking stands just if it qualifies beside those that stand ahead of it, so it's the later
  // commercial that a limit displaces.
  claim if succeeds {
    result.standing.size == result.outcomes.size and every at in 0..result.standing.size {
      is_judged(evening, result.plan, result.slots, result.standing, at)
    }
  }

  // One that's displaced is reported with its first fault.
  claim if succeeds {
    every at, each in result.outcomes {
      if result.standing[at] is none and each is :moved(_, reason) | :owed(reason) {
        is_reason_for(evening, result.plan, result.slots, result.standing, at, reason)
      }
    }
  }

  // One whose booking stands is never owed, and if it moves, that's reported as making room.
  claim if succeeds {
    every at, each in result.outcomes {
      if result.standing[at] is not none { each is :kept(_) | :moved(_, :makes_room) }
    }
  }

  // The displaced commercials choose in turn, and each takes the earliest place that's free.
  claim if succeeds {
    rules.choose_in_turn(evening, result.slots, result.standing, result.before_swaps, late)
  }

  // After that, one is only moved to save one that would be owed, and it doesn't stay away from a
  // booking that it could have.
  claim if succeeds {
    rules.moves_only_to_save(result.before_swaps, result.airings())
  }

  claim if succeeds {
    rules.cannot_go_back(evening, result.slots, result.standing, result.airings())
  }

  // No hour and no program is over its limit.
  claim if succeeds { rules.keeps_hour_limits(evening, result.airings()) }
  claim if succeeds { rules.keeps_program_limits(evening, result.airings()) }

  // What has aired stays as it was, and nothing else is put in the past.
  claim if succeeds {
    result.plan.bookings.size == result.outcomes.size
      and every at, booking in result.plan.bookings {
        if booking.item < late {
          result.outcomes[at] == :kept(booking)
        } else {
          if result.outcomes[at].airing() is some(airing) { airing.item > late }
        }
      }
  }

  // Nothing is owed while there's a place for it.
  claim if succeeds {
    every at, each in result.outcomes {
      each is not :owed(_)
        or rules.qualifies_nowhere(evening, result.slots, result.airings(), at, late)
    }
  }

  // Nor while moving one other commercial would make a place for it.
  claim if succeeds {
    every at, each in result.outcomes {
      each is not :owed(_) or rules.no_swap_saves(evening, result.slots, result.airings(), at, late)
    }
  }

  // The totals are those of the bookings, of the bookings as they've slid, and of the outcomes.
  claim if succeeds {
    result.stages.booked == result.plan.bookings.map(booking => some(booking))
      and are_slid(result.plan, result.slots, result.stages.slid)
      and result.stages.placed == result.airings()
      and totals.are_by_hour(
        evening,
        result.stages,
        evening.start.seconds,
        result.slots[items.size - 1].end,
        result.hours,
      )
      and totals.are_by_program(evening, result.stages, result.programs)
  }

  plan = Plan(evening)
  late_item = evening.running_order.find_where(item => {
    item is :segment(segment) and segment.id == overrun.segment
  }) else fail Problem.unknown_segment(overrun.segment)

  slots = timeline.retime(evening.running_order, plan.slots, late_item, overrun.extra.seconds)

  var schedule = Schedule(evening, slots)
  reasons = keep_bookings(edit schedule, plan, late_item)
  spec standing = schedule.airings
  before_swaps = moves.place_displaced(edit schedule, late_item)
  outcomes = List.filled_by(reasons.size, at => outcome(schedule, plan, at, reasons[at]))
  prove outcomes.map(each => each.airing()) == schedule.airings

  stages = Stages {
    booked: plan.bookings.map(booking => some(booking)),
    slid: slid_bookings(plan, slots),
    placed: schedule.airings,
  }

  whole = Span { start: evening.start.seconds, end: slots[slots.size - 1].end }
  hours = totals.by_hour(evening, stages, whole)
  Recount {
    plan,
    slots,
    outcomes,
    hours,
    programs: totals.by_program(evening, stages),
    standing: proof_only(standing),
    before_swaps,
    stages: proof_only(stages),
  }
}

// Places each commercial where its booking has slid to, and returns the reason for each one that
// can't stay there. They're taken in the order that they air, so it's the later ones that a limit
// displaces, and never one that has aired.
fn keep_bookings(edit schedule: Schedule, plan: Plan, late_item: Size) -> List<Reason?> {
  proved require plan.is_of(schedule.evening)
  proved require every airing in schedule.airings { airing is none }
  proved require late_item < plan.slots.size
    and every at in 0..late_item { schedule.slots[at] == plan.slots[at] }
  claim never panics
  claim succeeds == soundness.aired_within_rules(schedule.evening, plan, late_item)
  claim schedule.has_timing_of(old schedule)
  claim if succeeds {
    result.size == schedule.airings.size and every at in 0..schedule.airings.size {
      is_where_booked(schedule, plan, at)
        and (schedule.airings[at] is not none or plan.bookings[at].item >= late_item)
    }
  }

  claim if succeeds {
    every at in 0..result.size {
      is_recorded(schedule.evening, plan, schedule.slots, schedule.airings, at, result[at])
    }
  }

  var reasons = List<Reason?>.filled(plan.bookings.size, none)
  commercials = List.filled_by(plan.bookings.size, at => at)
  in_air_order = commercials.sorted_by(at => plan.bookings[at].span.start)
  prove every later in 0..in_air_order.size {
    every earlier in 0..later {
      plan.bookings[in_air_order[earlier]].span.start
        < plan.bookings[in_air_order[later]].span.start
    }
  }

  for done, commercial in in_air_order {
    invariant schedule.has_timing_of(old schedule) and reasons.size == plan.bookings.size
    invariant every at in 0..reasons.size { is_where_booked(schedule, plan, at) }
    invariant every turn in done..in_air_order.size {
      schedule.airings[in_air_order[turn]] is none and reasons[in_air_order[turn]] is none
    }

    invariant every at in 0..reasons.size {
      if schedule.airings[at] is not none {
        done > 0
          and plan.bookings[at].span.start <= plan.bookings[in_air_order[done - 1]].span.start
      }
    }

    invariant every turn in 0..done {
      is_recorded(
        schedule.evening,
        plan,
        schedule.slots,
        schedule.airings,
        in_air_order[turn],
        reasons[in_air_order[turn]],
      )
    }

    invariant every at in in_air_order[..done] {
      schedule.airings[at] is not none or plan.bookings[at].item >= late_item
    }

    spec before = schedule.airings
    prove ahead_of(plan, before, commercial) == before
    item = plan.bookings[commercial].item
    start = slid_start(plan, schedule.slots, commercial)
    reasons[commercial] = first_fault(schedule, commercial, item, start)
    if reasons[commercial] is none {
      schedule.place(commercial, item, start) catch _ { panic("it has no fault") }
    } else if item < late_item {
      proof less_keeps_limits(
        schedule.evening,
        before.with_item_at(commercial, plan.bookings[commercial]),
        soundness.aired(plan, late_item),
      )
      fail Problem.aired_in_breach(schedule.evening.commercials[commercial].id)
    }

    prove every turn in 0..done + 1 {
      ahead_of(plan, schedule.airings, in_air_order[turn])
        == ahead_of(plan, before, in_air_order[turn])
    }
  }

  proof less_keeps_limits(schedule.evening, soundness.aired(plan, late_item), schedule.airings)
  reasons
}

// Returns why a booking that has slid to `start` can't stay there, or none if it can.
fn first_fault(schedule: Schedule, commercial: Size, item: Size, start: Int) -> Reason? {
  proved require item < schedule.slots.size and schedule.slots[item].start <= start
  proved require schedule.evening.running_order[item] is :ad_break(_)
  proved require commercial < schedule.airings.size
  proved require every other in schedule.airings {
    not rules.clashes(
      other,
      item,
      start,
      start + schedule.evening.commercials[commercial].length.seconds,
    )
  }

  claim never panics
  claim (result is none) == schedule.allows(commercial, item, start)
  claim if result is some(reason) {
    rules.is_first_fault(
      schedule.evening, schedule.slots, schedule.airings, commercial, item, start, reason,
    )
  }

  match try schedule.obstacle(commercial, item, start) {
    :outside_break => :cut_by_join
    :outside_window => :misses_window
    :program_full => :over_program_limit
    :hour_full(hour) => :over_hour_limit(hour)
    :taken(_) => panic("bookings don't overlap")
  }
}

// Those of the airings that were booked to air before the commercial.
pub spec fn ahead_of(plan: Plan, airings: [Airing?], commercial: Int) -> [Airing?] {
  claim result.size == airings.size
  claim every at in 0..airings.size {
    result[at] == if is_booked_before(plan, at, commercial) { airings[at] } else { none }
  }

  range_list(0, airings.size).map(at => {
    if is_booked_before(plan, at, commercial) { airings.get(at) else none } else { none }
  })
}

spec fn is_booked_before(plan: Plan, one: Int, other: Int) -> Bool {
  plan.bookings.get(one) is some(first)
    and plan.bookings.get(other) is some(second)
    and first.span.start < second.span.start
}

// When a commercial starts if it's as far into its break as it was booked.
spec fn booked_start(plan: Plan, slots: [Span], booking: Airing) -> Int {
  if booking.item >= min(slots.size, plan.slots.size) { return -1 }
  slots[booking.item].start + booking.span.start - plan.slots[booking.item].start
}

// The commercial stands in its booked place if it qualifies there, and otherwise has no place.
pub spec fn is_judged(
  evening: Evening,
  plan: Plan,
  slots: [Span],
  standing: [Airing?],
  at: Int,
) -> Bool {
  booking = plan.bookings.get(at) else return false
  place = standing.get(at) else return false
  start = booked_start(plan, slots, booking)
  if rules.qualifies(evening, slots, ahead_of(plan, standing, at), at, booking.item, start) {
    place is some(airing) and airing.item == booking.item and airing.span.start == start
  } else {
    place is none
  }
}

pub spec fn is_reason_for(
  evening: Evening,
  plan: Plan,
  slots: [Span],
  standing: [Airing?],
  at: Int,
  reason: Reason,
) -> Bool {
  booking = plan.bookings.get(at) else return false
  start = booked_start(plan, slots, booking)
  rules.is_first_fault(
    evening,
    slots,
    ahead_of(plan, standing, at),
    at,
    booking.item,
    start,
    reason,
  )
}

spec fn is_recorded(
  evening: Evening,
  plan: Plan,
  slots: [Span],
  standing: [Airing?],
  at: Int,
  fault: Reason?,
) -> Bool {
  is_judged(evening, plan, slots, standing, at)
    and (fault is none) == (standing[at] is not none)
    and if fault is some(reason) { is_reason_for(evening, plan, slots, standing, at, reason) }
}

// If the commercial is placed, it's in its booked break, and as far into it as it was booked.
spec fn is_where_booked(schedule: Schedule, plan: Plan, commercial: Size) -> Bool {
  airing = schedule.airings.get(commercial) else return true
  if airing is some(placed) {
    commercial < plan.bookings.size
      and placed.item == plan.bookings[commercial].item
      and placed.item < plan.slots.size
      and placed.span.start - schedule.slots[placed.item].start
        == plan.bookings[commercial].span.start - plan.slots[placed.item].start
  }
}

// When a commercial starts if it keeps its place in its break.
fn slid_start(plan: Plan, slots: [Span], commercial: Size) -> Int {
  proved require commercial < plan.bookings.size
  proved require plan.bookings[commercial].item < min(slots.size, plan.slots.size)
  claim never panics

  booking = plan.bookings[commercial]
  booking.span.start + slots[booking.item].start - plan.slots[booking.item].start
}

// The bookings that still fit in their breaks, at the times that they've slid to.
fn slid_bookings(plan: Plan, slots: [Span]) -> List<Airing?> {
  proved require slots.size == plan.slots.size and every booking in plan.bookings {
    booking.item < slots.size and plan.slots[booking.item].start <= booking.span.start
  }

  claim never panics
  claim are_slid(plan, slots, result)

  List.filled_by(plan.bookings.size, commercial => {
    Airing { item, span } = plan.bookings[commercial]
    start = slid_start(plan, slots, commercial)
    end = start + span.length()
    if end <= slots[item].end { some(Airing { item, span: Span { start, end } }) } else { none }
  })
}

pub spec fn are_slid(plan: Plan, slots: [Span], slid: [Airing?]) -> Bool {
  slid.size == plan.bookings.size and every at, booking in plan.bookings {
    start = booked_start(plan, slots, booking)
    end = start + booking.span.length()
    if booking.item < slots.size and end <= slots[booking.item].end {
      slid[at] is some(airing)
        and airing.item == booking.item
        and airing.span.start == start
        and airing.span.end == end
    } else {
      slid[at] is none
    }
  }
}

// `reason` is why the commercial couldn't keep its booking, if it couldn't.
fn outcome(schedule: Schedule, plan: Plan, commercial: Size, reason: Reason?) -> Outcome {
  proved require plan.is_of(schedule.evening) and commercial < schedule.airings.size
  proved require schedule.airings[commercial] is not none or reason is not none
  claim never panics

  airing = schedule.airings[commercial]
    else return :owed(reason else panic("a swap leaves both commercials placed"))

  // A swap may have freed the booked place of one that was displaced.
  if airing.item == plan.bookings[commercial].item
      and airing.span.start == slid_start(plan, schedule.slots, commercial) {
    return :kept(airing)
  }

  :moved(airing, reason else :makes_room)
}
