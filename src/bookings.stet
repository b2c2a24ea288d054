// Slides each booking along with its break, and finds those that no longer qualify there.
part proofs/limits

import ./clock { Span, hour_count }
import ./evening { Evening }
import ./plan { Airing, Plan }
import ./recount { Reason }
import ./rules
import ./schedule { Schedule }
import ./soundness

// Places each commercial where its booking has slid to, and returns the reason for each one that
// can't stay there. They're taken in the order that they air, so it's the later ones that a limit
// displaces. One that has aired stays where it was, even if that's outside its window.
pub fn keep_bookings(edit schedule: Schedule, plan: Plan) -> List<Reason?> {
  spec late_item = (old schedule).late_item
  proved require plan.is_of(schedule.evening)
  proved require every airing in schedule.airings { airing is none }
  proved require late_item < plan.slots.size
    and every at in 0..late_item { schedule.slots[at] == plan.slots[at] }
  proved require soundness.aired_within_limits(schedule.evening, plan, late_item)
  claim never panics
  claim schedule.has_timing_of(old schedule)
  claim result.size == schedule.airings.size and every at in 0..schedule.airings.size {
    is_where_booked(schedule, plan, at)
      and (schedule.airings[at] is not none or plan.bookings[at].item >= late_item)
  }

  claim every at in 0..result.size {
    is_recorded(schedule.evening, plan, schedule.slots, schedule.airings, late_item, at, result[at])
  }

  var reasons = List<Reason?>.filled(plan.bookings.size, none)
  commercials = List.filled_by(plan.bookings.size, at => at)
  in_air_order = commercials.sorted_by(at => plan.bookings[at].span.start)
  prove every later in 0..in_air_order.size {
    every earlier in 0..later {
      plan.bookings[in_air_order[earlier]].span.start
        < plan.bookings[in_air_order[later]].span.start
    }
  }

  for done, commercial in in_air_order {
    invariant every at in 0..reasons.size { is_where_booked(schedule, plan, at) }
    invariant every turn in done..in_air_order.size {
      schedule.airings[in_air_order[turn]] is none and reasons[in_air_order[turn]] is none
    }

    invariant every at in 0..reasons.size {
      if schedule.airings[at] is not none {
        done > 0
          and plan.bookings[at].span.start <= plan.bookings[in_air_order[done - 1]].span.start
      }
    }

    invariant every turn in 0..done {
      is_recorded(
        schedule.evening,
        plan,
        schedule.slots,
        schedule.airings,
        late_item,
        in_air_order[turn],
        reasons[in_air_order[turn]],
      )
    }

    invariant every at in in_air_order[..done] {
      schedule.airings[at] is not none or plan.bookings[at].item >= late_item
    }

    spec before = schedule.airings
    prove ahead_of(plan, before, commercial) == before
    item = plan.bookings[commercial].item
    if item < schedule.late_item {
      proof less_keeps_limits(
        schedule.evening,
        before.with_item_at(commercial, plan.bookings[commercial]),
        soundness.aired(plan, late_item),
      )
      schedule.add(commercial, plan.bookings[commercial])
    } else {
      start = slid_start(plan, schedule.slots, commercial)
      reasons[commercial] = first_fault(schedule, commercial, item, start)
      if reasons[commercial] is none {
        schedule.place(commercial, item, start) catch _ { panic("it has no fault") }
      }
    }

    prove every turn in 0..done + 1 {
      ahead_of(plan, schedule.airings, in_air_order[turn])
        == ahead_of(plan, before, in_air_order[turn])
    }
  }

  reasons
}

// Returns why a booking that has slid to `start` can't stay there, or none if it can.
fn first_fault(schedule: Schedule, commercial: Size, item: Size, start: Int) -> Reason? {
  proved require item < schedule.slots.size and schedule.slots[item].start <= start
  proved require schedule.evening.running_order[item] is :ad_break(_)
  proved require commercial < schedule.airings.size
  proved require every other in schedule.airings {
    not rules.clashes(
      other,
      item,
      start,
      start + schedule.evening.commercials[commercial].length.seconds,
    )
  }

  claim never panics
  claim (result is none) == schedule.allows(commercial, item, start)
  claim if result is some(reason) {
    rules.is_first_fault(
      schedule.evening, schedule.slots, schedule.airings, commercial, item, start, reason,
    )
  }

  match try schedule.obstacle(commercial, item, start) {
    :outside_break => :cut_by_join
    :outside_window => :misses_window
    :program_full => :over_program_limit
    :hour_full(hour) => :over_hour_limit(hour)
    :taken(_) => panic("bookings don't overlap")
  }
}

// Those of the airings that were booked to air before the commercial.
pub spec fn ahead_of(plan: Plan, airings: [Airing?], commercial: Int) -> [Airing?] {
  claim result.size == airings.size
  claim every at in 0..airings.size {
    result[at] == if is_booked_before(plan, at, commercial) { airings[at] } else { none }
  }

  range_list(0, airings.size).map(at => {
    if is_booked_before(plan, at, commercial) { airings.get(at) else none } else { none }
  })
}

spec fn is_booked_before(plan: Plan, one: Int, other: Int) -> Bool {
  plan.bookings.get(one) is some(first)
    and plan.bookings.get(other) is some(second)
    and first.span.start < second.span.start
}

// When a commercial starts if it's as far into its break as it was booked.
spec fn booked_start(plan: Plan, slots: [Span], booking: Airing) -> Int {
  if booking.item >= min(slots.size, plan.slots.size) { return -1 }
  slots[booking.item].start + booking.span.start - plan.slots[booking.item].start
}

// The commercial stands in its booked place if it has aired or qualifies there, and otherwise has
// no place.
pub spec fn is_judged(
  evening: Evening,
  plan: Plan,
  slots: [Span],
  standing: [Airing?],
  late_item: Int,
  at: Int,
) -> Bool {
  booking = plan.bookings.get(at) else return false
  place = standing.get(at) else return false
  start = booked_start(plan, slots, booking)
  if booking.item < late_item
      or rules.qualifies(evening, slots, ahead_of(plan, standing, at), at, booking.item, start) {
    place is some(airing) and airing.item == booking.item and airing.span.start == start
  } else {
    place is none
  }
}

pub spec fn is_reason_for(
  evening: Evening,
  plan: Plan,
  slots: [Span],
  standing: [Airing?],
  at: Int,
  reason: Reason,
) -> Bool {
  booking = plan.bookings.get(at) else return false
  start = booked_start(plan, slots, booking)
  rules.is_first_fault(
    evening,
    slots,
    ahead_of(plan, standing, at),
    at,
    booking.item,
    start,
    reason,
  )
}

pub spec fn is_recorded(
  evening: Evening,
  plan: Plan,
  slots: [Span],
  standing: [Airing?],
  late_item: Int,
  at: Int,
  fault: Reason?,
) -> Bool {
  is_judged(evening, plan, slots, standing, late_item, at)
    and (fault is none) == (standing[at] is not none)
    and if fault is some(reason) { is_reason_for(evening, plan, slots, standing, at, reason) }
}

// If the commercial is placed, it's in its booked break, and as far into it as it was booked.
pub spec fn is_where_booked(schedule: Schedule, plan: Plan, commercial: Size) -> Bool {
  airing = schedule.airings.get(commercial) else return true
  if airing is some(placed) {
    commercial < plan.bookings.size
      and placed.item == plan.bookings[commercial].item
      and placed.item < plan.slots.size
      and placed.span.start - schedule.slots[placed.item].start
        == plan.bookings[commercial].span.start - plan.slots[placed.item].start
  }
}

// When a commercial starts if it keeps its place in its break.
pub fn slid_start(plan: Plan, slots: [Span], commercial: Size) -> Int {
  proved require commercial < plan.bookings.size
  proved require plan.bookings[commercial].item < min(slots.size, plan.slots.size)
  claim never panics

  booking = plan.bookings[commercial]
  booking.span.start + slots[booking.item].start - plan.slots[booking.item].start
}

// The bookings that still fit in their breaks, at the times that they've slid to.
pub fn slid_bookings(plan: Plan, slots: [Span]) -> List<Airing?> {
  proved require slots.size == plan.slots.size and every booking in plan.bookings {
    booking.item < slots.size and plan.slots[booking.item].start <= booking.span.start
  }

  claim never panics
  claim are_slid(plan, slots, result)

  List.filled_by(plan.bookings.size, commercial => {
    Airing { item, span } = plan.bookings[commercial]
    start = slid_start(plan, slots, commercial)
    end = start + span.length()
    if end <= slots[item].end { some(Airing { item, span: Span { start, end } }) } else { none }
  })
}

pub spec fn are_slid(plan: Plan, slots: [Span], slid: [Airing?]) -> Bool {
  slid.size == plan.bookings.size and every at, booking in plan.bookings {
    start = booked_start(plan, slots, booking)
    end = start + booking.span.length()
    if booking.item < slots.size and end <= slots[booking.item].end {
      slid[at] is some(airing)
        and airing.item == booking.item
        and airing.span.start == start
        and airing.span.end == end
    } else {
      slid[at] is none
    }
  }
}
