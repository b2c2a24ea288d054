// Leaves each commercial in its home if it still qualifies there, and displaces the others.
part proofs/limits

import ./clock { Span, hour_count }
import ./evening { Evening }
import ./lineup { Lineup }
import ./outcome { Reason }
import ./places { Airing, at_same_offset, is_same_place, slid_start }
import ./rules
import ./schedule { Schedule }
import ./soundness

// Places each commercial in its home, and returns the reason for each one that can't stay there.
// They're taken in the order that they air, so it's the later ones that a limit displaces. One that
// has aired stays where it was, even if that's outside its window. One with no place in the lineup
// gets neither a place nor a reason.
pub fn keep_homes(edit schedule: Schedule, lineup: Lineup) -> List<Reason?> {
  spec late_item = (old schedule).late_item
  proved require lineup.is_of(schedule.evening)
  proved require every airing in schedule.airings { airing is none }
  proved require late_item < lineup.slots.size
    and every at in 0..late_item { schedule.slots[at] == lineup.slots[at] }
  proved require soundness.aired_within_limits(schedule.evening, lineup, late_item)
  claim never panics
  claim schedule.has_timing_of(old schedule)
  claim result.size == schedule.airings.size and every at in 0..schedule.airings.size {
    has_no_new_place(schedule, lineup, at)
      and (schedule.airings[at] is not none or not lineup.has_aired(at, late_item))
  }

  claim every at in 0..result.size {
    is_recorded(
      schedule.evening,
      lineup,
      schedule.slots,
      schedule.airings,
      late_item,
      at,
      result[at],
    )
  }

  var reasons = List<Reason?>.filled(lineup.places().size, none)
  in_air_order = placed_in_air_order(lineup)
  for done, commercial in in_air_order {
    invariant every at in 0..reasons.size { has_no_new_place(schedule, lineup, at) }
    invariant every turn in done..in_air_order.size {
      schedule.airings[in_air_order[turn]] is none and reasons[in_air_order[turn]] is none
    }

    invariant every at in 0..reasons.size {
      if schedule.airings[at] is not none {
        done == in_air_order.size or is_ahead(lineup, at, in_air_order[done])
      }
    }

    invariant every at in 0..reasons.size { lineup.places()[at] is not none or reasons[at] is none }

    invariant every turn in 0..done {
      is_recorded(
        schedule.evening,
        lineup,
        schedule.slots,
        schedule.airings,
        late_item,
        in_air_order[turn],
        reasons[in_air_order[turn]],
      )
    }

    spec before = schedule.airings
    prove ahead_of(lineup, before, commercial) == before
    was = lineup.places()[commercial] else panic("only those with places are listed")
    item = was.item
    if item < schedule.late_item {
      proof less_keeps_limits(
        schedule.evening,
        before.with_item_at(commercial, was),
        soundness.aired(lineup, late_item),
      )
      schedule.add(commercial, was)
    } else {
      start = slid_start(lineup.slots, was, schedule.slots)
      reasons[commercial] = first_fault(schedule, commercial, item, start)
      if reasons[commercial] is none {
        span = Span { start, end: start + was.span.length() }
        schedule.add(commercial, Airing { item, span })
      }
    }

    prove every turn in 0..done + 1 {
      ahead_of(lineup, schedule.airings, in_air_order[turn])
        == ahead_of(lineup, before, in_air_order[turn])
    }
  }

  reasons
}

// The commercials that have places in the lineup, earliest first.
fn placed_in_air_order(lineup: Lineup) -> List<Size> {
  proved require rules.are_apart(lineup.places()) and every place in lineup.places() {
    if place is some(airing) { airing.span.start < airing.span.end }
  }

  claim never panics
  claim every at in 0..lineup.places().size { lineup.places()[at] is none or result.has(at) }
  claim every at in result {
    at < lineup.places().size and lineup.places()[at] is not none
  }

  claim every later in 0..result.size {
    every earlier in 0..later { is_ahead(lineup, result[earlier], result[later]) }
  }

  var placed = List<Size>()
  for commercial, place in lineup.places() {
    invariant every later in 0..placed.size {
      every earlier in 0..later { placed[earlier] < placed[later] }
    }

    if place is not none { placed.push(commercial) }
  }

  placed.sorted_by(at => (lineup.places()[at] else panic("it has a place")).span.start)
}

// Returns why a commercial that has slid to `start` can't stay there, or none if it can.
fn first_fault(schedule: Schedule, commercial: Size, item: Size, start: Int) -> Reason? {
  proved require item < schedule.slots.size and schedule.slots[item].start <= start
  proved require schedule.evening.running_order[item] is :ad_break(_)
  proved require commercial < schedule.airings.size
  proved require every other in schedule.airings {
    not rules.clashes(
      other,
      item,
      start,
      start + schedule.evening.commercials[commercial].length.seconds,
    )
  }

  claim never panics
  claim (result is none) == schedule.allows(commercial, item, start)
  claim if result is some(reason) {
    rules.is_first_fault(
      schedule.evening, schedule.slots, schedule.airings, commercial, item, start, reason,
    )
  }

  match try schedule.obstacle(commercial, item, start) {
    :outside_break => :cut_by_join
    :outside_window => :misses_window
    :program_full => :over_program_limit
    :hour_full(hour) => :over_hour_limit(hour)
    :taken(_) => panic("homes don't overlap")
  }
}

// Those of the airings that the lineup has before the commercial.
spec fn ahead_of(lineup: Lineup, airings: [Airing?], commercial: Int) -> [Airing?] {
  claim result.size == airings.size
  claim every at in 0..airings.size {
    result[at] == if is_ahead(lineup, at, commercial) { airings[at] } else { none }
  }

  range_list(0, airings.size).map(at => {
    if is_ahead(lineup, at, commercial) { airings.get(at) else none } else { none }
  })
}

spec fn is_ahead(lineup: Lineup, one: Int, other: Int) -> Bool {
  lineup.place(one) is some(first)
    and lineup.place(other) is some(second)
    and first.span.start < second.span.start
}

// The commercial stands in its home if it has aired or qualifies there, and otherwise has no place.
pub spec fn is_judged(
  evening: Evening,
  lineup: Lineup,
  slots: [Span],
  standing: [Airing?],
  late_item: Int,
  at: Int,
) -> Bool {
  place = standing.get(at) else return false
  was = lineup.place(at) else return place is none
  start = at_same_offset(lineup.slots, was, slots)
  if was.item < late_item
      or rules.qualifies(evening, slots, ahead_of(lineup, standing, at), at, was.item, start) {
    is_same_place(lineup.slots, was, slots, place)
  } else {
    place is none
  }
}

pub spec fn is_reason_for(
  evening: Evening,
  lineup: Lineup,
  slots: [Span],
  standing: [Airing?],
  at: Int,
  reason: Reason,
) -> Bool {
  was = lineup.place(at) else return false
  start = at_same_offset(lineup.slots, was, slots)
  rules.is_first_fault(evening, slots, ahead_of(lineup, standing, at), at, was.item, start, reason)
}

spec fn is_recorded(
  evening: Evening,
  lineup: Lineup,
  slots: [Span],
  standing: [Airing?],
  late_item: Int,
  at: Int,
  fault: Reason?,
) -> Bool {
  is_judged(evening, lineup, slots, standing, late_item, at)
    and (fault is none) == (standing[at] is not none or lineup.place(at) is none)
    and if fault is some(reason) { is_reason_for(evening, lineup, slots, standing, at, reason) }
}

spec fn has_no_new_place(schedule: Schedule, lineup: Lineup, commercial: Size) -> Bool {
  place = schedule.airings.get(commercial) else return true
  place is none or is_same_place(lineup.slots, lineup.place(commercial), schedule.slots, place)
}
