// The terms that the claims are written in. None of this runs.
import ./clock { Span, hour_count }
import ./evening { ClockHour, Commercial, Evening, Item, Limits }
import ./outcome { Outcome, Reason }
import ./places { Airing }

// There's a slot for each item, with no dead air between them and no two at once.
pub spec fn runs_end_to_end(start: Int, items: [Item], slots: [Span]) -> Bool {
  slots.size == items.size
    and (slots.size == 0 or slots[0].start == start)
    and (every at in 1..slots.size { slots[at].start == slots[at - 1].end })
    and are_in_order(slots)
}

pub spec fn are_in_order(slots: [Span]) -> Bool {
  every later in 0..slots.size {
    every earlier in 0..later { slots[earlier].end <= slots[later].start }
  }
}

pub spec fn joins_are_on_time(items: [Item], slots: [Span]) -> Bool {
  slots.size == items.size and every at, item in items {
    if item is :join(join) {
      slots[at].start == join.at.seconds and slots[at].end == join.at.seconds
    }
  }
}

// How much of the break with this id the commercials are booked for.
pub spec fn seconds_sold(commercials: [Commercial], id: Str) -> Int {
  commercials.sum(each => if each.booked_in == id { each.length.seconds } else { 0 })
}

// The commercial airs whole, inside a break.
pub spec fn is_in_break(
  evening: Evening,
  slots: [Span],
  commercial: Int,
  item: Int,
  start: Int,
  end: Int,
) -> Bool {
  0 <= commercial < evening.commercials.size
    and 0 <= item < min(slots.size, evening.running_order.size)
    and evening.running_order[item] is :ad_break(_)
    and end - start == evening.commercials[commercial].length.seconds
    and slots[item].start <= start
    and end <= slots[item].end
}

pub spec fn is_in_window(evening: Evening, commercial: Int, start: Int, end: Int) -> Bool {
  0 <= commercial < evening.commercials.size
    and evening.commercials[commercial].window.from.seconds <= start
    and end <= evening.commercials[commercial].window.to.seconds
}

// The commercial airs whole, inside a break and inside its window.
pub spec fn is_well_placed(
  evening: Evening,
  slots: [Span],
  commercial: Int,
  item: Int,
  start: Int,
  end: Int,
) -> Bool {
  is_in_break(evening, slots, commercial, item, start, end)
    and is_in_window(evening, commercial, start, end)
}

// Each is whole and inside a break. Only one that aired before `late_item` can miss its window.
pub spec fn are_well_placed(
  evening: Evening,
  slots: [Span],
  airings: [Airing?],
  late_item: Int,
) -> Bool {
  airings.size == evening.commercials.size and every commercial in 0..airings.size {
    if airings[commercial] is some(airing) {
      is_in_break(evening, slots, commercial, airing.item, airing.span.start, airing.span.end)
        and (airing.item < late_item
          or is_in_window(evening, commercial, airing.span.start, airing.span.end))
    }
  }
}

// A commercial is owed just if it has no airing within its window.
pub spec fn are_rightly_owed(evening: Evening, outcomes: [Outcome]) -> Bool {
  every at, each in outcomes {
    (each is not :owed(_))
      == (each.airing() is some(airing)
        and is_in_window(evening, at, airing.span.start, airing.span.end))
  }
}

// The airing is in the break at `item`, at some time from start to end.
pub spec fn clashes(airing: Airing?, item: Int, start: Int, end: Int) -> Bool {
  airing is some(other) and other.item == item and other.span.start < end and start < other.span.end
}

// No two commercials are ever on the air together.
pub spec fn are_apart(airings: [Airing?]) -> Bool {
  every one in 0..airings.size {
    every other in 0..airings.size {
      if one != other and airings[one] is some(a) and airings[other] is some(b) {
        a.span.end <= b.span.start or b.span.end <= a.span.start
      }
    }
  }
}

pub spec fn share_of_hour(start: Int, end: Int, hour: Int) -> Int {
  max(min(end, (hour + 1) * 3600) - max(start, hour * 3600), 0)
}

pub spec fn hour_total(airings: [Airing?], hour: Int) -> Int {
  airings.sum(each => {
    if each is some(airing) { share_of_hour(airing.span.start, airing.span.end, hour) } else { 0 }
  })
}

// The hour's own limit if it has one, else that of its hour of the clock, else the general one.
pub spec fn hour_limit(limits: Limits, hour: Size) -> Int {
  if hour < 100 and limits.hours.get(ClockHour { hour }) is some(own) { return own.seconds }
  (limits.hours.get(ClockHour { hour: hour % 24 }) else limits.per_hour).seconds
}

pub spec fn is_in_program(items: [Item], item: Int, program: Text) -> Bool {
  0 <= item < items.size and items[item] is :ad_break(ad_break) and ad_break.program == program
}

pub spec fn programs_have_limits(evening: Evening) -> Bool {
  every item in evening.running_order {
    if item is :ad_break(ad_break) and ad_break.program is some(program) {
      evening.limits.programs.has(program)
    }
  }
}

pub spec fn program_total(items: [Item], airings: [Airing?], program: Text) -> Int {
  airings.sum(each => {
    if each is some(airing) and is_in_program(items, airing.item, program) {
      airing.span.end - airing.span.start
    } else {
      0
    }
  })
}

pub spec fn keeps_hour_limits(evening: Evening, airings: [Airing?]) -> Bool {
  every hour in 0..hour_count {
    hour_total(airings, hour) <= hour_limit(evening.limits, hour)
  }
}

pub spec fn keeps_program_limits(evening: Evening, airings: [Airing?]) -> Bool {
  every program, limit in evening.limits.programs {
    program_total(evening.running_order, airings, program) <= limit.seconds
  }
}

pub spec fn keeps_program_limit(evening: Evening, airings: [Airing?], program: Text) -> Bool {
  if evening.limits.programs.get(program) is some(limit) {
    program_total(evening.running_order, airings, program) <= limit.seconds
  }
}

// The commercial could be added at `start`, in the break at `item`, with every rule still kept.
pub spec fn qualifies(
  evening: Evening,
  slots: [Span],
  airings: [Airing?],
  commercial: Int,
  item: Int,
  start: Int,
) -> Bool {
  if not 0 <= commercial < evening.commercials.size { return false }

  end = start + evening.commercials[commercial].length.seconds
  is_well_placed(evening, slots, commercial, item, start, end)
    and (every other in 0..airings.size { not clashes(airings[other], item, start, end) })
    and (every hour in 0..hour_count {
      hour_total(airings, hour) + share_of_hour(start, end, hour)
        <= hour_limit(evening.limits, hour)
    })
    and (every program, limit in evening.limits.programs {
      if is_in_program(evening.running_order, item, program) {
        program_total(evening.running_order, airings, program) + end - start <= limit.seconds
      }
    })
}

// The reason is the first of these that stops the commercial from being added there: the end of its
// break, its window, its program, and each of its hours in turn.
pub spec fn is_first_fault(
  evening: Evening,
  slots: [Span],
  airings: [Airing?],
  at: Int,
  item: Int,
  start: Int,
  reason: Reason,
) -> Bool {
  commercial = evening.commercials.get(at) else return false
  slot = slots.get(item) else return false
  end = start + commercial.length.seconds
  if end > slot.end { return reason is :cut_by_join }
  if start < commercial.window.from.seconds or end > commercial.window.to.seconds {
    return reason is :misses_window
  }

  if overfills_program(evening, airings, item, end - start) { return reason is :over_program_limit }

  reason is :over_hour_limit(hour)
    and hour < hour_count
    and overfills_hour(evening, airings, start, end, hour)
    and every earlier in 0..hour { not overfills_hour(evening, airings, start, end, earlier) }
}

spec fn overfills_program(evening: Evening, airings: [Airing?], item: Int, seconds: Int) -> Bool {
  any program, limit in evening.limits.programs {
    is_in_program(evening.running_order, item, program)
      and program_total(evening.running_order, airings, program) + seconds > limit.seconds
  }
}

spec fn overfills_hour(
  evening: Evening,
  airings: [Airing?],
  start: Int,
  end: Int,
  hour: Size,
) -> Bool {
  hour_total(airings, hour) + share_of_hour(start, end, hour) > hour_limit(evening.limits, hour)
}

// The commercial qualifies in that place, which is just as long as it is.
pub spec fn fits(
  evening: Evening,
  slots: [Span],
  airings: [Airing?],
  commercial: Int,
  place: Airing,
) -> Bool {
  qualifies(evening, slots, airings, commercial, place.item, place.span.start)
    and place.span.end - place.span.start == evening.commercials[commercial].length.seconds
}

// There's no second at which the commercial could be added, in any break after `late_item`.
pub spec fn qualifies_nowhere(
  evening: Evening,
  slots: [Span],
  airings: [Airing?],
  commercial: Int,
  late_item: Int,
) -> Bool {
  every item in late_item + 1..slots.size {
    every start: Int {
      not qualifies(evening, slots, airings, commercial, item, start)
    }
  }
}

// Both commercials could be added, in these places, with every rule still kept.
pub spec fn fit_together(
  evening: Evening,
  slots: [Span],
  airings: [Airing?],
  one: Int,
  place: Airing,
  other: Int,
  other_place: Airing,
) -> Bool {
  0 <= one < airings.size
    and fits(evening, slots, airings, one, place)
    and fits(evening, slots, airings.with_item_at(one, place), other, other_place)
}

// These places make a swap: `other` is still to air, and once it's taken off, the commercial and it
// fit together in them. Both are in breaks after `late_item`.
pub spec fn is_swap(
  evening: Evening,
  slots: [Span],
  airings: [Airing?],
  late_item: Int,
  commercial: Int,
  place: Airing,
  other: Int,
  other_place: Airing,
) -> Bool {
  if not 0 <= other < airings.size { return false }

  airing = airings[other] else return false
  without = airings.with_item_at(other, none)
  airing.item > late_item
    and place.item > late_item
    and other_place.item > late_item
    and fit_together(evening, slots, without, commercial, place, other, other_place)
}

// There's no swap for the commercial, with any other and in any places.
pub spec fn no_swap_saves(
  evening: Evening,
  slots: [Span],
  airings: [Airing?],
  commercial: Int,
  late_item: Int,
) -> Bool {
  every other in 0..airings.size {
    every place: Airing {
      every other_place: Airing {
        not is_swap(evening, slots, airings, late_item, commercial, place, other, other_place)
      }
    }
  }
}

// The one whose window closes first chooses first, then the longer, and then the one listed first.
pub spec fn chooses_before(evening: Evening, one: Int, other: Int) -> Bool {
  first = evening.commercials.get(one) else return false
  second = evening.commercials.get(other) else return false
  if first.window.to != second.window.to {
    return first.window.to.seconds < second.window.to.seconds
  }

  if first.length != second.length { return first.length.seconds > second.length.seconds }
  one < other
}

// What's on the air when the commercial's turn comes, if the turns lead from `before` to `after`.
pub spec fn at_turn_of(
  evening: Evening,
  before: [Airing?],
  after: [Airing?],
  commercial: Int,
) -> [Airing?] {
  claim result.size == before.size
  claim every at in 0..min(before.size, after.size) {
    result[at] == if chooses_before(evening, at, commercial) { after[at] } else { before[at] }
  }

  range_list(0, before.size).map(at => {
    if chooses_before(evening, at, commercial) {
      after.get(at) else none
    } else {
      before.get(at) else none
    }
  })
}

// It's the earliest place after `late_item` at which the commercial qualifies, or none if there's
// none.
pub spec fn is_earliest(
  evening: Evening,
  slots: [Span],
  airings: [Airing?],
  commercial: Int,
  late_item: Int,
  place: Airing?,
) -> Bool {
  airing = place else return qualifies_nowhere(evening, slots, airings, commercial, late_item)
  airing.item > late_item
    and fits(evening, slots, airings, commercial, airing)
    and every item in late_item + 1..slots.size {
      every start: Int {
        start >= airing.span.start
          or not qualifies(evening, slots, airings, commercial, item, start)
      }
    }
}

spec fn have_same_advertiser(evening: Evening, one: Int, other: Int) -> Bool {
  0 <= one < evening.commercials.size
    and 0 <= other < evening.commercials.size
    and evening.commercials[one].advertiser == evening.commercials[other].advertiser
}

// No advertiser has two commercials.
pub spec fn have_own_advertisers(evening: Evening) -> Bool {
  every one in 0..evening.commercials.size {
    every other in 0..evening.commercials.size {
      one == other or not have_same_advertiser(evening, one, other)
    }
  }
}

// The break at `item` has a commercial of this one's advertiser.
pub spec fn meets_advertiser(
  evening: Evening,
  airings: [Airing?],
  commercial: Int,
  item: Int,
) -> Bool {
  any other in 0..airings.size {
    airings[other] is some(airing)
      and airing.item == item
      and have_same_advertiser(evening, commercial, other)
  }
}

// Of the places after `late_item` at which the commercial qualifies, it's the earliest in a break
// without its advertiser, or else the earliest of all, or else none.
pub spec fn is_first_choice(
  evening: Evening,
  slots: [Span],
  airings: [Airing?],
  commercial: Int,
  late_item: Int,
  place: Airing?,
) -> Bool {
  airing = place else return qualifies_nowhere(evening, slots, airings, commercial, late_item)
  is_shared = meets_advertiser(evening, airings, commercial, airing.item)
  airing.item > late_item
    and fits(evening, slots, airings, commercial, airing)
    and every item in late_item + 1..slots.size {
      every start: Int {
        if qualifies(evening, slots, airings, commercial, item, start) {
          if meets_advertiser(evening, airings, commercial, item) == is_shared {
            airing.span.start <= start
          } else {
            not is_shared
          }
        }
      }
    }
}

// Those that had a place keep it, and each of the others takes its first choice of what's left at
// its turn.
pub spec fn choose_in_turn(
  evening: Evening,
  slots: [Span],
  before: [Airing?],
  after: [Airing?],
  late_item: Int,
) -> Bool {
  before.size == after.size and every at in 0..before.size {
    if before[at] is none {
      is_first_choice(
        evening,
        slots,
        at_turn_of(evening, before, after, at),
        at,
        late_item,
        after[at],
      )
    } else {
      after[at] == before[at]
    }
  }
}

// If the place is in a break with the commercial's advertiser, so is every other that it could
// have.
pub spec fn avoids_advertiser(
  evening: Evening,
  slots: [Span],
  airings: [Airing?],
  commercial: Int,
  late_item: Int,
  place: Airing?,
) -> Bool {
  if place is some(airing) and meets_advertiser(evening, airings, commercial, airing.item) {
    every item in late_item + 1..slots.size {
      meets_advertiser(evening, airings, commercial, item) or every start: Int {
        not qualifies(evening, slots, airings, commercial, item, start)
      }
    }
  }
}

// Each commercial is where it was, or else it hadn't aired and is now in a break that's still to
// come.
pub spec fn only_moves_ahead(before: [Airing?], after: [Airing?], late_item: Int) -> Bool {
  before.size == after.size and every commercial in 0..before.size {
    after[commercial] == before[commercial]
      or (after[commercial] is some(to)
        and to.item > late_item
        and not (before[commercial] is some(from) and from.item < late_item))
  }
}

pub spec fn count_unplaced(airings: [Airing?]) -> Int { airings.count(each => each is none) }

// How many of the commercials that had a place have left it, other than to go home.
pub spec fn count_moved(homes: [Airing?], before: [Airing?], after: [Airing?]) -> Int {
  range_list(0, before.size).count(at => has_moved(homes, before, after, at))
}

pub spec fn has_moved(homes: [Airing?], before: [Airing?], after: [Airing?], at: Int) -> Bool {
  0 <= at < min(homes.size, min(before.size, after.size))
    and before[at] is not none
    and after[at] != before[at]
    and (homes[at] is none or after[at] != homes[at])
}

// None loses its place, and for each one that's moved, another that had no place has gained one.
pub spec fn moves_only_to_save(homes: [Airing?], before: [Airing?], after: [Airing?]) -> Bool {
  homes.size == before.size
    and before.size == after.size
    and (every at in 0..before.size { before[at] is none or after[at] is not none })
    and count_moved(homes, before, after) <= count_unplaced(before) - count_unplaced(after)
}

// Each commercial that has left its home couldn't go back, with the others left where they are.
pub spec fn cannot_go_back(
  evening: Evening,
  slots: [Span],
  homes: [Airing?],
  airings: [Airing?],
) -> Bool {
  homes.size == airings.size and every at in 0..homes.size {
    if homes[at] is some(home) and airings[at] != home {
      not fits(evening, slots, airings.with_item_at(at, none), at, home)
    }
  }
}
