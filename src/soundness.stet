// Which evenings have to be accepted, and which refused. None of this runs.
import ./clock { Span, hour_count }
import ./evening { Commercial, Evening, Item }
import ./lineup { Lineup }
import ./places { Airing }
import ./problem { Problem }
import ./rules

// 99:59:59, the last time that can be written.
const last_second = 359_999

pub spec fn is_well_formed(evening: Evening) -> Bool {
  items_have_own_ids(evening.running_order)
    and rules.programs_have_limits(evening)
    and are_distinct_and_current(evening.commercials, evening.start.seconds)
    and adds_up(evening.start.seconds, evening.running_order)
    and fit_their_breaks(evening.commercials, evening.running_order)
}

pub spec fn items_have_own_ids(items: [Item]) -> Bool {
  every later in 0..items.size {
    every earlier in 0..later { items[earlier].id() != items[later].id() }
  }
}

// No two commercials have the same id, and no window is over before the evening starts.
pub spec fn are_distinct_and_current(commercials: [Commercial], start: Int) -> Bool {
  every at in 0..commercials.size {
    commercials[at].window.to.seconds > start
      and every earlier in 0..at { commercials[earlier].id != commercials[at].id }
  }
}

// The lengths meet each join to the second, and the evening ends by 99:59:59.
pub spec fn adds_up(start: Int, items: [Item]) -> Bool {
  start + total_length(items) <= last_second and every at, item in items {
    if item is :join(join) { join.at.seconds == start + total_length(items[..at]) }
  }
}

// Each commercial is booked in a break, and no break is overbooked.
pub spec fn fit_their_breaks(commercials: [Commercial], items: [Item]) -> Bool {
  every commercial in commercials {
    any item in items {
      item is :ad_break(ad_break)
        and ad_break.id == commercial.booked_in
        and rules.seconds_sold(commercials, ad_break.id) <= ad_break.length.seconds
    }
  }
}

pub spec fn total_length(items: [Item]) -> Int { items.sum(item => item.length()) }

// A join takes up the overrun, or else dropping the filler after it ends the evening by 99:59:59.
// `slots` are the plan's, or those that earlier overruns have left.
pub spec fn has_time_for(items: [Item], slots: [Span], late_item: Int, extra: Int) -> Bool {
  slot = slots.get(late_item) else return false
  (any at in late_item..items.size { items[at] is :join(_) })
    or slot.end + extra + time_without_filler(items, slots, late_item + 1) <= last_second
}

// How long the items from `from` on take in these slots, leaving out the filler.
pub spec fn time_without_filler(items: [Item], slots: [Span], from: Int) -> Int {
  decreases items.size - from

  if not 0 <= from < min(items.size, slots.size) { return 0 }
  rest = time_without_filler(items, slots, from + 1)
  if items[from] is :filler(_) { rest } else { slots[from].length() + rest }
}

// The commercials before the overrun were within every limit, in or out of their windows.
pub spec fn aired_within_limits(evening: Evening, lineup: Lineup, late_item: Int) -> Bool {
  rules.keeps_hour_limits(evening, aired(lineup, late_item))
    and rules.keeps_program_limits(evening, aired(lineup, late_item))
}

// The problem names the earliest hour that's over its limit, or if none is, the first such program
// in the running order. It gives that limit, and all that the airings have there.
pub spec fn names_first_broken_limit(
  evening: Evening,
  airings: [Airing?],
  problem: Problem,
) -> Bool {
  items = evening.running_order
  match problem {
    :aired_over_hour_limit(hour, seconds, limit) => hour < hour_count
      and seconds == rules.hour_total(airings, hour)
      and limit == rules.hour_limit(evening.limits, hour)
      and seconds > limit
      and every earlier in 0..hour {
        rules.hour_total(airings, earlier) <= rules.hour_limit(evening.limits, earlier)
      }
    :aired_over_program_limit(program, seconds, limit) => rules.keeps_hour_limits(evening, airings)
      and seconds == rules.program_total(items, airings, program)
      and (evening.limits.programs.get(program) is some(allowed) and limit == allowed.seconds)
      and seconds > limit
      and any first in 0..items.size {
        rules.is_in_program(items, first, program) and every earlier in 0..first {
          if items[earlier] is :ad_break(ad_break) and ad_break.program is some(other) {
            rules.keeps_program_limit(evening, airings, other)
          }
        }
      }
    else => false
  }
}

pub spec fn aired(lineup: Lineup, late_item: Int) -> [Airing?] {
  lineup.places().map(place => {
    if place is some(airing) and airing.item < late_item { place } else { none }
  })
}
