// Finds places for two commercials at once, as a swap has to.
part proofs/pairs

import ../clock { hour_count }
import ../places { Airing }
import ../rules
import ../schedule { Schedule }
import ./choosing { are_items, earliest_place, place_earliest }

// Whether there's a way to place two commercials in their breaks. It leaves the schedule as it was.
pub fn can_place_both(
  edit schedule: Schedule,
  one: Size,
  breaks: [Size],
  other: Size,
  other_breaks: [Size],
) -> Bool {
  proved require are_items(schedule, breaks) and are_items(schedule, other_breaks)
  proved require are_waiting(schedule, one, other)
  claim never panics
  claim schedule.has_timing_of(old schedule) and schedule.airings == old schedule.airings
  claim result or never_fit_together(old schedule, one, breaks, other, other_breaks)

  if not place_both(edit schedule, one, breaks, other, other_breaks) { return false }
  schedule.remove(one)
  schedule.remove(other)
  true
}

// Places two commercials in their breaks if there's any way to, whichever of them has to air first.
// Otherwise it returns false and changes nothing.
pub fn place_both(
  edit schedule: Schedule,
  one: Size,
  breaks: [Size],
  other: Size,
  other_breaks: [Size],
) -> Bool {
  proved require are_items(schedule, breaks) and are_items(schedule, other_breaks)
  proved require are_waiting(schedule, one, other)
  claim never panics
  claim schedule.has_timing_of(old schedule)
  claim if result {
    places_two(old schedule.airings, schedule.airings, one, breaks, other, other_breaks)
  } else {
    schedule.airings == old schedule.airings
  }

  claim result or never_fit_together(old schedule, one, breaks, other, other_breaks)

  if earliest_place(schedule, one, breaks) is none { return false }

  proof either_airs_first(schedule, one, other)
  place_in_turn(edit schedule, one, breaks, other, other_breaks)
    or place_in_turn(edit schedule, other, other_breaks, one, breaks)
}

// Places two commercials, and always succeeds if `first` can air before `second`. Starting earlier
// can only hurt `second` by using up its program's limit, so there are just two places to try: the
// earliest of all, and the earliest in any other program.
fn place_in_turn(
  edit schedule: Schedule,
  first: Size,
  breaks: [Size],
  second: Size,
  second_breaks: [Size],
) -> Bool {
  proved require are_items(schedule, breaks) and are_items(schedule, second_breaks)
  proved require are_waiting(schedule, first, second)
  claim never panics
  claim schedule.has_timing_of(old schedule)
  claim if result {
    places_two(old schedule.airings, schedule.airings, first, breaks, second, second_breaks)
  } else {
    schedule.airings == old schedule.airings
  }

  claim result or every place: Airing {
    every second_place: Airing {
      if breaks.has(place.item)
          and second_breaks.has(second_place.item)
          and place.span.end <= second_place.span.start {
        not fit_together(old schedule, first, place, second, second_place)
      }
    }
  }

  earliest = earliest_place(schedule, first, breaks) else return false
  proof earlier_is_no_worse(schedule, first, earliest, second)
  if place_pair(edit schedule, first, earliest, second, second_breaks) { return true }

  items = schedule.evening.running_order
  program = items[earliest.item].program() else return false
  elsewhere = breaks.filter(item => item > earliest.item and items[item].program() != program)
  next = earliest_place(schedule, first, elsewhere) else return false
  proof earlier_is_no_worse(old schedule, first, next, second)
  place_pair(edit schedule, first, next, second, second_breaks)
}

// Gives `first` a place that it qualifies for, unless that leaves none for `second`.
fn place_pair(
  edit schedule: Schedule,
  first: Size,
  place: Airing,
  second: Size,
  second_breaks: [Size],
) -> Bool {
  proved require schedule.fits(first, place) and are_items(schedule, second_breaks)
  proved require are_waiting(schedule, first, second)
  claim never panics
  claim schedule.has_timing_of(old schedule)
  claim if result {
    places_two(old schedule.airings, schedule.airings, first, [place.item], second, second_breaks)
  } else {
    schedule.airings == old schedule.airings
  }

  claim result or every second_place: Airing {
    if second_breaks.has(second_place.item) {
      not fit_together(old schedule, first, place, second, second_place)
    }
  }

  schedule.add(first, place)
  if place_earliest(edit schedule, second, second_breaks) { return true }
  schedule.remove(first)
  false
}

spec fn are_waiting(schedule: Schedule, one: Size, other: Size) -> Bool {
  one != other
    and max(one, other) < schedule.airings.size
    and schedule.airings[one] is none
    and schedule.airings[other] is none
}

spec fn fit_together(
  schedule: Schedule,
  one: Int,
  place: Airing,
  other: Int,
  other_place: Airing,
) -> Bool {
  rules.fit_together(
    schedule.evening, schedule.slots, schedule.airings, one, place, other, other_place,
  )
}

// Two commercials that had no place are now in their breaks, and nothing else has changed.
spec fn places_two(
  before: [Airing?],
  after: [Airing?],
  one: Size,
  breaks: [Size],
  other: Size,
  other_breaks: [Size],
) -> Bool {
  after.size == before.size
    and one < before.size
    and other < before.size
    and before[one] is none
    and before[other] is none
    and (after[one] is some(airing) and breaks.has(airing.item))
    and (after[other] is some(second) and other_breaks.has(second.item))
    and every at in 0..before.size { at == one or at == other or after[at] == before[at] }
}

pub spec fn never_fit_together(
  schedule: Schedule,
  one: Size,
  breaks: [Size],
  other: Size,
  other_breaks: [Size],
) -> Bool {
  every place: Airing {
    every other_place: Airing {
      if breaks.has(place.item) and other_breaks.has(other_place.item) {
        not fit_together(schedule, one, place, other, other_place)
      }
    }
  }
}
