// Finds places for two commercials at once, as a swap has to. These functions try a place by adding
// a commercial there, but each leaves the schedule as it found it.
part proofs/pairs

import ../clock { hour_count }
import ../places { Airing }
import ../rules
import ../schedule { Schedule }
import ./choosing { are_items, earliest_place }

// Returns places for two commercials in their breaks if there are any, whichever has to air first.
pub fn find_pair(
  edit schedule: Schedule,
  one: Size,
  breaks: [Size],
  other: Size,
  other_breaks: [Size],
) -> (Airing, Airing)? {
  proved require are_items(schedule, breaks) and are_items(schedule, other_breaks)
  proved require are_waiting(schedule, one, other)
  claim never panics
  claim schedule.has_timing_of(old schedule) and schedule.airings == old schedule.airings
  claim if result is some((place, other_place)) {
    breaks.has(place.item)
      and other_breaks.has(other_place.item)
      and fit_together(old schedule, one, place, other, other_place)
  }

  claim result is not none or every place: Airing {
    every other_place: Airing {
      if breaks.has(place.item) and other_breaks.has(other_place.item) {
        not fit_together(old schedule, one, place, other, other_place)
      }
    }
  }

  if earliest_place(schedule, one, breaks) is none { return none }

  proof either_airs_first(schedule, one, other)
  proof either_airs_first(schedule, other, one)
  if pair_in_order(edit schedule, one, breaks, other, other_breaks) is some(pair) { return pair }
  (other_place, place) = try pair_in_order(edit schedule, other, other_breaks, one, breaks)
  (place, other_place)
}

// Finds places for both, and always succeeds if `first` can air before `second`. Starting earlier
// can only hurt `second` by using up its program's limit, so there are just two places to try: the
// earliest of all, and the earliest in any other program.
fn pair_in_order(
  edit schedule: Schedule,
  first: Size,
  breaks: [Size],
  second: Size,
  second_breaks: [Size],
) -> (Airing, Airing)? {
  proved require are_items(schedule, breaks) and are_items(schedule, second_breaks)
  proved require are_waiting(schedule, first, second)
  claim never panics
  claim schedule.has_timing_of(old schedule) and schedule.airings == old schedule.airings
  claim if result is some((place, second_place)) {
    breaks.has(place.item)
      and second_breaks.has(second_place.item)
      and fit_together(old schedule, first, place, second, second_place)
  }

  claim result is not none or every place: Airing {
    every second_place: Airing {
      if breaks.has(place.item)
          and second_breaks.has(second_place.item)
          and place.span.end <= second_place.span.start {
        not fit_together(old schedule, first, place, second, second_place)
      }
    }
  }

  earliest = try earliest_place(schedule, first, breaks)
  proof earlier_is_no_worse(schedule, first, earliest, second)
  if complete_pair(edit schedule, first, earliest, second, second_breaks) is some(pair) {
    return pair
  }

  items = schedule.evening.running_order
  program = try items[earliest.item].program()
  elsewhere = breaks.filter(item => item > earliest.item and items[item].program() != program)
  next = try earliest_place(schedule, first, elsewhere)
  proof earlier_is_no_worse(old schedule, first, next, second)
  complete_pair(edit schedule, first, next, second, second_breaks)
}

// Pairs a place that `first` qualifies for with the earliest that it leaves for `second`.
fn complete_pair(
  edit schedule: Schedule,
  first: Size,
  place: Airing,
  second: Size,
  second_breaks: [Size],
) -> (Airing, Airing)? {
  proved require schedule.fits(first, place) and are_items(schedule, second_breaks)
  proved require are_waiting(schedule, first, second)
  claim never panics
  claim schedule.has_timing_of(old schedule) and schedule.airings == old schedule.airings
  claim if result is some((given, second_place)) {
    given == place
      and second_breaks.has(second_place.item)
      and fit_together(old schedule, first, place, second, second_place)
  }

  claim result is not none or every second_place: Airing {
    if second_breaks.has(second_place.item) {
      not fit_together(old schedule, first, place, second, second_place)
    }
  }

  schedule.add(first, place)
  earliest = earliest_place(schedule, second, second_breaks)
  schedule.remove(first)
  (place, try earliest)
}

spec fn are_waiting(schedule: Schedule, one: Size, other: Size) -> Bool {
  one != other
    and max(one, other) < schedule.airings.size
    and schedule.airings[one] is none
    and schedule.airings[other] is none
}

spec fn fit_together(
  schedule: Schedule,
  one: Int,
  place: Airing,
  other: Int,
  other_place: Airing,
) -> Bool {
  rules.fit_together(
    schedule.evening, schedule.slots, schedule.airings, one, place, other, other_place,
  )
}
