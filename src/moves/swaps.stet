// Seeks a swap for each commercial that has no free place. In a swap, one other commercial gives
// way, and both end up with places.
part proofs/skips

import ../clock { Span, hour_count }
import ../evening { Commercial }
import ../places { Airing }
import ../rules
import ../schedule { Schedule }
import ./choosing {
  are_all_choices, are_choices, are_items, choose_place, hardest_first, has_chosen,
}
import ./pairs { can_place_both, never_fit_together, place_both }
import ./proofs/counts { saves_one, savings_add_up }

// Tries to make room for each commercial that has no place, and returns true if it placed any.
pub fn swap_in(edit schedule: Schedule, homes: [Airing?], choices: [List<Size>]) -> Bool {
  spec late_item = (old schedule).late_item
  proved require homes.size == schedule.airings.size
  proved require are_all_choices(schedule.evening, schedule.slots, late_item, choices)
  claim never panics
  claim schedule.has_timing_of(old schedule)
  claim rules.only_moves_ahead(old schedule.airings, schedule.airings, late_item)
  claim result or (schedule.airings == old schedule.airings and is_settled(schedule))
  claim rules.moves_only_to_save(homes, old schedule.airings, schedule.airings)
  claim if result {
    rules.count_unplaced(schedule.airings) < rules.count_unplaced(old schedule.airings)
  }

  var has_swapped = false
  var stuck = List<Size>()  // Those that nothing could be done for, since the last change.
  waiting = hardest_first(schedule)
  for done, commercial in waiting {
    invariant every at in done..waiting.size { schedule.airings[waiting[at]] is none }
    invariant has_swapped or every at in 0..done { is_stuck(schedule, waiting[at]) }

    // A swap can free one that was stuck, which is why each empties the list.
    invariant are_stuck(schedule, stuck)

    spec before = schedule.airings
    if make_room(edit schedule, commercial, stuck, homes, choices) {
      proof savings_add_up(homes, old schedule.airings, before, schedule.airings)
      has_swapped = true
      stuck.clear()
    } else {
      stuck.push(commercial)
    }
  }

  has_swapped
}

// Tries to place a commercial by moving one other out of its way. If that works for none of them,
// it returns false and changes nothing. That has already happened to those that are `stuck`.
fn make_room(
  edit schedule: Schedule,
  commercial: Size,
  stuck: [Size],
  homes: [Airing?],
  choices: [List<Size>],
) -> Bool {
  spec late_item = (old schedule).late_item
  proved require homes.size == schedule.airings.size
  proved require are_all_choices(schedule.evening, schedule.slots, late_item, choices)
  proved require commercial < schedule.airings.size and schedule.airings[commercial] is none
  proved require are_stuck(schedule, stuck)
  claim never panics
  claim schedule.has_timing_of(old schedule)
  claim rules.only_moves_ahead(old schedule.airings, schedule.airings, late_item)
  claim every at in 0..schedule.airings.size {
    at == commercial or (schedule.airings[at] is none) == ((old schedule.airings)[at] is none)
  }

  claim if result {
    rules.count_moved(homes, old schedule.airings, schedule.airings) <= 1
      and rules.count_unplaced(schedule.airings) == rules.count_unplaced(old schedule.airings) - 1
  }

  claim result or (schedule.airings == old schedule.airings and is_stuck(schedule, commercial))

  // One only leaves its home if none that has left its own could make the room.
  claim every at, home in homes {
    if home is not none and (old schedule.airings)[at] == home and schedule.airings[at] != home {
      every other in 0..homes.size {
        (old schedule.airings)[other] == homes[other]
          or cannot_give_way(old schedule, other, commercial)
      }
    }
  }

  // If there's a free place, it chooses just as it would have before the swaps.
  claim has_chosen(old schedule, commercial, schedule.airings)
    or rules.qualifies_nowhere(
      schedule.evening,
      schedule.slots,
      old schedule.airings,
      commercial,
      late_item,
    )

  // An earlier swap may have left a place free, and then nobody has to move.
  if choose_place(edit schedule, commercial, choices[commercial]) { return true }

  hopeful = hopeful_breaks(schedule, commercial, choices[commercial], stuck)
  if hopeful.is_empty() {
    prove every other in 0..homes.size { cannot_give_way(schedule, other, commercial) } by {
      swap_is_worth_trying(schedule, other, commercial, hopeful)
    }

    return false
  }

  // Those that are moved anyway are asked first, since that disturbs nobody else.
  for other, home in homes {
    invariant schedule.has_timing_of(old schedule) and schedule.airings == old schedule.airings
    invariant every at in 0..other {
      schedule.airings[at] == homes[at] or cannot_give_way(old schedule, at, commercial)
    }

    if schedule.airings[other] == home { continue }
    if give_way(edit schedule, other, commercial, hopeful, choices) {
      proof saves_one(homes, old schedule.airings, schedule.airings, commercial, other)
      return true
    }
  }

  for other, home in homes {
    invariant schedule.has_timing_of(old schedule) and schedule.airings == old schedule.airings
    invariant every at in 0..other { cannot_give_way(old schedule, at, commercial) }

    if schedule.airings[other] != home { continue }
    if give_way(edit schedule, other, commercial, hopeful, choices) {
      proof saves_one(homes, old schedule.airings, schedule.airings, commercial, other)
      return true
    }
  }

  false
}

// Moves `other` so that the commercial has a place, or else returns false and changes nothing.
fn give_way(
  edit schedule: Schedule,
  other: Size,
  commercial: Size,
  hopeful: [Size],
  choices: [List<Size>],
) -> Bool {
  spec late_item = (old schedule).late_item
  proved require are_all_choices(schedule.evening, schedule.slots, late_item, choices)
  proved require max(other, commercial) < schedule.airings.size
    and schedule.airings[commercial] is none
  proved require rules.qualifies_nowhere(
    schedule.evening, schedule.slots, schedule.airings, commercial, late_item,
  )
  proved require has_every_swap(schedule, commercial, hopeful)
  claim never panics
  claim schedule.has_timing_of(old schedule)
  claim rules.only_moves_ahead(old schedule.airings, schedule.airings, late_item)
  claim if result {
    (old schedule.airings)[other] is not none
      and schedule.airings[other] is not none
      and schedule.airings[commercial] is not none
      and every at in 0..schedule.airings.size {
        at == other or at == commercial or schedule.airings[at] == (old schedule.airings)[at]
      }
  } else {
    schedule.airings == old schedule.airings and cannot_give_way(old schedule, other, commercial)
  }

  airing = schedule.airings[other] else return false
  if airing.item < schedule.late_item { return false }

  proof swap_is_worth_trying(schedule, other, commercial, hopeful)
  worth_trying = hopeful.filter(item => gains_room(schedule, item, airing))
  if worth_trying.is_empty() { return false }

  schedule.remove(other)
  prove if never_fit_together(schedule, commercial, worth_trying, other, choices[other]) {
    cannot_give_way(old schedule, other, commercial)
  }

  if can_place_both(edit schedule, commercial, worth_trying, other, choices[other]) {
    // They choose among all the breaks, so that their places don't depend on which are stuck.
    freed = choices[commercial].filter(item => gains_room(schedule, item, airing))
    prove every place: Airing {
      if place.item > late_item and schedule.fits(commercial, place) { freed.has(place.item) }
    } by {
      removal_is_local(old schedule, other, airing, commercial, place)
      prove choices[commercial].has(place.item)
      prove gains_room(schedule, place.item, airing)
    }

    if place_both(edit schedule, commercial, freed, other, choices[other]) { return true }
  }

  schedule.add(other, airing)
  false
}

// The breaks in which a swap might place the commercial.
fn hopeful_breaks(
  schedule: Schedule,
  commercial: Size,
  breaks: [Size],
  stuck: [Size],
) -> List<Size> {
  proved require are_choices(
    schedule.evening, schedule.slots, commercial, schedule.late_item, breaks,
  )
  proved require commercial < schedule.airings.size and schedule.airings[commercial] is none
  proved require are_stuck(schedule, stuck)
  claim never panics
  claim has_every_swap(schedule, commercial, result)

  var hopeful = List<Size>()
  for done, item in breaks {
    invariant are_items(schedule, hopeful)
      and every each in hopeful { done == breaks.size or each < breaks[done] }
    invariant every at in 0..done {
      hopeful.has(breaks[at]) or has_no_swap_in(schedule, commercial, breaks[at])
    }

    if not is_hopeless(schedule, commercial, item, stuck) { hopeful.push(item) }
  }

  hopeful
}

// No swap can put the commercial in a break where a stuck one is as easy to place. That spares a
// sold-out log from trying every swap for each commercial that it owes.
fn is_hopeless(schedule: Schedule, commercial: Size, item: Size, stuck: [Size]) -> Bool {
  proved require commercial < schedule.airings.size and schedule.airings[commercial] is none
  proved require schedule.late_item < item < schedule.slots.size and are_stuck(schedule, stuck)
  claim never panics
  claim if result { has_no_swap_in(schedule, commercial, item) }

  // The latest to get stuck are the most like it, so the search starts with them.
  commercials = schedule.evening.commercials
  for _, earlier in reverse stuck {
    if is_as_easy(commercials[earlier], commercials[commercial], schedule.slots[item]) {
      prove every other in 0..schedule.airings.size {
        if schedule.airings[other] is some(airing) and airing.item > schedule.late_item {
          never_swap_in(schedule, commercial, item, other)
        }
      } by {
        harder_is_stuck_too(schedule, earlier, commercial, item, other)
      }

      return true
    }
  }

  false
}

// Wherever `other` could start in this slot, so could `one`.
fn is_as_easy(one: Commercial, other: Commercial, slot: Span) -> Bool {
  one.length.seconds <= other.length.seconds
    and one.window.from.seconds <= max(other.window.from.seconds, slot.start)
    and one.window.to.seconds >= min(other.window.to.seconds, slot.end)
}

// Taking a commercial off the air only helps the breaks that share one of its hours or its program.
fn gains_room(schedule: Schedule, item: Size, removed: Airing) -> Bool {
  slot = schedule.slots[item]
  items = schedule.evening.running_order
  (slot.first_hour() < removed.span.end_hour() and removed.span.first_hour() < slot.end_hour())
    or (items[item].program() is some(program) and items[removed.item].program() == program)
}

// Nothing more can be done for any commercial that has no place.
pub spec fn is_settled(schedule: Schedule) -> Bool {
  every commercial in 0..schedule.airings.size {
    schedule.airings[commercial] is not none or is_stuck(schedule, commercial)
  }
}

spec fn is_stuck(schedule: Schedule, commercial: Int) -> Bool {
  rules.qualifies_nowhere(
    schedule.evening, schedule.slots, schedule.airings, commercial, schedule.late_item,
  )
    and rules.no_swap_saves(
      schedule.evening, schedule.slots, schedule.airings, commercial, schedule.late_item,
    )
}

spec fn are_stuck(schedule: Schedule, commercials: [Size]) -> Bool {
  every commercial in commercials {
    commercial < schedule.airings.size
      and schedule.airings[commercial] is none
      and is_stuck(schedule, commercial)
  }
}

// Moving `other` never leaves a place for the commercial.
spec fn cannot_give_way(schedule: Schedule, other: Int, commercial: Int) -> Bool {
  if 0 <= other < schedule.airings.size
      and schedule.airings[other] is some(airing)
      and airing.item > schedule.late_item {
    without = schedule.airings.with_item_at(other, none)
    rules.never_both(
      schedule.evening, schedule.slots, without, commercial, other, schedule.late_item,
    )
  }
}

// Any swap that saves the commercial puts it in one of these breaks.
spec fn has_every_swap(schedule: Schedule, commercial: Int, breaks: [Size]) -> Bool {
  are_items(schedule, breaks) and every item in schedule.late_item + 1..schedule.slots.size {
    breaks.has(item) or has_no_swap_in(schedule, commercial, item)
  }
}

// Moving one other commercial never leaves a place for this one in the break at `item`.
spec fn has_no_swap_in(schedule: Schedule, commercial: Int, item: Int) -> Bool {
  every other in 0..schedule.airings.size {
    if schedule.airings[other] is some(airing) and airing.item > schedule.late_item {
      never_swap_in(schedule, commercial, item, other)
    }
  }
}

spec fn never_swap_in(schedule: Schedule, commercial: Int, item: Int, other: Int) -> Bool {
  if not 0 <= other < schedule.airings.size { return true }

  without = schedule.airings.with_item_at(other, none)
  every place: Airing {
    every other_place: Airing {
      if place.item == item and other_place.item > schedule.late_item {
        not rules.fit_together(
          schedule.evening, schedule.slots, without, commercial, place, other, other_place,
        )
      }
    }
  }
}
