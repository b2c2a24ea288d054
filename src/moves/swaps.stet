// Seeks a swap for each commercial that has no free place. In a swap, one other commercial gives
// way, and both end up with places.
part shortcuts, proofs/skips

import ../clock { Span, hour_count }
import ../evening { Commercial }
import ../places { Airing }
import ../rules
import ../schedule { Schedule }
import ./choosing {
  are_all_choices, are_choices, are_items, choose_place, hardest_first, has_chosen,
}
import ./pairs { find_pair }
import ./proofs/counts { saves_one, savings_add_up }

// Tries to make room for each commercial that has no place, and returns true if it placed any.
pub fn swap_in(edit schedule: Schedule, homes: [Airing?], choices: [List<Size>]) -> Bool {
  spec late_item = (old schedule).late_item
  proved require homes.size == schedule.airings.size
  proved require are_all_choices(schedule.evening, schedule.slots, late_item, choices)
  claim never panics
  claim schedule.has_timing_of(old schedule)
  claim rules.only_moves_ahead(old schedule.airings, schedule.airings, late_item)
  claim result or (schedule.airings == old schedule.airings and is_settled(schedule))
  claim rules.moves_only_to_save(homes, old schedule.airings, schedule.airings)
  claim if result {
    rules.count_unplaced(schedule.airings) < rules.count_unplaced(old schedule.airings)
  }

  var has_swapped = false
  var stuck = List<Size>()  // Those that nothing could be done for, since the last change.
  waiting = hardest_first(schedule)
  for done, commercial in waiting {
    invariant every at in done..waiting.size { schedule.airings[waiting[at]] is none }
    invariant has_swapped or every at in 0..done { is_stuck(schedule, waiting[at]) }

    // A swap can free one that was stuck, which is why each empties the list.
    invariant are_stuck(schedule, stuck)

    spec before = schedule.airings
    if make_room(edit schedule, commercial, stuck, homes, choices) {
      proof savings_add_up(homes, old schedule.airings, before, schedule.airings)
      has_swapped = true
      stuck.clear()
    } else {
      stuck.push(commercial)
    }
  }

  has_swapped
}

// Tries to place a commercial by moving one other out of its way. If that works for none of them,
// it returns false and changes nothing. That has already happened to those that are `stuck`.
fn make_room(
  edit schedule: Schedule,
  commercial: Size,
  stuck: [Size],
  homes: [Airing?],
  choices: [List<Size>],
) -> Bool {
  spec late_item = (old schedule).late_item
  proved require homes.size == schedule.airings.size
  proved require are_all_choices(schedule.evening, schedule.slots, late_item, choices)
  proved require commercial < schedule.airings.size and schedule.airings[commercial] is none
  proved require are_stuck(schedule, stuck)
  claim never panics
  claim schedule.has_timing_of(old schedule)
  claim rules.only_moves_ahead(old schedule.airings, schedule.airings, late_item)
  claim every at in 0..schedule.airings.size {
    at == commercial or (schedule.airings[at] is none) == ((old schedule.airings)[at] is none)
  }

  claim if result {
    rules.count_moved(homes, old schedule.airings, schedule.airings) <= 1
      and rules.count_unplaced(schedule.airings) == rules.count_unplaced(old schedule.airings) - 1
  }

  claim result or (schedule.airings == old schedule.airings and is_stuck(schedule, commercial))

  // One only leaves its home if none that has left its own could make the room.
  claim every at, home in homes {
    if home is not none and (old schedule.airings)[at] == home and schedule.airings[at] != home {
      every other in 0..homes.size {
        (old schedule.airings)[other] == homes[other]
          or no_swap_with(old schedule, commercial, other)
      }
    }
  }

  // If there's a free place, it chooses just as it would have before the swaps.
  claim has_chosen(old schedule, commercial, schedule.airings)
    or rules.qualifies_nowhere(
      schedule.evening,
      schedule.slots,
      old schedule.airings,
      commercial,
      late_item,
    )

  // An earlier swap may have left a place free, and then nobody has to move.
  if choose_place(edit schedule, commercial, choices[commercial]) { return true }

  hopeful = hopeful_breaks(schedule, commercial, choices[commercial], stuck)
  if hopeful.is_empty() {
    prove every other in 0..homes.size { no_swap_with(schedule, commercial, other) } by {
      swap_is_worth_trying(schedule, other, commercial, hopeful)
    }

    return false
  }

  // Those that are moved anyway are asked first, since that disturbs nobody else.
  other = first_to_give_way(edit schedule, commercial, hopeful, homes, choices, is_home: false)
    else first_to_give_way(edit schedule, commercial, hopeful, homes, choices, is_home: true)
    else return false

  give_way(edit schedule, other, commercial, choices)
  proof saves_one(homes, old schedule.airings, schedule.airings, commercial, other)
  true
}

// Returns the first that could give way to the commercial, of those that are in their homes, or of
// those that aren't. It leaves the schedule as it was.
fn first_to_give_way(
  edit schedule: Schedule,
  commercial: Size,
  hopeful: [Size],
  homes: [Airing?],
  choices: [List<Size>],
  is_home: Bool,
) -> Size? {
  proved require are_all_choices(schedule.evening, schedule.slots, schedule.late_item, choices)
  proved require needs_swap(schedule, commercial) and has_every_swap(schedule, commercial, hopeful)
  proved require homes.size == schedule.airings.size
  claim never panics
  claim schedule.has_timing_of(old schedule) and schedule.airings == old schedule.airings
  claim if result is some(other) {
    other < homes.size
      and (schedule.airings[other] == homes[other]) == is_home
      and not no_swap_with(old schedule, commercial, other)
  } else {
    every at, home in homes {
      (schedule.airings[at] == home) != is_home or no_swap_with(old schedule, commercial, at)
    }
  }

  for other, home in homes {
    if (schedule.airings[other] == home) != is_home { continue }
    if can_give_way(edit schedule, other, commercial, hopeful, choices) { return other }
  }

  none
}

// The swap itself. The two choose among all their breaks, so no shortcut can affect their places.
fn give_way(edit schedule: Schedule, other: Size, commercial: Size, choices: [List<Size>]) {
  proved require are_all_choices(schedule.evening, schedule.slots, schedule.late_item, choices)
  proved require commercial < schedule.airings.size and schedule.airings[commercial] is none
  proved require not no_swap_with(schedule, commercial, other)
  claim never panics
  claim schedule.has_timing_of(old schedule)
  claim rules.only_moves_ahead(old schedule.airings, schedule.airings, schedule.late_item)
  claim (old schedule.airings)[other] is not none
    and schedule.airings[other] is not none
    and schedule.airings[commercial] is not none
  claim every at in 0..schedule.airings.size {
    at == other or at == commercial or schedule.airings[at] == (old schedule.airings)[at]
  }

  schedule.remove(other)
  pair = find_pair(edit schedule, commercial, choices[commercial], other, choices[other])
  (place, other_place) = pair else panic("the other can give way")
  schedule.add(commercial, place)
  schedule.add(other, other_place)
}

// The commercial has no place, and none is free for it.
spec fn needs_swap(schedule: Schedule, commercial: Size) -> Bool {
  commercial < schedule.airings.size
    and schedule.airings[commercial] is none
    and rules.qualifies_nowhere(
      schedule.evening, schedule.slots, schedule.airings, commercial, schedule.late_item,
    )
}

// Nothing more can be done for any commercial that has no place.
pub spec fn is_settled(schedule: Schedule) -> Bool {
  every commercial in 0..schedule.airings.size {
    schedule.airings[commercial] is not none or is_stuck(schedule, commercial)
  }
}

spec fn is_stuck(schedule: Schedule, commercial: Int) -> Bool {
  rules.qualifies_nowhere(
    schedule.evening, schedule.slots, schedule.airings, commercial, schedule.late_item,
  )
    and rules.no_swap_saves(
      schedule.evening, schedule.slots, schedule.airings, commercial, schedule.late_item,
    )
}

spec fn are_stuck(schedule: Schedule, commercials: [Size]) -> Bool {
  every commercial in commercials {
    commercial < schedule.airings.size
      and schedule.airings[commercial] is none
      and is_stuck(schedule, commercial)
  }
}

spec fn is_swap(
  schedule: Schedule,
  commercial: Int,
  place: Airing,
  other: Int,
  other_place: Airing,
) -> Bool {
  rules.is_swap(
    schedule.evening, schedule.slots, schedule.airings, schedule.late_item, commercial, place,
    other, other_place,
  )
}

// The commercial has no swap with this other one, in any breaks.
spec fn no_swap_with(schedule: Schedule, commercial: Int, other: Int) -> Bool {
  every place: Airing {
    every other_place: Airing { not is_swap(schedule, commercial, place, other, other_place) }
  }
}

// It has no swap that puts it into the break at `item`, with any other.
spec fn no_swap_into(schedule: Schedule, commercial: Int, item: Int) -> Bool {
  every other in 0..schedule.airings.size {
    every place: Airing {
      every other_place: Airing {
        if place.item == item { not is_swap(schedule, commercial, place, other, other_place) }
      }
    }
  }
}
