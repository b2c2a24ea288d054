// Finds new places for displaced commercials. The best packing would take too long to find, so this
// tries the free places, and then each single swap.
part proofs/counts, proofs/pairs

import ./clock { Span, hour_count }
import ./evening { Commercial, Evening }
import ./places { Airing }
import ./rules
import ./schedule { Schedule }

// Places as many as it can of the commercials that have no place, in breaks after the overrun. One
// that has a place may be given another, but never loses it. For the claims, it returns the airings
// as they were before any swap.
pub fn place_displaced(edit schedule: Schedule, homes: [Airing?]) -> ProofOnly<List<Airing?>> {
  spec late_item = (old schedule).late_item
  proved require late_item < schedule.slots.size and are_homes(schedule.evening, homes)
  proved require every at, home in homes {
    schedule.airings[at] is none or schedule.airings[at] == home
  }

  proved require every at, place in homes {
    if place is some(home) {
      home.item > late_item or (home.item < late_item and schedule.airings[at] == home)
    }
  }

  claim never panics
  claim schedule.has_timing_of(old schedule)
  claim only_moves_ahead(old schedule.airings, schedule.airings, late_item)
  claim is_settled(schedule)
  claim rules.choose_in_turn(
    schedule.evening,
    schedule.slots,
    old schedule.airings,
    result,
    late_item,
  )
  claim rules.moves_only_to_save(homes, result, schedule.airings)
  claim rules.cannot_go_back(schedule.evening, schedule.slots, homes, schedule.airings)
  claim terminates

  choices = List.filled_by(schedule.airings.size, at => breaks_in_window(schedule, at))
  place_in_order(edit schedule, choices)
  spec before_swaps = schedule.airings

  // A move can free a place that another commercial had been refused, so each one starts a new
  // round.
  loop {
    invariant only_moves_ahead(old schedule.airings, schedule.airings, late_item)
    invariant rules.moves_only_to_save(homes, before_swaps, schedule.airings)
    decreases (
      rules.count_unplaced(schedule.airings),
      rules.count_moved(homes, homes, schedule.airings),
    )

    spec before = schedule.airings
    if swap_in(edit schedule, homes, choices) {
      proof savings_add_up(homes, before_swaps, before, schedule.airings)
    } else if move_back(edit schedule, homes) {
      proof settling_is_no_loss(homes, before_swaps, before, schedule.airings)
      proof settling_is_no_loss(homes, homes, before, schedule.airings)
    } else {
      return proof_only(before_swaps)
    }

    spec moved = schedule.airings
    place_in_order(edit schedule, choices)
    proof settling_is_no_loss(homes, before_swaps, moved, schedule.airings)
    proof settling_is_no_loss(homes, homes, moved, schedule.airings)
  }
}

// Lets each commercial that has no place choose one of those that are free.
fn place_in_order(edit schedule: Schedule, choices: [List<Size>]) {
  spec late_item = (old schedule).late_item
  proved require are_all_choices(schedule.evening, schedule.slots, late_item, choices)
  claim never panics
  claim schedule.has_timing_of(old schedule)
  claim only_moves_ahead(old schedule.airings, schedule.airings, late_item)
  claim rules.choose_in_turn(
    schedule.evening,
    schedule.slots,
    old schedule.airings,
    schedule.airings,
    late_item,
  )

  spec evening = schedule.evening
  spec before = schedule.airings
  waiting = hardest_first(schedule)
  for done, commercial in waiting {
    invariant every at in 0..before.size {
      schedule.airings[at] == before[at]
        or (before[at] is none
          and (done == waiting.size or rules.chooses_before(evening, at, waiting[done])))
    }

    invariant every turn in 0..done {
      rules.is_first_choice(
        evening,
        schedule.slots,
        rules.at_turn_of(evening, before, schedule.airings, waiting[turn]),
        waiting[turn],
        late_item,
        schedule.airings[waiting[turn]],
      )
    }

    spec so_far = schedule.airings
    _ = choose_place(edit schedule, commercial, choices[commercial])
    prove every turn in 0..done + 1 {
      rules.at_turn_of(evening, before, schedule.airings, waiting[turn])
        == rules.at_turn_of(evening, before, so_far, waiting[turn])
    }
  }
}

// Tries to make room for each commercial that has no place, and returns true if it placed any.
fn swap_in(edit schedule: Schedule, homes: [Airing?], choices: [List<Size>]) -> Bool {
  spec late_item = (old schedule).late_item
  proved require homes.size == schedule.airings.size
  proved require are_all_choices(schedule.evening, schedule.slots, late_item, choices)
  claim never panics
  claim schedule.has_timing_of(old schedule)
  claim only_moves_ahead(old schedule.airings, schedule.airings, late_item)
  claim result or (schedule.airings == old schedule.airings and is_settled(schedule))
  claim rules.moves_only_to_save(homes, old schedule.airings, schedule.airings)
  claim if result {
    rules.count_unplaced(schedule.airings) < rules.count_unplaced(old schedule.airings)
  }

  var has_swapped = false
  var stuck = List<Size>()  // Those that nothing could be done for, since the last change.
  waiting = hardest_first(schedule)
  for done, commercial in waiting {
    invariant every at in done..waiting.size { schedule.airings[waiting[at]] is none }
    invariant has_swapped or every at in 0..done { is_stuck(schedule, waiting[at]) }

    // A swap can free one that was stuck, which is why each empties the list.
    invariant are_stuck(schedule, stuck)

    spec before = schedule.airings
    if make_room(edit schedule, commercial, stuck, homes, choices) {
      proof savings_add_up(homes, old schedule.airings, before, schedule.airings)
      has_swapped = true
      stuck.clear()
    } else {
      stuck.push(commercial)
    }
  }

  has_swapped
}

// A swap can let a commercial that was moved qualify in its home again. This puts each such
// one back, and returns true if there were any.
fn move_back(edit schedule: Schedule, homes: [Airing?]) -> Bool {
  proved require are_homes(schedule.evening, homes)
  proved require every at, place in homes {
    if place is some(home) and schedule.airings[at] is none { not schedule.fits(at, home) }
  }

  proved require every at, place in schedule.airings {
    if place is some(airing) and airing.item < schedule.late_item { place == homes[at] }
  }

  claim never panics
  claim schedule.has_timing_of(old schedule)
  claim result or schedule.airings == old schedule.airings
  claim every at in 0..homes.size {
    schedule.airings[at] == (old schedule.airings)[at]
      or (homes[at] is not none and schedule.airings[at] == homes[at])
  }

  claim every at in 0..homes.size {
    (schedule.airings[at] is none) == ((old schedule.airings)[at] is none)
  }

  claim if result {
    any at in 0..homes.size {
      rules.has_moved(homes, homes, old schedule.airings, at) and schedule.airings[at] == homes[at]
    }
  } else {
    rules.cannot_go_back(schedule.evening, schedule.slots, homes, schedule.airings)
  }

  var has_moved = false
  for commercial, place in homes {
    home = place else continue
    airing = schedule.airings[commercial] else continue
    if airing == home { continue }

    schedule.remove(commercial)
    is_free = schedule.obstacle(commercial, home.item, home.span.start) is none
    schedule.add(commercial, if is_free { home } else { airing })
    if is_free { has_moved = true }
  }

  has_moved
}

// Each is in the running order and as long as its commercial, which needn't qualify there.
spec fn are_homes(evening: Evening, homes: [Airing?]) -> Bool {
  homes.size == evening.commercials.size and every at, place in homes {
    if place is some(home) {
      home.item < evening.running_order.size
        and home.span.length() == evening.commercials[at].length.seconds
    }
  }
}

// Each commercial is where it was, or else it hadn't aired and is now in a break that's still to
// come.
pub spec fn only_moves_ahead(before: [Airing?], after: [Airing?], late_item: Int) -> Bool {
  before.size == after.size and every commercial in 0..before.size {
    after[commercial] == before[commercial]
      or (after[commercial] is some(to)
        and to.item > late_item
        and not (before[commercial] is some(from) and from.item < late_item))
  }
}

// Nothing more can be done for any commercial that has no place.
pub spec fn is_settled(schedule: Schedule) -> Bool {
  every commercial in 0..schedule.airings.size {
    schedule.airings[commercial] is not none or is_stuck(schedule, commercial)
  }
}

spec fn is_stuck(schedule: Schedule, commercial: Int) -> Bool {
  rules.qualifies_nowhere(
    schedule.evening, schedule.slots, schedule.airings, commercial, schedule.late_item,
  )
    and rules.no_swap_saves(
      schedule.evening, schedule.slots, schedule.airings, commercial, schedule.late_item,
    )
}

spec fn are_stuck(schedule: Schedule, commercials: [Size]) -> Bool {
  every commercial in commercials {
    commercial < schedule.airings.size
      and schedule.airings[commercial] is none
      and is_stuck(schedule, commercial)
  }
}

// All of the breaks are still to come, and they include each one that the commercial could be in.
spec fn are_choices(
  evening: Evening,
  slots: [Span],
  commercial: Int,
  late_item: Int,
  breaks: [Size],
) -> Bool {
  is_ascending(breaks)
    and (every item in breaks { late_item < item < slots.size })
    and every item in late_item + 1..slots.size {
      breaks.has(item) or every start: Int {
        every end: Int {
          not rules.is_well_placed(evening, slots, commercial, item, start, end)
        }
      }
    }
}

spec fn are_all_choices(
  evening: Evening,
  slots: [Span],
  late_item: Int,
  choices: [List<Size>],
) -> Bool {
  choices.size == evening.commercials.size
    and every at in 0..choices.size { are_choices(evening, slots, at, late_item, choices[at]) }
}

// They're positions in the running order, earliest first.
spec fn are_items(schedule: Schedule, breaks: [Size]) -> Bool {
  is_ascending(breaks) and every item in breaks { item < schedule.slots.size }
}

spec fn is_ascending(positions: [Size]) -> Bool {
  every later in 0..positions.size {
    every earlier in 0..later { positions[earlier] < positions[later] }
  }
}

// The breaks still to come that have enough of their time in the commercial's window.
fn breaks_in_window(schedule: Schedule, commercial: Size) -> List<Size> {
  proved require commercial < schedule.airings.size and schedule.late_item < schedule.slots.size
  claim never panics
  claim are_choices(schedule.evening, schedule.slots, commercial, schedule.late_item, result)

  Commercial { length, window, .. } = schedule.evening.commercials[commercial]
  var breaks = List<Size>()
  for item in schedule.late_item + 1..schedule.slots.size {
    slot = schedule.slots[item]
    shared = min(slot.end, window.to.seconds) - max(slot.start, window.from.seconds)
    if schedule.evening.running_order[item] is :ad_break(_) and shared >= length.seconds {
      breaks.push(item)
    }
  }

  breaks
}

// The commercials that have no place. Those whose windows close soonest have the fewest breaks to
// choose from, and long ones the fewest gaps, so they choose first.
fn hardest_first(schedule: Schedule) -> List<Size> {
  claim every commercial in 0..schedule.airings.size {
    schedule.airings[commercial] is not none or result.has(commercial)
  }

  claim every commercial in result {
    commercial < schedule.airings.size and schedule.airings[commercial] is none
  }

  claim every later in 0..result.size {
    every earlier in 0..later {
      rules.chooses_before(schedule.evening, result[earlier], result[later])
    }
  }

  var waiting = List<Size>()
  for commercial, airing in schedule.airings {
    invariant is_ascending(waiting) and every at in waiting { at < commercial }

    if airing is none { waiting.push(commercial) }
  }

  commercials = schedule.evening.commercials
  waiting.sorted_by(at => (commercials[at].window.to.seconds, -commercials[at].length.seconds, at))
}

// Gives the commercial the earliest free place in a break without its advertiser, or else the
// earliest of all, since it's never owed while there's one. Returns false if there's none.
fn choose_place(edit schedule: Schedule, commercial: Size, breaks: [Size]) -> Bool {
  proved require are_choices(
    schedule.evening, schedule.slots, commercial, schedule.late_item, breaks,
  )
  proved require commercial < schedule.airings.size and schedule.airings[commercial] is none
  claim never panics
  claim schedule.has_timing_of(old schedule)
  claim result == (schedule.airings[commercial] is not none)
  claim has_chosen(old schedule, commercial, schedule.airings)

  earliest = earliest_place(schedule, commercial, breaks) else return false
  for done, item in breaks {
    invariant schedule.has_timing_of(old schedule) and schedule.airings == old schedule.airings
    invariant every at in 0..done {
      rules.meets_advertiser(schedule.evening, schedule.airings, commercial, breaks[at])
        or every start: Int { not schedule.allows(commercial, breaks[at], start) }
    }

    if item < earliest.item or schedule.has_advertiser_of(commercial, item) { continue }
    if place_earliest(edit schedule, commercial, [item]) { return true }
  }

  schedule.add(commercial, earliest)
  true
}

// The commercial has its first choice of the places that were free, and no other has moved.
spec fn has_chosen(before: Schedule, commercial: Size, after: [Airing?]) -> Bool {
  commercial < min(before.airings.size, after.size)
    and after == before.airings.with_item_at(commercial, after[commercial])
    and rules.is_first_choice(
      before.evening,
      before.slots,
      before.airings,
      commercial,
      before.late_item,
      after[commercial],
    )
}

// Returns false if the commercial qualifies in none of the breaks.
fn place_earliest(edit schedule: Schedule, commercial: Size, breaks: [Size]) -> Bool {
  proved require are_items(schedule, breaks)
  proved require commercial < schedule.airings.size and schedule.airings[commercial] is none
  claim never panics
  claim schedule.has_timing_of(old schedule)
  claim if result {
    (old schedule.airings)[commercial] is none
      and schedule.airings[commercial] is some(airing)
      and breaks.has(airing.item)
      and schedule.airings == (old schedule.airings).with_item_at(commercial, airing)
  } else {
    schedule.airings == old schedule.airings and every item in breaks {
      every start: Int { not schedule.allows(commercial, item, start) }
    }
  }

  claim if result {
    schedule.airings[commercial] == earliest_place(old schedule, commercial, breaks)
  }

  schedule.add(commercial, earliest_place(schedule, commercial, breaks) else return false)
  true
}

fn earliest_place(schedule: Schedule, commercial: Size, breaks: [Size]) -> Airing? {
  proved require are_items(schedule, breaks)
  proved require commercial < schedule.airings.size
  claim never panics
  claim if result is some(first) { breaks.has(first.item) and schedule.fits(commercial, first) }
  claim every item in breaks {
    every start: Int {
      if schedule.allows(commercial, item, start) {
        result is some(first) and first.item <= item and first.span.start <= start
      }
    }
  }

  for item in breaks {
    start = schedule.earliest_start(commercial, item) else continue
    end = start + schedule.evening.commercials[commercial].length.seconds
    return Airing { item, span: Span { start, end } }
  }

  none
}

// Tries to place a commercial by moving one other out of its way. If that works for none of them,
// it returns false and changes nothing. That has already happened to those that are `stuck`.
fn make_room(
  edit schedule: Schedule,
  commercial: Size,
  stuck: [Size],
  homes: [Airing?],
  choices: [List<Size>],
) -> Bool {
  spec late_item = (old schedule).late_item
  proved require homes.size == schedule.airings.size
  proved require are_all_choices(schedule.evening, schedule.slots, late_item, choices)
  proved require commercial < schedule.airings.size and schedule.airings[commercial] is none
  proved require are_stuck(schedule, stuck)
  claim never panics
  claim schedule.has_timing_of(old schedule)
  claim only_moves_ahead(old schedule.airings, schedule.airings, late_item)
  claim every at in 0..schedule.airings.size {
    at == commercial or (schedule.airings[at] is none) == ((old schedule.airings)[at] is none)
  }

  claim if result {
    rules.count_moved(homes, old schedule.airings, schedule.airings) <= 1
      and rules.count_unplaced(schedule.airings) == rules.count_unplaced(old schedule.airings) - 1
  }

  claim result or (schedule.airings == old schedule.airings and is_stuck(schedule, commercial))

  // One only leaves its home if none that has left its own could make the room.
  claim every at, home in homes {
    if home is not none and (old schedule.airings)[at] == home and schedule.airings[at] != home {
      every other in 0..homes.size {
        (old schedule.airings)[other] == homes[other]
          or cannot_give_way(old schedule, other, commercial)
      }
    }
  }

  // If there's a free place, it chooses just as it would have before the swaps.
  claim has_chosen(old schedule, commercial, schedule.airings)
    or rules.qualifies_nowhere(
      schedule.evening,
      schedule.slots,
      old schedule.airings,
      commercial,
      late_item,
    )

  // An earlier swap may have left a place free, and then nobody has to move.
  if choose_place(edit schedule, commercial, choices[commercial]) { return true }

  hopeful = hopeful_breaks(schedule, commercial, choices[commercial], stuck)
  if hopeful.is_empty() {
    prove every other in 0..homes.size { cannot_give_way(schedule, other, commercial) } by {
      swap_is_worth_trying(schedule, other, commercial, hopeful)
    }

    return false
  }

  // Those that are moved anyway are asked first, since that disturbs nobody else.
  for other, home in homes {
    invariant schedule.has_timing_of(old schedule) and schedule.airings == old schedule.airings
    invariant every at in 0..other {
      schedule.airings[at] == homes[at] or cannot_give_way(old schedule, at, commercial)
    }

    if schedule.airings[other] == home { continue }
    if give_way(edit schedule, other, commercial, hopeful, choices) {
      proof saves_one(homes, old schedule.airings, schedule.airings, commercial, other)
      return true
    }
  }

  for other, home in homes {
    invariant schedule.has_timing_of(old schedule) and schedule.airings == old schedule.airings
    invariant every at in 0..other { cannot_give_way(old schedule, at, commercial) }

    if schedule.airings[other] != home { continue }
    if give_way(edit schedule, other, commercial, hopeful, choices) {
      proof saves_one(homes, old schedule.airings, schedule.airings, commercial, other)
      return true
    }
  }

  false
}

// The breaks in which a swap might place the commercial.
fn hopeful_breaks(
  schedule: Schedule,
  commercial: Size,
  breaks: [Size],
  stuck: [Size],
) -> List<Size> {
  proved require are_choices(
    schedule.evening, schedule.slots, commercial, schedule.late_item, breaks,
  )
  proved require commercial < schedule.airings.size and schedule.airings[commercial] is none
  proved require are_stuck(schedule, stuck)
  claim never panics
  claim has_every_swap(schedule, commercial, result)

  var hopeful = List<Size>()
  for done, item in breaks {
    invariant are_items(schedule, hopeful)
      and every each in hopeful { done == breaks.size or each < breaks[done] }
    invariant every at in 0..done {
      hopeful.has(breaks[at]) or has_no_swap_in(schedule, commercial, breaks[at])
    }

    if not is_hopeless(schedule, commercial, item, stuck) { hopeful.push(item) }
  }

  hopeful
}

// No swap can put the commercial in a break where a stuck one is as easy to place. That spares a
// sold-out log from trying every swap for each commercial that it owes.
fn is_hopeless(schedule: Schedule, commercial: Size, item: Size, stuck: [Size]) -> Bool {
  proved require commercial < schedule.airings.size and schedule.airings[commercial] is none
  proved require schedule.late_item < item < schedule.slots.size and are_stuck(schedule, stuck)
  claim never panics
  claim if result { has_no_swap_in(schedule, commercial, item) }

  // The latest to get stuck are the most like it, so the search starts with them.
  commercials = schedule.evening.commercials
  for _, earlier in reverse stuck {
    if is_as_easy(commercials[earlier], commercials[commercial], schedule.slots[item]) {
      prove every other in 0..schedule.airings.size {
        if schedule.airings[other] is some(airing) and airing.item > schedule.late_item {
          never_swap_in(schedule, commercial, item, other)
        }
      } by {
        harder_is_stuck_too(schedule, earlier, commercial, item, other)
      }

      return true
    }
  }

  false
}

// Wherever `other` could start in this slot, so could `one`.
fn is_as_easy(one: Commercial, other: Commercial, slot: Span) -> Bool {
  one.length.seconds <= other.length.seconds
    and one.window.from.seconds <= max(other.window.from.seconds, slot.start)
    and one.window.to.seconds >= min(other.window.to.seconds, slot.end)
}

// Any swap that saves the commercial puts it in one of these breaks.
spec fn has_every_swap(schedule: Schedule, commercial: Int, breaks: [Size]) -> Bool {
  are_items(schedule, breaks) and every item in schedule.late_item + 1..schedule.slots.size {
    breaks.has(item) or has_no_swap_in(schedule, commercial, item)
  }
}

// Moving one other commercial never leaves a place for this one in the break at `item`.
spec fn has_no_swap_in(schedule: Schedule, commercial: Int, item: Int) -> Bool {
  every other in 0..schedule.airings.size {
    if schedule.airings[other] is some(airing) and airing.item > schedule.late_item {
      never_swap_in(schedule, commercial, item, other)
    }
  }
}

spec fn never_swap_in(schedule: Schedule, commercial: Int, item: Int, other: Int) -> Bool {
  if not 0 <= other < schedule.airings.size { return true }

  without = schedule.airings.with_item_at(other, none)
  every place: Airing {
    every other_place: Airing {
      if place.item == item and other_place.item > schedule.late_item {
        not rules.fit_together(
          schedule.evening, schedule.slots, without, commercial, place, other, other_place,
        )
      }
    }
  }
}

// Moves `other` so that the commercial has a place, or else returns false and changes nothing.
fn give_way(
  edit schedule: Schedule,
  other: Size,
  commercial: Size,
  hopeful: [Size],
  choices: [List<Size>],
) -> Bool {
  spec late_item = (old schedule).late_item
  proved require are_all_choices(schedule.evening, schedule.slots, late_item, choices)
  proved require max(other, commercial) < schedule.airings.size
    and schedule.airings[commercial] is none
  proved require rules.qualifies_nowhere(
    schedule.evening, schedule.slots, schedule.airings, commercial, late_item,
  )
  proved require has_every_swap(schedule, commercial, hopeful)
  claim never panics
  claim schedule.has_timing_of(old schedule)
  claim only_moves_ahead(old schedule.airings, schedule.airings, late_item)
  claim if result {
    (old schedule.airings)[other] is not none
      and schedule.airings[other] is not none
      and schedule.airings[commercial] is not none
      and every at in 0..schedule.airings.size {
        at == other or at == commercial or schedule.airings[at] == (old schedule.airings)[at]
      }
  } else {
    schedule.airings == old schedule.airings and cannot_give_way(old schedule, other, commercial)
  }

  airing = schedule.airings[other] else return false
  if airing.item < schedule.late_item { return false }

  proof swap_is_worth_trying(schedule, other, commercial, hopeful)
  worth_trying = hopeful.filter(item => gains_room(schedule, item, airing))
  if worth_trying.is_empty() { return false }

  schedule.remove(other)
  prove if never_fit_together(schedule, commercial, worth_trying, other, choices[other]) {
    cannot_give_way(old schedule, other, commercial)
  }

  if can_place_both(edit schedule, commercial, worth_trying, other, choices[other]) {
    // They choose among all the breaks, so that their places don't depend on which are stuck.
    freed = choices[commercial].filter(item => gains_room(schedule, item, airing))
    prove every place: Airing {
      if place.item > late_item and schedule.fits(commercial, place) { freed.has(place.item) }
    } by {
      removal_is_local(old schedule, other, airing, commercial, place)
      prove choices[commercial].has(place.item)
      prove gains_room(schedule, place.item, airing)
    }

    if place_both(edit schedule, commercial, freed, other, choices[other]) { return true }
  }

  schedule.add(other, airing)
  false
}

// Moving `other` never leaves a place for the commercial.
spec fn cannot_give_way(schedule: Schedule, other: Int, commercial: Int) -> Bool {
  if 0 <= other < schedule.airings.size
      and schedule.airings[other] is some(airing)
      and airing.item > schedule.late_item {
    without = schedule.airings.with_item_at(other, none)
    rules.never_both(
      schedule.evening, schedule.slots, without, commercial, other, schedule.late_item,
    )
  }
}

// Taking a commercial off the air only helps the breaks that share one of its hours or its program.
fn gains_room(schedule: Schedule, item: Size, removed: Airing) -> Bool {
  slot = schedule.slots[item]
  items = schedule.evening.running_order
  (slot.first_hour() < removed.span.end_hour() and removed.span.first_hour() < slot.end_hour())
    or (items[item].program() is some(program) and items[removed.item].program() == program)
}

spec fn are_waiting(schedule: Schedule, one: Size, other: Size) -> Bool {
  one != other
    and max(one, other) < schedule.airings.size
    and schedule.airings[one] is none
    and schedule.airings[other] is none
}

spec fn fit_together(
  schedule: Schedule,
  one: Int,
  place: Airing,
  other: Int,
  other_place: Airing,
) -> Bool {
  rules.fit_together(
    schedule.evening, schedule.slots, schedule.airings, one, place, other, other_place,
  )
}

// Two commercials that had no place are now in their breaks, and nothing else has changed.
spec fn places_two(
  before: [Airing?],
  after: [Airing?],
  one: Size,
  breaks: [Size],
  other: Size,
  other_breaks: [Size],
) -> Bool {
  after.size == before.size
    and one < before.size
    and other < before.size
    and before[one] is none
    and before[other] is none
    and (after[one] is some(airing) and breaks.has(airing.item))
    and (after[other] is some(second) and other_breaks.has(second.item))
    and every at in 0..before.size { at == one or at == other or after[at] == before[at] }
}

spec fn never_fit_together(
  schedule: Schedule,
  one: Size,
  breaks: [Size],
  other: Size,
  other_breaks: [Size],
) -> Bool {
  every place: Airing {
    every other_place: Airing {
      if breaks.has(place.item) and other_breaks.has(other_place.item) {
        not fit_together(schedule, one, place, other, other_place)
      }
    }
  }
}

// Whether there's a way to place two commercials in their breaks. It leaves the schedule as it was.
fn can_place_both(
  edit schedule: Schedule,
  one: Size,
  breaks: [Size],
  other: Size,
  other_breaks: [Size],
) -> Bool {
  proved require are_items(schedule, breaks) and are_items(schedule, other_breaks)
  proved require are_waiting(schedule, one, other)
  claim never panics
  claim schedule.has_timing_of(old schedule) and schedule.airings == old schedule.airings
  claim result or never_fit_together(old schedule, one, breaks, other, other_breaks)

  if not place_both(edit schedule, one, breaks, other, other_breaks) { return false }
  schedule.remove(one)
  schedule.remove(other)
  true
}

// Places two commercials in their breaks if there's any way to, whichever of them has to air first.
// Otherwise it returns false and changes nothing.
fn place_both(
  edit schedule: Schedule,
  one: Size,
  breaks: [Size],
  other: Size,
  other_breaks: [Size],
) -> Bool {
  proved require are_items(schedule, breaks) and are_items(schedule, other_breaks)
  proved require are_waiting(schedule, one, other)
  claim never panics
  claim schedule.has_timing_of(old schedule)
  claim if result {
    places_two(old schedule.airings, schedule.airings, one, breaks, other, other_breaks)
  } else {
    schedule.airings == old schedule.airings
  }

  claim result or never_fit_together(old schedule, one, breaks, other, other_breaks)

  if earliest_place(schedule, one, breaks) is none { return false }

  proof either_airs_first(schedule, one, other)
  place_in_turn(edit schedule, one, breaks, other, other_breaks)
    or place_in_turn(edit schedule, other, other_breaks, one, breaks)
}

// Places two commercials, and always succeeds if `first` can air before `second`. Starting earlier
// can only hurt `second` by using up its program's limit, so there are just two places to try: the
// earliest of all, and the earliest in any other program.
fn place_in_turn(
  edit schedule: Schedule,
  first: Size,
  breaks: [Size],
  second: Size,
  second_breaks: [Size],
) -> Bool {
  proved require are_items(schedule, breaks) and are_items(schedule, second_breaks)
  proved require are_waiting(schedule, first, second)
  claim never panics
  claim schedule.has_timing_of(old schedule)
  claim if result {
    places_two(old schedule.airings, schedule.airings, first, breaks, second, second_breaks)
  } else {
    schedule.airings == old schedule.airings
  }

  claim result or every place: Airing {
    every second_place: Airing {
      if breaks.has(place.item)
          and second_breaks.has(second_place.item)
          and place.span.end <= second_place.span.start {
        not fit_together(old schedule, first, place, second, second_place)
      }
    }
  }

  earliest = earliest_place(schedule, first, breaks) else return false
  proof earlier_is_no_worse(schedule, first, earliest, second)
  if place_pair(edit schedule, first, earliest, second, second_breaks) { return true }

  items = schedule.evening.running_order
  program = items[earliest.item].program() else return false
  elsewhere = breaks.filter(item => item > earliest.item and items[item].program() != program)
  next = earliest_place(schedule, first, elsewhere) else return false
  proof earlier_is_no_worse(old schedule, first, next, second)
  place_pair(edit schedule, first, next, second, second_breaks)
}

// Gives `first` a place that it qualifies for, unless that leaves none for `second`.
fn place_pair(
  edit schedule: Schedule,
  first: Size,
  place: Airing,
  second: Size,
  second_breaks: [Size],
) -> Bool {
  proved require schedule.fits(first, place) and are_items(schedule, second_breaks)
  proved require are_waiting(schedule, first, second)
  claim never panics
  claim schedule.has_timing_of(old schedule)
  claim if result {
    places_two(old schedule.airings, schedule.airings, first, [place.item], second, second_breaks)
  } else {
    schedule.airings == old schedule.airings
  }

  claim result or every second_place: Airing {
    if second_breaks.has(second_place.item) {
      not fit_together(old schedule, first, place, second, second_place)
    }
  }

  schedule.add(first, place)
  if place_earliest(edit schedule, second, second_breaks) { return true }
  schedule.remove(first)
  false
}
