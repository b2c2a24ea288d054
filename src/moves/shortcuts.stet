// Narrows down the breaks in which a swap is sought. This is only for speed, and no swap is missed.
part of swaps

// The breaks in which a swap might place the commercial.
fn hopeful_breaks(
  schedule: Schedule,
  commercial: Size,
  breaks: [Size],
  stuck: [Size],
) -> List<Size> {
  proved require are_choices(
    schedule.evening, schedule.slots, commercial, schedule.late_item, breaks,
  )
  proved require commercial < schedule.airings.size and schedule.airings[commercial] is none
  proved require are_stuck(schedule, stuck)
  claim never panics
  claim has_every_swap(schedule, commercial, result)

  var hopeful = List<Size>()
  for done, item in breaks {
    invariant are_items(schedule, hopeful)
      and every each in hopeful { done == breaks.size or each < breaks[done] }
    invariant every at in 0..done {
      hopeful.has(breaks[at]) or no_swap_into(schedule, commercial, breaks[at])
    }

    if not is_hopeless(schedule, commercial, item, stuck) { hopeful.push(item) }
  }

  hopeful
}

// No swap can put the commercial in a break where a stuck one is as easy to place. That spares a
// sold-out log from trying every swap for each commercial that it owes.
fn is_hopeless(schedule: Schedule, commercial: Size, item: Size, stuck: [Size]) -> Bool {
  proved require commercial < schedule.airings.size and schedule.airings[commercial] is none
  proved require schedule.late_item < item < schedule.slots.size and are_stuck(schedule, stuck)
  claim never panics
  claim if result { no_swap_into(schedule, commercial, item) }

  // The latest to get stuck are the most like it, so the search starts with them.
  commercials = schedule.evening.commercials
  for _, earlier in reverse stuck {
    if is_as_easy(commercials[earlier], commercials[commercial], schedule.slots[item]) {
      proof harder_is_stuck_too(schedule, earlier, commercial, item)
      return true
    }
  }

  false
}

// Wherever `other` could start in this slot, so could `one`.
fn is_as_easy(one: Commercial, other: Commercial, slot: Span) -> Bool {
  one.length.seconds <= other.length.seconds
    and one.window.from.seconds <= max(other.window.from.seconds, slot.start)
    and one.window.to.seconds >= min(other.window.to.seconds, slot.end)
}

// Whether moving `other` would leave a place for the commercial. It leaves the schedule as it was.
fn can_give_way(
  edit schedule: Schedule,
  other: Size,
  commercial: Size,
  hopeful: [Size],
  choices: [List<Size>],
) -> Bool {
  proved require are_all_choices(schedule.evening, schedule.slots, schedule.late_item, choices)
  proved require needs_swap(schedule, commercial) and has_every_swap(schedule, commercial, hopeful)
  proved require other < schedule.airings.size
  claim never panics
  claim schedule.has_timing_of(old schedule) and schedule.airings == old schedule.airings
  claim result == not no_swap_with(old schedule, commercial, other)

  airing = schedule.airings[other] else return false
  if airing.item <= schedule.late_item { return false }

  proof swap_is_worth_trying(schedule, other, commercial, hopeful)
  worth_trying = hopeful.filter(item => gains_room(schedule, item, airing))
  if worth_trying.is_empty() { return false }

  schedule.remove(other)
  pair = find_pair(edit schedule, commercial, worth_trying, other, choices[other])
  schedule.add(other, airing)
  pair is not none
}

// Taking a commercial off the air only helps the breaks that share one of its hours or its program.
fn gains_room(schedule: Schedule, item: Size, removed: Airing) -> Bool {
  slot = schedule.slots[item]
  items = schedule.evening.running_order
  (slot.first_hour() < removed.span.end_hour() and removed.span.first_hour() < slot.end_hour())
    or (items[item].program() is some(program) and items[removed.item].program() == program)
}

// The breaks are still to come, and any swap that saves the commercial puts it in one of them.
spec fn has_every_swap(schedule: Schedule, commercial: Int, breaks: [Size]) -> Bool {
  are_items(schedule, breaks)
    and (every item in breaks { item > schedule.late_item })
    and every item in schedule.late_item + 1..schedule.slots.size {
      breaks.has(item) or no_swap_into(schedule, commercial, item)
    }
}
