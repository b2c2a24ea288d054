// Finds new places for displaced commercials. The best packing would take too long to find, so this
// tries the free places, and then each single swap.
import ./evening { Commercial }
import ./schedule { Schedule }

// Places as many as it can of the commercials that have no place, in breaks after `late_item`. One
// that has a place may be given another, but never loses it.
pub fn place_displaced(edit schedule: Schedule, late_item: Size) {
  choices = List.filled_by(schedule.airings.size, at => breaks_in_window(schedule, at, late_item))

  // A swap can free a place that another commercial had been refused, so each one starts a new
  // round.
  var has_swapped = true
  while has_swapped {
    for commercial in hardest_first(schedule) {
      _ = place_earliest(edit schedule, commercial, choices[commercial])
    }

    has_swapped = false
    for commercial in hardest_first(schedule) {
      if make_room(edit schedule, commercial, choices, late_item) { has_swapped = true }
    }
  }
}

// The breaks still to come that have enough of their time in the commercial's window.
fn breaks_in_window(schedule: Schedule, commercial: Size, late_item: Size) -> List<Size> {
  Commercial { length, window, .. } = schedule.evening.commercials[commercial]
  var breaks = List<Size>()
  for item in late_item + 1..schedule.slots.size {
    slot = schedule.slots[item]
    shared = min(slot.end, window.to.seconds) - max(slot.start, window.from.seconds)
    if schedule.evening.running_order[item] is :ad_break(_) and shared >= length.seconds {
      breaks.push(item)
    }
  }

  breaks
}

// The commercials that have no place. Those whose windows close soonest have the fewest breaks to
// choose from, and long ones the fewest gaps, so they choose first.
fn hardest_first(schedule: Schedule) -> List<Size> {
  var waiting = List<Size>()
  for commercial, airing in schedule.airings {
    if airing is none { waiting.push(commercial) }
  }

  commercials = schedule.evening.commercials
  waiting.sorted_by(at => (commercials[at].window.to.seconds, -commercials[at].length.seconds))
}

// Returns false if the commercial qualifies in none of the breaks.
fn place_earliest(edit schedule: Schedule, commercial: Size, breaks: [Size]) -> Bool {
  for item in breaks {
    start = schedule.earliest_start(commercial, item) else continue
    schedule.place(commercial, item, start) catch _ { panic("nothing is in the way of that start") }
    return true
  }

  false
}

// Tries to place a commercial by moving one other out of its way. If that works for none of them,
// it returns false and changes nothing.
fn make_room(
  edit schedule: Schedule,
  commercial: Size,
  choices: [List<Size>],
  late_item: Size,
) -> Bool {
  // An earlier swap may have left a place free, and then nobody has to move.
  if place_earliest(edit schedule, commercial, choices[commercial]) { return true }

  for other in 0..schedule.airings.size {
    airing = schedule.airings[other] else continue
    if airing.item < late_item { continue }

    schedule.remove(other)
    if place_earliest(edit schedule, commercial, choices[commercial]) {
      if place_earliest(edit schedule, other, choices[other]) { return true }
      schedule.remove(commercial)
    }

    schedule.place(other, airing.item, airing.span.start) catch _ { panic("it was just there") }
  }

  false
}
