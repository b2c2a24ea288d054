// Lets each displaced commercial choose among the places that are free.
import ../clock { Span }
import ../evening { Commercial, Evening }
import ../places { Airing }
import ../rules
import ../schedule { Schedule }

// Lets each commercial that has no place choose one of those that are free.
pub fn place_in_order(edit schedule: Schedule, choices: [List<Size>]) {
  spec late_item = (old schedule).late_item
  proved require are_all_choices(schedule.evening, schedule.slots, late_item, choices)
  claim never panics
  claim schedule.has_timing_of(old schedule)
  claim rules.only_moves_ahead(old schedule.airings, schedule.airings, late_item)
  claim rules.choose_in_turn(
    schedule.evening,
    schedule.slots,
    old schedule.airings,
    schedule.airings,
    late_item,
  )

  spec evening = schedule.evening
  spec before = schedule.airings
  waiting = hardest_first(schedule)
  for done, commercial in waiting {
    invariant every at in 0..before.size {
      schedule.airings[at] == before[at]
        or (before[at] is none
          and (done == waiting.size or rules.chooses_before(evening, at, waiting[done])))
    }

    invariant every turn in 0..done {
      rules.is_first_choice(
        evening,
        schedule.slots,
        rules.at_turn_of(evening, before, schedule.airings, waiting[turn]),
        waiting[turn],
        late_item,
        schedule.airings[waiting[turn]],
      )
    }

    spec so_far = schedule.airings
    _ = choose_place(edit schedule, commercial, choices[commercial])
    prove every turn in 0..done + 1 {
      rules.at_turn_of(evening, before, schedule.airings, waiting[turn])
        == rules.at_turn_of(evening, before, so_far, waiting[turn])
    }
  }
}

// The commercials that have no place. Those whose windows close soonest have the fewest breaks to
// choose from, and long ones the fewest gaps, so they choose first.
pub fn hardest_first(schedule: Schedule) -> List<Size> {
  claim every commercial in 0..schedule.airings.size {
    schedule.airings[commercial] is not none or result.has(commercial)
  }

  claim every commercial in result {
    commercial < schedule.airings.size and schedule.airings[commercial] is none
  }

  claim every later in 0..result.size {
    every earlier in 0..later {
      rules.chooses_before(schedule.evening, result[earlier], result[later])
    }
  }

  var waiting = List<Size>()
  for commercial, airing in schedule.airings {
    invariant is_ascending(waiting) and every at in waiting { at < commercial }

    if airing is none { waiting.push(commercial) }
  }

  commercials = schedule.evening.commercials
  waiting.sorted_by(at => (commercials[at].window.to.seconds, -commercials[at].length.seconds, at))
}

// Gives the commercial the earliest free place in a break without its advertiser, or else the
// earliest of all, since it's never owed while there's one. Returns false if there's none.
pub fn choose_place(edit schedule: Schedule, commercial: Size, breaks: [Size]) -> Bool {
  proved require are_choices(
    schedule.evening, schedule.slots, commercial, schedule.late_item, breaks,
  )
  proved require commercial < schedule.airings.size and schedule.airings[commercial] is none
  claim never panics
  claim schedule.has_timing_of(old schedule)
  claim result == (schedule.airings[commercial] is not none)
  claim has_chosen(old schedule, commercial, schedule.airings)

  earliest = earliest_place(schedule, commercial, breaks) else return false
  for done, item in breaks {
    invariant every at in 0..done {
      rules.meets_advertiser(schedule.evening, schedule.airings, commercial, breaks[at])
        or every start: Int { not schedule.allows(commercial, breaks[at], start) }
    }

    if item < earliest.item or schedule.has_advertiser_of(commercial, item) { continue }
    place = earliest_place(schedule, commercial, [item]) else continue
    schedule.add(commercial, place)
    return true
  }

  schedule.add(commercial, earliest)
  true
}

// The commercial has its first choice of the places that were free, and no other has moved.
pub spec fn has_chosen(before: Schedule, commercial: Size, after: [Airing?]) -> Bool {
  commercial < min(before.airings.size, after.size)
    and after == before.airings.with_item_at(commercial, after[commercial])
    and rules.is_first_choice(
      before.evening,
      before.slots,
      before.airings,
      commercial,
      before.late_item,
      after[commercial],
    )
}

pub fn earliest_place(schedule: Schedule, commercial: Size, breaks: [Size]) -> Airing? {
  proved require are_items(schedule, breaks)
  proved require commercial < schedule.airings.size
  claim never panics
  claim if result is some(first) { breaks.has(first.item) and schedule.fits(commercial, first) }
  claim every item in breaks {
    every start: Int {
      if schedule.allows(commercial, item, start) {
        result is some(first) and first.item <= item and first.span.start <= start
      }
    }
  }

  for item in breaks {
    start = schedule.earliest_start(commercial, item) else continue
    end = start + schedule.evening.commercials[commercial].length.seconds
    return Airing { item, span: Span { start, end } }
  }

  none
}

// The breaks still to come that have enough of their time in the commercial's window.
pub fn breaks_in_window(schedule: Schedule, commercial: Size) -> List<Size> {
  proved require commercial < schedule.airings.size and schedule.late_item < schedule.slots.size
  claim never panics
  claim are_choices(schedule.evening, schedule.slots, commercial, schedule.late_item, result)

  Commercial { length, window, .. } = schedule.evening.commercials[commercial]
  var breaks = List<Size>()
  for item in schedule.late_item + 1..schedule.slots.size {
    slot = schedule.slots[item]
    shared = min(slot.end, window.to.seconds) - max(slot.start, window.from.seconds)
    if schedule.evening.running_order[item] is :ad_break(_) and shared >= length.seconds {
      breaks.push(item)
    }
  }

  breaks
}

// All of the breaks are still to come, and they include each one that the commercial could be in.
pub spec fn are_choices(
  evening: Evening,
  slots: [Span],
  commercial: Int,
  late_item: Int,
  breaks: [Size],
) -> Bool {
  is_ascending(breaks)
    and (every item in breaks { late_item < item < slots.size })
    and every item in late_item + 1..slots.size {
      breaks.has(item) or every start: Int {
        every end: Int {
          not rules.is_well_placed(evening, slots, commercial, item, start, end)
        }
      }
    }
}

pub spec fn are_all_choices(
  evening: Evening,
  slots: [Span],
  late_item: Int,
  choices: [List<Size>],
) -> Bool {
  choices.size == evening.commercials.size
    and every at in 0..choices.size { are_choices(evening, slots, at, late_item, choices[at]) }
}

// They're positions in the running order, earliest first.
pub spec fn are_items(schedule: Schedule, breaks: [Size]) -> Bool {
  is_ascending(breaks) and every item in breaks { item < schedule.slots.size }
}

spec fn is_ascending(positions: [Size]) -> Bool {
  every later in 0..positions.size {
    every earlier in 0..later { positions[earlier] < positions[later] }
  }
}
