// Why the swaps that aren't tried wouldn't have worked.
part of swaps

// A place that a removal opens is in a break that `gains_room` picks.
proof fn removal_is_local(
  before: Schedule,
  removed: Size,
  airing: Airing,
  commercial: Size,
  place: Airing,
) {
  require removed < before.airings.size, before.airings[removed] == airing

  spec after = before.airings.with_item_at(removed, none)

  require rules.fits(before.evening, before.slots, after, commercial, place)
  require not before.allows(commercial, place.item, place.span.start)

  claim gains_room(before, place.item, airing)

  spec items = before.evening.running_order
  prove every hour in 0..hour_count {
    rules.hour_total(after, hour)
      == rules.hour_total(before.airings, hour)
        - rules.share_of_hour(airing.span.start, airing.span.end, hour)
  }

  prove every program: Text {
    rules.is_in_program(items, airing.item, program)
      or rules.program_total(items, after, program)
        == rules.program_total(items, before.airings, program)
  }
}

// A swap with `other` puts the commercial in a hopeful break that `gains_room` picks.
proof fn swap_is_worth_trying(schedule: Schedule, other: Size, commercial: Size, hopeful: [Size]) {
  require other < schedule.airings.size, needs_swap(schedule, commercial)
  require has_every_swap(schedule, commercial, hopeful)
  claim every place: Airing {
    every other_place: Airing {
      if is_swap(schedule, commercial, place, other, other_place) {
        hopeful.has(place.item)
          and schedule.airings[other] is some(airing)
          and gains_room(schedule, place.item, airing)
      }
    }
  } by {
    if schedule.airings[other] is some(airing) {
      removal_is_local(schedule, other, airing, commercial, place)
    }
  }
}

// Any swap that put `harder` into this break would have done for `stuck`, starting at the same
// second.
proof fn harder_is_stuck_too(schedule: Schedule, stuck: Size, harder: Size, item: Size) {
  spec commercials = schedule.evening.commercials

  require max(stuck, harder) < schedule.airings.size, item < schedule.slots.size
  require schedule.airings[stuck] is none, schedule.airings[harder] is none
  require is_as_easy(commercials[stuck], commercials[harder], schedule.slots[item])

  claim if is_stuck(schedule, stuck) { no_swap_into(schedule, harder, item) }

  prove every other in 0..schedule.airings.size {
    every place: Airing {
      every other_place: Airing {
        if place.item == item and is_swap(schedule, harder, place, other, other_place) {
          not is_stuck(schedule, stuck)
        }
      }
    }
  } by {
    end = place.span.start + commercials[stuck].length.seconds
    shorter = Airing { item, span: Span { ..place.span, end } }
    prove is_swap(schedule, stuck, shorter, other, other_place)
  }
}
