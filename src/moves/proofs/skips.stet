// Why the swaps that aren't tried wouldn't have worked.
part of swaps

// A place that a removal opens is in a break that `gains_room` picks.
proof fn removal_is_local(
  before: Schedule,
  removed: Size,
  airing: Airing,
  commercial: Size,
  place: Airing,
) {
  require removed < before.airings.size, before.airings[removed] == airing

  spec after = before.airings.with_item_at(removed, none)

  require rules.fits(before.evening, before.slots, after, commercial, place)
  require not before.allows(commercial, place.item, place.span.start)

  claim gains_room(before, place.item, airing)

  spec items = before.evening.running_order
  prove every hour in 0..hour_count {
    rules.hour_total(after, hour)
      == rules.hour_total(before.airings, hour)
        - rules.share_of_hour(airing.span.start, airing.span.end, hour)
  }

  prove every program: Text {
    rules.is_in_program(items, airing.item, program)
      or rules.program_total(items, after, program)
        == rules.program_total(items, before.airings, program)
  }
}

// A swap with `other` puts the commercial in a hopeful break that `gains_room` picks.
proof fn swap_is_worth_trying(schedule: Schedule, other: Size, commercial: Size, hopeful: [Size]) {
  spec evening = schedule.evening
  spec slots = schedule.slots
  spec late_item = schedule.late_item

  require other < schedule.airings.size, has_every_swap(schedule, commercial, hopeful)
  require rules.qualifies_nowhere(evening, slots, schedule.airings, commercial, late_item)

  spec without = schedule.airings.with_item_at(other, none)
  claim every place: Airing {
    every other_place: Airing {
      if schedule.airings[other] is some(airing)
          and min(airing.item, min(place.item, other_place.item)) > late_item
          and rules.fit_together(evening, slots, without, commercial, place, other, other_place) {
        hopeful.has(place.item) and gains_room(schedule, place.item, airing)
      }
    }
  } by {
    if schedule.airings[other] is some(airing) {
      removal_is_local(schedule, other, airing, commercial, place)
    }
  }
}

// Any swap with `other` that put `harder` in this break would have done for `stuck`, starting at
// the same second.
proof fn harder_is_stuck_too(
  schedule: Schedule,
  stuck: Size,
  harder: Size,
  item: Size,
  other: Size,
) {
  spec evening = schedule.evening
  spec slots = schedule.slots

  require max(stuck, max(harder, other)) < schedule.airings.size
  require schedule.airings[stuck] is none, schedule.airings[harder] is none
  require schedule.late_item < item < slots.size
  require is_as_easy(evening.commercials[stuck], evening.commercials[harder], slots[item])

  spec without = schedule.airings.with_item_at(other, none)
  claim if rules.never_both(evening, slots, without, stuck, other, schedule.late_item) {
    never_swap_in(schedule, harder, item, other)
  }

  prove every place: Airing {
    every other_place: Airing {
      if place.item == item
          and other_place.item > schedule.late_item
          and rules.fit_together(evening, slots, without, harder, place, other, other_place) {
        not rules.never_both(evening, slots, without, stuck, other, schedule.late_item)
      }
    }
  } by {
    end = place.span.start + evening.commercials[stuck].length.seconds
    shorter = Airing { item, span: Span { ..place.span, end } }
    prove rules.fit_together(evening, slots, without, stuck, shorter, other, other_place)
  }
}
