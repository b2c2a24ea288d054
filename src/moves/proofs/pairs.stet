// Why the few places that a swap tries are enough.
part of pairs

// Two places that are each free don't get in each other's way.
spec fn leave_room(schedule: Schedule, one: Airing, other: Airing) -> Bool {
  items = schedule.evening.running_order
  not rules.clashes(one, other.item, other.span.start, other.span.end)
    and (every hour in 0..hour_count {
      rules.hour_total(schedule.airings, hour)
          + rules.share_of_hour(one.span.start, one.span.end, hour)
          + rules.share_of_hour(other.span.start, other.span.end, hour)
        <= rules.hour_limit(schedule.evening.limits, hour)
    })
    and (every program, limit in schedule.evening.limits.programs {
      if rules.is_in_program(items, one.item, program)
          and rules.is_in_program(items, other.item, program) {
        rules.program_total(items, schedule.airings, program)
            + one.span.length()
            + other.span.length()
          <= limit.seconds
      }
    })
}

proof fn together_means_leaving_room(
  schedule: Schedule,
  one: Size,
  place: Airing,
  other: Size,
  other_place: Airing,
) {
  require are_waiting(schedule, one, other)
  claim fit_together(schedule, one, place, other, other_place)
    == (schedule.fits(one, place)
      and schedule.fits(other, other_place)
      and leave_room(schedule, place, other_place))
}

proof fn either_airs_first(schedule: Schedule, one: Size, other: Size) {
  require are_waiting(schedule, one, other)
  claim every place: Airing {
    every other_place: Airing {
      if fit_together(schedule, one, place, other, other_place) {
        fit_together(schedule, other, other_place, one, place)
          and (place.span.end <= other_place.span.start or other_place.span.end <= place.span.start)
      }
    }
  } by {
    // Leaving room reads the same from either side.
    together_means_leaving_room(schedule, one, place, other, other_place)

    // With the two exchanged.
    together_means_leaving_room(schedule, other, other_place, one, place)
  }
}

// The one that airs first can take any earlier place, unless that moves it into the other's
// program.
proof fn earlier_is_no_worse(schedule: Schedule, first: Size, earlier: Airing, second: Size) {
  require are_waiting(schedule, first, second), schedule.fits(first, earlier)

  spec items = schedule.evening.running_order
  claim every place: Airing {
    every second_place: Airing {
      if fit_together(schedule, first, place, second, second_place)
          and earlier.span.start <= place.span.start
          and place.span.end <= second_place.span.start {
        fit_together(schedule, first, earlier, second, second_place)
          or (items[earlier.item].program() is some(program)
            and items[second_place.item].program() == program
            and items[place.item].program() != program)
      }
    }
  } by {
    // Both pairs come down to leaving room, and an earlier place has no more of the other's hours.
    together_means_leaving_room(schedule, first, place, second, second_place)

    // The same, with the first in its earlier place.
    together_means_leaving_room(schedule, first, earlier, second, second_place)
  }
}
