// The library's entry point: `recount` takes an evening and an overrun, and says what becomes of
// every item and every commercial.
import ./clock { Length, Span }
import ./evening { Evening }
import ./moves
import ./plan { Airing, Plan, is_booking_of }
import ./problem { Problem }
import ./rules
import ./schedule { Schedule }
import ./timeline
import ./totals { Stages, Total }

// The segment with this id runs longer than planned.
pub data Overrun { segment: Text, extra: Length }

// Why a commercial lost the place that it was booked in.
pub type Reason =
  | cut_by_join
  | misses_window
  | over_program_limit
  | over_hour_limit(hour: Size)
  | makes_room

pub type Outcome =
  | kept(Airing)  // It has its booked place in its break, which may have slid.
  | moved(Airing, Reason)
  | owed(Reason)

pub fn Outcome.airing(self) -> Airing? {
  claim (result is none) == (self is :owed(_))

  match self {
    :kept(airing) | :moved(airing, _) => airing
    :owed(_) => none
  }
}

pub data Recount {
  plan: Plan,               // The evening as it was booked.
  slots: List<Span>,        // When each item airs now. An item that's lost has an empty slot.
  outcomes: List<Outcome>,  // One for each commercial, in the same order.
  hours: Map<Size, Total>,
  programs: Map<Text, Total>,
}

pub spec fn Recount.airings(self) -> [Airing?] { @outcomes.map(each => each.airing()) }

pub fn recount(evening: Evening, overrun: Overrun) -> Recount fails Problem {
  spec items = evening.running_order
  spec late =
    items.find_where(item => item is :segment(segment) and segment.id == overrun.segment) else -1

  // The plan, which later claims compare with, is the evening that the station supplied.
  claim if succeeds {
    rules.runs_end_to_end(evening.start.seconds, items, result.plan.slots)
      and (every at, item in items { result.plan.slots[at].length() == item.length() })
      and result.plan.bookings.size == evening.commercials.size
      and every at, booking in result.plan.bookings {
        is_booking_of(evening, result.plan.slots, at, booking)
      }
  }

  // Joins never move, and nothing runs over them.
  claim if succeeds {
    rules.runs_end_to_end(evening.start.seconds, items, result.slots)
      and rules.joins_are_on_time(items, result.slots)
  }

  claim if succeeds {
    result.plan.slots.size == items.size and every at, slot in result.slots {
      timeline.is_retimed(items, result.plan.slots, late, overrun.extra.seconds, at, slot)
    }
  }

  // Each commercial has one outcome. If it isn't owed, it airs alone, in a break and in its window.
  claim if succeeds {
    rules.are_well_placed(evening, result.slots, result.airings())
  }

  claim if succeeds { rules.are_apart(result.airings()) }

  // It's called kept just if it has its booked place in its break, wherever the break now is.
  claim if succeeds {
    every at, each in result.outcomes {
      if each.airing() is some(airing) {
        (each is :kept(_)) == is_booking_of(evening, result.slots, at, airing)
      }
    }
  }

  // No hour and no program is over its limit.
  claim if succeeds { rules.keeps_hour_limits(evening, result.airings()) }
  claim if succeeds { rules.keeps_program_limits(evening, result.airings()) }

  // What has aired stays as it was, and nothing else is put in the past.
  claim if succeeds {
    result.plan.bookings.size == result.outcomes.size
      and every at, booking in result.plan.bookings {
        if booking.item < late {
          result.outcomes[at] == :kept(booking)
        } else {
          if result.outcomes[at].airing() is some(airing) { airing.item > late }
        }
      }
  }

  // Nothing is owed while there's a place for it.
  claim if succeeds {
    every at, each in result.outcomes {
      each is not :owed(_)
        or rules.qualifies_nowhere(evening, result.slots, result.airings(), at, late)
    }
  }

  // Nor while moving one other commercial would make a place for it.
  claim if succeeds {
    every at, each in result.outcomes {
      each is not :owed(_) or rules.no_swap_saves(evening, result.slots, result.airings(), at, late)
    }
  }

  plan = Plan(evening)
  late_item = evening.running_order.find_where(item => {
    item is :segment(segment) and segment.id == overrun.segment
  }) else fail Problem.unknown_segment(overrun.segment)

  slots = timeline.retime(evening.running_order, plan.slots, late_item, overrun.extra.seconds)

  var schedule = Schedule(evening, slots)
  reasons = keep_bookings(edit schedule, plan, late_item)
  moves.place_displaced(edit schedule, late_item)
  outcomes = List.filled_by(reasons.size, at => outcome(schedule, plan, at, reasons[at]))
  prove outcomes.map(each => each.airing()) == schedule.airings

  stages = Stages {
    booked: plan.bookings,
    slid: slid_bookings(plan, slots),
    placed: outcomes.filter_map(each => each.airing()),
  }

  whole = Span { start: evening.start.seconds, end: slots[slots.size - 1].end }
  hours = totals.by_hour(evening, stages, whole)
  Recount { plan, slots, outcomes, hours, programs: totals.by_program(evening, stages) }
}

// Places each commercial where its booking has slid to, and returns the reason for each one that
// can't stay there. They're taken in the order that they air, so it's the later ones that a limit
// displaces, and never one that has aired.
fn keep_bookings(edit schedule: Schedule, plan: Plan, late_item: Size) -> List<Reason?> {
  proved require plan.bookings.size == schedule.airings.size
  proved require every airing in schedule.airings { airing is none }
  claim schedule.has_timing_of(old schedule)
  claim if succeeds {
    result.size == schedule.airings.size and every at in 0..schedule.airings.size {
      is_where_booked(schedule, plan, at)
        and (schedule.airings[at] is not none or plan.bookings[at].item >= late_item)
    }
  }

  var reasons = List<Reason?>.filled(plan.bookings.size, none)
  commercials = List.filled_by(plan.bookings.size, at => at)
  in_air_order = commercials.sorted_by(at => plan.bookings[at].span.start)
  for done, commercial in in_air_order {
    invariant every at in in_air_order[..done] {
      schedule.airings[at] is not none or plan.bookings[at].item >= late_item
    }

    item = plan.bookings[commercial].item
    schedule.place(commercial, item, slid_start(plan, schedule.slots, commercial)) catch obstacle {
      if item < late_item {
        fail Problem.aired_in_breach(schedule.evening.commercials[commercial].id)
      }

      reasons[commercial] = match obstacle {
        :outside_break => :cut_by_join
        :outside_window => :misses_window
        :program_full => :over_program_limit
        :hour_full(hour) => :over_hour_limit(hour)
        :taken(_) => panic("bookings don't overlap")
      }
    }
  }

  reasons
}

// If the commercial is placed, it's in its booked break, and as far into it as it was booked.
spec fn is_where_booked(schedule: Schedule, plan: Plan, commercial: Size) -> Bool {
  airing = schedule.airings.get(commercial) else return true
  if airing is some(placed) {
    commercial < plan.bookings.size
      and placed.item == plan.bookings[commercial].item
      and placed.item < plan.slots.size
      and placed.span.start - schedule.slots[placed.item].start
        == plan.bookings[commercial].span.start - plan.slots[placed.item].start
  }
}

// When a commercial starts if it keeps its place in its break.
fn slid_start(plan: Plan, slots: [Span], commercial: Size) -> Int {
  booking = plan.bookings[commercial]
  booking.span.start + slots[booking.item].start - plan.slots[booking.item].start
}

// The bookings that still fit in their breaks, at the times that they've slid to.
fn slid_bookings(plan: Plan, slots: [Span]) -> List<Airing> {
  var slid = List<Airing>()
  for commercial, Airing { item, span } in plan.bookings {
    start = slid_start(plan, slots, commercial)
    end = start + span.length()
    if end <= slots[item].end { slid.push(Airing { item, span: Span { start, end } }) }
  }

  slid
}

// `reason` is why the commercial couldn't keep its booking, if it couldn't.
fn outcome(schedule: Schedule, plan: Plan, commercial: Size, reason: Reason?) -> Outcome {
  airing = schedule.airings[commercial]
    else return :owed(reason else panic("a swap leaves both commercials placed"))

  // A swap may have freed the booked place of one that was displaced.
  if airing.item == plan.bookings[commercial].item
      and airing.span.start == slid_start(plan, schedule.slots, commercial) {
    return :kept(airing)
  }

  :moved(airing, reason else :makes_room)
}
