// The library's entry point: `recount` takes an evening and an overrun, and says what becomes of
// every item and every commercial.
import ./clock { Length, Span }
import ./evening { Evening }
import ./moves
import ./plan { Airing, Plan }
import ./problem { Problem }
import ./schedule { Schedule }
import ./timeline
import ./totals { Stages, Total }

// The segment with this id runs longer than planned.
pub data Overrun { segment: Text, extra: Length }

// Why a commercial lost the place that it was booked in.
pub type Reason =
  | cut_by_join
  | misses_window
  | over_program_limit
  | over_hour_limit(hour: Size)
  | makes_room

pub type Outcome =
  | kept(Airing)  // It has its booked place in its break, which may have slid.
  | moved(Airing, Reason)
  | owed(Reason)

pub fn Outcome.airing(self) -> Airing? {
  match self {
    :kept(airing) | :moved(airing, _) => airing
    :owed(_) => none
  }
}

pub data Recount {
  plan: Plan,               // The evening as it was booked.
  slots: List<Span>,        // When each item airs now. An item that's lost has an empty slot.
  outcomes: List<Outcome>,  // One for each commercial, in the same order.
  hours: Map<Size, Total>,
  programs: Map<Text, Total>,
}

pub fn recount(evening: Evening, overrun: Overrun) -> Recount fails Problem {
  plan = Plan(evening)
  late_item = evening.running_order.find_where(item => {
    item is :segment(segment) and segment.id == overrun.segment
  }) else fail Problem.unknown_segment(overrun.segment)

  slots = timeline.retime(evening.running_order, plan.slots, late_item, overrun.extra.seconds)

  var schedule = Schedule(evening, slots)
  reasons = keep_bookings(edit schedule, plan, late_item)
  moves.place_displaced(edit schedule, late_item)
  outcomes = List.filled_by(reasons.size, at => outcome(schedule, plan, at, reasons[at]))

  stages = Stages {
    booked: plan.bookings,
    slid: slid_bookings(plan, slots),
    placed: outcomes.filter_map(each => each.airing()),
  }

  whole = Span { start: evening.start.seconds, end: slots[slots.size - 1].end }
  hours = totals.by_hour(evening, stages, whole)
  Recount { plan, slots, outcomes, hours, programs: totals.by_program(evening, stages) }
}

// Places each commercial where its booking has slid to, and returns the reason for each one that
// can't stay there. They're taken in the order that they air, so it's the later ones that a limit
// displaces, and never one that has aired.
fn keep_bookings(edit schedule: Schedule, plan: Plan, late_item: Size) -> List<Reason?> {
  var reasons = List<Reason?>.filled(plan.bookings.size, none)
  commercials = List.filled_by(plan.bookings.size, at => at)
  for commercial in commercials.sorted_by(at => plan.bookings[at].span.start) {
    item = plan.bookings[commercial].item
    schedule.place(commercial, item, slid_start(plan, schedule.slots, commercial)) catch obstacle {
      if item < late_item {
        fail Problem.aired_in_breach(schedule.evening.commercials[commercial].id)
      }

      reasons[commercial] = match obstacle {
        :outside_break => :cut_by_join
        :outside_window => :misses_window
        :program_full => :over_program_limit
        :hour_full(hour) => :over_hour_limit(hour)
        :taken(_) => panic("bookings don't overlap")
      }
    }
  }

  reasons
}

// When a commercial starts if it keeps its place in its break.
fn slid_start(plan: Plan, slots: [Span], commercial: Size) -> Int {
  booking = plan.bookings[commercial]
  booking.span.start + slots[booking.item].start - plan.slots[booking.item].start
}

// The bookings that still fit in their breaks, at the times that they've slid to.
fn slid_bookings(plan: Plan, slots: [Span]) -> List<Airing> {
  var slid = List<Airing>()
  for commercial, Airing { item, span } in plan.bookings {
    start = slid_start(plan, slots, commercial)
    end = start + span.length()
    if end <= slots[item].end { slid.push(Airing { item, span: Span { start, end } }) }
  }

  slid
}

// `reason` is why the commercial couldn't keep its booking, if it couldn't.
fn outcome(schedule: Schedule, plan: Plan, commercial: Size, reason: Reason?) -> Outcome {
  airing = schedule.airings[commercial]
    else return :owed(reason else panic("a swap leaves both commercials placed"))

  // A swap may have freed the booked place of one that was displaced.
  if airing.item == plan.bookings[commercial].item
      and airing.span.start == slid_start(plan, schedule.slots, commercial) {
    return :kept(airing)
  }

  :moved(airing, reason else :makes_room)
}
