// What a recount starts from: the evening as it was supplied, or as the last recount left it.
import ./clock { Span }
import ./evening { Evening }
import ./outcome { Reason }
import ./places { Airing, is_same_place }
import ./plan { Plan }
import ./rules

pub data Lineup {
  slots: List<Span>,        // One for each item of the running order.
  bookings: List<Airing?>,  // One for each commercial, and none if it's owed and hasn't aired.
  reasons: List<Reason?>,   // Why each is out of its place in the original log, if it is.
}

pub spec fn Lineup.is_of(self, evening: Evening) -> Bool {
  rules.runs_end_to_end(evening.start.seconds, evening.running_order, @slots)
    and rules.joins_are_on_time(evening.running_order, @slots)
    and @bookings.size == evening.commercials.size
    and @reasons.size == @bookings.size
    and rules.are_apart(@bookings)
    and (every reason in @reasons { reason is not some(:aired_outside_window(_)) })
    and every at, place in @bookings {
      if place is some(booking) {
        rules.is_in_break(evening, @slots, at, booking.item, booking.span.start, booking.span.end)
      } else {
        @reasons[at] is not none
      }
    }
}

pub spec fn Lineup.booking(self, commercial: Int) -> Airing? { @bookings.get(commercial) else none }

pub spec fn Lineup.has_aired(self, commercial: Int, late_item: Int) -> Bool {
  @booking(commercial) is some(booking) and booking.item < late_item
}

// The commercial had a place here, and `airing`, in an evening with these slots, isn't that place.
pub spec fn Lineup.loses_place(self, commercial: Int, slots: [Span], airing: Airing?) -> Bool {
  @booking(commercial) is not none
    and not is_same_place(@slots, @booking(commercial), slots, airing)
}

// The evening before any overrun.
pub fn Lineup.new(plan: Plan) -> Lineup {
  claim never panics
  claim result.slots == plan.slots
  claim result.bookings == plan.bookings.map(booking => some(booking))
  claim result.reasons.size == plan.bookings.size
    and every reason in result.reasons { reason is none }

  Lineup {
    slots: plan.slots,
    bookings: plan.bookings.map(booking => some(booking)),
    reasons: List<Reason?>.filled(plan.bookings.size, none),
  }
}
