// What a recount starts from: the evening as it was supplied, or as the last recount left it.
import ./clock { Span }
import ./evening { Evening }
import ./outcome { Reason }
import ./places { Airing, is_same_place }
import ./plan { Plan }
import ./rules

pub data Lineup {
  slots: List<Span>,        // One for each item of the running order.
  bookings: List<Airing?>,  // Read it as `places()`. It keeps this name only for callers.
  reasons: List<Reason?>,   // Why each is out of its place in the original log, if it is.
}

// One for each commercial, and none if it's owed and hasn't aired.
internal fn Lineup.places(self) -> [Airing?] {
  claim result == @bookings  // The claims call this too, so they need to know what it is.

  @bookings
}

pub spec fn Lineup.is_of(self, evening: Evening) -> Bool {
  rules.runs_end_to_end(evening.start.seconds, evening.running_order, @slots)
    and rules.joins_are_on_time(evening.running_order, @slots)
    and @places().size == evening.commercials.size
    and @reasons.size == @places().size
    and rules.are_apart(@places())
    and (every reason in @reasons { reason is not some(:aired_outside_window(_)) })
    and every at, place in @places() {
      if place is some(airing) {
        rules.is_in_break(evening, @slots, at, airing.item, airing.span.start, airing.span.end)
      } else {
        @reasons[at] is not none
      }
    }
}

internal spec fn Lineup.place(self, commercial: Int) -> Airing? {
  @places().get(commercial) else none
}

// The old name of `place`, kept only for callers' claims.
pub spec fn Lineup.booking(self, commercial: Int) -> Airing? { @place(commercial) }

pub spec fn Lineup.has_aired(self, commercial: Int, late_item: Int) -> Bool {
  @place(commercial) is some(airing) and airing.item < late_item
}

// The commercial had a place here, and `airing`, in an evening with these slots, isn't that place.
pub spec fn Lineup.loses_place(self, commercial: Int, slots: [Span], airing: Airing?) -> Bool {
  @place(commercial) is not none and not is_same_place(@slots, @place(commercial), slots, airing)
}

// The evening before any overrun.
pub fn Lineup.new(plan: Plan) -> Lineup {
  claim never panics
  claim result.slots == plan.slots
  claim result.places() == plan.bookings.map(booking => some(booking))
  claim result.reasons.size == plan.bookings.size
    and every reason in result.reasons { reason is none }

  Lineup {
    slots: plan.slots,
    bookings: plan.bookings.map(booking => some(booking)),
    reasons: List<Reason?>.filled(plan.bookings.size, none),
  }
}
