// Checks that an evening hangs together, and times it as it was booked, before any overrun.
import ./clock { Seconds, Span, Time }
import ./evening { Commercial, Evening, Item }
import ./places { Airing }
import ./problem { Problem }
import ./rules { joins_are_on_time, programs_have_limits, runs_end_to_end, seconds_sold }
import ./soundness { items_have_own_ids, total_length }

// No Set holds more ids than this, which is why no total can overflow.
pub const most_commercials = 1 << 32

pub data Plan {
  slots: List<Span>,       // One for each item of the running order.
  bookings: List<Airing>,  // One for each commercial.
}

// The plan is the evening that the station supplied.
pub spec fn Plan.is_of(self, evening: Evening) -> Bool {
  runs_end_to_end(evening.start.seconds, evening.running_order, @slots)
    and joins_are_on_time(evening.running_order, @slots)
    and (every at, item in evening.running_order { @slots[at].length() == item.length() })
    and @bookings.size == evening.commercials.size
    and @bookings.size <= most_commercials
    and (every at, booking in @bookings { is_booking_of(evening, @slots, at, booking) })
    and are_in_listed_order(@bookings)
}

pub fn Plan.new(evening: Evening) -> Plan fails Problem {
  claim if succeeds { result.is_of(evening) }
  claim succeeds == soundness.is_well_formed(evening)

  check_programs(evening)
  check_commercials(evening)
  slots = time_items(evening.start, evening.running_order)
  Plan { slots, bookings: book(evening, slots) }
}

// A misspelled program would otherwise escape its limit.
fn check_programs(evening: Evening) {
  claim succeeds == programs_have_limits(evening)

  for item in evening.running_order {
    program = item.program() else continue
    if not evening.limits.programs.has(program) { fail Problem.unknown_program(program) }
  }
}

fn check_commercials(evening: Evening) {
  claim succeeds == soundness.are_distinct_and_current(evening.commercials, evening.start.seconds)
  claim if succeeds { evening.commercials.size <= most_commercials }

  var ids = Set<Text>()
  for done, commercial in evening.commercials {
    invariant ids.size == done
    invariant every id in ids {
      any at in 0..done { evening.commercials[at].id == id }
    }

    if ids.has(commercial.id) { fail Problem.repeated_commercial(commercial.id) }
    ids.add(commercial.id)

    // Such a window was most likely meant for after midnight, and would be owed by mistake.
    if commercial.window.to.seconds <= evening.start.seconds {
      fail Problem.window_before_evening(commercial.id)
    }
  }
}

// A running order that doesn't meet a join exactly has a wrong length in it, so its times can't be
// trusted.
fn time_items(start: Time, items: [Item]) -> List<Span> {
  claim succeeds == soundness.adds_up(start.seconds, items)
  claim if succeeds {
    runs_end_to_end(start.seconds, items, result)
      and joins_are_on_time(items, result)
      and every at, item in items { result[at].length() == item.length() }
  }

  var slots = List<Span>(), now = start.seconds
  for item in items {
    if item is :join(join) and join.at.seconds != now {
      fail Problem.mistimed_join(join.id, Time { seconds: now })
    }

    end = Seconds.of(now + item.length()) else fail Problem.too_long
    slots.push(Span { start: now, end })
    now = end
  }

  slots
}

// Lays each break's commercials end to end, from its top.
fn book(evening: Evening, slots: [Span]) -> List<Airing> {
  proved require slots.size == evening.running_order.size
  proved require every at, item in evening.running_order { slots[at].length() == item.length() }
  claim if succeeds {
    result.size == evening.commercials.size
      and every at, booking in result { is_booking_of(evening, slots, at, booking) }
  }

  claim succeeds
    == (items_have_own_ids(evening.running_order)
      and soundness.fit_their_breaks(evening.commercials, evening.running_order))
  claim if succeeds { are_in_listed_order(result) }

  positions = positions_by_id(evening.running_order)
  var bookings = List<Airing>(), sold_until = slots.map(slot => slot.start)
  for done, commercial in evening.commercials {
    invariant every at in 0..min(slots.size, evening.running_order.size) {
      sold_until[at]
        == slots[at].start
          + seconds_sold(evening.commercials[..done], evening.running_order[at].id())
    }

    item = positions.get(commercial.booked_in)
      else fail Problem.unknown_break(commercial.id, commercial.booked_in)
    if evening.running_order[item] is not :ad_break(_) {
      fail Problem.unknown_break(commercial.id, commercial.booked_in)
    }

    start = sold_until[item]
    end = start + commercial.length.seconds
    if end > slots[item].end { fail Problem.overbooked(commercial.booked_in) }
    bookings.push(Airing { item, span: Span { start, end } })
    sold_until[item] = end
  }

  bookings
}

// The airing is the whole commercial, inside the break that it's booked in, and straight after
// those that are listed before it there.
pub spec fn is_booking_of(evening: Evening, slots: [Span], at: Int, airing: Airing) -> Bool {
  commercial = evening.commercials.get(at) else return false
  airing.item < min(slots.size, evening.running_order.size)
    and evening.running_order[airing.item] is :ad_break(ad_break)
    and ad_break.id == commercial.booked_in
    and airing.span.length() == commercial.length.seconds
    and airing.span.start
      == slots[airing.item].start + seconds_sold(evening.commercials[..at], commercial.booked_in)
    and slots[airing.item].start <= airing.span.start
    and airing.span.end <= slots[airing.item].end
}

// In each break, a booking ends before the next one that's listed starts.
spec fn are_in_listed_order(bookings: [Airing]) -> Bool {
  every later in 0..bookings.size {
    every earlier in 0..later {
      bookings[earlier].item != bookings[later].item
        or bookings[earlier].span.end <= bookings[later].span.start
    }
  }
}

fn positions_by_id(items: [Item]) -> Map<Text, Size> {
  claim if succeeds {
    every id, at in result { at < items.size and items[at].id() == id }
  }

  claim if succeeds {
    every at, item in items { result.get(item.id()) == at }
  }

  claim succeeds == items_have_own_ids(items)

  var positions = Map<Text, Size>()
  for position, item in items {
    invariant every id, at in positions { at < position and items[at].id() == id }

    if positions.has(item.id()) { fail Problem.repeated_item(item.id()) }
    positions[item.id()] = position
  }

  positions
}
