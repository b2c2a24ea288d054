// Where a commercial is. The library has these words for that:
//
// - A place is a break and an offset in it. An Airing is a place with its times.
// - A place slides when its break starts later. It has new times, but it's still the same place.
// - A booking is the commercial's place in the original log. The Plan has the bookings, and every
//   recount's outcomes and totals compare with them.
// - A Lineup has the places that a recount starts from: the bookings for the first recount, and
//   after that, those that the last one gave.
// - A home is the commercial's place in the lineup, at the times that the new overrun slides it to.
//   A recount leaves it there if it can. It has none if it had no place, or a join cuts that off.
import ./clock { Span }

// When a commercial airs. `item` is the position of its break in the running order.
pub data Airing { item: Size, span: Span }

// When the place starts once it has slid, as the slots go from `before` to `after`.
pub fn slid_start(before: [Span], place: Airing, after: [Span]) -> Int {
  proved require place.item < min(before.size, after.size)
  claim never panics

  place.span.start + after[place.item].start - before[place.item].start
}

// Slides each place in that way. One that no longer fits in its break becomes none.
pub fn slide(before: [Span], places: [Airing?], after: [Span]) -> List<Airing?> {
  proved require before.size == after.size and every each in places {
    if each is some(place) {
      place.item < before.size and before[place.item].start <= place.span.start
    }
  }

  claim never panics
  claim are_slid(before, places, after, result)

  List.filled_by(places.size, commercial => {
    place = try places[commercial]
    Airing { item, span } = place
    start = slid_start(before, place, after)
    end = start + span.length()
    if end <= after[item].end { some(Airing { item, span: Span { start, end } }) } else { none }
  })
}

// The second that's as far into the place's break in `after` as its start is in `before`. If
// there's no such break it's -1, when nothing can start.
pub spec fn at_same_offset(before: [Span], place: Airing, after: [Span]) -> Int {
  if place.item >= min(before.size, after.size) { return -1 }
  after[place.item].start + place.span.start - before[place.item].start
}

// The two have the same break and the same offset in it, or else neither is a place at all.
pub spec fn is_same_place(before: [Span], was: Airing?, after: [Span], now: Airing?) -> Bool {
  place = was else return now is none
  now is some(airing)
    and airing.item == place.item
    and airing.span.start == at_same_offset(before, place, after)
}

pub spec fn are_slid(before: [Span], places: [Airing?], after: [Span], slid: [Airing?]) -> Bool {
  slid.size == places.size and every at, was in places { is_slid(before, was, after, slid[at]) }
}

spec fn is_slid(before: [Span], was: Airing?, after: [Span], now: Airing?) -> Bool {
  place = was else return now is none
  end = at_same_offset(before, place, after) + place.span.length()
  if place.item < after.size and end <= after[place.item].end {
    is_same_place(before, was, after, now) and now is some(airing) and airing.span.end == end
  } else {
    now is none
  }
}
