// What the desk has to key in, to get from one recount to the next.
import ./clock { Span }
import ./lineup { Lineup }
import ./plan { Airing }

// A commercial that changed its break or its offset, lost its place or gained one.
pub data Change {
  commercial: Size,  // Its position in the evening.
  was: Airing?,      // At the time that the earlier recount had, or none if it was owed.
  now: Airing?,      // None if it's owed.
}

// They're in the order that the commercials are listed.
pub fn changes_between(before: Lineup, after: Lineup) -> List<Change> {
  var changes = List<Change>()
  for commercial, was in before.bookings {
    now = after.bookings[commercial]
    if break_and_offset(before.slots, was) != break_and_offset(after.slots, now) {
      changes.push(Change { commercial, was, now })
    }
  }

  changes
}

fn break_and_offset(slots: [Span], place: Airing?) -> (Size, Int)? {
  airing = try place
  (airing.item, airing.span.start - slots[airing.item].start)
}
