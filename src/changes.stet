// What the desk has to key in, to get from one recount to the next.
import ./clock { Span }
import ./lineup { Lineup }
import ./places { Airing, is_same_place }
import ./rules

// A commercial that changed its break or its offset, lost its place or gained one.
pub data Change {
  commercial: Size,  // Its position in the evening.
  was: Airing?,      // At the time that the earlier recount had, or none if it was owed.
  now: Airing?,      // None if it's owed.
}

// Making the changes to `before` gives the places in `after`. Each is needed, and they're in the
// order that the commercials are listed.
pub spec fn are_changes(before: Lineup, after: Lineup, changes: [Change]) -> Bool {
  (every change in changes {
    change.was == before.place(change.commercial)
      and change.now == after.place(change.commercial)
      and not is_same_place(before.slots, change.was, after.slots, change.now)
  })
    and (every at in 0..before.places().size {
      is_same_place(before.slots, before.place(at), after.slots, after.place(at))
        or any change in changes { change.commercial == at }
    })
    and every later in 1..changes.size { changes[later - 1].commercial < changes[later].commercial }
}

pub fn changes_between(before: Lineup, after: Lineup) -> List<Change> {
  proved require before.places().size == after.places().size
  proved require has_every_slot(before) and has_every_slot(after)
  claim never panics
  claim are_changes(before, after, result)

  var changes = List<Change>()
  for commercial, was in before.places() {
    now = after.places()[commercial]
    if break_and_offset(before.slots, was) != break_and_offset(after.slots, now) {
      changes.push(Change { commercial, was, now })
    }
  }

  changes
}

spec fn has_every_slot(lineup: Lineup) -> Bool {
  every place in lineup.places() {
    if place is some(airing) { airing.item < lineup.slots.size }
  }
}

fn break_and_offset(slots: [Span], place: Airing?) -> (Size, Int)? {
  airing = try place
  (airing.item, airing.span.start - slots[airing.item].start)
}
