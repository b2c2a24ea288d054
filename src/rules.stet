// The terms that the claims are written in. None of this runs.
import ./evening { Item }
import ./clock { Span }

// There's a slot for each item, with no dead air between them and no two at once.
pub spec fn runs_end_to_end(start: Int, items: [Item], slots: [Span]) -> Bool {
  slots.size == items.size
    and (slots.size == 0 or slots[0].start == start)
    and (every at in 1..slots.size { slots[at].start == slots[at - 1].end })
    and (every later in 0..slots.size {
      every earlier in 0..later { slots[earlier].end <= slots[later].start }
    })
}

pub spec fn joins_are_on_time(items: [Item], slots: [Span]) -> Bool {
  slots.size == items.size and every at, item in items {
    if item is :join(join) {
      slots[at].start == join.at.seconds and slots[at].end == join.at.seconds
    }
  }
}
