// Moves commercials back to their homes, once they qualify there again.
import ../evening { Evening }
import ../places { Airing }
import ../rules
import ../schedule { Schedule }

// A swap can let a commercial that was moved qualify in its home again. This puts each such
// one back, and returns true if there were any.
pub fn move_back(edit schedule: Schedule, homes: [Airing?]) -> Bool {
  proved require are_homes(schedule.evening, homes)
  proved require every at, place in homes {
    if place is some(home) and schedule.airings[at] is none { not schedule.fits(at, home) }
  }

  proved require every at, place in schedule.airings {
    if place is some(airing) and airing.item < schedule.late_item { place == homes[at] }
  }

  claim never panics
  claim schedule.has_timing_of(old schedule)
  claim result or schedule.airings == old schedule.airings
  claim every at in 0..homes.size {
    schedule.airings[at] == (old schedule.airings)[at]
      or (homes[at] is not none and schedule.airings[at] == homes[at])
  }

  claim every at in 0..homes.size {
    (schedule.airings[at] is none) == ((old schedule.airings)[at] is none)
  }

  claim if result {
    any at in 0..homes.size {
      rules.has_moved(homes, homes, old schedule.airings, at) and schedule.airings[at] == homes[at]
    }
  } else {
    rules.cannot_go_back(schedule.evening, schedule.slots, homes, schedule.airings)
  }

  spec before = schedule.airings
  var has_moved = false
  for commercial, place in homes {
    // Until one goes back, each has been tried beside the others' first places.
    invariant has_moved
      or (schedule.airings == before and every at in 0..commercial {
        if homes[at] is some(tried) and before[at] != tried {
          not rules.fits(schedule.evening, schedule.slots, before.with_item_at(at, none), at, tried)
        }
      })

    home = place else continue
    airing = schedule.airings[commercial] else continue
    if airing == home { continue }

    schedule.remove(commercial)
    is_free = schedule.obstacle(commercial, home.item, home.span.start) is none
    schedule.add(commercial, if is_free { home } else { airing })
    if is_free { has_moved = true }
  }

  has_moved
}

// Each is in the running order and as long as its commercial, which needn't qualify there.
pub spec fn are_homes(evening: Evening, homes: [Airing?]) -> Bool {
  homes.size == evening.commercials.size and every at, place in homes {
    if place is some(home) {
      home.item < evening.running_order.size
        and home.span.length() == evening.commercials[at].length.seconds
    }
  }
}
