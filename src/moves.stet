// Finds new places for displaced commercials. The best packing would take too long to find, so this
// tries the free places, and then each single swap.
import ./moves/back { are_homes, move_back }
import ./moves/choosing { breaks_in_window, place_in_order }
import ./moves/proofs/counts { savings_add_up, settling_is_no_loss }
import ./moves/swaps { is_settled, swap_in }
import ./places { Airing }
import ./rules
import ./schedule { Schedule }

// Places as many as it can of the commercials that have no place, in breaks after the overrun. One
// that has a place may be given another, but never loses it. For the claims, it returns the airings
// as they were before any swap.
pub fn place_displaced(edit schedule: Schedule, homes: [Airing?]) -> ProofOnly<List<Airing?>> {
  spec late_item = (old schedule).late_item
  proved require late_item < schedule.slots.size and are_homes(schedule.evening, homes)
  proved require every at, home in homes {
    schedule.airings[at] is none or schedule.airings[at] == home
  }

  proved require every at, place in homes {
    if place is some(home) {
      home.item > late_item or (home.item < late_item and schedule.airings[at] == home)
    }
  }

  claim never panics
  claim schedule.has_timing_of(old schedule)
  claim rules.only_moves_ahead(old schedule.airings, schedule.airings, late_item)
  claim is_settled(schedule)
  claim rules.choose_in_turn(
    schedule.evening,
    schedule.slots,
    old schedule.airings,
    result,
    late_item,
  )
  claim rules.moves_only_to_save(homes, result, schedule.airings)
  claim rules.cannot_go_back(schedule.evening, schedule.slots, homes, schedule.airings)
  claim terminates

  choices = List.filled_by(schedule.airings.size, at => breaks_in_window(schedule, at))
  place_in_order(edit schedule, choices)
  spec before_swaps = schedule.airings

  // A move can free a place that another commercial had been refused, so each one starts a new
  // round.
  loop {
    invariant rules.only_moves_ahead(old schedule.airings, schedule.airings, late_item)
    invariant rules.moves_only_to_save(homes, before_swaps, schedule.airings)
    decreases (
      rules.count_unplaced(schedule.airings),
      rules.count_moved(homes, homes, schedule.airings),
    )

    spec before = schedule.airings
    if swap_in(edit schedule, homes, choices) {
      proof savings_add_up(homes, before_swaps, before, schedule.airings)
    } else if move_back(edit schedule, homes) {
      proof settling_is_no_loss(homes, before_swaps, before, schedule.airings)
      proof settling_is_no_loss(homes, homes, before, schedule.airings)
    } else {
      return proof_only(before_swaps)
    }

    spec moved = schedule.airings
    place_in_order(edit schedule, choices)
    proof settling_is_no_loss(homes, before_swaps, moved, schedule.airings)
    proof settling_is_no_loss(homes, homes, moved, schedule.airings)
  }
}
