// Finds new places for displaced commercials.
import ./schedule { Schedule }

// Places as many as it can of the commercials that have no place, in breaks after `late_item`.
pub fn place_displaced(edit schedule: Schedule, late_item: Size) {
  for commercial in hardest_first(schedule) {
    _ = place_earliest(edit schedule, commercial, late_item)
  }
}

// The commercials that have no place. Those whose windows close soonest have the fewest breaks to
// choose from, and long ones the fewest gaps, so they choose first.
fn hardest_first(schedule: Schedule) -> List<Size> {
  var waiting = List<Size>()
  for commercial, airing in schedule.airings {
    if airing is none { waiting.push(commercial) }
  }

  commercials = schedule.evening.commercials
  waiting.sorted_by(at => (commercials[at].window.to.seconds, -commercials[at].length.seconds))
}

// Returns false if the commercial qualifies nowhere.
fn place_earliest(edit schedule: Schedule, commercial: Size, late_item: Size) -> Bool {
  for item in late_item + 1..schedule.slots.size {
    start = schedule.earliest_start(commercial, item) else continue
    schedule.place(commercial, item, start) catch _ { panic("nothing is in the way of that start") }
    return true
  }

  false
}
