// Retimes the running order after a segment runs long.
import ./clock { Seconds, Span }
import ./evening { Item }
import ./problem { Problem }

// Returns each item's new slot, when the item at `late_item` runs `extra` seconds long. What
// follows it slides later, and each filler gives up as much as the evening is still late. A join
// cuts off whatever is left. An item that doesn't air at all has an empty slot.
pub fn retime(items: [Item], planned: [Span], late_item: Size, extra: Seconds) -> List<Span> {
  require planned.size == items.size, late_item < items.size

  deadlines = next_joins(items)
  var slots = List<Span>(), now = planned[0].start
  for position, item in items {
    var end: Int = match item {
      :filler(_) => max(planned[position].end, now)
      :segment(_) | :ad_break(_) | :join(_) => now + item.length()
    }

    if position == late_item { end += extra }
    if deadlines[position] is some(deadline) { end = min(end, deadline) }
    slot = Span { start: now, end: Seconds.of(end) else fail Problem.too_long }
    slots.push(slot)
    now = slot.end
  }

  slots
}

// For each item, the time of the first join at or after it.
fn next_joins(items: [Item]) -> List<Seconds?> {
  var times = List<Seconds?>.filled(items.size, none), next: Seconds? = none
  for position, item in reverse items {
    if item is :join(join) { next = join.at.seconds }
    times[position] = next
  }

  times
}
