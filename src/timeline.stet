// Retimes the running order after a segment runs long.
part proofs/times

import ./clock { Seconds, Span }
import ./evening { Item }
import ./problem { Problem }
import ./rules { joins_are_on_time, runs_end_to_end }
import ./soundness { has_time_for, time_without_filler }

// Returns each item's new slot, when the item at `late_item` runs `extra` seconds long. What
// follows it slides later, and each filler gives up as much as the evening is still late. A join
// cuts off whatever is left. An item that doesn't air at all has an empty slot. `before` has the
// slots as any earlier overruns left them.
pub fn retime(items: [Item], before: [Span], late_item: Size, extra: Seconds) -> List<Span> {
  require before.size == items.size, late_item < items.size, items[late_item] is :segment(_)
  proved require runs_end_to_end(before[0].start, items, before)
  proved require joins_are_on_time(items, before)
  claim never panics

  claim if succeeds {
    runs_end_to_end(before[0].start, items, result) and joins_are_on_time(items, result)
  }

  claim if succeeds {
    every at in 0..items.size { is_retimed(items, before, late_item, extra, at, result[at]) }
  }

  claim succeeds == has_time_for(items, before, late_item, extra)
  claim if succeeds { adds_lateness(items, before, result, late_item, extra) }

  proof filler_only_adds_time(items, before, 0)
  deadlines = next_joins(items)
  var slots = List<Span>(), now = before[0].start
  for position, item in items {
    invariant now == if position == 0 { before[0].start } else { slots[position - 1].end }
    invariant position == items.size or now >= before[position].start
    invariant every at in position..items.size {
      if items[at] is :join(join) { now <= join.at.seconds }
    }

    invariant position > late_item or now == before[position].start
    invariant position == items.size
      or now == before[position].start
      or every at in late_item..position { items[at] is not :join(_) }
    invariant if position > late_item and deadlines[late_item] is none {
      has_time_for(items, before, late_item, extra)
        == (now + time_without_filler(items, before, position) < 360_000)
    }

    var end: Int = match item {
      :filler(_) => max(before[position].end, now)
      :segment(_) | :ad_break(_) | :join(_) => now + before[position].length()
    }

    if position == late_item { end += extra }
    if deadlines[position] is some(deadline) { end = min(end, deadline) }
    slot = Span { start: now, end: Seconds.of(end) else fail Problem.too_long }
    slots.push(slot)
    now = slot.end
  }

  proof lateness_adds_up(items, before, slots, late_item, extra)
  slots
}

// After this overrun, there's time for a later one just if there was before it, and there was also
// time for this one to run that much longer.
pub spec fn adds_lateness(
  items: [Item],
  before: [Span],
  after: [Span],
  late_item: Int,
  extra: Int,
) -> Bool {
  every later in late_item..items.size {
    every more: Int {
      has_time_for(items, after, later, more)
        == (has_time_for(items, before, later, more)
          and has_time_for(items, before, late_item, extra + more))
    }
  }
}

// What may have happened to the item at `at`, if `slot` is its new slot.
pub spec fn is_retimed(
  items: [Item],
  before: [Span],
  late_item: Int,
  extra: Int,
  at: Int,
  slot: Span,
) -> Bool {
  if not 0 <= at < min(items.size, before.size) { return false }
  if at < late_item { return slot == before[at] }

  wanted = before[at].length() + if at == late_item { extra } else { 0 }
  if slot.start < before[at].start or slot.length() > wanted { return false }

  // A filler gives up just as much as the evening is late, and only a join shortens anything else.
  if items[at] is :filler(_) { return slot.end == max(before[at].end, slot.start) }
  slot.length() == wanted
    or any later in at..items.size { items[later] is :join(join) and join.at.seconds == slot.end }
}

// For each item, the time of the first join at or after it.
fn next_joins(items: [Item]) -> List<Seconds?> {
  claim result.size == items.size
  claim every at in 0..items.size { is_next_join(items, at, result[at]) }

  var times = List<Seconds?>.filled(items.size, none), next: Seconds? = none
  for position, item in reverse items {
    invariant times.size == items.size and is_next_join(items, position, next)

    if item is :join(join) { next = join.at.seconds }
    times[position] = next
  }

  times
}

spec fn is_next_join(items: [Item], from: Size, time: Seconds?) -> Bool {
  seconds = time else return every at in from..items.size { items[at] is not :join(_) }
  any at in from..items.size {
    items[at] is :join(join)
      and join.at.seconds == seconds
      and every earlier in from..at { items[earlier] is not :join(_) }
  }
}
