// How soon an evening can end.
part of timeline

// Dropping all the filler after an item never makes the evening end later.
proof fn filler_only_adds_time(items: [Item], slots: [Span], from: Size) {
  require slots.size == items.size, from < items.size
  require runs_end_to_end(slots[0].start, items, slots)
  decreases items.size - from
  claim every at in from..items.size {
    slots[at].end + time_without_filler(items, slots, at + 1) <= slots[items.size - 1].end
  }

  if from + 1 < items.size { filler_only_adds_time(items, slots, from + 1) }
}

// When the evening would end if all the filler after `at` were dropped.
spec fn soonest_end(items: [Item], slots: [Span], at: Int) -> Int {
  slot = slots.get(at) else return 0
  slot.end + time_without_filler(items, slots, at + 1)
}

spec fn is_retiming(
  items: [Item],
  before: [Span],
  after: [Span],
  late_item: Int,
  extra: Int,
) -> Bool {
  0 <= late_item < items.size
    and items[late_item] is :segment(_)
    and extra >= 0
    and joins_are_on_time(items, before)
    and joins_are_on_time(items, after)
    and runs_end_to_end(before[0].start, items, before)
    and runs_end_to_end(before[0].start, items, after)
    and every at, slot in after { is_retimed(items, before, late_item, extra, at, slot) }
}

proof fn lateness_adds_up(
  items: [Item],
  before: [Span],
  after: [Span],
  late_item: Int,
  extra: Int,
) {
  require is_retiming(items, before, after, late_item, extra)
  claim adds_lateness(items, before, after, late_item, extra)

  prove every at in late_item..items.size {
    has_lateness_at(items, before, after, late_item, extra, at)
  } by {
    lateness_reaches(items, before, after, late_item, extra, at)
  }
}

// After the last join, the overrun puts off the soonest end, unless a join has taken it up.
spec fn has_lateness_at(
  items: [Item],
  before: [Span],
  after: [Span],
  late_item: Int,
  extra: Int,
  at: Int,
) -> Bool {
  if not 0 <= late_item <= at < items.size { return false }
  if any later in at + 1..items.size { items[later] is :join(_) } { return true }

  soonest_end(items, after, at)
    == if any earlier in late_item..at + 1 { items[earlier] is :join(_) } {
      soonest_end(items, before, at)
    } else {
      max(soonest_end(items, before, at), soonest_end(items, before, late_item) + extra)
    }
}

proof fn lateness_reaches(
  items: [Item],
  before: [Span],
  after: [Span],
  late_item: Int,
  extra: Int,
  at: Int,
) {
  require is_retiming(items, before, after, late_item, extra), late_item <= at < items.size
  decreases at
  claim has_lateness_at(items, before, after, late_item, extra, at)

  if at > late_item {
    lateness_reaches(items, before, after, late_item, extra, at - 1)
  }
}
