// How soon an evening can end.
part of timeline

// Dropping all the filler after an item never makes the evening end later.
proof fn filler_only_adds_time(items: [Item], slots: [Span], from: Size) {
  require slots.size == items.size, from < items.size
  require runs_end_to_end(slots[0].start, items, slots)
  decreases items.size - from
  claim every at in from..items.size {
    slots[at].end + time_without_filler(items, slots, at + 1) <= slots[items.size - 1].end
  }

  if from + 1 < items.size { filler_only_adds_time(items, slots, from + 1) }
}

// Before any overrun, the slots say the same as the lengths that the station supplied.
pub proof fn lengths_give_times(start: Int, items: [Item], planned: [Span]) {
  require runs_end_to_end(start, items, planned)
  require every at, item in items { planned[at].length() == item.length() }
  claim every at in 0..items.size { planned[at].end == start + total_length(items[..at + 1]) }
  claim every at in 0..=items.size {
    time_without_filler(items, planned, at) == length_without_filler(items[at..])
  } by {
    lengths_give_rest(items, planned, at)
  }
}

proof fn lengths_give_rest(items: [Item], planned: [Span], from: Size) {
  require planned.size == items.size, from <= items.size
  require every at, item in items { planned[at].length() == item.length() }
  decreases items.size - from
  claim time_without_filler(items, planned, from) == length_without_filler(items[from..])

  if from < items.size { lengths_give_rest(items, planned, from + 1) }
}
