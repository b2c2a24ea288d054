// Why a break has no gap that's longer than its unsold time.
part of schedule

// How much of the time from `start` to `end` the commercials in the break at `item` take.
spec fn seconds_taken(airings: [Airing?], item: Int, start: Int, end: Int) -> Int {
  airings.sum(each => {
    if each is some(airing) and airing.item == item {
      max(min(airing.span.end, end) - max(airing.span.start, start), 0)
    } else {
      0
    }
  })
}

proof fn needs_unsold_time(schedule: Schedule, commercial: Size, item: Size) {
  require commercial < schedule.airings.size, item < schedule.slots.size

  spec slot = schedule.slots[item]
  spec length = schedule.evening.commercials[commercial].length.seconds
  claim every start: Int {
    if schedule.allows(commercial, item, start) {
      schedule.sold_seconds[item] + length <= slot.length()
    }
  } by {
    // The others all fit before it or after it.
    splits_at_gap(schedule.airings, item, slot.start, start, start + length, slot.end)
    is_never_oversold(schedule.airings, item, slot.start, start)
    is_never_oversold(schedule.airings, item, start + length, slot.end)
  }
}

proof fn splits_at_gap(airings: [Airing?], item: Int, start: Int, from: Int, to: Int, end: Int) {
  require start <= from <= to <= end
  require from == to or every each in airings { not rules.clashes(each, item, from, to) }
  claim seconds_taken(airings, item, start, end)
    == seconds_taken(airings, item, start, from) + seconds_taken(airings, item, to, end)

  if airings.size > 0 {
    splits_at_gap(airings[..airings.size - 1], item, start, from, to, end)
  }
}

proof fn is_never_oversold(airings: [Airing?], item: Int, start: Int, end: Int) {
  require start <= end, rules.are_apart(airings)
  decreases airings.size
  claim seconds_taken(airings, item, start, end) <= end - start

  if airings.size > 0 {
    rest = airings[..airings.size - 1]
    if airings[rest.size] is some(last) and last.item == item {
      from = min(max(last.span.start, start), end)
      to = min(max(last.span.end, start), end)
      splits_at_gap(rest, item, start, from, to, end)
      is_never_oversold(rest, item, start, from)
      is_never_oversold(rest, item, to, end)
    } else {
      is_never_oversold(rest, item, start, end)
    }
  }
}
