// Why a night's recounts all end in time, just if its overruns do when they're added up.
part of night

proof fn one_turn_is_taken(
  items: [Item],
  before: [Span],
  after: [Span],
  turns: [Overrun],
  turn: Size,
) {
  require turn < turns.size, are_in_running_order(items, turns)

  spec late = turns[turn].late_item(items)
  spec extra = turns[turn].extra.seconds

  require soundness.has_time_for(items, before, late, extra)
  require timeline.adds_lateness(items, before, after, late, extra)

  claim end_in_time(items, before, turns, turn) == end_in_time(items, after, turns, turn + 1)

  prove extra_from(turns, turn) == extra + extra_from(turns, turn + 1)
  prove every later in turn + 1..turns.size {
    extra_from(turns, later) <= extra_from(turns, turn + 1)
  }
}

proof fn next_turn_has_time(items: [Item], slots: [Span], turns: [Overrun], turn: Size) {
  require turn < turns.size
  claim if end_in_time(items, slots, turns, turn) {
    soundness.has_time_for(items, slots, turns[turn].late_item(items), turns[turn].extra.seconds)
  }
}
