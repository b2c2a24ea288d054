// Checks recounts of random evenings against a slow model, which plays the evening one second at a
// time. It's written from the spec and NOTES.md, and calls none of the library's logic.
import random
import ./clock { Length, Time }
import ./evening { Break, ClockHour, Commercial, Evening, Join, Limits, Segment, Window }
import ./problem { Problem }
import ./recount { Overrun, Recount, recount }

// The seconds that something is on the air. `item` is its place in the running order.
data Run { item: Int, start: Int, end: Int }

fn planned_seconds(evening: Evening, item: Int) -> Int {
  match evening.running_order[item] {
    :segment(segment) | :filler(segment) => segment.length.seconds
    :ad_break(ad_break) => ad_break.length.seconds
    :join(_) => 0
  }
}

fn play(evening: Evening, late_item: Int, extra: Int) -> List<Run> {
  items = evening.running_order
  var runs = List<Run>(), now: Int = evening.start.seconds, behind = 0
  for position, item in items {
    next_join = items[position..].first_where(later => later is :join(_))
    start = now
    var left = planned_seconds(evening, position)
    if position == late_item {
      left += extra
      behind = extra
    }

    if item is :join(_) { behind = 0 }
    while left > 0 {
      if next_join is some(:join(join)) and now == join.at.seconds { break }
      if item is :filler(_) and behind > 0 { behind -= 1 } else { now += 1 }
      left -= 1
    }

    runs.push(Run { item: position, start, end: now })
  }

  runs
}

// Counts commercials one second at a time.
data Tally {
  seconds: Set<Int> = Set(),
  by_hour: Map<Int, Int> = Map(),
  by_program: Map<Text, Int> = Map(),
}

fn Tally.add(edit self, evening: Evening, run: Run) {
  for second in run.start..run.end {
    @seconds.add(second)
    @by_hour.increment(second / 3600)
    if evening.running_order[run.item] is :ad_break(ad_break) and ad_break.program is some(name) {
      @by_program.increment(name)
    }
  }
}

// Whether the commercial could air at `run`, beside those that have been counted.
fn Tally.allows(self, evening: Evening, slots: [Run], commercial: Commercial, run: Run) -> Bool {
  :ad_break(ad_break) = evening.running_order[run.item] else return false
  if run.end - run.start != commercial.length.seconds { return false }
  if run.start < slots[run.item].start or run.end > slots[run.item].end { return false }
  if run.start < commercial.window.from.seconds { return false }
  if run.end > commercial.window.to.seconds { return false }

  var added = Tally {}
  for second in run.start..run.end {
    if @seconds.has(second) { return false }
  }

  added.add(evening, run)
  for hour, seconds in added.by_hour {
    limit = evening.limits.hours.get(ClockHour { hour: hour % 24 }) else evening.limits.per_hour
    if seconds + (@by_hour.get(hour) else 0) > limit.seconds { return false }
  }

  name = ad_break.program else return true
  limit = evening.limits.programs.get(name) else return false
  run.end - run.start + (@by_program.get(name) else 0) <= limit.seconds
}

// Where each commercial would air if none were moved.
fn bookings(evening: Evening, slots: [Run]) -> List<Run> {
  List.filled_by(evening.commercials.size, at => {
    commercial = evening.commercials[at]
    item = evening.running_order.find_where(each_item => {
      each_item is :ad_break(ad_break) and ad_break.id == commercial.booked_in
    }) else panic("no such break")

    ahead = evening.commercials[..at].filter(other => other.booked_in == commercial.booked_in)
    start = slots[item].start + ahead.sum(other => Int(other.length.seconds))
    Run { item, start, end: start + commercial.length.seconds }
  })
}

// Whether the commercials in the items before `end_item` all qualify where they're booked.
fn bookings_qualify(evening: Evening, slots: [Run], end_item: Int) -> Bool {
  var tally = Tally {}
  for at, run in bookings(evening, slots) {
    if run.item >= end_item { continue }
    if not tally.allows(evening, slots, evening.commercials[at], run) { return false }
    tally.add(evening, run)
  }

  true
}

// Returns the recount once it has passed every check, or none if the evening is rightly refused.
fn audited(evening: Evening, late_item: Int, extra: Int) -> Recount? {
  slots = play(evening, late_item, extra)
  overrun = Overrun { segment: "item {late_item}", extra: Length { seconds: extra } }
  if not bookings_qualify(evening, slots, late_item) {
    expect recount(evening, overrun) fails Problem.aired_in_breach(_)
    return none
  }

  result = recount(evening, overrun)
  expect result.slots.map(slot => (Int(slot.start), Int(slot.end)))
    == slots.map(slot => (slot.start, slot.end))
  expect result.outcomes.size == evening.commercials.size

  booked = bookings(evening, slots)
  var tally = Tally {}
  for at, outcome in result.outcomes {
    if booked[at].item < late_item { expect outcome is :kept(_) }
    (:kept(airing) | :moved(airing, _)) = outcome else continue
    run = Run { item: airing.item, start: airing.span.start, end: airing.span.end }
    expect (outcome is :kept(_)) == (run == booked[at])
    expect outcome is :kept(_) or run.item > late_item
    expect tally.allows(evening, slots, evening.commercials[at], run)
    tally.add(evening, run)
  }

  for at, outcome in result.outcomes {
    if outcome is not :owed(_) { continue }
    commercial = evening.commercials[at]
    for slot in slots[late_item..] {
      if evening.running_order[slot.item] is not :ad_break(_) { continue }
      for start in slot.start..slot.end {
        run = Run { item: slot.item, start, end: start + commercial.length.seconds }
        expect not tally.allows(evening, slots, commercial, run)
      }
    }
  }

  var as_booked = Tally {}, as_slid = Tally {}
  for run in bookings(evening, play(evening, late_item, 0)) { as_booked.add(evening, run) }
  for run in booked {
    if run.end <= slots[run.item].end { as_slid.add(evening, run) }
  }

  tallies = [as_booked, as_slid, tally]
  expect tallies.all(counted => counted.by_hour.all((hour, _) => result.hours.has(hour)))
  for hour, total in result.hours {
    expect [total.booked, total.slid, total.placed]
      == tallies.map(counted => counted.by_hour.get(hour) else 0)
  }

  expect result.programs.keys() == evening.limits.programs.keys()
  for name, total in result.programs {
    expect [total.booked, total.slid, total.placed]
      == tallies.map(counted => counted.by_program.get(name) else 0)
  }

  if bookings_qualify(evening, slots, slots.size) {
    expect result.outcomes.all(outcome => outcome is :kept(_))
  }

  result
}

fn some_length(edit rng: random.Rng, low: Int, high: Int) -> Length {
  Length { seconds: low + rng.below(high - low + 1) }
}

// Commercials are a few seconds long and the items crowd around the top of each hour, so that exact
// fits and straddles are common. Returns the evening and the position of one of its segments.
fn random_evening(edit rng: random.Rng) -> (Evening, Int) {
  start = 23 * 3600 - rng.below(60)
  var limits = Limits { per_hour: some_length(edit rng, 10, 60) }
  limits.hours[ClockHour { hour: 0 }] = some_length(edit rng, 0, 30)
  for name in ["A", "B"] { limits.programs[name] = some_length(edit rng, 5, 50) }

  var evening = Evening {
    start: Time { seconds: start },
    running_order: [],
    commercials: [],
    limits,
  }

  var now = start
  late_item = rng.below(4)
  for position in 0..late_item + 1 + rng.below(14) {
    id = "item {position}"
    length = some_length(edit rng, 0, 25)
    evening.running_order.push(match if position == late_item { 0 } else { rng.below(10) } {
      0 => :segment(Segment { id, length })
      1 => :segment(Segment { id, length: Length { seconds: 3599 - (now + rng.below(30)) % 3600 } })
      2 | 3 => :filler(Segment { id, length })
      4 => :join(Join { id, at: Time { seconds: now } })
      else => {
        sell(edit evening.commercials, edit rng, id, now, length.seconds)
        programs: List<Text?> = [none, "A", "B"]
        :ad_break(Break { id, length, program: programs[rng.below(3)] })
      }
    })

    now += planned_seconds(evening, position)
  }

  rng.shuffle(edit evening.commercials)
  (evening, late_item)
}

// Most windows hold the whole break as it's planned, and some have little to spare.
fn sell(
  edit commercials: List<Commercial>,
  edit rng: random.Rng,
  id: Str,
  start: Int,
  seconds: Int,
) {
  var unsold = seconds
  while rng.below(6) > 0 {
    length = some_length(edit rng, 1, 9)
    if length.seconds > unsold { return }
    unsold -= length.seconds
    from = if rng.below(20) == 0 { start + rng.below(seconds) } else { start - rng.below(4000) }
    to = start + seconds + rng.below([5, 60, 9000][rng.below(3)])
    commercials.push(Commercial {
      id: "spot {commercials.size}",
      advertiser: "Anyone",
      length,
      booked_in: id,
      window: Window { from: Time { seconds: from }, to: Time { seconds: to } },
    })
  }
}

fn audit_seed(seed: u64) -> Recount? {
  var rng = random.new(seed)
  (evening, late_item) = random_evening(edit rng)
  audited(evening, late_item, rng.below([10, 60, 60, 4000][rng.below(4)]))
}

test "a recount agrees with the model" (seed: u64) { _ = audit_seed(seed) }

test "evenings that agree with the model reach every kind of outcome" {
  set_time_limit(120s)
  var kinds = Set<Text>()
  for seed in 0..2000 {
    result = audit_seed(u64(seed)) else {
      kinds.add("refused")
      continue
    }

    for outcome in result.outcomes {
      kinds.add(match outcome {
        :kept(_) => "kept"
        :moved(_, reason) => "moved {reason}"
        :owed(reason) => "owed {reason}"
      })
    }
  }

  expect kinds.has("kept") and kinds.has("refused") and kinds.has("moved makes_room")
  for reason in ["cut_by_join", "misses_window", "over_program_limit", "over_hour_limit(24)"] {
    expect kinds.has("moved {reason}") and kinds.has("owed {reason}")
  }
}
