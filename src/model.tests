// Checks recounts of random evenings against a slow model, which plays the evening one second at a
// time. It's written from the spec and NOTES.md, and calls none of the library's logic.
import ./drawn { Drawn, Kind, Turn, draw, draw_night, kinds_and_seeds }
import ./evening { ClockHour, Commercial, Evening }
import ./night { recount_night }
import ./outcome { Outcome, Reason }
import ./problem { Problem }
import ./recount { Recount, recount }

// The seconds that something is on the air. `item` is its place in the running order.
data Run { item: Int, start: Int, end: Int }

fn planned_seconds(evening: Evening, item: Int) -> Int {
  match evening.running_order[item] {
    :segment(segment) | :filler(segment) => segment.length.seconds
    :ad_break(ad_break) => ad_break.length.seconds
    :join(_) => 0
  }
}

fn play(evening: Evening, turns: [Turn]) -> List<Run> {
  items = evening.running_order
  var runs = List<Run>(), now: Int = evening.start.seconds, behind = 0
  for position, item in items {
    next_join = items[position..].first_where(later => later is :join(_))
    start = now
    var left = planned_seconds(evening, position)
    if turns.first_where(turn => turn.late_item == position) is some(turn) {
      left += turn.extra
      behind += turn.extra
    }

    if item is :join(_) { behind = 0 }
    while left > 0 {
      if next_join is some(:join(join)) and now == join.at.seconds { break }
      if item is :filler(_) and behind > 0 { behind -= 1 } else { now += 1 }
      left -= 1
    }

    runs.push(Run { item: position, start, end: now })
  }

  runs
}

fn limit_of(evening: Evening, hour: Int) -> Int {
  for named in [hour, hour % 24] {
    if evening.limits.hours.get(ClockHour { hour: named }) is some(limit) { return limit.seconds }
  }

  evening.limits.per_hour.seconds
}

// Counts commercials one second at a time.
data Tally {
  seconds: Set<Int> = Set(),
  by_hour: Map<Int, Int> = Map(),
  by_program: Map<Text, Int> = Map(),
}

fn Tally.add(edit self, evening: Evening, run: Run) {
  for second in run.start..run.end {
    @seconds.add(second)
    @by_hour.increment(second / 3600)
    if evening.running_order[run.item] is :ad_break(ad_break) and ad_break.program is some(name) {
      @by_program.increment(name)
    }
  }
}

// Whether the commercial could air at `run`, beside those that have been counted.
fn Tally.allows(self, evening: Evening, slots: [Run], commercial: Commercial, run: Run) -> Bool {
  :ad_break(ad_break) = evening.running_order[run.item] else return false
  if run.end - run.start != commercial.length.seconds { return false }
  if run.start < slots[run.item].start or run.end > slots[run.item].end { return false }
  if run.start < commercial.window.from.seconds { return false }
  if run.end > commercial.window.to.seconds { return false }

  var added = Tally {}
  for second in run.start..run.end {
    if @seconds.has(second) { return false }
  }

  added.add(evening, run)
  for hour, seconds in added.by_hour {
    if seconds + (@by_hour.get(hour) else 0) > limit_of(evening, hour) { return false }
  }

  name = ad_break.program else return true
  limit = evening.limits.programs.get(name) else return false
  run.end - run.start + (@by_program.get(name) else 0) <= limit.seconds
}

// Where each commercial would air if none were moved.
fn bookings(evening: Evening, slots: [Run]) -> List<Run> {
  List.filled_by(evening.commercials.size, at => {
    commercial = evening.commercials[at]
    item = evening.running_order.find_where(each_item => {
      each_item is :ad_break(ad_break) and ad_break.id == commercial.booked_in
    }) else panic("no such break")

    ahead = evening.commercials[..at].filter(other => other.booked_in == commercial.booked_in)
    start = slots[item].start + ahead.sum(other => Int(other.length.seconds))
    Run { item, start, end: start + commercial.length.seconds }
  })
}

// Where each commercial would air if it kept its break and offset from the last recount.
fn homes_after(last: Recount, slots: [Run]) -> List<Run?> {
  last.outcomes.map(outcome => {
    run = try run_of(outcome)
    shift = slots[run.item].start - last.slots[run.item].start
    some(Run { item: run.item, start: run.start + shift, end: run.end + shift })
  })
}

fn has_aired(home: Run?, late_item: Int) -> Bool { home is some(run) and run.item < late_item }

// Whether the commercials all have homes, and all qualify there.
fn homes_qualify(evening: Evening, slots: [Run], homes: [Run?]) -> Bool {
  var tally = Tally {}
  for at, home in homes {
    run = home else return false
    if not tally.allows(evening, slots, evening.commercials[at], run) { return false }
    tally.add(evening, run)
  }

  true
}

fn tally_aired(evening: Evening, homes: [Run?], late_item: Int) -> Tally {
  var aired = Tally {}
  for home in homes {
    if home is some(run) and run.item < late_item { aired.add(evening, run) }
  }

  aired
}

// The limit that was already broken when the overrun began, if any was.
fn broken_limit(evening: Evening, homes: [Run?], late_item: Int) -> Problem? {
  aired = tally_aired(evening, homes, late_item)
  for hour in aired.by_hour.keys().sorted() {
    seconds = aired.by_hour.get(hour) else 0
    limit = limit_of(evening, hour)
    if seconds > limit { return :aired_over_hour_limit(hour, seconds, limit) }
  }

  for item in evening.running_order {
    :ad_break(ad_break) = item else continue
    name = ad_break.program else continue
    seconds = aired.by_program.get(name) else 0
    limit = evening.limits.programs.get(name) else panic("no such program")
    if seconds > limit.seconds {
      return :aired_over_program_limit(name, seconds, limit.seconds)
    }
  }

  none
}

// Plays the homes in the order that they air, and says why each one is displaced, if it is.
// What has aired can't be.
fn faults(evening: Evening, slots: [Run], homes: [Run?], late_item: Int) -> List<Reason?> {
  var found = List<Reason?>.filled(homes.size, none), tally = Tally {}
  var runs = List<(Int, Run)>()
  for at, home in homes {
    if home is some(run) { runs.push((at, run)) }
  }

  for (at, run) in runs.sorted_by(((_, each_run)) => (each_run.item, each_run.start)) {
    if run.item > late_item {
      found[at] = tally.fault(evening, slots[run.item], evening.commercials[at], run)
    }

    if found[at] is none { tally.add(evening, run) }
  }

  found
}

fn Tally.fault(self, evening: Evening, slot: Run, commercial: Commercial, run: Run) -> Reason? {
  if run.end > slot.end { return :cut_by_join }
  if run.start < commercial.window.from.seconds or run.end > commercial.window.to.seconds {
    return :misses_window
  }

  var after = copy self
  after.add(evening, run)
  for name, limit in evening.limits.programs {
    if (after.by_program.get(name) else 0) > limit.seconds { return :over_program_limit }
  }

  for second in run.start..run.end {
    hour = second / 3600
    if (after.by_hour.get(hour) else 0) > limit_of(evening, hour) { return :over_hour_limit(hour) }
  }

  none
}

// Where each commercial airs, if it does, in an evening that has been retimed.
data Board { evening: Evening, slots: List<Run>, late_item: Int, runs: List<Run?> }

fn Board.with_run(self, at: Int, run: Run?) -> Board {
  var board = copy self
  board.runs[at] = run
  board
}

// Every place, earliest first, at which a commercial that isn't on the board could be added.
fn Board.places(self, at: Int) -> List<Run> {
  var tally = Tally {}
  for placed in @runs {
    if placed is some(run) { tally.add(@evening, run) }
  }

  commercial = @evening.commercials[at]
  var places = List<Run>()
  for slot in @slots[@late_item..] {
    if @evening.running_order[slot.item] is not :ad_break(_) { continue }
    for start in slot.start..slot.end {
      run = Run { item: slot.item, start, end: start + commercial.length.seconds }
      if tally.allows(@evening, @slots, commercial, run) { places.push(run) }
    }
  }

  places
}

fn Board.advertisers_in(self, item: Int) -> Set<Text> {
  var names = Set<Text>()
  for at, placed in @runs {
    if placed is some(run) and run.item == item { names.add(@evening.commercials[at].advertiser) }
  }

  names
}

// Tries every way to add a commercial by moving one other that hasn't aired, and that may move.
fn Board.swapped(self, at: Int, may_move: fn(Int) -> Bool) -> Board? {
  for other, placed in @runs {
    run = placed else continue
    if run.item < @late_item or not may_move(other) { continue }
    without = @with_run(other, none)
    for place in without.places(at) {
      board = without.with_run(at, place)
      if board.places(other).first() is some(first) { return board.with_run(other, first) }
    }
  }

  none
}

// Leaves each commercial that has no fault in its home, and lets the others choose in turn.
fn before_swaps(evening: Evening, slots: [Run], homes: [Run?], late_item: Int) -> Board {
  var board = Board { evening, slots, late_item, runs: [] }, waiting = List<Int>()
  for at, fault in faults(evening, slots, homes, late_item) {
    board.runs.push(if fault is none { homes[at] } else { none })
    if fault is not none or homes[at] is none { waiting.push(at) }
  }

  while not waiting.is_empty() {
    var turn = 0
    for position, at in waiting {
      if chooses_sooner(evening.commercials[at], evening.commercials[waiting[turn]]) {
        turn = position
      }
    }

    at = waiting.remove(turn)
    advertiser = evening.commercials[at].advertiser
    places = board.places(at)
    apart = places.filter(place => not board.advertisers_in(place.item).has(advertiser))
    board.runs[at] = apart.first() else places.first()
  }

  board
}

fn chooses_sooner(one: Commercial, other: Commercial) -> Bool {
  if one.window.to != other.window.to { return one.window.to.seconds < other.window.to.seconds }
  one.length.seconds > other.length.seconds
}

fn run_of(outcome: Outcome) -> Run? {
  (:kept(airing) | :moved(airing, _) | :owed(:aired_outside_window(airing))) =
    outcome else return none
  Run { item: airing.item, start: airing.span.start, end: airing.span.end }
}

// What the model works out for one recount, before it looks at the library's answer.
data Setting {
  evening: Evening,
  late_item: Int,
  slots: List<Run>,
  bookings: List<Run>,  // As they've slid.
  homes: List<Run?>,    // The model keeps even those that a join cuts off.
}

fn Setting.new(drawn: Drawn, last: Recount?) -> Setting {
  Drawn { evening, turns } = drawn
  slots = play(evening, turns)
  slid = bookings(evening, slots)
  homes = if last is some(earlier) {
    homes_after(earlier, slots)
  } else {
    slid.map(run => some(run))
  }

  Setting { evening, late_item: turns[turns.size - 1].late_item, slots, bookings: slid, homes }
}

// Returns the recount once it has passed every check, or none if the evening is rightly refused.
// `last` is the audited recount of all but the last overrun, if there's more than one.
fn audited(drawn: Drawn, last: Recount? = none) -> Recount? {
  setting = Setting(drawn, last)
  overruns = drawn.overruns()
  if broken_limit(drawn.evening, setting.homes, setting.late_item) is some(problem) {
    expect recount(drawn.evening, overruns[0]) fails problem
    expect recount_night(drawn.evening, overruns) fails problem
    return none
  }

  result = recount_night(drawn.evening, overruns).recount
  if last is none { check_same(recount(drawn.evening, overruns[0]), result) }
  expect result.outcomes.size == drawn.evening.commercials.size
  check_slots(setting, result)
  check_past(setting, result.outcomes)
  check_places(setting, result.outcomes)
  check_moves(setting, result.outcomes)
  check_reasons(setting, result.outcomes, last)
  check_totals(setting, result)
  result
}

fn check_same(one: Recount, other: Recount) {
  expect one.slots == other.slots and one.outcomes == other.outcomes
  expect one.hours == other.hours and one.programs.entry_list() == other.programs.entry_list()
}

fn check_slots(setting: Setting, result: Recount) {
  expect result.slots.map(slot => (Int(slot.start), Int(slot.end)))
    == setting.slots.map(slot => (slot.start, slot.end))
}

// What has aired stays where it was, and is owed just if it missed its window.
fn check_past(setting: Setting, outcomes: [Outcome]) {
  for at, outcome in outcomes {
    run = setting.homes[at] else continue
    if run.item > setting.late_item { continue }
    window = setting.evening.commercials[at].window
    expect run_of(outcome) == run
    if window.from.seconds <= run.start and run.end <= window.to.seconds {
      expect if run == setting.bookings[at] { outcome is :kept(_) } else { outcome is :moved(_, _) }
    } else {
      expect outcome is :owed(:aired_outside_window(_))
    }
  }
}

// The rest have to qualify beside all that has aired, owed or not.
fn check_places(setting: Setting, outcomes: [Outcome]) {
  Setting { evening, late_item, slots, homes, .. } = setting
  var tally = tally_aired(evening, homes, late_item)
  for at, outcome in outcomes {
    if has_aired(homes[at], late_item) { continue }
    run = run_of(outcome) else continue
    expect outcome is not :owed(_)
    expect (outcome is :kept(_)) == (run == setting.bookings[at])
    expect run.item > late_item
    expect tally.allows(evening, slots, evening.commercials[at], run)
    tally.add(evening, run)
  }
}

// None is moved without need, none is owed that could have a place, and none could go home.
fn check_moves(setting: Setting, outcomes: [Outcome]) {
  Setting { evening, late_item, slots, homes, .. } = setting
  board = Board { evening, slots, late_item, runs: outcomes.map(each => run_of(each)) }
  if homes_qualify(evening, slots, homes) { expect board.runs == homes }

  unswapped = before_swaps(evening, slots, homes, late_item)
  check_swaps(unswapped, board, homes)
  check_who_gave_way(unswapped, board, homes)
  for at, outcome in outcomes {
    if outcome is :owed(_) and not has_aired(homes[at], late_item) {
      expect board.places(at).is_empty() and board.swapped(at, _ => true) is none
    }

    if homes[at] is some(home) and board.runs[at] != home {
      expect not board.with_run(at, none).places(at).has(home)
    }
  }
}

// Nothing that had a place before the swaps loses it, and each one that they move saves another,
// unless it goes back to its home.
fn check_swaps(before: Board, after: Board, homes: [Run?]) {
  var saved = 0, moved = 0
  for at, run in before.runs {
    if run is none {
      if after.runs[at] is not none { saved += 1 }
    } else {
      expect after.runs[at] is not none
      if after.runs[at] != run and after.runs[at] != homes[at] { moved += 1 }
    }
  }

  expect moved <= saved
  if saved == 0 { expect after.runs == before.runs }
}

// If a single swap was made, and one that had left its home could have given way, then no other
// has left its own.
fn check_who_gave_way(before: Board, after: Board, homes: [Run?]) {
  commercials = List.filled_by(homes.size, at => at)
  saved = commercials.filter(at => before.runs[at] is none and after.runs[at] is not none)
  [only] = saved else return
  if before.swapped(only, other => before.runs[other] != homes[other]) is none { return }

  expect commercials.all(at => {
    homes[at] is none or before.runs[at] != homes[at] or after.runs[at] == homes[at]
  })
}

// One that still qualified is never owed, and each of the others is reported with its fault. One
// that had no place, or is still in its home, keeps its reason.
fn check_reasons(setting: Setting, outcomes: [Outcome], last: Recount?) {
  Setting { evening, late_item, slots, homes, .. } = setting
  for at, fault in faults(evening, slots, homes, late_item) {
    has_lost_place = homes[at] is not none and run_of(outcomes[at]) != homes[at]
    match outcomes[at] {
      :kept(_) | :owed(:aired_outside_window(_)) => {}
      :moved(_, reason) | :owed(reason) if not has_lost_place => {
        expect last is some(earlier)
          and earlier.outcomes[at] is :moved(_, had) | :owed(had)
          and had == reason
      }
      :moved(_, reason) => expect reason == (fault else :makes_room)
      :owed(reason) => expect fault == reason
    }
  }
}

fn check_totals(setting: Setting, result: Recount) {
  evening = setting.evening
  var as_booked = Tally {}, as_slid = Tally {}, as_placed = Tally {}
  for run in bookings(evening, play(evening, [])) { as_booked.add(evening, run) }
  for run in setting.bookings {
    if run.end <= setting.slots[run.item].end { as_slid.add(evening, run) }
  }

  for outcome in result.outcomes {
    if run_of(outcome) is some(run) { as_placed.add(evening, run) }
  }

  tallies = [as_booked, as_slid, as_placed]
  expect tallies.all(counted => counted.by_hour.all((hour, _) => result.hours.has(hour)))
  for hour, total in result.hours {
    expect [total.booked, total.slid, total.placed]
      == tallies.map(counted => counted.by_hour.get(hour) else 0)
  }

  expect result.programs.keys() == evening.limits.programs.keys()
  for name, total in result.programs {
    expect [total.booked, total.slid, total.placed]
      == tallies.map(counted => counted.by_program.get(name) else 0)
  }
}

test "a recount agrees with the model" (kind: Kind, seed: u64) { _ = audited(draw(kind, seed)) }

test "evenings that agree with the model reach every kind of outcome" {
  set_time_limit(120s)
  var kinds = Set<Text>()
  for (kind, seed) in kinds_and_seeds(10_000) {
    result = audited(draw(kind, seed)) else {
      kinds.add("refused")
      continue
    }

    for outcome in result.outcomes {
      kinds.add(match outcome {
        :kept(_) => "kept"
        :moved(_, reason) => "moved {reason}"
        :owed(:aired_outside_window(_)) => "aired"
        :owed(reason) => "owed {reason}"
      })
    }
  }

  expect kinds.has("kept") and kinds.has("refused") and kinds.has("moved makes_room")
  expect kinds.has("aired")
  for reason in ["cut_by_join", "misses_window", "over_program_limit", "over_hour_limit(24)"] {
    expect kinds.has("moved {reason}") and kinds.has("owed {reason}")
  }
}

// Audits the recount after each overrun, and returns them all, or none if the evening is refused.
fn audited_in_turn(drawn: Drawn) -> List<Recount> {
  var recounts = List<Recount>()
  for count in 1..=drawn.turns.size {
    recounts.push(audited(drawn.first_turns(count), recounts.last()) else break)
  }

  recounts
}

test "each recount of a night agrees with the model" (kind: Kind, seed: u64) {
  _ = audited_in_turn(draw_night(kind, seed))
}

table name_of(outcome: Outcome) -> Str {
  :kept(_)                        => "kept"
  :moved(_, :makes_room)          => "gave way"
  :moved(_, _)                    => "moved"
  :owed(:aired_outside_window(_)) => "aired"
  :owed(_)                        => "owed"
}

test "nights that agree with the model go from each kind of outcome to each that can follow it" {
  set_time_limit(120s)
  var steps = Set<Text>()
  for (kind, seed) in kinds_and_seeds(10_000) {
    recounts = audited_in_turn(draw_night(kind, seed))
    for turn in 1..recounts.size {
      for at, outcome in recounts[turn].outcomes {
        steps.add("{name_of(recounts[turn - 1].outcomes[at])} to {name_of(outcome)}")
      }
    }
  }

  var expected: List<Text> = ["aired to aired"]
  names = ["kept", "gave way", "moved", "owed"]
  for from in names {
    for to in names { expected.push("{from} to {to}") }
  }

  // One that was owed keeps its reason, and making room is never why it was owed.
  expected.retain(step => step != "owed to gave way")
  expect steps.keys().sorted() == expected.sorted()
}
