// Which commercial airs when. A schedule always keeps every rule, so whoever adds a commercial has
// to prove that it fits. Only what has already aired can be outside its window.
part proofs/gaps

import ./clock { Seconds, Span, hour_count, seconds_per_hour }
import ./evening { Evening }
import ./places { Airing }
import ./rules

pub type Schedule {
  pub readonly evening: read Evening,
  pub readonly slots: [Span],           // One for each item of the running order.
  pub readonly airings: List<Airing?>,  // One for each commercial, and none if it isn't placed.
  pub readonly late_item: Size,         // The segment that runs long. What's before it has aired.

  // These follow from the airings, and are kept so that a placement is quick to test.
  hour_seconds: List<Int>,
  program_room: Map<Text, Int>,  // What's left of each program's limit.
  occupants: List<List<Size>>,   // For each item, the commercials in it.
  sold_seconds: List<Int>,       // And their total length.
}
  claim @slots.size == @evening.running_order.size and rules.are_in_order(@slots)
  claim rules.programs_have_limits(@evening)
  claim rules.are_well_placed(@evening, @slots, @airings, @late_item)
  claim rules.keeps_hour_limits(@evening, @airings)
  claim rules.keeps_program_limits(@evening, @airings)
  claim every one in 0..@airings.size {
    every other in 0..@airings.size {
      if one != other and @airings[one] is some(airing) {
        not rules.clashes(@airings[other], airing.item, airing.span.start, airing.span.end)
      }
    }
  }

  // The kept totals and lists are never out of date.
  claim @hour_seconds.size == hour_count
    and every hour in 0..hour_count { @hour_seconds[hour] == rules.hour_total(@airings, hour) }
  claim every program, limit in @evening.limits.programs {
    @program_room.get(program) is some(room)
      and room == limit.seconds - rules.program_total(@evening.running_order, @airings, program)
  }
  claim @sold_seconds.size == @slots.size and every item, slot in @slots {
    @sold_seconds[item] == seconds_taken(@airings, item, slot.start, slot.end)
  }
  claim @occupants.size == @slots.size and every item in 0..@occupants.size {
    every commercial in @occupants[item] {
      commercial < @airings.size and @airings[commercial] is some(airing) and airing.item == item
    }
  }
  claim every commercial in 0..@airings.size {
    if @airings[commercial] is some(airing) {
      airing.item < @occupants.size and @occupants[airing.item].has(commercial)
    }
  }

pub spec fn Schedule.allows(self, commercial: Int, item: Int, start: Int) -> Bool {
  rules.qualifies(@evening, @slots, @airings, commercial, item, start)
}

pub spec fn Schedule.fits(self, commercial: Int, place: Airing) -> Bool {
  rules.fits(@evening, @slots, @airings, commercial, place)
}

// The place is before the overrun, and the commercial keeps every rule there but perhaps its
// window.
spec fn Schedule.could_have_aired(self, commercial: Int, place: Airing) -> Bool {
  if not 0 <= commercial < @airings.size { return false }

  after = @airings.with_item_at(commercial, place)
  place.item < @late_item
    and rules.are_well_placed(@evening, @slots, after, @late_item)
    and rules.keeps_hour_limits(@evening, after)
    and rules.keeps_program_limits(@evening, after)
    and every other in @airings {
      not rules.clashes(other, place.item, place.span.start, place.span.end)
    }
}

// It's the same evening, with the same timing.
pub spec fn Schedule.has_timing_of(self, other: Schedule) -> Bool {
  identical(@evening, other.evening) and @slots == other.slots and @late_item == other.late_item
}

// What stops a commercial from starting at a given second.
pub type Obstacle =
  | outside_break
  | outside_window
  | program_full
  | hour_full(Size)
  | taken(until: Seconds)

// Returns a schedule with nothing placed.
pub fn Schedule.new(evening: Evening, slots: [Span], late_item: Size) -> Schedule {
  require slots.size == evening.running_order.size
  proved require rules.are_in_order(slots) and rules.programs_have_limits(evening)
  claim identical(result.evening, evening)
    and result.slots == slots
    and result.late_item == late_item
  claim every airing in result.airings { airing is none }

  var program_room = Map<Text, Int>()
  for program, limit in evening.limits.programs { program_room[program] = limit.seconds }

  Schedule {
    evening,
    slots,
    airings: List<Airing?>.filled(evening.commercials.size, none),
    late_item,
    hour_seconds: List.filled(hour_count, 0),
    program_room,
    occupants: List<List<Size>>.filled(slots.size, []),
    sold_seconds: List.filled(slots.size, 0),
  }
}

// Returns none if the commercial, which isn't placed, may start at `start` in the break at `item`.
pub fn Schedule.obstacle(self, commercial: Size, item: Size, start: Int) -> Obstacle? {
  proved require commercial < @airings.size and item < @slots.size
  claim never panics
  claim (result is none) == @allows(commercial, item, start)

  length = @evening.commercials[commercial].length.seconds
  slot = @slots[item]
  if @evening.running_order[item] is not :ad_break(_) { return :outside_break }
  if start < slot.start or start > slot.end - length { return :outside_break }

  span = Span { start, end: start + length }
  if not @evening.commercials[commercial].window.holds(span) { return :outside_window }

  if @evening.running_order[item].program() is some(program) {
    room = @program_room.get(program) else panic("a Plan checks that it has a limit")
    if length > room { return :program_full }
  }

  for hour in span.first_hour()..span.end_hour() {
    if span.seconds_in_hour(hour) > @hour_room(hour) { return :hour_full(hour) }
  }

  for other in @occupants[item] {
    airing = @airings[other] else panic("an occupant is placed")
    if airing.span.overlaps(span) { return :taken(airing.span.end) }
  }

  none
}

// Returns the first second at which the commercial may start in the break at `item`.
pub fn Schedule.earliest_start(self, commercial: Size, item: Size) -> Int? {
  proved require commercial < @airings.size and item < @slots.size
  claim never panics
  claim if result is some(first) { @allows(commercial, item, first) }
  claim if result is some(first) {
    every second: Int { second >= first or not @allows(commercial, item, second) }
  } else {
    every second: Int { not @allows(commercial, item, second) }
  }

  // This saves stepping past each commercial in a full break.
  unsold = @slots[item].length() - @sold_seconds[item]
  if unsold < @evening.commercials[commercial].length.seconds {
    proof needs_unsold_time(self, commercial, item)
    return none
  }

  var start: Int = max(@slots[item].start, @evening.commercials[commercial].window.from.seconds)
  while @obstacle(commercial, item, start) is some(obstacle) {
    invariant every second: Int { second >= start or not @allows(commercial, item, second) }

    start = match obstacle {
      :outside_break | :outside_window | :program_full => return none
      :taken(until) => until
      // It may still straddle the end of the hour, by as many seconds as the hour has left.
      :hour_full(hour) => (hour + 1) * seconds_per_hour - @hour_room(hour)
    }
  }

  start
}

// Whether the break at `item` has a commercial of the same advertiser as this one.
pub fn Schedule.has_advertiser_of(self, commercial: Size, item: Size) -> Bool {
  proved require commercial < @airings.size and item < @slots.size
  claim never panics
  claim result == rules.meets_advertiser(@evening, @airings, commercial, item)

  commercials = @evening.commercials
  @occupants[item].any(other => commercials[other].advertiser == commercials[commercial].advertiser)
}

fn Schedule.hour_room(self, hour: Size) -> Int {
  @evening.limits.for_hour(hour) - @hour_seconds[hour]
}

// Puts a commercial on the air. Nothing is tested here, so ask `obstacle` or `earliest_start`
// first.
pub fn Schedule.add(edit self, commercial: Size, airing: Airing) {
  proved require commercial < @airings.size and @airings[commercial] is none
  proved require @fits(commercial, airing) or @could_have_aired(commercial, airing)
  claim never panics
  claim @has_timing_of(old self)
  claim @airings == (old @airings).with_item_at(commercial, airing)

  Airing { item, span } = airing
  proof is_never_oversold(@airings, item, @slots[item].start, @slots[item].end)
  @airings[commercial] = airing
  @occupants[item].push(commercial)
  @sold_seconds[item] += span.length()
  add_to_hours(edit @hour_seconds, span, 1)
  if @evening.running_order[item].program() is some(program) {
    @program_room.get_or_insert(program, 0) -= span.length()
  }
}

// Takes a commercial off the air. The others stay where they are.
pub fn Schedule.remove(edit self, commercial: Size) {
  proved require commercial < @airings.size
  claim never panics
  claim @has_timing_of(old self)
  claim @airings == (old @airings).with_item_at(commercial, none)
  claim if (old @airings)[commercial] is some(airing) and airing.item >= @late_item {
    @fits(commercial, airing)
  }

  Airing { item, span } = @airings[commercial] else return
  @airings[commercial] = none
  @occupants[item].retain(other => other != commercial)
  @sold_seconds[item] -= span.length()
  add_to_hours(edit @hour_seconds, span, -1)
  if @evening.running_order[item].program() is some(program) {
    @program_room.get_or_insert(program, 0) += span.length()
  }
}

fn add_to_hours(edit hour_seconds: List<Int>, span: Span, sign: Int) {
  require hour_seconds.size == hour_count
  claim hour_seconds.size == hour_count
  claim every at in 0..hour_count {
    hour_seconds[at]
      == (old hour_seconds)[at] + sign * rules.share_of_hour(span.start, span.end, at)
  }

  for hour in span.first_hour()..span.end_hour() {
    hour_seconds[hour] += sign * span.seconds_in_hour(hour)
  }
}
