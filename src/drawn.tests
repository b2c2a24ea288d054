// Draws random evenings, for the tests that check a recount and its report.
import random
import ./clock { Length, Time }
import ./evening { Break, ClockHour, Commercial, Evening, Join, Limits, Segment, Window }
import ./recount { Overrun }

// An evening and its overruns, which are in running order.
pub data Drawn { evening: Evening, turns: List<Turn> }

// The segment at `late_item` runs `extra` seconds long.
pub data Turn { late_item: Int, extra: Int }

pub fn Drawn.overruns(self) -> List<Overrun> {
  @turns.map(turn => Overrun {
    segment: @evening.running_order[turn.late_item].id(),
    extra: Length { seconds: turn.extra },
  })
}

// The night as it was when only this many segments had run long.
pub fn Drawn.first_turns(self, count: Size) -> Drawn {
  Drawn { ..self, turns: copy @turns[..count] }
}

pub type Kind = varied | crowded | under_way | few_advertisers | later_day

// This many ways to draw, shared evenly among the kinds. They're the same in every run.
pub fn kinds_and_seeds(count: Size) -> List<(Kind, u64)> {
  List.filled_by(count, at => (Kind.all[at % Kind.all.size], u64(at / Kind.all.size)))
}

// An evening with one overrun.
pub fn draw(kind: Kind, seed: u64) -> Drawn {
  var rng = random.new(seed)
  match kind {
    :varied => varied(edit rng)
    :crowded => crowded(edit rng)
    :under_way => under_way(edit rng)
    :few_advertisers => few_advertisers(edit rng)
    :later_day => later_day(edit rng)
  }
}

fn some_length(edit rng: random.Rng, low: Int, high: Int) -> Length {
  Length { seconds: low + rng.below(high - low + 1) }
}

// Commercials are a few seconds long and the items crowd around the top of each hour, so that exact
// fits and straddles are common.
fn varied(edit rng: random.Rng) -> Drawn {
  start = 23 * 3600 - rng.below(60)
  var limits = Limits { per_hour: some_length(edit rng, 10, 60) }
  limits.hours[ClockHour { hour: 0 }] = some_length(edit rng, 0, 30)
  for name in ["A", "B"] { limits.programs[name] = some_length(edit rng, 5, 50) }

  var evening = Evening {
    start: Time { seconds: start },
    running_order: [],
    commercials: [],
    limits,
  }

  var now = start
  late_item = rng.below(4)
  for position in 0..late_item + 1 + rng.below(14) {
    id = "item {position}"
    length = some_length(edit rng, 0, 25)
    evening.running_order.push(match if position == late_item { 0 } else { rng.below(10) } {
      0 => :segment(Segment { id, length })
      1 => :segment(Segment { id, length: Length { seconds: 3599 - (now + rng.below(30)) % 3600 } })
      2 | 3 => :filler(Segment { id, length })
      4 => :join(Join { id, at: Time { seconds: now } })
      else => {
        sell(edit evening.commercials, edit rng, id, now, length.seconds)
        programs: List<Text?> = [none, "A", "B"]
        :ad_break(Break { id, length, program: programs[rng.below(3)] })
      }
    })

    now += evening.running_order[position].length()
  }

  rng.shuffle(edit evening.commercials)
  extra = rng.below([10, 60, 60, 4000][rng.below(4)])
  Drawn { evening, turns: [Turn { late_item, extra }] }
}

// Most windows hold the whole break as it's planned, and some have little to spare.
fn sell(
  edit commercials: List<Commercial>,
  edit rng: random.Rng,
  id: Str,
  start: Int,
  seconds: Int,
) {
  var unsold = seconds
  while rng.below(6) > 0 {
    length = some_length(edit rng, 1, 9)
    if length.seconds > unsold { return }
    unsold -= length.seconds
    from = if rng.below(20) == 0 { start + rng.below(seconds) } else { start - rng.below(4000) }
    to = start + seconds + rng.below([5, 60, 9000][rng.below(3)])
    commercials.push(Commercial {
      id: "spot {commercials.size}",
      advertiser: "Anyone",
      length,
      booked_in: id,
      window: Window { from: Time { seconds: from }, to: Time { seconds: to } },
    })
  }
}

// A few short breaks around midnight, with narrow windows and low limits. Many bookings are wrong
// to begin with, so displaced commercials compete for places and swaps are common.
fn crowded(edit rng: random.Rng) -> Drawn {
  start = 24 * 3600 - rng.below(30)
  var limits = Limits { per_hour: some_length(edit rng, 4, 24) }
  limits.hours[ClockHour { hour: 0 }] = some_length(edit rng, 4, 24)
  for name in ["A", "B"] { limits.programs[name] = some_length(edit rng, 2, 14) }

  var evening = Evening {
    start: Time { seconds: start },
    running_order: [:segment(Segment { id: "item 0", length: Length { seconds: 1 } })],
    commercials: [],
    limits,
  }

  var now = start + 1
  for position in 1..3 + rng.below(5) {
    id = "item {position}"
    if rng.below(8) == 0 {
      evening.running_order.push(:join(Join { id, at: Time { seconds: now } }))
      continue
    }

    length = some_length(edit rng, 2, 10)
    programs: List<Text?> = [none, "A", "B"]
    evening.running_order.push(:ad_break(Break { id, length, program: programs[rng.below(3)] }))

    var unsold: Int = length.seconds
    while unsold > 0 and rng.below(5) > 0 {
      runs = some_length(edit rng, 1, min(unsold, 5))
      unsold -= runs.seconds
      from = max(now + 6 - rng.below(25), start)
      evening.commercials.push(Commercial {
        id: "spot {evening.commercials.size}",
        advertiser: "Maker {evening.commercials.size}",
        length: runs,
        booked_in: id,
        window: Window {
          from: Time { seconds: from },
          to: Time { seconds: from + runs.seconds + rng.below(40) },
        },
      })
    }

    now += length.seconds
  }

  rng.shuffle(edit evening.commercials)
  Drawn { evening, turns: [Turn { late_item: 0, extra: rng.below(8) }] }
}

// A crowded evening whose overrun comes later, so some of those wrong bookings have already aired.
fn under_way(edit rng: random.Rng) -> Drawn {
  var drawn = crowded(edit rng)
  late_item = 2 + rng.below(drawn.evening.running_order.size - 1)
  drawn.turns[0].late_item = late_item
  drawn.evening.running_order.insert(late_item, :segment(Segment {
    id: "live",
    length: Length { seconds: 0 },
  }))

  drawn
}

// An evening that's sold to three advertisers, so a displaced commercial finds its own in some
// breaks and not in others.
fn few_advertisers(edit rng: random.Rng) -> Drawn {
  var drawn = if rng.below(2) == 0 { varied(edit rng) } else { crowded(edit rng) }
  for edit commercial in drawn.evening.commercials {
    commercial.advertiser = ["Acme", "acme", "Acme Tools"][rng.below(3)]
  }

  drawn
}

// An evening that's up to two days later. On each day, some of the hours around midnight have
// limits of their own.
fn later_day(edit rng: random.Rng) -> Drawn {
  var drawn = if rng.below(2) == 0 { varied(edit rng) } else { under_way(edit rng) }
  edit evening = drawn.evening
  shift = rng.below(3) * 24 * 3600
  evening.start.seconds += shift
  for edit item in evening.running_order {
    if edit item is :join(join) { join.at.seconds += shift }
  }

  for edit commercial in evening.commercials {
    commercial.window.to.seconds += shift
    commercial.window.from.seconds += shift
  }

  for hour in [23, 24, 25, 47, 48, 49, 71, 72, 73] {
    if rng.below(2) == 0 {
      evening.limits.hours[ClockHour { hour }] = some_length(edit rng, 0, 40)
    }
  }

  drawn
}

// One evening with several overruns, in running order. It's a drawn one with a few live segments
// added, which are planned to take no time. Any of its segments may run long.
pub fn draw_night(kind: Kind, seed: u64) -> Drawn {
  drawn = draw(kind, seed)
  var rng = random.new(~seed), evening = drawn.evening
  for live in 0..1 + rng.below(3) {
    segment = Segment { id: "live {live}", length: Length { seconds: 0 } }
    evening.running_order.insert(1 + rng.below(evening.running_order.size), :segment(segment))
  }

  var turns = List<Turn>()
  for late_item, item in evening.running_order {
    if item.id() == drawn.overruns()[0].segment {
      turns.push(Turn { late_item, extra: drawn.turns[0].extra })
    } else if item is :segment(_) and rng.below(4) > 0 {
      turns.push(Turn { late_item, extra: rng.below([4, 10, 30, 4000][rng.below(4)]) })
    }
  }

  Drawn { evening, turns }
}
