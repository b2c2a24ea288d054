# Commercial breaks after overruns

When a live newscast runs long, later breaks slide into other hours. This library retimes the
evening, drops filler, and finds the commercials that a network join cuts off, that miss their
windows or that break a limit. It moves those it can, and lists the rest as owed.

## The command

    stet build src/breaks/main.stet -o tmp/breaks
    tmp/breaks examples/evening.json news-2 3:45

That recounts [the example evening](examples/evening.json) when the segment `news-2` runs 3 minutes
45 seconds long. [The report](examples/report.txt) has the new running order, the advertising in each
hour and program, and what's moved and owed. `-` in place of the file reads standard input.

It exits with 0 after a recount, even if something is owed, with 1 if the evening is refused, with 2
for a wrong command line or an unreadable file, and with 3 if the report couldn't be written.

A commercial that aired before the overrun, but outside its window, stays in the running order and
is listed as owed. Its seconds count toward the limits, and it doesn't air again. If what has aired
is already over a limit, the evening is refused, and the message says which limit and how much has
aired.

## The evening

| Field | What it holds |
|-|-|
| `start` | The time of the first item. |
| `running_order` | The items, each with a `type` and its own `id`. A `segment`, a `filler` and a `break` have a `length`, and a break may name its `program`. A `join` has the time that it's `at`. |
| `commercials` | Each has an `id`, an `advertiser`, a `length`, the break that it's `booked_in`, and a `window` with `from` and `to`. Those in one break air in the order that they're listed. |
| `limits` | `per_hour` is the limit for each clock hour, apart from any that are listed in `hours`. `programs` has the total for each program that a break names. |

A time is `18:30` or `18:30:15`, and goes on past midnight, so 1 a.m. is `25:00`. A length is `0:30`,
`12:00` or `1:05:00`. The keys of `hours` are `00:00` to `23:00`, and apply after midnight too.
[NOTES.md](NOTES.md) has the finer rules.

## The library

Add it to your project with `stet add DIR station/breaks`, where DIR is this folder.
[breaks.stet](breaks.stet) lists what you can import. `recount` does no input or output, and an
`Evening` can be read from JSON or built as a record.

```stet
import station/breaks { Evening, Length, Overrun, recount }

pub fn owed_advertisers(source: [u8]) -> List<Text> {
  evening = Evening.from_json(source)
  result = recount(evening, Overrun { segment: "news-2", extra: Length { seconds: 225 } })
  var owed = List<Text>()
  for at, outcome in result.outcomes {
    if outcome is :owed(_) { owed.push(evening.commercials[at].advertiser) }
  }

  owed
}
```

That includes a commercial that aired outside its window. Its outcome is
`:owed(:aired_outside_window(airing))`, where `airing` says when it aired. No other owed one has
aired.

A sold-out day of 576 commercials, with a quarter of them owed, takes about 0.2 seconds. The worst
case grows with the cube of the size, so the same over 99 hours takes about 11.

## What's proved, and what's only tested

The claims are at the top of `recount`, in [src/recount.stet](src/recount.stet). They hold for every
`Evening` and every overrun.

**Which evenings are accepted**

- A recount always finishes, and never panics, unless memory runs out.
- Every sound evening is recounted, and every other is refused.
  [src/soundness.stet](src/soundness.stet) says what's sound: no id is repeated, the lengths meet
  each join, every commercial fits the break that it's booked in, every program has a limit, no
  window is over before the evening starts, the overrun names a segment, the evening still ends by
  99:59:59, and what has aired is within every limit.
- If that last is its only fault, the refusal names the earliest hour that's over, or else the first
  such program in the running order. It gives that limit, and all that had aired there.

**The running order**

- Every network join is at its exact second. The items run end to end, so nothing runs over one.
- A filler gives up just as much as the evening is late, and only a join shortens anything else.
- What came before the overrun keeps its time, and no commercial is moved there.

**The commercials**

- No clock hour and no program has more advertising than its limit, counting every second that airs,
  owed or not. A commercial that straddles the hour counts in each by its actual seconds.
- A commercial airs at most once: whole, inside a break, and never at the same time as another. It's
  owed just if it doesn't air within its window.
- Only a commercial that aired before the overrun can be outside its window. It stays where it
  aired, and is owed for that reason. Every other that has aired is `kept`.
- A break's commercials are booked end to end from its top, as they're listed. One that isn't owed
  is `kept` just if it has that place in its break.
- A commercial that hasn't aired is displaced just if it doesn't qualify in its booked place, beside
  the earlier ones that have aired or qualify. So it's the later one that a limit displaces. If it's
  moved or owed, the reason given is its first fault: the join, its window, its program, its hour.
- The displaced commercials choose in the order that their windows close, then longest first, then as
  listed. Each takes the earliest second that's left to it, before any swaps.
- A commercial that still qualified where it was booked is never owed, and nor is one that found a
  free place. Swaps move no more of those than they save from being owed, not counting any that go
  back to their booked places.
- If one that still qualified is moved, the reason given is that it makes room.
- No moved commercial could go back to its booked place, with the others left where they are.
- No owed commercial that hasn't aired could be added at any second of any break after the overrun,
  even by moving any one other commercial to any place where that one qualifies.
- The totals for each hour and program are the true ones: as booked, after the overrun and after the
  moves.

**Where the proofs stop**

- Moving two or more commercials at once may owe fewer, and another choice of swaps may move fewer.
- When several commercials could give way, one that's moved anyway does so first. That's proved of
  each swap, and only tested of a whole recount. No claim says which of its places it takes.
- They start from an `Evening` and end at a `Recount`, so reading the file, the command line and the
  printed report are only tested. So are the wording of a refusal, which mistake it names in an
  evening that has any other fault than a limit, and how long a recount takes.
- They rely on Stet's own library, such as its sort, and share three short functions with the code:
  `Item.id`, `Item.length` and `Span.length`.

**The tests**

- 6,000 random evenings, and more that the test runner draws, are checked against a model that plays
  them second by second and tries every swap.
- Their printed reports are read back. The rows under MOVED and OWED, the totals and the changes have
  to agree with the printed running order, and that with the recount. Random evenings also go through
  the command as JSON.
- Examples test the reading of the file, the messages and the exit codes, and damaged copies of the
  example evening mustn't cause a panic. The built program is run on a log of 99 hours.
- A new project adds the library, runs the example above, and reads when an owed commercial aired.

**Checked at run time:** that a time is within the clock, a commercial isn't 0:00 long, and a window
ends after it begins. A file that breaks one of these is refused, and code that builds such a record
panics.
