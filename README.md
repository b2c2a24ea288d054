# Commercial breaks after overruns

When a live newscast runs long, later breaks slide into other hours. This library retimes the
evening, drops filler, and finds the commercials that a network join cuts off, that miss their
windows or that break a limit. It moves those it can, and lists the rest as owed.

## The command

    stet build -o tmp/breaks
    tmp/breaks examples/evening.json news-2 3:45

That recounts [the example evening](examples/evening.json) when the segment `news-2` runs 3 minutes
45 seconds long. [The report](examples/report.txt) has the new running order, the advertising in each
hour and program, and what's moved and owed. `-` in place of the file reads standard input.

It exits with 0 after a recount, even if something is owed, with 1 if the evening is refused, with 2
for a wrong command line or an unreadable file, and with 3 if the report couldn't be written.

## The evening

| Field | What it holds |
|-|-|
| `start` | The time of the first item. |
| `running_order` | The items, each with a `type` and its own `id`. A `segment`, a `filler` and a `break` have a `length`, and a break may name its `program`. A `join` has the time that it's `at`. |
| `commercials` | Each has an `id`, an `advertiser`, a `length`, the break that it's `booked_in`, and a `window` with `from` and `to`. Those in one break air in the order that they're listed. |
| `limits` | `per_hour` is the limit for each clock hour, apart from any that are listed in `hours`. `programs` has the total for each program that a break names. |

A time is `18:30` or `18:30:15`, and goes on past midnight, so 1 a.m. is `25:00`. A length is `0:30`,
`12:00` or `1:05:00`. The keys of `hours` are `00:00` to `23:00`, and apply after midnight too.
[NOTES.md](NOTES.md) has the finer rules, and the questions that the spec leaves open.

## The library

`recount`, in [src/recount.stet](src/recount.stet), does no input or output. An `Evening` can be
read from JSON or built as a record. In a module beside it:

```stet
import ./clock { Length }
import ./evening { Evening }
import ./recount { Overrun, recount }

pub fn owed_advertisers(source: Str) -> List<Text> {
  evening = Evening.from_json(source)
  result = recount(evening, Overrun { segment: "news-2", extra: Length { seconds: 225 } })
  var owed = List<Text>()
  for at, outcome in result.outcomes {
    if outcome is :owed(_) { owed.push(evening.commercials[at].advertiser) }
  }

  owed
}
```

A sold-out day of 576 commercials, with a quarter of them owed, takes about 0.2 seconds. The worst
case grows with the cube of the size, so the same over 99 hours takes about 11.

## What's proved, and what's only tested

These are proved of every recount that the library returns:

- Every network join is at its exact second. The items run end to end, so nothing runs over one.
- After the overrun, a filler airs only if it ends on time, and only a join shortens anything else.
- No clock hour and no program has more advertising than its limit. A commercial that straddles the
  hour counts in each by its actual seconds.
- Each commercial is owed or else placed once: whole, inside a break, within its window, and never
  at the same time as another.
- What came before the overrun keeps its time, and no commercial is moved there.
- No owed commercial could be added at any second of any break after the overrun, with the others
  left where they are.

Another arrangement of several commercials may still owe fewer. The search only moves one out of
the way at a time.

These are only tested, by examples and against a model that plays random evenings second by second:
that a sound evening is accepted, that commercials stay in their booked places when all of them still
qualify, and the totals that are reported. Examples alone test the reading of the file, the refusal
of mistakes in it, the reasons that are given, the choice among places, and the printed report. That
a recount always finishes without a panic is tested, and not proved.
