# Commercial breaks after overruns

When a live newscast runs long, the commercial breaks after it slide later. A commercial can then
miss the time that its advertiser bought, or put an hour over its limit on advertising. This library
and its command work out the new evening for a station's traffic desk. They move the commercials that
can be moved, and list the rest.

These are the words that the report and this page use.

- The **running order** is the evening's list of segments, breaks, filler and joins. With its
  commercials, it's called the **log**.
- A **segment** is part of a program. An **overrun** is a segment running long. Nothing else can run
  long, and everything before that segment counts as having aired.
- **Filler** is something that can be shortened or dropped to make up time, such as a trailer.
- A **join** is the fixed moment when the station switches to the network. It never moves. If
  dropping filler isn't enough, the join cuts off whatever is on the air, and what should have aired
  before it but hasn't started is lost.
- A commercial's **window** is the time of day that its advertiser bought.
- A commercial is **owed** if it doesn't air within its window, so the station has to make it up to
  the advertiser.

## Recounting an evening

Run these two commands in this folder. They build the program, and recount
[the example evening](examples/evening.json) when the segment `news-2` runs 3 minutes 45 seconds long.

    stet build src/breaks/main.stet -o tmp/breaks
    tmp/breaks examples/evening.json news-2 3:45

The report begins with the new running order, and ends with what's moved and owed.

```text
RUNNING ORDER
Start     Length  Item                Change
18:00:00   14:00  news-1
18:14:00    1:00  break-1
18:14:00    1:00    C1 Harbor Bank
18:15:00   44:45  news-2              3:45 long
18:59:45    1:30  break-2             3:45 late
18:59:45    0:30    C2 Lakeside Ford
19:00:45    0:30    C4 City Dental
19:01:15    0:00  promo               dropped
19:01:15   28:45  quiz                2:45 late, 0:45 cut by the join
19:30:00    0:00  break-3             lost to the join
19:30:00    0:00  trailer             dropped
19:30:00    0:00  network             network join
19:30:00   40:00  drama
20:10:00    1:30  break-4
20:10:00    0:30    C6 State Fair
20:10:30    0:30    C5 Mattress Barn  moved from break-3

MOVED
Commercial  Advertiser     From     To       At        Why
C5          Mattress Barn  break-3  break-4  20:10:30  cut by a network join

OWED
Commercial  Advertiser   Length  Window                Why
C3          Joe's Diner  0:30    17:00:00 to 19:00:00  outside its window
```

Dropping both fillers isn't enough, so `break-3` is lost to the join at 19:30. Its commercial, C5,
moves to `break-4`. C3 has slid past the end of its window at 19:00, and no break has room for it
before then, so it's owed. [The whole report](examples/report.txt) also has the advertising in each
hour and each program.

The command reads standard input if you give `-` in place of the file. It exits with 0 after a
recount, even if something is owed, with 1 if the evening is refused, with 2 for a wrong command line
or an unreadable file, and with 3 if the report couldn't be written.

## What's proved, and what's only tested

These are proved for every evening that's accepted, with any number of overruns.

- No join moves by even a second, and what has already aired stays as it was.
- No hour or program is over its limit. A commercial that straddles the hour counts in each hour by
  its actual seconds.
- Every commercial airs once within its window, or is listed as owed. None airs twice.
- Unless it has already aired outside its window, none is owed while a break that's still to come has
  a place for it, or while moving one other commercial would make one. Moving two or more at once
  might owe fewer.

Reading the file and the command line, printing the report and the messages, and the time that a
recount takes are only tested. [The last section](#the-proofs-and-tests-in-full) has the full account.

## When more segments run long

Add a segment and a length for each overrun, in any order.

    tmp/breaks examples/evening.json news-2 3:45 drama 1:49:30

Each overrun is recounted in turn, in running order, from where the last recount left the evening. So
a move that the desk has made stands, even if the original place would now do, and an owed commercial
that hasn't aired tries again. There's one report, which compares the night after the last overrun
with the original log. With two or more overruns, it ends with what has changed since the run for all
but the last of them, in running order. A commercial that only slides with its break isn't a change.

```text
SINCE THE LAST RECOUNT
Compared with the run for: news-2 3:45
Commercial  Advertiser     Was      Now      At
C5          Mattress Barn  break-4  break-4  21:59:30
C6          State Fair     break-4  break-4  22:00:00
```

**Repeat your earlier lengths exactly, and add one overrun at a time,** each later in the running
order than the last. Otherwise this section isn't what you have to key in, since a run can't know what
you were told before. It can leave out moves if you add two overruns at once, and if you correct an
earlier length, even by a second, it can move a commercial that has already aired. So check that the
run it names is the last one that you keyed in.

A segment that's named twice is refused, even with the same length, since the second length might be
more or a total.

## How commercials are moved

A commercial's **place** is its break and its offset in that break. It **qualifies** in a place if it
fits there whole, overlaps no other, is within its window and breaks no limit. One that no longer
qualifies in its place is **displaced**. A recount then takes these steps.

1. The displaced commercials choose in the order that their windows close, then longest first, then
   as they're listed. That order holds even if a 0:15 takes the gap that a 1:00 needed.
2. Each takes the earliest free place in a break that has no commercial of its advertiser, which may
   be its own break. If there's none, it takes the earliest in any break, even back to back, so as
   not to be owed.
3. For each that's left, the recount seeks a **swap**, in which one other commercial moves to make
   room. It asks those that are moved anyway before those that still qualify where they are.
4. A commercial goes back to the place that it had, if those moves let it qualify there again. The
   steps repeat until nothing changes, and any commercial that still has no place is owed.

Advertisers aren't always kept apart. Swaps and going back take no notice of them, and dropped filler
can bring two of one advertiser together, when the breaks on either side of it meet. Avoiding an
advertiser can also leave another commercial owed, by taking the gap that it needed.

A commercial that aired before an overrun, but outside its window, stays in the running order and is
listed as owed. Both rows say `aired outside its window`. Its seconds count toward the limits and in
every total, and it doesn't air again, even if its window is still to come. If what has aired is
already over a limit, the evening is refused, and the message says which limit and how much has aired.

## Writing an evening

An evening is a JSON file with these fields. Any other field is refused.

| Field | What it holds |
|-|-|
| `start` | The time of the first item. |
| `running_order` | The items, each with a `type` and its own `id`. A `segment`, a `filler` and a `break` have a `length`, and a break may name its `program`. A `join` has the time that it's `at`. |
| `commercials` | Each has an `id`, an `advertiser`, a `length`, the break that it's `booked_in`, and a `window` with `from` and `to`. Those in one break air in the order that they're listed. |
| `limits` | `per_hour` is the limit for each clock hour, apart from any that are listed in `hours`. `programs` has the total for each program that a break names. |

A time is `18:30` or `18:30:15`, and goes on past midnight, so 1 a.m. is `25:00`. A length is `0:30`,
`12:00` or `1:05:00`.

**A window is always read as written.** `01:00` to `02:00` is on the log's first day, even if you meant
`25:00` to `26:00`. That slip is caught only when the window ends before the log starts, or just as it
does. So a log from 18:00 is refused, with a hint, but in one from 00:00, a commercial booked at 25:10
is displaced as outside its window, with no warning.

The keys of `hours` are `00:00` to `99:00`. One up to `23:00` applies on every day of the log. A later
one is for that hour alone, and wins, whether it's higher or lower. So a log that starts at 05:30 can
have `"05:00": "6:00"` for its first half hour, and `"29:00": "12:00"` for the next morning. In code,
that key is `ClockHour { hour: 29 }`.

[NOTES.md](NOTES.md) has the finer rules.

## The library

Add it to your project with `stet add DIR station/breaks`, where DIR is this folder.
[breaks.stet](breaks.stet) lists what you can import. `recount` does no input or output, and an
`Evening` can be read from JSON or built as a record.

```stet
import station/breaks { Evening, Length, Overrun, recount }

pub fn owed_advertisers(source: [u8]) -> List<Text> {
  evening = Evening.from_json(source)
  result = recount(evening, Overrun { segment: "news-2", extra: Length { seconds: 225 } })
  var owed = List<Text>()
  for at, outcome in result.outcomes {
    if outcome is :owed(_) { owed.push(evening.commercials[at].advertiser) }
  }

  owed
}
```

That includes a commercial that aired outside its window. Its outcome is
`:owed(:aired_outside_window(airing))`, where `airing` says when it aired. No other owed one has
aired.

`recount_night` takes one or more overruns. The `Night` that it returns has the `overruns` in
running order, the `recount` after the last of them, and the `changes` that the last recount made.
After just one overrun, those are changes to the original log. `report_night(evening, night)` is the
report that the command prints.

```stet
import station/breaks { Evening, Overrun, recount_night }

pub fn newly_owed(evening: Evening, overruns: [Overrun]) -> List<Text> {
  lost = recount_night(evening, overruns).changes.filter(change => change.now is none)
  lost.map(change => evening.commercials[change.commercial].advertiser)
}
```

## How long it takes

Sold-out logs take the longest, since a swap is sought for each commercial that's owed.

| The log | Commercials | Overruns | Seconds |
|-|-:|-:|-:|
| A day with every break full | 1,536 | 8 | under 0.1 |
| A day that's oversold by the hour, with room in its breaks | 768 | 96 | 0.2 |
| 99 hours with every break full | 2,376 | 1 | 0.1 |
| A day that's oversold by the hour, with 36 different lengths | 1,100 | 8 | 1 |
| The same over 99 hours | 4,500 | 1 | 5 |
| A day that's one oversold program, with a different wide window for each commercial | 1,536 | 8 | 2 |
| The same over 99 hours | 6,336 | 1 | 20 |

The last four are the slowest kinds that were found. The worst case grows with the cube of the size.
Each further overrun is another recount, of what's left of the night.

## Finding your way in the source

Start with [src/places.stet](src/places.stet), which explains the code's words for where a commercial
is. Then read the end of `recount_from`, in [src/recount.stet](src/recount.stet), which takes the
steps of one recount.

| In src/ | What it does |
|-|-|
| evening, plan | Read the evening, check it, and time it as it was booked. |
| night | Runs one recount for each overrun. |
| timeline | Retimes the running order. |
| homes | Finds the commercials that are displaced. |
| moves, and moves/ | Choose free places, seek swaps and move commercials back. |
| schedule | Holds the places, and says where a commercial qualifies. |
| totals, changes, report | Add up the advertising, and write it all out. |
| rules, soundness | Define the terms that the claims are written in. |
| breaks/ | Has the command, and its tests with a file for each subject. |

To check a change, run `stet prove --thorough` and then `stet test --thorough --scripts`.

## The proofs and tests in full

The claims are at the top of `recount` and `recount_from`, in [src/recount.stet](src/recount.stet),
and of `recount_night`, in [src/night.stet](src/night.stet). They hold for every `Evening` and any
overruns.

**Which evenings are accepted**

- A recount always finishes, and never panics, unless memory runs out.
- Every sound evening is recounted, and every other is refused.
  [src/soundness.stet](src/soundness.stet) says what's sound: no id is repeated, the lengths meet
  each join, every commercial fits the break that it's booked in, every program has a limit, no
  window is over before the evening starts, each overrun names a different segment, the evening
  still ends by 99:59:59, and what aired before the first overrun is within every limit.
- If its only fault is that what has aired is over a limit, `recount` names the earliest hour that's
  over, or else the first such program in the running order. It gives that limit, and all that had
  aired there.

**A night of several overruns**

- Each overrun is recounted once, in running order, from the last recount and with no knowledge of a
  later one. The first is what `recount` gives.
- At the end of the night, every item and commercial before an overrun's segment has the times that
  it had when that overrun began, and nothing has been added there.
- However many overruns there are, no join moves, no hour or program is over its limit, and every
  commercial airs once within its window or is owed. None airs twice.
- The changes are just the commercials whose break or offset differs from the last recount's, or
  that lost a place or gained one, in the order that they're listed. Each has its true old and new
  places.

The next two lists hold of each recount. A commercial's **home** is the place that the recount finds
it in: its place in the original log at first, and after that, the one that the last recount gave it.
One that had no place counts as displaced.

**The running order**

- Every network join is at its exact second. The items run end to end, so nothing runs over one.
- A filler gives up just as much as the evening is late, and only a join shortens anything else.
- What came before the overrun keeps its time, and no commercial is moved there.

**The commercials**

- No clock hour and no program has more advertising than its limit, counting every second that airs,
  owed or not. A commercial that straddles the hour counts in each by its actual seconds. An hour's
  limit is its own if it has one, else that of its hour of the clock, else `per_hour`.
- A commercial airs at most once: whole, inside a break, and never at the same time as another. It's
  owed just if it doesn't air within its window.
- Only a commercial that aired before the first overrun can be outside its window. It stays where it
  aired, and is owed for that reason. No other that has aired is owed.
- In the original log, a break's commercials are end to end from its top, as they're listed. One
  that isn't owed is `kept` just if it has that place in its break.
- A commercial that hasn't aired is displaced just if it doesn't qualify in its home, beside the
  earlier ones that have aired or qualify. So it's the later one that a limit displaces, and none is
  displaced because of its advertiser.
- If a displaced commercial loses its home, and is moved or owed, the reason given is its first
  fault: the join, its window, its program, its hour.
- One that was moved and keeps that place keeps its reason. So does one that was owed, unless it's
  back in its original place. It's proved that a recount keeps the reasons that it's handed. Handing
  them on from the last recount is only tested.
- The displaced commercials choose in the order that their windows close, then longest first, then as
  listed. Each takes the earliest second at which it qualifies in a break without its advertiser, or
  if there's none, the earliest in any break. If no advertiser has two commercials, that's just the
  earliest of all. Swaps come afterwards, and can move it again, even next to its own advertiser.
- A commercial that still qualified in its home is never owed, and nor is one that found a free
  place. Swaps move no more of those than they save from being owed, not counting any that go back
  to their homes.
- If one that still qualified is moved, the reason given is that it makes room, unless it's back in
  its original place.
- No moved commercial could go back to its home, with the others left where they are.
- No owed commercial that hasn't aired could be added at any second of any break after the overrun,
  even by moving any one other commercial to any place where that one qualifies.
- The totals for each hour and program are the true ones: in the original log, in that log as all
  the overruns so far have slid it, and after the moves. The second of those leaves out any
  commercial that a join cuts, even in part.

**Where the proofs stop**

- Moving two or more commercials at once may owe fewer, and another choice of swaps may move fewer.
- When several commercials could give way, one that's moved anyway does so first. That's proved of
  each swap, and only tested of a whole recount. No claim says which places a swap gives the two.
- A commercial that takes a place which a swap left free avoids its advertiser as any other does.
  That's proved of each such choice, and not of a whole recount. That swaps take no notice of
  advertisers is only tested.
- Reading the file and the command line, and printing the report, are only tested. That includes the
  line that names the run which the changes are compared with.
- Which fault a refusal names is only tested, apart from the limit that `recount` names. The command
  calls `recount_night`, so all of its messages are only tested.
- Nothing is proved about how long a recount takes.
- The proofs rely on Stet's own library, such as its sort. They also share five short functions with
  the code, and could miss a mistake in one: `Item.id`, `Item.length`, `Span.length`,
  `Outcome.airing` and `Outcome.why_displaced`.

**The tests**

- 10,000 random evenings, and more that the test runner draws, are checked against a model that plays
  them second by second and tries every swap. So is each recount of 10,000 random nights, most with
  several overruns. They have one advertiser, up to three, or one for each commercial, and some
  are on a later day, with limits for single hours.
- The printed reports of those evenings, and of half the nights, are read back. The rows under MOVED
  and OWED, the totals and the changes have to agree with the printed running order, and that with
  the recount. SINCE THE LAST RECOUNT has to be just how that running order differs from the last
  one. Random evenings and nights also go through the command as JSON.
- Examples test the reading of the file, the messages and the exit codes, and damaged copies of the
  example evening mustn't cause a panic. The built program is run on a log of 99 hours, and on a day
  in which every hour runs long.
- The built program has 5 seconds of CPU time for each of the first three logs in the table above,
  and for each of 30 random days that are sold out by the break, the hour or the program.
- The commands above have to print what's shown.
- A new project adds the library, runs the examples above, and reads when an owed commercial aired.

**Checked at run time:** that a time is within the clock, a commercial isn't 0:00 long, and a window
ends after it begins. A file that breaks one of these is refused, and code that builds such a record
panics. So does a call of `recount_night` with no overruns.
