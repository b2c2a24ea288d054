# Reviews

## 2027-01-08, of ad6f726

I found no wrong answer and no panic. The one bug is in the time that a large, full log takes.

### Bug: a day with every break full can take nearly two minutes

This script, as full.py, writes such a log. It takes the hours, the breaks in each hour, and the
seconds of each commercial in a break.

```python
import json, sys
hours, breaks, *spots = map(int, sys.argv[1:])
length = lambda s: f"{s // 60}:{s % 60:02}"
items, ads = [], []
for b in range(hours * breaks):
    items += [{"type": "segment", "id": f"s{b}", "length": length(3600 // breaks - sum(spots))},
              {"type": "break", "id": f"b{b}", "length": length(sum(spots)),
               "program": f"P{b // breaks}"}]
    ads += [{"id": f"C{b}-{n}", "advertiser": f"A{n}", "length": length(s), "booked_in": f"b{b}",
             "window": {"from": "00:00", "to": f"{hours}:00"}} for n, s in enumerate(spots)]
items.append({"type": "join", "id": "network", "at": f"{hours}:00"})
limits = {"per_hour": "20:00", "programs": {f"P{h}": "20:00" for h in range(hours)}}
print(json.dumps({"start": "00:00", "running_order": items, "commercials": ads, "limits": limits}))
```

| Arguments of full.py | Commercials | Overruns | Owed | Took |
|-|-|-|-|-|
| `24 4`, then `15` 16 times | 1,536 | `s0 4:00:00`, and `1:00` for each of s4, s8, … s28 | 272 | 107 s |
| the same | 1,536 | `s0 4:00:00` | 256 | 18 s |
| `24 4`, then `30` 8 times | 768 | as in the first row | 136 | 13 s |
| `99 6 15 30 15 60` | 2,376 | `s0 24:45:00` | 596 | 50 s |

**Right:** a few seconds, since the desk is waiting while the news is on the air, and in these logs
no break has a free second and nothing is moved. The last row is the sold-out 99 hours, a quarter
owed, for which README.md gives about 11 s as the worst case. On the same machine, the log in
test/large.py does take 11 s, but its breaks aren't full.

It takes a whole day's log to hurt: a full six-hour evening took 0.4 s. The second row was as slow
before the last ticket.

### For the owner to decide

Each of these follows the written rules, but could hurt. Each starts from the example evening, with
`news-2 3:45`. "The longer evening" adds a 10:00 drama-2 and a 1:30 break-5 in Drama.

1. **Avoiding an advertiser can leave another one owed.** In the longer evening, make break-3 1:30,
   trailer 0:30, break-4 and break-5 1:00, and Drama's limit 3:00. Make C5 and C6 0:15s for Mattress
   Barn. Add a 0:15 for City Dental after each, with the same break and window, and last in break-3
   a 1:00 for Harbor Bank (19:00 to 23:00). Both displaced 0:15s pass over break-4 for break-5, and
   the 1:00 is owed. Before the last ticket, all three aired. Of 1,000 busy evenings with a
   20-minute overrun, 12 now owe more commercials, and 11 fewer.
2. **An advertiser can still be twice in a break, or back to back, with no warning in the report.**
   Those 1,000 evenings had 1,141 repeats within a break, down from 2,416. Three ways to get one:
   - There's no other break. With C6 for Mattress Barn, C5 airs straight after it. This is the open
     question in NOTES.md.
   - A swap passes over an empty break. In the longer evening, make break-4 0:30 and Drama's limit
     3:00, close C5's window at 20:15, book a 0:30 for State Fair in break-5, and add a segment and
     an empty break-6. C6 makes room, and airs straight after the other State Fair.
   - Two breaks meet. Make break-4 0:30 with C6 for Mattress Barn, follow it with a 1:00 filler and
     a 0:30 break, and add `drama 1:00`. The filler goes, and C5 airs straight after C6.
3. **SINCE THE LAST RECOUNT misses moves if the desk adds two overruns at once.** `news-1 0:10`
   moves nothing. If the next run is `news-1 0:10 news-2 3:45 drama 5:00`, that section says `none`,
   though C2 and C5 have moved and C3 is owed. README.md calls it "what the desk still has to key
   in", which holds only if the desk ran it after each overrun.
4. **A window after midnight can be misread in a log that starts at 00:00.** A commercial booked at
   25:10 with a window of `01:00` to `02:00` is taken off the air and owed. In a log that starts at
   18:00, that window is refused, with a hint to write `25:00`.

I also saw three gaps that the owner has already settled. A 0:30 is owed when two 0:15s would have
to move for it, one that aired a second early isn't aired again, and an evening that's already a
second over a limit gets no recount.

### What I tried

- 20,000 random nights through the command, against a model of my own: 33,957 recounts, 2,103 of
  them with swaps, and 1,203 refusals. They had ties, empty items, straddled hours and midnight. The
  times, places, totals and rows agreed. Where a swap was possible, I checked the rules and not the
  exact places. I didn't compare the reasons.
- Files that were cut short, doubled, deeply nested, linked, piped or in other encodings, repeated
  and misspelled keys, odd numbers, and names with line breaks, escapes or wide letters.
- Wrong command lines, ids that look like options, the clock's last second, and a full disk.
- The library from another project, where `recount` and `recount_night` gave the same report for
  28,800 overruns, and an empty evening was refused.
- Each thing that README.md calls proved, against its claims. One says too much: that a moved
  commercial keeps its reason. In a scratch copy, I had `Outcome.why_displaced` drop that reason,
  and all 299 claims were still proved. The tests catch it, and the committed code is right.

## 2027-01-08, a second review, of fad568a

I looked where the review above didn't, and found no new bug. Its speed bug is still there: a log
like that in its second row took 20 s.

### For the owner to decide

Each of these follows the written rules, but could hurt.

1. **Correcting an earlier overrun can air a commercial twice.** A run knows only the lengths that
   it's given, and not what the desk was told before. In the example evening, remove C4, and open
   C5's window at 18:00. `news-1 2:31` moves C5 to break-2, where it airs at 18:59:31. Then the quiz
   runs long, and the desk corrects the first length by a second: `news-1 2:30 quiz 2:00`. Now C5
   was never in break-2, and SINCE THE LAST RECOUNT says to move it from break-3 to break-4. Nothing
   in README.md tells the desk to repeat the earlier overruns exactly.
2. **A day's log that starts partway through an hour can't give its first and last hours different
   limits.** NOTES.md says to lower the limit of the first, but that lowers the last too, and the
   key `29:00` is refused. Start at 05:30, with a 23:40:00 segment, and a 2:00 break that has two
   1:00s (29:00 to 30:00). Make `per_hour` 2:00, and the limit for 05:00 1:00. With an overrun of
   0:00, the second commercial is owed, as over the 29:00 hour's limit.
3. **A commercial after the join, still on time, can be owed for ones that slid into its hour.** In
   the example evening, make drama 10:00 and the limit for 19:00 1:00, and open C6's window at
   19:30. With `news-2 0:00`, nothing is owed. With `news-2 3:45`, C2 and C4 use 0:45 of that hour,
   and C6 is owed, though its break is still at 19:40:00.

### What I tried

- **The reasons,** which the last review didn't compare. In 14,973 recounts of 5,981 random nights,
  all 94,624 rows under MOVED and OWED had the reason that my own model gave. They were of all six
  kinds, and 50,539 were handed on from an earlier recount. Each item's Change agreed with its
  times.
- **The same nights, with one thing changed.** Shuffling the overruns, adding a last one of 0:00,
  and starting up to 30 whole hours later changed no place. Raising the limits of the booked hours
  by 0:30 left more commercials owed on 31 nights. No rule promises the fewest.
- **Needless moves.** In 4,544 recounts where a commercial made room, no one, two or three of those
  could have gone back together.
- **Time.** 200 logs of about a day and 1,000 commercials, with mixed windows, eight overruns and up
  to 144 commercials making room, each took under 0.3 s. So did a log of 100,000 items. Of 112
  sold-out logs, some with one program all day or every segment running long, the slowest evening
  took 0.15 s. The slowest day took 14 s, with 768 commercials and 96 overruns. A day that's
  oversold by the hour, with room in its breaks, was as slow as one with full breaks.
- **The library,** from another project: an evening built as a record, a commercial that straddles
  midnight at its limit and a second over, and evenings saved by `json.encode` and read again. Every
  time and length reads back from its text.
- **Input:** keys repeated by way of JSON escapes, a field of another kind of item, `type` given
  last or twice, and ids such as `a,b`, `5:00` and the empty one, in the first pair and a later one.
