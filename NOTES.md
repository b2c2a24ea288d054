# Notes

## Open questions about the spec
None.

## Rules that must always hold
They hold after each recount, however many overruns there are.

1. A network join never moves by even a second, and nothing runs over it.
2. No hour and no program has more advertising than its limit. Every second that airs counts, owed
   or not, and a commercial that straddles the hour counts in each hour by its actual seconds.
3. A commercial airs at most once: whole, inside a break, and never at the same time as another.
   It's listed as owed just if it doesn't air within its window.
4. What aired before an overrun's segment stays just as it was, and nothing is moved into the past.
5. Unless it has aired outside its window, no commercial is owed if it still qualifies in the place
   that it had, or while a break has a place where it qualifies, or while moving one other
   commercial would make one.
6. The run that SINCE THE LAST RECOUNT names, with just the listed changes made, gives the new
   places.
7. Advertisers matter in just one way: a displaced commercial never chooses a break that has its
   advertiser over a free place where it qualifies in a break that hasn't. They never displace one.

## Other rules that a user would notice
These are the ones that neither SPEC.md nor README.md gives.

**The running order**
- The earliest filler after the overrun goes first, and it's shortened by the second. Lateness adds
  up, and filler that's gone can't be given up again. After the last join, an evening that runs out
  of filler ends late.
- Unsold break time doesn't give way as filler does, since that's where displaced commercials go.
- An overrun of a segment that an earlier one has already lost to a join is accepted, and changes no
  times. Its row still says just `lost to the join`.
- Every hour has 3,600 seconds, so on the night that the clocks change, times have to be given as if
  they hadn't.

**Limits**
- The spec's "time of day" means each commercial's window, and limits that differ from one clock
  hour to another.
- A program's limit stays the same when the program runs long or is cut short. A break with no
  program counts only toward its hours.
- Only the commercials in the running order are counted, so an evening that starts partway through
  an hour should have a lower limit for that hour.

**Moves**
- A commercial keeps its offset in its break when another is taken out. Promos fill the gap.
- A booking after the overrun that was wrong to begin with is displaced like any other, even by an
  overrun of 0:00.
- A commercial that an earlier recount moved doesn't count, in the next, as one that's moved anyway.
  One that it left owed has no first call on its place in the original log.
- A commercial that made room stays moved, if another would have to move for it to go back.
- Two advertisers are the same just if their names match exactly, capitals and spaces too. A break
  has the advertisers of the commercials that are in it at that moment, so a displaced one doesn't
  count in the break that it left.

**The report and refusals**
- MOVED and OWED are in the order that the commercials are listed.
- A refusal names the first fault. The evening is checked first, then each overrun's segment as
  they're given, and then each recount in turn.
- Of several programs that are already over their limits, the one that's named has the earliest
  break, even if that's empty. An hour is named as the report writes it.
