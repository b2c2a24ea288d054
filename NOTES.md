# Notes

## Open questions about the spec
None.

## Rules that must always hold
They hold after each recount, however many overruns there are. From the second on, a commercial's
booking is its place in the last recount: its break, and its offset in it. An owed one that hasn't
aired has none.

1. A network join never moves by even a second, and nothing runs over it.
2. No hour has more advertising than its limit: its own if it has one, else that of its hour of the
   clock, else the general one. A commercial that straddles the hour counts in each hour by its
   actual seconds. Every second that airs counts, owed or not.
3. No program has more advertising than its limit, counting every second that airs, owed or not.
4. Every commercial is either placed once, whole and within its window, or listed as owed. One that
   aired outside its window is always listed as owed, and no commercial airs twice.
5. A commercial only airs inside a break, and never at the same time as another.
6. What aired before an overrun's segment stays as it was, and nothing is moved into the past. After
   a later overrun, every item and commercial there is just as the last recount had it.
7. No commercial is owed while a break still has a place where it qualifies, or while moving one
   other commercial would make one. The one exception is a commercial that aired outside its window.
8. A commercial that still qualifies where it was booked is never owed.
9. The run that SINCE THE LAST RECOUNT names, with just the listed changes made, gives the new
   places.
10. A displaced commercial never chooses a break that has its advertiser over a free place where it
    qualifies in a break that hasn't.
11. No commercial is displaced because of its advertiser.
12. If no advertiser has two commercials, the advertisers make no difference to any place.

## Other rules that a user would notice
- Only a segment can run long, and everything before it has aired. Each overrun is recounted in
  turn, in running order, and no recount knows of a later one. Lateness adds up, and filler that's
  gone can't be given up again.
- A segment that's named twice is refused, even with the same length. The evening is checked first,
  then each overrun's segment as they're given, and then each recount in turn. The first fault is
  the one that's named.
- An overrun of a segment that an earlier one has already lost to a join is accepted, and changes no
  times. Its row still says just `lost to the join`.
- A move that an earlier recount made stands, even if the place in the original log would now do. In
  the next recount, that commercial doesn't count as one that's moved anyway.
- An owed commercial that hasn't aired tries again at each later overrun, among the newly displaced.
  It chooses as they do, and has no first call on its place in the original log.
- The report compares the night after the last overrun with the original log, apart from SINCE THE
  LAST RECOUNT. That lists each commercial that changed its break or its offset in the last recount,
  lost its place or gained one. Sliding with its break is no change.
- A commercial that aired even a second outside its window is owed, and the recount goes on. It
  stays in the running order where it aired, and is under OWED in the order that the commercials are
  listed. Both say `aired outside its window`. Its seconds count in its hours and its program, in
  every column. It doesn't air again that night, even if its window is still to come and a break has
  room.
- If what has aired is already over a limit, the evening is refused. The message gives the limit,
  and all that aired there before the overrun, in or out of its window. It names the earliest hour
  that's over, as the report writes it. If no hour is, it names the first such program in the
  running order, going by each program's first break, even an empty one.
- The earliest filler after the overrun goes first, and it's shortened by the second, so there's
  never dead air. After the last join, an evening that runs out of filler ends late.
- When the filler isn't enough, the join cuts off whatever is on the air, and what hasn't started is
  lost. Unsold break time doesn't give way, since that's where displaced commercials go.
- A program's limit is a total for all of its breaks, and stays the same when the program runs long
  or is cut short.
- "Time of day" means each commercial's window, and limits that differ from one clock hour to
  another.
- A commercial keeps its offset in its break when another is taken out. Promos fill the gap.
- When a limit is passed, the commercial that airs later is the one that's displaced. A booking
  after the overrun that was wrong to begin with is displaced in the same way, even by an overrun of
  0:00.
- Displaced commercials choose in the order that their windows close, then longest first, then as
  listed. Each takes the earliest free second at which it qualifies in a break without its
  advertiser, which may be its own break. If there's none, it takes the earliest in any break. Swaps
  come after that, and can move it again. That order holds even if a longer commercial is then owed,
  so a 0:15 can take a gap and leave a 1:00 without one.
- Two advertisers are the same just if their names match exactly, capitals and spaces too. A break
  has the advertisers of the commercials that are in it at that moment, so a displaced one doesn't
  count in the break that it left.
- Swaps and going back to a booked place take no notice of advertisers. But a commercial that takes
  a place which one of those left free, with no other moving for it, chooses as any other does.
- A displaced commercial gets any free place, or any that moving one other commercial would make.
  It's owed if it would take more moves than that. One that made room also stays moved, if another
  would have to move for it to go back.
- A commercial that still qualifies is moved, within its window, only to make room for one that
  would be owed, and only if none that's moved anyway could make the room at that point.
- If later moves let any moved commercial qualify in its booked place, it goes back there.
- A commercial with several faults is reported with the first of these: the join, its window, its
  program, its hour. The reason comes from the latest recount that ended with the commercial out of
  a place that it had, so one that was owed keeps its reason, whether or not it finds a place.
- A break with no program counts only toward its hours. A program that a break names needs a limit.
- Only the commercials in the running order are counted, so an evening that starts partway through
  an hour should have a lower limit for that hour. If that's before 24:00 and the log reaches the same
  hour on a later day, give the later hour a limit of its own.
- The running order as planned has to meet each join to the second, or the evening is refused. So is
  one with a repeated id, an unknown field, an overbooked break, a commercial of 0:00, or a window
  that ends before the evening starts.
- An evening has to end by 99:59:59. Every hour has 3,600 seconds, so on the night that the clocks
  change, times have to be given as if they hadn't.
