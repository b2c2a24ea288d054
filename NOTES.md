# Notes

## Open questions about the spec
- **What gives way when the filler isn't enough?** The spec only says that a join never moves. For
  now the join cuts off whatever is on the air, and what hasn't started is lost. A break isn't
  shortened to save the end of a program, even if some of its time is unsold. So an empty break of
  2:00 still airs in full while the join cuts off a paid commercial, which is then owed.
- **Is a program's limit a total or a rate?** For now it's a total for all of that program's breaks,
  and it stays the same when the program runs long or is cut short. So an overrun never puts a
  program over its limit, which only restricts bookings and moves.
- **What if a commercial before the overrun already broke a rule?** It has aired, so no new schedule
  could keep the rules below. For now the evening is refused, and the message names the commercial.
  So one that aired a second early leaves the rest of the evening with no recount. The alternative is
  to list it as owed, and go on.
- **Does "time of day" mean named dayparts?** The station supplies none, so it's taken to mean each
  commercial's window, and limits that differ from one clock hour to another.
- **How hard should it try before a commercial is owed?** The spec says that it "moves those it can".
  For now that means any free place, or any that moving one other commercial would make. It may move
  one that still qualifies to do so. A 0:30 can be owed because two 0:15s took its only gap, though
  both had room elsewhere, or because its break has the time only if several commercials shift. After
  several swaps, one that made room can also stay moved, though moving another again would let it go
  back. A deeper search would take longer, and could disturb more bookings.
- **When only one of two commercials can air, which is owed?** The station gives no prices. For now
  it's the one whose window closes later, so a 0:15 can take a gap and leave a 1:00 owed. The
  alternative is to owe the fewest seconds.

## Rules that must always hold
1. A network join never moves by even a second, and nothing runs over it.
2. No clock hour has more advertising than its limit. A commercial that straddles the hour counts in
   each hour by its actual seconds.
3. No program has more advertising than its limit.
4. Every commercial is either placed once, whole and within its window, or listed as owed.
5. A commercial only airs inside a break, and never at the same time as another.
6. What aired before the overrun stays as it was, and nothing is moved into the past.
7. No commercial is owed while a break still has a place where it qualifies, or while moving one
   other commercial would make one.
8. A commercial that still qualifies where it was booked is never owed.

## Other rules that a user would notice
- A recount has one overrun, and only a segment can run long. Everything before it has aired.
- The earliest filler after the overrun goes first, and it's shortened by the second, so there's never
  dead air. After the last join, an evening that runs out of filler ends late.
- A commercial keeps its offset in its break when another is taken out. Promos fill the gap.
- When a limit is passed, the commercial that airs later is the one that's displaced. A booking after
  the overrun that was wrong to begin with is displaced in the same way, even by an overrun of 0:00.
- Displaced commercials choose in the order that their windows close, then longest first, then as
  listed. Each takes the earliest free second at which it qualifies, which may be in its own break.
  Swaps come after that, and can move it again.
- A commercial that still qualifies is moved, within its window, only to make room for one that
  would be owed, and only if none that's moved anyway could make the room at that point.
- If later moves let any moved commercial qualify in its booked place, it goes back there.
- A commercial with several faults is reported with the first of these: the join, its window, its
  program, its hour. For an owed one, that's why it lost its booking.
- A break with no program counts only toward its hours. A program that a break names needs a limit.
- Only the commercials in the running order are counted, so an evening that starts partway through an
  hour should have a lower limit for that hour.
- The running order as planned has to meet each join to the second, or the evening is refused. So is
  one with a repeated id, an unknown field, an overbooked break, a commercial of 0:00, or a window
  that ends before the evening starts.
- An evening has to end by 99:59:59. Every hour has 3,600 seconds, so on the night that the clocks
  change, times have to be given as if they hadn't.
