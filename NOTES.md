# Notes

## Open questions about the spec
- **What gives way when the filler isn't enough?** The spec only says that a join never moves. For
  now the join cuts off whatever is on the air, and what hasn't started is lost. A break isn't
  shortened to save the end of a program, even if some of its time is unsold.
- **Is a program's limit a total or a rate?** For now it's a total for all of that program's breaks,
  and it stays the same when the program runs long or is cut short.
- **What if a commercial before the overrun already broke a rule?** It has aired, so no new schedule
  could keep the rules below. For now the evening is refused, and the message names the commercial.
- **Does "time of day" mean named dayparts?** The station supplies none, so it's taken to mean each
  commercial's window, and limits that differ from one clock hour to another.

## Rules that must always hold
1. A network join never moves by even a second, and nothing runs over it.
2. No clock hour has more advertising than its limit. A commercial that straddles the hour counts in
   each hour by its actual seconds.
3. No program has more advertising than its limit.
4. Every commercial is either placed once, whole and within its window, or listed as owed.
5. A commercial only airs inside a break, and never at the same time as another.
6. What aired before the overrun stays as it was, and nothing is moved into the past.
7. No commercial is owed while a break still has a place where it qualifies.
