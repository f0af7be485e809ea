# Notes

## Rules that must always hold
1. The agents that I'm told I need meet my target, and one fewer wouldn't.
2. An agent who is on a break, or off shift, is never counted as cover, and the predicted waits are
   the model's for the agents who are really on the phones.
3. Every half hour that the roster leaves short is listed, and no other is.
4. The roster has only shifts that I permit, each with all its breaks, and no more than I allow.
5. A mistake in my files or arguments is refused and pointed out, and never turned into a plan. That
   includes a promise that breaks the policy or a person's limits, even one before the forecast.
6. No row with calls is ever skipped. If I give my opening hours, no plan is made while an open half
   hour on the forecast's dates, or between them, has no row.
7. Nobody is ever given a shift that breaks one of their limits, counting all their promised shifts,
   even those before the forecast.
8. With a team, each agent on the roster is exactly one named person's shift, with the same times
   and breaks.
9. Every plan that's printed has each promised shift, on its date, at its start and with its person.

## Other rules
These are the rules that neither SPEC.md nor README.md gives.

### The need
- A caller who gives up counts as a miss, however soon they do.
- A half hour with no calls needs no agents, and one with any calls needs at least one.
- "In time %" is rounded down, so a half hour that misses the target never looks as if it met it.
- Agents who could reach the target only by never being idle miss it. So 80% of calls that would
  keep 2,000 agents busy needs at least 1,601, and 1,600 show as 79.99% at best.

### The roster
- The fewest missing agent half hours come first, even if that leaves a quiet half hour with nobody.
  A shortage is spread in proportion to the need, so a team that covers under half of the need can
  leave a half hour that needs just one agent with nobody.
- Take days that are open for 8 to 12 hours within one date and need at most 6 agents, with a long
  shift and a 4-hour one. Alone or in a week, at most 1 in 100 may have a worse roster with no team
  than with an ample one.
- Rest and days in a row carry across weeks.
- Not even a break may fall on a date that its person is away. A shift that ends at midnight doesn't
  touch the next date.

### The forecast
- The rows may be in any order. One that's repeated is refused, and is named in place of any later
  half hour that's missing or closed.
- A closed half hour's row with 0 calls is printed like any other, and its date is one of the
  forecast's.
- A blank `handle_seconds` or `patience_seconds` cell takes the policy's average. So does a 0 in a
  row with 0 calls. In a row with calls, a 0 is refused.
- A row below the header whose cells are all empty or white space is skipped, however many it has.
  Any other row needs as many cells as the header. Messages give the file's own line numbers.

### The policy and the team
- Each break has to end before the next one's earliest start, and by the end of the shift, even if
  it begins as late as it may.
- An empty `open` is refused, and `null` is the same as leaving it out. In the team's file, `null`
  is refused anywhere.
- A person's empty `shifts` or `days` means that they can work nothing. A repeat in `shifts`, `days`
  or `away` is accepted, as is any date in `away`.
- Where promises are only wrong together, the one that's pointed out is the first in the file that
  can't be kept with those before it. A promise that's listed twice is two shifts on one date.

### Numbers, times and names
- A half hour has 0 to 100,000 calls, and the average times are 1 to 86,400 seconds. Past those, the
  model's rounding could change an answer.
- The target is at least 1% and below 100%, with up to two decimal places. Its wait is 0 to 86,400
  seconds.
- A time in the forecast may end in `:00` seconds, and no others. The policy's times have none.
- A time that's too large is refused with its limit. That's 23:30 for a shift's or a promise's
  start, for `from` and for a row's time, and 24:00 for `length`, `rest`, `until` and a break's
  `after`.
- A column or a JSON name that isn't known is refused.
- Names are compared exactly, so "Ann" and "ann" are two people. Two shifts can't have the same
  name, and of two people who do, the later is pointed out.
- The control characters that a name can't have are Unicode's: U+0000 to U+001F, which include tabs
  and line breaks, and U+007F to U+009F. Marks of text direction are accepted.
- The white space that can't begin or end a name is Unicode's, which includes the no-break spaces,
  and also the spaces of no width: U+200B, U+2060 and U+FEFF.
