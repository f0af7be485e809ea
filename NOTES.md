# Notes

## Open questions about the spec
- Does the bound of 1 in 100 on small lines, below, cover opening hours that pass midnight? It's
  taken to be for hours within one date. Each date's shifts are searched with the next one's fixed,
  so a line that's open through the night misses it. README.md has the figure.

## Rules that must always hold
1. The agents that I'm told I need meet my target, and one fewer wouldn't.
2. An agent who is on a break, or off shift, is never counted as cover.
3. Every half hour that the roster leaves short is listed, and no other is.
4. The roster has only shifts that I permit, each with all its breaks, and no more than I allow.
5. The predicted waits are the model's, for the agents who are really on the phones.
6. A mistake in my files or arguments is refused and pointed out, and never turned into a plan.
7. If I give my opening hours, no plan is made while an open half hour on the forecast's dates, or
   between them, has no row.
8. No row with calls is ever skipped.
9. Nobody is ever given a shift that breaks one of their limits, counting all their promised shifts,
   even those before the forecast.
10. With a team, each agent on the roster is exactly one named person's shift, with the same times
    and breaks.
11. Without `--team`, nothing about teams changes a plan.
12. Every plan that's printed has each promised shift, on its date, at its start and with its
    person.
13. If nothing is promised, nothing about promises changes a plan.
14. A promise that breaks the policy or a person's limits is refused, even one before the forecast.

## Other rules
- The target is a share of *all* calls, answered within some seconds, in every half hour. A caller
  who gives up counts as a miss, however soon they do.
- The model is Erlang A: calls come at random, talk time and patience are exponential, nobody rings
  back, and each half hour is in its own steady state.
- An agent whose break takes part of a half hour doesn't count for any of it.
- If the permitted shifts can't cover the need, the roster aims for the fewest missing agent half
  hours, even if that leaves a quiet half hour with nobody.
- The roster needn't be the best there is. On a line that never closes, with tight limits, a few
  agent hours a week can be short that another roster would cover.
- Take days that are open for 8 to 12 hours and need at most 6 agents, with a long shift and a
  4-hour one. Alone or in a week, at most 1 in 100 may be worse with no team than with an ample
  one. Worse is more shortage, or the same shortage and more hours.
- Without a team, the roster counts the agents on each shift, and doesn't name them. So it knows
  nothing of anyone's weekly hours or rest between shifts.
- With a team, the roster holds only shifts that somebody works. Nobody could work one more that
  helps a short half hour, and none but a promised one could be dropped without adding shortage.
- Work is shared. A load is a week's hours divided by `max_hours`, promised hours included. Unless
  it's promised, nobody keeps a shift that someone else could take and still have a lower load than
  the keeper has now.
- A shortage is spread in proportion to the need. So a team that covers under half of the need can
  leave a half hour that needs just one agent with nobody.
- The same files always give the same roster.
- Separate runs know nothing of each other, nor of any shift outside them that isn't promised.
- Times are the line's own clock, and every day has 48 half hours.
- A half hour has 0 to 100,000 calls, and the average times are 1 to 86,400 seconds. Past those, the
  model's rounding could change an answer. The target's wait is 0 to 86,400 seconds.
- The target is at least 1% and below 100%, with up to two decimal places.
- "In time %" is rounded down, so a half hour that misses the target never looks as if it met it.
- Agents who could reach the target only by never being idle miss it. So 80% of calls that would
  keep 2,000 agents busy needs at least 1,601, and 1,600 show as 79.99% at best.
- A half hour with no calls needs no agents, and one with any calls needs at least one.
- The forecast's rows may be in any order. One that's repeated is refused, and is named in place of
  any later half hour that's missing or closed.
- A closed half hour's row with 0 calls is printed like any other, and its date is one of the
  forecast's. An empty `open` is refused, and `null` is the same as leaving it out.
- A blank `handle_seconds` or `patience_seconds` cell takes the policy's average. So does a 0 in a
  row with 0 calls. In a row with calls, a 0 is refused.
- A time in the forecast may end in `:00` seconds, and no others. The policy's times have none.
- A row below the header whose cells are all empty or white space is skipped, however many it has.
  Any other row needs as many cells as the header. Messages give the file's own line numbers.
- A column or a JSON name that isn't known is refused, as are two shifts with the same name.
- The control characters that a shift's name can't have are Unicode's: U+0000 to U+001F, which
  include tabs and line breaks, and U+007F to U+009F. Marks of text direction are accepted.
- The white space that can't begin or end a name is Unicode's, which includes the no-break spaces,
  and also the spaces of no width: U+200B, U+2060 and U+FEFF.
- A time that's too large is refused with its limit. That's 23:30 for a shift's or a promise's
  start, for `from` and for a row's time, and 24:00 for `length`, `rest`, `until` and a break's
  `after`.
- A shift is at most 24 hours. Each break has to end before the next one's earliest start, and by
  the end of the shift, even if it begins as late as it may.
- A shift belongs to the date that it starts on. One that isn't promised starts no earlier than the
  day before the forecast, and then only if it covers the first morning.
- Nobody starts two shifts on one date. A shift counts whole, breaks included, in its date's week,
  which is Monday to Sunday. Rest and days in a row carry across weeks.
- No part of a shift, even a break, may fall on a date that its person is away. Ending at midnight
  doesn't touch the next date.
- A person's empty `shifts` or `days` means that they can work nothing. `null` is refused anywhere
  in the team's file. A repeat in `shifts`, `days` or `away` is accepted, as is any date in `away`.
- People's names, like shifts' names, are compared exactly, so "Ann" and "ann" are two people. They
  can't have the same control characters. Of two with one name, the later is pointed out.
- A promised shift counts toward its person's limits and its shift's `max_per_day`, even on a date
  that has no rows. The table of hours has its week, even if that's before the forecast.
- Where promises are only wrong together, the one that's pointed out is the first in the file that
  can't be kept with those before it. A promise that's listed twice is two shifts on one date.
