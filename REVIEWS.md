# Reviews

## 2027-01-07, at 54d66da (with promised shifts)

**No bug was found.**

### What was tried
- **Promises.** 1,200 generated teams, with shifts from half an hour to 24 hours, touching breaks,
  and forecasts that skip dates, against a checker written for this review. All 358 with a bad
  promise were refused at the right entry. The other 842 kept every promise and limit, and had the
  right cover, with no break that could move and help.
- **Planning again.** 120 weeks were planned, and then planned again with every shift promised. None
  changed its shortage, hours or number of shifts. With nothing promised, 60 teams gave the same
  output as the build from before promises.
- **The model.** The needs, and the shares in time and giving up, of 600 half hours agreed with a
  separate calculation.
- **The search.** 300 weeks and fortnights that a team was known to be able to cover were all covered.
- **Input and output.** Malformed and repeated JSON names, odd numbers and names, a byte-order mark,
  a forecast joined to itself, the calendar's first and last dates, pipes, a link and a full disk.
- **Size.** A week for 1,500 people took 26 s, four weeks for 300 took 19 s (5 s when nearly all
  promised), and a year with no team took 22 s. With no team, a week with 40 kinds of shift, each
  with any start and three breaks, took 22 s.

### For the owner to decide
README.md or NOTES.md allows each of these, so none is counted as a bug. Each was seen, and could
hurt. The worst is first.

1. **Planning again in midweek can pass someone's hours, with no warning.** Ann has `max_hours` 24,
   and was promised 8 hours on both Monday 2027-01-11 and Tuesday. With a forecast for Wednesday to
   Friday, Monday's promise is refused as too early. Without it she's given Wednesday and Friday, so
   she works 32 hours, and the Hours table counts 24. Should earlier promises count toward limits?
2. **A promise doesn't keep a day off.** Ann was promised only Monday. A forecast for Monday to
   Wednesday gives her Tuesday and Wednesday too, and nothing marks them as new. So keeping past
   dates in the forecast, to avoid 1, lets new shifts fall on them. Listing the dates in `away` stops
   that, but also refuses a promised night shift that ends on one. Should there be a way to say that
   a date's shifts are final?
3. **Leave with the wrong year is ignored.** With `"away": ["2026-01-12"]`, Ann works on 2027-01-12,
   and the exit code is 0. Should leave that's far from the forecast get a warning?
4. **A stretched team is given the Sunday night before the forecast.** On a line that never closes,
   Ann, with `max_hours` 40, gets six 8-hour shifts from Sunday 2027-01-10 to Saturday. The first
   counts in the week before, whose hours and rest the run can't see. Should it have to be promised?
5. **A forecast that has lost its last day is accepted.** With `open` for Monday to Friday, and rows
   for Monday to Thursday, Friday gets nobody, and the exit code is 0.
6. **A short team can leave the line with nobody for hours.** Six people can each work one 4-hour
   shift, from 9:00 or 13:00. The morning needs 1 agent and the afternoon 15. All six get the
   afternoon, so every morning caller gives up. It's listed as short. Should one agent come first?
7. **Rest is an hour short when the clocks go forward.** With `rest` 11:00, Ann works until 22:00 on
   2027-03-27 and from 9:00 the next day, which is 10 hours in Europe.
8. **"Ann" and "Ann " are two people.** Both can get the same shift, and their rows look alike in the
   report. Should a space at either end of a name be refused?
9. **With no team, tight limits can leave avoidable shortages.** The worst, on a line that never
   closes, was 9 of a week's 749 agent hours, where `--team` found a permitted roster that missed 2.
   NOTES.md names only such lines, but one that closes at night also missed 10 where 8 would do.
   With no limits, the worst of 200 weeks had 11% more hours than a known roster.

Giving someone leave on a promised date is refused, and names the entry, as NOTES.md's open question
says.

## 2027-01-07, at b2c35e6 (a second review of the same code)

**No bug was found.** This review looked where the one above didn't, and its nine questions stand.

### What was tried
- **The search with no team.** 600 weeks with up to 90,000 calls a half hour and up to eight breaks
  a shift all finished within 5 s, with no panic. 1,500 forecasts were built from a permitted roster
  that uses most or all of `max_per_day`. The worst was left 1.4% short.
- **The search with a team.** 400 weeks and fortnights were built from a roster that the team could
  work, with up to 12 kinds of shift, rests from 0 to 24 hours, and 1 to 7 days in a row. 366 were
  covered in full, and the worst was 0.87% short.
- **Changing one thing.** 700 lines, many with skipped dates, were planned with no team, with an
  ample team, and with one more shift or a higher `max_per_day`. The shortages with and without a
  team were within 1.5% of the need of each other. The looser policy added shortage once, half an
  hour of 3,073. For the hours, see 1 below.
- **The model at its limits.** 3,200 half hours, mostly with a value at the end of its range, and
  with cover from one agent to millions, agreed with test/reference.py.
- **The C library's process.** Killed during a call, it ends the run with 101 and nothing printed.
  Killed between calls, or paused for 70 s, it leaves the output the same. If main.foreign is
  missing, the message says so.
- **Input and output.** Other line endings, UTF-16, repeated columns, open quotes, about 50 spellings
  of numbers, dates and times, odd values in the policy, the team's file cut at every byte, swapped
  and repeated arguments, and closed streams. Only 2 to 5 below came of these.
- **Size.** With no team, three years took 21 s, a year with peaks of 90,000 calls took 34 s, and a
  week with 400 kinds of shift took up to 38 s. A year for 25 people took 19 s.

### For the owner to decide
Each was seen, and could hurt, but README.md or NOTES.md allows it, or an owner could have wanted
it. The worst is first.

1. **With no team, raising a limit can cost 40% more hours.** One day has rows from 9:00 to 17:30,
   with 7 calls at 12:00 to 13:30, 15:00 and 15:30, and 1.5 in the rest. The target and averages are
   the example's. "Short" is 4:00, starts `9:00-14:00`, and has `max_per_day` 2. "Long" is 12:00,
   starts at 9:00, and has breaks of 15, 30 and 15 minutes after `1:30-2:30`, `3:30-5:00` and
   `6:00-7:00`. With Long's `max_per_day` at 1, the need is covered in 20 hours. At 2 it takes 28,
   though the first roster is still permitted. NOTES.md says "a tenth more hours, or worse", and
   README.md only that the search "comes close". Is that near enough for a small line?
2. **A forecast that's cut inside its last number is accepted, even with `open`.** Without its last
   two bytes, examples/forecast.csv has 2 calls at 16:30 and not 29, and the need is given as 2 and
   not 6. Should a last row with no line ending get a warning?
3. **If `--team` is given twice, the first file is ignored.** `--team nosuch.json --team team.json`
   prints a plan, with no message. Someone who keeps two teams in two files gets a roster for one.
   `--csv` is the same. Should a repeated option be refused?
4. **With `--csv`, the list of short half hours can be lost without exit code 3.** The example with
   `--csv roster 2>/dev/full` prints the roster and exits with 1, as it does when the list is
   written. Does that list count as output that was lost?
5. **The CSV tables change some names.** A shift or a person named `@home` or `-Late` is printed as
   `'@home` or `'-Late`, so that a spreadsheet won't run it. A program that reads the table gets a
   name that isn't in your files. Neither README.md nor NOTES.md says so. Should they?
6. **Work is only shared within each week, and only by hours.** Six people with the same limits
   cover four weeks of a line that always needs one agent, with 8-hour shifts from 6:00, 14:00 and
   22:00. One gets 1 night and another 8. Of two like people who share one 8-hour shift a day for
   four weeks, one gets 104 hours and the other 120. Should nights, and hours across weeks, be
   shared too?
7. **With no team, a tight `max_per_day` can crowd the first night.** It's the no-team side of 4 in
   the review above. On a line that never closes, with 8:30 shifts from any start and a limit of 150,
   which covers about 40% of the need, 128 agents start at 23:30 on the day before the forecast. At
   2:00 they cover a need of 28, and at 8:00, when they've left, 44 cover a need of 129. Should the
   day before the forecast have a limit of its own?
