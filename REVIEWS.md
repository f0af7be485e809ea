# Reviews

## 2027-01-07, at 54d66da (with promised shifts)

**No bug was found.**

### What was tried
- **Promises.** 1,200 generated teams, with shifts from half an hour to 24 hours, touching breaks,
  and forecasts that skip dates, against a checker written for this review. All 358 with a bad
  promise were refused at the right entry. The other 842 kept every promise and limit, and had the
  right cover, with no break that could move and help.
- **Planning again.** 120 weeks were planned, and then planned again with every shift promised. None
  changed its shortage, hours or number of shifts. With nothing promised, 60 teams gave the same
  output as the build from before promises.
- **The model.** The needs, and the shares in time and giving up, of 600 half hours agreed with a
  separate calculation.
- **The search.** 300 weeks and fortnights that a team was known to be able to cover were all covered.
- **Input and output.** Malformed and repeated JSON names, odd numbers and names, a byte-order mark,
  a forecast joined to itself, the calendar's first and last dates, pipes, a link and a full disk.
- **Size.** A week for 1,500 people took 26 s, four weeks for 300 took 19 s (5 s when nearly all
  promised), and a year with no team took 22 s. With no team, a week with 40 kinds of shift, each
  with any start and three breaks, took 22 s.

### For the owner to decide
README.md or NOTES.md allows each of these, so none is counted as a bug. Each was seen, and could
hurt. The worst is first.

1. **Planning again in midweek can pass someone's hours, with no warning.** Ann has `max_hours` 24,
   and was promised 8 hours on both Monday 2027-01-11 and Tuesday. With a forecast for Wednesday to
   Friday, Monday's promise is refused as too early. Without it she's given Wednesday and Friday, so
   she works 32 hours, and the Hours table counts 24. Should earlier promises count toward limits?
2. **A promise doesn't keep a day off.** Ann was promised only Monday. A forecast for Monday to
   Wednesday gives her Tuesday and Wednesday too, and nothing marks them as new. So keeping past
   dates in the forecast, to avoid 1, lets new shifts fall on them. Listing the dates in `away` stops
   that, but also refuses a promised night shift that ends on one. Should there be a way to say that
   a date's shifts are final?
3. **Leave with the wrong year is ignored.** With `"away": ["2026-01-12"]`, Ann works on 2027-01-12,
   and the exit code is 0. Should leave that's far from the forecast get a warning?
4. **A stretched team is given the Sunday night before the forecast.** On a line that never closes,
   Ann, with `max_hours` 40, gets six 8-hour shifts from Sunday 2027-01-10 to Saturday. The first
   counts in the week before, whose hours and rest the run can't see. Should it have to be promised?
5. **A forecast that has lost its last day is accepted.** With `open` for Monday to Friday, and rows
   for Monday to Thursday, Friday gets nobody, and the exit code is 0.
6. **A short team can leave the line with nobody for hours.** Six people can each work one 4-hour
   shift, from 9:00 or 13:00. The morning needs 1 agent and the afternoon 15. All six get the
   afternoon, so every morning caller gives up. It's listed as short. Should one agent come first?
7. **Rest is an hour short when the clocks go forward.** With `rest` 11:00, Ann works until 22:00 on
   2027-03-27 and from 9:00 the next day, which is 10 hours in Europe.
8. **"Ann" and "Ann " are two people.** Both can get the same shift, and their rows look alike in the
   report. Should a space at either end of a name be refused?
9. **With no team, tight limits can leave avoidable shortages.** The worst, on a line that never
   closes, was 9 of a week's 749 agent hours, where `--team` found a permitted roster that missed 2.
   NOTES.md names only such lines, but one that closes at night also missed 10 where 8 would do.
   With no limits, the worst of 200 weeks had 11% more hours than a known roster.

Giving someone leave on a promised date is refused, and names the entry, as NOTES.md's open question
says.
