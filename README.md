# Support line staffing

This command helps the manager of a support line to plan its shifts. From a forecast of calls, it
works out the agents needed for each half hour, allowing for callers who give up, and covers that
need with the shifts that you permit. It prints a roster, the predicted waits and every half hour
that's left short. If you give it your team, it puts a name on every shift.

## Making a roster
Build the command from the project's top, which needs `cc` and the GNU C library. If you move
tmp/main, keep tmp/main.foreign beside it.

    stet build

This command plans the Monday in examples/forecast.csv:

    tmp/main examples/forecast.csv examples/policy.json

It prints this report, in which `…` stands for rows that are left out here:

    Target: 80% of calls answered within 20 seconds

    Roster
    Date        Start  End    Shift     Agents  Breaks
    2027-01-11  08:00  16:00  Full day       1  12:30-13:00
    …

    Predicted waits
    Date        Time   Calls  Needed  Cover  In time %  Give up %  Wait s
    …
    2027-01-11  10:30  110.0      17     16      79.78       8.67     6.5
    …

    Short half hours
    Date        Time   Needed  Cover  Short
    2027-01-11  10:30      17     16      1
    2027-01-11  14:00      14     13      1

    Shifts: 18. Agent hours: 116 rostered, 104 needed, 1 short.

The predictions are for the cover, which is the agents on the phones. Both percentages are of all
calls, and the wait is the average for those who are answered. The same files always give the same
roster.

This command plans the same day for the people in examples/team.json:

    tmp/main examples/forecast.csv examples/policy.json --team examples/team.json

Its report has two more tables after the roster:

    People
    Name   Date        Start  End    Shift     Breaks
    Ada    2027-01-11  08:30  16:30  Full day  12:30-13:00
    …

    Hours
    Name   Week        Shifts  Hours  Limit
    Ada    2027-01-11       1      8   37.5
    …

To get just one table as CSV, add `--csv roster` or `--csv waits`, or with a team, `--csv people` or
`--csv hours`. Any short half hours are then listed on standard error. Neither `--csv` nor `--team`
may be given twice. In a CSV table, a name that begins with `=`, `+`, `-` or `@` gets a `'` before
it, so that a spreadsheet won't run it. A number such as `-5`, or a phone number, gets no `'`.

The exit code is 0 if the need is covered, and 1 if a half hour is short, as in both examples. It's
still 1 if the list of short half hours can't be written to standard error. It's 2 for a mistake in
the files or arguments, and 3 if the report or table couldn't be written.

## What's proved, and what's only tested
**These are proved** for every run that finishes:
- A plan is only made if all your files were accepted, and it's made from what was read in them.
- A row of the forecast is skipped only if all its cells are blank. Each other row becomes exactly
  one half hour, with its own time, calls and averages, or the policy's averages where it has none
  or 0. The half hours are in order, with no repeat.
- If you give opening hours, every open half hour from the forecast's first date to its last has a
  row, and no closed one has calls. That check passes any such forecast with no repeated row, and a
  half hour that it names as missing or closed is the earliest such mistake. If you give none,
  there's no gap between two rows of the same date.
- For each half hour's traffic, the model said that the stated need meets your target, and that one
  agent fewer doesn't, unless the need is 0.
- A half hour's cover is exactly the agents who are on shift, and not on a break, for every minute
  of it. So at no minute are fewer on the phones than were counted.
- Each prediction is what the model gave for that traffic, that cover and your target's wait.
- The table of short half hours has a row for each whose cover is less than its need, and no other.
  A run that prints its output exits with 1 if there are any, and with 0 if not.
- With a team, each agent on the roster is exactly one person's shift, with the same times and
  breaks, and each person's shift is on the roster.
- Every promised shift that's accepted is on a date from 28 days before the forecast to its last.

**These are checked on every run,** which would stop with no roster if a check failed. The first
three checks are proved to pass just the plans that keep their rules. It's only tested that the
checks always pass.
- The roster has only permitted shifts, on their days and at their starts, with their lengths and
  breaks, and within `max_per_day`. No break overlaps another or falls outside its shift.
- Nobody's shifts break one of their limits. So nobody is at work on a date that they're away, on
  two shifts at once, or during their rest.
- Everyone has each of their promised shifts, on its date and from its start, and starts no other
  shift on that date.
- Each row's values are read from that row's own cells.

**These are only tested,** as the last section describes:
- The model's numbers are right, and more agents never do worse, so that a need is the smallest.
- The values in your files, such as leave and promises, are read rightly, and the tables and totals
  are printed rightly.
- The roster is a good one, and is found quickly. A roster of just the promised shifts, or an empty
  one if there are none, would pass every proof and check with its shortages listed.
- A promise is refused just when it breaks the policy or a limit, and the right one is pointed out.
- A shift that isn't promised starts no earlier than the day before the forecast.

No proof or check knows of a shift outside the run that isn't promised.

## Your files
### The forecast
The forecast is CSV, with a row for each half hour that the line is open. Its columns are `date`
(2027-01-11), `time` (08:30 or 08:30:00) and `calls`. Where a half hour differs from the policy's
averages, add the columns `handle_seconds` or `patience_seconds`.

Give the policy your opening hours, so that lost rows are noticed. Then on every date from the
forecast's first to its last, each open half hour needs a row, with 0 calls on a holiday. A closed
one needs no row, and can't have calls.

### The policy
The policy is JSON, as in examples/policy.json.

| Name | Meaning |
|-|-|
| `target` | Answer `percent` of all calls within `within_seconds`, in each half hour. 80% is written `80`, and a target below 1 is refused |
| `handle_seconds` | How long a call takes an agent, on average |
| `patience_seconds` | How long a caller will wait before giving up, on average |
| `open` | The opening hours, which may be left out: `[{"days": ["mon", "tue"], "from": "8:00", "until": "20:00"}]` |
| `shifts` | The permitted shifts, each with the names below |
| `name`, `length` | The name can't have a control character, or begin or end with white space. The length includes breaks, as in `"8:30"` |
| `starts` | Times of day, or ranges of them: `["8:00-9:30", "13:00"]` |
| `days` | The days that it may start on: `["mon", "tue"]`. Leave it out for every day |
| `max_per_day` | The most agents who may start it on one day. Leave it out for no limit |
| `breaks` | In order, each with its `minutes`, and how long `after` the shift's start it may begin: `[{"minutes": 30, "after": "3:00-5:00"}]` |

Shifts start and end, and breaks start, on the hour or the half hour. A shift may pass midnight, and
belongs to the date that it starts on.

In `open`, `days` is as for a shift, and both times are on the hour or the half hour. `from` is
before `until`, which may be `24:00`, so hours that pass midnight take two entries. A half hour is
open if any entry holds it, so the last one above starts at 19:30. Opening hours don't restrict
shifts.

### The team
The team is JSON, as in examples/team.json. With `--team`, the policy still applies, and the roster
holds only shifts that one of your people works.

| Name | Meaning |
|-|-|
| `rest` | The least time from the end of anyone's shift to the start of their next: `"0:00"` to `"24:00"`, in half hours |
| `max_days_in_a_row` | The most consecutive dates on which anyone starts a shift, at least 1 |
| `people` | At least one person, each with the names below |
| `name` | It can't be blank, be repeated, have a control character, or begin or end with white space |
| `max_hours` | The most hours in a week, Monday to Sunday: 0.5 to 168, in halves |
| `shifts` | The policy's shifts that they may work: `["Full day"]`. Leave it out for all |
| `days` | The days on which they may start one: `["mon", "tue"]`. Leave it out for every day |
| `away` | Dates that no part of their shift may fall on: `["2027-01-12"]`. It may be left out |
| `promised` | Shifts that you've already told them, as below. It may be empty or left out |

A shift counts whole, with its breaks, in its date's week, and nobody starts two on one date. In the
roster, nobody could work one more shift that helps a short half hour, and no shift could be dropped
without adding shortage. Work is shared by load, which is a week's hours divided by `max_hours`.
Nobody keeps a shift that someone else could take and still have a lower load than the keeper has
now. A promised shift counts in the load, but is never dropped or shared.

## Planning again
A small change to your files can move most of a roster. To keep the shifts that you've told people,
list them in each person's `promised`, in any order.

    {"name": "Ada", "max_hours": 37.5,
     "promised": [{"date": "2027-01-11", "shift": "Full day", "start": "8:30"}]}

Each entry has just those three names. `shift` is one of the policy's, and `start` is on the hour or
the half hour. `date` is the date that it starts on, from 28 days before the forecast's first date
to its last date, whether or not that date has rows.

The person works that shift from that start, even if the calls don't need it, and the rest of the
roster is fitted around it. It counts like any other in the tables, the cover, the totals, the
person's limits and `max_per_day`, even if it's before the forecast. Its breaks are placed for the
need, so they can move between runs, and the person may be given more shifts on other dates.

**A promise doesn't override the policy or a person's limits.** One that breaks them, alone or with
the promises before it in the file, is refused. So when you give someone leave, take out their
promised shifts that fall on it.

- **To plan again in midweek,** begin the forecast on the first date that can still change, and end
  it on Sunday or later. Promise everything that's been worked since Monday. Someone with
  `max_hours` 24 who worked 8 hours on both Monday and Tuesday then has 8 left.
- **Where two runs meet,** plan the earlier first, and promise its last shifts in the later one.
  `--csv people` lists them. Its last night shifts then cover the new forecast's first morning. They
  stay in both runs' tables, so count them once if you add the two together.
- **In both cases, go back far enough.** Go to the Monday on or before the day before the forecast,
  and back at least two more dates than `max_days_in_a_row`.

Someone who's free on the day before the forecast can still be given a night shift on it, but only
to cover the first morning. If it's too late for that, list the date in their `away`. You can't do
that for someone whose promised night shift ends on it, so look at what they're given.

## Limits
- **Whole days lost from either end of a forecast aren't noticed.** Without `open`, no lost day is,
  nor are rows lost from the start or end of a day.
- **The roster may not be the best there is.** When the limits are tight, it can leave half hours
  short that another roster would cover. On a line that never closes, that can be a few agent hours
  a week.
- **A run knows only the shifts that it plans, and those that are promised.** Apart from those,
  everyone begins it rested, with no days in a row behind them, and with all their hours for each
  week, even one that the forecast only partly covers. A promise can't be after the forecast's last
  date. To keep someone off a date at either end, list it in their `away`.
- **Without a team, the roster only counts the agents on each shift.** It knows nothing of anyone's
  weekly hours or rest, nor of another run. Two weeks' rosters can both staff the night between
  them, and together pass `max_per_day`. To avoid that, plan both weeks in one run.
- **Every day has 48 half hours** on the line's own clock, even when the clocks change. A repeated
  hour can't be listed twice, a skipped one still needs its rows if it's open, and a shift that
  spans the change is really an hour longer or shorter than it's shown.

## How it works, and how well
The queue is the Erlang A model. Calls come at random to one line, talk time and patience are
exponential, nobody rings back, and each half hour is in its own steady state. Its probabilities
come from the C library's `lgamma` and `exp`, which run in a sandbox.

The search for a roster aims for the fewest missing agent half hours, then an even spread of any
shortage, and then the fewest hours.

**With no team,** a linear program fits each day's shifts, and its answer is rounded to whole agents
and improved by moving them. A day with agents to spare can help a busier one later in the week,
through the night shifts between them. A day with up to 50 agents is then searched by branch and
bound, for a fixed amount of work. With a few kinds of shift and up to a few hundred agents, a week
takes about a second, and a year that never closes about a minute.

That search was measured on 1,500 generated small days, which were open for 8 to 12 hours within one
date and needed at most 6 agents. Each had a shift of 8 to 12 hours with one or three breaks, and a
4-hour shift, usually with a `max_per_day` of 1 to 3. None was worse than an ample team's roster,
where worse is more shortage, or the same shortage and more hours. Nor was any of 1,505 such days
that were planned in weeks. Of 500 nights whose opening hours passed midnight, 13 were worse.

**With a team,** the search is simulated annealing over each person's shifts, starts and breaks, for
the whole forecast at once. It tries a fixed number of changes from a fixed seed, and its time grows
with the people times the days. A week for 100 people takes about 2 seconds. Four weeks for 300 take
about 20, or over a minute if everyone works 24-hour shifts with six breaks. Promised shifts make it
quicker, since only their breaks can move.

That search was measured on 240 generated weeks that a team of 5 to 100 could just cover, with no
hour to spare. It covered 196 in full. The worst was short by 0.54% of the agent hours needed, and
all together by 0.03%. So a few short half hours don't show that your team can't cover them. With
from a fifth to all of the covering roster promised, it covered 219 in full, and the worst was short
by 0.29%.

## How it's tested
Run `stet prove` and `stet test --scripts`, which needs python3. Each module's tests are beside it,
and the whole command's are in src/end_to_end/. Each script in test/ and slow/ begins by saying what
it checks, and test/helpers/ has what they share.

- The model agrees with a simulation, and with a high-precision reference to 9 places, or to one
  part in ten million at the ends of its ranges. A share nearer than that to the target could be
  judged wrongly.
- Every number of agents up to the highest target's need is tried on generated lines that would keep
  up to 200 busy, and on four with 2,000 to 100,000 calls. Other lines get a sample.
- On tiny lines, the roster is compared with every possible one. On 100 weeks that one kind of shift
  could just cover, it may miss 1 in 200 of the agent hours needed.
- Two audits check what's printed by other means, for a month, the largest load, 40 generated lines,
  and 20 teams with and without promises.
- test/small_lines.py tries 70 of the small days above, alone and in weeks, and allows 1 in 100 to
  be worse. test/team_search.py and test/promised_search.py try 24 of the 240 weeks. Each takes a
  number, to try more. An ample team may work 2% more hours than the roster with no team.
- slow/speed.py times a year and twelve generated months, and is run by hand.
