# Support line staffing

Turns a forecast of calls into the agents needed for each half hour, allowing for callers who give
up, and covers that need with the shifts that you permit. It prints a roster, the predicted waits,
and every half hour that's left short. Give it your team, and it puts a name on every shift.

    stet build    # needs cc and the GNU C library. Keep tmp/main.foreign beside tmp/main
    tmp/main examples/forecast.csv examples/policy.json
    tmp/main examples/forecast.csv examples/policy.json --csv roster
    tmp/main examples/forecast.csv examples/policy.json --team examples/team.json

`--csv roster` or `--csv waits` prints just that table, and lists any short half hours on standard
error. With a team, so does `--csv people` or `--csv hours`. Neither `--csv` nor `--team` may be
given twice. The exit code is 0 if the need is covered, 1 if a half hour is short (as some are in
the examples), 2 for a mistake in the files or arguments, and 3 if the output was lost.

    Roster
    Date        Start  End    Shift     Agents  Breaks
    2027-01-11  08:00  16:00  Full day       1  12:30-13:00
    …
    Predicted waits
    Date        Time   Calls  Needed  Cover  In time %  Give up %  Wait s
    2027-01-11  10:00  102.0      16     16      85.59       6.14     4.5
    2027-01-11  10:30  110.0      17     16      79.78       8.67     6.5
    …
    Short half hours
    Date        Time   Needed  Cover  Short
    2027-01-11  10:30      17     16      1

The predictions are for the cover that the roster gives. Both percentages are of all calls, and the
wait is the average for those who are answered.

## The forecast
CSV with a row for each half hour that the line is open, and the columns `date` (2027-01-11), `time`
(08:30 or 08:30:00) and `calls`. Where a half hour differs from the policy's averages, add the
columns `handle_seconds` or `patience_seconds`. A row whose cells are all blank is skipped.

Give the policy your opening hours, so that lost rows are noticed. Then on every date from the
forecast's first to its last, each open half hour needs a row, with 0 calls on a holiday. A closed
one needs no row, and can't have calls. The earliest mistake is pointed out.

**Whole days lost from either end of a forecast aren't noticed. Without `open`, no lost day is,**
nor rows lost from the start or end of a day: only a gap between two rows of one date is refused.

## The policy
JSON, as in examples/policy.json.

| Name | Meaning |
|-|-|
| `target` | Answer `percent` of all calls within `within_seconds`, in each half hour. 80% is written `80`, and a target below 1 is refused |
| `handle_seconds` | How long a call takes an agent, on average |
| `patience_seconds` | How long a caller will wait before giving up, on average |
| `open` | The opening hours, which may be left out: `[{"days": ["mon", "tue"], "from": "8:00", "until": "20:00"}]` |
| `shifts` | The permitted shifts, each with the names below |
| `name`, `length` | The name can't have a control character, or begin or end with white space. The length includes breaks, as in `"8:30"` |
| `starts` | Times of day, or ranges of them: `["8:00-9:30", "13:00"]` |
| `days` | The days that it may start on: `["mon", "tue"]`. Leave it out for every day |
| `max_per_day` | The most agents who may start it on one day. Leave it out for no limit |
| `breaks` | In order, each with its `minutes`, and how long `after` the shift's start it may begin: `[{"minutes": 30, "after": "3:00-5:00"}]` |

Shifts start and end, and breaks start, on the hour or the half hour. A shift may pass midnight.

In `open`, `days` is as for a shift, and both times are on the hour or the half hour. `from` is
before `until`, which may be `24:00`, so hours that pass midnight take two entries. A half hour is
open if any entry holds it: above, the last one starts at 19:30. Opening hours don't restrict
shifts.

## The team
JSON, as in examples/team.json. With `--team`, the roster holds only shifts that one of your people
works, so the cover, the waits and the exit code are your real team's. The policy still applies.

| Name | Meaning |
|-|-|
| `rest` | The least time from the end of anyone's shift to the start of their next: `"0:00"` to `"24:00"`, in half hours |
| `max_days_in_a_row` | The most consecutive dates on which anyone starts a shift, at least 1 |
| `people` | At least one person, each with the names below |
| `name` | It can't be blank, be repeated, have a control character, or begin or end with white space |
| `max_hours` | The most hours in a week, Monday to Sunday: 0.5 to 168, in halves |
| `shifts` | The policy's shifts that they may work: `["Full day"]`. Leave it out for all |
| `days` | The days on which they may start one: `["mon", "tue"]`. Leave it out for every day |
| `away` | Dates that no part of their shift may fall on: `["2027-01-12"]`. It may be left out |
| `promised` | Shifts that you've already told them, as below. It may be left out |

A shift belongs to the date that it starts on, and counts whole, with its breaks, in that date's
week. Nobody starts two on one date. Two more tables follow the roster:

    People
    Name   Date        Start  End    Shift     Breaks
    Ada    2027-01-11  08:30  16:30  Full day  12:30-13:00
    …
    Hours
    Name   Week        Shifts  Hours  Limit
    Ada    2027-01-11       1      8   37.5

Nobody could work one more shift that helps a short half hour, and no shift could be dropped without
adding shortage. Work is shared by load, which is a week's hours divided by `max_hours`: nobody
keeps a shift that someone else could take and still have a lower load than the keeper has now.
A promised shift counts in the load, but is never dropped or shared.

### Promised shifts
A small change to your files can move most of a roster. To plan again without moving the shifts that
you've told people, list them in each person's `promised`, in any order. It may be empty.

    {"name": "Ada", "max_hours": 37.5,
     "promised": [{"date": "2027-01-11", "shift": "Full day", "start": "8:30"}]}

| Name | Meaning |
|-|-|
| `date` | The date that the shift starts on: from 28 days before the forecast's first date to its last date, whether or not that date has rows |
| `shift` | The name of one of the policy's shifts |
| `start` | A time of day, on the hour or the half hour |

Each entry needs all three, and has no others. That person works that shift from that start, even if
the calls don't need it or another start would cover more, and the rest of the roster is fitted
around it. It's in the tables, the cover and the totals like any other. Its breaks are placed for
the need, so they can move from one run to the next, and the person may be given more shifts on
other dates.

**A promise doesn't override the policy or a person's limits.** One that breaks them, alone or with
the promises before it in the file, is refused like any other mistake. So when you give someone
leave, take out their promised shifts that fall on it:

    staffing: team.json: "people[1].promised[0]": some of it falls on a date that the person is away

### Planning in midweek, and where two runs meet
A promise may be up to 28 days before the forecast, so you can list the shifts that have already
been worked. They count toward weekly hours, rest, days in a row and `max_per_day`, and they're in
the tables and totals. They too are refused if they break the policy or a limit.

- **To plan again in midweek,** begin the forecast on the first date that can still change, and end
  it on Sunday or later. Promise everything that's been worked since Monday. Someone with
  `max_hours` 24 who worked 8 hours on both Monday and Tuesday then has 8 left.
- **Where two runs meet,** plan the earlier first, and promise its last shifts in the later one.
  `--csv people` lists them. Its last night shifts then cover the new forecast's first morning. They
  stay in both runs' tables, so count them once if you add the two together.
- **In both cases, go back far enough:** to the Monday on or before the day before the forecast, and
  at least two more dates than `max_days_in_a_row`.

A shift that isn't promised starts no earlier than the day before the forecast. So someone who's
free on that day can still be given a night shift on it, to cover the first morning. If it's too
late for that, list the date in their `away`. That can't be done for someone whose promised night
shift ends on it, so look at what they're given.

## Limits
- **Without a team, the roster only counts the agents on each shift.** It knows nothing of anyone's
  weekly hours or rest between shifts.
- **A run knows only the shifts that it plans, and those that are promised.** Apart from those,
  everyone begins it rested, with no days in a row behind them, and with all their hours for each
  week, even one that the forecast only partly covers. A promise can't be after the forecast's last
  date. To keep someone off a date at either end, list it in their `away`.
- **Without a team, separate runs know nothing of each other.** Two weeks' rosters can both staff
  the night between them: one ends with Sunday's night shift, and the next begins with it. Added
  together, they count it twice, and can pass `max_per_day`. To avoid that, plan both weeks in one
  run.
- **Every day has 48 half hours,** even when the clocks change. A repeated hour can't be listed
  twice, a skipped one still needs its rows if it's open, and a shift that spans the change is
  really an hour longer or shorter than it's shown.

## How it works
The queue is the Erlang A model: calls come at random to one line, talk time and patience are
exponential, nobody rings back, and each half hour is in its own steady state. Its probabilities
come from the C library's `lgamma` and `exp`, which run in a sandbox, and are summed outward from
the largest until the remainder is negligible.

Shifts are fitted by a linear program for each day, which is rounded to whole agents and then
improved by moving them. A day with agents to spare can help a busier one later in the week, through
the night shifts between them. A day with up to 50 agents is then searched by branch and bound, for
a fixed amount of work. The search aims for the fewest missing agent half hours, then an even spread
of any shortage, and then the fewest hours. It comes close, but may miss the best: when the limits
are tight, it can leave some half hours short that another roster would cover. On a line that never
closes, that can be a few agent hours a week. The same files always give the same roster. With a few
kinds of shift and up to a few hundred agents, a week takes about a second, and a year that never
closes about a minute.

**How near it comes on small lines.** 1,500 generated days were open for 8 to 12 hours and needed at
most 6 agents. Each had a shift of 8 to 12 hours with one or three breaks, and a 4-hour shift,
usually with a `max_per_day` of 1 to 3. On none of them did the roster with no team have more
shortage than an ample team's, or the same shortage and more hours. Nor did it on any of 1,505 such
days that were planned in weeks. It does less well where the opening hours pass midnight: of 500
such nights, 13 were worse than the team's.

With a team, the search is simulated annealing over each person's shifts, starts and breaks, with
the same aims over the whole forecast. It tries a fixed number of changes from a fixed seed, so the
same files always give the same roster. A week for 100 people takes about 2 seconds, and four weeks
for 300 about 20, or over a minute if everyone works 24-hour shifts with six breaks. The time grows
with the people times the days. Promised shifts make it quicker, since only their breaks can move.

**How near a team comes.** On 240 generated weeks that a team of 5 to 100 could just cover, with no
hour to spare, it covered 196 in full. The worst was short by 0.54% of the agent hours needed, and
all together by 0.03%. So a few short half hours don't show that your team can't cover them. With
from a fifth to all of the covering roster promised, it covered 219 in full, and the worst was short
by 0.29%.

## What's proved, and what isn't
**Proved,** for every run that finishes:
- A plan is only made if all the files that you gave were accepted, and it's made from what was read
  in them.
- A row of the forecast is skipped only if all its cells are blank. Each of the others becomes
  exactly one half hour, with its own time, calls and averages, or the policy's where it has none
  or 0. They're in order, with no repeat.
- With `open`, every open half hour from the forecast's first date to its last has a row, and no
  closed one has calls. This check passes any such forecast that has no repeated row. If it names a
  half hour as missing or closed, that's the earliest such mistake.
- Without `open`, there's no gap between two rows of the same date.
- For each half hour's own traffic, the model said that the stated need meets your target, and that
  one agent fewer doesn't, unless the need is 0.
- A half hour's cover is exactly the agents who are on shift, and not on a break, for every minute
  of it. So at no minute are fewer on the phones than were counted.
- With a team, each agent on the roster is exactly one person's shift, with the same times and
  breaks, and each person's shift is on the roster.
- Every promise that's accepted is on a date from 28 days before the forecast to its last.
- Each half hour's prediction is what the model gave for its traffic, that cover and your target's
  wait.
- The table of short half hours has a row for each whose cover is less than its need, and no other.
  A run that prints its output exits with 1 if there are any, and with 0 if not.

**Checked on every run.** If one of these checks failed, the command would panic and print no
roster. It's only tested that they always pass.
- The roster has only permitted shifts, on their days and at their starts, with their lengths and
  breaks, and within `max_per_day`. No break overlaps another or falls outside its shift.
- With a team, nobody's shifts break one of their limits. So nobody is at work on a date that
  they're away, on two shifts at once, or during their rest.
- Everyone has each of their promised shifts, on its date and from its start, and starts no other
  shift on that date.
- Each row's values are read from that row's own cells.

The first three checks are proved to pass every plan that keeps those rules, and no other.

**What the proofs and checks leave out.** They don't reach reading the files and the values in them
(such as leave and promises), the model's arithmetic, or printing the tables and totals. They know
nothing of shifts outside the run that aren't promised. Nor do they say that the roster is a good
one: a roster of just the promised shifts, or an empty one if there are none, would pass with its
shortages listed.

**Only tested:**
- The model's numbers, which rest on the C library. They agree with a simulation of the calls, and
  with a high-precision reference to 9 places, or to one part in ten million at the ends of the
  permitted ranges. A share that's nearer than that to the target could be judged wrongly.
- That more agents never do worse, which is why a need is the smallest. Every number of agents up to
  the highest target's need is tried on generated lines that would keep up to 200 busy, and on four
  with 2,000 to 100,000 calls. On generated lines of any size, a sample on each side of the need is.
- How good the roster is: nobody on it is spare, no further permitted shift would help a short half
  hour, and on tiny lines it's compared with every possible roster. On 100 weeks that one kind of
  shift could just cover, it misses at most 1 in 200 of the agent hours needed.
  test/small_lines.py tries 70 of the small days above alone, and as many in weeks (or 1,500, if
  it's given that number), and allows 1 in 100 to be worse than an ample team's.
- How good a team's roster is. That no shift could be added, dropped or better shared is tested on
  generated teams, and on 200 tiny lines no possible roster is better. test/team_search.py tries 24
  of the weeks above (or 240, if it's given that number), times four weeks for 300 people, and
  checks that an ample team works at most 2% more hours than the roster with no team.
- That a shift that isn't promised starts no earlier than the day before the forecast.
- That promises are refused just when they break the policy or a limit, and which one is pointed
  out. The tests of a team's roster on generated teams and tiny lines are also run with promises,
  and test/promised_search.py tries the same weeks with promises, and times two weeks for 100.
- Reading the files, and printing. test/audit.py, which needs python3, runs the built command on a
  month, on the largest load and on 40 generated lines. It compares the printed roster with the
  policy, recounts its cover minute by minute, and compares every need, share and wait with
  test/helpers/reference.py, which works them out by integration. test/team_audit.py does the same with 20
  generated teams, and checks the printed people and hours against their limits and the roster.
  It plans each again with some shifts promised, and looks for those in what's printed. Then it
  plans the weeks that follow, with all of the first plan promised.
- How fast it is. slow/speed.py times a year and twelve generated months, and is run by hand.
