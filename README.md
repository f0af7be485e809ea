# Support line staffing

Turns a forecast of calls into the agents needed for each half hour, allowing for callers who give
up, and covers that need with the shifts that you permit. It prints a roster, the predicted waits,
and every half hour that's left short.

    stet build    # needs cc and the GNU C library. Keep tmp/main.foreign beside tmp/main
    tmp/main examples/forecast.csv examples/policy.json
    tmp/main examples/forecast.csv examples/policy.json --csv roster

`--csv roster` or `--csv waits` prints just that table, and lists any short half hours on standard
error. The exit code is 0 if the need is covered, 1 if a half hour is short (as two are in the
example), 2 for a mistake in the input, and 3 if the output was lost.

    Roster
    Date        Start  End    Shift     Agents  Breaks
    2027-01-11  08:00  16:00  Full day       1  12:30-13:00
    …
    Predicted waits
    Date        Time   Calls  Needed  Cover  In time %  Give up %  Wait s
    2027-01-11  10:00  102.0      16     16      85.59       6.14     4.5
    2027-01-11  10:30  110.0      17     16      79.78       8.67     6.5
    …
    Short half hours
    Date        Time   Needed  Cover  Short
    2027-01-11  10:30      17     16      1

The predictions are for the cover that the roster gives. Both percentages are of all calls, and the
wait is the average for those who are answered.

## The forecast
CSV with a row for each half hour that the line is open, and the columns `date` (2027-01-11), `time`
(08:30 or 08:30:00) and `calls`. Where a half hour differs from the policy's averages, add the
columns `handle_seconds` or `patience_seconds`. A row whose cells are all blank is skipped.

Give the policy your opening hours, so that lost rows are noticed. Then on every date from the
forecast's first to its last, each open half hour needs a row, with 0 calls on a holiday. A closed
one needs no row, and can't have calls. The earliest mistake is pointed out.

**Whole days lost from either end of a forecast aren't noticed. Without `open`, no lost day is,**
nor rows lost from the start or end of a day: only a gap between two rows of one date is refused.

## The policy
JSON, as in examples/policy.json.

| Name | Meaning |
|-|-|
| `target` | Answer `percent` of all calls within `within_seconds`, in each half hour. 80% is written `80`, and a target below 1 is refused |
| `handle_seconds` | How long a call takes an agent, on average |
| `patience_seconds` | How long a caller will wait before giving up, on average |
| `open` | The opening hours, which may be left out: `[{"days": ["mon", "tue"], "from": "8:00", "until": "20:00"}]` |
| `shifts` | The permitted shifts, each with the names below |
| `name`, `length` | The name can't have a control character. The length includes breaks, as in `"8:30"` |
| `starts` | Times of day, or ranges of them: `["8:00-9:30", "13:00"]` |
| `days` | The days that it may start on: `["mon", "tue"]`. Leave it out for every day |
| `max_per_day` | The most agents who may start it on one day. Leave it out for no limit |
| `breaks` | In order, each with its `minutes`, and how long `after` the shift's start it may begin: `[{"minutes": 30, "after": "3:00-5:00"}]` |

Shifts start and end, and breaks start, on the hour or the half hour. A shift may pass midnight.

In `open`, `days` is as for a shift, and both times are on the hour or the half hour. `from` is
before `until`, which may be `24:00`, so hours that pass midnight take two entries. A half hour is
open if any entry holds it: above, the last one starts at 19:30. Opening hours don't restrict
shifts.

## Limits
- **Separate runs know nothing of each other.** Two weeks' rosters can both staff the night between
  them: one ends with Sunday's night shift, and the next begins with it. Added together, they count
  it twice, and can pass `max_per_day`. To avoid that, plan both weeks in one run.
- **Every day has 48 half hours,** even when the clocks change. A repeated hour can't be listed
  twice, a skipped one still needs its rows if it's open, and a shift that spans the change is
  really an hour longer or shorter than it's shown.

## How it works
The queue is the Erlang A model: calls come at random to one line, talk time and patience are
exponential, nobody rings back, and each half hour is in its own steady state. Its probabilities
come from the C library's `lgamma` and `exp`, which run in a sandbox, and are summed outward from
the largest until the remainder is negligible.

Shifts are fitted by a linear program for each day, which is rounded to whole agents and then
improved by moving them. A day with agents to spare can help a busier one later in the week, through
the night shifts between them. The search aims for the fewest missing agent half hours, then an even
spread of any shortage, and then the fewest hours. It comes close, but may miss the best: when the
limits are tight, it can leave some half hours short that another roster would cover. With a few
kinds of shift and a few hundred agents, a week takes about a second, and a year that never closes
about a minute.

## What's proved, and what isn't
**Proved,** for every run that finishes:
- A plan is only made if both files were accepted, and it's made from what was read in them.
- A row of the forecast is skipped only if all its cells are blank. Each of the others becomes
  exactly one half hour, with its own time, calls and averages, or the policy's where it has none
  or 0. They're in order, with no repeat.
- With `open`, every open half hour from the forecast's first date to its last has a row, and no
  closed one has calls. The check refuses nothing else but a repeat, and a half hour that it names
  as missing or closed is the earliest such mistake. Without `open`, there's no gap between two rows
  of the same date.
- For each half hour's own traffic, the model said that the stated need meets your target, and that
  one agent fewer doesn't, unless the need is 0.
- A half hour's cover is exactly the agents who are on shift, and not on a break, for every minute
  of it. So at no minute are fewer on the phones than were counted.
- Each half hour's prediction is what the model gave for its traffic, that cover and your target's
  wait.
- The table of short half hours has a row for each whose cover is less than its need, and no other.
  A run that prints its output exits with 1 if there are any, and with 0 if not.

These proofs don't reach reading the files and the values in them, the model's arithmetic, or
printing. Nor do they say that the roster is a good one: an empty roster, with every shortage
listed, would pass them. All of that is only tested.

**Checked on every run:** the roster has only permitted shifts, on their days and at their starts,
with their lengths and breaks, and within their limits. If it didn't, the command would panic and
print no roster. The check is proved to accept exactly those rosters, and that in them no break
overlaps another or falls outside its shift. That the search always passes it is only tested. It's
also checked that each row's values are read from that row's own cells.

**Only tested:**
- The model's numbers, which rest on the C library. They agree with a simulation of the calls, and
  with a high-precision reference to 9 places, or to one part in ten million at the ends of the
  permitted ranges. A share that's nearer than that to the target could be judged wrongly.
- That more agents never do worse, which is why a need is the smallest. Every number of agents up to
  the highest target's need is tried on generated lines that would keep up to 200 busy, and on four
  with 2,000 to 100,000 calls. On generated lines of any size, a sample on each side of the need is.
- How good the roster is: nobody on it is spare, no further permitted shift would help a short half
  hour, and on tiny lines it's compared with every possible roster. On 100 weeks that one kind of
  shift could just cover, it misses at most 1 in 200 of the agent hours needed.
- Reading the files, and printing. test/audit.py, which needs python3, runs the built command on a
  month, on the largest load and on 40 generated lines. It compares the printed roster with the
  policy, recounts its cover minute by minute, and compares every need, share and wait with
  test/reference.py, which works them out by integration.
- How fast it is. slow/speed.py times a year and twelve generated months, and is run by hand.
