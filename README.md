# Support line staffing

Turns a forecast of calls into the agents needed for each half hour, allowing for callers who give
up, and covers that need with the shifts that you permit. It prints a roster, the predicted waits,
and every half hour that's left short.

    stet build    # needs cc and the GNU C library. Keep tmp/main.foreign beside tmp/main
    tmp/main examples/forecast.csv examples/policy.json
    tmp/main examples/forecast.csv examples/policy.json --csv roster

`--csv roster` or `--csv waits` prints just that table, and lists any short half hours on standard
error. The exit code is 0 if the need is covered, 1 if a half hour is short (as two are in the
example), 2 for a mistake in the input, and 3 if the output was lost.

    Roster
    Date        Start  End    Shift     Agents  Breaks
    2027-01-11  08:00  16:00  Full day       2  12:30-13:00
    …
    Predicted waits
    Date        Time   Calls  Needed  Cover  In time %  Give up %  Wait s
    2027-01-11  10:00  102.0      16     16      85.59       6.14     4.5
    2027-01-11  10:30  110.0      17     16      79.78       8.67     6.5
    …
    Short half hours
    Date        Time   Needed  Cover  Short
    2027-01-11  10:30      17     16      1

The predictions are for the cover that the roster gives. Both percentages are of all calls, and the
wait is the average for those who are answered.

## The forecast
CSV with a row for each half hour that the line is open, and the columns `date` (2027-01-11), `time`
(08:30) and `calls`. Where a half hour differs from the policy's averages, add the columns
`handle_seconds` or `patience_seconds`.

## The policy
JSON, as in examples/policy.json.

| Name | Meaning |
|-|-|
| `target` | Answer `percent` of all calls within `within_seconds`, in each half hour |
| `handle_seconds` | How long a call takes an agent, on average |
| `patience_seconds` | How long a caller will wait before giving up, on average |
| `shifts` | The permitted shifts, each with the names below |
| `name`, `length` | The length includes breaks, as in `"8:30"` |
| `starts` | Times of day, or ranges of them: `["8:00-9:30", "13:00"]` |
| `days` | The days that it may start on: `["mon", "tue"]`. Leave it out for every day |
| `max_per_day` | The most agents who may start it on one day. Leave it out for no limit |
| `breaks` | In order, each with its `minutes`, and how long `after` the shift's start it may begin: `[{"minutes": 30, "after": "3:00-5:00"}]` |

Shifts start and end, and breaks start, on the hour or the half hour. A shift may pass midnight.

## How it works
The queue is the Erlang A model: calls come at random to one line, talk time and patience are
exponential, nobody rings back, and each half hour is in its own steady state. Its probabilities
come from the C library's `lgamma` and `exp`, which run in a sandbox, and are summed outward from
the largest until the remainder is negligible.

Shifts are fitted by a linear program for each day, which is rounded to whole agents and then
improved by moving them. It aims for the fewest missing agent half hours, then an even spread of any
shortage, and then the fewest hours. It comes close, but may miss the best: when the limits leave no
slack, it can leave a half hour short that another roster would cover. With a few kinds of shift and a
few hundred agents, a week takes about a second, and a year that never closes under a minute.

## What's proved, and what isn't
**Proved,** for every run that finishes:
- The search for a requirement returns a number of agents that the model said meets the target, and
  the model said that one fewer doesn't, unless the number is 0.
- A half hour's cover is exactly the agents who are on shift, and not on a break, for every minute
  of it. So at no minute are fewer on the phones than were counted.
- The plan has every half hour that was read from the forecast, and its list of short ones is
  exactly those whose cover is less than their stated need.

**Checked on every run:** the roster has only permitted shifts, with their breaks, within their
limits. That check is itself only tested.

**Only tested:**
- The model's numbers. They agree with a simulation of the calls, and with a high-precision
  reference to 9 places, or to one part in ten million at the ends of the permitted ranges.
- That more agents never do worse, which is why no smaller number meets the target either, and that
  each half hour is given its own requirement.
- How good the roster is: nobody on it is spare, no further permitted shift would help a short half
  hour, and on tiny lines it's compared with every possible roster.
- Reading the files, and printing. test/audit.py recounts a printed month minute by minute.
