#!/usr/bin/env python3
# Runs the built program on a month of a line that never closes, and on a day of the largest load.
# It checks what's printed by other means: the roster against the policy, cover minute by minute,
# and the need by integration.
import collections, csv, datetime, io, json, math, os, subprocess

FIRST_DAY = datetime.datetime(2027, 1, 11)
DAYS = ["mon", "tue", "wed", "thu", "fri", "sat", "sun"]


def minutes(time):
    hours, rest = time.split(":")
    return 60 * int(hours) + int(rest)


def minute(date, time):
    return (datetime.datetime.fromisoformat(date) - FIRST_DAY).days * 1440 + minutes(time)


def times_in(window):
    ends = window.split("-")
    return range(minutes(ends[0]), minutes(ends[-1]) + 1, 30)


def write_inputs(calls, policy):
    with open("forecast.csv", "w") as out:
        out.write("date,time,calls\n")
        for slot, count in enumerate(calls):
            out.write(f"{FIRST_DAY + datetime.timedelta(minutes=30 * slot):%Y-%m-%d,%H:%M},{count}\n")
    with open("policy.json", "w") as out:
        json.dump(policy, out)


def run(sheet):
    command = [os.environ["PROGRAM"], "forecast.csv", "policy.json", "--csv", sheet]
    done = subprocess.run(command, capture_output=True, text=True)
    assert done.returncode == (1 if done.stderr else 0), done.stderr
    return list(csv.DictReader(io.StringIO(done.stdout))), done.stderr


def span(duty, first, last):
    """The minutes from one printed time to another, counted from the start of the duty."""
    start = (minutes(first) - minutes(duty["Start"])) % 1440
    return range(start, start + ((minutes(last) - minutes(first)) % 1440 or 1440))


def hours(duty):
    return span(duty, duty["Start"], duty["End"])


def breaks(duty):
    return [span(duty, *pause.split("-")) for pause in duty["Breaks"].split()]


def check_permitted(roster, shifts):
    started = collections.Counter()
    for duty in roster:
        [shift] = [shift for shift in shifts if shift["name"] == duty["Shift"]]
        assert DAYS[datetime.date.fromisoformat(duty["Date"]).weekday()] in shift.get("days", DAYS), duty
        assert any(minutes(duty["Start"]) in times_in(window) for window in shift["starts"]), duty
        assert len(hours(duty)) == minutes(shift["length"]), duty

        rules = shift.get("breaks", [])
        assert len(breaks(duty)) == len(rules), duty
        for pause, rule in zip(breaks(duty), rules):
            assert pause.start in times_in(rule["after"]) and len(pause) == rule["minutes"], duty

        assert int(duty["Agents"]) > 0, duty
        started[duty["Date"], duty["Shift"]] += int(duty["Agents"])
        assert started[duty["Date"], duty["Shift"]] <= shift.get("max_per_day", math.inf), duty


def agents_by_minute(roster):
    agents = collections.Counter()
    for duty in roster:
        start = minute(duty["Date"], duty["Start"])
        for offset in set(hours(duty)).difference(*breaks(duty)):
            agents[start + offset] += int(duty["Agents"])
    return agents


def answered_in_time(calls, handle, patience, agents):
    """Integrates the density of the wait that a caller would have if they never gave up."""
    if agents == 0:
        return 0
    rate = calls / 1800
    free = 1
    for busy in range(1, agents):
        free = 1 + free * busy / (rate * handle)

    def density(wait):
        return rate * math.exp(-rate * patience * math.expm1(-wait / patience) - agents * wait / handle)

    def simpson(function, end, steps):
        weights = [1] + [4, 2] * (steps // 2 - 1) + [4, 1]
        return sum(w * function(end * i / steps) for i, w in enumerate(weights)) * end / steps / 3

    in_time = simpson(lambda wait: density(wait) * math.exp(-wait / patience), 20, 40)
    return (free + in_time) / (free + simpson(density, 5000, 5000))


def audit(calls, policy):
    """Checks the roster, its cover and the list of short half hours, and returns the waits and that list."""
    write_inputs(calls, policy)
    (roster, listing), (waits, same_listing) = run("roster"), run("waits")
    assert listing == same_listing and len(waits) == len(calls)
    check_permitted(roster, policy["shifts"])
    agents = agents_by_minute(roster)
    short = []
    for slot, row in enumerate(waits):
        needed, cover = int(row["Needed"]), int(row["Cover"])
        assert minute(row["Date"], row["Time"]) == 30 * slot, row
        assert cover == min(agents[30 * slot + offset] for offset in range(30)), row
        assert (cover < needed) == (float(row["In time %"]) < 80), row
        if cover < needed:
            short.append([row["Date"], row["Time"], str(needed), str(cover), str(needed - cover)])
    assert [line.split() for line in listing.splitlines()[2:]] == short
    return waits, short


def round_the_clock(handle, patience, limit):
    rests = [{"minutes": 15, "after": "1:30-2:30"}, {"minutes": 45, "after": "3:30-5:00"}]
    shifts = [
        {"name": "Full", "length": "8:30", "starts": ["0:00-23:30"], "breaks": rests},
        {"name": "Part", "length": "4:00", "starts": ["6:00-18:00"]},
    ]
    return {
        "target": {"percent": 80, "within_seconds": 20},
        "handle_seconds": handle, "patience_seconds": patience,
        "shifts": [{**shift, "max_per_day": limit} for shift in shifts],
    }


month = [round((200 + 190 * math.sin(slot * math.tau / 48)) * (1 - slot // 48 % 7 / 10), 1)
         for slot in range(31 * 48)]
waits, short = audit(month, round_the_clock(240, 90, 45))
assert 0 < len(short) < len(month) / 2
for calls, row in list(zip(month, waits))[:7 * 48]:
    needed = int(row["Needed"])
    assert answered_in_time(calls, 240, 90, needed - 1) < 0.8 <= answered_in_time(calls, 240, 90, needed), row

waits, short = audit([100_000] * 48, round_the_clock(86_400, 86_400, 100_000_000))
assert not short and all(4_800_000 < int(row["Needed"]) < 4_801_000 for row in waits)
