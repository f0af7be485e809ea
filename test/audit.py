#!/usr/bin/env python3
# Runs the built program on a month of a line that never closes, and on a day of the largest load.
# It checks what's printed by other means: cover minute by minute, and the need by integration.
import csv, datetime, io, json, math, os, subprocess

FIRST_DAY = datetime.datetime(2027, 1, 11)
BREAKS = [{"minutes": 15, "after": "1:30-2:30"}, {"minutes": 45, "after": "3:30-5:00"}]


def minute(date, time):
    return int((datetime.datetime.fromisoformat(f"{date} {time}") - FIRST_DAY).total_seconds()) // 60


def write_inputs(calls, seconds, limit):
    with open("forecast.csv", "w") as out:
        out.write("date,time,calls\n")
        for slot, count in enumerate(calls):
            out.write(f"{FIRST_DAY + datetime.timedelta(minutes=30 * slot):%Y-%m-%d,%H:%M},{count}\n")
    shifts = [
        {"name": "Full", "length": "8:30", "starts": ["0:00-23:30"], "breaks": BREAKS},
        {"name": "Part", "length": "4:00", "starts": ["6:00-18:00"]},
    ]
    with open("policy.json", "w") as out:
        json.dump({
            "target": {"percent": 80, "within_seconds": 20},
            "handle_seconds": seconds[0], "patience_seconds": seconds[1],
            "shifts": [{**shift, "max_per_day": limit} for shift in shifts],
        }, out)


def run(sheet):
    command = [os.environ["PROGRAM"], "forecast.csv", "policy.json", "--csv", sheet]
    done = subprocess.run(command, capture_output=True, text=True)
    assert done.returncode == (1 if done.stderr else 0), done.stderr
    return list(csv.DictReader(io.StringIO(done.stdout))), done.stderr


def agents_by_minute(roster, minutes):
    agents = [0] * minutes
    for duty in roster:
        start = minute(duty["Date"], duty["Start"])

        def span(first, last):
            return range(*(start + (minute(duty["Date"], t) - start) % 1440 for t in (first, last)))

        on_phones = set(span(duty["Start"], duty["End"]))
        for pause in duty["Breaks"].split():
            on_phones -= set(span(*pause.split("-")))
        for at in on_phones:
            if 0 <= at < minutes:
                agents[at] += int(duty["Agents"])
    return agents


def answered_in_time(calls, handle, patience, agents):
    """Integrates the density of the wait that a caller would have if they never gave up."""
    if agents == 0:
        return 0
    rate = calls / 1800
    free = 1
    for busy in range(1, agents):
        free = 1 + free * busy / (rate * handle)

    def density(wait):
        return rate * math.exp(-rate * patience * math.expm1(-wait / patience) - agents * wait / handle)

    def simpson(function, end, steps):
        weights = [1] + [4, 2] * (steps // 2 - 1) + [4, 1]
        return sum(w * function(end * i / steps) for i, w in enumerate(weights)) * end / steps / 3

    in_time = simpson(lambda wait: density(wait) * math.exp(-wait / patience), 20, 40)
    return (free + in_time) / (free + simpson(density, 5000, 5000))


def audit(calls, seconds, limit):
    """Checks the cover and the list of short half hours, and returns the waits and that list."""
    write_inputs(calls, seconds, limit)
    (roster, listing), (waits, same_listing) = run("roster"), run("waits")
    assert listing == same_listing and len(waits) == len(calls)
    agents = agents_by_minute(roster, 30 * len(calls))
    short = []
    for slot, row in enumerate(waits):
        needed, cover = int(row["Needed"]), int(row["Cover"])
        assert minute(row["Date"], row["Time"]) == 30 * slot, row
        assert cover == min(agents[30 * slot:30 * slot + 30]), row
        assert (cover < needed) == (float(row["In time %"]) < 80), row
        if cover < needed:
            short.append([row["Date"], row["Time"], str(needed), str(cover), str(needed - cover)])
    assert [line.split() for line in listing.splitlines()[2:]] == short
    return waits, short


month = [round((200 + 190 * math.sin(slot * math.tau / 48)) * (1 - slot // 48 % 7 / 10), 1)
         for slot in range(31 * 48)]
waits, short = audit(month, (240, 90), 45)
assert 0 < len(short) < len(month) / 2
for calls, row in list(zip(month, waits))[:7 * 48]:
    needed = int(row["Needed"])
    assert answered_in_time(calls, 240, 90, needed - 1) < 0.8 <= answered_in_time(calls, 240, 90, needed), row

waits, short = audit([100_000] * 48, (86_400, 86_400), 100_000_000)
assert not short and all(4_800_000 < int(row["Needed"]) < 4_801_000 for row in waits)
