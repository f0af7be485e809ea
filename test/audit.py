#!/usr/bin/env python3
# Runs the built program on a month of a line that never closes, and on a day of the largest load.
# It checks what's printed by other means: the roster against the policy, cover minute by minute,
# and each need and prediction against reference.py.
import collections, csv, datetime, io, json, math, os, subprocess
import reference

FIRST_DAY = datetime.datetime(2027, 1, 11)
DAYS = ["mon", "tue", "wed", "thu", "fri", "sat", "sun"]

# A row of the forecast. An average that's blank is the policy's.
Row = collections.namedtuple("Row", "calls handle patience", defaults=["", ""])


def minutes(time):
    hours, rest = time.split(":")
    return 60 * int(hours) + int(rest)


def minute(date, time):
    return (datetime.datetime.fromisoformat(date) - FIRST_DAY).days * 1440 + minutes(time)


def times_in(window):
    ends = window.split("-")
    return range(minutes(ends[0]), minutes(ends[-1]) + 1, 30)


def write_inputs(forecast, policy):
    with open("forecast.csv", "w") as out:
        out.write("date,time,calls,handle_seconds,patience_seconds\n")
        for slot, row in enumerate(forecast):
            start = FIRST_DAY + datetime.timedelta(minutes=30 * slot)
            out.write(f"{start:%Y-%m-%d,%H:%M},{row.calls},{row.handle},{row.patience}\n")
    with open("policy.json", "w") as out:
        json.dump(policy, out)


def run(sheet):
    command = [os.environ["PROGRAM"], "forecast.csv", "policy.json", "--csv", sheet]
    done = subprocess.run(command, capture_output=True, text=True)
    assert done.returncode == (1 if done.stderr else 0), done.stderr
    return list(csv.DictReader(io.StringIO(done.stdout))), done.stderr


def span(duty, first, last):
    """The minutes from one printed time to another, counted from the start of the duty."""
    start = (minutes(first) - minutes(duty["Start"])) % 1440
    return range(start, start + ((minutes(last) - minutes(first)) % 1440 or 1440))


def hours(duty):
    return span(duty, duty["Start"], duty["End"])


def breaks(duty):
    return [span(duty, *pause.split("-")) for pause in duty["Breaks"].split()]


def check_permitted(roster, shifts):
    started = collections.Counter()
    for duty in roster:
        [shift] = [shift for shift in shifts if shift["name"] == duty["Shift"]]
        assert DAYS[datetime.date.fromisoformat(duty["Date"]).weekday()] in shift.get("days", DAYS), duty
        assert any(minutes(duty["Start"]) in times_in(window) for window in shift["starts"]), duty
        assert len(hours(duty)) == minutes(shift["length"]), duty

        rules = shift.get("breaks", [])
        assert len(breaks(duty)) == len(rules), duty
        for pause, rule in zip(breaks(duty), rules):
            assert pause.start in times_in(rule["after"]) and len(pause) == rule["minutes"], duty

        assert int(duty["Agents"]) > 0, duty
        started[duty["Date"], duty["Shift"]] += int(duty["Agents"])
        assert started[duty["Date"], duty["Shift"]] <= shift.get("max_per_day", math.inf), duty


def agents_by_minute(roster):
    agents = collections.Counter()
    for duty in roster:
        start = minute(duty["Date"], duty["Start"])
        for offset in set(hours(duty)).difference(*breaks(duty)):
            agents[start + offset] += int(duty["Agents"])
    return agents


def check_model(printed, row, policy):
    """Checks a row of the waits: its need exactly, and its prediction to the last printed digit."""
    needed, cover = int(printed["Needed"]), int(printed["Cover"])
    in_time, give_up, wait = printed["In time %"], printed["Give up %"], printed["Wait s"]
    assert float(printed["Calls"]) == row.calls, printed
    if row.calls == 0:
        assert (needed, in_time, give_up, wait) == (0, "", "", ""), printed
        return

    def predict(agents):
        handle = row.handle or policy["handle_seconds"]
        patience = row.patience or policy["patience_seconds"]
        return reference.predict(row.calls, handle, patience, agents, policy["target"]["within_seconds"])

    percent = policy["target"]["percent"]
    assert predict(needed - 1).in_time < percent / 100 <= predict(needed).in_time, printed
    assert (cover < needed) == (float(in_time) < percent), printed

    # Beyond the rounding of what's printed, allow only the error that README.md states.
    expected, error = predict(cover), 1e-7
    assert -error <= expected.in_time - float(in_time) / 100 <= 0.0001 + error, (printed, expected)
    assert abs(expected.give_up - float(give_up) / 100) <= 0.00005 + error, (printed, expected)
    if cover == 0:
        assert wait == "", printed
    else:
        assert abs(expected.wait - float(wait)) <= 0.05 + error * expected.wait, (printed, expected)


def audit(forecast, policy):
    """Checks all that's printed, and returns the waits and the list of short half hours."""
    write_inputs(forecast, policy)
    (roster, listing), (waits, same_listing) = run("roster"), run("waits")
    assert listing == same_listing and len(waits) == len(forecast)
    check_permitted(roster, policy["shifts"])
    agents = agents_by_minute(roster)
    short = []
    for slot, row in enumerate(waits):
        needed, cover = int(row["Needed"]), int(row["Cover"])
        assert minute(row["Date"], row["Time"]) == 30 * slot, row
        assert cover == min(agents[30 * slot + offset] for offset in range(30)), row
        check_model(row, forecast[slot], policy)
        if cover < needed:
            short.append([row["Date"], row["Time"], str(needed), str(cover), str(needed - cover)])
    assert [line.split() for line in listing.splitlines()[2:]] == short
    return waits, short


def round_the_clock(handle, patience, limit):
    rests = [{"minutes": 15, "after": "1:30-2:30"}, {"minutes": 45, "after": "3:30-5:00"}]
    shifts = [
        {"name": "Full", "length": "8:30", "starts": ["0:00-23:30"], "breaks": rests},
        {"name": "Part", "length": "4:00", "starts": ["6:00-18:00"]},
    ]
    return {
        "target": {"percent": 80, "within_seconds": 20},
        "handle_seconds": handle, "patience_seconds": patience,
        "shifts": [{**shift, "max_per_day": limit} for shift in shifts],
    }


month = [Row(round((200 + 190 * math.sin(slot * math.tau / 48)) * (1 - slot // 48 % 7 / 10), 1))
         for slot in range(31 * 48)]

# After the first week, some rows have their own handling time, their own patience, or both.
for slot in range(7 * 48, len(month)):
    month[slot] = month[slot]._replace(handle=["", 150, 312.5][slot % 3], patience=["", 20, "", 600][slot % 4])

waits, short = audit(month, round_the_clock(240, 90, 45))
assert 0 < len(short) < len(month) / 2

waits, short = audit([Row(100_000)] * 48, round_the_clock(86_400, 86_400, 100_000_000))
assert not short and all(4_800_000 < int(row["Needed"]) < 4_801_000 for row in waits)
