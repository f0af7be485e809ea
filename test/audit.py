#!/usr/bin/env python3
# Runs the built program on a month of a line that never closes, on a day of the largest load, and on
# generated lines. It checks what's printed by other means: the roster against the policy, cover
# minute by minute, and each need and prediction against reference.py.
import collections, csv, datetime, io, json, math, os, random, subprocess
import reference

FIRST_DAY = datetime.datetime(2027, 1, 11)
DAYS = ["mon", "tue", "wed", "thu", "fri", "sat", "sun"]

# A row of the forecast. An average that's blank is the policy's.
Row = collections.namedtuple("Row", "calls handle patience", defaults=["", ""])


def minutes(time):
    hours, rest = time.split(":")
    return 60 * int(hours) + int(rest)


def minute(date, time):
    return (datetime.datetime.fromisoformat(date) - FIRST_DAY).days * 1440 + minutes(time)


def times_in(window):
    ends = window.split("-")
    return range(minutes(ends[0]), minutes(ends[-1]) + 1, 30)


def write_inputs(forecast, policy):
    with open("forecast.csv", "w") as out:
        out.write("date,time,calls,handle_seconds,patience_seconds\n")
        for slot, row in enumerate(forecast):
            start = FIRST_DAY + datetime.timedelta(minutes=30 * slot)
            out.write(f"{start:%Y-%m-%d,%H:%M},{row.calls},{row.handle},{row.patience}\n")
    with open("policy.json", "w") as out:
        json.dump(policy, out)


def run(*options):
    command = [os.environ["PROGRAM"], "forecast.csv", "policy.json", *options]
    return subprocess.run(command, capture_output=True, text=True)


def sheet(name, *options):
    done = run("--csv", name, *options)
    assert done.returncode == (1 if done.stderr else 0), done.stderr
    return list(csv.DictReader(io.StringIO(done.stdout))), done.stderr


def span(duty, first, last):
    """The minutes from one printed time to another, counted from the start of the duty."""
    start = (minutes(first) - minutes(duty["Start"])) % 1440
    return range(start, start + ((minutes(last) - minutes(first)) % 1440 or 1440))


def hours(duty):
    return span(duty, duty["Start"], duty["End"])


def breaks(duty):
    return [span(duty, *pause.split("-")) for pause in duty["Breaks"].split()]


def check_permitted(roster, shifts):
    started = collections.Counter()
    for duty in roster:
        [shift] = [shift for shift in shifts if shift["name"] == duty["Shift"]]
        assert DAYS[datetime.date.fromisoformat(duty["Date"]).weekday()] in shift.get("days", DAYS), duty
        assert any(minutes(duty["Start"]) in times_in(window) for window in shift["starts"]), duty
        assert len(hours(duty)) == minutes(shift["length"]), duty

        rules = shift.get("breaks", [])
        assert len(breaks(duty)) == len(rules), duty
        for pause, rule in zip(breaks(duty), rules):
            assert pause.start in times_in(rule["after"]) and len(pause) == rule["minutes"], duty

        assert int(duty["Agents"]) > 0, duty
        started[duty["Date"], duty["Shift"]] += int(duty["Agents"])
        assert started[duty["Date"], duty["Shift"]] <= shift.get("max_per_day", math.inf), duty


def agents_by_minute(roster):
    agents = collections.Counter()
    for duty in roster:
        start = minute(duty["Date"], duty["Start"])
        for offset in set(hours(duty)).difference(*breaks(duty)):
            agents[start + offset] += int(duty["Agents"])
    return agents


def check_model(printed, row, policy):
    """Checks a row of the waits: its need exactly, and its prediction to the last printed digit."""
    needed, cover = int(printed["Needed"]), int(printed["Cover"])
    in_time, give_up, wait = printed["In time %"], printed["Give up %"], printed["Wait s"]
    assert float(printed["Calls"]) == row.calls, printed
    if row.calls == 0:
        assert (needed, in_time, give_up, wait) == (0, "", "", ""), printed
        return

    def predict(agents):
        handle = row.handle or policy["handle_seconds"]
        patience = row.patience or policy["patience_seconds"]
        return reference.predict(row.calls, handle, patience, agents, policy["target"]["within_seconds"])

    percent = policy["target"]["percent"]
    assert predict(needed - 1).in_time < percent / 100 <= predict(needed).in_time, printed
    assert (cover < needed) == (float(in_time) < percent), printed

    # Beyond the rounding of what's printed, allow only the error that README.md states.
    expected, error = predict(cover), 1e-7
    assert -error <= expected.in_time - float(in_time) / 100 <= 0.0001 + error, (printed, expected)
    assert abs(expected.give_up - float(give_up) / 100) <= 0.00005 + error, (printed, expected)
    if cover == 0:
        assert wait == "", printed
    else:
        assert abs(expected.wait - float(wait)) <= 0.05 + error * expected.wait, (printed, expected)


def audit(forecast, policy, *options):
    """Checks both CSV tables and the list of short half hours, and returns all three."""
    write_inputs(forecast, policy)
    (roster, listing), (waits, same_listing) = sheet("roster", *options), sheet("waits", *options)
    assert listing == same_listing and len(waits) == len(forecast)
    check_permitted(roster, policy["shifts"])
    agents = agents_by_minute(roster)
    short = []
    for slot, row in enumerate(waits):
        needed, cover = int(row["Needed"]), int(row["Cover"])
        assert minute(row["Date"], row["Time"]) == 30 * slot, row
        assert cover == min(agents[30 * slot + offset] for offset in range(30)), row
        check_model(row, forecast[slot], policy)
        if cover < needed:
            short.append([row["Date"], row["Time"], str(needed), str(cover), str(needed - cover)])
    assert [line.split() for line in listing.splitlines()[2:]] == short
    return roster, waits, short


def check_report(target, roster, waits, short, team_tables=(), options=()):
    """Checks that the full report has just the tables that were audited, and their totals."""
    def section(title, rows):
        if not rows:
            return [f"{title}: none"]
        return [title, " ".join(rows[0])] + [" ".join(row.values()) for row in rows]

    shortfalls = [dict(zip(["Date", "Time", "Needed", "Cover", "Short"], row)) for row in short]
    agents = sum(int(duty["Agents"]) for duty in roster)
    rostered = sum(int(duty["Agents"]) * len(hours(duty)) for duty in roster) / 60
    needed = sum(int(row["Needed"]) for row in waits) / 2
    missing = sum(int(row["Short"]) for row in shortfalls) / 2
    expected = [
        f"Target: {target['percent']}% of calls answered within {target['within_seconds']} seconds",
        *section("Roster", roster),
        *[line for table in team_tables for line in section(*table)],
        *section("Predicted waits", waits),
        *section("Short half hours", shortfalls),
        f"Shifts: {agents}. Agent hours: {rostered:.10g} rostered, {needed:.10g} needed, {missing:.10g} short.",
    ]

    done = run(*options)
    assert (done.returncode, done.stderr) == (1 if short else 0, ""), done
    assert [line.split() for line in done.stdout.splitlines() if line] == [line.split() for line in expected], done


def random_shift(rng, name):
    def clock(*slots):
        return "-".join(f"{slot // 2}:{slot % 2 * 30:02}" for slot in sorted(slots))

    length = rng.choice([1, 3, 8, 12, 17, 24, 48])
    starts = [clock(*rng.choices(range(48), k=rng.randint(1, 2))) for _ in range(rng.randint(1, 3))]
    shift = {"name": name, "length": clock(length), "starts": starts, "breaks": []}
    if rng.random() < 0.5:
        shift["days"] = rng.sample(DAYS, rng.randint(0, 6))
    if rng.random() < 0.6:
        shift["max_per_day"] = rng.choice([0, 1, 5, 20, 60])

    free_from = 0
    for _ in range(rng.randint(0, 3)):
        first = free_from + rng.randint(0, 4)
        last, rest = first + rng.randint(0, 3), rng.choice([1, 15, 30, 31, 60])
        free_from = last + math.ceil(rest / 30)
        if free_from <= length:
            shift["breaks"].append({"minutes": rest, "after": clock(first, last)})
    return shift


def random_line(rng):
    """Returns a forecast of up to a week, and a policy."""
    def seconds(low, high):
        return round(low * (high / low) ** rng.random(), 2)

    def row():
        calls = round(rng.uniform(0, rng.choice([0, 3, 50, 400])), 1)
        return Row(calls, rng.choice(["", seconds(10, 1200)]), rng.choice(["", seconds(1, 5000)]))

    return rng.choices([row() for _ in range(8)], k=rng.choice([1, 20, 60, 7 * 48])), {
        "target": {"percent": rng.choice([1, 50, 80, 92.5, 99.99]), "within_seconds": rng.choice([0, 7.5, 20, 300])},
        "handle_seconds": seconds(10, 1200), "patience_seconds": seconds(1, 5000),
        "shifts": [random_shift(rng, name) for name in "ABCD"[:rng.randint(1, 4)]],
    }


def round_the_clock(handle, patience, limit):
    rests = [{"minutes": 15, "after": "1:30-2:30"}, {"minutes": 45, "after": "3:30-5:00"}]
    shifts = [
        {"name": "Full", "length": "8:30", "starts": ["0:00-23:30"], "breaks": rests},
        {"name": "Part", "length": "4:00", "starts": ["6:00-18:00"]},
    ]
    return {
        "target": {"percent": 80, "within_seconds": 20},
        "handle_seconds": handle, "patience_seconds": patience,
        "shifts": [{**shift, "max_per_day": limit} for shift in shifts],
        "open": [{"from": "0:00", "until": "24:00"}],
    }


if __name__ == "__main__":
    month = [Row(round((200 + 190 * math.sin(slot * math.tau / 48)) * (1 - slot // 48 % 7 / 10), 1))
             for slot in range(31 * 48)]

    # After the first week, some rows have their own handling time, their own patience, or both.
    for slot in range(7 * 48, len(month)):
        month[slot] = month[slot]._replace(handle=["", 150, 312.5][slot % 3], patience=["", 20, "", 600][slot % 4])

    roster, waits, short = audit(month, round_the_clock(240, 90, 45))
    assert 0 < len(short) < len(month) / 2

    roster, waits, short = audit([Row(100_000)] * 48, round_the_clock(86_400, 86_400, 100_000_000))
    assert not short and all(4_800_000 < int(row["Needed"]) < 4_801_000 for row in waits)

    for seed in range(40):
        print("line", seed)
        forecast, policy = random_line(random.Random(seed))
        check_report(policy["target"], *audit(forecast, policy))
