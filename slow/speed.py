#!/usr/bin/env python3
# Times the built program on lines that never close. From the project's top:
#
#     stet build && slow/speed.py tmp/main
import datetime, json, math, os, random, subprocess, sys, tempfile

FIRST_DAY = datetime.datetime(2027, 1, 11)

# README.md promises about a minute. This allows for a machine that's half as fast.
SECONDS_PER_YEAR = 120

RESTS = [
    {"minutes": 15, "after": "1:30-2:30"},
    {"minutes": 30, "after": "3:30-5:00"},
    {"minutes": 15, "after": "6:00-7:00"},
]


def forecast(rng, days, peak_calls):
    """Calls that peak each afternoon, and fall through the week."""
    lines = ["date,time,calls"]
    for slot in range(48 * days):
        share = (0.55 - 0.45 * math.cos((slot - 4) * math.tau / 48)) * (1 - slot // 48 % 7 / 12)
        start = FIRST_DAY + datetime.timedelta(minutes=30 * slot)
        lines.append(f"{start:%Y-%m-%d,%H:%M},{peak_calls * share * rng.uniform(0.9, 1.1):.1f}")
    return "\n".join(lines)


def shift(length, rests):
    return {"name": length, "length": length, "starts": ["0:00-23:30"], "breaks": RESTS[:rests]}


def is_quick(rng, days, peak_calls, shifts):
    policy = {
        "target": {"percent": 80, "within_seconds": 20},
        "handle_seconds": 240, "patience_seconds": 90, "shifts": shifts,
    }
    with tempfile.TemporaryDirectory() as folder:
        paths = [f"{folder}/forecast.csv", f"{folder}/policy.json"]
        for path, text in zip(paths, [forecast(rng, days, peak_calls), json.dumps(policy)]):
            with open(path, "w") as out:
                out.write(text)

        before = os.times().children_user
        done = subprocess.run([sys.argv[1], *paths], capture_output=True, text=True)
        seconds = os.times().children_user - before

    assert done.returncode in (0, 1) and done.stdout.endswith(" short.\n"), done.stderr
    allowed = SECONDS_PER_YEAR * days / 365
    print(f"{days} days: {seconds:.1f} s of {allowed:.1f} allowed", flush=True)
    return seconds <= allowed


def random_month_is_quick(rng):
    """A month with two to four kinds of shift, and up to a few hundred agents on the phones."""
    kinds = [("4:00", 0), ("4:30", 1), ("6:00", 2), ("8:00", 3), ("8:30", 3), ("10:00", 3)]
    shifts = [shift(*kind) for kind in rng.sample(kinds, rng.randint(2, 4))]
    peak_calls = rng.choice([100, 500, 2000])
    if rng.random() < 0.5:
        for each in shifts:
            each["max_per_day"] = round(peak_calls * rng.uniform(0.2, 0.4) / len(shifts))
    return is_quick(rng, 28, peak_calls, shifts)


assert all([random_month_is_quick(random.Random(seed)) for seed in range(12)])
assert is_quick(random.Random(0), 365, 2000, [shift("8:30", 3), shift("4:00", 1), shift("8:00", 3)])
