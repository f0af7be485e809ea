#!/usr/bin/env python3
# Checks that on small lines, the built program's roster with no team is as good as an ample team's.
# A day is worse if it has more shortage, or the same shortage and more hours. To try more days than
# the gate does, give their number. As many again are planned as parts of weeks.
import collections, math, random, sys
from helpers.known_needs import write_line, write_people
from helpers.program import WITH_TEAM, hours, sheet, timed
from helpers.times import clock, date_text


def random_shifts(rng, opens, closes):
    """A long shift with one or three breaks, and a 4-hour shift, which is likelier to have a limit."""
    def pause(minutes, first, last):
        return {"minutes": minutes, "after": rng.choice([clock(first, last)] * 3 + [clock((first + last) // 2)])}

    length = rng.randint(16, 24)
    breaks = rng.choice([[pause(rng.choice([30, 60]), 6, 10)], [pause(15, 3, 5), pause(30, 7, 10), pause(15, 12, 14)]])
    last_start = max(opens, closes - length)
    starts = rng.choice([
        [clock(opens)], [clock(opens), clock(last_start)], [clock(opens, last_start)],
        [clock(opens - 2, last_start + 2)], [clock(opens, closes - 8)],
    ])
    long = {"name": "Long", "length": clock(length), "starts": starts, "breaks": breaks}
    part = {"name": "Part", "length": "4:00", "starts": [clock(opens, closes - 8)]}
    if rng.random() < 0.8:
        part["max_per_day"] = rng.randint(1, 3)
    if rng.random() < 0.2:
        long["max_per_day"] = rng.randint(1, 6)
    return [long, part]


def random_day(rng, opens, closes):
    """Returns the need for each half hour, which is flat, has a hump, or is ragged."""
    peak, slots = rng.randint(1, 6), closes - opens
    need = rng.choice([
        [peak] * slots,
        [math.ceil(peak * math.sin((slot + 0.5) * math.pi / slots)) for slot in range(slots)],
        [rng.randint(max(peak - 2, 1), peak) for _ in range(slots)],
        [rng.randint(1, peak) for _ in range(slots)],
    ])
    return [0] * opens + need + [0] * (48 - closes)


def shortage_and_hours(days, *options):
    roster, listing = sheet("roster", *options)
    short, rostered = collections.Counter(), collections.Counter()
    for date, *_, agents in map(str.split, listing.splitlines()[2:]):
        short[date] += int(agents)
    for duty in roster:
        rostered[duty["Date"]] += int(duty["Agents"]) * len(hours(duty)) / 60
    return [(short[date_text(day)], rostered[date_text(day)]) for day in range(days)]


def worse_days(seed, days):
    """Plans a line for some days, and returns how many are worse with no team."""
    rng = random.Random(f"{seed} {days}")
    opens = rng.randint(12, 20)
    closes = opens + rng.randint(16, 24)
    need = [agents for _ in range(days) for agents in random_day(rng, opens, closes)]
    write_line(need, random_shifts(rng, opens, closes))
    write_people([{"name": f"P{i}", "max_hours": 168} for i in range(20 if days == 1 else 30)])

    alone, seconds = timed(shortage_and_hours, days)
    assert seconds < 3, f"seed {seed} took {seconds:.1f} s"

    worse = [pair for pair in zip(alone, shortage_and_hours(days, *WITH_TEAM)) if pair[0] > pair[1]]
    for without, with_team in worse:
        print(f"seed {seed}, {days} days: {without} with no team, {with_team} with one", flush=True)
    return len(worse)


count = int(sys.argv[1]) if sys.argv[1:] else 70
weeks = math.ceil(count / 7)
alone = sum(worse_days(seed, 1) for seed in range(count))
in_weeks = sum(worse_days(seed, 7) for seed in range(weeks))
print(f"Worse with no team: {alone} of {count} days alone, and {in_weeks} of {7 * weeks} in weeks")
assert 100 * alone <= count and 100 * in_weeks <= 7 * weeks
