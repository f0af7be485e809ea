#!/usr/bin/env python3
# Runs the built program on a month of a line that never closes, on a day of the largest load, and on
# generated lines. It checks what's printed by other means: the roster against the policy, cover
# minute by minute, and each need and prediction against helpers/reference.py.
import math, random
from helpers.plan_checks import audit, check_report
from helpers.program import Row
from helpers.random_lines import random_line


def round_the_clock(handle, patience, limit):
    rests = [{"minutes": 15, "after": "1:30-2:30"}, {"minutes": 45, "after": "3:30-5:00"}]
    shifts = [
        {"name": "Full", "length": "8:30", "starts": ["0:00-23:30"], "breaks": rests},
        {"name": "Part", "length": "4:00", "starts": ["6:00-18:00"]},
    ]
    return {
        "target": {"percent": 80, "within_seconds": 20},
        "handle_seconds": handle, "patience_seconds": patience,
        "shifts": [{**shift, "max_per_day": limit} for shift in shifts],
        "open": [{"from": "0:00", "until": "24:00"}],
    }


month = [Row(round((200 + 190 * math.sin(slot * math.tau / 48)) * (1 - slot // 48 % 7 / 10), 1))
         for slot in range(31 * 48)]

# After the first week, some rows have their own handling time, their own patience, or both.
for slot in range(7 * 48, len(month)):
    month[slot] = month[slot]._replace(handle=["", 150, 312.5][slot % 3], patience=["", 20, "", 600][slot % 4])

roster, waits, short = audit(month, round_the_clock(240, 90, 45))
assert 0 < len(short) < len(month) / 2

roster, waits, short = audit([Row(100_000)] * 48, round_the_clock(86_400, 86_400, 100_000_000))
assert not short and all(4_800_000 < int(row["Needed"]) < 4_801_000 for row in waits)

for seed in range(40):
    print("line", seed)
    forecast, policy = random_line(random.Random(seed))
    check_report(policy["target"], *audit(forecast, policy))
