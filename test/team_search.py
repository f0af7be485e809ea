#!/usr/bin/env python3
# Checks how near the built program comes on weeks that a team could just cover, and how long it
# takes. To try more weeks than the gate does, give their number.
import math, random, sys
from helpers.known_needs import write_line, write_people
from helpers.program import WITH_TEAM, hours, sheet
from helpers.tight_weeks import LINES, search, search_weeks, shifts_of


def rostered(*options):
    roster, listing = sheet("roster", *options)
    assert not listing
    return sum(int(duty["Agents"]) * len(hours(duty)) for duty in roster)


search_weeks(int(sys.argv[1]) if sys.argv[1:] else 24, [0])

# This takes about 20 seconds, as README.md says. The bound allows for a slow or busy machine.
missing, needed, seconds = search(random.Random(0), LINES[3], 300, 4)
assert 1000 * missing <= needed and seconds < 120

# A team with hours to spare works about as few as the roster that has no team.
write_people([{"name": f"P{i}", "max_hours": 40} for i in range(60)])
for line in LINES:
    # Every line can cover 8:00 to 20:00.
    need = [round(2 + (10 - slot // 48) * math.sin((slot % 48 - 16) * math.pi / 24))
            if 16 <= slot % 48 < 40 else 0 for slot in range(7 * 48)]
    write_line(need, shifts_of(line))
    ratio = rostered(*WITH_TEAM) / rostered()
    print(f"{ratio:.3f} of the hours without a team")
    assert ratio <= 1.02
