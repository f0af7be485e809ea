#!/usr/bin/env python3
# Plans team_search.py's weeks with some or all of the roster that just covers them promised, and
# holds them to the same bounds. To try more weeks than the gate does, give their number.
import random, sys
from helpers.tight_weeks import LINES, search, search_weeks

search_weeks(int(sys.argv[1]) if sys.argv[1:] else 24, [0.2, 0.5, 0.8, 0.95, 1])

# With nearly every shift promised, it's about as quick as with none.
_, _, usual_seconds = search(random.Random(0), LINES[3], 100, 2)
missing, needed, seconds = search(random.Random(0), LINES[3], 100, 2, 0.95)
assert 1000 * missing <= needed and seconds < 1.5 * usual_seconds
