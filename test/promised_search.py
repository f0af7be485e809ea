#!/usr/bin/env python3
# Plans team_search.py's weeks with some or all of the roster that just covers them promised, and
# holds them to the same bounds. To try more weeks than the gate does, give their number.
import random
from team_search import LINES, search, search_weeks

search_weeks([0.2, 0.5, 0.8, 0.95, 1])

# With nearly every shift promised, it's about as quick as with none.
_, _, usual_seconds = search(random.Random(0), LINES[3], 100, 2)
missing, needed, seconds = search(random.Random(0), LINES[3], 100, 2, 0.95)
assert 1000 * missing <= needed and seconds < 1.5 * usual_seconds
