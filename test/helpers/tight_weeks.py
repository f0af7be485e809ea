# Plans weeks that a team could just cover, for team_search.py and promised_search.py. Each forecast
# needs exactly the cover of a random roster, and each person's `max_hours` is what they work in it.
import collections, random
from .known_needs import IN_A_ROW, REST, write_line, write_people
from .program import WITH_TEAM, sheet, timed
from .times import DAYS, date_text, minutes, times_in

LUNCH = [{"minutes": 30, "after": "3:00-5:00"}]
THREE_RESTS = [
    {"minutes": 15, "after": "1:30-2:30"},
    {"minutes": 30, "after": "3:30-5:00"},
    {"minutes": 15, "after": "6:00-7:00"},
]

# Each shift is its length, its starts and its breaks.
LINES = [
    [("8:00", "7:00-14:00", LUNCH)],
    [("8:00", "8:00-12:00", LUNCH), ("4:00", "8:00-16:00", [])],
    [("8:00", "6:00-14:00", []), ("5:30", "6:00-16:00", []), ("4:00", "6:00-18:00", [])],
    [("8:30", "6:00-13:30", THREE_RESTS), ("6:00", "6:00-16:00", LUNCH), ("10:00", "6:00-12:00", THREE_RESTS)],
    [("8:00", "6:00", LUNCH), ("8:00", "14:00", LUNCH), ("8:00", "22:00", LUNCH), ("4:00", "9:00-15:00", [])],
    [("8:30", "0:00-23:30", THREE_RESTS), ("4:00", "6:00-18:00", [])],
]


def shifts_of(line):
    return [{"name": f"S{i}", "length": length, "starts": [starts], "breaks": breaks}
            for i, (length, starts, breaks) in enumerate(line)]


def random_person(rng, name, shifts, need, started):
    """Gives a person random shifts within random limits, and adds them to `need` and `started`.
    They're all promised."""
    promised = []
    own = rng.sample(shifts, rng.choice([1, len(shifts)]))
    days = rng.sample(range(7), rng.choice([5, 7]))

    # Nobody can help by starting on the day before the forecast.
    away = [-1] + [day for day in range(len(need) // 48) if rng.random() < 0.05]
    allowed, most, free_from, run = rng.choice([20, 30, 37.5, 42.5]) * 60, 30, 0, 0
    for day in range(len(need) // 48):
        if day % 7 == 0:
            worked, chosen = 0, rng.sample(days, 5)
        choices = [
            (shift, start) for shift in own for start in [day * 1440 + time for time in times_in(shift["starts"][0])]
            for end in [start + minutes(shift["length"])]
            if start >= free_from and end <= 30 * len(need) and worked + end - start <= allowed
            and (end - 1) // 1440 not in away
        ]
        if not choices or day % 7 not in chosen or day in away or run == IN_A_ROW:
            run = 0
            continue

        shift, start = rng.choice(choices)
        length = minutes(shift["length"])
        rests = [rng.choice(times_in(rule["after"])) for rule in shift["breaks"]]
        for offset in set(range(0, length, 30)).difference(rests):
            need[(start + offset) // 30] += 1
        started[shift["name"]][day] += 1
        promised.append({"date": date_text(day), "shift": shift["name"], "start": f"{start // 60 % 24}:{start % 60:02}"})
        worked, free_from, run = worked + length, start + length + minutes(REST), run + 1
        most = max(most, worked)

    return {"name": name, "max_hours": most / 60, "shifts": [shift["name"] for shift in own],
            "days": [DAYS[day] for day in days],
            "away": [date_text(day) for day in away], "promised": promised}


def search(rng, line, people, weeks, share_promised=0):
    """Returns the agent half hours missing and needed, and the seconds that the program took."""
    shifts = shifts_of(line)
    need, started = [0] * (weeks * 7 * 48), collections.defaultdict(collections.Counter)
    staff = [random_person(rng, f"P{i}", shifts, need, started) for i in range(people)]
    if rng.random() < 0.5:
        for shift in shifts:
            shift["max_per_day"] = max(started[shift["name"]].values(), default=0)

    for person in staff:
        person["promised"] = [promise for promise in person["promised"] if rng.random() < share_promised]

    write_line(need, shifts)
    write_people(staff)

    (waits, _), seconds = timed(sheet, "waits", *WITH_TEAM)
    assert [int(row["Needed"]) for row in waits] == need
    missing = sum(max(int(row["Needed"]) - int(row["Cover"]), 0) for row in waits)
    print(f"{people} people, {weeks} weeks, {share_promised:.0%} promised:",
          f"{missing} of {sum(need)} missing, in {seconds:.1f} s", flush=True)
    return missing, sum(need), seconds


def search_weeks(count, shares_promised):
    """Plans so many weeks, with each of these shares promised in turn, and checks the bounds."""
    results = [search(random.Random(seed), LINES[seed % 6], [5, 12, 30, 100][seed // 6 % 4], 1,
                      shares_promised[seed % len(shares_promised)])
               for seed in range(count)]

    assert all(100 * missing <= needed for missing, needed, _ in results)
    assert 1000 * sum(missing for missing, _, _ in results) <= sum(needed for _, needed, _ in results)
    assert all(seconds < 15 for _, _, seconds in results)
