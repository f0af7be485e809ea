#!/usr/bin/env python3
# Runs the built program with generated teams, and checks what's printed by other means: all that
# audit.py does, each person's limits, that the people add up to the roster, their hours, and that no
# shift could be added, dropped or better shared. Then it promises some of those shifts, and checks
# all that again, and that each promise is kept. Last, it plans the weeks that follow, with all those
# shifts promised before them.
import collections, math, random
from fractions import Fraction
from helpers import program
from helpers.plan_checks import audit, check_report
from helpers.program import WITH_TEAM, sheet, write_team
from helpers.random_lines import random_line
from helpers.times import DAYS, date_text, minute, minutes, times_in

# The start and the end are minutes from the first day, which is a Monday.
Work = collections.namedtuple("Work", "start end shift")


def week_of(work):
    return work.start // (7 * 1440)


def hours_in(works, week):
    return Fraction(sum(work.end - work.start for work in works if week_of(work) == week), 60)


def keeps_limits(works, person, team):
    works = sorted(works)
    days = [work.start // 1440 for work in works]
    in_a_row = team["max_days_in_a_row"]
    return (
        len(set(days)) == len(days)
        and all(later.start - work.end >= minutes(team["rest"]) for work, later in zip(works, works[1:]))
        and all(hours_in(works, week) <= person["max_hours"] for week in set(map(week_of, works)))
        and all(work.shift in person.get("shifts", [work.shift]) for work in works)
        and all(DAYS[day % 7] in person.get("days", DAYS) for day in days)
        and not any(date_text(moment // 1440) in person.get("away", [])
                    for work in works for moment in (work.start, work.end - 1))
        and not any(set(range(day, day + in_a_row + 1)) <= set(days) for day in days)
    )


def work_of(row):
    start = minute(row["Date"], row["Start"])
    return Work(start, start + len(program.hours(row)), row["Shift"])


def slots_touched(start, end):
    return set(range(start // 30, math.ceil(end / 30)))


def promised_starts(person):
    return {minute(promise["date"], promise["start"]): promise["shift"] for promise in person.get("promised", [])}


def helpful_works(policy, rows, lack):
    """Yields each shift that has room, and whose breaks can be placed so that it covers a short half hour."""
    started = collections.Counter((row["Date"], row["Shift"]) for row in rows)
    short = {slot for slot, agents in lack.items() if agents > 0}
    for day in range(-1, len(lack) // 48 + 1):
        for shift in policy["shifts"]:
            if DAYS[day % 7] not in shift.get("days", DAYS): continue
            if started[date_text(day), shift["name"]] >= shift.get("max_per_day", math.inf): continue
            for start in {day * 1440 + time for window in shift["starts"] for time in times_in(window)}:
                end = start + minutes(shift["length"])
                helped = slots_touched(start, end) & short
                for rule in shift.get("breaks", []):
                    helped -= set.intersection(*(slots_touched(start + after, start + after + rule["minutes"])
                                                 for after in times_in(rule["after"])))
                if helped:
                    yield Work(start, end, shift["name"])


def check_people(rows, roster, waits, policy, team):
    """Checks the table of people, and returns each person with their shifts."""
    staff = [(person, [work_of(row) for row in rows if row["Name"] == person["name"]]) for person in team["people"]]
    assert [(row["Name"], work_of(row)) for row in rows] \
        == [(person["name"], work) for person, works in staff for work in sorted(works)]
    for person, works in staff:
        assert keeps_limits(works, person, team), person
        assert promised_starts(person).items() <= {(work.start, work.shift) for work in works}, person

    def key(row):
        return tuple(row[column] for column in ["Date", "Start", "End", "Shift", "Breaks"])

    assert sorted((key(duty), int(duty["Agents"])) for duty in roster) \
        == sorted(collections.Counter(map(key, rows)).items())

    lack = {slot: int(row["Needed"]) - int(row["Cover"]) for slot, row in enumerate(waits)}
    for work in helpful_works(policy, rows, lack):
        assert not any(keeps_limits(works + [work], person, team) for person, works in staff), work

    promised = {(person["name"], start) for person in team["people"] for start in promised_starts(person)}
    for row in rows:
        start, end, _ = work_of(row)
        if (row["Name"], start) in promised: continue
        rests = [slots_touched(start + pause.start, start + pause.stop) for pause in program.breaks(row)]
        assert any(lack.get(slot, -1) >= 0 for slot in slots_touched(start, end).difference(*rests)), row

    def load(person, works, week):
        return hours_in(works, week) / Fraction(person["max_hours"])

    for keeper, kept in staff:
        for work in kept:
            if (keeper["name"], work.start) in promised: continue
            keeper_load = load(keeper, kept, week_of(work))
            for person, works in staff:
                if load(person, works + [work], week_of(work)) < keeper_load:
                    assert not keeps_limits(works + [work], person, team), (keeper, person, work)
    return staff


def check_hours(rows, staff):
    weeks = sorted({week_of(work) for _, works in staff for work in works})
    assert [list(row.values()) for row in rows] == [
        [person["name"], date_text(7 * week), str(sum(week_of(work) == week for work in works)),
         f"{float(hours_in(works, week)):g}", f"{person['max_hours']:g}"]
        for person, works in staff for week in weeks
    ]


def random_team(rng, policy):
    def person(name):
        names = [shift["name"] for shift in policy["shifts"]]
        limits = {
            "shifts": rng.sample(names, rng.randint(0, len(names))),
            "days": rng.sample(DAYS, rng.randint(0, 6)),
            "away": [date_text(rng.randint(-1, 14)) for _ in range(rng.randint(0, 4))],
        }
        chosen = {limit: value for limit, value in limits.items() if rng.random() < 0.3}
        return {"name": name, "max_hours": rng.choice([0.5, 8, 20, 37.5, 40, 168]), **chosen}

    return {
        "rest": rng.choice(["0:00", "11:00", "24:00"]), "max_days_in_a_row": rng.choice([1, 3, 5, 100]),
        "people": [person(f"P{number}") for number in rng.sample(range(100), rng.choice([1, 4, 15]))],
    }


def audit_team(forecast, policy, team):
    """Checks every table, and returns that of the people."""
    write_team(team)
    roster, waits, short = audit(forecast, policy, *WITH_TEAM)
    (people, _), (hours, _) = sheet("people", *WITH_TEAM), sheet("hours", *WITH_TEAM)
    check_hours(hours, check_people(people, roster, waits, policy, team))
    check_report(policy["target"], roster, waits, short, [("People", people), ("Hours", hours)], WITH_TEAM)
    return people


for seed in range(20):
    print("team", seed)
    rng = random.Random(seed)
    forecast, policy = random_line(rng)

    # Half the lines are quiet enough for a team to have hours to spare, and some last two weeks.
    if seed % 2:
        forecast = [row._replace(calls=round(row.calls / 100, 1)) for row in forecast]
    forecast *= rng.choice([1, 2])
    team = random_team(rng, policy)
    rows = audit_team(forecast, policy, team)

    # The calls move to other times, so that some of the promised shifts are no longer needed.
    share = rng.choice([0.2, 0.6, 0.95])
    for person in team["people"]:
        person["promised"] = [{"date": row["Date"], "shift": row["Shift"], "start": row["Start"]}
                              for row in rows if row["Name"] == person["name"] and rng.random() < share]
        rng.shuffle(person["promised"])
    audit_team(forecast[::-1], policy, team)

    # The first plan is moved back by whole weeks, so that it's what was worked before this forecast.
    days_back = 7 * math.ceil(len(forecast) / (7 * 48))
    for person in team["people"]:
        person["promised"] = [
            {"date": date_text(work_of(row).start // 1440 - days_back), "shift": row["Shift"], "start": row["Start"]}
            for row in rows if row["Name"] == person["name"]]
        person["away"] = [date for date in person.get("away", []) if date > date_text(0)]
    audit_team(forecast, policy, team)
