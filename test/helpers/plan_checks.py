# Checks a printed plan by other means than the program's, for audit.py and team_audit.py.
import collections, datetime, math
from . import reference
from .program import breaks, hours, run, sheet, write_inputs
from .times import DAYS, minute, minutes, times_in


def check_permitted(roster, shifts):
    started = collections.Counter()
    for duty in roster:
        [shift] = [shift for shift in shifts if shift["name"] == duty["Shift"]]
        assert DAYS[datetime.date.fromisoformat(duty["Date"]).weekday()] in shift.get("days", DAYS), duty
        assert any(minutes(duty["Start"]) in times_in(window) for window in shift["starts"]), duty
        assert len(hours(duty)) == minutes(shift["length"]), duty

        rules = shift.get("breaks", [])
        assert len(breaks(duty)) == len(rules), duty
        for pause, rule in zip(breaks(duty), rules):
            assert pause.start in times_in(rule["after"]) and len(pause) == rule["minutes"], duty

        assert int(duty["Agents"]) > 0, duty
        started[duty["Date"], duty["Shift"]] += int(duty["Agents"])
        assert started[duty["Date"], duty["Shift"]] <= shift.get("max_per_day", math.inf), duty


def agents_by_minute(roster):
    agents = collections.Counter()
    for duty in roster:
        start = minute(duty["Date"], duty["Start"])
        for offset in set(hours(duty)).difference(*breaks(duty)):
            agents[start + offset] += int(duty["Agents"])
    return agents


def check_model(printed, row, policy):
    """Checks a row of the waits: its need exactly, and its prediction to the last printed digit."""
    needed, cover = int(printed["Needed"]), int(printed["Cover"])
    in_time, give_up, wait = printed["In time %"], printed["Give up %"], printed["Wait s"]
    assert float(printed["Calls"]) == row.calls, printed
    if row.calls == 0:
        assert (needed, in_time, give_up, wait) == (0, "", "", ""), printed
        return

    def predict(agents):
        handle = row.handle or policy["handle_seconds"]
        patience = row.patience or policy["patience_seconds"]
        return reference.predict(row.calls, handle, patience, agents, policy["target"]["within_seconds"])

    percent = policy["target"]["percent"]
    assert predict(needed - 1).in_time < percent / 100 <= predict(needed).in_time, printed
    assert (cover < needed) == (float(in_time) < percent), printed

    # Beyond the rounding of what's printed, allow only the error that README.md states.
    expected, error = predict(cover), 1e-7
    assert -error <= expected.in_time - float(in_time) / 100 <= 0.0001 + error, (printed, expected)
    assert abs(expected.give_up - float(give_up) / 100) <= 0.00005 + error, (printed, expected)
    if cover == 0:
        assert wait == "", printed
    else:
        assert abs(expected.wait - float(wait)) <= 0.05 + error * expected.wait, (printed, expected)


def audit(forecast, policy, *options):
    """Checks both CSV tables and the list of short half hours, and returns all three."""
    write_inputs(forecast, policy)
    (roster, listing), (waits, same_listing) = sheet("roster", *options), sheet("waits", *options)
    assert listing == same_listing and len(waits) == len(forecast)
    check_permitted(roster, policy["shifts"])
    agents = agents_by_minute(roster)
    short = []
    for slot, row in enumerate(waits):
        needed, cover = int(row["Needed"]), int(row["Cover"])
        assert minute(row["Date"], row["Time"]) == 30 * slot, row
        assert cover == min(agents[30 * slot + offset] for offset in range(30)), row
        check_model(row, forecast[slot], policy)
        if cover < needed:
            short.append([row["Date"], row["Time"], str(needed), str(cover), str(needed - cover)])
    assert [line.split() for line in listing.splitlines()[2:]] == short
    return roster, waits, short


def check_report(target, roster, waits, short, team_tables=(), options=()):
    """Checks that the full report has just the tables that were audited, and their totals."""
    def section(title, rows):
        if not rows:
            return [f"{title}: none"]
        return [title, " ".join(rows[0])] + [" ".join(row.values()) for row in rows]

    shortfalls = [dict(zip(["Date", "Time", "Needed", "Cover", "Short"], row)) for row in short]
    agents = sum(int(duty["Agents"]) for duty in roster)
    rostered = sum(int(duty["Agents"]) * len(hours(duty)) for duty in roster) / 60
    needed = sum(int(row["Needed"]) for row in waits) / 2
    missing = sum(int(row["Short"]) for row in shortfalls) / 2
    expected = [
        f"Target: {target['percent']}% of calls answered within {target['within_seconds']} seconds",
        *section("Roster", roster),
        *[line for table in team_tables for line in section(*table)],
        *section("Predicted waits", waits),
        *section("Short half hours", shortfalls),
        f"Shifts: {agents}. Agent hours: {rostered:.10g} rostered, {needed:.10g} needed, {missing:.10g} short.",
    ]

    done = run(*options)
    assert (done.returncode, done.stderr) == (1 if short else 0, ""), done
    assert [line.split() for line in done.stdout.splitlines() if line] == [line.split() for line in expected], done
