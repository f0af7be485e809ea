# Writes the files for a line that needs just the agents that a script chooses.
import functools
from .program import Row, sheet, write_inputs, write_team

# Every team has these limits.
REST, IN_A_ROW = "11:00", 5


def policy_of(shifts):
    return {"target": {"percent": 80, "within_seconds": 20}, "handle_seconds": 240, "patience_seconds": 90,
            "shifts": shifts}


@functools.lru_cache(maxsize=None)
def calls_by_need():
    """Asks the program for calls that give each need. The first call replaces the forecast and the policy."""
    write_inputs([Row(calls) for calls in range(3000)], policy_of([]))
    return {int(row["Needed"]): float(row["Calls"]) for row in sheet("waits")[0]}


def write_line(need, shifts):
    """Writes a policy with these shifts, and a forecast that needs these agents in each half hour."""
    calls = calls_by_need()
    write_inputs([Row(calls[agents]) for agents in need], policy_of(shifts))


def write_people(people):
    write_team({"rest": REST, "max_days_in_a_row": IN_A_ROW, "people": people})
