# Writes the built program's files in the current folder, runs it, and reads its tables.
import collections, csv, datetime, io, json, os, subprocess
from .times import FIRST_DAY, minutes

WITH_TEAM = ["--team", "team.json"]

# A row of the forecast. An average that's blank is the policy's.
Row = collections.namedtuple("Row", "calls handle patience", defaults=["", ""])


def write_inputs(forecast, policy):
    with open("forecast.csv", "w") as out:
        out.write("date,time,calls,handle_seconds,patience_seconds\n")
        for slot, row in enumerate(forecast):
            start = FIRST_DAY + datetime.timedelta(minutes=30 * slot)
            out.write(f"{start:%Y-%m-%d,%H:%M},{row.calls},{row.handle},{row.patience}\n")
    with open("policy.json", "w") as out:
        json.dump(policy, out)


def write_team(team):
    with open("team.json", "w") as out:
        json.dump(team, out)


def run(*options):
    command = [os.environ["PROGRAM"], "forecast.csv", "policy.json", *options]
    return subprocess.run(command, capture_output=True, text=True)


def sheet(name, *options):
    done = run("--csv", name, *options)
    assert done.returncode == (1 if done.stderr else 0), done.stderr
    return list(csv.DictReader(io.StringIO(done.stdout))), done.stderr


def timed(function, *arguments):
    """Returns the function's result, and the seconds that the program worked while it ran."""
    before = os.times().children_user
    result = function(*arguments)
    return result, os.times().children_user - before


def span(duty, first, last):
    """The minutes from one printed time to another, counted from the start of the duty."""
    start = (minutes(first) - minutes(duty["Start"])) % 1440
    return range(start, start + ((minutes(last) - minutes(first)) % 1440 or 1440))


def hours(duty):
    return span(duty, duty["Start"], duty["End"])


def breaks(duty):
    return [span(duty, *pause.split("-")) for pause in duty["Breaks"].split()]
