# Dates and times, as the program's files and tables write them. A day or a minute is counted from
# FIRST_DAY, which is a Monday, and a slot is a half hour.
import datetime

FIRST_DAY = datetime.datetime(2027, 1, 11)
DAYS = ["mon", "tue", "wed", "thu", "fri", "sat", "sun"]


def minutes(time):
    hours, rest = time.split(":")
    return 60 * int(hours) + int(rest)


def minute(date, time):
    return (datetime.datetime.fromisoformat(date) - FIRST_DAY).days * 1440 + minutes(time)


def times_in(window):
    ends = window.split("-")
    return range(minutes(ends[0]), minutes(ends[-1]) + 1, 30)


def date_text(day):
    return f"{FIRST_DAY + datetime.timedelta(day):%Y-%m-%d}"


def clock(*slots):
    """Writes a time, or a range between two."""
    return "-".join(f"{slot // 2}:{slot % 2 * 30:02}" for slot in sorted(slots))
