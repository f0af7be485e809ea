# Generated forecasts and policies of every kind, for the audits.
import math
from .program import Row
from .times import DAYS, clock


def random_shift(rng, name):
    length = rng.choice([1, 3, 8, 12, 17, 24, 48])
    starts = [clock(*rng.choices(range(48), k=rng.randint(1, 2))) for _ in range(rng.randint(1, 3))]
    shift = {"name": name, "length": clock(length), "starts": starts, "breaks": []}
    if rng.random() < 0.5:
        shift["days"] = rng.sample(DAYS, rng.randint(0, 6))
    if rng.random() < 0.6:
        shift["max_per_day"] = rng.choice([0, 1, 5, 20, 60])

    free_from = 0
    for _ in range(rng.randint(0, 3)):
        first = free_from + rng.randint(0, 4)
        last, rest = first + rng.randint(0, 3), rng.choice([1, 15, 30, 31, 60])
        free_from = last + math.ceil(rest / 30)
        if free_from <= length:
            shift["breaks"].append({"minutes": rest, "after": clock(first, last)})
    return shift


def random_line(rng):
    """Returns a forecast of up to a week, and a policy."""
    def seconds(low, high):
        return round(low * (high / low) ** rng.random(), 2)

    def row():
        calls = round(rng.uniform(0, rng.choice([0, 3, 50, 400])), 1)
        return Row(calls, rng.choice(["", seconds(10, 1200)]), rng.choice(["", seconds(1, 5000)]))

    return rng.choices([row() for _ in range(8)], k=rng.choice([1, 20, 60, 7 * 48])), {
        "target": {"percent": rng.choice([1, 50, 80, 92.5, 99.99]), "within_seconds": rng.choice([0, 7.5, 20, 300])},
        "handle_seconds": seconds(10, 1200), "patience_seconds": seconds(1, 5000),
        "shifts": [random_shift(rng, name) for name in "ABCD"[:rng.randint(1, 4)]],
    }
