# The queue model by other means, for plan_checks.py. It integrates the density of the wait that a
# caller would have if they never gave up, and uses no gamma function.
import collections, functools, math

Prediction = collections.namedtuple("Prediction", "in_time give_up wait")


def simpson(function, start, end, steps=32):
    weights = [1] + [4, 2] * (steps // 2 - 1) + [4, 1]
    step = (end - start) / steps
    return sum(weight * function(start + i * step) for i, weight in enumerate(weights)) * step / 3


def free_weight(load, agents):
    """The chance that any agent is free, as a multiple of the chance that exactly one is."""
    total = term = 1
    for busy in range(agents - 1, 0, -1):
        term *= busy / load
        total += term
        if term < 1e-18 * total or total > 1e100:  # Past 1e100, nobody waits.
            break
    return total


@functools.lru_cache(maxsize=None)
def predict(calls, handle, patience, agents, within):
    if agents == 0:
        return Prediction(0, 1, None)
    rate = calls / 1800

    def exponent(wait):
        return -rate * patience * math.expm1(-wait / patience) - agents * wait / handle

    # The density is measured against its peak, and integrated in pieces that widen away from it.
    peak = max(patience * math.log(rate * handle / agents), 0)
    top = exponent(peak)
    edges = {0, peak, within}
    distance = 0.1 / (rate + agents / handle + 1 / patience)
    while distance < peak or exponent(peak + distance) > top - 60:
        edges |= {distance, max(peak - distance, 0), peak + distance}
        distance *= 1.3
    edges = sorted(edges)

    def integral(function, limit=math.inf):
        return sum(simpson(function, start, end) for start, end in zip(edges, edges[1:]) if end <= limit)

    def offered(wait):
        return rate * math.exp(exponent(wait) - top)

    def served(wait):
        return offered(wait) * math.exp(-wait / patience)

    free = free_weight(rate * handle, agents) * math.exp(-top)
    total, answered = free + integral(offered), free + integral(served)
    return Prediction(
        in_time=(free + integral(served, within)) / total,
        give_up=1 - answered / total,
        wait=integral(lambda wait: wait * served(wait)) / answered,
    )
