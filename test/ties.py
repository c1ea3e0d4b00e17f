#!/usr/bin/env python3
# A problem that ends exactly where a spool begins, or where a branch starts to draw, isn't on that
# spool. Such ties are rare by chance, so this finds where the problems' ends arrive, and starts
# spools and stoppages there. It compares the findings with a backward trace in exact fractions.
import random, sys

sys.dont_write_bytecode = True
from exact_model import END, all_runs, compare, problems, scale, some_times

GRAM_A_SECOND = 3_600_000
SECOND = 1_000_000


# Returns the whole ticks at which a problem starts or stops leaving a stage.
def ties(line, rates, readings, stage):
    runs = all_runs(line, rates)
    ends = {end for each in problems(line, runs, readings, stage, 0, END) for end in each[2:]}
    times = {
        scale(end, *run[2:], *run[:2]) for end in ends for run in runs[stage] if run[2] <= end <= run[3]
    }
    return sorted(int(time) for time in times if time.denominator == 1 and time < END)


def check(seed):
    random.seed(seed)

    # Each stage of the trunk has an outlet on its side, and the last one has outlet a as well.
    trunk = [f"s{depth}" for depth in range(random.randint(2, 4))]
    feeds = dict(zip([*trunk, "a"], [None, *trunk]))
    feeds.update({f"{stage} side": stage for stage in trunk})
    line = {
        "stages": [
            {
                "name": name, "from": feed, "capacity_kg": random.randint(1, 30) / 1000,
                "min_stay": f"{random.randint(1, 2000)}ms", "max_stay": f"{random.randint(2000, 5000)}ms",
            }
            for name, feed in feeds.items()
        ],
        "sensors": [
            {"name": f"{name} {at}", "stage": name, "at": at, "max_gap": "3000000us", "low": 2, "high": 7}
            for name in trunk[:2]
            for at in ["inlet", "inside", "outlet"]
        ],
    }
    readings = {
        sensor["name"]: {time: random.randrange(10) for time in some_times(25, SECOND)}
        for sensor in line["sensors"]
    }

    # A seventh is no whole number of the program's units. The first split makes some, and the last
    # one often cancels them.
    rates = {outlet: {} for outlet in ["a", *(f"{stage} side" for stage in trunk)]}
    for time in [0, *some_times(3, SECOND)]:
        totals = [random.choice([14, 28]), *sorted(random.choices([7, 8, 10], k=len(trunk) - 1))[::-1], 7]
        rates["a"][time] = 7 * GRAM_A_SECOND
        for stage, total, passed_on in zip(trunk, totals, totals[1:]):
            rates[f"{stage} side"][time] = (total - passed_on) * GRAM_A_SECOND

    # Outlet a stops as a problem's end reaches it.
    for time in random.sample(found := ties(line, rates, readings, trunk[-1]), min(len(found), 1)):
        rates["a"][time] = 0
        rates["a"][min(time + random.randint(1, 5) * SECOND, END - 1)] = 7 * GRAM_A_SECOND

    rates = {outlet: dict(sorted(log.items())) for outlet, log in rates.items()}
    times = ties(line, rates, readings, "a")
    spools = {f"a{start}": ("a", start, end) for start, end in zip(times, times[1:])}
    return compare(seed, line, rates, spools, readings)


assert sum(check(seed) for seed in range(50)) > 4000
