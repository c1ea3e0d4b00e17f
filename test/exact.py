#!/usr/bin/env python3
# The model in src/ has round rates and times. This compares findings on plants with awkward ones,
# where tracing has to round, with a backward trace in exact fractions.
import random, sys

sys.dont_write_bytecode = True
from exact_model import END, compare, longest_excursion, some_times

FEEDS = {"dryer": None, "melter": "dryer", "pipe": "melter", "a": "pipe", "b": "pipe", "c": "melter"}
OUTLETS = ["a", "b", "c"]


def check(seed, has_grace):
    random.seed(seed)
    size = random.choice([1, 7, 1000, 30_000])  # at the largest, a tick carries a part of a gram
    step = random.choice([1, 1000])
    rates = {
        outlet: {
            time: 0 if random.random() < 0.2 else random.randint(10**6, 33 * 10**6) * size
            for time in [random.choice([0, END // 7]), *some_times(5, step)]
        }
        for outlet in OUTLETS
    }
    line = {"stages": [], "sensors": []}
    for name, feed in FEEDS.items():
        line["stages"].append({
            "name": name, "from": feed, "capacity_kg": random.randint(1, 40 * size) / 1000,
            "min_stay": f"{random.randint(1, 2000)}ms", "max_stay": f"{random.randint(2000, 9000)}ms",
        })
        line["sensors"] += [
            {"name": f"{name} {at}", "stage": name, "at": at, "max_gap": "9000000us", "low": 1, "high": 8}
            for at in ["inlet", "inside", "outlet"]
        ]

    # Some readings hold for just a tick.
    readings = {
        sensor["name"]: {
            time + later: random.randrange(10)
            for time in some_times(12, 2 * step)
            for later in range(random.randint(1, 2))
        }
        for sensor in line["sensors"]
    }
    spools = {
        f"{outlet}{start}": (outlet, start, end)
        for outlet in OUTLETS
        for times in [some_times(5, step)]
        for start, end in zip(times, times[1:])
    }

    # A grace is as long as one of the sensor's excursions, or a tick shorter.
    for sensor in line["sensors"] if has_grace else []:
        log = readings[sensor["name"]]
        lengths = [longest_excursion(sensor, log, time) for time in log if not 1 <= log[time] <= 8]
        length = min(random.choice(lengths or [END]), END)
        sensor["grace"] = f"{max(length - random.randrange(2), 1)}us"

    return compare((seed, has_grace), line, rates, spools, readings)


strict, lenient = (sum(check(seed, has_grace) for seed in range(40)) for has_grace in [False, True])
assert strict > lenient > 4000, (strict, lenient)
