#!/usr/bin/env python3
# Runs a week of a line with 48 winders through the built program: 2,688 spools, 480,000 flow rows
# and a million readings. It checks the weights against its own sums, and then that limits on
# everything change no other figure, and at most double the CPU time, with or without a grace.
import random, sys

sys.dont_write_bytecode = True
from harness import clock, timed_run

WEEK = 7 * 24 * 3600
random.seed(1)

stages = [{"name": "dryer", "capacity_kg": 1200}]
winders = []
for pipe in range(6):
    stages.append({"name": f"pipe{pipe}", "from": "dryer", "capacity_kg": 8})
    for position in range(8):
        winders.append(f"w{pipe}{position}")
        stages.append({"name": winders[-1], "from": f"pipe{pipe}", "capacity_kg": 0.6})

sensors = [
    {"name": stage["name"], "stage": stage["name"], "at": "inside", "max_gap": "1m"}
    for stage in stages
]

weights, total = {}, 0
with open("flows.csv", "w") as flows, open("windings.csv", "w") as windings:
    # A run ends at the flow log's last row, so this one lets the last minute's rates count.
    flows.write(f"time,outlet,kg_per_hour\n{clock(WEEK)},{winders[0]},0\n")
    windings.write("spool,outlet,start,end\n")
    for winder in winders:
        for start in range(0, WEEK, 3 * 3600):
            grams = [0 if random.random() < 0.01 else random.randint(80, 100) for _ in range(180)]
            for minute, amount in enumerate(grams):
                flows.write(f"{clock(start + 60 * minute)},{winder},{amount * 0.06:.2f}\n")
            windings.write(f"{winder}-{start},{winder},{clock(start)},{clock(start + 179 * 60)}\n")
            weights[f"{winder}-{start}"] = sum(grams[:179])
            total += sum(grams)

with open("readings.csv", "w") as file:
    file.write("time,sensor,value\n")
    for second in range(0, WEEK + 1, 30):
        now = clock(second)
        file.writelines(f"{now},{each['name']},{280 + random.random():.2f}\n" for each in sensors)

line = {"stages": stages, "sensors": sensors}
plain_time, records = timed_run(line)
lots = [record for record in records if record["type"] != "total"]
spools = [lot for lot in lots if lot["type"] == "spool"]
assert [lot["start"] for lot in lots] == sorted(lot["start"] for lot in lots)
assert {spool["spool"]: spool["grams"] for spool in spools} == weights
assert sum(lot["grams"] for lot in lots) == total

# The line takes about five hours to fill, so only the first two rounds of spools are untraced.
for spool in spools[2 * len(winders) :]:
    assert [sensor["coverage"] for sensor in spool["sensors"]] == ["complete"] * 3, spool
    assert all(280.4 < sensor["average"] < 280.6 for sensor in spool["sensors"]), spool

for stage in stages:
    stage.update(min_stay="370s", max_stay="440s" if stage["name"] in winders else "5h")
for sensor in sensors:
    sensor.update(low=280.01, high=280.99)
judged_time, judged = timed_run(line)
strict = [record["quality"] for record in judged if record["type"] == "spool"]
for spool in (record for record in judged if record["type"] == "spool"):
    quality = spool.pop("quality")
    assert quality["good_grams"] + quality["out_grams"] + quality["unknown_grams"] == spool["grams"]
    is_low = any(sensor["min"] is not None and sensor["min"] < 280.01 for sensor in spool["sensors"])
    assert is_low == any(finding["problem"] == "low" for finding in quality["findings"]), spool
assert judged == records
assert judged_time < 2 * plain_time, f"limits took {judged_time:.1f} s, and none {plain_time:.1f} s"

# A reading comes every 30 s, so this forgives one stray reading, but not two in a row.
for sensor in sensors:
    sensor.update(grace="30s")
lenient_time, judged = timed_run(line)
lenient = [record.pop("quality") for record in judged if record["type"] == "spool"]
assert judged == records
assert all(now["good_grams"] >= was["good_grams"] for now, was in zip(lenient, strict))
assert 0 < sum(now["out_grams"] for now in lenient) < sum(was["out_grams"] for was in strict)
assert lenient_time < 2 * plain_time, f"a grace took {lenient_time:.1f} s, and no limits {plain_time:.1f} s"
