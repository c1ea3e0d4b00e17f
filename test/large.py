#!/usr/bin/env python3
# Runs a week of a line with 48 winders through the built program: 2,688 spools, 480,000 flow rows
# and a million readings. It checks the weights against its own sums.
import json, os, random, subprocess, time

WEEK = 7 * 24 * 3600
random.seed(1)


def clock(second):
    return time.strftime("%Y-%m-%dT%H:%M:%SZ", time.gmtime(1_800_000_000 + second))


stages = [{"name": "dryer", "capacity_kg": 1200}]
winders = []
for pipe in range(6):
    stages.append({"name": f"pipe{pipe}", "from": "dryer", "capacity_kg": 8})
    for position in range(8):
        winders.append(f"w{pipe}{position}")
        stages.append({"name": winders[-1], "from": f"pipe{pipe}", "capacity_kg": 0.6})

sensors = [
    {"name": stage["name"], "stage": stage["name"], "at": "inside", "max_gap": "1m"}
    for stage in stages
]
with open("line.json", "w") as file:
    json.dump({"stages": stages, "sensors": sensors}, file)

weights, total = {}, 0
with open("flows.csv", "w") as flows, open("windings.csv", "w") as windings:
    flows.write(f"time,outlet,kg_per_hour\n{clock(WEEK)},w00,0\n")
    windings.write("spool,outlet,start,end\n")
    for winder in winders:
        for start in range(0, WEEK, 3 * 3600):
            grams = [0 if random.random() < 0.01 else random.randint(80, 100) for _ in range(180)]
            for minute, amount in enumerate(grams):
                flows.write(f"{clock(start + 60 * minute)},{winder},{amount * 0.06:.2f}\n")
            windings.write(f"{winder}-{start},{winder},{clock(start)},{clock(start + 179 * 60)}\n")
            weights[f"{winder}-{start}"] = sum(grams[:179])
            total += sum(grams)

with open("readings.csv", "w") as file:
    file.write("time,sensor,value\n")
    for second in range(0, WEEK + 1, 30):
        now = clock(second)
        file.writelines(f"{now},{each['name']},{280 + random.random():.2f}\n" for each in sensors)

options = "--line line.json --flows flows.csv --windings windings.csv --readings readings.csv"
output = subprocess.check_output([os.environ["PROGRAM"], *options.split()])
records = [json.loads(line) for line in output.splitlines()]
lots = [record for record in records if record["type"] != "total"]
spools = [lot for lot in lots if lot["type"] == "spool"]
assert [lot["start"] for lot in lots] == sorted(lot["start"] for lot in lots)
assert {spool["spool"]: spool["grams"] for spool in spools} == weights
assert sum(lot["grams"] for lot in lots) == total

# The line takes about five hours to fill, so only the first two rounds of spools are untraced.
for spool in spools[2 * len(winders) :]:
    assert [sensor["coverage"] for sensor in spool["sensors"]] == ["complete"] * 3, spool
    assert all(280.4 < sensor["average"] < 280.6 for sensor in spool["sensors"]), spool
