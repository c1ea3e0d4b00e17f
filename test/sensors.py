#!/usr/bin/env python3
# Sensors in one place share the work of finding a spool's material there, which is most of the work
# when 48 winders change their rates at different moments. This compares the CPU time for one sensor
# in the dryer with that for many, so it doesn't depend on the machine's speed.
import json, os, random, resource, subprocess, time

HOURS = 24
MANY = 16
random.seed(1)


def clock(second):
    return time.strftime("%Y-%m-%dT%H:%M:%SZ", time.gmtime(1_800_000_000 + second))


winders = [f"w{position}" for position in range(48)]
stages = [{"name": "dryer", "capacity_kg": 1200}]
stages += [{"name": winder, "from": "dryer", "capacity_kg": 0.6} for winder in winders]

with open("flows.csv", "w") as flows, open("windings.csv", "w") as windings:
    flows.write("time,outlet,kg_per_hour\n")
    windings.write("spool,outlet,start,end\n")
    for delay, winder in enumerate(winders):
        for second in range(delay, HOURS * 3600, 60):
            flows.write(f"{clock(second)},{winder},{random.uniform(5, 6):.2f}\n")
        for start in range(0, HOURS * 3600, 3 * 3600):
            windings.write(f"{winder}-{start},{winder},{clock(start)},{clock(start + 179 * 60)}\n")

readings = [(clock(second), 170 + random.random()) for second in range(0, HOURS * 3600 + 1, 30)]


# Returns the CPU time, and each spool's figures for each sensor. The sensors all read the same.
def run(count):
    names = [f"zone{zone}" for zone in range(count)]
    sensors = [{"name": name, "stage": "dryer", "at": "inside", "max_gap": "1m"} for name in names]
    with open("line.json", "w") as file:
        json.dump({"stages": stages, "sensors": sensors}, file)
    with open("readings.csv", "w") as file:
        file.write("time,sensor,value\n")
        file.writelines(f"{now},{name},{value:.2f}\n" for now, value in readings for name in names)

    options = "--line line.json --flows flows.csv --windings windings.csv --readings readings.csv"
    before = resource.getrusage(resource.RUSAGE_CHILDREN).ru_utime
    output = subprocess.check_output([os.environ["PROGRAM"], *options.split()])
    seconds = resource.getrusage(resource.RUSAGE_CHILDREN).ru_utime - before
    spools = [record for record in map(json.loads, output.splitlines()) if "sensors" in record]
    return seconds, [[{**each, "sensor": ""} for each in spool["sensors"]] for spool in spools]


one_time, one = run(1)
many_time, many = run(MANY)
assert len(one) == len(winders) * HOURS // 3 and one[-1][0]["coverage"] == "complete"
assert many == [figures * MANY for figures in one]
assert many_time < 6 * one_time, f"1 sensor took {one_time:.1f} s, and {MANY} took {many_time:.1f} s"
