#!/usr/bin/env python3
# Sensors in one place share the work of finding a spool's material there, which is most of the work
# when 48 winders change their rates at different moments. This compares the CPU time for one sensor
# in the dryer with that for many, so it doesn't depend on the machine's speed.
import random, sys

sys.dont_write_bytecode = True
from harness import WINDERS, clock, timed_run, write_staggered_logs

HOURS = 24
MANY = 16
random.seed(1)

stages = [{"name": "dryer", "capacity_kg": 1200}]
stages += [{"name": winder, "from": "dryer", "capacity_kg": 0.6} for winder in WINDERS]
write_staggered_logs(HOURS)
readings = [(clock(second), 170 + random.random()) for second in range(0, HOURS * 3600 + 1, 30)]


# Returns the CPU time, and each spool's figures for each sensor. The sensors all read the same.
def run(count):
    names = [f"zone{zone}" for zone in range(count)]
    sensors = [{"name": name, "stage": "dryer", "at": "inside", "max_gap": "1m"} for name in names]
    with open("readings.csv", "w") as file:
        file.write("time,sensor,value\n")
        file.writelines(f"{now},{name},{value:.2f}\n" for now, value in readings for name in names)

    seconds, records = timed_run({"stages": stages, "sensors": sensors})
    spools = [record for record in records if "sensors" in record]
    return seconds, [[{**each, "sensor": ""} for each in spool["sensors"]] for spool in spools]


one_time, one = run(1)
many_time, many = run(MANY)
assert len(one) == len(WINDERS) * HOURS // 3 and one[-1][0]["coverage"] == "complete"
assert many == [figures * MANY for figures in one]
assert many_time < 6 * one_time, f"1 sensor took {one_time:.1f} s, and {MANY} took {many_time:.1f} s"
