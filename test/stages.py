#!/usr/bin/env python3
# 48 winders change their rates at different seconds, behind a chain of shared stages. This compares
# the CPU time for a short chain with that for one four times as long, so it doesn't depend on the
# machine's speed. The chains hold as much as each other, so their ends see the spools at the same times.
import random, sys

sys.dont_write_bytecode = True
from harness import WINDERS, timed_run, write_staggered_logs

HOURS = 12
random.seed(1)
write_staggered_logs(HOURS)


# Returns the CPU time, and when each spool entered the line.
def run(count):
    stages = [
        {"name": f"s{at}", "from": f"s{at - 1}" if at else None, "capacity_kg": 24 // count * 7013 / 1000}
        for at in range(count)
    ]
    stages += [{"name": winder, "from": stages[-1]["name"], "capacity_kg": 0.6} for winder in WINDERS]
    seconds, records = timed_run({"stages": stages})
    spools = [record for record in records if "stages" in record]
    return seconds, [spool["stages"][0]["entered"] for spool in spools]


short_time, short = run(6)
long_time, long = run(24)
assert long_time < 7 * short_time, f"6 stages took {short_time:.1f} s, and 24 took {long_time:.1f} s"
assert len(short) == len(WINDERS) * HOURS // 3 and None not in short
assert long == short
