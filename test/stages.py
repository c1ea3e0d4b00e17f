#!/usr/bin/env python3
# 48 winders change their rates at different seconds, behind a chain of shared stages. This compares
# the CPU time for a short chain with that for one four times as long, so it doesn't depend on the
# machine's speed. The chains hold as much as each other, so their ends see the spools at the same times.
import json, os, random, resource, subprocess, time

HOURS = 12
random.seed(1)


def clock(second):
    return time.strftime("%Y-%m-%dT%H:%M:%SZ", time.gmtime(1_800_000_000 + second))


winders = [f"w{position}" for position in range(48)]
with open("flows.csv", "w") as flows, open("windings.csv", "w") as windings:
    flows.write("time,outlet,kg_per_hour\n")
    windings.write("spool,outlet,start,end\n")
    for delay, winder in enumerate(winders):
        for second in range(delay, HOURS * 3600, 60):
            flows.write(f"{clock(second)},{winder},{random.uniform(5, 6):.2f}\n")
        for start in range(0, HOURS * 3600, 3 * 3600):
            windings.write(f"{winder}-{start},{winder},{clock(start)},{clock(start + 179 * 60)}\n")


# Returns the CPU time, and when each spool entered the line.
def run(count):
    stages = [
        {"name": f"s{at}", "from": f"s{at - 1}" if at else None, "capacity_kg": 24 // count * 7013 / 1000}
        for at in range(count)
    ]
    stages += [{"name": winder, "from": stages[-1]["name"], "capacity_kg": 0.6} for winder in winders]
    with open("line.json", "w") as file:
        json.dump({"stages": stages}, file)

    options = "--line line.json --flows flows.csv --windings windings.csv"
    before = resource.getrusage(resource.RUSAGE_CHILDREN).ru_utime
    output = subprocess.check_output([os.environ["PROGRAM"], *options.split()])
    seconds = resource.getrusage(resource.RUSAGE_CHILDREN).ru_utime - before
    spools = [record for record in map(json.loads, output.splitlines()) if "stages" in record]
    return seconds, [spool["stages"][0]["entered"] for spool in spools]


short_time, short = run(6)
long_time, long = run(24)
assert long_time < 7 * short_time, f"6 stages took {short_time:.1f} s, and 24 took {long_time:.1f} s"
assert len(short) == len(winders) * HOURS // 3 and None not in short
assert long == short
