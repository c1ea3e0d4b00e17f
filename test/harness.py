# What the scripts that time the built program share. Times are in seconds.
import json, os, random, resource, subprocess, time

WINDERS = [f"w{position}" for position in range(48)]


def clock(second):
    return time.strftime("%Y-%m-%dT%H:%M:%SZ", time.gmtime(1_800_000_000 + second))


# Writes flows.csv and windings.csv. Each of WINDERS changes its rate every minute, at a second of
# its own, and winds a spool every three hours.
def write_staggered_logs(hours):
    with open("flows.csv", "w") as flows, open("windings.csv", "w") as windings:
        flows.write("time,outlet,kg_per_hour\n")
        windings.write("spool,outlet,start,end\n")
        for delay, winder in enumerate(WINDERS):
            for second in range(delay, hours * 3600, 60):
                flows.write(f"{clock(second)},{winder},{random.uniform(5, 6):.2f}\n")
            for start in range(0, hours * 3600, 3 * 3600):
                windings.write(f"{winder}-{start},{winder},{clock(start)},{clock(start + 179 * 60)}\n")


# Runs the program on this line and the logs that have been written, which include readings.csv if
# the line has sensors. Returns the CPU time and the records.
def timed_run(line):
    with open("line.json", "w") as file:
        json.dump(line, file)
    options = "--line line.json --flows flows.csv --windings windings.csv".split()
    if "sensors" in line:
        options += ["--readings", "readings.csv"]

    before = resource.getrusage(resource.RUSAGE_CHILDREN).ru_utime
    output = subprocess.check_output([os.environ["PROGRAM"], *options])
    seconds = resource.getrusage(resource.RUSAGE_CHILDREN).ru_utime - before
    return seconds, [json.loads(record) for record in output.splitlines()]
