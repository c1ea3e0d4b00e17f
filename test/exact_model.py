# A backward trace in exact fractions, for the scripts that check findings. Times are in microseconds.
import json, math, os, random, subprocess
from datetime import datetime, timedelta
from fractions import Fraction

END = 60_000_000
PER_TICK = Fraction(1, 3_600_000_000_000)  # the grams that 1 mg an hour carries


def clock(tick):
    return (datetime(2027, 1, 8) + timedelta(microseconds=tick)).isoformat() + "Z"


# Returns this stage, and then those upstream.
def path(line, name):
    stage = next(each for each in line["stages"] if each["name"] == name)
    return [stage] + (path(line, stage["from"]) if stage["from"] else [])


def some_times(count, step):
    return sorted({step * random.randrange(END // step) for _ in range(count)})


# Returns a stage's steady flows as (start, end, low, high).
def runs_of(line, stage, rates):
    logs = [log for outlet, log in rates.items() if stage in path(line, outlet)]
    start = max(min(log) for log in logs)
    times = sorted({time for log in logs for time in log if time >= start} | {END})
    runs, low = [], 0
    for since, until in zip(times, times[1:]):
        rate = sum(log[max(time for time in log if time <= since)] for log in logs)
        if rate > 0:
            runs.append((since, until, low, low + rate * PER_TICK * (until - since)))
            low = runs[-1][3]
    return runs


def all_runs(line, rates):
    return {stage["name"]: runs_of(line, stage, rates) for stage in line["stages"]}


# A piece is a pair of points, each a tuple of values that change evenly between the two. This cuts
# it to where one of those values is from `low` to `high`, and returns nothing if no length is left.
def cut(piece, index, low, high):
    first, last = piece
    if first[index] == last[index]:
        return [piece] if low <= first[index] < high else []
    ends = [min(max(first[index], low), high), min(max(last[index], low), high)]
    shares = [Fraction(end - first[index]) / (last[index] - first[index]) for end in ends]
    points = [tuple(a + (b - a) * share for a, b in zip(first, last)) for share in shares]
    return [points] if ends[0] != ends[1] else []


# Returns the one point of a piece at which a rising value is `exactly`, as a piece with no length.
def point_of(piece, index, exactly):
    return [(first, first) for first, _ in cut(piece, index, exactly, math.inf) if first[index] == exactly]


def scale(value, low, high, new_low, new_high):
    return new_low + Fraction(value - low) * (new_high - new_low) / (high - low)


# Turns pieces of (gram, left) into pieces of (gram, left, entered, stay), without what's untraced.
def cross(leaving, runs, capacity):
    return [
        [(gram, left, entered, left - entered)
         for gram, left, position in part
         for entered in [scale(position, *entry[2:], *entry[:2])]]
        for piece in leaving
        for exit in runs
        for inner in cut(piece, 1, *exit[:2])
        for placed in [[(*point, scale(point[1], *exit) - capacity) for point in inner]]
        for entry in runs
        for part in cut(placed, 2, *entry[2:])
    ]


# Returns the longest that the excursion with this reading in it can have lasted.
def longest_excursion(sensor, readings, time):
    within = [each for each in readings if sensor["low"] <= readings[each] <= sensor["high"]]
    before = max((each for each in within if each < time), default=-math.inf)
    after = min((each for each in within if each > time), default=math.inf)
    first = min(each for each in readings if each > before)
    return after - (before if first - before > int(sensor["max_gap"][:-2]) else first)


# Returns the problems that a sensor had, as (problem, from, to).
def spells(sensor, readings):
    times = [-math.inf, *readings, math.inf]
    for since, until in zip(times, times[1:]):
        if until - since > int(sensor["max_gap"][:-2]):
            yield "unknown", since, until
            until = since
        if since in readings and not sensor["low"] <= readings[since] <= sensor["high"]:
            if "grace" in sensor and longest_excursion(sensor, readings, since) <= int(sensor["grace"][:-2]):
                continue
            yield "low" if readings[since] < sensor["low"] else "high", since, until


# Returns the problems in what left a stage between two times, as (name, problem, low, high) in grams.
def problems(line, runs, readings, outlet, start, end):
    pieces = [
        part for run in runs[outlet] for part in cut([(run[2], run[0]), (run[3], run[1])], 1, start, end)
    ]
    if not pieces:
        return []
    leaving = [[(gram - pieces[0][0][0], time) for gram, time in piece] for piece in pieces]
    whole, lengths = leaving[-1][1][0], []

    def note(name, problem, found):
        lengths.extend((name, problem, piece[0][0], piece[1][0]) for piece in found)

    def untraced(traced):
        return cut([(0,), (whole,)], 0, 0, traced[0][0][0] if traced else whole)

    for stage in path(line, outlet):
        name = stage["name"]
        passages = cross(leaving, runs[name], round(stage["capacity_kg"] * 1000))
        note(name, "unknown_stay", untraced(passages))
        for passage in passages:
            note(name, "short_stay", cut(passage, 3, 0, int(stage["min_stay"][:-2]) * 1000 - 500))
            note(name, "long_stay", cut(passage, 3, int(stage["max_stay"][:-2]) * 1000 + 500, END))
        for sensor in (each for each in line["sensors"] if each["stage"] == name):
            traced = leaving if sensor["at"] == "outlet" else passages
            note(sensor["name"], "unknown", untraced(traced))
            for problem, since, until in spells(sensor, readings[sensor["name"]]):
                for piece in traced:
                    if sensor["at"] == "inside":
                        found = [both for one in cut(piece, 1, since, END) for both in cut(one, 2, 0, until)]
                    else:
                        index = 1 if sensor["at"] == "outlet" else 2
                        found = cut(piece, index, since, until) if since < until else point_of(piece, index, since)
                    note(sensor["name"], problem, found)
        leaving = [[(point[0], point[2]) for point in passage] for passage in passages]
    return lengths


def expected_findings(lengths, grams):
    findings = []
    for name, problem, low, high in sorted(lengths) if grams > 0 else []:
        low, high = min(math.floor(low), grams - 1), min(max(math.ceil(high), math.floor(low) + 1), grams)
        if findings and findings[-1][1:3] == (name, problem) and low <= findings[-1][3]:
            low, high = findings[-1][0], max(high, findings.pop()[3])
        findings.append((low, name, problem, high))
    return sorted(findings)


def write(name, header, rows):
    with open(name, "w") as file:
        file.writelines(f"{row}\n" for row in [header, *rows])


# Runs the program on a plant, checks that it has just the expected findings, and counts them.
def compare(label, line, rates, spools, readings):
    write("line.json", json.dumps(line), [])

    # A run ends at the flow log's last row, and this model's runs end at END. So it adds a row there,
    # for which any outlet and any rate would do.
    write("flows.csv", f"time,outlet,kg_per_hour\n{clock(END)},{min(rates)},0", (
        f"{clock(time)},{outlet},{rate / 1e6:.6f}" for outlet in rates for time, rate in rates[outlet].items()
    ))
    write("windings.csv", "spool,outlet,start,end", (
        f"{spool},{outlet},{clock(start)},{clock(end)}" for spool, (outlet, start, end) in spools.items()
    ))
    write("readings.csv", "time,sensor,value", (
        f"{clock(time)},{name},{value}" for name in readings for time, value in readings[name].items()
    ))
    options = "--line line.json --flows flows.csv --windings windings.csv --readings readings.csv"
    output = subprocess.run([os.environ["PROGRAM"], *options.split()], capture_output=True, check=True)

    runs, count = all_runs(line, rates), 0
    for record in map(json.loads, output.stdout.splitlines()):
        if record["type"] == "spool":
            found = [
                (each["from_gram"], each["name"], each["problem"], each["to_gram"])
                for each in record["quality"]["findings"]
            ]
            wanted = expected_findings(problems(line, runs, readings, *spools[record["spool"]]), record["grams"])
            assert found == wanted, (label, record["spool"], set(found) ^ set(wanted))
            count += len(found)
    return count
