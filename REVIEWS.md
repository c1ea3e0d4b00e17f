# Reviews

## 2027-01-09, of e1d6976

### Bug: a spool that kept every limit can fail, with a finding that it never met
The line:

    {"stages": [
      {"name": "main", "capacity_kg": 5},
      {"name": "side", "from": "main", "capacity_kg": 2},
      {"name": "a", "from": "side", "capacity_kg": 1},
      {"name": "b", "from": "side", "capacity_kg": 1},
      {"name": "c", "from": "main", "capacity_kg": 1}],
     "sensors": [{"name": "p", "stage": "main", "at": "inlet", "max_gap": "6h", "high": 130}]}

The flows, the windings and the readings:

    time,outlet,kg_per_hour
    2027-01-08T00:00:00Z,a,7
    2027-01-08T00:00:00Z,b,1
    2027-01-08T00:00:00Z,c,6
    2027-01-08T09:00:00Z,a,7

    spool,outlet,start,end
    S1,a,2027-01-08T02:45:00Z,2027-01-08T03:45:00Z
    S2,a,2027-01-08T03:45:00Z,2027-01-08T04:45:00Z
    S3,a,2027-01-08T04:45:00Z,2027-01-08T05:45:00Z

    time,sensor,value
    2027-01-08T00:00:00Z,p,120
    2027-01-08T03:00:00Z,p,140
    2027-01-08T04:00:00Z,p,120
    2027-01-08T09:00:00Z,p,120

**The right answer** is that S2 fails, and S1 and S3 pass. The way from the sensor to the winder takes
5/14 + 2/8 + 1/7 of an hour, which is exactly 45 minutes. So what passed from 03:00 to 04:00 is just
S2. The program says so for a single 5.25 kg stage, which has the same delay.

**The program** fails all three, with exit code 0 and no warning. S1 and S3 each contradict
themselves, since their `max` is 120 and the limit is 130:

    Spool S1 from a: 7,000 g, …
      p       100.00%  120      120  120
      Verdict: fail, 6,999 g good + 1 g out + 0 g unknown
      Finding: p high from 6,999 g to 7,000 g

S3 has the same finding from 0 g to 1 g. A gap that starts at 03:00 likewise makes S1 `unknown`,
though its coverage is 100% and it lists no gap.

The last rule in NOTES.md admits that rounding "can cost that spool 1 g", but here it costs two good
spools their verdicts. README.md and the ticket for limits let a finding's *end* be a gram further
out. They don't allow a finding on a spool that has none of the problem. It's rare: it takes two
splits and an exact tie, and it came up on none of the random plants below.

### For the owner to decide
README.md or NOTES.md names each of these, and each could hurt a user. They were tried on example/,
with limits.json. All but the last exit with 0 and no warning.

1. **A stray reading beside a gap, or at either end of the readings, still fails spools,** whatever
   is known of its length. This is the open question in NOTES.md. Give dryer-temp `"high": 180` and
   `"grace": "20m"`, and its 182.5 at 08:45 is forgiven. Take out its 09:00 row, and A2 goes from
   6,400 g out to 11,000 g. Or make its first reading 181, and B1 goes from `pass` to `fail`.
2. **A windings file that's cut just after a line break turns spools into waste.** Cut after B1, it
   loses A2, B2 and A3, and their 49,100 g are waste.
3. **A mistyped day in the flow log invents weight,** within the default `max_flow_gap` of 31 days.
   With the last row dated the 18th, A3 weighs 3,614,500 g, and pipe-b gains 2,880 kg of waste.
4. **One outlet's missing rows move the findings of others.** Without pipe-b's two rows for its
   stoppage, A2 on pipe-a has 6,000 g out and not 6,400 g, and pipe-b gains 6 kg of waste.
5. **A cut reading that has since had a line break added counts as real.** 182.5 cut to 18 gives A2,
   B2 and A3 a `min` of 18, and thousands more grams out.
6. **A failed reading doesn't make a gap.** With melt-pressure logged as failed every minute from
   07:16 to 07:29, B1 is still `complete` and passes, on the reading from 07:15.
7. **An idle outlet whose first row comes late stops all tracing above it.** Add a drain on the
   melter, with one row of 0 at 11:00. No spool is traced through the melter or the dryer, B1 goes
   from `pass` to `unknown`, and nothing points to the drain.
8. **A flow row that's cut short is read,** with a warning. Cut in the 10:00 row, the log gives B2
   5,000 g and not 17,000 g, though it's marked as not whole.

### What else was tried, with no bug found
- 12,000 random plants, with 109,577 spools, against a new model in exact fractions. They had up to
  six stages, nested splits, stoppages, late logs, gaps, limits and graces, on a coarse clock so that
  ties were common. Weights, times, stays, sensor figures, findings and verdicts all agreed, but for
  one average stay that was 3 ms off, on a plant whose rates could be 0.001 or 1,200 kg an hour.
- Byte order marks, CRLF, lone CRs, UTF-16, Latin-1, stray quotes, empty files, a file joined to
  itself, and a readings file cut at each byte after its header.
- Odd times, numbers and durations, the years 1 and 9999, repeated and misspelled keys, and control
  characters in names.
- `--out` as a link, a dangling link, a link to an input, a pipe and a folder, and the program's
  output as its input.
- A month of 5.2 million readings from two shared sensors, with rates that change hourly, with and
  without limits and a `grace`. It took 1 to 7 s, for 48 or 200 winders.

## 2027-01-09, a second review, of 7647904
The code is the same as in the review above, so its bug and its eight gaps are still open.

### Bug: a line with a dozen stages takes minutes, since the time grows as their square
This writes a month of 48 winders behind a chain of shared stages, such as a dryer, a melter's zones
and lengths of pipe. As in README.md's table, each rate changes every minute, at different seconds.
There are no sensors, readings or limits.

    import json, random, time
    STAGES, DAYS = 12, 30
    clock = lambda s: time.strftime("%FT%TZ", time.gmtime(1798761600 + s))
    random.seed(1)
    f, w = open("flows.csv", "w"), open("windings.csv", "w")
    print("time,outlet,kg_per_hour", file=f)
    print("spool,outlet,start,end", file=w)
    line = [{"name": "s0", "capacity_kg": 1200}]
    for j in range(1, STAGES):
        line.append({"name": f"s{j}", "from": f"s{j-1}", "capacity_kg": round(3 + j * .713, 3)})
    for i in range(48):
        line.append({"name": f"w{i}", "from": f"s{STAGES-1}", "capacity_kg": .6})
        for s in range(i, DAYS * 86400 + 1, 60):
            print(f"{clock(s)},w{i},{random.randint(480, 600) / 100}", file=f)
        for s in range(60 + 37 * i, DAYS * 86400 - 10800, 10800):
            print(f"w{i}-{s},w{i},{clock(s)},{clock(s + 10740)}", file=w)
    print(json.dumps({"stages": line}), file=open("line.json", "w"))

Run it as `tmp/main --line line.json --flows flows.csv --windings windings.csv`.

**The right answer** is well under a minute on four cores. A throwaway C program, given the rates
already parsed and summed, worked out the shared stages' times and stays for the 11,376 fully traced
spools in 32 s on one core. They matched the records to the millisecond. For three days and 24
stages, it took 6 s.

**The program** gives the right records, but takes 11 minutes on four cores, or 39 minutes of CPU
time. Twice the stages take nearly four times as long:

| `STAGES` | 1 | 3 | 6 | 12 | 24 |
|-|-|-|-|-|-|
| `DAYS = 3` | 0.8 s | 4 s | 14 s | 49 s | 181 s, 1.8 GB |
| `DAYS = 30` | 10 s | 56 s | | 685 s, 820 MB | |

The owner has said that the speed will do. But README.md's table stops at three stages, and it says
only that the time grows with the winders and the changes of rate. If all the rates change at the same
moments, the growth is the same but matters less: three days and 24 stages take 3 s.

### More for the owner to decide
README.md or NOTES.md allows each of these, and each could hurt a user. They were tried on example/,
with limits.json. All but the last exit with 0 and no warning.

9. **A row that's turned into zero bytes, as a power cut can leave it, joins the next spool's name.**
   Replace B1's 52 bytes in the windings, line break and all, with NULs. B1's 18,000 g become waste,
   and A2's record is named with 52 `\u0000` and then `A2`. README.md says that a missing row can't be
   caught, but this one leaves a trace, and it comes close to breaking rule 7. NULs before a reading's
   time are refused.
10. **A sensor that's nearly always beyond its limit can pass.** Give melt-pressure `"grace": "5m"`,
    and a reading each minute from 06:00: one of 120, five of 200, and so on. B1 passes with an
    `average` of 186.6667 against a `high` of 130. The ticket asks that excursions don't add up.
11. **A spike just before a gap doesn't fail a spool, at an inlet or an outlet.** Make melt-pressure
    999 at 07:15, and failed at 07:30. B1 has a `max` of 999 against a `high` of 130, but is `unknown`,
    with 0 g out and no `high` finding.
12. **A stay that's known to be too long is only `unknown`, if it began before the flow log.** Stop
    both pipes from 06:00, start pipe-a at 12 kg an hour at 10:00, and wind a spool from 10:10 to
    10:30. All of it sat for at least four hours in the melter, whose `max_stay` is 18 minutes. It has
    0 g out. The owner settled the like case for a sensor inside, but not this one.
13. **A mistyped day in the windings turns waste into a spool.** With B1's start dated the 7th, it
    weighs 36,000 g and not 18,000 g, though it's marked as not whole.
14. **A winding whose `end` is cut off runs to the end of the flow log,** with a warning. Cut there,
    A2 weighs 32,600 g and not 17,600 g.

NOTES.md says that a readings file may end in a CR, but one that's just a header and a CR is refused,
with exit code 1. The ticket on damaged logs left a header with no rows as it was, so this is only the
note's wording.

### What else was tried, with no bug found
- 6,000 random plants, with 149,051 spools, each run twice. The second run cut each stage into up to
  ten with the same total capacity, shuffled the rows and columns, mixed time offsets, and spread the
  readings over three overlapping files. Weights, findings, and the figures of inlet and outlet
  sensors agreed. So did the times, but for two plants with rates from 0.002 to 600 kg an hour, where
  some differed by milliseconds. No finding lacked the extreme or the gap that goes with it.
- 3,000 readings files, odd file names, standard input, a pipe that gives a byte at a time, and an
  input that's overwritten during the run.
- `--out` from two runs at once, past a limit on file size, onto a private file, onto a hard link to an
  input, and stopped by a signal. A stopped run keeps the old file, and leaves a hidden one that the
  next run removes. Also a full or closed standard output.
- Quoted files with a byte order mark, decimal commas, Ctrl-Z, joined files with their columns in
  different orders, durations such as `18M` and `P18M`, readings from 5e-324 to 1e100, and a sensor
  with its stage's name.
