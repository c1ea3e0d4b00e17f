# Reviews

## 2027-01-09, of e1d6976

### Bug: a spool that kept every limit can fail, with a finding that it never met
The line:

    {"stages": [
      {"name": "main", "capacity_kg": 5},
      {"name": "side", "from": "main", "capacity_kg": 2},
      {"name": "a", "from": "side", "capacity_kg": 1},
      {"name": "b", "from": "side", "capacity_kg": 1},
      {"name": "c", "from": "main", "capacity_kg": 1}],
     "sensors": [{"name": "p", "stage": "main", "at": "inlet", "max_gap": "6h", "high": 130}]}

The flows, the windings and the readings:

    time,outlet,kg_per_hour
    2027-01-08T00:00:00Z,a,7
    2027-01-08T00:00:00Z,b,1
    2027-01-08T00:00:00Z,c,6
    2027-01-08T09:00:00Z,a,7

    spool,outlet,start,end
    S1,a,2027-01-08T02:45:00Z,2027-01-08T03:45:00Z
    S2,a,2027-01-08T03:45:00Z,2027-01-08T04:45:00Z
    S3,a,2027-01-08T04:45:00Z,2027-01-08T05:45:00Z

    time,sensor,value
    2027-01-08T00:00:00Z,p,120
    2027-01-08T03:00:00Z,p,140
    2027-01-08T04:00:00Z,p,120
    2027-01-08T09:00:00Z,p,120

**The right answer** is that S2 fails, and S1 and S3 pass. The way from the sensor to the winder takes
5/14 + 2/8 + 1/7 of an hour, which is exactly 45 minutes. So what passed from 03:00 to 04:00 is just
S2. The program says so for a single 5.25 kg stage, which has the same delay.

**The program** fails all three, with exit code 0 and no warning. S1 and S3 each contradict
themselves, since their `max` is 120 and the limit is 130:

    Spool S1 from a: 7,000 g, …
      p       100.00%  120      120  120
      Verdict: fail, 6,999 g good + 1 g out + 0 g unknown
      Finding: p high from 6,999 g to 7,000 g

S3 has the same finding from 0 g to 1 g. A gap that starts at 03:00 likewise makes S1 `unknown`,
though its coverage is 100% and it lists no gap.

The last rule in NOTES.md admits that rounding "can cost that spool 1 g", but here it costs two good
spools their verdicts. README.md and the ticket for limits let a finding's *end* be a gram further
out. They don't allow a finding on a spool that has none of the problem. It's rare: it takes two
splits and an exact tie, and it came up on none of the random plants below.

### For the owner to decide
README.md or NOTES.md names each of these, and each could hurt a user. They were tried on example/,
with limits.json. All but the last exit with 0 and no warning.

1. **A stray reading beside a gap, or at either end of the readings, still fails spools,** whatever
   is known of its length. This is the open question in NOTES.md. Give dryer-temp `"high": 180` and
   `"grace": "20m"`, and its 182.5 at 08:45 is forgiven. Take out its 09:00 row, and A2 goes from
   6,400 g out to 11,000 g. Or make its first reading 181, and B1 goes from `pass` to `fail`.
2. **A windings file that's cut just after a line break turns spools into waste.** Cut after B1, it
   loses A2, B2 and A3, and their 49,100 g are waste.
3. **A mistyped day in the flow log invents weight,** within the default `max_flow_gap` of 31 days.
   With the last row dated the 18th, A3 weighs 3,614,500 g, and pipe-b gains 2,880 kg of waste.
4. **One outlet's missing rows move the findings of others.** Without pipe-b's two rows for its
   stoppage, A2 on pipe-a has 6,000 g out and not 6,400 g, and pipe-b gains 6 kg of waste.
5. **A cut reading that has since had a line break added counts as real.** 182.5 cut to 18 gives A2,
   B2 and A3 a `min` of 18, and thousands more grams out.
6. **A failed reading doesn't make a gap.** With melt-pressure logged as failed every minute from
   07:16 to 07:29, B1 is still `complete` and passes, on the reading from 07:15.
7. **An idle outlet whose first row comes late stops all tracing above it.** Add a drain on the
   melter, with one row of 0 at 11:00. No spool is traced through the melter or the dryer, B1 goes
   from `pass` to `unknown`, and nothing points to the drain.
8. **A flow row that's cut short is read,** with a warning. Cut in the 10:00 row, the log gives B2
   5,000 g and not 17,000 g, though it's marked as not whole.

### What else was tried, with no bug found
- 12,000 random plants, with 109,577 spools, against a new model in exact fractions. They had up to
  six stages, nested splits, stoppages, late logs, gaps, limits and graces, on a coarse clock so that
  ties were common. Weights, times, stays, sensor figures, findings and verdicts all agreed, but for
  one average stay that was 3 ms off, on a plant whose rates could be 0.001 or 1,200 kg an hour.
- Byte order marks, CRLF, lone CRs, UTF-16, Latin-1, stray quotes, empty files, a file joined to
  itself, and a readings file cut at each byte after its header.
- Odd times, numbers and durations, the years 1 and 9999, repeated and misspelled keys, and control
  characters in names.
- `--out` as a link, a dangling link, a link to an input, a pipe and a folder, and the program's
  output as its input.
- A month of 5.2 million readings from two shared sensors, with rates that change hourly, with and
  without limits and a `grace`. It took 1 to 7 s, for 48 or 200 winders.
