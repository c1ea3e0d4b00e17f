# spooltrace

A fiber plant logs its sensors by clock time, but its quality system needs to know what each spool
went through. The polyester on a spool may have been in the dryer hours before it was wound, and
longer if the line stopped. spooltrace is a command that works that out.

It traces each spool's material backward from the winder, first in, first out, through branches and
stoppages. Then it writes a record of what each sensor read while that material was there, where the
readings have gaps, and what went to waste. If you give it limits, it also says which grams broke
them.

The weights, the tracing and the verdicts are largely proved, while reading the files and writing the
records are only tested. [A later section](#whats-proved-and-whats-only-tested) says just what that
means.

## Running it
It takes a description of the line, and logs of the flow rates, the windings and the sensors'
readings. In this folder, these commands build it and run it on a morning of a small plant:

    stet build
    tmp/main --line example/line.json --flows example/flows.csv \
      --windings example/windings.csv --readings example/readings.csv --text

Among the records that this prints is:

    Spool A2 from pipe-a: 17,600 g, 2027-01-08T08:32:00Z to 2027-01-08T10:00:00Z
      stage    traced  first in              last out              min stay  average      max
      dryer   100.00%  2027-01-08T07:12:00Z  2027-01-08T09:40:00Z   1:00:00  1:03:08  1:15:00
      melter  100.00%  2027-01-08T08:12:00Z  2027-01-08T09:50:00Z   0:10:00  0:12:50  0:20:00
      pipe-a  100.00%  2027-01-08T08:22:00Z  2027-01-08T10:00:00Z   0:10:00  0:10:00  0:10:00
      sensor           known  min   average    max
      dryer-temp     100.00%  170  171.9295  182.5
      melt-pressure   94.32%  118  125.2289    135
      Gap: melt-pressure is unknown from 2027-01-08T09:45:00Z to 2027-01-08T10:30:00Z

So spool A2 was wound from 08:32, but its material began to enter the dryer at 07:12. The pressure
sensor was silent for some of it, so that average covers only 94.32% of the spool.

Without `--text` it writes JSON for the quality system. `--out FILE` saves the records, all or
nothing. The exit code is 1 for a mistake in an input, 2 for a wrong option or a file that can't be
read, and 3 if the records can't be written.

## Inputs
The folder example/ has one of each file. A CSV file needs a header, and may have other columns, and its rows in any
order. Times need an offset, as in `2027-01-08T06:00:00Z` or `2027-01-08 07:00:00+01:00`. Only
`--readings` may be given more than once, and any other option that's repeated is a wrong one.

- **`--line`** is JSON. Each of its `stages` has a `name`, a `capacity_kg` and, unless it starts a
  line, the earlier stage that it's fed `from`. A stage that feeds no other is an *outlet*, such as
  a winder's pipe or a drain. Each of its `sensors` has a `name`, a `stage`, a `max_gap` such as
  `"90s"`, and is `at` the stage's `inlet`, its `outlet`, or `inside` it. Beside `stages` and
  `sensors`, it may have a `max_flow_gap`, which is written like a `max_gap`, has to be above 0, and
  is 31 days if it's absent. Stages and sensors may also have [limits](#limits).
- **`--flows`** has `time,outlet,kg_per_hour`. A rate holds until that outlet's next row, and 0 is a
  stoppage. The run covers this file's period, so give it a row at the end. Start it early enough
  for the line to fill before the first spool that you care about. Nothing is traced through a stage
  until every outlet below it has had a row. So an outlet gets a warning if its first row comes more
  than an hour after that of another outlet that shares a stage with it.
- **`--windings`** has `spool,outlet,start,end`, with an empty `end` for a spool that's still being
  wound. List every spool in the flow log's period, since all else that leaves an outlet is waste.
- **`--readings`** has `time,sensor,value`, with an empty `value` for a failed reading. Repeat the
  option for more files. A reading holds until the next, if that comes within `max_gap`. Otherwise
  all the time between the two is a *gap*, in which the sensor is unknown.

## Damaged logs
- **A cell can't have a line break,** even in the header or in a column that isn't used. Otherwise
  two stray quotes, such as ditto marks, would swallow the rows between them. The run exits with 1,
  writes no records, and names the line where the row begins, as in `windings.csv:3`. A quoted cell
  may have commas and doubled quotes. This can't catch a row that's missing altogether.
- **A CSV file can't have a zero byte,** even in the header or in a column that isn't used, since a
  power cut can leave those in place of whole rows. The run exits with 1, writes no records, and names
  the line of the first one. Only a readings file's last row may have some, if it's left out as below.
- **A last row with no line break (LF or CRLF) after it may be cut short,** so it gets a warning
  that names the file. In a readings file it's left out, whatever it holds, even if it was whole. In
  the flows and the windings it's read, so a rate that was cut from 15 to 1 counts as 1, and a spool
  whose `end` was cut off counts as still being wound. A header with no rows, or a blank last line,
  gets no warning. This can't catch a file that's cut just after a line break, or a cut row that has
  since had a line break added.
- **The flow log can't be silent for longer than `max_flow_gap`,** whatever the rates. The rows of
  all the outlets count together, in order of time, and exactly the limit is allowed. Otherwise the
  run exits with 1, writes no records, and names the two times around the earliest such silence.
  This can't catch a mistyped date or a stopped logger within the limit, so set it as low as your
  logger allows. Nor can it catch one outlet's rows going missing while others have rows, or a wrong
  date in the windings or the readings.

## Records
Each line is a JSON object with a `type`, an `outlet`, a `start`, an `end` and `grams`. Spools and
waste come in the order that they started, and then the totals. What's unknown is `null`.

| `type` | Also has |
|-|-|
| `spool` | `spool`, `stages`, `sensors`, and `is_whole`, which is false if the flow log covers only part of its winding. Last comes `quality`, if anything on its path has a limit |
| `waste` | nothing more |
| `total` | `spool_grams` and `waste_grams`, for one outlet |

- Each of `stages` has when the `first` and `last` material `entered` and `left`, and the `min`,
  `average` and `max` of its `stay_seconds`. `traced_percent` is below 100 if some of the material
  entered before the flow log began, and then the times and stays leave out what isn't known.
- Each of `sensors` has an `average`, a `min` and a `max` of what's known, and its `gaps`, each from
  a `last_reading` to a `next_reading`. `coverage` is `complete`, `partial` or `unknown`, and
  `known_percent` says how much the average covers. At an inlet or an outlet, each gram counts
  equally. Inside a stage, each gram counts for as long as it stays.
- The last reading before a gap counts toward the extremes of a spool that was there as it was taken,
  or less than half a millisecond later, but not toward any average.
- A percentage is 100 only if nothing at all is missing.

## Limits
In the line file, a sensor may have `low`, `high` or both, as numbers. A stage may have `min_stay`,
`max_stay` or both, which are written like `max_gap` and have to be above 0. Exactly a limit is
within it, and stays are compared to the nearest millisecond. A lower limit may equal its upper one.
A bad limit, or a lower one above its upper one, is refused with exit code 1 and the name of its
sensor or stage.

example/limits.json is the example's line with some limits, such as these:

    {"name": "melter", "from": "dryer", "capacity_kg": 4, "max_stay": "18m"}
    {"name": "melt-pressure", "stage": "melter", "at": "outlet", "max_gap": "20m", "low": 110, "high": 130}

Run the example again with that line:

    tmp/main --line example/limits.json --flows example/flows.csv \
      --windings example/windings.csv --readings example/readings.csv --text

The record of spool A2 now ends with:

      Verdict: fail, 10,200 g good + 6,400 g out + 1,000 g unknown
      Finding: melt-pressure high from 7,600 g to 13,600 g
      Finding: melter long_stay from 10,800 g to 14,000 g
      Finding: melt-pressure unknown from 16,600 g to 17,600 g

In JSON, that's its last member:

    "quality":{"verdict":"fail","good_grams":10200,"out_grams":6400,"unknown_grams":1000,"findings":[
      {"name":"melt-pressure","problem":"high","from_gram":7600,"to_gram":13600}, …]}

Each bit of a spool's material is judged by the limits on its own path, and may have several
problems:

| Problem | Means that |
|-|-|
| `low`, `high` | a reading beyond the limit held as it passed an inlet or an outlet, or at any time in its stay for a sensor inside. The last reading before a gap, or a sensor's very last, holds for no time. So it only counts against what was there as it was taken: all that was inside, or the one gram that was passing, if any was. Exactly between two grams or spools, that's the later. A [grace](#grace) may forgive a reading |
| `unknown` | it met a gap of a sensor that has a limit, or is untraced for that sensor |
| `short_stay`, `long_stay` | its stay broke the stage's limit |
| `unknown_stay` | it's untraced in a stage that has a limit |

- A **finding** is an unbroken length of the spool with one problem at one sensor or stage. Its ends
  are in grams wound since the record's `start`. They're rounded outward and kept within its `grams`,
  so a finding is at least 1 g long. Nothing is rounded before that, so a problem that ends exactly
  where a spool begins isn't on that spool. Findings with the same name and problem are joined if they
  then touch. They're in order of first gram, name and problem, with text compared by code point.
- A gram is **out** if a `low`, `high`, `short_stay` or `long_stay` finding covers it. Otherwise it's
  **unknown** if any finding covers it, and else **good**.
- The **verdict** is `fail` if any gram is out. Otherwise it's `unknown` if any gram is unknown, if
  `is_whole` is false, or if the spool has 0 g, and so no findings. Otherwise it's `pass`.

A failed spool is still a spool, and doesn't change the exit code. Limits change no other figure, and
a spool with none on its path isn't judged.

### Grace
A sensor that has `low` or `high` may also have a `grace`, so that one noisy reading doesn't fail
everything that's there. It's written like `max_gap`, and has to be above 0. A bad one, or one on a
sensor with neither limit, is refused with exit code 1 and the sensor's name. Stays have no grace.

- An **excursion** is an unbroken time for which a sensor is beyond its limits, whether low, high,
  or first one and then the other. It lasts from its first reading to the next one that's within
  them, by the clock, whatever flows meanwhile and whichever spools it touches. So a single stray
  reading needs a `grace` as long as the time between readings. Separate excursions don't add up.
- One that lasts no longer than `grace` is **forgiven**. It counts as keeping the limits, and gives
  no finding on any spool, though its readings still count in `min`, `max` and `average`. A longer
  one is judged in full, from its very start. That's the same at an inlet, at an outlet and inside.
- One that borders on a gap, or has one in it, is timed as if it filled the gap, since it may have.
  So one with a sensor's first or last reading in it is never forgiven. A gap itself is still
  `unknown`, whatever the `grace`.

In the example, melt-pressure is high from 09:00 to 09:30. So this takes away A2's `high` finding,
and `"29m"` leaves all of it:

    {"name": "melt-pressure", …, "low": 110, "high": 130, "grace": "30m"}

## What's proved, and what's only tested
In short, these are proved for every input:

- Every gram that leaves the line is on exactly one spool or in waste.
- Tracing loses none of a spool, and material stays in each stage until the stage's capacity has
  flowed. So it keeps its order, to within the rounding of times to a microsecond.
- A sensor's figures come only from times when the spool was there, and a gap is never filled.
- No problem is missed, no finding is made up, and a spool passes only if all of it is good.

The proofs start from the rows as they've been read and sorted, and stop at the figures for one
stage, one sensor or one spool's quality. So reading the files and writing the records are only
tested, and so is some of the arithmetic in between. The proofs are about runs that finish, and don't
rule out a crash. The rest of this section gives the exact terms.

### Flows and weights
It's proved that an outlet flows at the rates in its log, and that any other stage carries just what
its branches draw, from when the last of their logs begins. From an outlet's first row to the end of
the run, each moment lies between two rows of the flow log that are at most `max_flow_gap` apart.

A spool gets all of its winding time that its own outlet's flow log covers, and no time before its
start or after its end. Each moment at an outlet belongs to exactly one spool or to waste. Each spool
or waste record weighs what flowed in its time, to within a gram, and together they weigh exactly the
whole grams that left. An outlet's totals are their sums.

It's only tested that a flow log with no long silence is accepted, that the run ends at its last row,
and that a refusal names the right times. The same goes for which outlets get a warning for starting
late.

### Tracing
It's proved that a trace starts from just what was wound, and crosses each stage from the spool's
outlet back to the start of its line. What it has entering one stage is what it has leaving the stage
before. At each stage, all of the spool is either traced or counted as untraced. What's untraced is
just what left that stage, or a later one, before the flow log had filled it, and `traced_percent` is
100 only if there's none.

Whenever a spool is traced to an inlet or an outlet, some of its material was passing there, where
all that passes in the same microsecond counts as mixed. Traced material stays in a stage until the
stage's capacity has flowed, however long a stoppage makes that, and never overtakes earlier material
there. Both of those hold to within 2 µs.

Of two spools from one outlet, the one that was wound first is traced as the earlier at every inlet
and outlet on their way. For spools from any two outlets, the same holds from the stage where their
ways meet, if one is traced as leaving that stage wholly before the other. Either order holds as far
back as a stage that some of both entered in the very same microsecond. No such order is proved for
spools whose times overlap where their ways meet, even if they're apart further upstream.

It's only tested that each part of a spool gets its full time. Traced times are rounded inward, so
the proofs mainly rule out times that are wrong. The first and last times and the stays in a record
are worked out from a trace, and that's only tested too.

### Sensors
It's proved that each sensor is judged at its own place in its own stage, and by its own `max_gap`.
It has no value at any moment of a longer gap, and has the last reading in any shorter one. A sensor
at an inlet or an outlet counts for just the traced times, and one inside a stage counts only while
some of the spool has entered and not yet left.

`gaps` has just the gaps that fall in the times that count. `coverage` is `complete`, and
`known_percent` is 100, only if there are none and nothing there is untraced. `min` and `max` are the
extremes of the readings that held in those times, and of any last reading before a gap that was
taken in them, or less than half a millisecond before. The average is a weighted mean of the readings
that held in those times. No other reading adds to it, though the extremes limit its rounding, and a
spool that only met gaps has none.

It's only tested that a sensor inside counts for the whole stay, so that no gap or extreme is missed.
The weights in an average, its rounding, and any percentage below 100 are also only tested.

### Findings and verdicts
It's proved that any of a spool's material that had one of the [problems](#limits) is in a finding
with that name and problem, unless a `grace` forgave the reading. So its gram isn't good. That
includes untraced material, and holds however little had the problem. It also covers any reading
beyond a limit that's taken as traced material passes an inlet or an outlet, even if a gap follows.
Unless that's forgiven, it fails the spool. A spool of 0 g is the exception, since it has no findings,
and a part of a gram beyond a record's `grams` counts as its last gram.

In the other direction, every gram of a finding has some of the spool's own material that had that
problem, at that sensor or stage, however the line splits. Each finding is at least 1 g long, and
within the spool's `grams`.

The forgiven readings are just those of the excursions that are known to be within their sensor's
`grace`, and they give no finding. If a sensor may have been beyond its limits for longer than that,
none of its readings in that time is forgiven. Nor is any gap.

The good, out and unknown grams are just those that the findings make so, and add up to `grams`. A
spool fails just if a gram is out. It passes just if `is_whole` is true, it weighs something and it's
all good.

It's only tested that `is_whole` is right, so that a spool can't pass if the flow log covers only part
of it. It's only tested that findings are joined and ordered as described, and that a spool with no
limits isn't judged. Tests also show that limits and graces change nothing but `quality`, and that a
`grace` never turns a good gram into anything else.

### Reading and writing
None of this is proved. Tests cover reading the files, converting their units, sorting their rows,
and matching them to outlets and sensors. They cover refusing a bad limit or `grace`, a zero byte or a
line break in a cell, and what becomes of a last row that may be cut short. That rates, windings and
readings are in order is checked as the program runs.

It's only tested that each spool gets a record, with every sensor on its path, and is judged by the
problems that were found for its line. The same goes for putting the right figures in the record,
rounding its times, and writing it.

### How it's tested
The main test compares every record, on random plants, with a separate model in which material flows
forward. Its plants have three layouts, logs that start at different times, and sensors with their
own limits and graces. Findings are also compared with a trace in exact fractions, on plants with
awkward rates and times, and where spools and stoppages begin just at a problem's ends.

`stet prove` checks the proofs, and `stet test --scripts` runs all the tests.
[ARCHITECTURE.md](ARCHITECTURE.md) is a guide to the code, and [NOTES.md](NOTES.md) has the finer rules.

## Speed
These times are for a month of 48 winders on four cores, with 11,500 spools and each rate changing every
minute. Those with sensors have 5 or 6 million readings. None takes more than 600 MB.

| The winders' rates change | What all the winders share | Time |
|-|-|-|
| at the same moment | one stage, with one sensor | 3 s |
| at different seconds | one stage, with one sensor | 20 s |
| at different seconds | three stages, with six sensors each | 110 s |
| at different seconds | 12 stages, with no sensors | 110 s |
| at different seconds | 12 stages, with a sensor inside each | 400 s |

Each spool is traced through every change of flow in the stages that it shares. So the time grows
with the number of winders, times the number of those stages, times the number of moments at which
any rate changes. But each split passes its changes on to all the stages above it, so the time grows
as the square of the splits on a spool's way. A drain that never runs doesn't count as one, unless
its first row comes after all the others below its stage.

Limits on every sensor and stage add up to about 15% when one reading in a hundred breaks them. Past
that, the time grows with the number of findings. With half of all readings out at random, 18 shared
sensors give 1.3 GB of records, and take about 2.5 times as long as with no limits. Each split adds
to that, since findings are followed through it in exact fractions. A `grace` adds no time that can
be measured.
