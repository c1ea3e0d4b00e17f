# spooltrace

Turns a fiber plant's sensor history, which is logged by clock time, into a record for each spool.
It traces a spool's material backward from the winder, first in, first out, through branches and
stoppages. Then it reports what each sensor read while that material was there, where the readings
have gaps, and what went to waste.

    stet build
    tmp/main --line example/line.json --flows example/flows.csv \
      --windings example/windings.csv --readings example/readings.csv --text

Among the records that this prints is:

    Spool A2 from pipe-a: 17,600 g, 2027-01-08T08:32:00Z to 2027-01-08T10:00:00Z
      stage    traced  first in              last out              min stay  average      max
      dryer   100.00%  2027-01-08T07:12:00Z  2027-01-08T09:40:00Z   1:00:00  1:03:08  1:15:00
      melter  100.00%  2027-01-08T08:12:00Z  2027-01-08T09:50:00Z   0:10:00  0:12:50  0:20:00
      pipe-a  100.00%  2027-01-08T08:22:00Z  2027-01-08T10:00:00Z   0:10:00  0:10:00  0:10:00
      sensor           known  min   average    max
      dryer-temp     100.00%  170  171.9295  182.5
      melt-pressure   94.32%  118  125.2289    135
      Gap: melt-pressure is unknown from 2027-01-08T09:45:00Z to 2027-01-08T10:30:00Z

Without `--text` it writes JSON for the quality system. `--out FILE` saves the records, all or
nothing. The exit code is 1 for a mistake in an input, 2 for a wrong option or a file that can't be
read, and 3 if the records can't be written.

## Inputs
example/ has one of each. A CSV file needs a header, and may have other columns, and its rows in any
order. Times need an offset, as in `2027-01-08T06:00:00Z` or `2027-01-08 07:00:00+01:00`.

- **`--line`** is JSON. Each of its `stages` has a `name`, a `capacity_kg` and, unless it starts a
  line, the earlier stage that it's fed `from`. A stage that feeds no other is an *outlet*, such as
  a winder's pipe or a drain. Each of its `sensors` has a `name`, a `stage`, a `max_gap` such as
  `"90s"`, and is `at` the stage's `inlet`, its `outlet`, or `inside` it.
- **`--flows`** has `time,outlet,kg_per_hour`. A rate holds until that outlet's next row, and 0 is a
  stoppage. The run covers this file's period, so give it a row at the end. Start it early enough
  for the line to fill before the first spool that you care about.
- **`--windings`** has `spool,outlet,start,end`, with an empty `end` for a spool that's still being
  wound. List every spool in the flow log's period, since all else that leaves an outlet is waste.
- **`--readings`** has `time,sensor,value`, with an empty `value` for a failed reading. Repeat the
  option for more files. A reading holds until the next, if that comes within `max_gap`.

## Records
Each line is a JSON object with a `type`, an `outlet`, a `start`, an `end` and `grams`. Spools and
waste come in the order that they started, and then the totals. What's unknown is `null`.

| `type` | Also has |
|-|-|
| `spool` | `spool`, `stages`, `sensors`, and `is_whole`, which is false if the flow log covers only part of its winding |
| `waste` | nothing more |
| `total` | `spool_grams` and `waste_grams`, for one outlet |

- Each of `stages` has when the `first` and `last` material `entered` and `left`, and the `min`,
  `average` and `max` of its `stay_seconds`. `traced_percent` is below 100 if some of the material
  entered before the flow log began.
- Each of `sensors` has an `average`, a `min` and a `max` of what's known, and its `gaps`, each from
  a `last_reading` to a `next_reading`. `coverage` is `complete`, `partial` or `unknown`, and
  `known_percent` says how much the average covers. At an inlet or an outlet, each gram counts
  equally. Inside a stage, each gram counts for as long as it stays.

## What's proved, and what's tested
Proved, for any flow through a stage:
- Each moment at an outlet belongs to exactly one spool or to waste. Each weighs what flowed in its
  time, to within a gram, and together they weigh exactly the whole grams that left.
- At each stage that it's traced through, all of a spool's material is either traced or counted as
  untraced.
- Traced material stays in a stage until the stage's capacity has flowed, however long a stoppage
  makes that, and never overtakes earlier material there. Both hold to within 2 µs.
- Looking up a sensor's value gives none at any moment of a gap beyond the allowed length, and gives
  the last reading in any shorter gap between two readings.

Only tested: reading the files, adding up the branches' flows, handing material from one stage to
the next, the stays, averages, extremes and lists of gaps that are worked out from the above, and
writing the records. The main test compares those figures, on random plants, with a separate model
in which material flows forward. That times are in order is checked as the program runs.

## Speed
A month of 48 winders, with 11,500 spools, 16 million readings and each rate changing every minute,
takes about 6 s and 450 MB on four cores. If every winder's rate changes at a different second of
that minute, it takes about 150 s.
