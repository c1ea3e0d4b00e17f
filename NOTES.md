# Notes

## Open questions about the spec
None.

## Rules that must always hold
1. Every gram that leaves the line belongs to exactly one spool, or to waste.
2. Material never overtakes earlier material. It stays in a stage until the stage's capacity has
   flowed through, so a stoppage lengthens its stay in the stage that holds it.
3. Tracing a spool back loses none of it. What can't be traced is reported, and never guessed.
4. A sensor gap beyond the allowed length is unknown, and is never filled with the last reading.
5. A spool's averages and extremes come from just the times when its own material was at the sensor.
6. No row of a log is ever swallowed by a cell of another row, and no record rests on a row that has
   a zero byte in it. A readings file that's cut at any byte after its header line gives just the
   records that its whole rows give.
7. No weight rests on a silence in the flow log that's longer than allowed.
8. Every gram of a judged spool is exactly one of good, out and unknown. It's good only if it's known
   to have kept every limit on its path, and a spool passes only if all of it is good. An excursion
   that's known to be within its `grace` counts as keeping them.
9. Limits and graces change nothing in a record but `quality`, and a `grace` never turns a good gram
   into anything else.
10. A spool has a finding only if some of its own material had that problem, and no problem is
    missed. So an excursion that outlasts its `grace` is reported in full, on every spool that it
    touches. And an unforgiven reading beyond a limit, taken as a spool's traced material passes an
    inlet or an outlet, fails that spool, unless it has 0 g.

## Other rules
These are the ones that neither SPEC.md nor README.md gives.

**The line**
- A line may split any number of times, but branches never rejoin. At a split, each branch takes its
  share of all the material that's passing at that moment.
- A stage is always full, so it passes on as much as it takes in.

**Inputs**
- A CR with no LF after it is refused, even in a quoted cell. The exception is a readings file's last
  line, if that has no LF and comes after the header, since it's left out whatever it holds. So such
  a file may be cut between a row's CR and its LF, but one that's just a header and a CR is refused.
- A row of empty cells, such as `,,`, is skipped. It isn't a blank line, so if it comes last with no
  line break, it gets the warning. That warning is given even if the run is then refused.
- A rate is from 0 to 1,000,000 kg an hour, and is rounded to a milligram an hour. A capacity is a
  whole number of grams above 0. A reading is from -1e100 to 1e100. Anything else is refused, and so
  is a limit or a `grace` of `null`.
- A repeated rate or reading counts once. Two different ones for the same moment are refused, and so
  are a spool that's listed twice, and two spools that overlap on one outlet.
- Every outlet needs a row in the flow log, and its records begin at its own first row. Each late one
  gets one warning, however many stages it shares, and whether or not a spool is affected.
- A spool that was wound wholly outside the flow log gets a warning, and no record. So do readings
  of a sensor that the line doesn't have. A sensor with no readings gets a warning, and is unknown.
- A failed reading is the same as none, so it only makes a gap if the good ones are too far apart.
  All the time before a sensor's first reading, and after its last, is a gap.

**Records**
- A spool that was wound while nothing flowed has a record of 0 g, with everything unknown. Waste of
  0 g has no record.
- A part of a gram carries over to the outlet's next spool or waste.
- Material that entered a stage before the flow log began counts as unknown for the sensors at that
  stage's inlet and inside it, and for all that are upstream. It's never out for a sensor inside,
  even if that reads beyond a limit before it has left.
- Tracing works in whole microseconds, and rounds a spool's times inward. Material that entered a
  stage in less than one gets the whole microsecond, so two spools can share it, and upstream of
  there their times can overlap.
- Times are written in UTC to the millisecond, or in `--text` to the second. An average is rounded
  to seven digits, but never past the extremes.

**Findings**
- An excursion is timed to the microsecond, even outside the flow log's period. Any reading within
  the limits ends it, even the last before a gap.
- A stay's limit is rounded to the nearest millisecond, as the stay is, and a half rounds up. A stay
  that breaks a limit at just one instant, with no material on either side that does, gives no
  finding.
- The last reading before a gap has to touch some of a spool's material. So a spool that only begins
  to enter a stage as it's taken inside has it in its extremes, but is just `unknown`. At an inlet or
  an outlet, it counts against what's just starting to pass. So it counts if the flow starts at that
  very moment, and not if it stops then. The same goes for each branch that the material comes to
  later.
- Findings don't rest on the traced times, so a spool can have a finding of 1 g for less than a
  microsecond that its other figures leave out.
