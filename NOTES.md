# Notes

## Open questions about the spec
None.

## Rules that must always hold
1. Every gram that leaves the line belongs to exactly one spool, or to waste.
2. Material never overtakes earlier material.
3. Material stays in a stage until the stage's capacity has flowed through, so a stoppage lengthens
   its stay in the stage that holds it.
4. Tracing a spool back loses none of it. What can't be traced is reported, and never guessed.
5. A sensor gap beyond the allowed length is unknown, and is never filled with the last reading.
6. A spool's averages and extremes come from just the times when its own material was at the sensor.
7. No row of a log is ever swallowed by a cell of another row.
8. A readings file that's cut at any byte after its header line gives just the records that its
   whole rows give.
9. No weight rests on a silence in the flow log that's longer than allowed.
10. Every gram of a judged spool is exactly one of good, out and unknown.
11. A gram is good only if it's known to have kept every limit on its path, and a spool passes only
    if all of it is good. An excursion that's known to be within its `grace` counts as keeping them.
12. Limits never change a weight, a time, or any other figure in a record.
13. An excursion that lasts longer than its sensor's `grace` is reported in full, on every spool that
    it touches.
14. A `grace` changes nothing in a record but `quality`, and never turns a good gram into anything
    else.
15. No record rests on a row that has a zero byte in it.
16. A spool has a finding only if some of its own material had that problem, and no problem is
    missed.
17. An unforgiven reading beyond a limit, taken as a spool's traced material passes an inlet or an
    outlet, fails that spool, unless it has 0 g.

## Other rules
- Branches never rejoin. A stage has one feed, and a line may split any number of times.
- A stage is always full, so it passes on as much as it takes in.
- If two readings are further apart than allowed, all the time between them is unknown, and not just
  the part beyond the allowed length.
- An option that's given twice is refused with exit code 2, apart from `--readings`.
- A CR with no LF after it is refused. In a quoted cell, it counts as a line break. But a readings
  file may end in one, since it may have been cut between a CR and its LF.
- A row of empty cells, such as `,,`, is skipped. It isn't a blank line, so if it comes last with no
  line break, it gets the warning. That warning is given even if the run is then refused.
- A rate is from 0 to 1,000,000 kg an hour, and is rounded to a milligram an hour. A capacity is a
  whole number of grams above 0. A reading is from -1e100 to 1e100. Anything else is refused.
- The flow log is a log of changes. Nothing is assumed before an outlet's first row, or after the
  log's last.
- Every outlet needs a row in the flow log. Each late one gets one warning, however many stages it
  shares, and whether or not a spool is affected.
- A repeated rate or reading counts once. Two different ones for the same moment are refused, and so
  are a spool that's listed twice, and two spools that overlap on one outlet.
- A spool that was wound wholly outside the flow log gets a warning, and no record. So do readings
  of a sensor that the line doesn't have. A sensor with no readings gets a warning, and is unknown.
- A spool that was wound while nothing flowed has a record of 0 g, with everything unknown. Waste of
  0 g has no record.
- A part of a gram carries over to the outlet's next spool or waste.
- At a branch, each outlet takes its share of all the material that's passing at that moment.
- Material that entered a stage before the flow log began counts as unknown for the sensors at that
  stage's inlet and inside it, and for all that are upstream. It's never out for a sensor inside,
  even if that reads beyond a limit before it has left.
- A failed reading is the same as none, so it only makes a gap if the good ones are too far apart.
  All the time before a sensor's first reading, and after its last, is a gap.
- The last reading before a gap counts toward the extremes of a spool that was there as it was
  taken, or less than half a millisecond later, but not toward any average.
- Tracing works in whole microseconds, and rounds a spool's times inward. Material that entered a
  stage in less than one gets the whole microsecond, so two spools can share it, and upstream of
  there their times can overlap.
- Times are written in UTC to the millisecond, or in `--text` to the second. An average is rounded
  to seven digits, but never past the extremes. A percentage is 100 only if nothing is missing.
- A limit or a `grace` of `null` is refused, and isn't the same as none. A lower limit may equal its
  upper one.
- An excursion is timed to the microsecond, even outside the flow log's period. Any reading within
  the limits ends it, even the last before a gap. A `grace` never forgives a gap.
- A stay and its limit are both rounded to the nearest millisecond, and a half rounds up.
- A problem has to touch some of a spool's material. So a spool that only begins to enter a stage as
  the last reading before a gap is taken inside it has that in its extremes, but is just `unknown`.
- At an inlet or an outlet, such a reading counts against what's just starting to pass. So it counts
  if the flow starts at that very moment, and not if it stops then. The same goes for each branch
  that the material comes to later.
- Findings don't rest on the traced times, so a spool can have a finding of 1 g for less than a
  microsecond that its other figures leave out. A stay that breaks a limit at just one instant, with
  no material on either side that does, gives none.
