# Notes

## Open questions about the spec
Each has the answer that the program gives today.

- **Do branches ever join again?** The spec doesn't say how two streams would mix, so a stage has one
  feed. A line may split any number of times.
- **Is a stage always full?** It's taken to be, so it passes on as much as it takes in. A dryer that
  is run at a changing level, or a line that is drained and refilled, would need a log of levels.
- **Is the flow log a sensor, with gaps of its own?** It's taken as a log of changes to the metering
  pumps, so a rate holds until the outlet's next row, however long that is. Nothing is assumed
  before an outlet's first row, or after the log's last.
- **Is the start of a long gap known?** No. If two readings are further apart than allowed, all the
  time between them is unknown, and not just the part beyond the allowed length.

## Rules that must always hold
1. Every gram that leaves the line belongs to exactly one spool, or to waste.
2. Material never overtakes earlier material.
3. Material stays in a stage until the stage's capacity has flowed through, so a stoppage lengthens
   its stay in the stage that holds it.
4. Tracing a spool back loses none of it. What can't be traced is reported, and never guessed.
5. A sensor gap beyond the allowed length is unknown, and is never filled with the last reading.
6. A spool's averages and extremes come from just the times when its own material was at the sensor.
