// Follows the material that has a problem down the line, to the spools that it ends up on.
//
// This works in positions, and not in a trace's times. Those are rounded inward, so they could call
// a gram good that had a sliver of a problem.
import parallel
import ./flows { Flows }
import ./intervals { Interval, are_joined, within }
import ./line { Line, Place, Sensor }
import ./meter { Meter }
import ./quality { Mark }
import ./readings { Readings }
import ./sensor_limits
import ./stay_limits
import ./units { Mass }

// For each stage, the problems that arise there, at the positions where they leave it.
pub type Marks { by_stage: List<List<Mark>> }
  claim every marks in @by_stage {
    every mark in marks { are_joined(mark.positions) }
  }

pub fn Marks.new(line: Line, flows: Flows, readings: Readings) -> Marks {
  Marks {
    by_stage: parallel.filled_by(
      line.stages.size,
      stage => arising_in(line, flows.meters[stage], readings, stage),
    ),
  }
}

fn arising_in(line: Line, flow: Meter, readings: Readings, stage: Size) -> List<Mark> {
  claim every mark in result { are_joined(mark.positions) }

  var found = stay_limits.marks(line.stages[stage], flow)
  for index, sensor in line.sensors {
    place = place_in(line, stage, sensor) else continue
    series = readings.by_sensor[index]
    found.append(sensor_limits.marks(sensor, series, place, flow, line.stages[stage].capacity))
  }

  found
}

// A feed's outlet is judged as the inlet of each branch, whose flow may be known before the feed's.
fn place_in(line: Line, stage: Size, sensor: Sensor) -> Place? {
  if sensor.place == :outlet and line.stages[stage].feed == sensor.stage { return :inlet }
  if sensor.stage != stage { return none }
  if sensor.place == :outlet and not line.branches(stage).is_empty() { none } else { sensor.place }
}

// Returns the problems of the material that leaves a stage at these positions, wherever they arose.
// Each limit on the way has its marks, even if they have no positions.
pub fn Marks.leaving(self, line: Line, flows: Flows, stage: Size, wanted: Interval) -> List<Mark> {
  own = @by_stage[stage].map(mark => Mark {
    name: mark.name,
    problem: mark.problem,
    positions: within(mark.positions, wanted),
  })

  feed = line.stages[stage].feed else return own

  branch = Branch {
    feed: flows.meters[feed],
    flow: flows.meters[stage],
    capacity: line.stages[stage].capacity,
  }

  own
    + @leaving(line, flows, feed, branch.sources(wanted)).map(mark => branch.inherit(mark, wanted))
}

// A stage's flow and capacity, and the flow of the stage that feeds it.
data Branch { feed: Frozen<Meter>, flow: Frozen<Meter>, capacity: Mass }

// Returns positions of the feed that include all those that these came from.
fn Branch.sources(self, leaving: Interval) -> Interval {
  Interval {
    low: alongside(@flow, max(leaving.low - @capacity, 0), @feed, :floor),
    high: alongside(@flow, max(leaving.high - @capacity, 0), @feed, :floor) + 1,
  }
}

// Returns where a mark of the feed's leaves the branch, as far as that's wanted.
fn Branch.inherit(self, mark: Mark, wanted: Interval) -> Mark {
  var positions = mark.positions.filter_map(
    fed => wanted.cut_to(
      alongside(@feed, fed.low, @flow, :floor) + @capacity,
      alongside(@feed, fed.high, @flow, :ceiling) + @capacity,
    )
  )

  // What was in the branch by the time that the feed's flow was known can't be traced any further.
  untraced = wanted.cut_to(0, @flow.position_at(@feed.start) + @capacity)
  if not mark.problem.is_out and untraced is some(early) { positions.push(early) }
  Mark { name: mark.name, problem: mark.problem, positions }
}

// Returns the position of `other` at the very moment, even within a tick, when `meter` passes
// `position`.
fn alongside(meter: Meter, position: Mass, other: Meter, rounding: Round) -> Mass {
  if position >= meter.total() { return other.total() }

  run = meter.run_carrying(position)
  time = run.time_at(position)
  before = other.position_at(time)
  in_tick = other.position_at(time + 1) - before
  before
    + (in_tick.mul_div(position - run.position_at(time), run.rate, rounding)
      else panic("that's a part of it"))
}
