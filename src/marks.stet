// Follows the material that has a problem down the line, to the spools that it ends up on.
//
// This works in positions, and not in a trace's times. Those are rounded inward, so they could call
// a gram good that had a sliver of a problem.
part marks_rules

import parallel
import ./flows { Flows }
import ./intervals { Interval, are_joined, covers, joined, within }
import ./line { Line, Place, Sensor, Stage }
import ./meter { Meter, flowed_in_run, flowed_is_bounded, flowed_never_falls, passes_at }
import ./quality { Fault, Mark, is_marked }
import ./readings { Readings }
import ./sensor_limits
import ./stay_limits
import ./units { Mass, Tick }

// For each stage, the problems that arise there, at the positions where they leave it.
pub type Marks { by_stage: List<List<Mark>> }
  claim every marks in @by_stage {
    every mark in marks { are_joined(mark.positions) }
  }

pub fn Marks.new(line: Line, flows: Flows, readings: Readings) -> Marks {
  claim result.by_stage.size == line.stages.size
  claim every stage, marks in result.by_stage {
    stage < flows.meters.size and misses_nothing(marks, line, flows.meters[stage], readings, stage)
  }

  Marks {
    by_stage: parallel.filled_by(
      line.stages.size,
      stage => arising_in(line, flows.meters[stage], readings, stage),
    ),
  }
}

fn arising_in(line: Line, flow: Meter, readings: Readings, stage: Size) -> List<Mark> {
  claim every mark in result { are_joined(mark.positions) }
  claim misses_nothing(result, line, flow, readings, stage)

  var found = stay_limits.marks(line.stages[stage], flow)
  for index, sensor in line.sensors {
    invariant every done in 0..index { has_sensor(found, line, flow, readings, stage, done) }

    place = place_in(line, stage, sensor) else continue
    series = readings.by_sensor[index]
    found.append(sensor_limits.marks(sensor, series, place, flow, line.stages[stage].capacity))
  }

  found
}

// A feed's outlet is judged as the inlet of each branch, whose flow may be known before the feed's.
fn place_in(line: Line, stage: Size, sensor: Sensor) -> Place? {
  proved require stage < line.stages.size
  claim every place: Place { (result == place) == is_placed(line, stage, sensor, place) }

  if sensor.place == :outlet and line.stages[stage].feed == sensor.stage { return :inlet }
  if sensor.stage != stage { return none }
  if sensor.place == :outlet and not line.branches(stage).is_empty() { none } else { sensor.place }
}

// Returns the problems of the material that leaves a stage at these positions, wherever they arose.
// Each limit on the way has its marks, even if they have no positions.
pub fn Marks.leaving(self, line: Line, flows: Flows, stage: Size, wanted: Interval) -> List<Mark> {
  claim every name: Text {
    every problem: Fault {
      if @is_on_path(line, stage, name, problem) { has_mark(result, name, problem) }
    }
  }

  claim every name: Text {
    every problem: Fault {
      every position: Mass {
        if wanted.has(position) and @reach(line, flows, stage, name, problem, position) {
          is_marked(result, name, problem, position)
        }
      }
    }
  }

  own = @by_stage[stage].map(mark => Mark {
    name: mark.name,
    problem: mark.problem,
    positions: within(mark.positions, wanted),
  })

  feed = line.stages[stage].feed else return own

  branch = Branch {
    feed: flows.meters[feed],
    flow: flows.meters[stage],
    capacity: line.stages[stage].capacity,
  }

  sources = branch.sources(wanted)
  upstream = @leaving(line, flows, feed, sources)
  inherited = upstream.map(mark => branch.inherit(mark, wanted))
  prove every name: Text {
    every problem: Fault {
      every position: Mass {
        if wanted.has(position) and @reach(line, flows, stage, name, problem, position) {
          is_marked(own, name, problem, position) or is_marked(inherited, name, problem, position)
        }
      }
    }
  } by {
    prove if wanted.has(position) and is_marked(@by_stage[stage], name, problem, position) {
      is_marked(own, name, problem, position)
    }

    prove if wanted.has(position)
        and is_untraced(problem, branch.feed, branch.flow, branch.capacity, position)
        and has_mark(upstream, name, problem) {
      is_marked(inherited, name, problem, position)
    }

    prove every source: Mass {
      if wanted.has(position)
          and comes_from(branch.feed, branch.flow, branch.capacity, source, position)
          and is_marked(upstream, name, problem, source) {
        is_marked(inherited, name, problem, position)
      }
    }
  }

  own + inherited
}

// A stage's flow and capacity, and the flow of the stage that feeds it.
data Branch { feed: Frozen<Meter>, flow: Frozen<Meter>, capacity: Mass }

// Returns positions of the feed that include all those that these came from.
fn Branch.sources(self, leaving: Interval) -> Interval {
  claim every position: Mass {
    every source: Mass {
      if leaving.has(position) and comes_from(@feed, @flow, @capacity, source, position) {
        result.has(source)
      }
    }
  }

  first = alongside(@flow, max(leaving.low - @capacity, 0), @feed, :floor)
  last = alongside(@flow, max(leaving.high - @capacity, 0), @feed, :floor)
  prove every entered: Mass {
    every source: Mass {
      if leaving.has(Int(entered) + Int(@capacity))
          and pass_together(@feed, source, @flow, entered) {
        first <= source <= last
      }
    }
  } by {
    together_is_mutual(@feed, source, @flow, entered)
  }

  Interval { low: first, high: last + 1 }
}

// Returns where a mark of the feed's leaves the branch, as far as that's wanted.
fn Branch.inherit(self, mark: Mark, wanted: Interval) -> Mark {
  claim result.name == mark.name and result.problem == mark.problem
  claim every position: Mass {
    every source: Mass {
      if wanted.has(position)
          and covers(mark.positions, source)
          and comes_from(@feed, @flow, @capacity, source, position) {
        covers(result.positions, position)
      }
    }
  }

  claim every position: Mass {
    if wanted.has(position) and is_untraced(mark.problem, @feed, @flow, @capacity, position) {
      covers(result.positions, position)
    }
  }

  var positions = mark.positions.filter_map(fed => @take_in(fed, wanted))

  // What was in the branch by the time that the feed's flow was known can't be traced any further.
  untraced = wanted.cut_to(0, @flow.position_at(@feed.start) + @capacity)
  if not mark.problem.is_out and untraced is some(early) {
    // Unless they're joined, a mark gains an interval in every stage that it crosses.
    positions = joined(positions + [early])
  }

  Mark { name: mark.name, problem: mark.problem, positions }
}

fn Branch.take_in(self, fed: Interval, wanted: Interval) -> Interval? {
  claim every position: Mass {
    every source: Mass {
      if wanted.has(position)
          and fed.has(source)
          and comes_from(@feed, @flow, @capacity, source, position) {
        result is some(found) and found.has(position)
      }
    }
  }

  low = alongside(@feed, fed.low, @flow, :floor)
  high = alongside(@feed, fed.high, @flow, :ceiling)

  wanted.cut_to(low + @capacity, high + @capacity)
}

// Returns the position of `other` at the very moment, even within a tick, when `meter` passes
// `position`.
fn alongside(meter: Meter, position: Mass, other: Meter, rounding: Round) -> Mass {
  claim every ours: Mass {
    every theirs: Mass {
      if pass_together(meter, ours, other, theirs) {
        is_on_same_side(ours, position, theirs, result, rounding)
      }
    }
  }

  if position >= meter.total() {
    prove every time: Int {
      meter.flowed(time) <= meter.total() and other.flowed(time) <= other.total()
    } by {
      flowed_is_bounded(meter, time)
    }

    return other.total()
  }

  run = meter.run_carrying(position)
  time = run.time_at(position)
  before = other.position_at(time)
  in_tick = other.position_at(time + 1) - before
  part = share_of(in_tick, position - run.position_at(time), run.rate, rounding)
  proof flowed_in_run(meter, run, time)
  proof flowed_in_run(meter, run, time + 1)
  prove run.span.has(time)
  prove meter.flowed(time) == run.position_at(time) and meter.rate_at(time) == run.rate

  prove every ours: Mass {
    every theirs: Mass {
      every tick: Tick {
        if share_tick(meter, ours, other, theirs, tick) {
          is_on_same_side(ours, position, theirs, before + part, rounding)
        }
      }
    }
  } by {
    if share_tick(meter, ours, other, theirs, tick) {
      keeps_side(meter, ours, other, theirs, tick, position, time, part, rounding)
    }
  }

  before + part
}

fn share_of(amount: Mass, part: Mass, whole: Mass, rounding: Round) -> Mass {
  require whole > 0
  claim if rounding == :floor { result * whole <= amount * part < (result + 1) * whole }
  claim if rounding == :ceiling { (result - 1) * whole < amount * part <= result * whole }

  amount.mul_div(part, whole, rounding) else panic("a part is no more than the whole")
}
