// The terms that the claims about marks use.
part of marks

// A stage's marks have every bit with a problem at the stage itself, or at one of its sensors.
pub spec fn misses_nothing(
  marks: [Mark],
  line: Line,
  flow: Meter,
  readings: Readings,
  stage: Int,
) -> Bool {
  0 <= stage < line.stages.size
    and has_stays(marks, line.stages[stage], flow)
    and every index in 0..line.sensors.size {
      has_sensor(marks, line, flow, readings, stage, index)
    }
}

spec fn has_stays(marks: [Mark], stage: Stage, flow: Meter) -> Bool {
  every problem: Fault {
    every position: Mass {
      if stay_limits.has_problem(problem, stage, flow, position) {
        is_marked(marks, stage.name, problem, position)
      }
    }
  }
}

spec fn has_sensor(
  marks: [Mark],
  line: Line,
  flow: Meter,
  readings: Readings,
  stage: Int,
  index: Int,
) -> Bool {
  sensor = line.sensors.get(index) else return false
  capacity = line.stages.get(stage)?.capacity else return false
  every place: Place {
    every problem: Fault {
      every position: Mass {
        if is_placed(line, stage, sensor, place) {
          readings.by_sensor.get(index) is some(series)
            and if sensor_limits.has_problem(
              problem, sensor, series, place, flow, capacity, position,
            ) {
              is_marked(marks, sensor.name, problem, position)
            }
        }
      }
    }
  }
}

spec fn is_placed(line: Line, stage: Int, sensor: Sensor, place: Place) -> Bool {
  is_own = sensor.stage == stage and sensor.place == place
  match place {
    :inlet => is_own or sensor.place == :outlet and line.is_fed_by(stage, sensor.stage)
    :inside => is_own
    :outlet => is_own and line.fed_by(stage).size == 0
  }
}

// The bit that leaves a stage at `position` is marked there, or some of it came from a bit that a
// mark reaches in the feed. If it can't be traced into the feed, it's unknown for all the limits
// upstream.
pub spec fn Marks.reach(
  self,
  line: Line,
  flows: Flows,
  stage: Size,
  name: Text,
  problem: Fault,
  position: Mass,
) -> Bool {
  decreases stage

  if stage >= @by_stage.size or stage >= line.stages.size { return false }
  if is_marked(@by_stage[stage], name, problem, position) { return true }
  feed = line.stages[stage].feed else return false
  if stage >= flows.meters.size { return false }

  capacity = Int(line.stages[stage].capacity)
  is_untraced(problem, flows.meters[feed], flows.meters[stage], capacity, position)
      and @is_on_path(line, feed, name, problem)
    or any source: Mass {
      comes_from(flows.meters[feed], flows.meters[stage], capacity, source, position)
        and @reach(line, flows, feed, name, problem, source)
    }
}

// Some of the bit that leaves the feed at `source` leaves the branch at `position`.
spec fn comes_from(feed: Meter, flow: Meter, capacity: Int, source: Int, position: Int) -> Bool {
  opaque

  any entered: Mass {
    Int(entered) + capacity == position and pass_together(feed, source, flow, entered)
  }
}

spec fn is_untraced(
  problem: Fault,
  feed: Meter,
  flow: Meter,
  capacity: Int,
  position: Int,
) -> Bool {
  problem is :unknown | :unknown_stay and 0 <= position < flow.flowed(feed.start) + capacity
}

pub spec fn Marks.is_on_path(self, line: Line, stage: Size, name: Text, problem: Fault) -> Bool {
  decreases stage

  stage < @by_stage.size
    and stage < line.stages.size
    and (has_mark(@by_stage[stage], name, problem)
      or line.stages[stage].feed is some(feed) and @is_on_path(line, feed, name, problem))
}

spec fn has_mark(marks: [Mark], name: Text, problem: Fault) -> Bool {
  any mark in marks { mark.name == name and mark.problem == problem }
}

// A bit of each stream is passing at the same moment.
spec fn pass_together(meter: Meter, ours: Int, other: Meter, theirs: Int) -> Bool {
  opaque

  any tick: Tick { share_tick(meter, ours, other, theirs, tick) }
}

// The bits of a tick pass evenly, and each of these two starts before the other ends.
spec fn share_tick(meter: Meter, ours: Int, other: Meter, theirs: Int, tick: Int) -> Bool {
  our_turn = ours - meter.flowed(tick)
  their_turn = theirs - other.flowed(tick)
  meter.passes(ours, tick)
    and other.passes(theirs, tick)
    and our_turn * other.rate_at(tick) < (their_turn + 1) * meter.rate_at(tick)
    and their_turn * meter.rate_at(tick) < (our_turn + 1) * other.rate_at(tick)
}

spec fn is_on_same_side(
  ours: Int,
  our_mark: Int,
  theirs: Int,
  their_mark: Int,
  rounding: Round,
) -> Bool {
  match rounding {
    :floor => if ours >= our_mark { theirs >= their_mark } else { theirs <= their_mark }
    :ceiling => if ours < our_mark { theirs < their_mark }
    else => true
  }
}

proof fn keeps_side(
  meter: Meter,
  ours: Int,
  other: Meter,
  theirs: Int,
  tick: Int,
  position: Int,
  time: Int,
  part: Int,
  rounding: Round,
) {
  require share_tick(meter, ours, other, theirs, tick) and meter.passes(position, time)

  spec exact = other.rate_at(time) * (position - meter.flowed(time))

  require if rounding == :floor {
    part * meter.rate_at(time) <= exact < (part + 1) * meter.rate_at(time)
  }

  require if rounding == :ceiling {
    (part - 1) * meter.rate_at(time) < exact <= part * meter.rate_at(time)
  }

  claim is_on_same_side(ours, position, theirs, other.flowed(time) + part, rounding)

  flowed_never_falls(other, time, time + 1)
  if tick != time {
    flowed_never_falls(meter, min(tick, time) + 1, max(tick, time))
    flowed_never_falls(other, min(tick, time) + 1, max(tick, time))
    prove if rounding is :floor | :ceiling { 0 <= part <= other.rate_at(time) }
  }
}

proof fn together_is_mutual(meter: Meter, ours: Int, other: Meter, theirs: Int) {
  claim if pass_together(meter, ours, other, theirs) {
    pass_together(other, theirs, meter, ours) and theirs >= 0
  }
}
