// The terms that the claims about marks use.
part of marked_line

// A stage's marks have every spot with a problem at the stage itself, or at one of its sensors.
pub spec fn misses_nothing(
  marks: [Mark],
  line: Line,
  flow: Meter,
  readings: Readings,
  stage: Int,
) -> Bool {
  0 <= stage < line.stages.size
    and has_stays(marks, line.stages[stage], flow)
    and every index in 0..line.sensors.size {
      has_sensor(marks, line, flow, readings, stage, index)
    }
}

// Whatever a stage's marks have did have that problem, at the stage or the sensor that they name.
pub spec fn invents_nothing(
  marks: [Mark],
  line: Line,
  flow: Meter,
  readings: Readings,
  stage: Int,
) -> Bool {
  every mark in marks {
    every spot: Spot {
      if spot.is_in_any(mark.pieces) {
        arises(mark.name, mark.problem, spot, line, flow, readings, stage)
      }
    }
  }
}

spec fn arises(
  name: Text,
  problem: Problem,
  spot: Spot,
  line: Line,
  flow: Meter,
  readings: Readings,
  stage: Int,
) -> Bool {
  own = line.stages.get(stage) else return false
  own.name == name and stay_limits.has_problem(problem, own, flow, spot)
    or any index, sensor in line.sensors {
      any place: Place {
        sensor.name == name
          and is_placed(line, stage, sensor, place)
          and readings.by_sensor.get(index) is some(series)
          and Watch { sensor, series, place, flow, capacity: own.capacity }.has_problem(
            problem, spot,
          )
      }
    }
}

spec fn has_stays(marks: [Mark], stage: Stage, flow: Meter) -> Bool {
  every problem: Problem {
    every spot: Spot {
      if stay_limits.has_problem(problem, stage, flow, spot) {
        is_marked(marks, stage.name, problem, spot)
      }
    }
  }
}

spec fn has_sensor(
  marks: [Mark],
  line: Line,
  flow: Meter,
  readings: Readings,
  stage: Int,
  index: Int,
) -> Bool {
  sensor = line.sensors.get(index) else return false
  capacity = line.stages.get(stage)?.capacity else return false
  every place: Place {
    every problem: Problem {
      every spot: Spot {
        if is_placed(line, stage, sensor, place) {
          readings.by_sensor.get(index) is some(series)
            and if (Watch { sensor, series, place, flow, capacity }).has_problem(problem, spot) {
              is_marked(marks, sensor.name, problem, spot)
            }
        }
      }
    }
  }
}

spec fn is_placed(line: Line, stage: Int, sensor: Sensor, place: Place) -> Bool {
  is_own = sensor.stage == stage and sensor.place == place
  match place {
    :inlet => is_own or sensor.place == :outlet and line.is_fed_by(stage, sensor.stage)
    :inside => is_own
    :outlet => is_own and line.fed_by(stage).size == 0
  }
}

// The spot is marked where it leaves a stage, or it came from one that a mark reaches in the feed.
// If it can't be traced into the feed, it's unknown for all the limits upstream.
pub spec fn MarkedLine.reach(
  self,
  line: Line,
  flows: Flows,
  stage: Size,
  name: Text,
  problem: Problem,
  spot: Spot,
) -> Bool {
  decreases stage

  if stage >= @by_stage.size or stage >= line.stages.size { return false }
  if is_marked(@by_stage[stage], name, problem, spot) { return true }
  feed = line.stages[stage].feed else return false
  if stage >= flows.meters.size { return false }

  capacity = Int(line.stages[stage].capacity)
  is_untraced(problem, flows.meters[feed], flows.meters[stage], capacity, spot.bit)
      and @is_on_path(line, feed, name, problem)
    or source_of(flows.meters[feed], flows.meters[stage], capacity, spot) is some(source)
      and @reach(line, flows, feed, name, problem, source)
}

// Where what leaves a branch at `spot` left its feed. The claims say all that matters about it.
spec fn source_of(feed: Meter, flow: Meter, capacity: Int, spot: Spot) -> Spot? {
  opaque

  claim if result is some(source) { comes_from(feed, flow, capacity, source, spot) }
  claim if runs_for(feed, flow)
      and capacity >= 0
      and flow.flowed(feed.start) <= spot.bit - capacity < flow.total() {
    result is not none
  }

  if capacity < 0 or not (0 <= spot.bit - capacity < flow.total()) { return none }
  entered = Spot { ..spot, bit: spot.bit - capacity }
  tick = flow.tick_of(entered.bit)
  proof meter.in_order(flow, feed.start, tick + 1)
  if feed.rate_at(tick) <= 0 { return none }

  turn = entered.top() - flow.flowed(tick) * spot.below
  above = turn * feed.rate_at(tick)
  below = spot.below * flow.rate_at(tick)
  prove 0 <= turn < below
  prove 0 <= above / below < feed.rate_at(tick)
  proof flowed_is_bounded(feed, tick + 1)
  proof flowed_never_falls(feed, tick, tick + 1)
  source = Spot { bit: feed.flowed(tick) + above / below, above: above % below, below }
  prove source.top() - feed.flowed(tick) * below == above
  prove share_tick(feed, source, flow, entered, tick)
  source
}

spec fn is_untraced(
  problem: Problem,
  feed: Meter,
  flow: Meter,
  capacity: Int,
  position: Int,
) -> Bool {
  problem is :unknown | :unknown_stay and 0 <= position < flow.flowed(feed.start) + capacity
}

pub spec fn MarkedLine.is_on_path(
  self,
  line: Line,
  stage: Size,
  name: Text,
  problem: Problem,
) -> Bool {
  decreases stage

  stage < @by_stage.size
    and stage < line.stages.size
    and (has_mark(@by_stage[stage], name, problem)
      or line.stages[stage].feed is some(feed) and @is_on_path(line, feed, name, problem))
}

spec fn has_mark(marks: [Mark], name: Text, problem: Problem) -> Bool {
  any mark in marks { mark.name == name and mark.problem == problem }
}

// What leaves the feed at `source` leaves the branch at `spot`.
spec fn comes_from(feed: Meter, flow: Meter, capacity: Int, source: Spot, spot: Spot) -> Bool {
  0 <= capacity <= spot.bit
    and pass_together(feed, source, flow, Spot { ..spot, bit: spot.bit - capacity })
}

// A spot of each stream is passing at the very same moment.
spec fn pass_together(meter: Meter, ours: Spot, other: Meter, theirs: Spot) -> Bool {
  opaque

  any tick: Tick { share_tick(meter, ours, other, theirs, tick) }
}

// A tick's material passes evenly, and the same share of each stream's passes before these two.
spec fn share_tick(meter: Meter, ours: Spot, other: Meter, theirs: Spot, tick: Int) -> Bool {
  our_turn = ours.top() - meter.flowed(tick) * ours.below
  their_turn = theirs.top() - other.flowed(tick) * theirs.below
  meter.passes(ours.bit, tick)
    and other.passes(theirs.bit, tick)
    and our_turn * theirs.below * other.rate_at(tick)
      == their_turn * ours.below * meter.rate_at(tick)
}

// Our spot is before our point just if theirs is before their point. If their stream has stopped
// there, what's at their point only comes later.
spec fn is_on_same_side(
  ours: Spot,
  our_point: Point,
  theirs: Spot,
  their_point: Point,
  is_flowing: Bool,
) -> Bool {
  ours.is_before(our_point) == theirs.is_before(their_point)
    and ours.is_at(our_point) == (is_flowing and theirs.is_at(their_point))
}

proof fn share_is_in_tick(into_tick: Point, share: Point, times: Int, per: Int) {
  require 0 <= into_tick.bit < per
    and times >= 0
    and share.is_ratio(into_tick.top() * times, into_tick.below() * per)
  claim if times > 0 { 0 <= share.bit < times } else { share.bit == 0 and share.into is none }

  if times > 0 {
    same_sign(
      share.top() - times * share.below(),
      into_tick.below() * per,
      into_tick.top() - into_tick.below() * per,
      times * share.below(),
    )
  }
}

proof fn keeps_side(
  ours: Spot,
  theirs: Spot,
  into_tick: Point,
  share: Point,
  point: Point,
  found: Point,
  our_start: Int,
  their_start: Int,
  our_rate: Int,
  their_rate: Int,
) {
  require our_rate > 0 and their_rate > 0
  require point.bit == into_tick.bit + our_start
    and point.above() == into_tick.above()
    and point.below() == into_tick.below()
  require found.bit == share.bit + their_start
    and found.above() == share.above()
    and found.below() == share.below()
  require share.is_ratio(into_tick.top() * their_rate, into_tick.below() * our_rate)

  spec our_turn = ours.top() - our_start * ours.below
  spec their_turn = theirs.top() - their_start * theirs.below

  require our_turn * theirs.below * their_rate == their_turn * ours.below * our_rate

  claim is_on_same_side(ours, point, theirs, found, true)

  spec below = into_tick.below() * our_rate
  compare(ours, point, into_tick.top() + our_start * into_tick.below(), into_tick.below())
  compare(theirs, found, into_tick.top() * their_rate + their_start * below, below)
  same_sign(
    our_turn * into_tick.below() - into_tick.top() * ours.below,
    theirs.below * their_rate,
    their_turn * below - into_tick.top() * their_rate * theirs.below,
    ours.below,
  )
}

proof fn together_is_mutual(meter: Meter, ours: Spot, other: Meter, theirs: Spot) {
  claim if pass_together(meter, ours, other, theirs) {
    pass_together(other, theirs, meter, ours) and theirs.bit >= 0
  }
}

proof fn source_has_left(feed: Meter, flow: Meter, capacity: Int, source: Spot, spot: Spot) {
  claim if comes_from(feed, flow, capacity, source, spot) {
    source.bit < feed.total() and spot.bit >= flow.flowed(feed.start) + capacity
  }

  prove every tick: Tick {
    if feed.passes(source.bit, tick) {
      source.bit < feed.total() and flow.flowed(feed.start) <= flow.flowed(tick)
    }
  } by {
    flowed_is_bounded(feed, tick + 1)
  }
}

proof fn keeps_its_place(
  feed: Meter,
  flow: Meter,
  capacity: Int,
  source: Spot,
  spot: Spot,
  point: Point,
  moved: Point,
) {
  require is_same_flow(feed, flow)
  require moved.bit == point.bit + capacity
    and moved.above() == point.above()
    and moved.below() == point.below()
  claim if comes_from(feed, flow, capacity, source, spot) {
    is_on_same_side(source, point, spot, moved, true)
  }

  if comes_from(feed, flow, capacity, source, spot) {
    spec entered = Spot { ..spot, bit: spot.bit - capacity }
    spec lag = source.top() * spot.below - entered.top() * source.below
    prove every tick: Tick {
      if share_tick(feed, source, flow, entered, tick) { lag == 0 }
    } by {
      if share_tick(feed, source, flow, entered, tick) { same_sign(lag, feed.rate_at(tick), 0, 1) }
    }

    prove lag == 0
    compare(source, point, point.top(), point.below())
    compare(spot, moved, point.top() + capacity * point.below(), point.below())
    same_sign(
      source.top() * point.below() - point.top() * source.below,
      spot.below,
      entered.top() * point.below() - point.top() * spot.below,
      source.below,
    )
  }
}
