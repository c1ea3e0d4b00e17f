// Follows the material that has a problem down the line, to the spools that it ends up on.
//
// This works in exact positions, and not in a trace's times. Rounding inward could call a gram good
// that had a sliver of a problem, and rounding outward could fail the spool next to it.
part marked_line_rules

import parallel
import ./feeds { feed_keeps_up, has_one_flow, is_same_flow, runs_for }
import ./flows { Flows, is_balanced }
import ./intervals { Interval }
import ./line { Line, Place, Sensor, Stage }
import ./marks { Mark, Problem, is_marked }
import ./meter { Bookmark, Meter, flowed_in_run, flowed_is_bounded, flowed_never_falls }
import ./pieces { Piece, Point, Spot, are_in_order, compare, same_sign, within }
import ./readings { Readings }
import ./sensor_limits { Watch }
import ./stay_limits
import ./units { Mass, Tick }

// For each stage, the problems that arise there, at the positions where they leave it.
pub type MarkedLine { by_stage: List<List<Mark>> }
  claim every marks in @by_stage {
    every mark in marks { are_in_order(mark.pieces) }
  }

pub fn MarkedLine.new(line: Line, flows: Flows, readings: Readings) -> MarkedLine {
  claim result.by_stage.size == line.stages.size
  claim every stage, marks in result.by_stage {
    stage < flows.meters.size
      and misses_nothing(marks, line, flows.meters[stage], readings, stage)
      and invents_nothing(marks, line, flows.meters[stage], readings, stage)
  }

  MarkedLine {
    by_stage: parallel.filled_by(
      line.stages.size,
      stage => arising_in(line, flows.meters[stage], readings, stage),
    ),
  }
}

fn arising_in(line: Line, flow: Meter, readings: Readings, stage: Size) -> List<Mark> {
  claim every mark in result { are_in_order(mark.pieces) }
  claim misses_nothing(result, line, flow, readings, stage)
  claim invents_nothing(result, line, flow, readings, stage)

  var found = stay_limits.marks(line.stages[stage], flow)
  for index, sensor in line.sensors {
    invariant every done in 0..index { has_sensor(found, line, flow, readings, stage, done) }

    place = place_in(line, stage, sensor) else continue
    series = readings.by_sensor[index]
    watch = Watch { sensor, series, place, flow, capacity: line.stages[stage].capacity }
    found.append(watch.marks())
  }

  found
}

// A feed's outlet is judged as the inlet of each branch, whose flow may be known before the feed's.
fn place_in(line: Line, stage: Size, sensor: Sensor) -> Place? {
  proved require stage < line.stages.size
  claim every place: Place { (result == place) == is_placed(line, stage, sensor, place) }

  if sensor.place == :outlet and line.stages[stage].feed == sensor.stage { return :inlet }
  if sensor.stage != stage { return none }
  if sensor.place == :outlet and not line.branches(stage).is_empty() { none } else { sensor.place }
}

// Returns the problems of the material that leaves a stage at these positions, wherever they arose.
// Each limit on the way has its marks, even if they have no pieces.
pub fn MarkedLine.leaving(
  self,
  line: Line,
  flows: Flows,
  stage: Size,
  wanted: Interval,
) -> List<Mark> {
  proved require is_balanced(line, flows.meters)
  claim every name: Text {
    every problem: Problem {
      has_mark(result, name, problem) == @is_on_path(line, stage, name, problem)
    }
  }

  // No problem is missed.
  claim every name: Text {
    every problem: Problem {
      every spot: Spot {
        if wanted.has(spot.bit) and @reach(line, flows, stage, name, problem, spot) {
          is_marked(result, name, problem, spot)
        }
      }
    }
  }

  // Nothing else is marked, however little of it.
  claim every mark in result {
    every spot: Spot {
      if spot.is_in_any(mark.pieces) { wanted.has(spot.bit) }
    }
  }

  claim every name: Text {
    every problem: Problem {
      every spot: Spot {
        if is_marked(result, name, problem, spot) and spot.bit < flows.meters[stage].total() {
          @reach(line, flows, stage, name, problem, spot)
        }
      }
    }
  }

  own = @by_stage[stage].map(mark => Mark {
    name: mark.name,
    problem: mark.problem,
    pieces: within(mark.pieces, wanted),
  })

  feed = line.stages[stage].feed else return own

  proof feed_keeps_up(line, flows.meters, stage, feed)
  branch = Branch {
    feed: flows.meters[feed],
    flow: flows.meters[stage],
    capacity: line.stages[stage].capacity,
  }

  sources = branch.sources(wanted)
  upstream = @leaving(line, flows, feed, sources)
  inherited = upstream.map(mark => branch.inherit(mark, wanted))
  prove every name: Text {
    every problem: Problem {
      every spot: Spot {
        (if wanted.has(spot.bit) and @reach(line, flows, stage, name, problem, spot) {
          is_marked(own, name, problem, spot) or is_marked(inherited, name, problem, spot)
        })
          and if is_marked(inherited, name, problem, spot) and spot.bit < branch.flow.total() {
            wanted.has(spot.bit) and @reach(line, flows, stage, name, problem, spot)
          }
      }
    }
  } by {
    prove is_marked(own, name, problem, spot)
      == (wanted.has(spot.bit) and is_marked(@by_stage[stage], name, problem, spot))
    prove if spot.bit < branch.flow.flowed(branch.feed.start) + branch.capacity {
      is_marked(inherited, name, problem, spot)
        == (wanted.has(spot.bit)
          and is_untraced(problem, branch.feed, branch.flow, branch.capacity, spot.bit)
          and has_mark(upstream, name, problem))
    }

    if source_of(branch.feed, branch.flow, branch.capacity, spot) is some(source) {
      source_has_left(branch.feed, branch.flow, branch.capacity, source, spot)
      prove is_marked(inherited, name, problem, spot)
        == (wanted.has(spot.bit) and is_marked(upstream, name, problem, source))
    }
  }

  own + inherited
}

// A stage's flow and capacity, and the flow of the stage that feeds it.
type Branch { feed: Frozen<Meter>, flow: Frozen<Meter>, capacity: Mass }
  claim runs_for(@feed, @flow)

// One for each of the meters that `alongside` compares.
data BookmarkPair { ours: Bookmark = Bookmark {}, theirs: Bookmark = Bookmark {} }

// Returns positions of the feed that include all those that these came from.
fn Branch.sources(self, leaving: Interval) -> Interval {
  claim every spot: Spot {
    every source: Spot {
      if leaving.has(spot.bit) and comes_from(@feed, @flow, @capacity, source, spot) {
        result.has(source.bit)
      }
    }
  }

  var near = BookmarkPair {}
  (first, _) = alongside(@flow, Point { bit: max(leaving.low - @capacity, 0) }, @feed, edit near)
  (last, _) = alongside(@flow, Point { bit: max(leaving.high - @capacity, 0) }, @feed, edit near)
  prove every entered: Spot {
    every source: Spot {
      if leaving.has(Int(entered.bit) + Int(@capacity))
          and pass_together(@feed, source, @flow, entered) {
        first.bit <= source.bit <= last.bit
      }
    }
  } by {
    together_is_mutual(@feed, source, @flow, entered)
  }

  Interval { low: first.bit, high: last.bit + 1 }
}

// Returns where a mark of the feed's leaves the branch, as far as that's wanted.
fn Branch.inherit(self, mark: Mark, wanted: Interval) -> Mark {
  claim result.name == mark.name and result.problem == mark.problem
  claim every spot: Spot {
    if spot.is_in_any(result.pieces) { wanted.has(spot.bit) }
  }

  claim every spot: Spot {
    every source: Spot {
      if comes_from(@feed, @flow, @capacity, source, spot) {
        spot.is_in_any(result.pieces) == (wanted.has(spot.bit) and source.is_in_any(mark.pieces))
      }
    }
  }

  claim every spot: Spot {
    if spot.bit < @flow.flowed(@feed.start) + @capacity {
      spot.is_in_any(result.pieces)
        == (wanted.has(spot.bit) and is_untraced(mark.problem, @feed, @flow, @capacity, spot.bit))
    }
  }

  // What was in the branch by the time that the feed's flow was known can't be traced any further.
  var found = List<Piece>(), near = BookmarkPair {}
  untraced = wanted.cut_to(0, @flow.position_at(@feed.start) + @capacity)
  if not mark.problem.is_out and untraced is some(early) { found.push(Piece.of(early)) }

  prove every spot: Spot {
    every source: Spot {
      if comes_from(@feed, @flow, @capacity, source, spot) { not spot.is_in_any(found) }
    }
  } by {
    source_has_left(@feed, @flow, @capacity, source, spot)
  }

  // Unless they're joined, a mark gains a piece in every stage that it crosses.
  for at, fed in mark.pieces {
    invariant every spot: Spot {
      every source: Spot {
        if comes_from(@feed, @flow, @capacity, source, spot) {
          spot.is_in_any(found) == (wanted.has(spot.bit) and source.is_in_any(mark.pieces[..at]))
        }
      }
    }

    if @take_in(fed, edit near)?.cut_to(wanted) is some(piece) { pieces.add(edit found, piece) }
  }

  Mark { name: mark.name, problem: mark.problem, pieces: found }
}

// Returns where the branch's share of a piece leaves it, if it draws any.
fn Branch.take_in(self, fed: Piece, edit near: BookmarkPair) -> Piece? {
  require fed.low.bit >= 0
  claim every spot: Spot {
    every source: Spot {
      if comes_from(@feed, @flow, @capacity, source, spot) { spot.is_in(result) == fed.has(source) }
    }
  }

  claim if result is some(found) { found.low.bit >= @flow.flowed(@feed.start) + @capacity }

  // A mark may cross many stages of a chain, where it needs no search.
  if has_one_flow(@feed, @flow) and fed.high.bit < @feed.total() {
    found = Piece { low: fed.low.plus(@capacity), high: fed.high.plus(@capacity) }
    prove every spot: Spot {
      every source: Spot {
        if comes_from(@feed, @flow, @capacity, source, spot) { found.has(spot) == fed.has(source) }
      }
    } by {
      keeps_its_place(@feed, @flow, @capacity, source, spot, fed.low, found.low)
      keeps_its_place(@feed, @flow, @capacity, source, spot, fed.high, found.high)
    }

    return found
  }

  (low, is_drawing) = alongside(@feed, fed.low, @flow, edit near)
  (high, _) = alongside(@feed, fed.high, @flow, edit near)
  if is_drawing {
    Piece { low: low.plus(@capacity), high: high.plus(@capacity) }
  } else {
    Piece.between(low.bit + @capacity, high.plus(@capacity))
  }
}

// Returns where `other` is at the very moment, even within a tick, when `meter` passes `point`, and
// whether it's flowing then.
fn alongside(meter: Meter, point: Point, other: Meter, edit near: BookmarkPair) -> (Point, Bool) {
  claim every ours: Spot {
    every theirs: Spot {
      if pass_together(meter, ours, other, theirs) {
        is_on_same_side(ours, point, theirs, result.0, result.1)
      }
    }
  }

  claim result.0.bit >= other.flowed(meter.start) and (result.1 or result.0.into is none)

  if point.bit >= meter.total() {
    prove every time: Int {
      meter.flowed(time) <= meter.total() and other.flowed(time) <= other.total()
    } by {
      flowed_is_bounded(meter, time)
    }

    return (Point { bit: other.total() }, false)
  }

  run = meter.run_carrying(point.bit, edit near.ours)
  time = run.time_at(point.bit)
  (before, rate) = other.flow_at(time, edit near.theirs)
  into_tick = point.plus(-run.position_at(time))
  share = into_tick.scaled(rate, run.rate)
  found = share.plus(before)
  proof flowed_in_run(meter, run, time)
  proof flowed_in_run(meter, run, time + 1)
  prove run.span.has(time)
  proof flowed_never_falls(other, meter.start, time)
  prove meter.flowed(time) == run.position_at(time) and meter.rate_at(time) == run.rate
  proof share_is_in_tick(into_tick, share, rate, run.rate)

  prove every ours: Spot {
    every theirs: Spot {
      every tick: Tick {
        if share_tick(meter, ours, other, theirs, tick) {
          is_on_same_side(ours, point, theirs, found, rate > 0)
        }
      }
    }
  } by {
    if share_tick(meter, ours, other, theirs, tick) {
      if tick == time {
        prove rate == other.rate_at(tick) and rate > 0
        keeps_side(
          ours,
          theirs,
          into_tick,
          share,
          point,
          found,
          meter.flowed(time),
          before,
          run.rate,
          rate,
        )
      } else {
        flowed_never_falls(meter, min(tick, time) + 1, max(tick, time))
        flowed_never_falls(other, min(tick, time) + 1, max(tick, time))
      }
    }
  }

  (found, rate > 0)
}
