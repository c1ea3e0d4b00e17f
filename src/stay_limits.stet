// Finds the material that broke a stage's limits on its stay, or isn't known to have kept them.
part stay_limits_rules

import ./intervals { Interval }
import ./line { Stage }
import ./marks { Mark, Problem, is_marked }
import ./meter { Bookmark, Meter, Run }
import ./pieces { Piece, Point, Spot, are_in_order }
import ./units { Mass, nearest_ms }

// The stays that break a limit: those below `ticks`, or if `is_upper`, those from there on.
data Bound { ticks: i128, is_upper: Bool }

// Marks the material as it leaves the stage. Stays are compared to the nearest millisecond.
pub fn marks(stage: Stage, flow: Meter) -> List<Mark> {
  claim every mark in result { mark.name == stage.name and are_in_order(mark.pieces) }
  claim every problem: Problem {
    every spot: Spot {
      is_marked(result, stage.name, problem, spot) == has_problem(problem, stage, flow, spot)
    }
  }

  if stage.min_stay is none and stage.max_stay is none { return [] }

  name = stage.name
  untraced = Piece.of(Interval { low: 0, high: stage.capacity })
  var found: List<Mark> = [Mark { name, problem: :unknown_stay, pieces: [untraced] }]
  if stage.min_stay is some(limit) {
    bound = Bound { ticks: i128(nearest_ms(limit.micros())) * 1000 - 500, is_upper: false }
    found.push(Mark { name, problem: :short_stay, pieces: beyond(bound, flow, stage.capacity) })
  }

  if stage.max_stay is some(limit) {
    bound = Bound { ticks: i128(nearest_ms(limit.micros())) * 1000 + 500, is_upper: true }
    found.push(Mark { name, problem: :long_stay, pieces: beyond(bound, flow, stage.capacity) })
  }

  found
}

fn beyond(bound: Bound, flow: Meter, capacity: Mass) -> List<Piece> {
  claim are_in_order(result)
  claim every spot: Spot {
    spot.is_in_any(result) == bound.is_broken(flow, capacity, spot)
  }

  var found = List<Piece>(), low = capacity, near_exit = Bookmark {}, near_entry = Bookmark {}
  while low < flow.total() {
    invariant are_in_order(found) and every done in found { done.high.bit <= low }
    invariant every spot: Spot {
      spot.is_in_any(found) == (spot.bit < low and bound.is_broken(flow, capacity, spot))
    }

    exit = flow.run_carrying(low, edit near_exit)
    entry = flow.run_carrying(low - capacity, edit near_entry)
    steady = Interval { low, high: min(exit.high, entry.high + capacity) }

    if part_beyond(bound, steady, entry, exit, capacity) is some(broken) {
      pieces.add(edit found, broken)
    }

    low = steady.high
  }

  found
}

// All of `steady` enters in one run and leaves in one, so its stay changes evenly, and crosses the
// bound at most once. It may change by just a tick in many grams, so no time here is rounded.
fn part_beyond(bound: Bound, steady: Interval, entry: Run, exit: Run, capacity: Mass) -> Piece? {
  proved require entry.is_steady()
    and exit.is_steady()
    and exit.low <= steady.low
    and steady.high <= exit.high
  claim if result is some(found) {
    steady.low <= found.low.bit and found.high.bit <= steady.high
  }

  claim every spot: Spot {
    spot.is_in(result)
      == (steady.has(spot.bit) and bound.is_broken_by(stay_of(entry, exit, capacity, spot)))
  }

  // How much longer than the bound the stay is, times the entry's rate. It's `excess` as the exit's
  // run starts, and grows by `growth` in each tick of that run.
  excess = (exit.span.from - entry.span.from - bound.ticks) * entry.rate
    - (exit.low - capacity - entry.low)
  growth = entry.rate - exit.rate
  prove every spot: Spot {
    (stay_of(entry, exit, capacity, spot) >= bound.ticks)
      == (excess * exit.rate * spot.below + (spot.top() - exit.low * spot.below) * growth
        >= if growth < 0 { 1 } else { 0 })
  }

  if growth == 0 {
    return if (excess >= 0) == bound.is_upper { Piece.of(steady) } else { none }
  }

  threshold = point_after(exit, if growth > 0 { -excess } else { excess }, growth.abs())
  prove every spot: Spot {
    if steady.has(spot.bit) {
      (stay_of(entry, exit, capacity, spot) >= bound.ticks)
        == (spot.is_before(threshold) == (growth < 0))
    }
  } by {
    cases growth > 0
  }

  broken = if (growth > 0) == bound.is_upper {
    Piece { low: threshold, high: Point { bit: exit.high } }
  } else {
    try Piece.between(exit.low, threshold)
  }

  broken.cut_to(steady)
}

// Returns the point that passes `to_go / per_tick` ticks into a run, or else its nearer end.
fn point_after(run: Run, to_go: i128, per_tick: Int) -> Point {
  proved require run.is_steady() and per_tick > 0
  claim run.low <= result.bit <= run.high
  claim every spot: Spot {
    if run.low <= spot.bit < run.high {
      spot.is_before(result)
        == ((spot.top() - run.low * spot.below) * per_tick < to_go * run.rate * spot.below)
    }
  }

  if to_go <= 0 { return Point { bit: run.low } }
  if to_go >= i128(per_tick) * run.span.length() { return Point { bit: run.high } }
  carried = Point { bit: to_go }.scaled(run.rate, per_tick)
  found = carried.plus(run.low)
  proof pieces.same_sign(carried.top(), per_tick, to_go * run.rate, carried.below())
  proof pieces.same_sign(
    carried.top() - (run.high - run.low) * carried.below(),
    per_tick,
    to_go - per_tick * run.span.length(),
    run.rate * carried.below(),
  )
  prove found.is_ratio(run.low * per_tick + to_go * run.rate, per_tick)
  prove every spot: Spot {
    spot.is_before(found)
      == (spot.top() * per_tick < (run.low * per_tick + to_go * run.rate) * spot.below)
  } by {
    pieces.compare(spot, found, run.low * per_tick + to_go * run.rate, per_tick)
  }

  found
}
