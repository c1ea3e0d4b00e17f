// Finds the material that broke a stage's limits on its stay, or isn't known to have kept them.
part stay_limits_rules

import ./intervals { Interval, are_joined, covers }
import ./line { Stage }
import ./meter { Meter, Run }
import ./quality { Fault, Mark, is_marked }
import ./units { Mass, nearest_ms }

// The stays that break a limit: those below `ticks`, or if `is_upper`, those from there on.
data Bound { ticks: i128, is_upper: Bool }

// Marks the positions that leave the stage. Stays are compared to the nearest millisecond.
pub fn marks(stage: Stage, flow: Meter) -> List<Mark> {
  claim every mark in result { are_joined(mark.positions) }
  claim every problem: Fault {
    every position: Mass {
      if has_problem(problem, stage, flow, position) {
        is_marked(result, stage.name, problem, position)
      }
    }
  }

  if stage.min_stay is none and stage.max_stay is none { return [] }

  name = stage.name
  var found: List<Mark> = [
    Mark { name, problem: :unknown_stay, positions: [Interval { low: 0, high: stage.capacity }] },
  ]
  if stage.min_stay is some(limit) {
    bound = Bound { ticks: i128(nearest_ms(limit.micros())) * 1000 - 500, is_upper: false }
    found.push(Mark { name, problem: :short_stay, positions: beyond(bound, flow, stage.capacity) })
  }

  if stage.max_stay is some(limit) {
    bound = Bound { ticks: i128(nearest_ms(limit.micros())) * 1000 + 500, is_upper: true }
    found.push(Mark { name, problem: :long_stay, positions: beyond(bound, flow, stage.capacity) })
  }

  found
}

fn beyond(bound: Bound, flow: Meter, capacity: Mass) -> List<Interval> {
  claim are_joined(result)
  claim every position: Mass {
    if bound.is_broken(flow, capacity, position) { covers(result, position) }
  }

  var found = List<Interval>(), low = capacity
  while low < flow.total() {
    invariant are_joined(found) and every done in found { done.low <= low }
    invariant every position: Mass {
      if position < low and bound.is_broken(flow, capacity, position) { covers(found, position) }
    }

    exit = flow.run_carrying(low)
    entry = flow.run_carrying(low - capacity)
    steady = Interval { low, high: min(exit.high, entry.high + capacity) }

    if part_beyond(bound, steady, entry, exit, capacity) is some(broken) {
      intervals.add(edit found, broken)
    }

    low = steady.high
  }

  found
}

// All of `steady` enters in one run and leaves in one, so its stay changes evenly, and crosses the
// bound at most once. It may change by just a tick in many grams, so no time here is rounded.
fn part_beyond(bound: Bound, steady: Interval, entry: Run, exit: Run, capacity: Mass) -> Interval? {
  proved require entry.is_steady()
    and exit.is_steady()
    and exit.low <= steady.low
    and steady.high <= exit.high
  claim if result is some(found) { steady.low <= found.low and found.high <= steady.high }
  claim every position: Mass {
    if steady.has(position) and bound.is_broken_by(stay_of(entry, exit, capacity, position)) {
      result is some(found) and found.has(position)
    }
  }

  // How much longer than the bound the stay is, times the entry's rate. It's `excess` as the exit's
  // run starts, and grows by `growth` in each tick of that run.
  excess = (exit.span.from - entry.span.from - bound.ticks) * entry.rate
    - (exit.low - capacity - entry.low)
  growth = entry.rate - exit.rate
  prove every position: Mass {
    (stay_of(entry, exit, capacity, position) >= bound.ticks)
      == (2 * excess * exit.rate + (2 * (position - exit.low) + 1) * growth >= 0)
  }

  if growth == 0 {
    return if (excess >= 0) == bound.is_upper { steady } else { none }
  }

  to_go = if growth > 0 { -excess } else { excess }
  if (growth > 0) == bound.is_upper {
    steady.cut_to(position_after(exit, to_go, growth.abs(), :floor), steady.high)
  } else {
    steady.cut_to(steady.low, position_after(exit, to_go, growth.abs(), :ceiling))
  }
}

// Returns the position that passes `to_go / per_tick` ticks into a run, or else its nearer end.
fn position_after(run: Run, to_go: i128, per_tick: Int, rounding: Round) -> Mass {
  proved require run.is_steady() and per_tick > 0
  claim every position: Mass {
    if run.low <= position < run.high {
      passed = (2 * (position - run.low) + 1) * per_tick - 2 * to_go * run.rate
      (if rounding == :floor and passed >= 0 { result <= position })
        and (if rounding == :ceiling and passed <= 0 { position < result })
    }
  }

  if to_go <= 0 { return run.low }
  if to_go >= i128(per_tick) * run.span.length() { return run.high }
  run.low + (to_go.mul_div(run.rate, per_tick, rounding) else panic("that's within the run"))
}
