// The terms that the claims about a stage's limits use.
part of stay_limits

// The bit that leaves the stage at `position` has this problem with its stay.
pub spec fn has_problem(problem: Fault, stage: Stage, flow: Meter, position: Int) -> Bool {
  if problem == :unknown_stay {
    return 0 <= position < stage.capacity
      and (stage.min_stay is not none or stage.max_stay is not none)
  }

  any entry in flow.runs {
    any exit in flow.runs {
      go_through(entry, exit, stage.capacity, position)
        and breaks(problem, stage, stay_of(entry, exit, stage.capacity, position))
    }
  }
}

spec fn go_through(entry: Run, exit: Run, capacity: Int, position: Int) -> Bool {
  entry.low <= position - capacity < entry.high and exit.low <= position < exit.high
}

// The whole ticks from when the middle of a bit enters until it leaves. Each of those times is a
// fraction, with twice its run's rate below the line.
spec fn stay_of(entry: Run, exit: Run, capacity: Int, position: Int) -> Int {
  if entry.rate <= 0 or exit.rate <= 0 { return 0 }
  entered = 2 * (entry.span.from * entry.rate + position - capacity - Int(entry.low)) + 1
  left = 2 * (exit.span.from * exit.rate + position - Int(exit.low)) + 1
  (left * entry.rate - entered * exit.rate).floor_div(2 * entry.rate * exit.rate)
}

spec fn breaks(problem: Fault, stage: Stage, stay: Int) -> Bool {
  match problem {
    :short_stay => stage.min_stay is some(limit) and in_ms(stay) < in_ms(limit.micros())
    :long_stay => stage.max_stay is some(limit) and in_ms(stay) > in_ms(limit.micros())
    else => false
  }
}

spec fn in_ms(ticks: Int) -> Int { (ticks + 500).floor_div(1000) }

spec fn Bound.is_broken_by(self, stay: Int) -> Bool { (stay >= @ticks) == @is_upper }

spec fn Bound.is_broken(self, flow: Meter, capacity: Int, position: Int) -> Bool {
  any entry in flow.runs {
    any exit in flow.runs {
      go_through(entry, exit, capacity, position)
        and @is_broken_by(stay_of(entry, exit, capacity, position))
    }
  }
}
