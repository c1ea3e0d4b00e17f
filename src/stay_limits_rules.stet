// The terms that the claims about a stage's limits use.
part of stay_limits

// The spot has this problem with its stay. Its position is where it leaves the stage.
pub spec fn has_problem(problem: Problem, stage: Stage, flow: Meter, spot: Spot) -> Bool {
  if problem == :unknown_stay {
    return 0 <= spot.bit < stage.capacity
      and (stage.min_stay is not none or stage.max_stay is not none)
  }

  any entry in flow.runs {
    any exit in flow.runs {
      go_through(entry, exit, stage.capacity, spot.bit)
        and breaks(problem, stage, stay_of(entry, exit, stage.capacity, spot))
    }
  }
}

spec fn go_through(entry: Run, exit: Run, capacity: Int, position: Int) -> Bool {
  entry.low <= position - capacity < entry.high and exit.low <= position < exit.high
}

// The whole ticks from when a spot enters until it leaves. Each of those times is a fraction, with
// its run's rate times the spot's `below` below the line. A stay that's just falling past a whole
// tick counts as the shorter one, like that of the material right behind.
spec fn stay_of(entry: Run, exit: Run, capacity: Int, spot: Spot) -> Int {
  if entry.rate <= 0 or exit.rate <= 0 { return 0 }
  entered = (entry.span.from * entry.rate - capacity - Int(entry.low)) * spot.below + spot.top()
  left = (exit.span.from * exit.rate - Int(exit.low)) * spot.below + spot.top()
  falling = if entry.rate < exit.rate { 1 } else { 0 }
  (left * entry.rate - entered * exit.rate - falling).floor_div(spot.below * entry.rate * exit.rate)
}

spec fn breaks(problem: Problem, stage: Stage, stay: Int) -> Bool {
  match problem {
    :short_stay => stage.min_stay is some(limit) and in_ms(stay) < in_ms(limit.micros())
    :long_stay => stage.max_stay is some(limit) and in_ms(stay) > in_ms(limit.micros())
    else => false
  }
}

spec fn in_ms(ticks: Int) -> Int { (ticks + 500).floor_div(1000) }

spec fn Bound.is_broken_by(self, stay: Int) -> Bool { (stay >= @ticks) == @is_upper }

spec fn Bound.is_broken(self, flow: Meter, capacity: Int, spot: Spot) -> Bool {
  any entry in flow.runs {
    any exit in flow.runs {
      go_through(entry, exit, capacity, spot.bit)
        and @is_broken_by(stay_of(entry, exit, capacity, spot))
    }
  }
}
