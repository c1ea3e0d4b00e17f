// The terms that the claims about a sensor's limits use.
part of sensor_limits

// The spot has this problem at the sensor. Its position is where it leaves the stage.
pub spec fn Watch.has_problem(self, problem: Problem, spot: Spot) -> Bool {
  @is_in_whole_bit(problem, spot.bit) or spot.above == 0 and @is_read_at(problem, spot.bit)
}

spec fn Watch.is_read_at(self, problem: Problem, position: Int) -> Bool {
  any at in 0..@series.readings.size { @is_read_beyond(problem, position, at) }
}

// The bit starts to pass an inlet or an outlet just as a reading beyond the limit is taken there.
// That counts unless it's forgiven, whatever comes after it.
spec fn Watch.is_read_beyond(self, problem: Problem, position: Int, at: Int) -> Bool {
  reading = @series.readings.get(at) else return false
  @starts_to_pass(position, reading.time)
    and is_beyond(problem, @sensor, reading.value)
    and not is_forgiven(@sensor, @series, at)
}

spec fn Watch.starts_to_pass(self, position: Int, time: Int) -> Bool {
  @place != :inside and @is_at(position, time) and not @is_at(position - 1, time)
}

// All of the bit that leaves a stage at `position` has this problem at the sensor.
spec fn Watch.is_in_whole_bit(self, problem: Problem, position: Int) -> Bool {
  if @sensor.low is none and @sensor.high is none { return false }
  is_untraced = @place != :outlet and 0 <= position < @capacity
  problem == :unknown and is_untraced or any stretch: Size { @meets(problem, position, stretch) }
}

spec fn Watch.meets(self, problem: Problem, position: Int, stretch: Size) -> Bool {
  if stretch > @series.readings.size { return false }
  was_there = any time: Tick {
    @series.is_in_stretch(time, stretch) and @is_at(position, time)
  }

  if problem == :unknown { return was_there and not @series.is_known(stretch) }
  if stretch == 0 or is_forgiven(@sensor, @series, stretch - 1) { return false }

  reading = @series.readings[stretch - 1]
  was_inside =
    position >= @capacity and position - @capacity < @flow.flowed(reading.time) <= position
  is_beyond(problem, @sensor, reading.value)
    and if @series.is_known(stretch) { was_there } else { @place == :inside and was_inside }
}

spec fn is_beyond(problem: Problem, sensor: Sensor, value: F64) -> Bool {
  match problem {
    :low => sensor.low is some(limit) and limit > value
    :high => sensor.high is some(limit) and limit < value
    else => false
  }
}

spec fn is_within(sensor: Sensor, series: Series, at: Int) -> Bool {
  series.readings.get(at) is some(reading)
    and not is_beyond(:low, sensor, reading.value)
    and not is_beyond(:high, sensor, reading.value)
}

spec fn is_forgiven(sensor: Sensor, series: Series, at: Int) -> Bool {
  any before in 0..at {
    any after in at + 1..series.readings.size { is_brief(sensor, series, before, after) }
  }
}

spec fn says_forgiven(flags: [Bool], sensor: Sensor, series: Series) -> Bool {
  flags.size == series.readings.size
    and every at, is_set in flags { is_set == is_forgiven(sensor, series, at) }
}

// One excursion lies between these two readings, and it can't have lasted longer than the grace.
spec fn is_brief(sensor: Sensor, series: Series, before: Int, after: Int) -> Bool {
  grace = sensor.grace else return false
  if not (0 <= before < after < series.readings.size) { return false }

  start = series.readings[if series.is_known(before + 1) { before + 1 } else { before }].time
  series.readings[after].time - start <= grace.micros()
    and is_within(sensor, series, before)
    and is_within(sensor, series, after)
    and every between in before + 1..after { not is_within(sensor, series, between) }
}

// A reading within the limits was taken at this time, or held then.
spec fn is_known_within(sensor: Sensor, series: Series, time: Tick) -> Bool {
  any at, reading in series.readings {
    is_within(sensor, series, at)
      and (reading.time == time or series.is_known(at + 1) and series.is_in_stretch(time, at + 1))
  }
}

// If the sensor may have been beyond its limits for longer than any grace that it has, no reading
// in that time is forgiven, whatever happened in its gaps.
pub proof fn long_excursion_is_never_forgiven(
  sensor: Sensor,
  series: Series,
  span: Span,
  at: Size,
) {
  require if sensor.grace is some(grace) { span.to - span.from > grace.micros() }
  require every time in span.from..span.to { not is_known_within(sensor, series, time) }
  require at < series.readings.size and span.has(series.readings[at].time)
  claim not is_forgiven(sensor, series, at)

  prove every before in 0..at {
    every after in at + 1..series.readings.size { not is_brief(sensor, series, before, after) }
  } by {
    if is_brief(sensor, series, before, after) {
      // Neither of these readings can be in the span, so the excursion holds all of it.
      prove is_known_within(sensor, series, series.readings[before].time)
      prove is_known_within(sensor, series, series.readings[after].time)
    }
  }
}

// The bit is known to be at this place for some of the tick that starts at `time`.
spec fn Watch.is_at(self, position: Int, time: Int) -> Bool {
  match @place {
    :inlet => @flow.passes(position - @capacity, time)
    :inside => 0 <= position - @capacity < @flow.flowed(time + 1) and @flow.flowed(time) <= position
    :outlet => @flow.passes(position, time)
  }
}
