// Finds the material that broke a sensor's limits, or isn't known to have kept them.
part sensor_limits_rules

import ./intervals { Interval, are_joined, covers, joined }
import ./line { Place, Sensor }
import ./marks { Mark, Problem, is_marked }
import ./meter { Bookmark, Meter }
import ./pieces { Piece, Point, Spot, are_in_order }
import ./series { Series }
import ./units { Mass, Span, Tick, first_tick, last_tick }

// A sensor and its readings, with the stage in which it's judged. That needn't be `sensor.stage`,
// since a feed's outlet is judged as the inlet of each branch.
pub data Watch {
  sensor: read Sensor,
  series: read Series,
  place: Place,
  flow: read Meter,
  capacity: Mass,
}

// A time when a sensor had a problem. That of the last reading before a gap has no length.
data Spell { from: Tick, to: Tick } where from <= to

// Marks the material that had each problem, at the positions where it leaves the stage.
pub fn Watch.marks(self) -> List<Mark> {
  proved require @capacity > 0
  claim every mark in result { mark.name == @sensor.name and are_in_order(mark.pieces) }
  claim every problem: Problem {
    every spot: Spot {
      is_marked(result, @sensor.name, problem, spot) == @has_problem(problem, spot)
    }
  }

  if @sensor.low is none and @sensor.high is none { return [] }

  forgiven = forgiven_readings(@sensor, @series)
  problems: [Problem; 3] = [:low, :high, :unknown]
  problems.map(problem => Mark {
    name: @sensor.name,
    problem,
    pieces: @pieces_with(problem, forgiven),
  })
}

// Says of each reading whether it's in an excursion that's known to be within the sensor's grace.
// One that borders on a gap may have filled it, so only a reading within the limits bounds it.
fn forgiven_readings(sensor: Sensor, series: Series) -> List<Bool> {
  claim says_forgiven(result, sensor, series)

  var forgiven = List.filled(series.readings.size, false)
  grace = sensor.grace else return forgiven

  var last_within: Size? = none
  for at, reading in series.readings {
    invariant if last_within is some(last) { last < at and is_within(sensor, series, last) }
    invariant every later in (last_within else -1) + 1..at { not is_within(sensor, series, later) }
    invariant every each, is_set in forgiven {
      is_set == (each < (last_within else 0) and is_forgiven(sensor, series, each))
    }

    if breaks(:low, sensor, reading.value) or breaks(:high, sensor, reading.value) { continue }
    if last_within is some(before) and before + 1 < at {
      is_gap = series.value_during(before + 1) is none
      earliest_start = series.readings[if is_gap { before } else { before + 1 }].time
      if reading.time - earliest_start <= grace.micros() {
        for beyond in before + 1..at { forgiven[beyond] = true }
      }
    }

    last_within = at
  }

  forgiven
}

fn Watch.pieces_with(self, problem: Problem, forgiven: [Bool]) -> List<Piece> {
  proved require says_forgiven(forgiven, @sensor, @series) and @capacity > 0
  proved require @sensor.low is not none or @sensor.high is not none
  claim are_in_order(result)
  claim every spot: Spot { spot.is_in_any(result) == @has_problem(problem, spot) }

  held = @positions_with(problem, forgiven)
  spikes = @spikes_of(problem, forgiven)
  prove every position: Mass {
    every at in 0..@series.readings.size {
      if @is_read_beyond(problem, position, at) {
        covers(held, position) == @series.is_known(at + 1)
      }
    }
  } by {
    if @is_read_beyond(problem, position, at) {
      held_unless_a_gap_follows(self, problem, position, at)
    }
  }

  pieces.with_points(held, spikes)
}

// The last reading before a gap holds for no time. So at an inlet or an outlet, it only meets the
// one point that's passing as it's taken, if any is.
fn Watch.spikes_of(self, problem: Problem, forgiven: [Bool]) -> List<Mass> {
  proved require says_forgiven(forgiven, @sensor, @series)
  claim every position: Mass {
    result.has(position) == any at in 0..@series.readings.size {
      not @series.is_known(at + 1) and @is_read_beyond(problem, position, at)
    }
  }

  var spikes = List<Mass>(), near = Bookmark {}
  if @place == :inside { return spikes }

  for at, reading in @series.readings {
    invariant every position: Mass {
      spikes.has(position) == any done in 0..at {
        not @series.is_known(done + 1) and @is_read_beyond(problem, position, done)
      }
    }

    is_spike = @series.value_during(at + 1) is none and breaks(problem, @sensor, reading.value)
    if not is_spike or forgiven[at] { continue }
    (position, rate) = @flow.flow_at(reading.time, edit near)
    if rate > 0 {
      spikes.push(position + if @place == :inlet { @capacity } else { 0 })
    }
  }

  spikes
}

fn Watch.positions_with(self, problem: Problem, forgiven: [Bool]) -> List<Interval> {
  proved require says_forgiven(forgiven, @sensor, @series) and @capacity > 0
  proved require @sensor.low is not none or @sensor.high is not none
  claim are_joined(result)
  claim every position: Mass {
    covers(result, position) == @is_in_whole_bit(problem, position)
  }

  spells = @spells_of(problem, forgiven)
  var positions = spells.filter_map(spell => @present(spell))

  prove every stretch: Size {
    every position: Mass {
      if @meets(problem, position, stretch) { covers(positions, position) }
    }
  } by {
    if @meets(problem, position, stretch) { in_a_spell(self, problem, position, stretch, spells) }
  }

  prove every spell in spells {
    every position: Mass {
      if spell.reaches(self, position) {
        any stretch: Size { @meets(problem, position, stretch) }
      }
    }
  } by {
    spell_was_met(self, problem, position, spell)
  }

  if problem == :unknown and @place != :outlet {
    positions.push(Interval { low: 0, high: @capacity })
  }

  joined(positions)
}

fn Watch.spells_of(self, problem: Problem, forgiven: [Bool]) -> List<Spell> {
  proved require says_forgiven(forgiven, @sensor, @series)
  claim every spell in result { spell.is_real(self, problem) }
  claim every stretch in 0..@series.readings.size + 1 {
    problem != :unknown and stretch > 0 and forgiven[stretch - 1]
      or @is_in_spells(result, problem, stretch)
  }

  var spells = List<Spell>()
  for stretch in 0..@series.readings.size + 1 {
    next = @spell_in(stretch, problem) else continue
    if problem != :unknown and forgiven[stretch - 1] { continue }
    if spells.last() is some(last) and last.to == next.from {
      spells[spells.size - 1].to = next.to
    } else {
      spells.push(next)
    }
  }

  spells
}

fn Watch.spell_in(self, stretch: Size, problem: Problem) -> Spell? {
  from = @series.reading_before(stretch)?.time else first_tick
  to = @series.reading_after(stretch)?.time else last_tick
  is_gap = @series.value_during(stretch) is none
  if problem == :unknown {
    return if is_gap { Spell { from, to } } else { none }
  }

  reading = try @series.reading_before(stretch)
  if not breaks(problem, @sensor, reading.value) { return none }
  Spell { from, to: if is_gap { from } else { to } }
}

fn breaks(problem: Problem, sensor: Sensor, value: F64) -> Bool {
  problem == :low and sensor.low is some(low) and value < low
    or problem == :high and sensor.high is some(high) and value > high
}

// Returns the positions at which the material that was at the sensor during a spell leaves the
// stage. Those below `capacity` entered before the flow log began, and are only traced to the
// outlet.
fn Watch.present(self, spell: Spell) -> Interval? {
  claim every position: Mass {
    spell.reaches(self, position) == (result is some(found) and found.has(position))
  }

  low = @flow.position_at(spell.from)
  high = @flow.position_at(spell.to)
  match @place {
    :inlet => Interval.between(low + @capacity, high + @capacity)
    :inside => Interval.between(max(low, @capacity), high + @capacity)
    :outlet => Interval.between(low, high)
  }
}
