// Finds the material that broke a sensor's limits, or isn't known to have kept them.
part sensor_limits_rules, sensor_limits_lemmas

import ./intervals { Interval, covers, joined }
import ./line { Place, Sensor }
import ./marks { Mark, Problem, is_marked }
import ./meter { Bookmark, Meter }
import ./pieces { Piece, Point, Spot, are_in_order }
import ./series { Series }
import ./units { Mass, Span, Tick, first_tick, last_tick }

// A sensor and its readings, with the stage in which it's judged. That needn't be `sensor.stage`,
// since a feed's outlet is judged as the inlet of each branch.
pub data Watch {
  sensor: read Sensor,
  series: read Series,
  place: Place,
  flow: read Meter,
  capacity: Mass,
}

// A time when a sensor had a problem. A *spike* is a reading beyond a limit that's the last before
// a gap, so it holds for no time.
data Spell { from: Tick, to: Tick, is_spike: Bool = false }
  where from <= to, not is_spike or from == to

// Marks the material that had each problem, at the positions where it leaves the stage.
pub fn Watch.marks(self) -> List<Mark> {
  proved require @capacity > 0
  claim every mark in result { mark.name == @sensor.name and are_in_order(mark.pieces) }
  claim every problem: Problem {
    every spot: Spot {
      is_marked(result, @sensor.name, problem, spot) == @has_problem(problem, spot)
    }
  }

  if @sensor.low is none and @sensor.high is none { return [] }

  forgiven = forgiven_readings(@sensor, @series)
  problems: [Problem; 3] = [:low, :high, :unknown]
  problems.map(problem => Mark {
    name: @sensor.name,
    problem,
    pieces: @pieces_with(problem, forgiven),
  })
}

// Says of each reading whether it's in an excursion that's known to be within the sensor's grace.
// One that borders on a gap may have filled it, so only a reading within the limits bounds it.
fn forgiven_readings(sensor: Sensor, series: Series) -> List<Bool> {
  claim says_forgiven(result, sensor, series)

  var forgiven = List.filled(series.readings.size, false)
  grace = sensor.grace else return forgiven

  var last_within: Size? = none
  for at, reading in series.readings {
    invariant if last_within is some(last) { last < at and is_within(sensor, series, last) }
    invariant every later in (last_within else -1) + 1..at { not is_within(sensor, series, later) }
    invariant every each, is_set in forgiven {
      is_set == (each < (last_within else 0) and is_forgiven(sensor, series, each))
    }

    if breaks(:low, sensor, reading.value) or breaks(:high, sensor, reading.value) { continue }
    if last_within is some(before) and before + 1 < at {
      is_gap = series.value_during(before + 1) is none
      earliest_start = series.readings[if is_gap { before } else { before + 1 }].time
      if reading.time - earliest_start <= grace.micros() {
        for beyond in before + 1..at { forgiven[beyond] = true }
      }
    }

    last_within = at
  }

  forgiven
}

// Returns all the material that had a problem.
fn Watch.pieces_with(self, problem: Problem, forgiven: [Bool]) -> List<Piece> {
  proved require says_forgiven(forgiven, @sensor, @series) and @capacity > 0
  proved require @sensor.low is not none or @sensor.high is not none
  claim are_in_order(result)
  claim every spot: Spot { spot.is_in_any(result) == @has_problem(problem, spot) }

  spells = @spells_of(problem, forgiven)
  var met = @material_in(spells)

  // The first to leave the stage entered before the flow log began, and is only traced to the
  // outlet.
  if problem == :unknown and @place != :outlet {
    met.lengths.push(Interval { low: 0, high: @capacity })
  }

  lengths = joined(met.lengths)
  prove every position: Mass {
    covers(lengths, position) == @is_in_whole_bit(problem, position)
  } by {
    spells_give_whole_bits(self, problem, spells, position)
  }

  prove every position: Mass {
    met.points.has(position) == (@is_read_at(problem, position) and not covers(lengths, position))
  } by {
    spikes_give_the_rest(self, problem, spells, position)
  }

  pieces.with_points(lengths, met.points)
}

// Returns the times when the sensor had a problem that isn't forgiven.
fn Watch.spells_of(self, problem: Problem, forgiven: [Bool]) -> List<Spell> {
  proved require says_forgiven(forgiven, @sensor, @series)
  claim every spell in result { spell.is_real(self, problem) }
  claim every stretch in 0..@series.readings.size + 1 {
    problem != :unknown and stretch > 0 and forgiven[stretch - 1]
      or @is_in_spells(result, problem, stretch)
  }

  var spells = List<Spell>()
  for stretch in 0..@series.readings.size + 1 {
    next = @spell_in(stretch, problem) else continue
    if problem != :unknown and forgiven[stretch - 1] { continue }
    if spells.last() is some(last) and last.leads_into(next) {
      spells[spells.size - 1].to = next.to
    } else {
      spells.push(next)
    }
  }

  spells
}

// A spike stays apart, since it meets a point that the spell before it stops just short of.
fn Spell.leads_into(self, next: Spell) -> Bool {
  @to == next.from and not @is_spike and not next.is_spike
}

fn Watch.spell_in(self, stretch: Size, problem: Problem) -> Spell? {
  from = @series.reading_before(stretch)?.time else first_tick
  to = @series.reading_after(stretch)?.time else last_tick
  is_gap = @series.value_during(stretch) is none
  if problem == :unknown {
    return if is_gap { Spell { from, to } } else { none }
  }

  reading = try @series.reading_before(stretch)
  if not breaks(problem, @sensor, reading.value) { return none }
  if is_gap { Spell { from, to: from, is_spike: true } } else { Spell { from, to } }
}

fn breaks(problem: Problem, sensor: Sensor, value: F64) -> Bool {
  problem == :low and sensor.low is some(low) and value < low
    or problem == :high and sensor.high is some(high) and value > high
}

// Material, by the positions at which it leaves the stage: whole bits, and single points.
data Material { lengths: List<Interval> = [], points: List<Mass> = [] }

// Returns what was at the sensor during the spells. Inside a stage, even a spike meets all that's
// there. At an inlet or an outlet, it only meets the one point that's passing, if any is.
fn Watch.material_in(self, spells: [Spell]) -> Material {
  claim every position: Mass {
    covers(result.lengths, position) == any spell in spells { spell.reaches(self, position) }
  }

  claim every position: Mass {
    result.points.has(position) == any spell in spells { spell.strikes(self, position) }
  }

  var met = Material {}, near = Bookmark {}
  for spell in spells {
    if spell.is_spike and @place != :inside {
      if @point_passing(spell.from, edit near) is some(point) { met.points.push(point) }
    } else if @bits_present(spell, edit near) is some(bits) {
      met.lengths.push(bits)
    }
  }

  met
}

fn Watch.point_passing(self, time: Tick, edit near: Bookmark) -> Mass? {
  proved require @place != :inside
  claim every position: Mass { (result == position) == @starts_to_pass(position, time) }

  (passed, rate) = @flow.flow_at(time, edit near)
  if rate == 0 { return none }
  if @place == :inlet { passed + @capacity } else { passed }
}

// A sensor inside doesn't judge what entered before the flow log began, which is below `capacity`.
fn Watch.bits_present(self, spell: Spell, edit near: Bookmark) -> Interval? {
  claim every position: Mass {
    spell.reaches(self, position) == (result is some(found) and found.has(position))
  }

  (low, _) = @flow.flow_at(spell.from, edit near)
  (high, _) = @flow.flow_at(spell.to, edit near)
  match @place {
    :inlet => Interval.between(low + @capacity, high + @capacity)
    :inside => Interval.between(max(low, @capacity), high + @capacity)
    :outlet => Interval.between(low, high)
  }
}
