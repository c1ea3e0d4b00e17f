// The terms that the claims about a sensor's limits use.
part of sensor_limits

// The bit that leaves a stage at `position` has this problem at the sensor.
pub spec fn has_problem(
  problem: Fault,
  sensor: Sensor,
  series: Series,
  place: Place,
  flow: Meter,
  capacity: Int,
  position: Int,
) -> Bool {
  if sensor.low is none and sensor.high is none { return false }
  is_untraced = place != :outlet and 0 <= position < capacity
  problem == :unknown and is_untraced or any stretch: Size {
    meets(problem, sensor, series, place, flow, capacity, position, stretch)
  }
}

spec fn meets(
  problem: Fault,
  sensor: Sensor,
  series: Series,
  place: Place,
  flow: Meter,
  capacity: Int,
  position: Int,
  stretch: Size,
) -> Bool {
  if stretch > series.readings.size { return false }
  was_there = any time in first_tick..last_tick {
    series.is_in_stretch(time, stretch) and is_at(place, flow, capacity, position, time)
  }

  if problem == :unknown { return was_there and not series.is_known(stretch) }
  if stretch == 0 { return false }

  reading = series.readings[stretch - 1]
  was_inside = position >= capacity and position - capacity < flow.flowed(reading.time) <= position
  is_beyond(problem, sensor, reading.value)
    and if series.is_known(stretch) { was_there } else { place == :inside and was_inside }
}

spec fn is_beyond(problem: Fault, sensor: Sensor, value: F64) -> Bool {
  match problem {
    :low => sensor.low is some(limit) and limit > value
    :high => sensor.high is some(limit) and limit < value
    else => false
  }
}

// The bit is known to be at this place for some of the tick that starts at `time`.
spec fn is_at(place: Place, flow: Meter, capacity: Int, position: Int, time: Int) -> Bool {
  match place {
    :inlet => flow.passes(position - capacity, time)
    :inside => 0 <= position - capacity < flow.flowed(time + 1) and flow.flowed(time) <= position
    :outlet => flow.passes(position, time)
  }
}

spec fn Spell.reaches(self, place: Place, flow: Meter, capacity: Int, position: Int) -> Bool {
  match place {
    :inlet => flow.flowed(@from) <= position - capacity < flow.flowed(@to)
    :inside => 0 <= position - capacity < flow.flowed(@to) and flow.flowed(@from) <= position
    :outlet => flow.flowed(@from) <= position < flow.flowed(@to)
  }
}

spec fn is_in_spells(
  spells: [Spell],
  problem: Fault,
  sensor: Sensor,
  series: Series,
  stretch: Size,
) -> Bool {
  if spell_in(stretch, problem, sensor, series) is some(own) {
    any spell in spells { spell.from <= own.from and own.to <= spell.to }
  }
}

proof fn in_a_spell(
  problem: Fault,
  sensor: Sensor,
  series: Series,
  place: Place,
  flow: Meter,
  capacity: Int,
  position: Int,
  stretch: Size,
  spells: [Spell],
) {
  require meets(problem, sensor, series, place, flow, capacity, position, stretch)
  require is_in_spells(spells, problem, sensor, series, stretch)
  claim any spell in spells { spell.reaches(place, flow, capacity, position) }

  if spell_in(stretch, problem, sensor, series) is some(own)
      and spells.first_where(each => each.from <= own.from and own.to <= each.to) is some(spell) {
    prove every time in own.from..=own.to {
      flow.flowed(spell.from) <= flow.flowed(time) <= flow.flowed(spell.to)
    }
  }
}
