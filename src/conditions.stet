// What a sensor read while a spool's material was there.
import json { Json }
import time { Timestamp }
import ./exposure { Ramp }
import ./line { Sensor }
import ./series { Series }
import ./trace { Crossing }
import ./units { Percent, Tick, timestamp }

// The average and the extremes are those of the known part.
pub data SensorRecord {
  sensor: Text,
  coverage: Coverage,
  known_percent: Percent,
  average: F64?,
  min: F64?,
  max: F64?,
  gaps: List<Gap>,
}

pub type Coverage = complete | partial | unknown

// A time when the sensor was silent, of which the spool met at least a part.
pub data Gap { last_reading: Timestamp?, next_reading: Timestamp? }

pub SensorRecord is Json { writes_null = true }
pub Gap is Json { writes_null = true }

data Tally {
  known: F64 = 0.0,     // the weight that has a value
  unknown: F64 = 0.0,   // the weight that falls in gaps
  weighted: F64 = 0.0,  // the sum of each value times its weight
  min: F64? = none,
  max: F64? = none,
  gaps: List<Size> = [],  // as stretches of the series
}

pub fn describe(sensor: Sensor, series: Series, crossing: Crossing) -> SensorRecord {
  seen = exposure.at_place(crossing, sensor.place)
  var tally = Tally {}
  for ramp in seen.ramps { tally.add_ramp(series, ramp) }
  tally.gaps.sort()
  tally.gaps.dedup()

  average = tally.average()
  is_complete = average is not none and tally.gaps.is_empty() and seen.mass == crossing.whole()
  known_share = if average is none { 0.0 } else { tally.known / (tally.known + tally.unknown) }
  SensorRecord {
    sensor: sensor.name,
    coverage: if is_complete { :complete } else if average is none { :unknown } else { :partial },
    known_percent: units.percent(known_share * crossing.share_of(seen.mass), is_all: is_complete),
    average,
    min: tally.min,
    max: tally.max,
    gaps: tally.gaps.map(stretch => Gap {
      last_reading: series.reading_before(stretch).map(reading => timestamp(reading.time)),
      next_reading: series.reading_after(stretch).map(reading => timestamp(reading.time)),
    }),
  }
}

fn Tally.add_ramp(edit self, series: Series, ramp: Ramp) {
  var stretch = series.stretch_at(ramp.span.from), from = ramp.span.from
  while from < ramp.span.to {
    to = min(ramp.span.to, series.reading_after(stretch)?.time else ramp.span.to)
    weight = ramp.area(from, to)
    if series.value_during(stretch) is some(value) {
      @known += weight
      @weighted += weight * value
      @add_extreme(value)
    } else {
      @unknown += weight
      @gaps.push(stretch)

      // The last reading before a gap fills none of it, but the material that was there did meet
      // it, and it may be the very spike that broke the sensor.
      if series.reading_before(stretch) is some(last) and is_same_instant(last.time, from) {
        @add_extreme(last.value)
      }
    }

    from = to
    stretch += 1
  }
}

// Tracing may round a time up by a few ticks.
fn is_same_instant(reading: Tick, traced: Tick) -> Bool { units.nearest_ms(traced - reading) == 0 }

fn Tally.add_extreme(edit self, value: F64) {
  @min = min(@min else value, value)
  @max = max(@max else value, value)
}

fn Tally.average(self) -> F64? {
  if @known <= 0.0 { return none }

  // Rounding could otherwise take it just past a reading that has more digits.
  round_to_seven_digits(@weighted / @known).clamp(try @min, try @max)
}

// Later digits would mostly show the rounding of traced times.
fn round_to_seven_digits(value: F64) -> F64 {
  (digits, exponent) = value.decimal_digits() else panic("readings are finite, so their average is")
  extra = max("{digits.abs()}".size - 7, 0)
  rounded = digits.mul_div(1, Int(10).pow(extra), :half_even) else panic("dividing can't overflow")
  F64.from_decimal(rounded, exponent + extra)
}
