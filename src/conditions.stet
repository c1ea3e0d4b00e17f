// What a sensor read while a spool's material was there.
part conditions_rules

import json { Json }
import time { Timestamp }
import ./exposure { Exposure, Ramp }
import ./line { Sensor }
import ./series { Series }
import ./trace { Crossing }
import ./units { Percent, Span, Tick, timestamp }

// The average and the extremes are those of the known part.
pub data SensorRecord {
  sensor: Text,
  coverage: Coverage,
  known_percent: Percent,
  average: F64?,
  min: F64?,
  max: F64?,
  gaps: List<Gap>,
}

pub type Coverage = complete | partial | unknown

// A time when the sensor was silent, of which the spool met at least a part.
pub data Gap { last_reading: Timestamp?, next_reading: Timestamp? }

pub SensorRecord is Json { writes_null = true }
pub Gap is Json { writes_null = true }

data Tally {
  known: F64 = 0.0,     // the weight that has a value
  unknown: F64 = 0.0,   // the weight that falls in gaps
  weighted: F64 = 0.0,  // the sum of each value times its weight
  min: F64? = none,
  max: F64? = none,
  gaps: List<Size> = [],  // as stretches of the series
}

pub fn describe(
  sensor: Sensor,
  series: Series,
  crossing: Crossing,
  seen: Exposure,
) -> SensorRecord {
  // The sensor is judged in its own stage and place, and by its own limit.
  proved require sensor.stage == crossing.stage and series.max_gap == sensor.max_gap
  proved require identical(seen, exposure.at_place(crossing, sensor.place))

  // The gaps are those that the spool met.
  claim are_gaps(result.gaps, series, seen.ramps)

  // Coverage is complete just if there's an average, no gap, and nothing that's untraced.
  claim (result.coverage == :complete)
    == (result.average is not none and result.gaps.is_empty() and seen.mass == crossing.whole())
  claim (result.coverage == :unknown) == (result.average is none)
  claim (result.known_percent == 100) == (result.coverage == :complete)

  // The extremes are the lowest and the highest of the readings that the spool met.
  claim are_extremes(result.min, result.max, series, seen.ramps)

  // The average is of the known times alone, so a spool that only met gaps has none.
  spec sums = sums_of(series, seen.ramps)
  claim (result.average is none) == (sums.known <= 0.0)
  claim if result.average is some(average) {
    result.min is some(low)
      and result.max is some(high)
      and identical(average, round_to_seven_digits(sums.weighted / sums.known).clamp(low, high))
  }

  claim if not meets_known(series, seen.ramps) { result.average is none }

  proof nothing_known(series, seen.ramps)
  tally = tally_of(series, seen.ramps)
  average = tally.average()
  is_complete = average is not none and tally.gaps.is_empty() and seen.mass == crossing.whole()
  known_share = if average is none { 0.0 } else { tally.known / (tally.known + tally.unknown) }
  SensorRecord {
    sensor: sensor.name,
    coverage: if is_complete { :complete } else if average is none { :unknown } else { :partial },
    known_percent: units.percent(known_share * crossing.share_of(seen.mass), is_all: is_complete),
    average,
    min: tally.min,
    max: tally.max,
    gaps: tally.gaps.map(stretch => Gap {
      last_reading: series.reading_before(stretch).map(reading => timestamp(reading.time)),
      next_reading: series.reading_after(stretch).map(reading => timestamp(reading.time)),
    }),
  }
}

fn tally_of(series: Series, ramps: [Ramp]) -> Tally {
  claim every stretch: Size {
    result.gaps.has(stretch) == is_gap_met(series, ramps, stretch)
  }

  claim are_extremes(result.min, result.max, series, ramps)
  claim identical(result.sums(), sums_of(series, ramps))

  var tally = Tally {}, first: Size = 0
  for at, ramp in ramps {
    invariant identical(tally.sums(), sums_of(series, ramps[..at]))
    invariant every stretch: Size {
      tally.gaps.has(stretch) == is_gap_met(series, ramps[..at], stretch)
    }

    // There may be many ramps between two readings, and then only one of them needs a search.
    if not series.is_in_stretch(ramp.span.from, first) { first = series.stretch_at(ramp.span.from) }
    tally.add_ramp(series, ramp, first)
  }

  tally.gaps.sort()
  tally.gaps.dedup()
  tally
}

fn Tally.add_ramp(edit self, series: Series, ramp: Ramp, first: Size) {
  proved require series.is_in_stretch(ramp.span.from, first)
  claim every each: Size {
    @gaps.has(each)
      == ((old @gaps).has(each) or series.overlaps(each, ramp.span) and not series.is_known(each))
  }

  claim @widens(old self, series, ramp.span, series.readings.size + 1)
  claim identical(@sums(), (old self).sums().with_ramp(series, ramp, series.readings.size + 1))

  var stretch = first, from = ramp.span.from
  proof skips(@sums(), series, ramp, 0, stretch)
  while from < ramp.span.to {
    invariant identical(@sums(), (old self).sums().with_ramp(series, ramp, stretch))
    invariant @widens(old self, series, ramp.span, stretch)
    invariant if from < ramp.span.to {
      series.overlaps(stretch, ramp.span)
        and from
          == if stretch == 0 {
            ramp.span.from
          } else {
            max(ramp.span.from, series.readings[stretch - 1].time)
          }
    } else {
      every later: Int {
        if later >= stretch { not series.overlaps(later, ramp.span) }
      }
    }

    invariant every each: Size {
      @gaps.has(each)
        == ((old @gaps).has(each)
          or each < stretch and series.overlaps(each, ramp.span) and not series.is_known(each))
    }

    to = min(ramp.span.to, series.reading_after(stretch)?.time else ramp.span.to)
    weight = ramp.area(from, to)
    if series.value_during(stretch) is some(value) {
      @known += weight
      @weighted += weight * value
      @add_extreme(value)
    } else {
      @unknown += weight
      @gaps.push(stretch)

      // The last reading before a gap fills none of it, but the material that was there did meet
      // it, and it may be the very spike that broke the sensor.
      if series.reading_before(stretch) is some(last) and is_same_instant(last.time, from) {
        @add_extreme(last.value)
      }
    }

    from = to
    stretch += 1
  }

  proof skips((old self).sums(), series, ramp, stretch, series.readings.size + 1)
}

// Tracing may round a time up by a few ticks.
fn is_same_instant(reading: Tick, traced: Tick) -> Bool { units.nearest_ms(traced - reading) == 0 }

fn Tally.add_extreme(edit self, value: F64) {
  @min = min(@min else value, value)
  @max = max(@max else value, value)
}

fn Tally.average(self) -> F64? {
  if @known <= 0.0 { return none }

  // Rounding could otherwise take it just past a reading that has more digits.
  round_to_seven_digits(@weighted / @known).clamp(try @min, try @max)
}

// Later digits would mostly show the rounding of traced times.
fn round_to_seven_digits(value: F64) -> F64 {
  (digits, exponent) = value.decimal_digits() else panic("readings are finite, so their average is")
  extra = max("{digits.abs()}".size - 7, 0)
  rounded = digits.mul_div(1, Int(10).pow(extra), :half_even) else panic("dividing can't overflow")
  F64.from_decimal(rounded, exponent + extra)
}
