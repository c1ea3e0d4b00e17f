// The terms that the claims about a sensor's record use.
part of conditions

// Some of the spool was at the sensor during this stretch.
spec fn is_met(series: Series, ramps: [Ramp], stretch: Int) -> Bool {
  any ramp in ramps { series.overlaps(stretch, ramp.span) }
}

spec fn is_gap_met(series: Series, ramps: [Ramp], stretch: Int) -> Bool {
  is_met(series, ramps, stretch) and not series.is_known(stretch)
}

pub spec fn are_gaps(gaps: [Gap], series: Series, ramps: [Ramp]) -> Bool {
  (every stretch: Size {
    if is_gap_met(series, ramps, stretch) {
      any gap in gaps { gap.is_of(series, stretch) }
    }
  })
    and every gap in gaps {
      any stretch: Size {
        is_gap_met(series, ramps, stretch) and gap.is_of(series, stretch)
      }
    }
}

spec fn Gap.is_of(self, series: Series, stretch: Int) -> Bool {
  @last_reading == series.readings.get(stretch - 1).map(reading => timestamp(reading.time))
    and @next_reading == series.readings.get(stretch).map(reading => timestamp(reading.time))
}

// A reading counts toward the extremes if it held while the spool was there. The last one before a
// gap holds for no time, so it has to have been taken then, or less than half a millisecond before.
spec fn counts(series: Series, span: Span, stretch: Int) -> Bool {
  stretch > 0
    and series.overlaps(stretch, span)
    and (series.is_known(stretch) or series.readings[stretch - 1].time > span.from - 500)
}

pub spec fn are_extremes(low: F64?, high: F64?, series: Series, ramps: [Ramp]) -> Bool {
  (if low is some(value) {
    any ramp in ramps { is_read(value, series, ramp.span) }
  })
    and (if high is some(value) {
      any ramp in ramps { is_read(value, series, ramp.span) }
    })
    and every ramp in ramps {
      every i, reading in series.readings {
        if counts(series, ramp.span, i + 1) { is_between(low, reading.value, high) }
      }
    }
}

spec fn is_read(value: F64, series: Series, span: Span) -> Bool {
  any i, reading in series.readings { counts(series, span, i + 1) and value == reading.value }
}

spec fn is_between(low: F64?, value: F64, high: F64?) -> Bool {
  low is some(lowest) and high is some(highest) and lowest <= value <= highest
}

// The extremes have gone just far enough to take in what counts of the first `count` stretches.
spec fn Tally.widens(self, before: Tally, series: Series, span: Span, count: Int) -> Bool {
  if before.min is some(low) and low.is_nan() or before.max is some(high) and high.is_nan() {
    return true
  }

  (if before.min is some(was) { @min is some(now) and now <= was })
    and (if before.max is some(was) { @max is some(now) and now >= was })
    and (if @min is some(value) { before.min == value or is_read(value, series, span) })
    and (if @max is some(value) { before.max == value or is_read(value, series, span) })
    and every i, reading in series.readings {
      if i + 1 < count and counts(series, span, i + 1) { is_between(@min, reading.value, @max) }
    }
}

// The two sides of an average: the weight that has a value, and each value times its weight.
pub spec data Sums { known: F64, weighted: F64 }

spec fn Tally.sums(self) -> Sums { Sums { known: @known, weighted: @weighted } }

pub spec fn sums_of(series: Series, ramps: [Ramp]) -> Sums {
  last = ramps.last() else return Sums { known: 0.0, weighted: 0.0 }
  sums_of(series, ramps[..ramps.size - 1]).with_ramp(series, last, series.readings.size + 1)
}

// Adds each of the first `count` stretches that's known, for just the time that it shares with the
// ramp.
spec fn Sums.with_ramp(self, series: Series, ramp: Ramp, count: Int) -> Sums {
  if count <= 0 { return self }
  stretch = count - 1
  before = @with_ramp(series, ramp, stretch)
  if not (series.is_known(stretch) and series.overlaps(stretch, ramp.span)) { return before }

  reading = series.readings[stretch - 1]
  weight =
    ramp.area(max(ramp.span.from, reading.time), min(ramp.span.to, series.readings[stretch].time))
  Sums { known: before.known + weight, weighted: before.weighted + weight * reading.value }
}

pub spec fn meets_known(series: Series, ramps: [Ramp]) -> Bool {
  any stretch: Size { series.is_known(stretch) and is_met(series, ramps, stretch) }
}

// The last reading before a gap could be anything, and so could one that only held while the spool
// was elsewhere. The average would be made from the very same sums.
pub proof fn only_known_values_count(series: Series, other: Series, ramps: [Ramp]) {
  require differ_only_unseen(series, other, ramps)
  claim identical(sums_of(series, ramps), sums_of(other, ramps))

  if ramps.last() is some(last) {
    earlier = ramps[..ramps.size - 1]
    only_known_values_count(series, other, earlier)
    same_ramp(sums_of(series, earlier), series, other, last, series.readings.size + 1)
  }
}

spec fn differ_only_unseen(series: Series, other: Series, ramps: [Ramp]) -> Bool {
  series.max_gap == other.max_gap
    and series.readings.size == other.readings.size
    and every i, reading in series.readings {
      reading.time == other.readings[i].time
        and if series.is_known(i + 1) and is_met(series, ramps, i + 1) {
          identical(reading.value, other.readings[i].value)
        }
    }
}

proof fn same_ramp(sums: Sums, series: Series, other: Series, ramp: Ramp, count: Int) {
  require differ_only_unseen(series, other, [ramp])
  claim identical(sums.with_ramp(series, ramp, count), sums.with_ramp(other, ramp, count))

  if count > 0 { same_ramp(sums, series, other, ramp, count - 1) }
}

proof fn skips(sums: Sums, series: Series, ramp: Ramp, from: Int, to: Int) {
  require 0 <= from <= to
  require every stretch in from..to {
    not (series.is_known(stretch) and series.overlaps(stretch, ramp.span))
  }

  claim identical(sums.with_ramp(series, ramp, to), sums.with_ramp(series, ramp, from))

  if from < to { skips(sums, series, ramp, from, to - 1) }
}

proof fn nothing_known(series: Series, ramps: [Ramp]) {
  claim if not meets_known(series, ramps) { sums_of(series, ramps).known == 0.0 }

  if ramps.last() is some(last) and not meets_known(series, ramps) {
    earlier = ramps[..ramps.size - 1]
    nothing_known(series, earlier)
    skips(sums_of(series, earlier), series, last, 0, series.readings.size + 1)
  }
}
