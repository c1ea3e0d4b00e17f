// The terms that the claims about a sensor's record use.
part of conditions

// Some of the spool was at the sensor during this stretch.
spec fn is_met(series: Series, ramps: [Ramp], stretch: Int) -> Bool {
  any ramp in ramps { series.overlaps(stretch, ramp.span) }
}

spec fn is_gap_met(series: Series, ramps: [Ramp], stretch: Int) -> Bool {
  is_met(series, ramps, stretch) and not series.is_known(stretch)
}

pub spec fn are_gaps(gaps: [Gap], series: Series, ramps: [Ramp]) -> Bool {
  (every stretch: Size {
    if is_gap_met(series, ramps, stretch) {
      any gap in gaps { gap.is_of(series, stretch) }
    }
  })
    and every gap in gaps {
      any stretch: Size {
        is_gap_met(series, ramps, stretch) and gap.is_of(series, stretch)
      }
    }
}

spec fn Gap.is_of(self, series: Series, stretch: Int) -> Bool {
  @last_reading == series.readings.get(stretch - 1).map(reading => timestamp(reading.time))
    and @next_reading == series.readings.get(stretch).map(reading => timestamp(reading.time))
}

// A reading counts toward the extremes if it held while the spool was there. The last one before a
// gap holds for no time, so it has to have been taken then, or less than half a millisecond before.
spec fn counts(series: Series, span: Span, stretch: Int) -> Bool {
  stretch > 0
    and series.overlaps(stretch, span)
    and (series.is_known(stretch) or series.readings[stretch - 1].time > span.from - 500)
}

pub spec fn are_extremes(low: F64?, high: F64?, series: Series, ramps: [Ramp]) -> Bool {
  (if low is some(value) {
    any ramp in ramps { is_read(value, series, ramp.span) }
  })
    and (if high is some(value) {
      any ramp in ramps { is_read(value, series, ramp.span) }
    })
    and every ramp in ramps {
      every i, reading in series.readings {
        if counts(series, ramp.span, i + 1) { is_between(low, reading.value, high) }
      }
    }
}

spec fn is_read(value: F64, series: Series, span: Span) -> Bool {
  any i, reading in series.readings { counts(series, span, i + 1) and value == reading.value }
}

spec fn is_between(low: F64?, value: F64, high: F64?) -> Bool {
  low is some(lowest) and high is some(highest) and lowest <= value <= highest
}

// The extremes have gone just far enough to take in what counts of the first `count` stretches.
spec fn Tally.widens(self, before: Tally, series: Series, span: Span, count: Int) -> Bool {
  if before.min is some(low) and low.is_nan() or before.max is some(high) and high.is_nan() {
    return true
  }

  (if before.min is some(was) { @min is some(now) and now <= was })
    and (if before.max is some(was) { @max is some(now) and now >= was })
    and (if @min is some(value) { before.min == value or is_read(value, series, span) })
    and (if @max is some(value) { before.max == value or is_read(value, series, span) })
    and every i, reading in series.readings {
      if i + 1 < count and counts(series, span, i + 1) { is_between(@min, reading.value, @max) }
    }
}
