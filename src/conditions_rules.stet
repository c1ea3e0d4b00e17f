// The terms that the claims about a sensor's record use.
part of conditions

// Some of the spool was at the sensor during this stretch.
spec fn is_met(series: Series, ramps: [Ramp], stretch: Int) -> Bool {
  any ramp in ramps { series.overlaps(stretch, ramp.span) }
}

spec fn is_gap_met(series: Series, ramps: [Ramp], stretch: Int) -> Bool {
  is_met(series, ramps, stretch) and not series.is_known(stretch)
}

pub spec fn are_gaps(gaps: [Gap], series: Series, ramps: [Ramp]) -> Bool {
  (every stretch: Size {
    if is_gap_met(series, ramps, stretch) {
      any gap in gaps { gap.is_of(series, stretch) }
    }
  })
    and every gap in gaps {
      any stretch: Size {
        is_gap_met(series, ramps, stretch) and gap.is_of(series, stretch)
      }
    }
}

spec fn Gap.is_of(self, series: Series, stretch: Int) -> Bool {
  @last_reading == series.readings.get(stretch - 1).map(reading => timestamp(reading.time))
    and @next_reading == series.readings.get(stretch).map(reading => timestamp(reading.time))
}
