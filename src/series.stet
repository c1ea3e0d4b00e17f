// One sensor's readings, and what they say about the time between them.
import ./timeline { Entry }
import ./units { Span, Tick }

pub data Series { readings: List<Entry<F64>>, max_gap: Duration }
  where every i in 1..readings.size { readings[i - 1].time < readings[i].time },
    every reading in readings { not reading.value.is_nan() }

// The readings cut time into *stretches*. Stretch n is the time when n readings have been taken, so
// the first has no start, and the last has no end.
pub fn Series.stretch_at(self, time: Tick) -> Size {
  claim result <= @readings.size
  claim result == 0 or @readings[result - 1].time <= time
  claim result == @readings.size or time < @readings[result].time

  @readings.partition_point(reading => reading.time <= time)
}

pub fn Series.is_in_stretch(self, time: Tick, stretch: Size) -> Bool {
  stretch <= @readings.size
    and (stretch == 0 or @readings[stretch - 1].time <= time)
    and (stretch == @readings.size or time < @readings[stretch].time)
}

pub fn Series.reading_before(self, stretch: Size) -> Entry<F64>? { @readings.get(stretch - 1) }

pub fn Series.reading_after(self, stretch: Size) -> Entry<F64>? { @readings.get(stretch) }

// A reading holds until the next, if that comes soon enough. Otherwise the whole stretch is
// unknown.
pub fn Series.value_during(self, stretch: Size) -> F64? {
  claim (result is not none)
    == (0 < stretch < @readings.size
      and @readings[stretch].time - @readings[stretch - 1].time <= @max_gap.micros())
  claim if result is some(value) { identical(value, @readings[stretch - 1].value) }

  before = try @reading_before(stretch)
  after = try @reading_after(stretch)
  if after.time - before.time <= @max_gap.micros() { before.value } else { none }
}

// The stretch lies between two readings that are no further apart than allowed. Any other is a gap.
pub spec fn Series.is_known(self, stretch: Int) -> Bool {
  0 < stretch < @readings.size
    and @readings[stretch].time - @readings[stretch - 1].time <= @max_gap.micros()
}

// The stretch and the span have at least a tick in common.
pub spec fn Series.overlaps(self, stretch: Int, span: Span) -> Bool {
  0 <= stretch <= @readings.size
    and (stretch == 0 or @readings[stretch - 1].time < span.to)
    and (stretch == @readings.size or span.from < @readings[stretch].time)
}

// If a sensor was silent for longer than allowed, no moment of that silence has a value.
pub proof fn silence_is_never_filled(series: Series, from: Tick, to: Tick, time: Tick) {
  require to - from > series.max_gap.micros(), from <= time < to
  require every reading in series.readings { reading.time <= from or to <= reading.time }
  claim series.value_during(series.stretch_at(time)) is none
}
