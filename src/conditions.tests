import ./line { Place }
import ./samples { seconds, tick }
import ./timeline { Entry }
import ./trace { Passage }

// A quarter of the spool enters from 10 to 20, and the rest from 20 to 30. It all stays for 40 s.
fn measure(
  place: Place,
  readings: [(Int, F64)],
  max_gap: Duration,
  untraced: Int = 0,
) -> SensorRecord {
  passages: List<Passage> = [
    Passage { mass: 100, entered: seconds(10, 20), left: seconds(50, 60) },
    Passage { mass: 300, entered: seconds(20, 30), left: seconds(60, 70) },
  ]
  series = Series {
    readings: readings.map(((second, value)) => Entry { time: tick(second), value }),
    max_gap,
  }

  sensor = Sensor { name: "s", stage: 0, place, max_gap }
  crossing = samples.crossing(passages, untraced)
  describe(sensor, series, crossing, exposure.at_place(crossing, place))
}

fn SensorRecord.figures(self) -> Text {
  values = [@min, @average, @max].map(value => value.map(known => "{known}") else "?")
  "{@coverage} {@known_percent} {values.join(" ")}"
}

fn gap(last: Int?, next: Int?) -> Gap {
  Gap {
    last_reading: last.map(second => timestamp(tick(second))),
    next_reading: next.map(second => timestamp(tick(second))),
  }
}

test "the average is by mass, and readings just outside the spool's time don't count" {
  expect measure(:inlet, [(9, 99.0), (10, 4.0), (20, 8.0), (30, -99.0)], 10s).figures()
    == "complete 100.00 4 7 8"
}

test "inside a stage, the average is by mass and time" {
  // By 30, the average gram has spent 7.5 s of its 40 s.
  expect measure(:inside, [(0, 180.0), (30, 100.0), (70, 0.0)], 1m).figures()
    == "complete 100.00 100 115 180"
}

test "a long gap is listed once, and is left out of the average" {
  record = measure(:inlet, [(10, 4.0), (15, 5.0), (25, 8.0), (30, 8.0)], 9s)
  expect record.figures() == "partial 50.00 4 7 8"
  expect record.gaps == [gap(15, 25)]
}

test "a spool that passed during a gap doesn't get the last reading" {
  record = measure(:inlet, [(8, 4.0), (9, 4.0), (30, 4.0), (31, 4.0)], 20s)
  expect record.figures() == "unknown 0.00 ? ? ?"
  expect record.gaps == [gap(9, 30)]
  expect measure(:inside, [], 20s).gaps == [gap(none, none)]
}

test "a spike just before a gap counts as an extreme" {
  record = measure(:outlet, [(50, 4.0), (60, 400.0)], 10s)
  expect record.figures() == "partial 25.00 4 4 400"
  expect record.gaps == [gap(60, none)]
}

test "a spike isn't missed because a traced time was rounded up past it" {
  series = Series { readings: [Entry { time: 0, value: 400.0 }], max_gap: 1s }
  tally = tally_of(series, [Ramp { span: Span { from: 2, to: tick(1) }, start: 1.0, end: 1.0 }])
  expect tally.max == 400.0 and tally.average() is none
}

test "untraced material isn't covered, however little it is" {
  expect measure(:inlet, [(0, 1.0), (99, 1.0)], 1h, untraced: 100).figures()
    == "partial 80.00 1 1 1"
  expect units.percent(0.999999, is_all: false) == 99.99
}

test "a steady reading is its own average" {
  value = each(0.0, -285.123456789, 1e-300, 1e100)
  expect measure(:inside, [(0, value), (99, value)], 1h).average == value
}

expect round_to_seven_digits(-2.0 / 3.0) == -0.6666667

test "a spike from half a millisecond before the spool came doesn't count" {
  series = Series { readings: [Entry { time: 0, value: 400.0 }], max_gap: 1s }
  from = each(499, 500)
  tally = tally_of(series, [Ramp { span: Span { from, to: tick(1) }, start: 1.0, end: 1.0 }])
  expect (tally.max is none) == (from == 500)
}

test "gaps are listed once and in order, even if the times aren't" {
  series = Series { readings: [Entry { time: tick(10), value: 1.0 }], max_gap: 1s }
  ramps = [11, 5, 12].map(from => Ramp { span: seconds(from, from + 1), start: 1.0, end: 1.0 })
  expect tally_of(series, ramps).gaps == [0, 1]
}
