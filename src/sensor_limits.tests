import ./samples { forked_flows, tick }
import ./timeline { Entry }
import ./units { mass_per_gram }

// A stage of 10 g flows at 1 g a second from 0 to 200, but for a stoppage from 100 to 150.
// The last 10 g are still inside at 200, so they meet the gap after a last reading there.
fn marked(
  place: Place,
  readings: [(Int, F64)],
  low: F64? = 1.0,
  high: F64? = 9.0,
  grace: Duration? = none,
) -> List<Text> {
  flows = forked_flows([(0, "a", 1), (0, "b", 0), (100, "a", 0), (150, "a", 1), (200, "b", 0)])
  sensor = Sensor { name: "s", stage: 1, place, max_gap: 100s, low, high, grace }
  series = Series {
    readings: readings.map(((second, value)) => Entry { time: tick(second), value }),
    max_gap: sensor.max_gap,
  }

  watch = Watch { sensor, series, place, flow: flows.meters[1], capacity: 10 * mass_per_gram }
  watch.marks().flat_map(
    mark => mark.pieces.map(
      each => "{mark.problem} {each.low.bit / mass_per_gram} {each.high.bit / mass_per_gram}"
    )
  )
}

test "a reading marks what passed as it held, or inside a stage all that was there" {
  readings = [
    (0, 1.0),
    (30, 9.5),
    (32, 10.0),
    (35, 9.0),
    (60, 0.5),
    (61, 5.0),
    (160, 5.0),
    (200, 5.0),
  ]
  expect marked(:outlet, readings) == ["low 60 61", "high 30 35"]
  expect marked(:inlet, readings) == ["low 70 71", "high 40 45", "unknown 0 10"]
  expect marked(:inside, readings) == ["low 60 71", "high 30 45", "unknown 0 10", "unknown 150 160"]
  expect marked(:outlet, readings, low: none) == ["high 30 35"]
  expect marked(:outlet, readings, high: none) == ["low 60 61"]
}

test "a reading or a gap during a stoppage only counts inside the stage" {
  readings = [(0, 5.0), (100, 0.0), (150, 5.0), (200, 5.0)]
  expect marked(:outlet, readings).is_empty()
  expect marked(:inlet, readings) == ["unknown 0 10"]
  expect marked(:inside, readings) == ["low 100 110", "unknown 0 10", "unknown 150 160"]
}

test "the last reading before a gap only counts against what's there as it's taken" {
  readings = [(0, 5.0), (50, 99.0), (160, 5.0), (200, 5.0)]
  expect marked(:outlet, readings) == ["high 50 50", "unknown 50 110"]
  expect marked(:inlet, readings) == ["high 60 60", "unknown 0 10", "unknown 60 120"]
  expect marked(:inside, readings)
    == ["high 50 60", "unknown 0 10", "unknown 50 120", "unknown 150 160"]
}

test "at an inlet or an outlet, a spike counts as the flow starts, and not as it stops" {
  expect marked(:outlet, [(150, 99.0)]) == ["high 100 100", "unknown 0 150"]
  expect marked(:inlet, [(0, 99.0)]) == ["high 10 10", "unknown 0 160"]
  expect marked(:outlet, [(each(-1, 100, 149, 200), 99.0)]) == ["unknown 0 150"]
}

test "what was inside when the flow log began is only unknown" {
  expect marked(:inside, [(-9, 99.0), (5, 5.0), (100, 5.0), (200, 5.0)])
    == ["high 10 15", "unknown 0 10", "unknown 150 160"]
}

test "a gap only matters to a sensor that has a limit" {
  expect marked(:outlet, []) == ["unknown 0 150"]
  expect marked(:outlet, [(20, 5.0), (30, 5.0)]) == ["unknown 0 20", "unknown 30 150"]
  expect marked(each(Place.all), [], low: none, high: none).is_empty()
}

test "an excursion of exactly the grace is forgiven, and a longer one is marked from its start" {
  place = each(Place.all)
  steady = [(0, 5.0), (100, 5.0), (200, 5.0)]
  readings = [(0, 5.0), (30, 9.5), (32, 0.5), (35, 9.0), (100, 5.0), (200, 5.0)]
  expect marked(place, readings, grace: 5s) == marked(place, steady)
  expect marked(place, readings, grace: 5s - 1us) == marked(place, readings)
}

test "separate excursions don't add up" {
  readings = [(0, 5.0), (30, 10.0), (35, 9.0), (36, 10.0), (41, 1.0), (42, 0.0), (48, 5.0)]
  expect marked(:outlet, readings, grace: 5s) == ["low 42 48", "unknown 48 150"]
}

test "an excursion is timed by the clock, through a stoppage and from before the flow log" {
  readings = [(-9, 5.0), (-4, 10.0), (2, 5.0), (99, 0.0), (151, 5.0), (200, 5.0)]
  expect marked(:outlet, readings, grace: 5s) == ["low 99 101", "high 0 2"]
  expect marked(:outlet, readings, grace: 6s) == ["low 99 101"]
  expect marked(:outlet, readings, grace: 52s).is_empty()
}

// Each of these may have lasted for 110 s, of which 101 s is a gap.
test "an excursion by a gap is timed as if it filled the gap, which is still unknown" {
  readings: List<(Int, F64)> = each(
    [(0, 5.0), (20, 5.0), (121, 10.0), (130, 5.0), (200, 5.0)],
    [(0, 5.0), (11, 10.0), (20, 10.0), (121, 5.0), (200, 5.0)],
    [(0, 5.0), (15, 10.0), (20, 10.0), (121, 0.0), (125, 5.0), (200, 5.0)],
  )
  expect marked(:inside, readings).any(mark => mark.starts_with("high"))
  expect marked(:inside, readings, grace: 110s - 1us) == marked(:inside, readings)
  expect marked(:inside, readings, grace: 110s)
    == ["unknown 0 10", "unknown 20 110", "unknown 150 160"]
}

test "a reading within the limits ends an excursion, even if a gap follows" {
  expect marked(:outlet, [(0, 5.0), (30, 10.0), (35, 5.0), (160, 5.0), (200, 5.0)], grace: 5s)
    == ["unknown 35 110"]
}

test "an excursion with a sensor's first or last reading is never forgiven" {
  readings = [(20, 10.0), (21, 5.0), (30, 0.0), (31, 0.0)]
  expect marked(:outlet, readings, grace: each(5s, Duration.from_ms(Int.max_value())))
    == ["low 30 31", "low 31 31", "high 20 21", "unknown 0 20", "unknown 31 150"]
  expect marked(:outlet, [], grace: 5s) == ["unknown 0 150"]
}
