import ./samples { forked_flows, tick }
import ./timeline { Entry }
import ./units { mass_per_gram }

// A stage of 10 g flows at 1 g a second from 0 to 200, but for a stoppage from 100 to 150.
// The last 10 g are still inside at 200, so they meet the gap after a last reading there.
fn marked(place: Place, readings: [(Int, F64)], low: F64? = 1.0, high: F64? = 9.0) -> List<Text> {
  flows = forked_flows([(0, "a", 1), (0, "b", 0), (100, "a", 0), (150, "a", 1), (200, "b", 0)])
  sensor = Sensor { name: "s", stage: 1, place, max_gap: 100s, low, high }
  series = Series {
    readings: readings.map(((second, value)) => Entry { time: tick(second), value }),
    max_gap: sensor.max_gap,
  }

  marks(sensor, series, place, flows.meters[1], 10 * mass_per_gram).flat_map(
    mark => mark.positions.map(
      each => "{mark.problem} {each.low / mass_per_gram} {each.high / mass_per_gram}"
    )
  )
}

test "a reading marks what passed as it held, or inside a stage all that was there" {
  readings = [
    (0, 1.0),
    (30, 9.5),
    (32, 10.0),
    (35, 9.0),
    (60, 0.5),
    (61, 5.0),
    (160, 5.0),
    (200, 5.0),
  ]
  expect marked(:outlet, readings) == ["low 60 61", "high 30 35"]
  expect marked(:inlet, readings) == ["low 70 71", "high 40 45", "unknown 0 10"]
  expect marked(:inside, readings) == ["low 60 71", "high 30 45", "unknown 0 10", "unknown 150 160"]
  expect marked(:outlet, readings, low: none) == ["high 30 35"]
  expect marked(:outlet, readings, high: none) == ["low 60 61"]
}

test "a reading or a gap during a stoppage only counts inside the stage" {
  readings = [(0, 5.0), (100, 0.0), (150, 5.0), (200, 5.0)]
  expect marked(:outlet, readings).is_empty()
  expect marked(:inlet, readings) == ["unknown 0 10"]
  expect marked(:inside, readings) == ["low 100 110", "unknown 0 10", "unknown 150 160"]
}

test "the last reading before a gap only counts against what's inside as it's taken" {
  readings = [(0, 5.0), (50, 99.0), (160, 5.0), (200, 5.0)]
  expect marked(:outlet, readings) == ["unknown 50 110"]
  expect marked(:inlet, readings) == ["unknown 0 10", "unknown 60 120"]
  expect marked(:inside, readings)
    == ["high 50 60", "unknown 0 10", "unknown 50 120", "unknown 150 160"]
}

test "what was inside when the flow log began is only unknown" {
  expect marked(:inside, [(-9, 99.0), (5, 5.0), (100, 5.0), (200, 5.0)])
    == ["high 10 15", "unknown 0 10", "unknown 150 160"]
}

test "a gap only matters to a sensor that has a limit" {
  expect marked(:outlet, []) == ["unknown 0 150"]
  expect marked(:outlet, [(20, 5.0), (30, 5.0)]) == ["unknown 0 20", "unknown 30 150"]
  expect marked(each(Place.all), [], low: none, high: none).is_empty()
}
