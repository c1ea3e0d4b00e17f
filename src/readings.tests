import ./samples { readings_csv, tick }

fn collect(files: [Text]) -> Readings { samples.read_readings(samples.forked_line(), files) }

test "overlapping logs are merged, without their failed readings" {
  readings = collect([
    readings_csv([(20, "heat", "2.5"), (30, "heat", ""), (10, "heat", "-1e2")]),
    readings_csv([(20, "heat", "2.50"), (5, "pressure", "7"), (5, "door", "open")]),
  ])
  expect readings.by_sensor.map(series => series.readings.size) == [0, 2, 1]
  expect readings.by_sensor[1].readings
    == [Entry { time: tick(10), value: -100.0 }, Entry { time: tick(20), value: 2.5 }]
  expect readings.strangers == ["door"]
}

test "readings that disagree are refused" {
  expect collect([
    readings_csv([(1, "heat", "1")]),
    readings_csv([(1, "heat", "2")]),
  ]) fails Mistake { message: "sensor heat has two different values at 1970-01-01T00:00:01Z", .. }
}

test "a value has to be a number" {
  expect collect([
    readings_csv([(1, "heat", each("hot", "NaN", "inf", "1e101", "-1e101"))]),
  ]) fails Mistake { line_number: 2, .. }
}

test "a value is kept as it was logged, up to the limits" {
  value = each(285.123456789012, 1e-300, 1e100, -1e100)
  expect collect([readings_csv([(1, "heat", "{value}")])]).by_sensor[1].readings
    == [Entry { time: tick(1), value }]
}
