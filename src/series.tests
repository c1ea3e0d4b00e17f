fn value_at(times: [Tick], time: Tick) -> F64? {
  series = Series { readings: times.map(at => Entry { time: at, value: F64(at) }), max_gap: 10us }
  series.value_during(series.stretch_at(time))
}

test "a reading holds through a gap of exactly the allowed length" {
  expect value_at([0, 10, 21, 22], each(0, 9)) == 0.0
  expect value_at([0, 10, 21, 22], 21) == 21.0
}

test "all of a longer gap is unknown" { expect value_at([0, 10, 21, 22], each(10, 11, 20)) is none }

test "nothing is known before the first reading, or after the last" {
  expect value_at([0, 10], each(-1, 11)) is none
  expect value_at([], 0) is none
}
