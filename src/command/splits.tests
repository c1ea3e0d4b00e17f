// Problems that are followed through the line's splits.
import server/scenarios
import ../samples { line_json, sensor, stage }
import ./inputs { Inputs, flow_log, prints, reading_log, winding_log }

test "each branch gets its own grams of a problem upstream" with scenarios {
  plant = Inputs {
    line: line_json(
      [
        stage("melter", kg: 3.0),
        stage("a", kg: 1.0, from: "melter"),
        stage("b", kg: 1.0, from: "melter"),
      ],
      [
        sensor("temp", "melter", "inside", max_gap: 1h, high: 290.0),
        sensor("pressure", "melter", "outlet", max_gap: 20m, high: 130.0),
      ],
    ),
    flows: flow_log([("a", "06:00=6 08:00=6"), ("b", "06:00=12 08:00=12")]),
    windings: winding_log([("A1", "a", "06:30", "07:30"), ("B1", "b", "06:30", "07:30")]),
    readings: reading_log([
      ("temp", "06:00=285 06:40=300 06:45=285 07:30=285"),
      ("pressure", "06:15=120 06:30=120 06:45=120 07:10=135 07:15=120 07:30=120"),
    ]),
  }

  expect plant.verdicts() == [
    "A1: fail, 2,500 g good + 2,000 g out + 1,500 g unknown",
    "temp high from 2,000 g to 3,500 g",
    "pressure unknown from 2,500 g to 5,000 g",
    "pressure high from 5,000 g to 5,500 g",
    "B1: fail, 5,000 g good + 4,000 g out + 3,000 g unknown",
    "temp high from 3,000 g to 6,000 g",
    "pressure unknown from 4,000 g to 9,000 g",
    "pressure high from 9,000 g to 10,000 g",
  ]
  expect plant.run("--text") == prints("two_branches.txt")
}

// The way from the sensor to outlet a takes 5/14 + 2/8 + 1/7 of an hour, which is just 45 minutes.
// So S2 is exactly what passed the sensor from 03:00 to 04:00.
fn twice_split(max_gap: Duration, readings: Str) -> Inputs {
  stages = [
    stage("main", kg: 5.0),
    stage("side", kg: 2.0, from: "main"),
    stage("a", kg: 1.0, from: "side"),
    stage("b", kg: 1.0, from: "side"),
    stage("c", kg: 1.0, from: "main"),
  ]
  Inputs {
    line: line_json(stages, [sensor("p", "main", "inlet", max_gap, high: 130.0)]),
    flows: flow_log([("a", "00:00=7 09:00=7"), ("b", "00:00=1"), ("c", "00:00=6")]),
    windings: winding_log([
      ("S1", "a", "02:45", "03:45"),
      ("S2", "a", "03:45", "04:45"),
      ("S3", "a", "04:45", "05:45"),
    ]),
    readings: reading_log([("p", readings)]),
  }
}

test "a problem that's exactly one spool long doesn't fail its neighbors" with scenarios {
  plant = twice_split(max_gap: 6h, readings: "00:00=120 03:00=140 04:00=120 09:00=120")

  expect plant.verdicts() == [
    "S1: pass, 7,000 g good + 0 g out + 0 g unknown",
    "S2: fail, 0 g good + 7,000 g out + 0 g unknown",
    "p high from 0 g to 7,000 g",
    "S3: pass, 7,000 g good + 0 g out + 0 g unknown",
  ]
  expect plant.run("--text") == prints("one_spool_long.txt")
}

test "a gap that starts exactly as a spool ends doesn't touch it, but a millisecond does"
    with scenarios {
  plant = twice_split(
    max_gap: 1h,
    readings: "01:00=120 02:00=120 03:00=120 04:00:00.001=120 05:00=120 06:00=120",
  )

  expect plant.verdicts() == [
    "S1: pass, 7,000 g good + 0 g out + 0 g unknown",
    "S2: unknown, 0 g good + 0 g out + 7,000 g unknown",
    "p unknown from 0 g to 7,000 g",
    "S3: unknown, 6,999 g good + 0 g out + 1 g unknown",
    "p unknown from 0 g to 1 g",
  ]
  expect plant.run("--text") == prints("gap_at_a_spools_end.txt")
}

test "a stoppage is followed along a chain of stages, past a drain that never runs" with scenarios {
  stages = [
    stage("dryer", kg: 6.0),
    stage("zone1", kg: 2.0, from: "dryer"),
    stage("zone2", kg: 1.0, from: "zone1", max_stay: 10m),
    stage("a", kg: 1.0, from: "zone2"),
    stage("b", kg: 1.0, from: "zone2"),
    stage("drain", kg: 0.5, from: "zone1"),
  ]
  plant = Inputs {
    line: line_json(stages, [sensor("zone-temp", "zone1", "inside", max_gap: 2h, high: 290.0)]),
    flows: flow_log([
      ("a", "06:00=6 08:00=0 08:20=6 10:00=6"),
      ("b", "06:00=6 08:00=0 08:20=6"),
      ("drain", "06:00=0"),
    ]),
    windings: winding_log([("A1", "a", "07:30", "09:20")]),
    readings: reading_log([("zone-temp", "06:00=285 08:05=300 08:15=285 10:00=285")]),
  }

  expect plant.verdicts() == [
    "A1: fail, 3,500 g good + 1,500 g out + 4,000 g unknown",
    "zone-temp unknown from 0 g to 5,500 g",
    "zone2 long_stay from 4,000 g to 4,500 g",
    "zone-temp high from 4,500 g to 5,500 g",
  ]
  expect plant.run("--text") == prints("stoppage_in_a_chain.txt")
}
