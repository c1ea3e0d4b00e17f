// Which excursions a sensor's grace forgives.
import server/scenarios
import ../samples { line_json, sensor, stage }
import ./inputs { Inputs, example, flow_log, pipe, pipe_line, prints, reading_log, refusal }

const pressure =
  sensor("pressure", "pipe", "outlet", max_gap: 30m, low: 110.0, high: 130.0, grace: 2m)

// The pipe, with that sensor.
fn pipe_with_grace(readings: [Str]) -> Inputs {
  Inputs {
    ..pipe(),
    line: pipe_line([pressure]),
    readings: reading_log([("pressure", readings.join(" "))]),
  }
}

test "exactly the grace is forgiven, and a second more is judged from its start" with scenarios {
  plant =
    pipe_with_grace(["06:20=120", "06:40=140 06:42=120", "07:10=140 07:12:01=120", "07:40=120"])

  expect plant.verdicts() == [
    "S1: pass, 3,000 g good + 0 g out + 0 g unknown",
    "S2: fail, 2,798 g good + 202 g out + 0 g unknown",
    "pressure high from 1,000 g to 1,202 g",
  ]
  expect plant.run() == prints("exactly_the_grace.jsonl")
}

test "an excursion is timed as a whole, whichever spools it touches" with scenarios {
  plant = pipe_with_grace([
    "06:20=120 06:40=120",
    "06:58:30=135 06:59:30=140 07:00:30=135 07:01:30=120",  // 90 s on each spool
    "07:20=100 07:21=120",
    "07:40=120",
  ])

  expect plant.verdicts() == [
    "S1: fail, 2,850 g good + 150 g out + 0 g unknown",
    "pressure high from 2,850 g to 3,000 g",
    "S2: fail, 2,850 g good + 150 g out + 0 g unknown",
    "pressure high from 0 g to 150 g",
  ]
  expect plant.run("--text") == prints("excursion_on_two_spools.txt")
}

test "low and high make one excursion, but separate ones don't add up" with scenarios {
  plant = pipe_with_grace([
    "06:20=120",
    "06:40=140 06:41:30=130 06:42=140 06:43:30=120",  // two of 90 s
    "06:50=140 06:51=100 06:52=120",                  // one of 2 minutes
    "07:10=140 07:11:30=100 07:13=120",               // one of 3 minutes
    "07:40=120",
  ])

  expect plant.verdicts() == [
    "S1: pass, 3,000 g good + 0 g out + 0 g unknown",
    "S2: fail, 2,700 g good + 300 g out + 0 g unknown",
    "pressure high from 1,000 g to 1,150 g",
    "pressure low from 1,150 g to 1,300 g",
  ]
  expect plant.run("--text") == prints("low_then_high.txt")
}

test "an excursion goes on through a stoppage, and a stay has no grace" with scenarios {
  plant = Inputs {
    ..pipe_with_grace(["06:20=120 06:39:30=100 06:50:30=120 07:10=120 07:40=120"]),
    line: line_json([stage("pipe", kg: 1.0, max_stay: 1170s)], [pressure]),
    flows: flow_log([("pipe", "06:00=6 06:40=0 06:50=6 08:00=6")]),
  }

  expect plant.verdicts() == [
    "S1: fail, 950 g good + 1,050 g out + 0 g unknown",
    "pressure low from 950 g to 1,050 g",
    "pipe long_stay from 1,000 g to 2,000 g",
    "S2: pass, 3,000 g good + 0 g out + 0 g unknown",
  ]
  expect plant.run("--text") == prints("excursion_in_stoppage.txt")
}

test "an excursion goes on past a failed reading, and into the next file" with scenarios {
  plant = Inputs {
    ..pipe(),
    line: pipe_line([sensor("pressure", "pipe", "inlet", max_gap: 30m, low: 110.0, grace: 150s)]),
    readings: reading_log([("pressure", "06:10=120 06:30=100 06:31= 06:32=120 07:00=100 07:01=")]),
    later_readings: reading_log([("pressure", "07:02=105 07:04=120 07:30=120")]),
  }

  expect plant.verdicts() == [
    "S1: pass, 3,000 g good + 0 g out + 0 g unknown",
    "S2: fail, 2,600 g good + 400 g out + 0 g unknown",
    "pressure low from 1,000 g to 1,400 g",
  ]
  expect plant.run("--text") == prints("excursion_in_two_files.txt")
}

test "a grace works inside a stage, and only for its own sensor" with scenarios {
  plant = Inputs {
    ..pipe(),
    line: line_json(
      [stage("dryer", kg: 2.0), stage("pipe", kg: 0.5, from: "dryer")],
      [
        sensor("dew", "dryer", "inside", max_gap: 30m, high: -30.0),
        sensor("temp", "dryer", "inside", max_gap: 30m, low: 165.0, high: 175.0, grace: 1m),
      ],
    ),
    readings: reading_log([
      ("temp", "06:00=170 06:20=170 06:30=180 06:30:30=170"),
      ("temp", "06:50=170 07:10=170 07:30=170 07:50=170"),
      ("dew", "06:00=-40 06:20=-40 06:50=-40 07:10=-20 07:10:30=-40 07:30=-40 07:50=-40"),
    ]),
  }

  expect plant.verdicts() == [
    "S1: pass, 3,000 g good + 0 g out + 0 g unknown",
    "S2: fail, 1,500 g good + 1,500 g out + 0 g unknown",
    "dew high from 1,500 g to 3,000 g",
  ]
  expect plant.run("--text") == prints("grace_inside.txt")
}

test "a grace of 30m forgives the example's high pressure, and one of 29m doesn't" with scenarios {
  strict = example("limits.json").run("--text")
  expect example_with_grace("29m").run("--text") == strict
  expect example_with_grace("30m").run("--text").stdout
    == strict.stdout
      .replace("  Finding: melt-pressure high from 7,600 g to 13,600 g\n", "")
      .replace("10,200 g good + 6,400 g out", "13,400 g good + 3,200 g out")
}

fn example_with_grace(grace: Str) -> Inputs {
  line = example("limits.json").line.replace(`"high": 130`, "\"high\": 130, \"grace\": \"{grace}\"")
  Inputs { ..example(), line }
}

test "a grace of 0, or one with no limit, is refused, and nothing is written" with scenarios {
  (entry, reason) = each(
    (
      sensor("pressure", "pipe", "outlet", max_gap: 30m, low: 110.0, high: 130.0, grace: 0s),
      `needs a grace above 0, such as "90s" or "5m"`,
    ),
    (
      sensor("pressure", "pipe", "outlet", max_gap: 30m, grace: 2m),
      "has a grace, but no low or high",
    ),
  )
  expect Inputs { ..pipe(), line: pipe_line([entry]) }.run()
    == refusal("line.json: sensor pressure {reason}")
}
