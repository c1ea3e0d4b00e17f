// Verdicts and findings. A test shows those, and test/expected/ has all that the run prints.
import server/scenarios
import ../samples { line_json, sensor, stage }
import ./inputs {
  Inputs, example, flow_log, pipe, pipe_line, prints, reading_log, refusal, winding_log,
}

test "the example's limits add only verdicts and findings to its report" with scenarios {
  plant = example("limits.json")
  report = plant.run("--text").stdout
  expect report.lines().filter(row => not is_of_quality(row))
    == prints("example.txt").stdout.lines()
  expect plant.verdicts() == [
    "A1: unknown, 14,000 g good + 0 g out + 4,000 g unknown",
    "dryer unknown_stay from 0 g to 4,000 g",
    "dryer-temp unknown from 0 g to 4,000 g",
    "B1: pass, 18,000 g good + 0 g out + 0 g unknown",
    "A2: fail, 10,200 g good + 6,400 g out + 1,000 g unknown",
    "melt-pressure high from 7,600 g to 13,600 g",
    "melter long_stay from 10,800 g to 14,000 g",
    "melt-pressure unknown from 16,600 g to 17,600 g",
    "B2: fail, 7,600 g good + 400 g out + 9,000 g unknown",
    "melter long_stay from 2,000 g to 2,400 g",
    "melt-pressure unknown from 5,000 g to 14,000 g",
    "A3: fail, 4,722 g good + 778 g out + 9,000 g unknown",
    "melt-pressure unknown from 0 g to 9,000 g",
    "dryer short_stay from 13,722 g to 14,500 g",
  ]
}

fn is_of_quality(row: Str) -> Bool {
  row.starts_with("  Verdict: ") or row.starts_with("  Finding: ")
}

test "a low above its high is refused, and nothing is written" with scenarios {
  line = pipe_line([sensor("pressure", "pipe", "outlet", max_gap: 20m, low: 130.0, high: 110.0)])
  expect Inputs { ..pipe(), line }.run()
    == refusal("line.json: sensor pressure has a low above its high")
}

test "exactly a limit is within it, and a sensor with no limit isn't judged" with scenarios {
  plant = Inputs {
    ..pipe(),
    line: pipe_line([
      sensor("pressure", "pipe", "outlet", max_gap: 20m, low: 110.1, high: 130.1),
      sensor("spare", "pipe", "inlet", max_gap: 20m),
    ]),
    readings: reading_log([
      ("pressure", "06:30=110.1 06:45=130.1"),
      ("pressure", "07:00=130.2 07:05=140 07:10=120 07:20=110 07:25=120 07:30=120"),
      ("spare", "06:00=1"),
    ]),
  }

  expect plant.verdicts() == [
    "S1: pass, 3,000 g good + 0 g out + 0 g unknown",
    "S2: fail, 1,500 g good + 1,500 g out + 0 g unknown",
    "pressure high from 0 g to 1,000 g",
    "pressure low from 2,000 g to 2,500 g",
  ]
  expect plant.run() == prints("exactly_a_limit.jsonl")
}

test "an empty or unfinished spool can't pass, and one with no limits isn't judged" with scenarios {
  plant = Inputs {
    line: line_json(
      [stage("a", kg: 1.0), stage("b", kg: 1.0)],
      [sensor("pressure", "a", "outlet", max_gap: 2h, low: 100.0, high: 130.0)],
    ),
    flows: flow_log([("a", "06:00=6 06:30=0 07:00=6 08:00=6"), ("b", "06:00=6")]),
    windings: winding_log([
      ("A1", "a", "06:30", "07:00"),
      ("A2", "a", "07:00", ""),
      ("B1", "b", "07:10", "08:00"),
    ]),
    readings: reading_log([("pressure", "06:00=120 08:00=120")]),
  }

  expect plant.verdicts() == [
    "A1: unknown, 0 g good + 0 g out + 0 g unknown",
    "A2: unknown, 6,000 g good + 0 g out + 0 g unknown",
    "B1",
  ]
  expect plant.run() == prints("empty_or_unfinished.jsonl")
}

test "a brief problem costs a whole gram, and findings that touch are joined" with scenarios {
  plant = Inputs {
    line: pipe_line([sensor("pressure", "pipe", "outlet", max_gap: 1h, low: 100.0, high: 130.0)]),
    flows: flow_log([("pipe", "06:00=3.6 08:00=3.6")]),  // a gram a second
    windings: winding_log([("S1", "pipe", "06:30", "07:00:00.75")]),
    readings: reading_log([
      ("pressure", "06:30=120 06:31:00.25=140 06:31:00.5=120"),
      ("pressure", "06:40:00.5=140 06:40:02.25=120 06:40:03.5=140 06:40:04.5=120"),
      ("pressure", "07:00:00.25=90 07:10=120"),
    ]),
  }

  expect plant.verdicts() == [
    "S1: fail, 1,793 g good + 7 g out + 0 g unknown",
    "pressure high from 60 g to 61 g",
    "pressure high from 600 g to 605 g",
    "pressure low from 1,799 g to 1,800 g",
  ]
  expect plant.run("--text") == prints("brief_problems.txt")
}

test "a stoppage only harms what's inside a stage" with scenarios {
  plant = Inputs {
    line: line_json(
      [stage("melter", kg: 2.0, max_stay: 30m), stage("pipe", kg: 1.0, from: "melter")],
      [
        sensor("temp", "pipe", "inside", max_gap: 1h, low: 280.0),
        sensor("pressure", "pipe", "outlet", max_gap: 1h, low: 100.0),
      ],
    ),
    flows: flow_log([("pipe", "06:00=6 07:00=0 07:30=6 09:00=6")]),
    windings: winding_log([("S1", "pipe", "06:40", "08:10")]),
    readings: reading_log([
      ("temp", "06:00=285 07:00=285 07:10=260 07:20=285 08:20=285"),
      ("pressure", "06:00=120 07:00=0 07:30=120 08:30=120"),
    ]),
  }

  expect plant.verdicts() == [
    "S1: fail, 3,000 g good + 3,000 g out + 0 g unknown",
    "temp low from 2,000 g to 3,000 g",
    "melter long_stay from 3,000 g to 5,000 g",
  ]
  expect plant.run("--text") == prints("stoppage.txt")
}

test "a stay that's too short is found, and so is one that's untraced" with scenarios {
  plant = Inputs {
    line: line_json([stage("dryer", kg: 6.0, min_stay: 45m, max_stay: 1h)]),
    flows: flow_log([("dryer", "06:00=6 08:00=12 09:00=12")]),
    windings: winding_log([
      ("S1", "dryer", "06:30", "07:30"),
      ("S2", "dryer", "07:30", "08:00"),
      ("S3", "dryer", "08:00", "08:45"),
    ]),
  }

  expect plant.verdicts() == [
    "S1: unknown, 3,000 g good + 0 g out + 3,000 g unknown",
    "dryer unknown_stay from 0 g to 3,000 g",
    "S2: pass, 3,000 g good + 0 g out + 0 g unknown",
    "S3: fail, 3,000 g good + 6,000 g out + 0 g unknown",
    "dryer short_stay from 3,000 g to 9,000 g",
  ]
  expect plant.run() == prints("short_stay.jsonl")
}
