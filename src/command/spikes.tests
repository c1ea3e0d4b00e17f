// A *spike* is a reading beyond a limit that's the last before a gap, so it holds for no time.
import server/scenarios
import ../samples { line_json, sensor, stage }
import ./inputs {
  Inputs, cut_warning, example, flow_log, pipe_line, prints, reading_log, winding_log,
}

// The pipe runs at 100 g a minute, and winds two spools of an hour each.
fn long_spools(sensors: [Text], readings: [(Str, Str)]) -> Inputs {
  Inputs {
    line: pipe_line(sensors),
    flows: flow_log([("pipe", "06:00=6 09:00=6")]),
    windings: winding_log([("S1", "pipe", "06:30", "07:30"), ("S2", "pipe", "07:30", "08:30")]),
    readings: reading_log(readings),
  }
}

test "the last reading before a gap counts for all that's inside, or a gram at an outlet"
    with scenarios {
  plant = long_spools(
    [
      sensor("temp", "pipe", "inside", max_gap: 20m, high: 290.0),
      sensor("pressure", "pipe", "outlet", max_gap: 20m, high: 130.0),
    ],
    [
      ("temp", "06:20=285 06:40=300 07:05=285 07:20=285 07:40=285 08:00=285 08:20=285 08:40=285"),
      ("pressure", "06:30=120 06:50=120 07:10=120 07:30=120 07:50=160 08:15=120 08:30=120"),
    ],
  )

  expect plant.verdicts() == [
    "S1: fail, 2,500 g good + 1,000 g out + 2,500 g unknown",
    "temp high from 1,000 g to 2,000 g",
    "temp unknown from 1,000 g to 4,500 g",
    "S2: fail, 3,500 g good + 1 g out + 2,499 g unknown",
    "pressure high from 2,000 g to 2,001 g",
    "pressure unknown from 2,000 g to 4,500 g",
  ]
  expect plant.run("--text") == prints("spike_inside_and_at_outlet.txt")
}

test "a spike before a gap is forgiven just if the gap is within the grace" with scenarios {
  plant = long_spools(
    [sensor("pressure", "pipe", "outlet", max_gap: 20m, high: 130.0, grace: 30m)],
    [("pressure", "06:20=120 06:40=999 07:10=120 07:20=120 07:40=999 08:20=120 08:40=120")],
  )

  expect plant.verdicts() == [
    "S1: unknown, 3,000 g good + 0 g out + 3,000 g unknown",
    "pressure unknown from 1,000 g to 4,000 g",
    "S2: fail, 2,000 g good + 1 g out + 3,999 g unknown",
    "pressure high from 1,000 g to 1,001 g",
    "pressure unknown from 1,000 g to 5,000 g",
  ]
  expect plant.run("--text") == prints("spike_with_grace.txt")
}

test "a spike counts for nothing in a stoppage, and a sensor's very last reading counts"
    with scenarios {
  readings = reading_log([
    ("pressure", "06:10=120 06:30=120 06:50=120 07:00=999 07:30=120 07:50=120 08:10=50"),
  ])
  plant = Inputs {
    line: pipe_line([sensor("pressure", "pipe", "inlet", max_gap: 20m, low: 110.0, high: 130.0)]),
    flows: flow_log([("pipe", "06:00=6 07:00=0 07:30=6 09:00=6")]),
    windings: winding_log([("S1", "pipe", "06:30", "07:50"), ("S2", "pipe", "07:50", "08:30")]),
    readings: readings + "\u{0}".repeat(30),  // A power cut ended the log.
  }

  expect plant.verdicts() == [
    "S1: pass, 5,000 g good + 0 g out + 0 g unknown",
    "S2: fail, 3,000 g good + 1 g out + 999 g unknown",
    "pressure low from 3,000 g to 3,001 g",
    "pressure unknown from 3,000 g to 4,000 g",
  ]
  expect plant.run("--text")
    == prints("spike_in_stoppage.txt", stderr: cut_warning("readings.csv:9", "It's left out"))
}

test "a spike before a gap fails a gram in each branch, and between two spools the later"
    with scenarios {
  plant = Inputs {
    line: line_json(
      [
        stage("melter", kg: 2.0),
        stage("a", kg: 1.0, from: "melter"),
        stage("b", kg: 2.0, from: "melter"),
      ],
      [sensor("pressure", "melter", "outlet", max_gap: 20m, low: 110.0, high: 130.0)],
    ),
    flows: flow_log([("a", "06:00=6 09:00=6"), ("b", "06:00=6")]),
    windings: winding_log([
      ("A1", "a", "07:00", "08:00"),
      ("B1", "b", "07:00", "07:30"),
      ("B2", "b", "07:30", "08:30"),  // It starts with what left the melter at 07:10.
    ]),
    readings: reading_log([
      ("pressure", "06:30=120 06:50=120 07:10=999 07:40=120 08:00=120 08:20=120"),
    ]),
  }

  expect plant.verdicts() == [
    "A1: fail, 3,000 g good + 1 g out + 2,999 g unknown",
    "pressure high from 2,000 g to 2,001 g",
    "pressure unknown from 2,000 g to 5,000 g",
    "B1: pass, 3,000 g good + 0 g out + 0 g unknown",
    "B2: fail, 3,000 g good + 1 g out + 2,999 g unknown",
    "pressure high from 0 g to 1 g",
    "pressure unknown from 0 g to 3,000 g",
  ]
  expect plant.run("--text") == prints("spike_in_two_branches.txt")
}

test "a spike just before a gap fails the example's spools that were passing" with scenarios {
  readings = example().readings
    .replace("07:15:00Z,melt-pressure,121", "07:15:00Z,melt-pressure,999")
    .replace("07:30:00Z,melt-pressure,118", "07:30:00Z,melt-pressure,")
  expect Inputs { ..example("limits.json"), readings }.verdicts().first_items(8) == [
    "A1: fail, 8,000 g good + 1 g out + 9,999 g unknown",
    "dryer unknown_stay from 0 g to 4,000 g",
    "dryer-temp unknown from 0 g to 4,000 g",
    "melt-pressure high from 5,000 g to 5,001 g",
    "melt-pressure unknown from 5,000 g to 11,000 g",
    "B1: fail, 12,000 g good + 1 g out + 5,999 g unknown",
    "melt-pressure high from 0 g to 1 g",
    "melt-pressure unknown from 0 g to 6,000 g",
  ]
}

test "a spike counts as the flow starts, but not for a spool that only begins to enter"
    with scenarios {
  plant = Inputs {
    line: pipe_line([
      sensor("pressure", "pipe", "outlet", max_gap: 20m, high: 130.0),
      sensor("temp", "pipe", "inside", max_gap: 30m, high: 290.0),
    ]),
    flows: flow_log([("pipe", "06:00=6 06:40=0 06:50=6 09:00=6")]),
    windings: winding_log([
      ("S1", "pipe", "06:30", "07:30"),
      ("S2", "pipe", "08:00", "08:30"),  // It begins to enter at 07:50.
    ]),
    readings: reading_log([
      ("pressure", "06:30=120 06:50=999 07:20=120 07:40=120 08:00=120 08:20=120 08:40=120"),
      ("temp", "06:00=285 06:30=285 07:00=285 07:30=285 07:50=300 08:25=285 08:40=285"),
    ]),
  }

  expect plant.verdicts() == [
    "S1: fail, 2,000 g good + 1 g out + 2,999 g unknown",
    "pressure high from 1,000 g to 1,001 g",
    "pressure unknown from 1,000 g to 4,000 g",
    "S2: unknown, 0 g good + 0 g out + 3,000 g unknown",
    "temp unknown from 0 g to 3,000 g",
  ]
  expect plant.run("--text") == prints("spike_as_flow_starts.txt")
}
