// The warnings for files that don't match one another.
import server/scenarios
import ../samples { clock, line_json, sensor, stage, windings_csv }
import ./inputs { Inputs, flow_log, forked, prints, reading_log, winding_log }

test "a spool with no record gets a warning" with scenarios {
  outcome = Inputs { ..forked(), windings: windings_csv([("S1", "a", 500, 600)]) }.run()
  expect outcome.exit_code == 0
  expect outcome.stderr
    == "spooltrace: warning: no record for spools wound outside the flow log: S1\n"
}

test "a long warning says how many more spools have no record" with scenarios {
  var windings = "spool,outlet,start,end\n"
  for at in 1..=7 {
    windings.add("S{at},a,{clock(500 + at)},{clock(501 + at)}\n")
  }

  expect Inputs { ..forked(), windings }.run().stderr
    .ends_with("flow log: S1, S2, S3, S4, S5 and 2 more\n")
}

test "a misspelled sensor gets two warnings" with scenarios {
  readings = forked().readings.replace("heat", "haet")
  expect Inputs { ..forked(), readings }.run().stderr.lines() == [
    "spooltrace: warning: skipped sensors that the line doesn't have: haet",
    "spooltrace: warning: sensor heat has no readings",
  ]
}

test "an outlet whose first row comes late gets a warning, and changes no record" with scenarios {
  stages = [
    stage("melter", kg: 2.0),
    stage("pipe", kg: 1.0, from: "melter"),
    stage("drain", kg: 1.0, from: "melter"),
  ]
  late_drain = Inputs {
    line: line_json(stages, [sensor("temp", "melter", "inside", max_gap: 3h)]),
    flows: flow_log([("pipe", "06:00=6 09:00=6")]) + "2027-01-08T10:00:00+01:00,drain,0.0\n",
    windings: winding_log([("S1", "pipe", "07:00", "08:00")]),
    readings: reading_log([("temp", "06:00=285 09:00=285")]),
  }

  warning = "spooltrace: warning: outlet drain has no flow row until 2027-01-08T09:00:00Z, so nothing is traced through the stages that it shares before then\n"
  expect late_drain.run("--text") == prints("late_drain.txt", stderr: warning)
}
