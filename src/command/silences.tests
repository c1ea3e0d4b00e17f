// A flow log that's silent for longer than max_flow_gap.
import server/scenarios { CommandResult, run_command }
import ../samples { line_json, stage, with_max_flow_gap }
import ./inputs { Inputs, files, flow_log, pipe, prints, refusal, winding_log, with_inputs }

fn silence_refusal(from: Str, to: Str, limit: Str) -> CommandResult {
  refusal(
    "flows.csv: no outlet has a row between {from} and {to}, which is longer than the line's max_flow_gap of {limit}"
  )
}

test "a mistyped year is refused, and doesn't invent weight" with scenarios {
  flows = pipe().flows.replace("2027-01-08T08", "2072-01-08T08")
  with_inputs(Inputs { ..pipe(), flows }, () => {
    expect run_command("{files}{each("", " --out records")}")
      == silence_refusal("2027-01-08T06:00:00Z", "2072-01-08T08:00:00Z", "744h0m0s")
    expect scenarios.read_file("records") is none
  })
}

test "the rows of all the outlets count together, and exactly max_flow_gap is allowed"
    with scenarios {
  stages = [
    stage("melter", kg: 2.0),
    stage("pipe", kg: 1.0, from: "melter"),
    stage("drain", kg: 1.0, from: "melter"),
  ]
  hourly = Inputs {
    line: with_max_flow_gap(line_json(stages), "1h"),
    flows: flow_log([("pipe", "06:00=6 08:00=6"), ("drain", "06:00=6 07:00=6")]),
    windings: winding_log([("S1", "pipe", "06:30", "07:30")]),
  }

  expect hourly.run("--text") == prints("pipe_and_drain.txt")

  flows = hourly.flows.replace("07:00:00Z", each("07:00:01Z", "08:00:01+01:00"))
  expect Inputs { ..hourly, flows }.run()
    == silence_refusal("2027-01-08T06:00:00Z", "2027-01-08T07:00:01Z", "1h0m0s")
}

test "a long shutdown needs a max_flow_gap to match" with scenarios {
  flows = flow_log([("pipe", "06:00=6 08:00=0")]) + "2027-02-17T08:00:00Z,pipe,0\n"
  expect Inputs { ..pipe(), flows }.run()
    == silence_refusal("2027-01-08T08:00:00Z", "2027-02-17T08:00:00Z", "744h0m0s")

  line = with_max_flow_gap(pipe().line, "45d")
  expect Inputs { ..pipe(), line, flows }.run("--text") == CommandResult {
    stdout: prints("pipe.txt").stdout.replace("2027-01-08T08:00:00Z", "2027-02-17T08:00:00Z"),
  }
}
