import ./samples { forked_flows, forked_line, tick }

// Describes the pipe of outlet a, which holds 10 g, and stops from 200 to 900.
fn pipe_record(from: Int, to: Int) -> StageRecord {
  flows = forked_flows([(0, "a", 1), (0, "b", 0), (200, "a", 0), (900, "a", 1), (999, "b", 0)])
  describe("a", trace.trace(forked_line(), flows, 1, samples.seconds(from, to))[0])
}

fn between(first: Int, last: Int) -> Period {
  Period { first: timestamp(tick(first)), last: timestamp(tick(last)) }
}

test "a stoppage shows in the longest stay, and by mass in the average" {
  expect pipe_record(900, 940) == StageRecord {
    stage: "a",
    traced_percent: 100,
    entered: between(190, 930),
    left: between(900, 940),
    stay_seconds: Stay { min: 10, average: 185, max: 710 },
  }
}

test "untraced material has a time that it left, but none that it entered" {
  expect pipe_record(0, 40).traced_percent == 75
  expect pipe_record(0, 10) == StageRecord {
    stage: "a",
    traced_percent: 0,
    entered: none,
    left: between(0, 10),
    stay_seconds: none,
  }
}

test "an empty spool has no times" {
  expect pipe_record(300, 400)
    == StageRecord { stage: "a", traced_percent: 0, entered: none, left: none, stay_seconds: none }
}
