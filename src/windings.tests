import ./samples { forked_line, read_windings, seconds }

// The flow log runs from 100 to 200.
fn read_log(log: [(Str, Str, Int, Int?)]) -> Windings {
  flows = samples.forked_flows([(100, "a", 1), (100, "b", 1), (200, "a", 1)])
  read_windings(forked_line(), flows, samples.windings_csv(log))
}

fn wound(id: Str, from: Int, to: Int, is_whole: Bool) -> Winding {
  Winding { spool: Spool { id, is_whole }, span: seconds(from, to) }
}

test "each outlet's spools are put in order" {
  windings = read_log([("Y", "a", 150, 200), ("Z", "b", 120, 160), ("X", "a", 100, 150)])
  expect windings.by_stage[1] == [wound("X", 100, 150, true), wound("Y", 150, 200, true)]
  expect windings.by_stage[2] == [wound("Z", 120, 160, true)]
}

test "a spool that crosses an end of the flow log isn't whole" {
  windings = read_log([("X", "a", 90, 150), ("Y", "a", 150, 210), ("Z", "b", 120, none)])
  expect windings.by_stage[1] == [wound("X", 100, 150, false), wound("Y", 150, 200, false)]
  expect windings.by_stage[2] == [wound("Z", 120, 200, false)]
}

test "a spool outside the flow log is left out" {
  windings = read_log([("X", "a", 50, 100), ("Y", "a", 200, 210)])
  expect windings.by_stage[1] == []
  expect windings.left_out == ["X", "Y"]
}

test "two spools can't claim the same material" {
  expect read_log([
    ("X", "a", 100, each(151, 200, none)),
    ("Y", "a", each(100, 150), 160),
  ]) fails Mistake { message: "spool Y starts before spool X ends, on the same outlet", .. }
}

test "a spool needs its own name, an outlet, and time to be wound" {
  expect read_log([("X", "a", 100, 110), ("X", "b", 100, 110)]) fails Mistake {
    message: "spool X is listed twice",
    line_number: 3,
  }

  expect read_log([("", "a", 100, 110)]) fails Mistake { message: "the spool has no name", .. }
  expect read_log([("X", "dryer", 100, 110)]) fails Mistake { line_number: 2, .. }
  expect read_log([("X", "a", 110, each(100, 110))]) fails Mistake {
    message: "spool X has to end after it starts",
    ..,
  }
}

test "a spool is cut to its own outlet's log" {
  flows = samples.forked_flows([(100, "a", 1), (150, "b", 1), (200, "a", 1)])
  log = samples.windings_csv([("X", "a", 110, 160), ("Y", "b", 110, 160)])
  windings = read_windings(forked_line(), flows, log)
  expect windings.by_stage == [[], [wound("X", 110, 160, true)], [wound("Y", 150, 160, false)]]
}

test "an overlap of a microsecond is refused, wherever it is in the log" {
  flows = samples.forked_flows([(0, "a", 1), (0, "b", 1), (50, "a", 1)])
  log = samples.windings_csv([("W", "a", 0, 10), ("X", "b", 0, 10), ("Y", "b", 10, 20)])
    + "Z,b,1970-01-01T00:00:19.999999Z,\n"
  expect read_windings(forked_line(), flows, log) fails Mistake {
    message: "spool Z starts before spool Y ends, on the same outlet",
    line_number: 5,
  }
}
