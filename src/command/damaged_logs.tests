// Logs with stray quotes, zero bytes or a last row that's cut short.
import server/scenarios { CommandResult, run_command, write_file }
import ./inputs {
  Inputs, cut_warning, example, files, pipe, prints, reading_log, refusal, winding_log, with_inputs,
}

test "ditto marks are refused, and don't turn a spool into waste" with scenarios {
  windings = pipe().windings.replace("end\n", "end,note\n").replace("Z\n", "Z,\"\n")
  expect Inputs { ..pipe(), windings }.run()
    == refusal("windings.csv:2: a quote isn't closed, and a cell can't have a line break")
}

// A power cut can leave zero bytes in place of a row and its line break.
fn zeroed(log: Str, row: Str) -> Text { log.replace(row, "\u{0}".repeat(row.size)) }

fn zero_refusal(place: Str) -> CommandResult {
  refusal("{place}: this line has a zero byte, so the file is damaged or isn't UTF-8")
}

test "zero bytes are refused, and don't turn a spool into waste" with scenarios {
  windings = zeroed(example().windings, "B1,pipe-b,2027-01-08T07:30:00Z,2027-01-08T09:00:00Z\n")
  expect Inputs { ..example(), windings }.run() == zero_refusal("windings.csv:3")
}

test "zero bytes in an unused column are refused, and don't hide a stoppage" with scenarios {
  whole = """
    note,time,outlet,kg_per_hour
    ok,2027-01-08T06:00:00Z,pipe,6.0
    ok,2027-01-08T07:00:00Z,pipe,0.0
    ok,2027-01-08T07:10:00Z,pipe,6.0
    ok,2027-01-08T09:00:00Z,pipe,6.0

    """
  flows = zeroed(whole, "ok,2027-01-08T07:00:00Z,pipe,0.0\n")
  expect Inputs { ..pipe(), flows }.run() == zero_refusal("flows.csv:3")
}

// The pipe's readings, in two parts.
const early_readings = reading_log([("pressure", "06:30=120 06:45=122 07:00=118")])
const late_rows = "2027-01-08T07:15:00Z,pressure,116\n2027-01-08T07:30:00Z,pressure,119\n"

test "zero bytes in the readings are refused, unless they're in a cut last row" with scenarios {
  expect Inputs { ..pipe(), readings: pipe().readings + "\u{0}".repeat(30) }.run("--text")
    == prints("pipe.txt", stderr: cut_warning("readings.csv:7", "It's left out"))
  expect Inputs { ..pipe(), readings: early_readings + zeroed(late_rows, "pressure") }.run()
    == zero_refusal("readings.csv:5")
}

test "a reading that was cut short is left out, with a warning" with scenarios {
  readings = early_readings + "2027-01-08T07:15:00Z,pressure,11"
  known = """
      sensor      known  min  average  max
      pressure  100.00%  116      117  118
    """
  unknown = """
      sensor    known  min  average  max
      pressure  0.00%  118  unknown  118
      Gap: pressure is unknown after 2027-01-08T07:00:00Z
    """
  expect Inputs { ..pipe(), readings }.run("--text") == CommandResult {
    stdout: prints("pipe.txt").stdout.replace(known, unknown),
    stderr: cut_warning("readings.csv:5", "It's left out"),
  }
}

test "any of the readings files may be cut, even in a quoted cell" with scenarios {
  readings = early_readings + "\"2027-01-08T07:1"
  warning = cut_warning("readings.csv:5", "It's left out")
  whole = "time,sensor,value\n{late_rows}"
  expect Inputs { ..pipe(), readings, later_readings: whole }.run("--text")
    == prints("pipe.txt", stderr: warning)

  cut = "{whole}2027-01-08T07:20:00Z,pressure,1"
  expect Inputs { ..pipe(), readings, later_readings: cut }.run("--text")
    == prints("pipe.txt", stderr: warning + cut_warning("later.csv:4", "It's left out"))
}

// Each column comes last in one of these. They have quoted cells, a wide character and blank rows.
const uncut_readings: [[Str; 4]; 3] = [
  [
    "time,note,sensor,value",
    "2027-01-08T06:30:00Z,\"5 °C, 6\"\"\",pressure,120.5",
    "",
    "\"2027-01-08T06:45:00Z\",,pressure,\"-1e2\"",
  ],
  [
    "value,time,sensor",
    "120,2027-01-08T06:30:00Z,pressure",
    ",,",
    "122,2027-01-08T06:45:00Z,pressure²",
  ],
  [
    "\u{feff}sensor,value,time",
    "pressure,120,2027-01-08 07:30:00+01:00",
    " pressure ,,2027-01-08T06:40:00Z",
    "pressure,122,2027-01-08T06:45:00Z",
  ],
]

test "readings that are cut at any byte give just the records of their whole rows" with scenarios {
  ending = each("\n", "\r\n")
  lines = uncut_readings[each(0..uncut_readings.size)].map(each => each + ending)
  with_inputs(pipe(), () => {
    for whole in 1..lines.size {
      whole_rows = lines[..whole].join("")
      write_file("readings.csv", whole_rows)
      uncut = run_command(files)
      expect uncut.exit_code == 0

      for kept in 1..lines[whole].size {
        part = lines[whole].bytes[..kept]
        write_file("readings.csv", concat([whole_rows, part]))
        warning = cut_warning("readings.csv:{whole + 1}", "It's left out")
        expect run_command(files) == CommandResult {
          stdout: uncut.stdout,
          stderr: if part.trim().is_empty() { uncut.stderr } else { warning + uncut.stderr },
        }
      }
    }
  })
}

test "the last row of the windings is read without its line break, with a warning" with scenarios {
  windings = "spool,outlet,note,start,end\r\n"
    + "S1,pipe,\"soft, 6\"\" tube\",2027-01-08T06:30:00Z,2027-01-08T07:00:00Z\r\n"
    + "S2,pipe,,2027-01-08T07:00:00Z,2027-01-08T07:30:00Z"
  expect Inputs { ..pipe(), windings }.run("--text")
    == prints("pipe.txt", stderr: cut_warning("windings.csv:3", "It's read as it is"))
}

test "the last row of the flows gets its warning, whether or not it can be read" with scenarios {
  warning = cut_warning("flows.csv:3", "It's read as it is")
  expect Inputs { ..pipe(), flows: pipe().flows.trim_suffix("\n") }.run("--text")
    == prints("pipe.txt", stderr: warning)
  expect Inputs { ..pipe(), flows: pipe().flows.trim_suffix(",6\n") }.run() == CommandResult {
    exit_code: 1,
    stderr: warning + "spooltrace: flows.csv:3: the header has 3 cells, but this row has 2\n",
  }
}

test "a header with no rows, or a blank last line, gets no warning" with scenarios {
  blank = each("\n", "\r\n", " ", "\u{a0}")
  padded = Inputs {
    line: pipe().line,
    flows: pipe().flows + blank,
    windings: pipe().windings + blank,
    readings: pipe().readings + blank,
    later_readings: "time,sensor,value",
  }

  expect padded.run("--text") == prints("pipe.txt")
}

test "untidy exports are read, and readings may be cut between a row's CR and its LF"
    with scenarios {
  plant = Inputs {
    line: pipe().line,
    flows: "\u{feff}outlet,kg_per_hour,time\r\npipe,6,2027-01-08 09:00:00+01:00\r\n,,\r\n"
      + " pipe ,6,2027-01-08T06:00:00Z\r\npipe,6.0,2027-01-08 07:00:00+01:00\r\n",
    windings: winding_log([("S1", "pipe", "06:30", "07:00")]),
    readings: reading_log([("pressure", "06:30=120.0 06:45=124.0 07:00=118.0")]),
    later_readings: "time,sensor,value\r\n2027-01-08 07:45:00+01:00,pressure,124\r\n"
      + "2027-01-08T06:50:00Z,pressure,999\r",
  }

  expect plant.run("--text")
    == prints("untidy_exports.txt", stderr: cut_warning("later.csv:3", "It's left out"))
}

test "a readings file that's just a header and a CR is refused" with scenarios {
  expect Inputs { ..pipe(), later_readings: "time,sensor,value\r" }.run()
    == refusal("later.csv:1: a CR isn't followed by an LF")
}
