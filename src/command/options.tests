// The command's options, where its records go, and its exit codes.
import server/scenarios { CommandResult, check_all_or_nothing, run_command, write_file }
import ../samples { readings_csv, windings_csv }
import ./inputs {
  Inputs, files, forked, forked_readings, pipe, prints, refusal, winding_log, with_inputs,
}

test "the records go to standard output, or to a file" with scenarios {
  with_inputs(forked(), () => {
    expect run_command(files) == prints("forked.jsonl")
    expect run_command("{files} --out records") == CommandResult {}
    expect scenarios.read_file("records") == prints("forked.jsonl").stdout
  })
}

test "whatever fails, the output file is the old one or the new one" with scenarios {
  with_inputs(forked(), () => {
    write_file("records", "old")
    check_all_or_nothing("{files} --out records")
  })
}

test "readings are taken from every file" with scenarios {
  with_inputs(Inputs { ..forked(), readings: readings_csv(forked_readings[..2]) }, () => {
    write_file("second.csv", readings_csv(forked_readings[2..6]))
    write_file("third.csv", readings_csv(forked_readings[6..]))
    expect run_command("{files} --readings second.csv --readings third.csv")
      == prints("forked.jsonl")
  })
}

test "a second file for an option that takes one is refused, and not dropped" with scenarios {
  (option, file) = each(
    ("--line", "line.json"),
    ("--flows", "flows.csv"),
    ("--windings", "windings.csv"),
    ("--out", "other"),
  )
  with_inputs(forked(), () => {
    expect run_command("{files} --out records {option} {file}") == CommandResult {
      exit_code: 2,
      stderr: "spooltrace: {option} was given twice (see --help)\n",
    }

    expect scenarios.read_file("records") is none
  })
}

test "a file that can't be read or written has its own exit code" with scenarios {
  with_inputs(forked(), () => {
    expect run_command(files.replace("flows.csv", "x"))
      == CommandResult { exit_code: 2, stderr: "spooltrace: \"x\": no such file or folder\n" }
    expect run_command(
      "{files} --out ./{each("line.json", "flows.csv", "windings.csv", "readings.csv")}"
    ) == CommandResult { exit_code: 2, stderr: "spooltrace: --out is one of the inputs\n" }
    expect run_command("{files} --out missing/records").exit_code == 3
  })
}

test "a mistake in a file is reported with its line, and nothing is written" with scenarios {
  expect Inputs { ..forked(), windings: windings_csv([("S1", "c", 70, 100)]) }.run()
    == refusal(`windings.csv:2: "c" isn't an outlet, which is a stage that feeds no other`)
}

test "files of readings that disagree are refused, and nothing is written" with scenarios {
  expect Inputs { ..forked(), later_readings: readings_csv([(20, "moisture", "61")]) }.run()
    == refusal("sensor moisture has two different values at 1970-01-01T00:00:20Z")
}

test "readings for one moment disagree, even if their times have different offsets" with scenarios {
  later_readings = "time,sensor,value\n2027-01-08 07:45:00+01:00,pressure,125\n"
  expect Inputs { ..pipe(), later_readings }.run()
    == refusal("sensor pressure has two different values at 2027-01-08T06:45:00Z")
}

test "spools that overlap are refused, with the line of the one that starts later" with scenarios {
  windings = winding_log([("S2", "pipe", "06:59:59", "07:30"), ("S1", "pipe", "06:30", "07:00")])
  expect Inputs { ..pipe(), windings }.run()
    == refusal("windings.csv:2: spool S2 starts before spool S1 ends, on the same outlet")
}
