// What the tests of the whole command share: a run's input files, and the way to run it on them.
import server/scenarios { CommandResult, run_command, write_file }
import ../main
import ../samples { line_json, sensor, stage }

pub data Inputs {
  line: Text,
  flows: Text,
  windings: Text,
  readings: Text = "time,sensor,value\n",
  later_readings: Text? = none,  // a second file, later.csv
}

// The options that name the first four files.
pub const files =
  "--line line.json --flows flows.csv --windings windings.csv --readings readings.csv"

// Plays a scene on a simulated machine that has the real command, and these files.
pub fn with_inputs(inputs: Inputs, scene: fn()) {
  main.with_command(() => {
    write_file("line.json", inputs.line)
    write_file("flows.csv", inputs.flows)
    write_file("windings.csv", inputs.windings)
    write_file("readings.csv", inputs.readings)
    if inputs.later_readings is some(log) { write_file("later.csv", log) }
    scene()
  })
}

// The usual scene, which just runs the command once on all the files.
pub fn Inputs.run(self, options: Str = "") -> CommandResult {
  later = if @later_readings is none { "" } else { "--readings later.csv" }
  var outcome = CommandResult {}
  with_inputs(self, () => { outcome = run_command("{files} {later} {options}") })
  outcome
}

fn text_of(folder: [(Str, [u8])], name: Str) -> Text {
  file = folder.first_where(each => each.0 == name) else panic("there's no {name}")
  file.1.utf8_lossy()
}

const expected_files = embed "../../test/expected/"

// A run that succeeds, and prints just this file of test/expected/.
pub fn prints(name: Str, stderr: Str = "") -> CommandResult {
  CommandResult { stdout: text_of(expected_files, name), stderr }
}

// A run that prints no records, because of a mistake in an input.
pub fn refusal(message: Str) -> CommandResult {
  CommandResult { exit_code: 1, stderr: "spooltrace: {message}\n" }
}

const example_files = embed "../../example/"

// README.md's example.
pub fn example(line_name: Str = "line.json") -> Inputs {
  Inputs {
    line: text_of(example_files, line_name),
    flows: text_of(example_files, "flows.csv"),
    windings: text_of(example_files, "windings.csv"),
    readings: text_of(example_files, "readings.csv"),
  }
}

pub const forked_readings: List<(Int, Str, Str)> = [
  (10, "moisture", "30"),
  (20, "moisture", "60"),
  (30, "moisture", "45"),
  (40, "moisture", "99"),
  (0, "heat", "170"),
  (70, "pressure", "8"),
  (76, "pressure", "9"),
]

// Both outlets draw 1 g a second. Outlet a winds one spool, and b is a drain.
pub fn forked() -> Inputs {
  Inputs {
    line: samples.forked_json,
    flows: samples.flows_csv([(0, "a", 1), (0, "b", 1), (100, "a", 0), (120, "b", 1)]),
    windings: samples.windings_csv([("S1", "a", 70, 100)]),
    readings: samples.readings_csv(forked_readings),
  }
}

// A pipe of 1 kg runs at 6 kg an hour, so material stays for 10 minutes, and 100 g is a minute. It
// winds two spools. Most tests change just a file or two of these.
pub fn pipe() -> Inputs {
  Inputs {
    line: pipe_line([sensor("pressure", "pipe", "outlet", max_gap: 20m)]),
    flows: flow_log([("pipe", "06:00=6 08:00=6")]),
    windings: winding_log([("S1", "pipe", "06:30", "07:00"), ("S2", "pipe", "07:00", "07:30")]),
    readings: reading_log([("pressure", "06:30=120 06:45=122 07:00=118 07:15=116 07:30=119")]),
  }
}

pub fn pipe_line(sensors: [Text]) -> Text { line_json([stage("pipe", kg: 1.0)], sensors) }

// These logs are all of one day. Each outlet's rates, or sensor's readings, are words such as
// 06:30=120 or 06:30:15.5=120.
pub fn flow_log(outlets: [(Str, Str)]) -> Text { "time,outlet,kg_per_hour\n{timed_rows(outlets)}" }

pub fn reading_log(sensors: [(Str, Str)]) -> Text { "time,sensor,value\n{timed_rows(sensors)}" }

fn timed_rows(logs: [(Str, Str)]) -> Text {
  var text = ""
  for (name, entries) in logs {
    for entry in entries.words() {
      (time, some(value)) = entry.cut('=') else panic("{entry} has no =")
      text.add("{on_the_day(time)},{name},{value}\n")
    }
  }

  text
}

// Each winding is a spool, an outlet, a start and an end, which may be empty.
pub fn winding_log(windings: [(Str, Str, Str, Str)]) -> Text {
  var text = "spool,outlet,start,end\n"
  for (spool, outlet, start, end) in windings {
    text.add("{spool},{outlet},{on_the_day(start)},{on_the_day(end)}\n")
  }

  text
}

fn on_the_day(time: Str) -> Text {
  if time.is_empty() { return "" }
  "2027-01-08T{time}{if time.count(":") == 1 { ":00" } else { "" }}Z"
}

pub fn cut_warning(place: Str, fate: Str) -> Text {
  "spooltrace: warning: {place}: the last row has no line break, so it may be cut short. {fate}\n"
}

// Returns just what the report says of each spool's quality: its name and any verdict, and then its
// findings.
pub fn Inputs.verdicts(self) -> List<Text> {
  var found = List<Text>()
  for row in @run("--text").stdout.lines() {
    if row.strip_prefix("Spool ") is some(title) { found.push(title.cut(' ').0) }
    if row.strip_prefix("  Verdict") is some(verdict) { found[found.size - 1].add(verdict) }
    if row.strip_prefix("  Finding: ") is some(finding) { found.push(finding) }
  }

  found
}
