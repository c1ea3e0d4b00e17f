// Helpers that build the inputs of several modules' tests.
import ./flow_log
import ./flows { Flows }
import ./history { History }
import ./line { Line }
import ./mistake { Mistake }
import ./readings { Collector, Readings }
import ./rows { CutRow, Row }
import ./trace { Crossing, Origin, Passage, Portion }
import ./units { Mass, Span, Tick, timestamp }
import ./windings { Windings }

// Splits a file into small chunks, so that rows and cells cross their ends.
fn chunks(text: Str) -> Deque<List<u8>> {
  var found = Deque<List<u8>>()
  for chunk in text.bytes.chunks(50) { found.push_back(copy chunk) }
  found
}

// These four pass a file's text to its reader, and ignore any warnings.
pub fn read_rows(text: Str, columns: [Str], cut_row: CutRow, handle: fn(Row) fails Mistake) {
  var left = chunks(text)
  rows.each_row(() => left.pop_front(), columns, cut_row, _ => {}, handle)
}

pub fn read_flows(layout: Line, text: Str) -> Flows {
  var left = chunks(text)
  flow_log.read(layout, () => left.pop_front(), _ => {})
}

pub fn read_windings(layout: Line, flow: Flows, text: Str) -> Windings {
  var left = chunks(text)
  windings.read(layout, flow, () => left.pop_front(), _ => {})
}

pub fn read_readings(layout: Line, files: [Text]) -> Readings {
  var collector = Collector(layout)
  for file in files {
    var left = chunks(file)
    collector.read(() => left.pop_front(), _ => {})
  }

  collector.finish(layout)
}

pub fn read_history(
  line_file: Str,
  flows_file: Str,
  windings_file: Str,
  readings_file: Str,
) -> History {
  layout = line.parse(line_file)
  flow = read_flows(layout, flows_file)
  wound = read_windings(layout, flow, windings_file)
  History(layout, flow, wound, read_readings(layout, [readings_file]))
}

// The samples' times are seconds from the start of 1970.
pub fn tick(second: Int) -> Tick { second * 1_000_000 }

pub fn clock(second: Int) -> Text { "{timestamp(tick(second))}" }

pub fn seconds(from: Int, to: Int) -> Span { Span { from: tick(from), to: tick(to) } }

// A dryer of 100 g, which feeds two outlets of 10 g each.
pub const forked_json = `
  {
    "stages": [
      {"name": "dryer", "capacity_kg": 0.1},
      {"name": "a", "from": "dryer", "capacity_kg": 0.01},
      {"name": "b", "from": "dryer", "capacity_kg": 0.01}
    ],
    "sensors": [
      {"name": "moisture", "stage": "dryer", "at": "inlet", "max_gap": "10s"},
      {"name": "heat", "stage": "dryer", "at": "inside", "max_gap": "10s"},
      {"name": "pressure", "stage": "a", "at": "outlet", "max_gap": "10s"}
    ]
  }
  `

pub fn with_max_flow_gap(line_json: Str, gap: Str) -> Text {
  line_json.replace(`"stages"`, "\"max_flow_gap\": \"{gap}\", \"stages\"")
}

pub fn forked_line() -> Line { line.parse(forked_json) }

// Each change is a time, an outlet and a rate in grams per second.
pub fn flows_csv(changes: [(Int, Str, Int)]) -> Text {
  var text = "time,outlet,kg_per_hour\n"
  for (second, outlet, rate) in changes { text.add("{clock(second)},{outlet},{F64(rate) * 3.6}\n") }
  text
}

pub fn forked_flows(changes: [(Int, Str, Int)]) -> Flows {
  read_flows(forked_line(), flows_csv(changes))
}

// Each winding is a spool, an outlet, a start and an end.
pub fn windings_csv(log: [(Str, Str, Int, Int?)]) -> Text {
  var text = "spool,outlet,start,end\n"
  for (spool, outlet, start, end) in log {
    text.add("{spool},{outlet},{clock(start)},{end.map(second => clock(second)) else ""}\n")
  }

  text
}

// Each reading is a time, a sensor and a value.
pub fn readings_csv(log: [(Int, Str, Str)]) -> Text {
  var text = "time,sensor,value\n"
  for (second, sensor, value) in log { text.add("{clock(second)},{sensor},{value}\n") }
  text
}

// A line file, made of the entries that `stage` and `sensor` return.
pub fn line_json(stages: [Text], sensors: [Text] = []) -> Text {
  "\{\"stages\": [{stages.join(", ")}], \"sensors\": [{sensors.join(", ")}]}"
}

pub fn stage(
  name: Str,
  kg: F64,
  from: Str? = none,
  min_stay: Duration? = none,
  max_stay: Duration? = none,
) -> Text {
  feed = from.map(other => ", \"from\": \"{other}\"") else ""
  limits = duration_member("min_stay", min_stay) + duration_member("max_stay", max_stay)
  "\{\"name\": \"{name}\", \"capacity_kg\": {kg}{feed}{limits}}"
}

// Stages s0, s1 and so on, each fed from the one before.
pub fn chain(kgs: [F64]) -> List<Text> {
  List.filled_by(kgs.size, at => {
    if at == 0 { stage("s0", kgs[0]) } else { stage("s{at}", kgs[at], from: "s{at - 1}") }
  })
}

pub fn sensor(
  name: Str,
  stage_name: Str,
  at: Str,
  max_gap: Duration,
  low: F64? = none,
  high: F64? = none,
  grace: Duration? = none,
) -> Text {
  limits = number_member("low", low) + number_member("high", high) + duration_member("grace", grace)
  "\{\"name\": \"{name}\", \"stage\": \"{stage_name}\", \"at\": \"{at}\", \"max_gap\": \"{max_gap}\"{limits}}"
}

fn number_member(key: Str, value: F64?) -> Text {
  value.map(given => ", \"{key}\": {given}") else ""
}

fn duration_member(key: Str, value: Duration?) -> Text {
  value.map(given => ", \"{key}\": \"{given}\"") else ""
}

// A spool's way through stage 0, which is its outlet.
pub fn crossing(passages: [Passage], untraced: Mass = 0) -> Crossing {
  leaving = passages.map(each => Portion { mass: each.mass, span: each.left })
  origin = Origin { portions: leaving, lost: untraced, offset: 0 }
  Crossing { stage: 0, leaving, passages, untraced, origin: proof_only(origin) }
}
