// Helpers that build the inputs of several modules' tests.
import ./flow_log
import ./flows { Flows }
import ./line { Line }
import ./units { Tick, timestamp }

// Splits a file into small chunks, so that rows and cells cross their ends.
pub fn chunks(text: Str) -> Deque<List<u8>> {
  var found = Deque<List<u8>>()
  for chunk in text.bytes.chunks(50) { found.push_back(copy chunk) }
  found
}

// The samples' times are seconds from the start of 1970.
pub fn tick(seconds: Int) -> Tick { seconds * 1_000_000 }

pub fn clock(seconds: Int) -> Text { "{timestamp(tick(seconds))}" }

// A dryer of 100 g, which feeds two outlets of 10 g each.
pub const forked_json = `
  {
    "stages": [
      {"name": "dryer", "capacity_kg": 0.1},
      {"name": "a", "from": "dryer", "capacity_kg": 0.01},
      {"name": "b", "from": "dryer", "capacity_kg": 0.01}
    ],
    "sensors": [
      {"name": "moisture", "stage": "dryer", "at": "inlet", "max_gap": "10s"},
      {"name": "heat", "stage": "dryer", "at": "inside", "max_gap": "10s"},
      {"name": "pressure", "stage": "a", "at": "outlet", "max_gap": "10s"}
    ]
  }
  `

pub fn with_max_flow_gap(line_json: Str, gap: Str) -> Text {
  line_json.replace(`"stages"`, "\"max_flow_gap\": \"{gap}\", \"stages\"")
}

pub fn forked_line() -> Line { line.parse(forked_json) }

// Each change is a time, an outlet and a rate in grams per second.
pub fn flows_csv(changes: [(Int, Str, Int)]) -> Text {
  var text = "time,outlet,kg_per_hour\n"
  for (second, outlet, rate) in changes { text.add("{clock(second)},{outlet},{F64(rate) * 3.6}\n") }
  text
}

pub fn forked_flows(changes: [(Int, Str, Int)]) -> Flows {
  var left = chunks(flows_csv(changes))
  flow_log.read(forked_line(), () => left.pop_front(), _ => {})
}

// Each winding is a spool, an outlet, a start and an end.
pub fn windings_csv(windings: [(Str, Str, Int, Int?)]) -> Text {
  var text = "spool,outlet,start,end\n"
  for (spool, outlet, start, end) in windings {
    text.add("{spool},{outlet},{clock(start)},{end.map(second => clock(second)) else ""}\n")
  }

  text
}

// Each reading is a time, a sensor and a value.
pub fn readings_csv(readings: [(Int, Str, Str)]) -> Text {
  var text = "time,sensor,value\n"
  for (second, sensor, value) in readings { text.add("{clock(second)},{sensor},{value}\n") }
  text
}

// A line file, made of the entries that `stage` and `sensor` return.
pub fn line_json(stages: [Text], sensors: [Text] = []) -> Text {
  "\{\"stages\": [{stages.join(", ")}], \"sensors\": [{sensors.join(", ")}]}"
}

pub fn stage(
  name: Str,
  kg: F64,
  from: Str? = none,
  min_stay: Duration? = none,
  max_stay: Duration? = none,
) -> Text {
  feed = from.map(other => ", \"from\": \"{other}\"") else ""
  limits = duration_member("min_stay", min_stay) + duration_member("max_stay", max_stay)
  "\{\"name\": \"{name}\", \"capacity_kg\": {kg}{feed}{limits}}"
}

pub fn sensor(
  name: Str,
  stage_name: Str,
  at: Str,
  max_gap: Duration,
  low: F64? = none,
  high: F64? = none,
  grace: Duration? = none,
) -> Text {
  limits = number_member("low", low) + number_member("high", high) + duration_member("grace", grace)
  "\{\"name\": \"{name}\", \"stage\": \"{stage_name}\", \"at\": \"{at}\", \"max_gap\": \"{max_gap}\"{limits}}"
}

fn number_member(key: Str, value: F64?) -> Text {
  value.map(given => ", \"{key}\": {given}") else ""
}

fn duration_member(key: Str, value: Duration?) -> Text {
  value.map(given => ", \"{key}\": \"{given}\"") else ""
}
