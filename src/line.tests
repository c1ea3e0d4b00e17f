const forked = `
  {
    "stages": [
      {"name": "dryer", "capacity_kg": 120},
      {"name": "a", "from": "dryer", "capacity_kg": 0.5},
      {"name": "b", "from": "dryer", "capacity_kg": 2}
    ],
    "sensors": [{"name": "heat", "stage": "dryer", "at": "inside", "max_gap": "5m"}]
  }
  `

fn refusal(before: Str, after: Str) -> Text {
  _ = parse(forked.replace(before, after)) catch e { return e.message }
  "accepted"
}

test "a line has stages, branches and sensors" {
  line = parse(forked)
  expect line.stages[1] == Stage { name: "a", feed: 0, capacity: 500 * mass_per_gram }
  expect line.branches(0) == [1, 2]
  expect line.outlets().keys() == ["a", "b"]
  expect line.sensors == [Sensor { name: "heat", stage: 0, place: :inside, max_gap: 5m }]
}

test "a mistake in the stages is refused" {
  expect parse(`{"stages": []}`) fails Mistake { message: "the line has no stages", .. }
  expect refusal(`"b"`, `"a"`) == "stage a is listed twice"
  expect refusal("0.5", each("0", "-1")) == "stage a needs a capacity above 0"
  expect refusal(`"a", "from": "dryer"`, `"a", "from": "a"`)
    == "stage a is fed from a, which isn't listed before it"
  expect refusal(`"b"`, `" b"`).contains("start or end with a space")
  expect refusal(`"from"`, `"form"`).contains("form")
}

test "a mistake in the sensors is refused" {
  expect refusal(`"stage": "dryer"`, `"stage": "oven"`)
    == "sensor heat is in oven, which isn't a stage"
  expect refusal("5m", each("0s", "-5m", "5", "soon")).contains("needs a max_gap above 0")
  expect refusal("inside", "beside").contains("sensors[0].at")
  expect refusal(`"5m"}`, `"5m"}, {"name": "heat", "stage": "a", "at": "inlet", "max_gap": "1s"}`)
    == "sensor heat is listed twice"
}

test "a capacity and a limit are kept as they were written" {
  line = parse(forked.replace("120", "12345678.901").replace("5m", "1500ms"))
  expect line.stages[0].capacity == i128(12_345_678_901) * mass_per_gram
  expect line.sensors[0].max_gap == 1500ms
}

test "max_flow_gap is written like a sensor's limit, and is 31 days if it's absent" {
  expect parse(forked).max_flow_gap == 24h * 31
  (text, gap) = each(("45d", 24h * 45), ("1h30m", 90m), ("1us", 1us))
  expect parse(forked.replace(`"stages"`, "\"max_flow_gap\": \"{text}\", \"stages\"")).max_flow_gap
    == gap
}

test "a mistake in max_flow_gap is refused" {
  value = each(`"0s"`, `"-5m"`, `"5"`, `"soon"`, `""`, "5", "null")
  expect refusal(`"stages"`, "\"max_flow_gap\": {value}, \"stages\"").contains("max_flow_gap")
}

fn with_sensor_limits(limits: Str) -> Text { forked.replace(`"5m"`, "\"5m\", {limits}") }

fn with_stage_limits(limits: Str) -> Text { forked.replace("0.5", "0.5, {limits}") }

test "a sensor may have either limit, or both" {
  (limits, low, high): (Str, F64?, F64?) = each(
    (`"low": -5`, some(-5.0), none),
    (`"high" :  1.301e2 `, none, some(130.1)),
    (`"low": 0, "high": 0`, some(0.0), some(0.0)),
  )
  sensor = parse(with_sensor_limits(limits)).sensors[0]
  expect (sensor.low, sensor.high) == (low, high)
}

test "a stage may have either limit, or both" {
  (limits, min_stay, max_stay): (Str, Duration?, Duration?) = each(
    (`"min_stay": "1us"`, some(1us), none),
    (`"max_stay": "1h30m"`, none, some(90m)),
    (`"min_stay": "60s", "max_stay": "1m"`, some(1m), some(1m)),
  )
  stage = parse(with_stage_limits(limits)).stages[1]
  expect (stage.min_stay, stage.max_stay) == (min_stay, max_stay)
}

test "a bad limit is refused, and names its sensor" {
  key = each("low", "high")
  value = each(`"5"`, `"NaN"`, "null", "true", "[5]", "\{}", "1e999", "-1e999")
  expect refusal(`"5m"`, "\"5m\", \"{key}\": {value}") == "sensor heat needs a number as its {key}"
}

test "a bad limit is refused, and names its stage" {
  key = each("min_stay", "max_stay")
  value = each(`"0s"`, `"-5m"`, `"5"`, `"soon"`, `""`, "5", "null", `["5m"]`)
  expect refusal("0.5", "0.5, \"{key}\": {value}").starts_with("stage a needs a {key} above 0")
}

test "a lower limit above its upper one is refused" {
  expect parse(with_sensor_limits(`"low": 130.1, "high": 130`)) fails Mistake {
    message: "sensor heat has a low above its high",
    ..,
  }

  expect parse(with_stage_limits(`"min_stay": "61s", "max_stay": "1m"`)) fails Mistake {
    message: "stage a has a min_stay above its max_stay",
    ..,
  }
}

test "a sensor with either limit may have a grace" {
  limit = each(`"low": 1`, `"high": 9`, `"low": 1, "high": 9`)
  (text, grace) = each(("1us", 1us), ("120s", 2m), ("1h30m", 90m))
  expect parse(with_sensor_limits("{limit}, \"grace\": \"{text}\"")).sensors[0].grace == grace
  expect parse(with_sensor_limits(limit)).sensors[0].grace is none
}

test "a bad grace is refused, and names its sensor" {
  value = each(`"0s"`, `"-5m"`, `"5"`, `"soon"`, `""`, "5", "null", `["5m"]`)
  expect refusal(`"5m"`, "\"5m\", \"low\": 1, \"grace\": {value}")
    .starts_with("sensor heat needs a grace above 0")
}

test "a grace is refused on a sensor with no limit, and on a stage" {
  expect refusal(`"5m"`, `"5m", "grace": "1m"`) == "sensor heat has a grace, but no low or high"
  expect refusal("0.5", `0.5, "max_stay": "1h", "grace": "1m"`).contains("isn't allowed here")
}
