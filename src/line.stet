// The layout of the production line: its stages, how they branch, and where the sensors are.
import json { Json, RawJson }
import time
import ./mistake { Mistake }
import ./units { Mass, mass_per_gram }

// Stages and sensors refer to a stage by its index. A stage comes after the one that feeds it, so
// a walk upstream always ends.
pub type Line {
  pub readonly stages: List<Stage>,
  pub readonly sensors: List<Sensor>,
  pub readonly max_flow_gap: Duration,  // the longest that the whole flow log may be silent
}
  claim every stage in @stages { stage.capacity > 0 }
  claim every index, stage in @stages {
    if stage.feed is some(feed) { feed < index }
  }

pub data Stage {
  name: Text,
  feed: Size?,
  capacity: Mass,
  min_stay: Duration? = none,
  max_stay: Duration? = none,
}

pub data Sensor {
  name: Text,
  stage: Size,
  place: Place,
  max_gap: Duration,
  low: F64? = none,
  high: F64? = none,
  grace: Duration? = none,  // the longest excursion beyond those limits that's forgiven
}

// Material meets a sensor at the inlet or the outlet for an instant, and one inside for its whole
// stay.
pub type Place = inlet | inside | outlet

data LineFile {
  stages: List<StageEntry>,
  sensors: List<SensorEntry> = [],
  max_flow_gap: Text = "31d",
}

// Limits are decoded later, so that a mistake in one can name its stage or its sensor.
data StageEntry {
  name: Name,
  from: Name?,
  capacity_kg: Kilograms,
  min_stay: RawJson?,
  max_stay: RawJson?,
}

data SensorEntry {
  name: Name,
  stage: Name,
  at: Place,
  max_gap: Text,
  low: RawJson?,
  high: RawJson?,
  grace: RawJson?,
}

LineFile is Json

// Spaces around a CSV cell are dropped, so no cell could match a name that had them.
type Name = Text
  where it.size > 0 and it.trim() == it, "can't be empty, or start or end with a space"

type Kilograms = Decimal(3)

pub fn parse(source: [u8]) -> Line {
  file = json.decode_strict<LineFile>(source) catch e { fail Mistake { message: "{e}" } }
  if file.stages.is_empty() { fail Mistake { message: "the line has no stages" } }

  max_flow_gap = parse_gap(file.max_flow_gap)
    else fail Mistake { message: "max_flow_gap has to be above 0, such as \"12h\" or \"45d\"" }

  var line = Line { stages: [], sensors: [], max_flow_gap }
  for entry in file.stages { line.add_stage(entry) }
  for entry in file.sensors { line.add_sensor(entry) }
  line
}

fn Line.add_stage(edit self, entry: StageEntry) {
  name = entry.name
  if @find_stage(name) is not none { fail Mistake { message: "stage {name} is listed twice" } }
  if entry.capacity_kg <= 0 {
    fail Mistake { message: "stage {name} needs a capacity above 0" }
  }

  var feed: Size? = none
  if entry.from is some(from) {
    feed = @find_stage(from)
      else fail Mistake { message: "stage {name} is fed from {from}, which isn't listed before it" }
  }

  min_stay = time_limit("stage {name}", "min_stay", entry.min_stay)
  max_stay = time_limit("stage {name}", "max_stay", entry.max_stay)
  if min_stay is some(shortest) and max_stay is some(longest) and shortest > longest {
    fail Mistake { message: "stage {name} has a min_stay above its max_stay" }
  }

  capacity = i128(entry.capacity_kg.units) * mass_per_gram
  @stages.push(Stage { name, feed, capacity, min_stay, max_stay })
}

fn Line.add_sensor(edit self, entry: SensorEntry) {
  name = entry.name
  if @sensors.any(sensor => sensor.name == name) {
    fail Mistake { message: "sensor {name} is listed twice" }
  }

  stage = @find_stage(entry.stage)
    else fail Mistake { message: "sensor {name} is in {entry.stage}, which isn't a stage" }
  max_gap = parse_gap(entry.max_gap) else fail Mistake {
    message: "sensor {name} needs a max_gap above 0, such as \"90s\" or \"5m\"",
  }

  low = reading_limit(name, "low", entry.low)
  high = reading_limit(name, "high", entry.high)
  if low is some(lowest) and high is some(highest) and lowest > highest {
    fail Mistake { message: "sensor {name} has a low above its high" }
  }

  grace = time_limit("sensor {name}", "grace", entry.grace)
  if grace is not none and low is none and high is none {
    fail Mistake { message: "sensor {name} has a grace, but no low or high" }
  }

  @sensors.push(Sensor { name, stage, place: entry.at, max_gap, low, high, grace })
}

fn time_limit(owner: Str, key: Str, written: RawJson?) -> Duration? {
  raw = try written
  if json.try_decode<Text>(raw.text()) is some(text) and parse_gap(text) is some(limit) {
    return limit
  }

  fail Mistake { message: "{owner} needs a {key} above 0, such as \"90s\" or \"5m\"" }
}

fn reading_limit(sensor: Str, key: Str, written: RawJson?) -> F64? {
  raw = try written
  if raw.text().to_float() is some(limit) and limit.is_finite() { return limit }
  fail Mistake { message: "sensor {sensor} needs a number as its {key}" }
}

fn parse_gap(text: Str) -> Duration? {
  gap = try time.parse_duration(text)
  if gap > 0s { gap } else { none }
}

fn Line.find_stage(self, name: Str) -> Size? { @stages.find_where(stage => stage.name == name) }

pub spec fn Line.is_fed_by(self, branch: Int, stage: Int) -> Bool {
  0 <= branch < @stages.size and @stages[branch].feed is some(feed) and feed == stage
}

pub spec fn Line.fed_by(self, stage: Int) -> [Int] {
  range_list(0, @stages.size).filter(each => @is_fed_by(each, stage))
}

// Returns the stages that this one feeds.
pub fn Line.branches(self, stage: Size) -> List<Size> {
  claim result == @fed_by(stage)

  var found = List<Size>()
  for index, other in @stages {
    if other.feed == stage { found.push(index) }
  }

  found
}

// Returns the stages that feed no other, by name. Material leaves the line from these.
pub fn Line.outlets(self) -> Map<Text, Size> {
  var found = Map<Text, Size>()
  for index, stage in @stages {
    if @branches(index).is_empty() { found[stage.name] = index }
  }

  found
}

// Returns the stage that starts this one's line. Two outlets share a stage just if they share that.
pub fn Line.head_of(self, stage: Size) -> Size {
  var head = stage
  while @stages[head].feed is some(feed) { head = feed }
  head
}
