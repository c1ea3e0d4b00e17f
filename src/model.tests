// A slow model of a small plant, which shares no code with the program. Where the program traces
// spools backward, this lets specks of material flow forward, and notes where each has been.
//
// Times are in seconds and masses in grams. Rates, spools and readings only change on a second.
import random

pub const duration = 24

// The dryer feeds a drain and a pipe, and the pipe feeds two winders.
pub const feeds: [Int?; 5] = [none, 0, 0, 2, 2]
pub const outlets = [1, 3, 4]

pub data Plant {
  capacities: List<Int>,     // by stage
  rates: List<List<Int>>,    // by stage and second
  spools: List<List<Int?>>,  // by stage and second: when the spool that's being wound started
  sensors: List<Sensor>,     // one at each place in each stage, in no order
}

pub data Sensor { stage: Int, place: Text, max_gap: Int, readings: List<Int?> }

pub fn random_plant(seed: u32) -> Plant {
  var rng = random.new(seed)
  var rates = List.filled(feeds.size, List.filled(duration, 0))
  var spools = List.filled(feeds.size, List.filled<Int?>(duration, none))
  for outlet in outlets {
    var rate = 1, spool: Int? = none
    for second in 0..duration {
      if rng.below(4) == 0 { rate = rng.below(3) }
      if rng.below(4) == 0 and outlet != 1 {
        spool = if rng.below(4) == 0 { none } else { second }
      }

      spools[outlet][second] = spool

      var stage: Int? = outlet
      while stage is some(at) {
        rates[at][second] += rate
        stage = feeds[at]
      }
    }
  }

  var capacities = List<Int>(), sensors = List<Sensor>()
  for stage in 0..feeds.size {
    capacities.push(1 + rng.below(4))
    for place in ["inlet", "inside", "outlet"] {
      sensors.push(random_sensor(edit rng, stage, place))
    }
  }

  rng.shuffle(edit sensors)
  Plant { capacities, rates, spools, sensors }
}

fn random_sensor(edit rng: random.Rng, stage: Int, place: Str) -> Sensor {
  var readings = List<Int?>()
  for _ in 0..=duration {
    readings.push(if rng.below(3) == 0 { none } else { rng.below(100) - 20 })
  }

  Sensor { stage, place, max_gap: 1 + rng.below(3), readings }
}

// A speck that was in the stage at the start has no time that it entered.
pub data Visit { stage: Int, entered: F64?, left: F64 }

pub data Speck { grams: F64, visits: List<Visit> }

// With these rates, all the material in 1/24 g meets the same changes. So two specks, one at each
// end of it, give its exact averages and extremes.
const slices_per_gram = 24

// Returns the specks that left the line.
pub fn Plant.run(self) -> List<Speck> {
  var out = List<Speck>()
  speck = Speck { grams: 0.5 / F64(slices_per_gram), visits: [] }
  for stage, capacity in @capacities {
    for ahead in places(capacity) { @flow(speck, stage, none, ahead, edit out) }
  }

  for ahead in places(@rates[0].sum()) {
    entered = @after_flowing(0, 0.0, ahead) else panic("that much is fed in")
    @flow(speck, 0, entered, F64(@capacities[0]), edit out)
  }

  out
}

fn places(grams: Int) -> List<F64> {
  var found = List<F64>()
  for slice in 0..grams * slices_per_gram {
    for part in [0.0001, 0.9999] { found.push((F64(slice) + part) / F64(slices_per_gram)) }
  }

  found
}

// The speck leaves once the material that's ahead of it has, and each branch takes its share.
fn Plant.flow(self, speck: Speck, stage: Int, entered: F64?, ahead: F64, edit out: List<Speck>) {
  left = @after_flowing(stage, entered else 0.0, ahead) else return
  visits = speck.visits + [Visit { stage, entered, left }]
  if outlets.has(stage) { out.push(Speck { grams: speck.grams, visits }) }

  for branch, feed in feeds {
    if feed != stage or @rates[branch][Int(left)] == 0 { continue }
    grams = speck.grams * F64(@rates[branch][Int(left)]) / F64(@rates[stage][Int(left)])
    @flow(Speck { grams, visits }, branch, left, F64(@capacities[branch]), edit out)
  }
}

fn Plant.after_flowing(self, stage: Int, from: F64, grams: F64) -> F64? {
  var now = from, to_go = grams
  for second in Int(from)..duration {
    rate = F64(@rates[stage][second])
    flows = rate * (F64(second + 1) - now)
    if flows > to_go { return now + to_go / rate }
    to_go -= flows
    now = F64(second + 1)
  }

  none
}

// Returns the seconds of the readings before and after this second.
pub fn Sensor.readings_around(self, second: Int) -> (Int?, Int?) {
  last = @readings[..second + 1].find_last_where(value => value is not none)
  next = @readings[second + 1..].find_where(value => value is not none).map(at => second + 1 + at)
  (last, next)
}

pub fn Sensor.value(self, second: Int) -> Int? {
  (last, next) = @readings_around(second)
  if (try next) - (try last) > @max_gap { none } else { @readings[try last] }
}
