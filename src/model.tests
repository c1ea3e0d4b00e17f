// A slow model of a small plant, which shares no code with the program. Where the program traces
// spools backward, this lets specks of material flow forward, and notes where each has been.
//
// Times are in seconds and masses in grams. Rates, spools and readings only change on a second.
import random

pub const duration = 24

// Each layout has the feed of each stage.
const layouts: [[Int?; 5]; 3] = [
  [none, 0, 0, 2, 2],     // a branch that splits again
  [none, 0, 0, 0, 3],     // three branches, of which one has two stages
  [none, 0, none, 1, 2],  // two separate lines
]

pub data Plant {
  feeds: [Int?; 5],
  outlets: List<Int>,
  logged_from: List<Int>,     // by stage: the first second in which all of its flow is logged
  capacities: List<Int>,      // by stage
  rates: List<List<Int>>,     // by stage and second
  spools: List<List<Int?>>,   // by stage and second: when the spool that's being wound started
  sensors: List<Sensor>,      // one at each place in each stage, in no order
  stay_limits: List<Limits>,  // by stage, in milliseconds
}

pub data Sensor {
  stage: Int,
  place: Text,
  max_gap: Int,
  readings: List<Int?>,
  limits: Limits = Limits {},
  grace: Int? = none,
}

pub data Limits { low: Int? = none, high: Int? = none }

pub fn random_plant(seed: u32) -> Plant {
  var rng = random.new(seed)
  feeds = layouts[rng.below(layouts.size)]
  outlets = [0, 1, 2, 3, 4].filter(stage => not feeds.has(stage))
  var logged_from = List.filled(feeds.size, 0)
  var rates = List.filled(feeds.size, List.filled(duration, 0))
  var spools = List.filled(feeds.size, List.filled<Int?>(duration, none))
  for outlet in outlets {
    var rate = 1, spool: Int? = none
    first_row = if rng.below(2) == 0 { 0 } else { rng.below(duration / 2) }
    for second in 0..duration {
      if rng.below(4) == 0 { rate = rng.below(3) }
      if rng.below(4) == 0 and outlet != 1 {
        spool = if rng.below(4) == 0 { none } else { second }
      }

      spools[outlet][second] = spool

      var stage: Int? = outlet
      while stage is some(at) {
        rates[at][second] += rate
        logged_from[at] = max(logged_from[at], first_row)
        stage = feeds[at]
      }
    }
  }

  var capacities = List<Int>(), sensors = List<Sensor>()
  for stage in 0..feeds.size {
    capacities.push(1 + rng.below(4))
    for place in ["inlet", "inside", "outlet"] {
      sensors.push(random_sensor(edit rng, stage, place))
    }
  }

  rng.shuffle(edit sensors)

  // Where limits are rare, some spools pass and some aren't judged.
  rarity = 1 + rng.below(12)
  for edit sensor in sensors {
    if rng.below(rarity) == 0 { sensor.limits.low = rng.below(30) - 20 }
    if rng.below(rarity) == 0 { sensor.limits.high = rng.below(30) + 50 }
  }

  var stay_limits = List.filled(feeds.size, Limits {})
  for edit limits in stay_limits {
    if rng.below(rarity) == 0 { limits.low = 250 * (1 + rng.below(6)) }
    if rng.below(rarity) == 0 { limits.high = 250 * (6 + rng.below(12)) }
  }

  for edit sensor in sensors {
    if sensor.limits != Limits {} and rng.below(2) == 0 { sensor.grace = 1 + rng.below(5) }
  }

  Plant { feeds, outlets, logged_from, capacities, rates, spools, sensors, stay_limits }
}

fn random_sensor(edit rng: random.Rng, stage: Int, place: Str) -> Sensor {
  var readings = List<Int?>()
  for _ in 0..=duration {
    readings.push(if rng.below(3) == 0 { none } else { rng.below(100) - 20 })
  }

  Sensor { stage, place, max_gap: 1 + rng.below(3), readings }
}

// A speck that was in the stage before its flow was logged has no time that it entered.
pub data Visit { stage: Int, entered: F64?, left: F64 }

pub data Speck { grams: F64, visits: List<Visit> }

// With these rates, all the material in 1/24 g meets the same changes. So two specks, one at each
// end of it, give its exact averages and extremes.
const slices_per_gram = 24

// Returns the specks that left the line, with as much of their way as the flow log can show.
pub fn Plant.run(self) -> List<Speck> {
  var out = List<Speck>()
  speck = Speck { grams: 0.5 / F64(slices_per_gram), visits: [] }
  for stage, capacity in @capacities {
    for ahead in places(capacity) { @flow(speck, stage, none, ahead, edit out) }
    if @feeds[stage] is not none { continue }

    for ahead in places(@rates[stage].sum()) {
      entered = @after_flowing(stage, 0.0, ahead) else panic("that much is fed in")
      @flow(speck, stage, entered, F64(capacity), edit out)
    }
  }

  out
}

fn places(grams: Int) -> List<F64> {
  var found = List<F64>()
  for slice in 0..grams * slices_per_gram {
    for part in [0.0001, 0.9999] { found.push((F64(slice) + part) / F64(slices_per_gram)) }
  }

  found
}

// The speck leaves once the material that's ahead of it has, and each branch takes its share.
fn Plant.flow(self, speck: Speck, stage: Int, entered: F64?, ahead: F64, edit out: List<Speck>) {
  left = @after_flowing(stage, entered else 0.0, ahead) else return
  logged_from = F64(@logged_from[stage])
  visits: List<Visit> = if entered is some(time) and time >= logged_from {
    speck.visits + [Visit { stage, entered, left }]
  } else {
    [Visit { stage, entered: none, left }]
  }

  if @outlets.has(stage) and left >= logged_from { out.push(Speck { grams: speck.grams, visits }) }

  for branch, feed in @feeds {
    if feed != stage or @rates[branch][Int(left)] == 0 { continue }
    grams = speck.grams * F64(@rates[branch][Int(left)]) / F64(@rates[stage][Int(left)])
    @flow(Speck { grams, visits }, branch, left, F64(@capacities[branch]), edit out)
  }
}

fn Plant.after_flowing(self, stage: Int, from: F64, grams: F64) -> F64? {
  var now = from, to_go = grams
  for second in Int(from)..duration {
    rate = F64(@rates[stage][second])
    flows = rate * (F64(second + 1) - now)
    if flows > to_go { return now + to_go / rate }
    to_go -= flows
    now = F64(second + 1)
  }

  none
}

// Returns the seconds of the readings before and after this second.
pub fn Sensor.readings_around(self, second: Int) -> (Int?, Int?) {
  last = @readings[..second + 1].find_last_where(value => value is not none)
  next = @readings[second + 1..].find_where(value => value is not none).map(at => second + 1 + at)
  (last, next)
}

pub fn Sensor.value(self, second: Int) -> Int? {
  (last, next) = @readings_around(second)
  if (try next) - (try last) > @max_gap { none } else { @readings[try last] }
}

// Returns the stages that lead to this one, and then itself.
pub fn Plant.path_to(self, stage: Int) -> List<Int> {
  feed = @feeds[stage] else return [stage]
  @path_to(feed) + [stage]
}

// What left an outlet from one second up to another. With no spool, it went to waste.
pub data Lot { outlet: Int, spool: Int?, from: Int, to: Int }

// Returns the lots in the flow log's period, in the order that they started.
pub fn Plant.lots(self) -> List<Lot> {
  var lots = List<Lot>()
  for from in 0..duration {
    for outlet in @outlets {
      spools = @spools[outlet]
      first = @logged_from[outlet]
      if from == first or (from > first and spools[from] != spools[from - 1]) {
        length = spools[from..].find_where(spool => spool != spools[from]) else duration - from
        lots.push(Lot { outlet, spool: spools[from], from, to: from + length })
      }
    }
  }

  lots
}

// Returns a speck's problems at a sensor on its path.
pub fn Sensor.problems(self, speck: Speck) -> List<Text> {
  if @limits == Limits {} { return [] }
  visit = speck.visits.first_where(each => each.stage == @stage) else return ["unknown"]
  from = if @place == "outlet" { visit.left } else { visit.entered else return ["unknown"] }
  to = if @place == "inside" { visit.left } else { from }

  var found = List<Text>()
  for second in Int(from)..=Int(to) {
    if @value(second) is none { found.push("unknown") }

    // Only the first speck to pass a point in a second does so within a millisecond of its start.
    was_there = from < F64(second) + if @place == "inside" { 0.0 } else { 0.001 }
    taken = if was_there { @readings[second] } else { none }
    value = @value(second) else taken else continue
    if @grace is some(grace) and @longest_excursion(second) is some(length) and length <= grace {
      continue
    }

    if @limits.low is some(low) and value < low { found.push("low") }
    if @limits.high is some(high) and value > high { found.push("high") }
  }

  found
}

// Returns how long an excursion in this second can have lasted, or none if nothing bounds it.
fn Sensor.longest_excursion(self, second: Int) -> Int? {
  var from = second, to = second + 1
  while not @is_within(try @readings.get(from)) {
    if from > 0 and @is_within(@value(from - 1)) { break }
    from -= 1
  }

  while not @is_within(try @readings.get(to)) { to += 1 }
  to - from
}

fn Sensor.is_within(self, reading: Int?) -> Bool {
  reading is some(value) and (@limits.low else value) <= value <= (@limits.high else value)
}

// Returns a speck's problem in a stage on its path.
pub fn Plant.stay_problem(self, stage: Int, speck: Speck) -> Text? {
  limits = @stay_limits[stage]
  if limits == Limits {} { return none }
  visit = speck.visits.first_where(each => each.stage == stage) else return "unknown_stay"
  entered = visit.entered else return "unknown_stay"
  stay = Int(((visit.left - entered) * 1000.0).round())
  if limits.low is some(low) and stay < low { return "short_stay" }
  if limits.high is some(high) and stay > high { "long_stay" } else { none }
}

// Returns which gram of a lot this speck is in, counting from 0.
pub fn Plant.gram_of(self, lot: Lot, speck: Speck) -> Int {
  left = speck.visits[speck.visits.size - 1].left
  rates = @rates[lot.outlet]
  rates[lot.from..Int(left)].sum() + Int(F64(rates[Int(left)]) * (left - left.floor()))
}
