// Compares every figure in the records with the model's.
import time { Timestamp }
import ./model { Limits, Plant, Sensor, Speck, Visit, duration }
import ./model_files { history_of, name_of, names }
import ./quality { Quality }
import ./samples { read_history }
import ./stays { StageRecord }

fn stage_named(name: Str) -> Int { names.find(name) else panic("that's a stage") }

fn second_of(stamp: Timestamp) -> F64 { F64(stamp.moment().ms()) / 1000.0 }

// The tolerances in this file allow for rounding, of the records and of traced times.
fn expect_near(actual: F64?, expected: F64?, tolerance: F64) {
  expect (actual is none) == (expected is none)
  expect ((actual else 0.0) - (expected else 0.0)).abs() <= tolerance
}

// Returns the specks that left an outlet from one second up to another.
fn specks_from(specks: [Speck], outlet: Int, from: Int, to: Int) -> List<Speck> {
  specks.filter(speck => {
    last = speck.visits[speck.visits.size - 1]
    last.stage == outlet and from <= Int(last.left) < to
  })
}

fn weight(specks: [Speck]) -> Int { Int(specks.sum(speck => speck.grams).round()) }

// Returns each speck's share of the spool, and its visit to a stage.
fn visits_to(specks: [Speck], stage: Int) -> List<(F64, Visit)> {
  grams = specks.sum(speck => speck.grams)
  specks.filter_map(
    speck => speck.visits
      .first_where(visit => visit.stage == stage)
      .map(visit => (speck.grams / grams, visit))
  )
}

fn check_stage(record: StageRecord, specks: [Speck]) {
  visits = visits_to(specks, stage_named(record.stage))
  var entries = List<F64>(), stays = List<F64>(), traced = 0.0, total_stay = 0.0
  for (share, visit) in visits {
    entered = visit.entered else continue
    entries.push(entered)
    stays.push(visit.left - entered)
    traced += share
    total_stay += share * (visit.left - entered)
  }

  exits = visits.map(((_, visit)) => visit.left)
  average: F64? = if stays.is_empty() { none } else { total_stay / traced }
  expect_near(F64(record.traced_percent.units) / 100.0, traced * 100.0, 0.01)
  expect_near(record.entered.map(period => second_of(period.first)), entries.min(), 0.001)
  expect_near(record.entered.map(period => second_of(period.last)), entries.max(), 0.001)
  expect_near(record.left.map(period => second_of(period.first)), exits.min(), 0.001)
  expect_near(record.left.map(period => second_of(period.last)), exits.max(), 0.001)
  expect_near(record.stay_seconds.map(stay => F64(stay.min.units) / 1000.0), stays.min(), 0.001)
  expect_near(record.stay_seconds.map(stay => F64(stay.max.units) / 1000.0), stays.max(), 0.001)
  expect_near(record.stay_seconds.map(stay => F64(stay.average.units) / 1000.0), average, 0.001)
}

fn check_sensor(record: SensorRecord, sensor: Sensor, specks: [Speck]) {
  expect record.sensor == name_of(sensor)
  place = sensor.place

  // For each second, how much of the spool the sensor saw, and whether it saw any at its start.
  var weights = [0.0; duration], at_start = [false; duration], traced = 0.0
  for (share, visit) in visits_to(specks, sensor.stage) {
    from = if place == "outlet" { visit.left } else { visit.entered else continue }
    to = if place == "inside" { visit.left } else { from }
    traced += share
    for second in Int(from)..=Int(to) {
      time = min(to, F64(second + 1)) - max(from, F64(second))
      weights[second] += share * if place == "inside" { time } else { 1.0 }
      if from < F64(second) + 0.001 { at_start[second] = true }
    }
  }

  var known = 0.0, total = 0.0, values = List<F64>(), gaps = List<(Int?, Int?)>()
  for second, seen in weights {
    if seen == 0.0 { continue }
    if at_start[second] and sensor.readings[second] is some(value) { values.push(F64(value)) }
    if sensor.value(second) is some(value) {
      known += seen
      total += seen * F64(value)
      values.push(F64(value))
    } else {
      gaps.push_unique(sensor.readings_around(second))
    }
  }

  share = if known == 0.0 { 0.0 } else { traced * known / weights.sum() }
  expect record.coverage
    == if share == 0.0 { :unknown } else if share > 1.0 - 1e-9 { :complete } else { :partial }
  expect_near(F64(record.known_percent.units) / 100.0, share * 100.0, 0.01)
  expect_near(record.average, if known == 0.0 { none } else { total / known }, 0.001)
  expect (record.min, record.max) == (values.min(), values.max())
  expect gaps == record.gaps.map(
    gap => (
      gap.last_reading.map(stamp => Int(second_of(stamp))),
      gap.next_reading.map(stamp => Int(second_of(stamp))),
    )
  )
}

fn stamp_at(second: Int) -> Timestamp { timestamp(samples.tick(second)) }

fn check_spool(record: SpoolRecord, plant: Plant, lot: model.Lot, started: Int, own: [Speck]) {
  expect (record.spool, record.outlet) == ("{names[lot.outlet]}{started}", names[lot.outlet])
  expect (record.start, record.end) == (stamp_at(lot.from), stamp_at(lot.to))
  expect (record.grams, record.is_whole) == (weight(own), lot.from == started)

  path = plant.path_to(lot.outlet)
  expect record.stages.map(stage => stage_named(stage.stage)) == path
  for stage in record.stages { check_stage(stage, own) }

  sensors = path.flat_map(stage => plant.sensors.filter(sensor => sensor.stage == stage))
  expect record.sensors.size == sensors.size
  for at, sensor in sensors { check_sensor(record.sensors[at], sensor, own) }

  is_judged = sensors.any(sensor => sensor.limits != Limits {})
    or path.any(stage => plant.stay_limits[stage] != Limits {})
  expect (record.quality is not none) == is_judged
  if record.quality is some(judged) {
    check_quality(judged, record, flaws_of(plant, lot, sensors, own))
  }
}

// Returns each gram of a spool that has a problem, with the name and the problem.
fn flaws_of(
  plant: Plant,
  lot: model.Lot,
  sensors: [Sensor],
  own: [Speck],
) -> Set<(Int, Text, Text)> {
  var flaws = Set<(Int, Text, Text)>()
  path = plant.path_to(lot.outlet)
  for speck in own {
    gram = plant.gram_of(lot, speck)
    for sensor in sensors {
      for problem in sensor.problems(speck) { flaws.add((gram, name_of(sensor), problem)) }
    }

    for stage in path {
      if plant.stay_problem(stage, speck) is some(problem) {
        flaws.add((gram, Text(names[stage]), problem))
      }
    }
  }

  flaws
}

fn check_quality(judged: Quality, record: SpoolRecord, flaws: Set<(Int, Text, Text)>) {
  var findings = List<(Int, Text, Text, Int)>(), out = Set<Int>(), flawed = Set<Int>()
  for (gram, name, problem) in flaws {
    flawed.add(gram)
    if not problem.starts_with("unknown") { out.add(gram) }
    if flaws.has((gram - 1, name, problem)) { continue }

    var end = gram
    while flaws.has((end, name, problem)) { end += 1 }
    findings.push((gram, name, problem, end))
  }

  expect findings.sorted()
    == judged.findings.map(each => (each.from_gram, each.name, "{each.problem}", each.to_gram))
  expect (judged.good_grams, judged.out_grams, judged.unknown_grams)
    == (record.grams - flawed.size, out.size, flawed.size - out.size)
  expect (judged.verdict == :fail) == not out.is_empty()
  expect (judged.verdict == :pass) == (flawed.is_empty() and record.is_whole and record.grams > 0)
}

test "the records agree with material that flows forward" (seed: u32) {
  set_time_limit(120s)
  plant = model.random_plant(seed)
  specks = plant.run()
  var written = Deque<Record>(), wasted = List.filled(names.size, 0)
  each_record(history_of(plant), record => written.push_back(record))

  for lot in plant.lots() {
    own = specks_from(specks, lot.outlet, lot.from, lot.to)
    if lot.spool is some(started) {
      some(:spool(record)) = written.pop_front() else panic("the spool has no record")
      check_spool(record, plant, lot, started, own)
    } else if not own.is_empty() {
      wasted[lot.outlet] += weight(own)
      expect written.pop_front() == :waste(WasteRecord {
        outlet: names[lot.outlet],
        start: stamp_at(lot.from),
        end: stamp_at(lot.to),
        grams: weight(own),
      })
    }
  }

  for outlet in plant.outlets {
    grams = weight(specks_from(specks, outlet, 0, duration))
    expect written.pop_front() == :total(TotalRecord {
      outlet: names[outlet],
      start: stamp_at(plant.logged_from[outlet]),
      end: stamp_at(duration),
      grams,
      spool_grams: grams - wasted[outlet],
      waste_grams: wasted[outlet],
    })
  }

  expect written.is_empty()
}

test "limits change nothing in the records but a spool's quality" (seed: u32) {
  var plant = model.random_plant(seed), judged = List<Record>(), unjudged = List<Record>()
  each_record(history_of(plant), record => judged.push(record))
  for edit record in judged {
    if edit record is :spool(spool) { spool.quality = none }
  }

  for edit sensor in plant.sensors { sensor = Sensor { ..sensor, limits: Limits {}, grace: none } }
  for edit limits in plant.stay_limits { limits = Limits {} }
  each_record(history_of(plant), record => unjudged.push(record))
  expect judged == unjudged
}

test "a grace changes nothing but a spool's quality, and only takes problems away" (seed: u32) {
  var plant = model.random_plant(seed), lenient = List<Record>(), strict = List<Record>()
  each_record(history_of(plant), record => lenient.push(record))
  for edit sensor in plant.sensors { sensor.grace = none }
  each_record(history_of(plant), record => strict.push(record))

  expect lenient.size == strict.size
  for at, edit record in lenient {
    if edit record is :spool(spool) and strict[at] is :spool(before) {
      expect (spool.quality is none) == (before.quality is none)
      if spool.quality is some(now) and before.quality is some(was) { check_no_worse(now, was) }
      spool.quality = before.quality
    }
  }

  expect lenient == strict
}

fn check_no_worse(now: Quality, was: Quality) {
  expect now.good_grams >= was.good_grams and now.out_grams <= was.out_grams
  for finding in now.findings {
    expect was.findings.any(
      each => (each.name, each.problem) == (finding.name, finding.problem)
        and each.from_gram <= finding.from_gram
        and finding.to_gram <= each.to_gram
    )
  }

  // Gaps and stays have no grace.
  for finding in was.findings {
    expect finding.problem is :low | :high or now.findings.has(finding)
  }
}

// The model's rates and times are all alike. These are as far apart as the files allow, so that a
// trickle that took years to leave a stage may have entered it in less than a tick.
table OddRate | text: Str {
  stopped     | "0"
  slowest     | "0.000001"
  usual       | "7"
  fastest     | "1000000"
}

table OddPause | length: Duration {
  tick         | 1us
  few_ticks    | 7us
  second       | 1s
  century      | 876_000h
}

type OddStep { pause: OddPause, a: OddRate, b: OddRate, reading: i8? }

test "extreme rates and times give sound records" (steps: [OddStep; 8]) { check_sound(steps) }

test "a burst between two long trickles leaves no residue in what a stage holds" {
  check_sound([
    OddStep { pause: :century, a: :slowest, b: :fastest, reading: none },
    OddStep { pause: :second, a: :usual, b: :stopped, reading: 0 },
    OddStep { pause: :century, a: :slowest, b: :fastest, reading: 0 },
    OddStep { pause: :few_ticks, a: :slowest, b: :stopped, reading: none },
    OddStep { pause: :tick, a: :stopped, b: :stopped, reading: none },
  ])
}

fn check_sound(steps: [OddStep]) {
  var now = Moment.epoch(), flows_csv = "time,outlet,kg_per_hour\n"
  var windings_csv = "spool,outlet,start,end\n", readings_csv = "time,sensor,value\n"
  for index, step in steps {
    flows_csv.add("{now},a,{step.a.text}\n{now},b,{step.b.text}\n")
    windings_csv.add("S{index},a,{now},{now + step.pause.length}\n")
    if step.reading is some(value) {
      for name in ["moisture", "heat", "pressure"] { readings_csv.add("{now},{name},{value}\n") }
    }

    now += step.pause.length
  }

  line_file = samples.with_max_flow_gap(samples.forked_json, "{OddPause.century.length}")
    .replace(`"max_gap"`, `"low": -50, "high": 50, "max_gap"`)
    .replace(`"capacity_kg"`, `"min_stay": "1ms", "max_stay": "1h", "capacity_kg"`)
  each_record(read_history(line_file, flows_csv, windings_csv, readings_csv), record => {
    :spool(spool) = record else return
    for stage in spool.stages {
      expect 0 <= stage.traced_percent <= 100
      if stage.stay_seconds is some(stay) { expect 0 <= stay.min <= stay.average <= stay.max }
    }

    for sensor in spool.sensors {
      expect 0 <= sensor.known_percent <= 100
      if sensor.average is some(average) {
        expect sensor.min is some(low) and sensor.max is some(high) and low <= average <= high
      }
    }

    judged = spool.quality else panic("everything has a limit")
    parts = [judged.good_grams, judged.out_grams, judged.unknown_grams]
    expect parts.sum() == spool.grams and parts.all(grams => grams >= 0)
    expect judged.findings.all(each => 0 <= each.from_gram < each.to_gram <= spool.grams)
  })
}
