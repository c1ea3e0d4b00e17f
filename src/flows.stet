// Reads the log of the outlets' flow rates, and works out the flow through every stage.
import time { format_duration }
import ./line { Line }
import ./meter { Meter }
import ./mistake { Mistake }
import ./rows { Row }
import ./timeline { Entry }
import ./units { Rate, Span, Tick, timestamp }

// There's a meter for each stage. They all stop at `end`, the time of the log's last row.
pub data Flows { meters: List<Frozen<Meter>>, end: Tick }

// Far above any real line. It keeps the sum of all the outlets' rates in range.
const max_kg_per_hour = 1_000_000

pub fn read<E>(line: Line, next_chunk: fn() -> List<u8>? fails E, warn: fn(Mistake)) -> Flows {
  claim if succeeds { is_balanced(line, result.meters) }

  outlets = line.outlets()
  var logs = List.filled(line.stages.size, List<Entry<Rate>>())
  rows.each_row(() => next_chunk(), ["time", "outlet", "kg_per_hour"], :keep, warn, row => {
    logs[row.outlet(1, outlets)].push(Entry { time: row.time(0), value: read_rate(row, 2) })
  })

  for name, outlet in outlets {
    timeline.put_in_order(name, edit logs[outlet])
    if logs[outlet].is_empty() {
      fail Mistake {
        message: "outlet {name} has no rows. If it was idle, give it one with a rate of 0",
      }
    }
  }

  times = row_times(logs)
  refuse_silence(times, line.max_flow_gap)
  end = times.last() else panic("a line has an outlet, and each has a row")
  prove every time in times[0]..end { is_between_close_rows(logs, time, line.max_flow_gap) } by {
    between_neighbors(logs, times, time, line.max_flow_gap)
  }

  Flows { meters: meters_of(line, logs, end), end }
}

// Outlets are often logged a little apart, but one that's later than this may have been forgotten.
const max_late_start = 1h

// Returns the outlets whose first rows come long after that of another outlet on the same line.
pub fn Flows.late_outlets(self, line: Line) -> List<Size> {
  outlets = line.outlets().values()
  var earliest = List.filled(line.stages.size, @end)
  for outlet in outlets {
    edit first = earliest[line.head_of(outlet)]
    first = min(first, @meters[outlet].start)
  }

  outlets.filter(
    outlet => @meters[outlet].start - earliest[line.head_of(outlet)] > max_late_start.micros()
  )
}

// Returns the times of all the outlets' rows, in order.
fn row_times(logs: [List<Entry<Rate>>]) -> List<Tick> {
  claim every time in result { has_row_at(logs, time) }
  claim every log in logs {
    every row in log { result.has(row.time) }
  }

  var times = List<Tick>()
  for log in logs {
    for row in log { times.push(row.time) }
  }

  times.sort_by_int(time => time)
  times
}

// A rate holds until the next row, so a mistyped date or a logger that stopped would invent weight.
fn refuse_silence(times: [Tick], max_gap: Duration) {
  claim succeeds == every i in 1..times.size { times[i] - times[i - 1] <= max_gap.micros() }

  for at in 1..times.size {
    if times[at] - times[at - 1] > max_gap.micros() {
      fail Mistake {
        message: "no outlet has a row between {timestamp(times[at - 1])} and {timestamp(times[at])}, which is longer than the line's max_flow_gap of {format_duration(max_gap)}",
      }
    }
  }
}

fn meters_of(line: Line, logs: [List<Entry<Rate>>], end: Tick) -> List<Frozen<Meter>> {
  // An outlet is weighed from its first row until `end`. None of that time is in a long silence.
  proved require every log in logs {
    every row in log {
      every time in row.time..end { is_between_close_rows(logs, time, line.max_flow_gap) }
    }
  }

  claim is_balanced(line, result)
  claim every stage in 0..result.size {
    if line.fed_by(stage).size == 0 { follows_log(result[stage], logs[stage], end) }
  }

  // Branches come after their feed, so this fills in their meters first.
  var meters = List.filled(line.stages.size, Frozen.of(Meter.new(end)))
  for stage in reverse 0..line.stages.size {
    invariant every done in stage..meters.size {
      if line.fed_by(done).size == 0 { follows_log(meters[done], logs[done], end) }
    }

    invariant every done in stage..meters.size {
      supplies(meters[done], branch_meters(line, meters, done))
    }

    branches = line.branches(stage).map(branch => meters[branch])
    meters[stage] = match branches {
      [] => Frozen.of(outlet_meter(logs[stage], end))
      [only] => only
      else => Frozen.of(combined_meter(branches))
    }
  }

  meters
}

spec fn has_row_at(logs: [List<Entry<Rate>>], time: Int) -> Bool {
  any log in logs {
    any row in log { row.time == time }
  }
}

spec fn is_between_close_rows(logs: [List<Entry<Rate>>], time: Int, max_gap: Duration) -> Bool {
  any before: Int {
    any after: Int {
      has_row_at(logs, before)
        and has_row_at(logs, after)
        and before <= time < after
        and after - before <= max_gap.micros()
    }
  }
}

proof fn between_neighbors(
  logs: [List<Entry<Rate>>],
  times: [Tick],
  time: Tick,
  max_gap: Duration,
) {
  require every each in times { has_row_at(logs, each) }
  require every i in 1..times.size { times[i] - times[i - 1] <= max_gap.micros() }
  require times.size > 0 and times[0] <= time < times[times.size - 1]
  claim is_between_close_rows(logs, time, max_gap)

  if times[1] <= time { between_neighbors(logs, times[1..], time, max_gap) }
}

// Each stage has a meter, and supplies the stages that it feeds.
pub spec fn is_balanced(line: Line, meters: [Frozen<Meter>]) -> Bool {
  meters.size == line.stages.size and every stage in 0..meters.size {
    supplies(meters[stage], branch_meters(line, meters, stage))
  }
}

pub spec fn branch_meters(line: Line, meters: [Frozen<Meter>], stage: Int) -> [Frozen<Meter>] {
  line.fed_by(stage).filter_map(branch => meters.get(branch))
}

// From when the last of the branches' logs begins, the feed carries just what they draw.
spec fn supplies(feed: Meter, branches: [Frozen<Meter>]) -> Bool {
  if branches.size == 0 { return true }
  (every branch in branches { branch.start <= feed.start })
    and (any branch in branches { branch.start == feed.start })
    and every time: Int {
      if time >= feed.start {
        feed.rate_at(time) == branches.sum(branch => branch.rate_at(time))
      }
    }
}

fn read_rate(row: Row, column: Size) -> Rate {
  if row.text(column).to_float() is some(kg) and 0.0 <= kg <= F64(max_kg_per_hour) {
    return Int((kg * 1e6).round())
  }

  fail row.mistake("\"{row.text(column)}\" isn't a rate from 0 to {max_kg_per_hour} kg per hour")
}

fn outlet_meter(log: [Entry<Rate>], end: Tick) -> Meter {
  require every i in 1..log.size { log[i - 1].time < log[i].time }
  require every entry in log { entry.time <= end }
  claim follows_log(result, log, end)

  var result = Meter.new(log[0].time), steady = log[0]
  for at, entry in log {
    invariant result.start == log[0].time and steady.time <= log[max(at - 1, 0)].time
    invariant steady.value == log[max(at - 1, 0)].value
    invariant every time: Int {
      if time >= steady.time { result.rate_at(time) == 0 }
    }

    invariant every i in 0..at - 1 {
      every time in log[i].time..log[i + 1].time {
        log[i].value == if time < steady.time { result.rate_at(time) } else { steady.value }
      }
    }

    if entry.value == steady.value { continue }
    result.add(Span { from: steady.time, to: entry.time }, steady.value)
    steady = entry
  }

  if steady.time < end {
    result.add(Span { from: steady.time, to: end }, steady.value)
  }

  result
}

// Each row's rate holds until the next row, and the last one's until `end`.
spec fn follows_log(outlet: Meter, log: [Entry<Rate>], end: Int) -> Bool {
  log.size > 0 and outlet.start == log[0].time and every i, row in log {
    every time in row.time..(if i + 1 < log.size { log[i + 1].time } else { end }) {
      outlet.rate_at(time) == row.value
    }
  }
}

// A full stage passes on what its branches draw, so its flow is known once all of theirs are.
fn combined_meter(branches: [Frozen<Meter>]) -> Meter {
  claim supplies(result, branches)

  var start = branches[0].start
  for branch in branches { start = max(start, branch.start) }

  changes = rate_changes(branches)
  var result = Meter.new(start), since = start, rate = 0
  for at, change in changes {
    invariant every time: Int {
      if time >= start {
        result.rate_at(time) == if time < since { level(changes, time) } else { 0 }
      }
    }

    if change.time > since {
      prove every time in since..change.time { level(changes, time) == rate } by {
        level_between(changes, at, time)
      }

      result.add(Span { from: since, to: change.time }, rate)
      since = change.time
    }

    rate += change.value
  }

  prove every time: Int {
    if time >= since { level(changes, time) == 0 }
  }

  result
}

// Returns each rise and fall in any branch's rate, in order.
fn rate_changes(branches: [Frozen<Meter>]) -> List<Entry<Int>> {
  claim every time: Int {
    level(result, time) == branches.sum(branch => branch.rate_at(time))
  }

  claim result.sum(change => change.value) == 0
  claim every i in 0..result.size {
    every j in i..result.size { result[i].time <= result[j].time }
  }

  var changes = List<Entry<Int>>()
  for at, branch in branches {
    invariant changes.sum(change => change.value) == 0

    for done, run in branch.runs {
      invariant every time: Int {
        level(changes, time)
          == branches[..at].sum(each => each.rate_at(time))
            + branch.runs[..done].sum(each => each.rate_at(time))
      }

      changes.push(Entry { time: run.span.from, value: run.rate })
      changes.push(Entry { time: run.span.to, value: -run.rate })
    }

    prove every time: Int {
      branch.rate_at(time) == branch.runs.sum(each => each.rate_at(time))
    } by {
      meter.rate_is_of_runs(branch, time)
    }
  }

  changes.sort_by_int(change => change.time)
  changes
}

// The rate at `time`, after all the changes until then.
spec fn level(changes: [Entry<Int>], time: Int) -> Int {
  changes.sum(change => if change.time <= time { change.value } else { 0 })
}

proof fn level_between(changes: [Entry<Int>], done: Int, time: Int) {
  require 0 <= done <= changes.size
  require every i, change in changes { (i < done) == (change.time <= time) }
  claim level(changes, time) == changes[..done].sum(change => change.value)
}
