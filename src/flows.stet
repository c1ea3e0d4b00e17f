// Works out the flow through every stage from the rates that were logged at the outlets.
part flows_rules

import ./line { Line }
import ./meter { Meter }
import ./silences { has_no_silence }
import ./timeline { Entry }
import ./units { Rate, Span, Tick }

// There's a meter for each stage. They all stop at `end`, the time of the log's last row.
pub data Flows { meters: List<Frozen<Meter>>, end: Tick }

pub fn meters_of(line: Line, logs: [List<Entry<Rate>>], end: Tick) -> List<Frozen<Meter>> {
  // An outlet is weighed from its first row until `end`. None of that time is in a long silence.
  proved require has_no_silence(logs, end, line.max_flow_gap)

  claim is_balanced(line, result)
  claim every stage in 0..result.size {
    if line.fed_by(stage).size == 0 { follows_log(result[stage], logs[stage], end) }
  }

  // Branches come after their feed, so this fills in their meters first.
  var meters = List.filled(line.stages.size, Frozen.of(Meter.new(end)))
  for stage in reverse 0..line.stages.size {
    invariant every done in stage..meters.size {
      if line.fed_by(done).size == 0 { follows_log(meters[done], logs[done], end) }
    }

    invariant every done in stage..meters.size {
      supplies(meters[done], branch_meters(line, meters, done))
    }

    branches = line.branches(stage).map(branch => meters[branch])
    meters[stage] = match branches {
      [] => Frozen.of(outlet_meter(logs[stage], end))
      [only] => only
      else => Frozen.of(combined_meter(branches))
    }
  }

  meters
}

fn outlet_meter(log: [Entry<Rate>], end: Tick) -> Meter {
  require every i in 1..log.size { log[i - 1].time < log[i].time }
  require every entry in log { entry.time <= end }
  claim follows_log(result, log, end)

  var result = Meter.new(log[0].time), steady = log[0]
  for at, entry in log {
    invariant result.start == log[0].time and steady.time <= log[max(at - 1, 0)].time
    invariant steady.value == log[max(at - 1, 0)].value
    invariant every time: Int {
      if time >= steady.time { result.rate_at(time) == 0 }
    }

    invariant every i in 0..at - 1 {
      every time in log[i].time..log[i + 1].time {
        log[i].value == if time < steady.time { result.rate_at(time) } else { steady.value }
      }
    }

    if entry.value == steady.value { continue }
    result.add(Span { from: steady.time, to: entry.time }, steady.value)
    steady = entry
  }

  if steady.time < end {
    result.add(Span { from: steady.time, to: end }, steady.value)
  }

  result
}

// A full stage passes on what its branches draw, so its flow is known once all of theirs are.
fn combined_meter(branches: [Frozen<Meter>]) -> Meter {
  claim supplies(result, branches)

  var start = branches[0].start
  for branch in branches { start = max(start, branch.start) }

  changes = rate_changes(branches)
  var result = Meter.new(start), since = start, rate = 0
  for at, change in changes {
    invariant every time: Int {
      if time >= start {
        result.rate_at(time) == if time < since { level(changes, time) } else { 0 }
      }
    }

    if change.time > since {
      prove every time in since..change.time { level(changes, time) == rate } by {
        level_between(changes, at, time)
      }

      result.add(Span { from: since, to: change.time }, rate)
      since = change.time
    }

    rate += change.value
  }

  prove every time: Int {
    if time >= since { level(changes, time) == 0 }
  }

  result
}

// Returns each rise and fall in any branch's rate, in order.
fn rate_changes(branches: [Frozen<Meter>]) -> List<Entry<Int>> {
  claim every time: Int {
    level(result, time) == branches.sum(branch => branch.rate_at(time))
  }

  claim result.sum(change => change.value) == 0
  claim every i in 0..result.size {
    every j in i..result.size { result[i].time <= result[j].time }
  }

  var changes = List<Entry<Int>>()
  for at, branch in branches {
    invariant changes.sum(change => change.value) == 0

    for done, run in branch.runs {
      invariant every time: Int {
        level(changes, time)
          == branches[..at].sum(each => each.rate_at(time))
            + branch.runs[..done].sum(each => each.rate_at(time))
      }

      changes.push(Entry { time: run.span.from, value: run.rate })
      changes.push(Entry { time: run.span.to, value: -run.rate })
    }

    prove every time: Int {
      branch.rate_at(time) == branch.runs.sum(each => each.rate_at(time))
    } by {
      meter.rate_is_of_runs(branch, time)
    }
  }

  changes.sort_by_int(change => change.time)
  changes
}
