// Reads the log of the outlets' flow rates, and works out the flow through every stage.
import ./line { Line }
import ./meter { Meter }
import ./problem { Problem }
import ./rows { Row }
import ./timeline { Entry }
import ./units { Rate, Span, Tick }

// There's a meter for each stage. They all stop at `end`, the time of the log's last row.
pub data Flows { meters: List<Frozen<Meter>>, end: Tick }

// Far above any real line. It keeps the sum of all the outlets' rates in range.
const max_kg_per_hour = 1_000_000

pub fn read<E>(line: Line, next_chunk: fn() -> List<u8>? fails E) -> Flows {
  outlets = line.outlets()
  var logs = List.filled(line.stages.size, List<Entry<Rate>>())
  rows.each_row(() => next_chunk(), ["time", "outlet", "kg_per_hour"], row => {
    logs[row.outlet(1, outlets)].push(Entry { time: row.time(0), value: read_rate(row, 2) })
  })

  var end: Tick = -(1 << 59)
  for name, outlet in outlets {
    timeline.put_in_order(name, edit logs[outlet])
    last = logs[outlet].last() else fail Problem {
      message: "outlet {name} has no rows. If it was idle, give it one with a rate of 0",
    }

    end = max(end, last.time)
  }

  // Branches come after their feed, so this fills in their meters first.
  var meters = List.filled(line.stages.size, Frozen.of(Meter.new(end)))
  for stage in reverse 0..line.stages.size {
    branches = line.branches(stage).map(branch => meters[branch])
    meters[stage] = match branches {
      [] => Frozen.of(outlet_meter(logs[stage], end))
      [only] => only
      else => Frozen.of(combined_meter(branches))
    }
  }

  Flows { meters, end }
}

fn read_rate(row: Row, column: Size) -> Rate {
  if row.text(column).to_float() is some(kg) and 0.0 <= kg <= F64(max_kg_per_hour) {
    return Int((kg * 1e6).round())
  }

  fail row.problem("\"{row.text(column)}\" isn't a rate from 0 to {max_kg_per_hour} kg per hour")
}

fn outlet_meter(log: [Entry<Rate>], end: Tick) -> Meter {
  var result = Meter.new(log[0].time), steady = log[0]
  for entry in log {
    if entry.value == steady.value { continue }
    result.add(Span { from: steady.time, to: entry.time }, steady.value)
    steady = entry
  }

  if steady.time < end {
    result.add(Span { from: steady.time, to: end }, steady.value)
  }

  result
}

// A full stage passes on what its branches draw, so its flow is known once all of theirs are.
fn combined_meter(branches: [Frozen<Meter>]) -> Meter {
  var changes = List<Entry<Int>>(), start = branches[0].start
  for branch in branches {
    start = max(start, branch.start)
    for run in branch.runs {
      changes.push(Entry { time: run.span.from, value: run.rate })
      changes.push(Entry { time: run.span.to, value: -run.rate })
    }
  }

  changes.sort_by_int(change => change.time)
  var result = Meter.new(start), since = start, rate = 0
  for change in changes {
    if change.time > since {
      result.add(Span { from: since, to: change.time }, rate)
      since = change.time
    }

    rate += change.value
  }

  result
}
