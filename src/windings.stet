// Reads the log of when each spool was wound, and where.
import ./flows { Flows }
import ./ledger { Spool, Winding }
import ./line { Line }
import ./mistake { Mistake }
import ./rows { Row }
import ./units { Span, Tick }

pub data Windings {
  // For each stage, its spools in order, cut to the period of its flow log.
  by_stage: List<List<Winding>>,
  // The spools that were wound wholly outside that period.
  left_out: List<Text>,
}

// A spool that's still being wound has no end.
data Logged { id: Text, start: Tick, end: Tick?, line_number: Int }

pub fn read<E>(
  line: Line,
  flows: Flows,
  next_chunk: fn() -> List<u8>? fails E,
  warn: fn(Mistake),
) -> Windings {
  outlets = line.outlets()
  var logs = List.filled(line.stages.size, List<Logged>()), ids = Set<Text>()
  rows.each_row(() => next_chunk(), ["spool", "outlet", "start", "end"], :keep, warn, row => {
    logged = read_row(row)
    if ids.has(logged.id) { fail row.mistake("spool {logged.id} is listed twice") }
    ids.add(logged.id)
    logs[row.outlet(1, outlets)].push(logged)
  })

  for edit log in logs {
    log.sort_by_int(logged => logged.start)
    refuse_overlaps(log)
  }

  cut_to_flows(logs, flows)
}

fn cut_to_flows(logs: [List<Logged>], flows: Flows) -> Windings {
  require logs.size == flows.meters.size
  claim result.by_stage.size == logs.size

  // While an outlet's flow is logged, nothing that was wound there goes to waste or to another
  // spool.
  claim every stage, log in logs {
    keeps_all(result.by_stage[stage], log, flows.meters[stage].start, flows.end)
  }

  // No spool gets what left before its start or after its end.
  claim every stage, log in logs { adds_nothing(result.by_stage[stage], log) }

  var by_stage = List<List<Winding>>(), left_out = List<Text>()
  for stage, log in logs {
    var windings = List<Winding>()
    for logged in log {
      if logged.cut_to(flows.meters[stage].start, flows.end) is some(winding) {
        windings.push(winding)
      } else {
        left_out.push(logged.id)
      }
    }

    by_stage.push(windings)
  }

  Windings { by_stage, left_out }
}

spec fn keeps_all(windings: [Winding], log: [Logged], start: Int, end: Int) -> Bool {
  every logged in log {
    every time in start..end {
      if logged.is_winding(time) {
        any winding in windings {
          winding.spool.id == logged.id and winding.span.from <= time < winding.span.to
        }
      }
    }
  }
}

spec fn adds_nothing(windings: [Winding], log: [Logged]) -> Bool {
  every winding in windings {
    any logged in log {
      winding.spool.id == logged.id
        and logged.is_winding(winding.span.from)
        and logged.is_winding(winding.span.to - 1)
    }
  }
}

spec fn Logged.is_winding(self, time: Int) -> Bool {
  @start <= time and if @end is some(end) { time < end }
}

fn read_row(row: Row) -> Logged {
  id = row.text(0)
  if id.is_empty() { fail row.mistake("the spool has no name") }

  start = row.time(2)
  end: Tick? = if row.text(3).is_empty() { none } else { row.time(3) }
  if end is some(time) and time <= start {
    fail row.mistake("spool {id} has to end after it starts")
  }

  Logged { id, start, end, line_number: row.line_number }
}

// Two spools on one outlet at once would both claim the same material.
fn refuse_overlaps(log: [Logged]) {
  for at in 1..log.size {
    earlier = log[at - 1]
    later = log[at]
    if earlier.end is some(end) and end <= later.start { continue }
    fail Mistake {
      message: "spool {later.id} starts before spool {earlier.id} ends, on the same outlet",
      line_number: later.line_number,
    }
  }
}

fn Logged.cut_to(self, log_start: Tick, log_end: Tick) -> Winding? {
  from = max(@start, log_start)
  to = min(@end else log_end, log_end)
  if from >= to { return none }
  Winding {
    spool: Spool { id: @id, is_whole: from == @start and @end == to },
    span: Span { from, to },
  }
}
