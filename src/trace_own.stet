// That the times in a trace are those of the spool's own material, at every stage.
part of trace

// In every tick that a trace gives for an inlet or an outlet, material for this spool passed there.
pub proof fn times_are_own(line: Line, flows: Flows, outlet: Size, span: Span, back: Int) {
  require is_balanced(line, flows.meters)
  claim if trace(line, flows, outlet, span) returns way and 0 <= back < way.size {
    (every portion in way[back].leaving {
      is_for_spool(line, flows, way, span, back, portion.span)
    })
      and every passage in way[back].passages {
        is_for_spool(line, flows, way, span, back, passage.left)
          and is_for_spool(line, flows, way, span, back + 1, passage.entered)
      }
  }

  if trace(line, flows, outlet, span) returns way and 0 <= back < way.size {
    leaving_is_own(line, flows, way, span, back)
    entering_is_own(line, flows, way, span, back)
  }
}

spec fn is_for_spool(
  line: Line,
  flows: Flows,
  way: [Crossing],
  wound: Span,
  back: Int,
  span: Span,
) -> Bool {
  every time in span.from..span.to { reaches_spool(line, flows, way, wound, back, time) }
}

// Follows material forward from the tick at `time`, when it has `back` stages left to cross, and
// says whether any of it is wound during `wound`. It takes nothing from `way` but the stages.
spec fn reaches_spool(
  line: Line,
  flows: Flows,
  way: [Crossing],
  wound: Span,
  back: Int,
  time: Int,
) -> Bool {
  if back <= 0 { return wound.has(time) }
  if back > way.size { return false }

  stage = way[back - 1].stage
  stage < line.stages.size and stage < flows.meters.size and any left: Tick {
    goes_through(flows.meters[stage], line.stages[stage].capacity, time, left)
      and reaches_spool(line, flows, way, wound, back - 1, left)
  }
}

// Some of what enters a stage in one tick leaves it in the other.
spec fn goes_through(flow: Meter, capacity: Int, entered: Int, left: Int) -> Bool {
  max(flow.flowed(entered) + capacity, flow.flowed(left))
    < min(flow.flowed(entered + 1) + capacity, flow.flowed(left + 1))
}

proof fn leaving_is_own(line: Line, flows: Flows, way: [Crossing], wound: Span, back: Int) {
  require is_way_back(way, line) and every crossing in way { crossing.is_own(line, flows) }
  require every portion in way[0].leaving { wound.holds(portion.span) }
  require 0 <= back < way.size
  claim every portion in way[back].leaving {
    is_for_spool(line, flows, way, wound, back, portion.span)
  }

  if back > 0 {
    leaving_is_own(line, flows, way, wound, back - 1)
    entering_is_own(line, flows, way, wound, back - 1)
  }
}

proof fn entering_is_own(line: Line, flows: Flows, way: [Crossing], wound: Span, back: Int) {
  require 0 <= back < way.size and way[back].is_own(line, flows)
  require every portion in way[back].leaving {
    is_for_spool(line, flows, way, wound, back, portion.span)
  }

  claim every passage in way[back].passages {
    is_for_spool(line, flows, way, wound, back + 1, passage.entered)
  }

  spec flow = flows.meters[way[back].stage]
  spec capacity = line.stages[way[back].stage].capacity
  prove every passage in way[back].passages {
    every time in passage.entered.from..passage.entered.to {
      reaches_spool(line, flows, way, wound, back + 1, time)
    }
  } by {
    if way[back].leaving.first_where(each => passage.is_part_of(each, flow, capacity))
        is some(portion) {
      spec position = max(flow.flowed(time) + capacity, flow.flowed(portion.span.from))
      meter.flowed_never_falls(flow, passage.entered.from + 1, time + 1)
      meter.flowed_never_falls(flow, time, passage.entered.to - 1)
      meter.flowed_never_falls(flow, portion.span.from, passage.left.from)
      meter.flowed_never_falls(flow, passage.left.from + 1, portion.span.to)
      tick_of(flow, position, portion.span)
      prove flow.rate_at(time) > 0
    }
  }
}
