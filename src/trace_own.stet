// That the times in a trace are those of the spool's own material, at every stage.
part of trace

// In every tick that a trace gives for an inlet or an outlet, material for this spool passed there.
pub proof fn times_are_own(line: Line, flows: Flows, outlet: Size, span: Span, back: Int) {
  require is_balanced(line, flows.meters)
  claim if trace(line, flows, outlet, span) returns way and 0 <= back < way.size {
    (every portion in way[back].leaving {
      is_for_spool(line, flows, way, span, back, portion.span)
    })
      and every passage in way[back].passages {
        is_for_spool(line, flows, way, span, back, passage.left)
          and is_for_spool(line, flows, way, span, back + 1, passage.entered)
      }
  }

  if trace(line, flows, outlet, span) returns way and 0 <= back < way.size {
    origin_is_own(line, flows, way, span, back)
    passages_are_own(line, flows, way, span, back)
    if back > 0 {
      origin_is_own(line, flows, way, span, back - 1)
      passages_are_own(line, flows, way, span, back - 1)
    }
  }
}

spec fn is_for_spool(
  line: Line,
  flows: Flows,
  way: [Crossing],
  wound: Span,
  back: Int,
  span: Span,
) -> Bool {
  every time in span.from..span.to { reaches_spool(line, flows, way, wound, back, time) }
}

// Follows material forward from the tick at `time`, when it has `back` stages left to cross, and
// says whether any of it is wound during `wound`. It takes nothing from `way` but the stages.
spec fn reaches_spool(
  line: Line,
  flows: Flows,
  way: [Crossing],
  wound: Span,
  back: Int,
  time: Int,
) -> Bool {
  if back <= 0 { return wound.has(time) }
  if back > way.size { return false }

  stage = way[back - 1].stage
  stage < line.stages.size and stage < flows.meters.size and any left: Tick {
    goes_through(flows.meters[stage], line.stages[stage].capacity, time, left)
      and reaches_spool(line, flows, way, wound, back - 1, left)
  }
}

// Some of what enters a stage in one tick leaves it in the other.
spec fn goes_through(flow: Meter, capacity: Int, entered: Int, left: Int) -> Bool {
  max(flow.flowed(entered) + capacity, flow.flowed(left))
    < min(flow.flowed(entered + 1) + capacity, flow.flowed(left + 1))
}

// Some of the origin's material is passing in this tick, at a point that has `offset` between it
// and the origin.
spec fn is_passing(origin: Origin, flow: Meter, offset: Int, time: Int) -> Bool {
  any portion in origin.portions { portion.is_passing(flow, offset, time) }
}

spec fn Portion.is_passing(self, flow: Meter, offset: Int, time: Int) -> Bool {
  max(flow.flowed(@span.from), flow.flowed(time) + offset)
    < min(flow.flowed(@span.to), flow.flowed(time + 1) + offset)
}

// Whenever some of a crossing's origin is leaving its stage, that's material for the spool.
spec fn has_own_origin(line: Line, flows: Flows, way: [Crossing], wound: Span, back: Int) -> Bool {
  crossing = way.get(back) else return false
  flow = flows.meters.get(crossing.stage) else return false
  every time: Tick {
    if is_passing(crossing.origin, flow, crossing.origin.offset, time) {
      reaches_spool(line, flows, way, wound, back, time)
    }
  }
}

proof fn origin_is_own(line: Line, flows: Flows, way: [Crossing], wound: Span, back: Int) {
  require is_way_back(way, line, flows) and every crossing in way { crossing.is_own(line, flows) }
  require way[0].origin.is_just(way[0].leaving, 0)
  require every portion in way[0].leaving { wound.encloses(portion.span) }
  require 0 <= back < way.size
  claim has_own_origin(line, flows, way, wound, back)

  spec flow = flows.meters[way[back].stage]
  if back > 0 {
    origin_is_own(line, flows, way, wound, back - 1)
    passages_are_own(line, flows, way, wound, back - 1)
  }

  if back > 0 and is_same_flow(flow, flows.meters[way[back - 1].stage]) {
    prove every time: Tick {
      if is_passing(way[back].origin, flow, way[back].origin.offset, time) {
        reaches_spool(line, flows, way, wound, back, time)
      }
    } by {
      entering_is_own(line, flows, way, wound, back - 1, time)
    }
  } else {
    prove every portion in way[back].leaving {
      is_for_spool(line, flows, way, wound, back, portion.span)
    }

    prove every portion in way[back].leaving {
      every time: Tick {
        if portion.is_passing(flow, 0, time) { portion.span.has(time) }
      }
    } by {
      in_order(flow, time, portion.span.to)
    }
  }
}

proof fn entering_is_own(
  line: Line,
  flows: Flows,
  way: [Crossing],
  wound: Span,
  back: Int,
  time: Tick,
) {
  require has_own_origin(line, flows, way, wound, back) and way[back].stage < line.stages.size

  spec origin = way[back].origin
  spec flow = flows.meters[way[back].stage]
  spec capacity = line.stages[way[back].stage].capacity

  claim if is_passing(origin, flow, origin.offset + capacity, time) {
    reaches_spool(line, flows, way, wound, back + 1, time)
  }

  if origin.portions.first_where(each => each.is_passing(flow, origin.offset + capacity, time))
      is some(portion) {
    meter.flowed_never_falls(flow, time, time + 1)
    meter.flowed_is_bounded(flow, portion.span.to)
    spec left = flow.tick_of(
      max(flow.flowed(time) + capacity, flow.flowed(portion.span.from) - origin.offset)
    )
    prove goes_through(flow, capacity, time, left) and portion.is_passing(flow, origin.offset, left)
  }
}

proof fn passages_are_own(line: Line, flows: Flows, way: [Crossing], wound: Span, back: Int) {
  require has_own_origin(line, flows, way, wound, back) and way[back].is_own(line, flows)
  claim every passage in way[back].passages {
    is_for_spool(line, flows, way, wound, back, passage.left)
      and is_for_spool(line, flows, way, wound, back + 1, passage.entered)
  }

  spec origin = way[back].origin
  spec flow = flows.meters[way[back].stage]
  spec capacity = line.stages[way[back].stage].capacity
  prove every passage in way[back].passages {
    every time: Tick {
      (if passage.left.has(time) { reaches_spool(line, flows, way, wound, back, time) })
        and if passage.entered.has(time) { reaches_spool(line, flows, way, wound, back + 1, time) }
    }
  } by {
    if origin.portions.first_where(each => passage.is_part_of(each, flow, origin.offset, capacity))
        is some(portion) {
      passes_throughout(portion, flow, origin.offset, passage.left, time)

      // At the inlet, the stage's own capacity is part of the offset.
      passes_throughout(portion, flow, origin.offset + capacity, passage.entered, time)
      entering_is_own(line, flows, way, wound, back, time)
    }
  }
}

proof fn passes_throughout(portion: Portion, flow: Meter, offset: Int, span: Span, time: Tick) {
  require flow.flowed(portion.span.from) < flow.flowed(portion.span.to)
  require flow.is_inside(
    span,
    flow.flowed(portion.span.from) - offset,
    flow.flowed(portion.span.to) - offset,
  )
  claim if span.has(time) { portion.is_passing(flow, offset, time) }

  if span.has(time) {
    meter.flowed_never_falls(flow, span.from + 1, time + 1)
    meter.flowed_never_falls(flow, time, span.to - 1)
  }
}
