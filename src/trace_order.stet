// What the claims of `trace` add up to along the whole line.
part of trace

// Of two spools from one outlet, the earlier passes every point on the line before the later does.
pub proof fn no_spool_overtakes(
  line: Line,
  flows: Flows,
  outlet: Size,
  earlier: Span,
  later: Span,
) {
  require is_balanced(line, flows.meters) and earlier.to <= later.from
  claim if trace(line, flows, outlet, earlier) returns first
      and trace(line, flows, outlet, later) returns second {
    stays_ahead(first, second)
  }

  if trace(line, flows, outlet, earlier) returns first
      and trace(line, flows, outlet, later) returns second {
    origins_in_order(flows, first[0], second[0])
    lead_is_kept(line, flows, first, second)
  }
}

// The same goes for spools from any outlets, upstream of a stage that one left before the other.
pub proof fn lead_is_kept(line: Line, flows: Flows, first: [Crossing], second: [Crossing]) {
  require is_way_back(first, line, flows)
    and every crossing in first { crossing.is_own(line, flows) }
  require is_way_back(second, line, flows)
    and every crossing in second { crossing.is_own(line, flows) }
  require first[0].stage == second[0].stage and leaves_before(first[0], second[0])
  require is_really_before(flows, first[0], second[0])
  decreases first.size
  claim stays_ahead(first, second)

  lead_in_stage(line, flows, first[0], second[0])
  if first.size > 1 and not is_tied(first[0], second[0]) {
    origins_in_order(flows, first[1], second[1])
    lead_is_kept(line, flows, first[1..], second[1..])
  }
}

// Times are whole ticks. So if some of each entered a stage in the very same tick, they can't be
// told apart from there on upstream, and this says no more.
pub spec fn stays_ahead(first: [Crossing], second: [Crossing]) -> Bool {
  if first.size == 0 or second.size == 0 { return first.size == second.size }
  leaves_before(first[0], second[0])
    and enters_before(first[0], second[0])
    and (is_tied(first[0], second[0]) or stays_ahead(first[1..], second[1..]))
}

pub spec fn leaves_before(first: Crossing, second: Crossing) -> Bool {
  every a in first.leaving {
    every b in second.leaving { a.span.to <= b.span.from }
  }
}

// The same goes for the material itself, so it isn't just that rounding has hidden an overlap.
pub spec fn is_really_before(flows: Flows, first: Crossing, second: Crossing) -> Bool {
  flow = flows.meters.get(first.stage) else return false
  every a in first.origin.portions {
    every b in second.origin.portions {
      flow.flowed(b.span.to) <= second.origin.offset
        or flow.flowed(a.span.to) - first.origin.offset
          <= max(flow.flowed(b.span.from) - second.origin.offset, 0)
    }
  }
}

// At an origin, as where two spools' ways meet, the one follows from the other.
pub proof fn origins_in_order(flows: Flows, first: Crossing, second: Crossing) {
  require first.stage < flows.meters.size and leaves_before(first, second)
  claim if first.origin.is_just(first.leaving, first.origin.lost)
      and second.origin.is_just(second.leaving, second.origin.lost) {
    is_really_before(flows, first, second)
  }

  spec flow = flows.meters[first.stage]
  prove every a in first.leaving {
    every b in second.leaving { flow.flowed(a.span.to) <= flow.flowed(b.span.from) }
  }
}

spec fn enters_before(first: Crossing, second: Crossing) -> Bool {
  every a in first.passages {
    every b in second.passages {
      a.entered.to <= b.entered.from or is_same_tick(a.entered, b.entered)
    }
  }
}

spec fn is_tied(first: Crossing, second: Crossing) -> Bool {
  any a in first.passages {
    any b in second.passages { is_same_tick(a.entered, b.entered) }
  }
}

spec fn is_same_tick(a: Span, b: Span) -> Bool { a == b and a.to == a.from + 1 }

proof fn lead_in_stage(line: Line, flows: Flows, first: Crossing, second: Crossing) {
  require first.is_own(line, flows) and second.is_own(line, flows)
  require first.stage == second.stage and is_really_before(flows, first, second)
  claim enters_before(first, second)

  spec flow = flows.meters[first.stage]
  spec capacity = line.stages[first.stage].capacity
  prove every a in first.passages {
    every b in second.passages {
      a.entered.to <= b.entered.from or is_same_tick(a.entered, b.entered)
    }
  } by {
    if first.origin.portions.first_where(
      each => a.is_part_of(each, flow, first.origin.offset, capacity)
    ) is some(leader)
        and second.origin.portions.first_where(
          each => b.is_part_of(each, flow, second.origin.offset, capacity)
        ) is some(follower) {
      meter.flowed_never_falls(flow, a.entered.to - 1, a.entered.to)
      meter.flowed_never_falls(flow, b.entered.to - 1, b.entered.to)
      in_order(flow, a.entered.to - 1, b.entered.from + 1)
    }
  }
}
