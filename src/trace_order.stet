// What the claims of `trace` add up to along the whole line.
part of trace

// Of two spools from one outlet, the earlier passes every point on the line before the later does.
pub proof fn no_spool_overtakes(
  line: Line,
  flows: Flows,
  outlet: Size,
  earlier: Span,
  later: Span,
) {
  require is_balanced(line, flows.meters) and earlier.to <= later.from
  claim if trace(line, flows, outlet, earlier) returns first
      and trace(line, flows, outlet, later) returns second {
    stays_ahead(first, second)
  }

  if trace(line, flows, outlet, earlier) returns first
      and trace(line, flows, outlet, later) returns second {
    origins_in_order(flows, first[0], second[0])
    lead_is_kept(line, flows, first, second)
  }
}

// The same goes for spools from any two outlets, from the stage where their ways meet, if one left
// that stage wholly before the other. It's `at` in the first's trace, and `other_at` in the
// second's.
pub proof fn no_spool_overtakes_once_ways_meet(
  line: Line,
  flows: Flows,
  outlet: Size,
  span: Span,
  at: Size,
  other_outlet: Size,
  other_span: Span,
  other_at: Size,
) {
  require is_balanced(line, flows.meters)
  require line.fed_by(outlet).size == 0 and line.fed_by(other_outlet).size == 0
  claim if trace(line, flows, outlet, span) returns first
      and trace(line, flows, other_outlet, other_span) returns second
      and ways_meet(first, at, second, other_at)
      and leaves_before(first[at], second[other_at]) {
    stays_ahead(first[at..], second[other_at..])
  }

  if trace(line, flows, outlet, span) returns first
      and trace(line, flows, other_outlet, other_span) returns second
      and ways_meet(first, at, second, other_at)
      and leaves_before(first[at], second[other_at]) {
    if at > 0 { feeds_a_stage(line, first[at - 1].stage, first[at].stage) }
    if other_at > 0 {
      feeds_a_stage(line, second[other_at - 1].stage, second[other_at].stage)
    }

    if at == 0 {
      origins_in_order(flows, first[0], second[0])
    } else {
      branches_in_order(
        line,
        flows,
        first[at - 1],
        first[at],
        second[other_at - 1],
        second[other_at],
      )
    }

    lead_is_kept(line, flows, first[at..], second[other_at..])
  }
}

// These two crossings are of one stage, and the two ways share none downstream of it.
pub spec fn ways_meet(first: [Crossing], at: Size, second: [Crossing], other_at: Size) -> Bool {
  at < first.size
    and other_at < second.size
    and first[at].stage == second[other_at].stage
    and (at == 0 or other_at == 0 or first[at - 1].stage != second[other_at - 1].stage)
}

// The step that both of those share: a lead as two spools leave a stage is kept upstream.
pub proof fn lead_is_kept(line: Line, flows: Flows, first: [Crossing], second: [Crossing]) {
  require is_way_back(first, line, flows)
    and every crossing in first { crossing.is_own(line, flows) }
  require is_way_back(second, line, flows)
    and every crossing in second { crossing.is_own(line, flows) }
  require first[0].stage == second[0].stage and leaves_before(first[0], second[0])
  require is_really_before(flows, first[0], second[0])
  decreases first.size
  claim stays_ahead(first, second)

  lead_in_stage(line, flows, first[0], second[0])
  if first.size > 1 and not is_tied(first[0], second[0]) {
    origins_in_order(flows, first[1], second[1])
    lead_is_kept(line, flows, first[1..], second[1..])
  }
}

// Times are whole ticks. So if some of each entered a stage in the very same tick, they can't be
// told apart from there on upstream, and this says no more.
pub spec fn stays_ahead(first: [Crossing], second: [Crossing]) -> Bool {
  if first.size == 0 or second.size == 0 { return first.size == second.size }
  leaves_before(first[0], second[0])
    and enters_before(first[0], second[0])
    and (is_tied(first[0], second[0]) or stays_ahead(first[1..], second[1..]))
}

pub spec fn leaves_before(first: Crossing, second: Crossing) -> Bool {
  every a in first.leaving {
    every b in second.leaving { a.span.to <= b.span.from }
  }
}

// The same goes for the material itself, so it isn't just that rounding has hidden an overlap.
pub spec fn is_really_before(flows: Flows, first: Crossing, second: Crossing) -> Bool {
  flow = flows.meters.get(first.stage) else return false
  every a in first.origin.portions {
    every b in second.origin.portions {
      flow.flowed(b.span.to) <= second.origin.offset
        or flow.flowed(a.span.to) - first.origin.offset
          <= max(flow.flowed(b.span.from) - second.origin.offset, 0)
    }
  }
}

// At a stage that's the origin of both, the one follows from the other.
pub proof fn origins_in_order(flows: Flows, first: Crossing, second: Crossing) {
  require first.stage < flows.meters.size and leaves_before(first, second)
  claim if first.origin.is_just(first.leaving, first.origin.lost)
      and second.origin.is_just(second.leaving, second.origin.lost) {
    is_really_before(flows, first, second)
  }

  spec flow = flows.meters[first.stage]
  prove every a in first.leaving {
    every b in second.leaving { flow.flowed(a.span.to) <= flow.flowed(b.span.from) }
  }
}

spec fn enters_before(first: Crossing, second: Crossing) -> Bool {
  every a in first.passages {
    every b in second.passages {
      a.entered.to <= b.entered.from or is_same_tick(a.entered, b.entered)
    }
  }
}

spec fn is_tied(first: Crossing, second: Crossing) -> Bool {
  any a in first.passages {
    any b in second.passages { is_same_tick(a.entered, b.entered) }
  }
}

spec fn is_same_tick(a: Span, b: Span) -> Bool { a == b and a.to == a.from + 1 }

proof fn lead_in_stage(line: Line, flows: Flows, first: Crossing, second: Crossing) {
  require first.is_own(line, flows) and second.is_own(line, flows)
  require first.stage == second.stage and is_really_before(flows, first, second)
  claim enters_before(first, second)

  spec flow = flows.meters[first.stage]
  spec capacity = line.stages[first.stage].capacity
  prove every a in first.passages {
    every b in second.passages {
      a.entered.to <= b.entered.from or is_same_tick(a.entered, b.entered)
    }
  } by {
    if first.origin.portions.first_where(
      each => a.is_part_of(each, flow, first.origin.offset, capacity)
    ) is some(leader)
        and second.origin.portions.first_where(
          each => b.is_part_of(each, flow, second.origin.offset, capacity)
        ) is some(follower) {
      meter.flowed_never_falls(flow, a.entered.to - 1, a.entered.to)
      meter.flowed_never_falls(flow, b.entered.to - 1, b.entered.to)
      in_order(flow, a.entered.to - 1, b.entered.from + 1)
    }
  }
}

proof fn feeds_a_stage(line: Line, branch: Int, feed: Int) {
  require line.is_fed_by(branch, feed)
  claim line.fed_by(feed).size > 0

  prove range_list(0, line.stages.size)[branch] == branch
}

// Two spools leave a stage for different branches. Usually that stage is the origin of both. If it
// isn't, one branch draws all of its known flow, so none of that is for the other spool.
proof fn branches_in_order(
  line: Line,
  flows: Flows,
  first_branch: Crossing,
  first: Crossing,
  second_branch: Crossing,
  second: Crossing,
) {
  require is_balanced(line, flows.meters)
  require first_branch.is_own(line, flows) and second_branch.is_own(line, flows)
  require first_branch.is_fed_by(first.stage, first.leaving, first.origin, line, flows)
  require second_branch.is_fed_by(second.stage, second.leaving, second.origin, line, flows)
  require first.stage == second.stage and first_branch.stage != second_branch.stage
  require leaves_before(first, second)
  claim is_really_before(flows, first, second)

  spec flow = flows.meters[first.stage]
  if is_same_flow(flow, flows.meters[first_branch.stage]) {
    gets_none(line, flows, first_branch.stage, second_branch, second)
  } else if is_same_flow(flow, flows.meters[second_branch.stage]) {
    gets_none(line, flows, second_branch.stage, first_branch, first)
  } else {
    origins_in_order(flows, first, second)
  }
}

proof fn gets_none(line: Line, flows: Flows, busy: Size, branch: Crossing, feed: Crossing) {
  require is_balanced(line, flows.meters) and branch.is_own(line, flows)
  require branch.is_fed_by(feed.stage, feed.leaving, feed.origin, line, flows)
  require line.is_fed_by(busy, feed.stage) and busy != branch.stage
  require is_same_flow(flows.meters[feed.stage], flows.meters[busy])
  claim every portion in feed.origin.portions {
    flows.meters[feed.stage].flowed(portion.span.to) == 0
  }

  spec flow = flows.meters[feed.stage]
  if is_same_flow(flow, flows.meters[branch.stage]) {
    prove every time: Int { flow.flowed(time) == 0 } by {
      two_busy_branches(line, flows.meters, feed.stage, busy, branch.stage, time)
    }
  } else {
    prove every i, portion in feed.leaving { flow.flowed(portion.span.to) == 0 } by {
      other_branch_is_idle(line, flows.meters, feed.stage, busy, branch.stage, portion.span)
    }
  }
}
