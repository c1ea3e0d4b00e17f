// The terms that the claims about a trace use, and what follows from those claims.
part of trace

// Each crossing is of the stage that feeds the one before, and the last is of a stage with no feed.
pub spec fn is_way_back(crossings: [Crossing], line: Line, flows: Flows) -> Bool {
  crossings.size > 0
    and is_linked(crossings, line, flows)
    and line.stages[crossings[crossings.size - 1].stage].feed is none
}

spec fn is_linked(crossings: [Crossing], line: Line, flows: Flows) -> Bool {
  (every crossing in crossings { crossing.stage < line.stages.size })
    and every i in 1..crossings.size {
      crossings[i - 1].is_fed_by(
        crossings[i].stage,
        crossings[i].leaving,
        crossings[i].origin,
        line,
        flows,
      )
    }
}

// What leaves the feed is what enters on this crossing. If the two have the same flow, it has the
// same origin, with one more stage in the offset. Otherwise it's an origin itself.
spec fn Crossing.is_fed_by(
  self,
  feed: Size,
  leaving: [Portion],
  origin: Origin,
  line: Line,
  flows: Flows,
) -> Bool {
  @stage < flows.meters.size
    and line.is_fed_by(@stage, feed)
    and enters(leaving, self)
    and if is_same_flow(flows.meters[feed], flows.meters[@stage]) {
      origin.portions == @origin.portions
        and origin.lost == @origin.lost
        and origin.offset == @origin.offset + line.stages[@stage].capacity
    } else {
      origin.is_just(leaving, @untraced)
    }
}

pub spec fn Origin.is_just(self, leaving: [Portion], lost: Int) -> Bool {
  @portions == leaving and @lost == lost and @offset == 0
}

// These portions are just what entered on this crossing, and at the same times.
pub spec fn enters(portions: [Portion], crossing: Crossing) -> Bool {
  portions.size == crossing.passages.size and every i, passage in crossing.passages {
    portions[i].mass == passage.mass and portions[i].span == passage.entered
  }
}

// Each portion is all that left the outlet in its own part of `span`, with no stoppage.
pub spec fn are_wound(portions: [Portion], outlet: Meter, span: Span) -> Bool {
  every i, portion in portions {
    span.encloses(portion.span)
      and (i == 0 or portions[i - 1].span.to <= portion.span.from)
      and outlet.runs_during(portion.span)
      and portion.mass == outlet.flowed(portion.span.to) - outlet.flowed(portion.span.from)
  }
}

// How much of the portion has passed before `time`.
pub spec fn Portion.gone(self, time: Int) -> Int {
  @mass * (min(max(time, @span.from), @span.to) - @span.from) / (@span.to - @span.from)
}

// How much of the portion passed in ticks that were over before the meter went past `position`.
pub spec fn Portion.mass_before(self, flow: Meter, position: Int) -> Int {
  @gone(@span.from + ticks_before(flow, position, @span))
}

spec fn ticks_before(flow: Meter, position: Int, span: Span) -> Int {
  range_list(span.from, span.to).count(time => flow.flowed(time + 1) <= position)
}

// What left the origin before this stage and the rest of its chain had been emptied once. It
// entered one of them before the flow log began.
pub spec fn Crossing.left_unfilled(self, line: Line, flows: Flows) -> Int {
  if @stage >= flows.meters.size or @stage >= line.stages.size { return 0 }
  @origin.portions.sum(
    portion => portion.mass_before(
      flows.meters[@stage],
      @origin.offset + line.stages[@stage].capacity,
    )
  )
}

pub spec fn Crossing.is_own(self, line: Line, flows: Flows) -> Bool {
  @stage < flows.meters.size and @stage < line.stages.size and every passage in @passages {
    any portion in @origin.portions {
      passage.is_part_of(
        portion,
        flows.meters[@stage],
        @origin.offset,
        line.stages[@stage].capacity,
      )
    }
  }
}

// This much of the portion passed during `span`, to within a tick at each end, at a point that has
// `offset` between it and the portion's own.
pub spec fn Portion.has_share(self, flow: Meter, offset: Int, span: Span, mass: Int) -> Bool {
  @mass_before(flow, flow.flowed(span.to - 1) + offset)
      - @mass_before(flow, flow.flowed(span.from + 1) - 1 + offset)
    <= mass
    <= @mass_before(flow, flow.flowed(span.to + 1) + offset)
      - @mass_before(flow, flow.flowed(span.from - 1) + offset)
}

// The passage is the part of the portion that left in its time, and it entered and left while the
// portion's material did.
pub spec fn Passage.is_part_of(
  self,
  portion: Portion,
  flow: Meter,
  offset: Int,
  capacity: Int,
) -> Bool {
  low = flow.flowed(portion.span.from) - offset
  high = flow.flowed(portion.span.to) - offset
  low < high
    and portion.has_share(flow, offset, @left, @mass)
    and flow.is_inside(@left, low, high)
    and flow.is_inside(@entered, low - capacity, high - capacity)
}

pub spec fn Crossing.traced(self) -> Int { @passages.sum(passage => passage.mass) }

spec fn Crossing.follows_flow(self, line: Line, flows: Flows) -> Bool {
  @stage < flows.meters.size and @stage < line.stages.size and every passage in @passages {
    passage.lasts_one_fill(flows.meters[@stage], line.stages[@stage].capacity)
  }
}

spec fn Passage.lasts_one_fill(self, flow: Meter, capacity: Int) -> Bool {
  is_one_fill(flow, capacity, @entered.from, @left.from)
    and is_one_fill(flow, capacity, @entered.to, @left.to)
}

// One capacity flows between these times, give or take a tick at each.
pub spec fn is_one_fill(flow: Meter, capacity: Int, entered: Int, left: Int) -> Bool {
  flow.flowed(left - 1) - flow.flowed(entered + 1)
    < capacity
    < flow.flowed(left + 1) - flow.flowed(entered - 1)
}

// Material never overtakes earlier material, of its own spool or of any other. Each time is rounded
// by up to a tick, so this compares those that are at least two ticks apart.
pub proof fn nothing_overtakes(
  flow: Meter,
  capacity: Int,
  first_in: Int,
  first_out: Int,
  second_in: Int,
  second_out: Int,
) {
  require is_one_fill(flow, capacity, first_in, first_out)
  require is_one_fill(flow, capacity, second_in, second_out)
  claim not (first_in + 2 <= second_in and second_out + 2 <= first_out)

  if first_in + 2 <= second_in and second_out + 2 <= first_out {
    meter.flowed_never_falls(flow, first_in + 1, second_in - 1)
    meter.flowed_never_falls(flow, second_out + 1, first_out - 1)
  }
}
