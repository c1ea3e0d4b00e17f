// Traces a spool's material backward from its outlet, first in, first out.
import ./flows { Flows, feed_runs, is_balanced }
import ./line { Line }
import ./meter { Meter, in_order }
import ./units { Mass, Span, Tick }

// Some of a spool's material, which passes a point evenly during `span`. Above a branch, it shares
// that time with the material for other outlets.
pub data Portion { mass: Mass, span: Span } where mass > 0

// A portion's way through a stage. The flow is steady while it enters, and while it leaves.
pub data Passage { mass: Mass, entered: Span, left: Span }

// A spool's way through a stage. Material that entered before the flow log began is `untraced`, and
// has no passage. `leaving` still has it, if it's known when it left.
pub data Crossing { stage: Size, leaving: List<Portion>, passages: List<Passage>, untraced: Mass }

pub fn Crossing.entering(self) -> List<Portion> {
  @passages.map(passage => Portion { mass: passage.mass, span: passage.entered })
}

pub fn Crossing.whole(self) -> Mass { @passages.sum(passage => passage.mass) + @untraced }

// Returns how much of the spool this mass is, from 0 to 1.
pub fn Crossing.share_of(self, mass: Mass) -> F64 {
  if mass == 0 { 0.0 } else { F64(mass) / F64(@whole()) }
}

// Follows what left `outlet` during `span`, and returns the stages that it crossed, last first.
pub fn trace(line: Line, flows: Flows, outlet: Size, span: Span) -> List<Crossing> {
  require flows.meters.size == line.stages.size
  proved require is_balanced(line, flows.meters)

  // It goes from the outlet to the start of the line, and what leaves each stage enters the next.
  claim result.size > 0 and result[0].stage == outlet and is_way_back(result, line)

  // It starts from just what was wound.
  claim are_wound(result[0].leaving, flows.meters[outlet], span)

  // At every stage, all that was wound is either traced or reported as untraced.
  spec whole = flows.meters[outlet].flowed(span.to) - flows.meters[outlet].flowed(span.from)
  claim every crossing in result { crossing.traced() + crossing.untraced == whole }

  // Material stays in each stage until the stage's capacity has flowed, however long that takes.
  claim every crossing in result { crossing.follows_flow(line, flows) }

  // Each passage is of the spool's own material, and has the mass that left in its time.
  claim every crossing in result { crossing.is_own(line, flows) }

  // What's untraced is just what left this stage, or a later one, before that stage had filled.
  claim every i, crossing in result {
    crossing.untraced
      == (if i == 0 { 0 } else { result[i - 1].untraced }) + crossing.left_unfilled(line, flows)
  }

  var crossings = List<Crossing>(), leaving = wound(flows.meters[outlet], span)
  var next: Size? = outlet, untraced: Mass = 0
  while next is some(stage) {
    invariant if next is some(at) {
      every portion in leaving { flows.meters[at].never_stops(portion.span) }
    }

    invariant untraced
      == if crossings.size == 0 { 0 } else { crossings[crossings.size - 1].untraced }

    invariant if crossings.size == 0 {
      next == outlet and are_wound(leaving, flows.meters[outlet], span)
    } else {
      crossings[0].stage == outlet
        and are_wound(crossings[0].leaving, flows.meters[outlet], span)
        and next == line.stages[crossings[crossings.size - 1].stage].feed
        and enters(leaving, crossings[crossings.size - 1])
    }

    invariant leaving.sum(portion => portion.mass) + untraced == whole

    var passages = List<Passage>()
    spec before = untraced
    for at, portion in leaving {
      invariant untraced
        == before + leaving[..at].sum(
          each => each.left_unfilled(flows.meters[stage], line.stages[stage].capacity)
        )
      invariant every passage in passages {
        any each in leaving {
          passage.is_part_of(each, flows.meters[stage], line.stages[stage].capacity)
        }
      }

      invariant passages.sum(passage => passage.mass)
          + leaving[at..].sum(later => later.mass)
          + untraced
        == whole
      invariant every passage in passages {
        passage.lasts_one_fill(flows.meters[stage], line.stages[stage].capacity)
      }

      untraced += cross(flows.meters[stage], line.stages[stage].capacity, portion, edit passages)
    }

    crossing = Crossing { stage, leaving, passages, untraced }
    leaving = crossing.entering()
    crossings.push(crossing)
    next = line.stages[stage].feed
    prove every portion in leaving {
      if next is some(feed) { flows.meters[feed].never_stops(portion.span) }
    } by {
      if next is some(feed) { feed_runs(line, flows.meters, stage, feed, portion.span) }
    }
  }

  crossings
}

// Returns what left an outlet during `span`, as a portion for each steady flow.
fn wound(outlet: Meter, span: Span) -> List<Portion> {
  claim result.sum(portion => portion.mass) == outlet.flowed(span.to) - outlet.flowed(span.from)
  claim are_wound(result, outlet, span)

  var portions = List<Portion>(), low = outlet.position_at(span.from)
  high = outlet.position_at(span.to)
  spec var since: Int = span.from
  while low < high {
    invariant low <= high
      and portions.sum(portion => portion.mass) == low - outlet.flowed(span.from)
    invariant are_wound(portions, outlet, span)
    invariant low == outlet.flowed(since) and span.from <= since
    invariant every portion in portions { portion.span.to <= since }

    run = outlet.run_carrying(low)
    next = min(high, run.high)
    passing = outlet.span_of(run, low, next)
    proof meter.flowed_in_run(outlet, run, since)
    proof meter.flowed_in_run(outlet, run, span.to)
    prove low == run.low + run.carried_by(since) and next == run.low + run.carried_by(span.to)
    proof meter.flowed_in_run(outlet, run, passing.from)
    proof meter.flowed_in_run(outlet, run, passing.to)
    portions.push(Portion { mass: next - low, span: passing })
    spec since = passing.to
    low = next
  }

  portions
}

// Adds the passages of a portion that left a stage, and returns the mass that can't be traced.
//
// What leaves at a position entered when the meter was one capacity short of it. So the first
// capacity's worth to leave was already inside when the meter started.
fn cross(flow: Meter, capacity: Mass, portion: Portion, edit passages: List<Passage>) -> Mass {
  proved require capacity > 0 and flow.never_stops(portion.span)
  claim result == portion.left_unfilled(flow, capacity)
  claim (old passages).is_prefix_of(passages)
  claim every i in old passages.size..passages.size {
    passages[i].is_part_of(portion, flow, capacity)
  }

  claim passages.sum(passage => passage.mass) + result
    == (old passages).sum(passage => passage.mass) + portion.mass
  claim if (old passages).all(passage => passage.lasts_one_fill(flow, capacity)) {
    passages.all(passage => passage.lasts_one_fill(flow, capacity))
  }

  // Nothing is given up on once the stage has been filled.
  claim if capacity <= flow.flowed(portion.span.from) < flow.flowed(portion.span.to) { result == 0 }

  first = flow.position_at(portion.span.from)
  high = flow.position_at(portion.span.to)
  var low = max(first, capacity)
  proof meter.flowed_never_falls(flow, portion.span.from, portion.span.from + 1)
  proof meter.flowed_never_falls(flow, portion.span.from + 1, portion.span.to)
  proof meter.flowed_near(flow, 0, min(flow.start, portion.span.from))
  prove if low >= high { portion.left_unfilled(flow, capacity) == portion.mass } by {
    filled_at(flow, capacity, portion.span, portion.span.to)
  }

  if low >= high { return portion.mass }

  untraced: Mass = if low == first {
    0
  } else {
    portion.gone_by(flow.run_carrying(low).time_at(low))
  }

  spec filled = if low == first { portion.span.from } else { flow.run_carrying(low).time_at(low) }
  proof meter.passes_at(flow, flow.run_carrying(low), low)
  prove flow.flowed(filled) <= low < flow.flowed(filled + 1)
  proof filled_at(flow, capacity, portion.span, filled)

  var done = untraced
  spec var now: Int = filled
  while low < high {
    invariant every i in old passages.size..passages.size {
      passages[i].is_part_of(portion, flow, capacity)
    }

    invariant first <= low and capacity <= low
    invariant if low < high {
      flow.flowed(now) <= low < flow.flowed(now + 1) and done == portion.gone(now)
    }

    invariant done <= portion.mass and (low < high or done == portion.mass)
    invariant passages.sum(passage => passage.mass) + untraced
      == (old passages).sum(passage => passage.mass) + done

    exit = flow.run_carrying(low)
    entry = flow.run_carrying(low - capacity)
    next = min(high, min(exit.high, entry.high + capacity))
    gone = if next == high { portion.mass } else { portion.gone_by(exit.time_at(next)) }
    spec then: Int = if next == high { portion.span.to } else { exit.time_at(next) }
    proof meter.passes_at(flow, exit, next)
    proof in_order(flow, now, then + 1)
    proof in_order(flow, then, portion.span.to)
    proof in_order(flow, portion.span.from, now + 1)
    prove if next < high { flow.flowed(then) <= next < flow.flowed(then + 1) }
    proof in_order(flow, now, portion.span.to)
    prove gone == portion.gone(then) and now <= then
    proof gone_never_falls(portion, now, then)
    if gone > done {
      entered = flow.span_of(entry, low - capacity, next - capacity)
      left = flow.span_of(exit, low, next)
      proof in_order(flow, portion.span.from, left.from + 1)
      proof in_order(flow, left.to - 1, portion.span.to)
      proof in_order(flow, now, left.from + 1)
      proof in_order(flow, left.from - 1, now + 1)
      proof in_order(flow, left.to - 1, then + 1)
      proof in_order(flow, then - 1, left.to + 1)
      prove left.from - 1 <= now <= left.from
      prove left.to - 1 <= then <= left.to + 1
      proof gone_never_falls(portion, left.from - 1, now)
      proof gone_never_falls(portion, now, left.from)
      proof gone_never_falls(portion, then, left.to + 1)
      passages.push(Passage { mass: gone - done, entered, left })
      done = gone
    }

    spec now = then
    low = next
  }

  untraced
}

fn Portion.gone_by(self, time: Tick) -> Mass {
  require @mass >= 0, @span.from <= time <= @span.to
  claim 0 <= result <= @mass and result == @gone(time)

  @mass.mul_div(time - @span.from, @span.length(), :floor) else never
}

// Each crossing is of the stage that feeds the one before, and the last is of a stage with no feed.
pub spec fn is_way_back(crossings: [Crossing], line: Line) -> Bool {
  crossings.size > 0
    and is_linked(crossings, line)
    and line.stages[crossings[crossings.size - 1].stage].feed is none
}

spec fn is_linked(crossings: [Crossing], line: Line) -> Bool {
  (every crossing in crossings { crossing.stage < line.stages.size })
    and every i in 1..crossings.size {
      line.stages[crossings[i - 1].stage].feed == crossings[i].stage
        and enters(crossings[i].leaving, crossings[i - 1])
    }
}

// These portions are just what entered on this crossing, and at the same times.
pub spec fn enters(portions: [Portion], crossing: Crossing) -> Bool {
  portions.size == crossing.passages.size and every i, passage in crossing.passages {
    portions[i].mass == passage.mass and portions[i].span == passage.entered
  }
}

// Each portion is all that left the outlet in its own part of `span`, with no stoppage.
pub spec fn are_wound(portions: [Portion], outlet: Meter, span: Span) -> Bool {
  every i, portion in portions {
    span.holds(portion.span)
      and (i == 0 or portions[i - 1].span.to <= portion.span.from)
      and outlet.runs_during(portion.span)
      and portion.mass == outlet.flowed(portion.span.to) - outlet.flowed(portion.span.from)
  }
}

// How much of the portion has passed before `time`.
pub spec fn Portion.gone(self, time: Int) -> Int {
  @mass * (min(max(time, @span.from), @span.to) - @span.from) / (@span.to - @span.from)
}

// How much of the portion left before one capacity had flowed, and so entered before the log began.
pub spec fn Portion.left_unfilled(self, flow: Meter, capacity: Int) -> Int {
  @gone(@span.from + unfilled_ticks(flow, capacity, @span))
}

spec fn unfilled_ticks(flow: Meter, capacity: Int, span: Span) -> Int {
  range_list(span.from, span.to).count(time => flow.flowed(time + 1) <= capacity)
}

pub spec fn Crossing.left_unfilled(self, line: Line, flows: Flows) -> Int {
  if @stage >= flows.meters.size or @stage >= line.stages.size { return 0 }
  @leaving.sum(portion => portion.left_unfilled(flows.meters[@stage], line.stages[@stage].capacity))
}

pub spec fn Crossing.is_own(self, line: Line, flows: Flows) -> Bool {
  @stage < flows.meters.size and @stage < line.stages.size and every passage in @passages {
    any portion in @leaving {
      passage.is_part_of(portion, flows.meters[@stage], line.stages[@stage].capacity)
    }
  }
}

// The passage left while the portion did, and has the part of it that left then, to within a tick
// at each end. It entered while the portion's material did.
pub spec fn Passage.is_part_of(self, portion: Portion, flow: Meter, capacity: Int) -> Bool {
  portion.span.holds(@left)
    and portion.gone(@left.to - 1) - portion.gone(@left.from) <= @mass
    and @mass <= portion.gone(@left.to + 1) - portion.gone(@left.from - 1)
    and flow.is_inside(
      @entered,
      flow.flowed(portion.span.from) - capacity,
      flow.flowed(portion.span.to) - capacity,
    )
}

proof fn gone_never_falls(portion: Portion, earlier: Int, later: Int) {
  require earlier <= later
  claim portion.gone(earlier) <= portion.gone(later)
}

proof fn filled_at(flow: Meter, capacity: Int, span: Span, filled: Int) {
  require span.from <= filled <= span.to
  require filled == span.from or flow.flowed(filled) <= capacity
  require filled == span.to or capacity < flow.flowed(filled + 1)
  decreases span.to - span.from
  claim unfilled_ticks(flow, capacity, span) == filled - span.from

  if span.to - 1 > span.from {
    filled_at(flow, capacity, Span { ..span, to: span.to - 1 }, min(filled, span.to - 1))
  }

  meter.flowed_never_falls(flow, min(filled + 1, span.to), span.to)
}

spec fn Crossing.traced(self) -> Int { @passages.sum(passage => passage.mass) }

spec fn Crossing.follows_flow(self, line: Line, flows: Flows) -> Bool {
  @stage < flows.meters.size and @stage < line.stages.size and every passage in @passages {
    passage.lasts_one_fill(flows.meters[@stage], line.stages[@stage].capacity)
  }
}

spec fn Passage.lasts_one_fill(self, flow: Meter, capacity: Int) -> Bool {
  is_one_fill(flow, capacity, @entered.from, @left.from)
    and is_one_fill(flow, capacity, @entered.to, @left.to)
}

// One capacity flows between these times, give or take a tick at each.
pub spec fn is_one_fill(flow: Meter, capacity: Int, entered: Int, left: Int) -> Bool {
  flow.flowed(left - 1) - flow.flowed(entered + 1)
    < capacity
    < flow.flowed(left + 1) - flow.flowed(entered - 1)
}

// Material never overtakes earlier material, of its own spool or of any other. Each time is rounded
// by up to a tick, so this compares those that are at least two ticks apart.
pub proof fn nothing_overtakes(
  flow: Meter,
  capacity: Int,
  first_in: Int,
  first_out: Int,
  second_in: Int,
  second_out: Int,
) {
  require is_one_fill(flow, capacity, first_in, first_out)
  require is_one_fill(flow, capacity, second_in, second_out)
  claim not (first_in + 2 <= second_in and second_out + 2 <= first_out)

  if first_in + 2 <= second_in and second_out + 2 <= first_out {
    meter.flowed_never_falls(flow, first_in + 1, second_in - 1)
    meter.flowed_never_falls(flow, second_out + 1, first_out - 1)
  }
}
