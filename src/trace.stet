// Traces a spool's material backward from its outlet, first in, first out.
part trace_rules, trace_order, trace_own, trace_lemmas

import ./feeds {
  feed_keeps_up, feed_runs, has_one_flow, is_same_flow, other_branch_is_idle, two_busy_branches,
}
import ./flows { Flows, is_balanced }
import ./line { Line }
import ./meter { Bookmark, Meter, Run, in_order }
import ./units { Mass, Span, Tick }

// Some of a spool's material, which passes a point evenly during `span`. Above a branch, it shares
// that time with the material for other outlets.
pub data Portion { mass: Mass, span: Span } where mass > 0

// A portion's way through a stage. The flow is steady while it enters, and while it leaves.
pub data Passage { mass: Mass, entered: Span, left: Span } where mass > 0

// A spool's way through a stage. Material that entered before the flow log began is `untraced`, and
// has no passage. `leaving` still has it, if it's known when it left.
pub data Crossing {
  stage: Size,
  leaving: List<Portion>,
  passages: List<Passage>,
  untraced: Mass,
  origin: ProofOnly<Origin>,
}

// What a stage's passages are worked out from: the spool as it left the last of a chain of stages
// that all have the same flow. `lost` is what couldn't be traced that far, and `offset` is what the
// chain holds after this stage.
//
// Each stage cuts portions wherever the flow changes. If it passed those on, the next would cut
// them again, and the work would grow as the square of the stages.
pub data Origin { portions: List<Portion>, lost: Mass, offset: Mass } where offset >= 0

pub fn Crossing.entering(self) -> List<Portion> {
  @passages.map(passage => Portion { mass: passage.mass, span: passage.entered })
}

pub fn Crossing.whole(self) -> Mass {
  claim result == @traced() + @untraced

  @passages.sum(passage => passage.mass) + @untraced
}

// Returns how much of the spool this mass is, from 0 to 1.
pub fn Crossing.share_of(self, mass: Mass) -> F64 {
  if mass == 0 { 0.0 } else { F64(mass) / F64(@whole()) }
}

// Follows what left `outlet` during `span`, and returns the stages that it crossed, last first.
pub fn trace(line: Line, flows: Flows, outlet: Size, span: Span) -> List<Crossing> {
  require flows.meters.size == line.stages.size
  proved require is_balanced(line, flows.meters)

  // It goes from the outlet to the start of the line, and what leaves each stage enters the next.
  claim result.size > 0 and result[0].stage == outlet and is_way_back(result, line, flows)

  // It starts from just what was wound.
  claim are_wound(result[0].leaving, flows.meters[outlet], span)

  // At every stage, all that was wound is either traced or reported as untraced.
  spec whole = flows.meters[outlet].flowed(span.to) - flows.meters[outlet].flowed(span.from)
  claim every crossing in result { crossing.traced() + crossing.untraced == whole }

  // Material stays in each stage until the stage's capacity has flowed, however long that takes.
  claim every crossing in result { crossing.follows_flow(line, flows) }

  // Each passage is of the spool's own material, and has the mass that left in its time.
  claim result[0].origin.is_just(result[0].leaving, 0)
  claim every crossing in result { crossing.is_own(line, flows) }

  // What's untraced is just what left this stage, or a later one, before that stage had filled.
  claim every crossing in result {
    crossing.untraced == crossing.origin.lost + crossing.left_unfilled(line, flows)
  }

  var crossings = List<Crossing>(), leaving = wound(flows.meters[outlet], span)
  var stage = outlet, origin = Origin { portions: leaving, lost: 0, offset: 0 }
  loop {
    invariant origin.portions.sum(portion => portion.mass) + origin.lost == whole
    invariant if crossings.size == 0 {
      stage == outlet
        and are_wound(leaving, flows.meters[outlet], span)
        and origin.is_just(leaving, 0)
    } else {
      crossings[0].stage == outlet
        and crossings[0].origin.is_just(crossings[0].leaving, 0)
        and are_wound(crossings[0].leaving, flows.meters[outlet], span)
        and crossings[crossings.size - 1].is_fed_by(stage, leaving, origin, line, flows)
    }

    crossing = cross_stage(line, flows, stage, leaving, origin)
    untraced = crossing.untraced
    leaving = crossing.entering()
    crossings.push(crossing)
    feed = line.stages[stage].feed else return crossings

    proof feed_keeps_up(line, flows.meters, stage, feed)
    if has_one_flow(flows.meters[feed], flows.meters[stage]) {
      origin.offset += line.stages[stage].capacity
    } else {
      prove every portion in leaving { flows.meters[feed].never_stops(portion.span) } by {
        feed_runs(line, flows.meters, stage, feed, portion.span)
      }

      origin = Origin { portions: leaving, lost: untraced, offset: 0 }
    }

    stage = feed
  }
}

// Follows all that left a stage back to its inlet.
fn cross_stage(
  line: Line,
  flows: Flows,
  stage: Size,
  take leaving: List<Portion>,
  origin: Origin,
) -> Crossing {
  require stage < line.stages.size and stage < flows.meters.size
  proved require every portion in origin.portions { flows.meters[stage].never_stops(portion.span) }
  claim result.stage == stage and result.leaving == old leaving and result.origin == origin
  claim result.traced() + result.untraced
    == origin.portions.sum(portion => portion.mass) + origin.lost
  claim result.untraced == origin.lost + result.left_unfilled(line, flows)
  claim result.follows_flow(line, flows) and result.is_own(line, flows)

  flow = flows.meters[stage]
  capacity = line.stages[stage].capacity
  var passages = List<Passage>(), untraced = origin.lost, near = CrossingBookmarks {}
  for at, portion in origin.portions {
    invariant passages.sum(passage => passage.mass) + untraced
      == origin.portions[..at].sum(each => each.mass) + origin.lost

    untraced += cross(flow, origin.offset, capacity, portion, edit passages, edit near)
  }

  Crossing { stage, leaving, passages, untraced, origin: proof_only(origin) }
}

// Returns what left an outlet during `span`, as a portion for each steady flow.
fn wound(outlet: Meter, span: Span) -> List<Portion> {
  claim result.sum(portion => portion.mass) == outlet.flowed(span.to) - outlet.flowed(span.from)
  claim are_wound(result, outlet, span)

  var portions = List<Portion>(), low = outlet.position_at(span.from), near = Bookmark {}
  high = outlet.position_at(span.to)
  spec var since: Int = span.from
  while low < high {
    invariant low <= high
      and portions.sum(portion => portion.mass) == low - outlet.flowed(span.from)
    invariant low == outlet.flowed(since) and span.from <= since
    invariant every portion in portions { portion.span.to <= since }

    run = outlet.run_carrying(low, edit near)
    next = min(high, run.high)
    passing = outlet.span_of(run, low, next)
    proof meter.flowed_in_run(outlet, run, since)
    proof meter.flowed_in_run(outlet, run, span.to)
    prove low == run.low + run.carried_by(since) and next == run.low + run.carried_by(span.to)
    proof meter.flowed_in_run(outlet, run, passing.from)
    proof meter.flowed_in_run(outlet, run, passing.to)
    portions.push(Portion { mass: next - low, span: passing })
    spec since = passing.to
    low = next
  }

  portions
}

// One for each of the places where `cross` looks at a meter.
data CrossingBookmarks {
  ends: Bookmark = Bookmark {},
  origin: Bookmark = Bookmark {},
  exit: Bookmark = Bookmark {},
  entry: Bookmark = Bookmark {},
}

// Adds a stage's passages for a portion of its origin, and returns the mass that can't be traced.
//
// What leaves the origin at a position left this stage when the meter was `offset` short of it, and
// entered when it was one more capacity short. So the first to leave was already inside when the
// meter started.
fn cross(
  flow: Meter,
  offset: Mass,
  capacity: Mass,
  portion: Portion,
  edit passages: List<Passage>,
  edit near: CrossingBookmarks,
) -> Mass {
  proved require offset >= 0 and capacity > 0 and flow.never_stops(portion.span)
  claim result == portion.mass_before(flow, offset + capacity)
  claim (old passages).is_prefix_of(passages)
  claim every i in old passages.size..passages.size {
    passages[i].is_part_of(portion, flow, offset, capacity)
  }

  claim passages.sum(passage => passage.mass) + result
    == (old passages).sum(passage => passage.mass) + portion.mass
  claim if (old passages).all(passage => passage.lasts_one_fill(flow, capacity)) {
    passages.all(passage => passage.lasts_one_fill(flow, capacity))
  }

  // Nothing is given up on once the stage has been filled.
  claim if offset + capacity <= flow.flowed(portion.span.from) < flow.flowed(portion.span.to) {
    result == 0
  }

  (first, _) = flow.flow_at(portion.span.from, edit near.ends)
  (high, _) = flow.flow_at(portion.span.to, edit near.ends)
  held = offset + capacity
  var low = max(first, held)
  proof mass_before_ends(portion, flow, held)
  proof mass_before_ends(portion, flow, low)
  if low >= high { return portion.mass }

  first_run = flow.run_carrying(low, edit near.origin)
  proof mass_before_in_run(portion, flow, first_run, low)
  untraced: Mass = if low == first { 0 } else { portion.gone_by(first_run.time_at(low)) }
  var done = untraced
  while low < high {
    invariant max(first, held) <= low <= high and done == portion.mass_before(flow, low)
    invariant passages.sum(passage => passage.mass) + untraced
      == (old passages).sum(passage => passage.mass) + done

    at_origin = flow.run_carrying(low, edit near.origin)
    exit = flow.run_carrying(low - offset, edit near.exit)
    entry = flow.run_carrying(low - held, edit near.entry)
    next = min(min(high, at_origin.high), min(exit.high + offset, entry.high + held))
    gone = if next == high { portion.mass } else { portion.gone_by(at_origin.time_at(next)) }
    prove gone == portion.mass_before(flow, next) and gone >= done by {
      mass_before_ends(portion, flow, next)
      mass_before_in_run(portion, flow, at_origin, next)
      mass_before_never_falls(portion, flow, low, next)
    }

    if gone > done {
      entered = flow.span_of(entry, low - held, next - held)
      left = flow.span_of(exit, low - offset, next - offset)
      proof share_of_time(portion, flow, offset, low, next, left)
      passages.push(Passage { mass: gone - done, entered, left })
      done = gone
    }

    low = next
  }

  proof mass_before_ends(portion, flow, high)
  untraced
}

fn Portion.gone_by(self, time: Tick) -> Mass {
  require @mass >= 0, @span.from <= time <= @span.to
  claim 0 <= result <= @mass and result == @gone(time)

  @mass.mul_div(time - @span.from, @span.length(), :floor) else never
}
