// Traces a spool's material backward from its outlet, first in, first out.
import ./flows { Flows }
import ./line { Line }
import ./meter { Meter }
import ./units { Mass, Span, Tick }

// Some of a spool's material, which passes a point evenly during `span`. Above a branch, it shares
// that time with the material for other outlets.
pub data Portion { mass: Mass, span: Span }

// A portion's way through a stage. The flow is steady while it enters, and while it leaves.
pub data Passage { mass: Mass, entered: Span, left: Span }

// A spool's way through a stage. Material that entered before the flow log began is `untraced`, and
// has no passage. `leaving` still has it, if it's known when it left.
pub data Crossing { stage: Size, leaving: List<Portion>, passages: List<Passage>, untraced: Mass }

pub fn Crossing.entering(self) -> List<Portion> {
  @passages.map(passage => Portion { mass: passage.mass, span: passage.entered })
}

// Follows what left `outlet` during `span`, and returns the stages that it crossed, last first.
pub fn trace(line: Line, flows: Flows, outlet: Size, span: Span) -> List<Crossing> {
  var crossings = List<Crossing>(), leaving = wound(flows.meters[outlet], span)
  var next: Size? = outlet, untraced: Mass = 0
  while next is some(stage) {
    var passages = List<Passage>()
    for portion in leaving {
      untraced += cross(flows.meters[stage], line.stages[stage].capacity, portion, edit passages)
    }

    crossing = Crossing { stage, leaving, passages, untraced }
    leaving = crossing.entering()
    crossings.push(crossing)
    next = line.stages[stage].feed
  }

  crossings
}

// Returns what left an outlet during `span`, as a portion for each steady flow.
fn wound(outlet: Meter, span: Span) -> List<Portion> {
  var portions = List<Portion>(), low = outlet.position_at(span.from)
  high = outlet.position_at(span.to)
  while low < high {
    run = outlet.run_carrying(low)
    next = min(high, run.high)
    portions.push(Portion { mass: next - low, span: run.span_of(low, next) })
    low = next
  }

  portions
}

// Adds the passages of a portion that left a stage, and returns the mass that can't be traced.
//
// What leaves at a position entered when the meter was one capacity short of it. So the first
// capacity's worth to leave was already inside when the meter started.
fn cross(flow: Meter, capacity: Mass, portion: Portion, edit passages: List<Passage>) -> Mass {
  first = flow.position_at(portion.span.from)
  high = flow.position_at(portion.span.to)
  var low = max(first, capacity)
  if low >= high { return portion.mass }

  untraced: Mass = if low == first {
    0
  } else {
    portion.gone_by(flow.run_carrying(low).time_at(low))
  }

  var done = untraced
  while low < high {
    exit = flow.run_carrying(low)
    entry = flow.run_carrying(low - capacity)
    next = min(high, min(exit.high, entry.high + capacity))
    gone = if next == high { portion.mass } else { portion.gone_by(exit.time_at(next)) }
    if gone > done {
      entered = entry.span_of(low - capacity, next - capacity)
      passages.push(Passage { mass: gone - done, entered, left: exit.span_of(low, next) })
      done = gone
    }

    low = next
  }

  untraced
}

fn Portion.gone_by(self, time: Tick) -> Mass {
  @mass.mul_div(time - @span.from, @span.length(), :floor) else panic("the time is in the span")
}
