// How much of a spool's material a sensor had in front of it at each moment.
import ./line { Place }
import ./trace { Crossing, Passage, Portion }
import ./units { Mass, Span, Tick }

pub data Exposure {
  ramps: List<Ramp>,  // the times when any of the material was there
  mass: Mass,         // how much of the spool they account for
}

// A weight that changes evenly. At an inlet or an outlet it's the rate at which the spool's
// material passes, and inside a stage it's how much of that material the stage holds.
pub data Ramp { span: Span, start: F64, slope: F64 }

// Returns the weight added up over a part of the ramp.
pub fn Ramp.area(self, from: Tick, to: Tick) -> F64 {
  middle = F64(from + to - 2 * @span.from) / 2.0
  F64(to - from) * (@start + @slope * middle)
}

pub fn at_place(crossing: Crossing, place: Place) -> Exposure {
  match place {
    :inlet => passing(crossing.entering())
    :inside => held(crossing.passages)
    :outlet => passing(crossing.leaving)
  }
}

fn passing(portions: [Portion]) -> Exposure {
  Exposure {
    ramps: portions.map(each => Ramp {
      span: each.span,
      start: rate(each.mass, each.span),
      slope: 0.0,
    }),
    mass: portions.sum(each => each.mass),
  }
}

// A moment when a passage starts or stops entering or leaving. `present` counts the passages in the
// stage, since a float's sum doesn't come back to exactly 0 when the last has gone.
data Turn { time: Tick, slope: F64, present: Int }

fn held(passages: [Passage]) -> Exposure {
  var turns = List<Turn>()
  for passage in passages {
    filling = rate(passage.mass, passage.entered)
    emptying = rate(passage.mass, passage.left)
    turns.push(Turn { time: passage.entered.from, slope: filling, present: 1 })
    turns.push(Turn { time: passage.entered.to, slope: -filling, present: 0 })
    turns.push(Turn { time: passage.left.from, slope: -emptying, present: 0 })
    turns.push(Turn { time: passage.left.to, slope: emptying, present: -1 })
  }

  turns.sort_by_int(turn => turn.time)
  var ramps = List<Ramp>(), weight = 0.0, slope = 0.0, present = 0
  for at, turn in turns {
    slope += turn.slope
    present += turn.present
    if present == 0 {
      (weight, slope) = (0.0, 0.0)
    } else if turns[at + 1].time > turn.time {
      span = Span { from: turn.time, to: turns[at + 1].time }
      ramps.push(Ramp { span, start: weight, slope })
      weight += slope * F64(span.length())
    }
  }

  Exposure { ramps, mass: passages.sum(passage => passage.mass) }
}

fn rate(mass: Mass, span: Span) -> F64 { F64(mass) / F64(span.length()) }
