// How much of a spool's material a sensor had in front of it at each moment.
import ./line { Place }
import ./trace { Crossing, Passage, Portion }
import ./units { Mass, Span, Tick }

pub data Exposure {
  ramps: List<Ramp>,  // the times when any of the material was there
  mass: Mass,         // how much of the spool they account for
}

// A weight that changes evenly. At an inlet or an outlet it's the rate at which the spool's
// material passes, and inside a stage it's how much of that material the stage holds.
pub data Ramp { span: Span, start: F64, end: F64 }

// Returns the weight added up over a part of the ramp.
pub fn Ramp.area(self, from: Tick, to: Tick) -> F64 {
  before = F64(from + to - 2 * @span.from)
  after = F64(2 * @span.to - from - to)
  F64(to - from) * (@start * after + @end * before) / (before + after)
}

pub fn at_place(crossing: Crossing, place: Place) -> Exposure {
  match place {
    :inlet => passing(crossing.entering())
    :inside => held(crossing.passages)
    :outlet => passing(crossing.leaving)
  }
}

fn passing(portions: [Portion]) -> Exposure {
  ramps = portions.map(portion => {
    rate = F64(portion.mass) / F64(portion.span.length())
    Ramp { span: portion.span, start: rate, end: rate }
  })

  Exposure { ramps, mass: portions.sum(portion => portion.mass) }
}

// Material that enters a stage evenly, or leaves it if the mass is negative.
data Move { mass: Mass, span: Span }

fn Move.moved_by(self, time: Tick) -> Mass {
  @mass.mul_div(time - @span.from, @span.length(), :ceiling) else panic("the time is in the span")
}

// What's held is added up in whole numbers. A float would keep a residue of a fast flow, which a
// long stoppage would multiply.
fn held(passages: [Passage]) -> Exposure {
  var moves = List<Move>(), turns = List<(Tick, Size)>()
  for passage in passages {
    moves.push(Move { mass: passage.mass, span: passage.entered })
    moves.push(Move { mass: -passage.mass, span: passage.left })
  }

  for index, move in moves {
    turns.extend([(move.span.from, index), (move.span.to, index)])
  }

  turns.sort_by_int(((time, _)) => time)

  var ramps = List<Ramp>(), under_way = List<Size>(), finished: Mass = 0
  var since: Tick = -(1 << 59), start: Mass = 0
  for (time, index) in turns {
    if time > since {
      // If a stay is shorter than a tick, rounding can have it end before it starts.
      end = max(finished + under_way.sum(each => moves[each].moved_by(time)), 0)
      if start > 0 or end > 0 {
        ramps.push(Ramp { span: Span { from: since, to: time }, start: F64(start), end: F64(end) })
      }

      (since, start) = (time, end)
    }

    if time == moves[index].span.from {
      under_way.push(index)
    } else {
      under_way.retain(each => each != index)
      finished += moves[index].mass
    }
  }

  Exposure { ramps, mass: passages.sum(passage => passage.mass) }
}
