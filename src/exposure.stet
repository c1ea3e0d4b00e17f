// How much of a spool's material a sensor had in front of it at each moment.
part exposure_lemmas

import ./line { Place }
import ./trace { Crossing, Passage, Portion }
import ./units { Mass, Span, Tick }

pub data Exposure {
  ramps: List<Ramp>,  // the times when any of the material was there
  mass: Mass,         // how much of the spool they account for
}

// A weight that changes evenly. At an inlet or an outlet it's the rate at which the spool's
// material passes, and inside a stage it's how much of that material the stage holds.
pub data Ramp { span: Span, start: F64, end: F64 }

// Returns the weight added up over a part of the ramp.
pub fn Ramp.area(self, from: Tick, to: Tick) -> F64 {
  before = F64(from + to - 2 * @span.from)
  after = F64(2 * @span.to - from - to)
  F64(to - from) * (@start * after + @end * before) / (before + after)
}

pub fn at_place(crossing: Crossing, place: Place) -> Exposure {
  // An inlet or an outlet sees the spool at just the times when it passed there.
  claim if place == :inlet {
    result.ramps.map(ramp => ramp.span) == crossing.passages.map(passage => passage.entered)
  }

  claim if place == :outlet {
    result.ramps.map(ramp => ramp.span) == crossing.leaving.map(portion => portion.span)
  }

  // A sensor inside only sees it while some of it has entered and not yet left.
  claim if place == :inside {
    every ramp in result.ramps { is_in_a_stay(ramp.span, crossing.passages) }
  }

  claim result.mass
    == if place == :outlet {
      crossing.leaving.sum(portion => portion.mass)
    } else {
      crossing.passages.sum(passage => passage.mass)
    }

  match place {
    :inlet => passing(crossing.entering())
    :inside => held(crossing.passages)
    :outlet => passing(crossing.leaving)
  }
}

pub spec fn is_in_a_stay(span: Span, passages: [Passage]) -> Bool {
  any passage in passages {
    passage.entered.from <= span.from and span.to <= passage.left.to
  }
}

fn passing(portions: [Portion]) -> Exposure {
  ramps = portions.map(portion => {
    rate = F64(portion.mass) / F64(portion.span.length())
    Ramp { span: portion.span, start: rate, end: rate }
  })

  Exposure { ramps, mass: portions.sum(portion => portion.mass) }
}

// Material that enters a stage evenly, or leaves it if the mass is negative.
data Move { mass: Mass, span: Span }

fn Move.moved_by(self, time: Tick) -> Mass {
  claim if @span.from <= time <= @span.to { result == @moved(time) }

  @mass.mul_div(time - @span.from, @span.length(), :ceiling) else panic("the time is in the span")
}

// What's held is added up in whole numbers. A float would keep a residue of a fast flow, which a
// long stoppage would multiply.
fn held(passages: [Passage]) -> Exposure {
  claim result.mass == passages.sum(passage => passage.mass)
  claim every ramp in result.ramps { is_in_a_stay(ramp.span, passages) }

  moves = moves_of(passages)
  turns = turns_of(moves)
  var ramps = List<Ramp>(), under_way = List<Size>(), finished: Mass = 0
  var since: Tick = -(1 << 59), start: Mass = 0
  for at, (time, index) in turns {
    invariant every turn in turns[..at] { turn.0 <= since }
    invariant start == 0 or start == max(held_at(passages, since), 0)
    invariant every each: Size {
      under_way.count_of(each) == open_count(turns[..at], moves, each)
    }

    invariant every later: Int {
      finished + under_way.sum(each => moved(moves, each, later))
        == turns[..at].sum(turn => effect(turn, moves, later))
    }

    invariant every ramp in ramps { is_in_a_stay(ramp.span, passages) }

    if time > since {
      prove every each in under_way {
        each < moves.size and moves[each].span.from <= time <= moves[each].span.to
      } by {
        open_at(turns, moves, at, each)
      }

      // If a stay is shorter than a tick, rounding can have it end before it starts.
      end = max(finished + under_way.sum(each => moves[each].moved_by(time)), 0)
      proof effects_so_far(turns, moves, at, time)
      prove under_way.sum(each => moves[each].moved_by(time))
        == under_way.sum(each => moved(moves, each, time))
      prove end == max(held_at(passages, time), 0)
      if start > 0 or end > 0 {
        proof held_in_a_stay(passages, moves, turns, Span { from: since, to: time })
        ramps.push(Ramp { span: Span { from: since, to: time }, start: F64(start), end: F64(end) })
      }

      (since, start) = (time, end)
    }

    proof open_at(turns, moves, at, index)
    if time == moves[index].span.from {
      under_way.push(index)
    } else {
      prove under_way.count_of(index) == 1
      prove every later: Int {
        under_way.filter(each => each != index).sum(each => moved(moves, each, later))
          == under_way.sum(each => moved(moves, each, later)) - moved(moves, index, later)
      } by {
        sum_without_one(under_way, moves, index, later)
      }

      under_way.retain(each => each != index)
      finished += moves[index].mass
    }
  }

  Exposure { ramps, mass: passages.sum(passage => passage.mass) }
}

fn moves_of(passages: [Passage]) -> List<Move> {
  claim are_moves(result, passages)

  var moves = List<Move>()
  for at, passage in passages {
    invariant are_moves(moves, passages[..at])

    moves.push(Move { mass: passage.mass, span: passage.entered })
    moves.push(Move { mass: -passage.mass, span: passage.left })
  }

  moves
}

// Returns the times when each move starts and ends, in order, with its index.
fn turns_of(moves: [Move]) -> List<(Tick, Size)> {
  claim are_turns(result, moves) and is_in_order(result)

  var turns = List<(Tick, Size)>()
  for index, move in moves {
    invariant every turn in turns { turn.1 < index and is_turn(turn, moves) }
    invariant every each in 0..index { has_both_turns(turns, moves, each) }
    invariant every time: Int {
      turns.sum(turn => effect_before(turn, moves, time))
        == moves[..index].sum(each => each.moved(time))
    }

    turns.extend([(move.span.from, index), (move.span.to, index)])
  }

  turns.sort_by_int(((time, _)) => time)
  turns
}
