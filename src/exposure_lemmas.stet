// Steps in the proof of `held`.
part of exposure

spec fn Move.moved(self, time: Int) -> Int { part_by(@mass, @span, time) }

spec fn moved(moves: [Move], index: Int, time: Int) -> Int {
  if 0 <= index < moves.size { moves[index].moved(time) } else { 0 }
}

// What has entered by `time`, less what has left.
spec fn held_at(passages: [Passage], time: Int) -> Int {
  passages.sum(passage => held_of(passage, time))
}

spec fn held_of(passage: Passage, time: Int) -> Int {
  part_by(passage.mass, passage.entered, time) + part_by(-passage.mass, passage.left, time)
}

spec fn part_by(mass: Int, span: Span, time: Int) -> Int {
  (mass * (min(max(time, span.from), span.to) - span.from)).ceil_div(span.to - span.from)
}

spec fn are_moves(moves: [Move], passages: [Passage]) -> Bool {
  (every time: Int {
    moves.sum(move => move.moved(time)) == held_at(passages, time)
  })
    and every passage in passages {
      moves.any(move => move.span == passage.entered)
        and moves.any(move => move.span == passage.left)
    }
}

spec fn are_turns(turns: [(Tick, Size)], moves: [Move]) -> Bool {
  (every turn in turns { is_turn(turn, moves) })
    and (every index in 0..moves.size { has_both_turns(turns, moves, index) })
    and every time: Int {
      turns.sum(turn => effect_before(turn, moves, time)) == moves.sum(move => move.moved(time))
    }
}

spec fn is_in_order(turns: [(Tick, Size)]) -> Bool {
  every i in 0..turns.size {
    every j in i..turns.size { turns[i].0 <= turns[j].0 }
  }
}

spec fn is_turn(turn: (Tick, Size), moves: [Move]) -> Bool {
  starts(turn, moves, turn.1) or ends(turn, moves, turn.1)
}

spec fn starts(turn: (Tick, Size), moves: [Move], index: Int) -> Bool {
  turn.1 == index and index < moves.size and turn.0 == moves[index].span.from
}

spec fn ends(turn: (Tick, Size), moves: [Move], index: Int) -> Bool {
  turn.1 == index and index < moves.size and turn.0 == moves[index].span.to
}

spec fn has_both_turns(turns: [(Tick, Size)], moves: [Move], index: Int) -> Bool {
  turns.count(turn => starts(turn, moves, index)) == 1
    and turns.count(turn => ends(turn, moves, index)) == 1
}

spec fn open_count(turns: [(Tick, Size)], moves: [Move], index: Int) -> Int {
  turns.count(turn => starts(turn, moves, index)) - turns.count(turn => ends(turn, moves, index))
}

// What a turn adds to the amount at `time`. A move's end swaps what it has moved for its whole
// mass.
spec fn effect(turn: (Tick, Size), moves: [Move], time: Int) -> Int {
  if ends(turn, moves, turn.1) {
    moves[turn.1].mass - moved(moves, turn.1, time)
  } else {
    moved(moves, turn.1, time)
  }
}

spec fn effect_before(turn: (Tick, Size), moves: [Move], time: Int) -> Int {
  if turn.0 < time { effect(turn, moves, time) } else { 0 }
}

// As turn `at` comes, a move is under way just if it has started and not ended.
proof fn open_at(turns: [(Tick, Size)], moves: [Move], at: Int, index: Size) {
  require are_turns(turns, moves) and is_in_order(turns) and 0 <= at < turns.size
  claim if open_count(turns[..at], moves, index) != 0 {
    index < moves.size and moves[index].span.from <= turns[at].0 <= moves[index].span.to
  }

  claim if ends(turns[at], moves, index) { open_count(turns[..at], moves, index) == 1 }

  if index < moves.size { prove has_both_turns(turns, moves, index) }
}

proof fn effects_so_far(turns: [(Tick, Size)], moves: [Move], at: Int, time: Int) {
  require 0 <= at <= turns.size and every i, turn in turns { (i < at) == (turn.0 < time) }
  claim turns[..at].sum(turn => effect(turn, moves, time))
    == turns.sum(turn => effect_before(turn, moves, time))
}

proof fn sum_without_one(indexes: [Size], moves: [Move], index: Size, time: Int) {
  claim indexes.filter(each => each != index).sum(each => moved(moves, each, time))
    == indexes.sum(each => moved(moves, each, time))
      - indexes.count_of(index) * moved(moves, index, time)
}

// If anything is held at either end of a time with no turn in it, one passage stays throughout.
proof fn held_in_a_stay(passages: [Passage], moves: [Move], turns: [(Tick, Size)], span: Span) {
  require are_moves(moves, passages) and are_turns(turns, moves)
  require every turn in turns { turn.0 <= span.from or span.to <= turn.0 }
  require held_at(passages, span.from) > 0 or held_at(passages, span.to) > 0
  claim is_in_a_stay(span, passages)

  spec time = if held_at(passages, span.from) > 0 { span.from } else { span.to }
  prove every index, move in moves {
    (move.span.from <= span.from or span.to <= move.span.from)
      and (move.span.to <= span.from or span.to <= move.span.to)
  } by {
    prove has_both_turns(turns, moves, index)
  }

  if passages.first_where(each => held_of(each, time) > 0) is some(passage) {
    part_is_bounded(passage.mass, passage.entered, time)
    part_is_bounded(-passage.mass, passage.left, time)
  }
}

proof fn part_is_bounded(mass: Int, span: Span, time: Int) {
  claim min(mass, 0) <= part_by(mass, span, time) <= max(mass, 0)
  claim if time <= span.from { part_by(mass, span, time) == 0 }
  claim if time >= span.to { part_by(mass, span, time) == mass }
}
