// Exact parts of a stream of material. A split scales positions by the ratio of two rates, so they
// aren't whole numbers for long, and any rounding could put a problem on a spool that never had it.
part pieces_rules

import big { Integer }
import ./intervals { Interval, are_joined, covers }
import ./units { Mass }

// A place in a stream. The *bit* at a whole position is the material from there to the next one.
pub data Point { bit: Mass, into: Frozen<Fraction>? = none }

pub type Fraction { ratio: Ratio }
  claim 0 < @ratio.above() < @ratio.below()

// Each split can make these numbers longer, so they have no limit. But the short ones are far
// quicker.
type Ratio = short(i128, i128) | long(Integer, Integer)

pub fn Point.plus(self, mass: Mass) -> Point { Point { bit: @bit + mass, into: @into } }

// Multiplies the point's position by `times / per`.
pub fn Point.scaled(self, times: Int, per: Int) -> Point {
  require per > 0
  claim result.is_ratio(@top() * times, @below() * per)

  if times == per { return self }

  whole: Ratio = :short(0, 1)
  ratio = if @into is some(part) { part.ratio } else { whole }
  match ratio {
    :short(above, below) => scaled_short(@bit, above, below, times, per)
      else scaled_long(@bit, Integer.from_i128(above), Integer.from_i128(below), times, per)
    :long(above, below) => scaled_long(@bit, above, below, times, per)
  }
}

// Returns `(whole + above / below) * times / per`.
fn scaled_long(whole: i128, above: Integer, below: Integer, times: Int, per: Int) -> Point {
  proved require below.value() > 0 and per > 0
  claim result.is_ratio((whole * below.value() + above.value()) * times, below.value() * per)

  divisor = below.mul_int(per)
  division = Integer.from_i128(whole).mul(below).add(above).mul_int(times).div_rem_floor(divisor)
    else panic("the divisor is above 0")
  bit = division.quotient.to_i128() else panic("the point is in the stream")
  if division.remainder.is_zero() { return Point { bit } }
  Point { bit, into: Frozen.of(Fraction { ratio: :long(division.remainder, divisor) }) }
}

// The same, or none if the numbers are too long.
fn scaled_short(whole: i128, above: i128, below: i128, times: Int, per: Int) -> Point? {
  proved require below > 0 and per > 0
  claim if result is some(point) { point.is_ratio((whole * below + above) * times, below * per) }

  divisor = try below.checked_mul(per)
  top = try whole.checked_mul(below)?.checked_add(above)?.checked_mul(times)
  bit = top.floor_div(divisor)
  rest = top - bit * divisor
  if rest == 0 {
    Point { bit }
  } else {
    Point { bit, into: Frozen.of(Fraction { ratio: :short(rest, divisor) }) }
  }
}

// The material at `low`, and any from there up to, but not including, `high`. So it's never empty.
pub data Piece { low: Point, high: Point } where low.bit <= high.bit

pub fn Piece.of(bits: Interval) -> Piece {
  Piece { low: Point { bit: bits.low }, high: Point { bit: bits.high } }
}

pub fn Piece.between(low: Mass, take high: Point) -> Piece? {
  claim every spot: Spot {
    spot.is_in(result) == (low <= spot.bit and spot.is_before(old high))
  }

  if low < high.bit or low == high.bit and high.into is not none {
    Piece { low: Point { bit: low }, high }
  } else {
    none
  }
}

pub fn Piece.cut_to(self, wanted: Interval) -> Piece? {
  claim every spot: Spot { spot.is_in(result) == (@has(spot) and wanted.has(spot.bit)) }

  if @low.bit >= wanted.high { return none }
  high = if @high.bit < wanted.high { @high } else { Point { bit: wanted.high } }
  if @low.bit < wanted.low { Piece.between(wanted.low, high) } else { Piece { low: @low, high } }
}

// Returns the bits that have any of the piece.
pub fn Piece.bits(self) -> Interval {
  claim every bit: Mass {
    if result.has(bit) { @has(@first_in(bit)) and @first_in(bit).bit == bit }
  }

  claim every spot: Spot {
    if @has(spot) { result.has(spot.bit) }
  }

  end = if @high.into is none { @high.bit } else { @high.bit + 1 }
  Interval { low: @low.bit, high: max(end, @low.bit + 1) }
}

// Returns a piece for each interval, and one with no length for each of the points between them.
pub fn with_points(lengths: [Interval], points: [Mass]) -> List<Piece> {
  proved require are_joined(lengths) and every bit in points { not covers(lengths, bit) }
  claim are_in_order(result)
  claim every spot: Spot {
    spot.is_in_any(result)
      == (covers(lengths, spot.bit) or spot.above == 0 and points.has(spot.bit))
  }

  var found = lengths.map(each => Piece.of(each))
    + points.map(bit => Piece { low: Point { bit }, high: Point { bit } })
  found.sort_by(each => each.low.bit)
  found
}

// Adds a piece, and joins it to the last if it carries on from there.
pub fn add(edit pieces: List<Piece>, take next: Piece) {
  claim every spot: Spot {
    spot.is_in_any(pieces) == (spot.is_in_any(old pieces) or (old next).has(spot))
  }

  if pieces.last() is some(last) and last.leads_into(next) {
    pieces[pieces.size - 1].high = next.high
  } else {
    pieces.push(next)
  }
}

fn Piece.leads_into(self, next: Piece) -> Bool {
  @high.into is none
    and next.low.into is none
    and @low.bit < @high.bit
    and @high.bit == next.low.bit
    and next.low.bit < next.high.bit
}

// Returns what's inside `wanted`, of pieces that are in order.
pub fn within(pieces: [Piece], wanted: Interval) -> List<Piece> {
  proved require are_in_order(pieces)
  claim every spot: Spot {
    spot.is_in_any(result) == (spot.is_in_any(pieces) and wanted.has(spot.bit))
  }

  first = pieces.partition_point(each => each.high.bit < wanted.low)
  end = pieces.partition_point(each => each.low.bit < wanted.high)
  pieces[first..end].filter_map(each => each.cut_to(wanted))
}
