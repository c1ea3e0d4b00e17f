// The terms that the claims about pieces use.
part of pieces

// The material at one exact place, which is `above / below` of the way into a bit.
pub spec data Spot { bit: Mass, above: Int, below: Int } where 0 <= above < below

// Its position, times `below`.
pub spec fn Spot.top(self) -> Int { @bit * @below + @above }

spec fn Ratio.above(self) -> Int {
  match self {
    :short(above, _) => above
    :long(above, _) => above.value()
  }
}

spec fn Ratio.below(self) -> Int {
  match self {
    :short(_, below) => below
    :long(_, below) => below.value()
  }
}

pub spec fn Point.above(self) -> Int {
  if @into is some(part) { part.ratio.above() } else { 0 }
}

pub spec fn Point.below(self) -> Int {
  if @into is some(part) { part.ratio.below() } else { 1 }
}

pub spec fn Point.top(self) -> Int { @bit * @below() + @above() }

pub spec fn Point.is_ratio(self, above: Int, below: Int) -> Bool {
  @top() * below == above * @below()
}

pub spec fn Spot.is_before(self, point: Point) -> Bool {
  @bit < point.bit
    or @bit == point.bit
      and point.into is some(part)
      and @above * part.ratio.below() < part.ratio.above() * @below
}

pub spec fn Spot.is_at(self, point: Point) -> Bool {
  @bit == point.bit
    and if point.into is some(part) {
      @above * part.ratio.below() == part.ratio.above() * @below
    } else {
      @above == 0
    }
}

pub spec fn Piece.has(self, spot: Spot) -> Bool {
  spot.is_at(@low) or not spot.is_before(@low) and spot.is_before(@high)
}

// Where the piece would begin in this bit.
pub spec fn Piece.first_in(self, bit: Mass) -> Spot {
  if bit == @low.bit {
    Spot { bit, above: @low.above(), below: @low.below() }
  } else {
    Spot { bit, above: 0, below: 1 }
  }
}

pub spec fn Spot.is_in(self, piece: Piece?) -> Bool { piece is some(found) and found.has(self) }

pub spec fn Spot.is_in_any(self, pieces: [Piece]) -> Bool {
  any piece in pieces { piece.has(self) }
}

// None starts in an earlier bit than the one in which an earlier piece ends.
pub spec fn are_in_order(pieces: [Piece]) -> Bool {
  every i in 0..pieces.size {
    every j in i + 1..pieces.size { pieces[i].high.bit <= pieces[j].low.bit }
  }
}

// A spot compares with a point as it does with any fraction that equals the point.
pub proof fn compare(spot: Spot, point: Point, above: Int, below: Int) {
  require below > 0 and point.is_ratio(above, below)
  claim spot.is_before(point) == (spot.top() * below < above * spot.below)
  claim spot.is_at(point) == (spot.top() * below == above * spot.below)

  spec lead = spot.top() * point.below() - point.top() * spot.below

  // Its sign says which side of the point the spot is on.
  prove spot.is_before(point) == (lead < 0) and spot.is_at(point) == (lead == 0)

  // The lead over the point and that over the fraction only differ by their divisors.
  same_sign(lead, below, spot.top() * below - above * spot.below, point.below())
}

pub proof fn same_sign(first: Int, factor: Int, second: Int, other_factor: Int) {
  require factor > 0 and other_factor > 0 and first * factor == second * other_factor
  claim (first < 0) == (second < 0) and (first == 0) == (second == 0)
}
