// The problems that material can have, and which material has each.
import ./pieces { Piece, Spot }

pub table Problem | is_out: Bool {
  low             | true
  high            | true
  unknown         | false
  short_stay      | true
  long_stay       | true
  unknown_stay    | false
}

// All the material in a stream that has one problem at one sensor or stage.
pub data Mark { name: Text, problem: Problem, pieces: List<Piece> }

pub spec fn is_marked(marks: [Mark], name: Text, problem: Problem, spot: Spot) -> Bool {
  any mark in marks {
    mark.name == name and mark.problem == problem and spot.is_in_any(mark.pieces)
  }
}
