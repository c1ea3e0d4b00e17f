// Turns the problems in a spool's material into its findings and its verdict.
import json { Json }
import ./intervals { Interval, count_covered, joined }
import ./units { Mass, mass_per_gram }

pub table Fault | is_out: Bool {
  low           | true
  high          | true
  unknown       | false
  short_stay    | true
  long_stay     | true
  unknown_stay  | false
}

// All the positions in a stream that have one problem at one sensor or stage.
pub data Mark { name: Text, problem: Fault, positions: List<Interval> }

pub data Quality {
  verdict: Verdict,
  good_grams: Int,
  out_grams: Int,
  unknown_grams: Int,
  findings: List<Finding>,
}

pub Quality is Json

pub type Verdict = pass | unknown | fail

pub data Finding { name: Text, problem: Fault, from_gram: Int, to_gram: Int }

// Judges a spool that starts at position `start`. The marks have only its own positions.
pub fn judge(marks: [Mark], start: Mass, grams: Int, is_whole: Bool) -> Quality {
  var findings = marks.flat_map(mark => findings_of(mark, start, grams))
  findings.sort_by(each => (each.from_gram, each.name[..], each.problem.name))

  out_grams = grams_in(findings.filter(each => each.problem.is_out))
  good_grams = grams - grams_in(findings)
  unknown_grams = grams - good_grams - out_grams
  verdict: Verdict = if out_grams > 0 {
    :fail
  } else if unknown_grams > 0 or not is_whole or grams == 0 {
    :unknown
  } else {
    :pass
  }

  Quality { verdict, good_grams, out_grams, unknown_grams, findings }
}

fn findings_of(mark: Mark, start: Mass, grams: Int) -> List<Finding> {
  if grams == 0 { return [] }

  joined(mark.positions.map(positions => to_grams(positions, start, grams))).map(length => Finding {
    name: mark.name,
    problem: mark.problem,
    from_gram: Int(length.low),
    to_gram: Int(length.high),
  })
}

// A spool may have a part of a gram more than its record says, which counts as its last gram.
fn to_grams(positions: Interval, start: Mass, grams: Int) -> Interval {
  Interval {
    low: min((positions.low - start) / mass_per_gram, grams - 1),
    high: min((positions.high - 1 - start) / mass_per_gram + 1, grams),
  }
}

fn grams_in(findings: [Finding]) -> Int {
  Int(count_covered(findings.map(each => Interval { low: each.from_gram, high: each.to_gram })))
}
