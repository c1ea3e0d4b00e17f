// Turns the problems in a spool's material into its findings and its verdict.
import json { Json }
import ./intervals { Interval, count_covered, covers, joined }
import ./marks { Mark, Problem }
import ./pieces { Spot }
import ./units { Mass, mass_per_gram }

pub data Quality {
  verdict: Verdict,
  good_grams: Int,
  out_grams: Int,
  unknown_grams: Int,
  findings: List<Finding>,
}

pub Quality is Json

pub type Verdict = pass | unknown | fail

pub data Finding { name: Text, problem: Problem, from_gram: Int, to_gram: Int }

// Judges a spool that starts at position `start`. The marks have only its own material.
pub fn judge(marks: [Mark], start: Mass, grams: Int, is_whole: Bool) -> Quality {
  require grams >= 0

  // Each marked spot is in a finding of its name and problem, and each finding is on the spool.
  claim every mark in marks {
    every spot: Spot {
      if grams > 0 and spot.bit >= start and spot.is_in_any(mark.pieces) {
        is_found(result.findings, mark.name, mark.problem, gram_at(spot.bit, start, grams))
      }
    }
  }

  // Every gram of a finding has some material with that mark.
  claim every finding in result.findings {
    any mark in marks {
      mark.name == finding.name
        and mark.problem == finding.problem
        and is_backed(finding, mark, start, grams)
    }
  }

  claim every finding in result.findings { 0 <= finding.from_gram < finding.to_gram <= grams }

  // Each gram counts as exactly one of good, out and unknown.
  spec each_gram = range_list(0, grams)
  claim result.good_grams == each_gram.count(gram => not is_flawed(result.findings, gram))
  claim result.out_grams == each_gram.count(gram => is_out(result.findings, gram))
  claim result.unknown_grams == each_gram.count(
    gram => is_flawed(result.findings, gram) and not is_out(result.findings, gram)
  )
  claim result.good_grams + result.out_grams + result.unknown_grams == grams

  claim (result.verdict == :fail) == (result.out_grams > 0)
  claim (result.verdict == :pass) == (is_whole and grams > 0 and result.good_grams == grams)

  var findings = marks.flat_map(mark => findings_of(mark, start, grams))
  findings.sort_by(each => (each.from_gram, each.name[..], each.problem.name))

  out = findings.filter(each => each.problem.is_out)
  prove every gram: Int { is_flawed(out, gram) == is_out(findings, gram) }

  out_grams = grams_in(out, grams)
  good_grams = grams - grams_in(findings, grams)
  unknown_grams = grams - good_grams - out_grams
  verdict: Verdict = if out_grams > 0 {
    :fail
  } else if unknown_grams > 0 or not is_whole or grams == 0 {
    :unknown
  } else {
    :pass
  }

  Quality { verdict, good_grams, out_grams, unknown_grams, findings }
}

fn findings_of(mark: Mark, start: Mass, grams: Int) -> List<Finding> {
  require grams >= 0
  claim every finding in result { 0 <= finding.from_gram < finding.to_gram <= grams }
  claim every finding in result {
    finding.name == mark.name
      and finding.problem == mark.problem
      and is_backed(finding, mark, start, grams)
  }

  claim every spot: Spot {
    if grams > 0 and spot.bit >= start and spot.is_in_any(mark.pieces) {
      is_found(result, mark.name, mark.problem, gram_at(spot.bit, start, grams))
    }
  }

  if grams == 0 { return [] }

  lengths = mark.pieces.map(piece => to_grams(piece.bits(), start, grams))
  prove every piece in mark.pieces {
    every gram: i128 {
      if to_grams(piece.bits(), start, grams).has(gram) { has_gram(mark, start, grams, gram) }
    }
  } by {
    if to_grams(piece.bits(), start, grams).has(gram) {
      spec bit = max(piece.bits().low, start + gram * mass_per_gram)
      prove piece.bits().has(bit) and gram_at(bit, start, grams) == gram
      prove piece.first_in(bit).is_in_any(mark.pieces)
    }
  }

  prove every gram: i128 {
    if covers(joined(lengths), gram) { has_gram(mark, start, grams, gram) }
  }

  proof intervals.keeps_bounds(lengths, joined(lengths), 0, grams)
  joined(lengths).map(length => Finding {
    name: mark.name,
    problem: mark.problem,
    from_gram: Int(length.low),
    to_gram: Int(length.high),
  })
}

// A spool may have a part of a gram more than its record says, which counts as its last gram.
fn to_grams(positions: Interval, start: Mass, grams: Int) -> Interval {
  require positions.low >= start and grams > 0
  claim 0 <= result.low and result.high <= grams
  claim every position: Mass {
    if positions.has(position) { result.has(gram_at(position, start, grams)) }
  }

  Interval {
    low: min((positions.low - start) / mass_per_gram, grams - 1),
    high: min((positions.high - 1 - start) / mass_per_gram + 1, grams),
  }
}

fn grams_in(findings: [Finding], grams: Int) -> Int {
  proved require grams >= 0
    and every each in findings { 0 <= each.from_gram < each.to_gram <= grams }
  claim result == range_list(0, grams).count(gram => is_flawed(findings, gram))

  lengths = findings.map(each => Interval { low: each.from_gram, high: each.to_gram })
  prove every gram: Int { covers(lengths, gram) == is_flawed(findings, gram) }
  Int(count_covered(lengths, grams))
}

pub spec fn gram_at(position: Int, start: Int, grams: Int) -> Int {
  min((position - start) / mass_per_gram, grams - 1)
}

pub spec fn is_backed(finding: Finding, mark: Mark, start: Int, grams: Int) -> Bool {
  every gram in finding.from_gram..finding.to_gram { has_gram(mark, start, grams, gram) }
}

spec fn has_gram(mark: Mark, start: Int, grams: Int, gram: Int) -> Bool {
  any spot: Spot {
    spot.is_in_any(mark.pieces) and gram_at(spot.bit, start, grams) == gram
  }
}

spec fn Finding.has(self, gram: Int) -> Bool { @from_gram <= gram < @to_gram }

pub spec fn is_found(findings: [Finding], name: Text, problem: Problem, gram: Int) -> Bool {
  any finding in findings {
    finding.name == name and finding.problem == problem and finding.has(gram)
  }
}

spec fn is_flawed(findings: [Finding], gram: Int) -> Bool {
  any finding in findings { finding.has(gram) }
}

spec fn is_out(findings: [Finding], gram: Int) -> Bool {
  any finding in findings {
    finding.has(gram) and finding.problem is :low | :high | :short_stay | :long_stay
  }
}
