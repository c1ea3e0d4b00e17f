// Judges one spool by the problems that reach it from anywhere on its way.
import ./history { History }
import ./intervals { Interval }
import ./ledger { Lot, Spool }
import ./marked_line { MarkedLine }
import ./marks { Problem, is_marked }
import ./meter
import ./pieces { Spot }
import ./quality { Quality }

// Returns none if nothing on the spool's way has a limit.
pub fn quality_of(
  history: History,
  marked: MarkedLine,
  outlet: Size,
  spool: Spool,
  lot: Lot,
) -> Quality? {
  // Each problem that reaches a spot of the spool is in a finding, so that gram isn't good.
  spec flow = history.flows.meters[outlet]
  claim every name: Text {
    every problem: Problem {
      every spot: Spot {
        if lot.grams > 0
            and flow.flowed(lot.span.from) <= spot.bit < flow.flowed(lot.span.to)
            and marked.reach(history.line, history.flows, outlet, name, problem, spot) {
          result is some(judged)
            and quality.is_found(
              judged.findings,
              name,
              problem,
              quality.gram_at(spot.bit, flow.flowed(lot.span.from), lot.grams),
            )
        }
      }
    }
  }

  // Each gram of a finding has some of the spool's own material, which that problem reaches.
  claim if result is some(judged) and flow.flowed(lot.span.from) < flow.flowed(lot.span.to) {
    every finding in judged.findings {
      every gram in finding.from_gram..finding.to_gram {
        any spot: Spot {
          flow.flowed(lot.span.from) <= spot.bit < flow.flowed(lot.span.to)
            and quality.gram_at(spot.bit, flow.flowed(lot.span.from), lot.grams) == gram
            and marked.reach(
              history.line, history.flows, outlet, finding.name, finding.problem, spot,
            )
        }
      }
    }
  }

  claim if result is some(judged) {
    judged.good_grams + judged.out_grams + judged.unknown_grams == lot.grams
      and if judged.verdict == :pass { spool.is_whole and judged.good_grams == lot.grams }
  }

  start = history.flows.meters[outlet].position_at(lot.span.from)
  end = history.flows.meters[outlet].position_at(lot.span.to)

  proof meter.flowed_is_bounded(flow, lot.span.to)

  // An interval can't be empty. A spool with no material has 0 g, so it gets no findings.
  wound = Interval { low: start, high: max(end, start + 1) }
  found = marked.leaving(history.line, history.flows, outlet, wound)
  prove every mark in found {
    every spot: Spot {
      if start < end and spot.is_in_any(mark.pieces) {
        start <= spot.bit < end
          and marked.reach(history.line, history.flows, outlet, mark.name, mark.problem, spot)
      }
    }
  } by {
    prove if spot.is_in_any(mark.pieces) { is_marked(found, mark.name, mark.problem, spot) }
  }

  if found.is_empty() { none } else { quality.judge(found, start, Int(lot.grams), spool.is_whole) }
}
