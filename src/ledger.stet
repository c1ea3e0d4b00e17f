// Divides all that left an outlet among its spools and waste.
import ./meter { Meter }
import ./units { Span, Tick, mass_per_gram }

// A spool isn't whole if some of it was wound outside the flow log's period.
pub data Spool { id: Text, is_whole: Bool }

pub data Winding { spool: Spool, span: Span }

// What left an outlet during `span`. With no spool, it went to waste.
pub data Lot { spool: Spool?, span: Span, grams: i128 }

pub fn divide(outlet: Meter, end: Tick, windings: [Winding]) -> List<Lot> {
  require outlet.start <= end
  require every winding in windings { outlet.start <= winding.span.from and winding.span.to <= end }
  require every i in 1..windings.size { windings[i - 1].span.to <= windings[i].span.from }

  // Each moment is in exactly one lot.
  claim are_back_to_back(result, outlet.start, end)

  // The spools' lots are exactly the windings, so the rest is waste.
  claim result.filter_map(lot => lot.winding()) == windings

  // No gram is lost or counted twice, and none is moved from one lot to another.
  claim result.sum(lot => lot.grams) == outlet.flowed(end) / mass_per_gram
  claim every lot in result { is_weighed(lot, outlet) }

  proof meter.flowed_near(outlet, 0, outlet.start)
  var lots = List<Lot>(), done = outlet.start
  for at, winding in windings {
    invariant done == if at == 0 { outlet.start } else { windings[at - 1].span.to }
    invariant are_back_to_back(lots, outlet.start, done)
    invariant lots.filter_map(lot => lot.winding()) == windings[..at]
    invariant lots.sum(lot => lot.grams) == outlet.flowed(done) / mass_per_gram
    invariant every lot in lots { is_weighed(lot, outlet) }

    if done < winding.span.from {
      lots.push(weigh(outlet, none, Span { from: done, to: winding.span.from }))
    }

    lots.push(weigh(outlet, winding.spool, winding.span))
    done = winding.span.to
  }

  if done < end { lots.push(weigh(outlet, none, Span { from: done, to: end })) }
  lots
}

// This rounds the running total and not the lot, so a part of a gram carries over to the next lot.
fn weigh(outlet: Meter, take spool: Spool?, span: Span) -> Lot {
  claim result.spool == old spool and result.span == span and is_weighed(result, outlet)
  claim result.grams
    == outlet.flowed(span.to) / mass_per_gram - outlet.flowed(span.from) / mass_per_gram

  proof meter.flowed_never_falls(outlet, span.from, span.to)
  grams =
    outlet.position_at(span.to) / mass_per_gram - outlet.position_at(span.from) / mass_per_gram
  Lot { spool, span, grams }
}

spec fn Lot.winding(self) -> Winding? {
  if @spool is some(spool) { Winding { spool, span: @span } } else { none }
}

// The lots follow one another from `start` to `end`, with no gap and no overlap.
spec fn are_back_to_back(lots: [Lot], start: Int, end: Int) -> Bool {
  if lots.size == 0 { return start == end }
  lots[0].span.from == start
    and lots[lots.size - 1].span.to == end
    and every i in 1..lots.size { lots[i - 1].span.to == lots[i].span.from }
}

// The lot's weight is less than a gram from what flowed during it.
spec fn is_weighed(lot: Lot, outlet: Meter) -> Bool {
  flowed = outlet.flowed(lot.span.to) - outlet.flowed(lot.span.from)
  lot.grams >= 0 and (lot.grams - 1) * mass_per_gram < flowed < (lot.grams + 1) * mass_per_gram
}
