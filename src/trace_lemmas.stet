// Steps in the proof of `cross`.
part of trace

// Nothing of a portion is before its first position, and all of it is before its last.
proof fn mass_before_ends(portion: Portion, flow: Meter, position: Int) {
  require position > 0 and flow.never_stops(portion.span)
  claim if position <= flow.flowed(portion.span.from) {
    portion.mass_before(flow, position) == 0
      and position < flow.flowed(portion.span.to)
      and flow.flowed(portion.span.from) < flow.flowed(portion.span.to)
  }

  claim if position >= flow.flowed(portion.span.to) {
    portion.mass_before(flow, position) == portion.mass
  }

  spec span = portion.span
  meter.flowed_never_falls(flow, span.from, span.from + 1)
  meter.flowed_never_falls(flow, span.from + 1, span.to)
  if position <= flow.flowed(span.from) { count_ticks(flow, position, span, span.from) }
  if position >= flow.flowed(span.to) { count_ticks(flow, position, span, span.to) }
}

// What's before a position is what had gone by the tick in which it passes.
proof fn mass_before_in_run(portion: Portion, flow: Meter, run: Run, position: Mass) {
  require position > 0 and flow.never_stops(portion.span)
  require flow.runs.has(run) and run.low <= position <= run.high
  claim if flow.flowed(portion.span.from) <= position < flow.flowed(portion.span.to) {
    portion.mass_before(flow, position) == portion.gone(run.time_at(position))
  }

  spec time = run.time_at(position)
  meter.passes_at(flow, run, position)
  in_order(flow, time, portion.span.to)
  in_order(flow, portion.span.from, time + 1)
  if flow.flowed(portion.span.from) <= position < flow.flowed(portion.span.to) {
    spec tick = max(time, portion.span.from)
    meter.flowed_never_falls(flow, time, tick)
    prove flow.start <= tick < portion.span.to
    count_ticks(flow, position, portion.span, tick)
  }
}

proof fn mass_before_never_falls(portion: Portion, flow: Meter, low: Int, high: Int) {
  require low <= high
  claim portion.mass_before(flow, low) <= portion.mass_before(flow, high)
}

// The positions from `low` up to `high` left in `left`, so their share of the portion is that
// time's.
proof fn share_of_time(
  portion: Portion,
  flow: Meter,
  offset: Int,
  low: Int,
  high: Int,
  left: Span,
) {
  require flow.carries(left, low - offset, high - offset)
  claim portion.has_share(
    flow,
    offset,
    left,
    portion.mass_before(flow, high) - portion.mass_before(flow, low),
  )

  mass_before_never_falls(portion, flow, flow.flowed(left.from - 1) + offset, low)
  mass_before_never_falls(portion, flow, low, flow.flowed(left.from + 1) - 1 + offset)
  mass_before_never_falls(portion, flow, flow.flowed(left.to - 1) + offset, high)
  mass_before_never_falls(portion, flow, high, flow.flowed(left.to + 1) + offset)
}

proof fn count_ticks(flow: Meter, position: Int, span: Span, time: Int) {
  require span.from <= time <= span.to
  require time == span.from or flow.flowed(time) <= position
  require time == span.to or position < flow.flowed(time + 1)
  decreases span.to - span.from
  claim ticks_before(flow, position, span) == time - span.from

  if span.to - 1 > span.from {
    count_ticks(flow, position, Span { ..span, to: span.to - 1 }, min(time, span.to - 1))
  }

  meter.flowed_never_falls(flow, min(time + 1, span.to), span.to)
}
