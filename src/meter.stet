// How much has flowed through a stage by each moment.
//
// A meter gives each bit of material a *position* in the stage's stream, which is the mass that
// went by before it.
import ./units { Mass, Rate, Span, Tick, last_tick }

// A time of steady flow, which carries the positions from `low` up to `high`.
pub data Run { span: Span, rate: Rate, low: Mass, high: Mass }

// The flow is unknown before `start`. From then on, any time that's in no run is a stoppage.
pub type Meter { pub readonly start: Tick, pub readonly runs: List<Run> }
  claim every run in @runs { run.is_steady() and run.span.from >= @start }
  claim every i in 0..@runs.size {
    @runs[i].low == if i == 0 { 0 } else { @runs[i - 1].high }
  }
  claim every i in 0..@runs.size {
    every j in i + 1..@runs.size {
      @runs[i].span.to <= @runs[j].span.from and @runs[i].high <= @runs[j].low
    }
  }

pub spec fn Run.is_steady(self) -> Bool {
  @rate > 0 and 0 <= @low < @high and @high == @low + @rate * (@span.to - @span.from)
}

// What this run has carried before `time`: its rate, times how long it has been running.
pub spec fn Run.carried_by(self, time: Int) -> Int {
  @rate * (min(max(time, @span.from), @span.to) - @span.from)
}

pub spec fn Meter.flowed(self, time: Int) -> Int { @runs.sum(run => run.carried_by(time)) }

// What flows in the tick that starts at `time`.
pub spec fn Meter.rate_at(self, time: Int) -> Int { @flowed(time + 1) - @flowed(time) }

// The bit at this position passes in the tick that starts at `time`.
pub spec fn Meter.passes(self, position: Int, time: Int) -> Bool {
  @flowed(time) <= position < @flowed(time + 1)
}

pub fn Meter.new(start: Tick) -> Meter { Meter { start, runs: [] } }

// Records a steady flow, later than all that's recorded so far.
pub fn Meter.add(edit self, span: Span, rate: Rate) {
  require span.from >= @start
  require @runs.is_empty() or @runs[@runs.size - 1].span.to <= span.from
  claim @start == old @start
  claim every time: Int {
    @flowed(time)
      == (old self).flowed(time) + rate * (min(max(time, span.from), span.to) - span.from)
  }

  claim every time: Int {
    @rate_at(time) == (old self).rate_at(time) + if span.from <= time < span.to { rate } else { 0 }
  }

  if rate == 0 { return }
  low = @total()
  @runs.push(Run { span, rate, low, high: low + i128(rate) * span.length() })
}

pub fn Meter.total(self) -> Mass {
  if @runs.last() is some(run) { run.high } else { 0 }
}

// Returns the position that passes at `time`, which is in this run or at its end.
pub fn Run.position_at(self, time: Tick) -> Mass { @low + i128(@rate) * (time - @span.from) }

// Where the last search of a meter ended. The next is usually in the same run or the one after, and
// then it needs no search. A bookmark never changes what's found.
pub data Bookmark { at: Size = 0 }

// Returns all that has flowed before a tick, and what flows in it.
pub fn Meter.flow_at(self, tick: Tick, edit near: Bookmark) -> (Mass, Rate) {
  claim result.0 == @flowed(tick) and result.1 == @rate_at(tick)

  if @runs.get(near.at) is some(run) and run.span.to <= tick { near.at += 1 }
  if not (@runs.get(near.at) is some(run) and run.span.from <= tick < run.span.to) {
    near.at = @runs.partition_point(each => each.span.to <= tick)
  }

  proof flowed_near(self, near.at, tick)
  proof flowed_near(self, near.at, tick + 1)
  run = @runs.get(near.at) else return (@total(), 0)
  if tick < run.span.from { (run.low, 0) } else { (run.position_at(tick), run.rate) }
}

// The first half of `flow_at`, for a caller that has no bookmark to keep.
pub fn Meter.position_at(self, time: Tick) -> Mass {
  claim result == @flowed(time)

  var near = Bookmark {}
  @flow_at(time, edit near).0
}

// Returns the run in which this position passes.
pub inline fn Meter.run_carrying(self, position: Mass, edit near: Bookmark) -> Run {
  require 0 <= position < @total()
  claim @runs.has(result) and result.low <= position < result.high

  if @runs.get(near.at) is some(run) and run.high <= position { near.at += 1 }
  if not (@runs.get(near.at) is some(run) and run.low <= position < run.high) {
    near.at = @runs.partition_point(each => each.high <= position)
  }

  @runs[near.at]
}

// Returns the tick in which a position passes, or the run's end for its `high`.
pub fn Run.time_at(self, position: Mass) -> Tick { @span.from + Int((position - @low) / @rate) }

// Returns the ticks in which one run carries the positions from `low` up to `high`. It rounds
// inward, since even a sliver of a neighbor's material could have sat through a stoppage that these
// didn't. What passes in less than a whole tick gets the tick in which it starts.
pub fn Meter.span_of(self, run: Run, low: Mass, high: Mass) -> Span {
  proved require @runs.has(run) and run.low <= low < high <= run.high
  claim @carries(result, low, high) and @is_inside(result, low, high)

  // What passes in whole ticks isn't rounded.
  claim every from: Int {
    every to: Int {
      if low == run.low + run.carried_by(from) and high == run.low + run.carried_by(to) {
        result.from == max(from, run.span.from) and result.to == min(to, run.span.to)
      }
    }
  }

  from = run.time_at(low + run.rate - 1)
  to = run.time_at(high)
  span = if from < to {
    Span { from, to }
  } else {
    Span { from: run.time_at(low), to: run.time_at(low) + 1 }
  }

  proof flowed_in_run(self, run, span.from)
  proof flowed_in_run(self, run, span.from + 1)
  proof flowed_in_run(self, run, span.to - 1)
  proof flowed_in_run(self, run, span.to)
  proof flowed_in_run(self, run, span.from - 1)
  proof flowed_in_run(self, run, span.to + 1)
  prove every time in span.from..span.to { @rate_at(time) > 0 } by {
    flowed_in_run(self, run, time)
    flowed_in_run(self, run, time + 1)
  }

  span
}

// The positions from `low` up to `high` pass during `span`, to within a tick at each end.
pub spec fn Meter.carries(self, span: Span, low: Int, high: Int) -> Bool {
  @flowed(span.from - 1) <= low < @flowed(span.from + 1)
    and @flowed(span.to - 1) < high <= @flowed(span.to + 1)
}

// Every tick of `span` carries some of these positions. Unless there's just one tick, they carry
// no others.
pub spec fn Meter.is_inside(self, span: Span, low: Int, high: Int) -> Bool {
  @runs_during(span)
    and low < @flowed(span.from + 1)
    and @flowed(span.to - 1) < high
    and (span.to == span.from + 1 or low <= @flowed(span.from) and @flowed(span.to) <= high)
}

pub spec fn Meter.runs_during(self, span: Span) -> Bool {
  every time in span.from..span.to { @rate_at(time) > 0 }
}

// The same, apart from any time before the flow is known.
pub spec fn Meter.never_stops(self, span: Span) -> Bool {
  every time in max(span.from, @start)..span.to { @rate_at(time) > 0 }
}

pub proof fn flowed_in_run(meter: Meter, run: Run, time: Int) {
  require meter.runs.has(run)
  claim if time <= run.span.to { meter.flowed(time) <= run.low + run.carried_by(time) }
  claim if time >= run.span.from { meter.flowed(time) >= run.low + run.carried_by(time) }

  nearest = min(max(time, run.span.from), run.span.to)
  if meter.runs.find(run) is some(at) { flowed_near(meter, at, nearest) }
  flowed_never_falls(meter, min(time, nearest), max(time, nearest))
}

// At a time after the first `done` runs and before the end of the next, only that one needs adding.
pub proof fn flowed_near(meter: Meter, done: Int, time: Int) {
  require 0 <= done <= meter.runs.size
  require done == 0 or meter.runs[done - 1].span.to <= time
  require done == meter.runs.size or time <= meter.runs[done].span.to
  claim meter.flowed(time)
    == (if done == 0 { 0 } else { meter.runs[done - 1].high })
      + (if done == meter.runs.size { 0 } else { meter.runs[done].carried_by(time) })

  flowed_in_first(meter, done, time, meter.runs.size)
}

proof fn flowed_in_first(meter: Meter, done: Int, time: Int, count: Int) {
  require 0 <= done <= meter.runs.size, 0 <= count <= meter.runs.size
  require done == 0 or meter.runs[done - 1].span.to <= time
  require done == meter.runs.size or time <= meter.runs[done].span.to
  claim meter.runs[..count].sum(run => run.carried_by(time))
    == (if min(done, count) == 0 { 0 } else { meter.runs[min(done, count) - 1].high })
      + (if count <= done { 0 } else { meter.runs[done].carried_by(time) })

  if count > 0 { flowed_in_first(meter, done, time, count - 1) }
}

// Material never flows backward.
pub proof fn flowed_never_falls(meter: Meter, earlier: Int, later: Int) {
  require earlier <= later
  claim 0 <= meter.flowed(earlier) <= meter.flowed(later)
}

pub proof fn flowed_is_bounded(meter: Meter, time: Int) {
  claim meter.flowed(time) <= meter.total()

  later = max(time, meter.runs.last()?.span.to else time)
  flowed_near(meter, meter.runs.size, later)
  flowed_never_falls(meter, time, later)
}

pub proof fn rate_is_of_runs(meter: Meter, time: Int) {
  claim meter.rate_at(time) == meter.runs.sum(run => run.rate_at(time))
  claim meter.rate_at(time) >= 0
}

pub spec fn Run.rate_at(self, time: Int) -> Int {
  if @span.from <= time < @span.to { @rate } else { 0 }
}

pub proof fn passes_at(meter: Meter, run: Run, position: Mass) {
  require meter.runs.has(run) and run.low <= position <= run.high
  claim meter.flowed(run.time_at(position)) <= position
  claim if position < run.high { position < meter.flowed(run.time_at(position) + 1) }
  claim if position == run.high { position == meter.flowed(run.time_at(position)) }

  flowed_in_run(meter, run, run.time_at(position))
}

// What has a lower position passes earlier.
pub proof fn in_order(meter: Meter, first: Int, second: Int) {
  claim if meter.flowed(first) < meter.flowed(second) { first < second }
}

// The tick in which a position passes.
pub spec fn Meter.tick_of(self, position: Mass) -> Tick {
  opaque

  require 0 <= position < @total()
  claim @passes(position, result) and @start <= result < last_tick

  proof some_run_carries(self, position, @runs.size)

  run = @runs.first_where(each => each.low <= position < each.high) else never
  time = run.span.from + Int(position - run.low) / run.rate
  prove run.span.has(time)
  proof flowed_in_run(self, run, time)
  proof flowed_in_run(self, run, time + 1)
  time
}

proof fn some_run_carries(meter: Meter, position: Int, count: Int) {
  require 0 < count <= meter.runs.size and 0 <= position < meter.runs[count - 1].high
  claim any run in meter.runs { run.low <= position < run.high }

  if position < meter.runs[count - 1].low { some_run_carries(meter, position, count - 1) }
}
