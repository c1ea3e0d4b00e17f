// How the flow of a stage compares with that of a branch that it feeds.
import ./flows { branch_meters, is_balanced }
import ./line { Line }
import ./meter { Meter }
import ./units { Span, Tick, last_tick }

// Once the feed's flow is known, it's never less than the branch's.
pub spec fn runs_for(feed: Meter, branch: Meter) -> Bool {
  every time: Tick {
    if time >= feed.start { feed.rate_at(time) >= branch.rate_at(time) }
  }
}

pub proof fn feed_keeps_up(line: Line, meters: [Frozen<Meter>], branch: Int, feed: Int) {
  require is_balanced(line, meters) and line.is_fed_by(branch, feed)
  claim runs_for(meters[feed], meters[branch])

  spec branches = branch_meters(line, meters, feed)
  prove range_list(0, line.stages.size)[branch] == branch
  prove every time: Tick {
    branches.sum(each => each.rate_at(time)) >= meters[branch].rate_at(time)
  } by {
    prove every each in branches { each.rate_at(time) >= 0 }
  }
}

// While a branch draws, its feed runs, if the feed's flow is known.
pub proof fn feed_runs(line: Line, meters: [Frozen<Meter>], branch: Int, feed: Int, span: Span) {
  require is_balanced(line, meters) and line.is_fed_by(branch, feed)
  require meters[branch].runs_during(span)
  claim meters[feed].never_stops(span)

  feed_keeps_up(line, meters, branch, feed)
}

pub spec fn is_same_flow(feed: Meter, branch: Meter) -> Bool {
  feed.start == branch.start and every time: Int { feed.flowed(time) == branch.flowed(time) }
}

// Returns true if a branch draws all that its feed ever carries, as when it's the only one.
//
// Comparing the starts and the totals is enough. A feed never carries less than its branch, so a
// branch that fell behind at any moment could never catch up, and its total would be smaller.
pub fn has_one_flow(feed: Meter, branch: Meter) -> Bool {
  proved require runs_for(feed, branch)
  claim result == is_same_flow(feed, branch)

  prove if feed.start == branch.start and feed.total() == branch.total() {
    is_same_flow(feed, branch)
  } by {
    prove every time: Int { feed.flowed(time) == branch.flowed(time) } by {
      draws_it_all(feed, branch, time)
    }
  }

  proof meter.flowed_near(feed, feed.runs.size, last_tick)
  proof meter.flowed_near(branch, branch.runs.size, last_tick)
  feed.start == branch.start and feed.total() == branch.total()
}

proof fn draws_it_all(feed: Meter, branch: Meter, time: Int) {
  require runs_for(feed, branch) and feed.start == branch.start and feed.total() == branch.total()
  claim feed.flowed(time) == branch.flowed(time)

  meter.flowed_near(feed, 0, min(time, feed.start))
  meter.flowed_near(branch, 0, min(time, feed.start))
  meter.flowed_near(feed, feed.runs.size, max(time, last_tick))
  meter.flowed_near(branch, branch.runs.size, max(time, last_tick))
  if feed.start <= time <= last_tick {
    lead_never_falls(feed, branch, feed.start, time)
    lead_never_falls(feed, branch, time, last_tick)
  }
}

proof fn lead_never_falls(feed: Meter, branch: Meter, from: Tick, to: Tick) {
  require runs_for(feed, branch) and feed.start <= from <= to
  decreases to - from
  claim feed.flowed(from) - branch.flowed(from) <= feed.flowed(to) - branch.flowed(to)

  if from < to { lead_never_falls(feed, branch, from, to - 1) }
}
