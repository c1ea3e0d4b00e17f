// How the flow of a stage compares with that of a branch that it feeds.
import ./flows { branch_meters, is_balanced }
import ./line { Line }
import ./meter { Meter }
import ./units { Span, Tick, last_tick }

// Once the feed's flow is known, it's never less than the branch's.
pub spec fn runs_for(feed: Meter, branch: Meter) -> Bool {
  every time: Tick {
    if time >= feed.start { feed.rate_at(time) >= branch.rate_at(time) }
  }
}

pub proof fn feed_keeps_up(line: Line, meters: [Frozen<Meter>], branch: Int, feed: Int) {
  require is_balanced(line, meters) and line.is_fed_by(branch, feed)
  claim runs_for(meters[feed], meters[branch])

  spec branches = branch_meters(line, meters, feed)
  prove range_list(0, line.stages.size)[branch] == branch
  prove every time: Tick {
    branches.sum(each => each.rate_at(time)) >= meters[branch].rate_at(time)
  } by {
    prove every each in branches { each.rate_at(time) >= 0 }
  }
}

// While a branch draws, its feed runs, if the feed's flow is known.
pub proof fn feed_runs(line: Line, meters: [Frozen<Meter>], branch: Int, feed: Int, span: Span) {
  require is_balanced(line, meters) and line.is_fed_by(branch, feed)
  require meters[branch].runs_during(span)
  claim meters[feed].never_stops(span)

  feed_keeps_up(line, meters, branch, feed)
}

pub spec fn is_same_flow(feed: Meter, branch: Meter) -> Bool {
  feed.start == branch.start and every time: Int { feed.flowed(time) == branch.flowed(time) }
}

// Returns true if a branch draws all that its feed ever carries, as when it's the only one.
//
// Comparing the starts and the totals is enough. A feed never carries less than its branch, so a
// branch that fell behind at any moment could never catch up, and its total would be smaller.
pub fn has_one_flow(feed: Meter, branch: Meter) -> Bool {
  proved require runs_for(feed, branch)
  claim result == is_same_flow(feed, branch)

  prove if feed.start == branch.start and feed.total() == branch.total() {
    is_same_flow(feed, branch)
  } by {
    prove every time: Int { feed.flowed(time) == branch.flowed(time) } by {
      draws_it_all(feed, branch, time)
    }
  }

  proof meter.flowed_near(feed, feed.runs.size, last_tick)
  proof meter.flowed_near(branch, branch.runs.size, last_tick)
  feed.start == branch.start and feed.total() == branch.total()
}

proof fn draws_it_all(feed: Meter, branch: Meter, time: Int) {
  require runs_for(feed, branch) and feed.start == branch.start and feed.total() == branch.total()
  claim feed.flowed(time) == branch.flowed(time)

  meter.flowed_near(feed, 0, min(time, feed.start))
  meter.flowed_near(branch, 0, min(time, feed.start))
  meter.flowed_near(feed, feed.runs.size, max(time, last_tick))
  meter.flowed_near(branch, branch.runs.size, max(time, last_tick))
  if feed.start <= time <= last_tick {
    lead_never_falls(feed, branch, feed.start, time)
    lead_never_falls(feed, branch, time, last_tick)
  }
}

proof fn lead_never_falls(feed: Meter, branch: Meter, from: Tick, to: Tick) {
  require runs_for(feed, branch) and feed.start <= from <= to
  decreases to - from
  claim feed.flowed(from) - branch.flowed(from) <= feed.flowed(to) - branch.flowed(to)

  if from < to { lead_never_falls(feed, branch, from, to - 1) }
}

// If one branch draws all that the feed carries, any other only runs before the feed's flow is
// known.
pub proof fn other_branch_is_idle(
  line: Line,
  meters: [Frozen<Meter>],
  feed: Int,
  busy: Int,
  idle: Int,
  span: Span,
) {
  require is_balanced(line, meters) and line.is_fed_by(busy, feed) and line.is_fed_by(idle, feed)
  require busy != idle and is_same_flow(meters[feed], meters[busy])
  require meters[idle].runs_during(span)
  claim meters[feed].flowed(span.to) == 0

  spec last = span.to - 1
  both_are_drawn(line, meters, feed, busy, idle, last, meters.size)
  prove meters[idle].rate_at(last) > 0
  prove last < meters[feed].start
  meter.flowed_near(meters[feed], 0, span.to)
}

// Two branches can only both draw all that the feed carries if that's nothing.
pub proof fn two_busy_branches(
  line: Line,
  meters: [Frozen<Meter>],
  feed: Int,
  one: Int,
  other: Int,
  time: Int,
) {
  require is_balanced(line, meters) and line.is_fed_by(one, feed) and line.is_fed_by(other, feed)
  require one != other
  require is_same_flow(meters[feed], meters[one]) and is_same_flow(meters[feed], meters[other])
  decreases max(time - meters[feed].start, 0)
  claim meters[feed].flowed(time) == 0

  if time <= meters[feed].start {
    meter.flowed_near(meters[feed], 0, time)
  } else {
    two_busy_branches(line, meters, feed, one, other, time - 1)
    both_are_drawn(line, meters, feed, one, other, time - 1, meters.size)
    meter.rate_is_of_runs(meters[feed], time - 1)
  }
}

// The branches among the first `count` stages draw at least as much as any two of them.
proof fn both_are_drawn(
  line: Line,
  meters: [Frozen<Meter>],
  feed: Int,
  one: Int,
  other: Int,
  time: Int,
  count: Int,
) {
  require meters.size == line.stages.size and 0 <= count <= meters.size
  require line.is_fed_by(one, feed) and line.is_fed_by(other, feed) and one != other
  decreases count
  claim range_list(0, count)
      .filter(each => line.is_fed_by(each, feed))
      .filter_map(branch => meters.get(branch))
      .sum(branch => branch.rate_at(time))
    >= (if one < count { meters[one].rate_at(time) } else { 0 })
      + (if other < count { meters[other].rate_at(time) } else { 0 })

  if count > 0 {
    both_are_drawn(line, meters, feed, one, other, time, count - 1)
    meter.rate_is_of_runs(meters[count - 1], time)
  }
}
