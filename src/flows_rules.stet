// The terms that the claims about flows use.
part of flows

// Each stage has a meter, and supplies the stages that it feeds.
pub spec fn is_balanced(line: Line, meters: [Frozen<Meter>]) -> Bool {
  meters.size == line.stages.size and every stage in 0..meters.size {
    supplies(meters[stage], branch_meters(line, meters, stage))
  }
}

pub spec fn branch_meters(line: Line, meters: [Frozen<Meter>], stage: Int) -> [Frozen<Meter>] {
  line.fed_by(stage).filter_map(branch => meters.get(branch))
}

// From when the last of the branches' logs begins, the feed carries just what they draw.
spec fn supplies(feed: Meter, branches: [Frozen<Meter>]) -> Bool {
  if branches.size == 0 { return true }
  (every branch in branches { branch.start <= feed.start })
    and (any branch in branches { branch.start == feed.start })
    and every time: Int {
      if time >= feed.start {
        feed.rate_at(time) == branches.sum(branch => branch.rate_at(time))
      }
    }
}

// Each row's rate holds until the next row, and the last one's until `end`.
spec fn follows_log(outlet: Meter, log: [Entry<Rate>], end: Int) -> Bool {
  log.size > 0 and outlet.start == log[0].time and every i, row in log {
    every time in row.time..(if i + 1 < log.size { log[i + 1].time } else { end }) {
      outlet.rate_at(time) == row.value
    }
  }
}

// The rate at `time`, after all the changes until then.
spec fn level(changes: [Entry<Int>], time: Int) -> Int {
  changes.sum(change => if change.time <= time { change.value } else { 0 })
}

proof fn level_between(changes: [Entry<Int>], done: Int, time: Int) {
  require 0 <= done <= changes.size
  require every i, change in changes { (i < done) == (change.time <= time) }
  claim level(changes, time) == changes[..done].sum(change => change.value)
}
