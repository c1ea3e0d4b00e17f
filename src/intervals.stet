// Parts of a stream of material, or of a spool, as lists of intervals.

// The whole numbers from `low` up to, but not including, `high`.
pub data Interval { low: i128, high: i128 } where low < high

pub spec fn Interval.has(self, number: Int) -> Bool { @low <= number < @high }

pub spec fn covers(intervals: [Interval], number: Int) -> Bool {
  any interval in intervals { interval.has(number) }
}

// They're in order, and no two touch.
pub spec fn are_joined(intervals: [Interval]) -> Bool {
  every i in 0..intervals.size {
    every j in i + 1..intervals.size { intervals[i].high < intervals[j].low }
  }
}

pub fn Interval.between(low: i128, high: i128) -> Interval? {
  if low < high { Interval { low, high } } else { none }
}

pub fn Interval.cut_to(self, low: i128, high: i128) -> Interval? {
  Interval.between(max(@low, low), min(@high, high))
}

// Puts the intervals in order, and joins those that touch or overlap.
pub fn joined(intervals: [Interval]) -> List<Interval> {
  claim are_joined(result)
  claim every number: i128 { covers(result, number) == covers(intervals, number) }

  sorted = intervals.sorted_by(each => each.low)
  var found = List<Interval>()
  for at, next in sorted {
    invariant every number: i128 { covers(found, number) == covers(sorted[..at], number) }

    add(edit found, next)
  }

  found
}

// Adds an interval that starts no earlier than the last, and joins the two if they touch.
fn add(edit intervals: List<Interval>, next: Interval) {
  proved require are_joined(intervals) and every done in intervals { done.low <= next.low }
  claim are_joined(intervals) and every done in intervals { done.low <= next.low }
  claim every number: i128 {
    covers(intervals, number) == (covers(old intervals, number) or next.has(number))
  }

  if intervals.last() is some(last) and next.low <= last.high {
    intervals[intervals.size - 1] = Interval { low: last.low, high: max(last.high, next.high) }
  } else {
    intervals.push(next)
  }
}

// Returns how many of the numbers from 0 up to `end` are in at least one of the intervals.
pub fn count_covered(intervals: [Interval], end: Int) -> i128 {
  require end >= 0 and every each in intervals { 0 <= each.low and each.high <= end }
  claim result == range_list(0, end).count(number => covers(intervals, number))

  apart = joined(intervals)
  proof keeps_bounds(intervals, apart, 0, end)
  proof lengths_add_up(apart, end)
  apart.sum(each => each.high - each.low)
}

pub proof fn keeps_bounds(intervals: [Interval], same: [Interval], low: Int, high: Int) {
  require every number: i128 { covers(same, number) == covers(intervals, number) }
  require every each in intervals { low <= each.low and each.high <= high }
  claim every each in same { low <= each.low and each.high <= high }

  prove every each in same { low <= each.low and each.high <= high } by {
    prove covers(same, each.low)
    prove covers(same, each.high - 1)
  }
}

proof fn lengths_add_up(intervals: [Interval], end: Int) {
  require are_joined(intervals) and end >= 0
  require every each in intervals { 0 <= each.low and each.high <= end }
  claim intervals.sum(each => each.high - each.low)
    == range_list(0, end).count(number => covers(intervals, number))

  if intervals.last() is some(last) {
    earlier = intervals[..intervals.size - 1]
    lengths_add_up(earlier, end)
    count_in(last, end)
  }
}

proof fn count_in(interval: Interval, end: Int) {
  require interval.low >= 0 and end >= 0
  decreases end
  claim range_list(0, end).count(number => interval.has(number))
    == max(min(interval.high, end) - interval.low, 0)

  if end > 0 { count_in(interval, end - 1) }
}
