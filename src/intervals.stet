// Parts of a stream of material, or of a spool, as lists of intervals.

// The whole numbers from `low` up to, but not including, `high`.
pub data Interval { low: i128, high: i128 } where low < high

pub fn Interval.between(low: i128, high: i128) -> Interval? {
  if low < high { Interval { low, high } } else { none }
}

pub fn Interval.cut_to(self, low: i128, high: i128) -> Interval? {
  Interval.between(max(@low, low), min(@high, high))
}

// Puts the intervals in order, and joins those that touch or overlap.
pub fn joined(intervals: [Interval]) -> List<Interval> {
  var found = List<Interval>()
  for next in intervals.sorted_by(each => each.low) { add(edit found, next) }
  found
}

// Adds an interval that starts no earlier than the last, and joins the two if they touch.
pub fn add(edit intervals: List<Interval>, next: Interval) {
  if intervals.last() is some(last) and next.low <= last.high {
    intervals[intervals.size - 1] = Interval { low: last.low, high: max(last.high, next.high) }
  } else {
    intervals.push(next)
  }
}

// Returns how many numbers are in at least one of the intervals.
pub fn count_covered(intervals: [Interval]) -> i128 {
  joined(intervals).sum(each => each.high - each.low)
}

// Returns what's inside `wanted`, of intervals that have been joined.
pub fn within(intervals: [Interval], wanted: Interval) -> List<Interval> {
  first = intervals.partition_point(each => each.high <= wanted.low)
  end = intervals.partition_point(each => each.low < wanted.high)
  intervals[first..end].map(each => Interval {
    low: max(each.low, wanted.low),
    high: min(each.high, wanted.high),
  })
}
