fn intervals_of(ends: [(u8, u8)]) -> List<Interval> {
  ends.filter_map(((low, high)) => Interval.between(low, high))
}

test "intervals that touch or overlap are joined, in any order" {
  expect joined(intervals_of([(8, 9), (3, 5), (1, 3), (6, 7), (2, 4), (7, 7)]))
    == intervals_of([(1, 5), (6, 7), (8, 9)])
  expect joined(intervals_of([(1, 9), (2, 3)])) == intervals_of([(1, 9)])
  expect joined([]).is_empty()
}

test "a number counts once, however many intervals have it" (ends: List<(u8, u8)>) {
  var count = 0
  for number in 0..256 {
    if ends.any(((low, high)) => low <= number < high) { count += 1 }
  }

  expect count_covered(intervals_of(ends), 256) == count
}
