fn pieces_of(ends: [(u8, u8)]) -> List<Piece> {
  ends.map(((low, high)) => Piece.of(Interval { low, high }))
}

test "only the part that's wanted is kept" {
  all_three = pieces_of([(1, 3), (5, 8), (9, 12)])
  expect within(all_three, Interval { low: 2, high: 10 }) == pieces_of([(2, 3), (5, 8), (9, 10)])
  expect within(all_three, Interval { low: 3, high: 9 }) == pieces_of([(5, 8)])
  expect within(all_three, Interval { low: 3, high: 5 }).is_empty()
}

test "a point that's scaled any number of times, and back again, is just where it was" {
  rates = List.filled_by(each(2, 4, 40), at => 999_999_999_989 - 1_000_003 * at)
  var point = Point { bit: 1234 }
  for at in 1..rates.size { point = point.scaled(rates[at], rates[at - 1]) }
  expect point.bit == 1233 and point.into is not none
  expect point.scaled(rates[0], rates[rates.size - 1]) == Point { bit: 1234 }
}

test "a part of a bit counts in that bit, and in no other" {
  sliver = Piece { low: Point { bit: 36 }.scaled(1, 7), high: Point { bit: 37 }.scaled(1, 7) }
  expect sliver.bits() == Interval { low: 5, high: 6 }
  expect sliver.cut_to(Interval { low: 5, high: 6 }) == sliver
  expect sliver.cut_to(each(Interval { low: 0, high: 5 }, Interval { low: 6, high: 9 })) is none
}
