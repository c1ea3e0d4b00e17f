fn steady(rate: Int) -> Meter {
  var result = Meter.new(0)
  result.add(Span { from: 0, to: 100 }, rate)
  result
}

fn wound(id: Str, from: Tick, to: Tick) -> Winding {
  Winding { spool: Spool { id, is_whole: true }, span: Span { from, to } }
}

fn summary(lots: [Lot]) -> Text {
  lots.map(lot => "{lot.spool?.id else "waste"} {lot.grams}").join(", ")
}

test "what leaves between spools is waste" {
  windings = [wound("A", 10, 30), wound("B", 30, 60), wound("C", 65, 96)]
  expect summary(divide(steady(mass_per_gram), 100, windings))
    == "waste 10, A 20, B 30, waste 5, C 31, waste 4"
}

test "an outlet with no spools is a drain" {
  expect summary(divide(steady(mass_per_gram), 100, [])) == "waste 100"
  expect divide(Meter.new(5), 5, []) == []
}

test "parts of a gram aren't lost" {
  windings = [wound("A", 0, 35), wound("B", 35, 70), wound("C", 70, 100)]
  expect summary(divide(steady(mass_per_gram / 10), 100, windings)) == "A 3, B 4, C 3"
}
