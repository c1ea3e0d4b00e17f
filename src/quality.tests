import ./pieces { Piece }

// The spool starts part way through a gram of its outlet's stream.
const start = 12_345_678_901_234

// Each length is in tenths of a gram from the spool's start.
fn mark(name: Str, problem: Problem, lengths: [(Int, Int)]) -> Mark {
  tenth: Mass = mass_per_gram / 10
  positions =
    lengths.map(((low, high)) => Interval { low: start + tenth * low, high: start + tenth * high })
  Mark { name, problem, pieces: positions.map(each => Piece.of(each)) }
}

fn listed(marks: [Mark]) -> List<Text> {
  judge(marks, start, 10, true).findings
    .map(each => "{each.name} {each.problem} {each.from_gram} {each.to_gram}")
}

fn Quality.figures(self) -> Text { "{@verdict} {@good_grams} {@out_grams} {@unknown_grams}" }

test "a finding is rounded outward, and stays within the record's grams" {
  expect listed([mark("s", :low, [(10, 20), (42, 43), (69, 71)])])
    == ["s low 1 2", "s low 4 5", "s low 6 8"]
  expect listed([mark("s", :low, [(each(95, 100, 102), 105)])]) == ["s low 9 10"]
}

test "findings are joined after rounding, if they have the same name and problem" {
  expect listed([mark("s", :low, [(10, 11), (29, 30), (40, 50)]), mark("s", :high, [(11, 12)])])
    == ["s high 1 2", "s low 1 3", "s low 4 5"]
}

test "findings are in order of first gram, name and problem, by code point" {
  names: [Str; 5] = ["😀", "～", "é", "a", "Z"]
  expect listed(names.map(name => mark(name, :low, [(0, 1)])) + [mark("A", :low, [(10, 11)])])
    == names.reversed().map(name => "{name} low 0 1") + ["A low 1 2"]
  expect judge(Problem.all.map(problem => mark("s", problem, [(0, 1)])), start, 10, true).findings
      .map(each => each.problem)
    == [:high, :long_stay, :low, :short_stay, :unknown, :unknown_stay]
}

test "a gram that's both out and unknown is just out" {
  out: Problem = each(:low, :high, :short_stay, :long_stay)
  marks = [
    mark("s", out, [(10, 40)]),
    mark("t", :high, [(20, 30)]),
    mark("s", :unknown, [(30, 60)]),
  ]
  expect judge(marks, start, 10, each(true, false)).figures() == "fail 5 3 2"
}

test "a spool passes only if it's whole, has some weight, and is all good" {
  expect judge([mark("s", :low, [])], start, 10, true).figures() == "pass 10 0 0"
  expect judge([], start, 10, false).figures() == "unknown 10 0 0"
  expect judge([mark("s", each(:unknown, :unknown_stay), [(0, 1)])], start, 10, true).figures()
    == "unknown 9 0 1"

  weightless = judge([mark("s", :low, [(0, 5)])], start, 0, true)
  expect weightless.figures() == "unknown 0 0 0" and weightless.findings.is_empty()
}
