import ./samples { forked_flows, forked_json }
import ./units { mass_per_gram }

// Returns the problems in the first 500 g that leave outlet a, with their positions in grams. The
// dryer has one sensor, which may read up to 9.
fn problems(place: Place, changes: [(Int, Str, Int)], logged: [(Int, Str)]) -> List<Text> {
  layout = line.parse(
    forked_json.replace(
      `"inside", "max_gap": "10s"`,
      "\"{place}\", \"max_gap\": \"1h\", \"high\": 9",
    )
  )
  log = samples.readings_csv(logged.map(((second, value)) => (second, "heat", value)))
  flows = forked_flows(changes)
  marked = MarkedLine(layout, flows, samples.read_readings(layout, [log]))
  marked.leaving(layout, flows, 1, Interval { low: 0, high: 500 * mass_per_gram }).flat_map(
    mark => intervals.joined(mark.pieces.map(piece => piece.bits())).map(
      each => "{mark.problem} {F64(each.low) / F64(mass_per_gram)} {F64(each.high) / F64(mass_per_gram)}"
    )
  )
}

const spike: [(Int, Str); 4] = [(0, "5"), (100, "10"), (120, "5"), (999, "5")]

test "a branch takes its share of what had a problem upstream" {
  changes = [(0, "a", 1), (0, "b", 3), (999, "b", 3)]
  expect problems(:inlet, changes, spike) == ["high 135 155", "unknown 0 35"]
  expect problems(:inside, changes, spike) == ["high 110 155", "unknown 0 35"]
  expect problems(:outlet, changes, spike) == ["high 110 130", "unknown 0 10"]
}

test "a branch that's stopped takes none of it" {
  changes = [(0, "a", 1), (0, "b", 1), (100, "a", 0), (250, "a", 1), (999, "b", 1)]
  expect problems(each(Place.all), changes, spike).all(each => each.starts_with("unknown 0 "))
}

test "until the other branch's flow is known, only the feed's outlet is judged" {
  changes = [(0, "a", 1), (200, "b", 0), (999, "b", 0)]
  expect problems(:outlet, changes, spike) == ["high 110 130", "unknown 0 10"]
  expect problems(each(:inlet, :inside), changes, spike) == ["unknown 0 310"]
}

test "nothing is traced through a feed that never fills" {
  expect problems(:inside, [(0, "a", 1), (0, "b", 0), (50, "b", 0)], spike) == ["unknown 0 60"]
}

test "a time that isn't a whole tick doesn't move a position" {
  // The dryer takes 100/7 s or 100/14 s to cross.
  expect problems(
    :inlet,
    [(0, "a", 7), (0, "b", 0), (999, "b", 0)],
    [(0, "10"), (9, "5"), (999, "5")],
  ) == ["high 110 173", "unknown 0 110"]
  expect problems(
    :inlet,
    [(0, "a", 7), (0, "b", 7), (999, "b", 7)],
    [(0, "10"), (9, "5"), (999, "5")],
  ) == ["high 60 123", "unknown 0 60"]
}

test "what's untraced stays one interval, however many stages it crosses" {
  var stages = samples.chain(List.filled(20, 0.001))
  stages[0] = samples.stage("s0", kg: 0.001, max_stay: 1h)
  layout = line.parse(samples.line_json(stages))
  flow = samples.read_flows(layout, samples.flows_csv([(0, "s19", 1), (99, "s19", 1)]))
  found = MarkedLine(layout, flow, samples.read_readings(layout, []))
    .leaving(layout, flow, 19, Interval { low: 0, high: 99 * mass_per_gram })
  expect found.flat_map(mark => mark.pieces)
    == [Piece.of(Interval { low: 0, high: 20 * mass_per_gram })]
}

test "a spike goes to the branches that are drawing as it comes to them" {
  // It enters the dryer at 100, and leaves it at 150.
  logged = [(100, "10")]
  starts = [(0, "a", 0), (0, "b", 2), (150, "a", 7), (999, "b", 2)]
  stops = [(0, "a", 1), (0, "b", 1), (150, "a", 0), (151, "a", 1), (999, "b", 1)]
  expect problems(:inlet, starts, logged)[0].starts_with("high 10 10.0000")
  expect problems(:inlet, stops, logged) == ["unknown 0 500"]
}
