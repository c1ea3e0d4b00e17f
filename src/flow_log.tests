import ./samples { clock, forked_flows, read_flows, tick }

fn grams_by(flows: Flows, second: Int) -> List<Int> {
  flows.meters.map(each => Int(each.position_at(tick(second)) / units.mass_per_gram))
}

test "a stage carries what its branches draw, whatever the order of the rows" {
  flows = forked_flows([(30, "b", 0), (10, "a", 0), (0, "a", 1), (0, "b", 2), (20, "a", 5)])
  expect flows.end == tick(30)
  expect grams_by(flows, 10) == [30, 10, 20]
  expect grams_by(flows, 20) == [50, 10, 40]
  expect grams_by(flows, each(30, 99)) == [120, 60, 60]
}

test "a stage's flow is unknown until each branch has a row" {
  flows = forked_flows([(0, "a", 1), (10, "b", 2), (20, "a", 1)])
  expect flows.meters.map(each => each.start) == [tick(10), tick(0), tick(10)]
  expect grams_by(flows, 20) == [30, 20, 20]
}

test "a repeated row counts once, and rows that disagree are refused" {
  expect grams_by(forked_flows([(0, "a", 1), (0, "a", 1), (5, "b", 0)]), 5) == [0, 5, 0]
  expect forked_flows([(0, "a", 1), (0, "a", 2), (5, "b", 0)]) fails Mistake {
    message: "a has two different values at 1970-01-01T00:00:00Z",
    ..,
  }
}

test "every outlet needs a rate, and nothing else may have one" {
  expect forked_flows([(0, "a", 1)]) fails Mistake {
    message: "outlet b has no rows. If it was idle, give it one with a rate of 0",
    ..,
  }

  expect forked_flows([(0, each("dryer", "c"), 1)]) fails Mistake { line_number: 2, .. }
  expect forked_flows([(0, "a", each(-1, 300_000))]) fails Mistake { line_number: 2, .. }
}

test "a rate is rounded to a milligram an hour, and no further" {
  (text, milligrams) = each(
    ("12.345678", 12_345_678),
    ("0.000001", 1),
    ("0.0000004", 0),
    ("0.0000016", 2),
    ("999999.999999", 999_999_999_999),
    ("1e6", 1_000_000_000_000),
  )
  expect forked_read(text).meters[1].position_at(1) == milligrams
}

test "a rate just outside the range is refused" {
  expect forked_read(each("1000000.000001", "-0.000001", "NaN", "inf", "")) fails Mistake {
    line_number: 2,
    ..,
  }
}

// Reads a log in which outlet a runs at this rate for a second.
fn forked_read(rate: Str) -> Flows {
  read_flows(
    samples.forked_line(),
    "time,outlet,kg_per_hour\n{clock(0)},a,{rate}\n{clock(1)},b,0\n",
  )
}

type Second = Int where 0 <= it <= 30
type Outlet = a | b

// The rows come in any order. Outlet a stands still, and b never changes its rate.
test "a log is refused just for its first silence that's longer than allowed" (
  first_a: Second,
  first_b: Second,
  others: List<(Second, Outlet)>,
) {
  limit = each(1, 4, 10)
  logged = [(first_a, Outlet.a), (first_b, Outlet.b)] + others
  layout = line.parse(samples.with_max_flow_gap(samples.forked_json, "{limit}s"))
  log = samples.flows_csv(logged.map(((second, outlet)) => (second, outlet.name, Int(outlet))))

  // This counts the seconds on a clock, where the program sorts the rows.
  var last_heard: Int? = none
  for second in 0..=30 {
    if not logged.any(row => row.0 == second) { continue }
    if last_heard is some(heard) and second - heard > limit {
      expect read_flows(layout, log) fails Mistake(mistake)
        and mistake.message.contains("between {clock(heard)} and {clock(second)},")
      return
    }

    last_heard = second
  }

  expect read_flows(layout, log).end == last_heard.map(second => tick(second))
}
