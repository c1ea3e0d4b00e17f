import ./samples { seconds }
import ./units { mass_per_gram }

// At this rate, a gram passes in a second.
const usual = 3_600_000

// A stage holds 10 g, and flows at each rate for 100 s. Returns its stays' problems, in grams.
fn marked(rates: [Int], min_stay: Duration? = none, max_stay: Duration? = none) -> List<Text> {
  var flow = Meter.new(0)
  for at, rate in rates { flow.add(seconds(100 * at, 100 * at + 100), rate) }

  stage = Stage { name: "s", feed: none, capacity: 10 * mass_per_gram, min_stay, max_stay }
  marks(stage, flow)
    .filter(mark => mark.problem.is_out)
    .flat_map(
      mark => mark.pieces.map(
        each => "{mark.problem} {grams(each.bits().low)} {grams(each.bits().high)}"
      )
    )
}

fn grams(position: Mass) -> F64 { F64(position) / F64(mass_per_gram) }

test "exactly a limit is within it, to the nearest millisecond" {
  limit = each(10s, 9_999_500us, 10_000_499us)
  expect marked([usual], limit, limit).is_empty()
  expect marked([usual], min_stay: 10_000_500us) == ["short_stay 10 100"]
  expect marked([usual], max_stay: 9_999_499us) == ["long_stay 10 100"]
}

test "a stay of half a millisecond more rounds up" {
  // At 32 g a second, the stay is 312.5 ms.
  expect marked([32 * usual], 313ms, 313ms).is_empty()
  expect marked([32 * usual], max_stay: 312ms) == ["long_stay 10 3200"]
}

test "a stay that changes breaks a limit from where it crosses it" {
  // The stay falls from 10 s to 5 s between 100 g and 110 g, and rises again from 300 g to 310 g.
  rates = [usual, 2 * usual, usual]
  expect marked(rates, min_stay: 6s) == ["short_stay 108.001 301.999"]
  expect marked(rates, max_stay: 9s) == ["long_stay 10 101.999", "long_stay 308.001 400"]
}

test "a stoppage lengthens the stay of just what was inside" {
  expect marked([usual, 0, usual], 10s, 109s) == ["long_stay 100 110"]
  expect marked([usual, 0, usual], 10s, 110s).is_empty()
}

test "a stay that hardly changes is still judged to the gram" {
  // The stay grows by 1.0001 ms over the first 10 g at the new rate, so a tick is 0.01 g.
  expect marked([usual, usual - 360], max_stay: 10s) == ["long_stay 104.9995 199.99"]
}

test "a limit may be as long as can be written" {
  longest = 24h * 365 * 36_000
  expect marked([1, 1_000_000_000_000, usual], max_stay: longest).is_empty()
  expect marked([usual], min_stay: longest) == ["short_stay 10 100"]
}
