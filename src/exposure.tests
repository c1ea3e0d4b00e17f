import ./samples

fn span(from: Tick, to: Tick) -> Span { Span { from, to } }

fn ramp(from: Tick, to: Tick, start: F64, end: F64) -> Ramp {
  Ramp { span: span(from, to), start, end }
}

// The second passage comes after the first has gone, as when a branch stops for a while.
fn ramps_at(place: Place) -> List<Ramp> {
  passages: List<Passage> = [
    Passage { mass: 20, entered: span(0, 10), left: span(30, 35) },
    Passage { mass: 30, entered: span(50, 80), left: span(60, 90) },
  ]
  at_place(samples.crossing(passages), place).ramps
}

test "an inlet or an outlet sees the material as it passes" {
  expect ramps_at(:inlet) == [ramp(0, 10, 2.0, 2.0), ramp(50, 80, 1.0, 1.0)]
  expect ramps_at(:outlet) == [ramp(30, 35, 4.0, 4.0), ramp(60, 90, 1.0, 1.0)]
}

test "a sensor inside sees the stage fill and empty, and nothing in between" {
  expect ramps_at(:inside) == [
    ramp(0, 10, 0.0, 20.0),
    ramp(10, 30, 20.0, 20.0),
    ramp(30, 35, 20.0, 0.0),
    ramp(50, 60, 0.0, 10.0),
    ramp(60, 80, 10.0, 10.0),
    ramp(80, 90, 10.0, 0.0),
  ]
}

expect ramp(10, 20, 5.0, 25.0).area(12, 16) == 52.0
