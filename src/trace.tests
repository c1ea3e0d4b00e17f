import random
import ./samples { forked_flows, forked_line, seconds, stage, tick }
import ./units { mass_per_gram }

// Traces what outlet a wound between two times.
fn trace_a(changes: [(Int, Str, Int)], from: Int, to: Int) -> List<Crossing> {
  trace(forked_line(), forked_flows(changes), 1, seconds(from, to))
}

fn passage(grams: Int, entered: (Int, Int), left: (Int, Int)) -> Passage {
  Passage {
    mass: grams * mass_per_gram,
    entered: seconds(entered.0, entered.1),
    left: seconds(left.0, left.1),
  }
}

test "a shared stage is crossed at the speed of all its branches" {
  crossings = trace_a([(0, "a", 1), (0, "b", 3), (300, "b", 3)], 200, 230)
  expect crossings.map(crossing => crossing.stage) == [1, 0]
  expect crossings[0].passages == [passage(30, (190, 220), (200, 230))]
  expect crossings[1].passages == [passage(30, (165, 195), (190, 220))]
}

test "a stoppage lengthens the stay in just the stage that holds the material" {
  crossings =
    trace_a([(0, "a", 1), (0, "b", 0), (200, "a", 0), (900, "a", 1), (999, "b", 0)], 900, 930)
  expect crossings[0].passages
    == [passage(10, (190, 200), (900, 910)), passage(20, (900, 920), (910, 930))]
  expect crossings[1].passages
    == [passage(10, (90, 100), (190, 200)), passage(20, (100, 120), (900, 920))]
}

test "what a running branch draws isn't traced to a stopped one" {
  crossings =
    trace_a([(0, "a", 1), (0, "b", 1), (200, "a", 0), (900, "a", 1), (999, "b", 1)], 900, 930)
  expect crossings[1].passages
    == [passage(10, (140, 150), (190, 200)), passage(20, (800, 840), (900, 920))]
}

test "what was inside when the log began is untraced, there and upstream" {
  crossings = trace_a([(0, "a", 1), (0, "b", 0), (300, "b", 0)], 5, 120)
  expect crossings.map(crossing => crossing.untraced / mass_per_gram) == [5, 105]
  expect crossings[1].leaving == [Portion { mass: 110 * mass_per_gram, span: seconds(0, 110) }]
  expect crossings[1].passages == [passage(10, (0, 10), (100, 110))]
}

test "nothing is traced through a stage while one of its branches is unknown" {
  crossings = trace_a([(0, "a", 1), (200, "b", 0), (400, "b", 0)], 100, 320)
  expect crossings.map(crossing => crossing.untraced / mass_per_gram) == [0, 210]
}

test "rounding doesn't push a spool's edge across a stoppage" {
  // Outlet a takes 10/3 s to cross. Exactly as the spool's first material leaves the dryer, at
  // 906⅔, the last of what sat there through the stoppage has gone.
  changes = [
    (0, "a", 3),
    (0, "b", 12),
    (200, "a", 0),
    (200, "b", 0),
    (900, "a", 3),
    (900, "b", 12),
    (999, "b", 0),
  ]
  expect trace_a(changes, 910, 920)[1].passages.all(each => each.entered.from >= tick(900))
  expect trace_a(changes, 905, 910)[1].passages.all(each => each.entered.to <= tick(200))
}

test "a spool that was wound during a stoppage has no material" {
  crossings = trace_a([(0, "a", 0), (0, "b", 1), (300, "b", 1)], 200, 230)
  expect crossings.all(crossing => crossing.passages.is_empty() and crossing.untraced == 0)
}

test "spools that entered a stage within one tick are both given that tick" {
  // The pipe was filled at 0.2 g a tick, and each spool is 0.1 g.
  flows = forked_flows([(0, "a", 200_000), (0, "b", 0), (1, "a", 1), (9, "b", 0)])
  from = tick(1) + each(0, 100_000)
  crossings = trace(forked_line(), flows, 1, Span { from, to: from + 100_000 })
  expect crossings[0].entering().map(portion => portion.span)
    == [Span { from: tick(1) - 50, to: tick(1) - 49 }]
}

// A passage ends where the flow changes as it enters, as it leaves, or as it comes to the winder's
// stage. Each stage above the last may also have a drain that never runs.
test "a stage has few passages for each change of flow, however many stages follow it" (seed: u32) {
  var rng = random.new(seed), kgs = List<F64>(), changes = List<(Int, Text, Int)>()
  length = 1 + rng.below(30)
  for _ in 0..length { kgs.push(F64(10 + rng.below(90)) / 1000.0) }

  var stages = samples.chain(kgs)
  for at in 0..length - 1 {
    if rng.below(2) == 0 { continue }
    stages.push(stage("drain{at}", kg: 1.0, from: "s{at}"))
    changes.push((0, "drain{at}", 0))
  }

  for name in ["b", "a"] {
    stages.push(stage(name, kg: 0.01, from: "s{length - 1}"))
    for second in 0..=400 by 20 { changes.push((second, name, rng.below(100))) }
  }

  layout = line.parse(samples.line_json(stages))
  log = samples.flows_csv(changes.map(((second, name, rate)) => (second, name[..], rate)))
  flow = samples.read_flows(layout, log)
  crossings = trace(layout, flow, stages.size - 1, seconds(100, 400))
  for crossing in crossings {
    expect crossing.passages.size
      <= crossings[0].passages.size + 3 * flow.meters[crossing.stage].runs.size
  }
}
