// What the records say, in JSON and in the report for a person.
import server/scenarios
import ../samples { flows_csv, forked_json, line_json, readings_csv, stage, windings_csv }
import ./inputs { Inputs, example, flow_log, forked, prints, winding_log }

test "the example has a report for a person" with scenarios {
  expect example().run("--text") == prints("example.txt")
}

test "the report marks what's unknown, and a name can't steer the terminal" with scenarios {
  windings = windings_csv([("S\u{1b}[2J", "a", 0, 5)])
  report = Inputs { ..forked(), windings }.run("--text").stdout
  expect report.contains("Spool S\u{fffd}[2J from a: 5 g")
  expect report.contains("heat      0.00%  unknown  unknown  unknown")
  expect report.contains("Gap: pressure is unknown before 1970-01-01T00:01:10Z")
}

test "the report has gaps with no end, and marks a spool that isn't whole" with scenarios {
  windings = windings_csv([("S1", "a", 70, none)])
  readings = readings_csv([(0, "heat", "170")])
  report = Inputs { ..forked(), windings, readings }.run("--text").stdout
  expect report.contains("This is only the part that was wound during the flow log.")
  expect report.contains("Gap: heat is unknown after 1970-01-01T00:00:00Z")
  expect report.contains("Gap: pressure is unknown throughout")
}

test "each sensor's gaps are judged by its own limit" with scenarios {
  // The pressure's readings are 6 s apart, and the moisture's 10 s.
  line = forked_json.replace(`"outlet", "max_gap": "10s"`, `"outlet", "max_gap": "5s"`)
  records = Inputs { ..forked(), line }.run().stdout
  expect records.contains(`"moisture","coverage":"complete","known_percent":100.00,"average":45,`)
  expect records.contains(`"pressure","coverage":"unknown","known_percent":0.00,"average":null,`)
}

test "an outlet's records begin with its own first rate, and not with another's" with scenarios {
  flows = flows_csv([(0, "a", 1), (80, "b", 1), (100, "a", 0)])
  records = Inputs { ..forked(), flows }.run().stdout.lines().map(record => Text(record))
  expect records[1].starts_with(
    `{"type":"spool","spool":"S1","outlet":"a","start":"1970-01-01T00:01:10Z","end":"1970-01-01T00:01:40Z","grams":30,"is_whole":true,`
  )
  expect records.last_items(2) == [
    `{"type":"total","outlet":"a","start":"1970-01-01T00:00:00Z","end":"1970-01-01T00:01:40Z","grams":100,"spool_grams":30,"waste_grams":70}`,
    `{"type":"total","outlet":"b","start":"1970-01-01T00:01:20Z","end":"1970-01-01T00:01:40Z","grams":20,"spool_grams":0,"waste_grams":20}`,
  ]
}

test "parts of a gram carry over, and only what's in the flow log's period counts" with scenarios {
  // Each 20 minutes is 33⅓ g.
  plant = Inputs {
    line: line_json([stage("pipe", kg: 0.01)]),
    flows: flow_log([("pipe", "06:00=0.1 07:00=0.1")]),
    windings: winding_log([
      ("S0", "pipe", "05:00", "05:30"),
      ("S1", "pipe", "05:30", "06:20"),
      ("S2", "pipe", "06:20", "06:40"),
      ("S3", "pipe", "06:40", "07:00"),
    ]),
  }

  warning = "spooltrace: warning: no record for spools wound outside the flow log: S0\n"
  expect plant.run() == prints("parts_of_a_gram.jsonl", stderr: warning)
}
