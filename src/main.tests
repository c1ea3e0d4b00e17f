// These tests run the real main on a simulated machine.
import server/scenarios { CommandResult, run_command, write_file }

// Plays a scene on a simulated machine, where `run_command` runs the real main.
pub fn with_command(scene: fn()) { scenarios.run(main, autostart: false, scene) }

const inputs = "--line line.json --flows flows.csv --windings windings.csv --readings readings.csv"

const example_files = embed "../example/"

fn with_example(scene: fn()) {
  scenarios.run(main, autostart: false, () => {
    for (name, contents) in example_files { write_file(name, contents) }
    scene()
  })
}

test "a grace of 30m forgives the example's high pressure, and one of 29m doesn't" with scenarios {
  with_example(() => {
    limits = scenarios.read_file("limits.json") else panic("the example has limits")
    strict = run_command("{inputs.replace("line.json", "limits.json")} --text")
    write_file("line.json", limits.replace(`"high": 130`, `"high": 130, "grace": "29m"`))
    expect run_command("{inputs} --text") == strict

    write_file("line.json", limits.replace(`"high": 130`, `"high": 130, "grace": "30m"`))
    expect run_command("{inputs} --text").stdout
      == strict.stdout
        .replace("  Finding: melt-pressure high from 7,600 g to 13,600 g\n", "")
        .replace("10,200 g good + 6,400 g out", "13,400 g good + 3,200 g out")
  })
}

fn is_of_quality(row: Str) -> Bool {
  row.starts_with("  Verdict: ") or row.starts_with("  Finding: ")
}

fn cut_warning(place: Str, fate: Str) -> Text {
  "spooltrace: warning: {place}: the last row has no line break, so it may be cut short. {fate}\n"
}

fn run_on(
  line_file: Str,
  flow_log: Str,
  winding_log: Str,
  reading_log: Str,
  options: Str,
) -> CommandResult {
  var outcome = CommandResult {}
  scenarios.run(main, autostart: false, () => {
    write_file("line.json", line_file)
    write_file("flows.csv", flow_log)
    write_file("windings.csv", winding_log)
    write_file("readings.csv", reading_log)
    outcome = run_command(options)
  })

  outcome
}

test "the last reading before a gap counts for all that's inside, or a gram at an outlet"
    with scenarios {
  line_file = `
    {
      "stages": [
        {"name": "pipe", "capacity_kg": 1.0}
      ],
      "sensors": [
        {"name": "temp", "stage": "pipe", "at": "inside", "max_gap": "1200s", "high": 290.0},
        {"name": "pressure", "stage": "pipe", "at": "outlet", "max_gap": "1200s", "high": 130.0}
      ]
    }
    `
  flow_log = """
    time,outlet,kg_per_hour
    2027-01-08T06:00:00Z,pipe,6.0
    2027-01-08T09:00:00Z,pipe,6.0

    """
  winding_log = """
    spool,outlet,start,end
    S1,pipe,2027-01-08T06:30:00Z,2027-01-08T07:30:00Z
    S2,pipe,2027-01-08T07:30:00Z,2027-01-08T08:30:00Z

    """
  reading_log = """
    time,sensor,value
    2027-01-08T06:20:00Z,temp,285.0
    2027-01-08T06:40:00Z,temp,300.0
    2027-01-08T07:05:00Z,temp,285.0
    2027-01-08T07:20:00Z,temp,285.0
    2027-01-08T07:40:00Z,temp,285.0
    2027-01-08T08:00:00Z,temp,285.0
    2027-01-08T08:20:00Z,temp,285.0
    2027-01-08T08:40:00Z,temp,285.0
    2027-01-08T06:30:00Z,pressure,120.0
    2027-01-08T06:50:00Z,pressure,120.0
    2027-01-08T07:10:00Z,pressure,120.0
    2027-01-08T07:30:00Z,pressure,120.0
    2027-01-08T07:50:00Z,pressure,160.0
    2027-01-08T08:15:00Z,pressure,120.0
    2027-01-08T08:30:00Z,pressure,120.0

    """
  report = """
    Waste from pipe: 3,000 g, 2027-01-08T06:00:00Z to 2027-01-08T06:30:00Z

    Spool S1 from pipe: 6,000 g, 2027-01-08T06:30:00Z to 2027-01-08T07:30:00Z
      stage   traced  first in              last out              min stay  average      max
      pipe   100.00%  2027-01-08T06:20:00Z  2027-01-08T07:30:00Z   0:10:00  0:10:00  0:10:00
      sensor      known  min  average  max
      temp       58.33%  285      285  300
      pressure  100.00%  120      120  120
      Gap: temp is unknown from 2027-01-08T06:40:00Z to 2027-01-08T07:05:00Z
      Verdict: fail, 2,500 g good + 1,000 g out + 2,500 g unknown
      Finding: temp high from 1,000 g to 2,000 g
      Finding: temp unknown from 1,000 g to 4,500 g


    Spool S2 from pipe: 6,000 g, 2027-01-08T07:30:00Z to 2027-01-08T08:30:00Z
      stage   traced  first in              last out              min stay  average      max
      pipe   100.00%  2027-01-08T07:20:00Z  2027-01-08T08:30:00Z   0:10:00  0:10:00  0:10:00
      sensor      known  min  average  max
      temp      100.00%  285      285  285
      pressure   58.33%  120      120  160
      Gap: pressure is unknown from 2027-01-08T07:50:00Z to 2027-01-08T08:15:00Z
      Verdict: fail, 3,500 g good + 1 g out + 2,499 g unknown
      Finding: pressure high from 2,000 g to 2,001 g
      Finding: pressure unknown from 2,000 g to 4,500 g

    Waste from pipe: 3,000 g, 2027-01-08T08:30:00Z to 2027-01-08T09:00:00Z
    Total from pipe: 18,000 g = 12,000 g on spools + 6,000 g of waste

    """
  expect run_on(line_file, flow_log, winding_log, reading_log, "{inputs} --text")
    == CommandResult { stdout: report }
}

const grace_json = `
  {
    "stages": [
      {"name": "pipe", "capacity_kg": 1.0}
    ],
    "sensors": [
      {"name": "pressure", "stage": "pipe", "at": "outlet", "max_gap": "1800s", "low": 110.0, "high": 130.0, "grace": "120s"}
    ]
  }
  `

const grace_flows = """
  time,outlet,kg_per_hour
  2027-01-08T06:00:00Z,pipe,6.0
  2027-01-08T08:00:00Z,pipe,6.0

  """

const grace_windings = """
  spool,outlet,start,end
  S1,pipe,2027-01-08T06:30:00Z,2027-01-08T07:00:00Z
  S2,pipe,2027-01-08T07:00:00Z,2027-01-08T07:30:00Z

  """

const grace_readings = """
  time,sensor,value
  2027-01-08T06:20:00Z,pressure,120.0
  2027-01-08T06:40:00Z,pressure,140.0
  2027-01-08T06:42:00Z,pressure,120.0
  2027-01-08T07:10:00Z,pressure,140.0
  2027-01-08T07:12:01Z,pressure,120.0
  2027-01-08T07:40:00Z,pressure,120.0

  """

test "exactly the grace is forgiven, and a second more is judged from its start" with scenarios {
  written: [Str; 5] = [
    `{"type":"waste","outlet":"pipe","start":"2027-01-08T06:00:00Z","end":"2027-01-08T06:30:00Z","grams":3000}`,
    `{"type":"spool","spool":"S1","outlet":"pipe","start":"2027-01-08T06:30:00Z","end":"2027-01-08T07:00:00Z","grams":3000,"is_whole":true,"stages":[{"stage":"pipe","traced_percent":100.00,"entered":{"first":"2027-01-08T06:20:00Z","last":"2027-01-08T06:50:00Z"},"left":{"first":"2027-01-08T06:30:00Z","last":"2027-01-08T07:00:00Z"},"stay_seconds":{"min":600.000,"average":600.000,"max":600.000}}],"sensors":[{"sensor":"pressure","coverage":"complete","known_percent":100.00,"average":121.3333,"min":120,"max":140,"gaps":[]}],"quality":{"verdict":"pass","good_grams":3000,"out_grams":0,"unknown_grams":0,"findings":[]}}`,
    `{"type":"spool","spool":"S2","outlet":"pipe","start":"2027-01-08T07:00:00Z","end":"2027-01-08T07:30:00Z","grams":3000,"is_whole":true,"stages":[{"stage":"pipe","traced_percent":100.00,"entered":{"first":"2027-01-08T06:50:00Z","last":"2027-01-08T07:20:00Z"},"left":{"first":"2027-01-08T07:00:00Z","last":"2027-01-08T07:30:00Z"},"stay_seconds":{"min":600.000,"average":600.000,"max":600.000}}],"sensors":[{"sensor":"pressure","coverage":"complete","known_percent":100.00,"average":121.3444,"min":120,"max":140,"gaps":[]}],"quality":{"verdict":"fail","good_grams":2798,"out_grams":202,"unknown_grams":0,"findings":[{"name":"pressure","problem":"high","from_gram":1000,"to_gram":1202}]}}`,
    `{"type":"waste","outlet":"pipe","start":"2027-01-08T07:30:00Z","end":"2027-01-08T08:00:00Z","grams":3000}`,
    `{"type":"total","outlet":"pipe","start":"2027-01-08T06:00:00Z","end":"2027-01-08T08:00:00Z","grams":12000,"spool_grams":6000,"waste_grams":6000}`,
  ]
  expect run_on(grace_json, grace_flows, grace_windings, grace_readings, inputs)
    == CommandResult { stdout: written.join("\n") + "\n" }
}

test "an excursion is timed as a whole, whichever spools it touches" with scenarios {
  reading_log = """
    time,sensor,value
    2027-01-08T06:20:00Z,pressure,120.0
    2027-01-08T06:40:00Z,pressure,120.0
    2027-01-08T06:58:30Z,pressure,135.0
    2027-01-08T06:59:30Z,pressure,140.0
    2027-01-08T07:00:30Z,pressure,135.0
    2027-01-08T07:01:30Z,pressure,120.0
    2027-01-08T07:20:00Z,pressure,100.0
    2027-01-08T07:21:00Z,pressure,120.0
    2027-01-08T07:40:00Z,pressure,120.0

    """
  report = """
    Waste from pipe: 3,000 g, 2027-01-08T06:00:00Z to 2027-01-08T06:30:00Z

    Spool S1 from pipe: 3,000 g, 2027-01-08T06:30:00Z to 2027-01-08T07:00:00Z
      stage   traced  first in              last out              min stay  average      max
      pipe   100.00%  2027-01-08T06:20:00Z  2027-01-08T07:00:00Z   0:10:00  0:10:00  0:10:00
      sensor      known  min   average  max
      pressure  100.00%  120  120.8333  140
      Verdict: fail, 2,850 g good + 150 g out + 0 g unknown
      Finding: pressure high from 2,850 g to 3,000 g


    Spool S2 from pipe: 3,000 g, 2027-01-08T07:00:00Z to 2027-01-08T07:30:00Z
      stage   traced  first in              last out              min stay  average      max
      pipe   100.00%  2027-01-08T06:50:00Z  2027-01-08T07:30:00Z   0:10:00  0:10:00  0:10:00
      sensor      known  min   average  max
      pressure  100.00%  100  120.1667  140
      Verdict: fail, 2,850 g good + 150 g out + 0 g unknown
      Finding: pressure high from 0 g to 150 g

    Waste from pipe: 3,000 g, 2027-01-08T07:30:00Z to 2027-01-08T08:00:00Z
    Total from pipe: 12,000 g = 6,000 g on spools + 6,000 g of waste

    """
  expect run_on(grace_json, grace_flows, grace_windings, reading_log, "{inputs} --text")
    == CommandResult { stdout: report }
}

test "low and high make one excursion, but separate ones don't add up" with scenarios {
  reading_log = """
    time,sensor,value
    2027-01-08T06:20:00Z,pressure,120.0
    2027-01-08T06:40:00Z,pressure,140.0
    2027-01-08T06:41:30Z,pressure,130.0
    2027-01-08T06:42:00Z,pressure,140.0
    2027-01-08T06:43:30Z,pressure,120.0
    2027-01-08T06:50:00Z,pressure,140.0
    2027-01-08T06:51:00Z,pressure,100.0
    2027-01-08T06:52:00Z,pressure,120.0
    2027-01-08T07:10:00Z,pressure,140.0
    2027-01-08T07:11:30Z,pressure,100.0
    2027-01-08T07:13:00Z,pressure,120.0
    2027-01-08T07:40:00Z,pressure,120.0

    """
  report = """
    Waste from pipe: 3,000 g, 2027-01-08T06:00:00Z to 2027-01-08T06:30:00Z

    Spool S1 from pipe: 3,000 g, 2027-01-08T06:30:00Z to 2027-01-08T07:00:00Z
      stage   traced  first in              last out              min stay  average      max
      pipe   100.00%  2027-01-08T06:20:00Z  2027-01-08T07:00:00Z   0:10:00  0:10:00  0:10:00
      sensor      known  min   average  max
      pressure  100.00%  100  122.1667  140
      Verdict: pass, 3,000 g good + 0 g out + 0 g unknown


    Spool S2 from pipe: 3,000 g, 2027-01-08T07:00:00Z to 2027-01-08T07:30:00Z
      stage   traced  first in              last out              min stay  average      max
      pipe   100.00%  2027-01-08T06:50:00Z  2027-01-08T07:30:00Z   0:10:00  0:10:00  0:10:00
      sensor      known  min  average  max
      pressure  100.00%  100      120  140
      Verdict: fail, 2,700 g good + 300 g out + 0 g unknown
      Finding: pressure high from 1,000 g to 1,150 g
      Finding: pressure low from 1,150 g to 1,300 g

    Waste from pipe: 3,000 g, 2027-01-08T07:30:00Z to 2027-01-08T08:00:00Z
    Total from pipe: 12,000 g = 6,000 g on spools + 6,000 g of waste

    """
  expect run_on(grace_json, grace_flows, grace_windings, reading_log, "{inputs} --text")
    == CommandResult { stdout: report }
}

test "a grace works inside a stage, and only for its own sensor" with scenarios {
  line_file = `
    {
      "stages": [
        {"name": "dryer", "capacity_kg": 2.0},
        {"name": "pipe", "capacity_kg": 0.5, "from": "dryer"}
      ],
      "sensors": [
        {"name": "dew", "stage": "dryer", "at": "inside", "max_gap": "1800s", "high": -30.0},
        {"name": "temp", "stage": "dryer", "at": "inside", "max_gap": "1800s", "low": 165.0, "high": 175.0, "grace": "60s"}
      ]
    }
    `
  reading_log = """
    time,sensor,value
    2027-01-08T06:00:00Z,temp,170.0
    2027-01-08T06:20:00Z,temp,170.0
    2027-01-08T06:30:00Z,temp,180.0
    2027-01-08T06:30:30Z,temp,170.0
    2027-01-08T06:50:00Z,temp,170.0
    2027-01-08T07:10:00Z,temp,170.0
    2027-01-08T07:30:00Z,temp,170.0
    2027-01-08T07:50:00Z,temp,170.0
    2027-01-08T06:00:00Z,dew,-40.0
    2027-01-08T06:20:00Z,dew,-40.0
    2027-01-08T06:50:00Z,dew,-40.0
    2027-01-08T07:10:00Z,dew,-20.0
    2027-01-08T07:10:30Z,dew,-40.0
    2027-01-08T07:30:00Z,dew,-40.0
    2027-01-08T07:50:00Z,dew,-40.0

    """
  report = """
    Waste from pipe: 3,000 g, 2027-01-08T06:00:00Z to 2027-01-08T06:30:00Z

    Spool S1 from pipe: 3,000 g, 2027-01-08T06:30:00Z to 2027-01-08T07:00:00Z
      stage   traced  first in              last out              min stay  average      max
      dryer  100.00%  2027-01-08T06:05:00Z  2027-01-08T06:55:00Z   0:20:00  0:20:00  0:20:00
      pipe   100.00%  2027-01-08T06:25:00Z  2027-01-08T07:00:00Z   0:05:00  0:05:00  0:05:00
      sensor    known  min   average  max
      dew     100.00%  -40       -40  -40
      temp    100.00%  170  170.1667  180
      Verdict: pass, 3,000 g good + 0 g out + 0 g unknown


    Spool S2 from pipe: 3,000 g, 2027-01-08T07:00:00Z to 2027-01-08T07:30:00Z
      stage   traced  first in              last out              min stay  average      max
      dryer  100.00%  2027-01-08T06:35:00Z  2027-01-08T07:25:00Z   0:20:00  0:20:00  0:20:00
      pipe   100.00%  2027-01-08T06:55:00Z  2027-01-08T07:30:00Z   0:05:00  0:05:00  0:05:00
      sensor    known  min    average  max
      dew     100.00%  -40  -39.75417  -20
      temp    100.00%  170        170  170
      Verdict: fail, 1,500 g good + 1,500 g out + 0 g unknown
      Finding: dew high from 1,500 g to 3,000 g

    Waste from pipe: 3,000 g, 2027-01-08T07:30:00Z to 2027-01-08T08:00:00Z
    Total from pipe: 12,000 g = 6,000 g on spools + 6,000 g of waste

    """
  expect run_on(line_file, grace_flows, grace_windings, reading_log, "{inputs} --text")
    == CommandResult { stdout: report }
}

test "an excursion goes on through a stoppage, and a stay has no grace" with scenarios {
  line_file = `
    {
      "stages": [
        {"name": "pipe", "capacity_kg": 1.0, "max_stay": "1170s"}
      ],
      "sensors": [
        {"name": "pressure", "stage": "pipe", "at": "outlet", "max_gap": "1800s", "low": 110.0, "high": 130.0, "grace": "120s"}
      ]
    }
    `
  flow_log = """
    time,outlet,kg_per_hour
    2027-01-08T06:00:00Z,pipe,6.0
    2027-01-08T06:40:00Z,pipe,0.0
    2027-01-08T06:50:00Z,pipe,6.0
    2027-01-08T08:00:00Z,pipe,6.0

    """
  reading_log = """
    time,sensor,value
    2027-01-08T06:20:00Z,pressure,120.0
    2027-01-08T06:39:30Z,pressure,100.0
    2027-01-08T06:50:30Z,pressure,120.0
    2027-01-08T07:10:00Z,pressure,120.0
    2027-01-08T07:40:00Z,pressure,120.0

    """
  report = """
    Waste from pipe: 3,000 g, 2027-01-08T06:00:00Z to 2027-01-08T06:30:00Z

    Spool S1 from pipe: 2,000 g, 2027-01-08T06:30:00Z to 2027-01-08T07:00:00Z
      stage   traced  first in              last out              min stay  average      max
      pipe   100.00%  2027-01-08T06:20:00Z  2027-01-08T07:00:00Z   0:10:00  0:15:00  0:20:00
      sensor      known  min  average  max
      pressure  100.00%  100      119  120
      Verdict: fail, 950 g good + 1,050 g out + 0 g unknown
      Finding: pressure low from 950 g to 1,050 g
      Finding: pipe long_stay from 1,000 g to 2,000 g


    Spool S2 from pipe: 3,000 g, 2027-01-08T07:00:00Z to 2027-01-08T07:30:00Z
      stage   traced  first in              last out              min stay  average      max
      pipe   100.00%  2027-01-08T06:50:00Z  2027-01-08T07:30:00Z   0:10:00  0:10:00  0:10:00
      sensor      known  min  average  max
      pressure  100.00%  120      120  120
      Verdict: pass, 3,000 g good + 0 g out + 0 g unknown

    Waste from pipe: 3,000 g, 2027-01-08T07:30:00Z to 2027-01-08T08:00:00Z
    Total from pipe: 11,000 g = 5,000 g on spools + 6,000 g of waste

    """
  expect run_on(line_file, flow_log, grace_windings, reading_log, "{inputs} --text")
    == CommandResult { stdout: report }
}

test "an excursion goes on past a failed reading, and into the next file" with scenarios {
  line_file = `
    {
      "stages": [
        {"name": "pipe", "capacity_kg": 1.0}
      ],
      "sensors": [
        {"name": "pressure", "stage": "pipe", "at": "inlet", "max_gap": "1800s", "low": 110.0, "grace": "150s"}
      ]
    }
    `
  reading_log = """
    time,sensor,value
    2027-01-08T06:10:00Z,pressure,120.0
    2027-01-08T06:30:00Z,pressure,100.0
    2027-01-08T06:31:00Z,pressure,
    2027-01-08T06:32:00Z,pressure,120.0
    2027-01-08T07:00:00Z,pressure,100.0
    2027-01-08T07:01:00Z,pressure,

    """
  later_log = """
    time,sensor,value
    2027-01-08T07:02:00Z,pressure,105.0
    2027-01-08T07:04:00Z,pressure,120.0
    2027-01-08T07:30:00Z,pressure,120.0

    """
  report = """
    Waste from pipe: 3,000 g, 2027-01-08T06:00:00Z to 2027-01-08T06:30:00Z

    Spool S1 from pipe: 3,000 g, 2027-01-08T06:30:00Z to 2027-01-08T07:00:00Z
      stage   traced  first in              last out              min stay  average      max
      pipe   100.00%  2027-01-08T06:20:00Z  2027-01-08T07:00:00Z   0:10:00  0:10:00  0:10:00
      sensor      known  min   average  max
      pressure  100.00%  100  118.6667  120
      Verdict: pass, 3,000 g good + 0 g out + 0 g unknown


    Spool S2 from pipe: 3,000 g, 2027-01-08T07:00:00Z to 2027-01-08T07:30:00Z
      stage   traced  first in              last out              min stay  average      max
      pipe   100.00%  2027-01-08T06:50:00Z  2027-01-08T07:30:00Z   0:10:00  0:10:00  0:10:00
      sensor      known  min   average  max
      pressure  100.00%  100  117.6667  120
      Verdict: fail, 2,600 g good + 400 g out + 0 g unknown
      Finding: pressure low from 1,000 g to 1,400 g

    Waste from pipe: 3,000 g, 2027-01-08T07:30:00Z to 2027-01-08T08:00:00Z
    Total from pipe: 12,000 g = 6,000 g on spools + 6,000 g of waste

    """
  scenarios.run(main, autostart: false, () => {
    write_file("line.json", line_file)
    write_file("flows.csv", grace_flows)
    write_file("windings.csv", grace_windings)
    write_file("readings.csv", reading_log)
    write_file("later.csv", later_log)
    expect run_command("{inputs} --readings later.csv --text") == CommandResult { stdout: report }
  })
}

test "a grace of 0, or one with no limit, is refused, and nothing is written" with scenarios {
  (line_file, reason) = each(
    (grace_json.replace("120s", "0s"), `needs a grace above 0, such as "90s" or "5m"`),
    (grace_json.replace(`"low": 110.0, "high": 130.0, `, ""), "has a grace, but no low or high"),
  )
  expect run_on(line_file, grace_flows, grace_windings, grace_readings, inputs)
    == CommandResult { exit_code: 1, stderr: "spooltrace: line.json: sensor pressure {reason}\n" }
}

test "a spike just before a gap fails the example's spools that were passing" with scenarios {
  with_example(() => {
    reading_log = scenarios.read_file("readings.csv") else panic("the example has readings")
    kept = reading_log.lines().filter(
      row => not row.contains("07:15:00Z,melt-pressure")
        and not row.contains("07:30:00Z,melt-pressure")
    )
    spike = "2027-01-08T07:15:00Z,melt-pressure,999\n2027-01-08T07:30:00Z,melt-pressure,\n"
    write_file("readings.csv", "{kept.join("\n")}\n{spike}")
    report = run_command("{inputs.replace("line.json", "limits.json")} --text").stdout
    expect report.lines().filter(row => is_of_quality(row)).map(row => row.trim()).first_items(8)
      == [
        "Verdict: fail, 8,000 g good + 1 g out + 9,999 g unknown",
        "Finding: dryer unknown_stay from 0 g to 4,000 g",
        "Finding: dryer-temp unknown from 0 g to 4,000 g",
        "Finding: melt-pressure high from 5,000 g to 5,001 g",
        "Finding: melt-pressure unknown from 5,000 g to 11,000 g",
        "Verdict: fail, 12,000 g good + 1 g out + 5,999 g unknown",
        "Finding: melt-pressure high from 0 g to 1 g",
        "Finding: melt-pressure unknown from 0 g to 6,000 g",
      ]
  })
}

test "a spike before a gap fails a gram in each branch, and between two spools the later"
    with scenarios {
  line_file = `
    {
      "stages": [
        {"name": "melter", "capacity_kg": 2.0},
        {"name": "a", "capacity_kg": 1.0, "from": "melter"},
        {"name": "b", "capacity_kg": 2.0, "from": "melter"}
      ],
      "sensors": [
        {"name": "pressure", "stage": "melter", "at": "outlet", "max_gap": "1200s", "low": 110.0, "high": 130.0}
      ]
    }
    `
  flow_log = """
    time,outlet,kg_per_hour
    2027-01-08T06:00:00Z,a,6.0
    2027-01-08T09:00:00Z,a,6.0
    2027-01-08T06:00:00Z,b,6.0

    """
  winding_log = """
    spool,outlet,start,end
    A1,a,2027-01-08T07:00:00Z,2027-01-08T08:00:00Z
    B1,b,2027-01-08T07:00:00Z,2027-01-08T07:30:00Z
    B2,b,2027-01-08T07:30:00Z,2027-01-08T08:30:00Z

    """
  reading_log = """
    time,sensor,value
    2027-01-08T06:30:00Z,pressure,120.0
    2027-01-08T06:50:00Z,pressure,120.0
    2027-01-08T07:10:00Z,pressure,999.0
    2027-01-08T07:40:00Z,pressure,120.0
    2027-01-08T08:00:00Z,pressure,120.0
    2027-01-08T08:20:00Z,pressure,120.0

    """
  report = """
    Waste from a: 6,000 g, 2027-01-08T06:00:00Z to 2027-01-08T07:00:00Z
    Waste from b: 6,000 g, 2027-01-08T06:00:00Z to 2027-01-08T07:00:00Z

    Spool A1 from a: 6,000 g, 2027-01-08T07:00:00Z to 2027-01-08T08:00:00Z
      stage    traced  first in              last out              min stay  average      max
      melter  100.00%  2027-01-08T06:40:00Z  2027-01-08T07:50:00Z   0:10:00  0:10:00  0:10:00
      a       100.00%  2027-01-08T06:50:00Z  2027-01-08T08:00:00Z   0:10:00  0:10:00  0:10:00
      sensor     known  min  average  max
      pressure  50.00%  120      120  999
      Gap: pressure is unknown from 2027-01-08T07:10:00Z to 2027-01-08T07:40:00Z
      Verdict: fail, 3,000 g good + 1 g out + 2,999 g unknown
      Finding: pressure high from 2,000 g to 2,001 g
      Finding: pressure unknown from 2,000 g to 5,000 g


    Spool B1 from b: 3,000 g, 2027-01-08T07:00:00Z to 2027-01-08T07:30:00Z
      stage    traced  first in              last out              min stay  average      max
      melter  100.00%  2027-01-08T06:30:00Z  2027-01-08T07:10:00Z   0:10:00  0:10:00  0:10:00
      b       100.00%  2027-01-08T06:40:00Z  2027-01-08T07:30:00Z   0:20:00  0:20:00  0:20:00
      sensor      known  min  average  max
      pressure  100.00%  120      120  120
      Verdict: pass, 3,000 g good + 0 g out + 0 g unknown


    Spool B2 from b: 6,000 g, 2027-01-08T07:30:00Z to 2027-01-08T08:30:00Z
      stage    traced  first in              last out              min stay  average      max
      melter  100.00%  2027-01-08T07:00:00Z  2027-01-08T08:10:00Z   0:10:00  0:10:00  0:10:00
      b       100.00%  2027-01-08T07:10:00Z  2027-01-08T08:30:00Z   0:20:00  0:20:00  0:20:00
      sensor     known  min  average  max
      pressure  50.00%  120      120  999
      Gap: pressure is unknown from 2027-01-08T07:10:00Z to 2027-01-08T07:40:00Z
      Verdict: fail, 3,000 g good + 1 g out + 2,999 g unknown
      Finding: pressure high from 0 g to 1 g
      Finding: pressure unknown from 0 g to 3,000 g

    Waste from a: 6,000 g, 2027-01-08T08:00:00Z to 2027-01-08T09:00:00Z
    Waste from b: 3,000 g, 2027-01-08T08:30:00Z to 2027-01-08T09:00:00Z
    Total from a: 18,000 g = 6,000 g on spools + 12,000 g of waste
    Total from b: 18,000 g = 9,000 g on spools + 9,000 g of waste

    """
  expect run_on(line_file, flow_log, winding_log, reading_log, "{inputs} --text")
    == CommandResult { stdout: report }
}

test "a spike counts for nothing in a stoppage, and a sensor's very last reading counts"
    with scenarios {
  line_file = `
    {
      "stages": [
        {"name": "pipe", "capacity_kg": 1.0}
      ],
      "sensors": [
        {"name": "pressure", "stage": "pipe", "at": "inlet", "max_gap": "1200s", "low": 110.0, "high": 130.0}
      ]
    }
    `
  flow_log = """
    time,outlet,kg_per_hour
    2027-01-08T06:00:00Z,pipe,6.0
    2027-01-08T07:00:00Z,pipe,0.0
    2027-01-08T07:30:00Z,pipe,6.0
    2027-01-08T09:00:00Z,pipe,6.0

    """
  winding_log = """
    spool,outlet,start,end
    S1,pipe,2027-01-08T06:30:00Z,2027-01-08T07:50:00Z
    S2,pipe,2027-01-08T07:50:00Z,2027-01-08T08:30:00Z

    """
  reading_log = """
    time,sensor,value
    2027-01-08T06:10:00Z,pressure,120.0
    2027-01-08T06:30:00Z,pressure,120.0
    2027-01-08T06:50:00Z,pressure,120.0
    2027-01-08T07:00:00Z,pressure,999.0
    2027-01-08T07:30:00Z,pressure,120.0
    2027-01-08T07:50:00Z,pressure,120.0
    2027-01-08T08:10:00Z,pressure,50.0

    """
  report = """
    Waste from pipe: 3,000 g, 2027-01-08T06:00:00Z to 2027-01-08T06:30:00Z

    Spool S1 from pipe: 5,000 g, 2027-01-08T06:30:00Z to 2027-01-08T07:50:00Z
      stage   traced  first in              last out              min stay  average      max
      pipe   100.00%  2027-01-08T06:20:00Z  2027-01-08T07:50:00Z   0:10:00  0:16:00  0:40:00
      sensor      known  min  average  max
      pressure  100.00%  120      120  120
      Verdict: pass, 5,000 g good + 0 g out + 0 g unknown


    Spool S2 from pipe: 4,000 g, 2027-01-08T07:50:00Z to 2027-01-08T08:30:00Z
      stage   traced  first in              last out              min stay  average      max
      pipe   100.00%  2027-01-08T07:40:00Z  2027-01-08T08:30:00Z   0:10:00  0:10:00  0:10:00
      sensor     known  min  average  max
      pressure  75.00%   50      120  120
      Gap: pressure is unknown after 2027-01-08T08:10:00Z
      Verdict: fail, 3,000 g good + 1 g out + 999 g unknown
      Finding: pressure low from 3,000 g to 3,001 g
      Finding: pressure unknown from 3,000 g to 4,000 g

    Waste from pipe: 3,000 g, 2027-01-08T08:30:00Z to 2027-01-08T09:00:00Z
    Total from pipe: 15,000 g = 9,000 g on spools + 6,000 g of waste

    """
  expect run_on(
    line_file,
    flow_log,
    winding_log,
    reading_log + "\u{0}".repeat(30),
    "{inputs} --text",
  ) == CommandResult { stdout: report, stderr: cut_warning("readings.csv:9", "It's left out") }
}

test "a spike before a gap is forgiven just if the gap is within the grace" with scenarios {
  line_file = `
    {
      "stages": [
        {"name": "pipe", "capacity_kg": 1.0}
      ],
      "sensors": [
        {"name": "pressure", "stage": "pipe", "at": "outlet", "max_gap": "1200s", "high": 130.0, "grace": "1800s"}
      ]
    }
    `
  flow_log = """
    time,outlet,kg_per_hour
    2027-01-08T06:00:00Z,pipe,6.0
    2027-01-08T09:00:00Z,pipe,6.0

    """
  winding_log = """
    spool,outlet,start,end
    S1,pipe,2027-01-08T06:30:00Z,2027-01-08T07:30:00Z
    S2,pipe,2027-01-08T07:30:00Z,2027-01-08T08:30:00Z

    """
  reading_log = """
    time,sensor,value
    2027-01-08T06:20:00Z,pressure,120.0
    2027-01-08T06:40:00Z,pressure,999.0
    2027-01-08T07:10:00Z,pressure,120.0
    2027-01-08T07:20:00Z,pressure,120.0
    2027-01-08T07:40:00Z,pressure,999.0
    2027-01-08T08:20:00Z,pressure,120.0
    2027-01-08T08:40:00Z,pressure,120.0

    """
  report = """
    Waste from pipe: 3,000 g, 2027-01-08T06:00:00Z to 2027-01-08T06:30:00Z

    Spool S1 from pipe: 6,000 g, 2027-01-08T06:30:00Z to 2027-01-08T07:30:00Z
      stage   traced  first in              last out              min stay  average      max
      pipe   100.00%  2027-01-08T06:20:00Z  2027-01-08T07:30:00Z   0:10:00  0:10:00  0:10:00
      sensor     known  min  average  max
      pressure  50.00%  120      120  999
      Gap: pressure is unknown from 2027-01-08T06:40:00Z to 2027-01-08T07:10:00Z
      Verdict: unknown, 3,000 g good + 0 g out + 3,000 g unknown
      Finding: pressure unknown from 1,000 g to 4,000 g


    Spool S2 from pipe: 6,000 g, 2027-01-08T07:30:00Z to 2027-01-08T08:30:00Z
      stage   traced  first in              last out              min stay  average      max
      pipe   100.00%  2027-01-08T07:20:00Z  2027-01-08T08:30:00Z   0:10:00  0:10:00  0:10:00
      sensor     known  min  average  max
      pressure  33.33%  120      120  999
      Gap: pressure is unknown from 2027-01-08T07:40:00Z to 2027-01-08T08:20:00Z
      Verdict: fail, 2,000 g good + 1 g out + 3,999 g unknown
      Finding: pressure high from 1,000 g to 1,001 g
      Finding: pressure unknown from 1,000 g to 5,000 g

    Waste from pipe: 3,000 g, 2027-01-08T08:30:00Z to 2027-01-08T09:00:00Z
    Total from pipe: 18,000 g = 12,000 g on spools + 6,000 g of waste

    """
  expect run_on(line_file, flow_log, winding_log, reading_log, "{inputs} --text")
    == CommandResult { stdout: report }
}
