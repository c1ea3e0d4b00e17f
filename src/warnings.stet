// What may be a mistake in the inputs, but doesn't stop the run.
import ./flows { Flows }
import ./history { History }
import ./line { Line }
import ./units { timestamp }

// Describes each outlet whose flow log starts late, the spools that were wound outside the flow
// log, the logged sensors that the line doesn't have, and each of its sensors that has no readings.
pub fn about(history: History) -> List<Text> {
  var found = List<Text>()
  for outlet in late_outlets(history.line, history.flows) {
    name = history.line.stages[outlet].name
    start = timestamp(history.flows.meters[outlet].start)
    found.push(
      "outlet {name} has no flow row until {start}, so nothing is traced through the stages that it shares before then"
    )
  }

  left_out = history.windings.left_out
  if not left_out.is_empty() {
    found.push("no record for spools wound outside the flow log: {first_few(left_out)}")
  }

  strangers = history.readings.strangers
  if not strangers.is_empty() {
    found.push("skipped sensors that the line doesn't have: {first_few(strangers)}")
  }

  for index, sensor in history.line.sensors {
    if history.readings.by_sensor[index].readings.is_empty() {
      found.push("sensor {sensor.name} has no readings")
    }
  }

  found
}

// Outlets are often logged a little apart, but one that's later than this may have been forgotten.
const max_late_start = 1h

// Returns the outlets whose first rows come long after that of another outlet on the same line.
fn late_outlets(line: Line, flows: Flows) -> List<Size> {
  outlets = line.outlets().values()
  var earliest = List.filled(line.stages.size, flows.end)
  for outlet in outlets {
    edit first = earliest[line.head_of(outlet)]
    first = min(first, flows.meters[outlet].start)
  }

  outlets.filter(
    outlet => flows.meters[outlet].start - earliest[line.head_of(outlet)] > max_late_start.micros()
  )
}

fn first_few(names: [Text]) -> Text {
  shown = names.first_items(5)
  shown.join(", ")
    + if shown.size < names.size { " and {names.size - shown.size} more" } else { "" }
}
