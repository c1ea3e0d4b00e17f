import ./model { Plant }
import ./model_files { line_json, names }
import ./samples { clock, read_history }

// Each outlet's first row is on the hour, or a tick later. It has another row at the end.
test "an outlet is warned of just if it starts over an hour after one that shares a stage" (
  seed: u32,
  starts: [(u8, Bool); 5],
) {
  plant = model.random_plant(seed)
  firsts = starts.map(((hours, is_later)) => samples.tick(3600 * Int(hours % 3)) + Int(is_later))
  var flows_csv = "time,outlet,kg_per_hour\n", expected = List<Text>()
  for outlet in plant.outlets {
    name = names[outlet]
    flows_csv.add("{clock(9000)},{name},1\n{Moment.epoch() + 1us * firsts[outlet]},{name},0\n")
    is_late = plant.outlets.any(
      other => firsts[outlet] - firsts[other] > samples.tick(3600)
        and plant.path_to(other).any(stage => plant.path_to(outlet).has(stage))
    )
    if is_late {
      expected.push("outlet {name} has no flow row until {timestamp(firsts[outlet])}")
    }
  }

  line_file = line_json(Plant { ..plant, sensors: [] })
  history = read_history(line_file, flows_csv, "spool,outlet,start,end\n", "time,sensor,value\n")
  expect about(history).map(warning => Text(warning.cut(',').0)) == expected
}
