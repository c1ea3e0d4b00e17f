// Writes a model's plant as the program's input files, so that the model needn't know of them.
import ./history { History }
import ./model { Plant, Sensor, duration }
import ./samples { clock, read_history }

pub const names: [Str; 5] = ["a", "b", "c", "d", "e"]

pub fn name_of(sensor: Sensor) -> Text { "{names[sensor.stage]} {sensor.place}" }

pub fn line_json(plant: Plant) -> Text {
  stages = List.filled_by(
    names.size,
    stage => samples.stage(
      names[stage],
      kg: F64(plant.capacities[stage]) / 1000.0,
      from: plant.feeds[stage].map(feed => names[feed]),
      min_stay: plant.stay_limits[stage].low.map(ms => 1ms * ms),
      max_stay: plant.stay_limits[stage].high.map(ms => 1ms * ms),
    ),
  )
  sensors = plant.sensors.map(
    sensor => samples.sensor(
      name_of(sensor),
      names[sensor.stage],
      sensor.place,
      max_gap: 1s * sensor.max_gap,
      low: sensor.limits.low.map(value => F64(value)),
      high: sensor.limits.high.map(value => F64(value)),
      grace: sensor.grace.map(seconds => 1s * seconds),
    )
  )
  samples.line_json(stages, sensors)
}

pub fn history_of(plant: Plant) -> History {
  // A run ends at the flow log's last row, and the model's last rates start a second before its
  // end. So this adds a row there, for which any outlet and any rate would do.
  var flows_csv = "time,outlet,kg_per_hour\n{clock(duration)},{names[plant.outlets[0]]},0\n"
  var windings_csv = "spool,outlet,start,end\n", readings_csv = "time,sensor,value\n"
  for outlet in plant.outlets {
    for second, rate in plant.rates[outlet] {
      if second >= plant.logged_from[outlet] {
        flows_csv.add("{clock(second)},{names[outlet]},{F64(rate) * 3.6}\n")
      }

      seconds = plant.spools[outlet].count(spool => spool == second)
      if seconds > 0 {
        windings_csv.add(
          "{names[outlet]}{second},{names[outlet]},{clock(second)},{clock(second + seconds)}\n"
        )
      }
    }
  }

  for sensor in plant.sensors {
    for second, value in sensor.readings {
      readings_csv.add(
        "{clock(second)},{name_of(sensor)},{value.map(known => "{known}") else ""}\n"
      )
    }
  }

  read_history(line_json(plant), flows_csv, windings_csv, readings_csv)
}
