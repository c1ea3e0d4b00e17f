// Reads the log of the outlets' flow rates.
import ./flows { Flows, is_balanced }
import ./line { Line }
import ./mistake { Mistake }
import ./rows { Row }
import ./silences
import ./timeline { Entry }
import ./units { Rate }

// Far above any real line. It keeps the sum of all the outlets' rates in range.
const max_kg_per_hour = 1_000_000

pub fn read<E>(line: Line, next_chunk: fn() -> List<u8>? fails E, warn: fn(Mistake)) -> Flows {
  claim if succeeds { is_balanced(line, result.meters) }

  outlets = line.outlets()
  var logs = List.filled(line.stages.size, List<Entry<Rate>>())
  rows.each_row(() => next_chunk(), ["time", "outlet", "kg_per_hour"], :keep, warn, row => {
    logs[row.outlet(1, outlets)].push(Entry { time: row.time(0), value: read_rate(row, 2) })
  })

  for name, outlet in outlets {
    timeline.put_in_order(name, edit logs[outlet])
    if logs[outlet].is_empty() {
      fail Mistake {
        message: "outlet {name} has no rows. If it was idle, give it one with a rate of 0",
      }
    }
  }

  end = silences.checked_end(logs, line.max_flow_gap)
  Flows { meters: flows.meters_of(line, logs, end), end }
}

fn read_rate(row: Row, column: Size) -> Rate {
  if row.text(column).to_float() is some(kg) and 0.0 <= kg <= F64(max_kg_per_hour) {
    return Int((kg * 1e6).round())
  }

  fail row.mistake("\"{row.text(column)}\" isn't a rate from 0 to {max_kg_per_hour} kg per hour")
}
