// Refuses a flow log that's silent for too long. A rate holds until the next row, so a mistyped
// date or a logger that stopped would invent weight.
import time { format_duration }
import ./mistake { Mistake }
import ./timeline { Entry }
import ./units { Rate, Tick, timestamp }

// Returns the time of the last row of any outlet, if there's no long silence before it.
pub fn checked_end(logs: [List<Entry<Rate>>], max_gap: Duration) -> Tick {
  claim if succeeds { has_no_silence(logs, result, max_gap) }

  times = row_times(logs)
  refuse_silence(times, max_gap)
  times.last() else panic("a line has an outlet, and each has a row")
}

// Returns the times of all the outlets' rows, in order.
fn row_times(logs: [List<Entry<Rate>>]) -> List<Tick> {
  claim every time in result { has_row_at(logs, time) }
  claim every log in logs {
    every row in log { result.has(row.time) }
  }

  var times = List<Tick>()
  for log in logs {
    for row in log { times.push(row.time) }
  }

  times.sort_by_int(time => time)
  times
}

fn refuse_silence(times: [Tick], max_gap: Duration) {
  claim succeeds == every i in 1..times.size { times[i] - times[i - 1] <= max_gap.micros() }

  for at in 1..times.size {
    if times[at] - times[at - 1] > max_gap.micros() {
      fail Mistake {
        message: "no outlet has a row between {timestamp(times[at - 1])} and {timestamp(times[at])}, which is longer than the line's max_flow_gap of {format_duration(max_gap)}",
      }
    }
  }
}

// Each moment from any row until `end` lies between two rows that are close enough.
pub spec fn has_no_silence(logs: [List<Entry<Rate>>], end: Int, max_gap: Duration) -> Bool {
  every log in logs {
    every row in log {
      every time in row.time..end { is_between_close_rows(logs, time, max_gap) }
    }
  }
}

spec fn has_row_at(logs: [List<Entry<Rate>>], time: Int) -> Bool {
  any log in logs {
    any row in log { row.time == time }
  }
}

spec fn is_between_close_rows(logs: [List<Entry<Rate>>], time: Int, max_gap: Duration) -> Bool {
  any before: Int {
    any after: Int {
      has_row_at(logs, before)
        and has_row_at(logs, after)
        and before <= time < after
        and after - before <= max_gap.micros()
    }
  }
}
