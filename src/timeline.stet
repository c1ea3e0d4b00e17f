// The values that were logged for one sensor or one outlet.
import ./mistake { Mistake }
import ./units { Tick, timestamp }

pub data Entry<T> { time: Tick, value: T }

// Sorts the entries by time. Exports often overlap, so a repeated entry counts once, but there's no
// choosing between two values for the same moment.
pub fn put_in_order<T: Equal + Plain>(name: Str, edit entries: List<Entry<T>>) {
  entries.sort_by_int(entry => entry.time)
  for at in 1..entries.size {
    if entries[at].time == entries[at - 1].time and entries[at].value != entries[at - 1].value {
      fail Mistake { message: "{name} has two different values at {timestamp(entries[at].time)}" }
    }
  }

  entries.dedup_by(entry => entry.time)
}
