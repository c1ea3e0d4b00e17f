// Collects the sensors' readings from any number of logs.
import ./line { Line }
import ./mistake { Mistake }
import ./rows { Row }
import ./series { Series }
import ./timeline { Entry }

pub type Collector { sensors: Map<Text, List<Entry<F64>>>, strangers: Set<Text> }

pub data Readings {
  by_sensor: List<Series>,  // in the order of the line's sensors
  strangers: List<Text>,    // the sensors that were logged, but that the line doesn't have
}

// Each sensor's gaps are judged by its own limit.
pub spec fn Readings.fits(self, line: Line) -> Bool {
  @by_sensor.size == line.sensors.size
    and every index, sensor in line.sensors { @by_sensor[index].max_gap == sensor.max_gap }
}

// Far above any real reading. It keeps the weighted sums finite.
const max_value = 1e100

pub fn Collector.new(line: Line) -> Collector {
  Collector {
    sensors: Map.of(line.sensors, sensor => (sensor.name, List<Entry<F64>>())),
    strangers: Set(),
  }
}

pub fn Collector.read<E>(edit self, next_chunk: fn() -> List<u8>? fails E, warn: fn(Mistake)) {
  rows.each_row(() => next_chunk(), ["time", "sensor", "value"], :leave_out, warn, row => {
    if edit @sensors.get(row.text(1)) is some(log) {
      time = row.time(0)
      if read_value(row, 2) is some(value) { log.push(Entry { time, value }) }
    } else if not @strangers.has(row.text(1)) {
      @strangers.add(row.text(1))
    }
  })
}

// An empty cell is a reading that failed, which is the same as none.
fn read_value(row: Row, column: Size) -> F64? {
  text = row.text(column)
  if text.is_empty() { return none }
  if text.to_float() is some(value) and value.abs() <= max_value { return value }
  fail row.mistake("\"{text}\" isn't a number from -1e100 to 1e100. Leave a failed reading empty")
}

pub fn Collector.finish(take self, line: Line) -> Readings {
  claim if succeeds { result.fits(line) }

  var by_sensor = List<Series>()
  for sensor in line.sensors {
    var log = @sensors.swap_remove(sensor.name) else panic("each sensor has a log")
    timeline.put_in_order("sensor {sensor.name}", edit log)
    by_sensor.push(Series { readings: log, max_gap: sensor.max_gap })
  }

  Readings { by_sensor, strangers: @strangers.keys() }
}
