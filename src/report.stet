// The records as text for a person to read.
import printf
import time { Timestamp }
import unicode
import ./conditions { Gap, SensorRecord }
import ./quality { Quality }
import ./records { Record, SpoolRecord }
import ./stays { Period, Seconds, StageRecord }

pub fn text(record: Record) -> Text {
  match record {
    :spool(spool) => spool_text(spool)
    :waste(waste) =>
      line("Waste from {waste.outlet}: {grams(waste.grams)}, {between(waste.start, waste.end)}")
    :total(total) => line(
      "Total from {total.outlet}: {grams(total.grams)} = {grams(total.spool_grams)} on spools + {grams(total.waste_grams)} of waste"
    )
  }
}

fn spool_text(spool: SpoolRecord) -> Text {
  var body = ""
  if not spool.is_whole {
    body.add(line("This is only the part that was wound during the flow log."))
  }

  body.add(stage_table(spool.stages))
  if not spool.sensors.is_empty() { body.add(sensor_table(spool.sensors)) }
  for sensor in spool.sensors {
    for gap in sensor.gaps {
      body.add(line("Gap: {sensor.sensor} is unknown {gap_text(gap)}"))
    }
  }

  if spool.quality is some(judged) { body.add(quality_text(judged)) }

  title = "Spool {spool.spool} from {spool.outlet}: {grams(spool.grams)}, {between(spool.start, spool.end)}"
  indented = body.lines().map(row => "  {row}\n").join("")
  "\n{line(title)}{indented}\n"
}

fn stage_table(stages: [StageRecord]) -> Text {
  header: List<Text> = ["stage", "traced", "first in", "last out", "min stay", "average", "max"]
  rows = [header] + stages.map(stage_row)
  unicode.format_table(rows, [:left, :right, :left, :left, :right, :right, :right])
}

fn stage_row(stage: StageRecord) -> List<Text> {
  [
    stage.stage,
    "{stage.traced_percent}%",
    stage.entered.map(period => clock(period.first)) else "unknown",
    stage.left.map(period => clock(period.last)) else "unknown",
    stage.stay_seconds.map(stay => duration(stay.min)) else "unknown",
    stage.stay_seconds.map(stay => duration(stay.average)) else "unknown",
    stage.stay_seconds.map(stay => duration(stay.max)) else "unknown",
  ]
}

fn sensor_table(sensors: [SensorRecord]) -> Text {
  header: List<Text> = ["sensor", "known", "min", "average", "max"]
  unicode.format_table([header] + sensors.map(sensor_row), [:left, :right, :right, :right, :right])
}

fn sensor_row(sensor: SensorRecord) -> List<Text> {
  [
    sensor.sensor,
    "{sensor.known_percent}%",
    value(sensor.min),
    value(sensor.average),
    value(sensor.max),
  ]
}

fn quality_text(judged: Quality) -> Text {
  var lines = line(
    "Verdict: {judged.verdict}, {grams(judged.good_grams)} good + {grams(judged.out_grams)} out + {grams(judged.unknown_grams)} unknown"
  )
  for finding in judged.findings {
    lines.add(
      line(
        "Finding: {finding.name} {finding.problem} from {grams(finding.from_gram)} to {grams(finding.to_gram)}"
      )
    )
  }

  lines
}

fn gap_text(gap: Gap) -> Text {
  match (gap.last_reading, gap.next_reading) {
    (some(last), some(next)) => "from {between(last, next)}"
    (some(last), none) => "after {clock(last)}"
    (none, some(next)) => "before {clock(next)}"
    (none, none) => "throughout"
  }
}

// Names come from the input files, and mustn't be able to steer the terminal.
fn line(words: Str) -> Text { "{printf.replace_control_chars(words)}\n" }

fn value(reading: F64?) -> Text { reading.map(known => "{known}") else "unknown" }

fn grams(count: Int) -> Text { "{count.with_commas()} g" }

fn between(from: Timestamp, to: Timestamp) -> Text { "{clock(from)} to {clock(to)}" }

fn clock(stamp: Timestamp) -> Text { stamp.format_fixed(0) }

fn duration(length: Seconds) -> Text {
  seconds = length.to_int(:half_up)
  "{seconds / 3600}:{(seconds / 60 % 60).zero_pad(2)}:{(seconds % 60).zero_pad(2)}"
}
