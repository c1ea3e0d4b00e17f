// When a spool's material was in a stage, and for how long.
import json { Json }
import time { Timestamp }
import ./trace { Crossing, Passage, Portion }
import ./units { Percent, timestamp }

// The times are those of the traced material, and are none if there's none.
pub data StageRecord {
  stage: Text,
  traced_percent: Percent,
  entered: Period?,
  left: Period?,
  stay_seconds: Stay?,
}

pub StageRecord is Json { writes_null = true }

// When the first of the material passed, and when the last did.
pub data Period { first: Timestamp, last: Timestamp }

// The average is by mass.
pub data Stay { min: Seconds, average: Seconds, max: Seconds }

pub type Seconds = Decimal(3)

pub fn describe(stage: Str, crossing: Crossing) -> StageRecord {
  // However little is untraced, the record shows it.
  claim (result.traced_percent == 100)
    == (not crossing.passages.is_empty() and crossing.untraced == 0)

  // No time of entry and no stay is given unless something was traced.
  claim (result.entered is none) == crossing.passages.is_empty()
  claim (result.stay_seconds is none) == crossing.passages.is_empty()

  traced = crossing.passages.sum(passage => passage.mass)
  StageRecord {
    stage,
    traced_percent: units.percent(
      crossing.share_of(traced),
      is_all: traced > 0 and crossing.untraced == 0,
    ),
    entered: period(crossing.entering()),
    left: period(crossing.leaving),
    stay_seconds: stay(crossing.passages),
  }
}

fn period(portions: [Portion]) -> Period? {
  first = try portions.min_by(portion => portion.span.from)
  last = try portions.max_by(portion => portion.span.to)
  Period { first: timestamp(first.span.from), last: timestamp(last.span.to) }
}

// Within a passage the stay changes evenly, so its ends give both the extremes and the average.
fn stay(passages: [Passage]) -> Stay? {
  if passages.is_empty() { return none }

  var shortest = Int.max_value(), longest = Int.min_value(), total = 0.0, mass = 0.0
  for passage in passages {
    head = passage.left.from - passage.entered.from
    tail = passage.left.to - passage.entered.to
    shortest = min(shortest, min(head, tail))
    longest = max(longest, max(head, tail))
    total += F64(passage.mass) * F64(head + tail) / 2.0
    mass += F64(passage.mass)
  }

  Stay {
    min: seconds(shortest),
    average: seconds(Int((total / mass).round())),
    max: seconds(longest),
  }
}

fn seconds(ticks: Int) -> Seconds { Seconds.units(units.nearest_ms(ticks)) }
