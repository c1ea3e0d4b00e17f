// The records that the quality system gets, as JSON with one record on each line.
import json { Json }
import parallel
import time { Timestamp }
import ./conditions { SensorRecord }
import ./exposure { Exposure }
import ./history { History }
import ./intervals { Interval }
import ./ledger { Lot, Spool }
import ./line { Place }
import ./marked_line { MarkedLine }
import ./marks { Problem, is_marked }
import ./meter
import ./pieces { Spot }
import ./quality { Quality }
import ./stays { StageRecord }
import ./trace { Crossing }
import ./units { Mass, timestamp }

pub type Record = spool(SpoolRecord) | waste(WasteRecord) | total(TotalRecord)

pub data SpoolRecord {
  spool: Text,
  outlet: Text,
  start: Timestamp,
  end: Timestamp,
  grams: Int,
  is_whole: Bool,
  stages: List<StageRecord>,    // in the order that the material crossed them
  sensors: List<SensorRecord>,  // those in these stages
  quality: Quality?,            // none if nothing on its path has a limit
}

pub data WasteRecord { outlet: Text, start: Timestamp, end: Timestamp, grams: Int }

pub data TotalRecord {
  outlet: Text,
  start: Timestamp,
  end: Timestamp,
  grams: Int,
  spool_grams: Int,
  waste_grams: Int,
}

pub Record is Json { tag = :member("type") }

pub fn Record.json_line(self) -> Text { "{json.encode(self)}\n" }

// Enough to keep every core busy, without holding all the records in memory.
const lots_per_batch = 512

// Passes on the spools and the waste in the order that they started, and then each outlet's total.
pub fn each_record<E>(history: History, handle: fn(Record) fails E) {
  var all_lots = List<(Size, Lot)>(), totals = List<TotalRecord>()
  for _, outlet in history.line.outlets() {
    lots = ledger.divide(
      history.flows.meters[outlet],
      history.flows.end,
      history.windings.by_stage[outlet],
    )
    totals.push(total_record(history, outlet, lots))
    for lot in lots { all_lots.push((outlet, lot)) }
  }

  marked = MarkedLine(history.line, history.flows, history.readings)
  all_lots.sort_by_int(((_, lot)) => lot.span.from)
  for batch in all_lots.chunks(lots_per_batch) {
    for made in parallel.map(batch, ((outlet, lot)) => lot_record(history, marked, outlet, lot)) {
      if made is some(record) { handle(record) }
    }
  }

  for total in totals { handle(:total(total)) }
}

// Waste of no weight, as during a stoppage, has no record.
fn lot_record(history: History, marked: MarkedLine, outlet: Size, lot: Lot) -> Record? {
  if lot.spool is some(spool) {
    return :spool(spool_record(history, marked, outlet, spool, lot))
  }

  if lot.grams > 0 { :waste(waste_record(history, outlet, lot)) } else { none }
}

fn spool_record(
  history: History,
  marked: MarkedLine,
  outlet: Size,
  spool: Spool,
  lot: Lot,
) -> SpoolRecord {
  var crossings = trace.trace(history.line, history.flows, outlet, lot.span)
  crossings.reverse()
  SpoolRecord {
    spool: spool.id,
    outlet: history.line.stages[outlet].name,
    start: timestamp(lot.span.from),
    end: timestamp(lot.span.to),
    grams: Int(lot.grams),
    is_whole: spool.is_whole,
    stages: crossings.map(
      crossing => stays.describe(history.line.stages[crossing.stage].name, crossing)
    ),
    sensors: crossings.flat_map(crossing => sensor_records(history, crossing)),
    quality: quality_of(history, marked, outlet, spool, lot),
  }
}

fn quality_of(
  history: History,
  marked: MarkedLine,
  outlet: Size,
  spool: Spool,
  lot: Lot,
) -> Quality? {
  // Each problem that reaches a spot of the spool is in a finding, so that gram isn't good.
  spec flow = history.flows.meters[outlet]
  claim every name: Text {
    every problem: Problem {
      every spot: Spot {
        if lot.grams > 0
            and flow.flowed(lot.span.from) <= spot.bit < flow.flowed(lot.span.to)
            and marked.reach(history.line, history.flows, outlet, name, problem, spot) {
          result is some(judged)
            and quality.is_found(
              judged.findings,
              name,
              problem,
              quality.gram_at(spot.bit, flow.flowed(lot.span.from), lot.grams),
            )
        }
      }
    }
  }

  // Each gram of a finding has some of the spool's own material, which that problem reaches.
  claim if result is some(judged) and flow.flowed(lot.span.from) < flow.flowed(lot.span.to) {
    every finding in judged.findings {
      every gram in finding.from_gram..finding.to_gram {
        any spot: Spot {
          flow.flowed(lot.span.from) <= spot.bit < flow.flowed(lot.span.to)
            and quality.gram_at(spot.bit, flow.flowed(lot.span.from), lot.grams) == gram
            and marked.reach(
              history.line, history.flows, outlet, finding.name, finding.problem, spot,
            )
        }
      }
    }
  }

  claim if result is some(judged) {
    judged.good_grams + judged.out_grams + judged.unknown_grams == lot.grams
      and if judged.verdict == :pass { spool.is_whole and judged.good_grams == lot.grams }
  }

  start = history.flows.meters[outlet].position_at(lot.span.from)
  end = history.flows.meters[outlet].position_at(lot.span.to)

  proof meter.flowed_is_bounded(flow, lot.span.to)

  // An interval can't be empty. A spool with no material has 0 g, so it gets no findings.
  wound = Interval { low: start, high: max(end, start + 1) }
  found = marked.leaving(history.line, history.flows, outlet, wound)
  prove every mark in found {
    every spot: Spot {
      if start < end and spot.is_in_any(mark.pieces) {
        start <= spot.bit < end
          and marked.reach(history.line, history.flows, outlet, mark.name, mark.problem, spot)
      }
    }
  } by {
    prove if spot.is_in_any(mark.pieces) { is_marked(found, mark.name, mark.problem, spot) }
  }

  if found.is_empty() { none } else { quality.judge(found, start, Int(lot.grams), spool.is_whole) }
}

fn sensor_records(history: History, crossing: Crossing) -> List<SensorRecord> {
  // Finding the spool's material is slow, so all the sensors in one place share that work.
  claim before exposure.at_place(_, place) { exposure.at_place(_, place) never called }

  var records = List<SensorRecord>(), exposures = Map<Place, Exposure>()
  for index, sensor in history.line.sensors {
    invariant every place, seen in exposures { identical(seen, exposure.at_place(crossing, place)) }
    invariant every place: Place {
      exposures.has(place) or exposure.at_place(_, place) never called
    }

    if sensor.stage != crossing.stage { continue }
    seen = exposures.get_or_insert_by(sensor.place, () => exposure.at_place(crossing, sensor.place))
    records.push(conditions.describe(sensor, history.readings.by_sensor[index], crossing, seen))
  }

  records
}

fn waste_record(history: History, outlet: Size, lot: Lot) -> WasteRecord {
  WasteRecord {
    outlet: history.line.stages[outlet].name,
    start: timestamp(lot.span.from),
    end: timestamp(lot.span.to),
    grams: Int(lot.grams),
  }
}

fn total_record(history: History, outlet: Size, lots: [Lot]) -> TotalRecord {
  claim result.spool_grams + result.waste_grams == result.grams
  claim result.grams == lots.sum(lot => lot.grams)
  claim result.waste_grams == lots.filter(lot => lot.spool is none).sum(lot => lot.grams)

  TotalRecord {
    outlet: history.line.stages[outlet].name,
    start: timestamp(history.flows.meters[outlet].start),
    end: timestamp(history.flows.end),
    grams: lots.sum(lot => Int(lot.grams)),
    spool_grams: lots.sum(lot => if lot.spool is none { 0 } else { Int(lot.grams) }),
    waste_grams: lots.sum(lot => if lot.spool is none { Int(lot.grams) } else { 0 }),
  }
}
