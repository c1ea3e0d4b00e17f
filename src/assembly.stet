// Puts the records together from the ledger, the traces, the sensors' conditions and the verdicts.
import parallel
import ./conditions { SensorRecord }
import ./exposure { Exposure }
import ./history { History }
import ./ledger { Lot, Spool }
import ./line { Place }
import ./marked_line { MarkedLine }
import ./records { Record, SpoolRecord, TotalRecord, WasteRecord }
import ./spool_quality { quality_of }
import ./stays
import ./trace { Crossing }
import ./units { timestamp }

// Enough to keep every core busy, without holding all the records in memory.
const lots_per_batch = 512

// Passes on the spools and the waste in the order that they started, and then each outlet's total.
pub fn each_record<E>(history: History, handle: fn(Record) fails E) {
  var all_lots = List<(Size, Lot)>(), totals = List<TotalRecord>()
  for _, outlet in history.line.outlets() {
    lots = ledger.divide(
      history.flows.meters[outlet],
      history.flows.end,
      history.windings.by_stage[outlet],
    )
    totals.push(total_record(history, outlet, lots))
    for lot in lots { all_lots.push((outlet, lot)) }
  }

  marked = MarkedLine(history.line, history.flows, history.readings)
  all_lots.sort_by_int(((_, lot)) => lot.span.from)
  for batch in all_lots.chunks(lots_per_batch) {
    for made in parallel.map(batch, ((outlet, lot)) => lot_record(history, marked, outlet, lot)) {
      if made is some(record) { handle(record) }
    }
  }

  for total in totals { handle(:total(total)) }
}

// Waste of no weight, as during a stoppage, has no record.
fn lot_record(history: History, marked: MarkedLine, outlet: Size, lot: Lot) -> Record? {
  if lot.spool is some(spool) {
    return :spool(spool_record(history, marked, outlet, spool, lot))
  }

  if lot.grams > 0 { :waste(waste_record(history, outlet, lot)) } else { none }
}

fn spool_record(
  history: History,
  marked: MarkedLine,
  outlet: Size,
  spool: Spool,
  lot: Lot,
) -> SpoolRecord {
  var crossings = trace.trace(history.line, history.flows, outlet, lot.span)
  crossings.reverse()
  SpoolRecord {
    spool: spool.id,
    outlet: history.line.stages[outlet].name,
    start: timestamp(lot.span.from),
    end: timestamp(lot.span.to),
    grams: Int(lot.grams),
    is_whole: spool.is_whole,
    stages: crossings.map(
      crossing => stays.describe(history.line.stages[crossing.stage].name, crossing)
    ),
    sensors: crossings.flat_map(crossing => sensor_records(history, crossing)),
    quality: quality_of(history, marked, outlet, spool, lot),
  }
}

fn sensor_records(history: History, crossing: Crossing) -> List<SensorRecord> {
  // Finding the spool's material is slow, so all the sensors in one place share that work.
  claim before exposure.at_place(_, place) { exposure.at_place(_, place) never called }

  var records = List<SensorRecord>(), exposures = Map<Place, Exposure>()
  for index, sensor in history.line.sensors {
    invariant every place, seen in exposures { identical(seen, exposure.at_place(crossing, place)) }
    invariant every place: Place {
      exposures.has(place) or exposure.at_place(_, place) never called
    }

    if sensor.stage != crossing.stage { continue }
    seen = exposures.get_or_insert_by(sensor.place, () => exposure.at_place(crossing, sensor.place))
    records.push(conditions.describe(sensor, history.readings.by_sensor[index], crossing, seen))
  }

  records
}

fn waste_record(history: History, outlet: Size, lot: Lot) -> WasteRecord {
  WasteRecord {
    outlet: history.line.stages[outlet].name,
    start: timestamp(lot.span.from),
    end: timestamp(lot.span.to),
    grams: Int(lot.grams),
  }
}

fn total_record(history: History, outlet: Size, lots: [Lot]) -> TotalRecord {
  claim result.spool_grams + result.waste_grams == result.grams
  claim result.grams == lots.sum(lot => lot.grams)
  claim result.waste_grams == lots.filter(lot => lot.spool is none).sum(lot => lot.grams)

  TotalRecord {
    outlet: history.line.stages[outlet].name,
    start: timestamp(history.flows.meters[outlet].start),
    end: timestamp(history.flows.end),
    grams: lots.sum(lot => Int(lot.grams)),
    spool_grams: lots.sum(lot => if lot.spool is none { 0 } else { Int(lot.grams) }),
    waste_grams: lots.sum(lot => if lot.spool is none { Int(lot.grams) } else { 0 }),
  }
}
