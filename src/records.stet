// The records that the quality system gets, as JSON with one record on each line.
import json { Json }
import time { Timestamp }
import ./conditions { SensorRecord }
import ./quality { Quality }
import ./stays { StageRecord }

pub type Record = spool(SpoolRecord) | waste(WasteRecord) | total(TotalRecord)

pub data SpoolRecord {
  spool: Text,
  outlet: Text,
  start: Timestamp,
  end: Timestamp,
  grams: Int,
  is_whole: Bool,
  stages: List<StageRecord>,    // in the order that the material crossed them
  sensors: List<SensorRecord>,  // those in these stages
  quality: Quality?,            // none if nothing on its path has a limit
}

pub data WasteRecord { outlet: Text, start: Timestamp, end: Timestamp, grams: Int }

pub data TotalRecord {
  outlet: Text,
  start: Timestamp,
  end: Timestamp,
  grams: Int,
  spool_grams: Int,
  waste_grams: Int,
}

pub Record is Json { tag = :member("type") }

pub fn Record.json_line(self) -> Text { "{json.encode(self)}\n" }
