// Reads the plant's CSV logs a row at a time, since one may be larger than memory.
import csv
import streams
import system
import time
import ./mistake { Mistake }
import ./units { Tick }

// A row's cells, in the order of the columns that were asked for.
pub type Row { cells: [Text], positions: [Size], pub readonly line_number: Int }

pub fn Row.text(self, column: Size) -> Str { @cells[@positions[column]].trim() }

// A time has to have an offset, since a local time is ambiguous when the clocks go back.
pub fn Row.time(self, column: Size) -> Tick {
  moment = time.parse(@text(column)) else fail @mistake(
    "\"{@text(column)}\" isn't a time such as 2027-01-08T06:00:00Z or 2027-01-08T07:00:00+01:00"
  )
  moment.micros()
}

pub fn Row.outlet(self, column: Size, outlets: Map<Text, Size>) -> Size {
  outlets.get(@text(column))
    else fail @mistake("\"{@text(column)}\" isn't an outlet, which is a stage that feeds no other")
}

pub fn Row.mistake(self, take message: Text) -> Mistake {
  Mistake { message, line_number: @line_number }
}

// What becomes of a last row with no line break after it. Nothing can tell whether it's whole.
pub table CutRow | fate: Str {
  leave_out      | "It's left out"
  keep           | "It's read as it is"
}

// Passes `handle` each row after the header. Other columns, and rows of empty cells, are skipped.
pub fn each_row<E>(
  next_chunk: fn() -> List<u8>? fails E,
  columns: [Str],
  cut_row: CutRow,
  warn: fn(Mistake),
  handle: fn(Row) fails Mistake,
) {
  var lines = streams.LineReader.new(system.no_limit), reader = csv.line_reader(',')
  var header: Header? = none
  while lines.next(() => next_chunk()) catch streams.LineTooLong(_) { panic("there's no limit") } {
    // This comes before any parsing, since a cut can fall inside a quoted cell or a character.
    if header is not none and not lines.line_with_ending().ends_with("\n") {
      if not lines.line().utf8_lossy().is_blank() {
        warn(Mistake {
          message: "the last row has no line break, so it may be cut short. {cut_row.fate}",
          line_number: lines.number,
        })
      }

      if cut_row is :leave_out { break }
    }

    // A power cut can leave zero bytes in place of whole rows, which would join the next one.
    if lines.line().has(0) {
      fail Mistake {
        message: "this line has a zero byte, so the file is damaged or isn't UTF-8",
        line_number: lines.number,
      }
    }

    if not read_row(edit reader, lines) { continue }
    if reader.row.all(cell => cell.is_blank()) { continue }

    if header is some(known) {
      row = Row { cells: reader.row, positions: known.positions, line_number: reader.line }
      if reader.row.size != known.width {
        fail row.mistake("the header has {known.width} cells, but this row has {reader.row.size}")
      }

      handle(row)
    } else {
      header = read_header(reader, columns)
    }
  }

  if header is none {
    fail Mistake { message: "expected the header {columns.join(",")}" }
  }
}

data Header { positions: List<Size>, width: Size }

fn read_header(reader: csv.LineReader, columns: [Str]) -> Header {
  var positions = List<Size>()
  for column in columns {
    position = reader.row.find_where(name => name.trim() == column)
    if position is some(found) and reader.row.count(name => name.trim() == column) == 1 {
      positions.push(found)
    } else {
      fail Mistake {
        message: "the header needs one column named {column}",
        line_number: reader.line,
      }
    }
  }

  Header { positions, width: reader.row.size }
}

// Returns false for an empty line. CSV would let a quoted cell go on to later lines, but then two
// stray quotes could swallow the rows between them.
fn read_row(edit reader: csv.LineReader, lines: streams.LineReader) -> Bool {
  outcome = reader.add_line(lines.line_with_ending())
  if outcome is :invalid(kind) {
    fail Mistake { message: "{kind.message()}", line_number: lines.number }
  }

  if reader.is_mid_row() or lines.line().has('\r') {
    fail Mistake {
      message: "a quote isn't closed, and a cell can't have a line break",
      line_number: lines.number,
    }
  }

  outcome is :row
}
