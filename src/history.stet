// All that the input files say, once they've been read and checked.
import ./flows { Flows, is_balanced }
import ./line { Line }
import ./readings { Readings }
import ./windings { Windings }

pub type History {
  pub readonly line: Line,
  pub readonly flows: Flows,
  pub readonly windings: Windings,
  pub readonly readings: Readings,
}
  claim is_balanced(@line, @flows.meters) and @readings.fits(@line)

pub fn History.new(
  take line: Line,
  take flows: Flows,
  take windings: Windings,
  take readings: Readings,
) -> History {
  proved require is_balanced(line, flows.meters) and readings.fits(line)

  History { line, flows, windings, readings }
}
