// Time, flow and mass, as whole numbers in units that make rate × time = mass exact.
import time

// A microsecond, counted from the start of 1970.
pub type Tick = Int where -(1 << 59) <= it <= 1 << 59

// Milligrams per hour.
pub type Rate = Int where it >= 0

// What a rate of 1 carries in one tick.
pub type Mass = i128

pub const mass_per_gram = 3_600_000_000_000

// The ticks from `from` up to, but not including, `to`.
pub data Span { from: Tick, to: Tick } where from < to

pub fn Span.length(self) -> Int { @to - @from }

// Returns the nearest millisecond, which is as fine as any time that's written.
pub fn timestamp(tick: Tick) -> time.Timestamp {
  time.Timestamp.of(Moment.from_ms((tick + 500).floor_div(1000)))
}
