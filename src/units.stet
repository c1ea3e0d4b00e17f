// Time, flow and mass, as whole numbers in units that make rate × time = mass exact.
import time

// A microsecond, counted from the start of 1970.
pub type Tick = Int where -(1 << 59) <= it <= 1 << 59

pub const first_tick = -(1 << 59)
pub const last_tick = 1 << 59

// Milligrams per hour.
pub type Rate = Int where it >= 0

// What a rate of 1 carries in one tick.
pub type Mass = i128

pub const mass_per_gram = 3_600_000_000_000

// The ticks from `from` up to, but not including, `to`.
pub data Span { from: Tick, to: Tick } where from < to

pub fn Span.length(self) -> Int { @to - @from }

pub spec fn Span.has(self, time: Int) -> Bool { @from <= time < @to }

pub spec fn Span.encloses(self, part: Span) -> Bool { @from <= part.from and part.to <= @to }

// No time is written more finely than this, which hides the ticks that tracing rounds away.
pub fn nearest_ms(ticks: Int) -> Int { (ticks + 500).floor_div(1000) }

pub fn timestamp(tick: Tick) -> time.Timestamp {
  time.Timestamp.of(Moment.from_ms(nearest_ms(tick)))
}

pub type Percent = Decimal(2)

// Rounds a share of 1 to a percentage, but never up to 100 if anything is missing.
pub fn percent(share: F64, is_all: Bool) -> Percent {
  claim (result == 100) == is_all

  if is_all { 100 } else { Percent.units(min(Int((share * 10_000.0).round()), 9999)) }
}
