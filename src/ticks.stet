// Simulated time is counted in whole microseconds, so that steps land exactly on each change of
// rain and each report, however many there are.

const per_hour = 3_600_000_000
pub const latest = 1_000_000_000 * per_hour

pub type Time = Int where 0 <= it <= latest  // since the start of the run
pub type Span = Int where 1 <= it <= latest

pub fn hours(ticks: Int) -> F64 { F64(ticks) / F64(per_hour) }
pub fn seconds(ticks: Int) -> F64 { F64(ticks) / 1e6 }

// These round to the nearest microsecond, and return none for a time that can't be counted.
pub fn from_hours(count: F64) -> Time? { (count * F64(per_hour)).round().to_int(0, latest) }
pub fn from_seconds(count: F64) -> Time? { (count * 1e6).round().to_int(0, latest) }
