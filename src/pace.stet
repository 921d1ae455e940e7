// Every rule for how long a timestep is. It's halved after a failure and grown again after a
// success, held back while water is moving fast, and shortened as a shower starts or ends.
import ./column { Column }
import ./picard { Step }
import ./schedule { Rate }
import ./ticks { Span }

pub data Limits { min: Span, first: Span, max: Span } where min <= first <= max

pub type Pace { pub readonly limits: Limits, pub readonly planned: Span }
  claim @limits.min <= @planned <= @limits.max

pub fn Pace.new(limits: Limits) -> Pace { Pace { limits, planned: limits.first } }

// The length of the next step, when something happens after `remaining`.
pub fn Pace.length(self, remaining: Span) -> Span {
  claim result <= remaining and result <= @limits.max
  claim if remaining >= 2 * @planned { result == @planned }

  if remaining <= @planned { return remaining }

  // Two even steps are better than a full one and a sliver.
  min(@planned, remaining.ceil_div(2))
}

// Plans half of a step that failed. Returns false if that would be too short.
pub fn Pace.halve(edit self, failed: Span) -> Bool {
  require failed <= @limits.max
  claim result == (failed / 2 >= @limits.min)
  claim @planned == if result { failed / 2 } else { old @planned }
  claim @limits == old @limits

  if failed / 2 < @limits.min { return false }
  @planned = failed / 2
  true
}

// The weather from the end of a step on. `evaporation` is the potential rate, and `rain_lasts` is
// the time until the rain next changes.
pub data Outlook { rain: Rate, evaporation: Rate, rain_lasts: Int }

// Plans the step after one that was kept, which took the column from `start` in this many hours.
pub fn Pace.plan_after(edit self, start: Column, step: Step, hours: F64, outlook: Outlook) {
  claim @limits == old @limits

  @grow(step.iterations)

  // A change of rain can add its whole size to the next step's turnover.
  past_rain = step.surface.rain
  @keep_up_with(step.column.moved_since(start) / hours + (outlook.rain - past_rain).abs())

  if outlook.may_flood(past_rain, step.column) or outlook.starts_to_dry(past_rain) {
    @ease_into(outlook.rain_lasts)
  }
}

// Even a hard step is followed by a little growth, or a run whose steps were all hard would crawl.
fn Pace.grow(edit self, iterations: Int) {
  claim @planned > old @planned or @planned == @limits.max
  claim @limits == old @limits

  growth = if iterations <= 10 { @planned.ceil_div(4) } else { @planned.ceil_div(50) }
  @planned = min(@planned + growth, @limits.max)
}

// The turnover, in cm/h, up to which a step may be as long as the limit allows.
const brisk = 4.0

// A step that moves much water smears the wetting front, which then drains too soon. So the longest
// step shrinks in proportion to the turnover: all that the cells gain or lose in an hour.
fn Pace.keep_up_with(edit self, turnover: F64) {
  claim @planned <= old @planned
  claim if turnover <= brisk { @planned == old @planned }
  claim @limits == old @limits

  if turnover > brisk {
    @planned = (F64(@limits.max) * brisk / turnover).to_int_clamped(@limits.min, @planned)
  }
}

// The rain rises to more than some layer can pass.
fn Outlook.may_flood(self, past_rain: Rate, column: Column) -> Bool {
  @rain > past_rain and column.holds_back(@rain)
}

// The rain falls to less than could evaporate.
fn Outlook.starts_to_dry(self, past_rain: Rate) -> Bool { @rain < min(past_rain, @evaporation) }

// A step that the surface floods in takes in too much, and one that it dries out in gives up too
// much. Every shower repeats that, however slight it is. So such a spell of weather starts with a
// step of a 16th of its length, or of the longest step if that's less.
fn Pace.ease_into(edit self, length: Int) {
  claim @planned <= old @planned
  claim @planned <= max(length / 16, @limits.min)
  claim @limits == old @limits

  @planned = (min(length, @limits.max) / 16).clamp(@limits.min, @planned)
}
