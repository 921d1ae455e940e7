// Helpers that build the schedules of rain, evaporation and transpiration.
import ./model { Spell }
import ./schedule { Period, Rate, Schedule }
import ./ticks { Span, Time }

pub fn schedule_of(periods: [Period]) -> Schedule {
  var rates = Schedule.empty()
  for period in periods { expect rates.add(period) }
  rates
}

// One rate from the start.
pub fn steady(rate: Rate, length: Span) -> Schedule {
  schedule_of([Period { from: 0, to: length, rate }])
}

// This period, and the same again after each `interval`, for as long as they start before `end`.
pub fn repeated(first: Period, interval: Span, end: Span) -> Schedule {
  schedule_of(List.filled_by((end - first.from).ceil_div(interval), count => {
    Period { ..first, from: first.from + count * interval, to: first.to + count * interval }
  }))
}

expect repeated(Period { from: 10, to: 12, rate: 1.0 }, 10, 40).periods.map(it => (it.from, it.to))
  == [(10, 12), (20, 22), (30, 32)]

pub fn dry_for(hours: F64) -> Spell { Spell { rain: 0.0, hours } }

pub fn time_of(hours: F64) -> Time {
  ticks.from_hours(hours) else panic("a test's time is in range")
}

// A spell with a rate of 0 is a gap between the periods, as it is in a scenario.
pub fn rates_of(spells: [Spell], rate_of: fn(Spell) -> F64) -> Schedule {
  var periods = List<Period>(), start = 0.0
  for spell in spells {
    period = Period { from: time_of(start), to: time_of(start + spell.hours), rate: rate_of(spell) }
    if period.rate > 0.0 { periods.push(period) }
    start += spell.hours
  }

  schedule_of(periods)
}
