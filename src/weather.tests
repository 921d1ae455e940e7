// Helpers that build the schedules of rain, evaporation and transpiration.
import ./schedule { Period, Rate, Schedule }
import ./ticks { Span }

pub fn schedule_of(periods: [Period]) -> Schedule {
  var rates = Schedule.empty()
  for period in periods { expect rates.add(period) }
  rates
}

// One rate from the start.
pub fn steady(rate: Rate, length: Span) -> Schedule {
  schedule_of([Period { from: 0, to: length, rate }])
}

// This period, and the same again after each `interval`, for as long as they start before `end`.
pub fn repeated(first: Period, interval: Span, end: Span) -> Schedule {
  schedule_of(List.filled_by((end - first.from).ceil_div(interval), count => {
    Period { ..first, from: first.from + count * interval, to: first.to + count * interval }
  }))
}

expect repeated(Period { from: 10, to: 12, rate: 1.0 }, 10, 40).periods.map(it => (it.from, it.to))
  == [(10, 12), (20, 22), (30, 32)]
