// A rate that changes with the weather, such as the rain's. Rates are in cm/h.
import ./ticks { Time }

pub type Rate = F64 where it >= 0.0, "can't be negative", it <= 1e6, "can't be above 1,000,000"

// The rate is steady from `from` until just before `to`.
pub data Period { from: Time, to: Time, rate: Rate } where from < to

// The rate is 0 between the periods.
pub type Schedule { pub readonly periods: List<Period> = [] }
  claim every i in 0..@periods.size {
    every j in i + 1..@periods.size { @periods[i].to <= @periods[j].from }
  }

// Returns false, and adds nothing, if the period starts before the last one ends.
pub fn Schedule.add(edit self, period: Period) -> Bool {
  claim result == (old @periods).all(earlier => earlier.to <= period.from)
  claim identical(@periods, if result { old @periods + [period] } else { old @periods })

  if @periods.last() is some(last) and last.to > period.from { return false }
  @periods.push(period)
  true
}

pub fn Schedule.empty() -> Schedule { Schedule {} }

// A stretch of unchanging weather. `until` is none if it never changes again.
pub data Spell { rate: Rate, until: Time? }

pub fn Schedule.spell_at(self, time: Time) -> Spell {
  claim if result.until is some(until) { time < until }

  // A period either is the spell, or lies wholly outside it.
  claim every period in @periods {
    if period.from <= time < period.to {
      identical(result.rate, period.rate) and result.until == period.to
    } else {
      period.to <= time or (result.until is some(until) and until <= period.from)
    }
  }

  claim result.rate == 0.0 or @periods.any(period => period.from <= time < period.to)

  next = @periods.get(@periods.partition_point(period => period.to <= time))
    else return Spell { rate: 0.0, until: none }
  if time < next.from { return Spell { rate: 0.0, until: next.from } }
  Spell { rate: next.rate, until: next.to }
}
