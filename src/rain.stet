// When it rains, and what becomes of the rain. Rates are in cm/h.
import ./ticks { Time }

pub type Rate = F64 where 0.0 <= it <= F64.max_value(), "can't be negative"

// It rains steadily from `from` until just before `to`.
pub data Shower { from: Time, to: Time, rate: Rate } where from < to

// It's dry between the showers.
pub type Rainfall { pub readonly showers: List<Shower> = [] }
  claim every i in 0..@showers.size {
    every j in i + 1..@showers.size { @showers[i].to <= @showers[j].from }
  }

// Returns false, and adds nothing, if the shower starts before the last one ends.
pub fn Rainfall.add(edit self, shower: Shower) -> Bool {
  claim result == (old @showers).all(earlier => earlier.to <= shower.from)
  claim identical(@showers, if result { old @showers + [shower] } else { old @showers })

  if @showers.last() is some(last) and last.to > shower.from { return false }
  @showers.push(shower)
  true
}

pub fn Rainfall.dry() -> Rainfall { Rainfall {} }

// A stretch of unchanging weather. `until` is none if it never changes again.
pub data Spell { rate: Rate, until: Time? }

pub fn Rainfall.spell_at(self, time: Time) -> Spell {
  claim if result.until is some(until) { time < until }

  // A shower either is the spell, or lies wholly outside it.
  claim every shower in @showers {
    if shower.from <= time < shower.to {
      identical(result.rate, shower.rate) and result.until == shower.to
    } else {
      shower.to <= time or (result.until is some(until) and until <= shower.from)
    }
  }

  claim result.rate == 0.0 or @showers.any(shower => shower.from <= time < shower.to)

  next = @showers.get(@showers.partition_point(shower => shower.to <= time))
    else return Spell { rate: 0.0, until: none }
  if time < next.from { return Spell { rate: 0.0, until: next.from } }
  Spell { rate: next.rate, until: next.to }
}

// Rain, divided into what soaks in and what runs off.
pub type Split { pub readonly rain: Rate, pub readonly infiltration: F64, pub readonly runoff: F64 }
  claim 0.0 <= @infiltration <= @rain
  claim @runoff == @rain - @infiltration and 0.0 <= @runoff <= @rain

// `intake` is the most that the soil can absorb.
pub fn Split.new(rain: Rate, intake: F64) -> Split {
  claim result.rain == rain
  claim if intake >= rain { result.runoff == 0.0 }
  claim if 0.0 <= intake <= rain { result.infiltration == intake }

  // A full column's intake can be a rounding error below 0, but no water leaves by the surface.
  infiltration = if intake >= rain { rain } else if intake > 0.0 { intake } else { 0.0 }
  Split { rain, infiltration, runoff: rain - infiltration }
}
