// What becomes of the rain. Rates are in cm/h.
import ./schedule { Rate }

// Rain, divided into what soaks in and what runs off.
pub type Split { pub readonly rain: Rate, pub readonly infiltration: F64, pub readonly runoff: F64 }
  claim 0.0 <= @infiltration <= @rain
  claim @runoff == @rain - @infiltration and 0.0 <= @runoff <= @rain

// `intake` is the most that the soil can absorb, counting what evaporates from it.
pub fn Split.new(rain: Rate, intake: F64) -> Split {
  claim result.rain == rain
  claim if intake >= rain { result.runoff == 0.0 }
  claim if 0.0 <= intake <= rain { result.infiltration == intake }

  // A full column's intake can be a rounding error below 0, but no water seeps out to run off.
  infiltration = if intake >= rain { rain } else if intake > 0.0 { intake } else { 0.0 }
  Split { rain, infiltration, runoff: rain - infiltration }
}
