// Water that the sun or the roots take from the soil. Rates are in cm/h.
import ./schedule { Rate }

// `potential` is what they'd take if the soil didn't hold them back.
pub type Loss { pub readonly potential: Rate, pub readonly actual: F64 }
  claim 0.0 <= @actual <= @potential

// `supply` is the most that there is to take. It's below 0 if the soil would sooner draw water in.
pub fn Loss.new(potential: Rate, supply: F64) -> Loss {
  claim result.potential == potential
  claim if supply >= potential { result.actual == potential }
  claim if 0.0 <= supply <= potential { result.actual == supply }
  claim if supply <= 0.0 { result.actual == 0.0 }

  actual = if supply >= potential { potential } else if supply > 0.0 { supply } else { 0.0 }
  Loss { potential, actual }
}

pub fn Loss.zero() -> Loss { Loss(0.0, 0.0) }
