// Van Genuchten's retention curve, with Mualem's conductivity. A head is a pressure in cm of water.
// It's negative under suction, and the soil is saturated from 0 up.
import json { Json }

pub type Positive = F64 where it > 0.0, "must be above 0"
pub type Fraction = F64 where 0.0 <= it <= 1.0, "must be from 0 to 1"
pub type Shape = F64 where it > 1.0, "must be above 1"

// The fields have the names that soil scientists use.
pub data Soil {
  theta_r: Fraction,  // residual water content
  theta_s: Fraction,  // saturated water content
  alpha: Positive,    // per cm
  n: Shape,
  ks: Positive,  // saturated conductivity, in cm/h
  l: F64 = 0.5,  // pore connectivity
}
  where theta_r < theta_s, "theta_r must be below theta_s",
    l > -2.0 * n / (n - 1.0), "l must be above -2n/(n-1), or drier soil would conduct better"

Soil is Json {
  alpha as "alpha_per_cm"
  ks as "ks_cm_per_h"
}

// A point on a soil's curves.
pub data Moisture {
  head: F64,
  saturation: F64,  // 0 at theta_r, and 1 at theta_s
  water_content: F64,
  capacity: F64,  // the slope of the water content against the head
  conductivity: F64,
  conductivity_slope: F64,
}

fn Soil.m(self) -> F64 { 1.0 - 1.0 / @n }

// The water content that can come and go.
pub fn Soil.span(self) -> F64 { @theta_s - @theta_r }

pub fn Soil.at(self, head: F64) -> Moisture {
  claim identical(result.head, head)
  claim @theta_r <= result.water_content <= @theta_s or result.water_content.is_nan()

  if head >= 0.0 {
    return Moisture {
      head,
      saturation: 1.0,
      water_content: @theta_s,
      capacity: 0.0,
      conductivity: @ks,
      conductivity_slope: 0.0,
    }
  }

  // The textbook's forms subtract nearly equal numbers at both ends of the curve, so these go
  // through log1p and expm1.
  m = @m()
  suction = -head
  power = (@alpha * suction).pow(@n)
  log_saturation = -m * power.log1p()
  saturation = log_saturation.exp()
  open_pores = -(-m * (1.0 / power).log1p()).expm1()  // 1 - (1 - saturation^(1/m))^m
  conductivity = @ks * (@l * log_saturation).exp() * open_pores * open_pores

  // Rounding can take this sum just past theta_s.
  water_content = (@theta_r + @span() * saturation).clamp(@theta_r, @theta_s)

  // These are the slopes of the logarithms of the saturation and of open_pores.
  saturation_rate = (@n - 1.0) / (1.0 + 1.0 / power) / suction
  pore_rate = (@n - 1.0) / (1.0 + power) * (1.0 - open_pores) / open_pores / suction

  Moisture {
    head,
    saturation,
    water_content,
    capacity: @span() * saturation * saturation_rate,
    conductivity,
    conductivity_slope: conductivity * (@l * saturation_rate + 2.0 * pore_rate),
  }
}

// The retention curve's inverse, for a saturation above 0 and up to 1.
pub fn Soil.head_at(self, saturation: F64) -> F64 {
  -(-saturation.ln() / @m()).expm1().pow(1.0 / @n) / @alpha
}

// If n is below 2, the conductivity leaves saturation with an infinite slope. A clay can lose half
// of it in the first micrometer of suction.
pub fn Soil.has_cusp(self) -> Bool { @n < 2.0 }
