// Kirchhoff's flux potential, which is the integral of a soil's conductivity over the head. Suction
// drives the difference in potential between two points, divided by their distance, however much
// the conductivity varies on the way.
import ./soil { Soil }

// It has no closed form, so it's read from a table. The knots are evenly spaced in
// n * ln(alpha * suction), in which every soil's curve bends about as gently.
const wettest = -20.0
const spacing = 0.25
const last_knot = 160

// `slope` is the change in value from one knot to the next.
data Knot { value: F64, slope: F64 }

pub type Potential { soil: Soil, wettest_head: F64, knots: List<Knot> }

Potential is Equal

fn suction_at(soil: Soil, position: F64) -> F64 {
  ((wettest + position * spacing) / soil.n).exp() / soil.alpha
}

fn slope_at(soil: Soil, position: F64) -> F64 {
  suction = suction_at(soil, position)
  -soil.at(-suction).conductivity * suction * spacing / soil.n
}

// Sums by Simpson's rule from the dry end, so that dry soil's tiny differences aren't rounded away.
pub fn Potential.new(soil: Soil) -> Potential {
  var drier = Knot { value: 0.0, slope: slope_at(soil, F64(last_knot)) }
  var knots: List<Knot> = [drier]
  for index in reverse 0..last_knot {
    slope = slope_at(soil, F64(index))
    middle = slope_at(soil, F64(index) + 0.5)
    drier = Knot { value: drier.value - (slope + 4.0 * middle + drier.slope) / 6.0, slope }
    knots.push(drier)
  }

  knots.reverse()
  Potential { soil, wettest_head: -suction_at(soil, 0.0), knots }
}

// In cm²/h. Only the differences mean anything.
pub fn Potential.at(self, head: F64) -> F64 {
  if head >= @wettest_head { return @knots[0].value + @soil.ks * (head - @wettest_head) }

  position = @soil.n * (head / @wettest_head).ln() / spacing
  if position >= F64(last_knot) { return @beyond_table(position - F64(last_knot)) }

  // This is the cubic that has the value and the slope of both knots.
  index = position.to_int_clamped(0, last_knot - 1)
  (wetter, drier) = (@knots[index], @knots[index + 1])
  done = position - F64(index)
  left = 1.0 - done
  left * left * ((1.0 + 2.0 * done) * wetter.value + done * wetter.slope)
    + done * done * ((1.0 + 2.0 * left) * drier.value - left * drier.slope)
}

// In soil this dry, the conductivity is a plain power of the suction.
fn Potential.beyond_table(self, distance: F64) -> F64 {
  Soil { n, l, .. } = @soil
  rate = spacing * (1.0 - (n - 1.0) * l - 2.0 * n) / n
  @knots[last_knot].slope * if rate == 0.0 { distance } else { (rate * distance).expm1() / rate }
}
