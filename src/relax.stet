// How far one Picard iteration moves a cell's head. The linear solve proposes a change from the
// curves' slopes, which overshoots where the curves bend sharply. These rules shorten such a move.
// None of them changes the answer that the iteration settles on.
import ./column { Cell }
import ./soil { Moisture, Soil }

// The share of its changes that an iteration makes. Where the curves turn a corner, the iteration
// can hop between two guesses on either side of the answer, at any step length. So every twelfth
// one stops part of the way, and the golden ratio makes that a different part each time.
pub fn stride(iteration: Int) -> F64 {
  if iteration % 12 == 0 { F64(iteration / 12 * 618 % 1000) / 1000.0 } else { 1.0 }
}

pub fn next_head(cell: Cell, moisture: Moisture, change: F64) -> F64 {
  head = if change > 0.0 {
    after_wetting(cell.soil, moisture, change)
  } else {
    after_drying(cell, moisture.head, change)
  }

  // Slopes overflow just short of saturation, where the soil can't be told from a saturated one.
  if head < 0.0 and shortfall(cell.soil, head) < 1e-9 { 0.0 } else { head }
}

// A measure of suction in which the conductivity leaves saturation along a straight line, as
// ks * (1 - 2 * shortfall).
fn shortfall(soil: Soil, head: F64) -> F64 { (-soil.alpha * head).pow(min(soil.n - 1.0, 1.0)) }

fn after_wetting(soil: Soil, moisture: Moisture, change: F64) -> F64 {
  head = moisture.head
  proposed = head + change

  // Dry soil's capacity is so small that a little water seems to call for a huge rise. So give it
  // the water that the solve meant it to have, and read the head from the curve.
  if soil.alpha * head < -1.0 {
    saturation = min(moisture.saturation + moisture.capacity * change / soil.span(), 1.0)
    return min(proposed, max(soil.head_at(saturation), head))
  }

  // Toward a cusp, it's the shortfall that moves in a straight line. It stops at saturation.
  if soil.has_cusp() and head < 0.0 {
    remaining = max(1.0 + (soil.n - 1.0) * change / head, 0.0)
    return head * remaining.pow(1.0 / (soil.n - 1.0))
  }

  proposed
}

fn after_drying(cell: Cell, head: F64, change: F64) -> F64 {
  soil = cell.soil

  // Wet soil's capacity is near 0 too, so suction may only build up over several iterations.
  proposed = max(head + change, 3.0 * min(head, 0.0) - 0.1 / soil.alpha)

  // A saturated cell was given this suction in order to cut its outflow. Over a cusp, the fall in
  // conductivity makes the same cut at a far smaller suction.
  if soil.has_cusp() and head >= 0.0 and proposed < 0.0 {
    wanted_shortfall = -proposed / (2.0 * cell.thickness)
    return max(proposed, -wanted_shortfall.pow(1.0 / (soil.n - 1.0)) / soil.alpha)
  }

  proposed
}
