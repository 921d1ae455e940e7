// Darcy's law across the faces between cells. Flows are in cm/h, and are positive downward.
import json { Json }
import ./column { Cell }
import ./relax
import ./soil { Moisture, Soil }

// What lies under the column.
pub type Bottom =
  | free_drainage  // more of the same soil, so that gravity alone drains it
  | no_flow
  | seepage_face  // open air, so that it only drips once it's saturated
  | head(F64)     // a fixed head, which is 0 at a water table

Bottom is Json { head as "head_cm" }

// The flow across a face, and how one Picard iteration expects it to respond to the heads.
pub data Flow {
  rate: F64,
  push: F64,       // what it gains for each cm that the head above rises
  push_back: F64,  // what it loses for each cm that the head below rises
}

const blocked = Flow { rate: 0.0, push: 0.0, push_back: 0.0 }

// The flow between two points in this cell's soil. The conductivity can fall a millionfold from one
// to the other, so suction's part comes from the potential, and not from a mean of the two ends.
//
// Picard iteration holds each conductivity fixed while it solves for the heads. On a soil's cusp,
// the smallest change of head then changes the flow so much that the answer swings for ever, at any
// step length. So gravity's part is damped: it's expected to follow the conductivity's slope. That
// only multiplies the change of head, so it vanishes as the answer settles.
fn through(cell: Cell, upper: Moisture, lower: Moisture, distance: F64) -> Flow {
  gradient = 1.0 + (upper.head - lower.head) / distance
  by_suction = (cell.potential.at(upper.head) - cell.potential.at(lower.head)) / distance

  // Water that rises is held back by gravity, so that none moves at a gradient of exactly 0.
  if gradient < 0.0 {
    mean = by_suction / (gradient - 1.0)
    share = gradient / (gradient - 1.0)
    return Flow {
      rate: mean * gradient,
      push: (mean + share * (upper.conductivity - mean)) / distance,
      push_back: (mean + share * (lower.conductivity - mean)) / distance,
    }
  }

  (by_gravity, damping) = gravity_flow(cell.soil, upper, lower, distance)
  if gradient <= 1.0 {
    conductance = by_gravity / distance
    return Flow {
      rate: by_gravity * gradient,
      push: conductance + damping * gradient,
      push_back: conductance,
    }
  }

  Flow {
    rate: by_gravity + by_suction,
    push: upper.conductivity / distance + damping,
    push_back: lower.conductivity / distance,
  }
}

// What gravity alone would move, and its slope against the upper head. It's the mean of the two
// conductivities, except that their last rise to saturation counts for the upper point alone. With
// a plain mean, wet soil could settle into alternately wetter and drier cells.
fn gravity_flow(soil: Soil, upper: Moisture, lower: Moisture, distance: F64) -> (F64, F64) {
  wet = -distance / 2.0
  fall = match (upper.head > wet, lower.head > wet) {
    (false, false) => upper.conductivity - lower.conductivity
    (true, false) => soil.at(wet).conductivity - lower.conductivity
    (false, true) => upper.conductivity - soil.at(wet).conductivity
    (true, true) => 0.0
  }

  damping = if upper.head > wet { upper.conductivity_slope } else { upper.conductivity_slope / 2.0 }
  (upper.conductivity - fall / 2.0, damping)
}

// From a cell's top face to its center.
fn into(cell: Cell, face: Moisture, moisture: Moisture) -> Flow {
  through(cell, face, moisture, cell.thickness / 2.0)
}

// From a cell's center to its bottom face, which has this head.
fn out_of(cell: Cell, moisture: Moisture, head: F64) -> Flow {
  through(cell, moisture, cell.soil.at(head), cell.thickness / 2.0)
}

pub fn between(
  upper: Cell,
  upper_moisture: Moisture,
  lower: Cell,
  lower_moisture: Moisture,
) -> Flow {
  if upper.soil != lower.soil {
    return across_soils(upper, upper_moisture, lower, lower_moisture)
  }

  through(upper, upper_moisture, lower_moisture, (upper.thickness + lower.thickness) / 2.0)
}

// Where two soils meet, they share a head, and it's the one at which as much water leaves the face
// as reaches it. This searches for it between the heads that would stop each of those flows.
fn across_soils(
  upper: Cell,
  upper_moisture: Moisture,
  lower: Cell,
  lower_moisture: Moisture,
) -> Flow {
  stops_inflow = upper_moisture.head + upper.thickness / 2.0
  stops_outflow = lower_moisture.head - lower.thickness / 2.0
  var low = min(stops_inflow, stops_outflow), high = max(stops_inflow, stops_outflow)

  // It starts from the side that conducts better, whose head it's nearer to.
  from_above = upper_moisture.conductivity / upper.thickness
  from_below = lower_moisture.conductivity / lower.thickness
  var head = stops_outflow + (stops_inflow - stops_outflow) * from_above / (from_above + from_below)
  loop {
    face = lower.soil.at(head)
    inflow = out_of(upper, upper_moisture, head)
    outflow = into(lower, face, lower_moisture)
    surplus = inflow.rate - outflow.rate
    if surplus.abs() <= 1e-4 * inflow.rate.abs() { return inflow.joined_to(outflow) }

    if surplus > 0.0 { low = head } else { high = head }
    head = relax.next_head(lower, face, surplus / (inflow.push_back + outflow.push))
    if not (low < head < high) { head = halfway(low, high) }
    if not (low < head < high) { return inflow.joined_to(outflow) }
  }
}

// The curves turn a corner at saturation, and great suctions are best halved by their logarithms.
fn halfway(low: F64, high: F64) -> F64 {
  if low < 0.0 < high { 0.0 } else { ((low.asinh() + high.asinh()) / 2.0).sinh() }
}

// Two flows in series, with the head between them moved so that they're equal.
fn Flow.joined_to(self, next: Flow) -> Flow {
  share = next.push / (@push_back + next.push)
  Flow {
    rate: next.rate + share * (@rate - next.rate),
    push: share * @push,
    push_back: @push_back / (@push_back + next.push) * next.push_back,
  }
}

// What the top cell would take in from a surface that's just covered with water.
pub fn from_wet_surface(cell: Cell, moisture: Moisture) -> Flow {
  into(cell, cell.soil.at(0.0), moisture)
}

// The head below which evaporation can't pull the surface.
pub type DryHead = F64 where it < 0.0, "must be below 0"

pub const default_dry_head = -100_000.0

// What the top cell would take in from a surface at that head, which is negative unless it's drier
// still. No soil passes noticeably more beyond a suction of 1e30, but the gradient could overflow.
pub fn from_dry_surface(cell: Cell, moisture: Moisture, head: DryHead) -> Flow {
  into(cell, cell.soil.at(max(head, -1e30)), moisture)
}

// What leaves the lowest cell.
pub fn Bottom.outflow(self, cell: Cell, moisture: Moisture) -> Flow {
  match self {
    :free_drainage => Flow {
      ..blocked,
      rate: moisture.conductivity,
      push: moisture.conductivity_slope,
    }
    :no_flow => blocked
    :seepage_face => {
      open = out_of(cell, moisture, 0.0)
      if open.rate > 0.0 { open } else { blocked }
    }
    :head(head) => out_of(cell, moisture, head)
  }
}

// Whether this much water may leave by this bottom, where less than 0 is water that comes in. A NaN
// is left to the water balance, which stops the run.
pub spec fn Bottom.may_pass(self, drainage: F64) -> Bool {
  match self {
    :no_flow => drainage == 0.0
    :free_drainage | :seepage_face => not (drainage < 0.0)
    :head(_) => true
  }
}

// A solve follows an outflow along a straight line, which may cross 0 where the real one stops.
pub fn Bottom.allowed(self, outflow: F64) -> F64 {
  claim @may_pass(result)
  claim if @may_pass(outflow) and not outflow.is_nan() { result == outflow }

  match self {
    :free_drainage | :seepage_face => max(outflow, 0.0)
    :no_flow => 0.0
    :head(_) => outflow
  }
}
