// Darcy's law across the faces between cells. Flows are in cm/h, and are positive downward.
import json { Json }
import ./column { Cell }
import ./soil { Moisture }

// What lies under the column.
pub type Bottom =
  | free_drainage  // more of the same soil, so that gravity alone drains it
  | no_flow
  | seepage_face  // open air, so that it only drips once it's saturated
  | head(F64)     // a fixed head, which is 0 at a water table

Bottom is Json { head as "head_cm" }

// The flow across a face, and how one Picard iteration expects it to respond to the heads.
pub data Flow {
  rate: F64,
  push: F64,       // what it gains for each cm that the head above rises
  push_back: F64,  // what it loses for each cm that the head below rises
}

const blocked = Flow { rate: 0.0, push: 0.0, push_back: 0.0 }

// One side of a face. `reach` is how far from the face its head is measured.
data Side { head: F64, conductivity: F64, damping: F64, ks: F64, reach: F64 }

// Picard iteration holds each conductivity fixed while it solves for the heads. On a soil's cusp,
// the smallest change of head then changes the flow so much that the answer swings for ever, at any
// step length. So there, the outflow is expected to follow the conductivity's slope. That only
// multiplies the change of head, so it vanishes as the answer settles.
fn damping(cell: Cell, moisture: Moisture) -> F64 {
  if cell.soil.is_on_cusp(moisture.head) { moisture.conductivity_slope } else { 0.0 }
}

fn inside(cell: Cell, moisture: Moisture) -> Side {
  Side {
    head: moisture.head,
    conductivity: moisture.conductivity,
    damping: damping(cell, moisture),
    ks: cell.soil.ks,
    reach: cell.thickness / 2.0,
  }
}

// A head that's held fixed at the cell's own face.
fn boundary(cell: Cell, head: F64) -> Side {
  conductivity = cell.soil.at(head).conductivity
  Side { head, conductivity, damping: 0.0, ks: cell.soil.ks, reach: 0.0 }
}

// Where two soils meet, the path across the face conducts `path_ks` when it's saturated. The
// tighter soil fills only part of that path, so it's scaled up, and the looser one is held to it.
fn Side.on_path(self, path_ks: F64) -> Side {
  scale = max(path_ks / @ks, 1.0)
  if @conductivity * scale > path_ks { return Side { ..self, conductivity: path_ks, damping: 0.0 } }
  Side { ..self, conductivity: @conductivity * scale, damping: @damping * scale }
}

// Flow that's driven by suction takes the mean of the two conductivities, which is the more
// accurate. Gravity's part, the first unit of a downward gradient, takes the upper one alone. With
// the mean, wet soil could settle into alternately wetter and drier cells.
fn across(above: Side, below: Side) -> Flow {
  distance = above.reach + below.reach
  gradient = 1.0 + (above.head - below.head) / distance
  path_ks = distance / (above.reach / above.ks + below.reach / below.ks)
  upper = above.on_path(path_ks)
  lower = below.on_path(path_ks)

  mean = (upper.conductivity + lower.conductivity) / 2.0
  by_gravity = gradient.clamp(0.0, 1.0)
  by_suction = gradient - by_gravity
  conductance = (if by_suction == 0.0 { upper.conductivity } else { mean }) / distance
  Flow {
    rate: upper.conductivity * by_gravity + mean * by_suction,
    push: conductance + upper.damping * (by_gravity + max(by_suction, 0.0) / 2.0),
    push_back: conductance + lower.damping * max(-by_suction, 0.0) / 2.0,
  }
}

pub fn between(
  upper: Cell,
  upper_moisture: Moisture,
  lower: Cell,
  lower_moisture: Moisture,
) -> Flow {
  across(inside(upper, upper_moisture), inside(lower, lower_moisture))
}

// What the top cell would take in from a surface that's just covered with water.
pub fn from_wet_surface(cell: Cell, moisture: Moisture) -> Flow {
  across(boundary(cell, 0.0), inside(cell, moisture))
}

// What leaves the lowest cell.
pub fn Bottom.outflow(self, cell: Cell, moisture: Moisture) -> Flow {
  match self {
    :free_drainage => Flow { ..blocked, rate: moisture.conductivity, push: damping(cell, moisture) }
    :no_flow => blocked
    :seepage_face => {
      open = across(inside(cell, moisture), boundary(cell, 0.0))
      if open.rate > 0.0 { open } else { blocked }
    }
    :head(head) => across(inside(cell, moisture), boundary(cell, head))
  }
}

// A solve follows an outflow along a straight line, which may cross 0 where the real one stops.
pub fn Bottom.allowed(self, outflow: F64) -> F64 {
  match self {
    :free_drainage | :seepage_face => max(outflow, 0.0)
    :no_flow | :head(_) => outflow
  }
}
