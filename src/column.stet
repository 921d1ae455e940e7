// The layers of soil, and the cells that they're divided into. Lengths are in cm, and depths are
// measured down from the surface.
import json { Json }
import math
import ./potential { Potential }
import ./soil { Fraction, Moisture, Positive, Soil }

// This many take about 400 MB. The limit is there to catch a mistyped cell size, so it leaves out
// the few that each layer gains for its edges or for being thin.
const max_cells = 1_000_000

pub type NonNegative = F64 where it >= 0.0, "can't be negative"
pub type Suction = F64 where it <= 0.0, "can't be above 0, since suction is a negative head"

// How wet a layer is at the start.
pub type Initial =
  | water_content(Fraction)
  | head(Suction)
  | water_table(depth: NonNegative)  // at rest, over a water table

pub data Layer { thickness: Positive, soil: Soil, initial: Initial }
pub type Layers = List<Layer> where it.size > 0, "needs at least one layer"

Initial is Json {
  head as "head_cm"
  water_table as "water_table_cm"
}

Layer is Json { thickness as "thickness_cm" }

// `layer` counts from 1, and `depth` is that of the cell's center.
pub data Cell { layer: Int, soil: Soil, potential: Frozen<Potential>, depth: F64, thickness: F64 }

// `moisture` is each cell's state, from the top down.
pub data Column { cells: List<Cell>, moisture: List<Moisture> }
  where cells.size > 0, moisture.size == cells.size

pub type ColumnError = too_many_cells | water_content_out_of_range(layer: Int)

// Divides each layer into cells that are no thicker than `cell_size`, so that no cell has two soils
// in it.
pub fn Column.new(layers: Layers, cell_size: Positive) -> Column {
  var cells = List<Cell>(), moisture = List<Moisture>(), top = 0.0, room = max_cells
  for index, layer in layers {
    needed =
      cells_in(layer.thickness, cell_size).to_int(0, room) else fail ColumnError.too_many_cells
    room -= needed
    count = max(needed, fewest_cells(cell_size))
    full_size = layer.thickness / F64(count)
    potential = Frozen.of(Potential(layer.soil))
    var above = 0.0
    for share in shares_of(count) {
      depth = top + (above + share / 2.0) * full_size
      head = layer.initial_head(depth) else fail ColumnError.water_content_out_of_range(index + 1)
      thickness = share * full_size
      cells.push(Cell { layer: index + 1, soil: layer.soil, potential, depth, thickness })
      moisture.push(layer.soil.at(head))
      above += share
    }

    top += layer.thickness
  }

  Column { cells, moisture }
}

// The thicknesses that a row of whole cells has, once those at its ends are split. The flow changes
// most sharply at a layer's edges.
fn shares_of(count: Int) -> List<F64> {
  var shares: List<F64> = [0.125, 0.125, 0.25, 0.5]
  shares.grow_by(count - 2, 1.0)
  shares.extend([0.5, 0.25, 0.125, 0.125])
  shares
}

// Without the small allowance, rounding would give 2.1 cm eight cells of 0.3.
fn cells_in(thickness: F64, cell_size: F64) -> F64 {
  max((thickness / cell_size * (1.0 - 1e-12)).ceil(), 1.0)
}

// A thin layer is divided as if it were 1 cm thick, so that a smaller cell size refines it too.
// There's nothing to gain from more than 16.
fn fewest_cells(cell_size: F64) -> Int { cells_in(1.0, cell_size).to_int_clamped(2, 16) }

// Returns none for a water content that this soil has at no head.
fn Layer.initial_head(self, depth: F64) -> F64? {
  match @initial {
    :head(head) => head
    :water_table(table_depth) => depth - table_depth
    :water_content(content) => {
      if content <= @soil.theta_r or content > @soil.theta_s { return none }
      head = @soil.head_at((content - @soil.theta_r) / @soil.span())
      if head.is_finite() { head } else { none }
    }
  }
}

// All the water in the column, in cm.
pub fn Column.storage(self) -> F64 {
  math.sum_of_pairs(@cells, @moisture, (cell, moisture) => cell.thickness * moisture.water_content)
}

// All the water that the cells have gained or lost since then, in cm.
pub fn Column.moved_since(self, earlier: Column) -> F64 {
  var moved = 0.0
  for index, cell in @cells {
    change = @moisture[index].water_content - earlier.moisture[index].water_content
    moved += cell.thickness * change.abs()
  }

  moved
}
