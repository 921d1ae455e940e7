// The layers of soil, and the cells that they're divided into. Lengths are in cm, and depths are
// measured down from the surface.
import json { Json }
import math
import ./soil { Fraction, Moisture, Positive, Soil }

// This many take about 400 MB. The limit is there to catch a mistyped cell size.
const max_cells = 1_000_000

pub type NonNegative = F64 where it >= 0.0, "can't be negative"
pub type Suction = F64 where it <= 0.0, "can't be above 0, since suction is a negative head"

// How wet a layer is at the start.
pub type Initial =
  | water_content(Fraction)
  | head(Suction)
  | water_table(depth: NonNegative)  // at rest, over a water table

pub data Layer { thickness: Positive, soil: Soil, initial: Initial }
pub type Layers = List<Layer> where it.size > 0, "needs at least one layer"

Initial is Json {
  head as "head_cm"
  water_table as "water_table_cm"
}

Layer is Json { thickness as "thickness_cm" }

// `layer` counts from 1, and `depth` is that of the cell's center.
pub data Cell { layer: Int, soil: Soil, depth: F64, thickness: F64 }

// `moisture` is each cell's state, from the top down.
pub data Column { cells: List<Cell>, moisture: List<Moisture> }
  where cells.size > 0, moisture.size == cells.size

pub type ColumnError = too_many_cells | water_content_out_of_range(layer: Int)

// Divides each layer into equal cells that are no thicker than `cell_size`, so that no cell has two
// soils in it.
pub fn Column.new(layers: Layers, cell_size: Positive) -> Column {
  var cells = List<Cell>(), moisture = List<Moisture>(), top = 0.0
  for index, layer in layers {
    // Without the small allowance, rounding would give 2.1 cm eight cells of 0.3.
    needed = max((layer.thickness / cell_size * (1.0 - 1e-12)).ceil(), 1.0)
    count = needed.to_int(0, max_cells - cells.size) else fail ColumnError.too_many_cells
    thickness = layer.thickness / F64(count)
    for position in 0..count {
      depth = top + (F64(position) + 0.5) * thickness
      head = layer.initial_head(depth) else fail ColumnError.water_content_out_of_range(index + 1)
      cells.push(Cell { layer: index + 1, soil: layer.soil, depth, thickness })
      moisture.push(layer.soil.at(head))
    }

    top += layer.thickness
  }

  Column { cells, moisture }
}

// Returns none for a water content that this soil has at no head.
fn Layer.initial_head(self, depth: F64) -> F64? {
  match @initial {
    :head(head) => head
    :water_table(table_depth) => depth - table_depth
    :water_content(content) => {
      if content <= @soil.theta_r or content > @soil.theta_s { return none }
      head = @soil.head_at((content - @soil.theta_r) / @soil.span())
      if head.is_finite() { head } else { none }
    }
  }
}

// All the water in the column, in cm.
pub fn Column.storage(self) -> F64 {
  math.sum_of_pairs(@cells, @moisture, (cell, moisture) => cell.thickness * moisture.water_content)
}
