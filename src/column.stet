// The layers of soil, the cells that grid.stet divides them into, and each cell's moisture. Lengths
// are in cm, and depths are measured down from the surface.
import json { Json }
import math
import ./grid { Extent, Grid, is_thin_enough }
import ./potential { Potential }
import ./soil { Fraction, Moisture, Positive, Soil }

pub type NonNegative = F64 where it >= 0.0, "can't be negative"
pub type Suction = F64 where it <= 0.0, "can't be above 0, since suction is a negative head"

// How wet a layer is at the start.
pub type Initial =
  | water_content(Fraction)
  | head(Suction)
  | water_table(depth: NonNegative)  // at rest, over a water table

pub data Layer { thickness: Positive, soil: Soil, initial: Initial }
pub type Layers = List<Layer> where it.size > 0, "needs at least one layer"

Initial is Json {
  head as "head_cm"
  water_table as "water_table_cm"
}

Layer is Json { thickness as "thickness_cm" }

// `layer` counts from 1, and `depth` is that of the cell's center.
pub data Cell { layer: Int, soil: Soil, potential: Frozen<Potential>, depth: F64, thickness: F64 }

// `moisture` is each cell's state, from the top down.
pub type Column { pub readonly cells: List<Cell>, pub readonly moisture: List<Moisture> }
  where cells.size > 0, moisture.size == cells.size
  claim every index, cell in @cells { is_on_curves(cell.soil, @moisture[index]) }
  claim skips_no_layer(@cells)

// The cells go down through the layers in order, starting with the first.
pub spec fn skips_no_layer(cells: [Cell]) -> Bool {
  every index, cell in cells {
    if index == 0 { cell.layer == 1 } else { 0 <= cell.layer - cells[index - 1].layer <= 1 }
  }
}

// The moisture is what this soil has at that head.
spec fn is_on_curves(soil: Soil, moisture: Moisture) -> Bool {
  identical(moisture, soil.at(moisture.head))
    and not (moisture.water_content < soil.theta_r or moisture.water_content > soil.theta_s)
}

// Every water content is a number from theta_r to theta_s.
pub spec fn Column.is_in_range(self) -> Bool {
  every index, cell in @cells {
    cell.soil.theta_r <= @moisture[index].water_content <= cell.soil.theta_s
  }
}

pub fn Column.layer_count(self) -> Int { @cells[@cells.size - 1].layer }

pub type ColumnError = too_many_cells | water_content_out_of_range(layer: Int)

pub spec fn has_its_layers_soil(cell: Cell, layers: [Layer]) -> Bool {
  1 <= cell.layer <= layers.size and identical(cell.soil, layers[cell.layer - 1].soil)
}

// Divides each layer into cells that are no thicker than `cell_size`, so that no cell has two soils
// in it. `root_depth` is none if no roots take water.
pub fn Column.new(layers: Layers, cell_size: Positive, root_depth: Positive? = none) -> Column {
  claim if succeeds {
    every cell in result.cells { has_its_layers_soil(cell, layers) }
  }

  claim if succeeds {
    every cell in result.cells { is_thin_enough(cell.thickness, cell_size) }
  }

  claim if succeeds { result.layer_count() == layers.size }

  var cells = List<Cell>(), moisture = List<Moisture>(), divider = Grid(cell_size, root_depth)
  for index, layer in layers {
    invariant moisture.size == cells.size
    invariant every cell in cells { has_its_layers_soil(cell, layers) }
    invariant skips_no_layer(cells)
    invariant if cells.size == 0 { index == 0 } else { cells[cells.size - 1].layer == index }

    potential = Frozen.of(Potential(layer.soil))
    extents = divider.divide_next(layer.thickness, layer.soil, potential)
      else fail ColumnError.too_many_cells
    for done, extent in extents {
      invariant every cell in cells { is_thin_enough(cell.thickness, cell_size) }
      invariant if cells.size == 0 {
        index == 0 and done == 0
      } else {
        cells[cells.size - 1].layer == index + min(done, 1)
      }

      Extent { depth, thickness } = extent
      head = layer.initial_head(depth) else fail ColumnError.water_content_out_of_range(index + 1)
      cells.push(Cell { layer: index + 1, soil: layer.soil, potential, depth, thickness })
      moisture.push(layer.soil.at(head))
    }
  }

  Column { cells, moisture }
}

// Returns none for a water content that this soil has at no head.
fn Layer.initial_head(self, depth: F64) -> F64? {
  match @initial {
    :head(head) => head
    :water_table(table_depth) => depth - table_depth
    :water_content(content) => {
      if content <= @soil.theta_r or content > @soil.theta_s { return none }
      head = @soil.head_at((content - @soil.theta_r) / @soil.span())
      if head.is_finite() { head } else { none }
    }
  }
}

// Returns the cell's new moisture.
pub fn Column.set_head(edit self, index: Size, head: F64) -> Moisture {
  require index < @cells.size
  claim identical(@cells, old @cells) and identical(result.head, head)
  claim every i, moisture in @moisture {
    identical(moisture, if i == index { result } else { (old @moisture)[i] })
  }

  moisture = @cells[index].soil.at(head)
  @moisture[index] = moisture
  moisture
}

// Whether any soil is too tight to pass this rain. If not, only a full column sheds it.
pub fn Column.holds_back(self, rain: F64) -> Bool { @cells.any(cell => rain > cell.soil.ks) }

// All the water in the column, in cm.
pub fn Column.storage(self) -> F64 {
  math.sum_of_pairs(@cells, @moisture, (cell, moisture) => cell.thickness * moisture.water_content)
}

// All the water that the cells have gained or lost since then, in cm.
pub fn Column.moved_since(self, earlier: Column) -> F64 {
  var moved = 0.0
  for index, cell in @cells {
    change = @moisture[index].water_content - earlier.moisture[index].water_content
    moved += cell.thickness * change.abs()
  }

  moved
}
