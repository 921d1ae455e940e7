// The layers of soil, and the cells that they're divided into. Lengths are in cm, and depths are
// measured down from the surface.
import json { Json }
import math
import ./potential { Potential }
import ./soil { Fraction, Moisture, Positive, Soil }

// This many take about 400 MB. The limit is there to catch a mistyped cell size, so it leaves out
// the few that each layer gains for its edges or for being thin, and those that roots add.
const max_cells = 1_000_000

pub type NonNegative = F64 where it >= 0.0, "can't be negative"
pub type Suction = F64 where it <= 0.0, "can't be above 0, since suction is a negative head"

// How wet a layer is at the start.
pub type Initial =
  | water_content(Fraction)
  | head(Suction)
  | water_table(depth: NonNegative)  // at rest, over a water table

pub data Layer { thickness: Positive, soil: Soil, initial: Initial }
pub type Layers = List<Layer> where it.size > 0, "needs at least one layer"

Initial is Json {
  head as "head_cm"
  water_table as "water_table_cm"
}

Layer is Json { thickness as "thickness_cm" }

// `layer` counts from 1, and `depth` is that of the cell's center.
pub data Cell { layer: Int, soil: Soil, potential: Frozen<Potential>, depth: F64, thickness: F64 }

// `moisture` is each cell's state, from the top down.
pub type Column { pub readonly cells: List<Cell>, pub readonly moisture: List<Moisture> }
  where cells.size > 0, moisture.size == cells.size
  claim every index, cell in @cells { is_on_curves(cell.soil, @moisture[index]) }
  claim skips_no_layer(@cells)

// The cells go down through the layers in order, starting with the first.
pub spec fn skips_no_layer(cells: [Cell]) -> Bool {
  every index, cell in cells {
    if index == 0 { cell.layer == 1 } else { 0 <= cell.layer - cells[index - 1].layer <= 1 }
  }
}

// The moisture is what this soil has at that head.
spec fn is_on_curves(soil: Soil, moisture: Moisture) -> Bool {
  identical(moisture, soil.at(moisture.head))
    and not (moisture.water_content < soil.theta_r or moisture.water_content > soil.theta_s)
}

// Every water content is a number from theta_r to theta_s.
pub spec fn Column.is_in_range(self) -> Bool {
  every index, cell in @cells {
    cell.soil.theta_r <= @moisture[index].water_content <= cell.soil.theta_s
  }
}

pub fn Column.layer_count(self) -> Int { @cells[@cells.size - 1].layer }

pub type ColumnError = too_many_cells | water_content_out_of_range(layer: Int)

pub spec fn has_its_layers_soil(cell: Cell, layers: [Layer]) -> Bool {
  1 <= cell.layer <= layers.size and identical(cell.soil, layers[cell.layer - 1].soil)
}

// No thicker than `cell_size`, except by rounding. The limits are the proof's, and are far beyond
// any real cell.
pub spec fn is_thin_enough(thickness: F64, cell_size: F64) -> Bool {
  if 1e-30 <= cell_size <= 1e30 { thickness <= cell_size * (1.0 + 2e-12) }
}

// Divides each layer into cells that are no thicker than `cell_size`, so that no cell has two soils
// in it. `root_depth` is 0 if no roots take water.
pub fn Column.new(layers: Layers, cell_size: Positive, root_depth: F64 = 0.0) -> Column {
  claim if succeeds {
    every cell in result.cells { has_its_layers_soil(cell, layers) }
  }

  claim if succeeds {
    every cell in result.cells { is_thin_enough(cell.thickness, cell_size) }
  }

  claim if succeeds { result.layer_count() == layers.size }

  var cells = List<Cell>(), moisture = List<Moisture>(), top = 0.0, room = max_cells
  for index, layer in layers {
    invariant moisture.size == cells.size
    invariant every i, cell in cells { is_on_curves(cell.soil, moisture[i]) }
    invariant every cell in cells { has_its_layers_soil(cell, layers) }
    invariant skips_no_layer(cells)
    invariant if cells.size == 0 { index == 0 } else { cells[cells.size - 1].layer == index }

    needed =
      cells_in(layer.thickness, cell_size).to_int(0, room) else fail ColumnError.too_many_cells
    room -= needed
    count = max(needed, fewest_cells(layer, top, cell_size))
    full_size = layer.thickness / F64(count)
    proof enough_cells(layer.thickness, cell_size, count)
    potential = Frozen.of(Potential(layer.soil))
    shares = split_for_roots(
      shares_of(count, top, layer.soil),
      reach: (root_depth - top) / full_size,
      thickest: root_depth / fewest_root_cells(cell_size, potential) / full_size,
    )

    var above = 0.0
    for done, share in shares {
      invariant every cell in cells { is_thin_enough(cell.thickness, cell_size) }
      invariant skips_no_layer(cells)
      invariant if cells.size == 0 {
        index == 0 and done == 0
      } else {
        cells[cells.size - 1].layer == index + min(done, 1)
      }

      depth = top + (above + share / 2.0) * full_size
      head = layer.initial_head(depth) else fail ColumnError.water_content_out_of_range(index + 1)
      thickness = share * full_size
      proof part_is_no_thicker(share, full_size)
      cells.push(Cell { layer: index + 1, soil: layer.soil, potential, depth, thickness })
      moisture.push(layer.soil.at(head))
      above += share
    }

    top += layer.thickness
  }

  Column { cells, moisture }
}

const gentle_edge: List<F64> =
  [128, 128, 128, 128, 64, 64, 32, 32, 16, 16, 8, 8, 4, 4].map(parts => 1.0 / F64(parts))

// The thicknesses that a row of whole cells has, once those at its ends are split. The flow changes
// most sharply at a layer's edges. `top` is the layer's depth.
fn shares_of(count: Int, top: F64, soil: Soil) -> List<F64> {
  claim every share in result { 1.0 / 128.0 <= share <= 1.0 }

  var shares: List<F64> = if top < 1.0 and soil.ks < 4.0 {
    // A short shower floods slow soil having wetted only a few cells, even through a thin skin. It
    // soaks in too slowly if each of them is twice the last.
    copy gentle_edge
  } else if top == 0.0 {
    // Under a wet surface, a soil loses much of its conductivity within the first cell. It passes
    // too much in proportion to that cell's thickness, so the top eighth is split further.
    [1.0 / 128.0, 1.0 / 128.0, 1.0 / 64.0, 1.0 / 32.0, 1.0 / 16.0, 0.125, 0.25, 0.5]
  } else {
    [0.125, 0.125, 0.25, 0.5]
  }

  shares.grow_by(count - 2, 1.0)
  shares.extend([0.5, 0.25, 0.125, 0.125])
  shares
}

// Roots draw on a whole cell as a wetting front passes through it, however thin the front really
// is. That error goes by the cell's share of the roots, so a shallow root zone is divided as if it
// were deeper. As in a thin layer, a cell size under a 16th of a cm adds no more.
fn fewest_root_cells(cell_size: F64, potential: Potential) -> F64 {
  // Fronts are thinnest where suction moves little water, as in silty clay or a compacted soil.
  is_tight = potential.at(-10.0) - potential.at(-15000.0) < 0.1
  depth = if is_tight { 150.0 } else { 50.0 }
  depth / max(cell_size, 1.0 / 16.0)
}

// Splits each cell that starts within `reach` of the row's top. Roots may end just inside a cell
// that's far thicker than `thickest`, so none is split into more than 32.
fn split_for_roots(shares: [F64], reach: F64, thickest: F64) -> List<F64> {
  proved require every share in shares { 1.0 / 128.0 <= share <= 1.0 }
  claim every share in result { 0.0 < share <= 1.0 }
  claim result.size >= shares.size

  var finer = List<F64>(), above = 0.0
  for share in shares {
    parts = if above < reach { cells_in(share, thickest).to_int_clamped(1, 32) } else { 1 }
    finer.grow_by(parts, share / F64(parts))
    above += share
  }

  finer
}

// Without the small allowance, rounding would give 2.1 cm eight cells of 0.3.
fn cells_in(thickness: F64, cell_size: F64) -> F64 {
  max((thickness / cell_size * (1.0 - 1e-12)).ceil(), 1.0)
}

// That allowance is all that a cell can be over by.
proof fn enough_cells(thickness: Positive, cell_size: Positive, count: Int) {
  require 2 <= count <= max_cells, cells_in(thickness, cell_size) <= F64(count)
  claim is_thin_enough(thickness / F64(count), cell_size)
}

proof fn part_is_no_thicker(share: F64, whole: F64) {
  require 0.0 < share <= 1.0, whole >= 0.0
  claim share * whole <= whole
}

// A thin layer is divided as if it were 1 cm thick, so that a smaller cell size refines it too.
// There's nothing to gain from more than 16. `top` is the layer's depth.
fn fewest_cells(layer: Layer, top: F64, cell_size: F64) -> Int {
  claim 2 <= result <= 128

  if_thin = cells_in(1.0, cell_size).to_int_clamped(2, 16)
  if top == 0.0 or not layer.soil.has_cusp() { return if_thin }

  // Water that's perched on a buried layer saturates it to some depth, where the conductivity
  // leaps. A cell can't place that leap, and the flow is off by about a third of the cell's share
  // of the depth. So the layer is divided as if it were scaled up until its base was 8 cm down.
  scaled = 8.0 * layer.thickness / (top + layer.thickness)
  max(if_thin, cells_in(scaled, max(cell_size, 1.0 / 16.0)).to_int_clamped(1, 128))
}

// Returns none for a water content that this soil has at no head.
fn Layer.initial_head(self, depth: F64) -> F64? {
  match @initial {
    :head(head) => head
    :water_table(table_depth) => depth - table_depth
    :water_content(content) => {
      if content <= @soil.theta_r or content > @soil.theta_s { return none }
      head = @soil.head_at((content - @soil.theta_r) / @soil.span())
      if head.is_finite() { head } else { none }
    }
  }
}

// Returns the cell's new moisture.
pub fn Column.set_head(edit self, index: Size, head: F64) -> Moisture {
  require index < @cells.size
  claim identical(@cells, old @cells) and identical(result.head, head)
  claim every i, moisture in @moisture {
    identical(moisture, if i == index { result } else { (old @moisture)[i] })
  }

  moisture = @cells[index].soil.at(head)
  @moisture[index] = moisture
  moisture
}

// Whether any soil is too tight to pass this rain. If not, only a full column sheds it.
pub fn Column.holds_back(self, rain: F64) -> Bool { @cells.any(cell => rain > cell.soil.ks) }

// All the water in the column, in cm.
pub fn Column.storage(self) -> F64 {
  math.sum_of_pairs(@cells, @moisture, (cell, moisture) => cell.thickness * moisture.water_content)
}

// All the water that the cells have gained or lost since then, in cm.
pub fn Column.moved_since(self, earlier: Column) -> F64 {
  var moved = 0.0
  for index, cell in @cells {
    change = @moisture[index].water_content - earlier.moisture[index].water_content
    moved += cell.thickness * change.abs()
  }

  moved
}
