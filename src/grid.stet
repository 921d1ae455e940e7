// How the layers are divided into cells. Lengths are in cm, and depths are measured down from the
// surface. Each layer is divided by itself, in three stages:
//
// 1. It's cut into equal cells, which are no thicker than the cell size. A thin layer or a buried
//    band gets more of them (`equal_cells`).
// 2. The first and the last are split, since the flow changes most sharply at an edge
//    (`split_at_edges`).
// 3. Those that the roots reach are split again (`split_for_roots`).
//
// Until the end, a cell's thickness is kept as a share of one of the equal cells.
import ./potential { Potential }
import ./soil { Positive, Soil }

part proofs/grid

// This many take about 400 MB. The limit is there to catch a mistyped cell size, so it counts only
// the cells that the cell size calls for.
const max_cells = 1_000_000

// `top` is the depth of the next layer, and `room` is what's left of `max_cells`.
pub type Grid {
  pub readonly cell_size: Positive,
  root_depth: Positive?,
  top: F64 = 0.0,
  room: Room = max_cells,
}

type Room = Int where 0 <= it <= max_cells

// Where a cell lies. `depth` is that of its center.
pub data Extent { depth: F64, thickness: F64 }

// No thicker than `cell_size`, except by rounding. The limits are the proof's, and are far beyond
// any real cell.
pub spec fn is_thin_enough(thickness: F64, cell_size: F64) -> Bool {
  if 1e-30 <= cell_size <= 1e30 { thickness <= cell_size * (1.0 + 2e-12) }
}

// `root_depth` is none if no roots take water.
pub fn Grid.new(cell_size: Positive, root_depth: Positive?) -> Grid {
  Grid { cell_size, root_depth }
}

// Divides the next layer down. Returns none if the column would have too many cells.
pub fn Grid.divide_next(
  edit self,
  thickness: Positive,
  soil: Soil,
  potential: Potential,
) -> List<Extent>? {
  claim @cell_size == old @cell_size
  claim if result is some(extents) {
    extents.size > 0 and every extent in extents { is_thin_enough(extent.thickness, @cell_size) }
  }

  needed = try cells_in(thickness, @cell_size).to_int(0, @room)
  count = @equal_cells(needed, thickness, soil)
  full_size = thickness / F64(count)
  proof enough_cells(thickness, @cell_size, count)
  shares = @split_for_roots(@split_at_edges(count, soil), full_size, potential)

  var extents = List<Extent>(), above = 0.0
  for share in shares {
    proof part_is_no_thicker(share, full_size)
    depth = @top + (above + share / 2.0) * full_size
    extents.push(Extent { depth, thickness: share * full_size })
    above += share
  }

  @top += thickness
  @room -= needed
  extents
}

// Without the small allowance, rounding would give 2.1 cm eight cells of 0.3.
fn cells_in(thickness: F64, cell_size: F64) -> F64 {
  max((thickness / cell_size * (1.0 - 1e-12)).ceil(), 1.0)
}

// A thin layer, a band and the root zone each get the cells that a greater length would, so that a
// smaller cell size refines them too. There's nothing to gain from that below this cell size.
const finest_useful_size = 1.0 / 16.0

fn Grid.useful_size(self) -> F64 { max(@cell_size, finest_useful_size) }

// Stage 1: the equal cells.

fn Grid.equal_cells(self, needed: Room, thickness: F64, soil: Soil) -> Int {
  is_band = @top > 0.0 and soil.has_cusp()
  fewest = max(needed, @cells_for_thin_layer())
  if is_band { max(fewest, @cells_for_band(thickness)) } else { fewest }
}

const thin_layer_length = 1.0
const most_thin_layer_cells = 16  // that length, in cells of `finest_useful_size`

// A thinner layer is divided as if it were `thin_layer_length` thick. Each of its two edges needs a
// cell to split.
fn Grid.cells_for_thin_layer(self) -> Int {
  claim 2 <= result <= most_thin_layer_cells

  cells_in(thin_layer_length, @useful_size()).to_int_clamped(2, most_thin_layer_cells)
}

const band_base_depth = 8.0
const most_band_cells = 128  // that depth, in cells of `finest_useful_size`

// A band is a buried layer whose soil has a cusp. Water that's perched on it saturates it to some
// depth, where the conductivity leaps. A cell can't place that leap, and the flow is off by about a
// third of the cell's share of the depth. So a shallower band is divided as if it were scaled up
// until its base was at `band_base_depth`.
fn Grid.cells_for_band(self, thickness: F64) -> Int {
  claim 1 <= result <= most_band_cells

  scaled = band_base_depth * thickness / (@top + thickness)
  cells_in(scaled, @useful_size()).to_int_clamped(1, most_band_cells)
}

// Stage 2: the edges. Each list is the shares that one cell is split into, from the edge inward.

const plain_edge = shares_of([8, 8, 4, 2])

// Under a wet surface, a soil loses much of its conductivity within the first cell. It passes too
// much in proportion to that cell's thickness, so the top eighth is split further.
const surface_edge = shares_of([128, 128, 64, 32, 16, 8, 4, 2])

// A short shower floods slow soil having wetted only a few cells, even through a thin skin. It
// soaks in too slowly if each of them is twice the last.
const gentle_edge = shares_of([128, 128, 128, 128, 64, 64, 32, 32, 16, 16, 8, 8, 4, 4])
const slow_soil_ks = 4.0  // in cm/h
const skin_thickness = 1.0

fn shares_of(divisors: [Int]) -> List<F64> { divisors.map(divisor => 1.0 / F64(divisor)) }

fn Grid.split_at_edges(self, count: Int, soil: Soil) -> List<F64> {
  claim every share in result { 1.0 / 128.0 <= share <= 1.0 }

  var shares = if @top < skin_thickness and soil.ks < slow_soil_ks {
    copy gentle_edge
  } else if @top == 0.0 {
    copy surface_edge
  } else {
    copy plain_edge
  }

  shares.grow_by(count - 2, 1.0)
  shares.extend(plain_edge.reversed())
  shares
}

// Stage 3: the roots.

// Roots may end just inside a cell that's far thicker than they call for, so its parts are limited.
const most_root_parts = 32

// Splits each cell that starts above the roots' end. `full_size` is an equal cell's thickness.
fn Grid.split_for_roots(
  self,
  take shares: List<F64>,
  full_size: F64,
  potential: Potential,
) -> List<F64> {
  proved require every share in shares { 1.0 / 128.0 <= share <= 1.0 }
  claim every share in result { 0.0 < share <= 1.0 }
  claim result.size >= (old shares).size

  root_depth = @root_depth else return shares
  reach = (root_depth - @top) / full_size
  thickest = root_depth / @cells_for_root_zone(potential) / full_size
  var finer = List<F64>(), above = 0.0
  for share in shares {
    parts = if above < reach {
      cells_in(share, thickest).to_int_clamped(1, most_root_parts)
    } else {
      1
    }

    finer.grow_by(parts, share / F64(parts))
    above += share
  }

  finer
}

const root_zone_depth = 50.0
const tight_root_zone_depth = 150.0

// Roots draw on a whole cell as a wetting front passes through it, however thin the front really
// is. That error goes by the cell's share of the roots, so a shallower root zone is divided as if
// it were one of those depths.
fn Grid.cells_for_root_zone(self, potential: Potential) -> F64 {
  depth = if is_tight(potential) { tight_root_zone_depth } else { root_zone_depth }
  depth / @useful_size()
}

const wet_head = -10.0
const wilting_head = -15000.0
const tight_soil_potential = 0.1  // in cm²/h

// Fronts are thinnest where suction moves little water, as in silty clay or a compacted soil.
fn is_tight(potential: Potential) -> Bool {
  potential.at(wet_head) - potential.at(wilting_head) < tight_soil_potential
}
