// Where the roots are, and how much they take from each cell.
import json { Json }
import ./column { Cell, Column }
import ./loss { Loss }
import ./schedule { Rate }
import ./soil { Positive }

pub type Shape =
  | uniform
  | tapered  // densest at the surface, and falling in a straight line to nothing

pub type StressHeads = [F64; 4]
  where 0.0 >= it[0] > it[1] > it[2] > it[3], "must be four strictly falling heads, none above 0"

pub data Roots {
  depth: Positive,
  shape: Shape = :uniform,
  stress_heads: StressHeads = [-10.0, -25.0, -400.0, -8000.0],
}

Roots is Json {
  depth as "depth_cm"
  stress_heads as "stress_heads_cm"
}

fn Roots.share_below(self, depth: F64) -> F64 {
  if depth >= @depth { return 0.0 }
  remaining = 1.0 - depth / @depth
  match @shape {
    :uniform => remaining
    :tapered => remaining * remaining
  }
}

// This goes by the cell's two faces, so that the shares total 1 wherever the roots end.
fn Roots.share_in(self, cell: Cell) -> F64 {
  @share_below(cell.depth - cell.thickness / 2.0) - @share_below(cell.depth + cell.thickness / 2.0)
}

// Feddes' factor.
fn Roots.factor(self, head: F64) -> F64 {
  [too_wet, wet, dry, too_dry] = @stress_heads
  if head >= too_wet or head <= too_dry { return 0.0 }
  if head > wet { return (too_wet - head) / (too_wet - wet) }
  if head < dry { return (head - too_dry) / (dry - too_dry) }
  1.0
}

fn Roots.reach(self, cell: Cell) -> Bool { cell.depth - cell.thickness / 2.0 < @depth }

// Whether the cell is below the roots, or is too wet or too dry for them.
pub spec fn Roots.must_spare(self, cell: Cell, head: F64) -> Bool {
  cell.depth - cell.thickness / 2.0 >= @depth or head > @stress_heads[0] or head < @stress_heads[3]
}

// The part of the potential rate that they take from a cell at this head.
pub fn Roots.draw(self, cell: Cell, head: F64) -> F64 {
  claim if @must_spare(cell, head) { result == 0.0 }

  factor = @factor(head)
  if factor == 0.0 or not @reach(cell) { 0.0 } else { factor * @share_in(cell) }
}

// The slope of that against the head, where the plants are wilting. In wet soil it's negative,
// which could leave an iteration's equations with no answer, so there it's left out.
pub fn Roots.wilting_slope(self, cell: Cell, head: F64) -> F64 {
  [_, _, dry, too_dry] = @stress_heads
  if too_dry <= head <= dry { @share_in(cell) / (dry - too_dry) } else { 0.0 }
}

// All that they take from the column as it is.
pub fn Roots.transpiration(self, column: Column, potential: Rate) -> Loss {
  claim result.potential == potential
  claim result.actual == 0.0
    or any index, cell in column.cells { not @must_spare(cell, column.moisture[index].head) }

  var drawn = 0.0
  for index, cell in column.cells {
    invariant drawn == 0.0
      or any i in 0..index { not @must_spare(column.cells[i], column.moisture[i].head) }

    drawn += @draw(cell, column.moisture[index].head)
  }

  Loss(potential, potential * drawn)
}
