// Why rounding can't make a cell too thick.
part of grid

// The allowance in `cells_in` is all that a cell can be over by.
proof fn enough_cells(thickness: Positive, cell_size: Positive, count: Int) {
  require 2 <= count <= max_cells, cells_in(thickness, cell_size) <= F64(count)
  claim is_thin_enough(thickness / F64(count), cell_size)
}

proof fn part_is_no_thicker(share: F64, whole: F64) {
  require 0.0 < share <= 1.0, whole >= 0.0
  claim share * whole <= whole
}
