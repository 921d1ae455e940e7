// What a probe that's buried in the column would read. Lengths are in cm.
import math { ExactSum }
import ./column { Cell, Column, Layers }

// `layer` counts from 1.
pub data Sensor { depth: F64, layer: Int }

pub fn Sensor.is_in(self, column: Column) -> Bool { 1 <= @layer <= column.layer_count() }

pub data Reading { head: F64, water_content: F64 }

// A sensor where two layers meet is in the lower one, and one at the very bottom is in the last.
pub fn place(depths: [F64], layers: Layers) -> List<Sensor> {
  claim result.size == depths.size
  claim every index, sensor in result {
    identical(sensor.depth, depths[index]) and 1 <= sensor.layer <= layers.size
  }

  // The sum is exact, so that its error doesn't grow with the number of layers.
  var boundaries = List<F64>(), sum = ExactSum()
  for layer in layers[..layers.size - 1] {
    sum.add(layer.thickness)
    boundaries.push(sum.value())
  }

  // Without the small allowance, rounding would put 0.3 cm inside layers of 0.1 and 0.2.
  depths.map(depth => {
    passed = boundaries.partition_point(boundary => boundary * (1.0 - 1e-12) <= depth)
    Sensor { depth, layer: passed + 1 }
  })
}

// The indexes of its layer's cells whose centers are nearest above and below it. Beyond that
// layer's first or last center, both are that cell's.
fn Sensor.neighbors(self, column: Column) -> (Int, Int) {
  require @is_in(column)
  claim 0 <= result.0 <= result.1 < column.cells.size
  claim column.cells[result.0].layer == @layer and column.cells[result.1].layer == @layer

  cells = column.cells
  below = cells.partition_point(cell => {
    cell.layer < @layer or (cell.layer == @layer and cell.depth <= @depth)
  })

  above = below - 1
  if below == 0 or cells[above].layer != @layer { return (below, below) }
  if below == cells.size or cells[below].layer != @layer { return (above, above) }
  (above, below)
}

pub fn Sensor.read(self, column: Column) -> Reading {
  (above, below) = @neighbors(column)
  (upper, lower) = (column.moisture[above], column.moisture[below])
  if above == below {
    return Reading { head: upper.head, water_content: upper.water_content }
  }

  (from, to) = (column.cells[above].depth, column.cells[below].depth)
  share = (@depth - from) / (to - from)
  Reading {
    head: upper.head + share * (lower.head - upper.head),
    water_content: upper.water_content + share * (lower.water_content - upper.water_content),
  }
}

// Nothing that happens in another layer can change a reading.
pub proof fn ignores_other_layers(sensor: Sensor, one: Column, other: Column) {
  require sensor.is_in(one), identical(one.cells, other.cells)
  require every index, cell in one.cells {
    if cell.layer == sensor.layer { identical(one.moisture[index], other.moisture[index]) }
  }

  claim identical(sensor.read(one), sensor.read(other))
}
