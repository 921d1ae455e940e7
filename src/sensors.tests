import ./textures { Texture }
import ./tolerance { is_close }

fn loams(thicknesses: [F64]) -> Layers {
  thicknesses.map(thickness => Texture.loam.layer(thickness, :head(-5.0)))
}

fn layers_at(depths: [F64], thicknesses: [F64]) -> List<Int> {
  place(depths, loams(thicknesses)).map(sensor => sensor.layer)
}

test "a sensor where two layers meet is in the lower, and one at the bottom is in the last" {
  expect layers_at([0.0, 29.999999999, 30.0, 60.0], [30.0, 30.0]) == [1, 1, 2, 2]
  expect layers_at([0.0, 30.0], [30.0]) == [1, 1]
}

test "that holds whichever way the layers' sum is rounded" {
  expect layers_at([0.05, 0.1, 0.3], [0.1, 0.2, 10.0]) == [1, 2, 3]
  expect layers_at([0.8], [0.1, 0.7, 10.0]) == [3]
  expect layers_at([0.8], [0.1, 0.7]) == [2]
  expect layers_at([9999.9], List.filled(100_000, 0.1)) == [100_000]
}

test "head and water content are each interpolated, and held beyond the outer centers" {
  // The second layer's centers are at 2.125, 2.375, 2.75, 3.5, 4.5, 5.25, 5.625 and 5.875 cm.
  layers = [Texture.loam.layer(2.0, :head(-500.0)), Texture.sand.layer(4.0, :water_table(50.0))]
  readings = place([1.99, 2.0, 3.5, 3.75, 6.0], layers).map(it => it.read(Column(layers, 2.0)))
  expect readings.map(reading => reading.head) == [-500.0, -47.875, -46.5, -46.25, -44.125]

  contents = [-47.875, -46.5, -45.5].map(head => Texture.sand.soil().at(head).water_content)
  expect readings[1].water_content == contents[0] and readings[2].water_content == contents[1]
  expect is_close(readings[3].water_content, 0.75 * contents[1] + 0.25 * contents[2], 1e-14)
}

type Hundredths = Int where 1 <= it <= 60

fn indexes(size: Size) -> List<Int> { List.filled_by(size, index => index) }

// The rule for a reading, by a plain search.
fn plain_reading(column: Column, layer: Int, depth: F64) -> Reading {
  own = indexes(column.cells.size).filter(index => column.cells[index].layer == layer)
  above = own.filter(index => column.cells[index].depth <= depth).last() else own[0]
  below = own.filter(index => column.cells[index].depth >= depth).first() else own[own.size - 1]
  (up, down) = (depth - column.cells[above].depth, column.cells[below].depth - depth)
  weight = if above == below { 1.0 } else { down / (up + down) }
  (upper, lower) = (column.moisture[above], column.moisture[below])
  Reading {
    head: weight * upper.head + (1.0 - weight) * lower.head,
    water_content: weight * upper.water_content + (1.0 - weight) * lower.water_content,
  }
}

test "a sensor at each hundredth of a cm reads what a plain search gives" (
  first: Hundredths,
  others: List<Hundredths>,
  size: Hundredths,
  root_depth: Hundredths,
) {
  // Whole hundredths add up exactly, so they say which layer is right.
  thicknesses = [first] + others.first_items(4)
  owners = indexes(thicknesses.size).flat_map(at => List.filled(thicknesses[at], at + 1))
    + [thicknesses.size]

  layers = loams(thicknesses.map(it => F64(it) / 100.0))
  var column = Column(layers, F64(size) / 100.0, each(none, some(F64(root_depth) / 100.0)))
  for index in 0..column.cells.size { _ = column.set_head(index, F64(index * 37 % 101) - 110.0) }

  sensors = place(indexes(owners.size).map(at => F64(at) / 100.0), layers)
  expect sensors.map(sensor => sensor.layer) == owners
  for sensor in sensors {
    (reading, expected) = (sensor.read(column), plain_reading(column, sensor.layer, sensor.depth))
    expect is_close(reading.head, expected.head, 1e-12)
    expect is_close(reading.water_content, expected.water_content, 1e-12)
  }
}
