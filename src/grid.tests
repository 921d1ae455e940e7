import ./column { Column }
import ./textures { Texture }
import ./tolerance { is_close }

type Hundredths = Int where 1 <= it <= 500

test "the cells fill each layer exactly, and none is thicker than the cell size" (
  first: Hundredths,
  others: List<Hundredths>,
  size: Hundredths,
  root_depth: Hundredths,
) {
  layers = ([first] + others).map(it => Texture.loam.layer(F64(it) / 100.0, :head(-5.0)))
  cells = Column(layers, F64(size) / 100.0, each(none, some(F64(root_depth) / 100.0))).cells
  var top = 0.0, layer_bottom = 0.0
  for index, layer in layers {
    for cell in cells.filter(it => it.layer == index + 1) {
      expect 0.0 < cell.thickness <= F64(size) / 100.0 * (1.0 + 1e-12)
      expect is_close(cell.depth, top + cell.thickness / 2.0, 1e-9)
      top += cell.thickness
    }

    layer_bottom += layer.thickness
    expect is_close(top, layer_bottom, 1e-9)
  }
}

test "rounding adds no cell" {
  expect Column([Texture.loam.layer(2.1, :head(0.0))], 0.3).cells.size == 7 + 16
}

test "a mistyped cell size is refused" {
  expect Column([Texture.loam.layer(100.0, :head(-5.0))], each(1e-5, 1e-320)) fails :too_many_cells
}

test "each layer gets cells of its own, which are finest at its edges" {
  layers = [Texture.sand.layer(6.0, :head(-10.0)), Texture.clay.layer(0.5, :head(-20.0))]
  column = Column(layers, 2.0)
  expect column.cells[..13].map(cell => (cell.layer, cell.depth, cell.thickness)) == [
    (1, 0.0078125, 0.015625),
    (1, 0.0234375, 0.015625),
    (1, 0.046875, 0.03125),
    (1, 0.09375, 0.0625),
    (1, 0.1875, 0.125),
    (1, 0.375, 0.25),
    (1, 0.75, 0.5),
    (1, 1.5, 1.0),
    (1, 3.0, 2.0),
    (1, 4.5, 1.0),
    (1, 5.25, 0.5),
    (1, 5.625, 0.25),
    (1, 5.875, 0.25),
  ]
  expect column.cells[13..].map(cell => (cell.layer, cell.soil))
    == List.filled(8, (2, Texture.clay.soil()))
  expect column.moisture.map(moisture => moisture.head)
    == List.filled(13, -10.0) + List.filled(8, -20.0)
}

test "slow soil's cells grow gently from its top, if that's within 1 cm of the surface" {
  (skin, texture, finest) = each(
    (0.9, Texture.loam, [1, 1, 1, 1, 2, 2, 4, 4, 8, 8, 16, 16, 32, 32]),
    (0.9, Texture.sand, [16, 16, 32, 64, 128, 128, 128, 128, 128, 128, 128, 128, 128, 128]),
    (1.0, Texture.loam, [16, 16, 32, 64, 128, 128, 128, 128, 128, 128, 128, 128, 128, 128]),
  )
  layers = [Texture.sand.layer(skin, :head(-10.0)), texture.layer(20.0, :head(-10.0))]
  cells = Column(layers, 1.0).cells.filter(cell => cell.layer == 2)
  expect cells[..14].map(cell => cell.thickness) == finest.map(it => F64(it) / 128.0)
}

test "halving the cell size halves the cells of a thin layer too" {
  layers = [Texture.clay.layer(each(0.1, 0.3, 1.0, 20.0), :head(-5.0))]
  size = each(0.5, 0.25, 0.125)
  coarse = Column(layers, size).cells.map(cell => cell.thickness)
  fine = Column(layers, size / 2.0).cells.map(cell => cell.thickness)
  expect fine[..4].map(thickness => 2.0 * thickness) == coarse[..4]
  expect fine.max() == (layers[0].thickness / F64(coarse.size - 16) / 2.0)
}

test "no cell of a buried band is thicker than a 16th of its base's depth, or less if they're finer" {
  (top, thickness, size) = (each(0.1, 1.0, 5.0), each(0.3, 1.5, 4.0), each(0.5, 0.25, 0.0625))
  layers = [Texture.sand.layer(top, :head(-10.0)), Texture.clay.layer(thickness, :head(-10.0))]
  thickest = (top + thickness) / 16.0 * size / 0.5
  expect Column(layers, size).cells.all(cell => cell.layer == 1 or cell.thickness <= thickest)
}

test "a column of many thin layers gains cells only near its top" {
  layers = List.filled(200, Texture.clay.layer(1.0, :head(-10.0)))
  expect Column(layers, 0.5).cells.count(cell => cell.depth > 7.0) == 193 * 8
}

test "shallow roots get a hundred cells or more, and the soil below them keeps its own" {
  layers = [Texture.sand.layer(6.0, :head(-10.0)), Texture.clay.layer(54.0, :head(-20.0))]
  depth = each(2.2, 6.0, 31.7)
  cells = Column(layers, 0.5, depth).cells
  expect cells.all(cell => cell.depth > depth or cell.thickness <= depth / 100.0)
  expect cells.count(cell => cell.depth > depth + 0.5)
    == Column(layers, 0.5).cells.count(cell => cell.depth > depth + 0.5)
}

test "deep roots add no cells, and the shallowest add few" {
  layers = [Texture.loam.layer(60.0, :head(-10.0))]
  expect Column(layers, 0.5, 50.0) == Column(layers, 0.5)
  expect Column(layers, 0.5, 1e-300).cells.size == Column(layers, 0.5).cells.size + 31
}

test "roots get three times as many cells in tight soil" {
  (texture, cut) = (each(Texture.all), each(1.0, 100.0))
  cells = Column([texture.sealed_layer(50.0, :head(-10.0), cut)], 0.5, 50.0).cells
  is_tight = cut > 1.0 or texture is :silty_clay
  expect cells.count(cell => 10.0 < cell.depth < 20.0) == if is_tight { 60 } else { 20 }
}
