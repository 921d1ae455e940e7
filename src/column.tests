import ./textures { Texture, is_close }

test "each layer gets equal cells of its own" {
  layers = [Texture.sand.layer(3.0, :head(-10.0)), Texture.clay.layer(0.5, :head(-20.0))]
  column = Column(layers, 2.0)
  expect column.cells.map(cell => (cell.layer, cell.depth, cell.thickness))
    == [(1, 0.75, 1.5), (1, 2.25, 1.5), (2, 3.25, 0.5)]
  expect column.cells[2].soil == Texture.clay.soil()
  expect column.moisture.map(moisture => moisture.head) == [-10.0, -10.0, -20.0]
}

test "rounding adds no cell" {
  expect Column([Texture.loam.layer(2.1, :head(0.0))], 0.3).cells.size == 7
}

test "the column holds the water that it was given" {
  layers = [
    Texture.sand.layer(10.0, :water_content(0.1)),
    Texture.clay.layer(5.0, :water_content(0.38)),
  ]
  expect is_close(Column(layers, 0.7).storage(), 1.0 + 1.9, 1e-12)
}

test "a water table is measured from the surface, in any layer" {
  layers = [Texture.loam.layer(2.0, :head(-5.0)), Texture.loam.layer(4.0, :water_table(4.0))]
  expect Column(layers, 2.0).moisture.map(moisture => moisture.head) == [-5.0, -1.0, 1.0]
}

test "a water content that the soil can't have is refused" {
  layers = [
    Texture.sand.layer(1.0, :head(-5.0)),
    Texture.loam.layer(1.0, :water_content(each(0.0, 0.078, 0.431))),
  ]
  expect Column(layers, 1.0) fails :water_content_out_of_range(2)
}

test "a mistyped cell size is refused" {
  expect Column([Texture.loam.layer(100.0, :head(-5.0))], each(1e-5, 1e-320)) fails :too_many_cells
}

test "a water content whose suction overflows is refused" {
  var layer = Texture.clay.layer(1.0, :water_content(0.1))
  layer.soil.n = 1.0001
  expect Column([layer], 1.0) fails :water_content_out_of_range(1)
}
