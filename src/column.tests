import ./textures { Texture }
import ./tolerance { is_close }

test "the column holds the water that it was given" {
  layers = [
    Texture.sand.layer(10.0, :water_content(0.1)),
    Texture.clay.layer(5.0, :water_content(0.38)),
  ]
  expect is_close(Column(layers, 0.7).storage(), 1.0 + 1.9, 1e-12)
}

test "a water table is measured from the surface, in any layer" {
  layers = [Texture.loam.layer(2.0, :head(-5.0)), Texture.sand.layer(4.0, :water_table(4.0))]
  expect Column(layers, 2.0).moisture.map(moisture => moisture.head)
    == List.filled(18, -5.0) + [-1.875, -1.625, -1.25, -0.5, 0.5, 1.25, 1.625, 1.875]
}

test "a water content that the soil can't have is refused" {
  layers = [
    Texture.sand.layer(1.0, :head(-5.0)),
    Texture.loam.layer(1.0, :water_content(each(0.0, 0.078, 0.431))),
  ]
  expect Column(layers, 1.0) fails :water_content_out_of_range(2)
}

test "a water content whose suction overflows is refused" {
  var layer = Texture.clay.layer(1.0, :water_content(0.1))
  layer.soil.n = 1.0001
  expect Column([layer], 1.0) fails :water_content_out_of_range(1)
}
