import ./textures { Texture, is_close }

fn cell_of(texture: Texture, thickness: F64) -> Cell {
  Cell { layer: 1, soil: texture.soil(), depth: 0.0, thickness }
}

fn rate_between(upper: Cell, upper_head: F64, lower: Cell, lower_head: F64) -> F64 {
  between(upper, upper.soil.at(upper_head), lower, lower.soil.at(lower_head)).rate
}

fn drainage(bottom: Bottom, head: F64) -> F64 {
  cell = cell_of(:loam, 2.0)
  bottom.outflow(cell, cell.soil.at(head)).rate
}

test "water at rest stays at rest between any two soils" {
  upper = cell_of(each(Texture.all), 1.0)
  lower = cell_of(each(Texture.all), 3.0)
  expect rate_between(upper, -50.0, lower, -48.0) == 0.0
}

test "evenly moist soil drains at its conductivity" {
  cell = cell_of(each(Texture.all), 1.0)
  expect is_close(rate_between(cell, -30.0, cell, -30.0), cell.soil.at(-30.0).conductivity, 1e-12)
}

test "suction draws water up" {
  cell = cell_of(:loam, 1.0)
  expect rate_between(cell, -100.0, cell, -10.0) < 0.0
}

test "two saturated soils resist in series" {
  upper = cell_of(each(Texture.all), 1.0)
  lower = cell_of(each(Texture.all), 3.0)
  head = each(1.0, 9.0, 20.0)
  resistance = 0.5 / upper.soil.ks + 1.5 / lower.soil.ks
  expect is_close(rate_between(upper, head, lower, 10.0), (head - 8.0) / resistance, 1e-12)
}

test "a wet surface feeds saturated soil at its conductivity, and dry soil faster" {
  cell = cell_of(:loam, 1.0)
  expect is_close(from_wet_surface(cell, cell.soil.at(0.0)).rate, 1.04, 1e-12)
  expect from_wet_surface(cell, cell.soil.at(-100.0)).rate > 100.0
}

test "each kind of bottom lets out what it should" {
  expect drainage(:free_drainage, -30.0) == Texture.loam.soil().at(-30.0).conductivity
  expect drainage(:no_flow, 5.0) == 0.0
  expect drainage(:seepage_face, -30.0) == 0.0
  expect is_close(drainage(:seepage_face, 2.0), 3.0 * 1.04, 1e-12)
  expect drainage(:head(-29.0), -30.0) == 0.0
  expect drainage(:head(0.0), -30.0) < 0.0
}
