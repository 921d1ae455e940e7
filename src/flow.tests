import ./potential { Potential }
import ./textures { Texture }
import ./tolerance { is_close }

fn cell_of(texture: Texture, thickness: F64) -> Cell {
  soil = texture.soil()
  Cell { layer: 1, soil, potential: Frozen.of(Potential(soil)), depth: 0.0, thickness }
}

fn rate_between(upper: Cell, upper_head: F64, lower: Cell, lower_head: F64) -> F64 {
  between(upper, upper.soil.at(upper_head), lower, lower.soil.at(lower_head)).rate
}

// How far a steady flow takes to go from one suction to a greater one, by Darcy's law.
fn steady_distance(soil: Soil, from: F64, to: F64, rate: F64) -> F64 {
  ratio = (to / from).pow(1.0 / 2000.0)
  var distance = 0.0, head = from
  for _ in 0..2000 {
    conductivity = soil.at(head * ratio.sqrt()).conductivity
    distance += head * (1.0 - ratio) * conductivity / (rate - conductivity)
    head *= ratio
  }

  distance
}

fn drainage(bottom: Bottom, head: F64) -> F64 {
  cell = cell_of(:loam, 2.0)
  bottom.outflow(cell, cell.soil.at(head)).rate
}

test "water at rest stays at rest between any two soils" {
  upper = cell_of(each(Texture.all), 1.0)
  lower = cell_of(each(Texture.all), 3.0)
  expect rate_between(upper, -50.0, lower, -48.0) == 0.0
}

test "evenly moist soil drains at its conductivity" {
  cell = cell_of(each(Texture.all), 1.0)
  expect is_close(rate_between(cell, -30.0, cell, -30.0), cell.soil.at(-30.0).conductivity, 1e-12)
}

test "suction draws water up" {
  cell = cell_of(:loam, 1.0)
  expect rate_between(cell, -100.0, cell, -10.0) < 0.0
}

test "the flow from wet soil into dry is that of Darcy's law" {
  cell = cell_of(each(Texture.all), 0.1)
  (wet, dry) = each((-1.0, -100.0), (-10.0, -15000.0), (-300.0, -1000.0))
  rate = rate_between(cell, wet, cell, dry)
  expect is_close(steady_distance(cell.soil, wet, dry, rate), 0.1, 0.01)
}

test "two soils that meet pass what each would to the head that they share" {
  upper = cell_of(each(Texture.all), 0.1)
  lower = cell_of(each(Texture.all), 0.02)
  if upper.soil == lower.soil { return }

  (upper_head, lower_head) = each((0.0, -15000.0), (-15000.0, 0.0), (-30.0, -300.0), (2.0, -1.0))
  (above, below) = (upper.soil.at(upper_head), lower.soil.at(lower_head))
  var low = -20000.0, high = 10.0
  for _ in 0..60 {
    head = (low + high) / 2.0
    is_low = out_of(upper, above, head).rate > into(lower, lower.soil.at(head), below).rate
    if is_low { low = head } else { high = head }
  }

  expect is_close(between(upper, above, lower, below).rate, out_of(upper, above, low).rate, 1e-4)
}

test "two saturated soils resist in series" {
  upper = cell_of(each(Texture.all), 1.0)
  lower = cell_of(each(Texture.all), 3.0)
  head = each(1.0, 9.0, 20.0)
  resistance = 0.5 / upper.soil.ks + 1.5 / lower.soil.ks
  expect is_close(rate_between(upper, head, lower, 10.0), (head - 8.0) / resistance, 1e-12)
}

test "a wet surface feeds saturated soil at its conductivity, and dry soil faster" {
  cell = cell_of(:loam, 1.0)
  expect is_close(from_wet_surface(cell, cell.soil.at(0.0)).rate, 1.04, 1e-12)

  rate = from_wet_surface(cell, cell.soil.at(-100.0)).rate
  expect rate > 10.0 and is_close(steady_distance(cell.soil, -1e-6, -100.0, rate), 0.5, 0.05)
}

test "each kind of bottom lets out what it should" {
  expect drainage(:free_drainage, -30.0) == Texture.loam.soil().at(-30.0).conductivity
  expect drainage(:no_flow, 5.0) == 0.0
  expect drainage(:seepage_face, -30.0) == 0.0
  expect is_close(drainage(:seepage_face, 2.0), 3.0 * 1.04, 1e-12)
  expect drainage(:head(-29.0), -30.0) == 0.0
  expect drainage(:head(0.0), -30.0) < 0.0
}
