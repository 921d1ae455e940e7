// The solver against answers that were worked out another way.
import ./column { Layer }
import ./model { conductivity_of, content_of }
import ./schedule { Schedule }
import ./setups { default_setup, finished, hour, minute, setup_of }
import ./simulation { Simulation, Tally }
import ./soil { Soil }
import ./textures { Texture }
import ./tolerance { is_close }
import ./weather { steady }

test "saturated layers under a flood pass what Darcy's law says" {
  layers = [Texture.loam.layer(7.0, :head(0.0)), Texture.silt.layer(3.3, :head(0.0))]
  run = finished(setup_of(layers, steady(50.0, hour), each(:head(0.0), :seepage_face), hour))
  flow = 10.3 / (7.0 / 1.04 + 3.3 / 0.25)
  expect run.status == :complete
  expect is_close(run.state.ledger.drainage, flow, 1e-6)
  expect is_close(run.state.ledger.runoff, 50.0 - flow, 1e-6)
}

test "a closed column takes just what fills it" {
  layers = [
    Texture.sand.layer(5.0, :water_content(0.1)),
    Texture.loam.layer(5.0, :water_content(0.2)),
  ]
  run = finished(setup_of(layers, steady(3.0, 5 * hour), :no_flow, 5 * hour))
  room = 5.0 * (0.43 - 0.1) + 5.0 * (0.43 - 0.2)
  expect run.status == :complete and run.state.ledger.drainage == 0.0
  expect is_close(run.state.ledger.runoff, 15.0 - room, 1e-6)
}

test "dry soil draws water up from a water table until it's at rest" {
  layers = [Texture.loam.layer(10.0, :head(-500.0))]
  run = finished(setup_of(layers, Schedule.empty(), :head(0.0), 24 * hour))
  expect run.status == :complete and run.state.ledger.drainage < -2.0
  for index, cell in run.state.column.cells {
    expect is_close(run.state.column.moisture[index].head, cell.depth - 10.0, 1e-4)
  }
}

test "a seepage face holds the water that a saturated base can hold up" {
  layers = [Texture.sand.layer(10.0, :head(0.0))]
  run = finished(setup_of(layers, Schedule.empty(), :seepage_face, 24 * hour))
  expect run.status == :complete
  for index, cell in run.state.column.cells {
    expect is_close(run.state.column.moisture[index].head, cell.depth - 10.0, 1e-3)
  }
}

// In steady flow, Darcy's law gives the head's slope, which this follows up from the water table.
fn steady_head(upper: Soil, lower: Soil, rain: F64, height: F64) -> F64 {
  var head = 0.0, climbed = 0.0
  while climbed < height {
    soil = if climbed < 10.0 { lower } else { upper }
    head += (rain / conductivity_of(soil, head) - 1.0) / 128.0
    climbed += 1.0 / 128.0
  }

  head
}

test "steady rain on two layers gives the profile of Darcy's law" {
  layers = [
    Texture.loam.layer(10.0, :water_table(20.0)),
    Texture.sandy_loam.layer(10.0, :water_table(20.0)),
  ]
  run = finished(setup_of(layers, steady(0.1, 48 * hour), :head(0.0), 48 * hour, cell_size: 0.5))
  expect run.status == :complete
  for index, cell in run.state.column.cells {
    head = steady_head(layers[0].soil, layers[1].soil, 0.1, 20.0 - cell.depth)
    expect is_close(run.state.column.moisture[index].head, head, 0.015)
  }
}

// Whether a steady flow needs any pressure at the surface, by Darcy's law from this head at the
// bottom. No step changes the head by much more than 1%.
fn needs_a_pond(layers: [Layer], flow: F64, bottom_head: F64) -> Bool {
  var head = bottom_head
  for layer in reverse layers {
    var left = layer.thickness
    while left > 0.0 {
      slope = flow / conductivity_of(layer.soil, head) - 1.0
      climb = min(left, min(layer.thickness / 200.0, 0.01 * (head.abs() + 0.01) / slope.abs()))

      // Soil that can pass the flow under suction never saturates, though a step could overshoot.
      highest = if flow <= layer.soil.ks { max(head, 0.0) } else { F64.infinity() }
      head = min(head + slope * climb, highest)
      left -= climb
    }
  }

  head > 0.0
}

type Millimeters = Int where 1 <= it <= 60
type Cut = Int where 1 <= it <= 100

// An error in a steady flow never stops adding up, so the allowance's 0.02 cm is of no help. The
// steps can be long, since a steady flow doesn't depend on them.
test "a flood passes through any buried band within 5% of Darcy's law, on the default cells" (
  cover: Texture,
  depth: Millimeters,
  thickness: Millimeters,
  cut: Cut,
  below: Texture,
) {
  set_time_limit(120s)
  band = each(Texture.clay, :silty_clay, :sandy_clay, :silt, :loam, :sand)
  layers = [
    cover.layer(F64(depth) / 10.0, :head(-10.0)),
    band.sealed_layer(F64(thickness) / 10.0, :head(-10.0), F64(cut)),
    below.layer(2.0, :head(-20.0)),
  ]
  var setup = default_setup(layers, steady(1000.0, 4000 * hour), :head(-20.0), 4000 * hour)
  setup.steps.max = 100 * hour
  var run = Simulation(setup), tally = Tally {}
  run.run_until(3000 * hour, edit tally)
  earlier = run.state.ledger.drainage
  run.run_until(4000 * hour, edit tally)
  flow = (run.state.ledger.drainage - earlier) / 1000.0
  expect run.status == :complete
  expect needs_a_pond(layers, flow / 0.95, -20.0) and not needs_a_pond(layers, flow / 1.05, -20.0)
}

// Parlange's (1975) estimate of the sorptivity: the square root of the integral, over the head, of
// (theta_s + theta - 2 * theta_initial) * K. It's good to about a percent.
fn sorptivity_of(soil: Soil, initial_head: F64) -> F64 {
  initial = content_of(soil, initial_head)
  var square = 0.0, head = initial_head
  while head < -1e-6 {
    middle = head * 0.995
    weight = soil.theta_s + content_of(soil, middle) - 2.0 * initial
    square += weight * conductivity_of(soil, middle) * head * -0.01
    head *= 0.99
  }

  square.sqrt()
}

test "a flood soaks into dry soil as Philip's series says" {
  soil = each(Texture.sandy_loam, :loam, :silt_loam).soil()
  layer = Layer { thickness: 3.0, soil, initial: :head(-1000.0) }
  run = finished(setup_of([layer], steady(1e4, minute), :no_flow, minute, cell_size: 0.02))

  // The second term's factor is between 1/3 and 2/3, and the term is small this early.
  hours = 1.0 / 60.0
  expected = sorptivity_of(soil, -1000.0) * hours.sqrt() + 0.4 * soil.ks * hours
  expect run.status == :complete
  expect is_close(run.state.ledger.infiltration, expected, 0.03)
}

// A slow, plain solver, which takes tiny explicit steps. It suits soil that stays unsaturated.
fn explicit_profile(soil: Soil, initial_head: F64, rain: F64, cell_size: F64) -> List<F64> {
  var contents = List.filled(96, content_of(soil, initial_head))
  for tick in 0..20000 {  // an hour, with rain for the first half
    heads = contents.map(content => {
      saturation = (content - soil.theta_r) / (soil.theta_s - soil.theta_r)
      -(saturation.pow(soil.n / (1.0 - soil.n)) - 1.0).pow(1.0 / soil.n) / soil.alpha
    })

    conductivities = heads.map(head => conductivity_of(soil, head))
    var inflow = if tick < 10000 { rain } else { 0.0 }
    for i in 0..96 {
      outflow = if i == 95 {
        conductivities[i]
      } else {
        (conductivities[i] + conductivities[i + 1]) / 2.0
          * (1.0 + (heads[i] - heads[i + 1]) / cell_size)
      }

      contents[i] += (inflow - outflow) / cell_size / 20000.0
      inflow = outflow
    }
  }

  contents
}

test "a shower's wetting front matches a plain explicit solver's" {
  layer = Texture.loam.layer(6.0, :head(-200.0))
  var setup = setup_of([layer], steady(0.8, 30 * minute), :free_drainage, hour, cell_size: 0.25)
  setup.steps.max = minute / 4
  run = finished(setup)
  expected =
    explicit_profile(layer.soil, -200.0, 0.8, 0.0625).chunks(4).map(four => four.sum() / 4.0)
  expect run.status == :complete and expected[0] > expected[23] + 0.05

  var contents = List.filled(24, 0.0)
  for index, cell in run.state.column.cells {
    contents[
      (cell.depth / 0.25).to_int_clamped(0, 23)
    ] += run.state.column.moisture[index].water_content * cell.thickness / 0.25
  }

  for index, content in contents { expect (content - expected[index]).abs() < 0.001 }
}
