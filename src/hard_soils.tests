// Columns on which Picard iteration is prone to stall.
import ./column { Column, Layer }
import ./draws { Base, Intensity, Wetness }
import ./roots { Roots, Shape }
import ./schedule { Period, Schedule }
import ./setups { default_setup, finished, hour, minute, setup_of }
import ./simulation { Simulation, Tally }
import ./soil { Soil }
import ./textures { Texture }
import ./tolerance { is_close }
import ./weather { repeated, schedule_of, steady }

test "water rises into clay from a water table" {
  layers = [Texture.clay.layer(30.0, :water_table(20.0))]
  run = finished(setup_of(layers, Schedule.empty(), :head(15.0), hour, cell_size: 0.5))
  expect run.status == :complete and run.state.ledger.drainage < 0.0
}

test "a tight layer drains into a loose one without a struggle" {
  layers = [Texture.silty_clay.layer(5.0, :head(-1.0)), Texture.loam.layer(30.0, :head(-1.0))]
  setup = setup_of(layers, Schedule.empty(), :head(0.0), 6 * hour, cell_size: 0.25)
  var run = Simulation(setup), tally = Tally {}
  run.run_until(6 * hour, edit tally)
  expect run.status == :complete and tally.kept < 200 and tally.discarded < 10
}

test "a water table leaps up through nearly saturated soil" {
  layers = [
    Texture.silty_clay_loam.layer(40.0, :head(0.0)),
    Texture.sandy_clay.layer(47.3, :head(0.0)),
    Texture.loam.layer(47.3, :head(0.0)),
  ]
  run = finished(setup_of(layers, Schedule.empty(), :no_flow, minute, cell_size: 0.5))
  expect run.status == :complete
}

test "a water table leaps up through over four meters of clay" {
  layers = [Texture.silty_clay.layer(220.0, :head(0.0)), Texture.clay.layer(220.0, :head(0.0))]
  expect finished(default_setup(layers, Schedule.empty(), :no_flow, minute)).status == :complete
}

test "the last of a perched water table sinks into clay without a struggle" {
  layers = [
    Texture.sandy_loam.layer(5.0, :head(-15000.0)),
    Texture.clay.layer(50.0, :head(-15000.0)),
  ]
  var setup = default_setup(layers, steady(10.0, 30 * minute), :free_drainage, hour)
  setup.column = Column(layers, 0.25)
  var run = Simulation(setup), tally = Tally {}
  for minutes in 1..=60 { run.run_until(minutes * minute, edit tally) }
  expect run.status == :complete and tally.discarded == 0
}

test "a soil with a sharper cusp than any clay's drains" {
  upper = Soil { ..Texture.clay_loam.soil(), alpha: 0.01, n: 1.05 }
  lower = Soil { ..Texture.loamy_sand.soil(), alpha: 0.5, n: 1.2 }
  layers = [
    Layer { thickness: 1.0, soil: upper, initial: :head(0.0) },
    Layer { thickness: 5.0, soil: lower, initial: :head(-100.0) },
  ]
  expect finished(default_setup(layers, steady(3.0, hour), :head(-1000.0), hour)).status
    == :complete
}

test "soil that's within rounding of its residual water content wets up" {
  soil = Soil { ..Texture.sand.soil(), alpha: 0.5, n: 8.0 }
  layers = [Layer { thickness: 2.0, soil, initial: :head(-15000.0) }]
  var run = Simulation(default_setup(layers, steady(3.0, hour), :free_drainage, hour))
  for _ in 0..1000 {
    if run.status == :running { _ = run.attempt(hour) }
  }

  expect run.status == :complete
}

test "daily rain that all but saturates the soil leaks too little to stop a run of years" {
  rainfall = repeated(Period { from: 0, to: 20 * hour, rate: 1.0 }, 24 * hour, 72 * hour)
  var setup =
    default_setup([Texture.loam.layer(50.0, :head(-1000.0))], rainfall, :head(0.0), 72 * hour)
  setup.steps.max = 5 * minute
  setup.balance_tolerance = 1e-6
  expect finished(setup).status == :complete
}

test "any two textures get through a storm and drain after it" (
  upper: Texture,
  lower: Texture,
  start: Wetness,
  intensity: Intensity,
  base: Base,
) {
  rain = upper.ks * intensity.factor
  layers = [upper.layer(6.0, :head(start.head)), lower.layer(6.0, :head(start.head))]
  run = finished(setup_of(layers, steady(rain, 2 * hour), base.bottom, 4 * hour))
  ledger = run.state.ledger
  expect run.status == :complete
  expect is_close(ledger.infiltration + ledger.runoff, 2.0 * rain, 1e-9)
  expect ledger.drainage >= 0.0 or base.bottom is :head(_)
  for index, cell in run.state.column.cells {
    moisture = run.state.column.moisture[index]
    expect cell.soil.theta_r < moisture.water_content <= cell.soil.theta_s
    expect moisture.head <= cell.depth + 0.01  // No pressure is above that of a full column.
  }
}

test "any two textures get through a month's drought and a cloudburst, even in long steps" (
  upper: Texture,
  lower: Texture,
  start: Wetness,
  base: Base,
  shape: Shape?,
) {
  layers = [upper.layer(6.0, :head(start.head)), lower.layer(20.0, :head(start.head))]
  rainfall = schedule_of([Period { from: 720 * hour, to: 721 * hour, rate: 10.0 }])
  plants = shape.map(it => Roots { depth: 15.2, shape: it })
  var setup = default_setup(layers, rainfall, base.bottom, 744 * hour, plants)
  setup.evaporation = steady(0.02, 744 * hour)
  if plants is not none { setup.transpiration = steady(0.03, 744 * hour) }
  setup.steps.max = hour
  setup.balance_tolerance = 1e-5
  expect finished(setup).status == :complete
}

test "roots that are slowly freed from waterlogging leak too little to stop a run of years" {
  layers = [each(Texture.all).layer(20.0, :head(-12.0))]
  var setup = default_setup(layers, Schedule.empty(), :no_flow, 96 * hour, Roots { depth: 20.0 })
  setup.transpiration = steady(0.06, 96 * hour)
  setup.steps.max = 6 * hour
  setup.balance_tolerance = 1e-7
  expect finished(setup).status == :complete
}

test "clay that's all but saturated by showers keeps its balance in the sun between them" {
  layers = [Texture.clay.layer(3.0, :head(-100.0))]
  showers = repeated(Period { from: 2 * minute, to: 3 * minute, rate: 4.0 }, 2 * minute, hour)
  var setup = default_setup(layers, showers, :free_drainage, hour)
  setup.evaporation = steady(0.03, hour)
  expect finished(setup).status == :complete
}
