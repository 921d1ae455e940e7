// Whole runs in which the soil dries.
import ./column { Layers }
import ./flow { Bottom }
import ./ledger { Ledger }
import ./roots { Roots }
import ./schedule { Period, Schedule }
import ./setups { default_setup, finished, hour }
import ./simulation { Setup, Simulation, Tally }
import ./textures { Texture }
import ./tolerance { is_accurate, is_close }
import ./weather { repeated, schedule_of, steady }

fn rainless(layers: Layers, bottom: Bottom, hours: Int, roots: Roots? = none) -> Setup {
  default_setup(layers, Schedule.empty(), bottom, hours * hour, roots)
}

fn in_sun(setup: Setup, rate: F64) -> Setup {
  Setup { ..setup, evaporation: steady(rate, setup.duration) }
}

fn transpiring(setup: Setup, rate: F64) -> Setup {
  Setup { ..setup, transpiration: steady(rate, setup.duration) }
}

fn totals_of(setup: Setup) -> Ledger {
  run = finished(setup)
  expect run.status == :complete
  run.state.ledger
}

test "bare soil evaporates less than it could, once its surface is dry" {
  setup = rainless([Texture.loam.layer(30.0, :head(-30.0))], :free_drainage, 120)
  totals = totals_of(in_sun(setup, 0.025))
  expect is_accurate(totals.evaporation.actual, 1.81) and is_accurate(totals.drainage, 1.427)
  expect is_close(totals.evaporation.potential, 3.0, 1e-9) and totals.infiltration == 0.0
}

test "a water table feeds a steady evaporation" {
  set_time_limit(120s)
  setup = rainless([Texture.loam.layer(60.0, :water_table(60.0))], :head(0.0), 480)
  var run = Simulation(in_sun(setup, 0.03)), tally = Tally {}
  run.run_until(479 * hour, edit tally)
  earlier = run.state.ledger.evaporation.actual
  run.run_until(480 * hour, edit tally)
  totals = run.state.ledger
  expect run.status == :complete and totals.infiltration == 0.0
  expect is_accurate(totals.evaporation.actual, 5.54) and is_accurate(totals.drainage, -4.41)
  expect is_close(totals.evaporation.actual - earlier, 0.0102, 0.02)
}

test "flooded soil evaporates all that it could, and that rain counts as having soaked in" {
  layers = [Texture.silt_loam.layer(20.0, :head(0.0))]
  setup =
    default_setup(layers, steady(1.0, 10 * hour), :seepage_face, 10 * hour, Roots { depth: 20.0 })
  totals = totals_of(transpiring(in_sun(setup, 0.05), 0.04))
  expect totals.transpiration.actual == 0.0 and is_close(totals.transpiration.potential, 0.4, 1e-9)
  expect is_close(totals.infiltration, 5.0, 1e-6) and is_close(totals.runoff, 5.0, 1e-6)
  expect is_close(totals.drainage, 4.5, 1e-6) and is_close(totals.evaporation.actual, 0.5, 1e-9)
}

test "soil that's drier than the dry head neither evaporates nor draws water from the air" {
  layers = [Texture.silty_clay_loam.layer(20.0, :head(-15000.0))]
  setup = rainless(layers, :no_flow, 48, Roots { depth: 15.0 })
  run = finished(Setup { ..transpiring(in_sun(setup, 0.03), 0.03), dry_head: -1000.0 })

  totals = run.state.ledger
  expect run.status == :complete and totals.transpiration.actual == 0.0
  expect totals.evaporation.actual == 0.0 and totals.infiltration == 0.0 and totals.drainage == 0.0
  expect is_close(run.state.column.storage(), setup.column.storage(), 1e-9)
}

test "drizzle on a dry surface all evaporates, and heavier rain leaves the rest in the soil" {
  (rain, evaporation) = each((0.01, 0.01), (0.04, 0.03))
  layers = [each(Texture.all).layer(5.0, :head(-100_000.0))]
  totals = totals_of(in_sun(default_setup(layers, steady(rain, hour), :no_flow, hour), 0.03))
  expect is_close(totals.infiltration, rain, 1e-9) and totals.runoff == 0.0
  expect is_close(totals.evaporation.actual, evaporation, 1e-4)
}

test "the driest head that can be written gives much the same as the default" {
  setup = in_sun(rainless([each(Texture.all).layer(5.0, :head(-30.0))], :no_flow, 2), 1.0)
  driest = totals_of(Setup { ..setup, dry_head: -F64.max_value() }).evaporation.actual
  expect is_close(driest, totals_of(setup).evaporation.actual, 0.02)
}

test "roots dry a closed column to their last stress head, and no further" {
  set_time_limit(120s)
  roots = Roots { depth: 10.0, stress_heads: [0.0, -1.0, -500.0, -16000.0] }
  setup = rainless([Texture.sandy_loam.layer(10.0, :head(-50.0))], :no_flow, 480, roots)
  run = finished(transpiring(setup, 0.02))
  totals = run.state.ledger
  expect run.status == :complete and (totals.transpiration.actual - 1.0188).abs() <= 0.0001
  expect totals.evaporation.actual == 0.0 and totals.infiltration == 0.0 and totals.drainage == 0.0
  expect run.state.column.moisture.all(moisture => is_close(moisture.head, -16000.0, 0.001))
}

test "a crop on two layers gets through ten days and a storm" {
  set_time_limit(120s)
  layers = [
    Texture.sandy_loam.layer(15.0, :head(-100.0)),
    Texture.clay_loam.layer(35.0, :head(-100.0)),
  ]
  rainfall = schedule_of([Period { from: 130 * hour, to: 132 * hour, rate: 4.0 }])
  daytime = Period { from: 6 * hour, to: 18 * hour, rate: 0.02 }
  totals = totals_of(Setup {
    ..default_setup(layers, rainfall, :free_drainage, 240 * hour),
    evaporation: repeated(daytime, 24 * hour, 240 * hour),
    transpiration: repeated(Period { ..daytime, rate: 0.05 }, 24 * hour, 240 * hour),
    roots: Roots { depth: 32.3, shape: :tapered },
  })

  expect is_accurate(totals.infiltration, 6.23) and is_accurate(totals.drainage, 1.12)
  expect is_accurate(totals.evaporation.actual, 0.64)
  expect is_accurate(totals.transpiration.actual, 4.11)
}

// Water can't move in this soil, so whatever a cell loses is the roots' doing.
test "no water leaves soil that's below the roots, too wet or too dry" {
  layers = [-9.0, -100.0, -8100.0, -100.0].map(head => {
    Texture.loam.sealed_layer(2.0, :head(head), 1e15)
  })

  setup = transpiring(rainless(layers, :no_flow, 4, Roots { depth: 6.0 }), 0.03)
  run = finished(setup)
  expect run.status == :complete and is_close(run.state.ledger.transpiration.actual, 0.04, 1e-9)
  for index, cell in setup.column.cells {
    lost =
      setup.column.moisture[index].water_content - run.state.column.moisture[index].water_content
    expect (lost - if cell.layer == 2 { 0.02 } else { 0.0 }).abs() < 1e-9
  }
}

test "no step skips a period of either loss, however short" {
  totals = totals_of(Setup {
    ..rainless([Texture.loam.layer(10.0, :head(-50.0))], :no_flow, 2),
    evaporation: schedule_of([Period { from: hour + 7, to: hour + 3607, rate: 1.0 }]),
    transpiration: schedule_of([Period { from: hour + 907, to: hour + 8107, rate: 1.0 }]),
    roots: Roots { depth: 10.0 },
  })

  expect is_close(totals.evaporation.actual, 1e-6, 1e-9)
  expect is_close(totals.transpiration.actual, 2e-6, 1e-9)
}

test "plants that wilt all at once do so without a struggle" {
  roots = Roots { depth: 3.0, stress_heads: [-10.0, -25.0, -400.0, -400.01] }
  setup = rainless([each(Texture.all).layer(4.0, :head(-300.0))], :no_flow, 4, roots)
  var run = Simulation(transpiring(setup, 0.05)), tally = Tally {}
  run.run_until(4 * hour, edit tally)
  expect run.status == :complete and tally.discarded == 0 and run.state.mismatch().abs() < 1e-7
}
