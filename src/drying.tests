// Whole runs in which the soil dries.
import ./column { Layers }
import ./flow { Bottom }
import ./ledger { Ledger }
import ./schedule { Schedule }
import ./setups { default_setup, finished, hour, is_accurate, steady, storm }
import ./simulation { Setup, Simulation, Tally }
import ./textures { Texture, is_close }

fn rainless(layers: Layers, bottom: Bottom, hours: Int) -> Setup {
  default_setup(layers, Schedule.empty(), bottom, hours * hour)
}

fn in_sun(setup: Setup, rate: F64) -> Setup {
  Setup { ..setup, evaporation: steady(rate, setup.duration) }
}

fn totals_of(setup: Setup) -> Ledger {
  run = finished(setup)
  expect run.status == :complete
  run.state.ledger
}

test "bare soil evaporates less than it could, once its surface is dry" {
  setup = rainless([Texture.loam.layer(30.0, :head(-30.0))], :free_drainage, 120)
  totals = totals_of(in_sun(setup, 0.025))
  expect is_accurate(totals.evaporation.actual, 1.81) and is_accurate(totals.drainage, 1.427)
  expect is_close(totals.evaporation.potential, 3.0, 1e-9) and totals.infiltration == 0.0
}

test "a water table feeds a steady evaporation" {
  set_time_limit(120s)
  setup = rainless([Texture.loam.layer(60.0, :water_table(60.0))], :head(0.0), 480)
  var run = Simulation(in_sun(setup, 0.03)), tally = Tally {}
  run.run_until(479 * hour, edit tally)
  earlier = run.state.ledger.evaporation.actual
  run.run_until(480 * hour, edit tally)
  totals = run.state.ledger
  expect run.status == :complete and totals.infiltration == 0.0
  expect is_accurate(totals.evaporation.actual, 5.54) and is_accurate(totals.drainage, -4.41)
  expect is_close(totals.evaporation.actual - earlier, 0.0102, 0.02)
}

test "flooded soil evaporates all that it could, and that rain counts as having soaked in" {
  layers = [Texture.silt_loam.layer(20.0, :head(0.0))]
  setup = default_setup(layers, storm(1.0, 10 * hour), :seepage_face, 10 * hour)
  totals = totals_of(in_sun(setup, 0.05))
  expect is_close(totals.infiltration, 5.0, 1e-6) and is_close(totals.runoff, 5.0, 1e-6)
  expect is_close(totals.drainage, 4.5, 1e-6) and is_close(totals.evaporation.actual, 0.5, 1e-9)
}

test "soil that's drier than the dry head neither evaporates nor draws water from the air" {
  setup = rainless([Texture.silty_clay_loam.layer(20.0, :head(-15000.0))], :no_flow, 48)
  run = finished(Setup { ..in_sun(setup, 0.03), dry_head: -1000.0 })
  totals = run.state.ledger
  expect run.status == :complete
  expect totals.evaporation.actual == 0.0 and totals.infiltration == 0.0 and totals.drainage == 0.0
  expect is_close(run.state.column.storage(), setup.column.storage(), 1e-9)
}

test "drizzle on a dry surface all evaporates, and heavier rain leaves the rest in the soil" {
  (rain, evaporation) = each((0.01, 0.01), (0.04, 0.03))
  layers = [each(Texture.all).layer(5.0, :head(-100_000.0))]
  totals = totals_of(in_sun(default_setup(layers, storm(rain, hour), :no_flow, hour), 0.03))
  expect is_close(totals.infiltration, rain, 1e-9) and totals.runoff == 0.0
  expect is_close(totals.evaporation.actual, evaporation, 1e-4)
}

test "the driest head that can be written gives much the same as the default" {
  setup = in_sun(rainless([each(Texture.all).layer(5.0, :head(-30.0))], :no_flow, 2), 1.0)
  driest = totals_of(Setup { ..setup, dry_head: -F64.max_value() }).evaporation.actual
  expect is_close(driest, totals_of(setup).evaporation.actual, 0.02)
}
