import ./column { Column }
import ./ledger { Ledger }
import ./loss { Loss }
import ./pace
import ./rain { Split }
import ./setups { hour, minute, setup_of }
import ./simulation { Setup }
import ./textures { Texture }
import ./weather { steady }

test number {
  0.1 + 0.2, 10  => "0.3"
  -0.0, 10       => "0"
  -2.0 / 3.0, 4  => "-0.6667"
  999.96, 4      => "1000"
  1.23456e-20, 3 => "1.23e-20"
  F64.nan(), 3   => "NaN"
}

test "each number goes under its own heading" {
  layers = [Texture.loam.layer(2.0, :water_table(0.0)), Texture.clay.layer(1.0, :head(0.0))]
  var ledger = Ledger(1.0)
  ledger.record(Split(9.0, 5.0), 3.0, Loss.zero(), Loss.zero(), 1.0)
  state = State { time: 90 * minute, column: Column(layers, 2.0), ledger }
  expect Layout { shows_losses: false, sensors: [] }.flows_row(state) == "1.5,9,5,4,3,1.24,-1.76\n"
  rows = profile_rows(state).lines()
  expect rows.size == 26
  expect rows[13] == "1.5,0.875,1,0.875,0.43,0.25" and rows[21] == "1.5,2.375,2,0,0.38,0.25"
}

test "the losses come last, each after its potential" {
  var ledger = Ledger(1.0)
  ledger.record(Split(9.0, 5.0), 3.0, Loss(0.75, 0.5), Loss(2.0, 0.25), 1.0)
  state = State { time: hour, column: Column([Texture.loam.layer(2.0, :head(0.0))], 2.0), ledger }
  expect Layout { shows_losses: true, sensors: [] }.flows_row(state)
    == "1,9,5,4,3,0.86,-1.39,0.75,0.5,2,0.25\n"
}

// It passes 1 cm/h, so that no rounding shows in the mismatch.
fn flooded() -> Setup {
  setup_of(
    [Texture.loam.sealed_layer(10.0, :head(0.0), 1.04)],
    steady(3.0, hour),
    :free_drainage,
    hour,
  )
}

fn summary_of(setup: Setup) -> Text {
  var run = Simulation(setup), tally = Tally {}
  run.run_until(hour, edit tally)
  Layout(setup, []).summary(run, tally)
}

test "a complete run's summary gives its totals" {
  var setup = flooded()
  setup.steps.first = 10 * minute
  expect summary_of(setup) == """
    COMPLETE: simulated 1 h.
    rain            3 cm
    infiltration    1 cm
    runoff          2 cm
    drainage        1 cm
    storage change  0 cm
    mismatch        0 cm
    steps           6 kept, 0 discarded

    """
}

test "a run whose steps got too small says where and how small" {
  var setup = Setup { ..flooded(), column: Column([Texture.loam.layer(10.0, :head(-900.0))], 1.0) }
  setup.steps = pace.Limits { min: 4 * minute, first: 10 * minute, max: hour }
  setup.convergence.max_iterations = 2
  expect summary_of(setup).lines()[..2] == [
    "INCOMPLETE: stopped at 0 h of 1 h, because the timestep got too small.",
    "A step of 300 s didn't settle at a depth of 0.00390625 cm, and half of it is below the minimum of 240 s.",
  ]
}
