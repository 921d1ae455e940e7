// Helpers for the tests that run a whole simulation.
import json
import ./column { Column, Layers }
import ./flow { Bottom }
import ./pace
import ./picard { Convergence }
import ./roots { Roots }
import ./scenario
import ./schedule { Schedule }
import ./simulation { Setup, Simulation, Tally }
import ./ticks { Span }

pub const second = 1_000_000
pub const minute = 60 * second
pub const hour = 60 * minute

pub fn setup_of(
  layers: Layers,
  rainfall: Schedule,
  bottom: Bottom,
  duration: Span,
  cell_size: F64 = 1.0,
) -> Setup {
  Setup {
    column: Column(layers, cell_size),
    rainfall,
    bottom,
    duration,
    steps: pace.Limits { min: 100, first: second, max: 10 * minute },
    convergence: Convergence {},
    balance_tolerance: 0.001,
  }
}

// What a scenario file gets if it sets no cell size, timestep or Picard tolerance.
pub fn default_setup(
  layers: Layers,
  rainfall: Schedule,
  bottom: Bottom,
  duration: Span,
  roots: Roots? = none,
) -> Setup {
  var rest = `"rain": [], "bottom": "no_flow", "duration_h": 1, "balance_tolerance_cm": 0.001,`
    + `"flows_every_h": 1, "profiles_every_h": 1`

  // The roots' cells are only split if something may transpire. So the file has a made-up period,
  // which is dropped below for the test to give its own.
  if roots is some(given) {
    rest.add(`, "transpiration": [{"from_h": 0, "to_h": 1, "cm_per_h": 1}], "roots": `)
    rest.add(json.encode(given))
  }

  setup = scenario.parse("\{\"layers\": {json.encode(layers)}, {rest}}").setup
  Setup { ..setup, rainfall, transpiration: Schedule.empty(), bottom, duration }
}

pub fn finished(setup: Setup) -> Simulation {
  var run = Simulation(setup), tally = Tally {}
  run.run_until(setup.duration, edit tally)
  run
}
