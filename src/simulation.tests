import ./schedule { Period }
import ./setups { finished, hour, minute, second, setup_of }
import ./textures { Texture }
import ./tolerance { is_close }
import ./weather { schedule_of, steady }

fn cloudburst() -> Setup {
  setup_of([Texture.loam.layer(20.0, :head(-300.0))], steady(6.0, hour), :free_drainage, 2 * hour)
}

fn with_first_step(setup: Setup, first: Span, min: Span) -> Setup {
  Setup {
    ..setup,
    steps: pace.Limits { min, first, max: hour },
    convergence: Convergence { max_iterations: 8 },
  }
}

test "a storm's rain is all accounted for" {
  run = finished(cloudburst())
  ledger = run.state.ledger
  expect run.status == :complete and run.state.time == 2 * hour
  expect is_close(ledger.rain, 6.0, 1e-12)
  expect is_close(ledger.infiltration + ledger.runoff, 6.0, 1e-12)
  expect ledger.runoff > 1.0 and ledger.infiltration > 1.04
  expect run.state.mismatch().abs() < 1e-5
}

test "no step skips a shower, however short" {
  rainfall = schedule_of([
    Period { from: hour + 7, to: hour + 8, rate: 9e5 },
    Period { from: 90 * minute, to: 9 * hour, rate: 0.5 },
  ])
  run = finished(Setup { ..cloudburst(), rainfall })
  expect run.status == :complete
  expect is_close(run.state.ledger.rain, 0.00025 + 0.25, 1e-12)
}

test "after failed steps, a run is just where it would be if it had never tried them" {
  var retried = Simulation(with_first_step(cloudburst(), hour, 100)), length = hour
  while retried.attempt(hour) == :discarded { length /= 2 }
  expect length < hour / 2 and retried.state.time == length

  var direct = Simulation(with_first_step(cloudburst(), length, 100))
  expect direct.attempt(hour) == :kept
  expect direct.state == retried.state
}

test "a run stops when half of a failed step would be too short" {
  setup = with_first_step(cloudburst(), hour, 15 * minute)
  var run = Simulation(setup), tally = Tally {}
  run.run_until(hour, edit tally)
  expect run.status is :step_too_small(failed, _) and failed == 15 * minute
  expect tally == Tally { kept: 0, discarded: 3 }
  expect run.state == Simulation(setup).state
}

fn sloppy() -> Setup {
  convergence = Convergence { head: 1e3, water_content: 1.0, conductivity: 1e3 }
  Setup { ..cloudburst(), convergence, balance_tolerance: 1e-4 }
}

test "a run stops at the first step that takes the balance past the tolerance" {
  var run = Simulation(sloppy())
  while run.status == :running {
    expect run.state.mismatch().abs() <= 1e-4
    _ = run.attempt(2 * hour)
  }

  expect run.status == :balance_drifted and run.state.mismatch().abs() > 1e-4
  expect second < run.state.time < 2 * hour
}

test "a run that drifts in its very last step isn't complete" {
  steps = pace.Limits { min: 100, first: 10 * minute, max: 10 * minute }
  column = Column([Texture.loam.layer(20.0, :head(-20.0))], 1.0)
  run = finished(Setup { ..sloppy(), column, steps, duration: 10 * minute })
  expect run.state.time == 10 * minute and run.status == :balance_drifted
}
