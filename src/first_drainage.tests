// Drainage just as a wetting front first reaches the bottom, which is where a run is least sure.
import ./column { Layers }
import ./comparisons { expect_near, expect_to_follow_model }
import ./model { Detail, Spell }
import ./setups { default_setup, hour }
import ./simulation { Simulation, Tally }
import ./textures { Texture }
import ./ticks
import ./weather { steady, time_of }

// A small error in what a crust passes adds up until the front arrives, and is then a large share
// of the drainage. So this rains until water has drained, however long that takes, and looks often.
test "a column under any crust follows the fine-grained model through its first drainage" {
  set_time_limit(120s)
  layers = [
    each(Texture.all).layer(each(0.4, 1.0, 2.0), :head(-1000.0)),
    Texture.loam.layer(40.0, :head(-1000.0)),
  ]
  var run = Simulation(default_setup(layers, steady(3.0, 500 * hour), :free_drainage, 500 * hour))
  var tally = Tally {}
  while run.state.ledger.drainage < 1.0 {
    expect run.status == :running
    run.run_until(run.state.time + hour, edit tally)
  }

  spells = List.filled(20, Spell { rain: 3.0, hours: ticks.hours(run.state.time) / 20.0 })
  expect_to_follow_model(layers, spells, :free_drainage, Detail { widest: 0.2, steps: 15 })
}

// A tight layer passes a little too much, which is a large share of the first drainage. Through
// `hours` of rain, the infiltration has to be within `share`, and the drainage no further off.
fn expect_drainage_to_recover(layers: Layers, hours: Int, share: F64) {
  spells = List.filled(hours / 4, Spell { rain: 3.0, hours: 4.0 })
  setup = default_setup(layers, steady(3.0, hours * hour), :free_drainage, hours * hour)
  var run = Simulation(setup), tally = Tally {}
  for right in model.history_of(layers, spells, :free_drainage, Detail { widest: 0.2, steps: 30 }) {
    run.run_until(time_of(right.hours), edit tally)
    model.Totals { infiltration, drainage, .. } = right.totals
    excess = (run.state.ledger.infiltration - infiltration).abs()
    expect excess <= share * infiltration + 0.02
    expect (run.state.ledger.drainage - drainage).abs() <= excess + 0.02
    if drainage > 4.0 { expect_near(run.state.ledger, infiltration, drainage) }
  }

  expect run.status == :complete and run.state.ledger.drainage > 5.0
}

// This is the exception in rule 7 of NOTES.md.
test "a deep column's first drainage is off by no more than its infiltration, and recovers" {
  set_time_limit(120s)
  layers = [Texture.clay.layer(0.4, :head(-1000.0)), Texture.sand.layer(150.0, :head(-1000.0))]
  expect_drainage_to_recover(layers, 72, 0.002)
}

// That exception covers a shallow column too.
test "the first drainage under buried clay is off by no more than the infiltration, and recovers" {
  set_time_limit(120s)
  layers = [
    Texture.sand.layer(2.0, :head(-1000.0)),
    Texture.clay.layer(2.0, :head(-1000.0)),
    Texture.loam.layer(30.0, :head(-1000.0)),
  ]
  expect_drainage_to_recover(layers, 36, 0.012)
}
