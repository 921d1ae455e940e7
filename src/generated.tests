// Generated columns at the default settings, against the model and against much shorter steps.
// Infiltration, drainage, evaporation and transpiration have to meet rule 7 of NOTES.md.
import ./comparisons { expect_near, expect_showers_to_follow_model, expect_to_follow_model }
import ./draws { Air, Burst, Excess, Horizon, Length, LowBase, Plants, Sealing, Stratum, Weather }
import ./draws { Wetness }
import ./model { Cover, Detail, Spell }
import ./pace
import ./setups { default_setup, minute, second }
import ./simulation { Setup, Simulation, Tally }
import ./textures { Texture }
import ./weather { dry_for, rates_of, steady }

test "any column follows the fine-grained model, in the rain and after it" (
  top: Stratum,
  middle: Stratum?,
  lowest: Stratum?,
  weather: Weather,
  base: LowBase,
  length: Length,
) {
  set_time_limit(120s)
  layers = [some(top), middle, lowest].filter_map(stratum => stratum?.layer())
  wet = Spell { rain: weather.rain, hours: F64(length.minutes) / 60.0 }
  expect_to_follow_model(layers, [wet, dry_for(6.0)], base.bottom, Detail {})
}

// The second storm meets a wetted profile, and steps that have grown long in the lull.
test "any column follows the fine-grained model through a second storm" (
  top: Stratum,
  lower: Horizon,
  first: Weather,
  second_storm: Weather,
  base: LowBase,
  length: Length,
) {
  set_time_limit(120s)
  hours = F64(length.minutes) / 60.0
  spells = [
    Spell { rain: first.rain, hours },
    dry_for(3.0),
    Spell { rain: second_storm.rain, hours },
  ]
  expect_to_follow_model([top.layer(), lower.layer()], spells, base.bottom, Detail { widest: 0.2 })
}

test "a deep column follows the fine-grained model, in the rain and for a day after it" (
  crust: Stratum?,
  upper: Horizon,
  lower: Horizon,
  weather: Weather,
  base: LowBase,
  is_long: Bool,
) {
  set_time_limit(120s)
  layers = [crust?.layer(), some(upper.layer()), some(lower.layer())].filter_map(layer => layer)
  wet = Spell { rain: weather.rain, hours: if is_long { 12.0 } else { 2.0 } }
  spells = [wet, dry_for(24.0)]
  expect_to_follow_model(layers, spells, base.bottom, Detail { widest: 0.2, steps: 150 })
}

test "any column follows the fine-grained model through a dry week, a storm and two more days" (
  top: Stratum?,
  texture: Texture,
  wetness: Wetness,
  plants: Plants,
  air: Air,
  weather: Weather,
  base: LowBase,
) {
  set_time_limit(120s)
  layers = [top?.layer(), some(texture.layer(30.0, :head(wetness.head)))].filter_map(layer => layer)
  transpiration = if plants is :bare { 0.0 } else { 0.02 }
  spells = [(0.0, 168.0), (weather.rain, 1.0), (0.0, 48.0)].map(((rain, hours)) => {
    Spell { rain, evaporation: air.evaporation, transpiration, hours }
  })

  cover = Cover { dry_head: air.dry_head, roots: plants.roots }
  expect_to_follow_model(layers, spells, base.bottom, Detail {}, cover)
}

test "any short showers soak in and evaporate as in the model, even under a thin skin" (
  skin: Texture?,
  texture: Texture,
  sealing: Sealing,
  burst: Burst,
  excess: Excess,
) {
  set_time_limit(120s)
  soil = texture.sealed_layer(10.0, :head(-15000.0), sealing.cut)
  layers = [skin?.layer(0.1, :head(-15000.0)), some(soil)].filter_map(layer => layer)
  hours = burst.seconds / 3600.0
  soaked = (0.4 * soil.soil.ks * hours).sqrt() + if skin is none { 0.0 } else { 0.02 }
  lull = Spell { rain: 0.0, evaporation: 0.06, hours: 1.0 }
  shower = Spell { ..lull, rain: excess.factor * soaked / hours, hours }

  // A little too much evaporates through a sandy skin, but only until the soil under it is damp.
  expect_showers_to_follow_model(layers, lull, shower, slack: 0.002)
}

fn expect_like_shorter_steps(setup: Setup) {
  var run = Simulation(setup), tally = Tally {}
  var finer = Simulation(Setup { ..setup, steps: pace.Limits { ..setup.steps, max: 2 * second } })
  for minutes in 1..=setup.duration / minute {
    run.run_until(minutes * minute, edit tally)
    finer.run_until(minutes * minute, edit tally)
    expect_near(run.state.ledger, finer.state.ledger.infiltration, finer.state.ledger.drainage)
  }

  expect run.status == :complete and finer.status == :complete
}

test "the totals at every minute of a downpour are those of much shorter steps" (
  texture: Texture,
  wetness: Wetness,
  base: LowBase,
) {
  layers = [texture.layer(10.0, :head(wetness.head))]
  expect_like_shorter_steps(
    default_setup(layers, steady(20.0, 20 * minute), base.bottom, 30 * minute)
  )
}

test "a downpour after other weather has the totals of much shorter steps too" (
  stratum: Stratum,
  earlier: Weather,
  base: LowBase,
) {
  spells = [Spell { rain: earlier.rain, hours: 0.25 }, Spell { rain: 20.0, hours: 0.1 }]
  rainfall = rates_of(spells, spell => spell.rain)
  expect_like_shorter_steps(default_setup([stratum.layer()], rainfall, base.bottom, 25 * minute))
}
