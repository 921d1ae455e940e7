// Particular columns at the default settings, most of which were once reported to be off.
// Infiltration, drainage, evaporation and transpiration have to meet rule 7 of NOTES.md.
import ./column { Column }
import ./comparisons { expect_near, expect_showers_to_follow_model, expect_to_follow_model }
import ./model { Cover, Detail, Spell }
import ./picard { Convergence }
import ./roots { Roots }
import ./schedule { Period, Schedule }
import ./setups { default_setup, finished, hour, minute }
import ./simulation { Setup }
import ./textures { Texture }
import ./tolerance { is_accurate, is_close }
import ./weather { dry_for, repeated, steady }

fn expect_totals(setup: Setup, infiltration: F64, drainage: F64) {
  run = finished(setup)
  expect run.status == :complete
  expect_near(run.state.ledger, infiltration, drainage)
}

fn sealed_silt_loam() -> Setup {
  layers = [
    Texture.silt_loam.sealed_layer(0.5, :head(-1000.0), 100.0),
    Texture.silt_loam.layer(20.0, :head(-1000.0)),
  ]
  default_setup(layers, steady(3.0, 2 * hour), :free_drainage, 2 * hour)
}

test "a surface seal sheds most of a storm" { expect_totals(sealed_silt_loam(), 0.228, 0.0) }

test "a sealed soil still stops when its balance drifts" {
  convergence = Convergence { head: 1000.0, water_content: 1.0, conductivity: 1000.0 }
  run = finished(Setup { ..sealed_silt_loam(), convergence, balance_tolerance: 1e-12 })
  expect run.status == :balance_drifted
}

test "a crust sheds most of a storm" {
  (thickness, infiltration) = each((0.3, 0.260), (0.1, 0.615))
  layers = [
    Texture.silty_clay.layer(thickness, :head(-300.0)),
    Texture.sandy_loam.layer(20.0, :head(-300.0)),
  ]
  setup = default_setup(layers, steady(3.0, 2 * hour), :free_drainage, 2 * hour)
  expect_totals(setup, infiltration, 0.0)
}

test "halving the cell size and the longest step closes in on a 1 mm crust's answer" {
  layers = [
    Texture.silty_clay.layer(0.1, :head(-300.0)),
    Texture.sandy_loam.layer(20.0, :head(-300.0)),
  ]
  [coarse, finer, finest] = [1, 2, 4].map(parts => {
    var setup = default_setup(layers, steady(3.0, 2 * hour), :free_drainage, 2 * hour)
    setup.column = Column(layers, 0.5 / F64(parts))
    setup.steps.max = minute / parts
    finished(setup).state.ledger.infiltration
  }) else panic("there are three runs")

  expect (finest - finer).abs() < (finer - coarse).abs() / 2.0
  expect is_close(finest, 0.615, 0.001)
}

test "a buried lens holds back the water above it" {
  layers = [
    Texture.sandy_loam.layer(5.0, :head(-300.0)),
    Texture.silty_clay.layer(0.3, :head(-300.0)),
    Texture.sandy_loam.layer(20.0, :head(-300.0)),
  ]
  expect_totals(default_setup(layers, steady(3.0, 6 * hour), :free_drainage, 6 * hour), 3.83, 0.0)
}

test "a thin, buried band of clay passes no more than it should, long after it first drains" {
  under_clay_loam = [
    Texture.clay_loam.layer(0.2, :head(-100.0)),
    Texture.clay.sealed_layer(1.5, :head(-100.0), 5.0),
    Texture.sandy_loam.layer(10.0, :head(-30.0)),
  ]
  under_sandy_clay_loam = [
    Texture.sandy_clay_loam.layer(1.0, :head(-100.0)),
    Texture.silty_clay.layer(1.5, :head(-100.0)),
    Texture.loamy_sand.layer(10.0, :head(-20.0)),
  ]
  (layers, hours, infiltration, drainage) =
    each((under_clay_loam, 48, 2.530, 2.221), (under_sandy_clay_loam, 96, 4.29, 4.04))
  setup = default_setup(layers, steady(1.0, hours * hour), :free_drainage, hours * hour)
  expect_totals(setup, infiltration, drainage)
}

test "clay at wilting point takes in a storm slowly" {
  layers = [Texture.sandy_clay.layer(20.0, :head(-15000.0))]
  expect_totals(default_setup(layers, steady(3.0, hour), :free_drainage, hour), 0.406, 0.0)
}

test "soil at wilting point draws water up from a water table" {
  layers = [Texture.clay_loam.layer(20.0, :head(-15000.0))]
  expect_totals(default_setup(layers, Schedule.empty(), :head(0.0), hour), 0.0, -0.904)
}

test "saturated soil drains through a seal at its base" {
  layers = [
    Texture.silt_loam.layer(20.0, :head(0.0)),
    Texture.silt_loam.sealed_layer(0.5, :head(0.0), 100.0),
  ]
  setup = default_setup(layers, steady(3.0, 2 * hour), :seepage_face, 2 * hour)
  expect_totals(setup, 0.2636, 0.2636)
}

test "a cloudburst reaches the bottom of sand on time" {
  layers = [Texture.sand.layer(12.0, :head(-30.0))]
  setup = default_setup(layers, steady(20.0, hour), :free_drainage, 12 * minute)
  right = model.totals_of(layers, 20.0, :free_drainage, 0.2)
  expect_totals(setup, right.infiltration, right.drainage)
}

// By then the steps have grown to a minute, which is too long for the first one in the rain.
test "a cloudburst that starts later doesn't drain too soon" {
  layers = [Texture.loamy_sand.layer(1.5, :head(-30.0))]
  spells = [dry_for(0.5), Spell { rain: 20.0, hours: 16.0 / 60.0 }]
  expect_to_follow_model(layers, spells, :head(-1000.0), Detail {})
}

test "a cloudburst that starts later has a sharp front" {
  layers = [Texture.loam.layer(0.1, :head(-15000.0)), Texture.sand.layer(30.0, :head(-100.0))]
  spells = [dry_for(3.25), Spell { rain: 10.0, hours: 0.25 }]
  expect_to_follow_model(layers, spells, :free_drainage, Detail { widest: 0.2 })
}

test "a shallow column under a clay crust doesn't drain too soon" {
  layers = [Texture.clay.layer(1.0, :head(-1000.0)), Texture.loam.layer(20.0, :head(-1000.0))]
  spells = List.filled(28, Spell { rain: 3.0, hours: 1.0 })
  expect_to_follow_model(layers, spells, :free_drainage, Detail { steps: 15 })
}

test "shallow roots don't draw too much from the thin edge of rising water" {
  layers = [Texture.loamy_sand.sealed_layer(10.0, :head(-300.0), 100.0)]
  spells = [Spell { rain: 0.0, transpiration: 0.03, hours: 240.0 }]
  cover = Cover { roots: Roots { depth: 5.18 } }
  expect_to_follow_model(layers, spells, :head(0.0), Detail { widest: 0.025 }, cover)
}

test "deep roots don't draw too much from a front that creeps through tight soil" {
  set_time_limit(120s)
  layers = [Texture.sand.sealed_layer(60.0, :head(-15000.0), 100.0)]
  spells = [Spell { rain: each(0.0, 1.0), transpiration: 0.06, hours: 120.0 }]
  cover = Cover { roots: Roots { depth: 60.0 } }
  expect_to_follow_model(layers, spells, :head(0.0), Detail { widest: 0.05 }, cover)
}

test "roots in a thin, tight layer leave the sun its share" {
  layers = [Texture.silt.sealed_layer(1.5, :head(-300.0), 100.0)]
  spells = [Spell { rain: 0.0, evaporation: 0.02, transpiration: 0.02, hours: 240.0 }]
  cover = Cover { dry_head: -500.0, roots: Roots { depth: 1.38, shape: :tapered } }
  expect_to_follow_model(layers, spells, :head(0.0), Detail { widest: 0.025 }, cover)
}

test "one-minute showers on dry clay shed their runoff" {
  set_time_limit(120s)
  (texture, interval, sun, infiltration, evaporation) =
    each((Texture.clay, 3 * hour, 0.02, 1.387, 1.234), (Texture.sandy_clay, hour, 0.06, 4.27, 3.81))
  rainfall =
    repeated(Period { from: interval, to: interval + minute, rate: 2.4 }, interval, 120 * hour)
  var setup =
    default_setup([texture.layer(20.0, :head(-15000.0))], rainfall, :free_drainage, 120 * hour)
  setup.evaporation = steady(sun, 120 * hour)
  run = finished(setup)
  expect run.status == :complete
  expect_near(run.state.ledger, infiltration, 0.0)
  expect is_accurate(run.state.ledger.evaporation.actual, evaporation)
}

test "showers soak through a thin skin into compacted soil" {
  layers = [
    Texture.clay.layer(0.1, :head(-15000.0)),
    Texture.silty_clay_loam.sealed_layer(10.0, :head(-15000.0), 100.0),
  ]
  lull = Spell { rain: 0.0, evaporation: 0.03, hours: 3.0 }
  spells =
    List.filled(20, [lull, Spell { ..lull, rain: 2.6, hours: 1.0 / 60.0 }]).flat_map(it => it)
  expect_to_follow_model(layers, spells, :free_drainage, Detail { narrowest: 0.0004, steps: 8 })
}

test "evaporation stops on time as a thin mulch drains after each shower" {
  layers = [Texture.sand.layer(0.1, :head(-15000.0)), Texture.silt.layer(10.0, :head(-15000.0))]
  lull = Spell { rain: 0.0, evaporation: 0.06, hours: 1.0 }
  shower = Spell { ..lull, rain: 1.7, hours: 5.0 / 60.0 }
  expect_showers_to_follow_model(layers, lull, shower, slack: 0.0)
}
