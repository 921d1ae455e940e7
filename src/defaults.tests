// At the default settings, infiltration and drainage are within 5% plus 0.02 cm of the right
// answer.
import ./column { Column, Layers }
import ./draws { Air, Burst, Excess, Horizon, Length, LowBase, Plants, Sealing, Stratum, Weather }
import ./draws { Wetness }
import ./flow { Bottom }
import ./ledger { Ledger }
import ./model { Cover, Detail, Point, Snapshot, Spell }
import ./pace
import ./picard { Convergence }
import ./roots { Roots }
import ./schedule { Period, Schedule }
import ./setups { default_setup, finished, hour, minute, second }
import ./simulation { Setup, Simulation, Tally }
import ./textures { Texture }
import ./ticks { Time }
import ./tolerance { is_accurate, is_close }
import ./weather { repeated, schedule_of, steady }

fn expect_near(ledger: Ledger, infiltration: F64, drainage: F64) {
  expect is_accurate(ledger.infiltration, infiltration)
  expect is_accurate(ledger.drainage, drainage)
}

fn expect_totals(setup: Setup, infiltration: F64, drainage: F64) {
  run = finished(setup)
  expect run.status == :complete
  expect_near(run.state.ledger, infiltration, drainage)
}

fn sealed_silt_loam() -> Setup {
  layers = [
    Texture.silt_loam.sealed_layer(0.5, :head(-1000.0), 100.0),
    Texture.silt_loam.layer(20.0, :head(-1000.0)),
  ]
  default_setup(layers, steady(3.0, 2 * hour), :free_drainage, 2 * hour)
}

test "a surface seal sheds most of a storm" { expect_totals(sealed_silt_loam(), 0.228, 0.0) }

test "a sealed soil still stops when its balance drifts" {
  convergence = Convergence { head: 1000.0, water_content: 1.0, conductivity: 1000.0 }
  run = finished(Setup { ..sealed_silt_loam(), convergence, balance_tolerance: 1e-12 })
  expect run.status == :balance_drifted
}

test "a crust sheds most of a storm" {
  (thickness, infiltration) = each((0.3, 0.260), (0.1, 0.615))
  layers = [
    Texture.silty_clay.layer(thickness, :head(-300.0)),
    Texture.sandy_loam.layer(20.0, :head(-300.0)),
  ]
  setup = default_setup(layers, steady(3.0, 2 * hour), :free_drainage, 2 * hour)
  expect_totals(setup, infiltration, 0.0)
}

test "halving the cell size and the longest step closes in on a 1 mm crust's answer" {
  layers = [
    Texture.silty_clay.layer(0.1, :head(-300.0)),
    Texture.sandy_loam.layer(20.0, :head(-300.0)),
  ]
  [coarse, finer, finest] = [1, 2, 4].map(parts => {
    var setup = default_setup(layers, steady(3.0, 2 * hour), :free_drainage, 2 * hour)
    setup.column = Column(layers, 0.5 / F64(parts))
    setup.steps.max = minute / parts
    finished(setup).state.ledger.infiltration
  }) else panic("there are three runs")

  expect (finest - finer).abs() < (finer - coarse).abs() / 2.0
  expect is_close(finest, 0.615, 0.001)
}

test "a buried lens holds back the water above it" {
  layers = [
    Texture.sandy_loam.layer(5.0, :head(-300.0)),
    Texture.silty_clay.layer(0.3, :head(-300.0)),
    Texture.sandy_loam.layer(20.0, :head(-300.0)),
  ]
  expect_totals(default_setup(layers, steady(3.0, 6 * hour), :free_drainage, 6 * hour), 3.83, 0.0)
}

test "a thin, buried band of clay passes no more than it should, long after it first drains" {
  under_clay_loam = [
    Texture.clay_loam.layer(0.2, :head(-100.0)),
    Texture.clay.sealed_layer(1.5, :head(-100.0), 5.0),
    Texture.sandy_loam.layer(10.0, :head(-30.0)),
  ]
  under_sandy_clay_loam = [
    Texture.sandy_clay_loam.layer(1.0, :head(-100.0)),
    Texture.silty_clay.layer(1.5, :head(-100.0)),
    Texture.loamy_sand.layer(10.0, :head(-20.0)),
  ]
  (layers, hours, infiltration, drainage) =
    each((under_clay_loam, 48, 2.530, 2.221), (under_sandy_clay_loam, 96, 4.29, 4.04))
  setup = default_setup(layers, steady(1.0, hours * hour), :free_drainage, hours * hour)
  expect_totals(setup, infiltration, drainage)
}

test "clay at wilting point takes in a storm slowly" {
  layers = [Texture.sandy_clay.layer(20.0, :head(-15000.0))]
  expect_totals(default_setup(layers, steady(3.0, hour), :free_drainage, hour), 0.406, 0.0)
}

test "soil at wilting point draws water up from a water table" {
  layers = [Texture.clay_loam.layer(20.0, :head(-15000.0))]
  expect_totals(default_setup(layers, Schedule.empty(), :head(0.0), hour), 0.0, -0.904)
}

test "saturated soil drains through a seal at its base" {
  layers = [
    Texture.silt_loam.layer(20.0, :head(0.0)),
    Texture.silt_loam.sealed_layer(0.5, :head(0.0), 100.0),
  ]
  setup = default_setup(layers, steady(3.0, 2 * hour), :seepage_face, 2 * hour)
  expect_totals(setup, 0.2636, 0.2636)
}

test "a cloudburst reaches the bottom of sand on time" {
  layers = [Texture.sand.layer(12.0, :head(-30.0))]
  setup = default_setup(layers, steady(20.0, hour), :free_drainage, 12 * minute)
  right = model.totals_of(layers, 20.0, :free_drainage, 0.2)
  expect_totals(setup, right.infiltration, right.drainage)
}

// By then the steps have grown to a minute, which is too long for the first one in the rain.
test "a cloudburst that starts later doesn't drain too soon" {
  layers = [Texture.loamy_sand.layer(1.5, :head(-30.0))]
  spells = [dry_for(0.5), Spell { rain: 20.0, hours: 16.0 / 60.0 }]
  expect_to_follow_model(layers, spells, :head(-1000.0), Detail {})
}

test "a cloudburst that starts later has a sharp front" {
  layers = [Texture.loam.layer(0.1, :head(-15000.0)), Texture.sand.layer(30.0, :head(-100.0))]
  spells = [dry_for(3.25), Spell { rain: 10.0, hours: 0.25 }]
  expect_to_follow_model(layers, spells, :free_drainage, Detail { widest: 0.2 })
}

test "a shallow column under a clay crust doesn't drain too soon" {
  layers = [Texture.clay.layer(1.0, :head(-1000.0)), Texture.loam.layer(20.0, :head(-1000.0))]
  spells = List.filled(28, Spell { rain: 3.0, hours: 1.0 })
  expect_to_follow_model(layers, spells, :free_drainage, Detail { steps: 15 })
}

test "shallow roots don't draw too much from the thin edge of rising water" {
  layers = [Texture.loamy_sand.sealed_layer(10.0, :head(-300.0), 100.0)]
  spells = [Spell { rain: 0.0, transpiration: 0.03, hours: 240.0 }]
  cover = Cover { roots: Roots { depth: 5.18 } }
  expect_to_follow_model(layers, spells, :head(0.0), Detail { widest: 0.025 }, cover)
}

test "deep roots don't draw too much from a front that creeps through tight soil" {
  set_time_limit(120s)
  layers = [Texture.sand.sealed_layer(60.0, :head(-15000.0), 100.0)]
  spells = [Spell { rain: each(0.0, 1.0), transpiration: 0.06, hours: 120.0 }]
  cover = Cover { roots: Roots { depth: 60.0 } }
  expect_to_follow_model(layers, spells, :head(0.0), Detail { widest: 0.05 }, cover)
}

test "roots in a thin, tight layer leave the sun its share" {
  layers = [Texture.silt.sealed_layer(1.5, :head(-300.0), 100.0)]
  spells = [Spell { rain: 0.0, evaporation: 0.02, transpiration: 0.02, hours: 240.0 }]
  cover = Cover { dry_head: -500.0, roots: Roots { depth: 1.38, shape: :tapered } }
  expect_to_follow_model(layers, spells, :head(0.0), Detail { widest: 0.025 }, cover)
}

test "one-minute showers on dry clay shed their runoff" {
  set_time_limit(120s)
  (texture, interval, sun, infiltration, evaporation) =
    each((Texture.clay, 3 * hour, 0.02, 1.387, 1.234), (Texture.sandy_clay, hour, 0.06, 4.27, 3.81))
  rainfall =
    repeated(Period { from: interval, to: interval + minute, rate: 2.4 }, interval, 120 * hour)
  var setup =
    default_setup([texture.layer(20.0, :head(-15000.0))], rainfall, :free_drainage, 120 * hour)
  setup.evaporation = steady(sun, 120 * hour)
  run = finished(setup)
  expect run.status == :complete
  expect_near(run.state.ledger, infiltration, 0.0)
  expect is_accurate(run.state.ledger.evaporation.actual, evaporation)
}

test "showers soak through a thin skin into compacted soil" {
  layers = [
    Texture.clay.layer(0.1, :head(-15000.0)),
    Texture.silty_clay_loam.sealed_layer(10.0, :head(-15000.0), 100.0),
  ]
  lull = Spell { rain: 0.0, evaporation: 0.03, hours: 3.0 }
  spells =
    List.filled(20, [lull, Spell { ..lull, rain: 2.6, hours: 1.0 / 60.0 }]).flat_map(it => it)
  expect_to_follow_model(layers, spells, :free_drainage, Detail { narrowest: 0.0004, steps: 8 })
}

test "evaporation stops on time as a thin mulch drains after each shower" {
  layers = [Texture.sand.layer(0.1, :head(-15000.0)), Texture.silt.layer(10.0, :head(-15000.0))]
  lull = Spell { rain: 0.0, evaporation: 0.06, hours: 1.0 }
  shower = Spell { ..lull, rain: 1.7, hours: 5.0 / 60.0 }
  expect_showers_to_follow_model(layers, lull, shower, slack: 0.0)
}

test "the model gives the answers of another solver" {
  crusted = [
    Texture.silty_clay.layer(0.1, :head(-300.0)),
    Texture.sandy_loam.layer(20.0, :head(-300.0)),
  ]
  expect is_close(model.totals_of(crusted, 3.0, :free_drainage, 2.0).infiltration, 0.615, 0.005)

  dry = [Texture.clay_loam.layer(20.0, :head(-15000.0))]
  expect is_close(model.totals_of(dry, 0.0, :head(0.0), 1.0).drainage, -0.904, 0.005)
}

test "the model gives the losses of another solver, and those that are exact" {
  bare = model.history_of(
    [Texture.loam.layer(30.0, :head(-30.0))],
    [Spell { rain: 0.0, evaporation: 0.025, hours: 120.0 }],
    :free_drainage,
  )[3].totals
  expect is_close(bare.evaporation, 1.81, 0.005) and is_close(bare.drainage, 1.427, 0.005)

  wilted = model.history_of(
    [Texture.sandy_loam.layer(10.0, :head(-50.0))],
    [Spell { rain: 0.0, transpiration: 0.02, hours: 480.0 }],
    :no_flow,
    cover: Cover { roots: Roots { depth: 10.0, stress_heads: [0.0, -1.0, -500.0, -16000.0] } },
  )[3].totals
  expect is_close(wilted.transpiration, 1.0188, 0.001)
}

// What the model has at this depth, along a straight line between two of a layer's nodes.
fn point_at(profile: [Point], depth: F64) -> Point {
  index = profile.partition_point(point => point.depth <= depth)
  (above, below) = (profile[index - 1], profile[index])
  share = (depth - above.depth) / (below.depth - above.depth)
  Point {
    depth,
    head: above.head + share * (below.head - above.head),
    content: above.content + share * (below.content - above.content),
  }
}

// A cell at a sharp front is far off if the front is a moment early. So this adds up the water by
// which each cell is off, and sets that against all that the cells have gained or lost.
fn expect_profile(column: Column, start: Column, right: Snapshot) {
  var misplaced = 0.0, moved = 0.0
  for index, cell in column.cells {
    content = [-0.375, -0.125, 0.125, 0.375].sum(offset => {
      point_at(right.profiles[cell.layer - 1], cell.depth + offset * cell.thickness).content / 4.0
    })

    misplaced += cell.thickness * (column.moisture[index].water_content - content).abs()
    moved += cell.thickness * (start.moisture[index].water_content - content).abs()
  }

  expect misplaced <= min(0.05 * moved + 0.02, 0.1)
}

// Water content says nothing of the head in saturated soil. A water table can leap, so this looks
// where the model's pressure has held steady.
fn expect_pressures(column: Column, earlier: Snapshot, right: Snapshot) {
  for index, cell in column.cells {
    was = point_at(earlier.profiles[cell.layer - 1], cell.depth).head
    head = point_at(right.profiles[cell.layer - 1], cell.depth).head
    if head > 0.0 and is_close(was, head, 0.01) {
      expect (column.moisture[index].head - head).abs() <= 0.05 * head + 1.0
    }
  }
}

// Compares the flows and the profiles four times in each spell.
fn expect_to_follow_model(
  layers: Layers,
  spells: [Spell],
  bottom: Bottom,
  detail: Detail,
  cover: Cover = Cover {},
) {
  history = model.history_of(layers, spells, bottom, detail, cover)
  duration = time_of(spells.sum(spell => spell.hours))
  setup = Setup {
    ..default_setup(layers, rainfall_of(spells), bottom, duration, cover.roots),
    evaporation: rates_of(spells, spell => spell.evaporation),
    dry_head: cover.dry_head,
    transpiration: rates_of(spells, spell => spell.transpiration),
  }

  var run = Simulation(setup), tally = Tally {}
  for index, right in history {
    run.run_until(time_of(right.hours), edit tally)
    expect is_close(run.state.ledger.rain, rain_by(right.hours, spells), 1e-9)
    expect_near(run.state.ledger, right.totals.infiltration, right.totals.drainage)
    expect is_accurate(run.state.ledger.evaporation.actual, right.totals.evaporation)
    expect is_accurate(run.state.ledger.transpiration.actual, right.totals.transpiration)
    expect_profile(run.state.column, setup.column, right)
    if index > 0 {
      expect_pressures(run.state.column, history[index - 1], right)
    }
  }

  expect run.status == :complete
}

// A spell with a rate of 0 is a gap between the periods, as it is in a scenario.
fn rates_of(spells: [Spell], rate_of: fn(Spell) -> F64) -> Schedule {
  var periods = List<Period>(), start = 0.0
  for spell in spells {
    period = Period { from: time_of(start), to: time_of(start + spell.hours), rate: rate_of(spell) }
    if period.rate > 0.0 { periods.push(period) }
    start += spell.hours
  }

  schedule_of(periods)
}

fn rainfall_of(spells: [Spell]) -> Schedule { rates_of(spells, spell => spell.rain) }

// All that has fallen after this many hours, in cm.
fn rain_by(hours: F64, spells: [Spell]) -> F64 {
  var fallen = 0.0, start = 0.0
  for spell in spells {
    fallen += spell.rain * (hours - start).clamp(0.0, spell.hours)
    start += spell.hours
  }

  fallen
}

fn dry_for(hours: F64) -> Spell { Spell { rain: 0.0, hours } }

fn time_of(hours: F64) -> Time {
  ticks.from_hours(hours) else panic("a test's time is in range")
}

test "any column follows the fine-grained model, in the rain and after it" (
  top: Stratum,
  middle: Stratum?,
  lowest: Stratum?,
  weather: Weather,
  base: LowBase,
  length: Length,
) {
  set_time_limit(120s)
  layers = [some(top), middle, lowest].filter_map(stratum => stratum?.layer())
  wet = Spell { rain: weather.rain, hours: F64(length.minutes) / 60.0 }
  expect_to_follow_model(layers, [wet, dry_for(6.0)], base.bottom, Detail {})
}

// The second storm meets a wetted profile, and steps that have grown long in the lull.
test "any column follows the fine-grained model through a second storm" (
  top: Stratum,
  lower: Horizon,
  first: Weather,
  second_storm: Weather,
  base: LowBase,
  length: Length,
) {
  set_time_limit(120s)
  hours = F64(length.minutes) / 60.0
  spells = [
    Spell { rain: first.rain, hours },
    dry_for(3.0),
    Spell { rain: second_storm.rain, hours },
  ]
  expect_to_follow_model([top.layer(), lower.layer()], spells, base.bottom, Detail { widest: 0.2 })
}

test "a deep column follows the fine-grained model, in the rain and for a day after it" (
  crust: Stratum?,
  upper: Horizon,
  lower: Horizon,
  weather: Weather,
  base: LowBase,
  is_long: Bool,
) {
  set_time_limit(120s)
  layers = [crust?.layer(), some(upper.layer()), some(lower.layer())].filter_map(layer => layer)
  wet = Spell { rain: weather.rain, hours: if is_long { 12.0 } else { 2.0 } }
  spells = [wet, dry_for(24.0)]
  expect_to_follow_model(layers, spells, base.bottom, Detail { widest: 0.2, steps: 150 })
}

test "any column follows the fine-grained model through a dry week, a storm and two more days" (
  top: Stratum?,
  texture: Texture,
  wetness: Wetness,
  plants: Plants,
  air: Air,
  weather: Weather,
  base: LowBase,
) {
  set_time_limit(120s)
  layers = [top?.layer(), some(texture.layer(30.0, :head(wetness.head)))].filter_map(layer => layer)
  transpiration = if plants is :bare { 0.0 } else { 0.02 }
  spells = [(0.0, 168.0), (weather.rain, 1.0), (0.0, 48.0)].map(((rain, hours)) => {
    Spell { rain, evaporation: air.evaporation, transpiration, hours }
  })

  cover = Cover { dry_head: air.dry_head, roots: plants.roots }
  expect_to_follow_model(layers, spells, base.bottom, Detail {}, cover)
}

// Every shower repeats the error, so in the end the allowance's 0.02 cm is of no help. This holds a
// few showers to its 5% alone, with `slack` cm more for the evaporation.
fn expect_showers_to_follow_model(layers: Layers, lull: Spell, shower: Spell, slack: F64) {
  spells = [lull, shower, lull, shower, lull, shower, lull]

  duration = time_of(spells.sum(spell => spell.hours))
  var setup = default_setup(layers, rainfall_of(spells), :free_drainage, duration)
  setup.evaporation = steady(lull.evaporation, duration)
  run = finished(setup)
  detail = Detail { narrowest: 0.0004, steps: 10 }
  right = model.history_of(layers, spells, :free_drainage, detail)[4 * spells.size - 1].totals
  expect run.status == :complete
  expect is_close(run.state.ledger.infiltration, right.infiltration, 0.05)
  evaporated = run.state.ledger.evaporation.actual
  expect (evaporated - right.evaporation).abs() <= 0.05 * right.evaporation + slack
}

test "any short showers soak in and evaporate as in the model, even under a thin skin" (
  skin: Texture?,
  texture: Texture,
  sealing: Sealing,
  burst: Burst,
  excess: Excess,
) {
  set_time_limit(120s)
  soil = texture.sealed_layer(10.0, :head(-15000.0), sealing.cut)
  layers = [skin?.layer(0.1, :head(-15000.0)), some(soil)].filter_map(layer => layer)
  hours = burst.seconds / 3600.0
  soaked = (0.4 * soil.soil.ks * hours).sqrt() + if skin is none { 0.0 } else { 0.02 }
  lull = Spell { rain: 0.0, evaporation: 0.06, hours: 1.0 }
  shower = Spell { ..lull, rain: excess.factor * soaked / hours, hours }

  // A little too much evaporates through a sandy skin, but only until the soil under it is damp.
  expect_showers_to_follow_model(layers, lull, shower, slack: 0.002)
}

// A small error in what a crust passes adds up until the front arrives, and is then a large share
// of the drainage. So this rains until water has drained, however long that takes, and looks often.
test "a column under any crust follows the fine-grained model through its first drainage" {
  set_time_limit(120s)
  layers = [
    each(Texture.all).layer(each(0.4, 1.0, 2.0), :head(-1000.0)),
    Texture.loam.layer(40.0, :head(-1000.0)),
  ]
  var run = Simulation(default_setup(layers, steady(3.0, 500 * hour), :free_drainage, 500 * hour))
  var tally = Tally {}
  while run.state.ledger.drainage < 1.0 {
    expect run.status == :running
    run.run_until(run.state.time + hour, edit tally)
  }

  spells = List.filled(20, Spell { rain: 3.0, hours: ticks.hours(run.state.time) / 20.0 })
  expect_to_follow_model(layers, spells, :free_drainage, Detail { widest: 0.2, steps: 15 })
}

// A tight layer passes a little too much, which is a large share of the first drainage. Through
// `hours` of rain, the infiltration has to be within `share`, and the drainage no further off.
fn expect_drainage_to_recover(layers: Layers, hours: Int, share: F64) {
  spells = List.filled(hours / 4, Spell { rain: 3.0, hours: 4.0 })
  setup = default_setup(layers, steady(3.0, hours * hour), :free_drainage, hours * hour)
  var run = Simulation(setup), tally = Tally {}
  for right in model.history_of(layers, spells, :free_drainage, Detail { widest: 0.2, steps: 30 }) {
    run.run_until(time_of(right.hours), edit tally)
    model.Totals { infiltration, drainage, .. } = right.totals
    excess = (run.state.ledger.infiltration - infiltration).abs()
    expect excess <= share * infiltration + 0.02
    expect (run.state.ledger.drainage - drainage).abs() <= excess + 0.02
    if drainage > 4.0 { expect_near(run.state.ledger, infiltration, drainage) }
  }

  expect run.status == :complete and run.state.ledger.drainage > 5.0
}

// This is the exception in rule 7 of NOTES.md.
test "a deep column's first drainage is off by no more than its infiltration, and recovers" {
  set_time_limit(120s)
  layers = [Texture.clay.layer(0.4, :head(-1000.0)), Texture.sand.layer(150.0, :head(-1000.0))]
  expect_drainage_to_recover(layers, 72, 0.002)
}

// That exception covers a shallow column too.
test "the first drainage under buried clay is off by no more than the infiltration, and recovers" {
  set_time_limit(120s)
  layers = [
    Texture.sand.layer(2.0, :head(-1000.0)),
    Texture.clay.layer(2.0, :head(-1000.0)),
    Texture.loam.layer(30.0, :head(-1000.0)),
  ]
  expect_drainage_to_recover(layers, 36, 0.012)
}

fn expect_like_shorter_steps(setup: Setup) {
  var run = Simulation(setup), tally = Tally {}
  var finer = Simulation(Setup { ..setup, steps: pace.Limits { ..setup.steps, max: 2 * second } })
  for minutes in 1..=setup.duration / minute {
    run.run_until(minutes * minute, edit tally)
    finer.run_until(minutes * minute, edit tally)
    expect_near(run.state.ledger, finer.state.ledger.infiltration, finer.state.ledger.drainage)
  }

  expect run.status == :complete and finer.status == :complete
}

test "the totals at every minute of a downpour are those of much shorter steps" (
  texture: Texture,
  wetness: Wetness,
  base: LowBase,
) {
  layers = [texture.layer(10.0, :head(wetness.head))]
  expect_like_shorter_steps(
    default_setup(layers, steady(20.0, 20 * minute), base.bottom, 30 * minute)
  )
}

test "a downpour after other weather has the totals of much shorter steps too" (
  stratum: Stratum,
  earlier: Weather,
  base: LowBase,
) {
  spells = [Spell { rain: earlier.rain, hours: 0.25 }, Spell { rain: 20.0, hours: 0.1 }]
  expect_like_shorter_steps(
    default_setup([stratum.layer()], rainfall_of(spells), base.bottom, 25 * minute)
  )
}
