// At the default settings, infiltration and drainage are within 5% plus 0.02 cm of the right
// answer.
import ./column { Column, Layer }
import ./flow { Bottom }
import ./ledger { Ledger }
import ./model
import ./pace
import ./picard { Convergence }
import ./rain { Rainfall }
import ./setups { default_setup, finished, hour, minute, second, storm }
import ./simulation { Setup, Simulation, Tally }
import ./textures { Texture, is_close }

fn expect_near(ledger: Ledger, infiltration: F64, drainage: F64) {
  expect (ledger.infiltration - infiltration).abs() <= 0.05 * infiltration.abs() + 0.02
  expect (ledger.drainage - drainage).abs() <= 0.05 * drainage.abs() + 0.02
}

fn expect_totals(setup: Setup, infiltration: F64, drainage: F64) {
  run = finished(setup)
  expect run.status == :complete
  expect_near(run.state.ledger, infiltration, drainage)
}

fn sealed_silt_loam() -> Setup {
  layers = [
    Texture.silt_loam.sealed_layer(0.5, :head(-1000.0), 100.0),
    Texture.silt_loam.layer(20.0, :head(-1000.0)),
  ]
  default_setup(layers, storm(3.0, 2 * hour), :free_drainage, 2 * hour)
}

test "a surface seal sheds most of a storm" { expect_totals(sealed_silt_loam(), 0.228, 0.0) }

test "a sealed soil still stops when its balance drifts" {
  convergence = Convergence { head: 1000.0, water_content: 1.0, conductivity: 1000.0 }
  run = finished(Setup { ..sealed_silt_loam(), convergence, balance_tolerance: 1e-12 })
  expect run.status == :balance_drifted
}

test "a crust sheds most of a storm" {
  (thickness, infiltration) = each((0.3, 0.260), (0.1, 0.615))
  layers = [
    Texture.silty_clay.layer(thickness, :head(-300.0)),
    Texture.sandy_loam.layer(20.0, :head(-300.0)),
  ]
  setup = default_setup(layers, storm(3.0, 2 * hour), :free_drainage, 2 * hour)
  expect_totals(setup, infiltration, 0.0)
}

test "halving the cell size and the longest step closes in on a 1 mm crust's answer" {
  layers = [
    Texture.silty_clay.layer(0.1, :head(-300.0)),
    Texture.sandy_loam.layer(20.0, :head(-300.0)),
  ]
  [coarse, finer, finest] = [1, 2, 4].map(parts => {
    var setup = default_setup(layers, storm(3.0, 2 * hour), :free_drainage, 2 * hour)
    setup.column = Column(layers, 0.5 / F64(parts))
    setup.steps.max = minute / parts
    finished(setup).state.ledger.infiltration
  }) else panic("there are three runs")

  expect (finest - finer).abs() < (finer - coarse).abs() / 2.0
  expect is_close(finest, 0.615, 0.001)
}

test "a buried lens holds back the water above it" {
  layers = [
    Texture.sandy_loam.layer(5.0, :head(-300.0)),
    Texture.silty_clay.layer(0.3, :head(-300.0)),
    Texture.sandy_loam.layer(20.0, :head(-300.0)),
  ]
  expect_totals(default_setup(layers, storm(3.0, 6 * hour), :free_drainage, 6 * hour), 3.83, 0.0)
}

test "clay at wilting point takes in a storm slowly" {
  layers = [Texture.sandy_clay.layer(20.0, :head(-15000.0))]
  expect_totals(default_setup(layers, storm(3.0, hour), :free_drainage, hour), 0.406, 0.0)
}

test "soil at wilting point draws water up from a water table" {
  layers = [Texture.clay_loam.layer(20.0, :head(-15000.0))]
  expect_totals(default_setup(layers, Rainfall.dry(), :head(0.0), hour), 0.0, -0.904)
}

test "saturated soil drains through a seal at its base" {
  layers = [
    Texture.silt_loam.layer(20.0, :head(0.0)),
    Texture.silt_loam.sealed_layer(0.5, :head(0.0), 100.0),
  ]
  setup = default_setup(layers, storm(3.0, 2 * hour), :seepage_face, 2 * hour)
  expect_totals(setup, 0.2636, 0.2636)
}

test "a cloudburst reaches the bottom of sand on time" {
  layers = [Texture.sand.layer(12.0, :head(-30.0))]
  setup = default_setup(layers, storm(20.0, hour), :free_drainage, 12 * minute)
  right = model.totals_of(layers, 20.0, :free_drainage, 0.2)
  expect_totals(setup, right.infiltration, right.drainage)
}

test "the model gives the answers of another solver" {
  crusted = [
    Texture.silty_clay.layer(0.1, :head(-300.0)),
    Texture.sandy_loam.layer(20.0, :head(-300.0)),
  ]
  expect is_close(model.totals_of(crusted, 3.0, :free_drainage, 2.0).infiltration, 0.615, 0.005)

  dry = [Texture.clay_loam.layer(20.0, :head(-15000.0))]
  expect is_close(model.totals_of(dry, 0.0, :head(0.0), 1.0).drainage, -0.904, 0.005)
}

table Thickness | cm: F64 {
  film          | 0.1
  crust         | 0.4
  band          | 1.5
  bed           | 5.0
}

table Wetness | head: F64 {
  wilting     | -15000.0
  dry         | -1000.0
  moist       | -100.0
  saturated   | 0.0
}

table Sealing | cut: F64 {
  open        | 1.0
  tight       | 10.0
  sealed      | 100.0
}

table Weather | rain: F64 {
  storm       | 3.0
  cloudburst  | 10.0
  shower      | 0.5
  fine        | 0.0
}

table Length | minutes: Int {
  long       | 120
  short      | 15
}

table Base    | bottom: Bottom {
  free        | :free_drainage
  water_table | :head(0.0)
  dry_subsoil | :head(-1000.0)
  seeping     | :seepage_face
  closed      | :no_flow
}

data Stratum { texture: Texture, thickness: Thickness, wetness: Wetness, sealing: Sealing }

fn Stratum.layer(self) -> Layer {
  @texture.sealed_layer(@thickness.cm, :head(@wetness.head), @sealing.cut)
}

test "any column gets the flows of the fine-grained model" (
  top: Stratum,
  middle: Stratum?,
  lowest: Stratum?,
  weather: Weather,
  base: Base,
  length: Length,
) {
  set_time_limit(120s)
  layers = [some(top), middle, lowest].filter_map(stratum => stratum?.layer())
  right = model.totals_of(layers, weather.rain, base.bottom, F64(length.minutes) / 60.0)
  duration = length.minutes * minute
  setup = default_setup(layers, storm(weather.rain, duration), base.bottom, duration)
  expect_totals(setup, right.infiltration, right.drainage)
}

test "the totals at every minute of a downpour are those of much shorter steps" (
  texture: Texture,
  wetness: Wetness,
  base: Base,
) {
  layers = [texture.layer(10.0, :head(wetness.head))]
  setup = default_setup(layers, storm(20.0, 20 * minute), base.bottom, 30 * minute)
  var run = Simulation(setup), tally = Tally {}
  var finer = Simulation(Setup { ..setup, steps: pace.Limits { ..setup.steps, max: 2 * second } })
  for minutes in 1..=30 {
    run.run_until(minutes * minute, edit tally)
    finer.run_until(minutes * minute, edit tally)
    expect_near(run.state.ledger, finer.state.ledger.infiltration, finer.state.ledger.drainage)
  }

  expect run.status == :complete and finer.status == :complete
}
