// At the default settings, infiltration and drainage are within 5% plus 0.02 cm of the right
// answer.
import ./picard { Convergence }
import ./rain { Rainfall }
import ./setups { default_setup, finished, hour, storm }
import ./simulation { Setup }
import ./textures { Texture }

fn expect_totals(setup: Setup, infiltration: F64, drainage: F64) {
  run = finished(setup)
  ledger = run.state.ledger
  expect run.status == :complete
  expect (ledger.infiltration - infiltration).abs() <= 0.05 * infiltration.abs() + 0.02
  expect (ledger.drainage - drainage).abs() <= 0.05 * drainage.abs() + 0.02
}

fn sealed_silt_loam() -> Setup {
  layers = [
    Texture.silt_loam.sealed_layer(0.5, :head(-1000.0), 100.0),
    Texture.silt_loam.layer(20.0, :head(-1000.0)),
  ]
  default_setup(layers, storm(3.0, 2 * hour), :free_drainage, 2 * hour)
}

test "a surface seal sheds most of a storm" { expect_totals(sealed_silt_loam(), 0.228, 0.0) }

test "a sealed soil still stops when its balance drifts" {
  convergence = Convergence { head: 1000.0, water_content: 1.0, conductivity: 1000.0 }
  run = finished(Setup { ..sealed_silt_loam(), convergence, balance_tolerance: 1e-12 })
  expect run.status == :balance_drifted
}

test "a crust sheds most of a storm" {
  (thickness, infiltration) = each((0.3, 0.260), (0.1, 0.615))
  layers = [
    Texture.silty_clay.layer(thickness, :head(-300.0)),
    Texture.sandy_loam.layer(20.0, :head(-300.0)),
  ]
  setup = default_setup(layers, storm(3.0, 2 * hour), :free_drainage, 2 * hour)
  expect_totals(setup, infiltration, 0.0)
}

test "a buried lens holds back the water above it" {
  layers = [
    Texture.sandy_loam.layer(5.0, :head(-300.0)),
    Texture.silty_clay.layer(0.3, :head(-300.0)),
    Texture.sandy_loam.layer(20.0, :head(-300.0)),
  ]
  expect_totals(default_setup(layers, storm(3.0, 6 * hour), :free_drainage, 6 * hour), 3.83, 0.0)
}

test "clay at wilting point takes in a storm slowly" {
  layers = [Texture.sandy_clay.layer(20.0, :head(-15000.0))]
  expect_totals(default_setup(layers, storm(3.0, hour), :free_drainage, hour), 0.406, 0.0)
}

test "soil at wilting point draws water up from a water table" {
  layers = [Texture.clay_loam.layer(20.0, :head(-15000.0))]
  expect_totals(default_setup(layers, Rainfall.dry(), :head(0.0), hour), 0.0, -0.904)
}

test "saturated soil drains through a seal at its base" {
  layers = [
    Texture.silt_loam.layer(20.0, :head(0.0)),
    Texture.silt_loam.sealed_layer(0.5, :head(0.0), 100.0),
  ]
  setup = default_setup(layers, storm(3.0, 2 * hour), :seepage_face, 2 * hour)
  expect_totals(setup, 0.2636, 0.2636)
}
