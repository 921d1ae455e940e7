// What the generated tests of whole runs draw their columns and their weather from.
import ./column { Layer }
import ./flow { Bottom }
import ./roots { Roots }
import ./textures { Texture }

pub table Wetness | head: F64 {
  wilting         | -15000.0
  dry             | -1000.0
  moist           | -100.0
  saturated       | 0.0
}

pub table Thickness | cm: F64 {
  film              | 0.1
  crust             | 0.4
  band              | 1.5
  bed               | 5.0
}

pub table Sealing | cut: F64 {
  open            | 1.0
  tight           | 10.0
  sealed          | 100.0
}

// A thin layer.
pub data Stratum { texture: Texture, thickness: Thickness, wetness: Wetness, sealing: Sealing }

pub fn Stratum.layer(self) -> Layer {
  @texture.sealed_layer(@thickness.cm, :head(@wetness.head), @sealing.cut)
}

pub table Depth | cm: F64 {
  shallow       | 30.0
  middling      | 50.0
  deep          | 75.0
}

// A thick one.
pub data Horizon { texture: Texture, depth: Depth, wetness: Wetness }

pub fn Horizon.layer(self) -> Layer { @texture.layer(@depth.cm, :head(@wetness.head)) }

pub table Base  | bottom: Bottom {
  free          | :free_drainage
  water_table   | :head(0.0)
  dry_subsoil   | :head(-1000.0)
  seeping       | :seepage_face
  closed        | :no_flow
  shallow_water | :head(4.0)
}

// One that suits a column of any depth. A scenario can't put the water table above the surface.
pub type LowBase = Base where it is not :shallow_water

pub table Weather | rain: F64 {
  storm           | 3.0
  cloudburst      | 10.0
  shower          | 0.5
  fine            | 0.0
}

pub table Length | minutes: Int {
  long           | 120
  short          | 15
}

// Rain as a multiple of what the saturated soil can pass.
pub table Intensity | factor: F64 {
  drizzle           | 0.1
  soaking           | 0.95
  flood             | 5.0
}

pub table Burst | seconds: F64 {
  minute        | 60.0
  squirt        | 15.0
  squall        | 300.0
}

// How many times too heavy a shower is for dry soil to take it all, roughly.
pub table Excess | factor: F64 {
  slight         | 1.3
  double         | 2.0
  great          | 6.0
}

pub table Plants | roots: Roots? {
  bare           | none
  seedlings      | Roots { depth: 4.2 }
  grass          | Roots { depth: 17.3, shape: :tapered }
  crop           | Roots { depth: 30.0, stress_heads: [0.0, -1.0, -500.0, -16000.0] }
}

pub table Air | evaporation: F64 | dry_head: F64 {
  mild        | 0.01             | -100_000.0
  hot         | 0.05             | -100_000.0
  humid       | 0.02             | -500.0
}
