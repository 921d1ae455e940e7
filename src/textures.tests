// The soils that the tests build their layers from. test/drought.sh reads this table too.
import ./column { Initial, Layer }
import ./soil { Soil }

// The twelve USDA textures, from Carsel and Parrish (1988), in cm and hours.
pub table Texture | theta_r: F64 | theta_s: F64 | alpha: F64 | n: F64 | ks: F64 {
  sand            | 0.045        | 0.43         | 0.145      | 2.68   | 29.7
  loamy_sand      | 0.057        | 0.41         | 0.124      | 2.28   | 14.59
  sandy_loam      | 0.065        | 0.41         | 0.075      | 1.89   | 4.42
  loam            | 0.078        | 0.43         | 0.036      | 1.56   | 1.04
  silt            | 0.034        | 0.46         | 0.016      | 1.37   | 0.25
  silt_loam       | 0.067        | 0.45         | 0.020      | 1.41   | 0.45
  sandy_clay_loam | 0.100        | 0.39         | 0.059      | 1.48   | 1.31
  clay_loam       | 0.095        | 0.41         | 0.019      | 1.31   | 0.26
  silty_clay_loam | 0.089        | 0.43         | 0.010      | 1.23   | 0.07
  sandy_clay      | 0.100        | 0.38         | 0.027      | 1.23   | 0.12
  silty_clay      | 0.070        | 0.36         | 0.005      | 1.09   | 0.02
  clay            | 0.068        | 0.38         | 0.008      | 1.09   | 0.2
}

pub fn Texture.soil(self) -> Soil {
  Soil { theta_r: @theta_r, theta_s: @theta_s, alpha: @alpha, n: @n, ks: @ks }
}

pub fn Texture.layer(self, thickness: F64, initial: Initial) -> Layer {
  Layer { thickness, soil: @soil(), initial }
}

// The same, with the conductivity cut by a factor.
pub fn Texture.sealed_layer(self, thickness: F64, initial: Initial, cut: F64) -> Layer {
  Layer { thickness, soil: Soil { ..@soil(), ks: @ks / cut }, initial }
}
