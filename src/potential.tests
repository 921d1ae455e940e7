import ./textures { Texture }
import ./tolerance { is_close }

// The integral of the conductivity, from this head to one of twice the suction.
fn summed(soil: Soil, head: F64) -> F64 {
  var sum = 0.0
  for slice in 0..200 {
    sum += soil.at(head * (1.0 + (F64(slice) + 0.5) / 200.0)).conductivity
  }

  sum * -head / 200.0
}

test "a difference in potential is the integral of the conductivity" {
  soil = Soil { ..each(Texture.all).soil(), l: each(0.5, -1.0) }
  potential = Potential(soil)
  for head in [-1e-4, -0.01, -0.5, -10.0, -330.0, -15000.0, -1e6] {
    expect is_close(potential.at(head) - potential.at(2.0 * head), summed(soil, head), 1e-3)
  }
}

test "the potential holds in soil whose conductivity hardly falls as it dries" {
  soil = Soil { ..Texture.sand.soil(), n: 2.0, l: each(-3.0, -3.9) }
  potential = Potential(soil)
  head = each(-10.0, -1e5, -1e7)
  expect is_close(potential.at(head) - potential.at(2.0 * head), summed(soil, head), 1e-3)
}

test "under pressure, the potential rises by the saturated conductivity" {
  potential = Potential(Texture.loam.soil())
  expect is_close(potential.at(25.0) - potential.at(0.0), 25.0 * 1.04, 1e-12)
}
