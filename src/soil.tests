import ./textures { Texture }
import ./tolerance { is_close }

test "the curves match van Genuchten's formulas as he wrote them" {
  soil = Soil { ..each(Texture.all).soil(), l: each(0.5, -1.0) }
  head = each(-0.5, -10.0, -330.0)
  m = 1.0 - 1.0 / soil.n
  saturation = (1.0 + (soil.alpha * head.abs()).pow(soil.n)).pow(-m)
  relative = saturation.pow(soil.l) * (1.0 - (1.0 - saturation.pow(1.0 / m)).pow(m)).pow(2.0)

  moisture = soil.at(head)
  water_content = soil.theta_r + (soil.theta_s - soil.theta_r) * saturation
  expect is_close(moisture.water_content, water_content, 1e-12)
  expect is_close(moisture.conductivity, soil.ks * relative, 1e-9)
}

test "the slopes are those of the curves" {
  soil = each(Texture.all).soil()
  head = each(-0.5, -10.0, -330.0, -15000.0)
  nudge = -head * 1e-4
  wetter = soil.at(head + nudge)
  drier = soil.at(head - nudge)

  capacity = (wetter.water_content - drier.water_content) / (2.0 * nudge)
  slope = (wetter.conductivity - drier.conductivity) / (2.0 * nudge)
  expect is_close(soil.at(head).capacity, capacity, 1e-5)
  expect is_close(soil.at(head).conductivity_slope, slope, 1e-5)
}

test "a saturation leads back to its head" {
  soil = each(Texture.all).soil()
  head = each(0.0, -0.5, -330.0, -1e7)
  expect is_close(soil.head_at(soil.at(head).saturation), head, 1e-9)
}

test "soil under pressure is saturated" {
  moisture = Texture.loam.soil().at(each(0.0, 25.0))
  expect moisture.water_content == 0.43 and moisture.conductivity == 1.04
}

test "oven-dry sand still conducts a little" {
  expect 0.0 < Texture.sand.soil().at(-1e7).conductivity < 1e-30
}

test "rounding never takes nearly saturated soil past theta_s" {
  soil = Soil { ..Texture.sand.soil(), theta_r: 0.03 }
  expect soil.at(-1e-7).water_content == 0.43
}
