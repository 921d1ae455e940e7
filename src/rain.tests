fn three_showers() -> Rainfall {
  var rainfall = Rainfall.dry()
  expect rainfall.add(Shower { from: 10, to: 20, rate: 1.0 })
  expect rainfall.add(Shower { from: 20, to: 30, rate: 2.0 })
  expect rainfall.add(Shower { from: 40, to: 50, rate: 3.0 })
  rainfall
}

test "a spell lasts until the weather changes" {
  rainfall = three_showers()
  expect rainfall.spell_at(0) == Spell { rate: 0.0, until: 10 }
  expect rainfall.spell_at(19) == Spell { rate: 1.0, until: 20 }
  expect rainfall.spell_at(20) == Spell { rate: 2.0, until: 30 }
  expect rainfall.spell_at(30) == Spell { rate: 0.0, until: 40 }
  expect rainfall.spell_at(50) == Spell { rate: 0.0, until: none }
  expect Rainfall.dry().spell_at(0) == Spell { rate: 0.0, until: none }
}

test "a shower that overlaps or is out of order is refused" {
  var rainfall = three_showers()
  expect not rainfall.add(Shower { from: 49, to: 60, rate: 1.0 })
  expect not rainfall.add(Shower { from: 0, to: 5, rate: 1.0 })
  expect rainfall.showers.size == 3
}

test "rain that the soil can't absorb runs off" {
  (intake, infiltration) = each((9.0, 2.0), (0.5, 0.5), (-1e-17, 0.0))
  split = Split(2.0, intake)
  expect split.infiltration == infiltration and split.runoff == 2.0 - infiltration
}
