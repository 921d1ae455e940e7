fn three_showers() -> Schedule {
  var rainfall = Schedule.empty()
  expect rainfall.add(Period { from: 10, to: 20, rate: 1.0 })
  expect rainfall.add(Period { from: 20, to: 30, rate: 2.0 })
  expect rainfall.add(Period { from: 40, to: 50, rate: 3.0 })
  rainfall
}

test "a spell lasts until the weather changes" {
  rainfall = three_showers()
  expect rainfall.spell_at(0) == Spell { rate: 0.0, until: 10 }
  expect rainfall.spell_at(19) == Spell { rate: 1.0, until: 20 }
  expect rainfall.spell_at(20) == Spell { rate: 2.0, until: 30 }
  expect rainfall.spell_at(30) == Spell { rate: 0.0, until: 40 }
  expect rainfall.spell_at(50) == Spell { rate: 0.0, until: none }
  expect Schedule.empty().spell_at(0) == Spell { rate: 0.0, until: none }
}

test "a shower that overlaps or is out of order is refused" {
  var rainfall = three_showers()
  expect not rainfall.add(Period { from: 49, to: 60, rate: 1.0 })
  expect not rainfall.add(Period { from: 0, to: 5, rate: 1.0 })
  expect rainfall.periods.size == 3
}
