import ./loss { Loss }
import ./rain { Split }
import ./textures { Texture }

const limits = Limits { min: 10, first: 100, max: 150 }

test "a step stops at the next event, and leaves no sliver before it" {
  (remaining, length) = each((1, 1), (100, 100), (101, 51), (199, 100), (5000, 100))
  expect Pace(limits).length(remaining) == length
}

test "failed steps are halved until they'd be too short" {
  var pace = Pace(limits), lengths: List<Span> = [pace.length(5000)]
  while pace.halve(pace.length(5000)) { lengths.push(pace.length(5000)) }
  expect lengths == [100, 50, 25, 12]
}

test "a step that was cut short is halved from its own length" {
  var pace = Pace(limits)
  expect pace.halve(pace.length(20))
  expect pace.length(20) == 10
}

test "steps grow quickly when they're easy, slowly when they're hard, and only up to the limit" {
  var pace = Pace(limits)
  pace.grow(11)
  expect pace.planned == 102
  pace.grow(10)
  expect pace.planned == 128
  pace.grow(2)
  expect pace.planned == 150
}

test "steps are held back while water moves fast, but never below the minimum" {
  (turnover, planned) = each((0.0, 100), (4.0, 100), (5.0, 100), (12.0, 50), (1e300, 10))
  var pace = Pace(limits)
  pace.keep_up_with(turnover)
  expect pace.planned == planned
}

test "a spell is eased into with a 16th of its length or of the longest step, within the limits" {
  (first, length, planned) = each((800, 480, 30), (800, 9000, 100), (800, 1, 10), (20, 480, 20))
  var pace = Pace(Limits { min: 10, first, max: 1600 })
  pace.ease_into(length)
  expect pace.planned == planned
}

// This loam passes 1.04 cm/h.
test "only rain that may flood the soil, or that gives way to the sun, is eased into" {
  (past_rain, rain, evaporation, planned) = each(
    (0.0, 2.0, 0.0, 30),
    (0.0, 1.0, 0.0, 1000),
    (2.0, 2.0, 0.0, 1000),
    (2.0, 0.0, 0.0, 1000),
    (2.0, 0.0, 0.05, 30),
    (2.0, 0.05, 0.05, 1000),
    (0.0, 0.0, 0.05, 1000),
  )
  column = Column([Texture.loam.layer(2.0, :head(-100.0))], 1.0)
  step = Step {
    column,
    surface: Split(past_rain, 0.0),
    evaporation: Loss.zero(),
    transpiration: Loss.zero(),
    drainage: 0.0,
    iterations: 2,
  }

  var pace = Pace(Limits { min: 10, first: 800, max: 1600 })
  pace.plan_after(column, step, 1.0, Outlook { rain, evaporation, rain_lasts: 480 })
  expect pace.planned == planned
}
