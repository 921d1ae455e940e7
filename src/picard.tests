import ./textures { Texture }
import ./tolerance { is_close }

fn settled(start: Column, rain: Rate, bottom: Bottom, hours: F64) -> Step {
  :settled(step) = solve(start, Forcing { rain, bottom, hours }, Convergence {})
    else panic("the step should settle")
  step
}

test "a column at rest over a water table stays as it is" {
  start = Column([each(Texture.all).layer(20.0, :water_table(15.0))], 1.0)
  step = settled(start, 0.0, each(Bottom.no_flow, :head(5.0)), 1.0)
  expect step.column == start and step.drainage == 0.0
}

test "rain at the soil's conductivity passes straight through" {
  start = Column([each(Texture.all).layer(20.0, :head(-30.0))], 1.0)
  rain = start.moisture[0].conductivity
  step = settled(start, rain, :free_drainage, 1.0)
  expect step.column.moisture.all(moisture => is_close(moisture.head, -30.0, 1e-9))
  expect is_close(step.drainage, rain, 1e-9) and step.surface.runoff == 0.0
}

test "dry soil keeps the water that it takes in" {
  start = Column([each(Texture.all).layer(20.0, :head(-15000.0))], 1.0)
  step = settled(start, 1.0, :no_flow, 0.01)
  expect step.surface.runoff == 0.0
  expect is_close(step.column.storage() - start.storage(), 0.01, 1e-6)
}

test "a full column that can't drain sheds all of the rain" {
  start = Column([each(Texture.all).layer(20.0, :water_table(0.0))], 1.0)
  expect is_close(settled(start, 2.0, :no_flow, 0.01).surface.runoff, 2.0, 1e-9)
}

test "a saturated column starts to drain" {
  start = Column([each(Texture.all).layer(20.0, :head(0.0))], 1.0)
  step = settled(start, 0.0, :free_drainage, 0.001)
  expect step.drainage > 0.0
  expect is_close(start.storage() - step.column.storage(), step.drainage * 0.001, 1e-3)
}

test "a step that runs out of iterations says where it was still changing" {
  start = Column([Texture.sand.layer(20.0, :head(-1000.0))], 1.0)
  forcing = Forcing { rain: 10.0, bottom: :no_flow, hours: 0.1 }
  expect solve(start, forcing, Convergence { max_iterations: 3 }) == :unsettled(0.00390625)
}

test "numbers that overflow never count as settled" {
  layer = Texture.sand.layer(20.0, :head(-1e300))
  forcing = Forcing { rain: 10.0, bottom: :no_flow, hours: 0.1 }
  expect solve(Column([layer], 1.0), forcing, Convergence {}) is :unsettled(_)
}

test "a step may use its very last iteration, and no more" {
  start = Column([each(Texture.all).layer(20.0, :head(-300.0))], 1.0)
  forcing = Forcing { rain: 1.0, bottom: :free_drainage, hours: 0.01 }
  var limit: Iterations = 2
  while solve(start, forcing, Convergence { max_iterations: limit }) is :unsettled(_) {
    limit += 1
    expect limit < 100
  }

  expect limit > 2
  expect solve(start, forcing, Convergence { max_iterations: limit }) is :settled(step)
    and step.iterations == limit
}

test "a cell that snaps to saturation is judged by how far it really moved" {
  cell = Column([Texture.sand.layer(1.0, :head(0.0))], 1.0).cells[0]
  before = cell.soil.at(-8e-9)
  after = cell.soil.at(relax.next_head(cell, before, 2e-9))
  expect after.head == 0.0
  expect not Convergence { head: 3e-9 }.is_met(before, after, 2e-9)
  expect Convergence { head: 9e-9 }.is_met(before, after, 2e-9)
}

// Just short of saturation, a clay's flows can be far off while its heads barely move.
test "a settled step's flows account for its change in storage, however wet the soil" {
  head = each(0.0, -1e-80, -1e-40, -1e-20, -1e-5, -1.0, -1000.0)
  start = Column([each(Texture.all).layer(3.0, :head(head))], 0.5)
  bottom = each(Bottom.free_drainage, :no_flow, :seepage_face, :head(0.0))
  forcing = Forcing { rain: each(0.0, 4.0), evaporation: 0.03, bottom, hours: 0.01 }
  :settled(step) = solve(start, forcing, Convergence {}) else return
  kept = step.surface.infiltration - step.evaporation.actual - step.drainage
  expect (step.column.storage() - start.storage() - kept * forcing.hours).abs() < 1e-6
}
