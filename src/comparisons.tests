// Helpers that compare a run at the default settings with the fine-grained model.
import ./column { Column, Layers }
import ./flow { Bottom }
import ./ledger { Ledger }
import ./model { Cover, Detail, Point, Snapshot, Spell }
import ./setups { default_setup, finished }
import ./simulation { Setup, Simulation, Tally }
import ./tolerance { is_accurate, is_close }
import ./weather { rates_of, time_of }

pub fn expect_near(ledger: Ledger, infiltration: F64, drainage: F64) {
  expect is_accurate(ledger.infiltration, infiltration)
  expect is_accurate(ledger.drainage, drainage)
}

// The run that the model is compared with, which lasts for all of the spells.
fn setup_for(layers: Layers, spells: [Spell], bottom: Bottom, cover: Cover) -> Setup {
  rainfall = rates_of(spells, spell => spell.rain)
  duration = time_of(spells.sum(spell => spell.hours))
  Setup {
    ..default_setup(layers, rainfall, bottom, duration, cover.roots),
    evaporation: rates_of(spells, spell => spell.evaporation),
    dry_head: cover.dry_head,
    transpiration: rates_of(spells, spell => spell.transpiration),
  }
}

// Compares the flows and the profiles four times in each spell.
pub fn expect_to_follow_model(
  layers: Layers,
  spells: [Spell],
  bottom: Bottom,
  detail: Detail,
  cover: Cover = Cover {},
) {
  history = model.history_of(layers, spells, bottom, detail, cover)
  setup = setup_for(layers, spells, bottom, cover)
  var run = Simulation(setup), tally = Tally {}
  for index, right in history {
    run.run_until(time_of(right.hours), edit tally)
    expect is_close(run.state.ledger.rain, rain_by(right.hours, spells), 1e-9)
    expect_near(run.state.ledger, right.totals.infiltration, right.totals.drainage)
    expect is_accurate(run.state.ledger.evaporation.actual, right.totals.evaporation)
    expect is_accurate(run.state.ledger.transpiration.actual, right.totals.transpiration)
    expect_profile(run.state.column, setup.column, right)
    if index > 0 {
      expect_pressures(run.state.column, history[index - 1], right)
    }
  }

  expect run.status == :complete
}

// Every shower repeats the error, so in the end the allowance's 0.02 cm is of no help. This holds a
// few showers to its 5% alone, with `slack` cm more for the evaporation.
pub fn expect_showers_to_follow_model(layers: Layers, lull: Spell, shower: Spell, slack: F64) {
  spells = [lull, shower, lull, shower, lull, shower, lull]
  run = finished(setup_for(layers, spells, :free_drainage, Cover {}))
  detail = Detail { narrowest: 0.0004, steps: 10 }
  right = model.history_of(layers, spells, :free_drainage, detail)[4 * spells.size - 1].totals
  expect run.status == :complete
  expect is_close(run.state.ledger.infiltration, right.infiltration, 0.05)
  evaporated = run.state.ledger.evaporation.actual
  expect (evaporated - right.evaporation).abs() <= 0.05 * right.evaporation + slack
}

// All that has fallen after this many hours, in cm.
fn rain_by(hours: F64, spells: [Spell]) -> F64 {
  var fallen = 0.0, start = 0.0
  for spell in spells {
    fallen += spell.rain * (hours - start).clamp(0.0, spell.hours)
    start += spell.hours
  }

  fallen
}

// A cell at a sharp front is far off if the front is a moment early. So this adds up the water by
// which each cell is off, and sets that against all that the cells have gained or lost.
fn expect_profile(column: Column, start: Column, right: Snapshot) {
  var misplaced = 0.0, moved = 0.0
  for index, cell in column.cells {
    content = [-0.375, -0.125, 0.125, 0.375].sum(offset => {
      point_at(right.profiles[cell.layer - 1], cell.depth + offset * cell.thickness).content / 4.0
    })

    misplaced += cell.thickness * (column.moisture[index].water_content - content).abs()
    moved += cell.thickness * (start.moisture[index].water_content - content).abs()
  }

  expect misplaced <= min(0.05 * moved + 0.02, 0.1)
}

// Water content says nothing of the head in saturated soil. A water table can leap, so this looks
// where the model's pressure has held steady.
fn expect_pressures(column: Column, earlier: Snapshot, right: Snapshot) {
  for index, cell in column.cells {
    was = point_at(earlier.profiles[cell.layer - 1], cell.depth).head
    head = point_at(right.profiles[cell.layer - 1], cell.depth).head
    if head > 0.0 and is_close(was, head, 0.01) {
      expect (column.moisture[index].head - head).abs() <= 0.05 * head + 1.0
    }
  }
}

// What the model has at this depth, along a straight line between two of a layer's nodes.
fn point_at(profile: [Point], depth: F64) -> Point {
  index = profile.partition_point(point => point.depth <= depth)
  (above, below) = (profile[index - 1], profile[index])
  share = (depth - above.depth) / (below.depth - above.depth)
  Point {
    depth,
    head: above.head + share * (below.head - above.head),
    content: above.content + share * (below.content - above.content),
  }
}
