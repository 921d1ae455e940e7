// One timestep of the Richards equation, by the modified Picard iteration of Celia, Bouloutas and
// Zarba (1990). Each cell's gain of water over the step has to equal its inflow less its outflow
// and what the roots draw, all taken at the end of the step.
import json { Json }
import ./column { Cell, Column }
import ./flow { Bottom, DryHead, Flow }
import ./loss { Loss }
import ./rain { Split }
import ./relax
import ./roots { Roots }
import ./schedule { Rate }
import ./soil { Moisture, Positive }

// A step has settled when two answers in a row agree, so it takes at least two.
pub type Iterations = Int where it >= 2, "must be at least 2"

// How little each cell has to change from one iteration to the next.
pub data Convergence {
  head: Positive = 0.01,  // in cm, or that much for each meter of a suction over one meter
  water_content: Positive = 1e-5,
  conductivity: Positive = 0.01,  // as a share of the conductivity

  // Most steps take a few. But a water table can leap through nearly saturated clay in an instant,
  // and then it needs one for each cell that it passes, however short the step is.
  max_iterations: Iterations = 1200,
}

Convergence is Json { head as "head_cm" }

// What a step has to meet at the two ends of the column and among the roots, and for how long.
pub data Forcing {
  rain: Rate,
  evaporation: Rate = 0.0,  // the potential rate
  dry_head: DryHead = flow.default_dry_head,
  transpiration: Rate = 0.0,  // the potential rate
  roots: Roots? = none,
  bottom: Bottom,
  hours: F64,
}

// The column at the end of a step, and the flows during it, in cm/h.
pub data Step {
  column: Column,
  surface: Split,
  evaporation: Loss,
  transpiration: Loss,
  drainage: F64,
  iterations: Int,
}

// `depth` is that of the highest cell that was still changing.
pub type Outcome = settled(Step) | unsettled(depth: F64)

// What README.md promises of each cell in a settled step. `wanted` is the change of head that the
// equations called for. This is false of a NaN.
spec fn is_within(tolerances: Convergence, before: Moisture, after: Moisture, wanted: F64) -> Bool {
  meters_of_suction = -after.head / 100.0
  wanted.abs() <= tolerances.head * max(meters_of_suction, 1.0)
    and (after.head - before.head).abs() <= tolerances.head * max(meters_of_suction, 1.0)
    and (after.water_content - before.water_content).abs() <= tolerances.water_content
    and (after.conductivity - before.conductivity).abs()
      <= tolerances.conductivity * after.conductivity
}

pub fn solve(start: Column, forcing: Forcing, convergence: Convergence) -> Outcome {
  // Each call of `propose` is one iteration, and they all work on the step that was asked for.
  claim propose.calls.size <= convergence.max_iterations
  claim before propose(from, _, under) { identical(from, start) and identical(under, forcing) }

  // A settled step has the last iteration's flows, and that moved no cell by more than the
  // tolerances.
  claim if result is :settled(step) {
    step.iterations == propose.calls.size and step.iterations >= 2
  }

  claim if result is :settled(step) {
    last propose(_, previous, _) returned answer
      and identical(step.surface, answer.surface)
      and identical(step.evaporation, answer.evaporation)
      and identical(step.drainage, answer.drainage)
      and previous.moisture.size == step.column.moisture.size
      and answer.changes.size == step.column.moisture.size
      and every index, after in step.column.moisture {
        is_within(convergence, previous.moisture[index], after, answer.changes[index])
      }
  }

  claim if result is :settled(step) {
    identical(step.column.cells, start.cells) and step.surface.rain == forcing.rain
  }

  claim if result is :settled(step) { step.evaporation.potential == forcing.evaporation }

  // The roots take what they would from the soil as it is at the end of the step.
  claim if result is :settled(step) {
    step.transpiration.potential == forcing.transpiration and match forcing.roots {
      some(roots) =>
        identical(step.transpiration, roots.transpiration(step.column, forcing.transpiration))
      none => step.transpiration.actual == 0.0
    }
  }

  claim if result is :settled(step) { forcing.bottom.may_pass(step.drainage) }

  claim if result is :settled(step) { step.column.is_in_range() }

  var guess = copy start, iterations = 0, was_calm = false
  loop {
    invariant iterations == propose.calls.size and iterations < convergence.max_iterations

    iterations += 1
    proposal = propose(start, guess, forcing)
    is_last = iterations >= convergence.max_iterations
    stride = if is_last { 1.0 } else { relax.stride(iterations) }
    match move_heads(edit guess, start.cells, proposal, stride, forcing, convergence) {
      :overflowed(depth) => return :unsettled(depth)
      :restless(depth) => {
        if is_last { return :unsettled(depth) }
        was_calm = false
      }
      :calm(leaks) => {
        is_tight = is_last or leaks.are_small(forcing.hours, was_calm)
        if iterations >= 2 and stride == 1.0 and is_tight {
          return :settled(step_of(guess, proposal, forcing, iterations))
        }

        was_calm = true
      }
    }
  }
}

// The step that ends with this column and has this proposal's flows.
fn step_of(take column: Column, proposal: Proposal, forcing: Forcing, iterations: Int) -> Step {
  Proposal { surface, evaporation, drainage, .. } = proposal
  transpiration = forcing.roots?.transpiration(column, forcing.transpiration)
    else Loss(forcing.transpiration, 0.0)
  Step { column, surface, evaporation, transpiration, drainage, iterations }
}

// How far an iteration moved the cells.
type Movement =
  | calm(Leaks)             // none by more than the tolerances
  | restless(depth: F64)    // this is the highest that moved further
  | overflowed(depth: F64)  // this one's change wasn't finite, and the guess is left half moved

// Moves each head of the guess toward the proposal's. `stride` is the share of each change to make.
fn move_heads(
  edit guess: Column,
  cells: [Cell],
  proposal: Proposal,
  stride: F64,
  forcing: Forcing,
  convergence: Convergence,
) -> Movement {
  proved require cells.size == guess.cells.size, proposal.changes.size == cells.size
  claim identical(guess.cells, old guess.cells)
  claim if result is :calm(_) { guess.is_in_range() }
  claim if result is :calm(_) {
    every index, after in guess.moisture {
      is_within(convergence, (old guess).moisture[index], after, proposal.changes[index])
    }
  }

  var restless_depth: F64? = none, leaks = Leaks { bottom: proposal.barred_inflow }
  for index, cell in cells {
    invariant every i in index..cells.size { identical(guess.moisture[i], (old guess).moisture[i]) }

    invariant if restless_depth is none {
      every i in 0..index {
        is_within(convergence, (old guess).moisture[i], guess.moisture[i], proposal.changes[i])
      }
    }

    change = proposal.changes[index]
    if not change.is_finite() { return :overflowed(cell.depth) }

    before = guess.moisture[index]
    head = relax.next_head(cell, before, stride * change)
    after = guess.set_head(index, forcing.stopped_at_wilting(cell, before.head, head))
    if restless_depth is not none { continue }
    if convergence.is_met(before, after, change) {
      leaks.add(cell, before, after, change, forcing)
    } else {
      restless_depth = cell.depth
    }
  }

  if restless_depth is some(depth) { :restless(depth) } else { :calm(leaks) }
}

// This also tests the change that was proposed, so that a shortened move can't pass for a settled
// one.
fn Convergence.is_met(self, before: Moisture, after: Moisture, change: F64) -> Bool {
  allowance = @head * max(-after.head / 100.0, 1.0)
  change.abs() <= allowance
    and (after.head - before.head).abs() <= allowance
    and (after.water_content - before.water_content).abs() <= @water_content
    and (after.conductivity - before.conductivity).abs() <= @conductivity * after.conductivity
}

// The three ways in which an iteration's flows can miss the water that the cells really gained.
// Even a calm iteration leaks a little, and that adds up over a long run.
data Leaks {
  storage: F64 = 0.0,  // in cm: how far the water contents strayed from the slopes that it followed
  uptake: F64 = 0.0,   // in cm/h: how far the roots' uptake strayed from its slopes
  bottom: F64,         // in cm/h: what it counted on from a bottom that lets none in
}

// Adds the leaks of one cell, for which the equations called for this change of head.
fn Leaks.add(
  edit self,
  cell: Cell,
  before: Moisture,
  after: Moisture,
  change: F64,
  forcing: Forcing,
) {
  @storage += cell.thickness
    * (after.water_content - before.water_content - before.capacity * change)

  expected = forcing.uptake(cell, before.head)
  @uptake += forcing.uptake(cell, after.head).rate - (expected.rate + expected.slope * change)
}

// The most that each of the three may come to over a step, in cm. A calm step that leaks more goes
// on iterating, if it has any iterations left.
const small_leak = 1e-10

// `was_calm` is whether the iteration before this one was calm too.
fn Leaks.are_small(self, hours: F64, was_calm: Bool) -> Bool {
  // This leak gets just one more iteration.
  is_stored = @storage.abs() <= small_leak or was_calm

  // Uptake from wet soil lags an iteration behind the heads, so it may need several more.
  has_caught_up = @uptake.abs() * hours <= small_leak

  // On a cusp, the solve can feed the sun from a bottom that only drains, and barely move a head.
  is_supplied = @bottom * hours <= small_leak

  is_stored and has_caught_up and is_supplied
}

// The answer to one iteration's linear equations: a change for each head, and the flows at the
// ends.
data Proposal {
  changes: List<F64>,
  surface: Split,
  evaporation: Loss,
  drainage: F64,
  barred_inflow: F64,  // what the changes count on from a bottom that lets none in
}

// What a cell and all those below it take in through its top face, if its head rises by x:
// base + slope * x.
data Demand { base: F64, slope: F64 }

// The equations are tridiagonal. They're eliminated from the bottom up, which leaves one equation
// at the surface. How much evaporates, and whether the soil takes all of the rain, can then be read
// off, with no second solve.
fn propose(start: Column, guess: Column, forcing: Forcing) -> Proposal {
  claim result.changes.size == start.cells.size
  claim result.surface.rain == forcing.rain and result.evaporation.potential == forcing.evaporation
  claim forcing.bottom.may_pass(result.drainage)

  outflows = outflows_of(guess, forcing.bottom)
  demands = demands_of(start, guess, outflows, forcing)

  evaporation = evaporation_from(guess, demands[0], forcing)
  wet_surface = flow.from_wet_surface(guess.cells[0], guess.moisture[0])
  wet_change = demands[0].change_for(wet_surface.rate, wet_surface.push_back)
  intake = wet_surface.rate - wet_surface.push_back * wet_change + evaporation.actual
  surface = Split(forcing.rain, intake)

  // An intake below 0 means that the guess has too much pressure. The surface has to relieve it, as
  // a closed column would otherwise keep it for ever.
  var change = if intake <= forcing.rain {
    wet_change
  } else {
    demands[0].change_for(surface.infiltration - evaporation.actual, 0.0)
  }

  var changes: List<F64> = [change]
  for index in 1..demands.size {
    inflow = outflows[index - 1]
    change = demands[index].change_for(inflow.rate + inflow.push * change, inflow.push_back)
    changes.push(change)
  }

  lowest = outflows[outflows.size - 1]
  outflow = lowest.rate + lowest.push * change
  drainage = forcing.bottom.allowed(outflow)
  Proposal { changes, surface, evaporation, drainage, barred_inflow: drainage - outflow }
}

// No more evaporates than the rain and the soil would supply with the surface at its dry head.
fn evaporation_from(guess: Column, top: Demand, forcing: Forcing) -> Loss {
  claim result.potential == forcing.evaporation

  if forcing.evaporation == 0.0 { return Loss.zero() }
  dry_surface = flow.from_dry_surface(guess.cells[0], guess.moisture[0], forcing.dry_head)
  dry_change = top.change_for(dry_surface.rate, dry_surface.push_back)
  Loss(forcing.evaporation, forcing.rain - (dry_surface.rate - dry_surface.push_back * dry_change))
}

// The flow out of the bottom of each cell.
fn outflows_of(column: Column, bottom: Bottom) -> List<Flow> {
  Column { cells, moisture } = column
  List.filled_by(cells.size, index => {
    if index + 1 == cells.size { return bottom.outflow(cells[index], moisture[index]) }
    flow.between(cells[index], moisture[index], cells[index + 1], moisture[index + 1])
  })
}

fn demands_of(start: Column, guess: Column, outflows: [Flow], forcing: Forcing) -> List<Demand> {
  var demands = List<Demand>()
  for index, cell in reverse start.cells {
    moisture = guess.moisture[index]
    outflow = outflows[index]
    passed_on = match demands.last() {
      some(below) => below.through(outflow)
      none => Demand { base: outflow.rate, slope: outflow.push }
    }

    // A saturated column stores nothing more at any pressure, so its equations could have no single
    // answer. A trace of capacity picks one, and has no effect once the heads stop changing.
    trace = 1e-9 * moisture.conductivity / cell.thickness

    // In very dry soil, the water content would round this away.
    gain = (moisture.saturation - start.moisture[index].saturation) * cell.soil.span()
    uptake = forcing.uptake(cell, moisture.head)
    demands.push(Demand {
      base: passed_on.base + gain * cell.thickness / forcing.hours + uptake.rate,
      slope: passed_on.slope
        + moisture.capacity * cell.thickness / forcing.hours
        + trace
        + uptake.slope,
    })
  }

  demands.reverse()
  demands
}

// What the roots take from one cell, if its head rises by x: rate + slope * x.
data Uptake { rate: F64, slope: F64 }

fn Forcing.uptake(self, cell: Cell, head: F64) -> Uptake {
  roots = @roots else return Uptake { rate: 0.0, slope: 0.0 }
  Uptake {
    rate: @transpiration * roots.draw(cell, head),
    slope: @transpiration * roots.wilting_slope(cell, head),
  }
}

// A guess could hop for ever between full uptake and none. So one that's drying stops where the
// plants start to wilt, and the next iteration sees their uptake fall.
fn Forcing.stopped_at_wilting(self, cell: Cell, from: F64, to: F64) -> F64 {
  roots = @roots else return to
  dry = roots.stress_heads[2]
  if to < dry < from and @uptake(cell, dry).rate > 0.0 { dry } else { to }
}

// The same demand, as the cell above feels it through this face.
fn Demand.through(self, face: Flow) -> Demand {
  Demand {
    base: (face.rate * @slope + face.push_back * @base) / (@slope + face.push_back),
    slope: face.push * (@slope / (@slope + face.push_back)),  // Two cusps' product can overflow.
  }
}

// The rise in head at which this demand equals a supply, which falls by `push_back` for each cm.
fn Demand.change_for(self, supply: F64, push_back: F64) -> F64 {
  (supply - @base) / (@slope + push_back)
}
