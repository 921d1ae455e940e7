// A run from start to end, one timestep at a time. This decides what's kept, and when to stop.
import ./column { Column }
import ./flow { Bottom, DryHead }
import ./ledger { Ledger, Total }
import ./loss { Loss }
import ./pace { Outlook, Pace }
import ./picard { Convergence, Forcing }
import ./roots { Roots }
import ./schedule { Schedule }
import ./soil { Positive }
import ./ticks { Span, Time }

pub data Setup {
  column: Column,
  rainfall: Schedule,
  evaporation: Schedule = Schedule.empty(),  // the potential rate
  dry_head: DryHead = flow.default_dry_head,
  transpiration: Schedule = Schedule.empty(),  // the potential rate
  roots: Roots? = none,
  bottom: Bottom,
  duration: Span,
  steps: pace.Limits,
  convergence: Convergence,
  balance_tolerance: Positive,  // in cm
}

// What a step of this length has to meet, if it starts at this time.
fn Setup.forcing_at(self, time: Time, length: Span) -> Forcing {
  Forcing {
    rain: @rainfall.spell_at(time).rate,
    evaporation: @evaporation.spell_at(time).rate,
    dry_head: @dry_head,
    transpiration: @transpiration.spell_at(time).rate,
    roots: @roots,
    bottom: @bottom,
    hours: ticks.hours(length),
  }
}

fn Setup.outlook_at(self, time: Time) -> Outlook {
  rain = @rainfall.spell_at(time)
  Outlook {
    rain: rain.rate,
    evaporation: @evaporation.spell_at(time).rate,
    rain_lasts: (rain.until else ticks.latest) - time,
  }
}

// All that the results are drawn from.
pub data State { time: Time, column: Column, ledger: Ledger }

pub fn State.mismatch(self) -> F64 { @ledger.mismatch(@column.storage()) }

pub type Status =
  | running
  | complete
  | balance_drifted
  | step_too_small(failed: Span, depth: F64)  // the last step that was tried, and where it failed

pub type Simulation {
  pub readonly setup: Setup,
  pub readonly state: State,
  pub readonly status: Status,
  pace: Pace,
}
  claim @pace.limits == @setup.steps
  claim identical(@state.column.cells, @setup.column.cells)
  claim identical(@state.ledger.initial_storage, @setup.column.storage())
  claim if @status is :running { @state.time < @setup.duration }
  claim if @status is :complete { @state.time == @setup.duration }
  claim if @status is :step_too_small(failed, _) { failed / 2 < @setup.steps.min }

  claim if @state.time > 0 { @state.column.is_in_range() }

  // A closed bottom passes nothing, and a free or seeping one never feeds the column.
  claim @setup.bottom.may_pass(@state.ledger.drainage)
  claim @status is :balance_drifted or not @state.ledger.drainage.is_nan()

  // A run stops for its balance exactly when that's outside the tolerance.
  claim (@status is :balance_drifted) == not is_balanced(@state, @setup.balance_tolerance)

// The change in stored water matches what entered minus what left. This is false of a NaN.
spec fn is_balanced(state: State, tolerance: F64) -> Bool {
  totals = state.ledger
  stored = state.column.storage() - totals.initial_storage
  kept =
    totals.infiltration - totals.drainage - totals.evaporation.actual - totals.transpiration.actual
  (stored - kept).abs() <= tolerance
}

pub fn Simulation.new(take setup: Setup) -> Simulation {
  claim identical(result.setup, old setup)
  claim result.state.time == 0 and identical(result.state.column, result.setup.column)
  claim identical(result.state.ledger, Ledger(result.setup.column.storage()))

  ledger = Ledger(setup.column.storage())
  state = State { time: 0, column: setup.column, ledger }
  Simulation { status: status_of(state, setup), pace: Pace(setup.steps), state, setup }
}

// The balance comes first, so that a run which drifts in its last step isn't complete.
fn status_of(state: State, setup: Setup) -> Status {
  claim if state.ledger.drainage.is_nan() { result is :balance_drifted }

  if not (state.mismatch().abs() <= setup.balance_tolerance) { return :balance_drifted }
  if state.time == setup.duration { :complete } else { :running }
}

// No period starts or ends between these two times.
spec fn is_steady(rates: Schedule, from: Int, to: Int) -> Bool {
  every period in rates.periods {
    not (from < period.from < to) and not (from < period.to < to)
  }
}

// The length of the next step, which won't pass `pause`, the end of the run or a change of weather.
fn Simulation.next_length(self, pause: Time) -> Span {
  require @state.time < pause, @state.time < @setup.duration
  claim is_steady(@setup.rainfall, @state.time, @state.time + result)
  claim is_steady(@setup.evaporation, @state.time, @state.time + result)
  claim is_steady(@setup.transpiration, @state.time, @state.time + result)

  var end = min(pause, @setup.duration)
  end = min(end, @setup.rainfall.spell_at(@state.time).until else end)
  end = min(end, @setup.evaporation.spell_at(@state.time).until else end)
  end = min(end, @setup.transpiration.spell_at(@state.time).until else end)
  @pace.length(end - @state.time)
}

// Whether the rate that was given for this moment is `rate`.
spec fn is_rate_at(rates: Schedule, moment: Int, rate: F64) -> Bool {
  if rates.periods.any(period => period.from <= moment < period.to) {
    every period in rates.periods {
      if period.from <= moment < period.to { rate == period.rate }
    }
  } else {
    rate == 0.0
  }
}

spec fn has_grown_by(was: Total, loss: Loss, hours: F64, now: Total) -> Bool {
  identical(now.potential, was.potential + loss.potential * hours)
    and identical(now.actual, was.actual + loss.actual * hours)
}

// Whether `after` has this step's column, and each total has grown by this step's flow.
spec fn is_outcome(before: State, step: picard.Step, hours: F64, after: State) -> Bool {
  (was, now) = (before.ledger, after.ledger)
  identical(after.column, step.column)
    and identical(now.initial_storage, was.initial_storage)
    and identical(now.rain, was.rain + step.surface.rain * hours)
    and identical(now.infiltration, was.infiltration + step.surface.infiltration * hours)
    and identical(now.runoff, was.runoff + step.surface.runoff * hours)
    and identical(now.drainage, was.drainage + step.drainage * hours)
    and has_grown_by(was.evaporation, step.evaporation, hours, now.evaporation)
    and has_grown_by(was.transpiration, step.transpiration, hours, now.transpiration)
    and now.steps == was.steps + 1
}

// No amount is negative between two moments of a run, except what comes up from a fixed head.
spec fn is_later(now: Ledger, was: Ledger, bottom: Bottom) -> Bool {
  now.rain >= was.rain
    and now.infiltration >= was.infiltration
    and now.runoff >= was.runoff
    and now.evaporation.is_at_least(was.evaporation)
    and now.transpiration.is_at_least(was.transpiration)
    and (bottom is :head(_) or now.drainage >= was.drainage or now.drainage.is_nan())
}

pub type Attempt = kept | discarded

// Tries one timestep, which ends no later than `pause`.
pub fn Simulation.attempt(edit self, pause: Time) -> Attempt {
  proved require @status is :running, @state.time < pause
  claim identical(@setup, old @setup)
  claim picard.solve.calls.size == 1
  claim if result is :kept { picard.solve returned :settled(_) }
  claim if result is :discarded { picard.solve returned :unsettled(_) }

  spec tried = (old @next_length(pause))
  spec hours = F64(tried) / 3.6e9
  claim tried <= @setup.steps.max

  // The step starts from the last one that was kept, under the conditions that the user gave.
  claim before picard.solve(start, given, tolerances) {
    identical(start, old @state.column)
      and identical(tolerances, old @setup.convergence)
      and identical(given.bottom, old @setup.bottom)
      and given.dry_head == old @setup.dry_head
      and identical(given.roots, old @setup.roots)
      and given.hours == hours
      and every moment in (old @state.time)..(old @state.time) + tried {
        is_rate_at(old @setup.rainfall, moment, given.rain)
          and is_rate_at(old @setup.evaporation, moment, given.evaporation)
          and is_rate_at(old @setup.transpiration, moment, given.transpiration)
      }
  }

  // What's kept is that step's answer.
  claim if result is :kept {
    last picard.solve(_, given, _) returned :settled(answer)
      and answer.surface.rain == given.rain
      and answer.evaporation.potential == given.evaporation
      and answer.transpiration.potential == given.transpiration
      and is_outcome(old @state, answer, hours, @state)
  }

  claim if result is :kept {
    @state.time == old @state.time + tried
      and @state.time <= pause
      and @status is not :step_too_small(_, _)
  }

  claim is_later(@state.ledger, old @state.ledger, @setup.bottom)

  claim if result is :discarded {
    identical(@state, old @state)
      and if tried / 2 >= @setup.steps.min {
        @status is :running and @next_length(pause) == tried / 2
      } else {
        @status is :step_too_small(failed, _) and failed == tried
      }
  }

  length = @next_length(pause)
  forcing = @setup.forcing_at(@state.time, length)
  match take picard.solve(@state.column, forcing, @setup.convergence) {
    :settled(step) => {
      @state.time += length
      @pace.plan_after(@state.column, step, forcing.hours, @setup.outlook_at(@state.time))
      @state.ledger.record(
        step.surface, step.drainage, step.evaporation, step.transpiration, forcing.hours,
      )
      @state.column = step.column
      @status = status_of(@state, @setup)
      :kept
    }
    :unsettled(depth) => {
      if not @pace.halve(length) { @status = :step_too_small(length, depth) }
      :discarded
    }
  }
}

pub data Tally { kept: Int = 0, discarded: Int = 0 }

// Runs until the time is `pause`, or the run is over.
pub fn Simulation.run_until(edit self, pause: Time, edit tally: Tally) {
  claim identical(@setup, old @setup)
  claim @status is not :running or @state.time == max(pause, old @state.time)
  claim if old @status is not :running { identical(self, old self) }
  claim tally.kept - old tally.kept == @state.ledger.steps - old @state.ledger.steps
  claim is_later(@state.ledger, old @state.ledger, @setup.bottom)

  while @status is :running and @state.time < pause {
    match @attempt(pause) {
      :kept => tally.kept += 1
      :discarded => tally.discarded += 1
    }
  }
}
