// The text of the results.
import ./sensors { Sensor }
import ./simulation { Setup, Simulation, State, Tally }
import ./ticks

// What a run's results show besides the usual. It's decided once, for the tables and the summary.
pub type Layout { shows_losses: Bool, pub readonly sensors: List<Sensor> }

// Evaporation and transpiration are only shown if the scenario has a period of either.
pub fn Layout.new(setup: Setup, take sensors: List<Sensor>) -> Layout {
  periods = setup.evaporation.periods.size + setup.transpiration.periods.size
  Layout { shows_losses: periods > 0, sensors }
}

pub fn Layout.flows_header(self) -> Text {
  var header = "time_h,rain_cm,infiltration_cm,runoff_cm,drainage_cm,storage_cm,mismatch_cm"
  if @shows_losses {
    header.add(",potential_evaporation_cm,evaporation_cm")
    header.add(",potential_transpiration_cm,transpiration_cm")
  }

  header + "\n"
}

pub const profiles_header = "time_h,depth_cm,layer,head_cm,water_content,thickness_cm\n"
pub const sensors_header = "time_h,depth_cm,layer,head_cm,water_content\n"

// Rounds to this many significant digits.
fn number(value: F64, digits: Int = 10) -> Text {
  if value == 0.0 { return "0" }  // and never -0
  (all_digits, exponent) = value.abs().decimal_digits() else return "{value}"
  extra = max("{all_digits}".size - digits, 0)
  unit = Int(10).pow(extra)
  "{F64.from_decimal((all_digits + unit / 2) / unit, exponent + extra).copysign(value)}"
}

// Times get more digits, so that rows a moment apart in a long run can be told apart.
fn time_of(state: State) -> Text { number(ticks.hours(state.time), 15) }

pub fn Layout.flows_row(self, state: State) -> Text {
  ledger = state.ledger
  totals = [
    ledger.rain,
    ledger.infiltration,
    ledger.runoff,
    ledger.drainage,
    state.column.storage(),
  ]
  var row = "{time_of(state)},{totals.map(total => number(total)).join(",")}"
  row.add(",{number(state.mismatch(), 4)}")
  if @shows_losses {
    for total in [ledger.evaporation, ledger.transpiration] {
      row.add(",{number(total.potential)},{number(total.actual)}")
    }
  }

  row + "\n"
}

pub fn profile_rows(state: State) -> Text {
  time = time_of(state)
  var rows = ""
  for index, cell in state.column.cells {
    moisture = state.column.moisture[index]
    rows.add("{time},{number(cell.depth)},{cell.layer},")
    rows.add("{number(moisture.head)},{number(moisture.water_content)},{number(cell.thickness)}\n")
  }

  rows
}

pub fn Layout.sensor_rows(self, state: State) -> Text {
  time = time_of(state)
  var rows = ""
  for sensor in @sensors {
    reading = sensor.read(state.column)
    rows.add("{time},{number(sensor.depth)},{sensor.layer},")
    rows.add("{number(reading.head)},{number(reading.water_content)}\n")
  }

  rows
}

pub const unfinished = "INCOMPLETE: the run is still going, or was interrupted.\n"

// How the run ended, and why.
fn verdict(run: Simulation) -> Text {
  claim result.starts_with("COMPLETE") == (run.status is :complete)
  claim result.starts_with("INCOMPLETE") == (run.status is not :complete)

  reached = hours(run.state.time)
  stopped = "INCOMPLETE: stopped at {reached} of {hours(run.setup.duration)}"
  match run.status {
    :running => unfinished
    :complete => "COMPLETE: simulated {reached}.\n"
    :balance_drifted => """
      {stopped}, because the water balance drifted.
      It's off by {cm(run.state.mismatch())}, and the tolerance is {cm(run.setup.balance_tolerance)}.
      Try tighter picard tolerances, or a larger balance_tolerance_cm.

      """
    :step_too_small(failed, depth) => """
      {stopped}, because the timestep got too small.
      A step of {seconds(failed)} didn't settle at a depth of {cm(depth)}, and half of it is below the minimum of {seconds(run.setup.steps.min)}.
      Try a larger picard.max_iterations, a smaller timestep.min_s or looser picard tolerances.

      """
  }
}

pub fn Layout.summary(self, run: Simulation, tally: Tally) -> Text {
  ledger = run.state.ledger
  var text = verdict(run) + """
    rain            {cm(ledger.rain)}
    infiltration    {cm(ledger.infiltration)}
    runoff          {cm(ledger.runoff)}
    drainage        {cm(ledger.drainage)}

    """
  if @shows_losses {
    text.add("evaporation     {cm(ledger.evaporation.actual)}\n")
    text.add("transpiration   {cm(ledger.transpiration.actual)}\n")
  }

  text + """
    storage change  {cm(run.state.column.storage() - ledger.initial_storage)}
    mismatch        {cm(run.state.mismatch())}
    steps           {tally.kept} kept, {tally.discarded} discarded

    """
}

fn cm(length: F64) -> Text { "{number(length, 6)} cm" }
fn hours(time: Int) -> Text { "{number(ticks.hours(time))} h" }
fn seconds(time: Int) -> Text { "{ticks.seconds(time)} s" }
