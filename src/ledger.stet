// The water that has entered and left the column since the start, in cm.
import ./loss { Loss }
import ./rain { Split }

part proofs/ledger

// No total of weather overflows to Infinity. No step adds enough to move a float that's this large.
const largest_total = 1e32

// All of one kind of loss so far.
pub type Total { pub readonly potential: F64 = 0.0, pub readonly actual: F64 = 0.0 }
  claim 0.0 <= @actual <= @potential
  claim @potential <= largest_total

pub type Ledger {
  pub readonly initial_storage: F64,
  pub readonly rain: F64 = 0.0,
  pub readonly infiltration: F64 = 0.0,
  pub readonly runoff: F64 = 0.0,
  pub readonly drainage: F64 = 0.0,  // less any that has come up from below
  pub readonly evaporation: Total = Total {},
  pub readonly transpiration: Total = Total {},
  pub readonly steps: Size = 0,  // how many these add up, which limits their rounding
}
  claim 0.0 <= @infiltration <= @rain
  claim 0.0 <= @runoff <= @rain
  claim @rain <= largest_total
  claim adds_up(@infiltration, @runoff, @rain, @steps)

// All of the rain has soaked in or run off, except for each step's rounding. The limits are the
// proof's, and are far beyond any real run.
spec fn adds_up(infiltration: F64, runoff: F64, rain: F64, steps: Int) -> Bool {
  if rain <= 1e30 and 0 <= steps <= 1_000_000_000_000 {
    (infiltration + runoff - rain).abs() <= F64(steps) * 1e-14 * max(rain, 1.0)
  }
}

pub fn Ledger.new(initial_storage: F64) -> Ledger {
  claim result.rain == 0.0 and result.drainage == 0.0 and result.steps == 0
  claim result.evaporation.potential == 0.0 and result.transpiration.potential == 0.0

  Ledger { initial_storage }
}

// The length of a step, which is from a microsecond to a billion hours.
pub type Hours = F64 where 1e-10 <= it <= 1e9

pub spec fn Total.is_at_least(self, earlier: Total) -> Bool {
  @potential >= earlier.potential and @actual >= earlier.actual
}

fn Total.after(self, loss: Loss, hours: Hours) -> Total {
  claim result.is_at_least(self)

  proof part_stays_within(@actual, @potential, loss.actual, loss.potential, hours)
  Total { potential: @potential + loss.potential * hours, actual: @actual + loss.actual * hours }
}

pub fn Ledger.record(
  edit self,
  surface: Split,
  drainage: F64,
  evaporation: Loss,
  transpiration: Loss,
  hours: Hours,
) {
  claim @evaporation.is_at_least(old @evaporation)
  claim @transpiration.is_at_least(old @transpiration)
  claim @rain >= old @rain and @infiltration >= old @infiltration and @runoff >= old @runoff
  claim if drainage == 0.0 and old @drainage == 0.0 { @drainage == 0.0 }
  claim if not (drainage < 0.0) { @drainage >= old @drainage or @drainage.is_nan() }

  proof part_stays_within(@infiltration, @rain, surface.infiltration, surface.rain, hours)
  proof part_stays_within(@runoff, @rain, surface.runoff, surface.rain, hours)
  proof still_adds_up(self, surface, hours)

  @rain += surface.rain * hours
  @infiltration += surface.infiltration * hours
  @runoff += surface.runoff * hours
  @drainage += drainage * hours
  @evaporation = @evaporation.after(evaporation, hours)
  @transpiration = @transpiration.after(transpiration, hours)
  @steps += 1
}

// The water that has appeared from nowhere, which is negative if some has been lost. `storage` has
// to be measured from the column, and never worked out from these totals.
pub fn Ledger.mismatch(self, storage: F64) -> F64 {
  claim if @drainage.is_nan() { result.is_nan() }

  (storage - @initial_storage)
    - (@infiltration - @drainage - @evaporation.actual - @transpiration.actual)
}

test "the mismatch is the change in storage that the flows don't explain" {
  var ledger = Ledger(10.0)
  ledger.record(Split(4.0, 3.0), 1.0, Loss(0.5, 9.0), Loss(1.0, 0.25), 0.5)
  ledger.record(Split(0.0, 3.0), -0.25, Loss(0.5, 0.125), Loss(2.0, -1.0), 1.0)
  expect ledger == Ledger {
    initial_storage: 10.0,
    rain: 2.0,
    infiltration: 1.5,
    runoff: 0.5,
    drainage: 0.25,
    evaporation: Total { potential: 0.75, actual: 0.375 },
    transpiration: Total { potential: 2.5, actual: 0.125 },
    steps: 2,
  }

  expect ledger.mismatch(10.75) == 0.0
  expect ledger.mismatch(10.5) == -0.25
}
