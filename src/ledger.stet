// The water that has crossed the column's two ends since the start, in cm.
import ./rain { Split }

pub data Ledger {
  initial_storage: F64,
  rain: F64 = 0.0,
  infiltration: F64 = 0.0,
  runoff: F64 = 0.0,
  drainage: F64 = 0.0,  // less any that has come up from below
}

pub fn Ledger.record(edit self, surface: Split, drainage: F64, hours: F64) {
  @rain += surface.rain * hours
  @infiltration += surface.infiltration * hours
  @runoff += surface.runoff * hours
  @drainage += drainage * hours
}

// The water that has appeared from nowhere, which is negative if some has been lost. `storage` has
// to be measured from the column, and never worked out from these totals.
pub fn Ledger.mismatch(self, storage: F64) -> F64 {
  (storage - @initial_storage) - (@infiltration - @drainage)
}

test "the mismatch is the change in storage that the flows don't explain" {
  var ledger = Ledger { initial_storage: 10.0 }
  ledger.record(Split(4.0, 3.0), 1.0, 0.5)
  ledger.record(Split(0.0, 3.0), -0.25, 1.0)
  expect ledger
    == Ledger { initial_storage: 10.0, rain: 2.0, infiltration: 1.5, runoff: 0.5, drainage: 0.25 }
  expect ledger.mismatch(11.25) == 0.0
  expect ledger.mismatch(11.0) == -0.25
}
