// Why rounding can't break the ledger's claims.
part of ledger

// Rounding never swaps the order of two numbers.
proof fn part_stays_within(some_of: F64, total: F64, some_rate: F64, rate: F64, hours: Hours) {
  require 0.0 <= some_of <= total, 0.0 <= some_rate <= rate, rate <= F64.max_value()
  claim some_of <= some_of + some_rate * hours <= total + rate * hours

  prove 0.0 <= some_rate * hours <= rate * hours
  prove some_of + some_rate * hours <= total + some_rate * hours
  prove total + some_rate * hours <= total + rate * hours
}

proof fn still_adds_up(was: Ledger, surface: Split, hours: Hours) {
  spec fallen = surface.rain * hours
  spec soaked = surface.infiltration * hours
  spec shed = surface.runoff * hours
  claim adds_up(was.infiltration + soaked, was.runoff + shed, was.rain + fallen, was.steps + 1)

  rain = was.rain + fallen
  if rain <= 1e30 and was.steps < 1_000_000_000_000 {
    prove 0.0 <= soaked <= fallen and 0.0 <= shed <= fallen
    prove was.rain <= rain and fallen <= rain
    step_adds_up(surface.infiltration, surface.runoff, surface.rain, hours)
    gap_grows_little(was.infiltration, was.runoff, was.rain, soaked, shed, fallen)
    allowance_keeps_up(
      was.steps,
      (was.infiltration + was.runoff - was.rain).abs(),
      ((was.infiltration + soaked) + (was.runoff + shed) - rain).abs(),
      was.rain,
      rain,
    )
  }
}

// One step's amounts add up, to within rounding.
proof fn step_adds_up(infiltration: F64, runoff: F64, rain: F64, hours: Hours) {
  require 0.0 <= infiltration <= rain, runoff == rain - infiltration, rain * hours <= 1e30
  claim (infiltration * hours + runoff * hours - rain * hours).abs()
    <= 1e-15 * (rain * hours) + 1e-30

  prove rain <= 1e45
}

// Adding them to the totals widens the gap by a few more roundings.
proof fn gap_grows_little(
  infiltration: F64,
  runoff: F64,
  rain: F64,
  soaked: F64,
  shed: F64,
  fallen: F64,
) {
  require 0.0 <= infiltration <= rain, 0.0 <= runoff <= rain, rain <= 1e30
  require 0.0 <= soaked <= fallen, 0.0 <= shed <= fallen, fallen <= 1e30
  require (soaked + shed - fallen).abs() <= 1e-15 * fallen + 1e-30

  spec gap = infiltration + runoff - rain
  spec next_gap = (infiltration + soaked) + (runoff + shed) - (rain + fallen)
  claim next_gap.abs() <= gap.abs() + 3e-15 * (rain + fallen) + 1e-29 by {
    cases soaked + shed - fallen >= 0.0
  }
}

// That's less than one more step is allowed.
proof fn allowance_keeps_up(steps: Int, gap: F64, next_gap: F64, rain: F64, next_rain: F64) {
  require 0 <= steps <= 1_000_000_000_000, 0.0 <= rain <= next_rain, next_rain <= 1e30
  require 0.0 <= gap <= F64(steps) * 1e-14 * max(rain, 1.0)
  require 0.0 <= next_gap <= gap + 3e-15 * next_rain + 1e-29
  claim next_gap <= F64(steps + 1) * 1e-14 * max(next_rain, 1.0)
}
