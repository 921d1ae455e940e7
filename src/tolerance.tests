// How near an answer has to be.

// Whether a value is within this share of what's expected.
pub fn is_close(value: F64, expected: F64, share: F64) -> Bool {
  (value - expected).abs() <= share * expected.abs()
}

// Whether a total is within the allowance of rule 7 in NOTES.md.
pub fn is_accurate(total: F64, right: F64) -> Bool {
  (total - right).abs() <= 0.05 * right.abs() + 0.02
}
