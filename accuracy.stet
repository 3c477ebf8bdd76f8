// Decides whether a restored number is good enough to stand for the original.

pub type ErrorLimit = F64 where 0.0 <= it <= F64.max_value()

// Missing values, zeros and infinities have to come back as they were, and any other number within
// the limit.
pub fn is_faithful(restored: F64, original: F64, max_error: ErrorLimit) -> Bool {
  claim if result { restored.is_nan() == original.is_nan() }
  claim if result and original == 0.0 { restored.bits() == original.bits() }
  claim if result and not original.is_nan() {
    restored == original or (restored - original).abs() <= max_error
  }

  // It refuses nothing that's plainly good enough.
  claim if identical(restored, original) { result }
  claim if original != 0.0 and (restored - original).abs() < max_error { result }

  if original.is_nan() { return restored.is_nan() }
  if original == 0.0 { return restored.bits() == original.bits() }
  restored == original or is_within(restored, original, max_error)
}

// Compares the true distance between two numbers with the limit. Their difference is rounded, which
// matters only if it comes out at the limit itself. Then one of `a - gap` and `b + gap` is exact
// (as in Dekker's Fast2Sum), and shows which way it was rounded.
fn is_within(a: F64, b: F64, max_error: ErrorLimit) -> Bool {
  gap = a - b
  if gap.abs() != max_error { return gap.abs() < max_error }
  if gap > 0.0 { a - gap <= b and b + gap >= a } else { a - gap >= b and b + gap <= a }
}
