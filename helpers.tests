// Judges results from the spec's words alone, with none of the package's code.
import big

// Whether a value came back as promised, going by arithmetic that doesn't round.
pub fn came_back(restored: F64, original: F64, max_error: F64) -> Bool {
  if restored.bits() == original.bits() { return true }
  if original == 0.0 or not original.is_finite() or not restored.is_finite() { return false }

  // This is far enough from the limit that rounding can't matter, and saves the tests some time.
  if (restored - original).abs() < max_error / 2.0 { return true }
  exactly(restored).sub(exactly(original)).abs().compare(exactly(max_error)) <= 0
}

// Returns a finite float as a multiple of the smallest one, which is 2^-1074.
fn exactly(number: F64) -> big.Integer {
  exponent = Int((number.bits() >> 52) & 0x7ff)
  fraction = Int(number.bits() & 0xf_ffff_ffff_ffff)
  significand = if exponent == 0 { fraction } else { fraction + (1 << 52) }
  big.Integer.from_int(if number < 0.0 { -significand } else { significand })
    .shl(max(exponent - 1, 0))
}
