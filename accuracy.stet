// Decides whether a restored number is good enough to stand for the original.
part proofs/accuracy

import ./grid { needs_step }

pub type ErrorLimit = F64 where 0.0 <= it <= F64.max_value()
pub type Fraction = F64 where 0.0 <= it < 1.0

// An amount in the values' own unit, or a fraction of each value's magnitude.
pub type Limit = absolute(ErrorLimit) | relative(Fraction)

internal inline fn Limit.number(self) -> ErrorLimit {
  match self {
    :absolute(max_error) => max_error
    :relative(fraction) => fraction
  }
}

// The error that a value may have, rounded to a float.
internal inline fn Limit.around(self, value: F64) -> F64 {
  match self {
    :absolute(max_error) => max_error
    :relative(fraction) => fraction * value.abs()
  }
}

// A limit of the same kind, or none if the number is tighter than this one or isn't a limit at all.
internal fn Limit.loosened_to(self, number: F64) -> Limit? {
  if number < @number() { return none }
  match self {
    :absolute(_) => Limit.absolute(try ErrorLimit.of(number))
    :relative(_) => Limit.relative(try Fraction.of(number))
  }
}

// How far a value that's within this limit of its original may move, and still be within a looser
// one.
internal fn Limit.room_until(self, looser: Limit) -> Limit {
  claim never panics

  used = @number()
  if used == 0.0 { return looser }

  // A little is held back, so that rounding here can't add to the room.
  room = max(0.9999999999 * looser.number() - used, 0.0)
  match looser {
    :absolute(_) => :absolute(room)

    // The room is a fraction of the value, which may be larger than its original.
    :relative(_) => :relative(room / (1.0 + used))
  }
}

// Missing values, zeros and infinities have to come back as they were, and any other number within
// the limit.
pub fn is_faithful(restored: F64, original: F64, limit: Limit) -> Bool {
  claim if result { restored.is_nan() == original.is_nan() }
  claim if result and original == 0.0 { restored.bits() == original.bits() }
  claim if result and not original.is_nan() {
    restored == original
      or (restored - original).abs() <= match limit {
        :absolute(max_error) => max_error
        :relative(fraction) => fraction * original.abs()
      }
  }

  claim if result and limit is :relative(_) { is_same_kind(restored, original) }

  // It refuses nothing that's plainly good enough.
  claim if identical(restored, original) { result }
  claim if original != 0.0 and (restored - original).abs() < limit.around(original) { result }

  if original.is_nan() { return restored.is_nan() }
  if original == 0.0 { return restored.bits() == original.bits() }
  restored == original or match limit {
    :absolute(max_error) => is_within(restored, original, max_error)
    :relative(fraction) => is_within_fraction(restored, original, fraction)
  }
}

// As `is_faithful`, but with the error and the limit each rounded to a float.
pub spec fn is_near(restored: F64, original: F64, limit: Limit) -> Bool {
  if original.is_nan() { return restored.is_nan() }
  if not needs_step(original) { return identical(restored, original) }
  (restored - original).abs() <= limit.around(original)
}

// The prover can only follow rounding among numbers that are neither huge nor tiny.
pub spec fn is_in_proved_range(value: F64, limit: Limit) -> Bool {
  if needs_step(value) {
    value.abs() <= 1e30 and 1e-20 <= limit.number() <= 1e30 and 1e-20 <= limit.around(value)
  }
}

// Whether two floats have the same sign, and both or neither are zero, or infinite.
pub spec fn is_same_kind(a: F64, b: F64) -> Bool {
  (a > 0.0) == (b > 0.0) and (a < 0.0) == (b < 0.0) and a.is_finite() == b.is_finite()
}

// Compares the true distance between two numbers with the limit. Their difference is rounded, which
// matters only if it comes out at the limit itself. Then one of `a - gap` and `b + gap` is exact
// (as in Dekker's Fast2Sum), and shows which way it was rounded.
fn is_within(a: F64, b: F64, max_error: ErrorLimit) -> Bool {
  gap = a - b
  if gap.abs() != max_error { return gap.abs() < max_error }
  if gap > 0.0 { a - gap <= b and b + gap >= a } else { a - gap >= b and b + gap <= a }
}

// Compares the true distance between two numbers with a true fraction of the original. Rounding
// keeps those in order, so it matters only if they come out equal.
fn is_within_fraction(restored: F64, original: F64, fraction: Fraction) -> Bool {
  gap = (restored - original).abs()
  allowed = fraction * original.abs()
  if gap != allowed { return gap < allowed }
  if not original.is_finite() or restored.sign() != original.sign() { return false }

  // `mul_add` rounds once, which keeps its answer's sign, so long as that doesn't underflow.
  lift = if original.abs() < 1.0 { F64(1).ldexp(512) } else { 1.0 }
  a = lift * restored.abs()
  b = lift * original.abs()

  // Two floats within a factor of two have an exact difference (Sterbenz's lemma). If `a` and `b`
  // are farther apart, only a fraction over a half could do, and so `1.0 - fraction` is exact.
  if 2.0 * a >= b {
    fraction.mul_add(b, -(a - b).abs()) >= 0.0
  } else {
    (1.0 - fraction).mul_add(b, -a) <= 0.0
  }
}

pub proof fn no_error_is_exact(restored: F64, original: F64) {
  require is_faithful(restored, original, :relative(0.0)), not original.is_nan()

  claim identical(restored, original)

  prove restored == original
}
