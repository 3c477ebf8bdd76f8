import random
import ./helpers { came_back }

test is_faithful {
  1.5, 1.0, 0.5                            => true
  1.6, 1.0, 0.5                            => false
  0.1, 0.1, 0.0                            => true
  0.1, 0.0, 0.5                            => false
  0.0, -0.0, 0.5                           => false
  F64.nan(), F64.nan(), 0.0                => true
  F64.nan(), 1.0, 0.5                      => false
  1.0, F64.nan(), 0.5                      => false
  F64.infinity(), F64.infinity(), 0.0      => true
  F64.max_value(), F64.infinity(), 1e308   => false
  F64.max_value(), -F64.max_value(), 1e308 => false
}

test "an error that only rounds down to the limit is too large" {
  expect not is_faithful(1.0, -1e-30, 1.0) and not is_faithful(-1e-30, 1.0, 1.0)
  expect is_faithful(1.0, 1e-30, 1.0) and is_faithful(1e-30, 1.0, 1.0)
}

test "it agrees with exact arithmetic" (restored: F64, original: F64, max_error: ErrorLimit) {
  expect is_faithful(restored, original, max_error) == came_back(restored, original, max_error)
}

test "it agrees with exact arithmetic at the limit itself" (seed: u32) {
  var rng = random.new(seed)
  for _ in 0..20 {
    size = rng.between(-1070, 950)
    restored = rng.normal().ldexp(size + rng.below(60))
    original = rng.normal().ldexp(size + rng.below(60))
    expect_exact_around_gap(restored, original)
  }
}

// Random digits almost never make a difference that's a tie, carries into the next power of two or
// nearly overflows. These do, at every distance at which two floats' digits overlap or just miss.
test "it agrees with exact arithmetic wherever a difference can be rounded" {
  exponent = each(-1022, -1000, 0, 1023)
  sign = each(1.0, -1.0)
  last = F64.epsilon()
  digits = [1.0, 1.0 + last, 1.5, 2.0 - 2.0 * last, 2.0 - last]
  large = each(digits).ldexp(exponent)
  for shift in 0..=56 {
    for other in digits {
      small = sign * other.ldexp(exponent - shift)
      expect_exact_around_gap(large, small)
      expect_exact_around_gap(small, large)
    }
  }
}

// Tries limits at and beside the rounded difference, on two numbers and on their negatives.
fn expect_exact_around_gap(restored: F64, original: F64) {
  gap = (restored - original).abs()
  for near in [gap.nextafter(0.0), gap, gap.nextafter(F64.infinity())] {
    limit = ErrorLimit.of(near) else continue
    expected = came_back(restored, original, limit)
    expect is_faithful(restored, original, limit) == expected
    expect is_faithful(-restored, -original, limit) == expected
  }
}
