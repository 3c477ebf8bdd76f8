import random
import ./helpers { came_back, exactly }

test is_faithful {
  1.5, 1.0, :absolute(0.5)                            => true
  1.6, 1.0, :absolute(0.5)                            => false
  0.1, 0.1, :absolute(0.0)                            => true
  0.1, 0.0, :absolute(0.5)                            => false
  0.0, -0.0, :absolute(0.5)                           => false
  F64.nan(), F64.nan(), :absolute(0.0)                => true
  F64.nan(), 1.0, :absolute(0.5)                      => false
  1.0, F64.nan(), :absolute(0.5)                      => false
  F64.infinity(), F64.infinity(), :absolute(0.0)      => true
  F64.max_value(), F64.infinity(), :absolute(1e308)   => false
  F64.max_value(), -F64.max_value(), :absolute(1e308) => false
  -5.0, -4.0, :relative(0.25)                         => true
  3.0, 4.0, :relative(0.25)                           => true
  4.0, 3.0, :relative(0.25)                           => false
  0.1, 0.1, :relative(0.0)                            => true
  0.0, -0.0, :relative(0.5)                           => false
  0.0, 5e-324, :relative(0.999)                       => false
  1e-323, 5e-324, :relative(0.999)                    => false
  5e-324, 1e-323, :relative(0.5)                      => true
  F64.infinity(), F64.infinity(), :relative(0.0)      => true
  F64.max_value(), F64.infinity(), :relative(0.5)     => false
  F64.infinity(), F64.max_value(), :relative(0.5)     => false
}

test "an error that only rounds down to the limit is too large" {
  limit = Limit.absolute(1.0)
  expect not is_faithful(1.0, -1e-30, limit) and not is_faithful(-1e-30, 1.0, limit)
  expect is_faithful(1.0, 1e-30, limit) and is_faithful(1e-30, 1.0, limit)
}

test "it agrees with exact arithmetic" (restored: F64, original: F64, limit: Limit) {
  expect is_faithful(restored, original, limit) == came_back(restored, original, limit)
}

test "it agrees with exact arithmetic at the limit itself" (seed: u32) {
  var rng = random.new(seed)
  for _ in 0..20 {
    size = rng.between(-1070, 950)
    restored = rng.normal().ldexp(size + rng.below(60))
    original = rng.normal().ldexp(size + rng.below(60))
    expect_exact_around_gap(restored, original)
  }
}

// Random digits almost never make a difference that's a tie, carries into the next power of two or
// nearly overflows. These do, at every distance at which two floats' digits overlap or just miss.
test "it agrees with exact arithmetic wherever a difference can be rounded" {
  exponent = each(-1022, -1000, 0, 1023)
  sign = each(1.0, -1.0)
  last = F64.epsilon()
  digits = [1.0, 1.0 + last, 1.5, 2.0 - 2.0 * last, 2.0 - last]
  large = each(digits).ldexp(exponent)
  for shift in 0..=56 {
    for other in digits {
      small = sign * other.ldexp(exponent - shift)
      expect_exact_around_gap(large, small)
      expect_exact_around_gap(small, large)
    }
  }
}

// Tries limits at and beside the rounded difference, on two numbers and on their negatives.
fn expect_exact_around_gap(restored: F64, original: F64) {
  gap = (restored - original).abs()
  for near in [gap.nextafter(0.0), gap, gap.nextafter(F64.infinity())] {
    limit = Limit.absolute(ErrorLimit.of(near) else continue)
    expected = came_back(restored, original, limit)
    expect is_faithful(restored, original, limit) == expected
    expect is_faithful(-restored, -original, limit) == expected
  }
}

test "it agrees with exact arithmetic at a relative limit itself" (seed: u32) {
  var rng = random.new(seed)
  for _ in 0..20 {
    size = rng.choice([rng.between(-1074, -960), rng.between(-1074, 1023), 0, 1023]) else 0
    original = (1.0 + rng.float()).ldexp(size)
    fraction = rng.float().ldexp(-rng.below(55))
    for factor in [1.0 + fraction, 1.0 - fraction, fraction] {
      expect_exact_around_ratio(factor * original, original)
    }
  }
}

// Among so few digits, most errors round to the limit, and many are exactly the limit.
test "it agrees with exact arithmetic on small multiples of the smallest float, or of any other" {
  exponent = each(-1074, -1025, -3, 1020)
  for original in 1..=15 {
    for restored in -1..=15 {
      expect_exact_around_ratio(F64(restored).ldexp(exponent), F64(original).ldexp(exponent))
    }
  }
}

// Tries fractions at and beside the rounded one that separates two numbers.
fn expect_exact_around_ratio(restored: F64, original: F64) {
  ratio = ((restored - original) / original).abs()
  for near in [ratio.nextafter(0.0), ratio, ratio.nextafter(1.0), 0.97 * ratio] {
    limit = Limit.relative(Fraction.of(near) else continue)
    expected = came_back(restored, original, limit)
    expect is_faithful(restored, original, limit) == expected
    expect is_faithful(-restored, -original, limit) == expected
  }
}

test "a limit is only loosened to one of its own kind that's no tighter" {
  expect Limit.absolute(0.5).loosened_to(0.5) == Limit.absolute(0.5)
  expect Limit.absolute(0.5).loosened_to(2.0) == Limit.absolute(2.0)
  expect Limit.relative(0.5).loosened_to(0.75) == Limit.relative(0.75)
  expect Limit.relative(0.5).loosened_to(1.0) is none
  limit = each(Limit.absolute(0.5), Limit.relative(0.5))
  expect limit.loosened_to(each(0.4, -1.0, F64.infinity(), F64.nan())) is none
}

test "the room is what the old limit leaves of the new one" {
  expect Limit.absolute(1.0).room_until(:absolute(5.0)) is :absolute(amount)
    and 3.999_999_999 < amount <= 4.0
  expect Limit.relative(0.25).room_until(:relative(0.75)) is :relative(fraction)
    and 0.399_999_999 < fraction <= 0.4
  expect Limit.absolute(0.0).room_until(:absolute(0.1)) == :absolute(0.1)
  expect Limit.relative(0.0).room_until(:relative(0.1)) == :relative(0.1)
}

test "the old limit and the room never add up to more than the new one" (from: Limit, to: F64) {
  if from.loosened_to(to) is some(looser) { expect_errors_add_up(from, looser) }
}

test "nor do they for limits that are huge, tiny or very close" (seed: u32) {
  var rng = random.new(seed)
  for _ in 0..20 {
    size = rng.choice([rng.between(-1074, -1000), rng.between(-1074, 1023), -1, 1023]) else 0
    to = (1.0 + rng.float()).ldexp(size)
    part = rng.float().ldexp(-rng.below(60))
    for from in [to * part, to * (1.0 - part), to.nextafter(0.0)] {
      expect_errors_add_up(:absolute(from), :absolute(to))
      if to < 1.0 { expect_errors_add_up(:relative(from), :relative(to)) }
    }
  }
}

// Takes the worst of both errors, in arithmetic that doesn't round.
fn expect_errors_add_up(from: Limit, to: Limit) {
  room = from.room_until(to).number()

  // No two floats are so close that a smaller fraction would let a value move.
  if to is :relative(_) and room < F64.epsilon() / 4.0 { return }
  var total = exactly(from.number()).add(exactly(room)).shl(1074)
  if to is :relative(_) { total = total.add(exactly(from.number()).mul(exactly(room))) }
  expect total.compare(exactly(to.number()).shl(1074)) <= 0
}
