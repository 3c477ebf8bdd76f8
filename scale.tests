import random
import ./accuracy { Fraction }
import ./helpers { came_back }

const logarithmic = Scale.logarithmic

test "points rise by one at each power of two, and evenly in between" {
  values = [1.0, 1.5, 2.0, -3.0, 0.25, F64.smallest_normal(), 5e-324]
  expect values.map(value => logarithmic.point(value))
    == [3071.0, 3071.5, 3072.0, 3072.5, 3069.0, 2049.0, 2048.0]

  expect logarithmic.point(F64.max_value()) == F64(4095).nextafter(0.0)
  expect logarithmic.value_at(3072.5, false) == 3.0 and logarithmic.value_at(3069.0, true) == -0.25
}

test "zeros, infinities and missing values are their own points, and keep their signs" {
  scale = each(Scale.all)
  value = each(0.0, -0.0, F64.infinity(), -F64.infinity(), F64.nan())
  expect scale.point(value).bits() == value.bits() and not scale.drops_sign(value)
  if value == 0.0 { expect scale.value_at(value, false).bits() == value.bits() }
}

test "a number comes back from its point, less its last 11 bits" (value: F64) {
  if not value.is_finite() { return }
  restored = logarithmic.value_at(logarithmic.point(value), logarithmic.drops_sign(value))
  expect restored.bits() == value.bits() >> 11 << 11
}

test "moving a point changes its value by at most that fraction" (seed: u32) {
  var rng = random.new(seed)
  point = 2050.0 + 2043.0 * rng.float()
  moved = point + (2.0 * rng.float() - 1.0).ldexp(-rng.below(30))
  limit = Limit.relative(Fraction.of((moved - point).abs()) else return)
  expect came_back(logarithmic.value_at(moved, false), logarithmic.value_at(point, false), limit)
}
