// Why a value between close bounds comes back within the limit, whatever the rounding.
part of grid

// The prover doesn't know that `round_half_even` gives a whole number, but does know that it keeps
// numbers in order. So the compiler tries it at each level, and on both sides of each halfway
// point, and refuses this constant if any is wrong.
const tried_levels = TriedLevels { count: 65_534 }

type TriedLevels { count: u16 } where every level in 0..Int(count) { rounds_to_neighbors(level) }

fn rounds_to_neighbors(level: Int) -> Bool {
  below = F64(level)
  above = below + 1.0
  half = below + 0.5
  below.round_half_even() == below
    and half.nextafter(0.0).round_half_even() == below
    and (half.round_half_even() == below or half.round_half_even() == above)
    and half.nextafter(1e6).round_half_even() == above
    and above.round_half_even() == above
}

proof fn rounding_gives_a_level(level: F64, tried: TriedLevels) {
  require 0.0 <= level <= 65_533.0, tried.count == 65_534

  spec below = level.to_int_clamped(0, 0xffff)

  claim level.round_half_even() == F64(below) or level.round_half_even() == F64(below + 1)

  prove rounds_to_neighbors(below)
  half = F64(below) + 0.5
  prove F64(below) <= level < F64(below + 1) and F64(below) + 1.0 == F64(below + 1)
  if level < half {
    rounding_keeps_order(F64(below), level, half.nextafter(0.0))
  } else if level > half {
    rounding_keeps_order(half.nextafter(1e6), level, F64(below) + 1.0)
  } else {
    rounding_keeps_order(half, level, half)
  }
}

proof fn rounding_keeps_order(low: F64, middle: F64, high: F64) {
  require 0.0 <= low <= middle <= high <= 65_535.0

  claim low.round_half_even() <= middle.round_half_even() <= high.round_half_even()
}

proof fn level_survives_its_code(level: F64) {
  require 0.0 <= level <= 65_533.0

  spec rounded = level.round_half_even()

  claim F64(u16((rounded + first_step_code).to_int_clamped(0, 0xffff))) - first_step_code == rounded
  claim rounded >= 0.0

  rounding_gives_a_level(level, tried_levels)
  below = level.to_int_clamped(0, 0xffff)
  whole = if rounded == F64(below) { below } else { below + 1 }
  whole_level_survives_its_code(rounded, u16(whole))
}

proof fn whole_level_survives_its_code(level: F64, whole: u16) {
  require level == F64(whole), whole <= 65_533

  claim (level + first_step_code).to_int_clamped(0, 0xffff) == whole + first_step_code
  claim F64(whole + first_step_code) - first_step_code == level

  prove F64(whole) + first_step_code == F64(Int(whole) + first_step_code)
}

spec fn Grid.level(self, value: F64) -> F64 {
  scaled = (value - @low) * @scale
  above_low = if scaled > 0.0 { scaled } else { 0.0 }
  if above_low < @steps { above_low } else { @steps }
}

proof fn nearest_step_is_near(
  bounds: Bounds,
  width: Width,
  tolerance: F64,
  value: F64,
  level: F64,
) {
  require has_digits_to_spare(bounds.low, tolerance), has_digits_to_spare(bounds.high, tolerance)
  require bounds.low <= value <= bounds.high,
    bounds.high - bounds.low <= width.sure_reach(tolerance)

  spec grid = Grid(bounds, width)

  require level == grid.level(value).round_half_even()

  claim (grid.low + level * grid.step - value).abs() < tolerance

  Bounds { low, high } = bounds
  if high - low < 0.5 * tolerance {
    any_step_is_near(low, high, value, tolerance, width.steps, level)
  } else {
    rounded_step_is_near(low, high, value, tolerance, width.steps, grid.level(value), level)
  }
}

proof fn any_step_is_near(low: F64, high: F64, value: F64, tolerance: F64, steps: F64, level: F64) {
  require has_digits_to_spare(low, tolerance), has_digits_to_spare(high, tolerance)
  require low <= value <= high, high - low < 0.5 * tolerance
  require steps == 253.0 or steps == 65_533.0, 0.0 <= level <= steps + 1.0

  claim (low + level * ((high - low) / steps) - value).abs() < tolerance by { cases steps == 253.0 }
}

proof fn rounded_step_is_near(
  low: F64,
  high: F64,
  value: F64,
  tolerance: F64,
  steps: F64,
  clamped: F64,
  level: F64,
) {
  require has_digits_to_spare(low, tolerance), has_digits_to_spare(high, tolerance)
  require low <= value <= high, 0.5 * tolerance <= high - low <= 0.9995 * (2.0 * tolerance * steps)
  require steps == 253.0 or steps == 65_533.0

  spec step = (high - low) / steps
  spec scaled = (value - low) * (1.0 / step)

  require clamped == if scaled > steps { steps } else if scaled > 0.0 { scaled } else { 0.0 }
  require level == clamped.round_half_even()

  claim (low + level * step - value).abs() < tolerance by { cases steps == 253.0 }

  prove 1e-6 * tolerance <= step <= 1.99901 * tolerance by { cases steps == 253.0 }
  prove 0.0 <= value - low <= high - low
  prove (steps * step - (high - low)).abs() <= 1e-9 * tolerance by { cases steps == 253.0 }
  prove (scaled * step - (value - low)).abs() <= 1e-9 * tolerance by { cases steps == 253.0 }
  prove 0.0 <= scaled <= steps + 1e-8 by { cases steps == 253.0 }
  prove (level - scaled).abs() <= 0.500001
  prove (level * step - (value - low)).abs() <= 0.99951 * tolerance
}

pub proof fn close_bounds_restore_their_values(
  bounds: Bounds,
  width: Width,
  tolerance: F64,
  value: F64,
) {
  require has_digits_to_spare(bounds.low, tolerance), has_digits_to_spare(bounds.high, tolerance)
  require bounds.low <= value <= bounds.high,
    bounds.high - bounds.low <= width.sure_reach(tolerance)
  require value != 0.0

  spec grid = Grid(bounds, width)

  claim (grid.restore(grid.code(value)) - value).abs() < tolerance

  level_survives_its_code(grid.level(value))
  nearest_step_is_near(bounds, width, tolerance, value, F64(grid.code(value)) - first_step_code)
}

pub proof fn steps_stay_in_span(bounds: Bounds, width: Width, tolerance: F64, value: F64) {
  require bounds.low.is_finite(), bounds.low <= bounds.high, value != 0.0
  require bounds.high - bounds.low <= width.reach(tolerance)

  spec grid = Grid(bounds, width)
  spec restored = grid.restore(grid.code(value))

  claim restored.is_nan() or bounds.low <= restored <= bounds.low + width.longest_span(tolerance)

  level = F64(grid.code(value)) - first_step_code
  level_survives_its_code(grid.level(value))
  eight_bit_codes_fit(bounds)
  prove 0.0 <= level <= width.steps by { cases width }
  level_stays_in_span(
    bounds.low,
    bounds.high - bounds.low,
    width.reach(tolerance),
    width.steps,
    level,
  )
}

// Each operation keeps numbers in order, however it rounds.
proof fn level_stays_in_span(low: F64, spread: F64, reach: F64, steps: F64, level: F64) {
  require low.is_finite(), 0.0 <= spread <= reach
  require steps == 253.0 or steps == 65_533.0, 0.0 <= level <= steps

  spec step = spread / steps
  spec span = steps * (reach / steps)

  claim (low + level * step).is_nan() or low <= low + level * step <= low + span

  prove 0.0 <= step <= reach / steps by { cases steps == 253.0 }
  prove steps * step <= span by { cases steps == 253.0 }
  if step.is_finite() { prove 0.0 <= level * step <= steps * step }
}
