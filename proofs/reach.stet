// Why a width passes its check if nearly all of the values are close together.
part of proved

proof fn close_block_stays_narrow(
  block: Block,
  values: [F64],
  max_error: ErrorLimit,
  range: Bounds,
) {
  require is_packing(block, values, :absolute(max_error)),
    is_mostly_in(values, range, :tenth, max_error)

  spec spread = range.high - range.low

  claim if spread <= 505.0 * max_error { block.bits() == 8 }
  claim if spread <= 131_000.0 * max_error { block.bits() <= 16 }

  if spread <= 505.0 * max_error { close_values_pass(values, :eight, :tenth, max_error, range) }
  if spread <= 131_000.0 * max_error {
    close_values_pass(values, :sixteen, :tenth, max_error, range)
  }
}

proof fn half_close_block_is_coded(
  block: Block,
  tried: Coded?,
  values: [F64],
  max_error: ErrorLimit,
  range: Bounds,
) {
  require is_packing(block, values, :absolute(max_error)),
    is_mostly_in(values, range, :half, max_error)
  require 32 <= values.size <= block_size, range.high - range.low <= 131_000.0 * max_error
  require if tried is some(coded) {
    packing.is_packing_in(:sixteen, :half, coded, values, :absolute(max_error))
  } else {
    packing.is_too_narrow(:sixteen, :half, values, :absolute(max_error))
  }

  claim block.bits() <= 16

  // Sixteen bits would do, and even with half as strays they're smaller than the floats.
  close_values_pass(values, :sixteen, :half, max_error, range)
  if tried is some(coded) {
    prove packing.is_candidate(:coded(coded), values, :absolute(max_error))
    prove coded.missing.masks.count(mask => mask != 0) <= values.size.ceil_div(64)
    prove sizes.written_block_size(:coded(coded)) <= sizes.written_exact_size(values.size)
  }
}

proof fn close_values_pass(
  values: [F64],
  width: Width,
  share: Share,
  max_error: ErrorLimit,
  range: Bounds,
) {
  require is_mostly_in(values, range, share, max_error),
    range.high - range.low <= width.sure_reach(max_error)

  claim not packing.is_too_narrow(width, share, values, :absolute(max_error))

  prove every bounds: Bounds {
    if choice.is_choice(values, width.sure_reach(max_error), share, bounds) {
      encoding.count_misfits(values, Grid(bounds, width), :absolute(max_error))
        <= count_outliers(values, range)
    }
  } by {
    only_outliers_misfit(values, width, share, max_error, range, bounds)
  }
}

proof fn only_outliers_misfit(
  values: [F64],
  width: Width,
  share: Share,
  max_error: ErrorLimit,
  range: Bounds,
  bounds: Bounds,
) {
  spec reach = width.sure_reach(max_error)

  require is_mostly_in(values, range, share, max_error), range.high - range.low <= reach
  require choice.is_choice(values, reach, share, bounds)

  claim encoding.count_misfits(values, Grid(bounds, width), :absolute(max_error))
    <= count_outliers(values, range)

  outliers_are_left_out_or_infinite(values, range)
  prove bounds.low <= bounds.high and bounds.high - bounds.low <= reach
  prove choice.left_out(values, bounds) <= choice.left_out(values, range)
  outliers_are_left_out_or_infinite(values, bounds)
  if values.any(needs_step) {
    good_bounds_overlap(values, range, bounds)
    overlapping_bounds_have_digits(width, max_error, range, bounds)
  }

  prove every value in values {
    if encoding.is_misfit(value, Grid(bounds, width), :absolute(max_error)) {
      is_outlier(value, bounds)
    }
  } by {
    if needs_step(value) and bounds.low <= value <= bounds.high {
      grid.close_bounds_restore_their_values(bounds, width, max_error, value)
    }
  }

  prove encoding.count_misfits(values, Grid(bounds, width), :absolute(max_error))
    <= count_outliers(values, bounds)
}

proof fn outliers_are_left_out_or_infinite(values: [F64], bounds: Bounds) {
  require bounds.low.is_finite(), bounds.high.is_finite(), bounds.low <= bounds.high

  claim count_outliers(values, bounds)
    == choice.left_out(values, bounds) + values.count(value => value.abs() == F64.infinity())

  if values.size > 0 {
    outliers_are_left_out_or_infinite(values[..values.size - 1], bounds)
  }
}

proof fn good_bounds_overlap(values: [F64], range: Bounds, bounds: Bounds) {
  spec outliers = count_outliers(values, range)
  spec inside = values.count(value => value != 0.0 and range.low <= value <= range.high)

  require values.any(needs_step), outliers == 0 or outliers < inside
  require count_outliers(values, bounds) <= outliers,
    bounds.low <= bounds.high,
    range.low <= range.high

  claim range.low <= bounds.high and bounds.low <= range.high

  if bounds.high < range.low or bounds.low > range.high {
    prove inside <= count_outliers(values, bounds)
  }
}

proof fn overlapping_bounds_have_digits(
  width: Width,
  max_error: F64,
  range: Bounds,
  bounds: Bounds,
) {
  require 1e-30 <= max_error <= 1e30,
    range.low.abs() <= 1e12 * max_error,
    range.high.abs() <= 1e12 * max_error
  require bounds.low.is_finite(), bounds.high.is_finite(), bounds.low <= bounds.high
  require range.low <= bounds.high,
    bounds.low <= range.high,
    bounds.high - bounds.low <= width.sure_reach(max_error)

  claim grid.has_digits_to_spare(bounds.low, max_error)
  claim grid.has_digits_to_spare(bounds.high, max_error)

  most = 2e12 * max_error
  prove width.sure_reach(max_error) <= 2e5 * max_error by { cases width }
  prove most - range.high > 2e5 * max_error and range.low - -most > 2e5 * max_error
  if bounds.high > most {
    choice.inner_is_within_reach(bounds, range.high, most, 2e5 * max_error)
  }

  if bounds.low < -most {
    choice.inner_is_within_reach(bounds, -most, range.low, 2e5 * max_error)
  }
}
