// Why a value that's far from a range of low bounds is a stray for all of them.
part of spread

proof fn far_values_rule_out_range(
  from: F64,
  to: F64,
  values: [F64],
  width: Width,
  max_error: ErrorLimit,
  allowed: Int,
) {
  spec top = to + width.longest_span(max_error)

  require is_ruled_out_up_to(from, values, width, max_error, allowed)
  require values.count(value => grid.needs_step(value) and is_far_from(value, from, top, max_error))
    > allowed

  claim is_ruled_out_up_to(to, values, width, max_error, allowed)

  prove every bounds: Bounds {
    if bounds.low.is_finite()
        and not (bounds.low <= from)
        and bounds.low <= to
        and is_in_reach(bounds, width.reach(max_error)) {
      count_misfits(values, Grid(bounds, width), :absolute(max_error)) > allowed
    }
  } by {
    prove every value in values {
      if grid.needs_step(value) and is_far_from(value, from, top, max_error) {
        encoding.is_misfit(value, Grid(bounds, width), :absolute(max_error))
      }
    } by {
      far_value_is_a_misfit(value, from, to, bounds, width, max_error)
    }
  }
}

proof fn far_value_is_a_misfit(
  value: F64,
  from: F64,
  to: F64,
  bounds: Bounds,
  width: Width,
  max_error: ErrorLimit,
) {
  spec top = to + width.longest_span(max_error)

  require grid.needs_step(value), is_far_from(value, from, top, max_error)
  require bounds.low.is_finite(), not (bounds.low <= from), bounds.low <= to
  require is_in_reach(bounds, width.reach(max_error))

  claim encoding.is_misfit(value, Grid(bounds, width), :absolute(max_error))

  restored = Grid(bounds, width).restore(Grid(bounds, width).code(value))
  grid.steps_stay_in_span(bounds, width, max_error, value)
  if restored.is_finite() {
    prove restored <= top
    prove if from - value > max_error { restored - value >= from - value }
    prove if top - value < -max_error { restored - value <= top - value }
    prove (restored - value).abs() > max_error
  }
}

pub proof fn packings_have_more_strays(
  values: [F64],
  width: Width,
  max_error: ErrorLimit,
  allowed: Int,
) {
  require is_ruled_out_up_to(F64.infinity(), values, width, max_error, allowed)

  claim every coded: Coded {
    if packing.is_packing_in(width, :half, coded, values, :absolute(max_error)) {
      coded.strays.size > allowed
    }
  } by {
    prove 0.0 <= width.sure_reach(max_error) <= width.reach(max_error)
    unfold choice.is_choice(values, width.reach(max_error), :half, coded.bounds)
    unfold choice.is_choice(values, width.sure_reach(max_error), :half, coded.bounds)
    prove coded.bounds.low.is_finite() and is_in_reach(coded.bounds, width.reach(max_error))
  }
}
