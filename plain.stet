// Packs a block one value at a time, as simply as possible.
import ./accuracy { ErrorLimit, is_faithful }
import ./block { Block, Coded, Codes, Stray, block_size, max_strays }
import ./choice { is_choice, none_before }
import ./encoding { fails_check, is_encoding, strays_before }
import ./grid { Bounds, Grid, Width, eight_bit_codes_fit, needs_step }
import ./missing { Missing, lies_within }
import ./packing { is_packing, is_packing_in, is_too_narrow }

pub fn pack_block(values: [F64], max_error: ErrorLimit) -> Block {
  require values.size <= block_size

  claim result.size() == values.size
  claim every i, value in values { is_faithful(result.at(i), value, max_error) }

  // A form is used exactly when it's the narrowest that passes its check.
  claim is_packing(result, values, max_error)
  claim never panics

  if try_width(values, :eight, max_error) is some(coded) { return :coded(coded) }
  if try_width(values, :sixteen, max_error) is some(coded) { return :coded(coded) }
  :exact(values)
}

pub fn try_width(values: [F64], width: Width, max_error: ErrorLimit) -> Coded? {
  require values.size <= block_size

  claim if result is some(coded) {
    is_packing_in(width, coded, values, max_error)
  } else {
    is_too_narrow(width, values, max_error)
  }

  bounds = choose_bounds(values, width.reach(max_error))
  first = encode(values, bounds, width, max_error)
  proof packing.most_bounds_need_one_try(width, values, max_error, bounds)
  if not width.barely_reaches(bounds, max_error) { return first }

  // Rounding alone may have made some of the strays.
  closer = encode(values, choose_bounds(values, width.sure_reach(max_error)), width, max_error)
  if first is some(a) and (closer is not some(b) or a.strays.size <= b.strays.size) {
    first
  } else {
    closer
  }
}

// Returns the bounds within reach that hold the most values, or the lowest such bounds in a tie. If
// those leave out too many, it returns the least and greatest values, which may still pass the
// check if the rest happen to fall on steps.
pub fn choose_bounds(values: [F64], reach: F64) -> Bounds {
  proved require reach >= 0.0

  claim is_choice(values, reach, result)
  claim never panics

  sorted = values.filter(needs_step).sorted()
  if sorted.is_empty() { return Bounds { low: 0.0, high: 0.0 } }

  proof choice.sorting_all_gives_both_ends(values, sorted)
  tries = min(max_strays(values.size, :tenth) + 1, sorted.size)
  for left_out in 0..tries {
    invariant none_before(sorted, sorted, reach, left_out, 0)

    for first in 0..left_out + 1 {
      invariant none_before(sorted, sorted, reach, left_out, first)

      last = first + sorted.size - 1 - left_out
      if sorted[last] - sorted[first] <= reach {
        proof choice.first_trim_is_best(values, sorted, sorted, reach, first, left_out - first)
        return Bounds { low: sorted[first], high: sorted[last] }
      }
    }
  }

  proof choice.no_trim_means_none_will_do(values, sorted, sorted, reach, tries)
  proof choice.outermost_are_extent(values, sorted[0], sorted[sorted.size - 1])
  Bounds { low: sorted[0], high: sorted[sorted.size - 1] }
}

// Gives each value a code, restores it and checks it. Returns none if too many fail the check.
pub fn encode(values: [F64], bounds: Bounds, width: Width, max_error: ErrorLimit) -> Coded? {
  require values.size <= block_size

  claim if result is some(coded) {
    coded.codes.width() == width
      and coded.codes.size() == values.size
      and every i, value in values { is_faithful(coded.at(i), value, max_error) }
  }

  claim (result is none) == fails_check(values, Grid(bounds, width), max_error)
  claim if result is some(coded) { is_encoding(coded, values, bounds, width, max_error) }
  claim never panics

  grid = Grid(bounds, width)
  proof eight_bit_codes_fit(bounds)
  codes: Codes = match width {
    :eight => :eight(values.map(value => u8(grid.code(value))))
    :sixteen => :sixteen(values.map(value => grid.code(value)))
  }

  var missing = Missing {}, strays = List<Stray>()
  for position, value in values {
    invariant identical(strays, strays_before(values, grid, max_error, position))
    invariant missing.is_trimmed()
    invariant every i: Size { missing.has(i) == (i < position and values[i].is_nan()) }
    invariant every stray in strays {
      stray.position < position and identical(stray.value, values[stray.position])
    }

    invariant every i in 0..position {
      values[i].is_nan()
        or is_faithful(grid.restore(codes.at(i)), values[i], max_error)
        or strays.any(stray => stray.position == i)
    }

    if value.is_nan() {
      missing.add(position)
    } else if not is_faithful(grid.restore(codes.at(position)), value, max_error) {
      strays.push(Stray { position: u16(position), value })
    }
  }

  if strays.size > max_strays(values.size, :tenth) { return none }
  strays.shrink_to_fit()
  proof lies_within(missing, values.size)
  Coded { bounds, codes, missing, strays }
}

// Adds a block's restored values to the end of `out`.
pub fn unpack_block(block: Block, edit out: List<F64>) {
  out.extend(List.filled_by(block.size(), position => block.at(position)))
}
