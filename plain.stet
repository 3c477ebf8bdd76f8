// Packs a block one value at a time, as simply as possible.
import ./accuracy { Limit, is_faithful }
import ./block { Block, Coded, Codes, Share, Stray, block_size, max_strays }
import ./choice { is_choice, is_enough, takes_at_least }
import ./encoding { has_too_many_misfits, is_encoding, strays_before }
import ./grid { Bounds, Grid, Width, eight_bit_codes_fit, needs_step }
import ./packing { is_packing, is_packing_in, is_too_narrow }
import ./positions { Positions, lies_within }
import ./scale { Scale }
import ./sizes

pub fn pack_block(values: [F64], limit: Limit) -> Block {
  require values.size <= block_size

  claim result.size() == values.size
  claim every i, value in values { is_faithful(result.at(i), value, limit) }

  // It's the narrowest form that passes its check, or if neither width does, the smallest.
  claim is_packing(result, values, limit)
  claim never panics

  if try_width(values, :eight, :tenth, limit) is some(coded) { return :coded(coded) }
  if try_width(values, :sixteen, :tenth, limit) is some(coded) { return :coded(coded) }

  smallest_form(values, limit)
}

fn smallest_form(values: [F64], limit: Limit) -> Block {
  require values.size <= block_size

  claim packing.is_smallest(result, values, limit)
  claim every i, value in values { is_faithful(result.at(i), value, limit) }
  claim never panics

  // Going from wide to narrow gives a tie to the narrower.
  var best = Block.exact(values)
  for width in [Width.sixteen, :eight] {
    tried = try_width(values, width, :half, limit)
    proof packing.only_one_outcome(width, :half, tried, values, limit)
    other = Block.coded(tried else continue)
    if sizes.written_block_size(other) <= sizes.written_block_size(best) { best = other }
  }

  best
}

pub fn try_width(values: [F64], width: Width, share: Share, limit: Limit) -> Coded? {
  require values.size <= block_size

  claim if result is some(coded) {
    is_packing_in(width, share, coded, values, limit)
  } else {
    is_too_narrow(width, share, values, limit)
  }

  claim never panics
  claim terminates

  scale = Scale.of(limit)
  bounds = choose_points(values, scale, width.reach(limit.number()), share)
  first = encode(values, bounds, width, share, limit)
  proof packing.most_bounds_need_one_try(width, share, values, limit, bounds)
  if not width.barely_reaches(bounds, limit.number()) { return first }

  // Rounding alone may have made some of the strays.
  closer = encode(
    values,
    choose_points(values, scale, width.sure_reach(limit.number()), share),
    width,
    share,
    limit,
  )
  if first is some(a) and (closer is not some(b) or a.strays.size <= b.strays.size) {
    first
  } else {
    closer
  }
}

fn choose_points(values: [F64], scale: Scale, reach: F64, share: Share) -> Bounds {
  proved require reach >= 0.0

  claim is_choice(scale.points(values), reach, share, result)
  claim never panics

  if scale is :linear { return choose_bounds(values, reach, share) }
  choose_bounds(values.map(value => scale.point(value)), reach, share)
}

// Returns the bounds within reach that hold the most values, or the lowest such bounds in a tie. If
// those leave out too many for the check, it returns the least and greatest values, which may still
// pass the check if the rest happen to fall on steps.
pub fn choose_bounds(values: [F64], reach: F64, share: Share) -> Bounds {
  proved require reach >= 0.0

  claim is_choice(values, reach, share, result)
  claim never panics

  sorted = values.filter(needs_step).sorted()
  if sorted.is_empty() { return Bounds { low: 0.0, high: 0.0 } }

  proof choice.sorting_all_gives_both_ends(values, sorted)
  all = Bounds { low: sorted[0], high: sorted[sorted.size - 1] }
  proof choice.outermost_are_extent(values, all.low, all.high)
  proof choice.extent_leaves_none_out(values, reach, all)
  if all.high - all.low <= reach { return all }

  proof choice.one_value_is_enough(values, sorted, reach)

  // The longest run of values that's within reach starts at `first`, and has `size` of them.
  var first = 0, size = 1, start = 0
  while start + size < sorted.size {
    invariant 0 <= first <= start and size >= 1 and start + size <= sorted.size
    invariant is_enough(sorted, sorted, reach, first, sorted.size - size - first)
    invariant takes_at_least(sorted, sorted, reach, start, sorted.size - size)
    invariant takes_at_least(sorted, sorted, reach, first, sorted.size - size + 1)
    decreases sorted.size - start - size

    if sorted[start + size] - sorted[start] <= reach {
      first = start
      size += 1
    } else {
      proof choice.fewer_is_not_enough(
        values,
        sorted,
        sorted,
        reach,
        start,
        sorted.size - 1 - start - size,
      )
      start += 1
    }
  }

  proof choice.first_trim_is_best(values, sorted, sorted, reach, first, sorted.size - size - first)
  if share is :tenth and sorted.size - size > max_strays(values.size, share) { return all }
  Bounds { low: sorted[first], high: sorted[first + size - 1] }
}

// Gives each value a code, restores it and checks it. Returns none if too many are strays.
pub fn encode(values: [F64], bounds: Bounds, width: Width, share: Share, limit: Limit) -> Coded? {
  require values.size <= block_size

  claim if result is some(coded) {
    coded.codes.width() == width
      and coded.codes.size() == values.size
      and every i, value in values { is_faithful(coded.at(i), value, limit) }
  }

  claim (result is none) == has_too_many_misfits(values, Grid(bounds, width), share, limit)
  claim if result is some(coded) { is_encoding(coded, values, bounds, width, limit) }
  claim never panics

  grid = Grid(bounds, width)
  scale = Scale.of(limit)
  proof eight_bit_codes_fit(bounds)
  codes: Codes = match width {
    :eight => :eight(values.map(value => u8(scale.code(grid, value))))
    :sixteen => :sixteen(values.map(value => scale.code(grid, value)))
  }

  var missing = Positions {}, negated = Positions {}, strays = List<Stray>()
  for position, value in values {
    invariant identical(strays, strays_before(values, grid, limit, position))
    invariant missing.is_trimmed() and negated.is_trimmed()
    invariant every i: Size {
      negated.has(i) == (i < position and scale.drops_sign(values[i]))
    }

    invariant every i: Size { missing.has(i) == (i < position and values[i].is_nan()) }
    invariant every stray in strays {
      stray.position < position and identical(stray.value, values[stray.position])
    }

    invariant every i in 0..position {
      values[i].is_nan()
        or is_faithful(scale.round_trip(grid, values[i]), values[i], limit)
        or strays.any(stray => stray.position == i)
    }

    is_negated = scale.drops_sign(value)
    restored = scale.value_at(grid.restore(codes.at(position)), is_negated)
    if is_negated { negated.add(position) }
    if value.is_nan() {
      missing.add(position)
    } else if not is_faithful(restored, value, limit) {
      strays.push(Stray { position: u16(position), value })
    }
  }

  if strays.size > max_strays(values.size, share) { return none }
  strays.shrink_to_fit()
  proof lies_within(missing, values.size)
  proof lies_within(negated, if scale is :linear { 0 } else { values.size })
  Coded { bounds, codes, missing, strays, scale, negated }
}

// Adds a block's restored values to the end of `out`.
pub fn unpack_block(block: Block, edit out: List<F64>) {
  out.extend(List.filled_by(block.size(), position => block.at(position)))
}
