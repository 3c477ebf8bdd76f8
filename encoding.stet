// Says, for proofs, when a width passes its check and what the block then holds. Both packers are
// proved to meet this, and it allows only one answer.
import ./accuracy { Limit, is_faithful }
import ./block { Coded, Share, Stray, block_size }
import ./grid { Bounds, Grid, Width }
import ./positions
import ./scale { Scale }

// Whether a value fails to come back from its code.
pub spec fn is_misfit(value: F64, grid: Grid, limit: Limit) -> Bool {
  not value.is_nan() and not is_faithful(Scale.of(limit).round_trip(grid, value), value, limit)
}

pub spec fn count_misfits(values: [F64], grid: Grid, limit: Limit) -> Int {
  values.count(value => is_misfit(value, grid, limit))
}

// Whether more than a share of the values don't come back from their codes. The check only fails if
// that's so of a tenth.
pub spec fn has_too_many_misfits(values: [F64], grid: Grid, share: Share, limit: Limit) -> Bool {
  misfits = count_misfits(values, grid, limit)
  match share {
    :tenth => 10 * misfits > values.size
    :half => 2 * misfits > values.size
  }
}

// The misfits that come before position `end`, in order.
pub spec fn strays_before(values: [F64], grid: Grid, limit: Limit, end: Int) -> [Stray] {
  require 0 <= end <= values.size <= block_size

  claim result.size == count_misfits(values[..end], grid, limit)
  claim every stray in result {
    stray.position < end and identical(stray.value, values[stray.position])
  }

  claim every i in 0..end {
    if is_misfit(values[i], grid, limit) { result.any(stray => stray.position == i) }
  }

  claim every i in 1..result.size { result[i - 1].position < result[i].position }

  if end == 0 { return [] }
  earlier = strays_before(values, grid, limit, end - 1)
  if not is_misfit(values[end - 1], grid, limit) { return earlier }
  earlier + [Stray { position: u16(end - 1), value: values[end - 1] }]
}

pub proof fn no_strays_between(values: [F64], grid: Grid, limit: Limit, from: Int, to: Int) {
  require 0 <= from <= to <= values.size <= block_size
  require every i in from..to { not is_misfit(values[i], grid, limit) }

  claim identical(strays_before(values, grid, limit, to), strays_before(values, grid, limit, from))

  if from < to { no_strays_between(values, grid, limit, from, to - 1) }
}

pub spec fn is_encoding(
  coded: Coded,
  values: [F64],
  bounds: Bounds,
  width: Width,
  limit: Limit,
) -> Bool {
  grid = Grid(bounds, width)
  scale = Scale.of(limit)
  identical(coded.bounds, bounds)
    and coded.scale == scale
    and coded.codes.width() == width
    and coded.codes.size() == values.size
    and (every i, value in values { coded.codes.at(i) == scale.code(grid, value) })
    and (every i: Size {
      coded.missing.has(i) == (i < values.size and values[i].is_nan())
    })
    and (every i: Size {
      coded.negated.has(i) == (i < values.size and scale.drops_sign(values[i]))
    })
    and identical(coded.strays, strays_before(values, grid, limit, values.size))
}

pub proof fn only_one_encoding(
  a: Coded,
  b: Coded,
  values: [F64],
  bounds: Bounds,
  width: Width,
  limit: Limit,
) {
  require is_encoding(a, values, bounds, width, limit)
  require is_encoding(b, values, bounds, width, limit)

  claim identical(a, b)

  positions.same_positions_mean_same_masks(a.missing, b.missing, values.size)
  positions.same_positions_mean_same_masks(a.negated, b.negated, values.size)
}
