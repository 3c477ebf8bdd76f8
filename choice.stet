// Says, for proofs, which bounds a block should get. It only counts values, and knows nothing of
// sorting or of lanes. Both packers are proved to meet this, and it allows only one answer.
part proofs/choice

import ./block { Share }
import ./grid { Bounds, End, needs_step }

// How many of the values that need a step lie beyond an edge.
pub spec fn beyond(values: [F64], end: End, edge: F64) -> Int {
  values.count(value => needs_step(value) and end.is_beyond(value, edge))
}

pub spec fn at_or_beyond(values: [F64], end: End, edge: F64) -> Int {
  values.count(value => needs_step(value) and (end.is_beyond(value, edge) or value == edge))
}

pub spec fn left_out(values: [F64], bounds: Bounds) -> Int {
  beyond(values, :low, bounds.low) + beyond(values, :high, bounds.high)
}

// Whether this is one of the values that need a step.
pub spec fn is_among(values: [F64], edge: F64) -> Bool {
  needs_step(edge) and values.any(value => value == edge)
}

pub spec fn is_in_reach(bounds: Bounds, reach: F64) -> Bool {
  bounds.low <= bounds.high and bounds.high - bounds.low <= reach
}

// Whether bounds are within reach, and leave out no more than a tenth of the values.
pub spec fn will_do(values: [F64], reach: F64, bounds: Bounds) -> Bool {
  is_in_reach(bounds, reach) and 10 * left_out(values, bounds) <= values.size
}

// Whether `a` leaves out fewer values than `b`, or as many and no more of the low ones.
pub spec fn is_no_worse(values: [F64], a: Bounds, b: Bounds) -> Bool {
  left_out(values, a) < left_out(values, b)
    or (left_out(values, a) == left_out(values, b)
      and beyond(values, :low, a.low) <= beyond(values, :low, b.low))
}

pub spec fn is_best(values: [F64], reach: F64, bounds: Bounds) -> Bool {
  is_among(values, bounds.low)
    and is_among(values, bounds.high)
    and is_in_reach(bounds, reach)
    and every other: Bounds {
      if is_in_reach(other, reach) { is_no_worse(values, bounds, other) }
    }
}

pub spec fn none_will_do(values: [F64], reach: F64) -> Bool {
  every bounds: Bounds { not will_do(values, reach, bounds) }
}

// Whether these are the least and the greatest of the values that need a step.
pub spec fn is_extent(values: [F64], bounds: Bounds) -> Bool {
  is_among(values, bounds.low) and is_among(values, bounds.high) and every value in values {
    if needs_step(value) { bounds.low <= value <= bounds.high }
  }
}

// The check takes the best bounds only if they'll do. After that, they may leave out any number.
pub spec fn is_choice(values: [F64], reach: F64, share: Share, bounds: Bounds) -> Bool {
  opaque

  if not values.any(needs_step) { return identical(bounds, Bounds { low: 0.0, high: 0.0 }) }
  if share is :half { return is_best(values, reach, bounds) }
  (is_best(values, reach, bounds) and will_do(values, reach, bounds))
    or (none_will_do(values, reach) and is_extent(values, bounds))
}

// Whether sorting the values that need a step would put this one `rank` places from an end.
pub spec fn has_rank(values: [F64], end: End, value: F64, rank: Int) -> Bool {
  beyond(values, end, value) <= rank < at_or_beyond(values, end, value)
}

// Whether `part` is one end of what sorting the values that need a step would give.
pub spec fn is_sorted_end(values: [F64], end: End, part: [F64]) -> Bool {
  part.size <= values.count(needs_step) and every i, value in part {
    has_rank(values, end, value, if end is :low { i } else { part.size - 1 - i })
  }
}

// Whether leaving out `below` values at the low end and `above` at the high one is enough.
pub spec fn is_enough(lowest: [F64], highest: [F64], reach: F64, below: Int, above: Int) -> Bool {
  0 <= below < lowest.size
    and 0 <= above < highest.size
    and highest[highest.size - 1 - above] - lowest[below] <= reach
}

// Whether no way to leave out fewer than `total` values is enough, and nor is any way to leave out
// that many with fewer than `low` of them at the low end.
pub spec fn none_before(lowest: [F64], highest: [F64], reach: F64, total: Int, low: Int) -> Bool {
  every below in 0..lowest.size {
    every above in 0..highest.size {
      if is_enough(lowest, highest, reach, below, above) {
        below + above > total or (below + above == total and below >= low)
      }
    }
  }
}
