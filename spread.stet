// Rules out a width for values that are spread too widely, without looking for their best bounds.
part proofs/spread

import ./accuracy { ErrorLimit }
import ./block { Coded }
import ./choice { is_in_reach }
import ./encoding { count_misfits }
import ./grid { Bounds, Grid, Width }
import ./packing
import ./survey { count_where }

// Whether all bounds within reach that start at or below `low` give more strays than are allowed.
pub spec fn is_ruled_out_up_to(
  low: F64,
  values: [F64],
  width: Width,
  max_error: ErrorLimit,
  allowed: Int,
) -> Bool {
  every bounds: Bounds {
    if bounds.low.is_finite()
        and bounds.low <= low
        and is_in_reach(bounds, width.reach(max_error)) {
      count_misfits(values, Grid(bounds, width), :absolute(max_error)) > allowed
    }
  }
}

// Goes through the low bounds that a block could have, a range at a time, and counts the values
// that are too far from that range to come back. The sorted sample only says where to cut the
// ranges. If it returns false, all bounds may still give too many strays.
pub simd fn is_too_spread(
  values: [F64],
  sample: [F64],
  width: Width,
  max_error: ErrorLimit,
  allowed: Int,
) -> Bool {
  claim if result {
    is_ruled_out_up_to(F64.infinity(), values, width, max_error, allowed)
  }

  claim never panics

  span = width.longest_span(max_error)
  var from = -F64.infinity(), rank = 0, stride = sample.size.ceil_div(3)
  while stride > 0 {
    // The ranges so far leave no gap, wherever they were cut.
    invariant is_ruled_out_up_to(from, values, width, max_error, allowed)
    decreases sample.size - rank + stride

    edge = sample.get(rank + stride)
    to = edge.map(value => short_of(value, span + max_error)) else F64.infinity()
    top = to + span
    if count_where(values, value => is_far_from(value, from, top, max_error)) > allowed {
      proof far_values_rule_out_range(from, to, values, width, max_error, allowed)
      if edge is none { return true }
      from = to
      rank += stride
    } else {
      stride /= 2
    }
  }

  false
}

// A range that ends here doesn't quite reach the value, so it leaves out all that are equal to it.
inline fn short_of(value: F64, distance: F64) -> F64 {
  value - 1.001 * distance - 1e-15 * value.abs()
}

inline fn is_far_from(value: F64, bottom: F64, top: F64, max_error: ErrorLimit) -> Bool {
  (bottom - value > max_error) | (top - value < -max_error)
}
