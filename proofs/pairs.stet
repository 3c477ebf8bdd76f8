// Why enough distant pairs rule out all bounds.
part of survey

spec fn is_distant_pair(values: [F64], reach: F64, i: Int) -> Bool {
  0 <= i < values.size / 2 and are_distant(values[i], values[values.size / 2 + i], reach)
}

proof fn distant_pairs_rule_out_bounds(values: [F64], reach: F64, pairs: Size) {
  require pairs <= values.size / 2
  require 10 * range_list(0, pairs).count(i => is_distant_pair(values, reach, i)) > values.size

  claim none_will_do(values, reach)

  prove every bounds: Bounds { not choice.will_do(values, reach, bounds) } by {
    half = values.size / 2
    each_pair_loses_a_value(values, reach, pairs, bounds)
    prove choice.left_out(values[..pairs], bounds) <= choice.left_out(values[..half], bounds)
  }
}

proof fn each_pair_loses_a_value(values: [F64], reach: F64, pairs: Size, bounds: Bounds) {
  spec half = values.size / 2

  require pairs <= half, bounds.high - bounds.low <= reach

  claim range_list(0, pairs).count(i => is_distant_pair(values, reach, i))
    <= choice.left_out(values[..pairs], bounds)
      + choice.left_out(values[..half + pairs], bounds)
      - choice.left_out(values[..half], bounds)

  if pairs > 0 {
    each_pair_loses_a_value(values, reach, pairs - 1, bounds)
    a = values[pairs - 1]
    b = values[half + pairs - 1]
    one_more_left_out(values, pairs - 1, bounds)
    if are_distant(a, b, reach) and bounds.low <= lesser(a, b) and greater(a, b) <= bounds.high {
      choice.inner_is_within_reach(bounds, lesser(a, b), greater(a, b), reach)
    }

    prove if is_distant_pair(values, reach, pairs - 1) {
      is_outside(a, bounds) or is_outside(b, bounds)
    }
  }
}

proof fn one_more_left_out(values: [F64], at: Int, bounds: Bounds) {
  require 0 <= at < values.size

  claim choice.left_out(values[..at + 1], bounds)
    >= choice.left_out(values[..at], bounds) + Int(is_outside(values[at], bounds))
}
