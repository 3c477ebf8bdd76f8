// Ties positions in a sorted block to counts of the values beyond them.
part of choice

pub proof fn only_one_choice(values: [F64], reach: F64, share: Share, a: Bounds, b: Bounds) {
  require is_choice(values, reach, share, a), is_choice(values, reach, share, b)

  claim identical(a, b)

  if is_best(values, reach, a) and is_best(values, reach, b) {
    count_decides_edge(values, :low, a.low, b.low)
  }
}

proof fn count_decides_edge(values: [F64], end: End, a: F64, b: F64) {
  require is_among(values, a), is_among(values, b), beyond(values, end, a) == beyond(values, end, b)

  claim identical(a, b)
}

pub proof fn counts_at_edge(values: [F64], end: End, edge: F64) {
  claim 0
    <= beyond(values, end, edge)
    <= at_or_beyond(values, end, edge)
    <= values.count(needs_step)
  claim (beyond(values, end, edge) < at_or_beyond(values, end, edge)) == is_among(values, edge)
}

pub proof fn counts_at_two_edges(values: [F64], end: End, outer: F64, inner: F64) {
  claim if end.is_beyond(outer, inner) {
    at_or_beyond(values, end, outer) <= beyond(values, end, inner)
  }

  claim if end.is_beyond(outer, inner) or outer == inner {
    beyond(values, end, outer) <= beyond(values, end, inner)
  }
}

proof fn ends_add_up(values: [F64], edge: F64) {
  require not edge.is_nan()

  claim at_or_beyond(values, :low, edge) + beyond(values, :high, edge) == values.count(needs_step)
}

// Rounding can't put the ends of a range farther apart than those of one around it.
pub proof fn inner_is_within_reach(outer: Bounds, low: F64, high: F64, reach: F64) {
  require low.is_finite(), high.is_finite()
  require outer.low <= low, high <= outer.high, outer.high - outer.low <= reach

  claim high - low <= reach

  prove outer.high - low <= outer.high - outer.low
}

// If any bounds are within reach, then it's enough to leave out as many values from the sorted
// block's ends.
proof fn bounds_give_a_trim(
  values: [F64],
  lowest: [F64],
  highest: [F64],
  reach: F64,
  bounds: Bounds,
) {
  require is_sorted_end(values, :low, lowest), is_sorted_end(values, :high, highest)

  spec below = beyond(values, :low, bounds.low)
  spec above = beyond(values, :high, bounds.high)

  claim if is_in_reach(bounds, reach) and below < lowest.size and above < highest.size {
    is_enough(lowest, highest, reach, below, above)
  }

  if is_in_reach(bounds, reach) and below < lowest.size and above < highest.size {
    low = lowest[below]
    high = highest[highest.size - 1 - above]
    counts_at_edge(values, :low, low)
    counts_at_edge(values, :high, high)
    counts_at_two_edges(values, :low, low, bounds.low)
    inner_is_within_reach(bounds, low, high, reach)
  }
}

// If leaving out `above` high values isn't enough, then nor is leaving out fewer.
pub proof fn fewer_is_not_enough(
  values: [F64],
  lowest: [F64],
  highest: [F64],
  reach: F64,
  below: Size,
  above: Size,
) {
  require is_sorted_end(values, :low, lowest), is_sorted_end(values, :high, highest)
  require below < lowest.size,
    above < highest.size,
    not is_enough(lowest, highest, reach, below, above)

  claim every other: Size {
    if is_enough(lowest, highest, reach, below, other) { other > above }
  }

  low = lowest[below]
  high = highest[highest.size - 1 - above]
  prove every other: Size {
    if is_enough(lowest, highest, reach, below, other) { other > above }
  } by {
    higher = highest[highest.size - 1 - other]
    if other <= above {
      inner_is_within_reach(Bounds { low, high: higher }, low, high, reach)
    }
  }
}

// Whether every trim that's enough, with fewer than `low` left out at the low end, leaves out at
// least `total`.
pub spec fn takes_at_least(
  lowest: [F64],
  highest: [F64],
  reach: F64,
  low: Int,
  total: Int,
) -> Bool {
  every below: Size {
    every above: Size {
      if below < low and is_enough(lowest, highest, reach, below, above) { below + above >= total }
    }
  }
}

pub proof fn first_trim_is_best(
  values: [F64],
  lowest: [F64],
  highest: [F64],
  reach: F64,
  below: Size,
  above: Size,
) {
  require is_sorted_end(values, :low, lowest), is_sorted_end(values, :high, highest)
  require below + above < min(lowest.size, highest.size)
  require is_enough(lowest, highest, reach, below, above)
  require none_before(lowest, highest, reach, below + above, below)

  spec bounds = Bounds { low: lowest[below], high: highest[highest.size - 1 - above] }

  claim is_best(values, reach, bounds) and left_out(values, bounds) == below + above

  ranks_give_bounds(values, bounds, below, above)
  no_bounds_beat_first_trim(values, lowest, highest, reach, below + above, below, bounds)
  bounds_give_a_trim(values, lowest, highest, reach, bounds)
}

proof fn ranks_give_bounds(values: [F64], bounds: Bounds, below: Int, above: Int) {
  require has_rank(values, :low, bounds.low, below), has_rank(values, :high, bounds.high, above)
  require below + above < values.count(needs_step)

  claim is_among(values, bounds.low) and is_among(values, bounds.high) and bounds.low <= bounds.high
  claim left_out(values, bounds) <= below + above and beyond(values, :low, bounds.low) <= below

  counts_at_edge(values, :low, bounds.low)
  counts_at_edge(values, :high, bounds.high)
}

proof fn no_bounds_beat_first_trim(
  values: [F64],
  lowest: [F64],
  highest: [F64],
  reach: F64,
  total: Int,
  low: Int,
  bounds: Bounds,
) {
  require is_sorted_end(values, :low, lowest), is_sorted_end(values, :high, highest)
  require total < min(lowest.size, highest.size), none_before(lowest, highest, reach, total, low)
  require left_out(values, bounds) <= total, beyond(values, :low, bounds.low) <= low

  claim every other: Bounds {
    if is_in_reach(other, reach) { is_no_worse(values, bounds, other) }
  } by {
    below = beyond(values, :low, other.low)
    above = beyond(values, :high, other.high)
    if below + above <= total { bounds_give_a_trim(values, lowest, highest, reach, other) }
  }
}

pub proof fn no_trim_means_none_will_do(
  values: [F64],
  lowest: [F64],
  highest: [F64],
  reach: F64,
  tried: Size,
) {
  require is_sorted_end(values, :low, lowest), is_sorted_end(values, :high, highest)
  require 0 < tried <= min(lowest.size, highest.size), none_before(lowest, highest, reach, tried, 0)
  require reach >= 0.0

  // One value alone is always within reach.
  claim tried < values.count(needs_step)
  claim if 10 * tried > values.size { none_will_do(values, reach) }

  if tried == values.count(needs_step) {
    prove has_rank(values, :low, lowest[0], 0) and has_rank(values, :high, highest[0], tried - 1)
    counts_at_edge(values, :high, highest[0])
    ends_add_up(values, lowest[0])
    counts_at_two_edges(values, :high, highest[0], lowest[0])
    prove is_enough(lowest, highest, reach, 0, tried - 1)
  }

  if 10 * tried > values.size {
    prove every bounds: Bounds { not will_do(values, reach, bounds) } by {
      bounds_give_a_trim(values, lowest, highest, reach, bounds)
    }
  }
}

// Whether `part` has some of the values, in any order, and all that lie beyond any of its own.
pub spec fn is_an_end(values: [F64], end: End, part: [F64]) -> Bool {
  part.size <= values.count(needs_step) and every value in part {
    needs_step(value)
      and beyond(part, end, value) == beyond(values, end, value)
      and at_or_beyond(part, end, value) <= at_or_beyond(values, end, value)
  }
}

pub proof fn sorting_gives_ranks(values: [F64], end: End, part: [F64], sorted: [F64]) {
  require is_an_end(values, end, part), is_permutation(sorted, part)
  require every i in 1..sorted.size { sorted[i - 1] <= sorted[i] or sorted[i].is_nan() }

  claim is_sorted_end(values, end, sorted)

  permutation_has_same_items(sorted, part)
  prove every i, value in sorted {
    has_rank(values, end, value, if end is :low { i } else { sorted.size - 1 - i })
  } by {
    position_is_rank(sorted, i)
  }
}

proof fn position_is_rank(sorted: [F64], at: Int) {
  require 0 <= at < sorted.size, every value in sorted { needs_step(value) }
  require every i in 1..sorted.size { sorted[i - 1] <= sorted[i] }

  claim has_rank(sorted, :low, sorted[at], at)
  claim has_rank(sorted, :high, sorted[at], sorted.size - 1 - at)

  prove every j in 0..sorted.size {
    every i in 0..j + 1 { sorted[i] <= sorted[j] }
  }

  prove every n in 0..sorted.size + 1 { beyond(sorted[..n], :low, sorted[at]) <= min(n, at) }
  prove every n in 0..sorted.size + 1 {
    at_or_beyond(sorted[..n], :low, sorted[at]) >= min(n, at + 1)
  }

  prove every n in 0..sorted.size + 1 {
    beyond(sorted[..n], :high, sorted[at]) <= max(n - 1 - at, 0)
  }

  prove every n in 0..sorted.size + 1 {
    at_or_beyond(sorted[..n], :high, sorted[at]) >= max(n - at, 0)
  }
}

pub proof fn sorting_all_gives_both_ends(values: [F64], sorted: [F64]) {
  require is_permutation(sorted, values.filter(needs_step))
  require every i in 1..sorted.size { sorted[i - 1] <= sorted[i] or sorted[i].is_nan() }

  claim is_sorted_end(values, :low, sorted) and is_sorted_end(values, :high, sorted)

  prove every end: End { is_sorted_end(values, end, sorted) } by {
    whole_is_either_end(values, end)
    sorting_gives_ranks(values, end, values.filter(needs_step), sorted)
  }
}

proof fn whole_is_either_end(values: [F64], end: End) {
  claim is_an_end(values, end, values.filter(needs_step))

  prove every edge: F64 {
    beyond(values.filter(needs_step), end, edge) == beyond(values, end, edge)
  }
}

pub proof fn one_value_is_enough(values: [F64], sorted: [F64], reach: F64) {
  require is_sorted_end(values, :low, sorted), sorted.size > 0, reach >= 0.0

  claim is_enough(sorted, sorted, reach, 0, sorted.size - 1)
}

pub proof fn outermost_are_extent(values: [F64], low: F64, high: F64) {
  require has_rank(values, :low, low, 0), has_rank(values, :high, high, 0)

  claim is_extent(values, Bounds { low, high })

  counts_at_edge(values, :low, low)
  counts_at_edge(values, :high, high)
}

pub proof fn extent_leaves_none_out(values: [F64], reach: F64, all: Bounds) {
  require is_extent(values, all)

  claim if all.high - all.low <= reach {
    is_best(values, reach, all) and left_out(values, all) == 0
  } else if values.size < 10 {
    none_will_do(values, reach)
  }

  prove beyond(values, :low, all.low) == 0 and beyond(values, :high, all.high) == 0
  prove every other: Bounds {
    if will_do(values, reach, other) and values.size < 10 { all.high - all.low <= reach }
  } by {
    prove beyond(values, :low, other.low) == 0 and beyond(values, :high, other.high) == 0
    inner_is_within_reach(other, all.low, all.high, reach)
  }
}
