// Why leaving out the values outside a fence gives the best bounds.
part of survey

spec fn is_inside(value: F64, fence: Bounds) -> Bool {
  needs_step(value) and fence.low <= value <= fence.high
}

// Whether position `i` is accounted for. `left` has the lanes that aren't done, and the first of
// those has been read as far as `next`.
spec fn is_done(left: u64, next: Int, i: Int) -> Bool {
  not has_bit(left, i % lanes) or (i % lanes == masks.first_set_bit(left) and i < next)
}

spec fn is_known_spike(values: [F64], fence: Bounds, left: u64, next: Int, i: Int) -> Bool {
  opaque

  0 <= i < values.size and is_done(left, next, i) and is_outside(values[i], fence)
}

// Whether `rest` and `spikes` sum up the positions that are done.
spec fn is_tally(
  values: [F64],
  fence: Bounds,
  left: u64,
  next: Int,
  rest: Bounds,
  spikes: Int,
) -> Bool {
  opaque

  is_among(values, rest.low)
    and is_among(values, rest.high)
    and fence.low <= rest.low <= rest.high <= fence.high
    and (every i, value in values {
      if is_done(left, next, i) and is_inside(value, fence) { rest.low <= value <= rest.high }
    })
    and spikes
      == range_list(0, values.size).count(i => is_known_spike(values, fence, left, next, i))
}

proof fn tally_starts(
  values: [F64],
  survey: Survey,
  fence: Bounds,
  spiked: u64,
  anchor: F64,
  lows: Row,
  highs: Row,
  rest: Bounds,
) {
  require survey.has_lanes_of(values), is_among(values, anchor), is_inside(anchor, fence)
  require every k in 0..lanes { has_bit(spiked, k) == survey.is_spiked(k, fence) }
  require every k in 0..lanes {
    lows[k] == if has_bit(spiked, k) { anchor } else { survey.lows[k] }
  }

  require every k in 0..lanes {
    highs[k] == if has_bit(spiked, k) { anchor } else { survey.highs[k] }
  }

  require masks.first_set_bit(spiked) < lanes
  require is_row_edge(lows, :low, rest.low), is_row_edge(highs, :high, rest.high)

  claim is_tally(values, fence, spiked, 0, rest, 0)

  prove every k in 0..lanes { not lows[k].is_nan() and not highs[k].is_nan() }
  prove rest.low <= anchor <= rest.high
  prove is_among(values, rest.low) and fence.low <= rest.low
  prove is_among(values, rest.high) and rest.high <= fence.high
  prove every i, value in values {
    if is_done(spiked, 0, i) and needs_step(value) { rest.low <= value <= rest.high }
  } by {
    prove lows[i % lanes] <= value <= highs[i % lanes]
  }

  prove every i in 0..values.size { not is_known_spike(values, fence, spiked, 0, i) }
}

proof fn tally_takes_value(
  values: [F64],
  fence: Bounds,
  left: u64,
  at: Size,
  before: Bounds,
  spikes: Int,
  after: Bounds,
) {
  require at < values.size, at % lanes == masks.first_set_bit(left)
  require is_tally(values, fence, left, at, before, spikes)

  spec seen = if is_inside(values[at], fence) { values[at] } else { F64.nan() }

  require identical(after, Bounds {
    low: lesser(seen, before.low),
    high: greater(seen, before.high),
  })

  claim is_tally(
    values,
    fence,
    left,
    at + lanes,
    after,
    spikes + Int(is_outside(values[at], fence)),
  )

  prove every i in 0..values.size {
    is_done(left, at + lanes, i) == (is_done(left, at, i) or i == at)
  }

  prove not is_done(left, at, at)
  count_differs_at(
    range_list(0, values.size),
    at,
    i => is_known_spike(values, fence, left, at, i),
    i => is_known_spike(values, fence, left, at + lanes, i),
  )
}

proof fn tally_ends_lane(
  values: [F64],
  fence: Bounds,
  left: u64,
  next: Int,
  rest: Bounds,
  spikes: Int,
) {
  require next >= values.size, is_tally(values, fence, left, next, rest, spikes)

  spec fewer = masks.clear_first_set_bit(left)

  claim is_tally(values, fence, fewer, 0, rest, spikes)

  count_same(
    range_list(0, values.size),
    i => is_known_spike(values, fence, left, next, i),
    i => is_known_spike(values, fence, fewer, 0, i),
  )
}

proof fn tally_gives_best(values: [F64], reach: F64, fence: Bounds, rest: Bounds, spikes: Int) {
  require is_tally(values, fence, 0, 0, rest, spikes)
  require rest.high - rest.low <= reach, is_clear_of(rest, fence, reach)
  require spikes < values.count(value => is_inside(value, fence))

  claim is_best(values, reach, rest) and choice.left_out(values, rest) == spikes

  prove every i in 0..values.size { is_done(0, 0, i) }
  prove every value in values { is_outside(value, rest) == is_outside(value, fence) }

  prove choice.left_out(values, rest) == spikes
  prove every other: Bounds {
    if choice.is_in_reach(other, reach) { choice.is_no_worse(values, rest, other) }
  } by {
    if other.high < rest.low or other.low > rest.high {
      // These leave out all of the rest.
      prove every value in values {
        if is_inside(value, fence) { is_outside(value, other) }
      }

      prove values.count(value => is_inside(value, fence))
        <= values.count(value => is_outside(value, other))
      left_out_are_outside(values, other)
    } else {
      spikes_are_out_of_reach(values, reach, fence, rest, other)
    }
  }
}

// Bounds that overlap the rest leave out every spike.
proof fn spikes_are_out_of_reach(
  values: [F64],
  reach: F64,
  fence: Bounds,
  rest: Bounds,
  other: Bounds,
) {
  require is_inside(rest.low, fence),
    is_inside(rest.high, fence),
    rest.low <= rest.high,
    is_clear_of(rest, fence, reach)
  require every value in values { is_outside(value, rest) == is_outside(value, fence) }
  require other.high - other.low <= reach, rest.low <= other.high, other.low <= rest.high

  claim choice.beyond(values, :low, rest.low) <= choice.beyond(values, :low, other.low)
  claim choice.beyond(values, :high, rest.high) <= choice.beyond(values, :high, other.high)

  prove every value in values {
    if needs_step(value) {
      (if value < rest.low { value < other.low }) and if value > rest.high { value > other.high }
    }
  } by {
    spike_is_out_of_reach(value, reach, fence, rest, other)
  }
}

proof fn spike_is_out_of_reach(value: F64, reach: F64, fence: Bounds, rest: Bounds, other: Bounds) {
  require is_inside(rest.low, fence), is_inside(rest.high, fence), is_clear_of(rest, fence, reach)
  require other.high - other.low <= reach, rest.low <= other.high, other.low <= rest.high
  require value.is_finite()

  claim if value < fence.low { value < other.low }
  claim if value > fence.high { value > other.high }

  if other.low <= value < fence.low {
    choice.inner_is_within_reach(other, value, rest.low, reach)
    prove rest.low - value >= rest.low - fence.low and rest.low - value > 0.0
  }

  if fence.high < value <= other.high {
    choice.inner_is_within_reach(other, rest.high, value, reach)
    prove value - rest.high >= fence.high - rest.high and value - rest.high > 0.0
  }
}

proof fn left_out_are_outside(values: [F64], bounds: Bounds) {
  require bounds.low <= bounds.high

  claim choice.left_out(values, bounds) == values.count(value => is_outside(value, bounds))
}

proof fn each_clean_lane_has_a_value(values: [F64], survey: Survey, fence: Bounds, clean: u64) {
  require survey.has_lanes_of(values), fence.low <= fence.high
  require every k in 0..64 {
    if has_bit(clean, k) {
      k < lanes and survey.lows[k] <= survey.highs[k] and not survey.is_spiked(k, fence)
    }
  }

  claim clean.count_ones() <= values.count(value => is_inside(value, fence))

  prove every k in 0..64 {
    if has_bit(clean, k) {
      any i, value in values { i % lanes == k and is_inside(value, fence) }
    }
  }

  prove every n in 0..65 {
    range_list(0, n).count(k => has_bit(clean, k)) <= inside_first_lanes(values, fence, n)
  } by {
    one_more_lane(values, fence, n - 1)
  }

  bits.ones_are_set_bits(clean)
}

spec fn inside_first_lanes(values: [F64], fence: Bounds, count: Int) -> Int {
  claim 0 <= result <= values.count(value => is_inside(value, fence))

  last = values.last() else return 0
  inside_first_lanes(values[..values.size - 1], fence, count)
    + Int((values.size - 1) % lanes < count and is_inside(last, fence))
}

proof fn one_more_lane(values: [F64], fence: Bounds, lane: Int) {
  spec has_one = any i, value in values { i % lanes == lane and is_inside(value, fence) }

  claim inside_first_lanes(values, fence, lane + 1)
    >= inside_first_lanes(values, fence, lane) + Int(has_one)

  if values.size > 0 { one_more_lane(values[..values.size - 1], fence, lane) }
}

proof fn anchor_is_a_value(values: [F64], survey: Survey, used_lows: Row, anchor: F64) {
  require survey.has_lanes_of(values), values.any(needs_step), is_row_edge(used_lows, :high, anchor)
  require every k in 0..lanes {
    used_lows[k] == if survey.lows[k] <= survey.highs[k] { survey.lows[k] } else { -F64.infinity() }
  }

  claim is_among(values, anchor)

  prove every k in 0..lanes { not used_lows[k].is_nan() }

  if values.find_where(needs_step) is some(i) {
    prove survey.lows[i % lanes] <= values[i] <= survey.highs[i % lanes]
    prove anchor >= used_lows[i % lanes] > -F64.infinity()
  }
}
