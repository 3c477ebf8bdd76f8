// Why a block's two ends are all that has to be sorted.
part of survey

// The values beyond an edge are an end of the block, and so they are with any that equal it.
proof fn cut_is_an_end(values: [F64], end: End, edge: F64, outer: [F64], part: [F64]) {
  require identical(outer, values.filter(value => needs_step(value) and end.is_beyond(value, edge)))
  require outer.size <= part.size <= at_or_beyond(values, end, edge),
    identical(part[..outer.size], outer)
  require every i in outer.size..part.size { identical(part[i], edge) }

  claim choice.is_an_end(values, end, part)

  ties = part[outer.size..]
  prove outer.size == beyond(values, end, edge)
  prove identical(part, outer + ties)
  prove every value in part {
    needs_step(value) and (end.is_beyond(value, edge) or value == edge)
  }

  prove every value in part {
    beyond(part, end, value) == beyond(values, end, value)
      and at_or_beyond(part, end, value) <= at_or_beyond(values, end, value)
  } by {
    cut_keeps_counts(values, end, edge, value)
    prove beyond(part, end, value) == beyond(outer, end, value) + beyond(ties, end, value)
    prove at_or_beyond(part, end, value)
      == at_or_beyond(outer, end, value) + at_or_beyond(ties, end, value)
  }
}

proof fn cut_keeps_counts(values: [F64], end: End, edge: F64, at: F64) {
  require end.is_beyond(at, edge) or at == edge

  spec outer = values.filter(value => needs_step(value) and end.is_beyond(value, edge))
  spec ties = if at == edge {
    at_or_beyond(values, end, edge) - beyond(values, end, edge)
  } else {
    0
  }

  claim beyond(outer, end, at) == beyond(values, end, at)
  claim at_or_beyond(outer, end, at) + ties == at_or_beyond(values, end, at)

  if values.size > 0 { cut_keeps_counts(values[..values.size - 1], end, edge, at) }
}

// Leaving out what a guess does is enough, so no search that tried that many can have failed.
proof fn guess_gives_a_trim(
  values: [F64],
  lowest: [F64],
  highest: [F64],
  reach: F64,
  low: F64,
  tried: Size,
) {
  require is_sorted_end(values, :low, lowest), is_sorted_end(values, :high, highest)
  require tried <= min(lowest.size, highest.size), none_before(lowest, highest, reach, tried, 0)
  require reach >= 0.0, low.is_finite()

  claim tried <= values.count(value => needs_step(value) and is_off_guess(value, low, reach))

  below = beyond(values, :low, low)
  above = values.count(value => needs_step(value) and value - low > reach)
  guess_has_two_sides(values, low, reach)
  if below + above < tried {
    first = lowest[below]
    last = highest[highest.size - 1 - above]
    prove choice.has_rank(values, :low, first, below)
      and choice.has_rank(values, :high, last, above)
    choice.counts_at_edge(values, :low, first)
    choice.counts_at_edge(values, :high, last)
    choice.counts_at_two_edges(values, :low, first, low)
    if last - low > reach { all_above_are_off_guess(values, low, reach, last) }
    choice.inner_is_within_reach(Bounds { low, high: last }, first, last, reach)
    prove is_enough(lowest, highest, reach, below, above)
  }
}

proof fn guess_has_two_sides(values: [F64], low: F64, reach: F64) {
  require reach >= 0.0, low.is_finite()

  claim values.count(value => needs_step(value) and is_off_guess(value, low, reach))
    == beyond(values, :low, low) + values.count(value => needs_step(value) and value - low > reach)

  if values.size > 0 { guess_has_two_sides(values[..values.size - 1], low, reach) }
}

proof fn all_above_are_off_guess(values: [F64], low: F64, reach: F64, edge: F64) {
  require low.is_finite(), edge.is_finite(), edge - low > reach

  claim at_or_beyond(values, :high, edge)
    <= values.count(value => needs_step(value) and value - low > reach)

  prove every value in values {
    if needs_step(value) and value >= edge { value - low >= edge - low }
  }
}

proof fn filter_skips(values: [F64], start: Size, from: Size, to: Size, matches: fn(F64) -> Bool) {
  require from <= to,
    start + to <= values.size,
    every k in from..to { not matches(values[start + k]) }

  claim identical(values[..start + to].filter(matches), values[..start + from].filter(matches))

  if from < to { filter_skips(values, start, from, to - 1, matches) }
}
