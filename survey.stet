// Chooses the same bounds as plain.choose_bounds, and usually without sorting the block.
import masks
import sorted/numbers
import ./block { max_strays }
import ./grid { Bounds, needs_step }

const lanes = 16

// The least and greatest value in each lane, where a block is dealt out to the lanes in turn. A
// lane with no value that needs a step has infinities.
pub type Survey { lows: [F64; lanes], highs: [F64; lanes] }

pub simd fn Survey.of(values: [F64]) -> Survey {
  var lows = [F64.infinity(); lanes], highs = [-F64.infinity(); lanes]
  whole = values.size / lanes * lanes
  for start in 0..whole by lanes {
    for k in 0..lanes { include(values[start + k], edit lows[k], edit highs[k]) }
  }

  var survey = Survey { lows, highs }
  for k in 0..values.size - whole {
    include(values[whole + k], edit survey.lows[k], edit survey.highs[k])
  }

  survey
}

inline fn include(value: F64, edit low: F64, edit high: F64) {
  kept = or_nan(value)
  low = if kept < low { kept } else { low }
  high = if kept > high { kept } else { high }
}

// Hides a value that needs no step, since every comparison with a NaN is false.
inline fn or_nan(value: F64) -> F64 {
  if needs_step(value) { value } else { F64.nan() }
}

// `values` has to be what was surveyed.
pub fn Survey.choose_bounds(self, values: [F64], reach: F64) -> Bounds {
  all = Bounds { low: least(@lows), high: greatest(@highs) }
  if all.low > all.high { return Bounds { low: 0.0, high: 0.0 } }
  if all.high - all.low <= reach { return all }

  allowed = max_strays(values.size)
  if count_distant_pairs(values, reach) > allowed { return all }

  // A few spikes can be found by sorting just the two ends.
  inner = Bounds { low: greatest(@lows), high: least(@highs) }
  if inner.low.is_finite() {
    (lowest, highest) = sorted_ends(values, inner)
    if trim(lowest, highest, reach, allowed) is some(bounds) { return bounds }
    if min(lowest.size, highest.size) > allowed { return all }
  }

  var sorted = values.filter(needs_step)
  numbers.sort_floats(edit sorted)
  trim(sorted, sorted.last_items(allowed + 1), reach, allowed) else all
}

fn least(row: [F64; lanes]) -> F64 {
  var found = row[0]
  for value in row {
    found = if value < found { value } else { found }
  }

  found
}

fn greatest(row: [F64; lanes]) -> F64 {
  var found = row[0]
  for value in row {
    found = if value > found { value } else { found }
  }

  found
}

// Pairs each value in the first half with one in the second. Any bounds within reach have to leave
// out a value from each pair that's farther apart than that.
simd fn count_distant_pairs(values: [F64], reach: F64) -> Int {
  half = values.size / 2
  var count = 0
  for i in 0..half {
    count += Int((or_nan(values[i]) - or_nan(values[half + i])).abs() > reach)
  }

  count
}

// Returns the start and the end of what sorting the block would give, with at least `lanes` values
// in each. Every lane has to have a value at or below `inner.low`, and one at or above
// `inner.high`.
simd fn sorted_ends(values: [F64], inner: Bounds) -> (List<F64>, List<F64>) {
  var lowest = matching(values, value => or_nan(value) < inner.low)
  var highest = matching(values, value => or_nan(value) > inner.high)

  // If there are too few beyond an inner bound, the rest are equal to it.
  lowest.grow_to(lanes, inner.low)
  highest.grow_to(lanes, inner.high)
  numbers.sort_floats(edit lowest)
  numbers.sort_floats(edit highest)
  (lowest, highest)
}

// This is `filter`, for a test that few values pass.
inline fn matching(values: [F64], matches: fn(F64) -> Bool) -> List<F64> {
  var found = List<F64>()
  found.reserve(8 * lanes)
  whole = values.size / 64 * 64
  for start in 0..whole by 64 {
    var mask = masks.bitmask_x64(k => matches(values[start + k]))
    while mask != 0 {
      found.push(values[start + masks.first_set_bit(mask)])
      mask = masks.clear_first_set_bit(mask)
    }
  }

  for value in values[whole..] {
    if matches(value) { found.push(value) }
  }

  found
}

// Finds the bounds within reach that leave out the fewest values, given the start and the end of
// the sorted block. It returns none if that's more than are allowed, or if the ends are too short
// to tell.
fn trim(lowest: [F64], highest: [F64], reach: F64, allowed: Size) -> Bounds? {
  var best: Bounds? = none
  var to_beat = min(allowed + 1, min(lowest.size, highest.size))
  var below = 0
  while below < to_beat {
    // The bounds that leave out one value fewer than the best so far.
    bounds = Bounds { low: lowest[below], high: highest[highest.size - (to_beat - below)] }
    if bounds.high - bounds.low <= reach {
      best = bounds
      to_beat -= 1
    } else {
      below += 1
    }
  }

  best
}
