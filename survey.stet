// Chooses the same bounds as plain.choose_bounds, and usually without sorting the block.
part proofs/ends, proofs/pairs, proofs/spikes, proofs/survey

import masks
import sorted/numbers
import ./block { Share, block_size, max_strays }
import ./choice {
  at_or_beyond, beyond, is_among, is_best, is_choice, is_enough, is_extent, is_sorted_end,
  none_before, none_will_do, takes_at_least,
}
import ./grid { Bounds, End, needs_step }
import ./proofs/bits

const lanes = 32
const sample_size = 64

// With spikes in more lanes than this, it's quicker to sort the block's ends.
const max_spiked_lanes = 12

type Row = [F64; lanes]

// The least and greatest value in each lane, where a block is dealt out to the lanes in turn, and
// in all of them. Only values that need a step count, and a lane with none has infinities.
pub type Survey { lows: Row, highs: Row, all: Bounds }

pub spec fn Survey.is_of(self, values: [F64]) -> Bool {
  @has_lanes_of(values)
    and if values.any(needs_step) { is_extent(values, @all) } else { @all.low > @all.high }
}

pub simd fn Survey.of(values: [F64]) -> Survey {
  claim result.is_of(values)
  claim never panics

  // Infinities are rare, so the first pass doesn't look for them.
  quick = survey_where(values, value => value != 0.0)
  if quick.all.low > -F64.infinity() and quick.all.high < F64.infinity() { return quick }
  survey_where(values, needs_step)
}

inline fn survey_where(values: [F64], counts: fn(F64) -> Bool) -> Survey {
  proved require every value: F64 {
    if value.is_finite() { counts(value) == needs_step(value) }
  }

  spec is_quick = counts(F64.infinity()) or counts(-F64.infinity())

  claim if not is_quick or (result.all.low > -F64.infinity() and result.all.high < F64.infinity()) {
    result.is_of(values)
  }

  var lows = [F64.infinity(); lanes], highs = [-F64.infinity(); lanes]
  whole = values.size / lanes * lanes
  for row in 0..values.size / lanes {
    invariant every j in 0..lanes {
      is_lane_so_far(values, row * lanes, j, lows[j], highs[j], is_quick)
    }

    start = row * lanes
    for k in 0..lanes {
      invariant every j in 0..k {
        is_lane_so_far(values, start + lanes, j, lows[j], highs[j], is_quick)
      }

      invariant every j in k..lanes {
        is_lane_so_far(values, start, j, lows[j], highs[j], is_quick)
      }

      value = values[start + k]
      seen = if counts(value) { value } else { F64.nan() }
      proof lane_takes_next_value(values, start, k, lows[k], highs[k], seen, is_quick)
      include(seen, edit lows[k], edit highs[k])
    }
  }

  var survey = Survey { lows, highs, all: Bounds { low: 0.0, high: 0.0 } }
  for k, value in values[whole..] {
    invariant every j in 0..k {
      is_lane_so_far(values, whole + lanes, j, survey.lows[j], survey.highs[j], is_quick)
    }

    invariant every j in k..lanes {
      is_lane_so_far(values, whole, j, survey.lows[j], survey.highs[j], is_quick)
    }

    proof lane_takes_next_value(
      values,
      whole,
      k,
      survey.lows[k],
      survey.highs[k],
      or_nan(value),
      is_quick,
    )
    include(or_nan(value), edit survey.lows[k], edit survey.highs[k])
  }

  survey.all = Bounds { low: least(survey.lows), high: greatest(survey.highs) }

  proof lanes_give_survey(values, survey, is_quick)
  survey
}

inline fn include(value: F64, edit low: F64, edit high: F64) {
  low = lesser(value, low)
  high = greater(value, high)
}

// These return `b` if `a` is a NaN.
inline fn lesser(a: F64, b: F64) -> F64 {
  if a < b { a } else { b }
}

inline fn greater(a: F64, b: F64) -> F64 {
  if a > b { a } else { b }
}

inline fn least(row: Row) -> F64 {
  claim is_row_edge(row, :low, result)

  fold(row, lesser)
}

inline fn greatest(row: Row) -> F64 {
  claim is_row_edge(row, :high, result)

  fold(row, greater)
}

// Joins the lanes in pairs, so that few of the steps wait for each other.
inline fn fold(row: Row, join: fn(F64, F64) -> F64) -> F64 {
  var r = [0.0; 8]
  for k in 0..8 {
    r[k] = join(join(row[k], row[8 + k]), join(row[16 + k], row[24 + k]))
  }

  join(join(join(r[0], r[1]), join(r[2], r[3])), join(join(r[4], r[5]), join(r[6], r[7])))
}

// Hides a value that needs no step, since every comparison with a NaN is false.
inline fn or_nan(value: F64) -> F64 {
  if needs_step(value) { value } else { F64.nan() }
}

pub fn Survey.choose_bounds(self, values: [F64], reach: F64, share: Share) -> Bounds {
  proved require @is_of(values), values.size <= block_size, reach >= 0.0

  claim is_choice(values, reach, share, result)
  claim never panics

  if @all.low > @all.high { return Bounds { low: 0.0, high: 0.0 } }
  proof choice.extent_leaves_none_out(values, reach, @all)
  if @all.high - @all.low <= reach { return @all }

  // Only the check limits how many values the bounds leave out.
  allowed = if share is :tenth { max_strays(values.size, share) } else { values.size }
  if allowed == 0 { return @all }
  if @without_spikes(values, reach, allowed) is some(bounds) { return bounds }
  if share is :tenth and is_too_scattered(values, reach, allowed) { return @all }
  @trimmed(values, reach, allowed) else @all
}

// Returns the bounds of the rest, if a few values are so far from all the rest that no bounds
// within reach could hold one of each. Only the lanes that have such a spike are read again.
simd fn Survey.without_spikes(self, values: [F64], reach: F64, allowed: Size) -> Bounds? {
  proved require @is_of(values), values.any(needs_step), reach >= 0.0

  claim if result is some(bounds) {
    is_best(values, reach, bounds) and choice.left_out(values, bounds) <= allowed
  }

  claim never panics

  // If the rest are within reach of each other, then two reaches from the anchor would be far
  // enough, and the third is for rounding.
  anchor = @anchor()
  fence = Bounds { low: anchor - 3.0 * reach, high: anchor + 3.0 * reach }
  prove is_inside(anchor, fence)
  spiked = masks.bitmask_x32(k => @is_spiked(k, fence))
  if spiked == 0 or spiked.count_ones() > max_spiked_lanes { return none }
  clean = masks.bitmask_x32(k => @lows[k] <= @highs[k]) & ~spiked
  proof each_clean_lane_has_a_value(values, self, fence, clean)

  var lows = [0.0; lanes], highs = [0.0; lanes]
  for k in 0..lanes {
    invariant every j in 0..k {
      identical(lows[j], if @is_spiked(j, fence) { anchor } else { @lows[j] })
    }

    invariant every j in 0..k {
      identical(highs[j], if @is_spiked(j, fence) { anchor } else { @highs[j] })
    }

    lows[k] = if @is_spiked(k, fence) { anchor } else { @lows[k] }
    highs[k] = if @is_spiked(k, fence) { anchor } else { @highs[k] }
  }

  var rest = Bounds { low: least(lows), high: greatest(highs) }, spikes = 0, left = u64(spiked)
  proof tally_starts(values, self, fence, spiked, anchor, lows, highs, rest)
  while left != 0 and rest.high - rest.low <= reach {
    invariant left <= spiked and is_tally(values, fence, left, 0, rest, spikes)
    decreases left

    read_lane(values, fence, left, edit rest, edit spikes)
    left = masks.clear_first_set_bit(left)
  }

  if not (rest.high - rest.low <= reach and is_clear_of(rest, fence, reach)) { return none }

  // The spikes have to be outnumbered, or bounds around them might do as well.
  if spikes > allowed or spikes >= clean.count_ones() { return none }
  proof tally_gives_best(values, reach, fence, rest, spikes)
  rest
}

// Returns one of the values, which is seldom a spike.
inline fn Survey.anchor(self) -> F64 {
  claim every values: List<F64> {
    if @is_of(values) and values.any(needs_step) { is_among(values, result) }
  }

  var used_lows = [0.0; lanes]
  for k in 0..lanes {
    used_lows[k] = if @lows[k] <= @highs[k] { @lows[k] } else { -F64.infinity() }
  }

  anchor = greatest(used_lows)
  prove every values: List<F64> {
    if @is_of(values) and values.any(needs_step) { is_among(values, anchor) }
  } by {
    anchor_is_a_value(values, self, used_lows, anchor)
  }

  anchor
}

inline fn Survey.is_spiked(self, lane: masks.Lane32, fence: Bounds) -> Bool {
  (@lows[lane] < fence.low) | (@highs[lane] > fence.high)
}

// Reads the first of the lanes that are left. Its spikes are counted, and `rest` takes in its other
// values.
inline fn read_lane(values: [F64], fence: Bounds, left: u64, edit rest: Bounds, edit spikes: Int) {
  proved require masks.first_set_bit(left) < lanes, is_tally(values, fence, left, 0, rest, spikes)

  claim is_tally(values, fence, masks.clear_first_set_bit(left), 0, rest, spikes)
  claim never panics

  var at: Size = masks.first_set_bit(left)
  while at < values.size {
    invariant is_tally(values, fence, left, at, rest, spikes)

    spec before = rest
    is_spike = is_outside(values[at], fence)
    include(if is_spike { F64.nan() } else { or_nan(values[at]) }, edit rest.low, edit rest.high)
    proof tally_takes_value(values, fence, left, at, before, spikes, rest)
    spikes += Int(is_spike)
    at += lanes
  }

  proof tally_ends_lane(values, fence, left, at, rest, spikes)
}

inline fn is_outside(value: F64, bounds: Bounds) -> Bool {
  needs_step(value) & ((value < bounds.low) | (value > bounds.high))
}

// Whether all that's outside the fence is out of reach of the rest.
inline fn is_clear_of(rest: Bounds, fence: Bounds, reach: F64) -> Bool {
  reach == 0.0 or (rest.low - fence.low > reach and fence.high - rest.high > reach)
}

// Pairs values in the first half with ones in the second. Any bounds within reach have to leave out
// a value from each pair that's farther apart than that. If it returns false, there may still be no
// such bounds.
simd fn is_too_scattered(values: [F64], reach: F64, allowed: Size) -> Bool {
  proved require allowed == max_strays(values.size, :tenth)

  claim if result { none_will_do(values, reach) }
  claim never panics

  half = values.size / 2
  var distant = 0
  for row in 0..half / 16 {
    invariant distant == range_list(0, 16 * row).count(i => is_distant_pair(values, reach, i))

    mask =
      masks.bitmask_x16(k => are_distant(values[16 * row + k], values[half + 16 * row + k], reach))
    proof bits.ones_count_items(
      mask,
      range_list(16 * row, 16 * row + 16),
      i => is_distant_pair(values, reach, i),
    )
    distant += mask.count_ones()
    if distant > allowed {
      proof distant_pairs_rule_out_bounds(values, reach, 16 * row + 16)
      return true
    }

    // At this rate, there won't be enough.
    if distant < 2 * (row - 4) { return false }
  }

  false
}

inline fn are_distant(a: F64, b: F64, reach: F64) -> Bool {
  needs_step(a) & needs_step(b) & (greater(a, b) - lesser(a, b) > reach)
}

// Finds the bounds within reach that leave out the fewest values, by sorting just the block's ends.
// It returns none if that's more than are allowed.
simd fn Survey.trimmed(self, values: [F64], reach: F64, allowed: Size) -> Bounds? {
  proved require is_extent(values, @all), reach >= 0.0
  proved require allowed <= values.size <= block_size, allowed >= max_strays(values.size, :tenth)

  claim if result is some(bounds) {
    is_best(values, reach, bounds) and choice.left_out(values, bounds) <= allowed
  } else {
    allowed < values.size and none_will_do(values, reach)
  }

  claim never panics

  prove values.count(needs_step) > 0
  sample = sorted_sample(values)
  if values.size <= sample_size {
    return trim(sample, sample, reach, allowed, proof_only(values))
  }

  // The best bounds leave out no more than a guess does, so no more values than that matter.
  middle = sample.get(sample.size / 2) else @all.low
  low = greater(lesser(middle - reach / 2.0, @all.high - reach), @all.low)
  left_out = count_where(values, value => is_off_guess(value, low, reach))
  wanted = min(left_out, allowed) + 1

  lowest = sorted_end(values, sample, wanted, :low)
  highest = sorted_end(values, sample, wanted, :high)
  best = trim(lowest, highest, reach, wanted - 1, proof_only(values))
  proof if best is none {
    guess_gives_a_trim(values, lowest, highest, reach, low, wanted)
  }

  best
}

inline fn is_off_guess(value: F64, low: F64, reach: F64) -> Bool {
  (value < low) | (value - low > reach)
}

// A block that's no larger than a sample is taken whole.
pub inline fn sorted_sample(values: [F64]) -> List<F64> {
  claim if values.size <= sample_size {
    result.size == values.count(needs_step)
      and is_sorted_end(values, :low, result)
      and is_sorted_end(values, :high, result)
  }

  claim never panics

  // An odd stride doesn't fall into step with data whose period is a power of two.
  stride = values.size.ceil_div(sample_size) | 1
  var sample = List.filled(sample_size, 0.0), size = 0
  for i in stride / 2..values.size by stride {
    invariant 0 <= size and size * stride <= i and sample.size == sample_size
    invariant if stride == 1 { identical(sample[..size], values[..i].filter(needs_step)) }

    sample[size] = values[i]
    size += Int(needs_step(values[i]))
  }

  sample.truncate(size)
  prove if values.size <= sample_size { identical(sample, values.filter(needs_step)) }
  numbers.sort_floats(edit sample)
  proof if values.size <= sample_size { choice.sorting_all_gives_both_ends(values, sample) }
  sample
}

// Returns one end of what sorting the block would give. That has at least `wanted` values, or else
// it's all of them.
inline fn sorted_end(values: [F64], sample: [F64], wanted: Size, end: End) -> List<F64> {
  proved require wanted > 0

  claim is_sorted_end(values, end, result) and result.size >= min(wanted, values.count(needs_step))
  claim never panics

  // Move in along the sample, until enough of the block is at or beyond one of its values.
  stride = max(values.size / sample_size, 1)
  var edge = 0.0, count: Size = 0, rank = -1
  while count < wanted and rank < sample.size {
    invariant count >= 0
      and if rank < 0 {
        rank == -1 and count == 0
      } else {
        count == at_or_beyond(values, end, edge)
      }

    invariant if rank >= sample.size { count == values.count(needs_step) }
    decreases sample.size - rank

    rank += (wanted - count).ceil_div(stride)
    edge = match end {
      :low => sample.get(rank) else F64.infinity()
      :high => sample.get(sample.size - 1 - rank) else -F64.infinity()
    }

    count = count_where(values, value => end.is_beyond(value, edge) | (value == edge))
  }

  // If there are too few beyond the edge, the rest are equal to it.
  var found = matching(values, count, value => needs_step(value) & end.is_beyond(value, edge))
  spec outer = found
  found.grow_to(min(count, wanted), edge)
  spec unsorted = found
  proof choice.counts_at_edge(values, end, edge)
  proof cut_is_an_end(values, end, edge, outer, unsorted)
  numbers.sort_floats(edit found)
  proof choice.sorting_gives_ranks(values, end, unsorted, found)
  found
}

// Counts the values that need a step and pass a test.
pub inline fn count_where(values: [F64], matches: fn(F64) -> Bool) -> Size {
  claim result == values.count(value => needs_step(value) and matches(value))

  var counts = [u64(0); 16]
  whole = values.size / 16 * 16
  for row in 0..values.size / 16 {
    invariant every j in 0..16 { counts[j] <= row }
    invariant counts.sum()
      == values[..16 * row].count(value => needs_step(value) and matches(value))

    start = 16 * row
    for k in 0..16 {
      invariant every j in 0..16 { counts[j] <= row + Int(j < k) }
      invariant counts.sum()
        == values[..start + k].count(value => needs_step(value) and matches(value))

      counts[k] += u64(needs_step(values[start + k]) & matches(values[start + k]))
    }
  }

  Int(counts.sum()) + values[whole..].count(value => needs_step(value) & matches(value))
}

// Returns the values that pass a test, of which there are at most `room`.
inline fn matching(values: [F64], room: Size, matches: fn(F64) -> Bool) -> List<F64> {
  claim identical(result, values.filter(matches))

  var found = List<F64>()
  found.reserve(room)
  whole = values.size / 64 * 64
  for group in 0..values.size / 64 {
    start = 64 * group
    var mask = mask_of(values[start..][..64], matches)
    spec var from = 0
    while mask != 0 {
      invariant 0 <= from <= 64
      invariant every k in 0..64 {
        has_bit(mask, k) == (k >= from and matches(values[start + k]))
      }

      invariant identical(found, values[..start + from].filter(matches))

      at = masks.first_set_bit(mask)
      proof filter_skips(values, start, from, at, matches)
      spec from = at + 1
      found.push(values[start + at])
      mask = masks.clear_first_set_bit(mask)
    }

    proof filter_skips(values, start, from, 64, matches)
  }

  for i in whole..values.size {
    if matches(values[i]) { found.push(values[i]) }
  }

  found
}

inline fn mask_of(group: [F64], matches: fn(F64) -> Bool) -> u64 {
  require group.size == 64

  claim every k in 0..64 { has_bit(result, k) == matches(group[k]) }

  var mask = u64(0)
  for row in 0..4 {
    invariant every k in 0..64 { has_bit(mask, k) == (k < 16 * row and matches(group[k])) }

    mask |= u64(masks.bitmask_x16(k => matches(group[16 * row + k]))) << (16 * row)
  }

  mask
}

// Finds the bounds within reach that leave out the fewest values, given the start and the end of
// the sorted block. It returns none if that's more than are allowed, or if the ends are too short
// to tell.
fn trim(
  lowest: [F64],
  highest: [F64],
  reach: F64,
  allowed: Size,
  values: ProofOnly<List<F64>>,
) -> Bounds? {
  proved require is_sorted_end(values, :low, lowest), is_sorted_end(values, :high, highest)
  proved require reach >= 0.0,
    allowed <= values.size <= block_size,
    lowest.size > 0,
    highest.size > 0
  spec tried = min(allowed + 1, min(lowest.size, highest.size))

  claim if result is some(bounds) {
    is_best(values, reach, bounds) and choice.left_out(values, bounds) <= allowed
  }

  claim if result is none {
    none_before(lowest, highest, reach, tried, 0) and tried < values.count(needs_step)
  }

  claim if result is none and 10 * tried > values.size { none_will_do(values, reach) }
  claim never panics

  var best: Bounds? = none
  var to_beat = min(allowed + 1, min(lowest.size, highest.size))
  var below = 0
  spec var best_below = 0
  while below < to_beat {
    invariant 0 <= best_below <= below <= to_beat <= tried and (best is none) == (to_beat == tried)
    invariant takes_at_least(lowest, highest, reach, below, to_beat)
    invariant if best is some(found) {
      is_enough(lowest, highest, reach, best_below, to_beat - best_below)
        and takes_at_least(lowest, highest, reach, best_below, to_beat + 1)
        and identical(found.low, lowest[best_below])
        and identical(found.high, highest[highest.size - 1 - (to_beat - best_below)])
    }

    // The bounds that leave out one value fewer than the best so far.
    bounds = Bounds { low: lowest[below], high: highest[highest.size - (to_beat - below)] }
    if bounds.high - bounds.low <= reach {
      best = bounds
      spec best_below = below
      to_beat -= 1
    } else {
      proof choice.fewer_is_not_enough(values, lowest, highest, reach, below, to_beat - below - 1)
      below += 1
    }
  }

  proof if best is none {
    choice.no_trim_means_none_will_do(values, lowest, highest, reach, tried)
  } else {
    choice.first_trim_is_best(values, lowest, highest, reach, best_below, to_beat - best_below)
  }

  best
}
