// Packs a block with vector instructions, and gets the same integers as plain.stet.
import masks
import ./accuracy { Limit, is_faithful }
import ./block { Block, Coded, Codes, Share, Stray, block_size, max_strays }
import ./choice
import ./encoding { count_misfits, has_too_many_misfits, is_encoding, is_misfit, strays_before }
import ./grid { Bounds, Grid, Width, eight_bit_codes_fit }
import ./packing { is_packing, is_packing_in, is_too_narrow }
import ./plain
import ./positions { Positions, group_size, lies_within }
import ./proofs/bits
import ./scale { Scale }
import ./sizes
import ./spread { is_too_spread }
import ./survey { Survey, sorted_sample }

const smallest_float = 5e-324
const groups = block_size / group_size

// This many comparisons become a mask in very few instructions.
const row_size = 16

// A block's values and limit, with what each try at a width needs to know about them. The bounds
// are chosen among the points, and then checked against the values themselves.
type Surveyed { values: [F64], limit: Limit, points: [F64], survey: Survey }
  where values.size <= block_size
  claim identical(@points, Scale.of(@limit).points(@values)) and @survey.is_of(@points)

pub fn pack_block(values: [F64], limit: Limit) -> Block {
  require values.size <= block_size

  claim result.size() == values.size
  claim every i, value in values { is_faithful(result.at(i), value, limit) }
  claim is_packing(result, values, limit)
  claim never panics
  claim same as plain.pack_block

  block = match Scale.of(limit) {
    :linear => pack_points(values, values, limit)
    :logarithmic => pack_points(values, logarithmic_points(values), limit)
  }

  proof packing.only_one_packing(block, plain.pack_block(values, limit), values, limit)
  block
}

simd fn logarithmic_points(values: [F64]) -> List<F64> {
  claim identical(result, Scale.logarithmic.points(values))

  values.map(value => Scale.logarithmic.point(value))
}

fn pack_points(values: [F64], points: [F64], limit: Limit) -> Block {
  require values.size <= block_size
  proved require identical(points, Scale.of(limit).points(values))

  claim result.size() == values.size
  claim every i, value in values { is_faithful(result.at(i), value, limit) }
  claim is_packing(result, values, limit)
  claim never panics

  surveyed = Surveyed { values, limit, points, survey: Survey.of(points) }
  for width in Width.all {
    if surveyed.try_width(width, :tenth) is some(coded) { return :coded(coded) }
  }

  surveyed.smallest_form()
}

// The floats are only copied if they're wanted.
fn Surveyed.smallest_form(self) -> Block {
  claim packing.is_smallest(result, @values, @limit)
  claim every i, value in @values { is_faithful(result.at(i), value, @limit) }
  claim never panics

  size = @values.size

  // A tie goes to the narrower form, so codes only have to beat one byte more than the floats take.
  var best: Block? = none, to_beat = sizes.written_exact_size(size) + 1
  sample = sorted_sample(@values)
  for width in Width.all {
    allowed = min(max_strays(size, :half), sizes.room_for_strays(size, width, to_beat))

    // This shortcut goes by distances between values, so it's no use under a relative limit.
    if @limit is :absolute(max_error)
        and is_too_spread(@values, sample, width, max_error, allowed) {
      proof spread.packings_have_more_strays(@values, width, max_error, allowed)
      continue
    }

    tried = @try_width(width, :half)
    proof packing.only_one_outcome(width, :half, tried, @values, @limit)
    other = Block.coded(tried else continue)
    bytes = sizes.written_block_size(other)
    if bytes < to_beat { (best, to_beat) = (other, bytes) }
  }

  best else :exact(@values)
}

inline fn Surveyed.try_width(self, width: Width, share: Share) -> Coded? {
  claim if result is some(coded) {
    is_packing_in(width, share, coded, @values, @limit)
  } else {
    is_too_narrow(width, share, @values, @limit)
  }

  claim identical(result, plain.try_width(@values, width, share, @limit))
  claim never panics
  claim terminates

  bounds = @choose_bounds(width.reach(@limit.number()), share)
  is_doubtful = bounds.high - bounds.low > width.reach(@limit.number())
  proof packing.most_bounds_need_one_try(width, share, @values, @limit, bounds)
  if is_doubtful and is_sure_to_fail(@values, Grid(bounds, width), share, @limit) { return none }
  first = encode(@values, bounds, width, share, @limit)
  prove choice.is_choice(
    @points,
    width.sure_reach(@limit.number()),
    share,
    plain.choose_bounds(@points, width.sure_reach(@limit.number()), share),
  )
  if not width.barely_reaches(bounds, @limit.number()) { return first }

  // Closer bounds are only used if they give fewer strays, and there can't be fewer than none.
  if first?.strays.size == 0 { return first }

  closer = @choose_bounds(width.sure_reach(@limit.number()), share)
  second = encode(@values, closer, width, share, @limit) else return first
  if first is some(coded) and coded.strays.size <= second.strays.size { first } else { second }
}

inline fn Surveyed.choose_bounds(self, reach: F64, share: Share) -> Bounds {
  proved require reach >= 0.0

  claim choice.is_choice(@points, reach, share, result)
  claim identical(result, plain.choose_bounds(@points, reach, share))
  claim never panics
  claim terminates

  bounds = @survey.choose_bounds(@points, reach, share)
  proof choice.only_one_choice(
    @points,
    reach,
    share,
    bounds,
    plain.choose_bounds(@points, reach, share),
  )
  bounds
}

// Runs the check without keeping the codes, which rules out most widths that won't do within a few
// groups. If it returns false, the width may still fail.
simd fn is_sure_to_fail(values: [F64], grid: Grid, share: Share, limit: Limit) -> Bool {
  claim if result { has_too_many_misfits(values, grid, share, limit) }
  claim never panics

  var failures = 0
  for group in 0..values.size / group_size {
    prefetch_next_block(values, group)
    for row in 0..group_size / row_size {
      invariant 0
        <= failures
        <= count_misfits(values[..group * group_size + row * row_size], grid, limit)

      start = group * group_size + row * row_size
      part = values[start..][..row_size]

      // As in `encode`, this gives each kind of limit vector code of its own.
      failures += match limit {
        :absolute(max_error) => count_sure_misfits(part, grid, :absolute(max_error))
        :relative(fraction) => count_sure_misfits(part, grid, :relative(fraction))
      }
    }

    if failures > max_strays(values.size, share) { return true }
  }

  false
}

inline fn count_sure_misfits(row: [F64], grid: Grid, limit: Limit) -> Int {
  require row.size == row_size

  claim 0 <= result <= count_misfits(row, grid, limit)

  mask = masks.bitmask_x16(k => is_sure_misfit(row[k], grid, limit))
  proof bits.ones_count_items(mask, row, value => is_sure_misfit(value, grid, limit))
  mask.count_ones()
}

inline fn is_sure_misfit(value: F64, grid: Grid, limit: Limit) -> Bool {
  claim if result { is_misfit(value, grid, limit) }

  (Scale.of(limit).round_trip(grid, value) - value).abs() > limit.around(value)
}

// The caller's next block follows this one in memory, and can be loading meanwhile.
inline fn prefetch_next_block(values: [F64], group: Size) {
  for k in 0..group_size by 8 { values.prefetch(block_size + group * group_size + k) }
}

// Vectors pass nearly every value. Those that they leave in doubt get the full check afterward, one
// at a time.
simd fn encode(values: [F64], bounds: Bounds, width: Width, share: Share, limit: Limit) -> Coded? {
  require values.size <= block_size

  claim if result is some(coded) {
    coded.codes.size() == values.size
      and every i, value in values { is_faithful(coded.at(i), value, limit) }
  }

  claim (result is none) == has_too_many_misfits(values, Grid(bounds, width), share, limit)
  claim if result is some(coded) { is_encoding(coded, values, bounds, width, limit) }
  claim never panics
  claim same as plain.encode

  grid = Grid(bounds, width)
  scale = Scale.of(limit)
  var codes = [u16(0); block_size]
  var gaps = [u64(0); groups], signs = [u64(0); groups], doubts = [u64(0); groups]
  for group in 0..values.size.ceil_div(group_size) {
    invariant every i: Size {
      is_marked(gaps, i) == (i < min(group * group_size, values.size) and values[i].is_nan())
    }

    invariant every i: Size {
      is_marked(signs, i)
        == (i < min(group * group_size, values.size) and scale.drops_sign(values[i]))
    }

    invariant every i in 0..min(group * group_size, values.size) {
      if is_misfit(values[i], grid, limit) { is_marked(doubts, i) }
    }

    start = group * group_size
    prefetch_next_block(values, group)
    row = load_group(values, start)
    edit row_codes = codes[start..][..group_size]

    // Both arms pass on the same limit. But each names its kind, so that its inlined copy of the
    // loop is vector code for that kind alone.
    found = match limit {
      :absolute(max_error) => encode_group(row, grid, :absolute(max_error), edit row_codes)
      :relative(fraction) => encode_group(row, grid, :relative(fraction), edit row_codes)
    }

    gaps[group] = found.missing
    signs[group] = found.negated
    doubts[group] = found.doubtful
  }

  strays = find_strays(values, codes, doubts, grid, limit)
  if strays.size > max_strays(values.size, share) { return none }

  missing = Positions.of(gaps)
  negated = Positions.of(signs)
  proof lies_within(missing, values.size)
  proof lies_within(negated, if scale is :linear { 0 } else { values.size })
  prove every i, value in values { width is :sixteen or codes[i] <= 0xff } by {
    prove codes[i] == grid.code(scale.point(value))
    eight_bit_codes_fit(bounds)
  }

  // allow(slow-guard): the check only loops over the strays.
  coded = Coded {
    bounds,
    codes: to_width(codes[..values.size], width),
    missing,
    strays,
    scale,
    negated,
  }

  proof if plain.encode(values, bounds, width, share, limit) is some(expected) {
    encoding.only_one_encoding(coded, expected, values, bounds, width, limit)
  }

  coded
}

// The masks have a bit for each value.
data Findings { missing: u64 = 0, negated: u64, doubtful: u64 = 0 }

inline fn encode_group(
  row: [F64; group_size],
  grid: Grid,
  limit: Limit,
  edit codes: [u16],
) -> Findings {
  require codes.size == group_size

  claim every k in 0..group_size { has_bit(result.missing, k) == row[k].is_nan() }
  claim every k in 0..group_size {
    has_bit(result.negated, k) == Scale.of(limit).drops_sign(row[k])
  }

  claim every k in 0..group_size { codes[k] == Scale.of(limit).code(grid, row[k]) }
  claim every k in 0..group_size {
    if is_misfit(row[k], grid, limit) { has_bit(result.doubtful, k) }
  }

  claim every k in 0..group_size {
    if has_bit(result.doubtful, k) { row[k] != 0.0 and not row[k].is_nan() }
  }

  scale = Scale.of(limit)
  var errors = [0.0; group_size]
  for k in 0..group_size {
    invariant every j in 0..k { is_error_of(errors[j], row[j], grid, limit) }

    code = scale.code(grid, row[k])
    codes[k] = code
    errors[k] = (scale.value_at(grid.restore(code), scale.drops_sign(row[k])) - row[k]).abs()
  }

  negated = masks.bitmask_x64(k => scale.drops_sign(row[k]))

  // An error that's rounded to the limit itself may be on either side of it, unless it's zero.
  unclear = masks.bitmask_x64(k => not (errors[k] < max(limit.around(row[k]), smallest_float)))
  if unclear == 0 { return Findings { negated } }

  missing = masks.bitmask_x64(k => row[k].is_nan())
  Findings { missing, negated, doubtful: unclear & ~missing }
}

// Whether an error lets through no misfit, and every zero.
spec fn is_error_of(error: F64, value: F64, grid: Grid, limit: Limit) -> Bool {
  if error < max(limit.around(value), smallest_float) {
    not value.is_nan() and not is_misfit(value, grid, limit)
  } else {
    value != 0.0
  }
}

fn find_strays(
  values: [F64],
  codes: [u16],
  doubts: [u64],
  grid: Grid,
  limit: Limit,
) -> List<Stray> {
  require values.size <= block_size, codes.size == block_size, doubts.size == groups
  proved require every i, value in values { codes[i] == Scale.of(limit).code(grid, value) }
  proved require every i, value in values {
    if is_misfit(value, grid, limit) { is_marked(doubts, i) }
  }

  proved require every i: Size {
    if is_marked(doubts, i) { i < values.size and not values[i].is_nan() }
  }

  claim identical(result, strays_before(values, grid, limit, values.size))
  claim never panics

  scale = Scale.of(limit)
  var strays = List<Stray>()
  strays.reserve_exact(doubts.sum(mask => Int(mask.count_ones())))
  for group, doubtful in doubts {
    invariant identical(
      strays,
      strays_before(values, grid, limit, min(group * group_size, values.size)),
    )

    var left = doubtful
    spec var from = group * group_size
    while left != 0 {
      invariant group * group_size <= from <= (group + 1) * group_size
      invariant every k in 0..group_size {
        has_bit(left, k) == (has_bit(doubtful, k) and group * group_size + k >= from)
      }

      invariant identical(strays, strays_before(values, grid, limit, min(from, values.size)))

      position = group * group_size + masks.first_set_bit(left)
      prove is_marked(doubts, position)
      prove every i in from..position { not is_marked(doubts, i) } by {
        prove not has_bit(left, i - group * group_size)
      }

      proof encoding.no_strays_between(values, grid, limit, from, position)
      spec from = position + 1
      left = masks.clear_first_set_bit(left)
      value = values[position]
      restored = scale.value_at(grid.restore(codes[position]), scale.drops_sign(value))
      if not is_faithful(restored, value, limit) {
        strays.push(Stray { position: u16(position), value })
      }
    }

    prove every i in from..(group + 1) * group_size { not is_marked(doubts, i) } by {
      prove not has_bit(left, i - group * group_size)
    }

    proof encoding.no_strays_between(
      values,
      grid,
      limit,
      min(from, values.size),
      min((group + 1) * group_size, values.size),
    )
  }

  // The block keeps this list, and hundreds of doubts may have turned out not to be strays.
  strays.shrink_to_fit()
  strays
}

spec fn is_marked(marks: [u64], position: Int) -> Bool {
  0 <= position / group_size < marks.size
    and has_bit(marks[position / group_size], position % group_size)
}

// A short last group is padded with zeros, which are never missing or in doubt.
inline fn load_group(values: [F64], start: Size) -> [F64; group_size] {
  require start < values.size

  claim every k in 0..group_size { identical(result[k], values.get(start + k) else 0.0) }

  var row = [0.0; group_size]
  if start + group_size <= values.size {
    for k in 0..group_size { row[k] = values[start + k] }
  } else {
    row[..values.size - start].copy_from(values[start..])
  }

  row
}

inline fn to_width(codes: [u16], width: Width) -> Codes {
  match width {
    :eight => :eight(codes.map(code => u8(code)))
    :sixteen => :sixteen(codes)
  }
}
