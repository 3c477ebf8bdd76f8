// Packs a block with vector instructions, and gets the same integers as plain.stet.
import masks
import ./accuracy { ErrorLimit, is_faithful }
import ./block { Block, Coded, Codes, Stray, block_size, max_strays }
import ./grid { Bounds, Grid, Width }
import ./missing { Missing, group_size }
import ./plain
import ./survey { Survey }

const smallest_float = 5e-324
const groups = block_size / group_size

// A group is worked on as four rows, since a row's comparisons become a mask in few instructions.
const row_size = 16

// How many values are unpacked between one prefetch and the next.
const piece_size = 128

pub fn pack_block(values: [F64], max_error: ErrorLimit) -> Block {
  require values.size <= block_size

  claim result.size() == values.size
  tested claim every i, value in values { is_faithful(result.at(i), value, max_error) }
  tested claim same as plain.pack_block

  survey = Survey.of(values)
  for width in Width.all {
    reach = width.reach(max_error)
    bounds = survey.choose_bounds(values, reach)
    is_doubtful = bounds.high - bounds.low > reach
    if is_doubtful and is_sure_to_fail(values, Grid(bounds, width), max_error) { continue }
    if encode(values, bounds, width, max_error) is some(coded) { return :coded(coded) }
  }

  :exact(values)
}

// Runs the check without keeping the codes, which rules out most widths that won't do within a few
// groups. If it returns false, the width may still fail.
simd fn is_sure_to_fail(values: [F64], grid: Grid, max_error: ErrorLimit) -> Bool {
  var failures = 0
  for group in 0..values.size / group_size {
    prefetch_next_block(values, group)
    for row in 0..group_size / row_size {
      start = group * group_size + row * row_size
      failures += masks
        .bitmask_x16(k => {
          value = values[start + k]
          (value != 0.0) & (grid.error(grid.level(value), value) > max_error)
        })
        .count_ones()
    }

    if failures > max_strays(values.size) { return true }
  }

  false
}

// The caller's next block follows this one in memory, and can be loading meanwhile.
inline fn prefetch_next_block(values: [F64], group: Size) {
  for k in 0..group_size by 8 { values.prefetch(block_size + group * group_size + k) }
}

// A bit for each of a block's values.
type Marks = [u64; groups]

// Vectors pass nearly every value. Those that they leave in doubt get the full check afterward, one
// at a time.
simd fn encode(values: [F64], bounds: Bounds, width: Width, max_error: ErrorLimit) -> Coded? {
  require values.size <= block_size

  claim if result is some(coded) { coded.codes.size() == values.size }
  tested claim if result is some(coded) {
    every i, value in values { is_faithful(coded.at(i), value, max_error) }
  }

  tested claim same as plain.encode

  grid = Grid(bounds, width)
  var gaps: Marks = [0; groups], doubts: Marks = [0; groups]
  codes: Codes = match width {
    :eight => :eight(encode_all(values, grid, max_error, edit gaps, edit doubts, n => u8.wrap(n)))
    :sixteen =>
      :sixteen(encode_all(values, grid, max_error, edit gaps, edit doubts, n => u16.wrap(n)))
  }

  strays = find_strays(values, codes, doubts, grid, max_error)
  if strays.size > max_strays(values.size) { return none }

  // allow(slow-guard): the check only loops over the strays.
  Coded { bounds, codes, missing: Missing.of(gaps), strays }
}

inline fn encode_all<Code: Plain + Copy>(
  values: [F64],
  grid: Grid,
  max_error: ErrorLimit,
  edit gaps: Marks,
  edit doubts: Marks,
  narrow: fn(u64) -> Code,
) -> List<Code> {
  require values.size <= block_size

  // An error that's rounded to the limit itself may be on either side of it, unless it's zero.
  passing = max(max_error, smallest_float)
  var codes = List.filled(values.size.round_up(group_size), narrow(0))
  whole = values.size / group_size
  for group in 0..whole {
    prefetch_next_block(values, group)
    (gaps[group], doubts[group]) = encode_group(
      values.chunk(group, group_size),
      grid,
      passing,
      edit codes.chunk(group, group_size),
      narrow,
    )
  }

  // A short last group is padded with zeros, which are never missing or in doubt.
  if whole * group_size < values.size {
    var padded = [0.0; group_size]
    padded[..values.size % group_size].copy_from(values[whole * group_size..])
    (gaps[whole], doubts[whole]) =
      encode_group(padded, grid, passing, edit codes.chunk(whole, group_size), narrow)
    codes.truncate(values.size)
  }

  codes
}

// Returns a mask of the values that are missing, and one of those that are in doubt.
inline fn encode_group<Code: Plain + Copy>(
  values: [F64],
  grid: Grid,
  passing: F64,
  edit codes: [Code],
  narrow: fn(u64) -> Code,
) -> (u64, u64) {
  require values.size == group_size, codes.size == group_size

  var gaps = u64(0), unclear = u64(0)
  for part in 0..group_size / row_size {
    start = part * row_size
    var row = [0.0; row_size], errors = [0.0; row_size]
    for k in 0..row_size { row[k] = values[start + k] }
    for k in 0..row_size {
      level = grid.level(row[k])
      errors[k] = grid.error(level, row[k])
      codes[start + k] = narrow(level.code(row[k]))
    }

    gaps |= u64(masks.bitmask_x16(k => row[k].is_nan())) << start
    unclear |= u64(masks.bitmask_x16(k => (row[k] != 0.0) & (not (errors[k] < passing)))) << start
  }

  (gaps, unclear & ~gaps)
}

fn find_strays(
  values: [F64],
  codes: Codes,
  doubts: Marks,
  grid: Grid,
  max_error: ErrorLimit,
) -> List<Stray> {
  var strays = List<Stray>()
  strays.reserve_exact(doubts.sum(mask => Int(mask.count_ones())))
  var marked = u64(masks.bitmask_x16(group => doubts[group] != 0))
  while marked != 0 {
    group = masks.first_set_bit(marked)
    marked = masks.clear_first_set_bit(marked)
    var left = doubts[group]
    while left != 0 {
      position = group * group_size + masks.first_set_bit(left)
      left = masks.clear_first_set_bit(left)
      value = values[position]
      if not is_faithful(grid.restore(codes.at(position)), value, max_error) {
        strays.push(Stray { position: u16(position), value })
      }
    }
  }

  strays
}

// Adds a block's restored values to the end of `out`.
pub fn unpack_block(block: Block, edit out: List<F64>) {
  claim out.size == old out.size + block.size() and identical(out[..old out.size], old out)
  claim every i in 0..block.size() { identical(out[old out.size + i], block.at(i)) }
  tested claim same as plain.unpack_block

  match block {
    :coded(coded) => unpack_coded(coded, edit out)
    :exact(values) => unpack_exact(values, edit out)
  }
}

simd fn unpack_exact(values: [F64], edit out: List<F64>) {
  claim out.size == old out.size + values.size and identical(out[..old out.size], old out)
  claim every i, value in values { identical(out[old out.size + i], value) }

  push_restored(values, value => value, edit out)
}

simd fn unpack_coded(coded: Coded, edit out: List<F64>) {
  claim out.size == old out.size + coded.codes.size() and identical(out[..old out.size], old out)
  claim every i in 0..coded.codes.size() { identical(out[old out.size + i], coded.at(i)) }

  start = out.size
  grid = coded.grid()
  match coded.codes {
    :eight(codes) => push_restored(codes, code => grid.restore(code), edit out)
    :sixteen(codes) => push_restored(codes, code => grid.restore(code), edit out)
  }

  put_strays(coded.strays, edit out[start..])
  put_missing(coded.missing, edit out[start..])
}

// The time goes in waiting for the memory that's written, so that's fetched well ahead.
inline fn push_restored<Code: Plain + Copy>(
  codes: [Code],
  restore: fn(Code) -> F64,
  edit out: List<F64>,
) {
  claim out.size == old out.size + codes.size and identical(out[..old out.size], old out)
  claim every i in 0..codes.size { identical(out[old out.size + i], restore(codes[i])) }

  for piece in 0..codes.size.ceil_div(piece_size) {
    invariant out.size == old out.size + min(piece * piece_size, codes.size)
    invariant identical(out[..old out.size], old out)
    invariant every i in 0..out.size - old out.size {
      identical(out[old out.size + i], restore(codes[i]))
    }

    start = piece * piece_size
    for k in 0..piece_size by 8 { out.prefetch(out.size + 4 * piece_size + k) }
    for i in start..min(start + piece_size, codes.size) {
      invariant out.size == old out.size + i and identical(out[..old out.size], old out)
      invariant every j in 0..i { identical(out[old out.size + j], restore(codes[j])) }

      out.push(restore(codes[i]))
    }
  }
}

fn put_strays(strays: [Stray], edit values: [F64]) {
  claim every i, value in values {
    identical(value, strays.first_where(stray => stray.position == i)?.value else (old values)[i])
  }

  // Going backward, the first stray at a position wins, as in `Coded.at`.
  for stray in reverse strays { values[stray.position] = stray.value }
}

inline fn put_missing(missing: Missing, edit values: [F64]) {
  claim every i, value in values {
    identical(value, if missing.has(i) { F64.nan() } else { (old values)[i] })
  }

  for group, mask in missing.masks {
    var left = mask
    while left != 0 {
      invariant every k in 0..group_size { has_bit(mask, k) or not has_bit(left, k) }
      invariant every i, value in values {
        is_done = i < (group + 1) * group_size and not has_bit(left, i - group * group_size)
        identical(value, if is_done and missing.has(i) { F64.nan() } else { (old values)[i] })
      }

      values[group * group_size + masks.first_set_bit(left)] = F64.nan()
      left = masks.clear_first_set_bit(left)
    }
  }
}
