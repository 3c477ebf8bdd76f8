// Packs a block with vector instructions, and gets the same integers as plain.stet.
import masks
import ./accuracy { ErrorLimit, is_faithful }
import ./block { Block, Coded, Codes, Stray, block_size, max_strays }
import ./grid { Bounds, Grid, Width }
import ./missing { Missing, group_size }
import ./plain
import ./survey { Survey }

const smallest_float = 5e-324

pub fn pack_block(values: [F64], max_error: ErrorLimit) -> Block {
  require values.size <= block_size

  tested claim same as plain.pack_block

  survey = Survey.of(values)
  for width in Width.all {
    bounds = survey.choose_bounds(values, width.reach(max_error))
    if encode(values, bounds, width, max_error) is some(coded) { return :coded(coded) }
  }

  :exact(values)
}

// Vectors pass nearly every value, and rule out a width that won't do within a few groups. The
// values that they leave in doubt get the full check afterward, one at a time.
simd fn encode(values: [F64], bounds: Bounds, width: Width, max_error: ErrorLimit) -> Coded? {
  require values.size <= block_size

  tested claim same as plain.encode

  grid = Grid(bounds, width)
  var codes = [u16(0); block_size], doubts = [u64(0); block_size / group_size]
  var missing = Missing {}, failures = 0
  for group in 0..values.size.ceil_div(group_size) {
    start = group * group_size

    // The caller's next block follows this one in memory, and can be loading meanwhile.
    for k in 0..group_size by 8 { values.prefetch(block_size + start + k) }

    found =
      encode_group(load_group(values, start), grid, max_error, edit codes[start..][..group_size])
    failures += found.failures
    if failures > max_strays(values.size) { return none }
    missing.add_group(group, found.missing)
    doubts[group] = found.doubtful
  }

  strays = find_strays(values, codes, doubts, grid, max_error)
  if strays.size > max_strays(values.size) { return none }

  // allow(slow-guard): the check only loops over the strays.
  Coded { bounds, codes: to_width(codes[..values.size], width), missing, strays }
}

// The masks have a bit for each value. `failures` counts the doubtful ones that are sure to be
// strays.
data Findings { missing: u64 = 0, doubtful: u64 = 0, failures: Int = 0 }

inline fn encode_group(
  row: [F64; group_size],
  grid: Grid,
  max_error: ErrorLimit,
  edit codes: [u16],
) -> Findings {
  require codes.size == group_size

  var errors = [0.0; group_size]
  for k in 0..group_size {
    code = grid.code(row[k])
    codes[k] = code
    errors[k] = (grid.restore(code) - row[k]).abs()
  }

  // An error that's rounded to the limit itself may be on either side of it, unless it's zero.
  passing = max(max_error, smallest_float)
  unclear = masks.bitmask_x64(k => not (errors[k] < passing))
  if unclear == 0 { return Findings {} }

  missing = masks.bitmask_x64(k => row[k].is_nan())
  failures = masks.bitmask_x64(k => errors[k] > max_error).count_ones()
  Findings { missing, doubtful: unclear & ~missing, failures }
}

fn find_strays(
  values: [F64],
  codes: [u16],
  doubts: [u64],
  grid: Grid,
  max_error: ErrorLimit,
) -> List<Stray> {
  var strays = List<Stray>()
  for group, doubtful in doubts {
    var left = doubtful
    while left != 0 {
      position = group * group_size + masks.first_set_bit(left)
      left = masks.clear_first_set_bit(left)
      value = values[position]
      if not is_faithful(grid.restore(codes[position]), value, max_error) {
        strays.push(Stray { position: u16(position), value })
      }
    }
  }

  strays
}

// A short last group is padded with zeros, which are never missing or in doubt.
inline fn load_group(values: [F64], start: Size) -> [F64; group_size] {
  require start < values.size

  var row = [0.0; group_size]
  if start + group_size <= values.size {
    for k in 0..group_size { row[k] = values[start + k] }
  } else {
    row[..values.size - start].copy_from(values[start..])
  }

  row
}

inline fn to_width(codes: [u16], width: Width) -> Codes {
  match width {
    :eight => :eight(codes.map(code => u8(code)))
    :sixteen => :sixteen(codes)
  }
}

// Adds a block's restored values to the end of `out`.
pub fn unpack_block(block: Block, edit out: List<F64>) {
  tested claim same as plain.unpack_block

  match block {
    :coded(coded) => unpack_coded(coded, edit out)
    :exact(values) => out.extend(values)
  }
}

simd fn unpack_coded(coded: Coded, edit out: List<F64>) {
  start = out.size
  grid = coded.grid()
  match coded.codes {
    :eight(codes) => for code in codes { out.push(grid.restore(code)) }
    :sixteen(codes) => for code in codes { out.push(grid.restore(code)) }
  }

  for stray in coded.strays { out[start + stray.position] = stray.value }
  for group, mask in coded.missing.masks {
    var left = mask
    while left != 0 {
      out[start + group * group_size + masks.first_set_bit(left)] = F64.nan()
      left = masks.clear_first_set_bit(left)
    }
  }
}
