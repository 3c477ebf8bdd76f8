// Packs a block with vector instructions, and gets the same integers as plain.stet.
import masks
import ./accuracy { ErrorLimit, is_faithful }
import ./block { Block, Coded, Codes, Stray, block_size, max_strays }
import ./grid { Bounds, Grid, Width }
import ./missing { Missing, group_size }
import ./plain
import ./survey { Survey }

pub fn pack_block(values: [F64], max_error: ErrorLimit) -> Block {
  require values.size <= block_size

  tested claim same as plain.pack_block

  survey = Survey.of(values)
  for width in Width.all {
    bounds = survey.choose_bounds(values, width.reach(max_error))
    if encode(values, bounds, width, max_error) is some(coded) { return :coded(coded) }
  }

  :exact(values)
}

// Vectors pass nearly every value. The few that they leave in doubt get the full check, one at a
// time, and a width that won't do is given up as soon as it has too many strays.
simd fn encode(values: [F64], bounds: Bounds, width: Width, max_error: ErrorLimit) -> Coded? {
  require values.size <= block_size

  tested claim same as plain.encode

  grid = Grid(bounds, width)
  var codes = [u16(0); block_size], missing = Missing {}, strays = List<Stray>()
  for group in 0..values.size.ceil_div(group_size) {
    start = group * group_size
    row = load_group(values, start)
    missing.add_group(group, masks.bitmask_x64(k => row[k].is_nan()))
    for k in 0..group_size { codes[start + k] = grid.code(row[k]) }

    var doubtful = masks.bitmask_x64(k => {
      is_doubtful(grid.restore(codes[start + k]), row[k], max_error)
    })

    while doubtful != 0 {
      position = start + masks.first_set_bit(doubtful)
      doubtful = masks.clear_first_set_bit(doubtful)
      value = values[position]
      if is_faithful(grid.restore(codes[position]), value, max_error) { continue }
      if strays.size == max_strays(values.size) { return none }
      strays.push(Stray { position: u16(position), value })
    }
  }

  Coded { bounds, codes: to_width(codes[..values.size], width), missing, strays }
}

// A short last group is padded with zeros, which are never missing or in doubt.
inline fn load_group(values: [F64], start: Size) -> [F64; group_size] {
  require start < values.size

  var row = [0.0; group_size]
  if start + group_size <= values.size {
    for k in 0..group_size { row[k] = values[start + k] }
  } else {
    row[..values.size - start].copy_from(values[start..])
  }

  row
}

inline fn is_doubtful(restored: F64, value: F64, max_error: ErrorLimit) -> Bool {
  not (((restored - value).abs() < max_error) | (restored == value) | value.is_nan())
}

inline fn to_width(codes: [u16], width: Width) -> Codes {
  match width {
    :eight => :eight(codes.map(code => u8.wrap(code)))
    :sixteen => :sixteen(codes)
  }
}

// Adds a block's restored values to the end of `out`.
pub fn unpack_block(block: Block, edit out: List<F64>) {
  tested claim same as plain.unpack_block

  match block {
    :coded(coded) => unpack_coded(coded, edit out)
    :exact(values) => out.extend(values)
  }
}

simd fn unpack_coded(coded: Coded, edit out: List<F64>) {
  start = out.size
  grid = coded.grid()
  match coded.codes {
    :eight(codes) => for code in codes { out.push(grid.restore(code)) }
    :sixteen(codes) => for code in codes { out.push(grid.restore(code)) }
  }

  for stray in coded.strays { out[start + stray.position] = stray.value }
  for group, mask in coded.missing.masks {
    var left = mask
    while left != 0 {
      out[start + group * group_size + masks.first_set_bit(left)] = F64.nan()
      left = masks.clear_first_set_bit(left)
    }
  }
}
