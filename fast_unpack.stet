// Unpacks a block with vector instructions, and gets the same values as plain.stet.
import masks
import ./block { Block, Coded, Codes, Stray }
import ./grid { Grid }
import ./plain
import ./positions { Positions, group_size }
import ./scale { Scale }

// How many values are unpacked between one prefetch and the next.
const piece_size = 128

// Adds a block's restored values to the end of `out`.
pub fn unpack_block(block: Block, edit out: List<F64>) {
  claim out.size == old out.size + block.size() and identical(out[..old out.size], old out)
  claim every i in 0..block.size() { identical(out[old out.size + i], block.at(i)) }
  claim same as plain.unpack_block

  match block {
    :coded(coded) => unpack_coded(coded, edit out)
    :exact(values) => unpack_exact(values, edit out)
  }
}

simd fn unpack_exact(values: [F64], edit out: List<F64>) {
  claim out.size == old out.size + values.size and identical(out[..old out.size], old out)
  claim every i, value in values { identical(out[old out.size + i], value) }

  push_restored(values, value => value, edit out)
}

simd fn unpack_coded(coded: Coded, edit out: List<F64>) {
  claim out.size == old out.size + coded.codes.size() and identical(out[..old out.size], old out)
  claim every i in 0..coded.codes.size() { identical(out[old out.size + i], coded.at(i)) }

  start = out.size
  grid = coded.grid()
  match coded.scale {
    :linear => push_decoded(coded.codes, grid, :linear, edit out)
    :logarithmic => {
      push_decoded(coded.codes, grid, :logarithmic, edit out)
      put_signs(coded.negated, edit out[start..])
    }
  }

  put_strays(coded.strays, edit out[start..])
  put_missing(coded.missing, edit out[start..])
}

// Adds what each code stands for. On the logarithmic scale, that still lacks the value's sign.
inline fn push_decoded(codes: Codes, grid: Grid, scale: Scale, edit out: List<F64>) {
  claim out.size == old out.size + codes.size() and identical(out[..old out.size], old out)
  claim every i in 0..codes.size() {
    identical(out[old out.size + i], scale.value_at(grid.restore(codes.at(i)), false))
  }

  match codes {
    :eight(narrow) =>
      push_restored(narrow, code => scale.value_at(grid.restore(code), false), edit out)
    :sixteen(wide) =>
      push_restored(wide, code => scale.value_at(grid.restore(code), false), edit out)
  }
}

// The time goes in waiting for the memory that's written, so that's fetched well ahead.
inline fn push_restored<Code: Plain + Copy>(
  codes: [Code],
  restore: fn(Code) -> F64,
  edit out: List<F64>,
) {
  claim out.size == old out.size + codes.size and identical(out[..old out.size], old out)
  claim every i in 0..codes.size { identical(out[old out.size + i], restore(codes[i])) }

  for piece in 0..codes.size.ceil_div(piece_size) {
    invariant out.size == old out.size + min(piece * piece_size, codes.size)
    invariant every i in 0..out.size - old out.size {
      identical(out[old out.size + i], restore(codes[i]))
    }

    start = piece * piece_size
    for k in 0..piece_size by 8 { out.prefetch(out.size + 4 * piece_size + k) }
    for i in start..min(start + piece_size, codes.size) { out.push(restore(codes[i])) }
  }
}

inline fn put_signs(negated: Positions, edit values: [F64]) {
  require negated.is_within(values.size)

  claim every i, value in values {
    identical(value, if negated.has(i) { -(old values)[i] } else { (old values)[i] })
  }

  for group, mask in negated.masks {
    start = group * group_size
    for k in 0..min(group_size, values.size - start) {
      value = values[start + k]
      values[start + k] = if (mask >> k) & 1 == 1 { -value } else { value }
    }
  }
}

fn put_strays(strays: [Stray], edit values: [F64]) {
  proved require every i in 1..strays.size { strays[i - 1].position < strays[i].position }

  claim every i, value in values {
    identical(value, strays.first_where(stray => stray.position == i)?.value else (old values)[i])
  }

  for stray in strays { values[stray.position] = stray.value }
}

inline fn put_missing(missing: Positions, edit values: [F64]) {
  claim every i, value in values {
    identical(value, if missing.has(i) { F64.nan() } else { (old values)[i] })
  }

  for group, mask in missing.masks {
    var left = mask
    while left != 0 {
      invariant every k in 0..group_size { has_bit(mask, k) or not has_bit(left, k) }
      invariant every i, value in values {
        is_done = i < (group + 1) * group_size and not has_bit(left, i - group * group_size)
        identical(value, if is_done and missing.has(i) { F64.nan() } else { (old values)[i] })
      }

      values[group * group_size + masks.first_set_bit(left)] = F64.nan()
      left = masks.clear_first_set_bit(left)
    }
  }
}
