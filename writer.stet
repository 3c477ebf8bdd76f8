// Writes packed blocks as bytes.
part of format

pub fn write(size: Size, limit: Limit, blocks: [Block]) -> List<u8> {
  proved require is_cut_into_blocks(size, blocks)

  claim result.size == written_size(blocks)
  claim result == saved_bytes(size, limit, blocks)

  format = Format.needed_for(limit, blocks)
  var out = List<u8>()
  out.reserve_exact(written_size(blocks))
  out.extend(magic)
  out.push(format.number)
  out.put_le_i64(size)
  out.put_le64(limit.number().bits())
  spec header = out
  prove header == magic.bytes + [format.number] + le64(u64(size)) + float_bytes(limit.number())
  var checksum = u32(0), summed: Size = 0
  for done, block in blocks {
    invariant out.size == header_size + blocks[..done].sum(written_block_size)
    invariant out == header + blocks[..done].flat_map(block_bytes)
    invariant summed <= out.size and checksum == crc.crc32c_of(0, out[..summed])

    if blocks.get(done + 2) is some(later) { later.prefetch() }
    write_block(block, edit out)

    // Bytes are added to the checksum while they're still in the nearest cache.
    if out.size - summed >= 16 * 1024 {
      proof checksum_continues(out, summed)
      checksum = crc.crc32c(checksum, out[summed..])
      summed = out.size
    }
  }

  proof checksum_continues(out, summed)
  prove out == magic.bytes + [format.number] + contents_bytes(size, limit, blocks)
  out.put_le32(crc.crc32c(checksum, out[summed..]))
  out
}

fn write_block(block: Block, edit out: List<u8>) {
  claim out.size == old out.size + written_block_size(block)
  claim out == old out + block_bytes(block)

  out.push(block.bits())
  match block {
    :exact(values) => write_floats(values, edit out)
    :coded(coded) => write_coded(coded, edit out)
  }
}

fn write_floats(values: [F64], edit out: List<u8>) {
  claim out.size == old out.size + 8 * values.size
  claim out == old out + values.flat_map(float_bytes)

  for piece in 0..values.size.ceil_div(64) {
    invariant out.size == old out.size + 8 * min(64 * piece, values.size)

    start = 64 * piece
    for k in 0..64 by 8 {
      values.prefetch(start + k + 256)
      out.prefetch(out.size + 8 * k + 2048)
    }

    put_floats(values[start..min(start + 64, values.size)], edit out)
  }
}

inline fn put_floats(values: [F64], edit out: List<u8>) {
  claim out.size == old out.size + 8 * values.size
  claim out == old out + values.flat_map(float_bytes)

  out.put_le64s(values, value => value.bits())
  proof evenly_spaced(out[old out.size..], values, 8, float_bytes)
}

fn write_coded(coded: Coded, edit out: List<u8>) {
  claim out.size == old out.size + written_coded_size(coded)
  claim out == old out + coded_bytes(coded)

  for at in 0..written_codes_size(coded.codes.size(), coded.codes.width()) by 64 {
    out.prefetch(out.size + 2048 + at)
  }

  write_bounds(coded.bounds, edit out)
  write_codes(coded.codes, edit out)
  write_positions(coded.missing, edit out)
  write_strays(coded.strays, edit out)
  if coded.scale is :logarithmic { write_positions(coded.negated, edit out) }
}

inline fn write_bounds(bounds: Bounds, edit out: List<u8>) {
  claim out.size == old out.size + bounds_size and out == old out + bounds_bytes(bounds)

  out.put_le64(bounds.low.bits())
  out.put_le64(bounds.high.bits())
}

inline fn write_codes(codes: Codes, edit out: List<u8>) {
  claim out.size == old out.size + written_codes_size(codes.size(), codes.width())
  claim out == old out + codes_bytes(codes)

  match codes {
    :eight(narrow) => out.extend(narrow)
    :sixteen(wide) => {
      out.put_le16s(wide, code => code)
      proof evenly_spaced(out[old out.size..], wide, 2, le16)
    }
  }
}

inline fn write_positions(set: Positions, edit out: List<u8>) {
  require set.masks.size <= 16

  claim out.size == old out.size + written_positions_size(set)
  claim out == old out + positions_bytes(set)

  // Every mask is stored, and one that's zero is then overwritten, which needs no branch.
  var bytes = [u8(0); 2 + 8 * block_size / group_size], size = 2, groups = u16(0)
  for group, mask in set.masks {
    invariant bytes[2..size] == set.masks[..group].flat_map(mask_bytes)
    invariant groups == used_groups(set.masks[..group])

    bytes.store_le64(size, mask)
    size += 8 * Int(mask != 0)
    groups |= u16(mask != 0) << group
  }

  bytes.store_le16(0, groups)
  out.extend(bytes[..size])
}

inline fn write_strays(strays: [Stray], edit out: List<u8>) {
  require strays.size <= block_size

  claim out.size == old out.size + written_strays_size(strays.size)
  claim out == old out + strays_bytes(strays)

  write_count(u16(strays.size), edit out)
  start = out.size
  out.grow_by(stray_size * strays.size, 0)
  store_strays(strays, edit out[start..])
}

inline fn write_count(count: u16, edit out: List<u8>) {
  claim out == old out + count_bytes(count)

  if count < long_count {
    out.push(u8(count))
  } else {
    out.push(long_count)
    out.put_le16(count)
  }
}

inline fn store_strays(strays: [Stray], edit bytes: [u8]) {
  require bytes.size == stray_size * strays.size

  claim bytes == strays.flat_map(stray_bytes)

  for i, stray in strays {
    invariant bytes[..stray_size * i] == strays[..i].flat_map(stray_bytes)

    at = stray_size * i
    bytes.store_le16(at, stray.position)
    bytes.store_le64(at + 2, stray.value.bits())
  }
}
