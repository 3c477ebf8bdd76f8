// Writes packed blocks as bytes, and reads them back. Numbers are little-endian, and floats are
// IEEE 754 doubles.
//
//   4 bytes   "FWB" and the version, 1, 2 or 3
//   8         how many values there are
//   8         the error limit, which is relative in version 3 and absolute in the others
//   …         a block for each 1,024 values, and one for any that are left over
//   4         the CRC-32C of all the bytes before it
//
// A block begins with a byte for its width in bits. If that's 64, its floats follow. Otherwise:
//
//   16        the low and high values
//   1 or 2    for each value, its code
//   2         a bit for each group of 64 values, set if the group has a missing one
//   8         for each such group, a bit for each value, set if it's missing
//   1 or 3    how many strays there are: one byte for up to 254, or else 255 and two bytes
//   10        for each stray in order, its position (2) and its value (8)
//   2 + …     in version 3 alone, which values are negated, in the same form as which are missing
//
// In version 1, up to a tenth of a block's values may be strays, and in version 2 up to half.
// That's the only difference, so version 1 is written wherever it will do, for the sake of older
// readers. Version 3 allows up to half too, and its low and high values are points on the
// logarithmic scale (scale.stet).

part layout, proofs/format

import crc
import cursor { Cursor }
import masks
import ./accuracy { ErrorLimit, Fraction, Limit }
import ./block {
  Block, Coded, Codes, Stray, are_on, block_size, is_cut_into_blocks, is_on, is_well_formed,
  max_strays,
}
import ./grid { Bounds, Width }
import ./positions { Positions, group_size }
import ./scale { Scale }
import ./sizes {
  bounds_size, checksum_size, frame_size, header_size, long_count, stray_size, written_block_size,
  written_coded_size, written_codes_size, written_positions_size, written_size, written_strays_size,
}

const magic = "FWB"
const relative_version = 3
const latest_version = 3

pub type Unreadable = not_packed | unknown_version(u8) | bad_checksum | malformed

Unreadable is Shown {
  fn text(self) -> Text {
    match self {
      :not_packed => "these bytes aren't packed measurements"
      :unknown_version(found) =>
        "the measurements are in format {found}, and the latest known is {latest_version}"
      :bad_checksum => "the packed measurements have been changed or cut short"
      :malformed => "the packed measurements have a valid checksum, but were written wrongly"
    }
  }
}

pub data Contents { size: Size, limit: Limit, blocks: List<Block> }

fn version_for(limit: Limit, blocks: [Block]) -> u8 {
  claim result == version_of(limit, blocks)

  if limit is :relative(_) { return relative_version }
  if blocks.any(needs_version_2) { 2 } else { 1 }
}

fn needs_version_2(block: Block) -> Bool {
  block is :coded(coded) and coded.strays.size > max_strays(block.size(), :tenth)
}

pub fn write(size: Size, limit: Limit, blocks: [Block]) -> List<u8> {
  proved require is_cut_into_blocks(size, blocks)

  claim result.size == written_size(blocks)
  claim result == saved_bytes(size, limit, blocks)

  version = version_for(limit, blocks)
  var out = List<u8>()
  out.reserve_exact(written_size(blocks))
  out.extend(magic)
  out.push(version)
  out.put_le_i64(size)
  out.put_le64(limit.number().bits())
  spec header = out
  prove header == magic.bytes + [version] + le64(u64(size)) + float_bytes(limit.number())
  var checksum = u32(0), summed: Size = 0
  for done, block in blocks {
    invariant out.size == header_size + blocks[..done].sum(written_block_size)
    invariant out == header + blocks[..done].flat_map(block_bytes)
    invariant summed <= out.size and checksum == crc.crc32c_of(0, out[..summed])

    if blocks.get(done + 2) is some(later) { later.prefetch() }
    write_block(block, edit out)

    // Bytes are added to the checksum while they're still in the nearest cache.
    if out.size - summed >= 16 * 1024 {
      proof checksum_continues(out, summed)
      checksum = crc.crc32c(checksum, out[summed..])
      summed = out.size
    }
  }

  proof checksum_continues(out, summed)
  prove out == magic.bytes + [version] + contents_bytes(size, limit, blocks)
  out.put_le32(crc.crc32c(checksum, out[summed..]))
  out
}

fn write_block(block: Block, edit out: List<u8>) {
  claim out.size == old out.size + written_block_size(block)
  claim out == old out + block_bytes(block)

  out.push(block.bits())
  match block {
    :exact(values) => write_floats(values, edit out)
    :coded(coded) => write_coded(coded, edit out)
  }
}

fn write_floats(values: [F64], edit out: List<u8>) {
  claim out.size == old out.size + 8 * values.size
  claim out == old out + values.flat_map(float_bytes)

  for piece in 0..values.size.ceil_div(64) {
    invariant out.size == old out.size + 8 * min(64 * piece, values.size)

    start = 64 * piece
    for k in 0..64 by 8 {
      values.prefetch(start + k + 256)
      out.prefetch(out.size + 8 * k + 2048)
    }

    put_floats(values[start..min(start + 64, values.size)], edit out)
  }
}

inline fn put_floats(values: [F64], edit out: List<u8>) {
  claim out.size == old out.size + 8 * values.size
  claim out == old out + values.flat_map(float_bytes)

  out.put_le64s(values, value => value.bits())
  proof evenly_spaced(out[old out.size..], values, 8, float_bytes)
}

fn write_coded(coded: Coded, edit out: List<u8>) {
  claim out.size == old out.size + written_coded_size(coded)
  claim out == old out + coded_bytes(coded)

  for at in 0..written_codes_size(coded.codes.size(), coded.codes.width()) by 64 {
    out.prefetch(out.size + 2048 + at)
  }

  write_bounds(coded.bounds, edit out)
  write_codes(coded.codes, edit out)
  write_positions(coded.missing, edit out)
  write_strays(coded.strays, edit out)
  if coded.scale is :logarithmic { write_positions(coded.negated, edit out) }
}

inline fn write_bounds(bounds: Bounds, edit out: List<u8>) {
  claim out.size == old out.size + bounds_size and out == old out + bounds_bytes(bounds)

  out.put_le64(bounds.low.bits())
  out.put_le64(bounds.high.bits())
}

inline fn write_codes(codes: Codes, edit out: List<u8>) {
  claim out.size == old out.size + written_codes_size(codes.size(), codes.width())
  claim out == old out + codes_bytes(codes)

  match codes {
    :eight(narrow) => out.extend(narrow)
    :sixteen(wide) => {
      out.put_le16s(wide, code => code)
      proof evenly_spaced(out[old out.size..], wide, 2, le16)
    }
  }
}

inline fn write_positions(set: Positions, edit out: List<u8>) {
  require set.masks.size <= 16

  claim out.size == old out.size + written_positions_size(set)
  claim out == old out + positions_bytes(set)

  // Every mask is stored, and one that's zero is then overwritten, which needs no branch.
  var bytes = [u8(0); 2 + 8 * block_size / group_size], size = 2, groups = u16(0)
  for group, mask in set.masks {
    invariant bytes[2..size] == set.masks[..group].flat_map(mask_bytes)
    invariant groups == used_groups(set.masks[..group])

    bytes.store_le64(size, mask)
    size += 8 * Int(mask != 0)
    groups |= u16(mask != 0) << group
  }

  bytes.store_le16(0, groups)
  out.extend(bytes[..size])
}

inline fn write_strays(strays: [Stray], edit out: List<u8>) {
  require strays.size <= block_size

  claim out.size == old out.size + written_strays_size(strays.size)
  claim out == old out + strays_bytes(strays)

  write_count(u16(strays.size), edit out)
  start = out.size
  out.grow_by(stray_size * strays.size, 0)
  store_strays(strays, edit out[start..])
}

inline fn write_count(count: u16, edit out: List<u8>) {
  claim out == old out + count_bytes(count)

  if count < long_count {
    out.push(u8(count))
  } else {
    out.push(long_count)
    out.put_le16(count)
  }
}

inline fn store_strays(strays: [Stray], edit bytes: [u8]) {
  require bytes.size == stray_size * strays.size

  claim bytes == strays.flat_map(stray_bytes)

  for i, stray in strays {
    invariant bytes[..stray_size * i] == strays[..i].flat_map(stray_bytes)

    at = stray_size * i
    bytes.store_le16(at, stray.position)
    bytes.store_le64(at + 2, stray.value.bits())
  }
}

pub fn read(bytes: [u8]) -> Contents fails Unreadable {
  claim never panics
  claim if succeeds { result.is_valid() }
  claim if succeeds { has_checksum(bytes) }
  claim every contents: Contents {
    saved = saved_bytes(contents.size, contents.limit, contents.blocks)
    if contents.is_valid() and is_next(bytes, saved) {
      succeeds == (bytes.size == saved.size) and if succeeds { identical(result, contents) }
    }
  }

  [version, ..] = bytes.strip_prefix(magic) else fail :not_packed
  if not (1 <= version <= latest_version) { fail :unknown_version(version) }
  if bytes.size < frame_size { fail :bad_checksum }
  end = bytes.size - checksum_size
  if crc.crc32c(0, bytes[..end]) != bytes.load_le32(end) { fail :bad_checksum }

  scale: Scale = if version == relative_version { :logarithmic } else { :linear }
  found = read_contents(bytes[magic.size + 1..end], scale) catch _ { fail :malformed }
  if version < version_for(found.limit, found.blocks) { fail :malformed }
  found
}

// The size isn't trusted, so memory is only set aside for blocks that there are bytes for.
fn read_contents(bytes: [u8], scale: Scale) -> Contents {
  claim if succeeds { result.is_valid() }
  claim every contents: Contents {
    saved = contents_bytes(contents.size, contents.limit, contents.blocks)
    if contents.is_valid() and Scale.of(contents.limit) == scale and is_next(bytes, saved) {
      succeeds == (bytes.size == saved.size) and if succeeds { identical(result, contents) }
    }
  }

  var input = cursor.new(bytes), blocks = List<Block>()
  size = Size.of(input.le64()) else fail Unreadable.malformed
  number = read_float(edit input)
  limit: Limit = match scale {
    :linear => :absolute(ErrorLimit.of(number) else fail Unreadable.malformed)
    :logarithmic => :relative(Fraction.of(number) else fail Unreadable.malformed)
  }

  spec start = input.rest
  blocks.reserve(min(size, bytes.size).ceil_div(block_size))
  for i in 0..size.ceil_div(block_size) {
    invariant blocks.size == i and are_on(scale, blocks)
    invariant every contents: Contents {
      if are_next_blocks(start, size, scale, contents.blocks) {
        done = contents.blocks[..i].flat_map(block_bytes).size
        identical(blocks, contents.blocks[..i])
          and done <= start.size
          and input.rest == start[done..]
      }
    }

    prove every contents: Contents {
      if are_next_blocks(start, size, scale, contents.blocks) {
        is_item_next(start, contents.blocks, i, block_bytes)
      }
    }

    blocks.push(read_block(edit input, min(block_size, size - i * block_size), scale))
  }

  if not input.is_at_end() { fail Unreadable.malformed }
  Contents { size, limit, blocks }
}

fn read_block(edit input: Cursor, size: Size, scale: Scale) -> Block {
  require size <= block_size

  claim if succeeds { result.size() == size and is_on(scale, result) }
  claim every block: Block {
    bytes = block_bytes(block)
    if block.size() == size and is_on(scale, block) and is_next(old input.rest, bytes) {
      succeeds == (old input.rest.size >= bytes.size)
        and if succeeds {
          identical(result, block) and input.rest == (old input.rest)[bytes.size..]
        }
    }
  }

  match input.u8() {
    8 => :coded(read_coded(edit input, size, :eight, scale))
    16 => :coded(read_coded(edit input, size, :sixteen, scale))
    64 => :exact(read_floats(edit input, size))
    else => fail Unreadable.malformed
  }
}

inline fn read_floats(edit input: Cursor, size: Size) -> List<F64> {
  claim if succeeds { result.size == size }
  claim every values: List<F64> {
    bytes = values.flat_map(float_bytes)
    if values.size == size and is_next(old input.rest, bytes) {
      succeeds == (old input.rest.size >= bytes.size)
        and if succeeds {
          identical(result, values) and input.rest == (old input.rest)[bytes.size..]
        }
    }
  }

  prove every values: List<F64> { values.flat_map(float_bytes).size == 8 * values.size } by {
    evenly_spaced([], values, 8, float_bytes)
  }

  saved = input.bytes(8 * size)
  found = saved.load_le64s(F64.from_bits)
  prove every values: List<F64> {
    if saved == values.flat_map(float_bytes) { identical(found, values) }
  } by {
    evenly_spaced(saved, values, 8, float_bytes)
  }

  found
}

fn read_coded(edit input: Cursor, size: Size, width: Width, scale: Scale) -> Coded {
  require size <= block_size

  claim if succeeds { result.codes.size() == size and result.scale == scale }
  claim every coded: Coded {
    bytes = coded_bytes(coded)
    if coded.codes.size() == size
        and coded.codes.width() == width
        and coded.scale == scale
        and is_next(old input.rest, bytes) {
      succeeds == (old input.rest.size >= bytes.size)
        and if succeeds {
          identical(result, coded) and input.rest == (old input.rest)[bytes.size..]
        }
    }
  }

  bounds = read_bounds(edit input)
  codes = read_codes(edit input, size, width)
  missing = read_positions(edit input)
  strays = read_strays(edit input)
  negated = if scale is :linear { Positions {} } else { read_positions(edit input) }
  if not (is_well_formed(size, missing, strays) and negated.is_within(size)) {
    fail Unreadable.malformed
  }

  Coded { bounds, codes, missing, strays, scale, negated }
}

inline fn read_bounds(edit input: Cursor) -> Bounds {
  claim every bounds: Bounds {
    bytes = bounds_bytes(bounds)
    if is_next(old input.rest, bytes) {
      succeeds == (old input.rest.size >= bytes.size)
        and if succeeds {
          identical(result, bounds) and input.rest == (old input.rest)[bytes.size..]
        }
    }
  }

  Bounds { low: read_float(edit input), high: read_float(edit input) }
}

inline fn read_codes(edit input: Cursor, size: Size, width: Width) -> Codes {
  require size <= block_size

  claim if succeeds { result.size() == size }
  claim every codes: Codes {
    bytes = codes_bytes(codes)
    if codes.size() == size and codes.width() == width and is_next(old input.rest, bytes) {
      succeeds == (old input.rest.size >= bytes.size)
        and if succeeds {
          identical(result, codes) and input.rest == (old input.rest)[bytes.size..]
        }
    }
  }

  if width is :eight { return :eight(input.bytes(size)) }

  prove every wide: List<u16> { wide.flat_map(le16).size == 2 * wide.size } by {
    evenly_spaced([], wide, 2, le16)
  }

  saved = input.bytes(2 * size)
  found = saved.load_le16s(code => code)
  prove every wide: List<u16> {
    if saved == wide.flat_map(le16) { found == wide }
  } by {
    evenly_spaced(saved, wide, 2, le16)
  }

  :sixteen(found)
}

inline fn read_positions(edit input: Cursor) -> Positions {
  claim every set: Positions {
    bytes = positions_bytes(set)
    if set.is_within(block_size) and is_next(old input.rest, bytes) {
      succeeds == (old input.rest.size >= bytes.size)
        and if succeeds {
          identical(result, set) and input.rest == (old input.rest)[bytes.size..]
        }
    }
  }

  var gaps = [u64(0); block_size / group_size], groups = u64(read_u16(edit input)), used = 0
  spec start = input.rest
  spec all_groups = groups
  while groups != 0 {
    invariant groups <= 0xffff and 0 <= used <= 16
    invariant every set: Positions {
      if are_next_masks(start, all_groups, set) {
        has_read_masks(set, start, input.rest, groups, gaps, used)
      }
    }

    prove every set: Positions {
      if are_next_masks(start, all_groups, set) {
        is_ready_for_mask(set, start, input.rest, groups, gaps)
      }
    } by {
      mask_comes_next(set, start, input.rest, groups, gaps, used)
    }

    group = masks.first_set_bit(groups)
    groups = masks.clear_first_set_bit(groups)
    gaps[group] = read_word(edit input)
    if gaps[group] != 0 { used = group + 1 }
  }

  prove every set: Positions {
    if are_next_masks(start, all_groups, set) {
      used == set.masks.size and gaps[..used] == set.masks
    }
  } by {
    all_masks_are_read(set, start, input.rest, gaps, used)
  }

  Positions { masks: gaps[..used] }
}

inline fn read_strays(edit input: Cursor) -> List<Stray> {
  claim every strays: List<Stray> {
    bytes = strays_bytes(strays)
    if strays.size <= block_size and is_next(old input.rest, bytes) {
      succeeds == (old input.rest.size >= bytes.size)
        and if succeeds {
          identical(result, strays) and input.rest == (old input.rest)[bytes.size..]
        }
    }
  }

  prove every strays: List<Stray> {
    strays.flat_map(stray_bytes).size == stray_size * strays.size
  } by {
    evenly_spaced([], strays, stray_size, stray_bytes)
  }

  count = Int(read_count(edit input))
  load_strays(input.bytes(stray_size * count), count)
}

inline fn read_count(edit input: Cursor) -> u16 {
  claim every count: u16 {
    bytes = count_bytes(count)
    if is_next(old input.rest, bytes) {
      succeeds == (old input.rest.size >= bytes.size)
        and if succeeds {
          result == count and input.rest == (old input.rest)[bytes.size..]
        }
    }
  }

  first = input.u8()
  if first < long_count { return first }

  // Version 1 has no long counts, and this keeps one from passing there.
  long = read_u16(edit input)
  if long < long_count { fail Unreadable.malformed }
  long
}

inline fn load_strays(saved: [u8], count: Size) -> List<Stray> {
  require saved.size == stray_size * count

  claim every strays: List<Stray> {
    if saved == strays.flat_map(stray_bytes) { identical(result, strays) }
  }

  found = List.filled_by(count, i => {
    value = F64.from_bits(saved.load_le64(stray_size * i + 2))
    Stray { position: saved.load_le16(stray_size * i), value }
  })

  prove every strays: List<Stray> {
    if saved == strays.flat_map(stray_bytes) { identical(found, strays) }
  } by {
    evenly_spaced(saved, strays, stray_size, stray_bytes)
  }

  found
}

fn read_float(edit input: Cursor) -> F64 {
  claim every value: F64 {
    bytes = float_bytes(value)
    if is_next(old input.rest, bytes) {
      succeeds == (old input.rest.size >= bytes.size)
        and if succeeds {
          identical(result, value) and input.rest == (old input.rest)[bytes.size..]
        }
    }
  }

  F64.from_bits(read_word(edit input))
}

inline fn read_word(edit input: Cursor) -> u64 {
  claim every word: u64 {
    bytes = le64(word)
    if is_next(old input.rest, bytes) {
      succeeds == (old input.rest.size >= bytes.size)
        and if succeeds {
          result == word and input.rest == (old input.rest)[bytes.size..]
        }
    }
  }

  input.le64()
}

inline fn read_u16(edit input: Cursor) -> u16 {
  claim every number: u16 {
    bytes = le16(number)
    if is_next(old input.rest, bytes) {
      succeeds == (old input.rest.size >= bytes.size)
        and if succeeds {
          result == number and input.rest == (old input.rest)[bytes.size..]
        }
    }
  }

  input.le16()
}
