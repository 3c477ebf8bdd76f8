// Reads packed blocks back from bytes, which may have been damaged or forged.
part of format

pub fn read(bytes: [u8]) -> Contents fails Unreadable {
  claim never panics
  claim if succeeds { result.is_valid() }
  claim if succeeds { has_checksum(bytes) }
  claim every contents: Contents {
    saved = saved_bytes(contents.size, contents.limit, contents.blocks)
    if contents.is_valid() and is_next(bytes, saved) {
      succeeds == (bytes.size == saved.size) and if succeeds { identical(result, contents) }
    }
  }

  [number, ..] = bytes.strip_prefix(magic) else fail :not_packed
  format = Format.all.first_where(it => it.number == number) else fail :unknown_version(number)
  if bytes.size < frame_size { fail :bad_checksum }
  end = bytes.size - checksum_size
  if crc.crc32c(0, bytes[..end]) != bytes.load_le32(end) { fail :bad_checksum }

  found = read_contents(bytes[magic.size + 1..end], format.scale) catch _ { fail :malformed }

  // Formats 1 and 2 are read alike, so only this refuses a list that's marked as format 1 but has
  // too many strays for it. One that's marked as format 2 without needing it does no harm.
  if number < Format.needed_for(found.limit, found.blocks).number { fail :malformed }
  found
}

// The size isn't trusted, so memory is only set aside for blocks that there are bytes for.
fn read_contents(bytes: [u8], scale: Scale) -> Contents {
  claim if succeeds { result.is_valid() }
  claim every contents: Contents {
    saved = contents_bytes(contents.size, contents.limit, contents.blocks)
    if contents.is_valid() and Scale.of(contents.limit) == scale and is_next(bytes, saved) {
      succeeds == (bytes.size == saved.size) and if succeeds { identical(result, contents) }
    }
  }

  var input = cursor.new(bytes), blocks = List<Block>()
  size = Size.of(input.le64()) else fail Unreadable.malformed
  number = read_float(edit input)
  limit: Limit = match scale {
    :linear => :absolute(ErrorLimit.of(number) else fail Unreadable.malformed)
    :logarithmic => :relative(Fraction.of(number) else fail Unreadable.malformed)
  }

  spec start = input.rest
  blocks.reserve(min(size, bytes.size).ceil_div(block_size))
  for i in 0..size.ceil_div(block_size) {
    invariant blocks.size == i and are_on(scale, blocks)
    invariant every contents: Contents {
      if are_next_blocks(start, size, scale, contents.blocks) {
        done = contents.blocks[..i].flat_map(block_bytes).size
        identical(blocks, contents.blocks[..i])
          and done <= start.size
          and input.rest == start[done..]
      }
    }

    prove every contents: Contents {
      if are_next_blocks(start, size, scale, contents.blocks) {
        is_item_next(start, contents.blocks, i, block_bytes)
      }
    }

    blocks.push(read_block(edit input, min(block_size, size - i * block_size), scale))
  }

  if not input.is_at_end() { fail Unreadable.malformed }
  Contents { size, limit, blocks }
}

fn read_block(edit input: Cursor, size: Size, scale: Scale) -> Block {
  require size <= block_size

  claim if succeeds { result.size() == size and is_on(scale, result) }
  claim every block: Block {
    bytes = block_bytes(block)
    if block.size() == size and is_on(scale, block) and is_next(old input.rest, bytes) {
      succeeds == (old input.rest.size >= bytes.size)
        and if succeeds {
          identical(result, block) and input.rest == (old input.rest)[bytes.size..]
        }
    }
  }

  match input.u8() {
    8 => :coded(read_coded(edit input, size, :eight, scale))
    16 => :coded(read_coded(edit input, size, :sixteen, scale))
    64 => :exact(read_floats(edit input, size))
    else => fail Unreadable.malformed
  }
}

inline fn read_floats(edit input: Cursor, size: Size) -> List<F64> {
  claim if succeeds { result.size == size }
  claim every values: List<F64> {
    bytes = values.flat_map(float_bytes)
    if values.size == size and is_next(old input.rest, bytes) {
      succeeds == (old input.rest.size >= bytes.size)
        and if succeeds {
          identical(result, values) and input.rest == (old input.rest)[bytes.size..]
        }
    }
  }

  prove every values: List<F64> { values.flat_map(float_bytes).size == 8 * values.size } by {
    evenly_spaced([], values, 8, float_bytes)
  }

  saved = input.bytes(8 * size)
  found = saved.load_le64s(F64.from_bits)
  prove every values: List<F64> {
    if saved == values.flat_map(float_bytes) { identical(found, values) }
  } by {
    evenly_spaced(saved, values, 8, float_bytes)
  }

  found
}

fn read_coded(edit input: Cursor, size: Size, width: Width, scale: Scale) -> Coded {
  require size <= block_size

  claim if succeeds { result.codes.size() == size and result.scale == scale }
  claim every coded: Coded {
    bytes = coded_bytes(coded)
    if coded.codes.size() == size
        and coded.codes.width() == width
        and coded.scale == scale
        and is_next(old input.rest, bytes) {
      succeeds == (old input.rest.size >= bytes.size)
        and if succeeds {
          identical(result, coded) and input.rest == (old input.rest)[bytes.size..]
        }
    }
  }

  bounds = read_bounds(edit input)
  codes = read_codes(edit input, size, width)
  missing = read_positions(edit input)
  strays = read_strays(edit input)
  negated = if scale is :linear { Positions {} } else { read_positions(edit input) }
  if not (is_well_formed(size, missing, strays) and negated.is_within(size)) {
    fail Unreadable.malformed
  }

  Coded { bounds, codes, missing, strays, scale, negated }
}

inline fn read_bounds(edit input: Cursor) -> Bounds {
  claim every bounds: Bounds {
    bytes = bounds_bytes(bounds)
    if is_next(old input.rest, bytes) {
      succeeds == (old input.rest.size >= bytes.size)
        and if succeeds {
          identical(result, bounds) and input.rest == (old input.rest)[bytes.size..]
        }
    }
  }

  Bounds { low: read_float(edit input), high: read_float(edit input) }
}

inline fn read_codes(edit input: Cursor, size: Size, width: Width) -> Codes {
  require size <= block_size

  claim if succeeds { result.size() == size }
  claim every codes: Codes {
    bytes = codes_bytes(codes)
    if codes.size() == size and codes.width() == width and is_next(old input.rest, bytes) {
      succeeds == (old input.rest.size >= bytes.size)
        and if succeeds {
          identical(result, codes) and input.rest == (old input.rest)[bytes.size..]
        }
    }
  }

  if width is :eight { return :eight(input.bytes(size)) }

  prove every wide: List<u16> { wide.flat_map(le16).size == 2 * wide.size } by {
    evenly_spaced([], wide, 2, le16)
  }

  saved = input.bytes(2 * size)
  found = saved.load_le16s(code => code)
  prove every wide: List<u16> {
    if saved == wide.flat_map(le16) { found == wide }
  } by {
    evenly_spaced(saved, wide, 2, le16)
  }

  :sixteen(found)
}

inline fn read_positions(edit input: Cursor) -> Positions {
  claim every set: Positions {
    bytes = positions_bytes(set)
    if set.is_within(block_size) and is_next(old input.rest, bytes) {
      succeeds == (old input.rest.size >= bytes.size)
        and if succeeds {
          identical(result, set) and input.rest == (old input.rest)[bytes.size..]
        }
    }
  }

  var loaded = [u64(0); block_size / group_size], groups = u64(read_u16(edit input)), used = 0
  spec start = input.rest
  spec all_groups = groups
  while groups != 0 {
    invariant groups <= 0xffff and 0 <= used <= 16
    invariant every set: Positions {
      if are_next_masks(start, all_groups, set) {
        has_read_masks(set, start, input.rest, groups, loaded, used)
      }
    }

    prove every set: Positions {
      if are_next_masks(start, all_groups, set) {
        is_ready_for_mask(set, start, input.rest, groups, loaded)
      }
    } by {
      mask_comes_next(set, start, input.rest, groups, loaded, used)
    }

    group = masks.first_set_bit(groups)
    groups = masks.clear_first_set_bit(groups)
    loaded[group] = read_word(edit input)
    if loaded[group] != 0 { used = group + 1 }
  }

  prove every set: Positions {
    if are_next_masks(start, all_groups, set) {
      used == set.masks.size and loaded[..used] == set.masks
    }
  } by {
    all_masks_are_read(set, start, input.rest, loaded, used)
  }

  Positions { masks: loaded[..used] }
}

inline fn read_strays(edit input: Cursor) -> List<Stray> {
  claim every strays: List<Stray> {
    bytes = strays_bytes(strays)
    if strays.size <= block_size and is_next(old input.rest, bytes) {
      succeeds == (old input.rest.size >= bytes.size)
        and if succeeds {
          identical(result, strays) and input.rest == (old input.rest)[bytes.size..]
        }
    }
  }

  prove every strays: List<Stray> {
    strays.flat_map(stray_bytes).size == stray_size * strays.size
  } by {
    evenly_spaced([], strays, stray_size, stray_bytes)
  }

  count = Int(read_count(edit input))
  load_strays(input.bytes(stray_size * count), count)
}

inline fn read_count(edit input: Cursor) -> u16 {
  claim every count: u16 {
    bytes = count_bytes(count)
    if is_next(old input.rest, bytes) {
      succeeds == (old input.rest.size >= bytes.size)
        and if succeeds {
          result == count and input.rest == (old input.rest)[bytes.size..]
        }
    }
  }

  first = input.u8()
  if first < long_count { return first }

  // Format 1 has no long counts, and this keeps one from passing there.
  long = read_u16(edit input)
  if long < long_count { fail Unreadable.malformed }
  long
}

inline fn load_strays(saved: [u8], count: Size) -> List<Stray> {
  require saved.size == stray_size * count

  claim every strays: List<Stray> {
    if saved == strays.flat_map(stray_bytes) { identical(result, strays) }
  }

  found = List.filled_by(count, i => {
    value = F64.from_bits(saved.load_le64(stray_size * i + 2))
    Stray { position: saved.load_le16(stray_size * i), value }
  })

  prove every strays: List<Stray> {
    if saved == strays.flat_map(stray_bytes) { identical(found, strays) }
  } by {
    evenly_spaced(saved, strays, stray_size, stray_bytes)
  }

  found
}

fn read_float(edit input: Cursor) -> F64 {
  claim every value: F64 {
    bytes = float_bytes(value)
    if is_next(old input.rest, bytes) {
      succeeds == (old input.rest.size >= bytes.size)
        and if succeeds {
          identical(result, value) and input.rest == (old input.rest)[bytes.size..]
        }
    }
  }

  F64.from_bits(read_word(edit input))
}

inline fn read_word(edit input: Cursor) -> u64 {
  claim every word: u64 {
    bytes = le64(word)
    if is_next(old input.rest, bytes) {
      succeeds == (old input.rest.size >= bytes.size)
        and if succeeds {
          result == word and input.rest == (old input.rest)[bytes.size..]
        }
    }
  }

  input.le64()
}

inline fn read_u16(edit input: Cursor) -> u16 {
  claim every number: u16 {
    bytes = le16(number)
    if is_next(old input.rest, bytes) {
      succeeds == (old input.rest.size >= bytes.size)
        and if succeeds {
          result == number and input.rest == (old input.rest)[bytes.size..]
        }
    }
  }

  input.le16()
}
