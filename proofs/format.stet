// Facts about runs of bytes, which the writers and readers use.
part of format

// Items that all take the same room can be found by their positions.
proof fn evenly_spaced<T: Exact>(bytes: [u8], items: [T], room: Size, bytes_of: fn(T) -> [u8]) {
  require every item in items { bytes_of(item).size == room }

  claim items.flat_map(bytes_of).size == room * items.size
  claim (bytes == items.flat_map(bytes_of))
    == (bytes.size == room * items.size
      and every i, item in items { appears_at(bytes, bytes_of(item), room * i) })

  if items.size > 0 {
    last = items.size - 1
    front = bytes[..min(room * last, bytes.size)]
    evenly_spaced(front, items[..last], room, bytes_of)
  }
}

proof fn checksum_continues(bytes: [u8], at: Size) {
  require at <= bytes.size

  claim crc.crc32c_of(crc.crc32c_of(0, bytes[..at]), bytes[at..]) == crc.crc32c_of(0, bytes)
}

proof fn next_in_turn(input: [u8], first: [u8], second: [u8]) {
  about is_next(input, first + second)

  claim if is_next(input, first + second) {
    is_next(input, first) and if input.size >= first.size { is_next(input[first.size..], second) }
  }
}

spec fn are_next_masks(input: [u8], groups: u64, set: Positions) -> Bool {
  set.is_within(block_size)
    and groups == used_groups(set.masks)
    and is_next(input, set.masks.flat_map(mask_bytes))
}

// Whether the first `used` masks have been read from `start` into `loaded`, which leaves `rest`.
spec fn has_read_masks(
  set: Positions,
  start: [u8],
  rest: [u8],
  groups: u64,
  loaded: [u64],
  used: Int,
) -> Bool {
  saved = set.masks
  0 <= used <= saved.size <= loaded.size
    and loaded.size == 16
    and (every k in 0..64 {
      has_bit(groups, k) == (used <= k < saved.size and saved[k] != 0)
    })
    and (every k in 0..16 {
      loaded[k] == if k < used { saved[k] } else { 0 }
    })
    and saved[..used].flat_map(mask_bytes).size <= start.size
    and rest == start[saved[..used].flat_map(mask_bytes).size..]
}

// Whether the first group's mask comes next, and what reading it leads to.
spec fn is_ready_for_mask(
  set: Positions,
  start: [u8],
  rest: [u8],
  groups: u64,
  loaded: [u64],
) -> Bool {
  group = masks.first_set_bit(groups)
  mask = set.masks.get(group) else return false
  if mask == 0 or group >= loaded.size or not is_next(rest, le64(mask)) { return false }
  if rest.size < 8 { return start.size < set.masks.flat_map(mask_bytes).size }
  later = masks.clear_first_set_bit(groups)
  has_read_masks(set, start, rest[8..], later, loaded.with_item_at(group, mask), group + 1)
}

proof fn mask_comes_next(
  set: Positions,
  start: [u8],
  rest: [u8],
  groups: u64,
  loaded: [u64],
  used: Int,
) {
  require is_next(start, set.masks.flat_map(mask_bytes)), groups != 0
  require has_read_masks(set, start, rest, groups, loaded, used)

  claim is_ready_for_mask(set, start, rest, groups, loaded)

  saved = set.masks
  group = masks.first_set_bit(groups)
  prove used <= group < saved.size and saved[group] != 0
  prove every k in used..group + 1 {
    saved[..k].flat_map(mask_bytes).size == saved[..used].flat_map(mask_bytes).size
  }

  item_comes_next(start, saved, group, mask_bytes)
}

proof fn all_masks_are_read(set: Positions, start: [u8], rest: [u8], loaded: [u64], used: Int) {
  require set.is_within(block_size), has_read_masks(set, start, rest, 0, loaded, used)

  claim used == set.masks.size and loaded[..used] == set.masks
}

spec fn is_item_next<T: Exact>(input: [u8], items: [T], at: Size, bytes_of: fn(T) -> [u8]) -> Bool {
  item = items.get(at) else return false
  from = items[..at].flat_map(bytes_of).size
  to = items[..at + 1].flat_map(bytes_of).size
  to == from + bytes_of(item).size
    and to <= items.flat_map(bytes_of).size
    and if from <= input.size { is_next(input[from..], bytes_of(item)) }
}

proof fn item_comes_next<T: Exact>(input: [u8], items: [T], at: Size, bytes_of: fn(T) -> [u8]) {
  require at < items.size, is_next(input, items.flat_map(bytes_of))

  claim is_item_next(input, items, at, bytes_of)

  prove items.flat_map(bytes_of)
    == items[..at + 1].flat_map(bytes_of) + items[at + 1..].flat_map(bytes_of)
}

spec fn are_next_blocks(input: [u8], size: Size, scale: Scale, blocks: [Block]) -> Bool {
  is_cut_into_blocks(size, blocks)
    and are_on(scale, blocks)
    and is_next(input, blocks.flat_map(block_bytes))
}

pub proof fn checksum_shows_change(bytes: [u8], at: Size, byte: u8) {
  require has_checksum(bytes), at < bytes.size, byte != bytes[at]

  claim not has_checksum(bytes.with_item_at(at, byte))

  end = bytes.size - checksum_size
  if at < end { crc.crc32c_shows_change(0, bytes[..end], at, byte) }
}
