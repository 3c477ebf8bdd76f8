// The format again, for proofs: the bytes that each part is saved as. Each writer claims to add
// those, and each reader to turn them back into the same value.
part of format

spec fn Contents.is_valid(self) -> Bool {
  is_cut_into_blocks(@size, @blocks) and are_on(Scale.of(@limit), @blocks)
}

pub spec fn saved_bytes(size: Size, limit: Limit, blocks: [Block]) -> [u8] {
  body = magic.bytes + [format_number(limit, blocks)] + contents_bytes(size, limit, blocks)
  body + le32(crc.crc32c_of(0, body))
}

spec fn format_number(limit: Limit, blocks: [Block]) -> u8 {
  fits_first = every block in blocks {
    if block is :coded(coded) { 10 * coded.strays.size <= coded.codes.size() }
  }

  if limit is :relative(_) { 3 } else if fits_first { 1 } else { 2 }
}

spec fn contents_bytes(size: Size, limit: Limit, blocks: [Block]) -> [u8] {
  le64(u64(size)) + float_bytes(limit.number()) + blocks.flat_map(block_bytes)
}

spec fn block_bytes(block: Block) -> [u8] {
  opaque

  match block {
    :exact(values) => [u8(64)] + values.flat_map(float_bytes)
    :coded(coded) => [coded.codes.width().bits] + coded_bytes(coded)
  }
}

spec fn coded_bytes(coded: Coded) -> [u8] {
  opaque

  bounds_bytes(coded.bounds)
    + codes_bytes(coded.codes)
    + positions_bytes(coded.missing)
    + strays_bytes(coded.strays)
    + if coded.scale is :linear { [] } else { positions_bytes(coded.negated) }
}

spec fn bounds_bytes(bounds: Bounds) -> [u8] {
  opaque

  float_bytes(bounds.low) + float_bytes(bounds.high)
}

spec fn codes_bytes(codes: Codes) -> [u8] {
  opaque

  match codes {
    :eight(narrow) => narrow
    :sixteen(wide) => wide.flat_map(le16)
  }
}

spec fn positions_bytes(set: Positions) -> [u8] {
  opaque

  le16(used_groups(set.masks)) + set.masks.flat_map(mask_bytes)
}

spec fn used_groups(group_masks: [u64]) -> u16 {
  claim every k in 0..64 {
    has_bit(result, k) == (k < min(group_masks.size, 16) and group_masks[k] != 0)
  }

  last = group_masks.last() else return 0
  earlier = used_groups(group_masks[..group_masks.size - 1])
  if group_masks.size > 16 { earlier } else { earlier | (u16(last != 0) << (group_masks.size - 1)) }
}

spec fn mask_bytes(mask: u64) -> [u8] {
  if mask == 0 { [] } else { le64(mask) }
}

spec fn strays_bytes(strays: [Stray]) -> [u8] {
  opaque

  count_bytes(u16.wrap(strays.size)) + strays.flat_map(stray_bytes)
}

spec fn count_bytes(count: u16) -> [u8] {
  if count < 255 { [u8(count)] } else { [u8(255)] + le16(count) }
}

spec fn stray_bytes(stray: Stray) -> [u8] { le16(stray.position) + float_bytes(stray.value) }
spec fn float_bytes(value: F64) -> [u8] { le64(value.bits()) }
spec fn le16(n: u16) -> [u8] { n.le_bytes() }
spec fn le32(n: u32) -> [u8] { n.le_bytes() }
spec fn le64(n: u64) -> [u8] { n.le_bytes() }

// Whether the input starts with these bytes, or with as many of them as it has room for.
spec fn is_next(input: [u8], bytes: [u8]) -> Bool {
  every i in 0..min(input.size, bytes.size) { input[i] == bytes[i] }
}

pub spec fn has_checksum(bytes: [u8]) -> Bool {
  end = bytes.size - checksum_size
  end >= 0 and bytes[end..] == le32(crc.crc32c_of(0, bytes[..end]))
}
