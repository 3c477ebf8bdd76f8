// Says how many bytes a list and its parts take in the format that format.stet describes, without
// writing them. The packers and `loosen` choose among a block's forms by these.
import ./block { Block, Coded, block_size, is_cut_into_blocks }
import ./grid { Width }
import ./positions { Positions }

// "FWB" and the format's number, how many values there are, and the limit.
pub const header_size = 4 + 8 + 8
pub const checksum_size = 4

// The bytes that aren't in any block.
pub const frame_size = header_size + checksum_size

pub const bounds_size = 2 * 8
pub const stray_size = 10

// In place of a count of strays, this byte says that a longer one follows.
pub const long_count = 255

pub fn written_size(blocks: [Block]) -> Int {
  proved require any size: Size { is_cut_into_blocks(size, blocks) }

  claim never panics

  proof sum_bounds(blocks, written_block_size, 0, 1 + 8 * block_size)
  frame_size + blocks.sum(written_block_size)
}

pub fn written_block_size(block: Block) -> Int {
  match block {
    :exact(values) => written_exact_size(values.size)
    :coded(coded) => 1 + written_coded_size(coded)
  }
}

pub fn written_exact_size(size: Size) -> Int { 1 + 8 * size }

// A block of this size and width that has more strays than this takes more than `bytes`.
pub fn room_for_strays(size: Size, width: Width, bytes: Size) -> Int {
  require size <= block_size

  claim every coded: Coded {
    if coded.codes.size() == size and coded.codes.width() == width and coded.strays.size > result {
      written_block_size(:coded(coded)) > bytes
    }
  }

  (bytes - written_codes_size(size, width)) / stray_size
}

pub fn written_coded_size(coded: Coded) -> Int {
  bounds_size
    + written_codes_size(coded.codes.size(), coded.codes.width())
    + written_positions_size(coded.missing)
    + written_strays_size(coded.strays.size)
    + if coded.scale is :linear { 0 } else { written_positions_size(coded.negated) }
}

pub fn written_codes_size(count: Size, width: Width) -> Int { count * (width.bits / 8) }

pub fn written_positions_size(set: Positions) -> Int { 2 + 8 * set.masks.count(mask => mask != 0) }

pub fn written_strays_size(count: Size) -> Int {
  (if count < long_count { 1 } else { 3 }) + stray_size * count
}
