// Writes packed blocks as bytes, and reads them back. Numbers are little-endian, and floats are
// IEEE 754 doubles.
//
//   4 bytes   "FWB" and the version, 1
//   8         how many values there are
//   8         the error limit
//   …         a block for each 1,024 values, and one for any that are left over
//   4         the CRC-32C of all the bytes before it
//
// A block begins with a byte for its width in bits. If that's 64, its floats follow. Otherwise:
//
//   16        the low and high values
//   1 or 2    for each value, its code
//   2         a bit for each group of 64 values, set if the group has a missing one
//   8         for each such group, a bit for each value, set if it's missing
//   1         how many strays there are
//   10        for each stray in order, its position (2) and its value (8)

import crc
import cursor { Cursor }
import ./accuracy { ErrorLimit }
import ./block { Block, Coded, Codes, Stray, block_size, is_cut_into_blocks, is_well_formed }
import ./grid { Bounds }
import ./missing { Missing, group_size }

const magic = "FWB"
const version = 1
const checksum_size = 4

// The bytes that aren't in any block.
const frame_size = 20 + checksum_size

pub type Unreadable = not_packed | unknown_version(u8) | bad_checksum | malformed

Unreadable is Shown {
  fn text(self) -> Text {
    match self {
      :not_packed => "these bytes aren't packed measurements"
      :unknown_version(found) =>
        "the measurements are in format {found}, and only {version} is known"
      :bad_checksum => "the packed measurements have been changed or cut short"
      :malformed => "the packed measurements have a valid checksum, but were written wrongly"
    }
  }
}

pub data Contents { size: Size, max_error: ErrorLimit, blocks: List<Block> }

pub fn written_size(blocks: [Block]) -> Int { frame_size + blocks.sum(written_block_size) }

fn written_block_size(block: Block) -> Int {
  match block {
    :exact(values) => 1 + 8 * values.size
    :coded(coded) => 1 + written_coded_size(coded)
  }
}

fn written_coded_size(coded: Coded) -> Int {
  code_bytes = coded.codes.size() * (coded.codes.width().bits / 8)
  groups = coded.missing.masks.count(mask => mask != 0)
  16 + code_bytes + 2 + 8 * groups + 1 + 10 * coded.strays.size
}

pub fn write(size: Size, max_error: ErrorLimit, blocks: [Block]) -> List<u8> {
  claim result.size == written_size(blocks)

  var out = concat([magic, [version]])
  out.reserve(written_size(blocks))
  out.put_le_i64(size)
  out.put_le64(max_error.bits())
  for done, block in blocks {
    invariant out.size == 20 + blocks[..done].sum(written_block_size)

    write_block(block, edit out)
  }

  out.put_le32(crc.crc32c(0, out))
  out
}

fn write_block(block: Block, edit out: List<u8>) {
  claim out.size == old out.size + written_block_size(block)

  out.push(block.bits())
  match block {
    :exact(values) => out.put_le64s(values, value => value.bits())
    :coded(coded) => write_coded(coded, edit out)
  }
}

fn write_coded(coded: Coded, edit out: List<u8>) {
  claim out.size == old out.size + written_coded_size(coded)

  out.put_le64(coded.bounds.low.bits())
  out.put_le64(coded.bounds.high.bits())
  match coded.codes {
    :eight(codes) => out.extend(codes)
    :sixteen(codes) => out.put_le16s(codes, code => code)
  }

  var groups = u16(0)
  for group, mask in coded.missing.masks {
    if mask != 0 { groups |= u16(1) << group }
  }

  out.put_le16(groups)
  for mask in coded.missing.masks {
    if mask != 0 { out.put_le64(mask) }
  }

  out.push(u8(coded.strays.size))
  for stray in coded.strays {
    out.put_le16(stray.position)
    out.put_le64(stray.value.bits())
  }
}

pub fn read(bytes: [u8]) -> Contents fails Unreadable {
  claim never panics
  claim if succeeds { is_cut_into_blocks(result.size, result.blocks) }

  [found, ..] = bytes.strip_prefix(magic) else fail :not_packed
  if found != version { fail :unknown_version(found) }
  if bytes.size < frame_size { fail :bad_checksum }
  end = bytes.size - checksum_size
  if crc.crc32c(0, bytes[..end]) != bytes.load_le32(end) { fail :bad_checksum }

  read_contents(bytes[magic.size + 1..end]) catch _ { fail :malformed }
}

// The size isn't trusted, so memory is only set aside for blocks that have been read.
fn read_contents(bytes: [u8]) -> Contents {
  claim if succeeds { is_cut_into_blocks(result.size, result.blocks) }

  var input = cursor.new(bytes), blocks = List<Block>()
  size = Size.of(input.le64()) else fail Unreadable.malformed
  max_error = ErrorLimit.of(read_float(edit input)) else fail Unreadable.malformed
  for i in 0..size.ceil_div(block_size) {
    blocks.push(read_block(edit input, min(block_size, size - i * block_size)))
  }

  if not input.is_at_end() { fail Unreadable.malformed }
  Contents { size, max_error, blocks }
}

fn read_block(edit input: Cursor, size: Size) -> Block {
  require size <= block_size

  claim if succeeds { result.size() == size }

  bits = input.u8()
  if bits == 64 {
    return :exact(input.bytes(8 * size).load_le64s(F64.from_bits))
  }

  bounds = Bounds { low: read_float(edit input), high: read_float(edit input) }
  codes: Codes = match bits {
    8 => :eight(input.bytes(size))
    16 => :sixteen(input.bytes(2 * size).load_le16s(code => code))
    else => fail Unreadable.malformed
  }

  var missing = Missing {}
  groups = input.le16()
  for group in 0..block_size / group_size {
    if (groups >> group) & 1 == 1 { missing.add_group(group, input.le64()) }
  }

  strays = List.filled_by(input.u8(), _ => {
    Stray { position: input.le16(), value: read_float(edit input) }
  })

  if not is_well_formed(size, missing, strays) { fail Unreadable.malformed }
  :coded(Coded { bounds, codes, missing, strays })
}

fn read_float(edit input: Cursor) -> F64 { F64.from_bits(input.le64()) }
