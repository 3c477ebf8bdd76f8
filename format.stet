// Describes the bytes that a list is saved as. writer.stet writes them, and reader.stet reads them
// back. Numbers are little-endian, and floats are IEEE 754 doubles.
//
//   4 bytes   "FWB" and the format's number, 1, 2 or 3
//   8         how many values there are
//   8         the error limit, which is relative in format 3 and absolute in the others
//   …         a block for each 1,024 values, and one for any that are left over
//   4         the CRC-32C of all the bytes before it
//
// A block begins with a byte for its width in bits. If that's 64, its floats follow. Otherwise:
//
//   16        the low and high values
//   1 or 2    for each value, its code
//   2         a bit for each group of 64 values, set if the group has a missing one
//   8         for each such group, a bit for each value, set if it's missing
//   1 or 3    how many strays there are: one byte for up to 254, or else 255 and two bytes
//   10        for each stray in order, its position (2) and its value (8)
//   2 + …     in format 3 alone, which values are negated, in the same form as which are missing
//
// In format 1, up to a tenth of a block's values may be strays, and in format 2 up to half.
// That's the only difference, so format 1 is written wherever it will do, for the sake of older
// readers. Format 3 allows up to half too, and its low and high values are points on the
// logarithmic scale (scale.stet).

part writer, reader, layout, proofs/format

import crc
import cursor { Cursor }
import masks
import ./accuracy { ErrorLimit, Fraction, Limit }
import ./block {
  Block, Coded, Codes, Stray, are_on, block_size, is_cut_into_blocks, is_on, is_well_formed,
  max_strays,
}
import ./grid { Bounds, Width }
import ./positions { Positions, group_size }
import ./scale { Scale }
import ./sizes {
  bounds_size, checksum_size, frame_size, header_size, long_count, stray_size, written_block_size,
  written_coded_size, written_codes_size, written_positions_size, written_size, written_strays_size,
}

const magic = "FWB"

table Format  | number: u8 | scale: Scale {
  few_strays  | 1          | :linear
  many_strays | 2          | :linear
  relative    | 3          | :logarithmic
}

// `unknown_version` holds a format's number. Callers match on that name, so it has to stay.
pub type Unreadable = not_packed | unknown_version(u8) | bad_checksum | malformed

Unreadable is Shown {
  fn text(self) -> Text {
    match self {
      :not_packed => "these bytes aren't packed measurements"
      :unknown_version(found) => {
        latest = Format.all[Format.all.size - 1]
        "the measurements are in format {found}, and the latest known is {latest.number}"
      }
      :bad_checksum => "the packed measurements have been changed or cut short"
      :malformed => "the packed measurements have a valid checksum, but were written wrongly"
    }
  }
}

pub data Contents { size: Size, limit: Limit, blocks: List<Block> }

// The earliest format that can hold a list.
fn Format.needed_for(limit: Limit, blocks: [Block]) -> Format {
  claim result.number == format_number(limit, blocks)

  if limit is :relative(_) { return :relative }
  if blocks.any(has_many_strays) { :many_strays } else { :few_strays }
}

fn has_many_strays(block: Block) -> Bool {
  block is :coded(coded) and coded.strays.size > max_strays(block.size(), :tenth)
}
