// The rules that take more than one call to state. Nothing runs these, and `stet prove` proves
// them.
part proofs/counts, proofs/reach

import ./choice
import ./encoding
import ./fewerbits { Block, ErrorLimit, Packed, block_size, pack, values_in_block }
import ./format
import ./grid { Bounds, Grid, Width, needs_step }
import ./packing { is_packing }
import ./report { missing_in }

// The SIMD and plain versions produce the same integers, bounds, strays and missing values.
pub proof fn both_packers_agree(values: [F64], max_error: ErrorLimit) {
  claim identical(pack(values, max_error, :vector), pack(values, max_error, :plain))

  // Both meet packing.stet, which allows only one block for any values.
  vector = pack(values, max_error, :vector)
  plain = pack(values, max_error, :plain)
  prove every i, block in vector.blocks { identical(block, plain.blocks[i]) } by {
    packing.only_one_packing(block, plain.blocks[i], values_in_block(values, i), max_error)
  }
}

// A block whose values are close together is never widened. This goes by the data alone.
pub proof fn close_values_stay_narrow(
  values: [F64],
  max_error: ErrorLimit,
  index: Size,
  range: Bounds,
) {
  require index * block_size < values.size,
    is_mostly_in(values_in_block(values, index), range, max_error)

  spec spread = range.high - range.low

  claim pack(values, max_error).blocks[index].bits()
    <= if spread <= 505.0 * max_error {
      8
    } else if spread <= 131_000.0 * max_error {
      16
    } else {
      64
    }

  close_block_stays_narrow(
    pack(values, max_error).blocks[index],
    values_in_block(values, index),
    max_error,
    range,
  )
}

// Whether all but a tenth of the values are zero, missing or in a range, and those in the range
// outnumber any others. The limit can't be down among the range's last digits.
spec fn is_mostly_in(values: [F64], range: Bounds, max_error: F64) -> Bool {
  outliers = count_outliers(values, range)
  inside = values.count(value => value != 0.0 and range.low <= value <= range.high)
  range.low <= range.high
    and 10 * outliers <= values.size
    and (outliers == 0 or outliers < inside)
    and 1e-30 <= max_error <= 1e30
    and range.low.abs() <= 1e12 * max_error
    and range.high.abs() <= 1e12 * max_error
}

spec fn count_outliers(values: [F64], range: Bounds) -> Int {
  values.count(value => is_outlier(value, range))
}

spec fn is_outlier(value: F64, range: Bounds) -> Bool {
  value != 0.0 and (value < range.low or value > range.high)
}

// What's saved loads back the same, to the last bit.
pub proof fn saved_bytes_load_back(packed: Packed) {
  claim identical(Packed.from_bytes(packed.to_bytes()), packed)
}

pub proof fn bytes_cut_short_or_added_to_are_refused(packed: Packed, bytes: [u8]) {
  spec saved = packed.to_bytes()

  claim if bytes.size != saved.size and (saved.starts_with(bytes) or bytes.starts_with(saved)) {
    Packed.from_bytes(bytes) fails _
  }
}

pub proof fn a_changed_byte_is_refused(packed: Packed, at: Size, byte: u8) {
  spec saved = packed.to_bytes()

  claim if at < saved.size and byte != saved[at] {
    Packed.from_bytes(saved.with_item_at(at, byte)) fails _
  }

  if at < saved.size and byte != saved[at] { format.checksum_shows_change(saved, at, byte) }
}

// The report counts the caller's own missing values, whichever forms the blocks took.
pub proof fn report_counts_what_was_missing(values: [F64], max_error: ErrorLimit) {
  claim pack(values, max_error).report().missing == values.count(value => value.is_nan())

  blocks_count_what_was_missing(pack(values, max_error).blocks, values, max_error)
}
