// The rules that take more than one call to state. Nothing runs these, and `stet prove` proves
// them.
part proofs/counts, proofs/growth, proofs/reach

import ./accuracy
import ./block { Coded, Share }
import ./choice
import ./encoding
import ./fewerbits {
  Block, ErrorLimit, Fraction, Limit, Packed, block_size, pack, pack_relative, values_in_block,
}
import ./format
import ./grid { Bounds, Grid, Width, needs_step }
import ./loosening
import ./packing { is_packing }
import ./plain
import ./positions
import ./report { missing_in }
import ./sizes

// ## Accuracy

// Whether a list has a value within its limit of an original, or in an exact block, the original
// itself. Packing makes this so and loosening keeps it so, and so it holds after any number of
// them.
spec fn stands_for(packed: Packed, index: Size, original: F64) -> Bool {
  packed.get(index) is some(restored)
    and accuracy.is_near(restored, original, packed.limit)
    and if packed.blocks[index / block_size] is :exact(_) { identical(restored, original) }
}

pub proof fn packing_stands_for_the_originals(values: [F64], limit: F64, index: Size) {
  require index < values.size

  claim if pack(values, limit) returns packed { stands_for(packed, index, values[index]) }
  claim if pack_relative(values, limit) returns packed { stands_for(packed, index, values[index]) }
}

pub proof fn loosening_stands_for_the_originals(
  packed: Packed,
  limit: F64,
  index: Size,
  original: F64,
) {
  require stands_for(packed, index, original)

  claim if packed.loosen(limit) returns looser
      and accuracy.is_in_proved_range(original, looser.limit) {
    stands_for(looser, index, original)
  }

  if limit != packed.limit.number()
      and packed.loosen(limit) returns looser
      and accuracy.is_in_proved_range(original, looser.limit) {
    before = packed.blocks[index / block_size]
    after = looser.blocks[index / block_size]
    position = index % block_size
    prove loosening.is_loosening(after, before, packed.limit, looser.limit)
    prove loosening.has_stayed_near(after, before, packed.limit, looser.limit)
    if before is :coded(_) {
      accuracy.errors_add_up(
        after.at(position),
        before.at(position),
        original,
        packed.limit,
        looser.limit,
      )
    }
  }
}

// Unlike accuracy, this is proved for numbers and limits of every size.
pub proof fn loosening_keeps_signs_and_missing_values(packed: Packed, limit: F64, index: Size) {
  claim if packed.loosen(limit) returns looser and packed.get(index) is some(before) {
    looser.get(index) is some(after)
      and after.is_nan() == before.is_nan()
      and if packed.limit is :relative(_) { accuracy.is_same_kind(after, before) }
  }
}

// A relative limit of 0 gives every number back exactly.
pub proof fn a_fraction_of_zero_is_exact(values: [F64], index: Size) {
  require index < values.size, not values[index].is_nan()

  claim if pack_relative(values, 0.0) returns packed {
    identical(packed.get(index), some(values[index]))
  }

  if pack_relative(values, 0.0) returns packed and packed.get(index) is some(restored) {
    accuracy.no_error_is_exact(restored, values[index])
  }
}

// ## The two packers

// The SIMD and plain versions produce the same integers, bounds, strays and missing values.
pub proof fn packers_agree_on_absolute_lists(values: [F64], max_error: ErrorLimit) {
  claim identical(pack(values, max_error, :vector), pack(values, max_error, :plain))

  // Both meet packing.stet, which allows only one block for any values.
  vector = pack(values, max_error, :vector)
  plain = pack(values, max_error, :plain)
  prove every i, block in vector.blocks { identical(block, plain.blocks[i]) } by {
    packing.only_one_packing(
      block,
      plain.blocks[i],
      values_in_block(values, i),
      :absolute(max_error),
    )
  }
}

pub proof fn packers_agree_on_relative_lists(values: [F64], fraction: Fraction) {
  claim identical(pack_relative(values, fraction, :vector), pack_relative(values, fraction, :plain))
}

pub proof fn packers_agree_on_loosened_lists(packed: Packed, limit: F64) {
  claim if packed.loosen(limit, :vector) returns vector
      and packed.loosen(limit, :plain) returns plain {
    identical(vector, plain)
  }

  if limit != packed.limit.number()
      and packed.loosen(limit, :vector) returns vector
      and packed.loosen(limit, :plain) returns plain {
    prove every i, each in vector.blocks { identical(each, plain.blocks[i]) } by {
      loosening.only_one_loosening(
        each,
        plain.blocks[i],
        packed.blocks[i],
        packed.limit,
        vector.limit,
      )
    }
  }
}

// ## Room

// Under an absolute limit, a block whose values are close together is never widened. This goes by
// the data alone.
pub proof fn close_values_stay_narrow(
  values: [F64],
  max_error: ErrorLimit,
  index: Size,
  range: Bounds,
) {
  require index * block_size < values.size,
    is_mostly_in(values_in_block(values, index), range, :tenth, max_error)

  spec spread = range.high - range.low

  claim pack(values, max_error).blocks[index].bits()
    <= if spread <= 505.0 * max_error {
      8
    } else if spread <= 131_000.0 * max_error {
      16
    } else {
      64
    }

  close_block_stays_narrow(
    pack(values, max_error).blocks[index],
    values_in_block(values, index),
    max_error,
    range,
  )
}

// Under an absolute limit, a block keeps its codes while most of its values are close together,
// though its strays may leave little saving. Below 32 values, the floats may really be smaller.
pub proof fn mostly_close_values_take_at_most_sixteen_bits(
  values: [F64],
  max_error: ErrorLimit,
  index: Size,
  range: Bounds,
) {
  require index * block_size + 32 <= values.size,
    is_mostly_in(values_in_block(values, index), range, :half, max_error),
    range.high - range.low <= 131_000.0 * max_error

  spec part = values_in_block(values, index)

  // The proof needs this call's answer, and it only fails to return if memory runs out.
  claim if plain.try_width(part, :sixteen, :half, :absolute(max_error)) returns _ {
    pack(values, max_error).blocks[index].bits() <= 16
  }

  if plain.try_width(part, :sixteen, :half, :absolute(max_error)) returns tried {
    half_close_block_is_coded(pack(values, max_error).blocks[index], tried, part, max_error, range)
  }
}

// Whether all but a share of the values are zero, missing or in a range, and those in the range
// outnumber any others. The limit can't be down among the range's last digits.
spec fn is_mostly_in(values: [F64], range: Bounds, share: Share, max_error: F64) -> Bool {
  outliers = count_outliers(values, range)
  inside = values.count(value => value != 0.0 and range.low <= value <= range.high)
  range.low <= range.high
    and (if share is :tenth { 10 * outliers } else { 2 * outliers }) <= values.size
    and (outliers == 0 or outliers < inside)
    and 1e-30 <= max_error <= 1e30
    and range.low.abs() <= 1e12 * max_error
    and range.high.abs() <= 1e12 * max_error
}

spec fn count_outliers(values: [F64], range: Bounds) -> Int {
  values.count(value => is_outlier(value, range))
}

spec fn is_outlier(value: F64, range: Bounds) -> Bool {
  value != 0.0 and (value < range.low or value > range.high)
}

// Signs are all that a relative block adds to an absolute one that's otherwise the same.
pub proof fn signs_take_little_room(values: [F64], fraction: Fraction, index: Size, other: Coded) {
  require index * block_size < values.size, other.scale is :linear

  spec part = values_in_block(values, index)
  spec room = if part.any(value => value < 0.0) { 8 * part.size.ceil_div(64) } else { 0 }

  claim if pack_relative(values, fraction).blocks[index] is :coded(coded)
      and coded.codes.width() == other.codes.width()
      and coded.codes.size() == other.codes.size()
      and coded.missing == other.missing
      and coded.strays.size == other.strays.size {
    sizes.written_block_size(:coded(coded)) <= sizes.written_block_size(:coded(other)) + 2 + room
  }
}

pub proof fn loosening_never_adds_bytes(packed: Packed, limit: F64) {
  claim if packed.loosen(limit) returns looser { looser.to_bytes().size <= packed.to_bytes().size }
}

// No list saves in more bytes than it did in format 1, and no block takes a wider form.
pub proof fn no_absolute_list_has_grown_since_format_1(
  values: [F64],
  max_error: ErrorLimit,
  earlier: Packed,
) {
  require earlier.size == values.size,
    every i, each in earlier.blocks { was_packing(each, values_in_block(values, i), max_error) }

  claim pack(values, max_error).to_bytes().size <= earlier.to_bytes().size
  claim every i, each in pack(values, max_error).blocks { each.bits() <= earlier.blocks[i].bits() }

  no_blocks_grow(pack(values, max_error).blocks, earlier.blocks, values, max_error)
}

// Format 1 took the first width that passed its check, with the bounds for one of its two reaches,
// and otherwise kept the floats.
spec fn was_packing(earlier: Block, values: [F64], max_error: ErrorLimit) -> Bool {
  match earlier {
    :coded(coded) => {
      width = coded.codes.width()
      encoding.is_encoding(coded, values, coded.bounds, width, :absolute(max_error))
        and 10 * coded.strays.size <= values.size
        and (choice.is_choice(values, width.reach(max_error), :tenth, coded.bounds)
          or choice.is_choice(values, width.sure_reach(max_error), :tenth, coded.bounds))
        and (width is :eight or packing.is_too_narrow(:eight, :tenth, values, :absolute(max_error)))
    }
    :exact(kept) => identical(kept, values) and every width: Width {
      packing.is_too_narrow(width, :tenth, values, :absolute(max_error))
    }
  }
}

// ## Saving

// What's saved loads back the same, to the last bit.
pub proof fn saved_bytes_load_back(packed: Packed) {
  claim identical(Packed.from_bytes(packed.to_bytes()), packed)
}

pub proof fn bytes_cut_short_or_added_to_are_refused(packed: Packed, bytes: [u8]) {
  spec saved = packed.to_bytes()

  claim if bytes.size != saved.size and (saved.starts_with(bytes) or bytes.starts_with(saved)) {
    Packed.from_bytes(bytes) fails _
  }
}

pub proof fn a_changed_byte_is_refused(packed: Packed, at: Size, byte: u8) {
  spec saved = packed.to_bytes()

  claim if at < saved.size and byte != saved[at] {
    Packed.from_bytes(saved.with_item_at(at, byte)) fails _
  }

  if at < saved.size and byte != saved[at] { format.checksum_shows_change(saved, at, byte) }
}

// ## The report

// The report counts the caller's own missing values, whichever forms the blocks took.
pub proof fn absolute_report_counts_what_was_missing(values: [F64], max_error: ErrorLimit) {
  claim pack(values, max_error).report().missing == values.count(value => value.is_nan())

  blocks_count_what_was_missing(pack(values, max_error).blocks, values, :absolute(max_error))
}

pub proof fn relative_report_counts_what_was_missing(values: [F64], fraction: Fraction) {
  claim pack_relative(values, fraction).report().missing == values.count(value => value.is_nan())

  blocks_count_what_was_missing(pack_relative(values, fraction).blocks, values, :relative(fraction))
}
