// Stores lists of measurements as small integers, within an error limit that the caller chooses.
//
//     packed = fewerbits.pack(temperatures, max_error: 0.05)
//     restored = packed.unpack()
//
// `pack_relative` takes the limit as a fraction of each value, and `loosen` makes a packed list
// smaller by giving it a looser one.
//
// A missing value is a NaN. Missing values, zeros and infinities come back exactly.

pub module

import parallel
import ./accuracy { is_faithful, is_same_kind }
import ./block
import ./fast
import ./fast_unpack
import ./format
import ./grid
import ./loosening { has_stayed_near, is_loosening, values_of }
import ./packing { is_packing }
import ./plain
import ./positions
import ./report
import ./scale
import ./sizes

// How many values each block holds, apart from the last.
pub const block_size = block.block_size

pub type ErrorLimit = accuracy.ErrorLimit
pub type Fraction = accuracy.Fraction
pub type Limit = accuracy.Limit
pub type Report = report.Report
pub type Unreadable = format.Unreadable

// A caller only needs these to look inside a block.
pub type Block = block.Block
pub type Coded = block.Coded
pub type Codes = block.Codes
pub type Bounds = grid.Bounds
pub type Positions = positions.Positions
pub type Scale = scale.Scale
pub type Stray = block.Stray

// Another name for `Positions`, which callers may still use. The type holds a block's signs too.
pub type Missing = Positions

pub type Packed {
  pub readonly size: Size,
  pub readonly limit: Limit,
  pub readonly blocks: List<Block>,
}
  claim block.is_cut_into_blocks(@size, @blocks) and block.are_on(Scale.of(@limit), @blocks)

// Both give the same result. The plain one is far slower, and is there to check the other against.
pub type Packer = vector | plain

pub data BadErrorLimit { max_error: F64 }

BadErrorLimit is Shown {
  fn text(self) -> Text {
    "the error limit has to be finite and at least 0, but is {@max_error}"
  }
}

pub data BadFraction { fraction: F64 }

BadFraction is Shown {
  fn text(self) -> Text {
    "a relative limit has to be a fraction below 1, such as 0.01 for 1%, "
      + "and at least 0, but is {@fraction}"
  }
}

pub data BadLooserLimit { current: Limit, wanted: F64 }

BadLooserLimit is Shown {
  fn text(self) -> Text {
    kind = if @current is :absolute(_) { "finite" } else { "a fraction below 1" }
    "the new limit has to be {kind} and at least the list's own, which is {@current.number()}, "
      + "but is {@wanted}"
  }
}

// Packs the values so that each comes back within `max_error`, which is in the values' own unit.
pub fn pack(values: [F64], max_error: F64, packer: Packer = :vector) -> Packed fails BadErrorLimit {
  claim succeeds == (max_error >= 0.0 and max_error.is_finite())
  claim if succeeds {
    result.size == values.size and every i, value in values {
      result.get(i) is some(restored) and is_faithful(restored, value, :absolute(max_error))
    }
  }

  // Each block has the narrowest form that passes its check, with the best bounds for that width.
  claim if succeeds {
    identical(result.limit, :absolute(max_error)) and every i, each in result.blocks {
      is_packing(each, values_in_block(values, i), :absolute(max_error))
    }
  }

  claim never panics
  claim terminates

  limit = Limit.absolute(ErrorLimit.of(max_error) else fail BadErrorLimit { max_error })
  pack_within(values, limit, packer)
}

// Packs the values so that each comes back within a fraction of its own magnitude, such as 0.01 for
// 1%.
pub fn pack_relative(values: [F64], fraction: F64, packer: Packer = :vector) -> Packed
    fails BadFraction {
  claim succeeds == (0.0 <= fraction < 1.0)
  claim if succeeds {
    result.size == values.size and every i, value in values {
      result.get(i) is some(restored) and is_faithful(restored, value, :relative(fraction))
    }
  }

  // No number changes sign, and none becomes zero or infinite.
  claim if succeeds {
    every i, value in values {
      result.get(i) is some(restored) and is_same_kind(restored, value)
    }
  }

  claim if succeeds {
    identical(result.limit, :relative(fraction)) and every i, each in result.blocks {
      is_packing(each, values_in_block(values, i), :relative(fraction))
    }
  }

  claim never panics
  claim terminates

  limit = Limit.relative(Fraction.of(fraction) else fail BadFraction { fraction })
  pack_within(values, limit, packer)
}

fn pack_within(values: [F64], limit: Limit, packer: Packer) -> Packed {
  count = values.size.ceil_div(block_size)
  blocks = make_blocks(count, i => pack_block(values_in_block(values, i), limit, packer))
  Packed { size: values.size, limit, blocks }
}

// Makes each of a list's blocks from its index, on several cores if there are enough to share.
inline fn make_blocks(count: Size, make: pure fn(Int) -> Block) -> List<Block> {
  if count < block.min_parallel_blocks {
    List.filled_by(count, i => make(i))
  } else {
    parallel.filled_by(count, i => make(i))
  }
}

fn pack_block(values: [F64], limit: Limit, packer: Packer) -> Block {
  require values.size <= block_size

  claim result.size() == values.size and is_packing(result, values, limit)
  claim every i, value in values { is_faithful(result.at(i), value, limit) }
  claim never panics

  // Their results can't tell the packers apart, so this says that the other one isn't run.
  claim if packer is :vector { plain.pack_block never called }
  claim if packer is :plain { fast.pack_block never called }

  match packer {
    :vector => fast.pack_block(values, limit)
    :plain => plain.pack_block(values, limit)
  }
}

internal fn values_in_block(values: [F64], index: Size) -> [F64] {
  require index * block_size <= values.size

  values[index * block_size..min((index + 1) * block_size, values.size)]
}

// Returns a list that's no larger, and whose values are within a looser limit of those that were
// first packed. The limit is of this list's own kind: an amount, or a fraction of each value.
pub fn Packed.loosen(self, limit: F64, packer: Packer = :vector) -> Packed fails BadLooserLimit {
  claim succeeds == match @limit {
    :absolute(max_error) => max_error <= limit and limit.is_finite()
    :relative(fraction) => fraction <= limit < 1.0
  }

  claim if succeeds {
    result.size == @size
      and result.limit.number() == limit
      and (result.limit is :absolute(_)) == (@limit is :absolute(_))
  }

  claim if limit == @limit.number() { succeeds and identical(result, self) }
  claim if succeeds and limit != @limit.number() {
    every i, each in result.blocks { is_loosening(each, @blocks[i], @limit, result.limit) }
  }

  // No value moves farther than its block's check allows.
  claim if succeeds and limit != @limit.number() {
    every i, each in result.blocks { has_stayed_near(each, @blocks[i], @limit, result.limit) }
  }

  claim never panics
  claim terminates

  looser = @limit.loosened_to(limit) else fail BadLooserLimit { current: @limit, wanted: limit }
  if limit == @limit.number() { return self }

  blocks = make_blocks(@blocks.size, i => loosen_block(@blocks[i], @limit, looser, packer))
  Packed { size: @size, limit: looser, blocks }
}

// Restored values have used up part of the new limit already. An exact block's haven't, since they
// are the originals. To keep that true, a coded block never becomes an exact one.
fn loosen_block(before: Block, from: Limit, to: Limit, packer: Packer) -> Block {
  require before.size() <= block_size

  claim result.size() == before.size() and is_loosening(result, before, from, to)
  claim has_stayed_near(result, before, from, to)
  claim if block.is_on(Scale.of(to), before) { block.is_on(Scale.of(to), result) }
  claim never panics

  repacked = match before {
    :exact(values) => pack_block(values, to, packer)
    :coded(_) => pack_block(unpack_block(before, packer), from.room_until(to), packer)
  }

  is_smaller = sizes.written_block_size(repacked) < sizes.written_block_size(before)
  if is_smaller and repacked is :coded(_) { repacked } else { before }
}

fn unpack_block(packed: Block, packer: Packer) -> List<F64> {
  claim identical(result, values_of(packed))
  claim if packer is :vector { plain.unpack_block never called }
  claim if packer is :plain { fast_unpack.unpack_block never called }

  var values = List<F64>()
  values.reserve_exact(packed.size())
  match packer {
    :vector => fast_unpack.unpack_block(packed, edit values)
    :plain => plain.unpack_block(packed, edit values)
  }

  values
}

// Restores one value, without unpacking the rest of its block.
pub fn Packed.get(self, index: Int) -> F64? {
  claim (result is not none) == (0 <= index < @size)
  claim never panics
  claim terminates

  if not (0 <= index < @size) { return none }
  @blocks[index / block_size].at(index % block_size)
}

// Restores all the values.
pub fn Packed.unpack(self) -> List<F64> {
  claim result.size == @size
  claim every i, value in result { identical(@get(i), some(value)) }
  claim never panics
  claim terminates

  var values = List<F64>()
  values.reserve_exact(@size)
  for done, each in @blocks {
    invariant values.size == min(done * block_size, @size)

    if @blocks.get(done + 1) is some(next) { next.prefetch() }
    fast_unpack.unpack_block(each, edit values)
  }

  values
}

// Says how much space was saved, and which forms the blocks took.
pub fn Packed.report(self) -> Report {
  claim result.packed_bytes == @to_bytes().size
  claim result.values == @size and result.original_bytes == 8 * @size
  claim result.saved_bytes() == 8 * @size - @to_bytes().size
  claim identical(result.ratio(), F64(8 * @size) / F64(@to_bytes().size))
  claim result.eight_bit_blocks
    == @blocks.count(it => it is :coded(coded) and coded.codes is :eight(_))
  claim result.sixteen_bit_blocks
    == @blocks.count(it => it is :coded(coded) and coded.codes is :sixteen(_))
  claim result.exact_blocks == @blocks.count(it => it is :exact(_))
  claim result.strays == @blocks.sum(it => if it is :coded(coded) { coded.strays.size } else { 0 })
  claim result.missing == @blocks.sum(report.missing_in)
  claim if @limit is :relative(fraction) {
    result.relative_limit == fraction
  } else {
    result.relative_limit is none
  }

  claim never panics
  claim terminates

  Report.of(@size, @limit, @blocks)
}

// Returns bytes to save or send, in the format that format.stet describes.
pub fn Packed.to_bytes(self) -> List<u8> {
  claim result == format.saved_bytes(@size, @limit, @blocks)
  claim never panics
  claim terminates

  format.write(@size, @limit, @blocks)
}

// Reads what `to_bytes` returned, and refuses bytes that have been damaged since.
pub fn Packed.from_bytes(bytes: [u8]) -> Packed fails Unreadable {
  claim if succeeds { format.has_checksum(bytes) }
  claim never panics
  claim terminates

  format.Contents { size, limit, blocks } = format.read(bytes)
  Packed { size, limit, blocks }
}
