import random
import sim
import tasks
import ./block { min_parallel_blocks }
import ./checks { checked, outcome, pack_at }
import ./helpers { absolute_sample, counting, hundredths, relative_sample, samples, with_failures }

test "any floats come back as promised" (
  values: List<F64>,
  amount: ErrorLimit,
  fraction: Fraction,
) {
  for limit in [Limit.absolute(amount), :relative(fraction)] { _ = checked(values, limit) }
}

test "awkward measurements come back as promised" (seed: u32) {
  for measured in samples(seed) { _ = checked(measured.values, measured.limit) }
}

test "the largest and smallest floats come back as promised" {
  extremes = [F64.max_value(), F64.min_value(), 5e-324, -5e-324, 1.0, 0.0, -0.0, F64.nan()]
  values = List.filled_by(80, i => extremes[i % 8])
  _ = checked(values, :absolute(each(0.0, 5e-324, 1.0, 1e306, F64.max_value())))
}

test "a value whose error only rounds down to the limit is kept as a stray" {
  // The steps are the odd numbers, and both tiny values get the one at -1.
  values = [-1.0, 505.0, 1e-30, -1e-30] + List.filled(6, 7.0)
  expect pack(values, 1.0, each(Packer.all)).unpack()[..4] == [-1.0, 505.0, 1e-30, -1.0]
}

test "a list is cut into full blocks and a last one" {
  expect pack([], 0.1).blocks.is_empty() and pack([], 0.1).unpack().is_empty()
  expect pack(List.filled(1024, 1.0), 0.1).blocks.map(it => it.size()) == [1024]
  expect pack(List.filled(2049, 1.0), 0.1).blocks.map(it => it.size()) == [1024, 1024, 1]
}

test "each block gets its own width" {
  var rng = random.new(1)
  spreads = [1e6, 1.0, 100.0]
  values = List.filled_by(3 * block_size, i => spreads[i / block_size] * rng.float())
  expect pack(values, 0.01).blocks.map(it => it.bits()) == [64, 8, 16]
  _ = checked(values, :absolute(0.01))
}

// This goes by the data alone, and knows nothing of how the bounds are chosen.
test "odd values don't widen a block whose others are close together" (seed: u32, is_wide: Bool) {
  var rng = random.new(seed)
  size = 1 + rng.below(block_size)
  low = 1e4 * rng.normal()
  spread = 0.01 * if is_wide { 131_000.0 } else { 505.0 }
  var values = List.filled_by(size, i => {
    if i < size / 10 { return low + spread * rng.normal().ldexp(rng.below(30)) }
    rng.choice([0.0, -0.0, F64.nan()] + List.filled(9, low + spread * rng.float())) else 0.0
  })

  rng.shuffle(edit values)
  expect pack(values, 0.01).blocks[0].bits() <= if is_wide { 16 } else { 8 }
}

// The steps are then 0.02 apart, so every other reading is off by the limit, give or take rounding.
test "one value at the very end of a width's reach doesn't widen the block" {
  (last, stride, bits) = each((506, 3, 8), (131_066, 999, 16))
  first = each(100, 1750, 300_000, 1_000_000)
  values = List.filled_by(100, i => F64(first + if i == 7 { last } else { stride * i }) / 100.0)
  for packer in Packer.all { expect pack(values, 0.01, packer).blocks[0].bits() == bits }
  _ = checked(values, :absolute(0.01))
}

// The outcome of one block under an absolute limit, and its bounds if it has codes.
fn outcome_and_bounds(values: [F64], max_error: F64 = 0.01) -> ((u8, Int, Int), Bounds?) {
  packed = checked(values, :absolute(max_error))
  (outcome(packed), if packed.blocks[0] is :coded(coded) { coded.bounds } else { none })
}

fn between(low: F64, high: F64) -> Bounds? { Bounds { low, high } }

test "closer bounds are used if they give fewer strays, even though the first passed" {
  // The bounds 17 and 22.06 give 72 strays.
  expect outcome_and_bounds(hundredths()) == ((8, 2, 1088), between(17.0, 22.05))
}

test "the first bounds are kept if closer ones give as many strays, or more" {
  counts = List.filled_by(block_size, i => F64(1 + i % 507))
  expect outcome_and_bounds(counts, 1.0) == ((8, 0, 1068), between(1.0, 507.0))

  // The bounds 1 and 506.5 would restore 507 too, so only the infinity is a stray either way.
  odd = [1.0, 506.5, 507.0, F64.infinity()] + List.filled(16, 7.0)
  expect outcome_and_bounds(odd, 1.0) == ((8, 1, 74), between(1.0, 507.0))

  // The bounds 1 and 7 would lose 507.
  expect outcome_and_bounds(odd.filter(value => value != 506.5) + [7.0], 1.0)
    == ((8, 1, 74), between(1.0, 507.0))
}

test "a block that fails both widths takes more strays, and keeps its saving" {
  expect outcome_and_bounds(with_failures(102)) == ((8, 102, 2088), between(20.0, 20.99))
  expect outcome_and_bounds(with_failures(103)) == ((8, 103, 2098), between(20.0, 20.99))
  expect outcome_and_bounds(with_failures(512)) == ((8, 512, 6190), between(-9999.0, -9999.0))
  expect outcome_and_bounds(with_failures(900)) == ((8, 124, 2308), between(-9999.0, -9999.0))

  wide = List.filled(200, 1e9) + counting()[200..]
  expect outcome_and_bounds(wide) == ((16, 200, 4092), between(300.0, 1123.0))
}

test "a block keeps its floats if more than half would be strays" {
  expect outcome_and_bounds(List.filled_by(block_size, i => [-9999.0, 20.0, 9999.0][i % 3]))
    == ((64, 0, 8217), none)

  // Half of 1,023 is rounded down.
  for (strays, bits) in [(511, 8), (512, 64)] {
    values = List.filled_by(1023, i => if i < strays { F64.infinity() } else { 20.0 })
    expect checked(values, :absolute(0.01)).blocks[0].bits() == bits
  }
}

test "a short block takes strays only if that makes it smaller" {
  infinity = F64.infinity()
  expect outcome_and_bounds([1.0, 2.0, 3.0, 4.0, infinity, 1.0, 2.0, 3.0, 4.0])
    == ((8, 1, 63), between(1.0, 4.0))
  expect outcome_and_bounds([1.0, infinity]) == ((64, 0, 41), none)
}

test "a tie in bytes goes to the narrower form" {
  // At eight bits, these take as many bytes as their floats.
  tied = List.filled(3, F64.infinity()) + List.filled(4, 1.0)
  expect outcome_and_bounds(tied) == ((8, 3, 24 + 1 + 8 * 7), between(1.0, 1.0))

  // Sixteen bits take 100 more bytes for these codes, and ten fewer for each 500 that they hold.
  for (far, bits) in [(10, 8), (11, 16)] {
    values = List.filled(20, 1e9) + List.filled(far, 500.0) + List.filled(80 - far, 1.0)
    expect checked(values, :absolute(0.01)).blocks[0].bits() == bits
  }
}

test "bounds may leave out more than half, if enough of those still come back" {
  // The bounds hold 400 values, and the 150 just above them are within the limit of the last step.
  values = List.filled(200, 1.0)
    + List.filled(200, 507.0)
    + List.filled(150, 507.5)
    + List.filled_by(474, i => 1e6 * F64(i + 1))
  expect outcome_and_bounds(values, 1.0) == ((8, 474, 5810), between(1.0, 507.0))
}

test "closer bounds are considered for a block that fails both widths" {
  values = List.filled(200, -9999.0) + hundredths()[200..]
  expect outcome_and_bounds(values) == ((8, 202, 3088), between(17.0, 22.05))
}

test "whole numbers come back exactly if they're packed at 0.49 and rounded" {
  packer = each(Packer.all)
  counts = List.filled_by(block_size, i => F64(1 + i % 200))
  packed = pack(counts, 0.49, packer)
  expect packed.blocks[0].bits() == 8 and packed.unpack().map(value => value.round()) == counts
  expect pack(counts, 0.0, packer).blocks[0].bits() == 64
}

test "there's no value outside the list" {
  packed = pack([1.0, 2.0], 0.1)
  expect packed.get(each(-1, 2, 1024, Int.min_value(), Int.max_value())) is none
}

test "a limit that's negative or not finite is refused" {
  expect pack([1.0], each(-5e-324, F64.nan(), F64.infinity())) fails BadErrorLimit { .. }
}

test "both packers write the same bytes" (seed: u32) {
  for measured in samples(seed) {
    expect pack_at(measured.values, measured.limit, :vector).to_bytes()
      == pack_at(measured.values, measured.limit, :plain).to_bytes()
  }
}

test "a refusal names what was wrong" {
  expect "{BadErrorLimit { max_error: -0.5 }}".ends_with("at least 0, but is -0.5")
  expect "{Unreadable.unknown_version(7)}".ends_with("in format 7, and the latest known is 3")
}

test "a block's missing values and signs are both positions, under either name" {
  :coded(coded) =
    pack_relative([F64.nan(), -1.0] + counting(), 0.01).blocks[0] else panic("it fits")
  missing: Missing = coded.missing
  negated: Positions = coded.negated
  expect missing.has(0) and missing.count() == 1 and negated.has(1) and negated.count() == 1
}

// The generated tests would show little if their samples all took one path.
test "the awkward measurements reach every form of block" {
  awkward = each(List.filled_by(60, absolute_sample), List.filled_by(100, relative_sample))
  reports = awkward.map(it => pack_at(it.values.first_items(140), it.limit).report())
  expect reports.any(it => it.eight_bit_blocks > 0 and 0 < 10 * it.strays <= it.values)
  expect reports.any(it => it.sixteen_bit_blocks > 0 and 0 < 10 * it.strays <= it.values)
  expect reports.any(it => it.eight_bit_blocks > 0 and 10 * it.strays > it.values)
  expect reports.any(it => it.sixteen_bit_blocks > 0 and 10 * it.strays > it.values)
  expect reports.any(it => it.exact_blocks > 0) and reports.any(it => it.missing > 0)
}

test "a list that's long enough for several cores keeps its blocks in order" {
  set_time_limit(120s)
  size = min_parallel_blocks * block_size + 1
  packed = pack(List.filled_by(size, i => F64(i / block_size + 1)), 0.0)
  expect packed.size == size and packed.blocks.size == min_parallel_blocks + 1
  for i, each_block in packed.blocks { expect each_block.at(0) == F64(i + 1) }
}

// The steps are 2 apart, so every other value is off by exactly the limit. None is a stray.
test "whole numbers packed at a limit of 1 fit in three times the reported size" {
  values = List.filled_by(block_size, i => F64(1 + i % 507))
  copies = 100
  limits = tasks.Limits { memory: 3 * copies * pack(values, 1.0).report().packed_bytes }
  expect tasks.isolated(limits, () => List.filled_by(copies, _ => pack(values, 1.0)).size) == copies
}

test "nothing that's packed, loaded or loosened keeps spare room" (seed: u32) {
  for measured in samples(seed) {
    number = measured.limit.number()
    looser = if measured.limit is :absolute(_) { 3.0 * number } else { number.sqrt() }
    for packer in Packer.all {
      packed = pack_at(measured.values, measured.limit, packer)
      expect_no_spare_room(Packed.from_bytes(packed.to_bytes()))
      expect_no_spare_room(packed.loosen(looser, packer))
      expect_no_spare_room(take packed)
    }
  }
}

// Nothing here may be copied, since a copy would lose its spare room.
fn expect_no_spare_room(take packed: Packed) {
  expect is_nearly_full(edit packed.blocks)
  for edit each_block in packed.blocks {
    match edit each_block {
      :exact(values) => expect is_nearly_full(edit values)
      :coded(coded) => {
        expect is_nearly_full(edit coded.strays) and is_nearly_full(edit coded.missing.masks)
        expect is_nearly_full(edit coded.negated.masks)
        match edit coded.codes {
          :eight(codes) => expect is_nearly_full(edit codes)
          :sixteen(codes) => expect is_nearly_full(edit codes)
        }
      }
    }
  }
}

// Even a list's smallest allocation can have room for fifteen more bytes.
fn is_nearly_full<T>(edit list: List<T>) -> Bool {
  sim.bytes_allocated(() => list.reserve_exact(16)) > 0
}
