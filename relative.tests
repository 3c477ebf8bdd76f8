// Lists that are packed with a relative limit, through the calls that a user has.
import ./fewerbits { BadFraction, Fraction, Packed, block_size, pack_relative }
import ./helpers { came_back }

// Packs with both packers, and checks every value that comes back after saving and loading.
fn checked(values: [F64], fraction: Fraction) -> Packed {
  bytes = pack_relative(values, fraction).to_bytes()
  expect bytes == pack_relative(values, fraction, :plain).to_bytes() and bytes[3] == 3

  loaded = Packed.from_bytes(bytes)
  expect loaded.limit == :relative(fraction) and loaded.to_bytes() == bytes
  expect loaded.report().packed_bytes == bytes.size
  expect loaded.report().missing == values.count(value => value.is_nan())

  restored = loaded.unpack()
  expect restored.size == values.size
  for i, value in values {
    expect came_back(restored[i], value, :relative(fraction))
    expect loaded.get(i)?.bits() == restored[i].bits()
  }

  loaded
}

// The bits, strays and saved size of a list that's one block.
fn outcome(values: [F64], fraction: Fraction) -> (u8, Int, Int) {
  packed = checked(values, fraction)
  (packed.blocks[0].bits(), packed.report().strays, packed.to_bytes().size)
}

fn counting() -> List<F64> { List.filled_by(block_size, i => F64(100 + i)) }

fn thirteen_powers() -> List<F64> {
  List.filled_by(block_size, i => (1.0 + F64(i) / 1024.0) * F64.from_decimal(1, i % 13 - 6))
}

test "values within a factor of twelve take eight bits at 1%, and a bit more for signs" {
  expect outcome(counting(), 0.01) == (8, 0, 1070)
  expect pack_relative(counting(), 0.01).get(0) is some(first) and 99.0 <= first <= 101.0

  signed = List.filled_by(block_size, i => F64(100 + i) * if i % 2 == 1 { -1.0 } else { 1.0 })
  expect outcome(signed, 0.01) == (8, 0, 1198)
  for i, value in pack_relative(signed, 0.01).unpack() { expect value.sign() == signed[i].sign() }
}

test "thirteen powers of ten take sixteen bits at 0.1%, and keep their floats at 0" {
  expect outcome(thirteen_powers(), 0.001) == (16, 0, 2094)
  expect outcome(thirteen_powers(), 0.0) == (64, 0, 8217)
  expect pack_relative(thirteen_powers(), 0.0).unpack() == thirteen_powers()
}

test "zeros, an infinity and a stray come back exactly" {
  values = [0.0, -0.0, F64.nan(), F64.infinity(), 1e30] + counting()[5..]
  expect outcome(values, 0.01) == (8, 2, 1098)
  expect checked(values, 0.01).report().missing == 1

  restored = pack_relative(values, 0.01).unpack()
  for i in 0..5 { expect restored[i].bits() == values[i].bits() }
}

test "a block that fails both widths takes more strays" {
  values = List.filled_by(block_size, i => if i < 200 { 1e9 } else { 1000.0 + F64(i) / 100.0 })
  expect outcome(values, 1e-6) == (16, 200, 4094)
}

test "signs count when a short block's smallest form is chosen" {
  // At eight bits these take a byte fewer than their floats, and a mask of signs takes eight more.
  infinities = List.filled(2, F64.infinity())
  expect outcome(infinities + List.filled(4, 1.0), 0.01) == (8, 2, 24 + 48)
  expect outcome(infinities + List.filled(4, -1.0), 0.01) == (64, 0, 24 + 49)
}

test "the largest and smallest floats stay finite and nonzero, and keep their signs" {
  values = [5e-324, -1e-310, 1e-300, 1.0, F64.max_value(), -F64.max_value()]
  restored = checked(values, each(0.01, 0.5, 0.999)).unpack()
  expect restored[0] == 5e-324
  for i, value in restored {
    expect value.is_finite() and value.sign() == values[i].sign()
  }
}

test "any floats come back as promised" (values: List<F64>, fraction: Fraction) {
  _ = checked(values, fraction)
}

test "a limit that isn't a fraction below 1 is refused, even for an empty list" {
  fraction = each(-0.01, -5e-324, 1.0, 5.0, F64.infinity(), F64.nan())
  expect pack_relative([1.0], fraction) fails BadFraction { .. }
  expect pack_relative([], fraction) fails BadFraction { .. }
  expect "{BadFraction { fraction }}".contains("has to be a fraction below 1, such as 0.01 for 1%")
}

test "an empty list packs, saves and loads" { expect checked([], 0.01).size == 0 }

test "a long list loads back the same, with its limit and its report" {
  set_time_limit(120s)
  packed = pack_relative(List.filled(100, thirteen_powers()).join([]), 0.001)
  bytes = packed.to_bytes()
  loaded = Packed.from_bytes(bytes)
  restored = loaded.unpack()
  expect restored.size == 100 * block_size and restored == packed.unpack()
  for i, value in restored { expect loaded.get(i) == value }

  report = loaded.report()
  expect loaded.limit == :relative(0.001)
  expect report.sixteen_bit_blocks == 100 and report.packed_bytes == bytes.size
  expect "{report}".ends_with("\nlimit:  0.001 of each value")

  // These are in the header, the first block's bounds, codes and signs, and the checksum.
  for at in [0, 3, 4, 12, 19, 20, 21, 40, 2088, 2089, bytes.size / 2, bytes.size - 1] {
    var damaged = copy bytes
    damaged[at] ^= 1
    expect Packed.from_bytes(damaged) fails _
  }
}
