// Lists that are packed with a relative limit, through the calls that a user has.
import crc
import random
import ./checks { checked, outcome, pack_at }
import ./fewerbits { BadFraction, Packed, block_size, pack_relative }
import ./helpers { counting, negated_where, pick, relative_sample }

fn thirteen_powers() -> List<F64> {
  List.filled_by(block_size, i => (1.0 + F64(i) / 1024.0) * F64.from_decimal(1, i % 13 - 6))
}

test "values within a factor of twelve take eight bits at 1%, and a bit more for signs" {
  expect outcome(checked(counting(), :relative(0.01))) == (8, 0, 1070)
  expect pack_relative(counting(), 0.01).get(0) is some(first) and 99.0 <= first <= 101.0

  signed = negated_where(counting(), i => i % 2 == 1)
  expect outcome(checked(signed, :relative(0.01))) == (8, 0, 1198)
  for i, value in pack_relative(signed, 0.01).unpack() { expect value.sign() == signed[i].sign() }
}

test "thirteen powers of ten take sixteen bits at 0.1%, and keep their floats at 0" {
  expect outcome(checked(thirteen_powers(), :relative(0.001))) == (16, 0, 2094)
  expect outcome(checked(thirteen_powers(), :relative(0.0))) == (64, 0, 8217)
  expect pack_relative(thirteen_powers(), 0.0).unpack() == thirteen_powers()
}

// Both checksums come from a separate model of format.stet and scale.stet, in another language.
test "a list is saved and restored as the same bits on every machine" {
  packed = checked(negated_where(thirteen_powers(), i => i % 3 == 0), :relative(0.001))
  bytes = packed.to_bytes()
  expect bytes.size == 2222 and bytes.load_le32(2218) == 970_860_030
  expect crc.crc32c(0, packed.unpack().flat_map(value => copy value.bits().le_bytes()[..]))
    == 1_791_052_496
}

test "zeros, an infinity and a stray come back exactly" {
  values = [0.0, -0.0, F64.nan(), F64.infinity(), 1e30] + counting()[5..]
  expect outcome(checked(values, :relative(0.01))) == (8, 2, 1098)
  expect checked(values, :relative(0.01)).report().missing == 1

  restored = pack_relative(values, 0.01).unpack()
  for i in 0..5 { expect restored[i].bits() == values[i].bits() }
}

test "a block that fails both widths takes more strays" {
  values = List.filled_by(block_size, i => if i < 200 { 1e9 } else { 1000.0 + F64(i) / 100.0 })
  expect outcome(checked(values, :relative(1e-6))) == (16, 200, 4094)
}

test "signs count when a short block's smallest form is chosen" {
  // At eight bits these take a byte fewer than their floats, and a mask of signs takes eight more.
  infinities = List.filled(2, F64.infinity())
  expect outcome(checked(infinities + List.filled(4, 1.0), :relative(0.01))) == (8, 2, 24 + 48)
  expect outcome(checked(infinities + List.filled(4, -1.0), :relative(0.01))) == (64, 0, 24 + 49)
}

test "the largest and smallest floats stay finite and nonzero, and keep their signs" {
  values = [5e-324, -1e-310, 1e-300, 1.0, F64.max_value(), -F64.max_value()]
  restored = checked(values, :relative(each(0.01, 0.5, 0.999))).unpack()
  expect restored[0] == 5e-324
  for i, value in restored {
    expect value.is_finite() and value.sign() == values[i].sign()
  }
}

// This goes by the promise's own words, and knows nothing of the scale or the bounds.
test "magnitudes that are close together take the promised width" (seed: u32, is_wide: Bool) {
  var rng = random.new(seed)
  fraction = pick(edit rng, [1e-8, 0.5, 0.01, 0.001, 0.5 * F64(2e-8).pow(rng.float())])
  (power, bits) = if is_wide { (65_000.0, 16) } else { (250.0, 8) }

  // These are base-2 logarithms, and 2^996 is just under 1e300. The steps are at their least useful
  // just below a power of two.
  spread = min(power * fraction.log1p() / F64(2).ln() - 1e-12, 1990.0)
  top = spread - 995.0 + (1991.0 - spread) * rng.float()
  high = pick(edit rng, [top, top.floor()])

  size = pick(edit rng, [1 + rng.below(block_size), 1 + rng.below(40), block_size])
  others = pick(edit rng, [0, size / 10, rng.below(size / 10 + 1)])
  gaps = pick(edit rng, [0.0, 0.1, 0.95])
  negative_share = pick(edit rng, [0.0, 0.5, 1.0])
  var values = List.filled_by(size, i => {
    sign = if rng.chance(negative_share) { -1.0 } else { 1.0 }
    if i < others {
      near = high + spread * rng.normal().ldexp(rng.between(-8, 3))
      far = 2000.0 * rng.float() - 1000.0
      return sign
        * pick(edit rng, [near.clamp(-996.0, 996.0), far.clamp(-996.0, 996.0), 1e9]).exp2()
    }

    if rng.chance(gaps) { return pick(edit rng, [0.0, -0.0, F64.nan()]) }
    sign * (high - spread * pick(edit rng, [0.0, 1.0, rng.float(), rng.float()])).exp2()
  })

  rng.shuffle(edit values)
  packed = pack_relative(values, fraction)
  expect packed.blocks[0].bits() <= bits
  if packed.blocks[0].bits() == bits { expect packed.report().strays <= others }
}

test "the widths cover what the README says, wherever the values begin" {
  (fraction, powers_of_ten, bits) = each(
    (0.01, F64(32).log10(), 8),
    (0.01, 394.0, 16),
    (0.001, F64(1.33).log10(), 8),
    (0.001, 39.0, 16),
  )
  for start in 0..20 {
    low = -200.0 + F64(start) / 20.0 * F64(2).log10()
    values = List.filled_by(200, i => F64(10).pow(low + powers_of_ten * F64(i) / 199.0))
    packed = pack_relative(values, fraction)
    expect packed.blocks[0].bits() == bits and packed.report().strays == 0
  }
}

test "a block takes two bytes more than an absolute one, and its signs" (seed: u32) {
  measured = relative_sample(seed)
  values = measured.values.first_items(block_size)
  packed = pack_at(values, measured.limit)
  report = packed.report()
  if report.eight_bit_blocks + report.sixteen_bit_blocks == 0 { return }

  gap_groups = values.chunks(64).list().count(group => group.any(value => value.is_nan()))
  absolute = 24
    + 20
    + values.size * (packed.blocks[0].bits() / 8)
    + 8 * gap_groups
    + 10 * report.strays
    + if report.strays >= 255 { 2 } else { 0 }
  signs = if values.any(value => value < 0.0) { 8 * values.size.ceil_div(64) } else { 0 }
  expect absolute + 2 <= packed.to_bytes().size <= absolute + 2 + signs
}

test "a limit that isn't a fraction below 1 is refused, even for an empty list" {
  fraction = each(-0.01, -5e-324, 1.0, 5.0, F64.infinity(), F64.nan())
  expect pack_relative([1.0], fraction) fails BadFraction { .. }
  expect pack_relative([], fraction) fails BadFraction { .. }
  expect "{BadFraction { fraction }}".contains("has to be a fraction below 1, such as 0.01 for 1%")
}

test "an empty list packs, saves and loads" { expect checked([], :relative(0.01)).size == 0 }

test "a long list loads back the same, with its limit and its report" {
  set_time_limit(120s)
  packed = pack_relative(List.filled(100, thirteen_powers()).join([]), 0.001)
  bytes = packed.to_bytes()
  loaded = Packed.from_bytes(bytes)
  restored = loaded.unpack()
  expect restored.size == 100 * block_size and restored == packed.unpack()
  for i, value in restored { expect loaded.get(i) == value }

  report = loaded.report()
  expect loaded.limit == :relative(0.001)
  expect report.sixteen_bit_blocks == 100 and report.packed_bytes == bytes.size
  expect "{report}".ends_with("\nlimit:  0.001 of each value")

  // These are in the header, the first block's bounds, codes and signs, and the checksum.
  for at in [0, 3, 4, 12, 19, 20, 21, 40, 2088, 2089, bytes.size / 2, bytes.size - 1] {
    var damaged = copy bytes
    damaged[at] ^= 1
    expect Packed.from_bytes(damaged) fails _
  }
}
