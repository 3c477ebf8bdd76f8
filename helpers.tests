// Makes test data, and judges results from the spec's words alone, with none of the package's code.
// The helpers that do call the package are in checks.tests.
import big
import crc
import random
import ./accuracy { Limit }
import ./block { block_size }

// Whether a value came back as promised, going by arithmetic that doesn't round.
pub fn came_back(restored: F64, original: F64, limit: Limit) -> Bool {
  if restored.bits() == original.bits() { return true }
  if original == 0.0 or not original.is_finite() or not restored.is_finite() { return false }

  (factor, unit) = match limit {
    :absolute(max_error) => (F64(max_error), 1.0)
    :relative(fraction) => (F64(fraction), original.abs())
  }

  // This is far enough from the limit that rounding can't matter, and saves the tests some time.
  if (restored - original).abs() < factor * unit / 2.0 { return true }
  error = exactly(restored).sub(exactly(original)).abs()
  error.shl(1074).compare(exactly(factor).mul(exactly(unit))) <= 0
}

// Returns a finite float as a multiple of the smallest one, which is 2^-1074.
pub fn exactly(number: F64) -> big.Integer {
  exponent = Int((number.bits() >> 52) & 0x7ff)
  fraction = Int(number.bits() & 0xf_ffff_ffff_ffff)
  significand = if exponent == 0 { fraction } else { fraction + (1 << 52) }
  big.Integer.from_int(if number < 0.0 { -significand } else { significand })
    .shl(max(exponent - 1, 0))
}

// A thermometer's reading at position `i`, from 20 to 20.99.
pub fn reading(i: Int) -> F64 { 20.0 + F64(i % 100) / 100.0 }

// A block of readings, of which the first few failed.
pub fn with_failures(count: Size) -> List<F64> {
  List.filled_by(block_size, i => if i < count { -9999.0 } else { reading(i) })
}

// Each block counts up from 100.
pub fn counting(blocks: Size = 1) -> List<F64> {
  List.filled_by(blocks * block_size, i => F64(100 + i % block_size))
}

pub fn negated_where(values: [F64], is_negated: fn(Int) -> Bool) -> List<F64> {
  List.filled_by(values.size, i => if is_negated(i) { -values[i] } else { values[i] })
}

// A block that runs from 17 to 22.07, just beyond the reach of eight bits at a limit of 0.01.
pub fn hundredths() -> List<F64> { List.filled_by(block_size, i => F64(1700 + i % 508) / 100.0) }

// `hundredths()` at a limit of 0.01, as it was saved before format 2.
pub const saved_earlier: [u8] = embed "golden/format1.fwb"

// Saved bytes are a body and its checksum. These let a test forge them.
pub fn body_of(bytes: [u8]) -> List<u8> { bytes[..bytes.size - 4] }
pub fn with_checksum(body: [u8]) -> List<u8> { concat([body, crc.crc32c(0, body).le_bytes()]) }

pub data Sample { values: List<F64>, limit: Limit }

// A sample for each kind of limit.
pub fn samples(seed: Int) -> List<Sample> { [absolute_sample(seed), relative_sample(seed)] }

// Makes measurements that are hard to pack: their spread is often just about what a width can
// reach, their odd values just about as many as may be strays, and the limit may be near their last
// digit.
pub fn absolute_sample(seed: Int) -> Sample {
  var rng = random.new(seed)
  size = pick(edit rng, [rng.below(140), rng.below(140), 1023 + rng.below(3), rng.below(2200)])
  unit = F64(1).ldexp(pick(edit rng, [0, 0, -7, rng.between(-1074, 1000)]))
  center = unit * pick(edit rng, [0.0, 1e3, -1e6, 1e15])
  spread = unit * pick(edit rng, [0.0, 30.0, 506.0, 540.0, 2e3, 131_066.0, 14e4, 1e9])
  odd_share = pick(edit rng, [0.0, 0.002, 0.05, 0.1, 0.3, 0.5, 0.95])
  odd_values = rng.sample(
    [
      0.0,
      -0.0,
      F64.nan(),
      F64.infinity(),
      -F64.infinity(),
      F64.max_value(),
      F64.min_value(),
      5e-324,
      center - spread,
      center + 1.5 * spread,
      center + 1e4 * unit,
    ],
    1 + rng.below(4),
  )

  shape = rng.below(4)
  values = List.filled_by(size, i => {
    if rng.chance(odd_share) { return pick(edit rng, odd_values) }
    center + match shape {
      0 => spread * rng.float()
      1 => spread * rng.normal() / 5.0
      2 => spread * F64(i) / F64(size)
      else => unit * (spread / unit * rng.float()).round()
    }
  })

  Sample { values, limit: :absolute(pick(edit rng, [unit, unit, unit, unit, 0.0])) }
}

// Makes the same kinds of measurements, but as powers of two, so that they're hard to pack with a
// relative limit. They may run into the subnormals, or past the largest float.
pub fn relative_sample(seed: Int) -> Sample {
  var rng = random.new(seed)
  fraction = pick(edit rng, [0.01, 0.001, 0.5, 0.999, 0.0, rng.float().ldexp(-rng.below(56))])
  middle = pick(edit rng, [0.0, 0.99, -1022.0, -1070.0, 1023.0, F64(rng.between(-1074, 1023))])
  negative_share = pick(edit rng, [0.0, 0.0, 0.01, 0.5, 1.0])
  measured = absolute_sample(rng.below(1 << 32))
  origin = measured.values.first_where(value => value != 0.0 and value.abs() < 1e300) else 0.0
  unit = if measured.limit is :absolute(max_error) and max_error > 0.0 { max_error } else { 1.0 }
  values = measured.values.map(value => {
    if value == 0.0 or not value.is_finite() { return value }
    magnitude = (middle + fraction * ((value - origin) / unit)).exp2()
    if rng.chance(negative_share) { -magnitude } else { magnitude }
  })

  Sample { values, limit: :relative(fraction) }
}

pub fn pick<T: Copy>(edit rng: random.Rng, choices: [T]) -> T { choices[rng.below(choices.size)] }
