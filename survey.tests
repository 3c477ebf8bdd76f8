import random
import ./block { block_size }
import ./helpers { absolute_sample }
import ./plain

fn expect_same_as_plain(values: [F64], reach: F64) {
  for share in Share.all {
    expect Survey.of(values).choose_bounds(values, reach, share)
      == plain.choose_bounds(values, reach, share)
  }
}

test "any floats get the plain version's bounds" (values: List<F64>, reach: F64) {
  expect_same_as_plain(values, reach.abs().max_ignoring_nan(0.0))
}

test "awkward measurements get the plain version's bounds" (seed: u32) {
  measured = absolute_sample(seed)
  for steps in [100.0, 480.0, 506.0, 131_066.0] {
    expect_same_as_plain(measured.values.first_items(block_size), steps * measured.limit.number())
  }
}

test "ties go the same way, however many values are left out" (seed: u32) {
  var rng = random.new(seed)
  spread = F64(1 + rng.below(30))
  values = List.filled_by(rng.below(400), _ => (spread * rng.normal()).round())
  for reach in [0.0, 3.0, 4.0, 5.0, 6.0] { expect_same_as_plain(values, reach * spread) }
}

test "a ramp is trimmed by each amount up to the limit, and no more" {
  values = List.filled_by(320, i => F64(i + 1))
  for left_out in 0..=34 { expect_same_as_plain(values, F64(319 - left_out)) }
}

test "as many distant pairs as strays doesn't rule out trimming" {
  values = List.filled_by(100, i => if i < 10 { 1e6 } else { 7.0 })
  expect Survey.of(values).choose_bounds(values, 1.0, :tenth) == Bounds { low: 7.0, high: 7.0 }
}

test "spikes at any distance are left out only if the plain version does so" (seed: u32) {
  var rng = random.new(seed)
  zeros = rng.choice([0.0, 0.0, 0.9, 0.99]) else 0.0
  var values = List.filled_by(10 + rng.below(400), _ => {
    if rng.chance(zeros) { 0.0 } else { F64(100 + rng.below(11)) }
  })

  spike = F64(105 + rng.between(-50, 50))
  for _ in 0..rng.below(16) {
    values[rng.below(values.size)] = rng.choice([spike, spike, -9999.0, F64.infinity()]) else 0.0
  }

  for reach in [0.0, 9.0, 10.0, 15.0] { expect_same_as_plain(values, reach) }
}

test "spikes that outnumber the rest are kept" {
  // The four spikes share a lane, and the other lanes have only three values between them.
  values = List.filled_by(128, i => if i % 32 == 0 { -9999.0 } else if i < 4 { 5.0 } else { 0.0 })
  expect Survey.of(values).choose_bounds(values, 1.0, :tenth)
    == Bounds { low: -9999.0, high: -9999.0 }
}

// The proofs would allow a shortcut that never applies, which would only show as slowness.
test "each shortcut settles the blocks that it's for" {
  reach = each(0.0, 10.0)
  spiky = List.filled_by(block_size, i => if i % 300 == 7 {
    -9999.0
  } else {
    50.0 + reach * F64(i % 5) / 4.0
  })

  expect Survey.of(spiky).without_spikes(spiky, reach, 102)
    == Bounds { low: 50.0, high: 50.0 + reach }
  expect is_too_scattered(List.filled_by(block_size, i => F64(i)), reach, 102)
}

test "spikes are left out as usual where the fence around the rest is rounded or overflows" {
  (rest, spike, reach) = each(
    (1e16, 1e16 + 2.0, 0.25),
    (1e16, 1e16 - 8.0, 2.0),
    (1e308, -1e308, 5e307),
    (-1e308, F64.infinity(), 1e308),
    (5e-324, 2.5e-323, 5e-324),
  )

  expect_same_as_plain(List.filled_by(100, i => if i % 40 == 3 { spike } else { rest }), reach)
}
