import random
import ./block { block_size }
import ./grid { needs_step }
import ./helpers { absolute_sample, reading }
import ./plain
import ./survey { sorted_sample }

fn is_ruled_out(values: [F64], width: Width, max_error: ErrorLimit, allowed: Int) -> Bool {
  is_too_spread(values, sorted_sample(values), width, max_error, allowed)
}

test "a width is never ruled out by as many strays as it really has" (seed: u32, width: Width) {
  measured = absolute_sample(seed)
  values = measured.values.first_items(block_size)
  coded = plain.try_width(values, width, :half, measured.limit) else return
  expect not is_ruled_out(values, width, measured.limit.number(), coded.strays.size)
}

test "values that are the limit beyond the first and last steps still count as coming back" {
  // The bounds 1,001 and 1,507 restore all of these, apart from the 30 far ones.
  values = List.filled_by(64, i => if i < 30 { 1e6 * F64(i + 1) } else { [1000.0, 1508.0][i % 2] })
  expect not is_ruled_out(values, :eight, 1.0, 30)
  expect is_ruled_out(values, :eight, 0.99, 30)
}

// The proofs would allow a shortcut that never applies, which would only show as slowness.
test "it settles the blocks that it's for" {
  var rng = random.new(1)
  max_error = each(0.0, 0.01)
  for width in Width.all {
    expect is_ruled_out(List.filled_by(block_size, _ => 1e9 * rng.float()), width, max_error, 512)
    expect is_ruled_out(
      List.filled_by(block_size, _ => 4000.0 * rng.float()),
      width,
      max_error,
      512,
    )
    expect is_ruled_out(
      List.filled_by(block_size, i => [-9999.0, 20.0, 9999.0][i % 3]),
      width,
      max_error,
      512,
    )
  }

  // Sixteen bits can't hold enough more of these to be worth their size.
  failed = List.filled_by(block_size, i => if i % 5 == 0 { -9999.0 } else { reading(i) })
  expect is_ruled_out(failed, :sixteen, max_error, 104)
}
