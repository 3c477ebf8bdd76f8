import ./format
import ./helpers { samples }

// Blocks are compared by their bytes, since `==` can't tell zeros apart, and fails on a NaN.
fn bytes_of(block: Block, limit: Limit) -> List<u8> { format.write(block.size(), limit, [block]) }

fn expect_same_as_plain(values: [F64], limit: Limit) {
  expect bytes_of(pack_block(values, limit), limit)
    == bytes_of(plain.pack_block(values, limit), limit)
}

test "awkward measurements get the plain version's integers" (seed: u32) {
  for measured in samples(seed) {
    expect_same_as_plain(measured.values.first_items(block_size), measured.limit)
  }
}

test "an odd value is noticed in every lane, and in a short last group" {
  odd = each(F64.nan(), -0.0, F64.infinity(), 1e6)
  for position in 0..70 {
    expect_same_as_plain(
      List.filled_by(70, i => if i == position { odd } else { F64(i).sqrt() }),
      :absolute(0.1),
    )
  }
}

test "both versions give up at the same number of strays" {
  for (strays, bits) in [(102, 8), (103, 16)] {
    values =
      List.filled_by(block_size, i => F64(i + 1).sqrt() * if i < strays { -99.0 } else { 1.0 })
    expect pack_block(values, :absolute(0.1)).bits() == bits
    expect_same_as_plain(values, :absolute(0.1))
  }
}
