import ./block { block_size, min_parallel_blocks }
import ./checks { pack_at }
import ./fewerbits { pack, pack_relative }
import ./helpers { counting, samples }

test "a report on one block of each form" {
  var values = List.filled_by(3000, i => F64(i + 1).sqrt() * [1.0, 100.0, 1e6][i / 1024])
  values[5] = F64.nan()
  values[6] = -9999.0
  values[2999] = F64.nan()

  // The frame takes 24 bytes, and the blocks 1,044 + 8 + 10, 2,068 and 1 + 8 * 952.
  expect "{pack(values, 0.1).report()}" == """
    values: 3,000 (2 missing, 1 stray)
    bytes:  24,000 -> 10,771 (13,229 saved, ratio 2.23)
    blocks: 1 eight-bit, 1 sixteen-bit, 1 exact
    """
}

test "a relative list's report ends with its limit" {
  expect "{pack_relative(counting(), 0.01).report()}" == """
    values: 1,024 (0 missing, 0 stray)
    bytes:  8,192 -> 1,070 (7,122 saved, ratio 7.66)
    blocks: 1 eight-bit, 0 sixteen-bit, 0 exact
    limit:  0.01 of each value
    """

  expect "{pack_relative([], 0.0).report()}".ends_with("0 exact\nlimit:  0 of each value")
}

test "a report admits that a short list grew" {
  report = pack([1.5], 0.1).report()
  expect report.saved_bytes() == -37 and "{report}".contains("8 -> 45 (37 more, ratio 0.18)")
  expect pack([], 0.1).report().ratio() == 0.0
}

test "a report agrees with the data and its bytes" (seed: u32) {
  for measured in samples(seed) {
    packed = pack_at(measured.values, measured.limit)
    report = packed.report()
    expect report.values == measured.values.size
    expect report.missing == measured.values.count(value => value.is_nan())
    expect report.saved_bytes() == 8 * measured.values.size - packed.to_bytes().size
  }
}

test "missing values are counted in many exact blocks" {
  blocks = List.filled_by(each(min_parallel_blocks - 1, min_parallel_blocks), i => {
    Block.exact(List.filled_by(block_size, k => if k <= i { F64.nan() } else { 1.5 }))
  })

  expect Report.of(blocks.size * block_size, :absolute(0.0), blocks).missing
    == blocks.size * (blocks.size + 1) / 2
}
