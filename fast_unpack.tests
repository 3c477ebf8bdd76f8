import ./block { block_size }
import ./fast
import ./helpers { samples }

test "unpacking gives the plain version's values, after whatever was there" (seed: u32) {
  for measured in samples(seed) {
    packed = fast.pack_block(measured.values.first_items(block_size), measured.limit)
    var unpacked: List<F64> = [1.5], expected: List<F64> = [1.5]
    unpack_block(packed, edit unpacked)
    plain.unpack_block(packed, edit expected)
    expect unpacked.map(value => value.bits()) == expected.map(value => value.bits())
  }
}
