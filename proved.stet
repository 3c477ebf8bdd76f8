// The rules that take more than one call to state. Nothing runs these, and `stet prove` proves
// them.
import ./fewerbits { ErrorLimit, pack, values_in_block }
import ./packing

// The SIMD and plain versions produce the same integers, bounds, strays and missing values.
pub proof fn both_packers_agree(values: [F64], max_error: ErrorLimit) {
  claim identical(pack(values, max_error, :vector), pack(values, max_error, :plain))

  vector = pack(values, max_error, :vector)
  plain = pack(values, max_error, :plain)
  prove every i, block in vector.blocks { identical(block, plain.blocks[i]) } by {
    packing.only_one_packing(block, plain.blocks[i], values_in_block(values, i), max_error)
  }
}
