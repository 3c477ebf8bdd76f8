// Why no block is larger than it was in format 1.
part of proved

proof fn no_blocks_grow(blocks: [Block], earlier: [Block], values: [F64], max_error: ErrorLimit) {
  require blocks.size == earlier.size, blocks.size == values.size.ceil_div(block_size)
  require every i, each in blocks {
    is_packing(each, values_in_block(values, i), :absolute(max_error))
  }

  require every i, each in earlier { was_packing(each, values_in_block(values, i), max_error) }

  claim blocks.sum(sizes.written_block_size) <= earlier.sum(sizes.written_block_size)
  claim every i, each in blocks { each.bits() <= earlier[i].bits() }

  prove every i, each in blocks { has_not_grown(each, earlier[i]) } by {
    no_block_grows(each, earlier[i], values_in_block(values, i), max_error)
  }
}

spec fn has_not_grown(now: Block, earlier: Block) -> Bool {
  sizes.written_block_size(now) <= sizes.written_block_size(earlier)
    and now.bits() <= earlier.bits()
}

proof fn no_block_grows(now: Block, earlier: Block, values: [F64], max_error: ErrorLimit) {
  require is_packing(now, values, :absolute(max_error)), was_packing(earlier, values, max_error)

  claim has_not_grown(now, earlier)

  packing.only_one_choice_at_each_reach(values, :tenth)
  if earlier is :coded(before) {
    width = before.codes.width()
    prove not packing.is_too_narrow(width, :tenth, values, :absolute(max_error))
    if now is :coded(coded) {
      positions.same_positions_mean_same_masks(coded.missing, before.missing, values.size)
    }
  }
}
