// Why the blocks' counts of missing values add up to the list's.
part of proved

proof fn blocks_count_what_was_missing(blocks: [Block], values: [F64], limit: Limit) {
  require blocks.size == values.size.ceil_div(block_size)
  require every i, block in blocks { is_packing(block, values_in_block(values, i), limit) }

  claim blocks.sum(missing_in) == values.count(value => value.is_nan())

  prove every n in 0..blocks.size + 1 {
    blocks[..n].sum(missing_in)
      == values[..min(n * block_size, values.size)].count(value => value.is_nan())
  } by {
    if n > 0 {
      block_counts_what_was_missing(blocks[n - 1], values_in_block(values, n - 1), limit)
    }
  }
}

proof fn block_counts_what_was_missing(block: Block, values: [F64], limit: Limit) {
  require is_packing(block, values, limit)

  claim missing_in(block) == values.count(value => value.is_nan())
}
