// Says, for proofs, exactly what block another is loosened into. It calls neither packer.
part proofs/loosening

import ./accuracy { Limit, is_faithful }
import ./block { Block }
import ./packing { is_packing }
import ./sizes { written_block_size }

pub spec fn values_of(block: Block) -> [F64] {
  claim result.size == block.size()
  claim every i, value in result { identical(value, block.at(i)) }

  range_list(0, block.size()).map(i => block.at(i))
}

// The limit that a block's values are checked against when they're packed again.
pub spec fn limit_for(before: Block, from: Limit, to: Limit) -> Limit {
  if before is :exact(_) { to } else { from.room_until(to) }
}

// A block stays just as it was, unless packing it again gives it codes in fewer bytes.
spec fn repacked_if_smaller(repacked: Block, before: Block) -> Block {
  is_smaller = written_block_size(repacked) < written_block_size(before)
  if repacked is :coded(_) and is_smaller { repacked } else { before }
}

pub spec fn is_loosening(after: Block, before: Block, from: Limit, to: Limit) -> Bool {
  any repacked: Block {
    is_packing(repacked, values_of(before), limit_for(before, from, to))
      and identical(after, repacked_if_smaller(repacked, before))
  }
}

pub spec fn has_stayed_near(after: Block, before: Block, from: Limit, to: Limit) -> Bool {
  after.size() == before.size() and every i in 0..before.size() {
    is_faithful(after.at(i), before.at(i), limit_for(before, from, to))
  }
}
