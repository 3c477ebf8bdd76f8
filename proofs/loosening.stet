// Why a block has only one loosening.
part of loosening

pub proof fn only_one_loosening(a: Block, b: Block, before: Block, from: Limit, to: Limit) {
  require is_loosening(a, before, from, to), is_loosening(b, before, from, to)

  claim identical(a, b)

  prove every repacked: Block {
    if is_packing(repacked, values_of(before), limit_for(before, from, to)) {
      identical(a, repacked_if_smaller(repacked, before))
    }
  } by {
    any_packing_gives_it(a, repacked, before, from, to)
  }
}

proof fn any_packing_gives_it(
  after: Block,
  repacked: Block,
  before: Block,
  from: Limit,
  to: Limit,
) {
  spec values = values_of(before)
  spec limit = limit_for(before, from, to)

  require is_loosening(after, before, from, to), is_packing(repacked, values, limit)

  claim identical(after, repacked_if_smaller(repacked, before))

  prove every other: Block {
    if is_packing(other, values, limit) { identical(other, repacked) }
  } by {
    packing.only_one_packing(other, repacked, values, limit)
  }
}
