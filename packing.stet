// Says, for proofs, exactly what block some values are packed into. It calls neither packer.
part proofs/packing

import ./accuracy { Limit }
import ./block { Block, Coded, Share }
import ./choice { is_choice }
import ./encoding { count_misfits, has_too_many_misfits, is_encoding }
import ./grid { Bounds, Grid, Width }
import ./scale { Scale }
import ./sizes { written_block_size }

// Whether a width has too many strays, with the best bounds for a reach.
pub spec fn fails_at(width: Width, reach: F64, share: Share, values: [F64], limit: Limit) -> Bool {
  any bounds: Bounds {
    is_choice(Scale.of(limit).points(values), reach, share, bounds)
      and has_too_many_misfits(values, Grid(bounds, width), share, limit)
  }
}

pub spec fn is_too_narrow(width: Width, share: Share, values: [F64], limit: Limit) -> Bool {
  fails_at(width, width.reach(limit.number()), share, values, limit)
    and fails_at(width, width.sure_reach(limit.number()), share, values, limit)
}

// The bounds are the best for the width's full reach, unless those for its sure reach give fewer
// strays. The two only differ if the width barely reaches the first.
pub spec fn are_bounds_for(
  width: Width,
  share: Share,
  bounds: Bounds,
  values: [F64],
  limit: Limit,
) -> Bool {
  any first: Bounds {
    is_choice(Scale.of(limit).points(values), width.reach(limit.number()), share, first)
      and any closer: Bounds {
        is_choice(Scale.of(limit).points(values), width.sure_reach(limit.number()), share, closer)
          and identical(bounds, bounds_with_fewer_misfits(first, closer, width, values, limit))
      }
  }
}

// A tie goes to the first.
pub spec fn bounds_with_fewer_misfits(
  first: Bounds,
  closer: Bounds,
  width: Width,
  values: [F64],
  limit: Limit,
) -> Bounds {
  saved = count_misfits(values, Grid(first, width), limit)
    - count_misfits(values, Grid(closer, width), limit)
  if saved > 0 { closer } else { first }
}

pub spec fn is_packing_in(
  width: Width,
  share: Share,
  coded: Coded,
  values: [F64],
  limit: Limit,
) -> Bool {
  is_encoding(coded, values, coded.bounds, width, limit)
    and not has_too_many_misfits(values, Grid(coded.bounds, width), share, limit)
    and are_bounds_for(width, share, coded.bounds, values, limit)
}

// The forms that are open to a block once both widths have failed the check.
pub spec fn is_candidate(block: Block, values: [F64], limit: Limit) -> Bool {
  match block {
    :coded(coded) => is_packing_in(coded.codes.width(), :half, coded, values, limit)
    :exact(kept) => identical(kept, values)
  }
}

// Whether `a` saves in fewer bytes than `b`, or in as many and is no wider.
pub spec fn is_no_larger(a: Block, b: Block) -> Bool {
  written_block_size(a) < written_block_size(b)
    or (written_block_size(a) == written_block_size(b) and a.bits() <= b.bits())
}

pub spec fn is_smallest(block: Block, values: [F64], limit: Limit) -> Bool {
  is_candidate(block, values, limit) and every other: Block {
    if is_candidate(other, values, limit) { is_no_larger(block, other) }
  }
}

// A block takes the first width that passes its check, or if neither does, its smallest form.
pub spec fn is_packing(block: Block, values: [F64], limit: Limit) -> Bool {
  (block is :coded(coded) and is_packing_in(:eight, :tenth, coded, values, limit))
    or (is_too_narrow(:eight, :tenth, values, limit)
      and ((block is :coded(wide) and is_packing_in(:sixteen, :tenth, wide, values, limit))
        or (is_too_narrow(:sixteen, :tenth, values, limit) and is_smallest(block, values, limit))))
}
