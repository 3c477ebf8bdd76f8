// Says, for proofs, exactly what block some values are packed into. It calls neither packer.
part proofs/packing

import ./accuracy { ErrorLimit }
import ./block { Block, Coded }
import ./choice { is_choice }
import ./encoding { fails_check, is_encoding }
import ./grid { Bounds, Grid, Width }

// Whether a width fails its check, with the best bounds for a reach.
pub spec fn fails_at(width: Width, reach: F64, values: [F64], max_error: ErrorLimit) -> Bool {
  any bounds: Bounds {
    is_choice(values, reach, bounds) and fails_check(values, Grid(bounds, width), max_error)
  }
}

pub spec fn is_too_narrow(width: Width, values: [F64], max_error: ErrorLimit) -> Bool {
  fails_at(width, width.reach(max_error), values, max_error)
    and fails_at(width, width.sure_reach(max_error), values, max_error)
}

// The bounds are the best for the width's full reach, or if those fail, for its sure reach.
pub spec fn is_packing_in(
  width: Width,
  coded: Coded,
  values: [F64],
  max_error: ErrorLimit,
) -> Bool {
  full = width.reach(max_error)
  is_encoding(coded, values, coded.bounds, width, max_error)
    and not fails_check(values, Grid(coded.bounds, width), max_error)
    and (is_choice(values, full, coded.bounds)
      or (fails_at(width, full, values, max_error)
        and is_choice(values, width.sure_reach(max_error), coded.bounds)))
}

// A block has a wider form only if each narrower one failed its check.
pub spec fn is_packing(block: Block, values: [F64], max_error: ErrorLimit) -> Bool {
  match block {
    :coded(coded) => is_packing_in(:eight, coded, values, max_error)
      or (is_too_narrow(:eight, values, max_error)
        and is_packing_in(:sixteen, coded, values, max_error))
    :exact(kept) => identical(kept, values)
      and is_too_narrow(:eight, values, max_error)
      and is_too_narrow(:sixteen, values, max_error)
  }
}
