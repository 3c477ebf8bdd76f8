// Says, for proofs, exactly what block some values are packed into. It calls neither packer.
part proofs/packing

import ./accuracy { ErrorLimit }
import ./block { Block, Coded }
import ./choice { is_choice }
import ./encoding { count_misfits, fails_check, is_encoding }
import ./grid { Bounds, Grid, Width }

// Whether a width fails its check, with the best bounds for a reach.
pub spec fn fails_at(width: Width, reach: F64, values: [F64], max_error: ErrorLimit) -> Bool {
  any bounds: Bounds {
    is_choice(values, reach, bounds) and fails_check(values, Grid(bounds, width), max_error)
  }
}

pub spec fn is_too_narrow(width: Width, values: [F64], max_error: ErrorLimit) -> Bool {
  fails_at(width, width.reach(max_error), values, max_error)
    and fails_at(width, width.sure_reach(max_error), values, max_error)
}

// The bounds are the best for the width's full reach, unless those for its sure reach give fewer
// strays. The two only differ if the width barely reaches the first.
pub spec fn are_bounds_for(
  width: Width,
  bounds: Bounds,
  values: [F64],
  max_error: ErrorLimit,
) -> Bool {
  any first: Bounds {
    is_choice(values, width.reach(max_error), first) and any closer: Bounds {
      is_choice(values, width.sure_reach(max_error), closer)
        and identical(bounds, better_of(first, closer, width, values, max_error))
    }
  }
}

pub spec fn better_of(
  first: Bounds,
  closer: Bounds,
  width: Width,
  values: [F64],
  max_error: ErrorLimit,
) -> Bounds {
  saved = count_misfits(values, Grid(first, width), max_error)
    - count_misfits(values, Grid(closer, width), max_error)
  if saved > 0 { closer } else { first }
}

pub spec fn is_packing_in(
  width: Width,
  coded: Coded,
  values: [F64],
  max_error: ErrorLimit,
) -> Bool {
  is_encoding(coded, values, coded.bounds, width, max_error)
    and not fails_check(values, Grid(coded.bounds, width), max_error)
    and are_bounds_for(width, coded.bounds, values, max_error)
}

// A block has a wider form only if each narrower one failed its check.
pub spec fn is_packing(block: Block, values: [F64], max_error: ErrorLimit) -> Bool {
  match block {
    :coded(coded) => is_packing_in(:eight, coded, values, max_error)
      or (is_too_narrow(:eight, values, max_error)
        and is_packing_in(:sixteen, coded, values, max_error))
    :exact(kept) => identical(kept, values)
      and is_too_narrow(:eight, values, max_error)
      and is_too_narrow(:sixteen, values, max_error)
  }
}
