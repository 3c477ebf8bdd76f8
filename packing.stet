// Says, for proofs, exactly what block some values are packed into. It calls neither packer.
import ./accuracy { ErrorLimit }
import ./block { Block, block_size }
import ./choice { is_choice }
import ./encoding { fails_check, is_encoding }
import ./grid { Bounds, Grid, Width }

// Whether a width fails its check, with the bounds that suit it best.
pub spec fn is_too_narrow(width: Width, values: [F64], max_error: ErrorLimit) -> Bool {
  any bounds: Bounds {
    is_choice(values, width.reach(max_error), bounds)
      and fails_check(values, Grid(bounds, width), max_error)
  }
}

// A block has a wider form only if each narrower one failed its check.
pub spec fn is_packing(block: Block, values: [F64], max_error: ErrorLimit) -> Bool {
  match block {
    :coded(coded) => {
      width = coded.codes.width()
      is_choice(values, width.reach(max_error), coded.bounds)
        and is_encoding(coded, values, coded.bounds, width, max_error)
        and not fails_check(values, Grid(coded.bounds, width), max_error)
        and (width is :eight or is_too_narrow(:eight, values, max_error))
    }
    :exact(kept) => identical(kept, values)
      and is_too_narrow(:eight, values, max_error)
      and is_too_narrow(:sixteen, values, max_error)
  }
}

pub proof fn only_one_packing(a: Block, b: Block, values: [F64], max_error: ErrorLimit) {
  require is_packing(a, values, max_error), is_packing(b, values, max_error)

  claim identical(a, b)

  used_width_is_wide_enough(a, values, max_error)
  used_width_is_wide_enough(b, values, max_error)
  if a is :coded(first) and b is :coded(second) {
    width = first.codes.width()
    prove second.codes.width() == width
    choice.only_one_choice(values, width.reach(max_error), first.bounds, second.bounds)
    encoding.only_one_encoding(first, second, values, first.bounds, width, max_error)
  }
}

proof fn used_width_is_wide_enough(block: Block, values: [F64], max_error: ErrorLimit) {
  require is_packing(block, values, max_error)

  claim if block is :coded(coded) { not is_too_narrow(coded.codes.width(), values, max_error) }

  if block is :coded(coded) {
    reach = coded.codes.width().reach(max_error)
    prove every bounds: Bounds {
      if is_choice(values, reach, bounds) { identical(bounds, coded.bounds) }
    } by {
      choice.only_one_choice(values, reach, bounds, coded.bounds)
    }
  }
}
