// Why some values have only one packing.
part of packing

pub proof fn only_one_packing(a: Block, b: Block, values: [F64], max_error: ErrorLimit) {
  require is_packing(a, values, max_error), is_packing(b, values, max_error)

  claim identical(a, b)

  if a is :coded(first) and b is :coded(second) {
    width = first.codes.width()
    if is_packing_in(width, :tenth, first, values, max_error) {
      only_one_outcome(width, :tenth, first, values, max_error)
    }

    if is_packing_in(width, :half, first, values, max_error) {
      only_one_outcome(width, :half, first, values, max_error)
    }
  }

  prove every width: Width {
    every coded: Coded {
      if is_too_narrow(width, :tenth, values, max_error) {
        not is_packing_in(width, :tenth, coded, values, max_error)
      }
    }
  } by {
    if is_too_narrow(width, :tenth, values, max_error) {
      only_one_outcome(width, :tenth, none, values, max_error)
    }
  }
}

// What trying a width gives is its only packing, or if that's none, it has no packing.
pub proof fn only_one_outcome(
  width: Width,
  share: Share,
  outcome: Coded?,
  values: [F64],
  max_error: ErrorLimit,
) {
  require if outcome is some(coded) {
    is_packing_in(width, share, coded, values, max_error)
  } else {
    is_too_narrow(width, share, values, max_error)
  }

  claim every other: Coded {
    if is_packing_in(width, share, other, values, max_error) {
      outcome is some(coded) and identical(coded, other)
    }
  } by {
    only_one_choice_at_each_reach(values, share)
    if outcome is some(coded) {
      encoding.only_one_encoding(coded, other, values, coded.bounds, width, max_error)
    }
  }
}

pub proof fn only_one_choice_at_each_reach(values: [F64], share: Share) {
  claim every reach: F64 {
    every a: Bounds {
      every b: Bounds {
        if is_choice(values, reach, share, a) and is_choice(values, reach, share, b) {
          identical(a, b)
        }
      }
    }
  } by {
    choice.only_one_choice(values, reach, share, a, b)
  }
}

// Unless the width barely reaches them, a second try would only choose the same bounds again.
pub proof fn most_bounds_need_one_try(
  width: Width,
  share: Share,
  values: [F64],
  max_error: ErrorLimit,
  bounds: Bounds,
) {
  require is_choice(values, width.reach(max_error), share, bounds)

  claim 0.0 <= width.sure_reach(max_error) <= width.reach(max_error)
  claim width.barely_reaches(bounds, max_error)
    or is_choice(values, width.sure_reach(max_error), share, bounds)
}
