// Why some values have only one packing.
part of packing

pub proof fn only_one_packing(a: Block, b: Block, values: [F64], limit: Limit) {
  require is_packing(a, values, limit), is_packing(b, values, limit)

  claim identical(a, b)

  if a is :coded(first) and b is :coded(second) {
    width = first.codes.width()
    if is_packing_in(width, :tenth, first, values, limit) {
      only_one_outcome(width, :tenth, first, values, limit)
    }

    if is_packing_in(width, :half, first, values, limit) {
      only_one_outcome(width, :half, first, values, limit)
    }
  }

  prove every width: Width {
    every coded: Coded {
      if is_too_narrow(width, :tenth, values, limit) {
        not is_packing_in(width, :tenth, coded, values, limit)
      }
    }
  } by {
    if is_too_narrow(width, :tenth, values, limit) {
      only_one_outcome(width, :tenth, none, values, limit)
    }
  }
}

// What trying a width gives is its only packing, or if that's none, it has no packing.
pub proof fn only_one_outcome(
  width: Width,
  share: Share,
  outcome: Coded?,
  values: [F64],
  limit: Limit,
) {
  require if outcome is some(coded) {
    is_packing_in(width, share, coded, values, limit)
  } else {
    is_too_narrow(width, share, values, limit)
  }

  claim every other: Coded {
    if is_packing_in(width, share, other, values, limit) {
      outcome is some(coded) and identical(coded, other)
    }
  } by {
    only_one_choice_at_each_reach(Scale.of(limit).points(values), share)
    if outcome is some(coded) {
      encoding.only_one_encoding(coded, other, values, coded.bounds, width, limit)
    }
  }
}

pub proof fn only_one_choice_at_each_reach(values: [F64], share: Share) {
  claim every reach: F64 {
    every a: Bounds {
      every b: Bounds {
        if is_choice(values, reach, share, a) and is_choice(values, reach, share, b) {
          identical(a, b)
        }
      }
    }
  } by {
    choice.only_one_choice(values, reach, share, a, b)
  }
}

// Unless the width barely reaches them, a second try would only choose the same bounds again.
pub proof fn most_bounds_need_one_try(
  width: Width,
  share: Share,
  values: [F64],
  limit: Limit,
  bounds: Bounds,
) {
  require is_choice(Scale.of(limit).points(values), width.reach(limit.number()), share, bounds)

  claim 0.0 <= width.sure_reach(limit.number()) <= width.reach(limit.number())
  claim width.barely_reaches(bounds, limit.number())
    or is_choice(Scale.of(limit).points(values), width.sure_reach(limit.number()), share, bounds)
}
