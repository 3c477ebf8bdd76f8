// Why some values have only one packing.
part of packing

pub proof fn only_one_packing(a: Block, b: Block, values: [F64], max_error: ErrorLimit) {
  require is_packing(a, values, max_error), is_packing(b, values, max_error)

  claim identical(a, b)

  only_one_choice_at_each_reach(values, :tenth)
  only_one_choice_at_each_reach(values, :half)
  if a is :coded(first) and b is :coded(second) {
    width = first.codes.width()
    encoding.only_one_encoding(first, second, values, first.bounds, width, max_error)
  }
}

proof fn only_one_choice_at_each_reach(values: [F64], share: Share) {
  claim every reach: F64 {
    every a: Bounds {
      every b: Bounds {
        if is_choice(values, reach, share, a) and is_choice(values, reach, share, b) {
          identical(a, b)
        }
      }
    }
  } by {
    choice.only_one_choice(values, reach, share, a, b)
  }
}

// Unless the width barely reaches them, a second try would only choose the same bounds again.
pub proof fn most_bounds_need_one_try(
  width: Width,
  share: Share,
  values: [F64],
  max_error: ErrorLimit,
  bounds: Bounds,
) {
  require is_choice(values, width.reach(max_error), share, bounds)

  claim 0.0 <= width.sure_reach(max_error) <= width.reach(max_error)
  claim width.barely_reaches(bounds, max_error)
    or is_choice(values, width.sure_reach(max_error), share, bounds)
}
