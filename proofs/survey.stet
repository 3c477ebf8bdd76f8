// What a survey knows about each lane.
part of survey

// Whether `edge` is the outermost of a lane's values that need a step, before position `size`.
spec fn is_lane_edge(values: [F64], size: Int, lane: Int, end: End, edge: F64) -> Bool {
  not edge.is_nan()
    and (every i, value in values {
      if i < size and i % lanes == lane and needs_step(value) { not end.is_beyond(value, edge) }
    })
    and (edge == (if end is :low { F64.infinity() } else { -F64.infinity() })
      or any i, value in values {
        i < size and i % lanes == lane and needs_step(value) and value == edge
      })
}

// The quick pass lets an infinity in, which then hides the lane's real edge.
spec fn is_lane_so_far(
  values: [F64],
  size: Int,
  lane: Int,
  low: F64,
  high: F64,
  is_quick: Bool,
) -> Bool {
  opaque

  (is_lane_edge(values, size, lane, :low, low) or (is_quick and low == -F64.infinity()))
    and (is_lane_edge(values, size, lane, :high, high) or (is_quick and high == F64.infinity()))
}

// Whether `edge` is the outermost number in a row, if that has no NaN.
spec fn is_row_edge(row: Row, end: End, edge: F64) -> Bool {
  if every k in 0..lanes { not row[k].is_nan() } {
    (every k in 0..lanes { not end.is_beyond(row[k], edge) })
      and any k in 0..lanes { row[k] == edge }
  }
}

proof fn lane_takes_next_value(
  values: [F64],
  start: Size,
  lane: Size,
  low: F64,
  high: F64,
  seen: F64,
  is_quick: Bool,
) {
  require start % lanes == 0, lane < lanes, start + lane < values.size
  require is_lane_so_far(values, start, lane, low, high, is_quick)
  require if needs_step(values[start + lane]) {
    seen == values[start + lane]
  } else {
    seen.is_nan() or (is_quick and not seen.is_finite())
  }

  claim is_lane_so_far(
    values,
    start + lanes,
    lane,
    lesser(seen, low),
    greater(seen, high),
    is_quick,
  )

  prove every i in start..start + lanes { (i % lanes == lane) == (i == start + lane) }
}

proof fn lanes_give_survey(values: [F64], survey: Survey, is_quick: Bool) {
  require every k in 0..lanes {
    is_lane_so_far(values, values.size, k, survey.lows[k], survey.highs[k], is_quick)
  }

  require is_row_edge(survey.lows, :low, survey.all.low),
    is_row_edge(survey.highs, :high, survey.all.high)

  spec is_sound =
    not is_quick or (survey.all.low > -F64.infinity() and survey.all.high < F64.infinity())

  claim if is_sound { survey.is_of(values) }

  if is_sound {
    prove survey.has_lanes_of(values)
    prove every i, value in values {
      if needs_step(value) { survey.all.low <= value <= survey.all.high }
    } by {
      prove survey.lows[i % lanes] <= value <= survey.highs[i % lanes]
    }
  }
}

spec fn Survey.has_lanes_of(self, values: [F64]) -> Bool {
  every k in 0..lanes {
    is_lane_edge(values, values.size, k, :low, @lows[k])
      and is_lane_edge(values, values.size, k, :high, @highs[k])
  }
}
