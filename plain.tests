const whole_numbers = Bounds { low: 10.0, high: 263.0 }

test "a block, worked by hand" {
  values = [10.0, 11.2, 0.0, -0.0, F64.nan(), 263.0, 9000.0, 12.75, 9.75, 20.0]
  coded = encode(values, whole_numbers, :eight, :tenth, :absolute(0.25))
    else panic("it has only one stray")
  expect coded.codes == :eight([2, 3, 0, 1, 2, 255, 255, 5, 2, 12])
  expect coded.missing.masks == [0b1_0000]
  expect coded.strays == [Stray { position: 6, value: 9000.0 }]
  expect coded.at(1) == 11.0 and coded.at(4).is_nan() and coded.at(6) == 9000.0
}

test "the check fails once more than one value in ten is a stray" {
  width = each(Width.all)
  with_two = List.filled_by(29, i => if i < 2 { F64.infinity() } else { 10.0 })
  expect encode(with_two, whole_numbers, width, :tenth, :absolute(0.25)) is not none
  expect encode(with_two[..20], whole_numbers, width, :tenth, :absolute(0.25)) is not none
  expect encode(with_two[..19], whole_numbers, width, :tenth, :absolute(0.25)) is none
}

test "missing values and zeros never count as strays" {
  expect encode([F64.nan(), 0.0, -0.0], whole_numbers, :eight, :tenth, :absolute(0.0))?.strays.size
    == 0
}

test "bounds leave out zeros, infinities and missing values" {
  values = [0.0, 7.0, F64.nan(), -F64.infinity(), 5.0, -0.0]
  expect choose_bounds(values, 10.0, :tenth) == Bounds { low: 5.0, high: 7.0 }
  expect choose_bounds([0.0, F64.nan()], 10.0, :tenth) == Bounds { low: 0.0, high: 0.0 }
}

test "bounds leave out as few extremes as they can, from either end" {
  values = [-9999.0, 500.0] + List.filled_by(28, i => F64(i + 1))
  expect choose_bounds(values, 1e5, :tenth) == Bounds { low: -9999.0, high: 500.0 }
  expect choose_bounds(values, 499.0, :tenth) == Bounds { low: 1.0, high: 500.0 }
  expect choose_bounds(values, 27.0, :tenth) == Bounds { low: 1.0, high: 28.0 }
  expect choose_bounds(values, 26.0, :tenth) == Bounds { low: 1.0, high: 27.0 }

  // This would leave out four of the thirty.
  expect choose_bounds(values, 25.0, :tenth) == Bounds { low: -9999.0, high: 500.0 }
}

test "after the check, bounds may leave out any number, and the lowest win a tie" {
  values = [-9999.0, 500.0] + List.filled_by(28, i => F64(i + 1))
  expect choose_bounds(values, 25.0, :half) == Bounds { low: 1.0, high: 26.0 }
  expect choose_bounds(values, 2.0, :half) == Bounds { low: 1.0, high: 3.0 }
  expect choose_bounds(values, 0.0, :half) == Bounds { low: -9999.0, high: -9999.0 }
}

test "a block widens as the limit tightens" {
  values = List.filled_by(100, i => F64(i + 1).sqrt())
  expect [0.1, 1e-3, 1e-7, 0.0].map(limit => pack_block(values, :absolute(limit)).bits())
    == [8, 16, 64, 64]
}

test "values that fall on steps stay narrow, even with no error allowed" {
  expect pack_block(List.filled_by(254, i => F64(i + 1)), :absolute(0.0)).bits() == 8
  expect pack_block(List.filled_by(50, i => if i % 2 == 0 { 3.0 } else { 509.0 }), :absolute(0.0))
      .bits()
    == 8
}

test "an error of exactly the limit passes the check" {
  // The steps are 2 apart, so every even number is halfway between two of them.
  block = pack_block(List.filled_by(507, i => F64(i + 1)), :absolute(1.0))
  expect block is :coded(coded) and block.bits() == 8 and coded.strays.is_empty()
}
