const whole_numbers = Bounds { low: 10.0, high: 263.0 }

test "a block, worked by hand" {
  values = [10.0, 11.2, 0.0, -0.0, F64.nan(), 263.0, 9000.0, 12.75, 9.75, 20.0]
  coded = encode(values, whole_numbers, :eight, 0.25) else panic("it has only one stray")
  expect coded.codes == :eight([2, 3, 0, 1, 2, 255, 255, 5, 2, 12])
  expect coded.missing.masks == [0b1_0000]
  expect coded.strays == [Stray { position: 6, value: 9000.0 }]
  expect coded.at(1) == 11.0 and coded.at(4).is_nan() and coded.at(6) == 9000.0
}

test "the check fails once more than one value in ten is a stray" {
  width = each(Width.all)
  with_two = List.filled_by(29, i => if i < 2 { F64.infinity() } else { 10.0 })
  expect encode(with_two, whole_numbers, width, 0.25) is not none
  expect encode(with_two[..20], whole_numbers, width, 0.25) is not none
  expect encode(with_two[..19], whole_numbers, width, 0.25) is none
}

test "missing values and zeros never count as strays" {
  expect encode([F64.nan(), 0.0, -0.0], whole_numbers, :eight, 0.0)?.strays.size == 0
}
