const whole_numbers = Grid(Bounds { low: 10.0, high: 263.0 }, :eight)

test "a value gets the nearest step, and a tie gets the even one" {
  codes = [10.0, 10.4, 10.5, 10.6, 11.5, 263.0].map(value => whole_numbers.code(value))
  expect codes == [2, 2, 2, 3, 4, 255]
  expect whole_numbers.restore(2) == 10.0 and whole_numbers.restore(255) == 263.0
}

test "a value outside the bounds gets the nearer end" {
  expect whole_numbers.code(-1e300) == 2 and whole_numbers.code(F64.infinity()) == 255
}

test "sixteen bits use every code" {
  grid = Grid(Bounds { low: 1.0, high: 65_534.0 }, :sixteen)
  for code in 2..=0xffff { expect grid.code(grid.restore(u16(code))) == code }
}

test "equal bounds give back their one value" {
  grid = Grid(Bounds { low: 0.1, high: 0.1 }, each(Width.all))
  expect grid.restore(grid.code(0.1)) == 0.1
}

test "zeros keep their signs on any grid" (bounds: Bounds, width: Width) {
  grid = Grid(bounds, width)
  for zero in [0.0, -0.0] { expect grid.restore(grid.code(zero)).bits() == zero.bits() }
}

test "a code fits its width" (bounds: Bounds, value: F64) {
  expect Grid(bounds, :eight).code(value) <= 255
}
