type Position = Int where 0 <= it < 200

test "it holds the positions that were added" (positions: List<Position>) {
  var set = Positions {}
  for position in positions { set.add(position) }
  for position in 0..300 {
    expect set.has(position) == positions.any(it => it == position)
  }

  expect set.count() == Set.of(positions).size
}

test "empty groups take no room at the end" {
  var set = Positions {}
  set.add_group(1, 0b101)
  set.add_group(5, 0)
  expect set.masks == [0, 0b101]
  expect set.has(64) and not set.has(65) and set.has(66)
}
