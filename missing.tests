type Position = Int where 0 <= it < 200

test "it holds the positions that were added" (positions: List<Position>) {
  var missing = Missing {}
  for position in positions { missing.add(position) }
  for position in 0..300 {
    expect missing.has(position) == positions.any(it => it == position)
  }

  expect missing.count() == Set.of(positions).size
}

test "groups with nothing missing take no room at the end" {
  var missing = Missing {}
  missing.add_group(1, 0b101)
  missing.add_group(5, 0)
  expect missing.masks == [0, 0b101]
  expect missing.has(64) and not missing.has(65) and missing.has(66)
}
