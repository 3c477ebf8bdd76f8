// Pins the answers that could surprise a caller, which README.md lists, and some that mix several
// rules. Each is checked with both packers.
import ./checks { checked, loosened, outcome }
import ./fewerbits { block_size }
import ./helpers { counting, negated_where, reading }

test "a fill value among the other magnitudes isn't exact, but a NaN in its place is missing" {
  var values = List.filled_by(block_size, i => F64(1000 + 20 * i))
  values[8] = -9999.0
  filled = checked(values, :relative(0.01))
  expect outcome(filled) == (8, 0, 1078) and filled.unpack()[8].to_fixed(2) == "-10034.77"

  values[8] = F64.nan()
  missing = checked(values, :relative(0.01))
  expect outcome(missing) == (8, 0, 1078) and missing.unpack()[8].is_nan()
}

test "loosening can change a fill value that was exact as a stray" {
  var values = List.filled_by(block_size, reading)
  values[8] = -999.0
  values[9] = -9999.0
  packed = checked(values, :absolute(0.01))
  expect outcome(packed) == (8, 2, 1088) and packed.unpack()[8..10] == [-999.0, -9999.0]

  looser = loosened(packed, 25.0, values)
  expect outcome(looser) == (8, 0, 1068) and looser.unpack()[8].to_fixed(2) == "-1008.73"
}

test "loosening in small steps saves nothing, where one large step saves half" {
  set_time_limit(120s)
  first = checked(counting(), :absolute(1.0))
  expect outcome(loosened(first, 100.0, counting())) == (8, 0, 1068)

  var stepped = first
  for limit in 2..=100 { stepped = loosened(stepped, F64(limit), counting()) }
  expect outcome(stepped) == (16, 0, 2092)
}

test "a relative list keeps its signs when it's loosened into eight bits" {
  values = negated_where(counting(), i => i % 2 == 1)
  packed = checked(values, :relative(0.001))
  looser = loosened(packed, 0.02, values)
  expect outcome(packed) == (16, 0, 2222) and outcome(looser) == (8, 0, 1198)
  for i, value in looser.unpack() { expect value.sign() == values[i].sign() }
}

test "each block of a list is loosened into its own width" {
  values = List.filled_by(3000, i => F64(i + 1).sqrt() * [1.0, 100.0, 1e6][i / block_size])
  packed = checked(values, :absolute(0.1))
  expect packed.blocks.map(it => it.bits()) == [8, 16, 64] and packed.to_bytes().size == 10_753

  looser = loosened(packed, 1000.0, values)
  expect looser.blocks.map(it => it.bits()) == [8, 8, 16] and looser.to_bytes().size == 4036
}

test "a block of missing values alone takes eight bits" {
  values = List.filled(block_size, F64.nan())
  for (packed, size) in [
    (checked(values, :absolute(0.01)), 1196),
    (checked(values, :relative(0.01)), 1198),
  ] {
    expect outcome(packed) == (8, 0, size) and packed.report().missing == 1024
  }
}

test "a block of zeros alone keeps their signs, and needs no mask for them" {
  values = List.filled_by(block_size, i => [0.0, -0.0][i % 2])
  for (packed, size) in [
    (checked(values, :absolute(0.01)), 1068),
    (checked(values, :relative(0.01)), 1070),
  ] {
    expect outcome(packed) == (8, 0, size)
    for i, value in packed.unpack() { expect value.bits() == values[i].bits() }
  }
}

test "fewer extremes can take more room, as strays, than more that fall on a step" {
  (twos, strays, size) = each((102, 102, 2088), (103, 0, 1068))
  values = List.filled(twos, 2.0) + List.filled(block_size - twos, 1.0)
  expect outcome(checked(values, :absolute(0.001))) == (8, strays, size)
}

test "whole numbers far from zero take more room, and still round back exactly" {
  values = List.filled_by(block_size, i => 1.7e15 + F64(60 * i))
  packed = checked(values, :absolute(0.49))
  expect outcome(packed) == (16, 204, 4132) and packed.to_bytes()[3] == 2
  expect packed.unpack().map(value => value.round()) == values

  near_zero = List.filled_by(block_size, i => F64(1000 + 60 * i))
  expect outcome(checked(near_zero, :absolute(0.49))) == (16, 0, 2092)
}

test "packing at a looser limit can take more room" {
  values = List.filled(102, -9999.0) + [1000.0] + List.filled_by(block_size, reading)[103..]
  expect outcome(checked(values, :absolute(0.005))) == (8, 103, 2098)
  expect outcome(checked(values, :absolute(0.01))) == (16, 102, 3112)
}
