// Lists that are loosened, through the calls that a user has.
import ./fewerbits { BadLooserLimit, Limit, Packed, block_size, pack, pack_relative }
import ./helpers { came_back }

// Loosens with both packers, and checks the saved list against the values that were first packed.
fn loosened(packed: Packed, limit: F64, originals: [F64]) -> Packed {
  bytes = packed.loosen(limit).to_bytes()
  expect bytes == packed.loosen(limit, :plain).to_bytes() and bytes.size <= packed.to_bytes().size

  wanted: Limit = if packed.limit is :absolute(_) { :absolute(limit) } else { :relative(limit) }
  loaded = Packed.from_bytes(bytes)
  expect packed.loosen(limit).limit == wanted and loaded.limit == wanted
  expect loaded.report().packed_bytes == bytes.size

  restored = loaded.unpack()
  expect restored.size == originals.size
  for i, value in originals {
    expect came_back(restored[i], value, wanted)
    expect loaded.get(i)?.bits() == restored[i].bits()
  }

  loaded
}

// The bits, strays and saved size of a list that's one block.
fn outcome(packed: Packed) -> (u8, Int, Int) {
  (packed.blocks[0].bits(), packed.report().strays, packed.to_bytes().size)
}

fn counting() -> List<F64> { List.filled_by(block_size, i => F64(100 + i)) }

fn bits_of(packed: Packed) -> List<u64> { packed.unpack().map(value => value.bits()) }

test "sixteen bits become eight, and the first list stays as it was" {
  packed = pack(counting(), 1.0)
  saved = packed.to_bytes()
  expect outcome(packed) == (16, 0, 2092)
  expect outcome(loosened(packed, 5.0, counting())) == (8, 0, 1068)
  expect packed.to_bytes() == saved
}

test "a block that wouldn't shrink keeps its values, and an equal limit changes nothing" {
  packed = pack(counting(), 1.0)
  looser = loosened(packed, 1.5, counting())
  expect outcome(looser) == (16, 0, 2092) and bits_of(looser) == bits_of(packed)
  expect loosened(packed, 1.0, counting()).to_bytes() == packed.to_bytes()
}

test "a limit of 0 is equal to one of -0" {
  (from, to) = each((0.0, -0.0), (-0.0, 0.0))
  for packed in [pack(counting(), from), pack_relative(counting(), from)] {
    expect packed.loosen(to).to_bytes() == packed.to_bytes()
  }
}

test "a relative list is loosened to a fraction, and its report says so" {
  packed = pack_relative(counting(), 0.001)
  looser = loosened(packed, 0.02, counting())
  expect packed.to_bytes().size == 2094 and outcome(looser) == (8, 0, 1070)
  expect "{looser.report()}".ends_with("\nlimit:  0.02 of each value")
}

test "zeros, missing values and strays are still exact" {
  odd = [0.0, -0.0, F64.nan(), F64.infinity(), 1e30]
  values = List.filled_by(block_size, i => odd.get(i) else F64(100 + i))
  looser = loosened(pack(values, 1.0), 10.0, values)
  expect outcome(looser) == (8, 2, 1096) and looser.report().missing == 1
  for i in [0, 1, 3, 4] { expect looser.get(i)?.bits() == odd[i].bits() }
}

test "floats that were kept are packed as they would have been at the new limit" {
  roots = List.filled_by(block_size, i => F64(i + 1).sqrt())
  packed = pack(roots, each(0.0, 1e-6))
  bytes = loosened(packed, 0.1, roots).to_bytes()
  expect outcome(packed) == (64, 0, 8217)
  expect bytes.size == 1068 and bytes == pack(roots, 0.1).to_bytes()
}

test "a very short block keeps its floats, though eight bits would pass" {
  values = [-0.1, -0.2, -0.3]
  packed = pack_relative(values, 0.0)
  expect outcome(packed) == (64, 0, 49) and outcome(loosened(packed, 0.1, values)) == (64, 0, 49)
  expect pack_relative(values, 0.1).blocks[0].bits() == 8
}

test "a limit that's tighter, or that packing would refuse, is refused" {
  expect pack(counting(), 1.0)
    .loosen(each(0.5, -1.0, F64.infinity(), F64.nan())) fails BadLooserLimit { .. }
  expect pack_relative(counting(), 0.001).loosen(each(0.0005, 1.0)) fails BadLooserLimit { .. }
}

fn refusal(packed: Packed, limit: F64) -> Text {
  _ = packed.loosen(limit) catch e { return "{e}" }
  "it wasn't refused"
}

test "a refusal gives both limits" {
  expect refusal(pack([], 1.0), 0.5)
    == "the new limit has to be finite and at least the list's own, which is 1, but is 0.5"
  expect refusal(pack_relative([], 0.001), 1.0)
    == "the new limit has to be a fraction below 1 and at least the list's own, which is 0.001, "
      + "but is 1"
}

test "an empty list takes the new limit" {
  expect loosened(pack([], 0.01), 0.1, []).to_bytes().size == 24
}

test "a long list is saved, loaded, loosened, and saved and loaded again" {
  set_time_limit(120s)
  values = List.filled_by(100 * block_size, i => F64(100 + i % block_size))
  looser = loosened(Packed.from_bytes(pack(values, 1.0).to_bytes()), 5.0, values)
  expect looser.report().eight_bit_blocks == 100 and looser.to_bytes().size == 104_424
}
