// Helpers that go through the calls that a user has, for either kind of limit.
import ./fewerbits { Limit, Packed, Packer, pack, pack_relative }
import ./helpers { came_back }

pub fn pack_at(values: [F64], limit: Limit, packer: Packer = :vector) -> Packed {
  match limit {
    :absolute(max_error) => pack(values, max_error, packer)
    :relative(fraction) => pack_relative(values, fraction, packer)
  }
}

// Packs with both packers, and returns the list once it has passed `round_trip`.
pub fn checked(values: [F64], limit: Limit) -> Packed {
  packed = pack_at(values, limit)
  expect packed.to_bytes() == pack_at(values, limit, :plain).to_bytes()
  round_trip(packed, values, limit)
}

// Loosens with both packers, and returns the new list once it has passed `round_trip`.
pub fn loosened(packed: Packed, limit: F64, originals: [F64]) -> Packed {
  looser = packed.loosen(limit)
  bytes = looser.to_bytes()
  expect bytes == packed.loosen(limit, :plain).to_bytes() and bytes.size <= packed.to_bytes().size

  wanted: Limit = if packed.limit is :absolute(_) { :absolute(limit) } else { :relative(limit) }
  round_trip(looser, originals, wanted)
}

// Saves and loads a list, and checks it against the values that were first packed, both before and
// after. Returns what was loaded.
fn round_trip(packed: Packed, originals: [F64], limit: Limit) -> Packed {
  bytes = packed.to_bytes()
  loaded = Packed.from_bytes(bytes)
  expect loaded.to_bytes() == bytes and (bytes[3] == 3) == (limit is :relative(_))
  expect packed.limit == limit and loaded.limit == limit

  report = packed.report()
  expect report == loaded.report() and report.packed_bytes == bytes.size
  expect report.missing == originals.count(value => value.is_nan())

  restored = bits_of(packed)
  expect restored.size == originals.size and restored == bits_of(loaded)
  for i, value in originals {
    expect came_back(F64.from_bits(restored[i]), value, limit)
    expect packed.get(i)?.bits() == restored[i] and loaded.get(i)?.bits() == restored[i]
  }

  loaded
}

// Values are compared by their bits, since `==` can't tell zeros apart, and fails on a NaN.
pub fn bits_of(packed: Packed) -> List<u64> { packed.unpack().map(value => value.bits()) }

// The bits, strays and saved size of a list that's one block.
pub fn outcome(packed: Packed) -> (u8, Int, Int) {
  (packed.blocks[0].bits(), packed.report().strays, packed.to_bytes().size)
}
