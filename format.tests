import codec
import ./checks { bits_of, pack_at }
import ./fewerbits { Packed, Packer, pack }
import ./helpers { body_of, counting, samples, saved_earlier, with_checksum, with_failures }

// An eight-bit block with both zeros, a missing value and a stray.
fn example() -> List<u8> {
  pack([10.0, 11.2, 0.0, -0.0, F64.nan(), 263.0, 1e9, 12.75, 10.0, 20.0], 0.5).to_bytes()
}

// Saved data depends on these bytes, so they may only change along with the format.
test "each form of block, worked by hand" {
  expect codec.hex(body_of(example()))
    == [
      "46574201" + "0a00000000000000" + "000000000000e03f",
      "08" + "0000000000002440" + "0000000000707040" + "0203000102ffff05020c",
      "0100" + "1000000000000000",
      "01" + "0600" + "0000000065cdcd41",
    ].join("")

  expect example() == with_checksum(body_of(example()))
  expect codec.hex(body_of(pack([1.0, 3.0, 65_534.0], 0.5).to_bytes())[20..])
    == "10" + "000000000000f03f" + "00000000c0ffef40" + "02000400ffff" + "0000" + "00"

  expect codec.hex(body_of(pack([F64.infinity()], 0.5).to_bytes())[20..]) == "40000000000000f07f"
}

// The checksums in these two tests are of what the package gave before format 2.
test "what an earlier version saved still loads, with the same values to the last bit" {
  loaded = Packed.from_bytes(saved_earlier)
  expect loaded.report().strays == 72 and loaded.to_bytes() == saved_earlier
  expect crc.crc32c(0, loaded.unpack().flat_map(value => copy value.bits().le_bytes()[..]))
    == 2_296_895_599
}

test "a block that passes its check is saved as it always was" {
  packer = each(Packer.all)
  bytes = pack(with_failures(102), 0.01, packer).to_bytes()
  expect bytes.size == 2088 and bytes.load_le32(2084) == 546_118_297

  counts = pack(List.filled_by(block_size, i => F64(1 + i % 507)), 1.0, packer).to_bytes()
  expect counts.size == 1068 and counts.load_le32(1064) == 2_698_813_778
}

test "what's saved loads back the same" (seed: u32) {
  for measured in samples(seed) {
    packed = pack_at(measured.values, measured.limit)
    loaded = Packed.from_bytes(packed.to_bytes())
    expect loaded.limit == packed.limit and loaded.to_bytes() == packed.to_bytes()
    expect bits_of(loaded) == bits_of(packed)
  }
}

test "an empty list loads back" { expect Packed.from_bytes(pack([], 0.0).to_bytes()).size == 0 }

test "bytes that are cut short, or have any bit flipped, are refused" {
  bytes = each(example(), with_checksum(relative_body()))
  for size in 0..bytes.size { expect read(bytes[..size]) fails _ }
  for bit in 0..8 * bytes.size {
    var damaged = copy bytes
    damaged[bit / 8] ^= u8(1) << (bit % 8)
    expect read(damaged) fails _
  }
}

test "a refusal says why" {
  expect read("time,celsius") fails :not_packed
  expect read(concat(["FWB", [u8(0)]])) fails :unknown_version(0)
  expect read(concat(["FWB", [u8(4)]])) fails :unknown_version(4)
  expect read(body_of(example())) fails :bad_checksum
}

test "each refusal has its own words" {
  expect "{Unreadable.not_packed}" == "these bytes aren't packed measurements"
  expect "{Unreadable.bad_checksum}".ends_with("changed or cut short")
  expect "{Unreadable.malformed}".ends_with("written wrongly")
}

test "a valid checksum doesn't excuse impossible contents" {
  (offset, byte) = each(
    (4, 11),     // More values than there are codes for.
    (10, 0xff),  // Far more values than memory could hold.
    (11, 0xff),  // More values than a list can have.
    (19, 0xbf),  // A negative limit.
    (20, 32),    // An unknown width.
    (50, 4),     // A missing value past the end.
    (58, 10),    // A stray past the end.
    (57, 0),     // Bytes after the last block.
  )

  var body = body_of(example())
  body[offset] = u8(byte)
  expect read(with_checksum(body)) fails :malformed
}

test "forged bytes are either refused or safe to use" (seed: u32, changes: List<(u16, u8)>) {
  for measured in samples(seed) {
    expect_refused_or_safe(pack_at(measured.values.first_items(70), measured.limit), changes)
  }
}

fn expect_refused_or_safe(genuine: Packed, changes: [(u16, u8)]) {
  var body = body_of(genuine.to_bytes())
  for (at, byte) in changes.first_items(3) { body[Int(at) % body.size] = byte }
  packed = Packed.from_bytes(with_checksum(body)) catch _ { return }
  for i, value in packed.unpack() { expect packed.get(i)?.bits() == value.bits() }
  expect Packed.from_bytes(packed.to_bytes()).size == packed.size
}

test "the checksum covers bytes that were summed in several pieces" {
  bytes = pack(List.filled_by(5000, i => F64(i + 1).sqrt()), 0.0).to_bytes()
  expect bytes.size > 40_000 and bytes == with_checksum(body_of(bytes))
}

test "a saved mask with nothing missing is the same as no mask" {
  var body = body_of(example())
  body[49] = 0
  expect Packed.from_bytes(with_checksum(body)).blocks[0] is :coded(coded)
    and coded.missing.masks.is_empty()
}

// A full eight-bit block that begins with some strays. Its count of them is saved at `count_at`.
fn with_strays(count: Size) -> Block {
  strays = List.filled_by(count, i => Stray { position: u16(i), value: -9999.0 })
  codes = Codes.eight(List.filled(block_size, 2))
  :coded(Coded { bounds: Bounds { low: 1.0, high: 2.0 }, codes, missing: Positions {}, strays })
}

const count_at = header_size + 1 + bounds_size + block_size + 2

test "over a tenth as strays takes format 2, and 255 or more take a longer count" {
  (count, format, count_hex) =
    each((102, 1, "66"), (103, 2, "67"), (254, 2, "fe"), (255, 2, "ffff00"), (512, 2, "ff0002"))

  bytes = write(block_size, :absolute(0.5), [with_strays(count)])
  expect bytes[3] == format and bytes.size == written_size([with_strays(count)])
  expect codec.hex(bytes[count_at..bytes.size - 4 - stray_size * count]) == count_hex
  expect read(bytes).blocks == [with_strays(count)]
}

test "one block anywhere in a list is enough to need format 2" {
  at = each(0..3)
  blocks = List.filled_by(3, i => with_strays(if i == at { 103 } else { 0 }))
  expect write(3 * block_size, :absolute(0.5), blocks)[3] == 2
}

test "format 1 still can't have over a tenth as strays, or a long count" {
  var body = body_of(write(block_size, :absolute(0.5), [with_strays(each(103, 255))]))
  body[3] = 1
  expect read(with_checksum(body)) fails :malformed

  empty = body_of(write(block_size, :absolute(0.5), [with_strays(0)]))
  expect read(with_checksum(concat([empty[..count_at], [u8(255), 0, 0]]))) fails :malformed
}

test "no format can have over half as strays" {
  var body = body_of(write(block_size, :absolute(0.5), [with_strays(512)]))
  body.store_le16(count_at + 1, 513)
  body.put_le16(512)
  body.put_le64(0)
  expect read(with_checksum(body)) fails :malformed
}

// At a limit of 0.25, an eight-bit block whose steps are half a point apart, and begin at 1.
const relative_example = [
  "46574203" + "0a00000000000000" + "000000000000d03f",
  "08" + "0000000000fea740" + "0000000000fba840" + "0203000102ff06050204",
  "0100" + "1000000000000000",
  "01" + "0600" + "0000000000003039",
  "0100" + "8200000000000000",
].join("")

fn relative_body() -> List<u8> { codec.from_hex(relative_example) else panic("it's hex") }

test "a relative list, worked by hand" {
  bytes = with_checksum(relative_body())
  loaded = Packed.from_bytes(bytes)
  expect loaded.limit == :relative(0.25) and loaded.to_bytes() == bytes
  expect loaded.report().packed_bytes == bytes.size

  (top, stray) = (F64(1.5).ldexp(126), F64(1).ldexp(-108))
  restored = loaded.unpack()
  for i, value in [1.0, -1.5, 0.0, -0.0, F64.nan(), top, stray, -3.0, 1.0, 2.0] {
    expect restored[i].bits() == value.bits() and loaded.get(i)?.bits() == value.bits()
  }
}

test "a valid checksum doesn't excuse an impossible relative list" {
  (offset, byte) = each(
    (3, 2),      // Signs in a format that has none.
    (18, 0xf0),  // A limit of 1.
    (19, 0xbf),  // A negative limit.
    (68, 0),     // Bytes after the signs.
    (71, 4),     // A sign past the end.
  )

  var body = relative_body()
  body[offset] = u8(byte)
  expect read(with_checksum(body)) fails :malformed
}

test "an absolute list keeps its bytes and its format, and says that it's absolute" {
  bytes = pack(counting(), 1.0, each(Packer.all)).to_bytes()
  expect bytes.size == 2092 and bytes[3] == 1 and bytes.load_le32(2088) == 496_276_403

  loaded = Packed.from_bytes(bytes)
  expect loaded.limit == :absolute(1.0) and loaded.blocks[0].bits() == 16
  expect "{loaded.report()}".lines().size == 3
}
