// Lists that are loosened, through the calls that a user has.
import random
import tasks
import ./checks { bits_of, loosened, outcome, pack_at }
import ./fewerbits { BadLooserLimit, Block, Limit, Packed, Packer, block_size, pack, pack_relative }
import ./helpers {
  body_of, came_back, counting, hundredths, pick, samples, saved_earlier, with_checksum,
  with_failures,
}
import ./sizes

test "sixteen bits become eight, and the first list stays as it was" {
  packed = pack(counting(), 1.0)
  saved = packed.to_bytes()
  expect outcome(packed) == (16, 0, 2092)
  expect outcome(loosened(packed, 5.0, counting())) == (8, 0, 1068)
  expect packed.to_bytes() == saved
}

test "a block that wouldn't shrink keeps its values, and an equal limit changes nothing" {
  packed = pack(counting(), 1.0)
  looser = loosened(packed, 1.5, counting())
  expect outcome(looser) == (16, 0, 2092) and bits_of(looser) == bits_of(packed)
  expect loosened(packed, 1.0, counting()).to_bytes() == packed.to_bytes()
}

test "a limit of 0 is equal to one of -0" {
  (from, to) = each((0.0, -0.0), (-0.0, 0.0))
  for packed in [pack(counting(), from), pack_relative(counting(), from)] {
    expect packed.loosen(to).to_bytes() == packed.to_bytes()
  }
}

test "a relative list is loosened to a fraction, and its report says so" {
  packed = pack_relative(counting(), 0.001)
  looser = loosened(packed, 0.02, counting())
  expect packed.to_bytes().size == 2094 and outcome(looser) == (8, 0, 1070)
  expect "{looser.report()}".ends_with("\nlimit:  0.02 of each value")
}

test "zeros, missing values and strays are still exact" {
  odd = [0.0, -0.0, F64.nan(), F64.infinity(), 1e30]
  values = odd + counting()[5..]
  looser = loosened(pack(values, 1.0), 10.0, values)
  expect outcome(looser) == (8, 2, 1096) and looser.report().missing == 1
  for i in [0, 1, 3, 4] { expect looser.get(i)?.bits() == odd[i].bits() }
}

test "floats that were kept are packed as they would have been at the new limit" {
  roots = List.filled_by(block_size, i => F64(i + 1).sqrt())
  packed = pack(roots, each(0.0, 1e-6))
  bytes = loosened(packed, 0.1, roots).to_bytes()
  expect outcome(packed) == (64, 0, 8217)
  expect bytes.size == 1068 and bytes == pack(roots, 0.1).to_bytes()
}

test "a very short block keeps its floats, though eight bits would pass" {
  values = [-0.1, -0.2, -0.3]
  packed = pack_relative(values, 0.0)
  expect outcome(packed) == (64, 0, 49) and outcome(loosened(packed, 0.1, values)) == (64, 0, 49)
  expect pack_relative(values, 0.1).blocks[0].bits() == 8
}

test "a limit that's tighter, or that packing would refuse, is refused" {
  expect pack(counting(), 1.0)
    .loosen(each(0.5, -1.0, F64.infinity(), F64.nan())) fails BadLooserLimit { .. }
  expect pack_relative(counting(), 0.001).loosen(each(0.0005, 1.0)) fails BadLooserLimit { .. }
}

fn refusal(packed: Packed, limit: F64) -> Text {
  _ = packed.loosen(limit) catch e { return "{e}" }
  "it wasn't refused"
}

test "a refusal gives both limits" {
  expect refusal(pack([], 1.0), 0.5)
    == "the new limit has to be finite and at least the list's own, which is 1, but is 0.5"
  expect refusal(pack_relative([], 0.001), 1.0)
    == "the new limit has to be a fraction below 1 and at least the list's own, which is 0.001, "
      + "but is 1"
}

test "an empty list takes the new limit" {
  expect loosened(pack([], 0.01), 0.1, []).to_bytes().size == 24
}

test "a long list is saved, loaded, loosened, and saved and loaded again" {
  set_time_limit(120s)
  values = counting(blocks: 100)
  looser = loosened(Packed.from_bytes(pack(values, 1.0).to_bytes()), 5.0, values)
  expect looser.report().eight_bit_blocks == 100 and looser.to_bytes().size == 104_424
}

// Its eight-bit steps are 2 apart, and they'd be 6 apart if they had to reach the last 50 values.
fn with_far_values() -> List<F64> {
  var rng = random.new(1)
  List.filled_by(block_size, i => if i < 974 { 100.0 + 500.0 * rng.float() } else { 1600.0 })
}

test "the two errors don't add up to more than the new limit, as they do by hand" {
  values = with_far_values()
  packed = pack(values, 1.0)
  by_hand = pack(packed.unpack(), 3.0).unpack()
  expect any i, value in values { not came_back(by_hand[i], value, :absolute(3.0)) }
  expect outcome(packed) == (8, 50, 1568)
  expect outcome(loosened(packed, 3.0, values)) == (8, 50, 1568)
  expect outcome(loosened(packed, 4.0, values)) == (8, 0, 1068)
}

test "an exact block gets the whole of the new limit" {
  var rng = random.new(1)
  noise = List.filled_by(block_size, _ => 4e5 * rng.float())
  packed = pack(noise, 1.0)
  expect outcome(packed) == (64, 0, 8217)
  expect loosened(packed, 3.1, noise).to_bytes() == pack(noise, 3.1).to_bytes()
}

// Restored values nearly always fall on their own steps again. These don't, as none is the high
// one.
test "a coded block never becomes exact, even where floats would be smaller" {
  var body = body_of(pack([1.0, 3.0, 65_534.0], 0.5).to_bytes())
  body.store_le16(41, 0xfffe)
  packed = Packed.from_bytes(with_checksum(body))
  expect outcome(packed) == (16, 0, 50) and outcome(pack(packed.unpack(), 1e-9)) == (64, 0, 49)
  expect outcome(loosened(packed, 0.5 + 1e-9, [1.0, 3.0, 65_533.0])) == (16, 0, 50)
}

test "a list goes back to format 1 once no block has more than a tenth as strays" {
  values = with_failures(200)
  packed = pack(values, 0.01)
  expect packed.to_bytes()[3] == 2 and loosened(packed, 0.03, values).to_bytes()[3] == 2
  expect loosened(packed, 0.1, values).to_bytes()[3] == 1
}

test "a list from an earlier version can be loosened" {
  values = hundredths()
  packed = Packed.from_bytes(saved_earlier)
  expect loosened(packed, 0.01, values).to_bytes() == saved_earlier
  expect outcome(loosened(packed, 0.03, values)) == (8, 0, 1068)
}

// Packs a list and loosens it several times, by steps from the least that there is to a large one.
fn expect_loosens_again_and_again(originals: [F64], first: Limit, seed: u32) {
  var rng = random.new(seed), packed = pack_at(originals, first)
  most = if packed.limit is :absolute(_) { F64.max_value() } else { F64(1).nextafter(0.0) }
  for _ in 0..4 {
    from = F64(packed.limit.number())
    factor = pick(edit rng, [1.0, 1.01, 1.5, 2.0, 2.1, 3.0, 5.0, 300.0])
    wanted = if from == 0.0 { rng.float().ldexp(-rng.below(20)) } else { factor * from }
    limit = wanted.clamp(from.nextafter(most), most)
    looser = loosened(packed, limit, originals)
    for i, before in packed.blocks { expect_smaller_or_kept(looser.blocks[i], before) }
    packed = looser
  }
}

fn expect_smaller_or_kept(after: Block, before: Block) {
  if sizes.written_block_size(after) < sizes.written_block_size(before) { return }
  expect after.bits() == before.bits()
  for i in 0..before.size() { expect after.at(i).bits() == before.at(i).bits() }
}

test "awkward measurements stay within each limit, however often they're loosened" (seed: u32) {
  for measured in samples(seed) {
    expect_loosens_again_and_again(measured.values, measured.limit, seed)
  }
}

test "so do any floats" (values: List<F64>, limit: Limit, seed: u32) {
  expect_loosens_again_and_again(values, limit, seed)
}

test "a list isn't restored all at once" {
  set_time_limit(120s)
  packed = pack(counting(blocks: 100), 1.0)
  packer = each(Packer.all)
  limits = tasks.Limits { memory: packed.report().original_bytes / 3 }
  expect tasks.isolated(limits, () => packed.loosen(5.0, packer).size) == packed.size
}
