// Results can't tell the packers apart, so these tests say which calls were made.
import ./fast
import ./fast_unpack
import ./fewerbits { Packed, block_size, pack, pack_relative }
import ./helpers { reading }
import ./plain

const limit = 0.01

// Each of the calls that takes a packer, with what it's given.
type Call = pack(List<F64>) | pack_relative(List<F64>) | loosen(Packed)

// Loosening a list to the limit that it already has packs nothing.
fn Call.packs_every_block(self) -> Bool {
  if self is :loosen(packed) { packed.limit.number() < limit } else { true }
}

fn blocks_by_default(call: Call) -> Int {
  tested claim if succeeds and call.packs_every_block() { fast.pack_block.calls.size == result }
  tested claim plain.pack_block never called and plain.unpack_block never called

  made = match call {
    :pack(values) => pack(values, limit)
    :pack_relative(values) => pack_relative(values, limit)
    :loosen(packed) => packed.loosen(limit)
  }

  made.blocks.size
}

fn blocks_by_plain(call: Call) -> Int {
  tested claim if succeeds and call.packs_every_block() { plain.pack_block.calls.size == result }
  tested claim fast.pack_block never called and fast_unpack.unpack_block never called

  made = match call {
    :pack(values) => pack(values, limit, :plain)
    :pack_relative(values) => pack_relative(values, limit, :plain)
    :loosen(packed) => packed.loosen(limit, :plain)
  }

  made.blocks.size
}

test "short and long lists go to the packer that's chosen, which is the SIMD one by default" {
  set_time_limit(120s)
  blocks = each(1, 100)
  values = List.filled_by(blocks * block_size, reading)
  call = each<Call>(:pack(values), :pack_relative(values), :loosen(pack(values, limit / 5.0)))
  expect blocks_by_default(call) == blocks and blocks_by_plain(call) == blocks
}
