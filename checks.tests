// Helpers that go through the calls that a user has, for either kind of limit.
import ./fewerbits { Limit, Packed, Packer, pack, pack_relative }

pub fn pack_at(values: [F64], limit: Limit, packer: Packer = :vector) -> Packed {
  match limit {
    :absolute(max_error) => pack(values, max_error, packer)
    :relative(fraction) => pack_relative(values, fraction, packer)
  }
}
