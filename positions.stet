// A set of positions in a block, such as those of its missing values or its negative ones.

part proofs/positions

import masks
import ./proofs/bits

pub const group_size = 64

// Each group of 64 positions has a mask, whose lowest bit is the group's first position. The list
// ends at the last group with a position in it, so an empty set has no masks.
pub data Positions { masks: List<u64> = [] }

// Takes a mask for each of a block's groups.
internal inline fn Positions.of(all: [u64; 16]) -> Positions {
  claim result.is_trimmed()
  claim every position: Size {
    result.has(position)
      == (position / group_size < 16 and has_bit(all[position / group_size], position % group_size))
  }

  Positions { masks: all[..masks.bitmask_x16(group => all[group] != 0).bit_width()] }
}

pub fn Positions.has(self, position: Size) -> Bool {
  mask = @masks.get(position / group_size) else return false
  (mask >> (position % group_size)) & 1 == 1
}

internal fn Positions.add(edit self, position: Size) {
  claim every other: Size { @has(other) == (other == position or (old self).has(other)) }
  claim if (old self).is_trimmed() { @is_trimmed() }

  @add_group(position / group_size, u64(1) << (position % group_size))
}

internal fn Positions.add_group(edit self, group: Size, mask: u64) {
  claim if (old self).is_trimmed() { @is_trimmed() }
  claim every position: Size {
    @has(position) == ((old self).has(position) or has_bit(mask, position - group * group_size))
  }

  if mask == 0 { return }
  @masks.grow_to(group + 1, 0)
  @masks[group] |= mask
}

// Whether every position is less than `size`.
internal fn Positions.is_within(self, size: Size) -> Bool {
  last = @masks.last() else return true
  last != 0 and (@masks.size - 1) * group_size + last.bit_width() <= size
}

pub fn Positions.count(self) -> Int { @masks.sum(mask => Int(mask.count_ones())) }
