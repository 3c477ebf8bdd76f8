// Ties the masks to the positions that they stand for.
part of positions

pub proof fn same_positions_mean_same_masks(a: Positions, b: Positions, size: Size) {
  require a.is_within(size), b.is_within(size), every i: Size { a.has(i) == b.has(i) }

  claim a == b

  prove every group in 0..max(a.masks.size, b.masks.size) {
    (a.masks.get(group) else 0) == (b.masks.get(group) else 0)
  } by {
    x = a.masks.get(group) else 0
    y = b.masks.get(group) else 0

    masks_are_their_bits(x, y)
  }
}

// Whether the list ends at the last group with a position in it.
pub spec fn Positions.is_trimmed(self) -> Bool { @masks.last() != 0 }

pub proof fn lies_within(set: Positions, size: Size) {
  require set.is_trimmed(),
    every i: Size {
      if set.has(i) { i < size }
    }

  claim set.is_within(size)

  if set.masks.last() is some(last) { prove has_bit(last, last.bit_width() - 1) }
}

pub proof fn count_is_of_positions(set: Positions, size: Size) {
  require set.is_within(size), size <= 16 * group_size

  claim set.masks.sum(mask => mask.count_ones()) == range_list(0, size).count(i => set.has(i))

  end = set.masks.size * group_size
  first_masks_count_positions(set, set.masks.size)
  prove every i in min(size, end)..max(size, end) { not set.has(i) }
  prove every n in min(size, end)..max(size, end) + 1 {
    range_list(0, n).count(i => set.has(i)) == range_list(0, min(size, end)).count(i => set.has(i))
  }
}

proof fn first_masks_count_positions(set: Positions, groups: Size) {
  require groups <= set.masks.size <= 16

  claim set.masks[..groups].sum(mask => mask.count_ones())
    == range_list(0, groups * group_size).count(i => set.has(i))

  if groups > 0 {
    start = (groups - 1) * group_size
    first_masks_count_positions(set, groups - 1)
    bits.ones_count_items(
      set.masks[groups - 1],
      range_list(start, start + group_size),
      i => 0 <= i < 16 * group_size and set.has(i),
    )
    range_list_join(0, start, start + group_size)
  }
}

proof fn masks_are_their_bits(a: u64, b: u64) {
  require every k in 0..64 { has_bit(a, k) == has_bit(b, k) }

  claim a == b

  k = masks.first_set_bit(a ^ b)
  prove a == b or has_bit(a, k) != has_bit(b, k)
}
