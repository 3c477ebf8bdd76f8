// Ties the masks to the positions that they stand for.
part of missing

pub proof fn same_positions_mean_same_masks(a: Missing, b: Missing, size: Size) {
  require a.is_within(size), b.is_within(size), every i: Size { a.has(i) == b.has(i) }

  claim a == b

  prove every group in 0..max(a.masks.size, b.masks.size) {
    (a.masks.get(group) else 0) == (b.masks.get(group) else 0)
  } by {
    x = a.masks.get(group) else 0
    y = b.masks.get(group) else 0

    masks_are_their_bits(x, y)
  }
}

// Whether the list ends at the last group with a missing value.
pub spec fn Missing.is_trimmed(self) -> Bool { @masks.last() != 0 }

pub proof fn lies_within(missing: Missing, size: Size) {
  require missing.is_trimmed(),
    every i: Size {
      if missing.has(i) { i < size }
    }

  claim missing.is_within(size)

  if missing.masks.last() is some(last) { prove has_bit(last, last.bit_width() - 1) }
}

pub proof fn count_is_of_positions(missing: Missing, size: Size) {
  require missing.is_within(size), size <= 16 * group_size

  claim missing.masks.sum(mask => mask.count_ones())
    == range_list(0, size).count(i => missing.has(i))

  end = missing.masks.size * group_size
  first_masks_count_positions(missing, missing.masks.size)
  prove every i in min(size, end)..max(size, end) { not missing.has(i) }
  prove every n in min(size, end)..max(size, end) + 1 {
    range_list(0, n).count(i => missing.has(i))
      == range_list(0, min(size, end)).count(i => missing.has(i))
  }
}

proof fn first_masks_count_positions(missing: Missing, groups: Size) {
  require groups <= missing.masks.size <= 16

  claim missing.masks[..groups].sum(mask => mask.count_ones())
    == range_list(0, groups * group_size).count(i => missing.has(i))

  if groups > 0 {
    start = (groups - 1) * group_size
    first_masks_count_positions(missing, groups - 1)
    bits.ones_count_items(
      missing.masks[groups - 1],
      range_list(start, start + group_size),
      i => 0 <= i < 16 * group_size and missing.has(i),
    )
    range_list_join(0, start, start + group_size)
  }
}

proof fn masks_are_their_bits(a: u64, b: u64) {
  require every k in 0..64 { has_bit(a, k) == has_bit(b, k) }

  claim a == b

  k = masks.first_set_bit(a ^ b)
  prove a == b or has_bit(a, k) != has_bit(b, k)
}
