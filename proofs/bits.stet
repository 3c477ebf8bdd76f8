// Ties a mask's bits to the items that it was made from.

pub proof fn ones_count_items<T: Exact>(mask: u64, items: [T], test: fn(T) -> Bool) {
  require items.size <= 64
  require every k in 0..64 { has_bit(mask, k) == (k < items.size and test(items[k])) }

  claim mask.count_ones() == items.count(test)

  ones_are_set_bits(mask)
  prove every n in 0..65 {
    range_list(0, n).count(k => has_bit(mask, k)) == items[..min(n, items.size)].count(test)
  }
}

pub proof fn ones_are_set_bits(mask: u64) {
  claim mask.count_ones() == range_list(0, 64).count(k => has_bit(mask, k))
}
