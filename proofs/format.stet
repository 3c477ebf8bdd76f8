// Facts about runs of bytes, which the writers and readers use.
part of format

// Items that all take the same room can be found by their positions.
proof fn evenly_spaced<T: Exact>(bytes: [u8], items: [T], room: Size, bytes_of: fn(T) -> [u8]) {
  require every item in items { bytes_of(item).size == room }

  claim items.flat_map(bytes_of).size == room * items.size
  claim (bytes == items.flat_map(bytes_of))
    == (bytes.size == room * items.size
      and every i, item in items { appears_at(bytes, bytes_of(item), room * i) })

  if items.size > 0 {
    last = items.size - 1
    front = bytes[..min(room * last, bytes.size)]
    evenly_spaced(front, items[..last], room, bytes_of)
    prove items.flat_map(bytes_of) == items[..last].flat_map(bytes_of) + bytes_of(items[last])
    if bytes.size == room * items.size {
      prove every i in 0..last {
        appears_at(bytes, bytes_of(items[i]), room * i)
          == appears_at(front, bytes_of(items[i]), room * i)
      } by {
        scaling_keeps_order(i, last, room)
      }
    }
  }
}

proof fn checksum_continues(bytes: [u8], at: Size) {
  require at <= bytes.size

  claim crc.crc32c_of(crc.crc32c_of(0, bytes[..at]), bytes[at..]) == crc.crc32c_of(0, bytes)

  crc.register_after_prefix(~u32(0), 0x82f6_3b78, bytes, at, at)
  crc.register_after_split(~u32(0), 0x82f6_3b78, bytes, at, bytes.size - at)
}
