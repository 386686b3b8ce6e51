type Change = empty(u8) | release(u8) | store(u8, u32, u8) | store_last(u8)

test "the mapping agrees with a plain list at every width" (scale: u8, changes: List<Change>) {
  geometry = Geometry { blocks: 1 << (Int(scale) % 31), rows: 1, page_size: 1, density: 4 }
  var mapping = Mapping.new(geometry, 11), plain = List.filled(11, Entry.empty)
  for change in changes {
    (pick, entry) = match change {
      :empty(pick) => (pick, Entry.empty)
      :release(pick) => (pick, Entry.released)
      :store(pick, block, page) => {
        at = Location { block: Int(block) % geometry.blocks, page: Int(page) % 4 }
        (pick, Entry.stored(at))
      }
      :store_last(pick) => (pick, Entry.stored(Location { block: geometry.blocks - 1, page: 3 }))
    }

    mapping.set(pick % 11, entry)
    plain[pick % 11] = entry
    for address, expected in plain { expect mapping.get(address) == expected }
  }
}

test "an entry for a 32 GB chip takes 23 bits" {
  mapping = Mapping.new(Geometry { blocks: 43_690, rows: 64, page_size: 4096 }, 8000)
  expect mapping.entry_bits == 23 and mapping.size_in_bytes() == 23_008
}
