// What only the proofs of the layer need.

part of shrinkflash

// Of the first `end` sectors, those that leave the capacity are the free ones that were listed.
proof fn count_released(before: Layer, after: Layer, listed: [Int], end: Int) {
  require 0 <= end <= before.sectors, after.sectors == before.sectors
  require every sector in 0..end {
    (after.state(sector) == :released)
      == (before.state(sector) == :released
        or (listed.has(sector) and before.state(sector) == :free))
  }

  claim before.mapping.entries[..end].count(entry => entry is not :released)
      - after.mapping.entries[..end].count(entry => entry is not :released)
    == range_list(0, end).count(sector => listed.has(sector) and before.state(sector) == :free)

  if end > 0 { count_released(before, after, listed, end - 1) }
}

proof fn same_count_free(before: Layer, after: Layer, pages: [BatchPage]) {
  require every sector: Int { after.state(sector) == before.state(sector) }
  claim after.count_for_free(pages) == before.count_for_free(pages)

  if pages.size > 0 { same_count_free(before, after, pages[..pages.size - 1]) }
}

// No address maps to this page, or to a later one in its block.
spec fn Layer.maps_nothing_from(self, from: Location) -> Bool {
  every entry in @mapping.entries {
    if entry is :stored(at) and at.block == from.block { at.page < from.page }
  }
}

// A page of the ledger is still followed after a change to sectors that it doesn't cover.
proof fn still_follows(before: Layer, after: Layer, address: Int) {
  require after.ledger == before.ledger, same_states(before.blocks.all, after.blocks.all)
  require every sector in 0..before.sectors {
    before.ledger.home_of(sector) != address
      or after.mapping.entries[sector] == before.mapping.entries[sector]
  }

  claim every at: Location {
    every bytes: List<u8> {
      if before.follows(address, at, bytes) { after.follows(address, at, bytes) }
    }
  }
}
