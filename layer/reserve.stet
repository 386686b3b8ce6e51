// How many blank pages the layer keeps, and how many sectors a chip can hold besides.
//
// There are four amounts of blank pages. From the smallest up, they're `pages_to_empty_a_block`,
// `last_pages`, `last_pages_and_batch` and `working_pages`.

import ../flash { Geometry }

pub type SparePercent = Int where 0 <= it < 100

pub data Reserve {
  block_pages: Size,
  // The blank pages that collection keeps ready. They're enough to empty any block, even if two
  // others fail meanwhile, and a large chip can afford some more.
  working_pages: Size,
  spare_percent: SparePercent,
}

pub fn Reserve.new(geometry: Geometry, spare_percent: SparePercent) -> Reserve {
  block_pages = geometry.block_pages()
  Reserve { block_pages, working_pages: 3 * block_pages + geometry.pages() / 256, spare_percent }
}

// With fewer blank pages than this, there may be no block whose live pages have room to move.
pub fn Reserve.pages_to_empty_a_block(self) -> Int { @block_pages }

// The blank pages that trims and releases try to leave. They're enough to empty any block, even if
// one other fails meanwhile.
pub fn Reserve.last_pages(self) -> Int { @pages_to_empty_a_block() + @block_pages }

// With this many, the largest batch still leaves the last pages. Winning those back aims for this,
// so a downgrade has to leave it within reach.
pub fn Reserve.last_pages_and_batch(self) -> Int { @last_pages() + @block_pages }

// The capacity that leaves the whole reserve.
pub fn Reserve.comfortable(self, usable: Size) -> Size { @sectors_leaving(3, usable) }

// The sectors to ask the host for. It's only asked once a third of the reserve is gone, and then
// for all of it, so that it isn't bothered at every downgrade.
pub fn Reserve.wanted(self, capacity: Size, usable: Size) -> Size {
  claim result <= capacity

  // A host that gives what it's asked for can fill all that remains.
  claim capacity - result <= @safe_limit(usable)

  // A host that hasn't been asked can still do so after the loss of a whole block.
  claim if result == 0 and usable >= @block_pages { capacity <= @safe_limit(usable - @block_pages) }

  // It's never asked for more than would restore the reserve.
  claim if result > 0 {
    100 * (capacity - result)
      >= (100 - @spare_percent) * (usable - @working_pages - 4 * @block_pages)
  }

  if capacity > @sectors_leaving(2, usable) { capacity - @comfortable(usable) } else { 0 }
}

// The most sectors that may hold data. Beyond this, collection could run out of room, and would
// wear out the chip by copying nearly full blocks.
pub fn Reserve.safe_limit(self, usable: Size) -> Size {
  claim result == 0 or result + @working_pages + 2 * @block_pages <= usable

  @sectors_leaving(1, usable)
}

// Each third of the reserve has a block and a third of the spare percentage. Below those are the
// working pages, and one block for the dead pages in the open block, which can't be collected.
fn Reserve.sectors_leaving(self, thirds: Int, usable: Size) -> Size {
  require 1 <= thirds <= 3

  pages = usable - @working_pages - (1 + thirds) * @block_pages
  if pages <= 0 { 0 } else { pages - pages * thirds * @spare_percent / 300 }
}
