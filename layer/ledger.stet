// The ledger records on the chip which sectors are free or released, since a free sector's old
// pages stay readable until their blocks are erased. It has two bits for each sector. Its pages
// have the addresses after the last sector's, and go into the log like any others.

import ./mapping { Entry, Mapping }

// The chip stores a mark as its position in this list.
pub type Mark = free | released | in_use

pub table mark_of(entry: Entry) -> Mark {
  :empty     => :free
  :released  => :released
  :stored(_) => :in_use
}

pub data Ledger { sectors: Size, page_size: Int } where page_size >= 1

pub fn Ledger.pages(self) -> Size { @sectors.ceil_div(@sectors_per_page()) }

// The address of the page that covers a sector.
pub fn Ledger.address_for(self, sector: Int) -> Int { @sectors + sector / @sectors_per_page() }

// The first sector that a page covers, and the one after its last.
pub fn Ledger.span_of(self, address: Int) -> (Int, Int) {
  first = (address - @sectors) * @sectors_per_page()
  (first, min(first + @sectors_per_page(), @sectors))
}

// Fills a page with what the mapping says now.
pub fn Ledger.describe(self, mapping: Mapping, address: Int, edit page: [u8]) {
  page.fill(0)
  (first, end) = @span_of(address)
  for sector in first..end {
    set_at(edit page, sector - first, mark_of(mapping.get(sector)))
  }
}

// Returns none if the bits aren't a mark.
pub fn Ledger.mark_in(self, page: [u8], sector: Int) -> Mark? {
  require page.size == @page_size

  position = sector % @sectors_per_page()
  Mark.all.get((page[position >> 2] >> (2 * (position & 3))) & 3)
}

pub fn Ledger.set_mark(self, edit page: [u8], sector: Int, mark: Mark) {
  set_at(edit page, sector % @sectors_per_page(), mark)
}

fn set_at(edit page: [u8], position: Int, mark: Mark) {
  shift = 2 * (position & 3)
  edit byte = page[position >> 2]
  byte = (byte & ~(u8(3) << shift)) | (u8(Int(mark)) << shift)
}

fn Ledger.sectors_per_page(self) -> Int { 4 * @page_size }
