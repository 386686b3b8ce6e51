// The ledger records on the chip which sectors are free or released, since a free sector's old
// pages stay readable until their blocks are erased. It has two bits for each sector. Its pages
// have the addresses after the last sector's, and go into the log like any others.

import ./mapping { Entry, Mapping }

// The chip stores a mark as its position in this list.
pub type Mark = free | released | in_use

pub table mark_of(entry: Entry) -> Mark {
  :empty     => :free
  :released  => :released
  :stored(_) => :in_use
}

pub data Ledger { sectors: Size, page_size: Int } where page_size >= 1

// Whether the page at an address has a sector's mark.
pub spec fn Ledger.covers(self, address: Int, sector: Int) -> Bool {
  0 <= sector < @sectors and address == @home_of(sector)
}

pub spec fn Ledger.home_of(self, sector: Int) -> Int {
  opaque

  claim if sector >= 0 { result >= @sectors }

  @sectors + sector / (4 * @page_size)
}

// The mark that a page has for a sector which it covers, or none if those bits aren't a mark.
pub spec fn Ledger.says(self, page: [u8], sector: Int) -> Mark? {
  opaque

  mark_at(page, sector % (4 * @page_size))
}

spec fn mark_at(page: [u8], position: Int) -> Mark? {
  if not 0 <= position < 4 * page.size { return none }
  match (page[position >> 2] >> (2 * (position & 3))) & 3 {
    0 => :free
    1 => :released
    2 => :in_use
    else => none
  }
}

pub fn Ledger.pages(self) -> Size {
  claim every sector in 0..@sectors { @home_of(sector) < @sectors + result }

  @sectors.ceil_div(@sectors_per_page())
}

// The address of the page that covers a sector.
pub fn Ledger.address_for(self, sector: Int) -> Int {
  claim result == @home_of(sector)

  @sectors + sector / @sectors_per_page()
}

// The first sector that a page covers, and the one after its last.
pub fn Ledger.span_of(self, address: Int) -> (Int, Int) {
  proved require address >= @sectors
  claim result.0 == (address - @sectors) * 4 * @page_size and result.1 <= @sectors
  claim every sector: Int { @covers(address, sector) == (result.0 <= sector < result.1) }

  first = (address - @sectors) * @sectors_per_page()
  (first, min(first + @sectors_per_page(), @sectors))
}

// Fills a page with what the mapping says now.
pub fn Ledger.describe(self, mapping: Mapping, address: Int, edit page: [u8]) {
  proved require address >= @sectors and @sectors <= mapping.size and page.size == @page_size
  claim every sector: Int {
    if @covers(address, sector) { @says(page, sector) == mark_of(mapping.entries[sector]) }
  }

  page.fill(0)
  (first, end) = @span_of(address)
  for sector in first..end {
    invariant every done in first..sector {
      mark_at(page, done - first) == mark_of(mapping.entries[done])
    }

    set_at(edit page, sector - first, mark_of(mapping.get(sector)))
  }
}

// Returns none if the bits aren't a mark.
pub fn Ledger.mark_in(self, page: [u8], sector: Int) -> Mark? {
  require page.size == @page_size
  claim if sector >= 0 { result == @says(page, sector) }

  position = sector % @sectors_per_page()
  Mark.all.get((page[position >> 2] >> (2 * (position & 3))) & 3)
}

pub fn Ledger.set_mark(self, edit page: [u8], sector: Int, mark: Mark) {
  proved require page.size == @page_size and sector >= 0
  claim @says(page, sector) == mark
  claim every other: Int {
    if other != sector and @covers(@home_of(sector), other) {
      @says(page, other) == @says(old page, other)
    }
  }

  set_at(edit page, sector % @sectors_per_page(), mark)
}

fn set_at(edit page: [u8], position: Int, mark: Mark) {
  claim mark_at(page, position) == mark
  claim every other: Int {
    other == position or mark_at(page, other) == mark_at(old page, other)
  }

  shift = 2 * (position & 3)
  edit byte = page[position >> 2]
  proof other_marks_stay(byte, position & 3, u8(Int(mark)))
  byte = (byte & ~(u8(3) << shift)) | (u8(Int(mark)) << shift)
}

proof fn other_marks_stay(byte: u8, slot: Int, bits: u8) {
  require 0 <= slot < 4, bits < 4
  claim every other in 0..4 {
    (((byte & ~(u8(3) << (2 * slot))) | (bits << (2 * slot))) >> (2 * other)) & 3
      == if other == slot { bits } else { (byte >> (2 * other)) & 3 }
  }
}

fn Ledger.sectors_per_page(self) -> Int { 4 * @page_size }
