// Says where each logical page is stored, in as few bits as the chip's size allows.
//
// Every block is numbered as if it had its full size, and a downgraded one leaves the end of its
// range unused. So a downgrade renumbers nothing, and a lookup needs no table of blocks' offsets.

import ../flash { Geometry }

pub data Location { block: Int, page: Int }

pub type Entry = empty | released | stored(Location)

// Codes 0 and 1 stand for an empty entry and a released one.
const first_page_code = 2

// An entry is loaded as the 8 bytes that begin where it does.
const padding = 8

pub type Mapping {
  bytes: List<u8>,
  block_pages: Int,
  pub readonly size: Int,
  pub readonly entry_bits: Int,
} where block_pages >= 1, 1 <= entry_bits <= 33

// Makes a mapping whose entries are all empty.
pub fn Mapping.new(geometry: Geometry, size: Size) -> Mapping {
  entry_bits = Int(u64(first_page_code + geometry.pages() - 1).bit_width())
  bytes = List.filled(size * entry_bits / 8 + padding, u8(0))
  Mapping { bytes, block_pages: geometry.block_pages(), size, entry_bits }
}

pub fn Mapping.size_in_bytes(self) -> Size { @bytes.size }

pub fn Mapping.get(self, address: Int) -> Entry {
  require 0 <= address < @size

  bit = address * @entry_bits
  match Int((@bytes.load_le64(bit >> 3) >> (bit & 7)) & @mask()) {
    0 => :empty
    1 => :released
    code => {
      number = code - first_page_code
      :stored(Location { block: number / @block_pages, page: number % @block_pages })
    }
  }
}

pub fn Mapping.set(edit self, address: Int, entry: Entry) {
  require 0 <= address < @size

  code = match entry {
    :empty => 0
    :released => 1
    :stored(at) => first_page_code + at.block * @block_pages + at.page
  }

  bit = address * @entry_bits
  others = @bytes.load_le64(bit >> 3) & ~(@mask() << (bit & 7))
  @bytes.store_le64(bit >> 3, others | (u64(code) << (bit & 7)))
}

fn Mapping.mask(self) -> u64 { (u64(1) << @entry_bits) - 1 }
