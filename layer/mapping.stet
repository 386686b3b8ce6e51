// Says where each logical page is stored, in as few bits as the chip's size allows.
//
// Every block is numbered as if it had its full size, and a downgraded one leaves the end of its
// range unused. So a downgrade renumbers nothing, and a lookup needs no table of blocks' offsets.

import ../flash { Geometry }
import ./bit_fields { Value, Width }

pub data Location { block: Int, page: Int }

pub type Entry = empty | released | stored(Location)

pub spec fn Entry.is_in(self, block: Int) -> Bool { self is :stored(at) and at.block == block }

// Codes 0 and 1 stand for an empty entry and a released one.
const first_page_code = 2

pub type Mapping {
  bytes: List<u8>,
  pub readonly blocks: Int,
  pub readonly block_pages: Int,
  pub readonly size: Int,
  pub readonly entry_bits: Width,
  // The plain list that the bytes stand for. Claims elsewhere are about this.
  pub readonly entries: ProofOnly<List<Entry>>,
} where block_pages >= 1
  claim @entries.size == @size
  claim first_page_code + @blocks * @block_pages <= 1 << @entry_bits
  claim is_packed(@entries, @bytes, @entry_bits, @block_pages)

spec fn is_packed(entries: [Entry], bytes: [u8], entry_bits: Width, block_pages: Int) -> Bool {
  opaque

  block_pages >= 1 and every address, entry in entries {
    entry == entry_for(bit_fields.value_at(bytes, address * entry_bits, entry_bits), block_pages)
  }
}

// Makes a mapping whose entries are all empty.
pub fn Mapping.new(geometry: Geometry, size: Size) -> Mapping {
  claim result.size == size and every entry in result.entries { entry is :empty }
  claim result.blocks == geometry.blocks and result.block_pages == geometry.rows * geometry.density

  entry_bits = Int(u64(first_page_code + geometry.pages() - 1).bit_width())
  bytes = List.filled(size * entry_bits / 8 + bit_fields.padding, u8(0))

  Mapping {
    bytes,
    blocks: geometry.blocks,
    block_pages: geometry.block_pages(),
    size,
    entry_bits,
    entries: proof_only(range_list(0, size).map(_ => Entry.empty)),
  }
}

pub fn Mapping.size_in_bytes(self) -> Size { @bytes.size }

pub fn Mapping.get(self, address: Int) -> Entry {
  require 0 <= address < @size
  claim result == @entries[address]

  entry_for(bit_fields.load(@bytes, address * @entry_bits, @entry_bits), @block_pages)
}

pub fn Mapping.set(edit self, address: Int, entry: Entry) {
  require 0 <= address < @size
  proved require if entry is :stored(at) { 0 <= at.block < @blocks and 0 <= at.page < @block_pages }
  claim @entries == (old @entries).with_item_at(address, entry)

  code = match entry {
    :empty => 0
    :released => 1
    :stored(at) => first_page_code + at.block * @block_pages + at.page
  }

  prove entry_for(u64(code), @block_pages) == entry
  bit_fields.store(edit @bytes, address * @entry_bits, @entry_bits, u64(code))
  @entries = proof_only(@entries.with_item_at(address, entry))
  prove every other in 0..@size {
    other == address
      or other * @entry_bits + @entry_bits <= address * @entry_bits
      or address * @entry_bits + @entry_bits <= other * @entry_bits
  }
}

fn entry_for(code: Value, block_pages: Int) -> Entry {
  require block_pages >= 1

  match Int(code) {
    0 => :empty
    1 => :released
    page_code => {
      number = page_code - first_page_code
      :stored(Location { block: number / block_pages, page: number % block_pages })
    }
  }
}
