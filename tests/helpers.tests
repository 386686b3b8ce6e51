// What the tests share. They see only what a user of the package would.

import random
import ../flash { Flash, Geometry, Tag }
import ../shrinkflash { Layer, Write }

// 48 blocks of 12 pages.
pub const small = Geometry { blocks: 48, rows: 4, page_size: 8 }

// A sector's contents, which are one number's eight bytes, repeated or cut short to fit.
pub fn page_of(value: Int, page_size: Size = 8) -> List<u8> {
  List.filled_by(page_size, n => u8.wrap(value >> (8 * (n % 8))))
}

pub fn put(edit layer: Layer, sector: Int, value: Int) {
  _ = layer.write(sector, page_of(value, layer.sector_size()))
}

// Writes for a batch, which give each sector its number plus `base`.
pub fn writes_of(sectors: [Int], base: Int, page_size: Size = 8) -> List<Write> {
  sectors.map(sector => Write { sector, bytes: page_of(base + sector, page_size) })
}

pub fn get(edit layer: Layer, sector: Int) -> Int {
  var bytes = [u8(0xff); 8]
  layer.read(sector, edit bytes)
  Int(bytes.load_le64(0))
}

pub fn contents(edit layer: Layer) -> List<Int> {
  numbers(0, layer.sectors).map(sector => get(edit layer, sector))
}

// Writes every sector, with 1000 more than its number.
pub fn fill(edit layer: Layer) {
  for sector in 0..layer.sectors { put(edit layer, sector, 1000 + sector) }
}

// The block and page of every page that the chip has at its present densities.
pub fn all_pages() -> List<(Int, Int)> {
  geometry = Flash.geometry()
  var pages = List<(Int, Int)>()
  for block in 0..geometry.blocks {
    for page in 0..geometry.rows * Flash.density(block) { pages.push((block, page)) }
  }

  pages
}

// The tag, block and page of every page that has a tag.
pub fn tagged_pages() -> List<(Tag, Int, Int)> {
  var tagged = List<(Tag, Int, Int)>()
  for (block, page) in all_pages() {
    if Flash.read_tag(block, page) is :tagged(tag) { tagged.push((tag, block, page)) }
  }

  tagged
}

// The blocks and pages that have a copy of an address, live or not.
pub fn copies_of(address: Int) -> List<(Int, Int)> {
  tagged_pages()
    .filter(((tag, _, _)) => tag.address == address)
    .map(((_, block, page)) => (block, page))
}

// Whether any block that isn't retired has a copy of a sector, or a page that can be read and isn't
// the ledger's.
pub fn has_data(sectors: Int) -> Bool {
  var bytes = List.filled(Flash.geometry().page_size, u8(0))
  for (block, page) in all_pages() {
    if Flash.read_tag(block, page) is :tagged(tag) {
      if tag.address < sectors { return true }
    } else if Flash.read(block, page, edit bytes) is not none {
      return true
    }
  }

  false
}

// Retires all the others, which is a quick way to leave a chip with few blank pages.
pub fn keep_first_blocks(blocks: Int) {
  for block in blocks..Flash.geometry().blocks { Flash.retire(block) }
}

pub fn mount_with_blocks(blocks: Int) -> Layer {
  keep_first_blocks(blocks)
  Layer.mount()
}

// Whether every sector still has what `fill` wrote.
pub fn is_as_filled(edit layer: Layer) -> Bool {
  for sector in 0..layer.sectors {
    if get(edit layer, sector) != 1000 + sector { return false }
  }

  true
}

pub fn numbers(first: Int, end: Int) -> List<Int> { List.filled_by(end - first, n => first + n) }

// Gives sectors what `fill` does, ignoring requests, until a write is refused or it has made
// `most`. `pick` is told how many have been made, and chooses the next sector. Returns that count.
pub fn write_until_refused(edit layer: Layer, pick: fn(Int) -> Int, most: Int? = none) -> Int {
  var writes = 0
  while writes != most {
    sector = pick(writes)
    put(edit layer, sector, 1000 + sector) catch :no_room { break }
    writes += 1
  }

  writes
}

pub fn write_in_order_until_refused(edit layer: Layer) -> Int {
  sectors = layer.sectors
  write_until_refused(edit layer, n => n % sectors)
}

pub fn write_at_random_until_refused(edit layer: Layer, edit rng: random.Rng, most: Int? = none) {
  sectors = layer.sectors
  _ = write_until_refused(edit layer, _ => rng.below(sectors), most)
}

// Trims and releases the highest sectors, until the layer asks for no more.
pub fn give_way(edit layer: Layer) {
  while layer.request() is some(request) {
    kept = numbers(0, layer.sectors).filter(sector => layer.state_of(sector) != :released)
    given = kept.last_items(request.sectors)
    layer.trim(given)
    _ = layer.release(given)
    expect layer.capacity == request.capacity_after
  }
}
