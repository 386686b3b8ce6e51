// Runs the layer on as many pages as a 32 GB tablet has, checks every sector, and prints the times.
// The pages are small so that the chip fits in memory. For other sizes, pass the number of blocks
// and the page size.

import random
import ../flash { Flash, Geometry }
import ../shrinkflash { Layer, Write }
import ../simulation { Chip }

fn main() {
  (blocks, page_size) = match Env.args() {
    [] => (43_690, 16)
    [a, b] if a.to_int() is some(blocks) and b.to_int() is some(size) => (blocks, size)
    else => panic("usage: tablet [BLOCKS PAGE_SIZE]")
  }

  var chip = Chip.new(Geometry { blocks, rows: 64, page_size })

  // A third of the blocks are about to need a downgrade.
  for block in 0..blocks by 3 { chip.wear(block, 750) }
  with Flash = edit chip { run() }
  Console.print("{chip.programs.with_commas()} pages were programmed")
}

fn run() {
  var layer = Layer.format(), rng = random.new(1), page = List.filled(layer.sector_size(), u8(0))
  var expected = List.filled(layer.sectors, u32(0))
  in_use = layer.sectors * 9 / 10

  timed("writes in order", in_use, () => {
    for sector in 0..in_use {
      write_any(edit layer, edit expected, sector, edit page, edit rng)
    }
  })

  request = layer.request() else panic("the downgrades have eaten into the reserve")
  given = List.filled_by(request.sectors, n => request.capacity_after + n)
  timed("sectors released", given.size, () => {
    layer.trim(given)
    _ = layer.release(given)
  })

  timed("writes at random", layer.sectors / 2, () => {
    for _ in 0..layer.sectors / 2 {
      write_any(edit layer, edit expected, rng.below(layer.capacity), edit page, edit rng)
    }
  })

  batches = layer.sectors / 4 / layer.max_batch_size()
  timed("sectors in the largest batches", batches * layer.max_batch_size(), () => {
    for _ in 0..batches { batch_any(edit layer, edit expected, edit rng) }
  })

  timed("sectors patrolled", layer.used, () => { _ = layer.patrol() })
  timed("sectors mounted", layer.sectors, () => { layer = Layer.mount() })
  if layer.capacity != request.capacity_after { panic("the capacity has changed") }

  timed("reads in order", layer.capacity, () => {
    for sector in 0..layer.capacity {
      layer.read(sector, edit page)
      if page.load_le32(0) != expected[sector] { panic("a sector has the wrong data") }
    }
  })

  timed("sectors wiped", layer.used, () => { _ = layer.wipe() })
  layer = Layer.mount()
  if layer.used != 0 or layer.capacity != request.capacity_after { panic("the wipe wasn't kept") }
  if has_copy_below(layer.sectors) { panic("the wipe has left data on the chip") }

  Console.print("the mapping takes {layer.mapping_size().with_commas()} bytes")
}

fn write_any(
  edit layer: Layer,
  edit expected: [u32],
  sector: Int,
  edit page: [u8],
  edit rng: random.Rng,
) {
  expected[sector] = u32.wrap(rng.next())
  page.store_le32(0, expected[sector])
  _ = layer.write(sector, page)
}

// Names as many sectors as a batch may, at random, and trims one in sixteen of them.
fn batch_any(edit layer: Layer, edit expected: [u32], edit rng: random.Rng) {
  var sectors = Set<Int>(), writes = List<Write>(), trims = List<Int>()
  while sectors.size < layer.max_batch_size() { _ = sectors.add(rng.below(layer.capacity)) }
  for sector in sectors {
    if rng.below(16) == 0 {
      expected[sector] = 0
      trims.push(sector)
    } else {
      expected[sector] = u32.wrap(rng.next())
      var bytes = List.filled(layer.sector_size(), u8(0))
      bytes.store_le32(0, expected[sector])
      writes.push(Write { sector, bytes })
    }
  }

  _ = layer.batch(writes, trims)
}

fn has_copy_below(address: Int) -> Bool {
  geometry = Flash.geometry()
  for block in 0..geometry.blocks {
    for page in 0..geometry.rows * Flash.density(block) {
      if Flash.read_tag(block, page) is :tagged(tag) and tag.address < address { return true }
    }
  }

  false
}

fn timed<E>(label: Str, count: Int, work: fn() fails E) fails E {
  start = Clock.monotonic()
  work()
  elapsed = Clock.monotonic() - start
  Console.print(
    "{count.with_commas()} {label}: {elapsed.ms()} ms, {elapsed.micros() * 1000 / count} ns each"
  )
}
