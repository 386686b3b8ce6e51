// Age and reading may cost data, but never a block's density.

import random
import ../flash { Flash, Geometry, PowerLost }
import ../shrinkflash { Layer }
import ../simulation { Chip, Progress, Quality }
import ./chips { draw_geometry, even }
import ./helpers { copies_of, fill, get, page_of, put, small }

with Flash = Chip.new(small, even)

test "years in a drawer cost a tablet most of its data, and none of its capacity" {
  geometry = Geometry { blocks: 64, rows: 16, page_size: 512, density: 1 }
  with Flash = Chip.new(geometry, even) {
    for block in 0..64 { Flash.wear(block, 550) }  // That's about 12 of the 40 bits.
    var layer = Layer.format(), buffer = [u8(0); 512], lost = 0
    for sector in 0..799 { put(edit layer, sector, sector) }
    Flash.wait(2000)
    expect layer.sectors == 799 and layer.patrol() is none

    for sector in 0..799 {
      layer.read(sector, edit buffer) catch :unreadable(_) {
        lost += 1
        continue
      }

      expect buffer == page_of(sector, 512)
    }

    expect lost > 799 / 2 and layer.request() is none
    for sector in 0..799 {
      expect layer.write(sector, page_of(1000 + sector, 512)) is none
    }

    for sector in 0..799 {
      layer.read(sector, edit buffer)
      expect buffer == page_of(1000 + sector, 512)
    }

    expect layer.blocks_at(1) == 64
  }
}

test "a patrol moves the other data out of a block that lost a page, and keeps its density" {
  var layer = Layer.format()
  fill(edit layer)
  (block, page) = copies_of(3)[0]
  Flash.damage(block, page, 41)
  _ = layer.patrol()
  expect Flash.erases_of(block) == 1 and layer.blocks_at(3) == 48 and layer.used == 416

  for restarts in 0..2 {
    if restarts > 0 { layer = Layer.mount() }
    expect get(edit layer, 3) fails :unreadable(3)
    for sector in 0..416 {
      if sector != 3 { expect get(edit layer, sector) == 1000 + sector }
    }
  }
}

test "a lost page of the ledger costs no density, whether a patrol or a mount finds it" {
  var layer = Layer.format()
  fill(edit layer)
  (block, page) = copies_of(layer.sectors)[0]
  Flash.damage(block, page, 41)
  if each(true, false) {
    _ = layer.patrol()
  } else {
    layer = Layer.mount_lossy()
    put(edit layer, 100, 1)
  }

  expect Flash.erases_of(block) == 1 and Layer.mount().blocks_at(3) == 48
}

// Harms the chip's data in some way that doesn't wear it, or has the power fail soon.
fn age(edit chip: Chip, geometry: Geometry, edit rng: random.Rng) {
  (block, page) = (rng.below(geometry.blocks), rng.below(geometry.block_pages()))
  match rng.below(8) {
    0 => chip.wait(u32(rng.below(2000)))
    1 => chip.cut_power_after(rng.below(40), Progress.all[rng.below(3)])
    else => chip.damage(block, page, rng.between(25, 50))
  }
}

fn make_any_call(edit layer: Layer, edit rng: random.Rng) {
  sector = rng.below(layer.sectors)
  match rng.below(8) {
    0 => layer = Layer.mount_lossy()
    1 => _ = layer.patrol()
    2 => layer.trim([sector])
    3 | 4 => for _ in 0..rng.below(100) {
      _ = get(edit layer, sector) catch :unreadable(_) { 0 }
    }
    else => put(edit layer, sector, 1)
  }
}

test "whatever time and reading do to a sound chip, it keeps every block's density" (seed: Int) {
  var rng = random.new(seed)
  geometry = draw_geometry(edit rng, blocks: (16, 40), rows: (1, 4))

  // New pages have at most 16 wrong bits of the 40, since the host's own erases hardly add to this.
  quality = Quality { endurance: 100_000, spread_percent: 0, read_limit: 200, seed }
  var chip = Chip.new(geometry, quality)
  for block in 0..geometry.blocks { chip.wear(block, rng.below(60_000)) }
  var layer = with Flash = edit chip { Layer.format() }
  with Flash = edit chip { fill(edit layer) }

  for _ in 0..200 {
    age(edit chip, geometry, edit rng)
    with Flash = edit chip { make_any_call(edit layer, edit rng) } catch PowerLost(_) {
      chip.restore_power()
      layer = with Flash = edit chip { Layer.mount_lossy() }
    }

    expect layer.request() is none and layer.blocks_at(geometry.density) == geometry.blocks
  }
}
