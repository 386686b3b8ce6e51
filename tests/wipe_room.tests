// When there's room for a wipe.

import random
import ../flash { Flash, Geometry, PowerLost }
import ../shrinkflash { Layer }
import ../simulation { Chip, Progress, Quality }
import ./chips { draw_geometry, durable, even, fill_and_tire, tired_erases }
import ./helpers { fill, get, has_data, mount_with_blocks, numbers, put, small }
import ./helpers { write_at_random_until_refused, write_in_order_until_refused }

with Flash = Chip.new(small, even)

// Fills a new chip, tires every block, and writes on, which most such chips soon refuse. The host's
// own erases hardly add to the wear, so no block comes close to failing.
fn tire_out(edit rng: random.Rng) -> (Chip, Layer) {
  geometry = draw_geometry(edit rng, blocks: (20, 60), rows: (1, 6), page_size: (1, 8))
  var (chip, layer) = fill_and_tire(geometry, Quality { ..durable, gain: rng.between(1, 2) })
  with Flash = edit chip {
    write_at_random_until_refused(edit layer, edit rng, most: geometry.pages())
  }

  (chip, layer)
}

// All of it is drawn from the seed, since generated values lean toward small chips in good health.
test "a tired chip can be wiped, though the power is cut" (seed: Int) {
  set_time_limit(120s)
  var rng = random.new(seed)
  var (chip, layer) = tire_out(edit rng)
  for _ in 0..rng.below(4) {
    chip.cut_power_after(rng.below(60), Progress.all[rng.below(3)])
    with Flash = edit chip { _ = layer.wipe() } catch PowerLost(_) {}
    chip.restore_power()
    layer = with Flash = edit chip { Layer.mount() }
  }

  with Flash = edit chip {
    expect layer.wipe() == layer.request()
    expect not has_data(layer.sectors) and Layer.mount().used == 0
  }
}

test "a wipe finds room in a worn-out block that a power cut has left empty" {
  with Flash = Chip.new(Geometry { ..small, density: 1 }, even) {
    Flash.wear(0, tired_erases)
    var layer = Layer.format()
    for sector in 0..3 { put(edit layer, sector, 1000 + sector) }

    // The patrol fills block 1 with the pages of block 0, and is about to retire it.
    Flash.cut_power_after(4, :not_started)
    expect layer.patrol_block(0) fails PowerLost(_)
    Flash.restore_power()
    layer = mount_with_blocks(2)
    expect layer.wipe() succeeds
    expect not has_data(layer.sectors) and layer.blocks_at(1) == 2
  }
}

test "a wipe can use the last blank pages, and is refused if failing blocks have used them up" {
  var layer = Layer.format()
  for sector in 0..31 { put(edit layer, sector, 1000 + sector) }
  layer = mount_with_blocks(3)
  if each(false, true) {
    _ = layer.wipe()
    expect not has_data(layer.sectors) and layer.blocks_at(3) == 3
  } else {
    Flash.break_block(2, :cannot_program)
    expect layer.wipe() fails :no_room
    for sector in 0..31 { expect get(edit layer, sector) == 1000 + sector }
  }
}

test "a wipe is refused if the last of the data shares a block with a ledger that can't move" {
  var layer = Layer.format()
  for sector in 0..14 { put(edit layer, sector, 1000 + sector) }
  layer = mount_with_blocks(2)
  Flash.break_block(0, :cannot_erase)
  for _ in 0..2 {
    expect layer.wipe() fails :no_room
    expect has_data(layer.sectors) and layer.used == 0
    layer = Layer.mount()
  }
}

test "a wipe succeeds if the only block that it has no room to empty holds no data" {
  var layer = Layer.format()
  for sector in 0..11 { put(edit layer, sector, 1000 + sector) }
  layer.trim(numbers(0, 11))
  layer = mount_with_blocks(2)
  Flash.break_block(0, :cannot_erase)
  expect layer.wipe() succeeds
  expect not has_data(layer.sectors) and Layer.mount().used == 0
}

test "a wipe comes back to a block that had to wait for room" {
  var layer = Layer.format()
  fill(edit layer)
  for block in 0..small.blocks { Flash.wear(block, 900) }
  expect write_in_order_until_refused(edit layer) == 105
  for block in 0..2 { Flash.break_block(block, :cannot_erase) }

  expect layer.wipe()?.sectors == 122
  expect not has_data(layer.sectors) and Layer.mount().used == 0
  expect layer.blocks_at(0) == 2 and Flash.density(0) == 0 and Flash.density(1) == 0
}
