// Reading a block disturbs its blank pages too, so nothing may be stored there once it's read out.

import ../flash { Flash }
import ../shrinkflash { Layer }
import ../simulation { Chip }
import ./helpers { get, put, small }

with Flash = Chip.new(small)

// Block 1 has sectors 11 to 22, and is fading. Block 2 is open, and one more read loses sector 23.
fn read_chip() -> Layer {
  var layer = Layer.format()
  for sector in 0..24 { put(edit layer, sector, 1000 + sector) }
  for _ in 0..76_000 { _ = get(edit layer, 11) }
  for _ in 0..102_499 { _ = get(edit layer, 23) }
  layer
}

test "neither a patrol nor a write moves data into a block that has been read out" {
  var layer = read_chip()
  for sector in 11..23 { expect get(edit layer, sector) == 1000 + sector }
  if each(true, false) { _ = layer.patrol() } else { put(edit layer, 100, 1100) }
  for sector in 0..23 { expect get(edit layer, sector) == 1000 + sector }
  expect layer.blocks_at(3) == 48
}

test "writing doesn't go on in such a block after a restart" {
  _ = read_chip()
  var layer = Layer.mount()
  for sector in 100..=110 { put(edit layer, sector, 1000 + sector) }
  for sector in 100..=110 { expect get(edit layer, sector) == 1000 + sector }
}

test "nor does a trim put the ledger there" {
  var layer = read_chip()
  if each(false, true) { layer = Layer.mount() }
  layer.trim([0])
  layer = Layer.mount()
  expect get(edit layer, 0) == 0
}
