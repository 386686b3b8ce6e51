// No block is retired with the host's data in it, unless it can't be erased.

import ../flash { Flash, Geometry }
import ../shrinkflash { Layer }
import ../simulation { Chip, Quality }
import ./helpers { fill, small, write_in_order_until_refused }

with Flash = Chip.new(Geometry { ..small, density: 1 }, Quality { spread_percent: 0 })

test "the blocks that wore out before a wipe have been erased too" {
  var layer = Layer.format()
  fill(edit layer)
  for block in 0..small.blocks { Flash.wear(block, 780) }
  _ = write_in_order_until_refused(edit layer)
  _ = layer.patrol()
  expect layer.blocks_at(0) > 0
  _ = layer.wipe()

  // A block has been erased since it was last programmed if that was done once for each filling.
  for call in Flash.retire.calls {
    block = call.args.block
    fillings = Flash.program.calls.count(it => it.args.block == block and it.args.page == 0)
    expect Flash.erase.calls.count(it => it.args.block == block) == fillings
  }
}
