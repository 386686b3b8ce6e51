// No block is retired with the host's data in it, unless it can't be erased.

import ../flash { Flash, Geometry }
import ./chips { tire_until_refused }
import ./helpers { small }

test "the blocks that wore out before a wipe have been erased too" {
  var (chip, layer) = tire_until_refused(Geometry { ..small, density: 1 })
  with Flash = take chip {
    _ = layer.patrol()
    expect layer.blocks_at(0) > 0
    _ = layer.wipe()

    // A block has been erased since it was last programmed if that was done once for each filling.
    expect Flash.retire.calls.size == layer.blocks_at(0)
    for call in Flash.retire.calls {
      block = call.args.block
      fillings = Flash.program.calls.count(it => it.args.block == block and it.args.page == 0)
      expect Flash.erase.calls.count(it => it.args.block == block) == fillings
    }
  }
}
