// This file is only here for its proofs. It imports every public module, so that the claims about
// the whole library are checked against all of them.

import ./flash { Flash }
import ./shrinkflash { Layer }
import ./simulation { Chip }

pub type Call = write(Int, List<u8>) | trim(List<Int>) | patrol

// However worn the chip is, and whichever calls fail, a host that releases nothing loses no
// capacity.
pub fn run_without_releasing(edit layer: Layer, edit chip: Chip, calls: [Call]) {
  claim layer.capacity == old layer.capacity

  for call in calls {
    with Flash = edit chip {
      match call {
        :write(sector, bytes) => _ = layer.write(sector, bytes)
        :trim(sectors) => layer.trim(sectors)
        :patrol => _ = layer.patrol()
      }
    } catch _ {
      continue
    }
  }
}
