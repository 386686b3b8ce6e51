// This file is only here for its proofs. It imports every public module, so that the claims about
// the whole library are checked against all of them.

import ./flash { Flash }
import ./shrinkflash { Layer, Problem, Write, is_written_by }
import ./simulation { Chip }

pub type Call =
  | write(Int, List<u8>)
  | trim(List<Int>)
  | batch(List<Write>, List<Int>)
  | wipe
  | patrol

// However worn the chip is, and whichever calls fail, a host that releases nothing loses no
// capacity.
pub fn run_without_releasing(edit layer: Layer, edit chip: Chip, calls: [Call]) {
  claim layer.capacity == old layer.capacity

  for call in calls {
    with Flash = edit chip {
      match call {
        :write(sector, bytes) => _ = layer.write(sector, bytes)
        :trim(sectors) => layer.trim(sectors)
        :batch(writes, trims) => _ = layer.batch(writes, trims)
        :wipe => _ = layer.wipe()
        :patrol => _ = layer.patrol()
      }
    } catch _ {
      continue
    }
  }
}

pub type OtherCall =
  | write(Int, List<u8>)
  | read(Int)
  | trim(List<Int>)
  | batch(List<Write>, List<Int>)
  | release(List<Int>)
  | patrol
  | patrol_block(Int)

spec fn discards(call: OtherCall, sector: Int) -> Bool {
  (call is :write(written, _) and written == sector)
    or (call is :trim(sectors) and sectors.has(sector))
    or (call is :batch(writes, trims) and (is_written_by(writes, sector) or trims.has(sector)))
}

// Whatever a host does between a write and a read, and whichever of those calls fail, it reads what
// it wrote. It's only told that the sector is unreadable if the chip failed to read it. This
// supposes that the chip gives no wrong answers, and that the host doesn't mount it again.
pub fn write_and_read_back(
  edit layer: Layer,
  sector: Int,
  bytes: [u8],
  between: [OtherCall],
  edit into: [u8],
) -> Bool uses Flash {
  spec leaves_it = every call in between { not discards(call, sector) }

  claim if succeeds and leaves_it and layer.is_chip_faithful() {
    if result { into == bytes } else { layer.may_be_lost(sector) }
  }

  _ = layer.write(sector, bytes)
  for call in between {
    invariant if leaves_it {
      layer.state(sector) == :in_use
        and (layer.content(sector) == :holds(bytes)
          or (layer.content(sector) is :lost and layer.may_be_lost(sector))
          or not layer.is_chip_faithful())
    }

    match call {
      :write(other, data) => _ = layer.write(other, data)
      :read(other) => layer.read(other, edit into)
      :trim(sectors) => layer.trim(sectors)
      :batch(writes, trims) => _ = layer.batch(writes, trims)
      :release(sectors) => _ = layer.release(sectors)
      :patrol => _ = layer.patrol()
      :patrol_block(block) => _ = layer.patrol_block(block)
    } catch _ {
      continue
    }
  }

  layer.read(sector, edit into) catch Problem.unreadable(_) { return false }
  true
}

// Whatever a device held, its next user reads only zeros.
pub fn wipe_and_read(edit layer: Layer, sector: Int, edit into: [u8]) uses Flash {
  claim if succeeds and layer.is_chip_faithful() {
    every byte in into { byte == 0 }
  }

  _ = layer.wipe()
  layer.read(sector, edit into)
}
