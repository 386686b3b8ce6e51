// When no block can be emptied, the layer goes back to the originals of a move that was cut off.

import ../flash { Flash, PowerLost, Tag }
import ../shrinkflash { Layer }
import ../simulation { Chip, Progress }
import ./helpers { get, keep_first_blocks, page_of, put, small }

// Leaves three blocks and no blank page. Block 0 has the ledger and sectors 0 to 10, and block 1
// has 11 to 22. Sectors 0 to 5 have been moved to block 2, and cuts have spoiled the rest of it.
// A test may change the page that sector 0 says it came from, make one sector's moved page stand in
// for a lost one, or keep more blocks, which are blank.
fn cut_off_move(first_from: u32 = 1, lost: Int? = none, blocks: Int = 3) -> Chip {
  var chip = Chip.new(small)
  with Flash = edit chip {
    var layer = Layer.format()
    for sector in 0..23 { put(edit layer, sector, 1000 + sector) }
    keep_first_blocks(blocks)
    for sector in 0..6 {
      moved_from = if sector == 0 { first_from } else { u32(sector + 1) }
      is_lost = lost == sector
      tag = Tag { address: u32(sector), is_lost, sequence: 3, sectors: 416, moved_from }
      _ = Flash.program(2, sector, tag, page_of(1000 + sector))
    }
  }

  for page in 6..12 {
    chip.cut_power_after(0)
    tag = Tag { address: 6, sequence: 3, sectors: 416, moved_from: 7 }
    with Flash = edit chip {
      expect Flash.program(2, page, tag, page_of(1006)) fails PowerLost(_)
    }

    chip.restore_power()
  }

  chip
}

fn has_its_data(edit layer: Layer) -> Bool {
  for sector in 0..22 {
    if get(edit layer, sector) != 1000 + sector { return false }
  }

  true
}

test "undoing a move loses nothing, whichever change the power is cut in" {
  with Flash = cut_off_move() {
    var layer = Layer.mount()
    Flash.cut_power_after(each(0..16), each(Progress.all))
    layer.trim([22]) catch PowerLost(_) {}
    Flash.restore_power()
    expect has_its_data(edit layer)

    layer = Layer.mount()
    layer.trim([22])
    layer = Layer.mount()
    expect has_its_data(edit layer) and layer.used == 22
  }
}

test "a move is undone if its original is fading, but not if that's lost or about to be" {
  errors = each(30, 39, 40, 41)
  with Flash = cut_off_move() {
    Flash.damage(0, 3, errors)
    var layer = Layer.mount()
    if errors < 40 { layer.trim([22]) } else { expect layer.trim([22]) fails :no_room }
    expect has_its_data(edit layer)
  }
}

test "undoing a move never goes back to a page that isn't the original" {
  // These are another sector's page, the moved one itself, one that's retired, and none at all.
  with Flash = cut_off_move(first_from: each(2, 24, 36, u32.max_value())) {
    var layer = Layer.mount()
    expect layer.trim([22]) fails :no_room
    expect has_its_data(edit layer)
  }
}

test "a move that found its page lost can be undone, though the original can't be read" {
  with Flash = cut_off_move(lost: 2) {
    Flash.damage(0, 3, 41)
    var layer = Layer.mount()
    expect layer.trim([22]) succeeds
    for restarts in 0..2 {
      if restarts > 0 { layer = Layer.mount() }
      expect layer.used == 22
      expect get(edit layer, 2) fails :unreadable(2)
      for sector in 0..22 {
        expect sector == 2 or get(edit layer, sector) == 1000 + sector
      }
    }
  }
}

test "undoing a move never goes back to a block that has been used again since" {
  with Flash = cut_off_move(first_from: 36, blocks: 4) {
    // Page 36 is the first of block 3. It names sector 0, but for a batch that was never finished.
    tag = Tag { address: 0, sequence: 4, sectors: 416 }
    _ = Flash.program(3, 0, Tag { ..tag, is_pending: true }, page_of(9999))
    for sector in 23..=33 {
      _ = Flash.program(3, sector - 22, Tag { ..tag, address: u32(sector) }, page_of(1000 + sector))
    }

    var layer = Layer.mount()
    expect layer.trim([22]) fails :no_room
    expect get(edit layer, 0) == 1000
    layer = Layer.mount()
    expect get(edit layer, 0) == 1000
  }
}
