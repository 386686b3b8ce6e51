// When no block can be emptied, the layer goes back to the originals of a move that was cut off.

import ../flash { Flash, PowerLost, Tag }
import ../shrinkflash { Layer }
import ../simulation { Chip, Progress }
import ./helpers { get, page_of, put, small }

// Leaves three blocks and no blank page. Block 0 has the ledger and sectors 0 to 10, and block 1
// has 11 to 22. Sectors 0 to 5 have been moved to block 2, and cuts have spoiled the rest of it.
fn cut_off_move(first_from: u32 = 1) -> Chip {
  var chip = Chip.new(small)
  with Flash = edit chip {
    var layer = Layer.format()
    for sector in 0..23 { put(edit layer, sector, 1000 + sector) }
    for block in 3..small.blocks { Flash.retire(block) }
    for sector in 0..6 {
      moved_from = if sector == 0 { first_from } else { u32(sector + 1) }
      tag = Tag { address: u32(sector), sequence: 3, sectors: 416, moved_from }
      _ = Flash.program(2, sector, tag, page_of(1000 + sector))
    }
  }

  for page in 6..12 {
    chip.cut_power_after(0)
    tag = Tag { address: 6, sequence: 3, sectors: 416, moved_from: 7 }
    with Flash = edit chip {
      expect Flash.program(2, page, tag, page_of(1006)) fails PowerLost(_)
    }

    chip.restore_power()
  }

  chip
}

fn has_its_data(edit layer: Layer) -> Bool {
  for sector in 0..22 {
    if get(edit layer, sector) != 1000 + sector { return false }
  }

  true
}

test "going back loses nothing, whichever change the power is cut in" {
  with Flash = cut_off_move() {
    var layer = Layer.mount()
    Flash.cut_power_after(each(0..16), each(Progress.all))
    layer.trim([22]) catch PowerLost(_) {}
    Flash.restore_power()
    expect has_its_data(edit layer)

    layer = Layer.mount()
    layer.trim([22])
    layer = Layer.mount()
    expect has_its_data(edit layer) and layer.used == 22
  }
}

test "it goes back to an original that's fading, but not to one that's lost or about to be" {
  errors = each(30, 39, 40, 41)
  with Flash = cut_off_move() {
    Flash.damage(0, 3, errors)
    var layer = Layer.mount()
    if errors < 40 { layer.trim([22]) } else { expect layer.trim([22]) fails :no_room }
    expect has_its_data(edit layer)
  }
}

test "nor to a page that isn't the original" {
  // These are another sector's page, the moved one itself, one that's retired, and none at all.
  with Flash = cut_off_move(first_from: each(2, 24, 36, u32.max_value())) {
    var layer = Layer.mount()
    expect layer.trim([22]) fails :no_room
    expect has_its_data(edit layer)
  }
}
