import random
import ../flash { Flash }
import ../shrinkflash { Layer }
import ../simulation { Chip, Quality }
import ./chips { tired_erases }
import ./helpers { copies_of, fill, get, is_as_filled, put, small, write_at_random_until_refused }

with Flash = Chip.new(small, Quality { spread_percent: 0, read_limit: 2000 })

test "a block whose errors are high but correctable is emptied and downgraded" {
  Flash.wear(2, tired_erases)
  var layer = Layer.format()
  fill(edit layer)
  expect Flash.density_of(2) == 2 and layer.blocks_at(2) == 1 and layer.blocks_at(3) == 47
  expect is_as_filled(edit layer)
}

test "a block with few errors keeps its density" {
  Flash.wear(2, 600)  // That's about 14 bits.
  var layer = Layer.format()
  fill(edit layer)
  expect layer.blocks_at(3) == 48
}

test "a block that's close to failing takes no more pages" {
  Flash.wear(2, 930)  // That's about 35 bits.
  var layer = Layer.format()
  fill(edit layer)
  expect Flash.density_of(2) == 2 and is_as_filled(edit layer)
  expect Flash.program.calls.count(call => call.args.block == 2) == 1
}

test "data is moved at 30 of 40 wrong bits, and its block keeps its density" {
  errors = each(29, 30)
  var layer = Layer.format()
  fill(edit layer)
  (block, page) = copies_of(3)[0]
  Flash.damage(block, page, errors)
  expect get(edit layer, 3) == 1003 and Flash.erase never called

  put(edit layer, 100, 1100)
  expect Flash.erases_of(block) == errors - 29 and layer.blocks_at(3) == 48
  expect is_as_filled(edit layer)
}

test "a block that loses a page keeps its density, and its other pages are saved" {
  var layer = Layer.format()
  fill(edit layer)
  (block, page) = copies_of(3)[0]
  Flash.damage(block, page, 41)
  expect get(edit layer, 3) fails :unreadable(3)
  put(edit layer, 3, 1003)
  expect Flash.erases_of(block) == 1 and Flash.density_of(block) == 3 and is_as_filled(edit layer)
}

test "a sector that's read all the time is moved before the reads destroy it" {
  var layer = Layer.format()
  fill(edit layer)
  for _ in 0..30 {
    for _ in 0..200 { expect get(edit layer, 3) == 1003 }
    put(edit layer, 100, 1100)
  }

  expect layer.blocks_at(3) == 48 and is_as_filled(edit layer)
}

test "a full device that wears out refuses writes and keeps its data" {
  with Flash = Chip.new(small, Quality { endurance: 20, seed: each(0..4) }) {
    var layer = Layer.format(), rng = random.new(1)
    fill(edit layer)
    write_at_random_until_refused(edit layer, edit rng)

    expect layer.blocks_at(2) > 0 and is_as_filled(edit layer)
    expect put(edit layer, 0, 5) fails :no_room
    expect get(edit layer, 0) == 1000
  }
}

test "blocks that hold cold data take their share of the wear, across restarts" {
  var layer = Layer.format()
  fill(edit layer)
  for _ in 0..60 {
    for n in 0..1000 { put(edit layer, n % 5, 1000 + n % 5) }
    layer = Layer.mount()
  }

  // Without leveling, most blocks would have no erases, and the rest several hundred.
  for block in 0..small.blocks { expect 100 <= Flash.erases_of(block) <= 150 }
  expect is_as_filled(edit layer)
}

test "data that the host keeps rewriting isn't moved to level wear" {
  for block in 0..small.blocks by 2 { Flash.wear(block, 100) }
  var layer = Layer.format()
  for n in 0..5000 { put(edit layer, n % 300, 1) }

  // Only the ledger's page is cold.
  expect Flash.program.calls.count(call => call.args.tag.address < layer.sectors) == 5000
}

test "sound data isn't poured into blocks that are close to failing" {
  var layer = Layer.format(), rng = random.new(each(0..4))
  fill(edit layer)
  erases = each(920, 950, 1000)  // That's about 34 to 40 bits.
  for block in 0..small.blocks { Flash.wear(block, erases) }
  write_at_random_until_refused(edit layer, edit rng)

  // Each block may take the one page that shows how worn it is. Only those fade this soon.
  Flash.wait(365)
  var lost = 0
  for sector in 0..layer.sectors {
    _ = get(edit layer, sector) catch :unreadable(_) {
      lost += 1
      0
    }
  }

  expect lost <= small.blocks
}
