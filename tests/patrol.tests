import random
import ../flash { Flash }
import ../shrinkflash { Layer }
import ../simulation { Chip, Quality }
import ./chips { erases_for, even, tired_erases, worn_chip }
import ./helpers { copies_of, fill, get, is_as_filled, mount_with_blocks, numbers, put, small }
import ./helpers { write_at_random_until_refused }

with Flash = Chip.new(small, even)

test "patrols keep data that would otherwise fade away" {
  is_patrolled = each(true, false)
  for block in 0..small.blocks { Flash.wear(block, 600) }
  var layer = Layer.format()
  fill(edit layer)
  for _ in 0..20 {
    Flash.wait(180)
    if is_patrolled { expect layer.patrol() is none }
  }

  if is_patrolled {
    expect is_as_filled(edit layer) and Layer.mount().blocks_at(3) == 48
  } else {
    expect get(edit layer, 0) fails :unreadable(0)
  }
}

test "a patrol of healthy data changes nothing" {
  var layer = Layer.format()
  fill(edit layer)
  before = Flash.programs
  expect layer.patrol() is none and Flash.programs == before and Flash.erase never called
  expect layer.patrol_block(each(-1, 48)) fails :no_such_block(_)
}

test "a patrol mends a ledger page that has been lost, even in the open block" {
  var layer = Layer.format()
  _ = layer.release([1])
  (block, page) = copies_of(layer.sectors).last() else panic("the release wrote one")
  Flash.damage(block, page, 41)
  _ = layer.patrol_block(block)
  expect Layer.mount().state_of(1) == :released
}

test "patrols go on saving data after writes have been refused" {
  // Refreshing wears a chip too, and ten years of it is more than 20 erases can give.
  (endurance, years) = each((20, 5), (1000, 10))
  quality = Quality { endurance, seed: each(0..8) }
  with Flash = worn_chip(small, erases_for(55, quality), quality) {
    var layer = Layer.format(), rng = random.new(1)
    fill(edit layer)
    write_at_random_until_refused(edit layer, edit rng)

    for _ in 0..2 * years {
      Flash.wait(180)
      expect layer.patrol() is not none
    }

    expect is_as_filled(edit layer)
  }
}

test "a patrol looks at every page of a block" {
  var layer = Layer.format()
  fill(edit layer)
  Flash.damage(1, each(0..12), 30)
  expect layer.patrol_block(1) is none
  expect Flash.erases_of(1) == 1 and is_as_filled(edit layer)
}

// Block 33 has just been filled, with sectors 395 to 406. The 24 pages that are blank are too few
// to downgrade it.
fn layer_without_room() -> Layer {
  var layer = Layer.format()
  for sector in 0..407 { put(edit layer, sector, 1000 + sector) }
  mount_with_blocks(36)
}

test "without room for a downgrade, fading data is moved and its block keeps its density" {
  Flash.wear(33, tired_erases)
  var layer = layer_without_room()
  Flash.damage(33, 1, 30)
  request = layer.patrol_block(33)
  expect request is not none and request == layer.request()
  expect Flash.erases_of(33) == tired_erases + 1
    and Flash.density_of(33) == 3
    and get(edit layer, 396) == 1396
}

test "without that room, the rest of a block that lost a page is moved too" {
  var layer = layer_without_room()
  Flash.damage(33, 0, 41)
  _ = layer.patrol_block(33)
  expect Flash.erases_of(33) == 1 and Flash.density_of(33) == 3 and get(edit layer, 396) == 1396
}

test "a downgrade that had to wait is done once there's room, by a patrol or by writes" {
  Flash.wear(33, tired_erases)
  var layer = layer_without_room()
  _ = layer.patrol_block(33)
  expect Flash.erase never called

  layer.trim(numbers(0, 216))
  expect Flash.density_of(33) == 3
  if each(true, false) {
    _ = layer.patrol_block(33)
  } else {
    for _ in 0..small.pages() { put(edit layer, 0, 1) }
  }

  expect Flash.density_of(33) == 2 and get(edit layer, 396) == 1396
}
