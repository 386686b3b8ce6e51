import random
import ../flash { Flash, Geometry }
import ../shrinkflash { Layer, Policy }
import ../simulation { Chip, Quality }
import ./helpers { fill, get, give_way, mount_with_blocks, numbers, page_of, put, small }
import ./helpers { write_at_random_until_refused }

with Flash = Chip.new(small, Quality { endurance: 20 })

test "a trimmed sector is free, and still part of the capacity" {
  var layer = Layer.format()
  fill(edit layer)
  layer.trim([200, 7, 7])
  expect get(edit layer, 7) == 0 and get(edit layer, 8) == 1008 and layer.state_of(200) == :free
  expect layer.capacity == layer.sectors and layer.used == layer.sectors - 2
  put(edit layer, 7, 1)
  expect get(edit layer, 7) == 1
}

test "a released sector is gone for good, and is counted once" {
  var layer = Layer.format()
  expect layer.release([300, 5, 300]) == layer.sectors - 2
  expect layer.release([5]) == layer.sectors - 2 and layer.release([]) == layer.capacity
  layer.trim([5])
  expect layer.state_of(5) == :released
  expect put(edit layer, 5, 1) fails :released(5)
  expect get(edit layer, 5) fails :released(5)
}

test "a list with a bad sector changes nothing" {
  var layer = Layer.format()
  put(edit layer, 200, 1)
  expect layer.release([1, 200]) fails :in_use(200)
  expect layer.release([1, -1]) fails :no_such_sector(-1)
  expect layer.trim([200, layer.sectors]) fails :no_such_sector(_)
  expect layer.capacity == layer.sectors and get(edit layer, 200) == 1
}

test "sectors that share a ledger page cost one program, in any order" {
  var layer = Layer.format()
  before = Flash.programs
  _ = layer.release([1, 40, 2, 41, 3])
  layer.trim([4, 5])
  expect Flash.programs == before + 2
}

test "the host is asked before it's refused, and can fill what remains if it agrees" {
  var layer = Layer.format(), rng = random.new(1)
  expect layer.request() is none
  fill(edit layer)
  while layer.write(rng.below(layer.sectors), page_of(1)) is none {}

  request = layer.request() else panic("a write returned one")
  expect layer.capacity == layer.sectors
  given = numbers(request.capacity_after, layer.sectors)
  expect given.size == request.sectors
  layer.trim(given)
  expect layer.release(given) == request.capacity_after and layer.request() is none
  for sector in 0..layer.capacity { put(edit layer, sector, 2) }
}

test "a host that ignored the request keeps its capacity, and can still give way later" {
  var layer = Layer.format(), rng = random.new(each(0..4))
  fill(edit layer)
  write_at_random_until_refused(edit layer, edit rng)
  expect layer.capacity == layer.sectors

  // One sector at a time is the way that takes the most room.
  while layer.request() is not none {
    layer.trim([layer.capacity - 1])
    _ = layer.release([layer.capacity - 1])
  }

  put(edit layer, 0, 2)
  expect get(edit layer, 0) == 2 and layer.capacity > layer.sectors * 3 / 4
}

test "a host that stores little can go on writing without releasing anything" {
  var layer = Layer.format()
  while layer.blocks_at(3) > 0 { put(edit layer, 0, 1) }
  expect layer.request() is not none and layer.capacity == layer.sectors
}

test "a host that always agrees is never refused, though it keeps the device full" {
  set_time_limit(120s)
  with Flash =
      Chip.new(small, Quality { endurance: 10, seed: each(0..3), spread_percent: each(0, 30) }) {
    var layer = Layer.format(), rng = random.new(1)
    fill(edit layer)
    while layer.capacity > 0 {
      request = layer.write(rng.below(layer.capacity), page_of(1)) else continue
      given = numbers(request.capacity_after, layer.capacity)
      layer.trim(given)
      expect layer.release(given) == request.capacity_after and layer.used == layer.capacity
    }

    expect layer.blocks_at(3) == 0 and layer.blocks_at(2) == 0
  }
}

test "a host that agrees can stay full at any density, though one write tires several blocks" {
  set_time_limit(120s)
  (density, spare_percent) = (each(1, 2, 4), each(0, 12))
  with Flash = Chip.new(Geometry { ..small, density }, Quality { endurance: 10, gain: 2 }) {
    var layer = Layer.format(Policy { spare_percent }), rng = random.new(1)
    fill(edit layer)
    while layer.capacity > 0 {
      put(edit layer, rng.below(layer.capacity), 1)
      give_way(edit layer)
      expect layer.used == layer.capacity
    }
  }
}

test "at the safe limit, a new sector is refused and an old one can still be rewritten" {
  with Flash = Chip.new(small) {
    var layer = Layer.format()
    layer = mount_with_blocks(40)

    // 480 pages are left. 13 are for the ledger, 38 are working pages and 24 are two more blocks,
    // and a third of 12% of the remaining 405 is 16.
    for sector in 0..389 { put(edit layer, sector, 1) }
    expect put(edit layer, 389, 1) fails :no_room
    for sector in 0..389 { put(edit layer, sector, 2) }

    layer.trim([0])
    put(edit layer, 389, 3)
    expect get(edit layer, 388) == 2 and get(edit layer, 389) == 3
  }
}

test "trims and releases can use the last blank pages, and then the device is read-only" {
  with Flash = Chip.new(small) {
    var layer = Layer.format()
    written = each(23, 31)
    for sector in 0..written { put(edit layer, sector, 1000 + sector) }

    // That leaves 12 blank pages, which is far less than collection keeps ready, or 4, which is too
    // few to collect any block.
    layer = mount_with_blocks(3)
    expect put(edit layer, 0, 1) fails :no_room
    layer.trim([0])
    expect layer.release([0]) == layer.sectors - 1

    for block in 0..3 { Flash.break_block(block, :cannot_program) }
    expect layer.trim([1]) fails :no_room
    expect layer.release([100]) fails :no_room
    for restarts in 0..2 {
      if restarts > 0 { layer = Layer.mount() }
      expect layer.capacity == layer.sectors - 1 and layer.state_of(100) == :free
      for sector in 1..written { expect get(edit layer, sector) == 1000 + sector }
    }
  }
}
