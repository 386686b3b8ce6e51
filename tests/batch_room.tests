// When there's room for a batch.

import random
import ../flash { Flash, Geometry }
import ../shrinkflash { Layer, Policy, Write }
import ../simulation { Chip, Quality }
import ./helpers { fill, get, give_way, numbers, put, small, write_until_refused, writes_of }

with Flash = Chip.new(small, Quality { spread_percent: 0 })

// With this, a new chip has a request, and its safe limit is 401.
const cautious = Policy { spare_percent: 60 }

test "a batch goes by the sectors that will be in use once it's done" {
  _ = Layer.format()
  var layer = Layer.mount(cautious)
  for sector in 0..399 { put(edit layer, sector, 1) }
  expect layer.batch(writes_of([399, 400, 401], 0), []) fails :no_room
  expect [399, 400, 401].all(sector => layer.state_of(sector) == :free)

  request = layer.request() else panic("the policy wants more than the chip has")
  expect layer.batch(writes_of([399, 400], 0), []) == request
  expect layer.batch(writes_of([401], 0), [0]) == request
  expect layer.batch(writes_of(numbers(1, 13), 0), []) == request
  expect layer.used == 401 and layer.batch([], []) == request
}

test "past the safe limit, only a batch that lowers the sectors in use is accepted" {
  var layer = Layer.format()
  fill(edit layer)
  layer = Layer.mount(cautious)
  expect put(edit layer, 0, 1) fails :no_room
  expect layer.batch(writes_of([0], 1), []) fails :no_room
  expect layer.batch(writes_of([0], 2), [1, 2, 3]) is not none
  expect layer.used == 413 and get(edit layer, 0) == 2

  expect layer.batch(writes_of([1], 3), [4]) fails :no_room
  expect layer.batch(writes_of([0], 3), [1]) fails :no_room  // Sector 1 is already free.
  expect get(edit layer, 4) == 1004 and layer.state_of(1) == :free
  expect layer.batch([], [4]) is not none and layer.used == 412
}

test "a worn chip that refuses writes can be emptied by batches that rewrite a directory" {
  var layer = Layer.format()
  fill(edit layer)
  for block in 0..small.blocks { Flash.wear(block, 780) }
  write_until_refused(edit layer)
  for n in 0..83 {
    expect layer.batch(writes_of([0], n), numbers(5 * n + 1, 5 * n + 6)) succeeds
  }

  for restarts in 0..2 {
    if restarts > 0 { layer = Layer.mount() }
    expect layer.used == 1 and get(edit layer, 0) == 82
  }
}

test "a host that gives way is never refused a batch of the largest size" {
  set_time_limit(120s)
  (density, seed, spread_percent) = (each(1, 3), each(0..5), each(0, 30))
  geometry = Geometry { blocks: 64, rows: 16, page_size: 16, density }
  with Flash = Chip.new(geometry, Quality { endurance: 20, spread_percent, seed }) {
    var layer = Layer.format(), rng = random.new(seed)
    for sector in 0..layer.sectors { expect layer.write(sector, [1; 16]) is none }
    while layer.capacity > 0 {
      expect layer.max_batch_size() == 16 * density
      var sectors = Set<Int>()
      while sectors.size < min(16 * density, layer.capacity) {
        sectors.add(rng.below(layer.capacity))
      }

      writes = sectors.keys().map(sector => Write { sector, bytes: [2; 16] })
      if layer.batch(writes, []) is not none { give_way(edit layer) }
    }
  }
}
