// When there's room for a batch.

import random
import ../flash { Flash, Geometry, PowerLost }
import ../shrinkflash { Layer, Policy, Write }
import ../simulation { Chip, Progress, Quality }
import ./chips { draw_geometry, durable, even, tire_until_refused, tired_erases, wear_every_block }
import ./helpers { fill, get, give_way, mount_with_blocks, numbers, put, small }
import ./helpers { write_until_refused, writes_of }

with Flash = Chip.new(small, even)

// With this, a new chip has a request, and its safe limit is 401.
const cautious = Policy { spare_percent: 60 }

test "a batch goes by the sectors that will be in use once it's done" {
  _ = Layer.format()
  var layer = Layer.mount(cautious)
  for sector in 0..399 { put(edit layer, sector, 1) }
  expect layer.batch(writes_of([399, 400, 401], 0), []) fails :no_room
  expect [399, 400, 401].all(sector => layer.state_of(sector) == :free)

  request = layer.request() else panic("the policy wants more than the chip has")
  expect layer.batch(writes_of([399, 400], 0), []) == request
  expect layer.batch(writes_of([401], 0), [0]) == request
  expect layer.batch(writes_of(numbers(1, 13), 0), []) == request
  expect layer.used == 401 and layer.batch([], []) == request
}

test "past the safe limit, only a batch that lowers the sectors in use is accepted" {
  var layer = Layer.format()
  fill(edit layer)
  layer = Layer.mount(cautious)
  expect put(edit layer, 0, 1) fails :no_room
  expect layer.batch(writes_of([0], 1), []) fails :no_room
  expect layer.batch(writes_of([0], 2), [1, 2, 3]) is not none
  expect layer.used == 413 and get(edit layer, 0) == 2

  expect layer.batch(writes_of([1], 3), [4]) fails :no_room
  expect layer.batch(writes_of([0], 3), [1]) fails :no_room  // Sector 1 is already free.
  expect get(edit layer, 4) == 1004 and layer.state_of(1) == :free
  expect layer.batch([], [4]) is not none and layer.used == 412
}

test "a worn chip that refuses writes can be emptied by batches that rewrite a directory" {
  var (chip, layer) = tire_until_refused(small)
  with Flash = take chip {
    for n in 0..83 {
      expect layer.batch(writes_of([0], n), numbers(5 * n + 1, 5 * n + 6)) succeeds
    }

    for restarts in 0..2 {
      if restarts > 0 { layer = Layer.mount() }
      expect layer.used == 1 and get(edit layer, 0) == 82
    }
  }
}

test "a host that gives way is never refused a batch of the largest size" {
  set_time_limit(120s)
  (density, seed, spread_percent) = (each(1, 3), each(0..5), each(0, 30))
  geometry = Geometry { blocks: 64, rows: 16, page_size: 16, density }
  with Flash = Chip.new(geometry, Quality { endurance: 20, spread_percent, seed }) {
    var layer = Layer.format(), rng = random.new(seed)
    for sector in 0..layer.sectors { expect layer.write(sector, [1; 16]) is none }
    while layer.capacity > 0 {
      expect layer.max_batch_size() == 16 * density
      var sectors = Set<Int>()
      while sectors.size < min(16 * density, layer.capacity) {
        sectors.add(rng.below(layer.capacity))
      }

      writes = sectors.keys().map(sector => Write { sector, bytes: [2; 16] })
      if layer.batch(writes, []) is not none { give_way(edit layer) }
    }
  }
}

// A host whose tired chip refuses writes, and which frees its sectors a few at a time.
type Host {
  layer: Layer,
  // The sectors that are in use. The last ones go first.
  kept: List<Int>,
  // The position in `kept` of the next one to rewrite.
  next: Int = 0,
  // It keeps rewriting the first sectors, so that its dead pages are the newest.
  is_narrow: Bool = false,
}

// Trims some sectors, and rewrites as many others as will fit in the batch.
fn Host.shed(edit self, most: Int) {
  count = min(most, @kept.size)
  left = @kept.size - count
  rewritten =
    List.filled_by(min(@layer.max_batch_size() - count, left), n => { @kept[(@next + n) % left] })

  if not @is_narrow { @next += rewritten.size }
  _ = @layer.batch(writes_of(rewritten, 0), @kept[left..])
}

// All of it is drawn from the seed, since generated values lean toward small chips in good health.
test "on a tired chip, batches that lower the sectors in use never run out of room" (seed: Int) {
  set_time_limit(120s)
  var rng = random.new(seed)
  geometry = draw_geometry(edit rng, blocks: (20, 60), rows: (1, 5))

  // With no gain, a block is tired again at each density, so downgrades keep taking what's freed.
  quality = Quality { ..durable, gain: rng.between(1, 2), seed }
  var (chip, layer) = tire_until_refused(geometry, quality)
  kept = numbers(0, layer.sectors)
  var host = Host { layer, kept, is_narrow: rng.below(2) == 0 }
  if rng.below(2) == 0 { rng.shuffle(edit host.kept) }
  (most_trims, has_singles) = (rng.between(1, geometry.block_pages()), rng.below(2) == 0)
  has_cuts = rng.below(2) == 0
  while host.kept.last() is some(last) {
    if has_cuts and rng.below(4) > 0 {
      chip.cut_power_after(rng.below(4 * geometry.block_pages()), Progress.all[rng.below(3)])
    }

    with Flash = edit chip {
      if has_singles and rng.below(2) == 0 {
        host.layer.trim([last])
      } else {
        host.shed(rng.between(1, most_trims))
      }
    } catch PowerLost(_) {
      chip.restore_power()
      host.layer = with Flash = edit chip { Layer.mount() }
    }

    chip.restore_power()
    expect host.layer.used <= host.kept.size
    host.kept.truncate(host.layer.used)
  }
}

test "batches leave enough blank pages to outlast any one block that fails" {
  set_time_limit(120s)
  (density, broken, singles) = (each(1, 3), each(0..small.blocks), each(0, 30, 60))
  var (chip, layer) = tire_until_refused(Geometry { ..small, density })
  with Flash = take chip {
    // Single trims leave fewer blank pages than batches do.
    kept = numbers(0, layer.sectors - singles)
    for sector in kept.size..layer.sectors { layer.trim([sector]) }
    Flash.break_block(broken, :cannot_program)
    var host = Host { layer, kept }
    while not host.kept.is_empty() {
      expect host.shed(1) succeeds
      _ = host.kept.pop()
    }

    expect host.layer.used == 0
  }
}

test "a batch may use the last blank pages, unless no block could be emptied after it" {
  var layer = Layer.format()
  for sector in 0..23 { put(edit layer, sector, 1000 + sector) }
  layer = mount_with_blocks(3)

  // This would take all 12, and leave live pages in both of the other blocks.
  expect layer.batch(writes_of(numbers(5, 16), 0), [0]) fails :no_room
  expect layer.used == 23 and get(edit layer, 5) == 1005
  expect layer.batch(writes_of([0], 0), [1, 2]) succeeds
  for sector in 0..23 { expect layer.trim([sector]) succeeds }
}

test "two blocks of blank pages are enough for batches that lower the sectors in use" {
  (blocks, wear, seed) = (each(4..7), each(0, tired_erases), each(0..200))
  geometry = Geometry { ..small, rows: 6, density: 1 }
  with Flash = Chip.new(geometry, even) {
    var layer = Layer.format(), rng = random.new(seed)
    kept = numbers(0, 6 * (blocks - 2) - 1)
    for sector in kept { put(edit layer, sector, 1) }
    for block in 0..blocks { Flash.wear(block, wear) }
    layer = mount_with_blocks(blocks)

    for last in reverse kept {
      size = min(min(rng.below(8), 5), last)
      expect layer.batch(writes_of(numbers(0, size), 0), [last]) succeeds
    }
  }
}

test "the dead pages in the open block count as room" {
  var layer = Layer.format()
  for sector in 0..24 { put(edit layer, sector, 1) }
  for value in 0..10 { put(edit layer, 24, value) }
  for block in 3..5 { _ = Flash.erase(block, 2) }
  layer = mount_with_blocks(5)

  // Only 17 pages are blank, and the 5 that this would leave couldn't empty block 0 or 1.
  expect layer.batch(writes_of(numbers(6, 17), 0), [23]) succeeds
  expect get(edit layer, 24) == 9
}

// The first trim in a part of the ledger adds a page to it, so these store more than they free.
test "a batch that lowers the sectors in use is refused before it leaves trims without room" {
  geometry = Geometry { ..small, rows: 12, page_size: 1, density: 1 }
  var chip = Chip.new(geometry, even), accepted = 0
  var layer = with Flash = edit chip { Layer.format() }
  with Flash = edit chip {
    for sector in 0..220 { _ = layer.write(sector, [1]) }
  }

  wear_every_block(edit chip, tired_erases)
  with Flash = take chip {
    _ = write_until_refused(edit layer, n => n % 220, most: 1000)

    for n in 0..9 {
      writes = List.filled_by(5, k => Write { sector: 220 + 5 * n + k, bytes: [2] })
      _ = layer.batch(writes, List.filled_by(6, k => 24 * n + 4 * k)) catch :no_room { continue }
      accepted += 1
    }

    expect 0 < accepted < 9 and layer.used == 220 - accepted
    for sector in 0..layer.sectors { expect layer.trim([sector]) succeeds }
  }
}
