// Reading a block disturbs its blank pages too, so nothing may be stored there once it's read out.

import random
import ../flash { Flash }
import ../shrinkflash { Layer, Policy, Problem }
import ../simulation { Chip, Quality }
import ./chips { draw_geometry, durable, erases_for, even, wear_limit, worn_chip }
import ./helpers { copies_of, get, mount_with_blocks, numbers, put, small, tagged_pages, writes_of }

with Flash = Chip.new(small)

// Block 1 has sectors 11 to 22, and is fading. Block 2 is open, and one more read loses sector 23.
fn read_chip() -> Layer {
  var layer = Layer.format()
  for sector in 0..24 { put(edit layer, sector, 1000 + sector) }
  for _ in 0..76_000 { _ = get(edit layer, 11) }
  for _ in 0..102_499 { _ = get(edit layer, 23) }
  layer
}

test "neither a patrol nor a write moves data into a block that has been read out" {
  var layer = read_chip()
  for sector in 11..23 { expect get(edit layer, sector) == 1000 + sector }
  if each(true, false) { _ = layer.patrol() } else { put(edit layer, 100, 1100) }
  for sector in 0..23 { expect get(edit layer, sector) == 1000 + sector }
  expect layer.blocks_at(3) == 48
}

test "after a restart, writing doesn't go on in a block that has been read out" {
  _ = read_chip()
  var layer = Layer.mount()
  for sector in 100..=110 { put(edit layer, sector, 1000 + sector) }
  for sector in 100..=110 { expect get(edit layer, sector) == 1000 + sector }
}

test "a trim doesn't put the ledger in a block that has been read out" {
  var layer = read_chip()
  if each(false, true) { layer = Layer.mount() }
  layer.trim([0])
  layer = Layer.mount()
  expect get(edit layer, 0) == 0
}

// A block's sequence, the block and a page of it. These sort in the order they were programmed.
type Place = (Int, Int, Int)

// Every page that has a sector or a part of the ledger, with its address, oldest first.
fn log_of(layer: Layer) -> List<(Place, Int)> {
  addresses = layer.sectors + layer.sectors.ceil_div(4 * Flash.geometry().page_size)
  tagged_pages()
    .filter(((tag, _, _)) => tag.address < addresses)
    .map(((tag, block, page)) => ((tag.sequence, block, page), Int(tag.address)))
    .sorted()
}

// Reads the chip up to a fifth more often than a block can bear, mostly where it was last written.
fn read_a_lot(edit layer: Layer, policy: Policy, read_limit: Int, edit rng: random.Rng) {
  recent = log_of(layer).last_items(rng.between(1, 20))[0].1
  for _ in 0..rng.below(read_limit * 6 / 5) {
    _ = get(edit layer, recent) catch Problem(_) { 0 }
  }

  if rng.below(2) == 0 { layer = Layer.mount_lossy(policy) }
}

fn make_any_change(edit layer: Layer, edit rng: random.Rng) {
  var sectors = numbers(0, layer.sectors).filter(sector => layer.state_of(sector) != :released)
  rng.shuffle(edit sectors)
  sectors.truncate(rng.between(1, layer.max_batch_size()))
  match rng.below(12) {
    0 => _ = layer.wipe()
    1 => _ = layer.release(sectors.filter(sector => layer.state_of(sector) == :free).first_items(1))
    2 | 3 => layer.trim(sectors)
    4 | 5 => _ = layer.patrol()
    6 | 7 => _ = layer.batch(writes_of(sectors, 0), [])
    else => for sector in sectors { put(edit layer, sector, 1) }
  }
}

// All of it is drawn from the seed, since generated values lean toward small chips in good health.
test "whatever a call stores or moves can be read, however much was read before" (seed: Int) {
  set_time_limit(120s)
  var rng = random.new(seed)
  geometry = draw_geometry(edit rng, blocks: (16, 30), rows: (1, 4))
  fading_percent = min(rng.between(40, 120), 100)
  policy = Policy { tired_percent: fading_percent - 20, fading_percent }

  // No block is tired.
  (read_limit, wear_percent) = (2000, rng.below(2) * rng.below(wear_limit(policy.tired_percent)))
  quality = Quality { ..durable, read_limit, seed }
  var chip = worn_chip(geometry, erases_for(wear_percent, quality), quality)

  // On a chip with no wear, a page's errors all come from reading, so it shouldn't even be fading.
  // The one bit more is for this test's own reads.
  most_errors = if wear_percent == 0 { (40 * fading_percent).ceil_div(100) } else { 40 }
  with Flash = edit chip {
    var layer = Layer.format(policy), buffer = [u8(0); 8]
    for _ in 0..40 {
      if rng.below(2) == 0 { read_a_lot(edit layer, policy, read_limit, edit rng) }
      newest = log_of(layer).last_items(1)[0].0
      make_any_change(edit layer, edit rng)
      for (place, _) in log_of(layer).filter(((place, _)) => place > newest) {
        expect Flash.read(place.1, place.2, edit buffer) is some(errors) and errors <= most_errors
      }

      expect layer.blocks_at(geometry.density) == geometry.blocks
    }
  }
}

test "a block that has the last blank pages takes no more once it has been read out" {
  with Flash = Chip.new(small, Quality { read_limit: 2000 }) {
    var layer = Layer.format()
    for sector in 0..each(24, 30, 34) { put(edit layer, sector, 1000 + sector) }
    layer = mount_with_blocks(3)
    for _ in 0..2050 {
      _ = get(edit layer, 23) catch :unreadable(_) { 0 }
    }

    if each(false, true) { layer = Layer.mount() }

    expect layer.trim([0]) fails :no_room
    layer = Layer.mount()
    expect get(edit layer, 0) == 1000
  }
}

test "a block that has only aged keeps the last blank pages" {
  var layer = Layer.format()
  for sector in 0..30 { put(edit layer, sector, 1000 + sector) }
  for block in 3..small.blocks { Flash.retire(block) }
  errors = each(30, 41)
  for page in 0..7 { Flash.damage(2, page, errors) }
  layer = Layer.mount()
  layer.trim([0])
  expect Layer.mount().used == 29
}

test "a wipe's own search for data can read a block out" {
  with Flash = Chip.new(small, Quality { read_limit: 2000 }) {
    var layer = Layer.format()
    Flash.cut_power_after(0)
    expect put(edit layer, 0, 1) fails _
    Flash.restore_power()
    layer = Layer.mount()
    _ = layer.release([1])

    // Each of these reads the spoiled page, which says nothing of the block's errors.
    for _ in 0..2050 { _ = layer.wipe() }
    put(edit layer, 0, 1000)
    expect get(edit layer, 0) == 1000
  }
}

test "after a mount, the open block takes no more if its newest page is fading or marginal" {
  // The second policy's share for fading is above the 80% that's marginal whatever the policy.
  (policy, too_many) =
    each((Policy {}, 30), (Policy { tired_percent: 80, fading_percent: 100 }, 32))
  (errors, next_block) = each((too_many, 1), (too_many - 1, 0))
  with Flash = Chip.new(small, even) {
    var layer = Layer.format(policy)
    for sector in 0..3 { put(edit layer, sector, 1000 + sector) }
    (block, page) = copies_of(2)[0]
    Flash.damage(block, page, errors)

    layer = Layer.mount(policy)
    put(edit layer, 3, 1003)
    expect copies_of(3).map(at => at.0) == [next_block]
    for sector in 0..4 { expect get(edit layer, sector) == 1000 + sector }
    expect layer.blocks_at(3) == 48
  }
}
