// Age and wear may cost a host capacity, but not the use of its device. As long as no erase fails
// and no new page is already fading, a host that gives what it's asked for can go on writing.

import random
import ../flash { Flash, Geometry }
import ../shrinkflash { Layer, Policy }
import ../simulation { Chip, Quality }
import ./chips { draw_geometry, erases_for, even, tire_until_refused, tired_erases }
import ./chips { wear_every_block, wear_limit, worn_chip }
import ./helpers { copies_of, get, mount_with_blocks, numbers, put, small, write_until_refused }

// A host that keeps its device full, and gives up sectors that are scattered all over it.
type Host {
  layer: Layer,
  // The sectors that it hasn't released. The last ones go first.
  kept: List<Int>,
  rng: random.Rng,
  // It trims and releases each sector with a call of its own, which takes the most room.
  gives_singly: Bool,
}

fn new_host(policy: Policy = Policy {}, gives_singly: Bool = false, seed: Int = 0) -> Host {
  layer = Layer.format(policy)
  var kept = numbers(0, layer.sectors), rng = random.new(seed)
  rng.shuffle(edit kept)
  Host { layer, kept, rng, gives_singly }
}

fn Host.give_way(edit self) {
  while @layer.request() is some(request) {
    given = @kept.split_off(request.capacity_after)
    for part in given.chunks(if @gives_singly { 1 } else { given.size }) {
      @layer.trim(part)
      _ = @layer.release(part)
    }
  }
}

// Writes every sector, and then twice as many at random.
fn Host.work(edit self) {
  page = List.filled(@layer.sector_size(), u8(1))
  for n in 0..3 * @kept.size {
    if @kept.is_empty() { return }
    sector = @kept[if n < @kept.size { n } else { @rng.below(@kept.size) }]
    _ = @layer.write(sector, page)
    @give_way()
  }
}

// Writes at random without giving way. If most blocks are worn, it's refused before long, and by
// then its dead pages are all in tired blocks.
fn Host.ignore_requests(edit self) {
  _ = write_until_refused(edit @layer, _ => @kept[@rng.below(@kept.size)], most: 3 * @kept.size)
}

test "a tablet whose data has faded away in a drawer can be used again" {
  with Flash = worn_chip(Geometry { ..small, blocks: 256, rows: 8, page_size: 64 }, 600) {
    var host = new_host()
    host.work()
    Flash.wait(2000)
    host.work()
    expect host.layer.capacity == host.layer.sectors
  }
}

test "a faded two-bit tablet can be used again by a host that would give up sectors singly" {
  with Flash = worn_chip(Geometry { ..small, blocks: 128, density: 2 }, 600) {
    var host = new_host(gives_singly: true)
    host.work()
    Flash.wait(2000)
    host.work()
    expect host.layer.capacity == host.layer.sectors
  }
}

test "a tablet that wore until its writes were refused can be used again" {
  (gives_singly, density) = (each(false, true), each(2, 3))
  var chip = Chip.new(Geometry { ..small, blocks: 128, density }, even)
  var host = with Flash = edit chip { new_host(gives_singly: gives_singly) }
  with Flash = edit chip { host.work() }
  wear_every_block(edit chip, tired_erases)
  with Flash = take chip {
    host.ignore_requests()
    expect put(edit host.layer, 0, 1) fails :no_room

    host.give_way()
    host.work()
    expect host.layer.capacity > host.layer.sectors / 3
  }
}

test "a one-bit chip that wears fast can be used until nothing is left" {
  set_time_limit(120s)
  seed = each(0..40)
  geometry = Geometry { blocks: 256, rows: 8, page_size: 64, density: 1 }
  with Flash = Chip.new(geometry, Quality { endurance: 5, seed }) {
    var host = new_host(seed: seed)
    while host.layer.capacity > 0 { expect host.work() succeeds }
  }
}

test "blocks that all come close to failing together leave the device read-only" {
  with Flash = Chip.new(small, even) {
    var host = new_host()
    host.work()
    for block in 0..small.blocks { Flash.wear(block, 900) }  // That's about 33 of the 40 bits.

    // Each is closed at its first page, since it isn't safe room.
    _ = write_until_refused(edit host.layer, _ => host.kept[0])
    expect host.layer.trim([0]) fails :no_room
    for sector in host.kept { expect get(edit host.layer, sector) != 0 }
  }
}

test "trims leave enough blank pages to outlast any one block that fails" {
  geometry = Geometry { ..small, density: 1 }
  var (chip, layer) = tire_until_refused(geometry)
  with Flash = take chip {
    Flash.break_block(each(0..geometry.blocks), :cannot_program)
    for n in 0..140 { expect layer.trim([13 * n % 140]) succeeds }
    expect layer.sectors == 140 and layer.used == 0
  }
}

test "a fading page doesn't cost the last blank pages, which a trim needs" {
  with Flash = Chip.new(small) {
    var layer = Layer.format()
    for sector in 0..31 { put(edit layer, sector, 1000 + sector) }
    layer = mount_with_blocks(3)

    Flash.damage(2, 0, 30)  // Block 2 is open, and has the only 4 blank pages.
    _ = layer.patrol()
    layer.trim([0])
    expect get(edit layer, 0) == 0 and get(edit layer, 23) == 1023
  }
}

test "harm to any one page leaves room for a trim, however few blank pages are left" {
  (written, harmed, errors) = (each(24..35), each(0..35), each(30, 41))
  with Flash = Chip.new(small) {
    var layer = Layer.format()
    for sector in 0..written { put(edit layer, sector, 1000 + sector) }
    layer = mount_with_blocks(3)

    for (block, page) in copies_of(harmed) { Flash.damage(block, page, errors) }
    _ = layer.patrol()
    layer.trim([0])
    expect layer.used == written - 1
  }
}

// What a chip goes through.
type History {
  wear_percent: Int,
  later_wear_percent: Int,
  // The share of the blocks that get the later wear, and the share that lose some pages.
  worn_percent: Int,
  harmed_percent: Int,
  days: Int,
}
  where 0 <= wear_percent <= 93,
    0 <= later_wear_percent <= 93,
    0 <= worn_percent <= 100,
    0 <= harmed_percent <= 100,
    0 <= days <= 3000

// No block is so worn that its new pages are already fading.
fn History.draw(edit rng: random.Rng, policy: Policy) -> History {
  most_wear = wear_limit(policy.fading_percent)
  History {
    wear_percent: rng.below(most_wear),
    later_wear_percent: rng.below(most_wear),
    worn_percent: min(rng.below(200), 100),
    harmed_percent: rng.below(2) * min(rng.below(200), 100),
    days: rng.below(2) * rng.below(3000),
  }
}

fn History.age(self, edit chip: Chip, geometry: Geometry, quality: Quality, edit rng: random.Rng) {
  chip.wait(u32(@days))
  for block in 0..geometry.blocks {
    if rng.below(100) < @worn_percent {
      chip.wear(block, erases_for(max(@later_wear_percent - @wear_percent, 0), quality))
    }

    if rng.below(100) < @harmed_percent {
      for page in 0..geometry.rows * chip.density_of(block) {
        if rng.below(3) == 0 { chip.damage(block, page, geometry.correctable_bits + 1) }
      }
    }
  }
}

// All of it is drawn from the seed, since generated values lean toward small chips in good health.
test "however a chip has aged, a host that agrees can write while new pages are sound" (seed: Int) {
  set_time_limit(120s)
  var rng = random.new(seed)
  for _ in 0..4 {
    geometry = draw_geometry(edit rng, blocks: (20, 80), rows: (1, 6), page_size: (1, 32))
    fading_percent = rng.between(21, 100)
    tired_percent = rng.between(1, fading_percent - 20)
    policy = Policy { tired_percent, fading_percent, spare_percent: rng.below(30) }
    history = History.draw(edit rng, policy)
    quality = Quality { ..even, endurance: 100_000, seed }  // The host adds little to the wear.

    var chip = worn_chip(geometry, erases_for(history.wear_percent, quality), quality)
    var host = with Flash = edit chip { new_host(policy, gives_singly: rng.below(2) == 0, seed) }
    with Flash = edit chip { host.work() }
    history.age(edit chip, geometry, quality, edit rng)
    with Flash = edit chip {
      if rng.below(2) == 0 {
        host.ignore_requests()
        host.give_way()
      }

      host.work()
    }
  }
}
