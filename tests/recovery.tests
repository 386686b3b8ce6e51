// Age and wear may cost a host capacity, but not the use of its device. As long as the chip fails
// no program or erase, a host that gives what it's asked for can go on writing.

import random
import ../flash { Flash, Geometry }
import ../shrinkflash { Layer, Policy }
import ../simulation { Chip, Quality }
import ./helpers { get, numbers, put, small }

// A host that keeps its device full, and gives up sectors that are scattered all over it.
type Host {
  layer: Layer,
  // The sectors that it hasn't released. The last ones go first.
  kept: List<Int>,
  rng: random.Rng,
  // It trims and releases each sector with a call of its own, which takes the most room.
  gives_singly: Bool,
}

fn new_host(policy: Policy = Policy {}, gives_singly: Bool = false, seed: Int = 0) -> Host {
  layer = Layer.format(policy)
  var kept = numbers(0, layer.sectors), rng = random.new(seed)
  rng.shuffle(edit kept)
  Host { layer, kept, rng, gives_singly }
}

fn Host.give_way(edit self) {
  request = @layer.request() else return
  given = @kept.split_off(request.capacity_after)
  for part in given.chunks(if @gives_singly { 1 } else { given.size }) {
    @layer.trim(part)
    _ = @layer.release(part)
  }
}

// Writes every sector, and then twice as many at random.
fn Host.work(edit self) {
  page = List.filled(@layer.sector_size(), u8(1))
  for n in 0..3 * @kept.size {
    if @kept.is_empty() { return }
    sector = @kept[if n < @kept.size { n } else { @rng.below(@kept.size) }]
    _ = @layer.write(sector, page) catch :no_room {
      expect @layer.request() is not none
      none
    }

    @give_way()
  }
}

fn worn_chip(geometry: Geometry, erases: Size) -> Chip {
  var chip = Chip.new(geometry, Quality { spread_percent: 0 })
  for block in 0..geometry.blocks { chip.wear(block, erases) }
  chip
}

test "a tablet whose data has faded away in a drawer can be used again" {
  with Flash = worn_chip(Geometry { ..small, blocks: 128, rows: 8, page_size: 64 }, 600) {
    var host = new_host()
    host.work()
    Flash.wait(2000)
    host.work()
    expect host.layer.capacity > host.layer.sectors / 2
  }
}

test "it can even if its host gives up sectors one at a time" {
  with Flash = worn_chip(Geometry { ..small, blocks: 128, density: 2 }, 600) {
    var host = new_host(gives_singly: true)
    host.work()
    Flash.wait(2000)
    host.work()
    expect host.layer.capacity > host.layer.sectors / 3
  }
}

test "blocks that all come close to failing together get their second life" {
  with Flash = worn_chip(small, 0) {
    var host = new_host()
    host.work()
    for block in 0..small.blocks { Flash.wear(block, 900) }  // That's about 33 of the 40 bits.
    host.work()
    expect host.layer.blocks_at(3) == 0 and host.layer.capacity > host.layer.sectors / 2
  }
}

test "a fading page doesn't cost the last blank pages, which a trim needs" {
  with Flash = Chip.new(small) {
    var layer = Layer.format()
    for sector in 0..31 { put(edit layer, sector, 1000 + sector) }
    for block in 3..small.blocks { Flash.retire(block) }
    layer = Layer.mount()

    Flash.damage(2, 0, 30)  // Block 2 is open, and has the only 4 blank pages.
    _ = layer.patrol()
    layer.trim([0])
    expect get(edit layer, 0) == 0 and get(edit layer, 23) == 1023
  }
}
