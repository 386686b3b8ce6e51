// The host is asked for sectors before a write is refused.

import random
import ../flash { Flash, Geometry, PowerLost }
import ../shrinkflash { Layer, Policy, Problem, Request }
import ../simulation { Chip, Progress, Quality }
import ./chips { draw_geometry, durable, erases_for, wear_limit }
import ./helpers { fill, give_way, numbers, page_of, put, writes_of }

// A tired block of this chip is lost whole, and one write can find several of them.
fn one_bit_chip(seed: Int) -> Chip {
  geometry = Geometry { blocks: 64, rows: 16, page_size: 16, density: 1 }
  Chip.new(geometry, Quality { endurance: 100, spread_percent: 0, seed })
}

test "a host that gives way is never refused by a one-bit chip" {
  with Flash = one_bit_chip(seed: each(0..10)) {
    var layer = Layer.format(), sector = 0
    expect layer.sectors == 785
    while layer.capacity > 0 {
      if layer.write(sector, [1; 16]) is none {
        sector = (sector + 1) % layer.capacity
      } else {
        give_way(edit layer)
        sector = 0
      }
    }
  }
}

test "a host that gives way is never refused by a three-bit chip with no spare share" {
  (geometry, seed) = (Geometry { blocks: 256, rows: 8, page_size: 64 }, each(0..10))
  with Flash = Chip.new(geometry, Quality { endurance: 10, spread_percent: 0, seed }) {
    var layer = Layer.format(Policy { spare_percent: 0 }), rng = random.new(seed)
    for sector in 0..layer.sectors { expect layer.write(sector, [1; 64]) is none }
    while layer.capacity > 0 {
      if layer.write(rng.below(layer.capacity), [2; 64]) is not none { give_way(edit layer) }
    }
  }
}

test "a host that ignores requests is asked, is then refused, and keeps its data" {
  (seed, is_in_order) = (each(0..10), each(true, false))
  with Flash = one_bit_chip(seed) {
    var layer = Layer.format(), rng = random.new(seed), last_request: Request? = none
    var expected = List.filled(layer.sectors, 0), writes = 0
    loop {
      is_next = is_in_order or writes < layer.sectors
      sector = if is_next { writes % layer.sectors } else { rng.below(layer.sectors) }
      last_request = layer.write(sector, page_of(writes, 16)) catch :no_room { break }
      expected[sector] = writes
      writes += 1
    }

    expect last_request is not none and layer.capacity == layer.sectors
    var buffer = List.filled(layer.sector_size(), u8(0))
    for restarts in 0..2 {
      if restarts > 0 { layer = Layer.mount() }
      for sector, value in expected {
        layer.read(sector, edit buffer)
        expect buffer == page_of(value, 16)
      }
    }
  }
}

// Wears a run of blocks until they're tired, but not close to failing. On a chip with no gain, that
// holds at every density.
fn tire_some(edit chip: Chip, geometry: Geometry, policy: Policy, edit rng: random.Rng) {
  erases = erases_for(wear_limit(policy.fading_percent), durable)
  first = rng.below(geometry.blocks)
  for n in 0..rng.between(1, geometry.blocks) {
    block = (first + n) % geometry.blocks
    chip.wear(block, max(erases - chip.erases_of(block), 0))
  }
}

// Writes a sector, or now and then makes a batch that writes and trims evenly spaced ones.
fn change(edit layer: Layer, first: Int, has_batches: Bool, edit rng: random.Rng) {
  if not has_batches or rng.below(4) > 0 { return put(edit layer, first, 1) }

  (size, step) = (rng.between(1, layer.max_batch_size()), rng.between(1, 40))
  sectors = Set.of(List.filled_by(size, n => (first + n * step) % layer.sectors)).keys()
  var written = sectors.filter(sector => layer.state_of(sector) != :released)
  trims = written.split_off(written.size - rng.below(2) * rng.below(written.size))
  _ = layer.batch(writes_of(written, 0), trims)
}

// All of it is drawn from the seed, since generated values lean toward small chips in good health.
test "on any chip whose new pages are sound, only a host that's been asked is refused" (seed: Int) {
  set_time_limit(120s)
  var rng = random.new(seed)
  geometry = draw_geometry(edit rng, blocks: (20, 80), rows: (1, 6))
  tired_percent = rng.between(1, 80)
  fading_percent = rng.between(tired_percent + 20, 100)
  policy = Policy { tired_percent, fading_percent, spare_percent: rng.below(2) * rng.below(30) }
  quality = Quality { ..durable, gain: 1, seed }
  var chip = Chip.new(geometry, quality)
  var layer = with Flash = edit chip { Layer.format(policy) }
  with Flash = edit chip { fill(edit layer) }

  // The host may put off giving way until it's refused, and its battery may keep dying.
  (is_prompt, has_cuts) = (rng.below(2) == 0, rng.below(2) == 0)
  has_batches = each(false, true)
  for _ in 0..3000 {
    if rng.below(200) == 0 { tire_some(edit chip, geometry, policy, edit rng) }
    if has_cuts and rng.below(20) == 0 {
      chip.cut_power_after(rng.below(40), Progress.all[rng.below(3)])
    }

    with Flash = edit chip {
      if is_prompt { give_way(edit layer) }
      (sector, was_asked) = (rng.below(layer.sectors), layer.request() is not none)
      if layer.state_of(sector) is :released { continue }
      change(edit layer, sector, has_batches, edit rng) catch Problem.no_room {
        expect was_asked
        give_way(edit layer)
      }
    } catch PowerLost(_) {
      chip.restore_power()
      layer = with Flash = edit chip { Layer.mount(policy) }
    }
  }
}

// These figures move with any change to when blocks are collected or downgraded.
test "a chip's whole life takes a known number of requests, writes and programs" {
  (density, sectors, expected_counts, blocks_left) =
    each((3, 2355, (25, 174_170, 182_665), 25), (1, 785, (21, 13_412, 15_028), 10))

  geometry = Geometry { blocks: 64, rows: 16, page_size: 16, density }
  with Flash = Chip.new(geometry, Quality { endurance: 20, spread_percent: 0 }) {
    var layer = Layer.format(), requests = 0, writes = 0, next = 0
    expect layer.sectors == sectors
    fill(edit layer)
    while layer.capacity > 0 {
      writes += 1
      if layer.write(next, page_of(writes, 16)) is some(request) {
        given = numbers(layer.capacity - request.sectors, layer.capacity)
        layer.trim(given)
        _ = layer.release(given)
        requests += 1
        next = 0
      } else {
        next = (next + 1) % layer.capacity
      }
    }

    expect (requests, writes, Flash.programs) == expected_counts
    expect layer.blocks_at(1) == blocks_left and layer.blocks_at(0) == 64 - blocks_left
  }
}
