// The host is asked for sectors before a write is refused.

import random
import ../flash { Flash, Geometry }
import ../shrinkflash { Layer, Policy, Request }
import ../simulation { Chip, Quality }
import ./helpers { give_way, page_of }

// A tired block of this chip is lost whole, and one write can find several of them.
fn one_bit_chip(seed: Int) -> Chip {
  geometry = Geometry { blocks: 64, rows: 16, page_size: 16, density: 1 }
  Chip.new(geometry, Quality { endurance: 100, spread_percent: 0, seed })
}

// The contents of one of that chip's sectors.
fn wide_page_of(value: Int) -> List<u8> { concat([page_of(value), page_of(value)]) }

test "a host that gives way is never refused by a one-bit chip" {
  with Flash = one_bit_chip(seed: each(0..10)) {
    var layer = Layer.format(), sector = 0
    expect layer.sectors == 785
    while layer.capacity > 0 {
      if layer.write(sector, [1; 16]) is none {
        sector = (sector + 1) % layer.capacity
      } else {
        give_way(edit layer)
        sector = 0
      }
    }
  }
}

test "nor by a three-bit chip with no spare share" {
  (geometry, seed) = (Geometry { blocks: 256, rows: 8, page_size: 64 }, each(0..10))
  with Flash = Chip.new(geometry, Quality { endurance: 10, spread_percent: 0, seed }) {
    var layer = Layer.format(Policy { spare_percent: 0 }), rng = random.new(seed)
    for sector in 0..layer.sectors { expect layer.write(sector, [1; 64]) is none }
    while layer.capacity > 0 {
      if layer.write(rng.below(layer.capacity), [2; 64]) is not none { give_way(edit layer) }
    }
  }
}

test "a host that ignores requests is asked, is then refused, and keeps its data" {
  (seed, is_in_order) = (each(0..10), each(true, false))
  with Flash = one_bit_chip(seed) {
    var layer = Layer.format(), rng = random.new(seed), last_request: Request? = none
    var expected = List.filled(layer.sectors, 0), writes = 0
    loop {
      is_next = is_in_order or writes < layer.sectors
      sector = if is_next { writes % layer.sectors } else { rng.below(layer.sectors) }
      last_request = layer.write(sector, wide_page_of(writes)) catch :no_room { break }
      expected[sector] = writes
      writes += 1
    }

    expect last_request is not none and layer.capacity == layer.sectors
    var buffer = List.filled(layer.sector_size(), u8(0))
    for restarts in 0..2 {
      if restarts > 0 { layer = Layer.mount() }
      for sector, value in expected {
        layer.read(sector, edit buffer)
        expect buffer == wide_page_of(value)
      }
    }
  }
}
