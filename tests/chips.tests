// The chips that the tests share.

import random
import ../flash { Flash, Geometry }
import ../shrinkflash { Layer }
import ../simulation { Chip, Quality }
import ./helpers { fill, write_in_order_until_refused }

// Every block of such a chip lasts for 1000 erases.
pub const even = Quality { spread_percent: 0 }

// The host's own erases hardly add to the wear of a chip that lasts this long.
pub const durable = Quality { ..even, endurance: 1_000_000 }

// A block's wear is the share of its endurance that it has used up. A new page needs the square of
// that share of the error correction, give or take a tenth. So this much costs about 24 of the 40
// bits, which by the default policy makes a block tired, but not close to failing.
pub const tired_wear_percent = 78

// The erases that tire a block whose endurance is the default.
pub const tired_erases = erases_for(tired_wear_percent, even)

pub fn erases_for(wear_percent: Int, quality: Quality) -> Int {
  quality.endurance * wear_percent / 100
}

// Up to this wear, no new page needs that share of the error correction. Both are percentages.
pub fn wear_limit(error_percent: Int) -> Int { (90 * error_percent).isqrt() }

pub fn wear_every_block(edit chip: Chip, erases: Size) {
  geometry = with Flash = edit chip { Flash.geometry() }
  for block in 0..geometry.blocks { chip.wear(block, erases) }
}

// A blank chip whose blocks have all had that many erases.
pub fn worn_chip(geometry: Geometry, erases: Size, quality: Quality = even) -> Chip {
  var chip = Chip.new(geometry, quality)
  wear_every_block(edit chip, erases)
  chip
}

// Fills a new chip and then tires every block, which the layer has yet to find out.
pub fn fill_and_tire(geometry: Geometry, quality: Quality = even) -> (Chip, Layer) {
  var chip = Chip.new(geometry, quality)
  var layer = with Flash = edit chip { Layer.format() }
  with Flash = edit chip { fill(edit layer) }
  wear_every_block(edit chip, erases_for(tired_wear_percent, quality))
  (chip, layer)
}

// Fills a new chip, tires every block, and rewrites the sectors in order until one is refused.
pub fn tire_until_refused(geometry: Geometry, quality: Quality = even) -> (Chip, Layer) {
  var (chip, layer) = fill_and_tire(geometry, quality)
  with Flash = edit chip { _ = write_in_order_until_refused(edit layer) }
  (chip, layer)
}

// Each range includes both of its ends.
pub fn draw_geometry(
  edit rng: random.Rng,
  blocks: (Int, Int),
  rows: (Int, Int),
  page_size: (Int, Int) = (8, 8),
  density: (Int, Int) = (1, 4),
) -> Geometry {
  Geometry {
    blocks: draw(edit rng, blocks),
    rows: draw(edit rng, rows),
    page_size: draw(edit rng, page_size),
    density: draw(edit rng, density),
  }
}

fn draw(edit rng: random.Rng, range: (Int, Int)) -> Int {
  (low, high) = range
  if low == high { low } else { rng.between(low, high) }
}
