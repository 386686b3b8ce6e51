// The life of a health worker's tablet, on a small chip that wears out quickly. The host keeps a
// set of patients' records up to date, and gives up its empty sectors whenever the layer asks.

import random
import ../flash { Flash, Geometry }
import ../shrinkflash { Layer, Problem }
import ../simulation { Chip, Quality }

const geometry = Geometry { blocks: 64, rows: 16, page_size: 512 }

// The records are in the first sectors, one in each.
const records = 400

fn main() {
  with Flash = Chip.new(geometry, Quality { endurance: 40 }) { live() }
}

fn live() {
  var layer = Layer.format(), rng = random.new(1)
  var versions = List.filled(records, 0), writes = 0
  for record in 0..records { _ = layer.write(record, contents(record, 0)) }

  Console.print("  writes  capacity  blocks: 3 bits  2 bits  1 bit  retired")
  print_row(layer, writes)
  loop {
    record = rng.below(records)
    request = layer.write(record, contents(record, versions[record] + 1)) catch Problem.no_room {
      break
    }

    versions[record] += 1
    writes += 1

    // The host releases from the end, so its last sector is always the one below the capacity.
    if request is some(asked) and layer.capacity > records {
      count = min(asked.sectors, layer.capacity - records)
      _ = layer.release(List.filled_by(count, n => layer.capacity - 1 - n))
      print_row(layer, writes)
    }
  }

  Console.print("Writes are refused after {writes}, and the host has no free sectors left to give.")
  layer = Layer.mount()
  intact = count_intact(edit layer, versions)
  Console.print("After a restart, {intact} of {records} records read back as they were last saved.")
}

fn contents(record: Int, version: Int) -> List<u8> {
  "patient {record}, visit {version}".pad_end(geometry.page_size).into_bytes()
}

fn count_intact(edit layer: Layer, versions: [Int]) -> Int {
  var buffer = List.filled(layer.sector_size(), u8(0)), intact = 0
  for record, version in versions {
    layer.read(record, edit buffer)
    if buffer == contents(record, version) { intact += 1 }
  }

  intact
}

fn print_row(layer: Layer, writes: Int) {
  var row = "{writes}".pad_start(8) + "{layer.capacity}".pad_start(10)
  for (density, width) in [(3, 16), (2, 8), (1, 7), (0, 9)] {
    row.add("{layer.blocks_at(density)}".pad_start(width))
  }

  Console.print("{row}  {"#".repeat(layer.capacity / 100)}")
}
