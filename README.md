# shrinkflash

A flash layer that gives worn blocks a second life at lower density, and negotiates a smaller
capacity with its host as they fade. It comes with a simulated chip that wears out, forgets, breaks
and loses power.

When a block's error counts get high, the layer moves its data and erases it with one bit fewer per
cell, so that it holds fewer pages but lasts longer. When that has eaten into the reserve, each
write returns a request for free sectors. The capacity only shrinks if the host releases some. If it
doesn't, and no safe room remains, writes are refused and reads continue.

## Using it
Add the package with `stet add PATH_TO_THIS_FOLDER local/shrinkflash`.

```stet
import local/shrinkflash { Layer }
import local/shrinkflash/flash { Flash, Geometry }
import local/shrinkflash/simulation { Chip, Quality }

fn main() {
  geometry = Geometry { blocks: 64, rows: 16, page_size: 512 }
  with Flash = Chip.new(geometry, Quality { endurance: 10 }) {
    var layer = Layer.format(), sector = [u8(7); 512]

    // Wear the chip until the layer asks for sectors.
    while layer.write(0, sector) is none {}
    request = layer.request() else return

    // This host only uses sector 0, so it gives up its last ones.
    left = layer.release(List.filled_by(request.sectors, n => layer.capacity - 1 - n))
    Console.print("{left} of {layer.sectors} sectors remain")

    layer = Layer.mount()  // As after a restart.
    layer.read(0, edit sector)
    Console.print("sector 0 begins with {sector[0]}, and the capacity is {layer.capacity}")
  }
}
```

| Call | What it does |
|-|-|
| `Layer.format(policy)` | Sets up a chip that holds nothing yet. The `Policy` is optional, and sets the error thresholds and the reserve. |
| `Layer.mount(policy)` | Picks up after a restart or a power cut. There's no unmount. |
| `Layer.mount_lossy(policy)` | Does so even if the record of free and released sectors is damaged. Some of those may then come back. |
| `read(sector, edit buffer)` | Reads a sector. It fails with `:unreadable` if the flash has lost the data. |
| `write(sector, bytes)` | Stores a sector, and returns the layer's request if it has one. It fails with `:no_room` if that isn't safe. |
| `request()` | Says how many sectors the layer would like, and what capacity that would leave. |
| `trim(sectors)` | Discards those sectors' data, which makes them free. |
| `release(sectors)` | Gives up free sectors for good, and returns the capacity that remains. |
| `patrol()`, `patrol_block(block)` | Reads stored data, and moves what's fading. Call it when the device is idle. |
| `capacity`, `used`, `state_of(sector)`, `blocks_at(density)` | Report on the sectors and blocks. |

demo/main.stet follows a tablet until it refuses writes. Build and run it with `stet run
demo/main.stet`. These are some of its rows:

      writes  capacity  blocks: 3 bits  2 bits  1 bit  retired
           0      2396              64       0      0        0  #######################
       67298      2241              54      10      0        0  ######################
      147522      1452               0      62      2        0  ##############
      225805       594               0       1     63        0  #####
      296959       400               0       0     50       14  ####

To drive another chip, provide the `Flash` port in flash.stet. The layer relies on what its comments
promise. Above all, a page's tag is stored last and doesn't fade, and the chip remembers each
block's density.

## Size and speed
Pages are appended to a log, and the mapping has one bit-packed entry for each sector. For a 32 GB
chip with 4 KB pages, that's 23 bits each and 21 MB in all, plus a bit for each page. Finding a
block to collect takes logarithmic time. Mounting reads every page's tag.

test/tablet.stet times the layer together with the simulated chip, while a third of the blocks are
being downgraded. One run gave:

| | 8.4 million pages of 16 bytes | 1 million pages of 4 KB |
|-|-:|-:|
| A write in order | 0.16 µs | 2.1 µs |
| A write at random, with its share of collection | 0.65 µs | 3.2 µs |
| A read | 0.11 µs | 0.5 µs |
| Mounting | 0.7 s | 0.04 s |

## What's proved
- Only `release` changes a mounted layer's capacity. It never raises it, lowers it by no more than
  the number of sectors it was given, and leaves it alone if the mapping says that one holds data.
- No call raises the density that the layer has on record for a block, and no block is erased at a
  higher density than that.
- A block is erased, downgraded or retired only when its count of live pages is zero.
- A read is never refused for lack of room, and never programs, erases or retires anything.
- The arithmetic of the reserve: a capacity that's reduced as asked is within the safe limit, and
  one that draws no request would still be within it if a whole block were lost.

## What's only tested
- That a read returns the last write, that the mapping and the counts of live pages are right, and
  that the capacity falls by exactly the sectors released.
- That data, trims, releases and densities survive a restart. One test cuts the power before, during
  and after each change to the chip in a run with downgrades and defects.
- That writes are refused at the safe limit and not before, and that a host which always agrees can
  keep the device full for its whole life.
- The error thresholds, patrols and wear leveling.

Several of these compare the layer with a plain list of sectors (tests/model.tests). Indexes and
arithmetic that aren't proved safe are checked at run time, and the simulated chip panics if a block
is promoted or a page is programmed out of order.
