# shrinkflash

A flash layer that gives worn blocks a second life at lower density, and negotiates a smaller
capacity with its host as they fade. It comes with a simulated chip that wears out, forgets, breaks
and loses power.

When a block's new pages have many errors, the layer moves its data and erases it with one bit fewer
per cell, so that it holds fewer pages but lasts longer. When that has eaten into the reserve, each
write returns a request for free sectors. The capacity only shrinks if the host releases some. If it
doesn't, and no safe room remains, writes are refused and reads continue. Data that has only faded
with age or reading is moved, and its block keeps its density, even if a page was lost. Reads
disturb a block's blank pages too, so one that has been read too often takes no more until it's
erased.

A block that's close to failing takes no more data, even if it has the last blank pages. So a chip
that lasts only a few erases, or wears out everywhere at once, can still end read-only, perhaps
before the host has been asked. After power cuts, a trim, a release or a wipe works once the power
stays on. But a chip may stay read-only if a move that was cut off can't be undone, because an
earlier version made it or its original has since been lost.

## Using it
Add the package with `stet add PATH_TO_THIS_FOLDER local/shrinkflash`.

```stet
import local/shrinkflash { Layer }
import local/shrinkflash/flash { Flash, Geometry }
import local/shrinkflash/simulation { Chip, Quality }

fn main() {
  geometry = Geometry { blocks: 64, rows: 16, page_size: 512 }
  with Flash = Chip.new(geometry, Quality { endurance: 10 }) {
    var layer = Layer.format(), sector = [u8(7); 512]

    // Wear the chip until the layer asks for sectors.
    while layer.write(0, sector) is none {}
    request = layer.request() else return

    // This host only uses sector 0, so it gives up its last ones.
    left = layer.release(List.filled_by(request.sectors, n => layer.capacity - 1 - n))
    Console.print("{left} of {layer.sectors} sectors remain")

    layer = Layer.mount()  // As after a restart.
    layer.read(0, edit sector)
    Console.print("sector 0 begins with {sector[0]}, and the capacity is {layer.capacity}")
  }
}
```

| Call | What it does |
|-|-|
| `Layer.format(policy)` | Sets up a chip that holds nothing yet. The `Policy` is optional, and sets the error thresholds and the reserve. Its `fading_percent` has to be at least 20 above its `tired_percent`, or making it panics. It fails with `:equal_thresholds`, and leaves the chip alone, if the two shares of the chip's correctable bits are equal once each is rounded up to a whole bit. That can only happen with 4 bits or fewer, and with 1 bit it always does. |
| `Layer.mount(policy)` | Picks up after a restart or a power cut. There's no unmount. It accepts any policy, so that old data can be read. |
| `Layer.mount_lossy(policy)` | Does so even if the record of free and released sectors is damaged. Some of those may then come back. |
| `read(sector, edit buffer)` | Reads a sector. It fails with `:unreadable` if the flash has lost the data. |
| `write(sector, bytes)` | Stores a sector, and returns the layer's request if it has one. It fails with `:no_room` if that isn't safe, but not if it began with no request, unless failing blocks have used up the blank pages. |
| `batch(writes, trims)` | Writes and trims several sectors as one, and returns the layer's request if it has one. See below. |
| `max_batch_size()` | Says how many sectors a batch may name, which is the pages in a new block. |
| `request()` | Says how many sectors the layer would like, and what capacity that would leave. Call it after a mount, a trim or a release, which don't return the request that they may find. |
| `trim(sectors)` | Discards those sectors' data, which makes them free. The data stays on the chip until its block is erased. |
| `wipe()` | Frees every sector and erases all of the host's data, and returns the layer's request if it has one. See below. |
| `release(sectors)` | Gives up free sectors for good, and returns the capacity that remains. |
| `patrol()`, `patrol_block(block)` | Reads stored data, and moves what's fading. Call it when the device is idle. |
| `capacity`, `used`, `state_of(sector)`, `blocks_at(density)` | Report on the sectors and blocks. |

**Use only the newest `Layer` for a chip.** Once one has changed the chip, any other is out of date.
Nothing detects that, and using it can return old data or destroy new data.

demo/main.stet follows a tablet until it refuses writes. Build and run it with `stet run
demo/main.stet`. These are some of its rows:

      writes  capacity  blocks: 3 bits  2 bits  1 bit  retired
           0      2396              64       0      0        0  #######################
       67298      2241              54      10      0        0  ######################
      147522      1452               0      62      2        0  ##############
      225805       594               0       1     63        0  #####
      296959       400               0       0     50       14  ####

To drive another chip, provide the `Flash` port in flash.stet. The layer relies on what its comments
promise. Above all, a page's tag is stored last and doesn't fade, and the chip remembers each
block's density. A driver has to store every field of a `Tag`, and give the defaults for `batches`,
`is_pending` and `moved_from` in a tag that was stored before those were added. Without
`moved_from`, a long run of power cuts could leave no room to trim or wipe.

## Changing several sectors as one
You see all of a batch or none of it, even if the power is cut. This one deletes a file, by
rewriting its directory in sector 0 and trimming its sectors:

```stet
import local/shrinkflash { Layer, Write }
import local/shrinkflash/flash { Flash, Geometry }
import local/shrinkflash/simulation { Chip }

fn main() {
  with Flash = Chip.new(Geometry { blocks: 48, rows: 4, page_size: 8 }) {
    var layer = Layer.format()
    file = [1, 2, 3].map(sector => Write { sector, bytes: copy "contents".bytes })
    _ = layer.batch(file + [Write { sector: 0, bytes: copy "one file".bytes }], [])

    _ = layer.batch([Write { sector: 0, bytes: copy "no files".bytes }], [1, 2, 3])
    layer = Layer.mount()
    Console.print("{layer.used} sector is in use")
  }
}
```

- A batch that's refused changes no sector. After a power cut, the next mount shows all of it or
  none, and that's final.
- It fails with `:batch_too_large` or `:named_twice(sector)`, or for bad input as a write does,
  before the chip is changed.
- It goes by the sectors that will be in use once it's done. One that writes nothing, or lowers
  their number, may pass the safe limit. It's still refused with `:no_room` if failing blocks have
  left too few blank pages for it, or if trims couldn't go on after it, since those come first.
- If a batch is refused like that, trim sectors by themselves, and then try it again.
- It programs a page for each write, and one for each page of the ledger that its trims change.
  Nothing is written twice, since the last page's tag says that the batch is finished.

## Wiping a device for its next user
Trimming leaves data on the chip. `layer.wipe()` frees every sector and then erases every block that
isn't blank, so older copies and sectors that were trimmed earlier go too. The device is then ready
for its next user, with no format or mount. Released sectors stay released.

**A retired block may still hold data.** It's out of the layer's reach, but perhaps not of someone
who has the chip. Every call tries to erase a block before it retires it, but one that can't be
erased is retired as it is, and a wipe then goes on. Earlier versions also retired worn-out blocks
without an erase, and no wipe reaches those. `blocks_at(0)` says how many are retired.

- It works while writes are refused. Like a trim, it fails with `:no_room` only when blocks that
  fail, or are close to failing, have used up the blank pages.
- **If it fails, data may still be on the chip, even if no sector is in use.** Each sector is as it
  was or free. After a power cut, mount and wipe again.
- If none of the host's data is on the chip, as just after a wipe, it programs and erases nothing.

## Size and speed
Pages are appended to a log, and the mapping has one bit-packed entry for each sector. For a 32 GB
chip with 4 KB pages, that's 23 bits each and 21 MB in all, plus a bit for each page. Finding a
block to collect takes logarithmic time. Mounting reads every page's tag.

test/tablet.stet times the layer together with the simulated chip, while a third of the blocks are
being downgraded. One run gave:

| | 8.4 million pages of 16 bytes | 1 million pages of 4 KB |
|-|-:|-:|
| A write in order | 0.06 µs | 1.0 µs |
| A write at random, with its share of collection | 0.37 µs | 1.8 µs |
| A sector in a batch of 192, likewise | 0.54 µs | 3.5 µs |
| A read | 0.07 µs | 0.4 µs |
| Mounting | 0.5 s | 0.03 s |
| A wipe, though a real chip's erases would take far longer | 0.5 s | 0.05 s |

## What's proved
These hold for every geometry and policy, and for calls that fail as well as those that succeed.
**They're about one `Layer`, from its format or mount on, so what survives a restart is only
tested.** Where they speak of a sector's data, they mean data that was written through that layer,
and suppose that the chip never returns wrong data or a wrong tag. The claims are on `Layer` and its
methods, in the words of layer/promises.stet.

- **Capacity.** It's always the number of sectors that aren't released, and `used` is the number
  that hold data. Only `release` changes it. A release that succeeds lowers it by exactly the free
  sectors that were listed, each counted once. If a listed sector holds data, none is released. A
  mounted layer never gives a released sector back.
- **Live data is moved first.** No block is erased, downgraded or retired while it has the current
  copy of a sector or of the ledger, which is the chip's record of free and released sectors. No
  such copy is programmed over.
- **A block is erased before it's retired.** Whichever call retires a block has just asked the chip
  to erase it. It's retired even if that erase failed.
- **The thresholds are apart.** A chip is only formatted if some number of errors reaches
  `tired_percent` without reaching `fading_percent`. Otherwise the format fails with
  `:equal_thresholds`, and leaves the chip alone. That no other format gets that problem is only
  tested.
- **No promotion.** The layer starts from densities no higher than the chip reports, and never
  raises one, in its own record or by an erase. Once a program, an erase or a retirement has been
  cut off, that layer never changes the chip again.
- **No downgrade for age or reading.** A block is only downgraded if it's marked as tired, and only
  retired if it's tired or its erase failed. No read, by the host or the layer, marks one. A program
  only marks its own block, and only if it failed or its errors reached `tired_percent`. A mount
  also marks blocks, from their tags. That it marks the right ones, and that a program's errors are
  passed on unchanged, is only tested.
- **Other sectors are left alone.** A write changes only its own sector, and one that's refused
  changes none. A trim or a release changes only the listed sectors, and all that it should if it
  succeeds. A read or a patrol changes none.
- **A batch is all or nothing.** One that succeeds has stored every write, has freed every trimmed
  sector that was in use, and has changed no other sector. One that's refused or cut off has changed
  none. One with bad input fails and leaves the chip alone, and one with nothing to do leaves it
  alone too. If a batch runs out of room partway, its pages are all tagged as pending, and no other
  batch is stored while the layer knows of such leftovers.
- **A wipe leaves no data, except in retired blocks.** After one that succeeds, every sector reads
  as zeros or is released. Each block that the layer knows was written has been erased, or retired,
  or searched and found to hold none of the host's data, and the wipe has put none back. A wipe that
  fails has at most freed sectors, and may have erased nothing. That a mount finds every written
  block is only tested.
- **A read gives the last write,** or zeros for a free sector, whatever was done to other sectors in
  between. It only says `:unreadable` if the chip has at some time failed to read a page of that
  sector. That writing such a sector makes it readable again is only tested.
- **Reads continue.** A read is never refused for lack of room or because a change was cut off.
  Neither a read nor a mount programs, erases or retires anything.
- **The ledger.** A page of it is filled in with each sector's state, or with the one that the
  sector is being given. After `mount`, a sector is released just if the ledger says so, unless the
  sector was written later. That a trim, a release or a batch has saved the right pages of it by the
  time it returns is only tested.
- **The reserve.** A write never succeeds with more sectors in use than the safe limit was when it
  began. Nor does a batch, unless it writes nothing or lowers their number. A write, a batch, a
  wipe or a patrol that succeeds returns what `request()` then says. A capacity that's reduced as
  asked is within the safe limit, and one that draws no request would still be within it if a whole
  block were lost.
- **Asking first.** If `request()` gives none, the next write is only refused for lack of room when
  no page is blank. The next batch is only refused for it when fewer pages are blank than it names
  sectors, or when an unfinished batch has left pages to erase. That it takes failing blocks to
  cause such a refusal is only tested.

## Where the proofs stop
- They don't say that a trim, a release, a wipe, or a write or a batch that begins with a request is
  ever accepted, or that a page which was just stored can be read.
- They don't say that a call ends, which problem a batch with bad input gets, or that a good one
  never gets such a problem.
- The safe limit and the number of blank pages are the layer's own figures. That they match the
  chip, and that the limit holds back the policy's share, is only tested.
- What the chip was given and what it answered is noted, for proofs alone, by layer/pages.stet. The
  claims about data rely on those notes being right, so read that file with them.

## What's only tested
- That data, trims and releases survive a restart, and that a mount picks each address's newest
  page. Three tests cut the power before, during and after each change to the chip, in runs with
  downgrades and defects, with lost and fading pages, and with few blank pages. A cut may leave any
  pages of an unneeded block blank.
- That no run of power cuts leaves a trim, a release or a wipe refused, even as the ledger grows.
  tests/power_cuts.tests draws the chips and the cuts. That undoing a move which was cut off loses
  nothing, and goes back to a page with the same data.
- That whatever a call stores or moves can be read, however much was read before, with or without
  a restart. tests/disturbance.tests draws the chips, the policies and the reads.
- That a mount shows all of a batch or none, and that nothing later changes which. The power is cut
  in each change that a batch makes, also while it meets failing blocks or erases another's
  leftovers. That a lost page costs a batch only that sector, and how many pages it programs.
- That a batch is accepted within the safe limit, and past it if it lowers the sectors in use, and
  that trims go on working after it. tests/batch_room.tests draws tired chips, and adds power cuts.
- That a wipe lasts through a restart, brings back no older data whichever change the power is cut
  in, and leaves a chip with no data alone. That it's accepted on a tired chip, which
  tests/wipe_room.tests draws.
- What `mount_lossy` brings back, and that a damaged ledger or a foreign tag is reported.
- That writes aren't refused before the safe limit, that trims and releases can use the last blank
  pages and leave enough to outlast one failing block, and that a host which always agrees can keep
  the device full for its whole life.
- That such a host is never refused, however much has faded or been lost, as long as no program or
  erase fails and no new page is already fading. tests/recovery.tests draws the chip, the policy and
  the harm, and tests/asking.tests adds power cuts.
- That a policy with close thresholds is refused, and that no other leaves a chip which lasts 20
  erases read-only, if it corrects 40 bits or from 2 to 8.
- That a sound chip keeps every block's density through any mix of age, lost pages, reads and
  restarts. tests/aging.tests draws those.
- The error thresholds, the policy, patrols, wear leveling and the choice of a block to collect.

tests/model.tests compares the layer with a plain list of sectors, on generated geometries and
policies at one to four bits per cell. Its chip wears, breaks and loses power, and its data and
ledger pages fade and are lost. Its host makes batches and wipes among its other calls. The list
says exactly which sectors may be unreadable.

## What's checked at run time
A `Policy` is checked as it's made. The layer panics if a block that it recycles isn't closed, if it
has no blank page where it made room for one, or if its bit for a live page is wrong when the
mapping changes. So it does at an index or a sum that's out of range, where that isn't proved. It
fails with `:corrupt` if a page that it moves has a tag that the mapping doesn't agree with, and a
read checks its page's tag. The simulated chip panics if a block is promoted or a page is programmed
twice or out of order.
