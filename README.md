# shrinkflash

This package keeps a flash chip in use as it wears out, so that an inexpensive tablet can last for
years. Your program, the *host*, reads and writes numbered sectors, and a `Layer` decides where on
the chip they go.

A worn block still works if it stores fewer bits in each cell. So when a block gets *tired*, which
means that its new pages have many errors, the layer moves its data and *downgrades* it by one bit.
The block then holds fewer pages, but lasts longer. Once downgrades have eaten into the layer's
reserve, it asks the host to give up some free sectors. The capacity only shrinks if the host
agrees. Once the sectors in use would pass the *safe limit*, which is the most that the chip can
still hold safely, writes are refused and reads continue.

The package comes with a simulated chip that wears out, forgets, breaks and loses power. Read
[Limits](#limits) before you rely on it.

## Using it
In your own project, add the package with `stet add PATH_TO_THIS_FOLDER local/shrinkflash`. This
program wears a chip until the layer asks for sectors, gives them up, and reads its data back after
a restart. Save it as src/main.stet, and run it with `stet run src/main.stet`.

```stet
import local/shrinkflash { Layer }
import local/shrinkflash/flash { Flash, Geometry }
import local/shrinkflash/simulation { Chip, Quality }

fn main() {
  geometry = Geometry { blocks: 64, rows: 16, page_size: 512 }
  with Flash = Chip.new(geometry, Quality { endurance: 10 }) {
    var layer = Layer.format(), sector = [u8(7); 512]

    // Wear the chip until the layer asks for sectors.
    while layer.write(0, sector) is none {}
    request = layer.request() else return

    // This host only uses sector 0, so it gives up its last ones.
    left = layer.release(List.filled_by(request.sectors, n => layer.capacity - 1 - n))
    Console.print("{left} of {layer.sectors} sectors remain")

    layer = Layer.mount()  // As after a restart.
    layer.read(0, edit sector)
    Console.print("sector 0 begins with {sector[0]}, and the capacity is {layer.capacity}")
  }
}
```

It prints:

    2241 of 2396 sectors remain
    sector 0 begins with 7, and the capacity is 2241

demo/main.stet follows a tablet until it refuses writes. Build and run it with `stet run
demo/main.stet`. These are some of its rows:

      writes  capacity  blocks: 3 bits  2 bits  1 bit  retired
           0      2396              64       0      0        0  #######################
       67298      2241              54      10      0        0  ######################
      147522      1452               0      62      2        0  ##############
      225805       594               0       1     63        0  #####
      296959       400               0       0     50       14  ####

## The calls
| Call | What it does |
|-|-|
| `Layer.format(policy)` | Sets up a chip that holds nothing yet. |
| `Layer.mount(policy)` | Picks up after a restart or a power cut. There's no unmount. |
| `Layer.mount_lossy(policy)` | Mounts a chip even if its ledger is damaged. |
| `read(sector, edit buffer)` | Reads a sector, or fails with `:unreadable` if its data is lost. |
| `write(sector, bytes)` | Stores a sector, or fails with `:no_room` if that isn't safe. |
| `trim(sectors)` | Discards those sectors' data, which makes them free. |
| `release(sectors)` | Gives up free sectors for good, and returns the capacity that remains. |
| `request()` | Says how many sectors the layer would like, and what capacity that would leave. |
| `batch(writes, trims)` | Writes and trims several sectors as one. |
| `max_batch_size()` | Says how many sectors a batch may name, which is the pages in a new block. |
| `wipe()` | Frees every sector and erases all of the host's data. |
| `patrol()`, `patrol_block(block)` | Reads stored data, and moves what's fading. |
| `capacity`, `used`, `state_of(sector)`, `blocks_at(density)` | Report on the sectors and blocks. |

A write, a batch, a wipe and a patrol each return the layer's request if it has one. A mount, a trim
and a release don't, so call `request()` after those. You're asked before a write is refused, unless
failing blocks have used up the blank pages.

Data also *fades* with age and reading. Moving it cures that, and its block keeps its density even
if a page was lost. Data that you don't read can fade unnoticed, so patrol when the device is idle.

The *ledger* is the chip's record of which sectors are free or released. If it's damaged, a lossy
mount may bring some of those back.

**Use only the newest `Layer` for a chip.** Once one has changed the chip, any other is out of date.
Nothing detects that, and using it can return old data, destroy new data or leave data after a wipe.

## Choosing a policy
The `Policy` is optional. It isn't stored on the chip, so pass it to each mount too. Its first two
fields are thresholds, given as shares of the wrong bits that the chip can correct in a page.

| Field | Default | What it sets |
|-|-:|-|
| `tired_percent` | 50 | A block is tired once a new page has this many errors. |
| `fading_percent` | 75 | A block's data is moved once a page has this many. |
| `spare_percent` | 12 | This share of the chip is held in reserve, on top of a few blocks. |

If a new page already reaches `fading_percent`, its block is *close to failing*. The thresholds have
to be apart, so that blocks are downgraded before that happens. Making a policy panics unless
`fading_percent` is at least 20 above `tired_percent`.

Each threshold is rounded up to a whole bit. If that makes them equal, `format` fails with
`:equal_thresholds` and leaves the chip alone. That can only happen on a chip that corrects 4 bits
or fewer, and with 1 bit it always does. A mount accepts any policy, so that old data can be read.

## Changing several sectors as one
You see all of a batch or none of it, even if the power is cut. This one deletes a file, by
rewriting its directory in sector 0 and trimming its sectors:

```stet
import local/shrinkflash { Layer, Write }
import local/shrinkflash/flash { Flash, Geometry }
import local/shrinkflash/simulation { Chip }

fn main() {
  with Flash = Chip.new(Geometry { blocks: 48, rows: 4, page_size: 8 }) {
    var layer = Layer.format()
    file = [1, 2, 3].map(sector => Write { sector, bytes: copy "contents".bytes })
    _ = layer.batch(file + [Write { sector: 0, bytes: copy "one file".bytes }], [])

    _ = layer.batch([Write { sector: 0, bytes: copy "no files".bytes }], [1, 2, 3])
    layer = Layer.mount()
    Console.print("{layer.used} sector is in use")
  }
}
```

It prints `1 sector is in use`.

- A batch that's refused changes no sector. After a power cut, the next mount shows all of it or
  none, and that's final.
- It fails with `:batch_too_large` or `:named_twice(sector)`, or for bad input as a write does,
  before the chip is changed.
- It goes by the sectors that will be in use once it's done. One that writes nothing, or lowers
  their number, may pass the safe limit. It's still refused with `:no_room` if failing blocks have
  left too few blank pages for it, or if trims couldn't go on after it, since those come first.
- If a batch is refused like that, trim sectors by themselves, and then try it again.
- It programs a page for each write, and one for each page of the ledger that its trims change.
  Nothing is written twice, since the last page's tag says that the batch is finished.

## Wiping a device for its next user
Trimmed data stays on the chip until its block is erased. `layer.wipe()` frees every sector and then
erases every block that isn't blank, so older copies and sectors that were trimmed earlier go too.
The device is then ready for its next user, with no format or mount. Released sectors stay released.

**A retired block may still hold data.** It's out of the layer's reach, but perhaps not of someone
who has the chip. Every call tries to erase a block before it retires it, but one that can't be
erased is retired as it is, and a wipe then goes on. Earlier versions also retired worn-out blocks
without an erase, and no wipe reaches those. `blocks_at(0)` says how many are retired.

- It works while writes are refused. Like a trim, it fails with `:no_room` only when blocks that
  fail, or are close to failing, have used up the blank pages.
- **If it fails, data may still be on the chip, even if no sector is in use.** Each sector is as it
  was or free. After a power cut, mount and wipe again.
- If none of the host's data is on the chip, as just after a wipe, it programs and erases nothing.

## Using a real chip
To drive another chip, provide the `Flash` port in flash.stet. The layer relies on what its comments
promise. Above all, a page's tag is stored last and doesn't fade, and the chip remembers each
block's density. A driver has to store every field of a `Tag`, and give the defaults for `batches`,
`is_pending` and `moved_from` in a tag that was stored before those were added. Without
`moved_from`, a long run of power cuts could leave no room to trim or wipe.

## Limits
- **A chip can end read-only before you've been asked for sectors.** A block that's close to failing
  takes no more data, even if it has the last blank pages. That can strand a chip which lasts only a
  few erases, or wears out everywhere at once.
- **A chip may stay read-only after power cuts.** Normally a trim, a release or a wipe works once
  the power stays on, since the layer can undo a move that was cut off. It can't if an earlier
  version made the move, or if the original has since been lost. A wipe doesn't give up data to make
  room.
- **Patrols wear the chip too.** They can wear a full, short-lived chip until even a wipe is
  refused. They don't report data that they couldn't move, so it can fade away while they succeed.
- **One `patrol_block` may rewrite most of a faded chip.** It moves the data of every block that's
  known to be fading, and not just of the one that you name.
- **Frequent mounts defeat wear leveling.** If you mount every few writes, or after every wipe, a
  few blocks take nearly all of the erases.
- **Freeing thousands of sectors singly can end in a refusal** on a tired chip with one bit per
  cell, since it wears out a few blocks. List many sectors in each trim or release.
- **One lost page of the ledger makes `mount` fail** with `:ledger_damaged`. After `mount_lossy`, a
  patrol mends it, but a wipe that finds no data doesn't.

## Size and speed
Pages are appended to a log, and the mapping has one bit-packed entry for each sector. For a 32 GB
chip with 4 KB pages, that's 23 bits each and 21 MB in all, plus a bit for each page. Finding a
block to collect takes logarithmic time. Mounting reads every page's tag.

test/tablet.stet times the layer together with the simulated chip, while a third of the blocks are
being downgraded. One run gave:

| | 8.4 million pages of 16 bytes | 1 million pages of 4 KB |
|-|-:|-:|
| A write in order | 0.06 µs | 1.0 µs |
| A write at random, with its share of collection | 0.37 µs | 1.8 µs |
| A sector in a batch of 192, likewise | 0.54 µs | 3.5 µs |
| A read | 0.07 µs | 0.4 µs |
| Mounting | 0.5 s | 0.03 s |
| A wipe, though a real chip's erases would take far longer | 0.5 s | 0.05 s |

## What's proved
These hold for every geometry and policy, and for calls that fail as well as those that succeed.
**They're about one `Layer`, from its format or mount on, so what survives a restart is only
tested.** Where they speak of a sector's data, they mean data that was written through that layer,
and suppose that the chip never returns wrong data or a wrong tag. The claims are on `Layer` and its
methods, in the words of layer/promises.stet.

- **Capacity.** It's always the number of sectors that aren't released, and `used` is the number
  that hold data. Only `release` changes it. A release that succeeds lowers it by exactly the free
  sectors that were listed, each counted once. If a listed sector holds data, none is released. A
  mounted layer never gives a released sector back.
- **Live data is moved first.** No block is erased, downgraded or retired while it has the current
  copy of a sector or of the ledger. No such copy is programmed over.
- **A block is erased before it's retired.** Whichever call retires a block has just asked the chip
  to erase it. It's retired even if that erase failed.
- **The thresholds are apart.** A chip is only formatted if some number of errors reaches
  `tired_percent` without reaching `fading_percent`. Otherwise the format fails with
  `:equal_thresholds`, and leaves the chip alone. That no other format gets that problem is only
  tested.
- **No promotion.** The layer starts from densities no higher than the chip reports, and never
  raises one, in its own record or by an erase. Once a program, an erase or a retirement has been
  cut off, that layer never changes the chip again.
- **No downgrade for age or reading.** A block is only downgraded if it's marked as tired, and only
  retired if it's tired or its erase failed. No read, by the host or the layer, marks one. A program
  only marks its own block, and only if it failed or its errors reached `tired_percent`. A mount
  also marks blocks, from their tags. That it marks the right ones, and that a program's errors are
  passed on unchanged, is only tested.
- **Other sectors are left alone.** A write changes only its own sector, and one that's refused
  changes none. A trim or a release changes only the listed sectors, and all that it should if it
  succeeds. A read or a patrol changes none.
- **A batch is all or nothing.** One that succeeds has stored every write, has freed every trimmed
  sector that was in use, and has changed no other sector. One that's refused or cut off has changed
  none. One with bad input fails and leaves the chip alone, and one with nothing to do leaves it
  alone too. If a batch runs out of room partway, its pages are all tagged as pending, and no other
  batch is stored while the layer knows of such leftovers.
- **A wipe leaves no data, except in retired blocks.** After one that succeeds, every sector reads
  as zeros or is released. Each block that the layer knows was written has been erased, or retired,
  or searched and found to hold none of the host's data, and the wipe has put none back. A wipe that
  fails has at most freed sectors, and may have erased nothing. That a mount finds every written
  block is only tested.
- **A read gives the last write,** or zeros for a free sector, whatever was done to other sectors in
  between. It only says `:unreadable` if the chip has at some time failed to read a page of that
  sector. That writing such a sector makes it readable again is only tested.
- **Reads continue.** A read is never refused for lack of room or because a change was cut off.
  Neither a read nor a mount programs, erases or retires anything.
- **The ledger.** A page of it is filled in with each sector's state, or with the one that the
  sector is being given. After `mount`, a sector is released just if the ledger says so, unless the
  sector was written later. That a trim, a release or a batch has saved the right pages of it by the
  time it returns is only tested.
- **The reserve.** A write never succeeds with more sectors in use than the safe limit was when it
  began. Nor does a batch, unless it writes nothing or lowers their number. A write, a batch, a
  wipe or a patrol that succeeds returns what `request()` then says. A capacity that's reduced as
  asked is within the safe limit, and one that draws no request would still be within it if a whole
  block were lost.
- **Asking first.** If `request()` gives none, the next write is only refused for lack of room when
  no page is blank. The next batch is only refused for it when fewer pages are blank than it names
  sectors, or when an unfinished batch has left pages to erase. That it takes failing blocks to
  cause such a refusal is only tested.

## Where the proofs stop
- They don't say that a trim, a release, a wipe, or a write or a batch that begins with a request is
  ever accepted, or that a page which was just stored can be read.
- They don't say that a call ends, which problem a batch with bad input gets, or that a good one
  never gets such a problem.
- The safe limit and the number of blank pages are the layer's own figures. That they match the
  chip, and that the limit holds back the policy's share, is only tested.
- What the chip was given and what it answered is noted, for proofs alone, by layer/pages.stet. The
  claims about data rely on those notes being right, so read that file with them.

## What's only tested
The broadest test, in tests/model.tests, compares the layer with a plain list of sectors, which says
exactly which of them may be unreadable. It runs on generated chips and policies, at one to four
bits per cell. Its chip wears, fades, breaks and loses power while the host makes every kind of
call. That test and the others in tests/ cover the following, none of which is proved.

**Restarts lose nothing.** Data, trims, releases and wipes survive a restart, and a mount shows all
of a batch or none of it, for good. The tests cut the power before, during and after each change to
the chip, also when blocks are failing or blank pages are few. Undoing a move that was cut off goes
back to a page with the same data.

**There's room when there should be.** Writes and batches are accepted within the safe limit, and a
batch that lowers the sectors in use is accepted past it. A host that always gives what it's asked
for can keep the device full for its whole life, as long as no program or erase fails and no new
page is already fading. That's tried with generated policies, on chips that last 20 erases and
correct 40 bits, or from 2 to 8.

**You can free sectors when writes are refused.** Trims, releases and wipes work on tired chips,
after batches, after runs of power cuts and as the ledger grows, apart from the limits above. Trims
and batches leave enough blank pages to outlast one failing block.

**Age and reading cost no more than they must.** Whatever a call stores or moves can be read,
however much was read before. A sound chip keeps every block's density through any mix of age, lost
pages, reads and restarts. A lost page of data costs only its own sector, even in a batch. A damaged
ledger or a tag that the layer didn't write is reported, and a lossy mount brings back only the
sectors that the damage covers.

**The layer's upkeep follows the policy.** Blocks are downgraded and data is moved at the
thresholds, patrols save fading data, wear is leveled, and the cheapest block is collected first. A
batch programs one page for each write, and a wipe leaves a chip with no data alone.

## What's checked at run time
A `Policy` is checked as it's made. The layer panics if a block that it recycles isn't closed, if it
has no blank page where it made room for one, or if its bit for a live page is wrong when the
mapping changes. So it does at an index or a sum that's out of range, where that isn't proved. It
fails with `:corrupt` if a page that it moves has a tag that the mapping doesn't agree with, and a
read checks its page's tag. The simulated chip panics if a block is promoted or a page is programmed
twice or out of order.

## Working on it
shrinkflash.stet has the `Layer` type, and each file in layer/ begins by saying what its job is.
NOTES.md has the rules that a change has to keep. Check a change with `stet prove --thorough` and
then `stet test --thorough --scripts`.
