# Reviews

## 2027-01-08, at 30af544
I ran about 50,000 random hosts against a plain list of sectors, with writes, batches, trims,
releases, patrols, wipes and restarts. Their chips had one to four bits per cell, and tired, broke
and lost power. None read wrong data or saw part of a batch. No wipe that returned left a sector's
page in a block that wasn't retired, and no second wipe changed the chip. I also searched for short
runs of power cuts that use up the blank pages, ran README.md's examples from another project, and
wiped full chips of 8.4 million pages, new and tired, each in under a second. I found two bugs.

Both start from this tired chip, with the helpers in tests/helpers.tests. In both, no program or
erase fails except by a power cut, and no new page needs 75% of the error correction.

```stet
with Flash = Chip.new(Geometry { ..small, density: 1 }, Quality { spread_percent: 0 })

var layer = Layer.format()  // It has 140 sectors.
fill(edit layer)
for block in 0..48 { Flash.wear(block, 780) }
write_until_refused(edit layer)
_ = layer.patrol()
```

### Bug 1: power cuts alone can leave a device that can never be wiped, trimmed or written
```stet
freed = List.filled_by(41, n => 13 * n % 140)
for sector in freed { layer.trim([sector]) }
layer = Layer.mount()
for changes in [7, 0, 2, 0] {
  Flash.cut_power_after(changes)
  expect layer.release(freed) fails PowerLost(_)
  Flash.restore_power()
  layer = Layer.mount()
}

_ = layer.release(freed)  // This one succeeds.
_ = layer.wipe()
```

**The right answer:** the wipe succeeds. The ticket and README.md say that a wipe or a trim is
refused only when blocks that fail, or are close to failing, have used up the blank pages. Rule 7 in
NOTES.md keeps every rule across a power cut.

**What it did:** the wipe fails with `:no_room`. So does every write, trim or batch of a sector in
use, and five more mounts and patrols change nothing. All 99 records can still be read.

Cuts in trims do it too. Trim sectors 0, 3, … 87 singly, and then 90, 93, … 132 singly, each with
`cut_power_after(4)` before it and a mount after it. Random hosts also met it at two to four bits
per cell, mostly on chips with a gain of 1. All of those had a cut pending in most of their calls.

### Bug 2: after three power cuts, trims and releases are refused though there's room for them
```stet
for n in 0..36 { layer.trim([37 * n % 140]) }
layer = Layer.mount()
for (sector, changes) in [(139, 1), (52, 2), (133, 3)] {
  Flash.cut_power_after(changes)
  expect layer.trim([sector]) fails PowerLost(_)
  Flash.restore_power()
  layer = Layer.mount()
}

layer.trim([1])
```

**The right answer:** the trim succeeds. NOTES.md says that trims and releases still work when
writes are refused, unless failing blocks have used up the blank pages.

**What it did:** a trim of any of the 101 sectors in use fails with `:no_room`, and so does
`release([0])`, also after more mounts and patrols. Yet `batch([], [1])` succeeds, and the next trim
then does too. A wipe succeeds as well. README.md's advice is the other way round: to try a single
trim when a batch is refused.

### Known gaps that could hurt a user, for the owner to decide
- **A wipe leaves records in blocks that wore out earlier,** though those could have been erased. I
  ran a host like the demo's, with 400 records, until it was refused, and wiped it. The retired
  blocks still had 348 pages of records. Should every block be erased before it's retired?
- **Patrols can wear a full device until it can't be wiped, and then don't report the loss.** Fill
  the demo's chip (an endurance of 40) with a spread of 0, write at random until refused, and patrol
  every 30 days. After 48 patrols, six new pages have been close to failing, and a wipe and a trim
  are refused, with all 2,396 records readable and every block at two or three bits. After 24 more
  patrols, which all succeed, 1,089 records are lost. Within ten years, the refusal also came at an
  endurance of 100, but not at 1,000. Should a wipe work with no blank page, and should a patrol say
  that it couldn't move data?
- **A batch with no request can take the room that a trim needs,** which is the open question in
  NOTES.md. On 1,500 full chips of 48 blocks, with up to 29 defects each, a trim straight after such
  a batch was refused 157 times.
- **A wipe that finds no data doesn't mend a damaged ledger.** Wipe a full chip, damage every page
  that's programmed, mount it lossily and wipe it again. That succeeds, but the next user's `mount`
  fails with `:ledger_damaged`.
- **A wipe by an out-of-date `Layer` can succeed and leave a record.** Format a chip, and release
  sectors 0 to 10 singly. Mount a second layer and write sector 20 with it. The first layer's wipe
  succeeds, and the next mount reads sector 20 as written.
