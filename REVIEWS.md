# Reviews
Bugs 1 to 4 below have since been fixed, and blocks are now erased before they're retired. The owner
has accepted that a batch with no request can take a trim's room. The other gaps are still open.

## 2027-01-08, at 30af544
I ran about 50,000 random hosts against a plain list of sectors, with writes, batches, trims,
releases, patrols, wipes and restarts. Their chips had one to four bits per cell, and tired, broke
and lost power. None read wrong data or saw part of a batch. No wipe that returned left a sector's
page in a block that wasn't retired, and no second wipe changed the chip. I also searched for short
runs of power cuts that use up the blank pages, ran README.md's examples from another project, and
wiped full chips of 8.4 million pages, new and tired, each in under a second. I found two bugs.

Both start from this tired chip, with the helpers in tests/helpers.tests. In both, no program or
erase fails except by a power cut, and no new page needs 75% of the error correction.

```stet
with Flash = Chip.new(Geometry { ..small, density: 1 }, Quality { spread_percent: 0 })

var layer = Layer.format()  // It has 140 sectors.
fill(edit layer)
for block in 0..48 { Flash.wear(block, 780) }
write_until_refused(edit layer)
_ = layer.patrol()
```

### Bug 1: power cuts alone can leave a device that can never be wiped, trimmed or written
```stet
freed = List.filled_by(41, n => 13 * n % 140)
for sector in freed { layer.trim([sector]) }
layer = Layer.mount()
for changes in [7, 0, 2, 0] {
  Flash.cut_power_after(changes)
  expect layer.release(freed) fails PowerLost(_)
  Flash.restore_power()
  layer = Layer.mount()
}

_ = layer.release(freed)  // This one succeeds.
_ = layer.wipe()
```

**The right answer:** the wipe succeeds. The ticket and README.md say that a wipe or a trim is
refused only when blocks that fail, or are close to failing, have used up the blank pages. Rule 7 in
NOTES.md keeps every rule across a power cut.

**What it did:** the wipe fails with `:no_room`. So does every write, trim or batch of a sector in
use, and five more mounts and patrols change nothing. All 99 records can still be read.

Cuts in trims do it too. Trim sectors 0, 3, … 87 singly, and then 90, 93, … 132 singly, each with
`cut_power_after(4)` before it and a mount after it. Random hosts also met it at two to four bits
per cell, mostly on chips with a gain of 1. All of those had a cut pending in most of their calls.

### Bug 2: after three power cuts, trims and releases are refused though there's room for them
```stet
for n in 0..36 { layer.trim([37 * n % 140]) }
layer = Layer.mount()
for (sector, changes) in [(139, 1), (52, 2), (133, 3)] {
  Flash.cut_power_after(changes)
  expect layer.trim([sector]) fails PowerLost(_)
  Flash.restore_power()
  layer = Layer.mount()
}

layer.trim([1])
```

**The right answer:** the trim succeeds. NOTES.md says that trims and releases still work when
writes are refused, unless failing blocks have used up the blank pages.

**What it did:** a trim of any of the 101 sectors in use fails with `:no_room`, and so does
`release([0])`, also after more mounts and patrols. Yet `batch([], [1])` succeeds, and the next trim
then does too. A wipe succeeds as well. README.md's advice is the other way round: to try a single
trim when a batch is refused.

### Known gaps that could hurt a user, for the owner to decide
- **A wipe leaves records in blocks that wore out earlier,** though those could have been erased. I
  ran a host like the demo's, with 400 records, until it was refused, and wiped it. The retired
  blocks still had 348 pages of records. Should every block be erased before it's retired?
- **Patrols can wear a full device until it can't be wiped, and then don't report the loss.** Fill
  the demo's chip (an endurance of 40) with a spread of 0, write at random until refused, and patrol
  every 30 days. After 48 patrols, six new pages have been close to failing, and a wipe and a trim
  are refused, with all 2,396 records readable and every block at two or three bits. After 24 more
  patrols, which all succeed, 1,089 records are lost. Within ten years, the refusal also came at an
  endurance of 100, but not at 1,000. Should a wipe work with no blank page, and should a patrol say
  that it couldn't move data?
- **A batch with no request can take the room that a trim needs,** which is the open question in
  NOTES.md. On 1,500 full chips of 48 blocks, with up to 29 defects each, a trim straight after such
  a batch was refused 157 times.
- **A wipe that finds no data doesn't mend a damaged ledger.** Wipe a full chip, damage every page
  that's programmed, mount it lossily and wipe it again. That succeeds, but the next user's `mount`
  fails with `:ledger_damaged`.
- **A wipe by an out-of-date `Layer` can succeed and leave a record.** Format a chip, and release
  sectors 0 to 10 singly. Mount a second layer and write sector 20 with it. The first layer's wipe
  succeeds, and the next mount reads sector 20 as written.

## 2027-01-08, a second review, at 8a62dab
I looked where the review above didn't: blocks that reads have disturbed, weak error correction,
wear across restarts, lossy mounts, and a driver other than the simulated chip. That driver lost
power in reads too, left pages of a cut-off erase in any state, left readable pages with no tag,
and gave nonsense for erase counts. On it, 30,000 random hosts made 535,000 cuts, 110,000 wipes and
77,000 lossy mounts, with no wrong data, partial batch or data left by a wipe. Wipes went on past 24
of 48 blocks that couldn't be erased. On tired chips of up to 8.4 million pages, 5,000 trims or
batches took under a second. I found two more bugs, the worse one first, and numbered them on from
those above.

### Bug 3: a patrol or a write destroys readable data, by putting it in a block that's been read out
```stet
with Flash = Chip.new(small)

var layer = Layer.format()
for sector in 0..24 { put(edit layer, sector, 1000 + sector) }
for _ in 0..76_000 { _ = get(edit layer, 11) }
for _ in 0..102_499 { _ = get(edit layer, 23) }  // No read has failed so far.
for sector in 11..23 { expect get(edit layer, sector) == 1000 + sector }
_ = layer.patrol()
```

**The right answer:** sectors 11 to 22 still read as written. They did just before the patrol, whose
job is to save them, and this new chip has 45 blank blocks. A host that patrols so late risks
sector 23, but no other sector was in that block.

**What it did:** the patrol succeeds, and sectors 11 to 21 then fail with `:unreadable`. One write
of sector 100, in place of the patrol, destroys the same eleven.

New changes are lost in that way too. Leave out the reads of sectors 11 to 22, and in place of the
patrol do either of these:
- Mount, and write sectors 100 to 110. Every write succeeds, and none can be read back even once.
- Trim sector 0. That succeeds, but a mount straight after fails with `:ledger_damaged`, and a lossy
  one brings the sector's data back.

### Bug 4: with weak error correction, an allowed policy leaves a chip read-only early in its life
Run the body of "no policy that's allowed leaves a healthy chip read-only", in tests/policy.tests,
with `correctable_bits: 4` in its geometry, `Policy { tired_percent: 55 }` and a seed of 0.

**The right answer:** the host, which always gives way, is never refused. README.md says that no
allowed policy leaves a chip which lasts 20 erases read-only, and names no limit on the error
correction. (Its opening does warn of chips that wear out everywhere at once, but this one wears
just as the test's does.)

**What it did:** after 18,298 of the random writes, the host gets `:no_room`. The capacity is still
all 2,355 sectors, and 57 of the 64 blocks are still at three bits. A trim and a wipe are refused
too, and the wipe still is after five mounts and patrols. The host was refused on 19 of 20 seeds,
and as often with `correctable_bits: 1` and the default policy. With 2 bits and that policy it never
was, and seed 0 took 74,749 writes. I also saw it at an endurance of 100, but not at 1,000, nor with
a spread of 30.

### More gaps that could hurt a user, for the owner to decide
- **Frequent restarts defeat wear leveling.** Fill `Chip.new(small)`, and keep rewriting sector 0.
  The first request comes after 250,770 writes. With a mount before each write, it comes after
  146,462, when 35 of the 48 blocks have never been erased and one has been 2,902 times. Likewise,
  with a spread of 0, 1,000 rounds of 50 writes, a wipe and a mount erase four blocks 1,000 times
  and 39 never. Without the mounts, none passes 112. Should leveling hold for such a host?
- **Freeing sectors one at a time can wear a few blocks until it's refused.** Fill a one-bit chip of
  1,024 blocks, 64 rows, 512-byte pages and a spread of 0, wear each block by 780, and write at
  random until refused. Then trim and release sectors 1, 2, 3 and so on, singly. That's refused
  after 7,742 of 57,024, with no cut or defect, and only three blocks past 800 erases. Batches that
  rewrite sector 0 and trim one more are refused after 18,385. A wipe still works. NOTES.md advises
  long lists, but doesn't say that short ones can end like this.
- **One `patrol_block` can rewrite the whole chip,** though it's meant for a host that can only
  spare a moment. On 4,096 blocks of 64 rows, with a spread of 0 and each worn by 600, I filled the
  chip, waited 800 days and read every sector. `patrol_block(0)` then programmed 666,624 pages,
  which would take a real chip minutes. Should one call's work be bounded?
