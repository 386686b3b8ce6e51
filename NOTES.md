# Notes

## Rules that must always hold
1. I read back what I last wrote. If the flash has lost it, I'm told, and never get other data.
2. My capacity shrinks only by the sectors that I released, and I can't release one that holds data.
   I never get one back, except from `mount_lossy`, which is the one exception to this and rule 1.
3. A block's live data is moved before the block is erased or its density changes.
4. A downgraded block is never promoted again.
5. When no safe room remains, my write is refused and changes nothing, and I can still read.
6. I'm asked for sectors before a write is refused, and if I give them, I can fill what remains. So
   a write that begins with no request is stored even if it finds the reserve gone. The only
   exception is when blocks that fail, or are close to failing, have used up the blank pages.
7. A power cut loses nothing that the layer had acknowledged, and every other rule holds across one.
8. No write leaves more sectors in use than was safe when it began. That and every other rule for
   writes and trims holds for batches, with two differences:
   - One that writes nothing, or lowers the sectors in use, may pass the safe limit.
   - Keeping trims working comes first, even then. A batch is refused if no block could be emptied
     after it, or if it adds more pages than it frees and would leave less than two blocks of them
     blank or dead. One that begins with no request is treated as a write is, because of rule 6.
9. A block loses density only for what programming or erasing it has shown, never for age or reading
   alone.
10. I see all of a batch or none of it, whatever is refused, cut off, moved or restarted. What the
    first mount after a cut shows is final, and a lossy mount never shows only some of its writes.
11. Once a wipe has returned, nothing that I wrote before it can be read again, through the layer or
    from any block that isn't retired.
12. No block is retired with my data in it, unless it can't be erased.
13. What the layer has just stored or moved can be read back, however often I read the chip before.
14. Power cuts alone never leave me unable to trim, release or wipe. One exception is rule 6's. The
    other is that a chip may stay read-only if a move that was cut off can't be undone, because an
    earlier version made it or its original has since been lost. A wipe doesn't give up data to make
    room.

## Other rules that a user would notice
### Sectors
- Reading or writing a released sector fails, and trimming it does nothing.
- A host may release any free sector, and the others keep their numbers. It may release more or
  fewer than it was asked for, even unasked.
- A lost sector stays `:unreadable` until it's written or trimmed.

### Room
- The reserve is the policy's share of the chip, on top of seven blocks, a 256th of the pages and
  the ledger. The host is asked once a third of that share and one block are gone, and is asked for
  enough to restore it.
- The safe limit is where the sectors in use would take two thirds of that share and two blocks. So
  a host that stores little can go on writing without releasing anything.
- While writes are refused, each trim or release may have to move a block, and writes resume once
  there's room.
- A downgrade waits unless it leaves three blocks of pages blank or dead, besides those that
  releases could still add to the ledger. It needn't leave them if failing blocks have left less
  than one block blank. While it waits, fading data is still moved if it has anywhere to go.
- If a mount finds fewer than two blocks of blank pages, or a batch takes some while they're short,
  the next change first wins them back, and downgrades wait for that. If need be it undoes moves
  that were cut off, but never takes readable data back to a page that's lost or needs all of the
  error correction.

### Wear, age and reading
- A program that fails makes its block tired too. A tired block with one bit per cell is retired.
- A block is also fading if a page of it, of data or of the ledger, is lost. A later write or patrol
  moves a fading block's data, so a host that only reads has to patrol.
- A restart may forget that a block is tired or fading, until a program or a read shows it again.
- After a mount, or a read that finds many errors in the block that's being filled, the next change
  first reads that block's newest page. If it's fading, or needs 80% of the error correction, the
  block takes no more pages until it's erased. But if it has the last blank pages, it keeps them so
  long as any of its pages is sound. If none is, one blank page is spent on a trial, and a trim may
  be refused if that reads badly too.

### Batches and wipes
- Free and released sectors that a batch trims count toward its size, and can't be named twice.
- A batch of n writes and no trims programs at most n + 1 pages, apart from failed pages, moves and
  a trial page.
- The pages of a batch that didn't happen stay on the chip until their blocks are collected. The
  next batch first moves the data out of those blocks and erases them, and is refused if it can't.
- To a wipe, a page of a sector counts as data even if it's lost, and a page with no tag counts if
  the chip can read it.
- A wipe that finds data writes the ledger afresh, and downgrades tired blocks if there's room. It
  may leave a block with no data unerased, if it has no room to empty it.

### Restarts and earlier versions
- After a power cut during a change, the old Layer can read, and refuses changes with
  `:needs_mount`. It reads none of a batch that was cut off, though the mount may show all. A write
  that was cut off leaves its sector with either the old data or the new.
- `format` refuses a chip that has already been formatted. Equal thresholds are reported first.
- Chips that earlier versions wrote can be mounted. If one of those versions tagged a block as tired
  for a lost page, the block is downgraded once, since the tag doesn't say why.
- An earlier version fails with `:corrupt` on a chip that has a trial page.
