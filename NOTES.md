# Notes

## Rules that must always hold
1. I read back what I last wrote. If the flash has lost it, I'm told, and never get other data.
2. My capacity shrinks only by the sectors that I released, and I can't release one that holds data.
3. A block's live data is moved before the block is erased or its density changes.
4. A downgraded block is never promoted again.
5. When no safe room remains, my write is refused and changes nothing, and I can still read.
6. I'm asked for sectors before a write is refused, and if I give them, I can fill what remains. The
   only exception is when blocks that fail, or are close to failing, have used up the blank pages.
7. A power cut loses nothing that the layer had acknowledged, and every other rule holds across one.
8. No write leaves more sectors in use than was safe when it began.
9. A block loses density only for what programming or erasing it has shown, never for age or reading
   alone.
10. I see all of a batch or none of it, whatever is refused, cut off, moved or restarted. What the
    first mount after a cut shows is final, and a lossy mount never shows only some of its writes.
11. Every rule for writes and trims holds for batches, except that one which writes nothing, or
    lowers the sectors in use, may pass the safe limit.
12. Keeping trims working comes first. A batch is refused if they couldn't go on after it, even one
    that lowers the sectors in use. This doesn't cover a batch that begins with no request, which is
    treated as a write is, since rule 6 comes first.
13. Once a wipe has returned, nothing that I wrote before it can be read again, through the layer or
    from any block that isn't retired.
14. What the layer has just stored or moved can be read back, however often I read the chip before.
15. Power cuts alone never leave me unable to trim, release or wipe. One exception is rule 6's. The
    other is that a chip may stay read-only if a move that was cut off can't be undone, because an
    earlier version made it or its original has since been lost. A wipe doesn't give up data to make
    room.
16. No block is retired with my data in it, unless it can't be erased.

## Other rules that a user would notice
- A free sector reads as zeros. Reading or writing a released one fails, and trimming it does
  nothing.
- A host may release any free sector, and the others keep their numbers. It may release more or
  fewer than it was asked for, even unasked. It never gets one back, except from `mount_lossy`,
  which is the one exception to rules 1 and 2.
- A block is downgraded by one bit when a newly programmed page needs 50% of the error correction,
  or a program fails. It's retired after one bit per cell, or if an erase fails.
- Once a new page needs 75% of the error correction, its block is close to failing. It takes no more
  pages, even if it has the last blank ones, since data matters more than staying writable.
- A block is fading if a page of it, of data or of the ledger, needs 75% of the error correction or
  is lost. A later write or patrol moves its data, and it keeps its density. A host that only reads
  has to patrol.
- After a mount, or a read that finds many errors in the block that's being filled, the next change
  first reads that block's newest page. If it's fading, or needs 80% of the error correction, the
  block takes no more pages until it's erased.
- If that block has the last blank pages, it keeps them so long as any of its pages is sound. If
  none is, one blank page is spent on a trial, and a trim may be refused if that reads badly too.
- A downgrade has to leave three blocks of pages blank or dead, besides those that releases could
  still add to the ledger, unless failing blocks have left less than one block blank.
- If there's no room for a downgrade, it waits, and fading data is still moved if it has anywhere to
  go. A patrol doesn't report data that it couldn't move.
- A restart may forget that a block is tired or fading, until a program or a read shows it again.
- A lost sector stays `:unreadable` until it's written or trimmed.
- The reserve is 12% of the chip, on top of seven blocks, a 256th of the pages and the ledger. The
  host is asked once a third of the 12% and one block are gone, and is asked for enough to restore
  it.
- A write that begins while `request()` gives none is stored even if it finds the reserve gone, and
  then returns the request.
- Other writes are refused when the sectors in use would take two thirds of the 12% and two blocks.
  That goes by the data stored, so a host that stores little can go on writing without releasing
  anything.
- Trims and releases still work when writes are refused, and writes resume once there's room. Each
  may then have to move a block, so it's best to list many sectors in one call. If blocks that fail
  or are close to it use up every blank page, those are refused too, and the device is read-only.
- A batch goes by the sectors that will be in use once it's done. Free and released sectors that it
  trims count toward its size, and can't be named twice either.
- A batch with bad input is refused before the chip is changed. One with nothing to do programs no
  page, and one of n writes and no trims programs at most n + 1, apart from failed pages, moves
  and a trial page.
- After a power cut during a batch, the old Layer reads none of it, though the mount may show all.
- The pages of a batch that didn't happen stay on the chip until their blocks are collected. The
  next batch first moves the data out of those blocks and erases them, and is refused if it can't.
- A batch that begins with a request is refused if no block could be emptied after it, or if it adds
  more pages than it frees and would leave less than two blocks of them blank or dead. When blank
  pages are short, downgrades wait until the ones that a batch took have been won back.
- A wipe programs and erases nothing if none of the host's data is on the chip. A page of a sector
  counts even if it's lost. A page with no tag counts if the chip can read it.
- Any other wipe erases every block that isn't blank, and so writes the ledger afresh. It may leave
  one with no data that it has no room to empty. It downgrades the tired ones if there's room.
- After a power cut during a change, the old Layer can read, and refuses changes with
  `:needs_mount`. A write that was cut off leaves its sector with either the old data or the new.
- If a mount finds fewer than two blocks of blank pages, the next change first wins them back, and
  downgrades wait for that. If need be it undoes moves that were cut off, though never back to a
  page that's lost or needs all of the error correction.
- Chips that earlier versions wrote still mount. If one of those versions tagged a block as tired
  for a lost page, the block is still downgraded once, since the tag doesn't say why.
- `format` refuses a chip that has already been formatted. The policy isn't stored on the chip.
  If its thresholds are equal, that's reported first.
- An earlier version fails with `:corrupt` on a chip that has a trial page.
