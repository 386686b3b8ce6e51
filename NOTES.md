# Notes

## Open questions about the spec
- **Which sectors may the host give up?** The spec doesn't say whether the address range has to
  shrink from its end. Here any free sector will do, and the others keep their numbers, so a file
  system can mark the released ones as bad and needn't move anything.
- **Does the layer have to survive a restart?** The spec doesn't say, but a tablet's battery runs
  out, so here every rule holds across a power cut at any moment.

## Rules that must always hold
1. I read back what I last wrote. If the flash has lost it, I'm told, and never get other data.
2. My capacity shrinks only by the sectors that I released, and I can't release one that holds data.
3. A block's live data is moved before the block is erased or its density changes.
4. A downgraded block is never promoted again.
5. When no safe room remains, my write is refused and changes nothing, and I can still read.
6. I'm asked for sectors before the reserve is gone, and if I give them, I can fill what remains.
7. A power cut loses nothing that the layer had acknowledged.
