// Keeps the last blank pages, without which nothing could be trimmed, released or wiped.
//
// A block's worth of them is enough to empty any block. Each call that finishes leaves that many,
// unless blocks fail. A power cut may leave fewer, so they're won back before anything else.

part of shrinkflash

// Makes room for a batch on top of the last pages, as far as the dead pages allow. A downgrade
// would use those up for good, so any that's due has to wait.
fn Layer.win_back_last_pages(edit self) {
  proved require not @needs_mount
  claim keeps_promises(old self, self)
  claim never fails Problem.no_room

  wanted = @reserve.last_pages() + @max_batch_size()

  // Each round gains a page unless a block fails, which one that isn't downgraded may do forever.
  for _ in 0..wanted {
    if @blocks.free >= wanted or not @collect_most_dead() { return }
  }
}

// Returns false if no block with a dead page can be emptied.
fn Layer.collect_most_dead(edit self) -> Bool {
  proved require not @needs_mount
  claim keeps_promises(old self, self)
  claim never fails Problem.no_room

  block = @blocks.most_dead() else return false
  @blocks.close(block)
  @collect(block, may_downgrade: false)
  true
}

// If this is the open block, gives up its blank pages until they're won back.
fn Layer.close_early(edit self, block: Int) {
  if @blocks.all[block].state is not :open { return }
  @blocks.close(block)
  if @blocks.free < @reserve.last_pages() { @owes_last_pages = true }
}
