// Wins back `Reserve.last_pages`, which let the host free sectors even when writes are refused.
//
// A call may dip into them, but one that finishes leaves enough to empty a block, unless blocks
// fail. If power cuts have left fewer, layer/undoing.stet gets that many back first.

part of shrinkflash

// Has the last pages won back the next time that room is made, ahead of any downgrade.
fn Layer.owe_last_pages(edit self) { @owes_last_pages = true }

fn Layer.owe_last_pages_if_short(edit self) {
  if @blocks.free < @reserve.last_pages() { @owe_last_pages() }
}

// If this is the open block, gives up its blank pages until they're won back.
fn Layer.close_early(edit self, block: Int) {
  if @blocks.all[block].state is not :open { return }
  @blocks.close(block)
  @owe_last_pages_if_short()
}

// This makes one attempt. They're no longer owed after it, even if it can't win them all back.
fn Layer.repay_last_pages(edit self) {
  proved require not @needs_mount
  claim keeps_promises(old self, self)
  claim never fails Problem.no_room
  claim never fails Problem.already_formatted

  if replace(edit @owes_last_pages, false) {
    @undo_cut_off_moves()
    @win_back_last_pages()
  }
}

// Makes room for a batch on top of the last pages, as far as the dead pages allow.
fn Layer.win_back_last_pages(edit self) {
  proved require not @needs_mount
  claim keeps_promises(old self, self)
  claim never fails Problem.no_room
  claim never fails Problem.already_formatted

  wanted = @reserve.last_pages_and_batch()

  // Each round gains a page unless a block fails, which one that isn't downgraded may do forever.
  for _ in 0..wanted {
    if @blocks.free >= wanted or not @collect_most_dead() { return }
  }
}

// Wins back the page that a record took, if blank ones are running out. Once the only dead pages
// are in tired blocks, that means erasing one whose downgrade has to wait.
fn Layer.replace_ledger_room(edit self) {
  proved require not @needs_mount
  claim keeps_promises(old self, self)

  if not @make_room(@reserve.last_pages()) { _ = @collect_most_dead() }
}

// Returns false if no block with a dead page can be emptied.
fn Layer.collect_most_dead(edit self) -> Bool {
  proved require not @needs_mount
  claim keeps_promises(old self, self)
  claim never fails Problem.no_room
  claim never fails Problem.already_formatted

  block = @blocks.most_dead() else return false
  @collect(block, :winning_back)
  true
}
