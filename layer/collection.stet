// Wins back the room that dead pages take, by moving a block's live ones and then erasing it.

part of shrinkflash

// Closes a block, moves its live pages and then erases it. If failures use up the room first, the
// block keeps the rest of its pages.
fn Layer.collect(edit self, block: Int, purpose: Purpose) {
  proved require not @needs_mount
  claim keeps_promises(old self, self)
  claim never fails Problem.no_room
  claim never fails Problem.already_formatted

  may_downgrade = @may_downgrade(block, purpose)
  @blocks.close(block)
  if @move_live_pages(block) { @recycle(block, may_downgrade) }
}

// Returns false if the blank pages run out first.
fn Layer.move_live_pages(edit self, block: Int) -> Bool {
  proved require not @needs_mount
  claim keeps_promises(old self, self)
  claim never fails Problem.no_room
  claim never fails Problem.already_formatted
  claim if succeeds and result { @blocks.all[block].live == 0 }
  claim before Flash.program(_, _, tag, _) { old @used > 0 or tag.address >= old @sectors }

  var at = Location { block, page: 0 }, buffer = List.filled(@sector_size(), u8(0))
  while @blocks.all[block].live > 0 {
    // This step keeps the proof steady.
    invariant keeps_promises(old self, self)

    if @blocks.free == 0 { return false }
    if @blocks.is_live(at) { @move(at, edit buffer) } else { at.page += 1 }
  }

  true
}

fn Layer.recycle(edit self, block: Int, may_downgrade: Bool) {
  proved require not @needs_mount
  proved require 0 <= block < @blocks.all.size
  proved require every entry in @mapping.entries { not entry.is_in(block) }
  claim before Flash.erase(erased, _) { erased == block }
  claim before Flash.retire(retired) { retired == block }
  claim if succeeds { was_erased_or_retired(block) }
  claim if fails { @needs_mount }  // The chip may now have a lower density than the one on record.
  claim keeps_promises(old self, self)
  claim every at: Location { at.block == block or keeps_page(old self, self, at) }

  @needs_mount = true
  @pages.forget(block)
  @blocks.recycle(block, may_downgrade)
  @needs_mount = false
  _ = @due.swap_remove(block)
  _ = @unfinished.swap_remove(block)
}

// Makes one attempt to move a live page. One that can't be read is replaced by a page that says so,
// since otherwise its sector would seem to be free.
fn Layer.move(edit self, from: Location, edit buffer: [u8]) {
  proved require buffer.size == @geometry.page_size
  proved require not @needs_mount
  claim keeps_promises(old self, self)
  claim never fails Problem.no_room
  claim before Flash.program(_, _, tag, _) { old @used > 0 or tag.address >= old @sectors }

  :tagged(tag) = @pages.read_tag(from) else fail Problem.corrupt
  if tag.address >= @mapping.size or @mapping.get(tag.address) != :stored(from) {
    fail Problem.corrupt
  }

  if tag.address < @sectors {
    is_lost = not @read_page(from, edit buffer) or tag.is_lost
    _ = @append(tag.address, buffer, if is_lost { :stand_in } else { :single }, from)

    // This step keeps the proof quick.
    prove is_kept(old self, self, tag.address)
  } else {
    // A ledger page overrides every page that's older. A mere copy would call a sector free that
    // has been written since.
    _ = @append_ledger(tag.address, edit buffer, from: from)
  }
}
