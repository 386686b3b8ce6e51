// Wins back `Reserve.last_pages`, which let the host trim, release and wipe when writes are
// refused.
//
// A call may dip into them, but one that finishes leaves enough to empty a block, unless blocks
// fail. Power cuts may spoil them all before a block has been emptied, but then the pages that were
// moved still have their originals, and going back to those frees the room again.

part of shrinkflash

// Has the last pages won back the next time that room is made, ahead of any downgrade.
fn Layer.owe_last_pages(edit self) { @owes_last_pages = true }

fn Layer.owe_last_pages_if_short(edit self) {
  if @blocks.free < @reserve.last_pages() { @owe_last_pages() }
}

// If this is the open block, gives up its blank pages until they're won back.
fn Layer.close_early(edit self, block: Int) {
  if @blocks.all[block].state is not :open { return }
  @blocks.close(block)
  @owe_last_pages_if_short()
}

// This makes one attempt. They're no longer owed after it, even if it can't win them all back.
fn Layer.repay_last_pages(edit self) {
  proved require not @needs_mount
  claim keeps_promises(old self, self)
  claim never fails Problem.no_room
  claim never fails Problem.already_formatted

  if replace(edit @owes_last_pages, false) {
    @undo_cut_off_moves()
    @win_back_last_pages()
  }
}

// Makes room for a batch on top of the last pages, as far as the dead pages allow.
fn Layer.win_back_last_pages(edit self) {
  proved require not @needs_mount
  claim keeps_promises(old self, self)
  claim never fails Problem.no_room
  claim never fails Problem.already_formatted

  wanted = @reserve.last_pages_and_batch()

  // Each round gains a page unless a block fails, which one that isn't downgraded may do forever.
  for _ in 0..wanted {
    if @blocks.free >= wanted or not @collect_most_dead() { return }
  }
}

// Wins back the page that a record took, if blank ones are running out. Once the only dead pages
// are in tired blocks, that means erasing one whose downgrade has to wait.
fn Layer.replace_ledger_room(edit self) {
  proved require not @needs_mount
  claim keeps_promises(old self, self)

  if not @make_room(@reserve.last_pages()) { _ = @collect_most_dead() }
}

// Returns false if no block with a dead page can be emptied.
fn Layer.collect_most_dead(edit self) -> Bool {
  proved require not @needs_mount
  claim keeps_promises(old self, self)
  claim never fails Problem.no_room
  claim never fails Problem.already_formatted

  block = @blocks.most_dead() else return false
  @collect(block, :winning_back)
  true
}

// Gets back enough blank pages to empty a block, if collecting one wouldn't. A collection that
// left fewer could end the chance to go back, so this only makes one that leaves enough.
fn Layer.undo_cut_off_moves(edit self) {
  proved require not @needs_mount
  claim keeps_promises(old self, self)
  claim never fails Problem.no_room
  claim never fails Problem.already_formatted

  enough = @reserve.pages_to_empty_a_block()
  if @blocks.most_dead() is some(block) and @blocks.free + @blocks.dead_pages(block) >= enough {
    return
  }

  // Empty blocks go first, and then the newest, which may have copies of the others' copies.
  var order = @blocks.written()
  order.sort_by(block => (@blocks.all[block].live > 0, -@blocks.all[block].sequence))
  for block in order {
    invariant keeps_promises(old self, self)

    if @blocks.free >= enough or @pages.has_moved { return }
    originals = @find_originals(block)
    left = @blocks.all[block].live - originals.size
    free_after = @blocks.free + @blocks.dead_pages(block) + originals.size
    if left == 0 or (left <= @blocks.free_outside(block) and free_after >= enough) {
      @go_back_to(originals)
      @collect(block, :winning_back)
    }
  }
}

// The page that an address was moved from.
data Original { address: Int, at: Location }

// Finds those that a block's live pages could go back to.
fn Layer.find_originals(edit self, block: Int) -> List<Original> {
  proved require not @pages.has_moved
  claim keeps_promises(old self, self)
  claim if succeeds {
    every original in result { @can_go_back_to(original) }
  }

  var found = List<Original>(), buffer = List.filled(@sector_size(), u8(0))
  for page in 0..@blocks.size_of(block) {
    invariant every original in found { @can_go_back_to(original) }

    at = Location { block, page }
    :tagged(tag) = @pages.read_tag(at) else continue
    if tag.address >= @mapping.size or @mapping.get(tag.address) != :stored(at) { continue }
    if @original_of(tag, edit buffer) is some(original) {
      found.push(Original { address: tag.address, at: original })
    }
  }

  found
}

// Returns none if the page wasn't moved, or if its original is gone or can barely be read.
fn Layer.original_of(edit self, moved: Tag, edit buffer: [u8]) -> Location? {
  claim keeps_promises(old self, self) and @mapping.entries == old @mapping.entries
  claim @pages.has_moved == old @pages.has_moved
  claim every at: Location {
    @pages.get(at) == (old @pages).get(at)
      and @blocks.is_written(at) == (old @blocks).is_written(at)
  }

  claim if succeeds and result is some(at) {
    @blocks.is_written(at) and moved.moved_from is not none
  }

  at = try @blocks.closed_page(try moved.moved_from)

  // A block with no live page may be partly erased, and a newer one has been used again.
  Block { live, sequence, .. } = @blocks.all[at.block]
  if live == 0 or sequence >= moved.sequence { return none }
  :tagged(tag) = @pages.read_tag(at) else return none
  if tag.address != moved.address { return none }

  errors = @pages.read(at, edit buffer)
  @note_read(at.block, errors)
  if moved.is_lost or (errors is some(count) and not @reaches(count, 100)) { at } else { none }
}

fn Layer.go_back_to(edit self, originals: [Original]) {
  proved require every original in originals { @can_go_back_to(original) }
  claim keeps_promises(old self, self)

  for original in originals {
    invariant keeps_promises(old self, self)

    @place(original.address, :stored(original.at))
  }
}
