// Empties the device for its next user.
//
// A wipe trims every sector before it erases the old copies, so a power cut can't bring one back.

part of shrinkflash

// Frees every sector, and erases all that the host has written from every block that isn't retired.
// Released sectors stay released. If this runs out of room or power, only some sectors may have
// been freed, and their data may still be on the chip. It returns the layer's request.
pub fn Layer.wipe(edit self) -> Request? fails Problem | PowerLost uses Flash {
  @check_mounted()
  if @used == 0 and not @finds_data() { return @request() }

  // A power cut may have come between taking the last blank pages and winning them back.
  @win_back_last_pages()
  @trim_all()

  // The blocks that there's no room to empty may hold nothing but the ledger.
  if not @erase_all() and @finds_data() { fail Problem.no_room }
  @request()
}

// Whether any page may hold data of the host's.
fn Layer.finds_data(edit self) -> Bool {
  var buffer = List.filled(@sector_size(), u8(0))
  for block in @blocks.written() {
    for page in 0..@blocks.size_of(block) {
      if @may_hold_data(Location { block, page }, edit buffer) { return true }
    }
  }

  false
}

// A copy of a sector counts even if it's lost, since a lossy mount would show it. A page's tag is
// stored last, so a power cut can also leave data that has none.
fn Layer.may_hold_data(edit self, at: Location, edit buffer: [u8]) -> Bool {
  match @pages.read_tag(at) {
    :blank => false
    :spoiled => @pages.read(at, edit buffer) is not none
    :tagged(tag) => tag.address < @sectors
  }
}

// This goes by pages of the ledger, since a list of every sector would be larger than the mapping.
fn Layer.trim_all(edit self) {
  for address in @sectors..@mapping.size {
    (first, end) = @ledger.span_of(address)
    @trim(List.filled_by(end - first, n => first + n))
  }
}

// Erases every block that isn't blank. No sector is in use, so only the ledger has to move. Returns
// false if some of it has nowhere to go.
fn Layer.erase_all(edit self) -> Bool {
  proved require not @needs_mount

  var left = @blocks.written()
  while not left.is_empty() {
    // A block that has no room to move to waits for the others to make some.
    var waiting = List<Int>()
    for block in left {
      if not @erase_block(block) { waiting.push(block) }
    }

    if waiting.size == left.size { return false }
    left = waiting
  }

  true
}

// Returns false if there's no room for the block's live pages.
fn Layer.erase_block(edit self, block: Int) -> Bool {
  proved require not @needs_mount

  if not @blocks.can_empty(block) { return false }
  @blocks.close(block)
  if not @move_live_pages(block) { return false }

  has_room = @blocks.free + @blocks.next_size(block) >= @reserve.working_pages
  @recycle(block, may_downgrade: has_room, must_erase: true)
  true
}
