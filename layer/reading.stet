// Reads pages, and watches for the harm that reading does.
//
// Reads disturb a block's blank pages too, and programming one doesn't show that. A block is read
// out once new pages in it might not be readable. So a read that can't vouch for the open block
// sets `may_be_read_out`, and `close_if_read_out` then checks the block before it takes another
// page.

part of shrinkflash

// Reads a page and notes its errors. Returns false if it's beyond repair. Even that may only come
// from age, so the block is fading and not tired.
fn Layer.read_page(edit self, at: Location, edit into: [u8]) -> Bool {
  errors = @pages.read(at, edit into)
  @note_read(at.block, errors)
  errors is not none
}

fn Layer.note_read(edit self, block: Int, errors: Int?) {
  is_sound = errors is some(count) and count < @thresholds.fading
  if not is_sound {
    @blocks.mark_fading(block)
    _ = @due.add(block)
  }

  if @blocks.all[block].state is :open and not @has_margin(errors) { @may_be_read_out = true }
}

// Whether the chip can read a page that has no tag. The read disturbs the block like any other, but
// a spoiled page's errors don't say by how much, and the block may be the open one.
fn Layer.can_read_spoiled(edit self, at: Location, edit buffer: [u8]) -> Bool {
  @may_be_read_out = true
  @pages.read(at, edit buffer) is not none
}

fn Layer.has_margin(self, errors: Int?) -> Bool {
  errors is some(count) and count < @thresholds.marginal
}

// A block that's read out isn't tired, since an erase cures it.
fn Layer.close_if_read_out(edit self) {
  proved require not @needs_mount
  claim keeps_promises(old self, self)

  if @may_be_read_out and @blocks.head is some(head) and not @is_fit_to_fill(head) {
    @close_early(head.block)
  }

  @may_be_read_out = false
}

// Reads disturb a whole block alike, so any page with few errors speaks for the blank ones.
fn Layer.is_fit_to_fill(edit self, head: Location) -> Bool {
  proved require not @needs_mount
  claim keeps_promises(old self, self)

  var buffer = List.filled(@sector_size(), u8(0))
  for page in reverse 0..head.page {
    invariant keeps_promises(old self, self)

    at = Location { ..head, page }
    if @pages.read_tag(at) is not :tagged(_) { continue }
    if @has_margin(@pages.read(at, edit buffer)) { return true }
    if @blocks.can_empty(head.block) { return false }
  }

  // These blank pages can't be spared, and only a new page can tell reading from age.
  buffer.fill(0)
  trial = @program(@trial_address(), buffer, :single) else return false
  @has_margin(@pages.read(trial, edit buffer))
}

// The address after the ledger's last. A mount ignores a page that has it.
fn Layer.trial_address(self) -> Int { @mapping.size }
