// Watches error counts, and decides which blocks to downgrade and whose data to move.
//
// Errors in a page that was just programmed come from wear, so they cost the block a bit per cell.
// Errors that show up later may only come from time or from reading, and moving the data cures
// them.

part of shrinkflash

// Cold data is moved into a block that has had this many more erases than its own. So leveling adds
// at most about one erase in this many.
const wear_gap = 16

// Reads all live data, and moves what's fading while it can still be corrected. Nothing else looks
// at data that the host doesn't read, so call this when the device is idle. Since it may find
// blocks to downgrade, it returns the layer's request, if there is one.
pub fn Layer.patrol(edit self) -> Request? fails Problem | PowerLost uses Flash {
  claim if succeeds { result == @request() }

  for block in 0..@geometry.blocks { _ = @patrol_block(block) }
  @request()
}

// Patrols one block, for a host that can only spare a moment at a time.
pub fn Layer.patrol_block(edit self, block: Int) -> Request? fails Problem | PowerLost uses Flash {
  claim if succeeds { result == @request() }

  if not 0 <= block < @geometry.blocks { fail Problem.no_such_block(block) }
  @check_mounted()

  var buffer = List.filled(@sector_size(), u8(0))
  for page in 0..@blocks.size_of(block) {
    at = Location { block, page }
    if @blocks.is_live(at) { _ = @read_page(at, edit buffer) }
  }

  @schedule_if_tired(block)
  while @tend() {
    invariant keeps_promises(old self, self)
  }

  @request()
}

// Takes what programming a page reported. A tired block is still sound enough to fill, which keeps
// the blank pages from vanishing when many blocks tire together. One that's close to failing isn't
// safe room, so it's closed even if it has the last of them.
fn Layer.note_program(edit self, block: Int, errors: Int?) {
  claim every number, other in @blocks.all {
    if other.is_tired and not (old @blocks.all)[number].is_tired {
      number == block and @shows_wear(errors)
    }
  }

  if errors is some(count) and count < @thresholds.fading {
    if count >= @thresholds.tired { @blocks.mark_tired(block) }
  } else {
    @blocks.mark_tired(block)
    @blocks.close(block)
  }

  @schedule_if_tired(block)
}

fn Layer.schedule_if_tired(edit self, block: Int) {
  if @blocks.all[block].is_tired and @blocks.all[block].state is :closed { _ = @due.add(block) }
}

// Moves the data out of one block that's due, if there's room. Returns false if none is due.
fn Layer.tend(edit self) -> Bool {
  proved require not @needs_mount
  claim keeps_promises(old self, self)
  claim never fails Problem.no_room

  block = any_of(@due) else return false

  // Closing the open block would only waste its blank pages if its data has nowhere else to go.
  if @blocks.all[block].state is :open and not @blocks.can_empty(block) {
    _ = @due.swap_remove(block)
    return true
  }

  @close_early(block)

  // A downgrade may give back fewer pages than the move takes.
  shortfall = max(0, @blocks.all[block].live - @blocks.next_size(block))
  _ = @make_room(@reserve.working_pages + shortfall)
  if not @due.has(block) { return true }  // Making room has collected this very block.

  // Fading data moves as soon as it fits. Any other move waits for the room that a downgrade needs.
  is_urgent = @blocks.all[block].is_fading and @blocks.can_empty(block)
  purpose = Purpose.tending(shortfall)
  if is_urgent or @may_downgrade(block, purpose) { @collect(block, purpose) }
  _ = @due.swap_remove(block)
  true
}

fn any_of(blocks: Set<Int>) -> Int? {
  for block in blocks { return block }
  none
}

// Compares a block that was just opened with one other, taking each in turn. Data that's never
// rewritten would otherwise keep its blocks fresh while the rest wore out.
fn Layer.level_wear(edit self, opened: Int) {
  block = @blocks.sequence % @geometry.blocks
  Block { state, is_tired, sequence, erases, .. } = @blocks.all[block]
  is_cold = @blocks.sequence - sequence > @geometry.blocks
  is_fresher = erases + wear_gap <= @blocks.all[opened].erases
  if state is :closed and (is_tired or (is_cold and is_fresher)) { _ = @due.add(block) }
}
