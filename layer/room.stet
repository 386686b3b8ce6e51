// Makes room for new pages, and decides when a downgrade has to wait. The amounts of blank pages
// that it goes by are explained in layer/reserve.stet.

part of shrinkflash

// Acts on `may_be_read_out` and `owes_last_pages`, in that order, since closing the open block may
// leave the last pages owed.
//
// This may change the chip, so it isn't the start of every call. It waits until a call wants room,
// and then comes before any page is programmed. A wipe calls it directly, and every other change
// does so through `make_room`.
fn Layer.secure_blank_pages(edit self) {
  proved require not @needs_mount
  claim keeps_promises(old self, self)
  claim never fails Problem.no_room
  claim never fails Problem.already_formatted

  @close_if_read_out()
  @repay_last_pages()
}

// Secures the blank pages, and then collects blocks until there are that many. Returns false if the
// cheapest block can't be emptied, or its downgrade has to wait. This ends because each collection
// either gains pages or finds a block that's failing.
fn Layer.make_room(edit self, pages: Int) -> Bool {
  proved require not @needs_mount
  claim keeps_promises(old self, self)
  claim never fails Problem.no_room
  claim never fails Problem.already_formatted

  @secure_blank_pages()
  while @blocks.free < pages {
    block = @blocks.cheapest() else return false
    if not @blocks.can_empty(block) or not @may_downgrade(block, :gaining_room) { return false }
    @collect(block, :gaining_room)
  }

  true
}

// Makes room for one page, or failing that, settles for one of the working pages. Returns false if
// no page is blank.
fn Layer.find_blank_page(edit self) -> Bool {
  proved require not @needs_mount
  claim keeps_promises(old self, self)
  claim never fails Problem.no_room
  claim if succeeds { result == (@blocks.free > 0) }

  @make_room(@reserve.working_pages + 1) or @blocks.free > 0
}

// Why a block is being erased.
type Purpose =
  // It will give more blank pages than its move takes.
  | gaining_room
  // It's due. This holds its shortfall, which is how many fewer pages it gives than its move takes.
  | tending(Int)
  // It has pages of a batch that didn't happen.
  | clearing_batch
  // A wipe has just moved its live pages.
  | wiping
  // The last pages are short.
  | winning_back

// Every erase goes by this. If it's false, a tired block keeps its density and stays tired.
fn Layer.may_downgrade(self, block: Int, purpose: Purpose) -> Bool {
  // A downgrade that isn't made to gain room waits for the working pages.
  has_room = match purpose {
    :gaining_room => true
    :tending(shortfall) => @blocks.free - shortfall >= @reserve.working_pages
    :clearing_batch => @blocks.free >= @reserve.working_pages
    :wiping => @blocks.free + @blocks.next_size(block) >= @reserve.working_pages
    :winning_back => false  // It would use up for good the dead pages that are wanted.
  }

  has_room and @can_spare(@blocks.size_of(block) - @blocks.next_size(block))
}

// Whether the chip could lose that many pages, and still win back the last pages and a batch. Once
// failing blocks have left too few to empty a block, a downgrade is the only way to get sound ones.
fn Layer.can_spare(self, lost: Int) -> Bool {
  lost == 0
    or @slack() - lost >= @reserve.last_pages_and_batch()
    or @blocks.free < @reserve.pages_to_empty_a_block()
}

// The pages that could be made blank, even after any release.
fn Layer.slack(self) -> Int { @blocks.not_live - @unsaved.pages }
