// Undoes moves that were cut off.
//
// Power cuts may spoil every blank page before a block has been emptied. But then the pages that
// were moved still have their originals, and going back to those frees the room again.

part of shrinkflash

// Gets back enough blank pages to empty a block, if collecting one wouldn't. A collection that
// left fewer could end the chance to go back, so this only makes one that leaves enough.
fn Layer.undo_cut_off_moves(edit self) {
  proved require not @needs_mount
  claim keeps_promises(old self, self)
  claim never fails Problem.no_room
  claim never fails Problem.already_formatted

  enough = @reserve.pages_to_empty_a_block()
  if @blocks.most_dead() is some(block) and @blocks.free + @blocks.dead_pages(block) >= enough {
    return
  }

  // Empty blocks go first, and then the newest, which may have copies of the others' copies.
  var order = @blocks.written()
  order.sort_by(block => (@blocks.all[block].live > 0, -@blocks.all[block].sequence))
  for block in order {
    invariant keeps_promises(old self, self)

    if @blocks.free >= enough or not @may_undo_moves { return }
    originals = @find_originals(block)
    left = @blocks.all[block].live - originals.size
    free_after = @blocks.free + @blocks.dead_pages(block) + originals.size
    if left == 0 or (left <= @blocks.free_outside(block) and free_after >= enough) {
      @go_back_to(originals)
      @collect(block, :winning_back)
    }
  }
}

// The page that an address was moved from.
data Original { address: Int, at: Location }

// Finds those that a block's live pages could go back to.
fn Layer.find_originals(edit self, block: Int) -> List<Original> {
  proved require @may_undo_moves
  claim keeps_promises(old self, self)
  claim if succeeds {
    every original in result { @can_go_back_to(original) }
  }

  var found = List<Original>(), buffer = List.filled(@sector_size(), u8(0))
  for page in 0..@blocks.size_of(block) {
    invariant every original in found { @can_go_back_to(original) }

    at = Location { block, page }
    :tagged(tag) = @pages.read_tag(at) else continue
    if tag.address >= @mapping.size or @mapping.get(tag.address) != :stored(at) { continue }
    if @original_of(tag, edit buffer) is some(original) {
      found.push(Original { address: tag.address, at: original })
    }
  }

  found
}

// Returns none if the page wasn't moved, or if its original is gone or can barely be read.
fn Layer.original_of(edit self, moved: Tag, edit buffer: [u8]) -> Location? {
  claim keeps_promises(old self, self) and @mapping.entries == old @mapping.entries
  claim @may_undo_moves == old @may_undo_moves
  claim every at: Location {
    @pages.get(at) == (old @pages).get(at)
      and @blocks.is_written(at) == (old @blocks).is_written(at)
  }

  claim if succeeds and result is some(at) {
    @blocks.is_written(at) and moved.moved_from is not none
  }

  at = try @blocks.closed_page(try moved.moved_from)

  // A block with no live page may be partly erased, and a newer one has been used again.
  Block { live, sequence, .. } = @blocks.all[at.block]
  if live == 0 or sequence >= moved.sequence { return none }
  :tagged(tag) = @pages.read_tag(at) else return none
  if tag.address != moved.address { return none }

  errors = @pages.read(at, edit buffer)
  @note_read(at.block, errors)
  has_bit_to_spare = errors is some(count) and count < @geometry.correctable_bits
  if moved.is_lost or has_bit_to_spare { at } else { none }
}

fn Layer.go_back_to(edit self, originals: [Original]) {
  proved require every original in originals { @can_go_back_to(original) }
  claim keeps_promises(old self, self)

  for original in originals {
    invariant keeps_promises(old self, self)

    @place(original.address, :stored(original.at))
  }
}
