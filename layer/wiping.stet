// Empties the device for its next user.
//
// A wipe trims every sector before it erases the old copies, so a power cut can't bring one back.

part of shrinkflash

// Frees every sector, and erases all that the host has written from every block that isn't retired.
// Released sectors stay released. If this runs out of room or power, only some sectors may have
// been freed, and their data may still be on the chip. It returns the layer's request.
pub fn Layer.wipe(edit self) -> Request? fails Problem | PowerLost uses Flash {
  claim if succeeds {
    @used == 0 and every sector: Int { @content(sector) is :zeros | :absent }
  }

  claim only_frees(old self, self)
  claim if succeeds { result == @request() }

  // It only returns once it has erased every block, or has found no data in those that are left.
  claim if succeeds {
    Layer.erase_all returned true or Layer.finds_data returned false
  }

  claim after Layer.erase_all returned _ { leaves_chip_alone() }
  claim after Layer.finds_data returned false { leaves_chip_alone() }

  // If it finds no data to begin with, it changes nothing.
  claim old @used > 0 or Layer.finds_data returned true or leaves_chip_alone()

  @check_mounted()
  if @used == 0 and not @finds_data() { return @request() }

  @secure_blank_pages()
  @win_back_last_pages()
  @trim_all()

  // The blocks that there's no room to empty may hold nothing but the ledger.
  if not @erase_all() and @finds_data() { fail Problem.no_room }
  @request()
}

// Whether any page may hold data of the host's.
fn Layer.finds_data(edit self) -> Bool {
  claim leaves_chip_alone() and keeps_promises(old self, self)
  claim if succeeds and not result {
    every at: Location {
      if @blocks.is_written(at) { showed_no_data(at, @sectors) }
    }
  }

  var buffer = List.filled(@sector_size(), u8(0))
  written = @blocks.written()
  for done, block in written {
    for page in 0..@blocks.size_of(block) {
      invariant every at: Location {
        if @blocks.is_written(at)
            and (written[..done].has(at.block) or (at.block == block and at.page < page)) {
          showed_no_data(at, @sectors)
        }
      }

      if @may_hold_data(Location { block, page }, edit buffer) { return true }
    }
  }

  false
}

// A copy of a sector counts even if it's lost, since a lossy mount would show it. A page's tag is
// stored last, so a power cut can also leave data that has none.
fn Layer.may_hold_data(edit self, at: Location, edit buffer: [u8]) -> Bool {
  claim if succeeds { result or showed_no_data(at, @sectors) }

  match @pages.read_tag(at) {
    :blank => false
    :spoiled => @can_read_spoiled(at, edit buffer)
    :tagged(tag) => tag.address < @sectors
  }
}

// This goes by pages of the ledger, since a list of every sector would be larger than the mapping.
fn Layer.trim_all(edit self) {
  claim @capacity == old @capacity and none_promoted(old @blocks.all, @blocks.all)
  claim only_frees(old self, self)
  claim if succeeds { @used == 0 }

  for address in @sectors..@mapping.size {
    invariant only_frees(old self, self)
    invariant every sector in 0..@sectors {
      @ledger.home_of(sector) >= address or @state(sector) != :in_use
    }

    (first, end) = @ledger.span_of(address)
    covered = List.filled_by(end - first, n => first + n)
    prove every sector in first..end { covered[sector - first] == sector and covered.has(sector) }
    @trim(covered)
    prove every sector in 0..@sectors {
      if @ledger.covers(address, sector) { @state(sector) != :in_use }
    }
  }
}

// Erases every block that isn't blank. No sector is in use, so only the ledger has to move. Returns
// false if some of it has nowhere to go.
fn Layer.erase_all(edit self) -> Bool {
  proved require not @needs_mount and @used == 0
  claim keeps_promises(old self, self)
  claim before Flash.program(_, _, tag, _) { tag.address >= old @sectors }
  claim if succeeds and result {
    every number, block in old @blocks.all {
      block.state is :erased | :retired or was_erased_or_retired(number)
    }
  }

  var left = @blocks.written()
  spec written = left
  while not left.is_empty() {
    invariant keeps_promises(old self, self)
    invariant every block in written { left.has(block) or was_erased_or_retired(block) }

    // A block that has no room to move to waits for the others to make some.
    var waiting = List<Int>()
    for done, block in left {
      invariant keeps_promises(old self, self)
      invariant every other in written {
        left[done..].has(other) or waiting.has(other) or was_erased_or_retired(other)
      }

      if not @erase_block(block) { waiting.push(block) }
    }

    if waiting.size == left.size { return false }
    left = waiting
  }

  true
}

// Returns false if there's no room for the block's live pages.
fn Layer.erase_block(edit self, block: Int) -> Bool {
  proved require not @needs_mount and @used == 0
  claim keeps_promises(old self, self)
  claim before Flash.program(_, _, tag, _) { tag.address >= old @sectors }
  claim if succeeds and result { was_erased_or_retired(block) }

  if not @blocks.can_empty(block) { return false }
  @blocks.close(block)
  if not @move_live_pages(block) { return false }
  @recycle(block, @may_downgrade(block, :wiping))
  true
}
