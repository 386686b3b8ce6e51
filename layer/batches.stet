// Changes several sectors as one.
//
// A batch programs the pages of the ledger that its trims need, and then its data. All but the last
// are tagged as pending, and the last raises the count of batches that every tag carries. A mount
// ignores the pending pages that the count hasn't passed, and so does the mapping until then.

part of shrinkflash

// A sector and its new data.
pub data Write { sector: Int, bytes: List<u8> }

// A page that a batch programs, at the address of a sector or of a part of the ledger.
data BatchPage { address: Int, bytes: List<u8> }

// The most sectors that a batch may name, counting writes and trims together. It never changes.
pub fn Layer.max_batch_size(self) -> Int { @geometry.block_pages() }

// Writes some sectors and trims others. A batch that fails changes none of them, except that after
// a power cut, the next mount may find that all of it was stored. It returns the layer's request.
pub fn Layer.batch(edit self, writes: [Write], trims: [Int]) -> Request? fails Problem | PowerLost
    uses Flash {
  claim if succeeds {
    every write in writes { @has_stored(write) }
  }

  claim if succeeds {
    every sector in trims { @state(sector) is some(:free | :released) }
  }

  claim if fails { keeps_sectors(old self, self) }
  claim every sector: Int {
    is_kept(old self, self, sector)
      or is_written_by(writes, sector)
      or (trims.has(sector) and (old self).state(sector) == :in_use and @state(sector) == :free)
  }

  claim if succeeds { result == @request() }
  claim if not (old self).is_good_batch(writes, trims) { fails and leaves_chip_alone() }
  claim if writes.is_empty() and (every sector in trims { (old self).state(sector) != :in_use }) {
    leaves_chip_alone()
  }

  // No batch raises or keeps the sectors in use past what was safe when it began.
  claim if (old self).usable_for_sectors() returns usable {
    fails or writes.is_empty() or @used < old @used or @used <= @reserve.safe_limit(usable)
  }

  // A host that hasn't been asked for sectors is only refused if too few blank pages are left.
  claim if fails Problem.no_room and (old self).request() returns asked {
    asked is not none or not (old @unfinished).is_empty() or @blocks.free < writes.size + trims.size
  }

  @check_batch(writes, trims)
  @check_mounted()
  freed = @those_marked(trims, :in_use)
  if writes.is_empty() and freed.is_empty() { return @request() }

  was_asked = @request() is not none
  for _ in writes {
    invariant keeps_promises(old self, self)

    _ = @tend()
  }

  used_after = @used + @count_new(writes) - freed.size

  // Lowering the sectors in use is how a host gets back within the safe limit.
  if was_asked and used_after >= @used and used_after > @reserve.safe_limit(@usable_for_sectors()) {
    fail Problem.no_room
  }

  @store_batch(writes, freed, was_asked)
  prove @used <= @capacity
  @request()
}

fn Layer.check_batch(self, writes: [Write], trims: [Int]) {
  claim succeeds == @is_good_batch(writes, trims)
  claim never fails Problem.no_room

  if writes.size + trims.size > @max_batch_size() { fail Problem.batch_too_large }

  var named = Set<Int>()
  for done, write in writes {
    invariant every sector: Int { named.has(sector) == is_written_by(writes[..done], sector) }
    invariant writes[..done].all_distinct(it => it.sector)
    invariant every earlier in writes[..done] { @can_store(earlier) }

    @check_transfer(write.sector, write.bytes.size)
    if not named.add(write.sector) { fail Problem.named_twice(write.sector) }
  }

  for done, sector in trims {
    invariant every other: Int {
      named.has(other) == (is_written_by(writes, other) or trims[..done].has(other))
    }

    invariant trims[..done].all_distinct(it => it)
    invariant every earlier in trims[..done] {
      @state(earlier) is not none and not is_written_by(writes, earlier)
    }

    @check_sector(sector)
    if not named.add(sector) { fail Problem.named_twice(sector) }
  }
}

// How many of the writes are to free sectors.
fn Layer.count_new(self, writes: [Write]) -> Int {
  proved require every write in writes { @state(write.sector) is not none }
  claim result == @count_free(writes)

  writes.count(write => @mapping.get(write.sector) is :empty)
}

fn Layer.store_batch(edit self, writes: [Write], freed: [Int], was_asked: Bool) {
  proved require not @needs_mount
  proved require writes.all_distinct(write => write.sector) and freed.all_distinct(sector => sector)
  proved require every write in writes { @can_store(write) }
  proved require every sector in freed {
    @state(sector) == :in_use and not is_written_by(writes, sector)
  }

  claim @capacity == old @capacity and none_promoted(old @blocks.all, @blocks.all)
  claim if succeeds {
    every write in writes { @has_stored(write) }
  }

  claim if succeeds {
    every sector in freed { @state(sector) == :free }
  }

  claim if succeeds {
    @used <= old @used + (old self).count_free(writes) - freed.size
  }

  claim if fails { keeps_sectors(old self, self) }
  claim every sector: Int {
    is_kept(old self, self, sector) or is_written_by(writes, sector) or freed.has(sector)
  }

  claim if fails Problem.no_room {
    was_asked or not (old @unfinished).is_empty() or @blocks.free < writes.size + freed.size
  }

  // A page of the ledger overrides older ones, so it has to come before the data.
  data = writes.map(write => BatchPage { address: write.sector, bytes: write.bytes })
  pages = @ledger_pages_freeing(freed) + data
  prove @count_for_free(pages) == @count_free(writes)
  @make_batch_room(pages, freed, was_asked)
  locations = @program_batch(pages)
  proof same_count_free(old self, self, pages)
  @place_batch(pages, locations)
  prove every sector in freed { @state(sector) == :in_use }
  @place_all(freed, :empty)
}

// A batch may use the working pages, but a host that has been asked for sectors has to be able to
// go on freeing them.
fn Layer.make_batch_room(edit self, pages: [BatchPage], freed: [Int], was_asked: Bool) {
  proved require not @needs_mount
  claim keeps_promises(old self, self)
  claim if succeeds { @unfinished.is_empty() }
  claim if fails Problem.no_room { was_asked or not (old @unfinished).is_empty() }

  if not @erase_unfinished() { fail Problem.no_room }
  is_short = not @make_room(@reserve.working_pages + pages.size)
  if is_short { @win_back_last_pages() }
  if was_asked and not @leaves_room_for_trims(pages, freed) { fail Problem.no_room }
  if is_short { @owe_last_pages() }  // The batch may be about to take some of them.
}

// Erases what's left of a batch that didn't happen, since finishing another would make it count.
// Returns false if there's no room to move the live pages that share its blocks.
fn Layer.erase_unfinished(edit self) -> Bool {
  proved require not @needs_mount
  claim keeps_promises(old self, self)
  claim never fails Problem.no_room
  claim if succeeds { result == @unfinished.is_empty() }

  while not @unfinished.is_empty() {
    _ = @make_room(@reserve.working_pages)
    block = any_of(@unfinished) else break
    if not @blocks.can_empty(block) { return false }
    @collect(block, :clearing_batch)
  }

  true
}

// Whether the last pages could be won back after a batch, and some block could still be emptied.
// One page is no more than a trim takes.
fn Layer.leaves_room_for_trims(self, pages: [BatchPage], freed: [Int]) -> Bool {
  added = pages.count(page => @mapping.get(page.address) is :empty) - freed.size
  if added > 0 and @slack() - added < @reserve.last_pages() { return false }

  left = @blocks.free - pages.size
  if pages.size == 1 or left >= @reserve.pages_to_empty_a_block() { return true }

  losing = @blocks_holding(pages.map(page => page.address) + freed)
  losing.any(block => {
    Block { state, live, .. } = @blocks.all[block]
    state is :closed and live - losing.count(other => other == block) <= left
  })
}

// The block of each address that's stored.
fn Layer.blocks_holding(self, addresses: [Int]) -> List<Int> {
  addresses.filter_map(address => if @mapping.get(address) is :stored(at) {
    at.block
  } else {
    none
  })
}

// Programs a batch's pages, and returns where they are. None of them is mapped yet.
fn Layer.program_batch(edit self, pages: [BatchPage]) -> List<Location> {
  proved require not @needs_mount
  proved require @unfinished.is_empty()  // Or what's left of another batch would come to count.
  claim keeps_promises(old self, self)
  claim if succeeds { result.size == pages.size and @has_staged(pages, result) }
  claim if fails Problem.no_room { @blocks.free < pages.size }

  // If it's refused, none of the pages that it has left on the chip counts.
  claim if fails Problem.no_room { stored_only_pending(old @batches) }

  var locations = List<Location>()
  while locations.size < pages.size {
    // The pages so far stay intact, because their blocks are never recycled here.
    invariant keeps_promises(old self, self) and @has_staged(pages, locations)
    invariant every at in locations { @unfinished.has(at.block) }
    invariant locations.size == pages.size or stored_only_pending(@batches)

    (page, left) = (pages[locations.size], pages.size - locations.size)
    if not @make_room_without_moves(left) { fail Problem.no_room }

    role: Role = if left > 1 { :pending } else { :finishing }
    at = @program(page.address, page.bytes, role) else continue
    _ = @unfinished.add(at.block)
    locations.push(at)
  }

  @batches += 1
  @unfinished.clear()
  locations
}

// Replaces the blank pages that failing blocks use up during a batch, or returns false if it can't.
// An old copy that was moved now would override the batch's.
fn Layer.make_room_without_moves(edit self, pages: Int) -> Bool {
  proved require not @needs_mount
  claim keeps_promises(old self, self) and @batches == old @batches
  claim Flash.program never called
  claim if succeeds { result == (@blocks.free >= pages) }
  claim every at: Location {
    if (old @unfinished).has(at.block) {
      @unfinished.has(at.block) and keeps_page(old self, self, at)
    }
  }

  while @blocks.free < pages {
    // This step keeps the proof quick.
    invariant every at: Location {
      if (old @unfinished).has(at.block) {
        @unfinished.has(at.block) and keeps_page(old self, self, at)
      }
    }

    // No downgrade waits here. A batch fits in a block, so too few pages are blank to empty one.
    block = @blocks.all_dead_except(@unfinished) else return false
    @recycle(block, @may_downgrade(block, :gaining_room))
  }

  true
}

// Maps all of a batch's pages, with no call to the chip that could fail in between.
fn Layer.place_batch(edit self, pages: [BatchPage], locations: [Location]) {
  proved require locations.size == pages.size and @has_staged(pages, locations)
  proved require every page in pages { @state(page.address) != :released }
  proved require every i in 0..pages.size {
    every j in 0..i {
      pages[j].address != pages[i].address or pages[i].address >= @sectors
    }
  }

  claim @capacity == old @capacity and same_states(old @blocks.all, @blocks.all)
  claim every sector: Int {
    has_address(pages, sector) or is_kept(old self, self, sector)
  }

  claim every page in pages {
    @state(page.address) is none
      or (@state(page.address) == :in_use and @content(page.address) == :holds(page.bytes))
  }

  claim @used <= old @used + (old self).count_for_free(pages)

  for n, page in pages {
    invariant @has_staged(pages, locations)
    invariant every sector: Int {
      has_address(pages[..n], sector) or is_kept(old self, self, sector)
    }

    invariant every i in 0..n {
      @state(pages[i].address) is none
        or @mapping.entries[pages[i].address] == :stored(locations[i])
    }

    invariant @used <= old @used + (old self).count_for_free(pages[..n])

    @place(page.address, :stored(locations[n]))
  }
}
