// Builds a Layer from what's on a chip. Nothing has to be saved at shutdown, because the tags and
// the ledger always describe every call that has returned.

part of shrinkflash

// No chip lasts for this many erases or batches, and counting on from more could overflow.
const max_count = 1 << 62

// Sets up a chip that holds nothing yet, with as many sectors as it has comfortable room for.
pub fn Layer.format(policy: Policy = Policy {}) -> Layer fails Problem | PowerLost uses Flash {
  claim if succeeds { result.capacity == result.sectors > 0 and result.used == 0 }
  claim if succeeds {
    every number, block in result.blocks.all {
      any Flash.density(asked) returned density { asked == number and block.density <= density }
    }
  }

  claim if fails Problem.already_formatted { leaves_chip_alone() }

  // A page can show that its block is tired without showing that it's close to failing.
  claim if succeeds { has_warning(result.policy, result.geometry) }
  claim any Flash.geometry() returned given {
    has_warning(policy, given) or (fails Problem.equal_thresholds and leaves_chip_alone())
  }

  geometry = Flash.geometry()
  if not are_thresholds_apart(policy, geometry) { fail Problem.equal_thresholds }
  (blocks, sectors_found) = survey(geometry)
  if sectors_found is not none { fail Problem.already_formatted }

  largest_ledger = Ledger { sectors: blocks.usable, page_size: geometry.page_size }
  reserve = Reserve.new(geometry, policy.spare_percent)
  sectors = reserve.comfortable(blocks.usable - largest_ledger.pages())
  if sectors == 0 { fail Problem.too_small }

  // Any page would do, since every tag says how many sectors there are.
  var layer = empty_layer(geometry, policy, blocks, sectors)
  layer.record([0], :free)
  layer
}

// Picks up a formatted chip where it was left, even by a power cut. This never changes the chip.
pub fn Layer.mount(policy: Policy = Policy {}) -> Layer fails Problem | PowerLost uses Flash {
  claim leaves_chip_alone()
  claim if succeeds { has_chips_densities(result.blocks.all) }
  claim if succeeds {
    every address in result.sectors..result.mapping.size { result.has_applied(address) }
  }

  var layer = replay_log(policy)
  if not layer.apply_ledger() { fail Problem.ledger_damaged }
  layer
}

// Mounts a chip even if its ledger is damaged. The sectors that the damaged part covers keep their
// data, but those that were trimmed or released may come back, with anything that they once held.
pub fn Layer.mount_lossy(policy: Policy = Policy {}) -> Layer fails Problem | PowerLost uses Flash {
  claim leaves_chip_alone()
  claim if succeeds { has_chips_densities(result.blocks.all) }

  var layer = replay_log(policy)
  _ = layer.apply_ledger()
  layer
}

fn empty_layer(geometry: Geometry, policy: Policy, take blocks: Blocks, sectors: Size) -> Layer {
  proved require blocks.geometry == geometry and every block in blocks.all { block.live == 0 }
  claim identical(result.blocks, blocks)
    and every entry in result.mapping.entries { entry is :empty }

  reserve = Reserve.new(geometry, policy.spare_percent)
  ledger = Ledger { sectors, page_size: geometry.page_size }
  mapping = Mapping.new(geometry, sectors + ledger.pages())
  unsaved = Unsaved.new(ledger)
  Layer {
    geometry,
    policy: proof_only(policy),
    thresholds: Thresholds.new(policy, geometry),
    reserve,
    blocks,
    mapping,
    ledger,
    unsaved,
    sectors,
    capacity: sectors,
  }
}

// Finds each block's density and age, and the number of sectors if any page has a tag.
fn survey(geometry: Geometry) -> (Blocks, u32?) {
  claim if succeeds {
    result.0.geometry == geometry
      and every block in result.0.all { block.live == 0 and block.state is not :open }
  }

  claim if succeeds { has_chips_densities(result.0.all) }

  var all = List<Block>(), sectors: u32? = none
  for number in 0..geometry.blocks {
    var block = Block {
      state: :closed,
      density: Flash.density(number),
      erases: Flash.erases(number),
    }

    if block.density > geometry.density { fail Problem.corrupt }
    pages = geometry.rows * block.density
    if block.density == 0 {
      block.state = :retired
    } else if is_blank(number, pages) {
      block.state = :erased
    } else if first_tag(number, pages) is some(tag) {
      if not 1 <= tag.sequence <= max_count { fail Problem.corrupt }
      block.sequence = tag.sequence
      sectors = tag.sectors
    }

    all.push(block)
  }

  (Blocks.new(geometry, all), sectors)
}

// The first page can't speak for the rest, since an erase that was cut off may have stopped there.
fn is_blank(block: Int, pages: Int) -> Bool {
  for page in 0..pages {
    if Flash.read_tag(block, page) is not :blank { return false }
  }

  true
}

fn first_tag(block: Int, pages: Int) -> Tag? {
  for page in 0..pages {
    if Flash.read_tag(block, page) is :tagged(tag) { return tag }
  }

  none
}

// The count of batches only rises along the log, so a block's last tag has its highest. Some live
// page always has the highest of all. The page that finished the last batch has it, and only dies
// when a later one replaces it or frees its sector, and the same goes for each of those in turn.
// Undoing a move does go back to an earlier page, but only to the one that was live just before
// that move, so it never goes back past the page that finished the batch.
fn count_batches(blocks: Blocks, written: [Int]) -> Int {
  var batches = 0
  for block in written {
    for page in reverse 0..blocks.size_of(block) {
      :tagged(tag) = Flash.read_tag(block, page) else continue
      if tag.batches > max_count { fail Problem.corrupt }
      batches = max(batches, tag.batches)
      break
    }
  }

  batches
}

// Maps each address to its newest page, by going through the blocks in the order they were written.
fn replay_log(policy: Policy) -> Layer {
  claim if succeeds { has_chips_densities(result.blocks.all) }
  claim if succeeds {
    every entry in result.mapping.entries { entry is not :released }
  }

  geometry = Flash.geometry()
  (blocks, sectors_found) = survey(geometry)
  sectors = sectors_found else fail Problem.not_formatted
  if sectors > geometry.pages() { fail Problem.corrupt }

  var order = blocks.written()
  order.sort_by_int(block => blocks.all[block].sequence)
  var layer = empty_layer(geometry, policy, blocks, sectors), first_blank: Location? = none
  layer.batches = count_batches(layer.blocks, order)
  for done, block in order {
    invariant every i in done..order.size {
      every entry in layer.mapping.entries { not entry.is_in(order[i]) }
    }

    invariant if first_blank is some(at) {
      layer.blocks.is_written(at) and layer.maps_nothing_from(at)
    }

    first_blank = layer.replay_block(block)
  }

  // Writing goes on in the newest block. Otherwise a run of restarts would use up the erased ones.
  // But if it only has pages of an unfinished batch, an erase of it may have been cut off.
  if first_blank is some(at) and layer.blocks.all[at.block].live > 0 { layer.blocks.reopen(at) }
  for block in order { layer.schedule_if_tired(block) }

  layer.owe_last_pages_if_short()  // A power cut may have spoiled some of them.
  layer
}

// Returns the first of the blank pages that end the block, if it has any. It returns none if an
// erase that was cut off has left others before them.
fn Layer.replay_block(edit self, block: Int) -> Location? {
  proved require @blocks.all.get(block) is some(it) and it.state is :closed
  proved require every entry in @mapping.entries { not entry.is_in(block) }
  claim same_states(old @blocks.all, @blocks.all)
  claim every address, entry in @mapping.entries {
    entry.is_in(block) or (old @mapping.entries).get(address) == entry
  }

  claim if succeeds and result is some(at) { @blocks.is_written(at) and @maps_nothing_from(at) }

  var end = 0, has_gap = false
  for page in 0..@blocks.size_of(block) {
    match Flash.read_tag(block, page) {
      :blank => continue
      :spoiled => {}
      :tagged(tag) => {
        if tag.sectors != @sectors or tag.address > @trial_address() { fail Problem.corrupt }
        if not 0 <= tag.batches <= @batches { fail Problem.corrupt }
        if tag.is_tired { @blocks.mark_tired(block) }
        if tag.is_pending and tag.batches == @batches {
          _ = @unfinished.add(block)
        } else if tag.address != @trial_address() {
          @place(tag.address, :stored(Location { block, page }))
        }
      }
    }

    if page > end { has_gap = true }
    end = page + 1
  }

  if end < @blocks.size_of(block) and not has_gap { Location { block, page: end } } else { none }
}

// Frees and releases the sectors that the ledger says to. Returns false if part of it is damaged,
// and schedules that part to be written again.
fn Layer.apply_ledger(edit self) -> Bool {
  proved require every entry in @mapping.entries { entry is not :released }
  claim same_states(old @blocks.all, @blocks.all)
  claim if succeeds and result {
    every address in @sectors..@mapping.size { @has_applied(address) }
  }

  var page = List.filled(@sector_size(), u8(0)), is_whole = true
  for address in @sectors..@mapping.size {
    invariant every sector in 0..@sectors {
      @ledger.home_of(sector) < address or @state(sector) != :released
    }

    invariant if is_whole {
      every done in @sectors..address { @has_applied(done) }
    }

    :stored(at) = @mapping.get(address) else continue
    spec before = self
    if not (@read_page(at, edit page) and @apply_ledger_page(address, at, page)) {
      _ = @due.add(at.block)
      is_whole = false
    }

    // Each page only affects its own sectors, so what the earlier ones said still holds.
    prove every sector in 0..@sectors {
      @ledger.home_of(sector) == address
        or @mapping.entries[sector] == before.mapping.entries[sector]
    }

    prove every done in @sectors..address { @mapping.entries[done] == before.mapping.entries[done] }
    prove every done in @sectors..address {
      if @mapping.entries[done] is :stored(earlier) {
        every bytes: List<u8> {
          if before.follows(done, earlier, bytes) { @follows(done, earlier, bytes) }
        }
      }
    } by {
      still_follows(before, self, done)
    }

    prove if is_whole { @has_applied(address) }
  }

  is_whole
}

fn Layer.apply_ledger_page(edit self, address: Int, written_at: Location, page: [u8]) -> Bool {
  proved require address >= @sectors
  proved require every sector: Int {
    if @ledger.covers(address, sector) { @state(sector) != :released }
  }

  claim same_states(old @blocks.all, @blocks.all)
  claim every other in 0..@mapping.size {
    @ledger.covers(address, other) or @mapping.entries[other] == (old @mapping.entries)[other]
  }

  claim @follows(address, written_at, page)

  var is_whole = true
  (first, end) = @ledger.span_of(address)
  for sector in first..end {
    invariant every other in 0..@mapping.size {
      first <= other < sector or @mapping.entries[other] == (old @mapping.entries)[other]
    }

    invariant every done in first..sector { @is_as_marked(done, written_at, page) }

    entry = @mapping.get(sector)
    if entry is :stored(at) and @blocks.is_newer(at, written_at) { continue }

    match @ledger.mark_in(page, sector) {
      some(:free) => @place(sector, :empty)
      some(:released) => @place(sector, :released)
      some(:in_use) if entry is :stored(_) => {}
      else => is_whole = false
    }
  }

  is_whole
}
