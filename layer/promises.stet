// The words that the layer's claims are written in. None of this is compiled.

part of shrinkflash

spec fn leaves_chip_alone() -> Bool {
  Flash.program never called and Flash.erase never called and Flash.retire never called
}

// What `state_of` gives for a sector, or none if there's no such sector.
pub spec fn Layer.state(self, sector: Int) -> SectorState? {
  if not 0 <= sector < @sectors { return none }
  match @mapping.entries[sector] {
    :empty => :free
    :released => :released
    :stored(_) => :in_use
  }
}

// What reading a sector should give. It's unseen if its page was programmed before the mount.
pub spec type Content = absent | zeros | holds(List<u8>) | lost | unseen

pub spec fn Layer.content(self, sector: Int) -> Content {
  if not 0 <= sector < @sectors { return :absent }
  match @mapping.entries[sector] {
    :empty => :zeros
    :released => :absent
    :stored(at) => {
      page = @pages.get(at) else return :unseen
      if page.tag.is_lost or page.tag.address != sector { :lost } else { :holds(page.bytes) }
    }
  }
}

// The chip has never given other data or another tag than this layer programmed a page with.
pub spec fn Layer.is_chip_faithful(self) -> Bool { @pages.is_faithful }

// The chip has failed to read one of this sector's pages, or has given a wrong answer.
pub spec fn Layer.may_be_lost(self, sector: Int) -> Bool {
  @pages.failed.has(sector) or not @pages.is_faithful
}

// A sector has the state and the data that it had, in whichever page, unless the chip has lost it.
pub spec fn is_kept(before: Layer, after: Layer, sector: Int) -> Bool {
  (was, now) = (before.content(sector), after.content(sector))
  after.state(sector) == before.state(sector)
    and (now == was
      or was is :unseen
      or (now is :lost and after.may_be_lost(sector))
      or not after.is_chip_faithful())
}

pub spec fn keeps_sectors(before: Layer, after: Layer) -> Bool {
  every sector: Int { is_kept(before, after, sector) }
}

// Each sector is as it was, or was in use and is now free.
spec fn only_frees(before: Layer, after: Layer) -> Bool {
  every sector: Int {
    is_kept(before, after, sector)
      or (before.state(sector) == :in_use and after.state(sector) == :free)
  }
}

spec fn was_erased_or_retired(block: Int) -> Bool {
  Flash.erase(block, _) returned true or Flash.retire(block) returned _
}

// The chip has said that a page is blank or the ledger's, or that it has no tag and can't be read.
spec fn showed_no_data(at: Location, sectors: Int) -> Bool {
  any Flash.read_tag(block, page) returned spare {
    block == at.block and page == at.page and match spare {
      :blank => true
      :spoiled => Flash.read(at.block, at.page, _) returned none
      :tagged(tag) => tag.address >= sectors
    }
  }
}

// What the helpers that move data have in common.
spec fn keeps_promises(before: Layer, after: Layer) -> Bool {
  after.capacity == before.capacity
    and after.used == before.used
    and none_promoted(before.blocks.all, after.blocks.all)
    and keeps_sectors(before, after)
}

pub spec fn Layer.has_stored(self, write: Write) -> Bool {
  @state(write.sector) == :in_use and @content(write.sector) == :holds(write.bytes)
}

pub spec fn is_written_by(writes: [Write], sector: Int) -> Bool {
  any write in writes { write.sector == sector }
}

// A batch isn't too large, names no sector twice, and has nothing that a write or a trim refuses.
pub spec fn Layer.is_good_batch(self, writes: [Write], trims: [Int]) -> Bool {
  writes.size + trims.size <= @geometry.rows * @geometry.density
    and writes.all_distinct(write => write.sector)
    and trims.all_distinct(sector => sector)
    and (every sector in trims {
      @state(sector) is not none and not is_written_by(writes, sector)
    })
    and every write in writes { @can_store(write) }
}

spec fn Layer.can_store(self, write: Write) -> Bool {
  @state(write.sector) is some(:free | :in_use) and write.bytes.size == @geometry.page_size
}

spec fn Layer.count_free(self, writes: [Write]) -> Int {
  writes.count(write => @state(write.sector) == :free)
}

// How many of a batch's pages are for free sectors.
spec fn Layer.count_for_free(self, pages: [BatchPage]) -> Int {
  pages.count(page => @state(page.address) == :free)
}

spec fn has_address(pages: [BatchPage], address: Int) -> Bool {
  any page in pages { page.address == address }
}

// A batch's first pages are on the chip, at those locations.
spec fn Layer.has_staged(self, pages: [BatchPage], locations: [Location]) -> Bool {
  locations.size <= pages.size and every n, at in locations {
    @blocks.is_written(at) and @has_page(at, pages[n].address, pages[n].bytes, false)
  }
}

// No page that was programmed counts until more than that many batches have been finished.
spec fn stored_only_pending(batches: Int) -> Bool {
  every Flash.program(_, _, tag, _) returned errors {
    errors is none or (tag.is_pending and tag.batches == batches)
  }
}

spec fn Layer.has_page(self, at: Location, address: Int, bytes: [u8], is_lost: Bool) -> Bool {
  @pages.get(at) is some(page)
    and page.tag.address == address
    and page.tag.is_lost == is_lost
    and page.bytes == bytes
}

// The address is the ledger's, or its data is from before the mount. So the proofs know nothing of
// that data, and that the original has the same is only tested.
spec fn Layer.can_go_back_to(self, original: Original) -> Bool {
  @blocks.is_written(original.at) and match @state(original.address) {
    none => true
    some(:in_use) => @content(original.address) is :unseen or not @is_chip_faithful()
    else => false
  }
}

// A page that had been programmed is as it was.
spec fn keeps_page(before: Layer, after: Layer, at: Location) -> Bool {
  if before.blocks.is_written(at) {
    after.blocks.is_written(at) and after.pages.get(at) == before.pages.get(at)
  } else {
    true
  }
}

// A program failed, or its page needed the policy's share of the error correction for a tired
// block.
spec fn Layer.shows_wear(self, errors: Int?) -> Bool {
  count = errors else return true
  100 * count >= @policy.tired_percent * @geometry.correctable_bits
}

// That many errors reach the policy's share for a tired block, but not the one for fading.
spec fn is_warning(errors: Int, policy: Policy, geometry: Geometry) -> Bool {
  bits = Int(geometry.correctable_bits)
  policy.tired_percent * bits <= 100 * errors < policy.fading_percent * bits
}

spec fn has_warning(policy: Policy, geometry: Geometry) -> Bool {
  any errors: Int { is_warning(errors, policy, geometry) }
}

// Each block's density is the one that the chip gave for it.
spec fn has_chips_densities(blocks: [Block]) -> Bool {
  every number, block in blocks {
    any Flash.density(asked) returned density { asked == number and density == block.density }
  }
}

// A sector is released if and only if a page of the ledger says so, unless it was written later.
spec fn Layer.is_as_marked(self, sector: Int, written_at: Location, page: [u8]) -> Bool {
  entry = @mapping.entries.get(sector) else return false
  is_newer = entry is :stored(at) and is_later(@blocks.all, at, written_at)
  is_newer or (entry is :released) == (@ledger.says(page, sector) == :released)
}

spec fn Layer.follows(self, address: Int, written_at: Location, page: [u8]) -> Bool {
  opaque

  every sector: Int {
    if @ledger.covers(address, sector) { @is_as_marked(sector, written_at, page) }
  }
}

spec fn is_later(blocks: [Block], a: Location, b: Location) -> Bool {
  blocks.get(a.block) is some(x)
    and blocks.get(b.block) is some(y)
    and (x.sequence > y.sequence or (x.sequence == y.sequence and a.page > b.page))
}

// What the chip gave for the page of the ledger at an address decides which of its sectors are
// released. If it has no such page, none of them is.
spec fn Layer.has_applied(self, address: Int) -> Bool {
  if @mapping.entries.get(address) is some(:stored(at)) {
    any Flash.read(block, page, bytes) returned some(_) {
      block == at.block and page == at.page and @follows(address, at, bytes)
    }
  } else {
    every sector: Int {
      if @ledger.covers(address, sector) { @state(sector) != :released }
    }
  }
}
