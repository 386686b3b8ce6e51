// The words that the layer's claims are written in. None of this is compiled.

part of shrinkflash

spec fn leaves_chip_alone() -> Bool {
  Flash.program never called and Flash.erase never called and Flash.retire never called
}

// What `state_of` gives for a sector, or none if there's no such sector.
pub spec fn Layer.state(self, sector: Int) -> SectorState? {
  if not 0 <= sector < @sectors { return none }
  match @mapping.entries[sector] {
    :empty => :free
    :released => :released
    :stored(_) => :in_use
  }
}

// What reading a sector should give. It's unseen if its page was programmed before the mount.
pub spec type Content = absent | zeros | holds(List<u8>) | lost | unseen

pub spec fn Layer.content(self, sector: Int) -> Content {
  if not 0 <= sector < @sectors { return :absent }
  match @mapping.entries[sector] {
    :empty => :zeros
    :released => :absent
    :stored(at) => {
      page = @pages.get(at) else return :unseen
      if page.tag.is_lost or page.tag.address != sector { :lost } else { :holds(page.bytes) }
    }
  }
}

// The chip has never given other data or another tag than this layer programmed a page with.
pub spec fn Layer.is_chip_faithful(self) -> Bool { @pages.is_faithful }

// The chip has failed to read one of this sector's pages, or has given a wrong answer.
pub spec fn Layer.may_be_lost(self, sector: Int) -> Bool {
  @pages.failed.has(sector) or not @pages.is_faithful
}

// A sector has the state and the data that it had, in whichever page, unless the chip has lost it.
pub spec fn is_kept(before: Layer, after: Layer, sector: Int) -> Bool {
  (was, now) = (before.content(sector), after.content(sector))
  after.state(sector) == before.state(sector)
    and (now == was
      or was is :unseen
      or (now is :lost and after.may_be_lost(sector))
      or not after.is_chip_faithful())
}

pub spec fn keeps_sectors(before: Layer, after: Layer) -> Bool {
  every sector: Int { is_kept(before, after, sector) }
}

// What the helpers that move data have in common.
spec fn keeps_promises(before: Layer, after: Layer) -> Bool {
  after.capacity == before.capacity
    and none_promoted(before.blocks.all, after.blocks.all)
    and keeps_sectors(before, after)
}
