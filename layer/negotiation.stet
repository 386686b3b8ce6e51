// Asks the host for sectors, and takes the ones that it frees and releases.

part of shrinkflash

// The layer would like the host to release some free sectors.
pub data Request {
  sectors: Int,
  // The capacity that will remain if it does.
  capacity_after: Int,
}

// Returns what the layer is asking for, or none while its reserve is large enough.
pub fn Layer.request(self) -> Request? {
  spec usable = @usable_for_sectors()

  // A host that agrees can fill what remains. One that isn't asked could even lose a block first.
  claim if result is some(asked) {
    0 < asked.sectors == @capacity - asked.capacity_after
      and 0 <= asked.capacity_after <= @reserve.safe_limit(usable)
  } else {
    usable < @reserve.block_pages or @capacity <= @reserve.safe_limit(usable - @reserve.block_pages)
  }

  claim result is not none or @capacity <= @reserve.safe_limit(usable)

  sectors = @reserve.wanted(@capacity, @usable_for_sectors())
  if sectors > 0 { Request { sectors, capacity_after: @capacity - sectors } } else { none }
}

fn Layer.usable_for_sectors(self) -> Size { max(0, @blocks.usable - @ledger.pages()) }

pub fn Layer.state_of(self, sector: Int) -> SectorState fails Problem {
  claim if succeeds { @state(sector) == result } else { @state(sector) is none }

  @check_sector(sector)
  mark_of(@mapping.get(sector))
}

// Discards the data in some sectors, which become free. They still count toward the capacity, and
// can be written again. If this runs out of room or power, only some of them may have been freed.
pub fn Layer.trim(edit self, sectors: [Int]) fails Problem | PowerLost uses Flash {
  claim every sector: Int {
    is_kept(old self, self, sector)
      or (sectors.has(sector) and (old self).state(sector) == :in_use and @state(sector) == :free)
  }

  claim if succeeds {
    every sector in sectors { @state(sector) is some(:free | :released) }
  }

  @check_mounted()
  for sector in sectors { @check_sector(sector) }

  @set_entries(@those_marked(sectors, :in_use), :empty)
}

// Gives up free sectors for good, and returns the capacity that remains. If any of them holds data,
// none is released. If this runs out of room or power, only some may have been. It's safe to
// release a sector again, and to release more or fewer than were asked for.
pub fn Layer.release(edit self, sectors: [Int]) -> Int fails Problem | PowerLost uses Flash {
  claim every sector: Int {
    is_kept(old self, self, sector)
      or (sectors.has(sector) and (old self).state(sector) == :free and @state(sector) == :released)
  }

  claim if succeeds {
    every sector in sectors { @state(sector) == :released }
  }

  claim if succeeds {
    old @capacity - @capacity == range_list(0, @sectors)
      .count(sector => sectors.has(sector) and (old self).state(sector) == :free)
  } by {
    count_released(old self, self, sectors, @sectors)
  }

  claim 0 <= old @capacity - @capacity <= sectors.size
  claim if succeeds { result == @capacity }
  claim if @capacity < old @capacity {
    every sector in sectors { (old self).state(sector) != :in_use }
  }

  @check_mounted()
  for sector in sectors {
    if @state_of(sector) is :in_use { fail Problem.in_use(sector) }
  }

  @set_entries(@those_marked(sectors, :free), :released)
  @capacity
}

// Returns those of the sectors that have a mark, in order and once each.
fn Layer.those_marked(self, sectors: [Int], mark: Mark) -> List<Int> {
  proved require every sector in sectors { @state(sector) is not none }
  claim result.size <= sectors.size and result.all_distinct(sector => sector)
  claim every sector: Int {
    result.has(sector) == (sectors.has(sector) and @state(sector) == mark)
  }

  var marked = sectors.filter(sector => mark_of(@mapping.get(sector)) == mark)
  spec listed = marked

  // These steps make the proof several times as fast.
  prove every sector: Int {
    listed.has(sector) == (sectors.has(sector) and @state(sector) == mark)
  }

  marked.sort_by_int(sector => sector)
  prove every sector: Int { marked.has(sector) == listed.has(sector) }
  marked.dedup()
  prove every sector: Int { marked.has(sector) == listed.has(sector) }
  marked
}
