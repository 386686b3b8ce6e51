// Asks the host for sectors, and takes the ones that it frees and releases.

part of shrinkflash

// The layer would like the host to release some free sectors.
pub data Request {
  sectors: Int,
  // The capacity that will remain if it does.
  capacity_after: Int,
}

// Returns what the layer is asking for, or none while its reserve is large enough.
pub fn Layer.request(self) -> Request? {
  sectors = @reserve.wanted(@capacity, @usable_for_sectors())
  if sectors > 0 { Request { sectors, capacity_after: @capacity - sectors } } else { none }
}

fn Layer.usable_for_sectors(self) -> Size { max(0, @blocks.usable - @ledger.pages()) }

pub fn Layer.state_of(self, sector: Int) -> SectorState fails Problem {
  @check_sector(sector)
  mark_of(@mapping.get(sector))
}

// Discards the data in some sectors, which become free. They still count toward the capacity, and
// can be written again. If this runs out of room or power, only some of them may have been freed.
pub fn Layer.trim(edit self, sectors: [Int]) fails Problem | PowerLost uses Flash {
  @check_mounted()
  for sector in sectors { @check_sector(sector) }

  in_use = @those_marked(sectors, :in_use)
  for group in in_use.chunks_by(sector => @ledger.address_for(sector)) {
    @record(group, :free)
    for sector in group { @place(sector, :empty) }
  }
}

// Gives up free sectors for good, and returns the capacity that remains. If any of them holds data,
// none is released. If this runs out of room or power, only some may have been. It's safe to
// release a sector again, and to release more or fewer than were asked for.
pub fn Layer.release(edit self, sectors: [Int]) -> Int fails Problem | PowerLost uses Flash {
  claim 0 <= old @capacity - @capacity <= sectors.size
  claim if succeeds { result == @capacity }
  claim if @capacity < old @capacity {
    every sector in sectors { (old @mapping.entries).get(sector) is not some(:stored(_)) }
  }

  @check_mounted()
  for sector in sectors {
    if @state_of(sector) is :in_use { fail Problem.in_use(sector) }
  }

  free = @those_marked(sectors, :free)
  groups = free.chunks_by(sector => @ledger.address_for(sector))
  prove groups.sum(group => group.size) == free.size
  for group in groups {
    invariant none_promoted(old @blocks.all, @blocks.all)

    @record(group, :released)
    for sector in group { @place(sector, :released) }
    @capacity -= group.size
  }

  @capacity
}

// Returns those of the sectors that have a mark, in order and once each.
fn Layer.those_marked(self, sectors: [Int], mark: Mark) -> List<Int> {
  claim result.size <= sectors.size

  var marked = sectors.filter(sector => mark_of(@mapping.get(sector)) == mark)
  marked.sort_by_int(sector => sector)
  marked.dedup()
  marked
}

// Saves a new mark for sectors that share a page of the ledger. This may use the working pages,
// because freeing sectors is how a host gets room back.
fn Layer.record(edit self, sectors: [Int], mark: Mark) {
  claim keeps_promises(old self, self)

  address = @ledger.address_for(sectors[0])
  var page = List.filled(@sector_size(), u8(0))
  @ledger.describe(@mapping, address, edit page)
  for sector in sectors { @ledger.set_mark(edit page, sector, mark) }
  loop {
    has_room = @make_room(@reserve.working_pages + 1) or @blocks.free > 0
    if not has_room { fail Problem.no_room }
    if @append(address, page) { return }
  }
}
