// Asks the host for sectors, and takes the ones that it frees and releases.

part of shrinkflash

// The layer would like the host to release some free sectors.
pub data Request {
  sectors: Int,
  // The capacity that will remain if it does.
  capacity_after: Int,
}

// Returns what the layer is asking for, or none while its reserve is large enough.
pub fn Layer.request(self) -> Request? {
  spec usable = @usable_for_sectors()

  // A host that agrees can fill what remains. One that isn't asked could even lose a block first.
  claim if result is some(asked) {
    0 < asked.sectors == @capacity - asked.capacity_after
      and 0 <= asked.capacity_after <= @reserve.safe_limit(usable)
  } else {
    usable < @reserve.block_pages or @capacity <= @reserve.safe_limit(usable - @reserve.block_pages)
  }

  claim result is not none or @capacity <= @reserve.safe_limit(usable)

  sectors = @reserve.wanted(@capacity, @usable_for_sectors())
  if sectors > 0 { Request { sectors, capacity_after: @capacity - sectors } } else { none }
}

fn Layer.usable_for_sectors(self) -> Size { max(0, @blocks.usable - @ledger.pages()) }

pub fn Layer.state_of(self, sector: Int) -> SectorState fails Problem {
  claim if succeeds { @state(sector) == result } else { @state(sector) is none }

  @check_sector(sector)
  mark_of(@mapping.get(sector))
}

// Discards the data in some sectors, which become free. They still count toward the capacity, and
// can be written again. If this runs out of room or power, only some of them may have been freed.
pub fn Layer.trim(edit self, sectors: [Int]) fails Problem | PowerLost uses Flash {
  claim every sector: Int {
    is_kept(old self, self, sector)
      or (sectors.has(sector) and (old self).state(sector) == :in_use and @state(sector) == :free)
  }

  claim if succeeds {
    every sector in sectors { @state(sector) is some(:free | :released) }
  }

  @check_mounted()
  for sector in sectors { @check_sector(sector) }

  @set_entries(@those_marked(sectors, :in_use), :empty)
}

// Gives up free sectors for good, and returns the capacity that remains. If any of them holds data,
// none is released. If this runs out of room or power, only some may have been. It's safe to
// release a sector again, and to release more or fewer than were asked for.
pub fn Layer.release(edit self, sectors: [Int]) -> Int fails Problem | PowerLost uses Flash {
  claim every sector: Int {
    is_kept(old self, self, sector)
      or (sectors.has(sector) and (old self).state(sector) == :free and @state(sector) == :released)
  }

  claim if succeeds {
    every sector in sectors { @state(sector) == :released }
  }

  claim if succeeds {
    old @capacity - @capacity == range_list(0, @sectors)
      .count(sector => sectors.has(sector) and (old self).state(sector) == :free)
  } by {
    count_released(old self, self, sectors, @sectors)
  }

  claim 0 <= old @capacity - @capacity <= sectors.size
  claim if succeeds { result == @capacity }
  claim if @capacity < old @capacity {
    every sector in sectors { (old self).state(sector) != :in_use }
  }

  @check_mounted()
  for sector in sectors {
    if @state_of(sector) is :in_use { fail Problem.in_use(sector) }
  }

  @set_entries(@those_marked(sectors, :free), :released)
  @capacity
}

// Frees or releases sectors, saving each page of the ledger before it takes effect.
fn Layer.set_entries(edit self, sectors: [Int], entry: Entry) {
  spec most = if entry is :released { sectors.size } else { 0 }

  proved require not @needs_mount
  proved require entry is not :stored(_)
  proved require every sector in sectors { @state(sector) is some(:free | :in_use) }
  claim none_promoted(old @blocks.all, @blocks.all)
  claim 0 <= old @capacity - @capacity <= most
  claim every sector: Int {
    is_kept(old self, self, sector) or (sectors.has(sector) and @state(sector) == mark_of(entry))
  }

  claim if succeeds {
    every sector in sectors { @state(sector) == mark_of(entry) }
  }

  groups = sectors.chunks_by(sector => @ledger.address_for(sector))
  prove groups.flat_map(group => group) == sectors
  spec var done = 0
  for at, group in groups {
    invariant 0 <= done <= sectors.size and groups[at..].flat_map(rest => rest) == sectors[done..]
    invariant 0 <= old @capacity - @capacity <= min(done, most)
    invariant every i in 0..done { @state(sectors[i]) == mark_of(entry) }
    invariant every sector: Int {
      is_kept(old self, self, sector) or (sectors.has(sector) and @state(sector) == mark_of(entry))
    }

    prove done + group.size <= sectors.size and group == sectors[done..done + group.size]
    @record(group, mark_of(entry))
    @place_all(group, entry)
    @replace_ledger_room()
    spec done += group.size
  }
}

fn Layer.place_all(edit self, sectors: [Int], entry: Entry) {
  proved require entry is not :stored(_)
  proved require every sector in sectors {
    @state(sector) is not none and (entry is :released or @state(sector) != :released)
  }

  claim same_states(old @blocks.all, @blocks.all)
  claim if sectors.all_distinct(sector => sector) {
    @used == old @used - sectors.count(sector => (old self).state(sector) == :in_use)
  }

  claim 0 <= old @capacity - @capacity <= if entry is :released { sectors.size } else { 0 }
  claim every sector: Int {
    if sectors.has(sector) {
      @state(sector) == mark_of(entry)
    } else {
      is_kept(old self, self, sector) and @content(sector) == (old self).content(sector)
    }
  }

  for done, sector in sectors {
    invariant every other: Int {
      if sectors[..done].has(other) {
        @state(other) == mark_of(entry)
      } else {
        is_kept(old self, self, other) and @content(other) == (old self).content(other)
      }
    }

    invariant if sectors.all_distinct(other => other) {
      @used == old @used - sectors[..done].count(other => (old self).state(other) == :in_use)
    }

    @place(sector, entry)
  }
}

// Returns those of the sectors that have a mark, in order and once each.
fn Layer.those_marked(self, sectors: [Int], mark: Mark) -> List<Int> {
  proved require every sector in sectors { @state(sector) is not none }
  claim result.size <= sectors.size and result.all_distinct(sector => sector)
  claim every sector: Int {
    result.has(sector) == (sectors.has(sector) and @state(sector) == mark)
  }

  var marked = sectors.filter(sector => mark_of(@mapping.get(sector)) == mark)
  spec listed = marked

  // These steps make the proof several times as fast.
  prove every sector: Int {
    listed.has(sector) == (sectors.has(sector) and @state(sector) == mark)
  }

  marked.sort_by_int(sector => sector)
  prove every sector: Int { marked.has(sector) == listed.has(sector) }
  marked.dedup()
  prove every sector: Int { marked.has(sector) == listed.has(sector) }
  marked
}

// Saves a new mark for sectors that share a page of the ledger. This may use the working pages,
// because freeing sectors is how a host gets room back.
fn Layer.record(edit self, sectors: [Int], mark: Mark) {
  proved require not @needs_mount
  proved require every sector in sectors { @ledger.covers(@ledger.home_of(sectors[0]), sector) }
  claim keeps_promises(old self, self)
  claim never fails Problem.already_formatted

  address = @ledger.address_for(sectors[0])
  var page = List.filled(@sector_size(), u8(0))
  loop {
    invariant keeps_promises(old self, self)

    if not @find_blank_page() { fail Problem.no_room }
    if @append_ledger(address, edit page, sectors, mark) { return }
  }
}

// Wins back the page that a record took, if blank ones are running out. Once the only dead pages
// are in tired blocks, that means erasing one whose downgrade has to wait.
fn Layer.replace_ledger_room(edit self) {
  proved require not @needs_mount
  claim keeps_promises(old self, self)

  if not @make_room(@reserve.last_pages()) { _ = @collect_most_dead() }
}
