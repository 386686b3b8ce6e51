// Saves the ledger, whose layout is in layer/ledger.stet.
//
// A page of it is always filled in afresh from the mapping. A trim or a release saves one page at a
// time, a move saves the page that it would have copied, and a batch saves its pages with its data.

part of shrinkflash

// Frees or releases sectors, saving each page of the ledger before it takes effect.
fn Layer.set_entries(edit self, sectors: [Int], entry: Entry) {
  spec most = if entry is :released { sectors.size } else { 0 }

  proved require not @needs_mount
  proved require entry is not :stored(_)
  proved require every sector in sectors { @state(sector) is some(:free | :in_use) }
  claim none_promoted(old @blocks.all, @blocks.all)
  claim 0 <= old @capacity - @capacity <= most
  claim every sector: Int {
    is_kept(old self, self, sector) or (sectors.has(sector) and @state(sector) == mark_of(entry))
  }

  claim if succeeds {
    every sector in sectors { @state(sector) == mark_of(entry) }
  }

  groups = sectors.chunks_by(sector => @ledger.address_for(sector))
  prove groups.flat_map(group => group) == sectors
  spec var done = 0
  for at, group in groups {
    invariant 0 <= done <= sectors.size and groups[at..].flat_map(rest => rest) == sectors[done..]
    invariant 0 <= old @capacity - @capacity <= min(done, most)
    invariant every i in 0..done { @state(sectors[i]) == mark_of(entry) }
    invariant every sector: Int {
      is_kept(old self, self, sector) or (sectors.has(sector) and @state(sector) == mark_of(entry))
    }

    prove done + group.size <= sectors.size and group == sectors[done..done + group.size]
    @record(group, mark_of(entry))
    @place_all(group, entry)
    @replace_ledger_room()
    spec done += group.size
  }
}

// Saves a new mark for sectors that share a page of the ledger. This may use the working pages,
// because freeing sectors is how a host gets room back.
fn Layer.record(edit self, sectors: [Int], mark: Mark) {
  proved require not @needs_mount
  proved require every sector in sectors { @ledger.covers(@ledger.home_of(sectors[0]), sector) }
  claim keeps_promises(old self, self)
  claim never fails Problem.already_formatted

  address = @ledger.address_for(sectors[0])
  var page = List.filled(@sector_size(), u8(0))
  loop {
    invariant keeps_promises(old self, self)

    if not @find_blank_page() { fail Problem.no_room }
    if @append_ledger(address, edit page, sectors, mark) { return }
  }
}

// Appends a page of the ledger that has each sector's state, or a new mark if it's changing.
fn Layer.append_ledger(
  edit self,
  address: Int,
  edit page: [u8],
  changing: [Int] = [],
  mark: Mark = :free,
  from: Location? = none,
) -> Bool {
  proved require not @needs_mount and address >= @sectors and page.size == @geometry.page_size
  proved require every sector in changing { @ledger.covers(address, sector) }
  claim keeps_promises(old self, self)
  claim before Flash.program(_, _, tag, bytes) {
    tag.address == address and every sector: Int {
      if (old @ledger).covers(address, sector) {
        (old @ledger).says(bytes, sector)
          == if changing.has(sector) { mark } else { (old self).state(sector) }
      }
    }
  }

  @describe_ledger(address, edit page, changing, mark)
  @append(address, page, from: from)
}

// The pages of the ledger that would mark some sectors as free. The sectors have to be in order.
fn Layer.ledger_pages_freeing(self, sectors: [Int]) -> List<BatchPage> {
  proved require every sector in sectors { @state(sector) is not none }
  claim result.size <= sectors.size and every page in result { page.address >= @sectors }

  var pages = List<BatchPage>()
  groups = sectors.chunks_by(sector => @ledger.address_for(sector))
  for group in groups {
    address = @ledger.address_for(group[0])
    var bytes = List.filled(@sector_size(), u8(0))
    @describe_ledger(address, edit bytes, group, :free)
    pages.push(BatchPage { address, bytes })
  }

  pages
}

fn Layer.describe_ledger(self, address: Int, edit page: [u8], changing: [Int], mark: Mark) {
  proved require address >= @sectors and page.size == @geometry.page_size
  proved require every sector in changing { @ledger.covers(address, sector) }
  claim every sector: Int {
    if @ledger.covers(address, sector) {
      @ledger.says(page, sector) == if changing.has(sector) { mark } else { @state(sector) }
    }
  }

  @ledger.describe(@mapping, address, edit page)
  for sector in changing { @ledger.set_mark(edit page, sector, mark) }
}
