// Appends pages to the log, and wins back the room that their old copies take.

part of shrinkflash

// Programs the next blank page, and makes it the live copy of an address. Returns false if the page
// failed, in which case the old copy is still the live one.
fn Layer.append(
  edit self,
  address: Int,
  bytes: [u8],
  is_lost: Bool = false,
  from: Location? = none,
) -> Bool {
  proved require not @needs_mount
  proved require @state(address) != :released
  claim @capacity == old @capacity and none_promoted(old @blocks.all, @blocks.all)
  claim @used == old @used + Int(succeeds and result and (old self).state(address) == :free)
  claim every other: Int { other == address or is_kept(old self, self, other) }
  claim if succeeds and result {
    @state(address) is none
      or (@state(address) == :in_use
        and @content(address) == if is_lost { Content.lost } else { Content.holds(bytes) })
  } else {
    is_kept(old self, self, address)
  }

  claim if Flash.program failed _ { @needs_mount }
  claim before Flash.program(_, _, tag, given) { tag.address == address and given == bytes }

  // No page that holds data is programmed again.
  claim before Flash.program(block, page, _, _) {
    not (old @mapping.entries).has(:stored(Location { block, page }))
  }

  at = @program(address, bytes, if is_lost { :stand_in } else { :single }, from) else return false
  @place(address, :stored(at))
  true
}

// A page stands alone, or in for one that's lost, or is part of a batch, which its last finishes.
type Role = single | stand_in | pending | finishing

// Programs the next blank page, without mapping it. Returns none if the page failed.
fn Layer.program(
  edit self,
  address: Int,
  bytes: [u8],
  role: Role,
  from: Location? = none,
) -> Location? {
  proved require not @needs_mount
  claim keeps_promises(old self, self) and @mapping.entries == old @mapping.entries
  claim identical(@unfinished, old @unfinished) and @batches == old @batches
  claim every at: Location { keeps_page(old self, self, at) }
  claim if succeeds and result is some(at) {
    @blocks.is_written(at) and @has_page(at, address, bytes, role is :stand_in)
  }

  claim if succeeds and (result is none or role is :pending) { stored_only_pending(@batches) }
  claim if Flash.program failed _ { @needs_mount }
  claim before Flash.program(_, _, tag, given) { tag.address == address and given == bytes }

  // No page that holds data is programmed again.
  claim before Flash.program(block, page, _, _) {
    not (old @mapping.entries).has(:stored(Location { block, page }))
  }

  at = @blocks.take_page() else panic("the caller made room")
  Block { sequence, is_tired, .. } = @blocks.all[at.block]
  tag = Tag {
    address: u32(address),
    is_lost: role is :stand_in,
    sequence,
    is_tired,
    sectors: u32(@sectors),
    batches: @batches + Int(role is :finishing),
    is_pending: role is :pending,
    moved_from: from.map(original => u32(@blocks.number_of(original))),
  }

  @needs_mount = true
  errors = @pages.program(at, tag, bytes)
  @needs_mount = false
  @note_program(at.block, errors)
  if errors is none { return none }

  if at.page == 0 { @level_wear(at.block) }
  at
}

// Appends a page of the ledger that has each sector's state, or a new mark if it's changing.
fn Layer.append_ledger(
  edit self,
  address: Int,
  edit page: [u8],
  changing: [Int] = [],
  mark: Mark = :free,
  from: Location? = none,
) -> Bool {
  proved require not @needs_mount and address >= @sectors and page.size == @geometry.page_size
  proved require every sector in changing { @ledger.covers(address, sector) }
  claim keeps_promises(old self, self)
  claim before Flash.program(_, _, tag, bytes) {
    tag.address == address and every sector: Int {
      if (old @ledger).covers(address, sector) {
        (old @ledger).says(bytes, sector)
          == if changing.has(sector) { mark } else { (old self).state(sector) }
      }
    }
  }

  @describe_ledger(address, edit page, changing, mark)
  @append(address, page, from: from)
}

fn Layer.describe_ledger(self, address: Int, edit page: [u8], changing: [Int], mark: Mark) {
  proved require address >= @sectors and page.size == @geometry.page_size
  proved require every sector in changing { @ledger.covers(address, sector) }
  claim every sector: Int {
    if @ledger.covers(address, sector) {
      @ledger.says(page, sector) == if changing.has(sector) { mark } else { @state(sector) }
    }
  }

  @ledger.describe(@mapping, address, edit page)
  for sector in changing { @ledger.set_mark(edit page, sector, mark) }
}

// Changes an entry of the mapping, and keeps the live pages and the counts of sectors in step.
fn Layer.place(edit self, address: Int, entry: Entry) {
  proved require if entry is :stored(at) { @blocks.is_written(at) }
  claim @mapping.entries == (old @mapping.entries).with_item_at(address, entry)
  claim @capacity
    == old @capacity
      + Int((old self).state(address) == :released)
      - Int(@state(address) == :released)
  claim @used
    == old @used - Int((old self).state(address) == :in_use) + Int(@state(address) == :in_use)
  claim same_states(old @blocks.all, @blocks.all)
  claim every at: Location { @blocks.is_written(at) == (old @blocks).is_written(at) }

  before = @mapping.get(address)
  if before is :stored(at) { @blocks.remove_live(at) }
  if entry is :stored(at) { @blocks.add_live(at) }
  if before is :empty and entry is :stored(_) { @unsaved.note_stored(address) }
  if address < @sectors {
    @used += Int(entry is :stored(_)) - Int(before is :stored(_))
    @capacity -= Int(entry is :released) - Int(before is :released)
  }

  @mapping.set(address, entry)
}

// Collects blocks until that many pages are blank, or returns false if it can't. This ends because
// each collection either gains pages or finds a block that's failing.
fn Layer.make_room(edit self, pages: Int) -> Bool {
  proved require not @needs_mount
  claim keeps_promises(old self, self)
  claim never fails Problem.no_room
  claim never fails Problem.already_formatted

  @prepare_to_store()
  while @blocks.free < pages {
    block = @blocks.cheapest() else return false
    if @blocks.all[block].live > @blocks.free or not @can_spare(block) { return false }
    @collect(block)
  }

  true
}

// Makes room for one page, or failing that, settles for one of the working pages. Returns false if
// no page is blank.
fn Layer.find_blank_page(edit self) -> Bool {
  proved require not @needs_mount
  claim keeps_promises(old self, self)
  claim never fails Problem.no_room
  claim if succeeds { result == (@blocks.free > 0) }

  @make_room(@reserve.working_pages + 1) or @blocks.free > 0
}

// Moves a closed block's live pages and then erases it. If failures use up the room first, the
// block keeps the rest of its pages.
fn Layer.collect(edit self, block: Int, may_downgrade: Bool = true) {
  proved require not @needs_mount
  claim keeps_promises(old self, self)
  claim never fails Problem.no_room
  claim never fails Problem.already_formatted

  if @move_live_pages(block) { @recycle(block, may_downgrade) }
}

// Returns false if the blank pages run out first.
fn Layer.move_live_pages(edit self, block: Int) -> Bool {
  proved require not @needs_mount
  claim keeps_promises(old self, self)
  claim never fails Problem.no_room
  claim never fails Problem.already_formatted
  claim if succeeds and result { @blocks.all[block].live == 0 }
  claim before Flash.program(_, _, tag, _) { old @used > 0 or tag.address >= old @sectors }

  var at = Location { block, page: 0 }, buffer = List.filled(@sector_size(), u8(0))
  while @blocks.all[block].live > 0 {
    // This step keeps the proof steady.
    invariant keeps_promises(old self, self)

    if @blocks.free == 0 { return false }
    if @blocks.is_live(at) { @move(at, edit buffer) } else { at.page += 1 }
  }

  true
}

fn Layer.recycle(edit self, block: Int, may_downgrade: Bool) {
  proved require not @needs_mount
  proved require 0 <= block < @blocks.all.size
  proved require every entry in @mapping.entries { not entry.is_in(block) }
  claim before Flash.erase(erased, _) { erased == block }
  claim before Flash.retire(retired) { retired == block }
  claim if succeeds { was_erased_or_retired(block) }
  claim if fails { @needs_mount }  // The chip may now have a lower density than the one on record.
  claim keeps_promises(old self, self)
  claim every at: Location { at.block == block or keeps_page(old self, self, at) }

  @needs_mount = true
  @pages.forget(block)
  @blocks.recycle(block, may_downgrade)
  @needs_mount = false
  _ = @due.swap_remove(block)
  _ = @unfinished.swap_remove(block)
}

// Makes one attempt to move a live page. One that can't be read is replaced by a page that says so,
// since otherwise its sector would seem to be free.
fn Layer.move(edit self, from: Location, edit buffer: [u8]) {
  proved require buffer.size == @geometry.page_size
  proved require not @needs_mount
  claim keeps_promises(old self, self)
  claim never fails Problem.no_room
  claim before Flash.program(_, _, tag, _) { old @used > 0 or tag.address >= old @sectors }

  :tagged(tag) = @pages.read_tag(from) else fail Problem.corrupt
  if tag.address >= @mapping.size or @mapping.get(tag.address) != :stored(from) {
    fail Problem.corrupt
  }

  if tag.address < @sectors {
    is_lost = not @read_page(from, edit buffer) or tag.is_lost
    _ = @append(tag.address, buffer, is_lost, from)

    // This step keeps the proof quick.
    prove is_kept(old self, self, tag.address)
  } else {
    // A ledger page overrides every page that's older. A mere copy would call a sector free that
    // has been written since.
    _ = @append_ledger(tag.address, edit buffer, from: from)
  }
}
