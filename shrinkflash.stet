// A flash layer that gives worn blocks a second life at lower density, and negotiates a smaller
// capacity with its host as they fade.
//
// Every call that reaches the chip needs a provider of the Flash port, and a Layer has to be given
// the same chip each time.

pub module

part layer/batches, layer/collection, layer/health, layer/last_pages, layer/log, layer/mounting
part layer/negotiation, layer/placing, layer/promises, layer/reading, layer/recording, layer/room
part layer/thresholds, layer/undoing, layer/wiping, proofs/layer

import ./flash { Density, Flash, Geometry, PowerLost, Tag }
import ./layer/blocks { Block, Blocks, none_newly_tired, none_promoted, same_states }
import ./layer/ledger { Ledger, Mark, mark_of }
import ./layer/mapping { Entry, Location, Mapping }
import ./layer/pages { Pages, keeps_faults }
import ./layer/reserve { Reserve }
import ./layer/unsaved { Unsaved }

pub data Policy {
  // A block is downgraded once a newly programmed page needs this much of the error correction.
  tired_percent: Int = 50,
  // A block's data is moved once a page of it needs this much, and if a new page does, the block
  // takes no more. It has to be at least 20 above `tired_percent`. Otherwise blocks would give out
  // before they were downgraded, and leave a healthy chip read-only. For the same reason, `format`
  // fails if the two come to the same number of whole bits.
  fading_percent: Int = 75,
  // The share of the chip that's held back, on top of a few blocks. More means less copying.
  spare_percent: Int = 12,
}
  where 0 < tired_percent <= fading_percent <= 100,
    fading_percent - tired_percent >= 20,
    0 <= spare_percent < 100

// A sector is free, released or in use.
pub type SectorState = Mark

pub type Problem =
  | no_such_sector(Int)
  | no_such_block(Int)
  | wrong_size
  | released(Int)
  | in_use(Int)
  | unreadable(Int)
  | no_room
  | too_small
  | already_formatted
  | not_formatted
  | needs_mount
  | ledger_damaged
  | corrupt
  | batch_too_large
  | named_twice(Int)
  | equal_thresholds

Problem is Shown {
  fn text(self) -> Text {
    match self {
      :no_such_sector(sector) => "there's no sector {sector}"
      :no_such_block(block) => "there's no block {block}"
      :wrong_size => "the buffer isn't the size of a sector"
      :released(sector) => "sector {sector} has been released"
      :in_use(sector) => "sector {sector} holds data, so it can't be released"
      :unreadable(sector) => "the data in sector {sector} is lost"
      :no_room => "the flash has no safe room left to write in"
      :too_small => "the flash is too small to hold a sector and its reserve"
      :already_formatted => "the flash is already formatted"
      :not_formatted => "the flash isn't formatted"
      :needs_mount => "the flash lost power during a change, and has to be mounted again"
      :ledger_damaged => "the record of which sectors are free or released is damaged"
      :corrupt => "the flash has a tag or a density that this layer didn't give it"
      :batch_too_large => "the batch names more sectors than a new block has pages"
      :named_twice(sector) => "the batch names sector {sector} twice"
      :equal_thresholds =>
        "the policy's two thresholds come to the same number of bits on this chip"
    }
  }
}

pub unique type Layer {
  geometry: Geometry,
  policy: ProofOnly<Policy>,
  thresholds: Thresholds,
  reserve: Reserve,
  blocks: Blocks,
  mapping: Mapping,
  ledger: Ledger,
  unsaved: Unsaved,
  pages: Pages = Pages.new(),
  // The blocks whose data should be moved soon, even if that gains no room.
  due: Set<Int> = Set(),
  // How many batches have been finished on this chip.
  batches: Int = 0,
  // The blocks that have pages of a batch which hasn't been finished.
  unfinished: Set<Int> = Set(),
  // A power cut, a batch or closing a block early may have taken some of the last pages. Only
  // layer/last_pages.stet touches this, and `secure_blank_pages` says when it's acted on.
  owes_last_pages: Bool = false,
  // Reads may have disturbed the open block. That's so at first, since the chip doesn't say how
  // often it has been read. Only layer/reading.stet touches this, and it's acted on at that time
  // too.
  may_be_read_out: Bool = true,
  // Only moves from before the mount can have been cut off, so only those are undone. `program`
  // clears this at the layer's own first move, and `undo_cut_off_moves` does nothing from then on.
  may_undo_moves: Bool = true,
  // This is set while the chip is being changed, so it stays set if the power fails then. There's
  // no telling how far the change got, but every mapped page is intact, so reads can go on.
  needs_mount: Bool = false,
  // Sectors are numbered from 0 to one less than this, which never changes.
  pub readonly sectors: Int,
  // The sectors that haven't been released.
  pub readonly capacity: Int,
  // The sectors that hold data.
  pub readonly used: Int = 0,
}
  // The parts are all for the same chip and the same sectors.
  claim @blocks.geometry == @geometry
  claim @mapping.blocks == @geometry.blocks
  claim @mapping.block_pages == @geometry.rows * @geometry.density
  claim @ledger.page_size == @geometry.page_size
  claim @ledger.sectors == @sectors and @sectors <= @mapping.size
  claim every sector in 0..@sectors { @ledger.home_of(sector) < @mapping.size }
  claim every method {
    @ledger == old @ledger and @mapping.size == old @mapping.size
  }

  // It takes the policy's share of the error correction to reach either threshold.
  claim 100 * @thresholds.tired >= @policy.tired_percent * @geometry.correctable_bits
  claim @thresholds.fading >= @thresholds.tired

  // The mapping only names pages that have been programmed, and not erased since.
  claim every entry in @mapping.entries {
    if entry is :stored(at) { @blocks.is_written(at) }
  }

  // A block's count of live pages is the number of addresses that map to it.
  claim every number, block in @blocks.all {
    block.live == @mapping.entries.count(entry => entry.is_in(number))
  }

  // Moves can be undone just until this layer makes one.
  claim @may_undo_moves != @pages.has_moved

  // The counts that a host sees are those of the mapping.
  claim @capacity == @mapping.entries[..@sectors].count(entry => entry is not :released)
  claim @used == @mapping.entries[..@sectors].count(entry => entry is :stored(_))

  // These cover a call that's added later too, unless it's listed and says what it changes.
  claim every pub method except [release] { @capacity == old @capacity }
  claim every pub method except [write, trim, release, batch, wipe] {
    keeps_sectors(old self, self)
  }
  claim every pub method { none_promoted(old @blocks.all, @blocks.all) }
  claim every method { keeps_faults(old @pages, @pages) }
  claim every method {
    @reserve == old @reserve and @blocks.usable <= old @blocks.usable
  }

  // Only a batch leaves pages unfinished, and a mount finds them.
  claim every method except [batch, store_batch, program_batch, replay_block] {
    if (old @unfinished).is_empty() { @unfinished.is_empty() }
  }

  // Only a failure sets this, and nothing clears it.
  claim every method {
    if succeeds or old @needs_mount { @needs_mount == old @needs_mount }
  }

// Nothing erases or retires a block but `Layer.recycle`, which needs one that no address maps to.
claim never uses Blocks.recycle except [Layer.recycle]
claim never uses Flash.erase except [Blocks.recycle]
claim never uses Flash.retire except [Blocks.recycle]

// Only `program` programs a page. It and `recycle` need a layer that hasn't had a change cut off.
claim never uses Flash.program except [Pages.program]
claim never uses Pages.program except [Layer.program]

// Only a new page's errors make a block tired, as it's programmed or as a mount finds in its tags.
claim never uses Blocks.mark_tired except [Layer.note_program, Layer.replay_block]
claim never uses Layer.note_program except [Layer.program]

pub fn Layer.sector_size(self) -> Int { @geometry.page_size }

// The bytes of memory that the mapping takes.
pub fn Layer.mapping_size(self) -> Size { @mapping.size_in_bytes() }

// How many blocks store that many bits per cell, where 0 counts the retired ones.
pub fn Layer.blocks_at(self, density: Density) -> Int {
  @blocks.all.count(block => block.density == density)
}

// Fills a buffer with a sector's data. A free sector reads as zeros. This never changes the chip,
// so data that it finds to be fading is moved by a later call.
pub fn Layer.read(edit self, sector: Int, edit into: [u8]) fails Problem | PowerLost uses Flash {
  claim not fails Problem.no_room and not fails Problem.needs_mount
  claim leaves_chip_alone()
  claim none_newly_tired(old @blocks.all, @blocks.all) and @blocks.usable == old @blocks.usable
  claim if succeeds and @is_chip_faithful() {
    match (old self).content(sector) {
      :zeros => every byte in into { byte == 0 }
      :holds(bytes) => into == bytes
      :unseen => true
      :lost | :absent => false
    }
  }

  // It only fails for a reason.
  claim if fails Problem(problem) {
    match problem {
      :no_such_sector(_) => @state(sector) is none
      :released(_) => @state(sector) == :released
      :wrong_size => into.size != @geometry.page_size
      :unreadable(_) => @may_be_lost(sector) or (old self).content(sector) is :lost | :unseen
      else => false
    }
  }

  @check_transfer(sector, into.size)
  if @mapping.get(sector) is :stored(at) {
    if @load(sector, at, edit into) { return }
    into.fill(0)
    fail Problem.unreadable(sector)
  }

  into.fill(0)
}

// Returns false if the page's data is lost.
fn Layer.load(edit self, address: Int, at: Location, edit into: [u8]) -> Bool {
  @read_page(at, edit into)
    and @pages.read_tag(at) is :tagged(tag)
    and tag.address == address
    and not tag.is_lost
}

// Stores a sector's data, which is on the chip when this returns. While the layer would like the
// host to release sectors, each write returns its request. A write that begins with no request is
// only refused if failing blocks have used up the blank pages.
pub fn Layer.write(edit self, sector: Int, bytes: [u8]) -> Request? fails Problem | PowerLost
    uses Flash {
  claim if succeeds {
    @state(sector) == :in_use and @content(sector) == :holds(bytes)
  }

  // No write succeeds that would leave more in use than was safe when it began.
  claim if (old self).usable_for_sectors() returns usable {
    fails or @used <= @reserve.safe_limit(usable)
  }

  // A host that hasn't been asked for sectors is only refused if no blank page is left.
  claim if fails Problem.no_room and (old self).request() returns asked {
    asked is not none or @blocks.free <= 0
  }

  claim if succeeds { result == @request() }
  claim if fails { keeps_sectors(old self, self) }
  claim every other: Int { other == sector or is_kept(old self, self, other) }
  claim if (old self).state(sector) == :released { fails Problem.released(sector) }

  @check_transfer(sector, bytes.size)
  @check_mounted()
  was_asked = @request() is not none
  _ = @tend()
  used_after = if @mapping.get(sector) is :empty { @used + 1 } else { @used }
  loop {
    invariant keeps_promises(old self, self)

    // With no request, the whole capacity was safe when this write began. It may then find enough
    // tired blocks to use up the reserve, but the host has had no chance to give way.
    has_room = if was_asked {
      used_after <= @reserve.safe_limit(@usable_for_sectors())
        and @make_room(@reserve.working_pages + 1)
    } else {
      @find_blank_page()
    }

    if not has_room { fail Problem.no_room }
    if @append(sector, bytes) {
      prove @used <= @capacity
      return @request()
    }
  }
}

fn Layer.check_transfer(self, sector: Int, size: Size) {
  if @state_of(sector) is :released { fail Problem.released(sector) }
  if size != @sector_size() { fail Problem.wrong_size }
}

fn Layer.check_sector(self, sector: Int) {
  if not 0 <= sector < @sectors { fail Problem.no_such_sector(sector) }
}

fn Layer.check_mounted(self) {
  if @needs_mount { fail Problem.needs_mount }
}
