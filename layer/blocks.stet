// The state of every block: its density, which of its pages are live, and where writing goes next.
// No other module erases a block or changes its density.

import bitset { BitSet }
import ../flash { Density, Flash, Geometry }
import ./mapping { Location }
import ./ranking { Rank, Ranking }

// Every density divides this, so that costs per page compare exactly as whole numbers.
const cost_scale = 12

// One block at a time is open for writing. A closed one takes no more pages until it's erased.
pub type State = erased | open | closed | retired

pub data Block {
  state: State,
  density: Density,
  // A tired block gives up one bit per cell when it's next erased.
  is_tired: Bool = false,
  // Some of its data is unreadable, or close to it.
  is_fading: Bool = false,
  live: Size = 0,
  erases: Int = 0,
  // Blocks are numbered in the order they're opened, so a higher number means newer data.
  sequence: Int = 0,
}

pub fn Block.next_density(self) -> Density {
  if @is_tired and @density > 0 { @density - 1 } else { @density }
}

pub type Blocks {
  pub readonly geometry: Geometry,
  pub readonly all: List<Block>,
  live_pages: BitSet = BitSet.new(),
  // Erased blocks are used in turn, which spreads the wear.
  erased: Deque<Int> = Deque(),
  // Has each closed block that will still hold pages once it's erased.
  ranking: Ranking,
  // The open block's first blank page.
  pub readonly head: Location? = none,
  pub readonly sequence: Int = 0,
  // The pages that can be programmed without erasing anything.
  pub readonly free: Int = 0,
  // The pages that are blank or dead.
  pub readonly not_live: Int = 0,
  // The pages that the chip will have once its tired blocks have been downgraded.
  pub readonly usable: Int = 0,
}
  claim are_possible(@all, @geometry)
  claim if @head is some(head) {
    @all.get(head.block) is some(block)
      and block.state is :open
      and 0 <= head.page < @geometry.rows * block.density
  }
  claim every block in @erased.items() { @all.get(block) is some(it) and it.state is :erased }
  claim @erased.items().all_distinct(block => block)
  claim every pub method { none_promoted(old @all, @all) }
  claim every pub method except [mark_tired] { none_newly_tired(old @all, @all) }
  claim every pub method { @geometry == old @geometry }
  claim every pub method { @usable <= old @usable }
  claim every pub method except [add_live, remove_live] { same_live(old @all, @all) }

  // Only `recycle` makes a page fit to be programmed again. `reopen` is for pages that never were.
  claim every pub method except [recycle, reopen] {
    every at: Location {
      if (old self).is_written(at) { @is_written(at) }
    }
  }

pub spec fn are_possible(all: [Block], geometry: Geometry) -> Bool {
  all.size == geometry.blocks and every block in all {
    block.density <= geometry.density and (block.density > 0 or block.state is :retired)
  }
}

// Whether a page has been handed out since its block was erased, so that it may hold data.
pub spec fn Blocks.is_written(self, at: Location) -> Bool {
  block = @all.get(at.block) else return false
  end = match block.state {
    :closed => @geometry.rows * block.density
    :open => if @head is some(head) and head.block == at.block { head.page } else { 0 }
    :erased | :retired => 0
  }

  0 <= at.page < end
}

pub spec fn same_states(before: [Block], after: [Block]) -> Bool {
  after.size == before.size and every i, block in before {
    after[i].state == block.state
      and after[i].density == block.density
      and after[i].sequence == block.sequence
  }
}

pub spec fn same_live(before: [Block], after: [Block]) -> Bool {
  after.size == before.size and every i, block in before { after[i].live == block.live }
}

pub spec fn none_promoted(before: [Block], after: [Block]) -> Bool {
  after.size == before.size and every i, block in before { after[i].density <= block.density }
}

pub spec fn none_newly_tired(before: [Block], after: [Block]) -> Bool {
  after.size == before.size and every i, block in before { block.is_tired or not after[i].is_tired }
}

// Starts from blocks that have no live pages, and none of which is open.
pub fn Blocks.new(geometry: Geometry, take all: List<Block>) -> Blocks {
  require all.size == geometry.blocks
  proved require are_possible(all, geometry)
  claim result.all == all and result.geometry == geometry

  var blocks = Blocks { geometry, all, ranking: Ranking.new(geometry.blocks) }
  for block in 0..geometry.blocks {
    invariant every erased in blocks.erased.items() { erased < block }

    blocks.usable += blocks.next_size(block)
    blocks.not_live += blocks.size_of(block)
    blocks.sequence = max(blocks.sequence, blocks.all[block].sequence)
    if blocks.all[block].state is :erased { blocks.add_erased(block) }
    blocks.rerank(block)
  }

  blocks
}

pub fn Blocks.size_of(self, block: Int) -> Int { @geometry.rows * @all[block].density }

// The pages that a block will have once it has been erased.
pub fn Blocks.next_size(self, block: Int) -> Int { @geometry.rows * @all[block].next_density() }

// The blank pages that aren't in the open block.
fn Blocks.erased_pages(self) -> Int {
  if @head is some(head) { @free - (@size_of(head.block) - head.page) } else { @free }
}

pub fn Blocks.free_outside(self, block: Int) -> Int {
  if @all[block].state is :open { @erased_pages() } else { @free }
}

// Whether a block's live pages would fit in the blank pages of the others.
pub fn Blocks.can_empty(self, block: Int) -> Bool { @all[block].live <= @free_outside(block) }

// Uses up the next blank page, which the caller has to program. Returns none if there isn't one.
pub fn Blocks.take_page(edit self) -> Location? {
  claim if result is some(at) { not (old self).is_written(at) and @is_written(at) }

  at = @head else try @open_next()
  if at.page + 1 == @size_of(at.block) {
    @close(at.block)
  } else {
    @free -= 1
    @head = Location { ..at, page: at.page + 1 }
  }

  at
}

fn Blocks.open_next(edit self) -> Location? {
  block = try @erased.pop_front()
  @sequence += 1
  @all[block].state = :open
  @all[block].sequence = @sequence
  @head = Location { block, page: 0 }
  @head
}

// Opens a closed block again, at its first blank page.
pub fn Blocks.reopen(edit self, at: Location) {
  require @head is none and @all[at.block].state is :closed
  proved require @is_written(at)
  claim every other: Location {
    if (old self).is_written(other) and (other.block != at.block or other.page < at.page) {
      @is_written(other)
    }
  }

  @free += @size_of(at.block) - at.page
  @head = at
  @all[at.block].state = :open
  @rerank(at.block)
}

// Whether one page was programmed after another.
pub fn Blocks.is_newer(self, a: Location, b: Location) -> Bool {
  (@all[a.block].sequence, a.page) > (@all[b.block].sequence, b.page)
}

// If this is the open block, gives up the blank pages that it has left.
pub fn Blocks.close(edit self, block: Int) {
  if @head is some(head) and head.block == block {
    @free -= @size_of(block) - head.page
    @head = none
    @all[block].state = :closed
    @rerank(block)
  }
}

pub fn Blocks.add_live(edit self, at: Location) {
  claim @all == (old @all).with_item_at(at.block, Block {
    ..old @all[at.block],
    live: old @all[at.block].live + 1,
  })

  if not @live_pages.add(@number_of(at)) { panic("a page holds one sector") }
  @count_live(at.block, 1)
}

pub fn Blocks.remove_live(edit self, at: Location) {
  claim @all == (old @all).with_item_at(at.block, Block {
    ..old @all[at.block],
    live: old @all[at.block].live - 1,
  })

  if not @live_pages.remove(@number_of(at)) { panic("a mapped page is live") }
  @count_live(at.block, -1)
}

pub fn Blocks.is_live(self, at: Location) -> Bool { @live_pages.has(@number_of(at)) }

pub fn Blocks.number_of(self, at: Location) -> Int { at.block * @geometry.block_pages() + at.page }

// Returns the page that has a number, if it's in a closed block.
pub fn Blocks.closed_page(self, number: u32) -> Location? {
  claim if result is some(at) { @is_written(at) }

  pages = @geometry.block_pages()
  at = Location { block: number / pages, page: number % pages }
  block = try @all.get(at.block)
  if block.state is :closed and at.page < @size_of(at.block) { at } else { none }
}

fn Blocks.count_live(edit self, block: Int, change: Int) {
  @all[block].live += change
  @not_live -= change
  @rerank(block)
}

pub fn Blocks.mark_tired(edit self, block: Int) {
  @usable -= @next_size(block)
  @all[block].is_tired = true
  @usable += @next_size(block)
  @rerank(block)
}

pub fn Blocks.mark_fading(edit self, block: Int) { @all[block].is_fading = true }

// Returns the closed block that takes the least copying for each page that erasing it gives, or
// none if no block would give more pages than it takes.
pub fn Blocks.cheapest(self) -> Int? {
  block = try @ranking.lowest()
  if @all[block].live < @next_size(block) { block } else { none }
}

// The pages that have been used up in a block, but aren't live. Collecting it wins those back.
pub fn Blocks.dead_pages(self, block: Int) -> Int {
  Block { state, live, .. } = @all[block]
  if @head is some(head) and head.block == block { return head.page - live }
  if state is :closed { @size_of(block) - live } else { 0 }
}

// Returns the block with the most dead pages, of those whose live ones have room to move. Unlike
// `cheapest`, this ignores downgrades, may give the open block, and has to look at every block.
pub fn Blocks.most_dead(self) -> Int? {
  var best: Int? = none, most = 0
  for block in 0..@all.size {
    if @dead_pages(block) > most and @can_empty(block) {
      best = block
      most = @dead_pages(block)
    }
  }

  best
}

// Returns a closed block that has no live page, and will still hold pages once it's erased.
pub fn Blocks.all_dead_except(self, kept: Set<Int>) -> Int? {
  claim if result is some(found) {
    @all.get(found) is some(block) and block.live == 0 and not kept.has(found)
  }

  for number, block in @all {
    is_dead = block.state is :closed and block.live == 0
    if is_dead and @next_size(number) > 0 and not kept.has(number) { return number }
  }

  none
}

// The blocks that are neither erased nor retired.
pub fn Blocks.written(self) -> List<Int> {
  claim every number, block in @all { result.has(number) == (block.state is :open | :closed) }
  claim result.all_distinct(block => block) and every block in result { 0 <= block < @all.size }

  var found = List<Int>()
  for number, block in @all {
    invariant every earlier in found { 0 <= earlier < number }

    if block.state is :open | :closed { found.push(number) }
  }

  found
}

fn Blocks.rerank(edit self, block: Int) {
  it = @all[block]
  density = it.next_density()
  if it.state is :closed and density > 0 {
    @ranking.set(block, Rank { cost: it.live * (cost_scale / density), sequence: it.sequence })
  } else {
    @ranking.remove(block)
  }
}

// Erases a closed block, at a lower density if it's tired. It's retired if it has no lower density
// or can't be erased. If the downgrade is put off, the block stays tired. Retiring a block leaves
// its pages as they are, so it's erased even then.
pub fn Blocks.recycle(edit self, block: Int, may_downgrade: Bool = true) {
  require @all[block].state is :closed and @all[block].live == 0
  proved require 0 <= block < @all.size and @all[block].live == 0

  claim before Flash.erase(erased, density) {
    erased == block and density <= old @all[block].density
  }

  claim before Flash.retire(retired) { retired == block }
  claim every at: Location {
    if at.block != block { @is_written(at) == (old self).is_written(at) }
  }

  // A block that isn't tired keeps its density, unless it can't be erased.
  claim before Flash.erase(_, density) {
    old @all[block].is_tired or density == old @all[block].density
  }

  claim before Flash.retire(_) {
    old @all[block].is_tired or Flash.erase(block, _) returned false
  }

  // No block is retired with data in it, unless it can't be erased.
  claim before Flash.retire(_) { Flash.erase(block, _) returned _ }
  claim if succeeds {
    Flash.erase(block, _) returned true or Flash.retire(block) returned _
  }

  // The density that's remembered is the one that the chip was given.
  claim if succeeds and @all[block].density > 0 {
    Flash.erase(block, @all[block].density) returned true
  }

  before = @all[block]
  density = if may_downgrade { before.next_density() } else { before.density }
  is_tired = before.is_tired and not may_downgrade
  if density == 0 { _ = Flash.erase(block, before.density) }
  if density > 0 and Flash.erase(block, density) {
    @all[block] = Block { state: :erased, density, is_tired, erases: before.erases + 1 }
    @add_erased(block)
  } else {
    Flash.retire(block)
    @usable -= @next_size(block)
    @all[block] = Block { state: :retired, density: 0 }
  }

  @not_live -= @geometry.rows * before.density - @size_of(block)
  @rerank(block)
}

fn Blocks.add_erased(edit self, block: Int) {
  proved require @all.get(block) is some(it)
    and it.state is :erased
    and not @erased.items().has(block)

  @erased.push_back(block)
  @free += @size_of(block)
}
