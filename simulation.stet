// A flash chip in memory. It wears out, its data fades, and it can be told when to fail. It panics
// if its driver breaks a rule of the hardware, or raises a block's density.

pub module

import random
import ./flash { Density, Flash, Geometry, PowerLost, Spare, Tag }

pub data Quality {
  // The erases after which a typical block can't be programmed at the chip's full density.
  endurance: Int = 1000,
  // How many times as many erases a block lasts for each bit per cell that it gives up.
  gain: Int = 3,
  // How far a block's endurance may be from the typical one.
  spread_percent: Int = 30,
  // The days in which fading doubles the errors that a page was programmed with.
  retention_days: Int = 730,
  // The reads of a block that disturb it enough to use up all of the error correction.
  read_limit: Int = 100_000,
  seed: Int = 0,
} where endurance >= 1, gain >= 1, 0 <= spread_percent < 100, retention_days >= 1, read_limit >= 1

pub type Defect = cannot_program | cannot_erase

// How far an operation gets when the power is cut during it.
pub type Progress = not_started | halfway | finished

type PowerCut { changes_left: Size, progress: Progress }

type Block {
  density: Density,
  // This block's endurance as a multiple of the typical one.
  strength: F64,
  erases: Int = 0,
  reads: Int = 0,
  programmed: Int = 0,
  can_program: Bool = true,
  can_erase: Bool = true,
}

type Page { spare: Spare = :blank, errors: F32 = 0.0, day: u32 = 0 }

pub type Chip {
  shape: Geometry,
  quality: Quality,
  blocks: List<Block>,
  pages: List<Page>,
  bytes: List<u8>,
  noise: random.Rng,
  today: u32 = 0,
  cut: PowerCut? = none,
  pub readonly has_power: Bool = true,
  // How many times a page has been programmed.
  pub readonly programs: Int = 0,
}

pub fn Chip.new(geometry: Geometry, quality: Quality = Quality {}) -> Chip {
  var noise = random.new(quality.seed)
  spread = F64(quality.spread_percent) / 100.0
  blocks = List.filled_by(geometry.blocks, _ => {
    Block { density: geometry.density, strength: 1.0 + spread * (2.0 * noise.float() - 1.0) }
  })

  pages = List.filled(geometry.pages(), Page {})
  bytes = List.filled(geometry.pages() * geometry.page_size, u8(0))
  Chip { shape: geometry, quality, blocks, pages, bytes, noise }
}

pub fn Chip.density_of(self, block: Int) -> Density { @blocks[block].density }

pub fn Chip.erases_of(self, block: Int) -> Int { @blocks[block].erases }

// Lets time pass, so that stored data fades.
pub fn Chip.wait(edit self, days: u32) { @today += days }

// Ages a block as if it had been erased that many more times. Its data isn't affected.
pub fn Chip.wear(edit self, block: Int, erases: Size) { @blocks[block].erases += erases }

// Makes a block fail from now on, with no warning from its error counts.
pub fn Chip.break_block(edit self, block: Int, defect: Defect) {
  match defect {
    :cannot_program => @blocks[block].can_program = false
    :cannot_erase => @blocks[block].can_erase = false
  }
}

// Sets how many bits of a programmed page are wrong, apart from those that reads have disturbed. It
// fades from there.
pub fn Chip.damage(edit self, block: Int, page: Int, errors: Size) {
  edit damaged = @pages[@index_of(block, page)]
  damaged.errors = F32(errors)
  damaged.day = @today
}

// Makes a page blank and leaves the rest of its block alone, as an erase that's cut off may.
pub fn Chip.erase_page(edit self, block: Int, page: Int) {
  @pages[@index_of(block, page)] = Page {}
  @blocks[block].programmed = min(@blocks[block].programmed, page)
}

// Lets that many more programs, erases and retirements finish, and cuts the power in the next one.
pub fn Chip.cut_power_after(edit self, changes: Size, progress: Progress = :halfway) {
  @cut = PowerCut { changes_left: changes, progress }
}

// Turns the power back on, and cancels a cut that hasn't happened yet.
pub fn Chip.restore_power(edit self) {
  @cut = none
  @has_power = true
}

pub Chip is Flash {
  fn geometry(self) -> Geometry { @shape }

  fn density(self, block: Int) -> Density fails PowerLost {
    @check_power()
    @blocks[block].density
  }

  fn erases(self, block: Int) -> u32 fails PowerLost {
    @check_power()
    u32(min(@blocks[block].erases, u32.max_value()))  // The port lets this be inexact.
  }

  fn read_tag(self, block: Int, page: Int) -> Spare fails PowerLost {
    @check_power()
    @pages[@index_of(block, page)].spare
  }

  fn read(edit self, block: Int, page: Int, edit into: [u8]) -> Int? fails PowerLost {
    @check_power()
    index = @index_of(block, page)
    @blocks[block].reads += 1
    errors = if @pages[index].spare is :tagged(_) { @errors_now(block, index) } else { none }
    if errors is none {
      into.fill(0xa5)  // A driver that overlooks the failure gets nonsense.
    } else {
      into.copy_from(@bytes.chunk(index, @shape.page_size))
    }

    errors
  }

  fn program(edit self, block: Int, page: Int, tag: Tag, bytes: [u8]) -> Int? fails PowerLost {
    index = @index_of(block, page)
    if page != @blocks[block].programmed or @pages[index].spare is not :blank {
      panic("pages are programmed once each, in order")
    }

    progress = @begin_change()
    @programs += 1
    @blocks[block].programmed += 1
    errors = @errors_from_wear(block)
    is_sound = progress is :finished and @blocks[block].can_program
    count = if is_sound { @correctable(errors) } else { none }
    spare: Spare = if count is none { :spoiled } else { :tagged(tag) }
    @pages[index] = Page { spare, errors: F32(errors), day: @today }
    @bytes.chunk(index, @shape.page_size).copy_from(bytes)
    @check_power()
    count
  }

  fn erase(edit self, block: Int, density: Density) -> Bool fails PowerLost {
    if not 1 <= density <= @blocks[block].density { panic("a block is never promoted") }

    progress = @begin_change()
    edit state = @blocks[block]
    edit pages = @pages.chunk(block, @shape.block_pages())
    is_erased = progress is :finished and state.can_erase
    if is_erased {
      pages.fill(Page {})
      state = Block { ..state, density, erases: state.erases + 1, reads: 0, programmed: 0 }
    } else {
      // Some of the old pages survive, and none is fit to program.
      for at, edit page in pages {
        if at % 2 == 0 or page.spare is :blank { page.spare = :spoiled }
      }

      state.programmed = pages.size
    }

    @check_power()
    is_erased
  }

  fn retire(edit self, block: Int) fails PowerLost {
    if @begin_change() is :finished { @blocks[block].density = 0 }
    @check_power()
  }
}

fn Chip.check_power(self) {
  if not @has_power { fail PowerLost {} }
}

// Returns how far this change will get, or fails if it doesn't start.
fn Chip.begin_change(edit self) -> Progress {
  @check_power()
  edit cut = @cut else return :finished
  if cut.changes_left > 0 {
    cut.changes_left -= 1
    return :finished
  }

  @has_power = false
  if cut.progress is :not_started { fail PowerLost {} }
  cut.progress
}

fn Chip.index_of(self, block: Int, page: Int) -> Int {
  if not 0 <= page < @shape.rows * @blocks[block].density {
    panic("the block has no such page at its density")
  }

  block * @shape.block_pages() + page
}

// Errors grow with the square of a block's wear, and vary by a tenth from page to page.
fn Chip.errors_from_wear(edit self, block: Int) -> F64 {
  state = @blocks[block]
  var endurance = F64(@quality.endurance) * state.strength
  for _ in state.density..@shape.density { endurance *= F64(@quality.gain) }
  wear = F64(state.erases) / endurance
  F64(@shape.correctable_bits) * wear * wear * (0.9 + 0.2 * @noise.float())
}

fn Chip.errors_now(self, block: Int, index: Int) -> Int? {
  page = @pages[index]
  fading = F64(@today - page.day) / F64(@quality.retention_days)
  disturbance = F64(@blocks[block].reads) / F64(@quality.read_limit)
  @correctable(F64(page.errors) * (1.0 + fading) + F64(@shape.correctable_bits) * disturbance)
}

fn Chip.correctable(self, errors: F64) -> Int? { errors.floor().to_int(0, @shape.correctable_bits) }
