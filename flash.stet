// What the layer needs from a flash chip. simulation.stet has a chip that provides it.

pub module

// The bits that each cell of a block stores. A block whose density is 0 is retired.
pub type Density = Int where 0 <= it <= 4

pub data Geometry {
  blocks: Int,
  // The rows of cells in a block. A row holds one page for each bit of the block's density.
  rows: Int,
  // The bytes of data in a page, which holds one of the host's sectors.
  page_size: Int,
  // The density of a new block.
  density: Density = 3,
  // The most wrong bits in a page that the chip's error correction can repair.
  correctable_bits: u32 = 40,
}
  where blocks >= 1,
    rows >= 1,
    page_size >= 1,
    density >= 1,
    correctable_bits >= 1,
    // A tag numbers sectors in 32 bits.
    blocks <= (1 << 32) / rows / density

// The pages in a block that has never been downgraded.
pub fn Geometry.block_pages(self) -> Int { @rows * @density }

// The pages in a new chip.
pub fn Geometry.pages(self) -> Int { @blocks * @block_pages() }

// The layer's label for a page, which the chip stores beside the data without interpreting it.
pub data Tag {
  // Which of the layer's logical pages this is a copy of.
  address: u32,
  // The page stands in for one whose data couldn't be read.
  is_lost: Bool = false,
  // How many blocks had been opened for writing, counting this one.
  sequence: Int,
  // The block had already been found to need a lower density.
  is_tired: Bool = false,
  // How many sectors the chip was formatted with.
  sectors: u32,
  // How many batches had been finished, counting one that this page finishes. This and the next
  // two fields have to read as their defaults in a tag that was stored before they were added.
  batches: Int = 0,
  // The page is part of a batch, and only counts if some tag has a higher number of batches.
  is_pending: Bool = false,
  // The page that this one was moved from, if it was. Every block is numbered at its full size.
  moved_from: u32? = none,
}

pub type Spare = blank | spoiled | tagged(Tag)

// The chip didn't answer. A program or an erase may have been done in full, in part or not at all.
pub data PowerLost {}

PowerLost is Shown {
  fn text(self) -> Text { "the flash chip lost power" }
}

pub port Flash {
  geometry() readonly -> Geometry

  // The chip remembers each block's density without power, as it would a bad-block mark.
  density(block: Int) readonly -> Density fails PowerLost

  // It also remembers how often each has been erased. This only guides wear leveling, so it needn't
  // be exact.
  erases(block: Int) readonly -> u32 fails PowerLost

  // Reads a page's tag, which has stronger protection than its data and doesn't fade. A page is
  // spoiled if a program or an erase of it didn't finish, and is blank only if it can be
  // programmed. An erase that's cut off may leave each page blank, spoiled or as it was.
  read_tag(block: Int, page: Int) readonly -> Spare fails PowerLost

  // Returns how many bits had to be corrected, or none if the page is beyond repair. Reads may add
  // errors to all of a block's pages alike, even the blank ones, until it's erased.
  read(block: Int, page: Int, edit into: [u8]) -> Int? fails PowerLost

  // Programs a block's first blank page, verifies it, and only then stores the tag. Returns how
  // many bits were wrong, or none if it failed and spoiled the page.
  program(block: Int, page: Int, tag: Tag, bytes: [u8]) -> Int? fails PowerLost

  // Makes a block blank, and then sets its density. Returns false if the block can't be erased.
  erase(block: Int, density: Density) -> Bool fails PowerLost

  // Sets a block's density to 0.
  retire(block: Int) fails PowerLost
}
