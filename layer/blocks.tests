import ../simulation { Chip }

const small = Geometry { blocks: 3, rows: 2, page_size: 1 }

with Flash = Chip.new(small)

fn new_blocks() -> Blocks {
  Blocks.new(small, List.filled(3, Block { state: :erased, density: 3 }))
}

// Fills the next block, and leaves its first pages live.
fn Blocks.fill(edit self, live: Int) -> Int {
  loop {
    at = @take_page() else panic("a block is erased")
    if at.page < live { @add_live(at) }
    if @all[at.block].state is :closed { return at.block }
  }
}

test "pages are taken in order until none is left" {
  var blocks = new_blocks()
  for n in 0..18 {
    expect blocks.free == 18 - n
    expect blocks.take_page() == Location { block: n / 6, page: n % 6 }
  }

  expect blocks.take_page() is none and blocks.free == 0
}

test "closing the open block gives up its blank pages" {
  var blocks = new_blocks()
  _ = blocks.take_page()
  blocks.close(1)
  expect blocks.free == 17
  blocks.close(0)
  expect blocks.free == 12 and blocks.take_page() == Location { block: 1, page: 0 }
}

test "a tired block loses one bit per cell at each erase, and is then retired" {
  var blocks = new_blocks()
  for density in [2, 1, 0] {
    while blocks.free > 0 { _ = blocks.fill(0) }
    blocks.mark_tired(0)
    blocks.mark_tired(0)
    expect blocks.usable == 12 + 2 * density and Flash.density(0) == density + 1
    blocks.recycle(0)
    expect blocks.free == 2 * density and Flash.density(0) == density
  }

  expect blocks.all[0].state is :retired and blocks.cheapest() == 1
}

test "a block whose downgrade is put off keeps its size for now" {
  var blocks = new_blocks()
  blocks.mark_tired(blocks.fill(0))
  blocks.recycle(0, may_downgrade: false)
  expect Flash.density(0) == 3 and blocks.free == 18 and blocks.usable == 16
  expect blocks.next_size(0) == 4
}

test "a block that can't be erased is retired" {
  var blocks = new_blocks()
  Flash.break_block(blocks.fill(0), :cannot_erase)
  blocks.recycle(0)
  expect Flash.density(0) == 0 and blocks.usable == 12 and blocks.free == 12
}

test "the cheapest block is judged by the pages that it will give" {
  var blocks = new_blocks()
  _ = blocks.fill(6)
  expect blocks.cheapest() is none

  _ = blocks.fill(3)
  _ = blocks.fill(4)
  expect blocks.cheapest() == 1
  blocks.mark_tired(1)  // Now it's 3 copies for 4 pages, against 4 for 6.
  expect blocks.cheapest() == 2
  blocks.remove_live(Location { block: 1, page: 0 })
  expect blocks.cheapest() == 1 and blocks.all.map(block => block.live) == [6, 2, 4]
}

test "at every pair of densities, the block with fewer copies for each page is the cheaper" {
  geometry = Geometry { blocks: 2, rows: 3, page_size: 1, density: 4 }
  (first, second) = (each(1..=4), each(1..=4))
  for first_live in 0..3 * first {
    for second_live in 0..3 * second {
      all = [first, second].map(density => Block { state: :erased, density })
      var blocks = Blocks.new(geometry, all)
      _ = blocks.fill(first_live)
      _ = blocks.fill(second_live)

      // A tie goes to the block that was filled first.
      is_second_cheaper = second_live * first < first_live * second
      expect blocks.cheapest() == Int(is_second_cheaper)
    }
  }
}
