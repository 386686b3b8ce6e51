import ../flash { Flash, PowerLost, Spare, Tag }
import ../shrinkflash { Layer }
import ../simulation { Chip, Progress }
import ./chips { even, tired_erases }
import ./helpers { copies_of, fill, get, is_as_filled, page_of, put, small }

with Flash = Chip.new(small, even)

test "a restart keeps data, trims and releases" {
  var before = Layer.format()
  fill(edit before)
  before.trim([1, 2, 3])
  _ = before.release([2])
  put(edit before, 3, 33)
  put(edit before, 4, 44)

  var layer = Layer.mount()
  expect [0, 1, 3, 4].map(sector => get(edit layer, sector)) == [1000, 0, 33, 44]
  expect layer.state_of(2) == :released and layer.sectors == before.sectors
  expect layer.capacity == layer.sectors - 1 and layer.used == layer.sectors - 2
}

test "a format that's cut off either happened or can be tried again" {
  progress = each(Progress.all)
  expect Layer.mount() fails :not_formatted
  Flash.cut_power_after(0, progress)
  expect Layer.format() fails PowerLost {}
  Flash.restore_power()

  var layer = if progress is :finished { Layer.mount() } else { Layer.format() }
  fill(edit layer)
  layer = Layer.mount()
  expect is_as_filled(edit layer)
}

test "after a power cut, the old layer can read but has to be replaced to change anything" {
  var layer = Layer.format()
  put(edit layer, 0, 1)
  Flash.cut_power_after(0)
  expect put(edit layer, 0, 2) fails PowerLost {}
  Flash.restore_power()
  expect get(edit layer, 0) == 1
  expect put(edit layer, 0, 2) fails :needs_mount
  expect layer.trim([0]) fails :needs_mount
  expect layer.release([1]) fails :needs_mount
  expect layer.patrol() fails :needs_mount
  expect layer.patrol_block(0) fails :needs_mount
  expect layer.wipe() fails :needs_mount
}

test "a block that was found tired is downgraded despite a restart" {
  Flash.wear(0, tired_erases)
  var layer = Layer.format()
  for sector in 0..11 { put(edit layer, sector, 1) }
  expect Flash.density_of(0) == 3

  layer = Layer.mount()
  put(edit layer, 20, 1)
  expect Flash.density_of(0) == 2 and Layer.mount().blocks_at(2) == 1
}

test "a battery that keeps dying doesn't use up the room" {
  var layer = Layer.format()
  fill(edit layer)
  for round in 0..400 {
    Flash.cut_power_after(round % 3)
    for n in 0..3 {
      sector = (round * 37 + n * 101) % layer.sectors
      put(edit layer, sector, 1000 + sector) catch PowerLost(_) { break }
    }

    Flash.restore_power()
    layer = Layer.mount()
  }

  expect is_as_filled(edit layer)
  fill(edit layer)
}

test "a damaged ledger is reported, and a lossy mount saves the data and mends it" {
  var layer = Layer.format()
  fill(edit layer)
  layer.trim([1])
  (block, page) = copies_of(layer.sectors).last() else panic("the trim wrote one")
  Flash.damage(block, page, 41)
  expect Layer.mount() fails :ledger_damaged

  layer = Layer.mount_lossy()
  put(edit layer, 1, 1001)
  layer = Layer.mount()
  expect is_as_filled(edit layer)
}

test "tags that this layer didn't write are refused" {
  sectors = u32(Layer.format().sectors)
  tag = each(
    Tag { address: 0xffff_ffff, sequence: 2, sectors },
    Tag { address: 0, sequence: 2, sectors: 0xffff_ffff },
    Tag { address: 0, sequence: 2, sectors: 0 },
    Tag { address: 0, sequence: Int.max_value(), sectors },
    Tag { address: 0, sequence: -1, sectors },
    Tag { address: 0, sequence: 2, sectors, batches: -1 },
    Tag { address: 0, sequence: 2, sectors, batches: Int.max_value() },
  )

  _ = Flash.program(5, 0, tag, page_of(0))
  expect Layer.mount() fails :corrupt
}

test "a chip that claims more sectors than it has pages is refused" {
  _ = Flash.program(0, 0, Tag { address: 0, sequence: 1, sectors: 577 }, page_of(0))
  expect Layer.mount() fails :corrupt
}

test "a ledger page whose bits aren't marks is reported, and is mended after a lossy mount" {
  var layer = Layer.format()
  put(edit layer, 0, 1)
  sectors = u32(layer.sectors)
  _ = Flash.program(0, 2, Tag { address: sectors, sequence: 1, sectors }, [0xff; 8])
  expect Layer.mount() fails :ledger_damaged

  layer = Layer.mount_lossy()
  put(edit layer, 100, 2)
  layer = Layer.mount()
  expect get(edit layer, 0) == 1 and layer.used == 2 and layer.capacity == layer.sectors
}

test "writing goes on in the same block after a restart" {
  _ = Layer.format()
  for sector in 0..11 {
    var layer = Layer.mount()
    put(edit layer, sector, 1)
    expect copies_of(sector) == [(0, sector + 1)]
  }
}

test "a density above the chip's own is refused" {
  Flash.density.answer_next(4)
  expect Layer.format() fails :corrupt
}

test "a block is kept if a live page's tag can't be read as it's moved" {
  var layer = Layer.format()
  fill(edit layer)
  Flash.damage(1, 0, 30)
  tag = Tag { address: 0, sequence: 1, sectors: 1 }
  beyond = Tag { ..tag, address: 0xffff_ffff }
  Flash.read_tag.answer_next(each(Spare.spoiled, :tagged(tag), :tagged(beyond)))

  expect layer.patrol_block(1) fails :corrupt
  expect Flash.erase never called and is_as_filled(edit layer)
}

test "a sector that the ledger says is in use can't silently go missing" {
  var layer = Layer.format()
  fill(edit layer)
  layer.trim([0])
  expect Flash.erase(copies_of(20)[0].0, 3)
  expect Layer.mount() fails :ledger_damaged
}

test "after a cut in an erase, the old layer can't raise the density that the chip was given" {
  progress = each(Progress.all)
  Flash.wear(0, tired_erases)
  var layer = Layer.format()
  for sector in 0..11 { put(edit layer, sector, 1) }

  // The patrol moves the block's 12 pages, and then erases it at a lower density.
  Flash.cut_power_after(12, progress)
  expect layer.patrol_block(0) fails PowerLost {}
  expect Flash.erase(0, 2) called
  Flash.restore_power()

  expect put(edit layer, 20, 2) fails :needs_mount
  expect layer.patrol() fails :needs_mount
  expect Flash.erase.calls.size == 1 and get(edit layer, 10) == 1
  expect Layer.mount().blocks_at(2) == Int(progress is :finished)
}

test "a block whose erase only reached its first pages doesn't bring old data back" {
  var layer = Layer.format()
  for value in 1..=2 {
    for sector in 0..23 { put(edit layer, sector, value) }
  }

  // Block 1 has the first copies of sectors 11 to 22, so it could have been collected.
  for page in 0..3 { Flash.erase_page(1, page) }
  layer = Layer.mount()
  for sector in 100..104 { put(edit layer, sector, 3) }

  layer = Layer.mount()
  for sector in 0..23 { expect get(edit layer, sector) == 2 }
}

test "a block whose first page is spoiled is still known to be the newest" {
  var layer = Layer.format()
  for _ in 0..11 { put(edit layer, 0, 1) }
  Flash.cut_power_after(0)
  expect put(edit layer, 0, 2) fails PowerLost {}
  Flash.restore_power()

  // The layer leaves such a block alone, but its age has to be found from any page that has a tag.
  _ = Flash.program(1, 1, Tag { address: 0, sequence: 2, sectors: u32(layer.sectors) }, page_of(3))
  layer = Layer.mount()
  expect get(edit layer, 0) == 3
}

test "a restart may forget that a block is tired, until the block shows it again" {
  var layer = Layer.format()
  for _ in 0..10 { put(edit layer, 0, 1) }
  Flash.wear(0, tired_erases)
  put(edit layer, 0, 1)  // This is the block's last page, so no tag can say what it showed.

  layer = Layer.mount()
  for (erases, density) in [(tired_erases + 1, 3), (tired_erases + 2, 2)] {
    while Flash.erases_of(0) < erases { put(edit layer, 0, 1) }
    expect Flash.density_of(0) == density
  }
}

test "a pending page only counts once a tag says that its batch was finished" {
  var layer = Layer.format()
  put(edit layer, 0, 1)
  (tag, is_finished) = (Tag { address: 0, sequence: 1, sectors: 416 }, each(false, true))
  _ = Flash.program(0, 2, Tag { ..tag, is_pending: true }, page_of(2))
  if is_finished {
    _ = Flash.program(0, 3, Tag { ..tag, address: 1, batches: 1 }, page_of(2))
  }

  // Later pages don't change the verdict, even once the one that finished the batch is gone.
  for _ in 0..30 {
    layer = Layer.mount()
    expect get(edit layer, 0) == if is_finished { 2 } else { 1 }
    for _ in 0..50 { put(edit layer, 1, 3) }
  }
}

test "writing doesn't go on in a block of unfinished pages, whose erase may have been cut off" {
  _ = Layer.format()
  tag = Tag { address: 0, sequence: 2, sectors: 416, is_pending: true }
  for page in 0..3 { _ = Flash.program(1, page, tag, page_of(1)) }
  Flash.erase_page(1, 1)

  var layer = Layer.mount()
  put(edit layer, 5, 2)
  expect copies_of(5) == [(2, 0)] and layer.used == 1
}

test "a count of batches that falls within a block is refused" {
  _ = Layer.format()
  tag = Tag { address: 0, sequence: 1, sectors: 416 }
  _ = Flash.program(0, 1, Tag { ..tag, batches: 1 }, page_of(1))
  _ = Flash.program(0, 2, tag, page_of(2))
  expect Layer.mount() fails :corrupt
}

test "writing doesn't go on in a block with a gap, which only an erase that was cut off leaves" {
  var layer = Layer.format()
  for sector in 0..3 { put(edit layer, 0, sector) }
  Flash.erase_page(0, 1)

  layer = Layer.mount()
  put(edit layer, 5, 2)
  expect copies_of(5) == [(1, 0)] and get(edit layer, 0) == 2
}
