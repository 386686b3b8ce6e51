import random
import ../flash { Flash, Geometry, Spare, Tag }
import ../shrinkflash { Layer }
import ../simulation { Chip }
import ./helpers { copies_of, fill, get, put, small }

with Flash = Chip.new(small)

test "a sector reads as zeros until it's written, and then as its last write" {
  var layer = Layer.format()
  expect get(edit layer, 5) == 0
  put(edit layer, 5, 11)
  put(edit layer, 5, 12)
  expect get(edit layer, 5) == 12 and get(edit layer, 6) == 0 and layer.used == 1
}

test "a bad sector number or buffer is refused" {
  var layer = Layer.format(), misfit = List.filled(each(0, 7, 9), u8(0))
  sector = each(Int.min_value(), -1, layer.sectors, Int.max_value())
  expect get(edit layer, sector) fails :no_such_sector(_)
  expect put(edit layer, sector, 1) fails :no_such_sector(_)
  expect layer.write(0, misfit) fails :wrong_size
  expect layer.read(0, edit misfit) fails :wrong_size
}

test "formatting never destroys data" {
  var layer = Layer.format()
  put(edit layer, 0, 1)
  expect Layer.format() fails :already_formatted
  expect get(edit layer, 0) == 1
}

test "a chip with no room for a reserve can't be formatted" {
  with Flash = Chip.new(Geometry { ..small, blocks: each(1, 7) }) {
    expect Layer.format() fails :too_small
  }
}

test "a full device can be overwritten many times" {
  var layer = Layer.format(), rng = random.new(1)
  var expected = List.filled_by(layer.sectors, sector => 1000 + sector)
  fill(edit layer)
  for value in 0..5000 {
    sector = rng.below(layer.sectors)
    put(edit layer, sector, value)
    expected[sector] = value
  }

  for sector, value in expected { expect get(edit layer, sector) == value }
}

test "a lost sector is reported, even after it's been moved, until it's written again" {
  var layer = Layer.format()
  fill(edit layer)
  (block, page) = copies_of(3)[0]
  Flash.damage(block, page, 41)
  expect get(edit layer, 3) fails :unreadable(3)

  var rng = random.new(1)
  for _ in 0..2000 { put(edit layer, rng.between(4, layer.sectors - 1), 1) }
  expect Flash.erases_of(block) > 0
  expect get(edit layer, 3) fails :unreadable(3)
  put(edit layer, 3, 9)
  expect get(edit layer, 3) == 9
}

test "an unreadable sector leaves zeros in the buffer, and not what the chip put there" {
  var layer = Layer.format(), buffer = [u8(0xff); 8]
  put(edit layer, 3, 33)
  (block, page) = copies_of(3)[0]
  Flash.damage(block, page, 41)
  expect layer.read(3, edit buffer) fails :unreadable(3)
  expect buffer == [0; 8]
}

test "a page whose tag doesn't name the sector is never given as its data" {
  var layer = Layer.format(), buffer = [u8(0xff); 8]
  put(edit layer, 3, 33)
  another = Tag { address: 4, sequence: 1, sectors: u32(layer.sectors) }
  Flash.read_tag.answer_next(each(Spare.tagged(another), :spoiled, :blank))
  expect layer.read(3, edit buffer) fails :unreadable(3)
  expect buffer == [0; 8] and get(edit layer, 3) == 33
}

test "a write that the chip fails is tried again in another block" {
  var layer = Layer.format()
  put(edit layer, 0, 1)
  for block in 0..3 { Flash.break_block(block, :cannot_program) }
  put(edit layer, 1, 2)
  expect get(edit layer, 0) == 1 and get(edit layer, 1) == 2
}

test "when no block can be programmed, writes are refused and reads continue" {
  var layer = Layer.format()
  fill(edit layer)
  for block in 0..small.blocks { Flash.break_block(block, :cannot_program) }
  for sector in 0..layer.sectors {
    expect put(edit layer, sector, 1) fails :no_room
    expect get(edit layer, sector) == 1000 + sector
  }
}
