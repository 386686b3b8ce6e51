// A wipe leaves none of the host's data on the chip.

import random
import ../flash { Flash, Geometry, PowerLost }
import ../shrinkflash { Layer }
import ../simulation { Chip }
import ./chips { even, tire_until_refused, tired_erases }
import ./helpers { all_pages, contents, copies_of, fill, get, has_data, is_as_filled, numbers, put }
import ./helpers { small, writes_of }

with Flash = Chip.new(small, even)

// This goes by the bytes and not the tags. The tests write numbers from 1000 up, and a page of the
// ledger is all zeros once its sectors are free.
fn reads_only_zeros() -> Bool {
  var bytes = [u8(0); 8]
  for (block, page) in all_pages() {
    if Flash.read(block, page, edit bytes) is not none and bytes != [0; 8] { return false }
  }

  true
}

fn expect_wiped(edit layer: Layer) {
  expect not has_data(layer.sectors) and reads_only_zeros()
  expect layer.used == 0 and contents(edit layer) == List.filled(416, 0)

  var mounted = Layer.mount()
  expect mounted.used == 0 and contents(edit mounted) == List.filled(416, 0)
}

fn changes() -> Int {
  Flash.programs + Flash.erase.calls.size + Flash.retire.calls.size
}

fn expect_nothing_to_wipe(edit layer: Layer) {
  before = changes()
  expect layer.wipe() == layer.request()
  expect changes() == before
}

test "a wipe empties a full chip" {
  var layer = Layer.format()
  fill(edit layer)
  expect has_data(layer.sectors) and not reads_only_zeros()
  expect layer.wipe() is none
  expect_wiped(edit layer)
}

test "a wipe erases every version of the data, and the device is then ready for its next user" {
  var layer = Layer.format(), rng = random.new(1)
  fill(edit layer)
  for n in 0..2000 { put(edit layer, rng.below(416), 2000 + n) }
  _ = layer.batch(writes_of(numbers(200, 212), 5000), [])
  layer.trim(numbers(0, 100))
  _ = layer.wipe()
  expect_wiped(edit layer)

  put(edit layer, 7, 6007)
  _ = layer.batch(writes_of([8, 9], 6000), [])
  expected = List.filled_by(416, n => if 7 <= n <= 9 { 6000 + n } else { 0 })
  expect layer.used == 3 and contents(edit layer) == expected
  var mounted = Layer.mount()
  expect mounted.used == 3 and contents(edit mounted) == expected

  if each(false, true) { layer = mounted }
  fill(edit layer)
  expect is_as_filled(edit layer)
}

test "a wipe erases what was trimmed, and does nothing if no data is on the chip" {
  var layer = Layer.format()
  expect_nothing_to_wipe(edit layer)

  fill(edit layer)
  layer.trim(numbers(0, 416))
  if each(false, true) { layer = Layer.mount() }
  _ = layer.wipe()
  expect_wiped(edit layer)

  expect_nothing_to_wipe(edit layer)
  layer = Layer.mount()
  expect_nothing_to_wipe(edit layer)
}

test "a wipe works while writes are refused, and returns the request" {
  var (chip, layer) = tire_until_refused(small)
  with Flash = take chip {
    request = layer.wipe()
    expect request is not none and request == layer.request()
    expect_wiped(edit layer)
    expect_nothing_to_wipe(edit layer)
    put(edit layer, 0, 1)
    expect get(edit layer, 0) == 1
  }
}

test "not even a lossy mount brings back a sector, though it was unreadable" {
  var layer = Layer.format()
  fill(edit layer)
  (lost_block, lost_page) = copies_of(3)[0]
  Flash.damage(lost_block, lost_page, 41)
  expect get(edit layer, 3) fails :unreadable(3)
  _ = layer.wipe()
  expect get(edit layer, 3) == 0

  for (block, page) in all_pages() {
    if Flash.read_tag(block, page) is not :blank { Flash.damage(block, page, 41) }
  }

  expect Layer.mount_lossy().used == 0
}

test "a block that can't be erased is retired, and the wipe goes on" {
  var layer = Layer.format()
  fill(edit layer)
  (broken, _) = copies_of(100)[0]
  Flash.break_block(broken, :cannot_erase)
  _ = layer.wipe()
  expect Flash.density(broken) == 0 and layer.blocks_at(0) == 1 and layer.blocks_at(3) == 47
  expect_wiped(edit layer)
}

test "released sectors stay released, and what they held is erased" {
  var layer = Layer.format()
  fill(edit layer)
  layer.trim([5, 400])
  _ = layer.release([5, 400])
  _ = layer.wipe()
  expect not has_data(layer.sectors)
  for restarts in 0..2 {
    if restarts > 0 { layer = Layer.mount() }
    expect layer.capacity == 414 and layer.used == 0
    expect [5, 400].all(sector => layer.state_of(sector) == :released)
  }
}

test "the pages of a batch that didn't happen are erased too" {
  var layer = Layer.format()
  Flash.cut_power_after(3)
  expect layer.batch(writes_of(numbers(0, 12), 1000), []) fails PowerLost(_)
  Flash.restore_power()
  layer = Layer.mount()
  expect layer.used == 0 and has_data(layer.sectors)
  _ = layer.wipe()
  expect_wiped(edit layer)
}

test "the next user doesn't inherit a damaged ledger" {
  var layer = Layer.format()
  for sector in 32..43 { _ = layer.release([sector]) }
  put(edit layer, 100, 1100)

  // Block 0 has nothing but the ledger, and no sector that this page covers is in use.
  Flash.damage(0, 0, 41)
  if each(false, true) { layer = Layer.mount_lossy() }
  _ = layer.wipe()
  expect Layer.mount().capacity == 405
}

test "a trimmed sector counts as data even if its only page is lost" {
  var layer = Layer.format()
  put(edit layer, 0, 1000)
  layer.trim([0])
  Flash.damage(0, 1, 41)
  _ = layer.wipe()
  expect_wiped(edit layer)
}

test "a page with no tag counts as data just if the chip can read it" {
  var layer = Layer.format()
  Flash.cut_power_after(0)
  expect put(edit layer, 0, 1000) fails PowerLost(_)
  Flash.restore_power()
  layer = Layer.mount()
  expect Flash.read_tag(0, 1) is :spoiled
  expect_nothing_to_wipe(edit layer)

  // The simulated chip never reads such a page, but a real one may.
  Flash.read.answer_next(some(0))
  _ = layer.wipe()
  expect Flash.read_tag(0, 1) is :blank
}

test "a page that fails during a wipe gives the next one nothing to do" {
  var layer = Layer.format()
  fill(edit layer)
  Flash.break_block(each(0..small.blocks), :cannot_program)
  _ = layer.wipe()
  expect_wiped(edit layer)
  expect_nothing_to_wipe(edit layer)
}

test "a tired block is downgraded, and is erased even if that retires it" {
  density = each(1, 3)
  with Flash = Chip.new(Geometry { ..small, density }, even) {
    Flash.wear(0, tired_erases)
    var layer = Layer.format()
    put(edit layer, 0, 1000)
    _ = layer.wipe()
    expect Flash.density(0) == density - 1 and Flash.erases_of(0) == tired_erases + 1
  }
}

test "a wipe that finds no data leaves a damaged ledger, and a patrol mends it" {
  var layer = Layer.format()
  fill(edit layer)
  _ = layer.wipe()
  for (block, page) in all_pages() {
    if Flash.read_tag(block, page) is not :blank { Flash.damage(block, page, 41) }
  }

  layer = Layer.mount_lossy()
  expect layer.wipe() succeeds
  expect Layer.mount() fails :ledger_damaged
  _ = layer.patrol()
  expect Layer.mount() succeeds
}
