// A batch changes all of its sectors or none.

import random
import ../flash { Flash, PowerLost }
import ../shrinkflash { Layer, Write }
import ../simulation { Chip, Progress }
import ./chips { even }
import ./helpers { contents, copies_of, fill, get, numbers, put, small, writes_of }

with Flash = Chip.new(small, even)

test "a batch writes some sectors and trims others" {
  var layer = Layer.format()
  expect layer.sectors == 416 and layer.max_batch_size() == 12
  before = Flash.programs
  expect layer.batch(writes_of(numbers(0, 12), 100), []) is none
  expect Flash.programs == before + 12 and layer.used == 12

  expect layer.batch(writes_of([0, 20], 200), [1, 2, 30]) is none
  for restarts in 0..2 {
    if restarts > 0 { layer = Layer.mount() }
    expect layer.used == 11 and [0, 1, 2, 20].map(n => get(edit layer, n)) == [200, 0, 0, 220]
    for sector in 3..12 { expect get(edit layer, sector) == 100 + sector }
  }
}

test "a batch with bad input, or with nothing to do, programs nothing" {
  var layer = Layer.format()
  _ = layer.release([400])
  (before, good) = (Flash.programs, writes_of([0], 1))
  expect layer.batch(writes_of(numbers(0, 13), 1), []) fails :batch_too_large
  expect layer.batch(writes_of(numbers(0, 7), 1), numbers(7, 13)) fails :batch_too_large
  expect layer.batch(writes_of([5, 5], 1), []) fails :named_twice(5)
  expect layer.batch(writes_of([5], 1), [5]) fails :named_twice(5)
  expect layer.batch([], [5, 5]) fails :named_twice(5)
  expect layer.batch(writes_of([0, 416], 1), []) fails :no_such_sector(416)
  expect layer.batch(good, [-1]) fails :no_such_sector(-1)
  expect layer.batch(writes_of([0, 400], 1), []) fails :released(400)
  expect layer.batch(good + [Write { sector: 1, bytes: [0; 7] }], []) fails :wrong_size

  expect layer.batch([], []) is none and layer.batch([], [400, 7]) is none
  expect Flash.programs == before and layer.used == 0 and layer.state_of(400) == :released
}

test "a batch with bad input, or with nothing to do, moves no data that's due to be moved" {
  var layer = Layer.format()
  put(edit layer, 3, 1)
  Flash.damage(0, 1, 30)
  expect get(edit layer, 3) == 1
  expect layer.batch(writes_of([5], 1), [5]) fails :named_twice(5)
  expect layer.batch([], [7]) is none
  expect Flash.programs == 2 and Flash.erase never called

  _ = layer.batch(writes_of([5], 1), [])
  expect Flash.erases_of(0) == 1
}

test "whichever change the power is cut in, the first mount shows all or none, for good" {
  set_time_limit(120s)
  (progress, changes) = (each(Progress.all), each(0..80))
  var layer = Layer.format(), rng = random.new(1)
  fill(edit layer)
  for value in 0..2000 { put(edit layer, rng.below(416), 2000 + value) }

  (writes, trims) = (List.filled_by(8, n => 5 + 50 * n), [1, 101, 201, 301])
  before = contents(edit layer)
  var after = copy before
  for sector in writes { after[sector] = 9000 + sector }
  for sector in trims { after[sector] = 0 }

  Flash.cut_power_after(changes, progress)
  _ = layer.batch(writes_of(writes, 9000), trims) catch PowerLost(_) { none }
  was_cut = not Flash.has_power
  expect was_cut or changes >= 12
  expect not was_cut or changes < 79  // So every change has had its turn.
  Flash.restore_power()
  expect contents(edit layer) == if was_cut { before } else { after }
  if was_cut { expect layer.batch([], []) fails :needs_mount }

  layer = Layer.mount()
  var shown = contents(edit layer)
  expect shown == after or (was_cut and shown == before)

  _ = layer.batch(writes_of([6, 7], 0), [])
  (shown[6], shown[7]) = (6, 7)
  for n in 0..=2000 {
    if n % 50 == 0 {
      layer = Layer.mount()
      expect contents(edit layer)[..360] == shown[..360]
    }

    put(edit layer, rng.between(360, 415), n)
  }
}

test "losing any one page of a batch only costs that sector" {
  var layer = Layer.format()
  fill(edit layer)
  before = Flash.programs
  _ = layer.batch(writes_of(numbers(10, 18), 2000), [])
  expect Flash.programs == before + 8

  lost = each(10..18)
  (block, page) = copies_of(lost).last() else panic("the batch wrote one")
  Flash.damage(block, page, 41)
  for _ in 0..2 {
    layer = Layer.mount()
    expect get(edit layer, lost) fails :unreadable(_)
    for sector in 10..18 {
      expect sector == lost or get(edit layer, sector) == 2000 + sector
    }

    _ = layer.patrol()
  }
}

test "losing a batch's page of the ledger is reported, and a lossy mount shows all its writes" {
  var layer = Layer.format()
  fill(edit layer)
  _ = layer.batch(writes_of([10, 11, 300], 2000), [12])
  (block, page) = copies_of(layer.sectors).last() else panic("the batch wrote one")
  Flash.damage(block, page, 41)
  expect Layer.mount() fails :ledger_damaged

  layer = Layer.mount_lossy()
  expect [10, 11, 300, 12].map(sector => get(edit layer, sector)) == [2010, 2011, 2300, 1012]
}
