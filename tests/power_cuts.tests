// However many power cuts came before, a trim, a release or a wipe works once the power stays on.

import random
import ../flash { Flash, Geometry, PowerLost }
import ../shrinkflash { Layer, Policy, SectorState }
import ../simulation { Chip, Progress, Quality }
import ./chips { draw_geometry, durable, erases_for, even, tire_until_refused, tired_erases }
import ./chips { tired_wear_percent, wear_every_block }
import ./helpers { get, has_data, numbers, page_of, put, small, writes_of }

type Call =
  | trim(List<Int>)
  | release(List<Int>)
  | wipe
  | write(Int)
  | batch(List<Int>, List<Int>)
  | patrol

type Device { chip: Chip, layer: Layer, policy: Policy = Policy {} }

// Each sector that a call writes is given its own number. Only a write or a batch may be refused.
fn Device.call(edit self, call: Call) {
  with Flash = edit @chip {
    match call {
      :trim(sectors) => @layer.trim(sectors)
      :release(sectors) => _ = @layer.release(sectors)
      :wipe => {
        _ = @layer.wipe()
        expect not has_data(@layer.sectors)
      }
      :write(sector) => put(edit @layer, sector, sector) catch :no_room {}
      :batch(written, trims) => {
        writes = writes_of(written, 0, @layer.sector_size())
        _ = @layer.batch(writes, trims) catch :no_room { none }
      }
      :patrol => _ = @layer.patrol()
    }
  }
}

fn Device.restart(edit self) {
  @chip.restore_power()
  @layer = with Flash = edit @chip { Layer.mount(@policy) }
}

// The call may finish before the power is cut.
fn Device.cut_after(edit self, changes: Size, call: Call, progress: Progress = :halfway) {
  @chip.cut_power_after(changes, progress)
  @call(call) catch PowerLost(_) {}
  @restart()
}

// The worst that a battery can do is to let some of a block's pages be moved, and spoil the rest of
// the block that they went to. If it lets fewer through each time, no block is ever emptied.
fn Device.scatter(edit self, changes: Size, call: Call) {
  var allowed = changes
  while allowed > 0 {
    @cut_after(allowed, call)
    for _ in 0..@layer.max_batch_size() { @cut_after(0, call) }
    allowed /= 2
  }
}

// It has 140 sectors, which are all in use, and refuses writes.
fn tired_device() -> Device {
  var (chip, layer) = tire_until_refused(Geometry { ..small, density: 1 })
  with Flash = edit chip { _ = layer.patrol() }
  Device { chip, layer }
}

test "four cuts in a release leave room for a wipe or a trim" {
  var device = tired_device()
  freed = List.filled_by(41, n => 13 * n % 140)
  for sector in freed { device.call(:trim([sector])) }
  device.restart()
  for changes in [7, 0, 2, 0] { device.cut_after(changes, :release(freed)) }

  device.call(:release(freed))
  expect device.layer.capacity == 99
  with Flash = edit device.chip {
    for sector in 0..140 {
      expect freed.has(sector) or get(edit device.layer, sector) == 1000 + sector
    }
  }

  expect device.call(each(Call.wipe, :trim([1]))) succeeds
}

test "a cut in each of many trims leaves room for a trim and a wipe" {
  var device = tired_device()
  for sector in 0..=87 by 3 { device.call(:trim([sector])) }
  for sector in 90..=132 by 3 { device.cut_after(4, :trim([sector])) }
  expect device.call(:trim([1])) succeeds
  expect device.call(:wipe) succeeds
}

test "after three cuts, a trim and a release find the room that there is" {
  var device = tired_device()
  for n in 0..36 { device.call(:trim([37 * n % 140])) }
  device.restart()
  for (sector, changes) in [(139, 1), (52, 2), (133, 3)] {
    device.cut_after(changes, :trim([sector]))
  }

  if each(false, true) { expect device.call(:trim([1])) succeeds }
  expect device.call(:release([0])) succeeds
  expect device.layer.capacity == 139
}

// A full chip in good health, whose moves have been cut off until no block can be emptied.
fn scattered_device() -> Device {
  var chip = Chip.new(Geometry { blocks: 40, rows: 16, page_size: 64 }), rng = random.new(1)
  layer = with Flash = edit chip { Layer.format(Policy { spare_percent: 0 }) }
  var device = Device { chip, layer }
  for sector in 0..device.layer.sectors { device.call(:write(sector)) }
  for _ in 0..3000 { device.call(:write(rng.below(device.layer.sectors))) }
  for sector in 0..3 { device.scatter(16, :write(sector)) }
  device
}

test "cuts that spoil every blank page don't strand a new chip" {
  scattered_device().expect_to_work(each(Call.wipe, :trim([100])))
}

// Fills a new chip, tires some or all of its blocks or none, and writes on. The host's own erases
// hardly add to the wear, so no block comes close to failing.
fn draw_device(edit rng: random.Rng) -> Device {
  geometry = draw_geometry(edit rng, blocks: (16, 40), rows: (1, 6), page_size: (1, 8))
  policy = Policy { spare_percent: rng.below(2) * 12 }
  quality = Quality { ..durable, gain: rng.between(1, 2) }
  var chip = Chip.new(geometry, quality)
  layer = with Flash = edit chip { Layer.format(policy) }
  var device = Device { chip, layer, policy }
  for sector in 0..device.layer.sectors { device.call(:write(sector)) }

  tired_percent = rng.below(4) * 50
  for block in 0..geometry.blocks {
    if rng.below(100) < tired_percent {
      device.chip.wear(block, erases_for(tired_wear_percent, quality))
    }
  }

  for _ in 0..geometry.pages() { device.call(:write(rng.below(device.layer.sectors))) }
  device
}

// Up to that many sectors, at random.
fn Device.draw_sectors(self, most: Int, state: SectorState, edit rng: random.Rng) -> List<Int> {
  var sectors = numbers(0, @layer.sectors).filter(sector => @layer.state_of(sector) == state)
  rng.shuffle(edit sectors)
  sectors.truncate(rng.between(1, most))
  sectors
}

fn Device.draw_call(self, edit rng: random.Rng) -> Call {
  most = if rng.below(4) == 0 { @layer.max_batch_size() } else { 1 }
  in_use = @draw_sectors(most, :in_use, edit rng)
  match rng.below(40) {
    0 => :wipe
    1..=3 => :patrol
    4..=9 => if in_use.first() is some(sector) { :write(sector) } else { :patrol }
    10..=15 => :batch(in_use[in_use.size.ceil_div(4)..], in_use[..in_use.size.ceil_div(4)])
    16..=25 => :release(@draw_sectors(most, :free, edit rng))
    else => :trim(in_use)
  }
}

// On a copy of the chip, a call works if the power stays on, and harms no other sector.
fn Device.expect_to_work(self, call: Call) {
  var chip = copy @chip
  layer = with Flash = edit chip { Layer.mount(@policy) }
  var twin = Device { chip, layer, policy: @policy }
  expect twin.call(call) succeeds
  states = numbers(0, @layer.sectors).map(sector => twin.layer.state_of(sector))
  twin.restart()

  var buffer = List.filled(@layer.sector_size(), u8(0))
  for sector, state in states {
    expect twin.layer.state_of(sector) == state
    if state is not :in_use { continue }
    with Flash = edit twin.chip { twin.layer.read(sector, edit buffer) }
    expect buffer == page_of(sector, buffer.size)
  }
}

// All of it is drawn from the seed, since generated values lean toward small chips in good health.
test "no run of power cuts leaves a trim, a release or a wipe refused" (seed: Int) {
  set_time_limit(120s)
  var rng = random.new(seed)
  var device = draw_device(edit rng)
  block_pages = device.layer.max_batch_size()
  for _ in 0..30 {
    call = device.draw_call(edit rng)
    for _ in 0..rng.between(1, 5) {
      device.cut_after(rng.below(block_pages + 1), call, Progress.all[rng.below(3)])
      for _ in 0..rng.below(2) * rng.below(2 * block_pages) { device.cut_after(0, call) }
    }

    if rng.below(2) == 0 { device.scatter(rng.below(block_pages), call) }

    device.expect_to_work(match rng.below(3) {
      0 => :trim(device.draw_sectors(1, :in_use, edit rng))
      1 => :release(device.draw_sectors(1, :free, edit rng))
      else => :wipe
    })
  }
}

// The first mark in a part of the ledger adds a page to it, and a release frees none in return.
test "a host that has never used its last sectors can release them all" {
  geometry = Geometry { blocks: 200, rows: 2, page_size: 2, density: 1 }
  var chip = Chip.new(geometry, even)
  layer = with Flash = edit chip { Layer.format() }
  var device = Device { chip, layer }
  wear_every_block(edit device.chip, tired_erases)
  for n in 0..1000 { device.call(:write(n % 100)) }
  device.call(:patrol)

  expect device.call(:release(numbers(100, device.layer.sectors))) succeeds
  expect device.call(:wipe) succeeds
}

test "a growing ledger leaves no call refused, whatever the host has used" (seed: Int) {
  set_time_limit(120s)
  var rng = random.new(seed)
  geometry =
    draw_geometry(edit rng, blocks: (40, 120), rows: (1, 3), page_size: (1, 2), density: (1, 3))
  var chip = Chip.new(geometry, Quality { ..durable, gain: 1 })
  layer = with Flash = edit chip { Layer.format() }
  var device = Device { chip, layer }
  var written = numbers(0, device.layer.sectors)
  if rng.below(2) == 0 { rng.shuffle(edit written) }
  var unused = written.split_off(rng.between(1, written.size))
  wear_every_block(edit device.chip, erases_for(tired_wear_percent, durable))
  for n in 0..4 * geometry.pages() { device.call(:write(written[n % written.size])) }
  device.call(:patrol)
  if rng.below(4) == 0 { device.call(:wipe) }

  // Each of these trims one sector more than it writes, but may add several pages to the ledger.
  block_pages = geometry.block_pages()
  for _ in 0..rng.below(2) * rng.below(40) {
    trims = device.draw_sectors(block_pages.ceil_div(2), :in_use, edit rng)
    fresh = unused.split_off(max(0, unused.size - max(0, trims.size - 1)))
    device.call(:batch(fresh, trims))
  }

  free = numbers(0, device.layer.sectors).filter(sector => device.layer.state_of(sector) == :free)
  for call in [Call.release(free), :trim(device.draw_sectors(1, :in_use, edit rng)), :wipe] {
    device.scatter(rng.below(block_pages), call)
    expect device.call(call) succeeds
  }
}
