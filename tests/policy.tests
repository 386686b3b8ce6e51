// The policy isn't stored on the chip, so each way of starting a layer has to follow its own.

import random
import sim
import tasks
import ../flash { Flash, Geometry }
import ../shrinkflash { Layer, Policy, Request }
import ../simulation { Chip, Quality }
import ./chips { even, tired_erases }
import ./helpers { copies_of, fill, get, give_way, put, small }

with Flash = Chip.new(small, even)

type Start = format | mount | mount_lossy

// A chip that's mounted was formatted with the default policy.
fn start(how: Start, policy: Policy) -> Layer {
  if how is :format { return Layer.format(policy) }
  _ = Layer.format()
  if how is :mount { Layer.mount(policy) } else { Layer.mount_lossy(policy) }
}

test "a block is downgraded at the policy's share of the error correction" {
  (tired_percent, density) = each((25, 2), (50, 3))
  Flash.wear(2, 600)  // That's about 14 of the 40 bits.
  var layer = start(each(Start.all), Policy { tired_percent })
  fill(edit layer)
  expect Flash.density_of(2) == density
}

test "data is moved at the policy's share of the error correction" {
  (errors, erases) = each((23, 0), (24, 1))
  var layer = start(each(Start.all), Policy { tired_percent: 40, fading_percent: 60 })
  fill(edit layer)
  (block, page) = copies_of(3)[0]
  Flash.damage(block, page, errors)
  _ = layer.patrol()
  expect Flash.erases_of(block) == erases and get(edit layer, 3) == 1003
}

test "the shares are of the chip's own error correction" {
  (errors, erases) = each((74, 0), (75, 1))
  with Flash = Chip.new(Geometry { ..small, correctable_bits: 100 }) {
    var layer = Layer.format()
    fill(edit layer)
    Flash.damage(1, 0, errors)
    _ = layer.patrol()
    expect Flash.erases_of(1) == erases
  }
}

test "a block takes no more pages once a new one needs the policy's share for fading" {
  (fading_percent, programs) = each((50, 1), (75, 12))
  Flash.wear(2, tired_erases)  // That's about 24 of the 40 bits.
  var layer = start(each(Start.all), Policy { tired_percent: 30, fading_percent })
  fill(edit layer)
  expect Flash.program.calls.count(call => call.args.block == 2) == programs
}

test "a new chip holds back the policy's share" {
  // Of the 576 pages, 18 are for the largest ledger, 38 are working pages and 48 are four more
  // blocks. The share is of the remaining 472.
  (spare_percent, sectors) = each((0, 472), (12, 416), (50, 236), (99, 5))
  layer = Layer.format(Policy { spare_percent })
  expect layer.sectors == sectors and layer.request() is none
}

test "the request and the safe limit follow the policy of the mount" {
  var layer = start(each(Start.mount, :mount_lossy), Policy { spare_percent: 60 })

  // The ledger takes 13 pages, which leaves 477 for a full reserve, and 501 for the safe limit.
  // That keeps back a third of the 60%.
  expect layer.request() == Request { sectors: 225, capacity_after: 191 }
  for sector in 0..401 { put(edit layer, sector, 1) }
  expect put(edit layer, 401, 1) fails :no_room
}

// A policy that breaks its type's rule can't be made, so trying to is a panic.
fn is_allowed(tired_percent: Int, fading_percent: Int) -> Bool {
  sim.allow_panics(1)
  _ = tasks.isolated(() => Policy { tired_percent, fading_percent }) catch tasks.StopReport(_) {
    return false
  }

  true
}

test "the share for fading has to be at least 20 above the one for a tired block" {
  for (tired, fading) in [(50, 75), (55, 75), (80, 100), (1, 21)] {
    expect is_allowed(tired, fading)
  }

  for (tired, fading) in [(56, 75), (70, 75), (75, 75), (81, 100), (75, 50), (0, 20), (81, 101)] {
    expect not is_allowed(tired, fading)
  }
}

fn short_lived_chip(correctable_bits: u32, seed: Int) -> Chip {
  geometry = Geometry { blocks: 64, rows: 16, page_size: 16, correctable_bits }
  Chip.new(geometry, Quality { endurance: 20, spread_percent: 0, seed })
}

// Fills the chip, and then writes at random and gives what's asked, until nothing is left.
fn live_out(take new_layer: Layer, seed: Int) {
  var layer = new_layer, rng = random.new(seed)
  fill(edit layer)
  while layer.capacity > 0 {
    _ = layer.write(rng.below(layer.capacity), [2; 16])
    give_way(edit layer)
  }
}

test "no policy that's allowed leaves a healthy chip read-only" (policy: Policy, seed: Int) {
  set_time_limit(120s)
  with Flash = short_lived_chip(40, seed) { expect live_out(Layer.format(policy), seed) succeeds }
}

test "formatting fails if both thresholds come to the same number of bits" {
  (correctable_bits, tired_percent, fading_percent) = each((4, 55, 75), (2, 30, 50), (1, 50, 75))
  with Flash = Chip.new(Geometry { ..small, correctable_bits: u32(correctable_bits) }) {
    expect Layer.format(Policy { tired_percent, fading_percent }) fails :equal_thresholds
    expect Flash.program never called and Flash.erase never called
  }
}

test "a mount still accepts such a policy" {
  with Flash = Chip.new(Geometry { ..small, correctable_bits: 4 }) {
    policy = Policy { tired_percent: 55 }
    expect Layer.format(policy) fails :equal_thresholds
    var layer = Layer.format()
    put(edit layer, 0, 1000)
    layer = if each(false, true) { Layer.mount(policy) } else { Layer.mount_lossy(policy) }
    expect get(edit layer, 0) == 1000
  }
}

test "thresholds that are one bit apart are enough" {
  set_time_limit(120s)
  (correctable_bits, tired_percent, fading_percent) = each((2, 50, 75), (3, 55, 75), (5, 80, 100))
  (policy, seed) = (Policy { tired_percent, fading_percent }, each(0..10))
  with Flash = short_lived_chip(u32(correctable_bits), seed) {
    expect live_out(Layer.format(policy), seed) succeeds
  }
}

// All of it is drawn from the seed, since generated values lean toward the ends of their ranges.
test "however weak the error correction, no chip that formats ends read-only" (seed: Int) {
  set_time_limit(120s)
  var rng = random.new(seed)
  tired_percent = rng.between(1, 80)
  policy = Policy { tired_percent, fading_percent: min(tired_percent + rng.between(20, 40), 100) }
  with Flash = short_lived_chip(u32(rng.between(1, 8)), seed) {
    layer = Layer.format(policy) catch :equal_thresholds { return }
    expect live_out(layer, seed) succeeds
  }
}
