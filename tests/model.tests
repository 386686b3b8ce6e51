// Runs a host against a plain list of sectors, on a chip that wears, breaks and loses power.

import random
import ../flash { Flash, Geometry, PowerLost }
import ../shrinkflash { Layer, Policy, Problem }
import ../simulation { Chip, Defect, Progress, Quality }

const tiny = Geometry { blocks: 24, rows: 2, page_size: 8 }

// A chip and a policy that are small enough to check after every step. The smallest of them still
// has room for a sector.
type Setup {
  blocks: Int,
  rows: Int,
  page_size: Int,
  density: Int,
  tired_percent: Int,
  fading_percent: Int,
  spare_percent: Int,
}
  where 12 <= blocks <= 28,
    1 <= rows <= 3,
    1 <= page_size <= 9,
    1 <= density <= 4,
    1 <= tired_percent <= 100,
    1 <= fading_percent <= 100,
    0 <= spare_percent <= 99

fn Setup.geometry(self) -> Geometry {
  Geometry { blocks: @blocks, rows: @rows, page_size: @page_size, density: @density }
}

fn Setup.policy(self) -> Policy {
  Policy {
    tired_percent: min(@tired_percent, @fading_percent),
    fading_percent: max(@tired_percent, @fading_percent),
    spare_percent: @spare_percent,
  }
}

// Every density, the narrowest blocks and pages, and both ends of each of the policy's ranges.
const corners: List<(Geometry, Policy)> = [
  (tiny, Policy {}),
  (Geometry { blocks: 40, rows: 1, page_size: 1, density: 1 }, Policy { spare_percent: 0 }),
  (Geometry { blocks: 20, rows: 3, page_size: 3, density: 2 }, Policy { tired_percent: 1 }),
  (Geometry { blocks: 18, rows: 2, page_size: 5, density: 4 }, Policy { spare_percent: 40 }),
  (
    Geometry { blocks: 16, rows: 1, page_size: 2, density: 4, correctable_bits: 8 },
    Policy { tired_percent: 100, fading_percent: 100, spare_percent: 99 },
  ),
]

type Sector = free | released | holds(List<u8>)

type Step =
  | write(u8)
  | churn(u8)
  | trim(u8, u8)
  | release(u8, u8)
  | give_way
  | patrol
  | restart
  | wear(u8, u8)
  | break_block(u8, Defect)
  | cut_power(u8, Progress)

type Host {
  geometry: Geometry,
  policy: Policy,
  chip: Chip,
  layer: Layer,
  model: List<Sector>,
  densities: List<Int>,
  rng: random.Rng,
  writes: Int = 0,
  cuts: Int = 0,
}

// Nothing fades on this chip, so the model can expect every sector to be readable.
fn new_host(
  endurance: Int,
  seed: Int = 0,
  geometry: Geometry = tiny,
  policy: Policy = Policy {},
) -> Host {
  var chip = Chip.new(geometry, Quality { endurance, seed, read_limit: Int.max_value() })
  layer = with Flash = edit chip { Layer.format(policy) }
  model = List.filled(layer.sectors, Sector.free)
  densities = List.filled(geometry.blocks, Int(geometry.density))
  Host { geometry, policy, chip, layer, model, densities, rng: random.new(seed) }
}

fn observe(edit layer: Layer, sector: Int) -> Sector {
  var bytes = List.filled(layer.sector_size(), u8(0xff))
  match layer.state_of(sector) {
    :released => :released
    :in_use => {
      layer.read(sector, edit bytes)
      :holds(bytes)
    }
    :free => {
      layer.read(sector, edit bytes)
      expect bytes.all(byte => byte == 0)
      :free
    }
  }
}

// Makes a call that should give each of the sectors a new state. If it's cut off or runs out of
// room, each has to have either its old state or the new one.
fn Host.change(edit self, sectors: [Int], to: Sector) {
  with Flash = edit @chip {
    match to {
      :holds(bytes) => _ = @layer.write(sectors[0], bytes)
      :free => @layer.trim(sectors)
      :released => _ = @layer.release(sectors)
    }
  } catch e {
    match e {
      PowerLost(_) => @recover()
      Problem(:no_room) => if to is :holds(_) { return }  // A refused write changes nothing.
      else => panic("unexpected: {e}")
    }

    for sector in sectors {
      if @model[sector] != :released and @observe(sector) == to { @model[sector] = to }
    }

    return
  }

  for sector in sectors {
    if @model[sector] != :released { @model[sector] = to }
  }
}

fn Host.mount(edit self) -> Layer {
  with Flash = edit @chip { Layer.mount(@policy) }
}

fn Host.observe(edit self, sector: Int) -> Sector {
  with Flash = edit @chip { observe(edit @layer, sector) }
}

fn Host.recover(edit self) {
  @cuts += 1
  @chip.restore_power()
  @layer = @mount()
}

fn Host.write(edit self, sector: Int) {
  @writes += 1
  bytes = List.filled_by(@geometry.page_size, n => u8.wrap((@writes >> (8 * (n % 2))) + n))
  if @model[sector] is :released {
    with Flash = edit @chip { expect @layer.write(sector, bytes) fails :released(_) }
  } else {
    @change([sector], :holds(bytes))
  }
}

// Up to four sectors, spread over the ledger's pages.
fn Host.pick(self, first: u8, count: u8) -> List<Int> {
  List.filled_by(count % 5, n => (Int(first) + 23 * n) % @model.size)
}

fn Host.run(edit self, step: Step) {
  match step {
    :write(pick) => @write(Int(pick) % @model.size)
    :churn(count) => for _ in 0..count { @write(@rng.below(@model.size)) }
    :trim(first, count) => @change(@pick(first, count), :free)
    :release(first, count) => {
      sectors = @pick(first, count)
      if sectors.any(sector => @model[sector] is :holds(_)) {
        with Flash = edit @chip { expect @layer.release(sectors) fails :in_use(_) }
      } else {
        @change(sectors, :released)
      }
    }
    :give_way => if @layer.request() is some(request) {
      var sectors = List.filled_by(@model.size, n => n).filter(n => @model[n] != :released)
      @rng.shuffle(edit sectors)
      sectors.truncate(request.sectors)
      @change(sectors, :free)
      @change(sectors.filter(sector => @model[sector] is :free), :released)
    }
    :patrol => with Flash = edit @chip { _ = @layer.patrol() } catch PowerLost(_) { @recover() }
    :restart => @layer = @mount()
    :wear(block, erases) => @chip.wear(Int(block) % @geometry.blocks, erases % 32)
    :break_block(block, defect) => @chip.break_block(Int(block) % @geometry.blocks, defect)
    :cut_power(after, progress) => @chip.cut_power_after(after % 64, progress)
  }

  @compare()
}

fn Host.compare(edit self) {
  var remounted = @mount()
  with Flash = edit @chip {
    expect_match(edit @layer, @model)
    expect_match(edit remounted, @model)
  }

  for block, edit density in @densities {
    expect @chip.density_of(block) <= density
    density = @chip.density_of(block)
  }

  for density in 0..=4 {
    expect @layer.blocks_at(density) == @densities.count(each => each == density)
  }
}

fn expect_match(edit layer: Layer, model: [Sector]) {
  for sector, expected in model { expect observe(edit layer, sector) == expected }
  expect layer.capacity == model.count(sector => sector != :released)
  expect layer.used == model.count(sector => sector is :holds(_))
}

test "the layer agrees with a plain list" (steps: List<Step>) {
  var host = new_host(endurance: 12)
  for step in steps { host.run(step) }
}

test "it agrees on any small chip, with any policy" (setup: Setup, steps: List<Step>) {
  var host = new_host(endurance: 12, geometry: setup.geometry(), policy: setup.policy())
  for step in steps { host.run(step) }
}

test "it agrees through a chip's whole life, until nothing is left to give" {
  set_time_limit(120s)
  (seed, (geometry, policy)) = (each(0..6), each(corners))
  var host = new_host(endurance: 8, seed, geometry, policy), rng = random.new(seed)
  while host.layer.capacity > 0 {
    (a, b) = (u8(rng.below(256)), u8(rng.below(256)))
    host.run(match rng.below(8) {
      0 => :trim(a, b)
      1 => :patrol
      2 => :cut_power(a, Progress.all[b % 3])
      else => :churn(a % 32)
    })

    host.run(:give_way)
  }

  // The other chips run out of sectors sooner, since their reserve is most of what they have.
  expect host.cuts > 0 and host.layer.blocks_at(geometry.density) < geometry.blocks
  if geometry == tiny {
    expect host.layer.blocks_at(3) == 0 and host.layer.blocks_at(0) > 0
  }
}

test "it agrees whichever change the power is cut in" {
  set_time_limit(120s)
  progress = each(Progress.all)
  var changes = 0
  loop {
    // Blocks 1 and 2 are downgraded, 3 can't be erased, and 4 fails at every density.
    var host = new_host(endurance: 100)
    host.chip.wear(1, 90)
    host.chip.wear(2, 300)
    host.chip.break_block(3, :cannot_erase)
    host.chip.break_block(4, :cannot_program)
    host.chip.cut_power_after(changes, progress)
    for step in [Step.churn(90), :trim(0, 4), :release(0, 4), :give_way, :churn(90)] {
      host.run(step)
    }

    if host.cuts == 0 {
      expect [1, 2, 4].all(block => host.densities[block] < 3) and host.densities[3] == 0
      return
    }

    changes += 1
  }
}
