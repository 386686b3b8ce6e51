// Runs a host against a plain list of sectors, on a chip that wears, fades, breaks and loses power.
//
// The list says exactly which sectors are lost. It finds that out from the chip, as soon as the
// harm is done, so the layer can't pass by calling a sector unreadable that it could have saved.

import random
import ../flash { Flash, Geometry, PowerLost }
import ../shrinkflash { Layer, Policy, Problem, Write }
import ../simulation { Chip, Defect, Progress, Quality }
import ./chips { tired_erases, wear_every_block }
import ./helpers { give_way, has_data, numbers, tagged_pages }

const tiny = Geometry { blocks: 24, rows: 2, page_size: 8 }

// A chip and a policy that are small enough to check after every step. The smallest of them still
// has room for a sector.
type Setup {
  blocks: Int,
  rows: Int,
  page_size: Int,
  density: Int,
  tired_percent: Int,
  fading_percent: Int,
  spare_percent: Int,
}
  where 12 <= blocks <= 28,
    1 <= rows <= 3,
    1 <= page_size <= 9,
    1 <= density <= 4,
    1 <= tired_percent <= 80,
    21 <= fading_percent <= 100,
    0 <= spare_percent <= 99

fn Setup.geometry(self) -> Geometry {
  Geometry { blocks: @blocks, rows: @rows, page_size: @page_size, density: @density }
}

fn Setup.policy(self) -> Policy {
  Policy {
    tired_percent: min(@tired_percent, @fading_percent - 20),
    fading_percent: max(@tired_percent + 20, @fading_percent),
    spare_percent: @spare_percent,
  }
}

// Every density, the narrowest blocks and pages, and both ends of each of the policy's ranges.
const corners: List<(Geometry, Policy)> = [
  (tiny, Policy {}),
  (Geometry { blocks: 40, rows: 1, page_size: 1, density: 1 }, Policy { spare_percent: 0 }),
  (Geometry { blocks: 20, rows: 3, page_size: 3, density: 2 }, Policy { tired_percent: 1 }),
  (Geometry { blocks: 18, rows: 2, page_size: 5, density: 4 }, Policy { spare_percent: 40 }),
  (
    Geometry { blocks: 16, rows: 1, page_size: 2, density: 4, correctable_bits: 8 },
    Policy { tired_percent: 80, fading_percent: 100, spare_percent: 99 },
  ),
]

type Sector = free | released | holds(List<u8>) | lost

fn Sector.is_in_use(self) -> Bool { self is :holds(_) | :lost }

type Step =
  | write(u8)
  | churn(u8)
  | batch(u8, u8)
  | trim(u8, u8)
  | release(u8, u8)
  | wipe
  | give_way
  | patrol
  | restart
  | wear(u8, u8)
  | break_block(u8, Defect)
  | cut_power(u8, Progress)
  | fade(u8)
  | lose(u8)
  | lose_ledger(u8)
  | wait(u8)

type Host {
  geometry: Geometry,
  policy: Policy,
  chip: Chip,
  layer: Layer,
  model: List<Sector>,
  densities: List<Int>,
  rng: random.Rng,
  // Half of the writes in a churn are replaced by batches.
  has_batches: Bool = false,
  writes: Int = 0,
  cuts: Int = 0,
  wipes: Int = 0,
  lossy_restarts: Int = 0,
}

// Reads don't disturb this chip, so a page is only lost in a step that harms it.
fn new_host(
  endurance: Int,
  seed: Int = 0,
  geometry: Geometry = tiny,
  policy: Policy = Policy {},
  has_batches: Bool = false,
) -> Host {
  var chip = Chip.new(geometry, Quality { endurance, seed, read_limit: Int.max_value() })
  layer = with Flash = edit chip { Layer.format(policy) }
  model = List.filled(layer.sectors, Sector.free)
  densities = List.filled(geometry.blocks, Int(geometry.density))
  Host { geometry, policy, chip, layer, model, densities, rng: random.new(seed), has_batches }
}

fn observe(edit layer: Layer, sector: Int) -> Sector {
  var bytes = List.filled(layer.sector_size(), u8(0xff))
  match layer.state_of(sector) {
    :released => :released
    :in_use => {
      layer.read(sector, edit bytes) catch Problem.unreadable(_) { return :lost }
      :holds(bytes)
    }
    :free => {
      layer.read(sector, edit bytes)
      expect bytes.all(byte => byte == 0)
      :free
    }
  }
}

fn observe_all(edit layer: Layer) -> List<Sector> {
  List.filled_by(layer.sectors, sector => observe(edit layer, sector))
}

// Makes a call that should give each of the sectors a new state. If it's cut off or runs out of
// room, each has to have either its old state or the new one.
fn Host.change(edit self, sectors: [Int], to: Sector) {
  with Flash = edit @chip {
    match to {
      :holds(bytes) => _ = @layer.write(sectors[0], bytes)
      :free => @layer.trim(sectors)
      :released => _ = @layer.release(sectors)
      :lost => panic("no call asks for that")
    }
  } catch e {
    match e {
      PowerLost(_) => @recover(sectors, to)
      Problem(:no_room) => if to is :holds(_) { return }  // A refused write changes nothing.
      else => panic("unexpected: {e}")
    }

    for sector in sectors {
      if @model[sector] != :released and @observe(sector) == to { @model[sector] = to }
    }

    return
  }

  for sector in sectors {
    if @model[sector] != :released { @model[sector] = to }
  }
}

// If a wipe is cut off or runs out of room, each sector has to be as it was or free.
fn Host.wipe(edit self) {
  in_use = numbers(0, @model.size).filter(sector => @model[sector].is_in_use())
  with Flash = edit @chip { _ = @layer.wipe() } catch e {
    match e {
      PowerLost(_) => @recover(in_use, :free)
      Problem(:no_room) => with Flash = edit @chip { expect has_data(@model.size) }
      else => panic("unexpected: {e}")
    }

    for sector in in_use {
      if @observe(sector) is :free { @model[sector] = :free }
    }

    return
  }

  for sector in in_use { @model[sector] = :free }
  with Flash = edit @chip { expect not has_data(@model.size) }
  @wipes += 1
}

// Writes and trims sectors at random in one batch. If it's refused, none of them may change, and if
// it's cut off, all or none.
fn Host.batch(edit self, size: Int, trim_count: Int) {
  var sectors = List.filled_by(@model.size, n => n), after = copy @model
  @rng.shuffle(edit sectors)
  sectors.truncate(size)

  var writes = List<Write>(), trims = List<Int>()
  for n, sector in sectors {
    if n < trim_count or after[sector] is :released {
      trims.push(sector)
      if after[sector] is not :released { after[sector] = :free }
    } else {
      bytes = @next_bytes()
      writes.push(Write { sector, bytes })
      after[sector] = :holds(bytes)
    }
  }

  with Flash = edit @chip { _ = @layer.batch(writes, trims) } catch e {
    match e {
      PowerLost(_) => @recover_batch(after)
      Problem(:no_room) => {}
      else => panic("unexpected: {e}")
    }

    return
  }

  @model = after
}

// If the mount doesn't show all of the batch, the list stays as it was.
fn Host.recover_batch(edit self, after: [Sector]) {
  @cuts += 1
  @chip.restore_power()
  with Flash = edit @chip {
    found = observe_all(edit @layer)
    expect found == @model or found == after
    expect @layer.batch([], []) fails :needs_mount
  }

  @erase_in_part()
  before = replace(edit @model, copy after)
  var (layer, after_loss) = @mount()
  shown = with Flash = edit @chip { observe_all(edit layer) }
  if shown != (after_loss else @model) { @model = before }
  @restart()
}

// The block and page of each address's newest copy, going by the tags alone. A page of a batch that
// wasn't finished isn't a copy.
fn Host.newest_copies(edit self) -> Map<Int, (Int, Int)> {
  tagged = with Flash = edit @chip { tagged_pages() }
  finished = tagged.map(((tag, _, _)) => tag.batches).max() else 0
  copies = tagged
    .filter(((tag, _, _)) => not tag.is_pending or tag.batches < finished)
    .map(((tag, block, page)) => (tag.sequence, page, block, Int(tag.address)))
  Map.of(copies.sorted(), ((_, page, block, address)) => (address, (block, page)))
}

// What a page holds, without asking the layer.
fn Host.probe(edit self, at: (Int, Int)) -> Sector {
  var bytes = List.filled(@geometry.page_size, u8(0))
  with Flash = edit @chip {
    is_stand_in = Flash.read_tag(at.0, at.1) is :tagged(tag) and tag.is_lost
    if is_stand_in or Flash.read(at.0, at.1, edit bytes) is none { :lost } else { :holds(bytes) }
  }
}

fn Host.ledger_address(self, sector: Int) -> Int {
  @model.size + sector / (4 * @geometry.page_size)
}

// Gives an address's newest copy that many wrong bits, unless it's already lost.
fn Host.damage(edit self, address: Int, errors: Int) {
  at = @newest_copies().get(address) else return
  if @probe(at) is :lost { return }
  @chip.damage(at.0, at.1, errors)
  @note_losses()
}

fn Host.note_losses(edit self) {
  for sector, at in @newest_copies() {
    if @model.get(sector) is some(:holds(_)) and @probe(at) is :lost { @model[sector] = :lost }
  }
}

// Mounts the chip, and returns what the new layer should hold, or none for that if the ledger is
// whole. Where it's lost, a free or released sector comes back as its newest copy.
fn Host.mount(edit self) -> (Layer, List<Sector>?) {
  copies = @newest_copies()
  var expected = copy @model, is_damaged = false
  for sector in 0..expected.size {
    ledger_at = copies.get(@ledger_address(sector)) else continue
    if @probe(ledger_at) is not :lost { continue }
    is_damaged = true
    if not expected[sector].is_in_use() {
      expected[sector] = if copies.get(sector) is some(at) { @probe(at) } else { :free }
    }
  }

  with Flash = edit @chip {
    if not is_damaged { return (Layer.mount(@policy), none) }
    expect Layer.mount(@policy) fails :ledger_damaged
    (Layer.mount_lossy(@policy), expected)
  }
}

fn Host.restart(edit self) {
  (layer, after_loss) = @mount()
  @layer = layer
  if after_loss is some(model) {
    @model = model
    @lossy_restarts += 1
  }
}

fn Host.observe(edit self, sector: Int) -> Sector {
  with Flash = edit @chip { observe(edit @layer, sector) }
}

// Restarts after a cut in a call that was giving some sectors a new state. Until then, the old
// layer can still read.
fn Host.recover(edit self, changing: [Int] = [], to: Sector = :free) {
  @cuts += 1
  @chip.restore_power()
  with Flash = edit @chip {
    for sector, expected in @model {
      found = observe(edit @layer, sector)
      expect found == expected or (found == to and changing.has(sector))
    }

    expect @layer.trim([]) fails :needs_mount
  }

  @erase_in_part()
  @restart()
}

// A block that has no newest copy may be the one whose erase was cut off, and then any of its pages
// may be blank.
fn Host.erase_in_part(edit self) {
  needed = @newest_copies().values().map(((block, _)) => block)
  for block in 0..@geometry.blocks {
    if needed.has(block) or @rng.below(2) == 0 { continue }
    for page in 0..@geometry.rows * @chip.density_of(block) {
      if @rng.below(2) == 0 { @chip.erase_page(block, page) }
    }
  }
}

fn Host.next_bytes(edit self) -> List<u8> {
  @writes += 1
  List.filled_by(@geometry.page_size, n => u8.wrap((@writes >> (8 * (n % 2))) + n))
}

fn Host.churn(edit self, count: Int) {
  var done = 0
  while done < count {
    if @has_batches and @rng.below(2) == 0 {
      size = @rng.between(1, @geometry.block_pages())
      @batch(size, @rng.below(2) * @rng.below(3))
      done += size
    } else {
      @write(@rng.below(@model.size))
      done += 1
    }
  }
}

fn Host.write(edit self, sector: Int) {
  bytes = @next_bytes()
  if @model[sector] is :released {
    with Flash = edit @chip { expect @layer.write(sector, bytes) fails :released(_) }
  } else {
    @change([sector], :holds(bytes))
  }
}

// Up to four sectors, spread over the ledger's pages.
fn Host.pick(self, first: u8, count: u8) -> List<Int> {
  List.filled_by(count % 5, n => (Int(first) + 23 * n) % @model.size)
}

fn Host.run(edit self, step: Step) {
  match step {
    :write(pick) => @write(Int(pick) % @model.size)
    :churn(count) => @churn(count)
    :batch(size, trims) => @batch(Int(size) % (@geometry.block_pages() + 1), trims % 8)
    :trim(first, count) => @change(@pick(first, count), :free)
    :release(first, count) => {
      sectors = @pick(first, count)
      if sectors.any(sector => @model[sector].is_in_use()) {
        with Flash = edit @chip { expect @layer.release(sectors) fails :in_use(_) }
      } else {
        @change(sectors, :released)
      }
    }
    :wipe => @wipe()
    :give_way => if @layer.request() is some(request) {
      var sectors = List.filled_by(@model.size, n => n).filter(n => @model[n] != :released)
      @rng.shuffle(edit sectors)
      sectors.truncate(request.sectors)
      @change(sectors, :free)
      @change(sectors.filter(sector => @model[sector] is :free), :released)
    }
    :patrol => with Flash = edit @chip { _ = @layer.patrol() } catch PowerLost(_) { @recover() }
    :restart => @restart()
    :wear(block, erases) => @chip.wear(Int(block) % @geometry.blocks, erases % 32)
    :break_block(block, defect) => @chip.break_block(Int(block) % @geometry.blocks, defect)
    :cut_power(after, progress) => @chip.cut_power_after(after % 64, progress)
    :fade(pick) => @damage(Int(pick) % @model.size, @geometry.correctable_bits)
    :lose(pick) => @damage(Int(pick) % @model.size, @geometry.correctable_bits + 1)
    :lose_ledger(pick) => {
      @damage(@ledger_address(Int(pick) % @model.size), @geometry.correctable_bits + 1)
    }
    :wait(days) => {
      @chip.wait(4 * u32(days))
      @note_losses()
    }
  }

  // Comparing reads every sector, and the next step should meet harm that the layer hasn't seen.
  if step is not (:fade(_) | :lose(_) | :lose_ledger(_) | :wait(_)) { @compare() }
}

fn Host.compare(edit self) {
  var (remounted, after_loss) = @mount()
  with Flash = edit @chip {
    expect_match(edit @layer, @model)
    expect_match(edit remounted, after_loss else @model)
  }

  for block, edit density in @densities {
    expect @chip.density_of(block) <= density
    density = @chip.density_of(block)
  }

  for density in 0..=4 {
    expect @layer.blocks_at(density) == @densities.count(each => each == density)
  }
}

fn expect_match(edit layer: Layer, model: [Sector]) {
  for sector, expected in model { expect observe(edit layer, sector) == expected }
  expect layer.capacity == model.count(sector => sector != :released)
  expect layer.used == model.count(sector => sector.is_in_use())
}

test "the layer agrees with a plain list" (steps: List<Step>) {
  var host = new_host(endurance: 12)
  for step in steps { host.run(step) }
  host.compare()
}

test "the model holds on any small chip, with any policy" (setup: Setup, steps: List<Step>) {
  var host = new_host(endurance: 12, geometry: setup.geometry(), policy: setup.policy())
  for step in steps { host.run(step) }
  host.compare()
}

test "the model holds through a chip's whole life, until nothing is left to give" {
  set_time_limit(120s)
  (seed, (geometry, policy), has_batches) = (each(0..6), each(corners), each(false, true))
  var host = new_host(endurance: 8, seed, geometry, policy, has_batches), rng = random.new(seed)
  while host.layer.capacity > 0 {
    (a, b) = (u8(rng.below(256)), u8(rng.below(256)))
    host.run(match rng.below(8) {
      0 => :trim(a, b)
      1 => :patrol
      2 => :cut_power(a, Progress.all[b % 3])
      else => :churn(a % 32)
    })

    host.run(:give_way)
  }

  // The other chips run out of sectors sooner, since their reserve is most of what they have.
  expect host.cuts > 0 and host.layer.blocks_at(geometry.density) < geometry.blocks
  if geometry == tiny {
    expect host.layer.blocks_at(3) == 0 and host.layer.blocks_at(0) > 0
  }
}

test "the model holds whichever change the power is cut in" {
  set_time_limit(120s)
  (progress, has_batches) = (each(Progress.all), each(false, true))
  var changes = 0
  loop {
    // Blocks 1 and 2 are downgraded, 3 can't be erased, and 4 fails at every density.
    var host = new_host(endurance: 100, has_batches: has_batches)
    host.chip.wear(1, 90)
    host.chip.wear(2, 300)
    host.chip.break_block(3, :cannot_erase)
    host.chip.break_block(4, :cannot_program)
    host.chip.cut_power_after(changes, progress)
    for step in [Step.churn(90), :trim(0, 4), :release(0, 4), :give_way, :churn(90)] {
      host.run(step)
    }

    if host.cuts == 0 {
      expect [1, 2, 4].all(block => host.densities[block] < 3) and host.densities[3] == 0
      return
    }

    changes += 1
  }
}

test "the model holds through a life in which pages fade and are lost" {
  set_time_limit(120s)
  (seed, (geometry, policy), has_batches) = (each(0..4), each(corners), each(false, true))
  var host = new_host(endurance: 30, seed, geometry, policy, has_batches), rng = random.new(seed)
  var most_lost = 0
  for _ in 0..600 {
    (a, b) = (u8(rng.below(256)), u8(rng.below(256)))
    host.run(match rng.below(16) {
      0 => :trim(a, b)
      1 => :patrol
      2 | 3 => :cut_power(a % 16, Progress.all[b % 3])
      4 | 5 => :restart
      6 => :give_way
      7 => :fade(a)
      8 => :lose(a)
      9 => if b < 128 { :lose_ledger(a) } else { :wait(a) }
      else => :churn(a % 16)
    })

    most_lost = max(most_lost, host.model.count(sector => sector is :lost))
  }

  expect host.cuts > 0 and host.lossy_restarts > 0 and most_lost > 0
}

test "a lost sector stays lost whichever change the power is cut in" {
  set_time_limit(120s)
  (progress, first) = (each(Progress.all), each(Step.patrol, :churn(40), :trim(0, 4), :batch(6, 2)))
  var changes = 0
  loop {
    var host = new_host(endurance: 100)
    for step in [Step.churn(120), :trim(3, 4), :release(3, 4), :write(1), :write(1), :write(40)] {
      host.run(step)
    }

    // Sector 1 has an older copy that could still be read.
    host.chip.cut_power_after(changes, progress)
    for step in [Step.lose(1), :fade(40), :lose_ledger(3), first, :patrol, :restart] {
      host.run(step)
    }

    if host.cuts == 0 {
      expect changes > 6 and host.lossy_restarts == 0 and host.model[3] is :released
      expect first is :churn(_) | :batch(_, _) or host.model[1] is :lost
      return
    }

    changes += 1
  }
}

// What has happened to nearly every block.
type Harm = close_to_failing | tired | lost_page

test "the model holds wherever the power is cut, when blank pages are short or data is lost" {
  set_time_limit(120s)

  // At one bit per cell a downgrade gains nothing, so trims have to erase tired blocks without one.
  (progress, harm, density) = (each(Progress.all), each(Harm.all), each(1, 3))
  has_batches = each(false, true)
  var changes = 0
  loop {
    var host =
      new_host(endurance: 1000, geometry: Geometry { ..tiny, density }, has_batches: has_batches)
    for sector in 0..host.model.size { host.write(sector) }
    host.run(:churn(100))
    match harm {
      :close_to_failing => wear_every_block(edit host.chip, 900)
      :tired => {
        wear_every_block(edit host.chip, tired_erases)
        host.run(:churn(100))
      }
      :lost_page => for sector in 0..host.model.size by 2 { host.run(:lose(u8(sector))) }
    }

    host.chip.cut_power_after(changes, progress)
    host.run(:churn(10))
    for sector in 0..20 {
      if has_batches and sector % 2 == 0 { host.batch(2 * density, 2) }
      host.change([sector], :free)
    }

    host.compare()
    if host.cuts == 0 { return }
    changes += 1
  }
}

test "the model holds wherever the power is cut in a wipe, and the next wipe finishes the job" {
  set_time_limit(120s)
  (progress, erases, density) = (each(Progress.all), each(0, tired_erases), each(1, 3))
  var changes = 0
  loop {
    var host = new_host(endurance: 1000, geometry: Geometry { ..tiny, density }, has_batches: true)
    for step in [Step.churn(200), :trim(3, 4), :release(3, 4), :lose(1)] { host.run(step) }
    wear_every_block(edit host.chip, erases)
    for step in [
      Step.churn(100),
      :break_block(5, :cannot_erase),
      :break_block(9, :cannot_program),
    ] {
      host.run(step)
    }

    host.chip.cut_power_after(changes, progress)
    host.run(:wipe)
    was_cut = host.cuts > 0
    host.chip.restore_power()
    if was_cut { host.run(:wipe) }
    expect host.wipes == 1
    host.run(:churn(20))
    if not was_cut { return }
    changes += 1
  }
}

test "the model holds through a life in which the device is handed on again and again" {
  set_time_limit(120s)
  (seed, (geometry, policy)) = (each(0..4), each(corners))
  var host = new_host(endurance: 30, seed, geometry, policy, has_batches: true)
  var rng = random.new(seed)
  for _ in 0..400 {
    (a, b) = (u8(rng.below(256)), u8(rng.below(256)))
    host.run(match rng.below(12) {
      0 | 1 => :wipe
      2 | 3 => :cut_power(a % 24, Progress.all[b % 3])
      4 => :trim(a, b)
      5 => :give_way
      6 => :lose(a)
      7 => :lose_ledger(a)
      else => :churn(a % 64)
    })
  }

  expect host.cuts > 0 and host.wipes > 0
}
