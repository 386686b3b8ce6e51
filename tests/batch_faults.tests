// Batches that meet failing blocks, or what an unfinished batch has left.

import ../flash { Flash, PowerLost }
import ../shrinkflash { Layer, Problem }
import ../simulation { Chip, Progress }
import ./chips { even }
import ./helpers { contents, copies_of, fill, mount_with_blocks, numbers, put, small, writes_of }

with Flash = Chip.new(small, even)

fn blank_blocks() -> List<Int> {
  numbers(0, small.blocks)
    .filter(block => Flash.density(block) > 0 and Flash.read_tag(block, 0) is :blank)
}

// Leaves nearly every block with dead pages alone, and only a few blank.
fn churn_few_sectors(edit layer: Layer) {
  for n in 0..1000 { put(edit layer, n % 20, 1000 + n % 20) }
}

fn is_pending_anywhere(sector: Int) -> Bool {
  copies_of(sector).any(((block, page)) => {
    Flash.read_tag(block, page) is :tagged(tag) and tag.is_pending
  })
}

test "a batch outlasts three failing blocks, and programs nothing more for them" {
  var layer = Layer.format()
  fill(edit layer)
  broken = blank_blocks()[..each(1..=3)].map(block => block)
  for block in broken { Flash.break_block(block, :cannot_program) }

  before = Flash.programs
  expect layer.batch(writes_of(numbers(0, 12), 2000), []) is none
  expect Flash.programs == before + 12 + broken.size
  layer = Layer.mount()
  expect contents(edit layer)[..13] == numbers(2000, 2012) + [1012]
}

test "if every blank block fails, a batch goes on in blocks that have no live page" {
  (progress, changes) = (each(Progress.all), each(0..40))
  var layer = Layer.format()
  churn_few_sectors(edit layer)
  for block in blank_blocks() { Flash.break_block(block, :cannot_program) }

  before = contents(edit layer)
  after = numbers(2000, 2011) + [0] + before[12..]
  Flash.cut_power_after(changes, progress)
  _ = layer.batch(writes_of(numbers(0, 11), 2000), [11]) catch PowerLost(_) { none }
  was_cut = not Flash.has_power
  expect not was_cut or changes < 39  // So every change has had its turn.
  Flash.restore_power()
  expect contents(edit layer) == if was_cut { before } else { after }

  layer = Layer.mount()
  shown = contents(edit layer)
  expect shown == after or (was_cut and shown == before)
}

test "a batch that's refused partway changes no sector, then or after another batch" {
  var layer = Layer.format()
  fill(edit layer)
  layer = mount_with_blocks(40)
  for block in blank_blocks() { Flash.wear(block, 900) }  // So each is closed at its first page.

  before = contents(edit layer)
  expect layer.batch(writes_of(numbers(0, 11), 2000), [11]) fails Problem.no_room
  expect is_pending_anywhere(0) and contents(edit layer) == before
  is_restarted = each(false, true)
  if is_restarted { layer = Layer.mount() }
  expect contents(edit layer) == before

  _ = layer.batch(writes_of([414], 0), [415])
  layer = Layer.mount()
  expect contents(edit layer) == before[..414] + [414, 0]
}

test "a cut while a batch erases what an unfinished one left changes no sector" {
  set_time_limit(120s)
  (progress, changes, pages_left) = (each(Progress.all), each(0..30), each(1, 3, 11))
  var layer = Layer.format()
  fill(edit layer)
  before = contents(edit layer)
  Flash.cut_power_after(pages_left)
  expect layer.batch(writes_of(numbers(0, 11), 2000), [11]) fails PowerLost(_)
  Flash.restore_power()

  layer = Layer.mount()
  put(edit layer, 100, 1100)
  Flash.cut_power_after(changes, progress)
  _ = layer.batch(writes_of([20, 21], 1000), []) catch PowerLost(_) { none }
  expect Flash.has_power or changes < 29  // So every change has had its turn.
  Flash.restore_power()

  for _ in 0..2 {
    layer = Layer.mount()
    expect contents(edit layer) == before
    _ = layer.batch(writes_of([20, 21], 1000), [])
    expect not is_pending_anywhere(0)
  }
}
