const small = Geometry { blocks: 2, rows: 2, page_size: 2 }
const even = Quality { endurance: 100, spread_percent: 0, read_limit: 1000 }
const label = Tag { address: 7, sequence: 1, sectors: 9 }

with Flash = Chip.new(small, even)

fn errors_of(block: Int, page: Int) -> Int? {
  var bytes = [u8(0); 2]
  Flash.read(block, page, edit bytes)
}

test "a page keeps its data and its tag until its block is erased" {
  expect Flash.program(1, 0, label, "hi") == 0
  var bytes = [u8(0); 2]
  expect Flash.read(1, 0, edit bytes) == 0 and bytes == ['h', 'i']
  expect Flash.read_tag(1, 0) == :tagged(label) and Flash.read_tag(1, 1) == :blank

  expect Flash.erase(1, 2)
  expect Flash.read_tag(1, 0) == :blank and errors_of(1, 0) is none
  expect Flash.density(1) == 2 and Flash.density(0) == 3
}

test "a block that's worn out at one density works at the next" {
  Flash.wear(0, 120)
  expect Flash.program(0, 0, label, "hi") is none
  expect Flash.read_tag(0, 0) == :spoiled

  expect Flash.erase(0, 2)
  expect Flash.program(0, 0, label, "hi") is some(errors) and 5 <= errors <= 7
}

test "worn cells fade with time" {
  Flash.wear(0, 70)
  expect Flash.program(0, 0, label, "hi") is some(fresh) and 17 <= fresh <= 21
  Flash.wait(365)
  expect errors_of(0, 0) is some(faded) and 26 <= faded <= 32
  Flash.wait(1000)
  expect errors_of(0, 0) is none
}

test "reads disturb a block" {
  _ = Flash.program(0, 0, label, "hi")
  for _ in 0..499 { _ = errors_of(0, 0) }
  expect errors_of(0, 0) == 20
}

test "a broken block fails without warning" {
  Flash.break_block(0, :cannot_program)
  Flash.break_block(1, :cannot_erase)
  expect Flash.program(0, 0, label, "hi") is none
  expect not Flash.erase(1, 2) and Flash.density(1) == 3
}

test "a power cut leaves a program undone, spoiled or done" {
  (progress, spare) = each(
    (Progress.not_started, Spare.blank),
    (Progress.halfway, Spare.spoiled),
    (Progress.finished, Spare.tagged(label)),
  )

  Flash.cut_power_after(1, progress)
  expect Flash.program(0, 0, label, "hi") == 0
  expect Flash.program(0, 1, label, "ho") fails PowerLost {}
  expect Flash.read_tag(0, 0) fails PowerLost {}
  Flash.restore_power()
  expect Flash.read_tag(0, 1) == spare
}

test "half an erase leaves old pages, no blank ones, and the old density" {
  for page in 0..2 { _ = Flash.program(0, page, label, "hi") }
  Flash.cut_power_after(0)
  expect Flash.erase(0, 1) fails PowerLost {}
  Flash.restore_power()
  expect Flash.density(0) == 3 and Flash.read_tag(0, 1) == :tagged(label)
  expect [0, 2, 3, 4, 5].all(page => Flash.read_tag(0, page) == :spoiled)
}

test "damage sets a page's errors, however old the page is" {
  _ = Flash.program(0, 0, label, "hi")
  Flash.wait(730)
  Flash.damage(0, 0, 30)
  expect errors_of(0, 0) == 30
}

test "a second defect doesn't cure the first" {
  Flash.break_block(0, :cannot_program)
  Flash.break_block(0, :cannot_erase)
  expect Flash.program(0, 0, label, "hi") is none and not Flash.erase(0, 3)
}

test "a block can be worn beyond what its count of erases can say" {
  Flash.wear(0, 1 << 32)
  expect Flash.erases(0) == 0xffff_ffff
}

type Harm = wait(u16) | wear(u64) | break_block(Defect) | damage(u8)

test "the chip shows each harm that it's given, whatever came before" (harms: List<Harm>) {
  with Flash = Chip.new(small, Quality { ..even, read_limit: Int.max_value() }) {
    _ = Flash.program(0, 0, label, "hi")
    var defects = List<Defect>()
    for harm in harms {
      match harm {
        :wait(days) => Flash.wait(days)
        :wear(erases) => {
          Flash.wear(0, Int(erases >> 24))
          expect Flash.erases(0) == min(Flash.erases_of(0), 0xffff_ffff)
        }
        :break_block(defect) => {
          Flash.break_block(1, defect)
          defects.push(defect)
        }
        :damage(errors) => {
          Flash.damage(0, 0, errors)
          expect errors_of(0, 0) == if errors <= 40 { some(Int(errors)) } else { none }
        }
      }
    }

    expect (Flash.program(1, 0, label, "hi") is none) == defects.has(:cannot_program)
    expect Flash.erase(1, 3) != defects.has(:cannot_erase)
  }
}
