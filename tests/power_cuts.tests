// However many power cuts came before, a trim, a release or a wipe works once the power stays on.

import ../flash { Flash, Geometry, PowerLost }
import ../shrinkflash { Layer }
import ../simulation { Chip, Progress, Quality }
import ./helpers { fill, get, has_data, small, write_until_refused }

type Call = trim(List<Int>) | release(List<Int>) | wipe

type Device { chip: Chip, layer: Layer }

fn Device.call(edit self, call: Call) {
  with Flash = edit @chip {
    match call {
      :trim(sectors) => @layer.trim(sectors)
      :release(sectors) => _ = @layer.release(sectors)
      :wipe => {
        _ = @layer.wipe()
        expect not has_data(@layer.sectors)
      }
    }
  }
}

fn Device.restart(edit self) {
  @chip.restore_power()
  @layer = with Flash = edit @chip { Layer.mount() }
}

// The call may finish before the power is cut.
fn Device.cut_after(edit self, changes: Size, call: Call, progress: Progress = :halfway) {
  @chip.cut_power_after(changes, progress)
  @call(call) catch PowerLost(_) {}
  @restart()
}

// It has 140 sectors, which are all in use, and refuses writes.
fn tired_device() -> Device {
  var chip = Chip.new(Geometry { ..small, density: 1 }, Quality { spread_percent: 0 })
  var layer = with Flash = edit chip { Layer.format() }
  with Flash = edit chip { fill(edit layer) }
  for block in 0..small.blocks { chip.wear(block, 780) }
  with Flash = edit chip {
    write_until_refused(edit layer)
    _ = layer.patrol()
  }

  Device { chip, layer }
}

test "four cuts in a release leave room for a wipe or a trim" {
  var device = tired_device()
  freed = List.filled_by(41, n => 13 * n % 140)
  for sector in freed { device.call(:trim([sector])) }
  device.restart()
  for changes in [7, 0, 2, 0] { device.cut_after(changes, :release(freed)) }

  device.call(:release(freed))
  expect device.layer.capacity == 99
  with Flash = edit device.chip {
    for sector in 0..140 {
      expect freed.has(sector) or get(edit device.layer, sector) == 1000 + sector
    }
  }

  expect device.call(each(Call.wipe, :trim([1]))) succeeds
}

test "so does a cut in each of many trims" {
  var device = tired_device()
  for sector in 0..=87 by 3 { device.call(:trim([sector])) }
  for sector in 90..=132 by 3 { device.cut_after(4, :trim([sector])) }
  expect device.call(:trim([1])) succeeds
  expect device.call(:wipe) succeeds
}

test "after three cuts, a trim and a release find the room that there is" {
  var device = tired_device()
  for n in 0..36 { device.call(:trim([37 * n % 140])) }
  device.restart()
  for (sector, changes) in [(139, 1), (52, 2), (133, 3)] {
    device.cut_after(changes, :trim([sector]))
  }

  if each(false, true) { expect device.call(:trim([1])) succeeds }
  expect device.call(:release([0])) succeeds
  expect device.layer.capacity == 139
}
