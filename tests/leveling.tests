import pagepair { Census, Config, Device, Wear }
import ../helpers { UpTo12Pages, costs, device_with, homes }

// Goes on to this many acknowledged writes. The first sets every bit of page 0, and each later one
// stores zeros in page 1.
fn write_until(edit device: Device, writes: Size) {
  for done in device.census().writes..writes {
    byte: u8 = if done == 0 { 0xff } else { 0 }
    device.write(min(done, 1), List.filled(device.config.page_size, byte))
  }
}

fn writes_by_page(device: Device) -> List<Size> {
  device.inspect().map(report => report.physical_writes)
}

test "a page that's old enough moves at the end of an interval" {
  var device = device_with(4, page_size: 1, leveling_interval: 2)
  write_until(edit device, 5)
  expect homes(device, 0) == [0] and device.costs() == costs(0, 0, 5)

  write_until(edit device, 6)
  expect homes(device, 0) == [3] and homes(device, 1) == [2]
  expect device.census().writes == 6 and device.costs() == costs(1, 0, 7)
  expect writes_by_page(device) == [1, 2, 2, 2]
}

test "a move makes a page young again" {
  var device = device_with(4, page_size: 1, leveling_interval: 1)
  for writes in 1..=10 {
    write_until(edit device, writes)
    (home, moves) = if writes < 5 { (0, 0) } else if writes < 9 { (2, 1) } else { (0, 2) }
    expect homes(device, 0) == [home] and device.costs() == costs(moves, 0, writes + moves)
  }

  expect writes_by_page(device) == [3, 4, 2, 3]
}

test "a move pairs the pages that fail it, and the history dates that after the write" {
  var device = device_with(4, page_size: 2, leveling_interval: 2, dead: [(3, 0), (1, 8)])
  write_until(edit device, 6)
  expect homes(device, 0) == [1, 3] and device.read(0) == [0xff, 0xff]
  expect device.costs() == costs(1, 0, 10) and writes_by_page(device) == [1, 4, 2, 3]
  expect device.history() == [
    Census { writes: 0, single_pages: 4, pairs: 0, unpaired_pages: 0 },
    Census { writes: 6, single_pages: 2, pairs: 1, unpaired_pages: 0 },
  ]
}

test "a move that no frame holds is abandoned, and the write before it stands" {
  var device = device_with(3, page_size: 1, leveling_interval: 1, dead: [(2, 0)])
  write_until(edit device, 4)
  expect homes(device, 0) == [0] and device.read(0) == [0xff] and device.read(1) == [0]
  expect device.census().capacity() == 1 and device.costs() == costs(0, 1, 5)
  expect device.history() == [
    Census { writes: 0, single_pages: 3, pairs: 0, unpaired_pages: 0 },
    Census { writes: 4, single_pages: 2, pairs: 0, unpaired_pages: 1 },
  ]

  expect device.write(each(0, 1), [0]) fails :no_replacement
  expect device.costs() == costs(0, 1, 5)

  device.discard(1)
  device.write(0, [7])
  expect device.read(0) == [7]
}

test "a page whose move was abandoned is still the oldest" {
  // Write 5 frees physical page 2, which then fails the move of page 0.
  var device = device_with(4, page_size: 1, leveling_interval: 1, dead: [(2, 0)])
  device.write(0, [0xff])
  for page in [1, 2, 1, 2] { device.write(page, [0]) }
  expect homes(device, 0) == [0] and device.costs() == costs(0, 1, 6)

  device.discard(2)
  device.write(1, [0])
  expect homes(device, 0) == [3] and device.costs() == costs(1, 1, 8)
}

test "refused writes don't count toward an interval, and a discarded page doesn't move" {
  var device = device_with(4, page_size: 1, leveling_interval: 2)
  write_until(edit device, 5)
  expect device.write(3, [0]) fails :no_such_page
  expect device.write(1, [0, 0]) fails :wrong_size
  device.discard(0)
  write_until(edit device, 6)
  expect device.read(0) is none and device.costs() == costs(0, 0, 6)
}

test "writing every page in turn leaves none old enough to move" (
  physical_pages: UpTo12Pages,
  seed: Int,
) {
  config = Config { physical_pages, page_size: 16, spare_cells: 1 }
  wear = Wear { mean: 20, deviation: 6, seed }
  var plain = Device.new(config, wear)
  var leveled = Device.new(Config { ..config, leveling_interval: 1 }, wear)
  plain.wear_out(seed)
  leveled.wear_out(seed)
  expect leveled.costs() == costs(0, 0, plain.costs().physical_writes)
  expect leveled.history() == plain.history()
}
