import pagepair { Config, Device, Role, Wear, Workload }
import pagepair/chart { Series }
import ../helpers { census, costs, device_with, homes, ones }

fn roles(device: Device) -> List<Role> { device.inspect().map(report => report.role) }

fn faults(device: Device, page: Size) -> List<Size> { device.inspect()[page].faulty_bytes }

test "a free page that's marked stops serving, and nothing is written" {
  var device = device_with(4)
  device.mark_faulty(0, 1)
  expect roles(device)[0] == :unpaired and faults(device, 0) == [1]
  expect device.census().capacity() == 2 and device.costs() == costs(0, 0, 0)
  expect device.history() == [census(0, 4, 0, 0), census(0, 3, 0, 1)]

  device.write(0, "wren")
  expect homes(device, 0) == [1]
}

test "two marked pages that fit are paired at once, behind the other free frames" {
  var device = device_with(4)
  device.mark_faulty(0, 1)
  device.mark_faulty(2, 2)
  expect roles(device) == [:paired(2), :single, :paired(0), :single]
  expect device.census().capacity() == 2

  expected: List<List<Size>> = [[1], [3], [0, 2]]
  for turn, word in ["wren", "lark", "rook"] {
    device.write(0, word)
    expect homes(device, 0) == expected[turn] and device.read(0) == word.bytes
  }

  expect device.costs() == costs(0, 0, 4)
}

test "marked pages aren't paired when pairing is off" {
  var device = device_with(4, pairs_pages: false)
  device.mark_faulty(0, 1)
  device.mark_faulty(2, 2)
  expect roles(device) == [:unpaired, :single, :unpaired, :single]
  expect device.census().capacity() == 1
}

test "a waiting page that's marked again keeps its place in the line" {
  var device = device_with(5)
  device.mark_faulty(0, 0)
  device.mark_faulty(1, 0)
  expect roles(device)[..2] == [:unpaired, :unpaired]

  history = device.history()
  device.mark_faulty(0, 3)
  expect device.history() == history and faults(device, 0) == [0, 3]

  device.mark_faulty(2, 1)
  expect roles(device) == [:paired(2), :unpaired, :paired(0), :single, :single]
}

test "a mark is dated by the writes so far, and making it again changes nothing" {
  var device = device_with(3)
  for _ in 0..2 { device.write(0, "wren") }
  device.mark_faulty(0, 0)
  expect device.history() == [census(0, 3, 0, 0), census(2, 2, 0, 1)]

  before = (device.inspect(), device.history(), device.costs())
  device.mark_faulty(0, 0)
  expect (device.inspect(), device.history(), device.costs()) == before
}

test "a mark spends no spare, and the spare still patches another byte" {
  var device = device_with(3, spare_cells: 1, dead: [(0, 16)])
  device.mark_faulty(0, 0)
  device.mark_faulty(1, 1)
  expect roles(device) == [:paired(1), :paired(0), :single]
  expect device.inspect().all(report => report.spares_used == 0)

  for _ in 0..2 { device.write(0, ones) }
  expect homes(device, 0) == [0, 1] and device.read(0) == ones
  expect device.inspect()[0].spares_used == 1 and faults(device, 0) == [0]
}

test "a page number or a position that's out of range changes nothing" {
  var device = device_with(4)
  before = (device.inspect(), device.history(), device.costs())
  outside = each(Int.min_value(), -1, 4, Int.max_value())
  expect device.mark_faulty(outside, 0) fails :no_such_page
  expect device.mark_faulty(0, outside) fails :no_such_byte
  expect (device.inspect(), device.history(), device.costs()) == before

  device.mark_faulty(3, 3)
  expect faults(device, 3) == [3]
}

test "data is copied off a single page before it's marked, at the cost of a physical write" {
  var device = device_with(3)
  device.write(0, "wren")
  device.mark_faulty(0, 2)
  expect homes(device, 0) == [1] and device.read(0) == "wren".bytes
  expect roles(device)[0] == :unpaired and faults(device, 0) == [2]
  expect device.costs() == costs(0, 0, 2)
  expect device.history() == [census(0, 3, 0, 0), census(1, 2, 0, 1)]
}

// Pages 0 and 1 have lost bytes 0 and 1, and hold logical page 0. Page 2 is free.
fn device_with_stored_pair() -> Device {
  var device = device_with(3)
  device.mark_faulty(0, 0)
  device.mark_faulty(1, 1)
  for word in ["lark", "wren"] { device.write(0, word) }
  device
}

test "a pair goes on holding its data while the partner has the byte, even with no frame free" {
  var device = device_with_stored_pair()
  device.mark_faulty(2, 0)
  before = (device.history(), device.costs())

  page = each(0, 1)
  for position in [page, 3, 3] { device.mark_faulty(page, position) }
  expect homes(device, 0) == [0, 1] and device.read(0) == "wren".bytes
  expect faults(device, page) == [page, 3] and faults(device, 1 - page) == [1 - page]
  expect (device.history(), device.costs()) == before
}

test "data is copied off a pair whose faults a mark makes meet" {
  var device = device_with_stored_pair()
  page = each(0, 1)
  device.mark_faulty(page, 1 - page)
  expect homes(device, 0) == [2] and device.read(0) == "wren".bytes
  expect roles(device) == [:unpaired, :unpaired, :single] and faults(device, page) == [0, 1]
}

test "a mark whose data has nowhere to go is refused, until a discard makes room" {
  var device = device_with(3, dead: [(2, 0)])
  device.write(0, ones)
  device.write(1, "lark")
  expect device.mark_faulty(0, 0) fails :no_replacement
  expect faults(device, 0).is_empty() and homes(device, 0) == [0]
  expect device.read(0) == ones and device.read(1) == "lark".bytes

  // The copy found page 2's fault.
  expect device.history() == [census(0, 3, 0, 0), census(2, 2, 0, 1)]
  expect device.costs() == costs(0, 0, 3)

  device.discard(1)
  device.mark_faulty(0, 0)
  expect faults(device, 0) == [0] and device.read(0) == ones
}

test "a mark may take the last free frame, and all that's stored stays readable" {
  var device = device_with(3)
  device.write(0, "wren")
  device.write(1, "lark")
  device.mark_faulty(each(0, 1, 2), 0)
  expect device.census().capacity() == 1
  expect device.write(0, "rook") fails :no_replacement
  expect device.read(0) == "wren".bytes and device.read(1) == "lark".bytes
}

test "a mark whose copy damages another page adds one entry to the history" {
  var device = device_with(4, dead: [(1, 8)])
  device.write(0, ones)
  device.mark_faulty(0, 0)
  expect homes(device, 0) == [2] and roles(device)[0] == :paired(1)
  expect device.history() == [census(0, 4, 0, 0), census(1, 2, 1, 0)]
}

test "a mark starts no move, and the page that it copies is young again" {
  var device = device_with(4, leveling_interval: 1)
  device.write(0, "wren")
  for _ in 0..3 { device.write(1, "lark") }
  device.mark_faulty(0, 0)

  // Without the mark, page 0 would have moved after the fifth write.
  for _ in 4..7 { device.write(1, "lark") }
  expect device.costs() == costs(0, 0, 8)
  device.write(1, "lark")
  expect device.costs().completed_moves == 1
}

test "a marked device can be worn out, and keeps its marks to the end" {
  var device =
    Device.new(Config { physical_pages: 6, page_size: 8 }, Wear { mean: 20, deviation: 5 })
  for page in 0..4 { device.mark_faulty(page, page) }
  if each(false, true) {
    _ = device.wear_out_under(Workload { pages: 3, hot_pages: 1 })
  } else {
    device.wear_out()
  }

  expect device.census().capacity() == 0
  for page in 0..4 { expect faults(device, page).has(page) }
}

test "a mark on a page that used to hold data leaves that data's new frame alone" {
  var device = device_with(4)
  device.write(0, "wren")
  device.write(0, "lark")
  device.mark_faulty(0, 0)
  expect homes(device, 0) == [1] and device.costs() == costs(0, 0, 2)
  expect faults(device, 0) == [0] and faults(device, 1).is_empty()
}

test "a mark copies data only to a free frame, even where a waiting page would fit" {
  var device = device_with(4)
  words = ["wren", "lark", "rook"]
  for page, word in words { device.write(page, word) }
  device.mark_faulty(3, 0)
  expect device.mark_faulty(0, 1) fails :no_replacement
  expect faults(device, 0).is_empty()
  for page, word in words { expect device.read(page) == word.bytes }
}

test "a working pair isn't split to make more pairs, so the order of the marks matters" {
  (marks, pairs, capacity) =
    each(([(0, 0), (1, 1), (2, 2), (3, 2)], 1, 0), ([(0, 0), (2, 2), (1, 1), (3, 2)], 2, 1))

  var device = device_with(4)
  for (page, position) in marks { device.mark_faulty(page, position) }
  expect device.census().pairs == pairs and device.census().capacity() == capacity
}

test "a chart starts at the capacity before any marks, and drops at once" {
  config = Config { physical_pages: 64, page_size: 64 }
  var device = Device.with_endurances(config, (_, _) => 1000)
  for page in 0..64 { device.mark_faulty(page, page) }
  expect device.census().capacity() == 31

  for _ in 0..60 { device.write(0, [u8(0); 64]) }
  lines = chart.text([Series { label: "marked", history: device.history() }]).lines()
  expect lines[1] == "100% |." and lines[6] == " 50% | {".".repeat(60)}"
}

test "a mark can raise the capacity" {
  var device = device_with(4)
  for (number, position) in [(0, 0), (1, 1), (2, 2), (3, 2)] {
    device.mark_faulty(number, position)
  }

  expect device.census().capacity() == 0

  device.mark_faulty(0, 1)
  expect roles(device) == [:paired(2), :paired(3), :paired(0), :paired(1)]
  expect device.census().capacity() == 1

  history = device.history()
  expect history.size == 6 and history.all(entry => entry.writes == 0)
  expect history[4..] == [census(0, 0, 1, 2), census(0, 0, 2, 0)]
}

test "a spare stays used when its byte is marked" {
  var device = device_with(3, spare_cells: 1, dead: [(0, 0)])
  device.write(0, ones)
  device.mark_faulty(0, 0)
  report = device.inspect()[0]
  expect report.role == :unpaired and report.spares_used == 1 and report.faulty_bytes == [0]
  expect homes(device, 0) == [1] and device.read(0) == ones
  expect device.costs() == costs(0, 0, 2)
}

test "a refused mark leaves a page's age alone" {
  var device = device_with(4, leveling_interval: 1)
  for logical_page in 0..3 { device.write(logical_page, "wren") }
  device.mark_faulty(3, 0)
  expect device.mark_faulty(0, 0) fails :no_replacement

  device.discard(2)
  device.write(1, "lark")
  expect homes(device, 0) == [0] and device.costs() == costs(0, 0, 4)
  device.write(1, "lark")
  expect homes(device, 0) == [2] and device.costs() == costs(1, 0, 6)
}
