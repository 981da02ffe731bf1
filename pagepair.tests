fn sturdy_device(physical_pages: PageCount) -> Device {
  Device.with_endurances(Config { physical_pages, page_size: 4 }, (_, _) => 1000)
}

fn Device.text(self, page: Int) -> Text? { @read(page).map(bytes => bytes.utf8_lossy()) }

test "a page reads as it was last written, until it's discarded" {
  var device = sturdy_device(3)
  expect device.read(0) is none
  device.write(0, "wren")
  device.write(1, "lark")
  device.write(0, "rook")
  expect device.text(0) == "rook" and device.text(1) == "lark"

  device.discard(0)
  device.discard(0)
  expect device.read(0) is none and device.text(1) == "lark"
}

test "a page number that's out of range is refused" {
  var device = sturdy_device(3)
  page = each(Int.min_value(), -1, 2, Int.max_value())
  expect device.logical_pages() == 2
  expect device.read(page) fails :no_such_page
  expect device.write(page, "wren") fails :no_such_page
  expect device.discard(page) fails :no_such_page
}

test "contents of the wrong size are refused" {
  var device = sturdy_device(2)
  device.write(0, "wren")
  expect device.write(0, each("", "jay", "robin")) fails :wrong_size
  expect device.text(0) == "wren"
}

test "with no replacement a write fails, the contents stay, and a discard makes room" {
  // Page 2 is dead, but nothing has found that out yet.
  var device = Device.with_endurances(
    Config { physical_pages: 3, page_size: 4 },
    (page, _) => if page == 2 { 0 } else { 1000 },
  )
  device.write(0, "wren")
  device.write(1, "lark")
  expect device.write(0, "rook") fails :no_replacement
  expect device.text(0) == "wren" and device.text(1) == "lark"

  device.discard(1)
  device.write(0, "rook")
  expect device.text(0) == "rook"

  // A second page would take the frame that overwrites need.
  expect device.write(1, "lark") fails :full
  expect device.read(1) is none
  device.write(0, "kite")
  expect device.text(0) == "kite"
}

test "earlier contents survive in cells that could never be flipped back" {
  var device =
    Device.with_endurances(Config { physical_pages: 2, page_size: 1, spare_cells: 0 }, (_, _) => 1)
  device.write(0, [0x0f])
  device.write(0, [0x3c])
  expect device.write(0, [0xf0]) fails :no_replacement
  expect device.read(0) == [0x3c]
}

test "each try counts once for a single page and twice for a pair, whether it holds or fails" {
  // Page 0 has a dead first byte, and page 1 a dead second byte. Page 2 is dead throughout.
  config = Config { physical_pages: 3, page_size: 2, spare_cells: 0 }
  var device =
    Device.with_endurances(config, (page, cell) => if page == 1 - cell / 8 { 9 } else { 0 })
  expect device.costs().physical_writes == 0

  // This holds on page 0, and its overwrite fails on pages 1 and 2.
  device.write(0, [0, 0])
  expect device.write(0, [1, 1]) fails :no_replacement
  expect device.inspect().map(page => page.physical_writes) == [1, 1, 1]
  expect device.costs().physical_writes == 3

  // With a healthy page 2, a write fails on pages 0 and 1, and its overwrite holds on their pair.
  device = Device.with_endurances(config, (page, cell) => if page == cell / 8 { 0 } else { 9 })
  for _ in 0..2 { device.write(0, [1, 1]) }
  expect device.inspect().map(page => page.physical_writes) == [2, 2, 1]
  expect device.costs().physical_writes == 5
}

test "a write counts once, however many cells it has to patch" {
  config = Config { physical_pages: 2, page_size: 1, spare_cells: 8 }
  var device = Device.with_endurances(config, (_, cell) => if cell < 8 { 0 } else { 9 })
  device.write(0, [0xff])
  expect device.inspect()[0].spares_used == 8 and device.costs().physical_writes == 1
}

test "the greatest mean and deviation make a device that works" {
  wear = Wear { mean: 1 << 56, deviation: 1 << 56 }
  var device = Device.new(Config { physical_pages: 2, page_size: 4, spare_cells: 32 }, wear)
  device.write(0, "wren")
  expect device.text(0) == "wren"
}

// Takes the next free page out of a new device, so that tests/endurances.tests can measure its
// cells. Storing zeros flips no cell, so it isn't worn.
pub fn take_page(edit device: Device) -> Page {
  zeros = List.filled(device.config.page_size, u8(0))
  frame = device.pool.store(zeros, 0) else panic("a page is free")
  :single(page) = take frame else panic("a new device has no pairs")
  page
}
