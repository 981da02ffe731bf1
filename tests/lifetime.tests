import pagepair { Census, Config, Device, Wear }

test "the history has each change of capacity, and ends at the present" {
  // Pages 2 and 3 each have one dead byte, in different places.
  config = Config { physical_pages: 5, page_size: 2, spare_cells: 0 }
  var device =
    Device.with_endurances(config, (page, cell) => if page == 2 + cell / 8 { 0 } else { 99 })
  expect device.history() == [device.census()]
  for _ in 0..7 { device.write(0, "ab") }
  expect device.history() == [
    Census { writes: 0, single_pages: 5, pairs: 0, unpaired_pages: 0 },
    Census { writes: 2, single_pages: 3, pairs: 1, unpaired_pages: 0 },
    Census { writes: 7, single_pages: 3, pairs: 1, unpaired_pages: 0 },
  ]

  expect device.census().capacity() == 3
  for page in 1..3 { device.write(page, "ab") }
  expect device.write(3, "ab") fails :full
}

fn lifetime_writes(spare_cells: Size, pairs_pages: Bool) -> Size {
  config = Config { physical_pages: 32, page_size: 256, spare_cells, pairs_pages }
  var device = Device.new(config, Wear { mean: 200, deviation: 50 })
  device.wear_out()
  device.census().writes
}

test "patching lengthens a device's life, and pairing lengthens it again" {
  expect 0 < lifetime_writes(0, false) < lifetime_writes(6, false) < lifetime_writes(6, true)
}

type FewPages = Int where 2 <= it <= 12

test "wearing out ends with no capacity and nothing stored" (
  physical_pages: FewPages,
  mean: u8,
  deviation: u8,
  seed: Int,
) {
  var device = Device.new(Config { physical_pages, page_size: 16 }, Wear { mean, deviation, seed })
  device.wear_out(seed)
  expect device.census().capacity() == 0
  expect device.inspect().all(page => page.logical_page is none)
  expect device.history().map(census => census.writes).is_sorted()
}
