fn sturdy_device(physical_pages: PageCount) -> Device {
  Device.with_endurances(Config { physical_pages, page_size: 4 }, (_, _) => 1000)
}

fn Device.text(self, page: Int) -> Text? { @read(page).map(bytes => bytes.utf8_lossy()) }

test "a page reads as it was last written, until it's discarded" {
  var device = sturdy_device(3)
  expect device.read(0) is none
  device.write(0, "wren")
  device.write(1, "lark")
  device.write(0, "rook")
  expect device.text(0) == "rook" and device.text(1) == "lark"

  device.discard(0)
  device.discard(0)
  expect device.read(0) is none and device.text(1) == "lark"
}

test "a page number that's out of range is refused" {
  var device = sturdy_device(3)
  page = each(Int.min_value(), -1, 2, Int.max_value())
  expect device.logical_pages() == 2
  expect device.read(page) fails :no_such_page
  expect device.write(page, "wren") fails :no_such_page
  expect device.discard(page) fails :no_such_page
}

test "contents of the wrong size are refused" {
  var device = sturdy_device(2)
  device.write(0, "wren")
  expect device.write(0, each("", "jay", "robin")) fails :wrong_size
  expect device.text(0) == "wren"
}

test "with no replacement a write fails, the contents stay, and a discard makes room" {
  // Page 2 is dead, but nothing has found that out yet.
  var device = Device.with_endurances(
    Config { physical_pages: 3, page_size: 4 },
    (page, _) => if page == 2 { 0 } else { 1000 },
  )
  device.write(0, "wren")
  device.write(1, "lark")
  expect device.write(0, "rook") fails :no_replacement
  expect device.text(0) == "wren" and device.text(1) == "lark"

  device.discard(1)
  device.write(0, "rook")
  expect device.text(0) == "rook"

  // A second page would take the frame that overwrites need.
  expect device.write(1, "lark") fails :full
  expect device.read(1) is none
  device.write(0, "kite")
  expect device.text(0) == "kite"
}

test "earlier contents survive in cells that could never be flipped back" {
  var device =
    Device.with_endurances(Config { physical_pages: 2, page_size: 1, spare_cells: 0 }, (_, _) => 1)
  device.write(0, [0x0f])
  device.write(0, [0x3c])
  expect device.write(0, [0xf0]) fails :no_replacement
  expect device.read(0) == [0x3c]
}

test "each try counts once for a single page and twice for a pair, whether it holds or fails" {
  // Page 0 has a dead first byte, and page 1 a dead second byte. Page 2 is dead throughout.
  config = Config { physical_pages: 3, page_size: 2, spare_cells: 0 }
  var device =
    Device.with_endurances(config, (page, cell) => if page == 1 - cell / 8 { 9 } else { 0 })
  expect device.costs().physical_writes == 0

  // This holds on page 0, and its overwrite fails on pages 1 and 2.
  device.write(0, [0, 0])
  expect device.write(0, [1, 1]) fails :no_replacement
  expect device.inspect().map(page => page.physical_writes) == [1, 1, 1]
  expect device.costs().physical_writes == 3

  // With a healthy page 2, a write fails on pages 0 and 1, and its overwrite holds on their pair.
  device = Device.with_endurances(config, (page, cell) => if page == cell / 8 { 0 } else { 9 })
  for _ in 0..2 { device.write(0, [1, 1]) }
  expect device.inspect().map(page => page.physical_writes) == [2, 2, 1]
  expect device.costs().physical_writes == 5
}

test "a write counts once, however many cells it has to patch" {
  config = Config { physical_pages: 2, page_size: 1, spare_cells: 8 }
  var device = Device.with_endurances(config, (_, cell) => if cell < 8 { 0 } else { 9 })
  device.write(0, [0xff])
  expect device.inspect()[0].spares_used == 8 and device.costs().physical_writes == 1
}

// Takes the next free page out of a new device. Storing zeros flips no cell, so it isn't worn.
fn Device.take_page(edit self) -> Page {
  frame = @pool.store(List.filled(@config.page_size, u8(0)), 0) else panic("a page is free")
  :single(page) = take frame else panic("a new device has no pairs")
  page
}

// Measures the endurances of a new device's 16,384 cells, by flipping them until they all stick.
fn measure_cells(wear: Wear) -> List<Int> {
  config = Config { physical_pages: 8, page_size: 256, spare_cells: 0 }
  var device = Device.new(config, wear), endurances = List<Int>()
  for _ in 0..config.physical_pages {
    var page = device.take_page(), flips = List.filled(config.page_size * 8, 0)
    loop {
      before = page.read()
      page.write(before.map(byte => ~byte))
      after = page.read()
      if after == before { break }
      for cell, edit count in flips {
        count += Int(((before[cell / 8] ^ after[cell / 8]) >> (cell % 8)) & 1)
      }
    }

    endurances.append(flips)
  }

  endurances
}

fn share(endurances: [Int], low: Int, high: Int) -> F64 {
  F64(endurances.count(flips => low <= flips <= high)) / F64(endurances.size)
}

// Each tolerance in these tests is about four standard errors of what it measures.
fn expect_mean_and_deviation(endurances: [Int], wear: Wear) {
  count = F64(endurances.size)
  mean = F64(endurances.sum()) / count
  deviation = (F64(endurances.sum(flips => flips * flips)) / count - mean * mean).sqrt()
  expect (mean - F64(wear.mean)).abs() <= 4.0 * F64(wear.deviation) / count.sqrt()
  expect (deviation - F64(wear.deviation)).abs() <= 4.0 * F64(wear.deviation) / (2.0 * count).sqrt()
}

test "endurances are normal, with the mean and the deviation that were asked for" {
  wear = each(Wear { mean: 100, deviation: 20, seed: 1 }, Wear { mean: 40, deviation: 5, seed: 2 })
  endurances = measure_cells(wear)
  expect_mean_and_deviation(endurances, wear)

  // The upper ends are left out, so that each range is exactly two or four deviations wide.
  Wear { mean, deviation, .. } = wear
  expect (share(endurances, mean - deviation, mean + deviation - 1) - 0.683).abs() < 0.015
  expect (share(endurances, mean - 2 * deviation, mean + 2 * deviation - 1) - 0.954).abs() < 0.007
}

test "with no deviation, every cell lasts exactly the mean" {
  mean = each(0, 1, 37)
  expect measure_cells(Wear { mean, deviation: 0 }).all(flips => flips == mean)
}

test "a cell that draws 0 or less never flips" {
  // A draw rounds to 0 or less if it's 0.95 deviations below this mean, as 17.1% of them are.
  expect (share(measure_cells(Wear { mean: 10, deviation: 10 }), 0, 0) - 0.171).abs() < 0.012
}

test "spares have the endurances that were asked for too" {
  wear = Wear { mean: 20, deviation: 4 }
  var device = Device.new(Config { physical_pages: 100, page_size: 1, spare_cells: 10 }, wear)
  var endurances = List<Int>()
  for _ in 0..100 {
    // Flip one bit until its cell and every spare have stuck. flips[0] is for the cell itself.
    var page = device.take_page(), flips = List.filled(11, 0), bit: u8 = 1
    loop {
      page.write([bit])
      if not page.faults.is_empty() { break }

      // A new spare holds 0 already, so it first flips when it's given a 1.
      if bit == 1 or flips[page.spares_used()] > 0 { flips[page.spares_used()] += 1 }
      bit ^= 1
    }

    endurances.extend(flips[1..])
  }

  expect_mean_and_deviation(endurances, wear)
}

test "the seed chooses the endurances, and no two pages get the same ones" {
  wear = Wear { mean: 8, deviation: 2, seed: 1 }
  expect measure_cells(wear) == measure_cells(wear)

  both = measure_cells(wear) + measure_cells(Wear { ..wear, seed: 2 })
  expect Set.of(both.chunks(256 * 8).map(page => copy page)).size == 16
}

// Whether a byte tells nothing of a flag, by a chi-squared test with 255 degrees of freedom. Chance
// alone exceeds the limit once in 60 million times.
fn are_independent(bytes: [u8], flags: [Bool]) -> Bool {
  var seen = [0.0; 256], flagged = [0.0; 256]
  for index, byte in bytes {
    seen[byte] += 1.0
    if flags[index] { flagged[byte] += 1.0 }
  }

  rate = F64(flags.count(flag => flag)) / F64(flags.size)
  var chi_squared = 0.0
  for byte, count in seen {
    chi_squared += (flagged[byte] - count * rate).powi(2) / (count * rate * (1.0 - rate))
  }

  chi_squared < 400.0
}

test "no data that's drawn from a device's seed tells which of its cells are weak" {
  seeds = 8000
  config = Config { physical_pages: 3, page_size: 1, spare_cells: 0 }
  live_cells = List.filled_by(seeds, seed => {
    var device = Device.new(config, Wear { mean: 2, deviation: 2, seed })
    List.filled_by(config.physical_pages, _ => {
      var page = device.take_page()
      page.write([0xff])
      page.read()[0]
    })
  })

  // Stream 0 is `random.new(seed)`, which `wear_out` uses. A caller's workload may use the others.
  for stream in 0..4 {
    var workloads = List.filled_by(seeds, seed => random.stream(seed, stream))
    for _ in 0..4 {
      var drawn = List<u8>()
      for edit rng in workloads { drawn.append(rng.bytes(1)) }
      for cell in 0..config.physical_pages * 8 {
        is_live = live_cells.map(pages => ((pages[cell / 8] >> (cell % 8)) & 1) == 1)
        expect are_independent(drawn, is_live)
      }
    }
  }
}

test "the greatest mean and deviation make a device that works" {
  wear = Wear { mean: 1 << 56, deviation: 1 << 56 }
  var device = Device.new(Config { physical_pages: 2, page_size: 4, spare_cells: 32 }, wear)
  device.write(0, "wren")
  expect device.text(0) == "wren"
}
