import pagepair { Census, Config, Device, PageReport, Wear }
import random
import ../helpers { UpTo12Pages }

test "the history has each change of capacity, and ends at the present" {
  // Pages 2 and 3 each have one dead byte, in different places.
  config = Config { physical_pages: 5, page_size: 2, spare_cells: 0 }
  var device =
    Device.with_endurances(config, (page, cell) => if page == 2 + cell / 8 { 0 } else { 99 })
  expect device.history() == [device.census()]
  for _ in 0..7 { device.write(0, "ab") }
  expect device.history() == [
    Census { writes: 0, single_pages: 5, pairs: 0, unpaired_pages: 0 },
    Census { writes: 2, single_pages: 3, pairs: 1, unpaired_pages: 0 },
    Census { writes: 7, single_pages: 3, pairs: 1, unpaired_pages: 0 },
  ]

  expect device.census().capacity() == 3
  for page in 1..3 { device.write(page, "ab") }
  expect device.write(3, "ab") fails :full
}

fn lifetime_writes(spare_cells: Size, pairs_pages: Bool) -> Size {
  config = Config { physical_pages: 32, page_size: 256, spare_cells, pairs_pages }
  var device = Device.new(config, Wear { mean: 200, deviation: 50 })
  device.wear_out()
  device.census().writes
}

test "patching lengthens a device's life, and pairing lengthens it again" {
  expect 0 < lifetime_writes(0, false) < lifetime_writes(6, false) < lifetime_writes(6, true)
}

test "wearing out ends with no capacity and nothing stored" (
  physical_pages: UpTo12Pages,
  mean: u8,
  deviation: u8,
  seed: Int,
) {
  var device = Device.new(Config { physical_pages, page_size: 16 }, Wear { mean, deviation, seed })
  device.wear_out(seed)
  expect device.census().capacity() == 0
  expect device.inspect().all(page => page.logical_page is none)
  expect device.history().map(census => census.writes).is_sorted()
}

fn small_device() -> Device {
  Device.new(Config { physical_pages: 8, page_size: 32 }, Wear { mean: 30, deviation: 8 })
}

fn worn_out(seed: Int) -> List<PageReport> {
  var device = small_device()
  device.wear_out(seed)
  device.inspect()
}

test "wear_out's seed chooses its data, and so which cells stick" {
  expect worn_out(1) == worn_out(1)
  expect worn_out(1) != worn_out(2)
}

// `wear_out` as README.md describes it, made of public calls, one sweep at a time.
fn wear_out_plainly(edit device: Device, seed: Int) {
  var rng = random.new(seed), last_page = device.logical_pages() - 1
  while last_page >= 0 {
    for page in 0..device.logical_pages() {
      while page <= last_page {
        device.write(page, rng.bytes(device.config.page_size)) catch _ {
          device.discard(last_page)
          last_page -= 1
          continue
        }

        break
      }
    }
  }
}

test "wearing out writes every page in turn, and gives up the last at each refusal" (
  physical_pages: UpTo12Pages,
  stored_first: List<u8>,
  seed: Int,
) {
  config = Config { physical_pages, page_size: 16, spare_cells: 1 }
  wear = Wear { mean: 20, deviation: 6 }
  var device = Device.new(config, wear), plain = Device.new(config, wear)
  for page in 0..device.logical_pages() {
    if not stored_first.has(u8(page)) { continue }
    device.write(page, [u8(0); 16])
    plain.write(page, [u8(0); 16])
  }

  device.wear_out(seed)
  wear_out_plainly(edit plain, seed)
  expect device.history() == plain.history()
  expect device.inspect() == plain.inspect()
}

test "a device that's worn out with its own seed survives as often as chance says" {
  // A cell is dead if it draws half a deviation below this mean, as 30.85% do. The first write is
  // acknowledged unless it gives a 1 to a dead cell.
  expected = (1.0 - 0.3085 / 2.0).powi(8)
  config = Config { physical_pages: 2, page_size: 1, spare_cells: 0 }
  lives = 200_000
  var survivors = 0
  for seed in 0..lives {
    var device = Device.new(config, Wear { mean: 1, deviation: 1, seed })
    device.wear_out(seed)
    if device.census().writes > 0 { survivors += 1 }
  }

  expect (F64(survivors) / F64(lives) - expected).abs() < 0.004  // four standard errors
}
