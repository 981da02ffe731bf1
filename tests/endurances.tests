// Measures the endurances that `Device.new` draws, and checks their statistics.

import random
import ../pagepair { Config, Device, Wear, take_page }

// Measures the endurances of a new device's 16,384 cells, by flipping them until they all stick.
fn measure_cells(wear: Wear) -> List<Int> {
  config = Config { physical_pages: 8, page_size: 256, spare_cells: 0 }
  var device = Device.new(config, wear), endurances = List<Int>()
  for _ in 0..config.physical_pages {
    var page = take_page(edit device), flips = List.filled(config.page_size * 8, 0)
    loop {
      before = page.read()
      page.write(before.map(byte => ~byte))
      after = page.read()
      if after == before { break }
      for cell, edit count in flips {
        count += Int(((before[cell / 8] ^ after[cell / 8]) >> (cell % 8)) & 1)
      }
    }

    endurances.append(flips)
  }

  endurances
}

fn share(endurances: [Int], low: Int, high: Int) -> F64 {
  F64(endurances.count(flips => low <= flips <= high)) / F64(endurances.size)
}

// Each tolerance in these tests is about four standard errors of what it measures.
fn expect_mean_and_deviation(endurances: [Int], wear: Wear) {
  count = F64(endurances.size)
  mean = F64(endurances.sum()) / count
  deviation = (F64(endurances.sum(flips => flips * flips)) / count - mean * mean).sqrt()
  expect (mean - F64(wear.mean)).abs() <= 4.0 * F64(wear.deviation) / count.sqrt()
  expect (deviation - F64(wear.deviation)).abs() <= 4.0 * F64(wear.deviation) / (2.0 * count).sqrt()
}

test "endurances are normal, with the mean and the deviation that were asked for" {
  wear = each(Wear { mean: 100, deviation: 20, seed: 1 }, Wear { mean: 40, deviation: 5, seed: 2 })
  endurances = measure_cells(wear)
  expect_mean_and_deviation(endurances, wear)

  // The upper ends are left out, so that each range is exactly two or four deviations wide.
  Wear { mean, deviation, .. } = wear
  expect (share(endurances, mean - deviation, mean + deviation - 1) - 0.683).abs() < 0.015
  expect (share(endurances, mean - 2 * deviation, mean + 2 * deviation - 1) - 0.954).abs() < 0.007
}

test "with no deviation, every cell lasts exactly the mean" {
  mean = each(0, 1, 37)
  expect measure_cells(Wear { mean, deviation: 0 }).all(flips => flips == mean)
}

test "a cell that draws 0 or less never flips" {
  // A draw rounds to 0 or less if it's 0.95 deviations below this mean, as 17.1% of them are.
  expect (share(measure_cells(Wear { mean: 10, deviation: 10 }), 0, 0) - 0.171).abs() < 0.012
}

test "spares have the endurances that were asked for too" {
  wear = Wear { mean: 20, deviation: 4 }
  var device = Device.new(Config { physical_pages: 100, page_size: 1, spare_cells: 10 }, wear)
  var endurances = List<Int>()
  for _ in 0..100 {
    // Flip one bit until its cell and every spare have stuck. flips[0] is for the cell itself.
    var page = take_page(edit device), flips = List.filled(11, 0), bit: u8 = 1
    loop {
      page.write([bit])
      if not page.faults.is_empty() { break }

      // A new spare holds 0 already, so it first flips when it's given a 1.
      if bit == 1 or flips[page.spares_used()] > 0 { flips[page.spares_used()] += 1 }
      bit ^= 1
    }

    endurances.extend(flips[1..])
  }

  expect_mean_and_deviation(endurances, wear)
}

test "the seed chooses the endurances, and no two pages get the same ones" {
  wear = Wear { mean: 8, deviation: 2, seed: 1 }
  expect measure_cells(wear) == measure_cells(wear)

  both = measure_cells(wear) + measure_cells(Wear { ..wear, seed: 2 })
  expect Set.of(both.chunks(256 * 8).map(page => copy page)).size == 16
}

// Whether a byte tells nothing of a flag, by a chi-squared test with 255 degrees of freedom. Chance
// alone exceeds the limit once in 60 million times.
fn are_independent(bytes: [u8], flags: [Bool]) -> Bool {
  var seen = [0.0; 256], flagged = [0.0; 256]
  for index, byte in bytes {
    seen[byte] += 1.0
    if flags[index] { flagged[byte] += 1.0 }
  }

  rate = F64(flags.count(flag => flag)) / F64(flags.size)
  var chi_squared = 0.0
  for byte, count in seen {
    chi_squared += (flagged[byte] - count * rate).powi(2) / (count * rate * (1.0 - rate))
  }

  chi_squared < 400.0
}

test "no data that's drawn from a device's seed tells which of its cells are weak" {
  seeds = 8000
  config = Config { physical_pages: 3, page_size: 1, spare_cells: 0 }
  live_cells = List.filled_by(seeds, seed => {
    var device = Device.new(config, Wear { mean: 2, deviation: 2, seed })
    List.filled_by(config.physical_pages, _ => {
      var page = take_page(edit device)
      page.write([0xff])
      page.read()[0]
    })
  })

  // Stream 0 is `random.new(seed)`, which `wear_out` uses. A caller's own writes may use the
  // others.
  for stream in 0..4 {
    var generators = List.filled_by(seeds, seed => random.stream(seed, stream))
    for _ in 0..4 {
      var drawn = List<u8>()
      for edit rng in generators { drawn.append(rng.bytes(1)) }
      for cell in 0..config.physical_pages * 8 {
        is_live = live_cells.map(pages => ((pages[cell / 8] >> (cell % 8)) & 1) == 1)
        expect are_independent(drawn, is_live)
      }
    }
  }
}

test "designs with the same wear have the same weak cells" {
  wear = Wear { mean: 10, deviation: 10, seed: 7 }
  var small = Device.new(Config { physical_pages: 2, page_size: 64, spare_cells: 0 }, wear)
  var large = Device.new(
    Config { physical_pages: 5, page_size: 64, spare_cells: 0, pairs_pages: false },
    wear,
  )
  expect small.write(0, [u8(0xff); 64]) fails :full
  expect large.write(0, [u8(0xff); 64]) fails :full
  expect small.inspect()[0].faulty_bytes == large.inspect()[0].faulty_bytes
  expect large.inspect()[0].faulty_bytes != large.inspect()[1].faulty_bytes
}
