import pagepair { Config, Device, Wear, Workload }
import random
import ../helpers { Few, UpTo12Pages }

fn large_device(leveling_interval: Size = 0) -> Device {
  config = Config { physical_pages: 64, page_size: 32, spare_cells: 6, leveling_interval }
  Device.new(config, Wear { mean: 1000, deviation: 250 })
}

fn is_used_up(device: Device) -> Bool {
  device.census().capacity() == 0 and device.inspect().all(page => page.logical_page is none)
}

test "leveling more than doubles the writes before a hot load's first refusal" {
  workload = Workload { pages: 52, hot_pages: 4, hot_percent: 100, seed: each(0, 1) }
  var plain = large_device(), leveled = large_device(leveling_interval: 10)
  first_refusal = plain.wear_out_under(workload)
  expect 16_000 <= first_refusal <= 18_000
  expect leveled.wear_out_under(workload) > 2 * first_refusal
  expect is_used_up(plain) and is_used_up(leveled)
}

test "a workload that's out of range is refused before anything changes" {
  var device = large_device()
  device.write(60, [u8(7); 32])
  costs = device.costs()
  pages = device.inspect()
  for count in [Int.min_value(), -1, 0, 64, Int.max_value()] {
    expect device.wear_out_under(Workload { pages: count }) fails :bad_pages
  }

  for hot_pages in [-1, 53] {
    expect device.wear_out_under(Workload { pages: 52, hot_pages }) fails :bad_hot_pages
  }

  for hot_percent in [-1, 101] {
    expect device.wear_out_under(Workload { pages: 52, hot_percent }) fails :bad_hot_percent
  }

  expect Workload { pages: 64 }.check(device.logical_pages()) fails :bad_pages
  expect device.read(60) == List.filled(32, u8(7))
  expect device.costs() == costs and device.inspect() == pages
}

test "a workload of all hot pages and no hot writes runs to the end" {
  var device = large_device()
  device.write(60, [u8(7); 32])
  expect device.wear_out_under(Workload { pages: 63, hot_pages: 63, hot_percent: 0 }) > 63
  expect is_used_up(device)
}

test "the first refusal counts the device's earlier writes, and may come at once" {
  config = Config { physical_pages: 4, page_size: 32, spare_cells: 0 }
  var device = Device.new(config, Wear { mean: 0, deviation: 0 })
  earlier_writes = each(0, 5)
  for _ in 0..earlier_writes { device.write(2, [u8(0); 32]) }
  for _ in 0..2 {
    expect device.wear_out_under(Workload { pages: 2 }) == earlier_writes
  }

  expect is_used_up(device)
}

fn small_life(seed: Int) -> Device {
  config = Config { physical_pages: 8, page_size: 32, leveling_interval: 3 }
  var device = Device.new(config, Wear { mean: 30, deviation: 8 })
  _ = device.wear_out_under(Workload { pages: 6, hot_pages: 2, hot_percent: 90, seed })
  device
}

test "the same device and seed give the same life, and another seed gives another" {
  expect small_life(1).history() == small_life(1).history()
  expect small_life(1).inspect() == small_life(1).inspect()
  expect small_life(1).inspect() != small_life(2).inspect()
}

// The workload that README.md describes, made of public calls. Returns when each refusal came.
fn run_plainly(edit device: Device, workload: Workload) -> List<Size> {
  for page in 0..device.logical_pages() { device.discard(page) }

  var rng = random.new(workload.seed), refusals = List<Size>()
  var left = List.filled_by(workload.pages, page => page), written = Set<Int>()
  while not left.is_empty() {
    hot = left.filter(page => page < workload.hot_pages)
    cold = left.filter(page => page >= workload.hot_pages)
    page = if left.first_where(page => not written.has(page)) is some(next) {
      next
    } else if hot.is_empty() or cold.is_empty() {
      left[rng.below(left.size)]
    } else if rng.below(100) < workload.hot_percent {
      hot[rng.below(hot.size)]
    } else {
      cold[rng.below(cold.size)]
    }

    {
      device.write(page, rng.bytes(device.config.page_size))
      written.add(page)
    } catch _ {
      refusals.push(device.census().writes)
      device.discard(left.remove(left.size - 1))
    }
  }

  refusals
}

type Percent = Int where 0 <= it <= 100

test "a workload discards, fills in order, draws pages, and gives up the last at each refusal" (
  physical_pages: UpTo12Pages,
  leveling_interval: Few,
  mean: Few,
  stored_first: List<Few>,
  hot_percent: Percent,
  seed: Int,
) {
  config = Config { physical_pages, page_size: 8, spare_cells: 1, leveling_interval }
  wear = Wear { mean: 2 * mean, deviation: 4, seed }
  var device = Device.new(config, wear), plain = Device.new(config, wear)
  for page in stored_first {
    if page >= device.logical_pages() { continue }
    device.write(page, [u8(0); 8])
    plain.write(page, [u8(0); 8])
  }

  var rng = random.stream(seed, 1)
  pages = rng.between(1, device.logical_pages())
  workload = Workload { pages, hot_pages: rng.between(0, pages), hot_percent, seed }
  expect device.wear_out_under(workload) == run_plainly(edit plain, workload)[0]
  expect device.history() == plain.history() and device.inspect() == plain.inspect()
  expect device.costs() == plain.costs() and is_used_up(device)
}
