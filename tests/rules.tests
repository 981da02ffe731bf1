// Wears devices out through the public calls, and checks the pairing, the faults, the contents, the
// census, the costs and the reason for each refusal after every step.

import pagepair { Config, Device, PageReport, Wear }
import random
import ../helpers { Few, UpTo9Pages }

fn share_a_fault(a: PageReport, b: PageReport) -> Bool {
  a.faulty_bytes.any(position => b.faulty_bytes.has(position))
}

// The bytes that were marked by hand, as (physical page, position).
type Marks = Set<(Int, Int)>

// No fault or mark is forgotten, and any other new fault takes a write and all of the spares.
fn expect_true_faults(pages: [PageReport], earlier: [PageReport], marks: Marks, config: Config) {
  for (number, position) in marks { expect pages[number].faulty_bytes.has(position) }
  for number, page in pages {
    before = earlier[number]
    was_written = page.physical_writes > before.physical_writes
    expect was_written or page.spares_used == before.spares_used
    expect before.faulty_bytes.all(position => page.faulty_bytes.has(position))
    for position in page.faulty_bytes {
      if marks.has((number, position)) or before.faulty_bytes.has(position) { continue }
      expect was_written and page.spares_used == config.spare_cells
    }
  }
}

fn expect_sound_pairing(pages: [PageReport], config: Config) {
  expect pages.size == config.physical_pages
  for number, page in pages {
    expect page.number == number
    expect page.faulty_bytes.is_empty() == (page.role is :single)
    if page.role is :paired(partner) {
      expect config.pairs_pages and pages[partner].role == :paired(number)
      expect pages[partner].logical_page == page.logical_page
      expect not share_a_fault(page, pages[partner])
    }

    if page.role is :unpaired and config.pairs_pages {
      expect pages.all(other => other.role is not :unpaired or share_a_fault(page, other))
    }
  }
}

fn expect_contents(device: Device, pages: [PageReport], written: Map<Int, List<u8>>) {
  for logical_page in 0..device.logical_pages() {
    expect device.read(logical_page) == written.get(logical_page)
    roles = pages.filter(page => page.logical_page == logical_page).map(page => page.role)
    if written.has(logical_page) {
      expect roles is [:single] | [:paired(_), :paired(_)]
    } else {
      expect roles.is_empty()
    }
  }
}

fn expect_census(device: Device, pages: [PageReport]) {
  census = device.census()
  expect census.single_pages == pages.count(page => page.role is :single)
  expect census.pairs * 2 == pages.count(page => page.role is :paired(_))
  expect census.unpaired_pages == pages.count(page => page.role is :unpaired)
  expect device.history().last() == census
}

fn expect_costs(device: Device, pages: [PageReport]) {
  costs = device.costs()
  writes = device.census().writes
  moves = costs.completed_moves + costs.abandoned_moves
  expect costs.physical_writes == pages.sum(page => page.physical_writes)
  expect costs.physical_writes >= writes + moves
  expect moves == 0 or 0 < moves * device.config.leveling_interval <= writes
}

fn free_frames(pages: [PageReport]) -> Int {
  free = pages.filter(page => page.logical_page is none)
  free.count(page => page.role is :single) + free.count(page => page.role is :paired(_)) / 2
}

// Writes and discards at random, and returns how many times a page got a partner after its first.
// `mark_share` of the steps mark a byte instead.
fn exercise(config: Config, wear: Wear, steps: Size, mark_share: F64 = 0.0) -> Int {
  var device = Device.new(config, wear), rng = random.new(wear.seed)
  var written = Map<Int, List<u8>>(), partners = Map<Int, Int>(), rematches = 0
  var marks: Marks = Set(), pages = device.inspect()
  for _ in 0..steps {
    logical_page = rng.below(device.logical_pages())
    if mark_share > 0.0 and rng.chance(mark_share) {
      (number, position) = (rng.below(config.physical_pages), rng.below(config.page_size))
      {
        device.mark_faulty(number, position)
        marks.add((number, position))
      } catch error {
        expect error == :no_replacement and free_frames(device.inspect()) == 0
        expect pages[number].logical_page is not none
        expect device.inspect()[number] == pages[number]
        expect not pages[number].faulty_bytes.has(position)
      }
    } else if rng.chance(0.15) {
      device.discard(logical_page)
      _ = written.swap_remove(logical_page)
    } else {
      contents = rng.bytes(config.page_size)
      {
        device.write(logical_page, contents)
        written[logical_page] = contents
      } catch error {
        if written.has(logical_page) {
          expect error == :no_replacement and free_frames(device.inspect()) == 0
        } else {
          expect error == :full and free_frames(device.inspect()) <= 1
        }
      }
    }

    pages_before = replace(edit pages, device.inspect())
    expect_true_faults(pages, pages_before, marks, config)
    expect_sound_pairing(pages, config)
    expect_contents(device, pages, written)
    expect_census(device, pages)
    expect_costs(device, pages)
    for page in pages {
      :paired(partner) = page.role else continue
      if partners.get(page.number) is some(earlier) and earlier != partner { rematches += 1 }
      partners[page.number] = partner
    }
  }

  rematches
}

type FewBytes = Int where 1 <= it <= 140

type SmallDevice {
  physical_pages: UpTo9Pages,
  page_size: FewBytes,
  spare_cells: Few,
  pairs_pages: Bool,
  deviation: Few,
  seed: Int,
}

fn SmallDevice.expect_rules(self, mean: Size, leveling_interval: Size = 0, mark_share: F64 = 0.0) {
  SmallDevice { physical_pages, page_size, spare_cells, pairs_pages, deviation, seed } = self
  config = Config { physical_pages, page_size, spare_cells, pairs_pages, leveling_interval }
  _ = exercise(config, Wear { mean, deviation, seed }, steps: 80, mark_share)
}

// Each kind has its own test, since one test for all three would try a third as many devices.
test "the rules hold on any small device" (small: SmallDevice, mean: Few) {
  small.expect_rules(mean)
}

test "the rules hold on any small device that levels" (small: SmallDevice, leveling_interval: Few) {
  small.expect_rules(mean: 20, leveling_interval)
}

test "the rules hold on any small device with marks" (small: SmallDevice, leveling_interval: Few) {
  small.expect_rules(mean: 20, leveling_interval, mark_share: 0.25)
}

test "the rules hold through a long life with many rematches" {
  config = Config { physical_pages: 24, page_size: each(64, 200), spare_cells: each(0, 4) }
  rematches = exercise(config, Wear { mean: 60, deviation: 15, seed: each(1, 2) }, steps: 2000)
  expect rematches >= 20
}

test "the rules hold through a long life with leveling" {
  config = Config { physical_pages: 24, page_size: 64, leveling_interval: each(1, 7) }
  rematches = exercise(config, Wear { mean: 60, deviation: 15 }, steps: 2000)
  expect rematches >= 20
}

test "the rules hold through a long life with marks" {
  config = Config { physical_pages: 24, page_size: 70, leveling_interval: each(0, 3) }
  rematches = exercise(config, Wear { mean: 60, deviation: 15 }, steps: 2000, mark_share: 0.1)
  expect rematches >= 20
}
